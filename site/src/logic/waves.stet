// A wave carries one new fact through the rules, until none of them has anything to add.
import ./ranges { Range, is_uncrossed, range_of }
import ./rulebook { Rulebook }
import ./rules { Namers, Rule, Step, ceiling }
import ./trail { Trail, distance, times_narrowed }

// Rules such as x > y and y > x would raise each other's bounds for ever. So a wave is stopped once
// it has narrowed one quantity this often, which takes a range at least this wide.
pub const most_narrowings = 1000

// A quantity that has been narrowed this often may be running away, so it's followed first. If it
// waited its turn, a law that runs away would do so for every knot before it was stopped.
const many_narrowings = 10

// A quantity's bounds have crossed, or they keep moving or have passed the ceiling.
pub type Fault = crossed | runaway

pub data Breakdown { quantity: Int, fault: Fault }

pub data Wave {
  // The indexes of the rules that may have something to add.
  waiting: Deque<Int>,
  // The range that each narrowed quantity had at the start.
  earlier: Map<Int, Range> = Map(),
  narrowings: Map<Int, Int> = Map(),
}

// A wave that starts from the rules with these indexes.
pub fn Wave.new(indexes: [Int]) -> Wave { Wave { waiting: Deque.of(indexes) } }

// Whether `earlier` has all that's needed to get back from `now` to `start`.
pub spec fn remembers(earlier: Map<Int, Range>, start: [Range], now: [Range]) -> Bool {
  start.size == now.size and every quantity in 0..now.size {
    (earlier.get(quantity) else now[quantity]) == start[quantity]
  }
}

// Whether `narrowings` counts the steps that led from `start` to `now`, each of which moved a
// bound.
pub spec fn counts(narrowings: Map<Int, Int>, start: Trail, now: Trail) -> Bool {
  start.steps.size <= now.steps.size
    and start.ranges.size == now.ranges.size
    and every quantity in 0..now.ranges.size {
      (narrowings.get(quantity) else 0) == times_narrowed(now.steps[start.steps.size..], quantity)
        and (narrowings.get(quantity) else 0)
          <= distance(start.ranges[quantity], now.ranges[quantity])
    }
}

fn is_out_of_reach(range: Range) -> Bool {
  range.meets(:lower, ceiling + 1) or range.meets(:upper, -ceiling - 1)
}

pub spec fn Breakdown.is_shown_by(self, ranges: [Range], narrowings: Map<Int, Int>) -> Bool {
  0 <= @quantity < ranges.size and match @fault {
    :crossed => ranges[@quantity].is_empty()
    :runaway => not ranges[@quantity].is_empty()
      and (is_out_of_reach(ranges[@quantity])
        or (narrowings.get(@quantity) else 0) > most_narrowings)
  }
}

// Whether each rule in force is waiting, or else has nothing to add.
pub spec fn misses_nothing(
  book: Rulebook,
  accepted: Set<Int>,
  namers: Namers,
  waiting: Deque<Int>,
  ranges: [Range],
) -> Bool {
  every index, rule in book.rules {
    if rule.is_in_force(accepted, namers) { rule.is_spent(ranges) or waiting.has(index) }
  }
}

pub fn Wave.run(
  edit self,
  edit trail: Trail,
  book: Rulebook,
  accepted: Set<Int>,
  namers: Namers,
) -> Breakdown? {
  proved require trail.is_justified(book.starts)
    and misses_nothing(book, accepted, namers, @waiting, trail.ranges)
  claim trail.is_justified(book.starts) and extends(trail, old trail, book, accepted, namers)
  claim every start: List<Range> {
    if remembers(old @earlier, start, old trail.ranges) { remembers(@earlier, start, trail.ranges) }
  }

  claim every start: Trail {
    if counts(old @narrowings, start, old trail) { counts(@narrowings, start, trail) }
  }

  claim if result is none and is_uncrossed(old trail.ranges) { is_uncrossed(trail.ranges) }
  claim match result {
    some(breakdown) => breakdown.is_shown_by(trail.ranges, @narrowings)
    none => every rule in book.rules {
      if rule.is_in_force(accepted, namers) { rule.is_spent(trail.ranges) }
    }
  }

  loop {
    invariant misses_nothing(book, accepted, namers, @waiting, trail.ranges)

    rule = book.rules[try @waiting.pop_front()]
    if rule.is_plainly_spent(trail.ranges) or not rule.is_in_force(accepted, namers) { continue }
    if @follow(edit trail, book, rule) is some(breakdown) { return breakdown }
  }
}

// Whether `now` is `start` and then some steps, each of which uses a rule that's in force.
pub spec fn extends(
  now: Trail,
  start: Trail,
  book: Rulebook,
  accepted: Set<Int>,
  namers: Namers,
) -> Bool {
  now.steps.size >= start.steps.size
    and now.steps[..start.steps.size] == start.steps
    and every i in start.steps.size..now.steps.size {
      book.rules.has(now.steps[i].rule) and now.steps[i].rule.is_in_force(accepted, namers)
    }
}

// Takes a rule's step, if it has one, and queues the rules that read the narrowed quantity.
pub fn Wave.follow(edit self, edit trail: Trail, book: Rulebook, rule: Rule) -> Breakdown? {
  proved require trail.is_justified(book.starts)
  claim trail.is_justified(book.starts) and trail.steps.size >= old trail.steps.size
  claim trail.steps[..old trail.steps.size] == old trail.steps
  claim every i in old trail.steps.size..trail.steps.size { trail.steps[i].rule == rule }
  claim every start: List<Range> {
    if remembers(old @earlier, start, old trail.ranges) { remembers(@earlier, start, trail.ranges) }
  }

  claim every index, other in book.rules {
    if other == rule or other.is_spent(old trail.ranges) or (old @waiting).has(index) {
      other.is_spent(trail.ranges) or @waiting.has(index)
    }
  }

  claim every start: Trail {
    if counts(old @narrowings, start, old trail) { counts(@narrowings, start, trail) }
  }

  claim if result is some(breakdown) { breakdown.is_shown_by(trail.ranges, @narrowings) }
  claim if result is none and is_uncrossed(old trail.ranges) { is_uncrossed(trail.ranges) }

  quantity = rule.target.quantity
  before = copy trail.ranges[quantity]
  if not trail.follow(rule) { return none }
  if not @earlier.has(quantity) { @earlier[quantity] = before }
  times = (@narrowings.get(quantity) else 0) + 1
  @narrowings[quantity] = times
  push_all(edit @waiting, book.readers_of(quantity), times > many_narrowings)

  range = trail.ranges[quantity]
  if range.is_empty() { return Breakdown { quantity, fault: :crossed } }
  if is_out_of_reach(range) or times > most_narrowings {
    return Breakdown { quantity, fault: :runaway }
  }

  none
}

fn push_all(edit waiting: Deque<Int>, indexes: [Int], is_urgent: Bool) {
  claim every index: Int {
    if (old waiting).has(index) or indexes.has(index) { waiting.has(index) }
  }

  for index in indexes {
    if is_urgent { waiting.push_front(index) } else { waiting.push_back(index) }
  }
}

// Puts the ranges back as they were before the wave.
pub fn Wave.undo(self, edit ranges: List<Range>) {
  claim every start: List<Range> {
    if remembers(@earlier, start, old ranges) { ranges == start }
  }

  for quantity, range in @earlier { ranges[quantity] = range }
}
