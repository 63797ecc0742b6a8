// Linear inequalities, and the one way in which a bound is carried through them.
import ./ranges { Bound, Range, Side, entails, is_end_of, range_of, value_of }

// No bound further than this from 0 is kept, so that long chains of multiples can't overflow.
pub const ceiling = 1_000_000_000

pub type Weight = Int where it != 0

pub data Term { weight: Weight, quantity: Int }

// Says that the terms add up to at most `limit`. A stand-in is one of a pair that can't both hold,
// and that take the place of something false with no terms.
pub data Inequality { terms: List<Term>, limit: Int, is_stand_in: Bool = false }

// An inequality from a diary entry, turned toward one of its terms: target + others ≤ limit.
// Its subjects are what it's about, which in a diary are knots. They're known here by their index.
pub data Rule {
  entry: Int,
  target: Term,
  others: List<Term>,
  limit: Int,
  subjects: List<Int> = [],
  is_stand_in: Bool = false,
}

// Each subject that has been named, in that order, with the first entry to name it.
pub type Namers = Map<Int, Int>

pub fn Rule.is_in_force(self, accepted: Set<Int>, namers: Namers) -> Bool {
  accepted.has(@entry) and @subjects.all(subject => namers.has(subject))
}

// How many subjects were named before the first of these.
pub fn place_of(subjects: [Int], namers: Namers) -> Int? { namers.position(try subjects.first()) }

// One use of a rule, which turns bounds on its other terms into a bound on its target. The rule
// is shared, since the chart copies every step for every day.
pub data Step { rule: Frozen<Rule>, premises: List<Bound>, bound: Bound }

spec fn amount(term: Term, truth: [Int]) -> Int { term.weight * value_of(truth, term.quantity) }

pub spec fn total(terms: [Term], truth: [Int]) -> Int { terms.sum(term => amount(term, truth)) }

pub spec fn Inequality.is_true_of(self, truth: [Int]) -> Bool { total(@terms, truth) <= @limit }

pub spec fn Rule.is_true_of(self, truth: [Int]) -> Bool {
  amount(@target, truth) + total(@others, truth) <= @limit
}

pub fn Inequality.rule_for(self, position: Int, entry: Int, subjects: [Int] = []) -> Rule {
  require 0 <= position < @terms.size
  claim result.entry == entry and result.subjects == subjects and result.target == @terms[position]
  claim result.others == @terms.without(position) and result.limit == @limit
  claim every truth: List<Int> { result.is_true_of(truth) == @is_true_of(truth) }

  var others = copy @terms
  target = others.remove(position)
  Rule { entry, target, others, limit: @limit, subjects, is_stand_in: @is_stand_in }
}

// A rule that just states a bound. It comes from no entry, and those are numbered from 1.
pub fn Rule.supposing(bound: Bound) -> Rule {
  claim every truth: List<Int> { result.is_true_of(truth) == bound.is_true_of(truth) }

  weight = if bound.side == :upper { 1 } else { -1 }
  target = Term { weight, quantity: bound.quantity }
  Rule { entry: 0, target, others: [], limit: weight * bound.value }
}

// The end of its quantity's range at which a term is smallest.
fn Term.low_side(self) -> Side {
  if @weight > 0 { :lower } else { :upper }
}

spec fn has_least(term: Term, ranges: [Range]) -> Bool {
  range = range_of(ranges, term.quantity)
  (if term.weight > 0 { range.lower } else { range.upper }) is not none
}

spec fn least(term: Term, ranges: [Range]) -> Int {
  range = range_of(ranges, term.quantity)
  term.weight * (if term.weight > 0 { range.lower else 0 } else { range.upper else 0 })
}

// Whether a term is at most `room` throughout a range, or else the bound would be past the ceiling.
spec fn fits(term: Term, range: Range, room: Int) -> Bool {
  if term.weight < 0 {
    return term.weight * max(range.lower else (-ceiling - 1), -ceiling - 1) <= room
  }

  term.weight * min(range.upper else ceiling + 1, ceiling + 1) <= room
}

// Whether the rule has nothing to add to these ranges.
pub spec fn Rule.is_spent(self, ranges: [Range]) -> Bool {
  if every term in @others { has_least(term, ranges) } {
    room = @limit - @others.sum(term => least(term, ranges))
    fits(@target, range_of(ranges, @target.quantity), room)
  } else {
    true
  }
}

pub spec fn Rule.reads(self, quantity: Int) -> Bool {
  any term in @others { term.quantity == quantity }
}

// A rule's room doesn't change with a quantity that it doesn't read.
pub proof fn room_ignores(rule: Rule, before: [Range], after: [Range], changed: Int) {
  require before.size == after.size
    and every i in 0..before.size { i == changed or before[i] == after[i] }
  claim if not rule.reads(changed) {
    rule.others.sum(term => least(term, before)) == rule.others.sum(term => least(term, after))
      and every term in rule.others { has_least(term, before) == has_least(term, after) }
  }
}

// The step is sound: whenever its rule and its premises are true, so is its bound.
pub spec fn Step.is_sound(self) -> Bool {
  every truth: List<Int> {
    if @rule.is_true_of(truth) and every premise in @premises { premise.is_true_of(truth) } {
      @bound.is_true_of(truth)
    }
  }
}

// Anyone who knows the premises, and has made full use of the rule, knows the bound too.
pub spec fn Step.is_forced(self) -> Bool {
  every ranges: List<Range> {
    if @rule.is_spent(ranges) and every premise in @premises { entails(ranges, premise) } {
      entails(ranges, @bound)
    }
  }
}

// Returns the step by which this rule narrows its target's range, or none if it can't.
pub fn Rule.apply(self, ranges: [Range]) -> Step? {
  claim (result is none) == @is_spent(ranges)
  claim if result is some(step) { step.rule == self and step.is_sound() and step.is_forced() }
  claim if result is some(step) {
    not entails(ranges, step.bound)
      and every premise in step.premises { is_end_of(ranges, premise) }
  }

  bound = try @conclusion(ranges)
  if ranges[bound.quantity].meets(bound.side, bound.value) { return none }
  if bound.side == :upper and bound.value > ceiling { return none }
  if bound.side == :lower and bound.value < -ceiling { return none }
  premises = @premises(ranges)
  prove every known: List<Range> {
    if @is_spent(known) and every premise in premises { entails(known, premise) } {
      entails(known, bound)
    }
  } by {
    sum_le(@others, term => least(term, ranges), term => least(term, known))
  }

  prove every truth: List<Int> {
    if @is_true_of(truth) and every premise in premises { premise.is_true_of(truth) } {
      bound.is_true_of(truth)
    }
  } by {
    sum_le(@others, term => least(term, ranges), term => amount(term, truth))
  }

  Step { rule: Frozen.of(self), premises, bound }
}

// A quick test for the commonest ways to have nothing to add, which divides and builds nothing.
pub fn Rule.is_plainly_spent(self, ranges: [Range]) -> Bool {
  claim if result { @is_spent(ranges) }

  room = @room(ranges) else return true
  range = ranges[@target.quantity]
  far_end = (if @target.weight > 0 { range.upper } else { range.lower }) else return false
  @target.weight * far_end <= room
}

// What the rule says of its target, even if that's known already.
pub fn Rule.conclusion(self, ranges: [Range]) -> Bound? { @target.bound_within(try @room(ranges)) }

// The most that the other terms can leave for the target, or none if there's no limit to that.
fn Rule.room(self, ranges: [Range]) -> Int? {
  claim (result is not none) == every term in @others { has_least(term, ranges) }
  claim if result is some(room) { room == @limit - @others.sum(term => least(term, ranges)) }

  var room = @limit
  for term in @others {
    range = ranges[term.quantity]
    room -= term.weight * (if term.weight > 0 { try range.lower } else { try range.upper })
  }

  room
}

// The bounds that `room` relies on.
fn Rule.premises(self, ranges: [Range]) -> List<Bound> {
  claim every premise in result { is_end_of(ranges, premise) }

  claim every term in @others {
    if range_of(ranges, term.quantity).bound(term.quantity, term.low_side()) is some(bound) {
      result.has(bound)
    }
  }

  @others.filter_map(term => ranges[term.quantity].bound(term.quantity, term.low_side()))
}

// Solves "term ≤ room" for the quantity. That's a whole number, so the bound is rounded inward.
fn Term.bound_within(self, room: Int) -> Bound {
  claim result.quantity == @quantity and (result.side == :upper) == (@weight > 0)
  claim @weight * result.value <= room < @weight * result.value + @weight.abs()

  if @weight > 0 {
    Bound { quantity: @quantity, side: :upper, value: room.floor_div(@weight) }
  } else {
    Bound { quantity: @quantity, side: :lower, value: -room.floor_div(-@weight) }
  }
}
