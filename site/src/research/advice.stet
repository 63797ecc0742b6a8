// Finds the single improvements to one bound that would settle the most other cases.
import ../logic/knowledge { Knowledge }
import ../logic/objections { Objection }
import ../logic/ranges { Bound, Range, Side, value_of }
import ../logic/rules { ceiling }
import ../notation/grammar { largest_number }
import ./findings { Case, Findings }

// `stretch` is how far the bound has to move. `settles` has each other quantity, with its value.
pub data Improvement { bound: Bound, stretch: Int, settles: List<(Int, Int)> }

// If the accepted entries are right, and so is the bound, then so is each value that it settles.
spec fn Improvement.is_sound(self, known: Knowledge) -> Bool {
  every truth: List<Int> {
    if known.is_true_of(truth) and @bound.is_true_of(truth) {
      every (quantity, value) in @settles { value_of(truth, quantity) == value }
    }
  }
}

spec fn have_same_entries(left: Knowledge, right: Knowledge) -> Bool {
  left.accepted == right.accepted and identical(left.book, right.book)
}

// The best improvement to each bound that has a useful one. Those that settle most come first, and
// among equals, those that ask least. Only proved entries are used, since only they can settle.
pub fn improvements(findings: Findings, wanted: Int = Int.max_value()) -> List<Improvement> {
  claim every improvement in result { improvement.is_sound(findings.proved.known) }

  var search = Search(findings, wanted)
  while not search.is_done() { search.advance() }
  search.found
}

// The search for the first `wanted` of those. It can take minutes, so it goes a try at a time.
pub type Search {
  bench: Bench,
  wanted: Int,
  // Each bound that could be improved, and how many of them have been dealt with.
  bounds: List<(Case, Side)>,
  done: Int = 0,
  tries: Tries = Map(),
  pub readonly found: List<Improvement> = [],
}
  claim every improvement in @found { improvement.is_sound(@bench.known) }
  claim every _, outcome in @tries {
    if outcome is some(improvement) { improvement.is_sound(@bench.known) }
  }

// What came of each stretch that has been tried on the bound in hand.
type Tries = Map<Int, Improvement?>

data Untried { stretch: Int }

pub fn Search.new(findings: Findings, wanted: Int) -> Search {
  claim have_same_entries(result.bench.known, findings.proved.known)

  // Ties go by the order in which the proved entries mention the values.
  cases = Map.of(findings.cases(), case => (case.quantity, case))
  proved = Set.of(findings.proved.offered)
  open = findings.theory
    .mentioned_by(entry => proved.has(entry), entry => proved.has(entry))
    .map(quantity => cases[quantity])
    .filter(case => case.standing is :open | :tentative)
  bench = Bench {
    known: findings.proved.known,
    open: Set.of(open.map(case => case.quantity)),
    objections: findings.proved.clashes.map(clash => findings.proved.known.objection(clash)),
    doubted: findings.doubted(),
  }

  Search { bench, wanted, bounds: open.flat_map(case => Side.all.map(side => (case, side))) }
}

pub fn Search.is_done(self) -> Bool { @done == @bounds.size }

pub fn Search.percent_done(self) -> Int {
  if @is_done() { 100 } else { 100 * @done / @bounds.size }
}

// Makes the one try that the bound in hand needs next, or moves on if it needs no more.
pub fn Search.advance(edit self) {
  claim have_same_entries(@bench.known, old @bench.known)

  (case, side) = copy @bounds[@done]
  best = @best(case, side) catch untried {
    @tries[untried.stretch] = @bench.attempt(case, side, untried.stretch)
    return
  }

  if best is some(improvement) {
    @found.insert(@found.partition_point(it => it.rank() <= improvement.rank()), improvement)
    if @found.size > @wanted { @found.pop() }
  }

  @tries.clear()
  @done += 1
}

fn Improvement.rank(self) -> (Int, Int) { (-@settles.size, @stretch) }

fn Search.tried(self, stretch: Int) -> read Improvement? fails Untried {
  @tries.get(stretch) else fail Untried { stretch }
}

// A stronger bound settles all that a weaker one does, until it's strong enough to contradict the
// diary. So this finds the strongest that's possible, and then the weakest that does as well.
fn Search.best(self, case: Case, side: Side) -> Improvement? fails Untried {
  claim if succeeds and result is some(improvement) { improvement.is_sound(@bench.known) }

  // Moving a range's only bound only moves others that are their range's only one, which settles
  // nothing. A first bound can do more, since it may be all that a sum was waiting for.
  if case.proved.gap() is none and case.proved.bound(case.quantity, side) is not none {
    return none
  }

  (least, most) = try stretches(case, side)
  strongest = try (@tried(most) else @strongest_between(case, least, most))
  if strongest.settles.size < @fewest_worth_settling() { return none }
  if @is_all_needed(strongest, least) { return strongest }
  enough = first_between(least, strongest.stretch, stretch => {
    @tried(stretch)?.settles.size == strongest.settles.size
  })

  @tried(enough)
}

fn Search.fewest_worth_settling(self) -> Int {
  if @found.size < @wanted { 1 } else { @found.last()?.settles.size else 1 }
}

// Whether a bound that's weaker by 1 settles less, so that all weaker ones do. That doesn't follow
// if any bound is doubted, since which values would rest on it depends on the route to them.
fn Search.is_all_needed(self, strongest: Improvement, least: Int) -> Bool fails Untried {
  @bench.doubted.is_empty()
    and strongest.stretch > least
    and @tried(strongest.stretch - 1) is some(weaker)
    and weaker.settles.size < strongest.settles.size
}

// The least and the most that a bound can move, and be a number that she could log.
fn stretches(case: Case, side: Side) -> (Int, Int)? {
  (low, high) = (bottom(case), top(case))
  (least, most) = match side {
    :lower => (max(1, -largest_number - low), min(high, largest_number) - low)
    :upper => (max(1, high - largest_number), high - max(low, -largest_number))
  }

  if least <= most { (least, most) } else { none }
}

fn Search.strongest_between(self, case: Case, least: Int, most: Int) -> Improvement? fails Untried {
  // Bounds on a value that has none may all run away, and each try at one is slow.
  if case.proved == Range {} and @tried(least) is none { return none }
  too_far = first_between(least, most, stretch => @tried(stretch) is none)
  if too_far == least { none } else { @tried(too_far - 1) }
}

// A value that would rest on a doubted bound would be in dispute, and not settled.
type Bench { known: Knowledge, open: Set<Int>, objections: List<Objection>, doubted: Set<Bound> }

// Returns none if moving the bound this far would contradict the diary.
fn Bench.attempt(edit self, case: Case, side: Side, stretch: Int) -> Improvement? {
  claim have_same_entries(@known, old @known)
  claim if result is some(improvement) { improvement.is_sound(@known) }

  value = if side == :lower { bottom(case) + stretch } else { top(case) - stretch }
  bound = Bound { quantity: case.quantity, side, value }
  var settles = List<(Int, Int)>()
  for (quantity, range) in try @known.suppose(bound, @objections, @doubted) {
    if range.exact() is some(settled) and quantity != case.quantity and @open.has(quantity) {
      settles.push((quantity, settled))
    }
  }

  Improvement { bound, stretch, settles: settles.sorted_by(it => @open.position(it.0) else 0) }
}

fn bottom(case: Case) -> Int { case.proved.lower else (-ceiling - 1) }

fn top(case: Case) -> Int { case.proved.upper else (ceiling + 1) }

// A binary search, for a test that holds of `last` and of everything after its first success.
fn first_between(first: Int, last: Int, holds: fn(Int) -> Bool fails Untried) -> Int {
  var low = first, high = last
  while low < high {
    middle = (low + high) / 2
    if holds(middle) { high = middle } else { low = middle + 1 }
  }

  high
}
