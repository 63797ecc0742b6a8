// Finds the single improvements to one bound that would settle the most other cases.
import ../logic/knowledge { Knowledge }
import ../logic/objections { Objection }
import ../logic/ranges { Bound, Range, Side, value_of }
import ../logic/rules { ceiling }
import ../notation/grammar { largest_number }
import ./findings { Case, Findings }

// `stretch` is how far the bound has to move. `settles` has each other quantity, with its value.
pub data Improvement { bound: Bound, stretch: Int, settles: List<(Int, Int)> }

// If the accepted entries are right, and so is the bound, then so is each value that it settles.
spec fn Improvement.is_sound(self, known: Knowledge) -> Bool {
  every truth: List<Int> {
    if known.is_true_of(truth) and @bound.is_true_of(truth) {
      every (quantity, value) in @settles { value_of(truth, quantity) == value }
    }
  }
}

spec fn have_same_entries(left: Knowledge, right: Knowledge) -> Bool {
  left.accepted == right.accepted and identical(left.book, right.book)
}

// The advice that the page shows: the best improvement to each bound that has a useful one, up to
// `wanted` of them. Those that settle most come first, and among equals, those that ask least. Only
// proved entries are used, since only they can settle.
//
// The search can take minutes. So before each try, it calls `pause` with the percentage that's
// done, and that may wait while the page answers.
pub fn improvements(findings: Findings, wanted: Int, pause: fn(Int)) -> List<Improvement> {
  claim every improvement in result { improvement.is_sound(findings.proved.known) }

  open = open_cases(findings)
  bounds = open.flat_map(case => Side.all.map(side => (case, side)))
  var bench = Bench(findings, open), found = List<Improvement>()
  for done, (case, side) in bounds {
    fewest = if found.size < wanted { 1 } else { found.last()?.settles.size else 1 }
    best = bench.best(case, side, fewest, () => pause(100 * done / bounds.size)) else continue
    found.insert(found.partition_point(it => it.rank() <= best.rank()), best)
    if found.size > wanted { found.pop() }
  }

  found
}

fn Improvement.rank(self) -> (Int, Int) { (-@settles.size, @stretch) }

// They're in the order in which the proved entries mention them, which is how ties are broken.
fn open_cases(findings: Findings) -> List<Case> {
  cases = Map.of(findings.cases(), case => (case.quantity, case))
  proved = Set.of(findings.proved.offered)
  findings.theory
    .mentioned_by(entry => proved.has(entry), entry => proved.has(entry))
    .map(quantity => cases[quantity])
    .filter(case => case.standing is :open | :tentative)
}

// Where bounds are tried out.
type Bench {
  // All that follows from the proved entries. Each try is made in this, and then undone.
  known: Knowledge,
  // The quantities that there are to settle, in the order in which advice lists them.
  open: Set<Int>,
  // What the entries that are set aside would conflict with. No advice may join a contradiction.
  objections: List<Objection>,
  // A value that would rest on one of these would be in dispute, and not settled.
  doubted: Set<Bound>,
}

fn Bench.new(findings: Findings, open: [Case]) -> Bench {
  claim have_same_entries(result.known, findings.proved.known)

  Bench {
    known: findings.proved.known,
    open: Set.of(open.map(case => case.quantity)),
    objections: findings.proved.clashes.map(clash => findings.proved.known.objection(clash)),
    doubted: findings.doubted(),
  }
}

// The best improvement to one bound, if it settles at least `fewest` values. Tries are slow, so
// none is made twice.
fn Bench.best(edit self, case: Case, side: Side, fewest: Int, pause: fn()) -> Improvement? {
  claim have_same_entries(@known, old @known)
  claim if result is some(improvement) { improvement.is_sound(@known) }

  var tries = Map<Int, Improvement?>()
  has_doubts = not @doubted.is_empty()
  chosen = try best_stretch(case, side, fewest, has_doubts, stretch => {
    invariant every _, outcome in tries {
      if outcome is some(improvement) { improvement.is_sound(@known) }
    }

    if tries.get(stretch) is some(outcome) { return outcome?.settles.size }
    pause()
    tries.get_or_insert(stretch, @attempt(case, side, stretch))?.settles.size
  })

  tries[chosen]
}

// Returns none if moving the bound this far would contradict the diary.
fn Bench.attempt(edit self, case: Case, side: Side, stretch: Int) -> Improvement? {
  claim have_same_entries(@known, old @known)
  claim if result is some(improvement) { improvement.is_sound(@known) }

  value = if side == :lower { bottom(case) + stretch } else { top(case) - stretch }
  bound = Bound { quantity: case.quantity, side, value }
  var settles = List<(Int, Int)>()
  for (quantity, range) in try @known.suppose(bound, @objections, @doubted) {
    if range.exact() is some(settled) and quantity != case.quantity and @open.has(quantity) {
      settles.push((quantity, settled))
    }
  }

  Improvement { bound, stretch, settles: settles.sorted_by(it => @open.position(it.0) else 0) }
}

// A stronger bound settles all that a weaker one does, until it's strong enough to contradict the
// diary. So this finds the strongest that's possible, and then the weakest that does as well.
// `settled_by` tries a stretch, and says how many values it settles, or none if it's too strong.
fn best_stretch(
  case: Case,
  side: Side,
  fewest: Int,
  has_doubts: Bool,
  settled_by: fn(Int) -> Int?,
) -> Int? {
  // Moving a range's only bound only moves others that are their range's only one, which settles
  // nothing. A first bound can do more, since it may be all that a sum was waiting for.
  if case.proved.gap() is none and case.proved.bound(case.quantity, side) is not none {
    return none
  }

  (least, most) = try stretches(case, side)
  (strongest, count) = try strongest_between(case, least, most, settled_by)
  if count < fewest { return none }

  // If a bound that's weaker by 1 settles less, so do all weaker ones. That doesn't follow if any
  // bound is doubted, since which values would rest on it depends on the route to them.
  if not has_doubts
      and strongest > least
      and settled_by(strongest - 1) is some(fewer)
      and fewer < count {
    return strongest
  }

  first_between(least, strongest, stretch => settled_by(stretch) == count)
}

// The strongest stretch that's possible, and how many values it settles.
fn strongest_between(
  case: Case,
  least: Int,
  most: Int,
  settled_by: fn(Int) -> Int?,
) -> (Int, Int)? {
  if settled_by(most) is some(count) { return (most, count) }

  // Bounds on a value that has none may all run away, and each try at one is slow.
  if case.proved == Range {} and settled_by(least) is none { return none }
  too_far = first_between(least, most, stretch => settled_by(stretch) is none)
  if too_far == least { none } else { (too_far - 1, try settled_by(too_far - 1)) }
}

// The least and the most that a bound can move, and be a number that she could log.
fn stretches(case: Case, side: Side) -> (Int, Int)? {
  (low, high) = (bottom(case), top(case))
  (least, most) = match side {
    :lower => (max(1, -largest_number - low), min(high, largest_number) - low)
    :upper => (max(1, high - largest_number), high - max(low, -largest_number))
  }

  if least <= most { (least, most) } else { none }
}

fn bottom(case: Case) -> Int { case.proved.lower else (-ceiling - 1) }

fn top(case: Case) -> Int { case.proved.upper else (ceiling + 1) }

// A binary search, for a test that holds of `last` and of everything after its first success.
fn first_between(first: Int, last: Int, holds: fn(Int) -> Bool) -> Int {
  var low = first, high = last
  while low < high {
    middle = (low + high) / 2
    if holds(middle) { high = middle } else { low = middle + 1 }
  }

  high
}
