// Finds the single improvements to one bound that would settle the most other cases.
import ../logic/knowledge { Knowledge }
import ../logic/ranges { Bound, Side }
import ../logic/rules { ceiling }
import ./findings { Case, Findings }

// `stretch` is how far the bound has to move. `settles` has each other quantity, with its value.
pub data Improvement { bound: Bound, stretch: Int, settles: List<(Int, Int)> }

// The best improvement to each bound that has a useful one. Those that settle most come first, and
// among equals, those that ask least. Only proved entries are used, since only they can settle.
pub fn improvements(findings: Findings) -> List<Improvement> {
  open = findings.cases().filter(case => case.standing is :open | :tentative)
  var bench = Bench { known: findings.proved.known, open: Set.of(open.map(case => case.quantity)) }
  var found = List<Improvement>()
  for case in open {
    for side in Side.all {
      if bench.best(case, side) is some(improvement) { found.push(improvement) }
    }
  }

  found.sorted_by(it => (-it.settles.size, it.stretch))
}

type Bench { known: Knowledge, open: Set<Int> }

// A stronger bound settles all that a weaker one does, until it's strong enough to contradict the
// diary. So this finds the strongest that's possible, and then the weakest that does as well.
fn Bench.best(edit self, case: Case, side: Side) -> Improvement? {
  // Raising an unbounded quantity only raises others that are unbounded, which settles nothing.
  if side == :lower and case.proved.upper is none { return none }
  reach = top(case) - case.proved.lower
  strongest = try (@attempt(case, side, reach) else @strongest_below(case, side, reach))
  if strongest.settles.is_empty() { return none }
  enough = first_from_one(strongest.stretch, stretch => {
    @attempt(case, side, stretch)?.settles.size == strongest.settles.size
  })

  @attempt(case, side, enough)
}

fn Bench.strongest_below(edit self, case: Case, side: Side, reach: Int) -> Improvement? {
  too_far = first_from_one(reach, stretch => @attempt(case, side, stretch) is none)
  @attempt(case, side, too_far - 1)
}

// Returns none if moving the bound this far would contradict the diary.
fn Bench.attempt(edit self, case: Case, side: Side, stretch: Int) -> Improvement? {
  value = if side == :lower { case.proved.lower + stretch } else { top(case) - stretch }
  bound = Bound { quantity: case.quantity, side, value }
  var settles = List<(Int, Int)>()
  for (quantity, range) in try @known.suppose(bound) {
    if range.is_exact() and quantity != case.quantity and @open.has(quantity) {
      settles.push((quantity, range.lower))
    }
  }

  Improvement { bound, stretch, settles: settles.sorted() }
}

fn top(case: Case) -> Int { case.proved.upper else (ceiling + 1) }

// A binary search, for a test that holds of `last` and of everything after its first success.
fn first_from_one(last: Int, holds: fn(Int) -> Bool) -> Int {
  var low = 1, high = last
  while low < high {
    middle = (low + high) / 2
    if holds(middle) { high = middle } else { low = middle + 1 }
  }

  high
}
