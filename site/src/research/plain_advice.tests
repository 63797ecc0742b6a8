// A slow, plain search for improvements. It goes through every bound, and takes no short cut.
import ../logic/knowledge { Knowledge }
import ../logic/ranges { Bound, Range, Side }
import ./advice { Improvement }
import ./findings { Case, Findings }

pub fn plain_improvements(findings: Findings) -> List<Improvement> {
  proved = findings.proved.offered
  cases = findings.cases()
  open = findings.theory
    .mentioned_by(entry => proved.has(entry), entry => proved.has(entry))
    .filter_map(quantity => cases.first_where(case => case.quantity == quantity))
    .filter(case => case.standing is :open | :tentative)
  var known = copy findings.proved.known, found = List<Improvement>()
  for case in open {
    for side in Side.all {
      if best_for(edit known, findings, open, case, side) is some(best) { found.push(best) }
    }
  }

  found.sorted_by(it => (-it.settles.size, it.stretch))
}

// Halves its way to the strongest bound that's possible, and then to the weakest that does as well.
fn best_for(
  edit known: Knowledge,
  findings: Findings,
  open: [Case],
  case: Case,
  side: Side,
) -> Improvement? {
  if case.proved.gap() is none and case.proved.bound(case.quantity, side) is not none {
    return none
  }

  (bottom, top) = (case.proved.lower else -1_000_000_001, case.proved.upper else 1_000_000_001)
  (start, step) = if side == :lower { (bottom, 1) } else { (top, -1) }
  least = max(1, -1_000_000 - step * start)
  most = min(top - bottom, 1_000_000 - step * start)
  if most < least { return none }
  trial = Trial { quantity: case.quantity, side, start, step, open: open.map(it => it.quantity) }

  var strongest = most
  if trial.at(edit known, findings, most) is none {
    if case.proved == Range {} and trial.at(edit known, findings, least) is none { return none }
    strongest = halve(least, most, it => trial.at(edit known, findings, it) is none) - 1
    if strongest < least { return none }
  }

  count = (try trial.at(edit known, findings, strongest)).settles.size
  if count == 0 { return none }
  enough = halve(least, strongest, it => trial.at(edit known, findings, it)?.settles.size == count)
  trial.at(edit known, findings, enough)
}

data Trial { quantity: Int, side: Side, start: Int, step: Int, open: List<Int> }

fn Trial.at(self, edit known: Knowledge, findings: Findings, stretch: Int) -> Improvement? {
  bound = Bound { quantity: @quantity, side: @side, value: @start + @step * stretch }
  objections = findings.proved.clashes.map(clash => known.objection(clash))
  ranges = Map.of(try known.suppose(bound, objections, findings.doubted()), it => it)
  settles = @open.filter(it => it != @quantity).filter_map(it => (it, try ranges.get(it)?.exact()))
  Improvement { bound, stretch, settles }
}

fn halve(first: Int, last: Int, holds: fn(Int) -> Bool) -> Int {
  var low = first, high = last
  while low < high {
    middle = (low + high) / 2
    if holds(middle) { high = middle } else { low = middle + 1 }
  }

  high
}
