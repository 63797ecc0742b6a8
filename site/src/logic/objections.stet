// What a refused entry has against the bounds in force. Making one name unsigned can set hundreds
// of entries aside, so the work for each goes by its own quantities, and not by all of them.
import ./chains { concludes }
import ./ranges { Bound, Range, has_end }
import ./rules { Rule, Step, ceiling }

// In its bounds and rules, a quantity goes by its position in `quantities`.
pub type Objection { quantities: Set<Int>, reached: List<Bound>, rules: List<Rule> }

// Takes the chain that ran into trouble, and the rules that would come into force with the entry.
pub fn Objection.new(chain: [Step], take rules: List<Rule>) -> Objection {
  var quantities = Set<Int>(), reached = List<Bound>()
  for step in chain {
    reached.push(Bound {
      ..step.bound,
      quantity: position_in(edit quantities, step.bound.quantity),
    })
  }

  for edit rule in rules {
    rule.target.quantity = position_in(edit quantities, rule.target.quantity)
    for edit term in rule.others { term.quantity = position_in(edit quantities, term.quantity) }
  }

  Objection { quantities, reached, rules }
}

fn position_in(edit quantities: Set<Int>, quantity: Int) -> Int {
  if quantities.position(quantity) is some(position) { return position }
  quantities.add(quantity)
  quantities.size - 1
}

pub fn Objection.is_about_any(self, narrowed: Map<Int, Range>) -> Bool {
  @quantities.any(quantity => narrowed.has(quantity))
}

// The bounds of these steps that the entry conflicts with. The ranges have to include them.
pub fn Objection.ruled_out(self, starts: [Range], ranges: [Range], steps: [Step]) -> List<Bound> {
  claim every bound in result { concludes(steps, bound) }

  demanded = @demands(@quantities.map(it => starts[it]), @quantities.map(it => ranges[it]))

  // No step says more than its range does, so often there's no need to go through them.
  ends = @quantities.keys().flat_map(quantity => ranges[quantity].bounds(quantity))
  if not ends.any(end => not has_end(starts, end) and @rules_out(demanded, end)) { return [] }
  steps.map(step => step.bound).filter(bound => @rules_out(demanded, bound))
}

fn Objection.rules_out(self, demanded: [Range], bound: Bound) -> Bool {
  @quantities.position(bound.quantity) is some(position) and demanded[position].rules_out(bound)
}

// The ranges as the refused entry would have them: narrowed by its chain, and then by one use of
// each rule that it would bring in. That goes no further, since anything would follow in the end.
fn Objection.demands(self, starts: [Range], ranges: [Range]) -> List<Range> {
  var assumed = narrowed_by(ranges, @reached.filter(is_modest))
  var conclusions = List<Bound>()

  // Nothing is in force for a subject that only this entry names, so its conflict may be several
  // entries away. Each gets a round, which passes bounds on only where nothing is known.
  for _ in Set.of(@rules.map(rule => rule.entry)) {
    conclusions = @rules.filter_map(rule => rule.conclusion(assumed))
    passed = conclusions.filter(it => is_modest(it) and ranges[it.quantity] == starts[it.quantity])
    assumed = narrowed_by(assumed, passed)
  }

  narrowed_by(assumed, @reached + conclusions)
}

// A chain's last bound can be far out, and a multiple of that could overflow.
fn is_modest(bound: Bound) -> Bool { bound.value.abs() <= ceiling }

fn narrowed_by(take ranges: List<Range>, bounds: [Bound]) -> List<Range> {
  for bound in bounds {
    ranges[bound.quantity] = ranges[bound.quantity].narrowed(bound)
  }

  ranges
}
