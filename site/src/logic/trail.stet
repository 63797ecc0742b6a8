// The ranges that are known, together with every step that narrowed them.
import ./chains { concludes, is_all_needed, is_chain }
import ./ranges { Bound, Range, is_end_of, range_of, value_of }
import ./rules { Rule, Step, ceiling }

pub data Trail { ranges: List<Range>, steps: List<Step> = [] }

// Each end of each range was reached by a chain of steps.
pub spec fn Trail.is_justified(self) -> Bool {
  is_chain(@steps) and every bound: Bound {
    if is_end_of(@ranges, bound) { concludes(@steps, bound) }
  }
}

pub proof fn trail_holds_the_truth(trail: Trail, truth: List<Size>) {
  require trail.is_justified() and every step in trail.steps { step.rule.is_true_of(truth) }
  claim every quantity, range in trail.ranges { range.has(value_of(truth, quantity)) }

  chains.chain_is_sound(trail.steps, truth)
  prove every quantity, range in trail.ranges { range.has(value_of(truth, quantity)) } by {
    prove if range.bound(quantity, :lower) is some(bound) { concludes(trail.steps, bound) }
    prove if range.bound(quantity, :upper) is some(bound) { concludes(trail.steps, bound) }
  }
}

// How far a range's ends have moved inward, in all. No upper bound counts as one over the ceiling.
pub spec fn distance(from: Range, to: Range) -> Int {
  to.lower - from.lower + (from.upper else (ceiling + 1)) - (to.upper else (ceiling + 1))
}

pub spec fn times_narrowed(steps: [Step], quantity: Int) -> Int {
  steps.count(step => step.bound.quantity == quantity)
}

// Takes the step that a rule offers. Returns false if it has nothing to add.
pub fn Trail.follow(edit self, rule: Rule) -> Bool {
  proved require @is_justified()
  claim @is_justified() and @ranges.size == old @ranges.size
  claim if result {
    @steps.size == old @steps.size + 1
      and @steps[..old @steps.size] == old @steps
      and @steps[old @steps.size].rule == rule
  } else {
    self == old self and rule.is_spent(@ranges)
  }

  // A step is taken only if it narrows its target's range.
  claim if result {
    @steps[old @steps.size].bound.quantity == rule.target.quantity
      and distance((old @ranges)[rule.target.quantity], @ranges[rule.target.quantity]) >= 1
  }

  claim every quantity in 0..@ranges.size {
    quantity == rule.target.quantity or @ranges[quantity] == (old @ranges)[quantity]
  }

  // Only the rules that read the narrowed quantity can have anything new to say.
  claim every other: Rule {
    if other == rule or other.is_spent(old @ranges) {
      other.is_spent(@ranges) or other.reads(rule.target.quantity)
    }
  }

  step = rule.apply(@ranges) else return false
  spec before = @ranges
  @ranges[step.bound.quantity] = @ranges[step.bound.quantity].narrowed(step.bound)
  prove every other: Rule {
    if other == rule or other.is_spent(before) {
      other.is_spent(@ranges) or other.reads(rule.target.quantity)
    }
  } by {
    rules.room_ignores(other, before, @ranges, rule.target.quantity)
  }

  @steps.push(step)
  true
}

// The steps that lead to these ends of ranges.
pub fn Trail.chain_to(self, goals: [Bound]) -> List<Step> {
  proved require @is_justified() and every goal in goals { is_end_of(@ranges, goal) }
  claim is_chain(result) and every goal in goals { concludes(result, goal) }
  claim every step in result { @steps.has(step) }
  claim is_all_needed(result, goals)

  chains.leading_to(@steps, goals)
}
