// The ranges that are known, together with every step that narrowed them.
import ./chains { is_all_needed, is_chain, shows }
import ./ranges { Bound, Range, allows, is_end_of, is_within, range_of, value_of }
import ./rules { Rule, Step, ceiling }

pub data Trail { ranges: List<Range>, steps: List<Step> = [] }

// Each end of each range is where it started, or was reached by a chain of steps.
pub spec fn Trail.is_justified(self, starts: [Range]) -> Bool {
  is_chain(starts, @steps) and is_within(@ranges, starts) and every bound: Bound {
    if is_end_of(@ranges, bound) { shows(starts, @steps, bound) }
  }
}

pub proof fn trail_holds_the_truth(starts: [Range], trail: Trail, truth: List<Int>) {
  require trail.is_justified(starts) and allows(starts, truth)
  require every step in trail.steps { step.rule.is_true_of(truth) }
  claim every quantity, range in trail.ranges { range.has(value_of(truth, quantity)) }

  chains.chain_is_sound(starts, trail.steps, truth)
  prove every quantity, range in trail.ranges { range.has(value_of(truth, quantity)) } by {
    prove if range.bound(quantity, :lower) is some(bound) { shows(starts, trail.steps, bound) }
    prove if range.bound(quantity, :upper) is some(bound) { shows(starts, trail.steps, bound) }
  }
}

// How far a range's ends have moved inward, in all. A missing end counts as one past the ceiling.
pub spec fn distance(from: Range, to: Range) -> Int {
  far = ceiling + 1
  (to.lower else -far) - (from.lower else -far) + (from.upper else far) - (to.upper else far)
}

pub spec fn times_narrowed(steps: [Step], quantity: Int) -> Int {
  steps.count(step => step.bound.quantity == quantity)
}

// Takes the step that a rule offers. Returns false if it has nothing to add.
pub fn Trail.follow(edit self, rule: Rule) -> Bool {
  claim every starts: List<Range> {
    if (old self).is_justified(starts) { @is_justified(starts) }
  }

  claim @ranges.size == old @ranges.size
  claim if result {
    @steps.size == old @steps.size + 1
      and @steps[..old @steps.size] == old @steps
      and @steps[old @steps.size].rule == rule
  } else {
    self == old self and rule.is_spent(@ranges)
  }

  // A step is taken only if it narrows its target's range.
  claim if result {
    @steps[old @steps.size].bound.quantity == rule.target.quantity
      and distance((old @ranges)[rule.target.quantity], @ranges[rule.target.quantity]) >= 1
  }

  claim every quantity in 0..@ranges.size {
    quantity == rule.target.quantity or @ranges[quantity] == (old @ranges)[quantity]
  }

  // Only the rules that read the narrowed quantity can have anything new to say.
  claim every other: Rule {
    if other == rule or other.is_spent(old @ranges) {
      other.is_spent(@ranges) or other.reads(rule.target.quantity)
    }
  }

  step = rule.apply(@ranges) else return false
  spec before = @ranges
  @ranges[step.bound.quantity] = @ranges[step.bound.quantity].narrowed(step.bound)
  prove every other: Rule {
    if other == rule or other.is_spent(before) {
      other.is_spent(@ranges) or other.reads(rule.target.quantity)
    }
  } by {
    rules.room_ignores(other, before, @ranges, rule.target.quantity)
  }

  @steps.push(step)
  true
}

// The steps that lead to these ends of ranges.
pub fn Trail.chain_to(self, starts: [Range], goals: [Bound]) -> List<Step> {
  proved require @is_justified(starts) and every goal in goals { is_end_of(@ranges, goal) }
  claim is_chain(starts, result) and every goal in goals { shows(starts, result, goal) }
  claim every step in result { @steps.has(step) }
  claim is_all_needed(result, goals)
  claim if every goal in goals { is_end_of(starts, goal) } { result.is_empty() }

  chains.leading_to(starts, @steps, goals)
}
