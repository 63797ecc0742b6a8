// A chain is a list of steps that can be read as a proof, from top to bottom. It takes for granted
// only the ends of `starts`, which are the ranges that the quantities have before any entry.
import ./ranges { Bound, Range, allows, entails, has_end, is_end_of, is_within }
import ./rules { Step }

pub spec fn concludes(steps: [Step], bound: Bound) -> Bool {
  any step in steps { step.bound == bound }
}

pub spec fn shows(starts: [Range], steps: [Step], bound: Bound) -> Bool {
  is_end_of(starts, bound) or concludes(steps, bound)
}

// Every step is valid and uses only what earlier steps have shown, so no bound can support itself.
pub spec fn is_chain(starts: [Range], steps: [Step]) -> Bool {
  every i, step in steps {
    step.is_sound()
      and step.is_forced()
      and every premise in step.premises { shows(starts, steps[..i], premise) }
  }
}

// If the entries that a chain cites are true, so is every bound in it.
pub proof fn chain_is_sound(starts: [Range], steps: [Step], truth: List<Int>) {
  require is_chain(starts, steps) and allows(starts, truth)
  require every step in steps { step.rule.is_true_of(truth) }
  claim every step in steps { step.bound.is_true_of(truth) }

  if steps.size > 0 {
    chain_is_sound(starts, steps[..steps.size - 1], truth)

    // What's taken for granted is true, and so are the earlier bounds.
    prove every bound: Bound {
      if is_end_of(starts, bound) { bound.is_true_of(truth) }
    }

    // Those are all that the last step uses.
    prove every premise in steps[steps.size - 1].premises { premise.is_true_of(truth) }
  }
}

// Ranges to which a chain's rules have nothing to add already have every bound in that chain.
pub proof fn chain_is_forced(starts: [Range], steps: [Step], ranges: List<Range>) {
  require is_chain(starts, steps) and is_within(ranges, starts)
  require every step in steps { step.rule.is_spent(ranges) }
  claim every step in steps { entails(ranges, step.bound) }

  if steps.size > 0 { chain_is_forced(starts, steps[..steps.size - 1], ranges) }
}

// Each step concludes a goal, or something that a later step uses. So no entry is cited idly.
pub spec fn is_all_needed(steps: [Step], goals: [Bound]) -> Bool {
  every i, step in steps {
    goals.has(step.bound) or any later in steps[i + 1..] { later.premises.has(step.bound) }
  }
}

// Picks out of a long chain the steps that lead to these bounds.
pub fn leading_to(starts: [Range], steps: [Step], goals: [Bound]) -> List<Step> {
  proved require is_chain(starts, steps) and every goal in goals { shows(starts, steps, goal) }
  claim is_chain(starts, result) and every goal in goals { shows(starts, result, goal) }
  claim every step in result { steps.has(step) }
  claim is_all_needed(result, goals)
  claim if every goal in goals { is_end_of(starts, goal) } { result.is_empty() }

  var wanted = Set<Bound>()
  want(edit wanted, starts, goals)
  var chain = List<Step>()
  var left = steps.size
  while not wanted.is_empty() {
    // Whatever is wanted was concluded further back, so the walk can't run off the start.
    invariant 0 <= left <= steps.size and every bound in wanted { concludes(steps[..left], bound) }
    invariant every goal in goals { wanted.has(goal) or shows(starts, chain, goal) }
    invariant every step in chain { steps.has(step) }
    invariant every bound in wanted {
      goals.has(bound) or any later in chain { later.premises.has(bound) }
    }

    invariant every i, step in chain {
      every premise in step.premises { wanted.has(premise) or shows(starts, chain[..i], premise) }
    }

    left -= 1
    step = steps[left]
    if wanted.has(step.bound) {
      wanted.swap_remove(step.bound)
      want(edit wanted, starts, step.premises)
      chain.insert(0, step)
    }
  }

  chain
}

// Adds the bounds that need a step.
fn want(edit wanted: Set<Bound>, starts: [Range], bounds: [Bound]) {
  claim every bound: Bound {
    wanted.has(bound)
      == ((old wanted).has(bound) or (bounds.has(bound) and not is_end_of(starts, bound)))
  }

  for bound in bounds {
    if not has_end(starts, bound) { wanted.add(bound) }
  }
}

// Whether a bound is one of these, or the chain draws it from them, however indirectly.
pub spec fn is_drawn_from(chain: [Step], bounds: [Bound], bound: Bound) -> Bool {
  claim if result { not bounds.is_empty() }

  last = chain.last() else return bounds.has(bound)
  earlier = chain[..chain.size - 1]
  is_drawn_from(earlier, bounds, bound)
    or (last.bound == bound
      and any premise in last.premises { is_drawn_from(earlier, bounds, premise) })
}

pub fn drawn_from(chain: [Step], bounds: [Bound]) -> Set<Bound> {
  claim every bound: Bound { result.has(bound) == is_drawn_from(chain, bounds, bound) }

  var found = Set.of(bounds)
  if found.is_empty() { return found }
  for at, step in chain {
    invariant every bound: Bound {
      found.has(bound) == is_drawn_from(chain[..at], bounds, bound)
    }

    if step.premises.any(premise => found.has(premise)) { found.add(step.bound) }
  }

  found
}

// The numbers of the entries that a chain cites, in the diary's order.
pub fn sources(chain: [Step]) -> List<Int> {
  claim every step in chain { result.has(step.rule.entry) }
  claim every entry in result {
    any step in chain { step.rule.entry == entry }
  }

  var entries = List<Int>()
  for step in chain {
    if not entries.has(step.rule.entry) { entries.push(step.rule.entry) }
  }

  entries.sorted()
}
