// The diary's promises, as theorems. A `truth` is any way of giving each quantity an integer, and
// the book's `starts` allow it so long as just the signed ones are negative.
import ./chains { chain_is_forced, chain_is_sound, is_chain, shows }
import ./knowledge { Clash, Knowledge, cites_only }
import ./ranges { Bound, Range, allows, entails, is_end_of, is_within, range_of, value_of }
import ./review { Review }
import ./rules { Step }

// If the accepted entries are right, no range leaves out a quantity's real value.
pub proof fn ranges_hold_the_truth(known: Knowledge, truth: List<Int>, quantity: Int) {
  require allows(known.book.starts, truth)
  require every rule in known.book.rules {
    if known.accepted.has(rule.entry) { rule.is_true_of(truth) }
  }

  claim range_of(known.trail.ranges, quantity).has(value_of(truth, quantity))

  chain_is_sound(known.book.starts, known.trail.steps, truth)
  ends_are_concluded(known, quantity)
}

// A bound stays for as long as any chain of accepted entries supports it, even one that was never
// shown. So a retraction can't remove a conclusion that has other support. That it does remove all
// the rest is the claim of `Knowledge.why`.
pub proof fn supported_bounds_stay(known: Knowledge, chain: [Step]) {
  require is_chain(known.book.starts, chain)
  require cites_only(chain, known.book.value, known.accepted, known.namers)
  claim every step in chain { entails(known.trail.ranges, step.bound) }

  chain_is_forced(known.book.starts, chain, known.trail.ranges)
}

// More entries never widen a range. So the same entries give the same ranges in any order, and
// reinstating an entry brings back just what retracting it removed.
pub proof fn more_entries_only_narrow(fewer: Knowledge, more: Knowledge) {
  require fewer.book.starts == more.book.starts
  require every rule in fewer.book.rules {
    if rule.is_in_force(fewer.accepted, fewer.namers) {
      more.book.rules.has(rule) and rule.is_in_force(more.accepted, more.namers)
    }
  }

  claim is_within(more.trail.ranges, fewer.trail.ranges)

  supported_bounds_stay(more, fewer.trail.steps)

  // Each end of a range is as it started, or is the bound of one of those steps.
  prove every bound: Bound {
    if entails(fewer.trail.ranges, bound) { entails(more.trail.ranges, bound) }
  } by {
    ends_are_concluded(fewer, bound.quantity)
  }
}

// Crossed bounds are never a false alarm: one of the entries that they cite is wrong.
pub proof fn a_source_is_wrong(starts: [Range], clash: Clash, truth: List<Int>) {
  require allows(starts, truth) and clash.is_justified(starts) and clash.fault == :crossed
  claim any step in clash.chain { not step.rule.is_true_of(truth) }

  if every step in clash.chain { step.rule.is_true_of(truth) } {
    chain_is_sound(starts, clash.chain, truth)
  }
}

// No contradiction is missed: a chain of the entries in force can't end in crossed bounds. So an
// entry that's set aside for crossed bounds is one of their sources, and really is out of force.
pub proof fn the_entry_set_aside_is_a_source(review: Review, clash: Clash) {
  require review.clashes.has(clash) and clash.fault == :crossed
  claim clash.cites(clash.entry)
  claim not review.known.accepted.has(clash.entry)

  if (every step in clash.chain { review.known.accepted.has(step.rule.entry) })
      and every naming in clash.namings { review.known.accepted.has(naming.entry) } {
    // Those name all of its subjects, so each of its rules is in force.
    prove every step in clash.chain {
      every subject in step.rule.subjects { review.known.namers.has(subject) }
    }

    prove cites_only(
      clash.chain, review.known.book.value, review.known.accepted, review.known.namers,
    )
    supported_bounds_stay(review.known, clash.chain)

    // So the ranges in force would have both of the crossed bounds.
    prove every bound in clash.range.bounds(clash.quantity) {
      entails(review.known.trail.ranges, bound)
    }

    prove range_of(review.known.trail.ranges, clash.quantity).is_empty()
  }
}

proof fn ends_are_concluded(known: Knowledge, quantity: Int) {
  spec range = range_of(known.trail.ranges, quantity)
  claim if range.bound(quantity, :lower) is some(bound) {
    shows(known.book.starts, known.trail.steps, bound)
  }

  claim if range.bound(quantity, :upper) is some(bound) {
    shows(known.book.starts, known.trail.steps, bound)
  }
}
