// All that follows from a set of entries. They're accepted one at a time, and one that contradicts
// the others is refused, since anything at all would follow from a contradiction. A rule is
// in force only while its entry is accepted, and accepted entries name all of its subjects.
import ./chains { concludes, is_all_needed, is_chain, shows }
import ./namings { Naming, are_all_named, namings_for, with_namers }
import ./objections { Objection }
import ./ranges { Bound, Range, Side, allows, entails, is_end_of, is_uncrossed, range_of, value_of }
import ./rulebook { Rulebook }
import ./rules { Namers, Rule, Step, place_of }
import ./trail { Trail, distance, times_narrowed, trail_holds_the_truth }
import ./waves { Fault, Wave, remembers }

// Why an entry was refused. The chain leads to both ends of `range`.
pub data Clash {
  entry: Int,
  quantity: Int,
  fault: Fault,
  range: Range,
  chain: List<Step>,
  namings: List<Naming>,
  // Every step that the entry set off.
  set_off: ProofOnly<List<Step>>,
}

pub type Knowledge {
  pub readonly book: Frozen<Rulebook>,
  pub readonly accepted: Set<Int>,
  pub readonly namers: Namers,
  pub readonly trail: Trail,
}
  // The subjects that count as named are just those that the accepted entries name.
  claim every subject, entry in @namers {
    @accepted.has(entry) and @book.named_by(entry).has(subject)
  }
  claim every entry in @accepted {
    every subject in @book.named_by(entry) { @namers.has(subject) }
  }
  // Every bound was reached by a chain, and every step uses a rule that's in force.
  claim @trail.is_justified(@book.starts)
  claim cites_only(@trail.steps, @book.value, @accepted, @namers)
  // Crossed bounds are always noticed, so they're never in force.
  claim is_uncrossed(@trail.ranges)
  // No consequence has been missed.
  claim every rule in @book.rules {
    if rule.is_in_force(@accepted, @namers) { rule.is_spent(@trail.ranges) }
  }

pub spec fn cites_only(steps: [Step], book: Rulebook, accepted: Set<Int>, namers: Namers) -> Bool {
  every step in steps {
    book.rules.has(step.rule) and step.rule.is_in_force(accepted, namers)
  }
}

pub spec fn Knowledge.is_true_of(self, truth: [Int]) -> Bool {
  allows(@book.starts, truth) and every rule in @book.rules {
    if @accepted.has(rule.entry) { rule.is_true_of(truth) }
  }
}

// If the accepted entries are right, and so is one more bound, then a quantity is in this range.
pub spec fn Knowledge.would_confine(self, bound: Bound, quantity: Int, range: Range) -> Bool {
  every truth: List<Int> {
    if @is_true_of(truth) and bound.is_true_of(truth) { range.has(value_of(truth, quantity)) }
  }
}

pub spec fn Clash.is_justified(self, starts: [Range]) -> Bool {
  is_chain(starts, @chain)
    and every bound in @range.bounds(@quantity) { shows(starts, @chain, bound) }
    and is_all_needed(@chain, @range.bounds(@quantity))
    and match @fault {
      :crossed => @range.is_empty()
      :runaway => @has_run_away()
    }
}

// These are the limits in README.md. They're written out, so that the code's can't drift from them.
pub spec fn Clash.has_run_away(self) -> Bool {
  not @range.is_empty()
    and ((@range.lower else 0) > 1_000_000_000
      or (@range.upper else 0) < -1_000_000_000
      or times_narrowed(@set_off, @quantity) > 1000)
}

// Whether an entry is one of a clash's sources.
pub spec fn Clash.cites(self, entry: Int) -> Bool {
  (any step in @chain { step.rule.entry == entry })
    or any naming in @namings { naming.entry == entry }
}

pub fn Clash.sources(self) -> List<Int> {
  claim every entry: Int { result.has(entry) == @cites(entry) }

  with_namers(chains.sources(@chain), @namings)
}

// The indexes of the rules that would come into force with an entry. Those are its own, and the
// accepted entries' rules about subjects that it would be the first to name.
fn brought_in(book: Rulebook, accepted: Set<Int>, namers: Namers, entry: Int) -> List<Int> {
  fresh = Set.of(unnamed(book.named_by(entry), namers))
  (book.rules_of(entry) + book.rules_about(fresh.keys())).filter(index => {
    rule = book.rules[index]
    (rule.entry == entry or accepted.has(rule.entry))
      and rule.subjects.all(subject => namers.has(subject) or fresh.has(subject))
  })
}

fn unnamed(subjects: [Int], namers: Namers) -> List<Int> {
  subjects.filter(subject => not namers.has(subject))
}

fn add_namer(edit namers: Namers, subjects: [Int], entry: Int) {
  claim every subject: Int {
    namers.get(subject)
      == if subjects.has(subject) { some(entry) } else { (old namers).get(subject) }
  }

  for subject in subjects { namers[subject] = entry }
}

fn remove_namer(edit namers: Namers, entry: Int) {
  claim every subject: Int {
    namers.get(subject)
      == if (old namers).get(subject) == entry { none } else { (old namers).get(subject) }
  }

  namers.retain((_, namer) => namer != entry)
}

pub fn Knowledge.new(book: Frozen<Rulebook>) -> Knowledge {
  claim identical(result.book, book) and result.accepted.is_empty()

  Knowledge { book, accepted: Set(), namers: Map(), trail: Trail { ranges: copy book.starts } }
}

// Follows all of an entry's consequences. If they end in a clash, nothing changes.
pub fn Knowledge.accept(edit self, entry: Int) -> Clash? {
  claim identical(@book, old @book)
  claim every other: Int {
    @accepted.has(other) == ((old @accepted).has(other) or (other == entry and result is none))
  }

  claim if result is some(clash) {
    clash.entry == entry and clash.is_justified(@book.starts) and @trail == old @trail
  }

  claim if result is some(clash) {
    every step in clash.chain {
      @book.rules.has(step.rule) and (step.rule.entry == entry or @accepted.has(step.rule.entry))
    }
  }

  claim if result is some(clash) {
    are_all_named(clash.chain, @book.value, clash.namings)
      and every naming in clash.namings { naming.entry == entry or @accepted.has(naming.entry) }
  }

  // The steps that are counted toward a runaway were really taken, and each moved a bound.
  claim if result is some(clash) {
    is_chain(@book.starts, @trail.steps + clash.set_off)
      and times_narrowed(clash.set_off, clash.quantity)
        <= distance(@range(clash.quantity), clash.range)
  }

  // An entry that conflicts with nothing is accepted, unless it makes bounds run away.
  claim every truth: List<Int> {
    if allows(@book.starts, truth)
        and @book.bears_out(entry, truth)
        and every other in old @accepted { @book.bears_out(other, truth) } {
      if result is some(clash) {
        clash.fault == :runaway and clash.range.has(value_of(truth, clash.quantity))
      }
    }
  }

  if @accepted.has(entry) { return none }
  step_count = @trail.steps.size
  fresh = unnamed(@book.named_by(entry), @namers)
  add_namer(edit @namers, fresh, entry)

  // The earlier entries reach its subjects first, and then its own rules come in, in the order in
  // which their subjects were named.
  var wave = Wave(@book.rules_about(fresh))
  breakdown = wave.run(edit @trail, @book.value, @accepted, @namers) else {
    @accepted.add(entry)
    own = @book.rules_of(entry).sorted_by(it => place_of(@book.rules[it].subjects, @namers) else 0)
    wave.waiting = Deque.of(own)
    try wave.run(edit @trail, @book.value, @accepted, @namers)
  }

  quantity = breakdown.quantity
  range = copy @trail.ranges[quantity]
  chain = @trail.chain_to(@book.starts, range.bounds(quantity))
  prove every truth: List<Int> {
    if allows(@book.starts, truth) and every step in chain { step.rule.is_true_of(truth) } {
      range.has(value_of(truth, quantity))
    }
  } by {
    chains.chain_is_sound(@book.starts, chain, truth)
  }

  prove every step in @trail.steps {
    every subject in step.rule.subjects { @namers.has(subject) }
  }

  found = namings_for(chain, @book.value, @namers, chains.sources(chain))
  spec set_off = @trail.steps[step_count..]
  wave.undo(edit @trail.ranges)
  @trail.steps.truncate(step_count)
  @accepted.swap_remove(entry)
  remove_namer(edit @namers, entry)
  prove every subject: Int { @namers.get(subject) == (old @namers).get(subject) }
  Clash {
    entry,
    quantity,
    fault: breakdown.fault,
    range,
    chain,
    namings: found,
    set_off: proof_only(set_off),
  }
}

pub fn Knowledge.range(self, quantity: Int) -> Range { @trail.ranges[quantity] }

// The chain behind one end of a quantity's range. It's empty if that end is as it started.
pub fn Knowledge.why(self, quantity: Int, side: Side) -> List<Step> {
  claim is_chain(@book.starts, result) and cites_only(result, @book.value, @accepted, @namers)
  claim match @range(quantity).bound(quantity, side) {
    some(bound) if not is_end_of(@book.starts, bound) =>
      concludes(result, bound) and is_all_needed(result, [bound])
    else => result.is_empty()
  }

  @trail.chain_to(@book.starts, [@range(quantity).bound(quantity, side) else return []])
}

// The entries in force which that chain cites only for naming its subjects.
pub fn Knowledge.namings(self, quantity: Int, side: Side) -> List<Naming> {
  spec shown = @why(quantity, side)
  claim are_all_named(shown, @book.value, result)
  claim every naming in result {
    @accepted.has(naming.entry) and every step in shown { step.rule.entry != naming.entry }
  }

  chain = @why(quantity, side)
  namings_for(chain, @book.value, @namers, chains.sources(chain))
}

// The entries that the chain behind one end of a quantity's range cites.
pub fn Knowledge.sources(self, quantity: Int, side: Side) -> List<Int> {
  with_namers(chains.sources(@why(quantity, side)), @namings(quantity, side))
}

pub fn Knowledge.objection(self, clash: Clash) -> Objection {
  brought = brought_in(@book.value, @accepted, @namers, clash.entry)
  Objection(clash.chain, brought.map(index => @book.rules[index]))
}

// A clash has only the first trouble that its entry met. This is the chain behind every bound that
// the entry conflicts with now, whether that was found before or after.
pub fn Knowledge.against(self, clash: Clash) -> List<Step> {
  claim is_chain(@book.starts, result) and cites_only(result, @book.value, @accepted, @namers)

  goals = @objection(clash).ruled_out(@book.starts, @trail.ranges, @trail.steps)
  chains.leading_to(@book.starts, @trail.steps, goals)
}

// The entries that those bounds rest on, apart from the clash's own sources.
pub fn Knowledge.other_sources(self, clash: Clash) -> List<Int> {
  (chain, first) = (@against(clash), clash.sources())
  others = chains.sources(chain).filter(entry => not first.has(entry))
  with_namers(others, namings_for(chain, @book.value, @namers, first + others))
}

// The ranges that one more bound would narrow, each with its quantity, or none if that bound would
// lead to a clash, or meet one of these objections. A range is left out if it would rest on a
// doubted bound. It works in place, to be quick, and then puts everything back.
pub fn Knowledge.suppose(
  edit self,
  bound: Bound,
  objections: [Objection],
  doubted: Set<Bound>,
) -> List<(Int, Range)>? {
  claim @trail == old @trail and @accepted == old @accepted and identical(@book, old @book)
  claim if result is some(found) {
    every (quantity, range) in found { (old self).would_confine(bound, quantity, range) }
  }

  step_count = @trail.steps.size
  var wave = Wave([])
  holds = wave.follow(edit @trail, @book.value, Rule.supposing(bound)) is none
    and wave.run(edit @trail, @book.value, @accepted, @namers) is none
    and objections.all(objection => {
      not objection.is_about_any(wave.earlier)
        or objection.ruled_out(@book.starts, @trail.ranges, @trail.steps[step_count..]).is_empty()
    })

  narrowed = wave.earlier.keys().map(quantity => (quantity, @trail.ranges[quantity]))
  prove every truth: List<Int> {
    if (old self).is_true_of(truth) and bound.is_true_of(truth) {
      every (quantity, range) in narrowed { range.has(value_of(truth, quantity)) }
    }
  } by {
    trail_holds_the_truth(@book.starts, @trail, truth)
  }

  undoubted = without_doubted(narrowed, @trail.steps[step_count..], doubted)
  wave.undo(edit @trail.ranges)
  @trail.steps.truncate(step_count)
  if holds { undoubted } else { none }
}

// Leaves out each range with an end that's doubted, or that these steps draw from one that is.
fn without_doubted(
  take ranges: List<(Int, Range)>,
  steps: [Step],
  doubted: Set<Bound>,
) -> List<(Int, Range)> {
  claim every kept in result { (old ranges).has(kept) }

  if doubted.is_empty() { return ranges }
  touched = steps.filter_map(step => if step.premises.any(it => doubted.has(it)) {
    step.bound
  } else {
    none
  })

  drawn = chains.drawn_from(steps, touched)
  ranges.retain(
    ((quantity, range)) => not range.bounds(quantity).any(it => doubted.has(it) or drawn.has(it))
  )
  ranges
}
