// What a diary shows at the end of one day.
import time { Date }
import ../logic/chains { is_drawn_from }
import ../logic/guarantees { a_source_is_wrong, more_entries_only_narrow, ranges_hold_the_truth }
import ../logic/knowledge { Clash }
import ../logic/ranges { Bound, Range, Side, allows, entails, is_end_of, range_of, value_of }
import ../logic/review { Review, has_no_repeats }
import ../notation/statements { Reality, value_in }
import ./diary { Diary }
import ./theory { Theory, come_from, is_right }
import ./translation { lists_values }

pub type Findings {
  pub readonly diary: Frozen<Diary>,
  pub readonly theory: Frozen<Theory>,
  pub readonly day: Date,
  pub readonly proved: Review,
  // The proved entries and then the tentative ones, so it's a tentative one that gives way.
  pub readonly with_tentative: Review,
}
  claim every number: Int {
    @proved.offered.has(number) == @diary.has_status(number, :proved, @day)
  }
  claim every number: Int {
    @with_tentative.offered.has(number)
      == (@proved.offered.has(number) or @diary.has_status(number, :tentative, @day))
  }
  claim identical(@proved.known.book, @theory.book)
    and identical(@with_tentative.known.book, @theory.book)
  // The rules are this diary's.
  claim come_from(@theory.instances, @diary.value) and @theory.has_signs_of(@diary.value)
  claim has_no_repeats(@proved.offered) and has_no_repeats(@with_tentative.offered)
  // A tentative entry neither sets a proved one aside, nor lets one back in.
  claim every number: Int {
    @proved.known.accepted.has(number)
      == (@with_tentative.known.accepted.has(number) and @diary.has_status(number, :proved, @day))
  }
  claim every clash in @proved.clashes { @with_tentative.clashes.has(clash) }
  claim every clash in @with_tentative.clashes {
    @proved.clashes.has(clash) or @diary.has_status(clash.entry, :tentative, @day)
  }
  // Of proved entries that contradict each other, it's the last to be proved that gives way.
  claim every clash in @proved.clashes {
    every source: Int {
      if clash.cites(source) and source != clash.entry {
        @diary.was_marked_before(source, clash.entry, @day)
      }
    }
  }

pub fn Findings.new(diary: Diary, day: Date) -> Findings {
  claim result.diary.value == diary and result.day == day

  theory = Theory(diary)
  var proved = Review(theory.book)
  proved.offer(diary.numbers_with(:proved, day))
  with_tentative = review_tentative(proved, diary.numbers_with(:tentative, day))
  Findings { diary: Frozen.of(diary), theory: Frozen.of(theory), day, proved, with_tentative }
}

pub fn Findings.move_to(edit self, day: Date) {
  claim @diary == old @diary and @day == day

  @day = day
  @proved.change_to(@diary.numbers_with(:proved, day))
  @with_tentative = review_tentative(@proved, @diary.numbers_with(:tentative, day))
}

pub fn Findings.moved_to(self, day: Date) -> Findings {
  claim result.diary == @diary and result.day == day

  var moved = self
  moved.move_to(day)
  moved
}

fn review_tentative(proved: Review, tentative: [Int]) -> Review {
  claim result.goes_on_from(proved, tentative)

  var with_tentative = proved
  with_tentative.offer(tentative)
  with_tentative
}

pub fn Findings.sets_aside(self, number: Int) -> Bool {
  claim result
    == (@with_tentative.offered.has(number) and not @with_tentative.known.accepted.has(number))

  @with_tentative.clashes.any(clash => clash.entry == number)
}

// Entries that can all be right are never set aside, unless their bounds run away. For the proved
// entries, it makes no difference whether the tentative ones can be right too.
pub proof fn right_entries_stay_in_force(findings: Findings, truth: List<Int>, clash: Clash) {
  require findings.with_tentative.clashes.has(clash)
  require findings.are_standing_entries_true(truth)
    or (findings.are_proved_entries_true(truth) and findings.proved.offered.has(clash.entry))
  claim clash.fault == :runaway and clash.has_run_away()

  if clash.fault == :crossed { a_source_is_wrong(findings.theory.book.starts, clash, truth) }
}

pub table Standing | label: Str {
  disputed         | "In dispute"
  open             | "Open"
  tentative        | "Tentative"
  settled          | "Settled"
}

// One quantity, with its range from the proved entries, and from those and the tentative ones.
pub data Case { key quantity: Int, proved: Range, with_tentative: Range, standing: Standing }

// Every quantity that the standing entries mention.
pub fn Findings.cases(self) -> List<Case> {
  claim every case in result { 0 <= case.quantity < @theory.names.size }
  claim every case in result {
    @is_certain(case) and @is_likely(case) and @stands_rightly(case)
  }

  // Nobody knows yet which entry in a contradiction is wrong, so nothing that rests on it is
  // settled.
  (in_clashes, doubted) = (@in_clashes(), @doubted())
  statuses = @diary.entries.map(entry => entry.status_on(@day))
  @theory
    .mentioned_by(
      entry => statuses[entry - 1] is some(:proved | :tentative),
      entry => statuses[entry - 1] is not none,
    )
    .map(quantity => @case(quantity, in_clashes.has(quantity) or @has_end_in(quantity, doubted)))
}

// Tentative results never make a value proved. If the entries that are marked proved are right,
// then so are a case's proved range and its settled value, however wrong the other entries are.
spec fn Findings.is_certain(self, case: Case) -> Bool {
  every truth: List<Int> {
    if @are_proved_entries_true(truth) {
      case.proved.has(value_of(truth, case.quantity))
        and if case.standing == :settled { case.proved.lower == value_of(truth, case.quantity) }
    }
  }
}

spec fn Findings.are_proved_entries_true(self, truth: [Int]) -> Bool {
  allows(@theory.book.starts, truth) and every rule in @theory.book.rules {
    if @diary.has_status(rule.entry, :proved, @day) { rule.is_true_of(truth) }
  }
}

// The same, in terms of what the entries say and not of their rules, however negative the signed
// values really are.
pub proof fn proved_results_give_true_values(findings: Findings, case: Case, reality: Reality) {
  require findings.is_certain(case) and 0 <= case.quantity < findings.theory.names.size
  require every number in findings.proved.offered {
    is_right(findings.theory.instances, number, reality)
  }

  require every name in findings.theory.names {
    findings.diary.signed.has(name.invariant) or value_in(reality, name) >= 0
  }

  spec value = value_in(reality, findings.theory.names[case.quantity])
  claim case.proved.has(value) and if case.standing == :settled { case.proved.lower == value }

  spec truth = findings.theory.names.map(name => value_in(reality, name))

  // The rules say of that list just what the entries say of the named quantities.
  prove lists_values(truth, findings.theory.names, reality)
  prove every number in findings.proved.offered { findings.theory.book.bears_out(number, truth) }
  prove findings.are_proved_entries_true(truth)
}

// If the tentative entries are right too, then so are a case's tentative range and value.
spec fn Findings.is_likely(self, case: Case) -> Bool {
  every truth: List<Int> {
    if @are_standing_entries_true(truth) {
      case.with_tentative.has(value_of(truth, case.quantity))
        and if case.standing == :tentative {
          case.with_tentative.lower == value_of(truth, case.quantity)
        }
    }
  }
}

spec fn Findings.are_standing_entries_true(self, truth: [Int]) -> Bool {
  allows(@theory.book.starts, truth) and every rule in @theory.book.rules {
    if @diary.has_status(rule.entry, :proved, @day)
        or @diary.has_status(rule.entry, :tentative, @day) {
      rule.is_true_of(truth)
    }
  }
}

// A case has all that's known of its quantity, and the one standing that fits that.
spec fn Findings.stands_rightly(self, case: Case) -> Bool {
  Case { quantity, proved, with_tentative, standing } = case
  proved == range_of(@proved.known.trail.ranges, quantity)
    and with_tentative == range_of(@with_tentative.known.trail.ranges, quantity)
    and not with_tentative.is_empty()
    and (if proved.lower is some(lower) { with_tentative.meets(:lower, lower) })
    and if proved.upper is some(upper) { with_tentative.meets(:upper, upper) }
    and (standing == :disputed) == @is_in_dispute(quantity)
    and match standing {
      :disputed => not @proved.clashes.is_empty()
      :settled => proved.gap() == 0
      :tentative => proved.gap() != 0 and with_tentative.gap() == 0
      :open => proved.gap() != 0 and with_tentative.gap() != 0
    }
}

// A quantity is in dispute if it's in a contradiction among proved entries, or has a doubted bound.
spec fn Findings.is_in_dispute(self, quantity: Int) -> Bool {
  @is_in_a_clash(quantity) or any bound: Bound {
    bound.quantity == quantity and is_end_of(@proved.known.trail.ranges, bound) and @doubts(bound)
  }
}

spec fn Findings.is_in_a_clash(self, quantity: Int) -> Bool {
  any clash in @proved.clashes {
    any step in clash.chain + @proved.known.against(clash) { step.bound.quantity == quantity }
  }
}

pub spec fn Findings.doubts(self, bound: Bound) -> Bool {
  opaque
  contested = @proved.clashes.flat_map(clash => {
    (clash.chain + @proved.known.against(clash)).map(step => step.bound)
  })

  is_drawn_from(@proved.known.trail.steps, contested, bound)
}

fn Findings.case(self, quantity: Int, is_disputed: Bool) -> Case {
  proved require is_disputed == @is_in_dispute(quantity)
  claim @is_certain(result) and @is_likely(result) and @stands_rightly(result)

  proved = @proved.known.range(quantity)
  with_tentative = @with_tentative.known.range(quantity)
  prove every truth: List<Int> {
    if @are_proved_entries_true(truth) { proved.has(value_of(truth, quantity)) }
  } by {
    ranges_hold_the_truth(@proved.known, truth, quantity)
  }

  prove every truth: List<Int> {
    if @are_standing_entries_true(truth) { with_tentative.has(value_of(truth, quantity)) }
  } by {
    ranges_hold_the_truth(@with_tentative.known, truth, quantity)
  }

  proof more_entries_only_narrow(@proved.known, @with_tentative.known)
  prove if proved.lower is some(value) {
    entails(@with_tentative.known.trail.ranges, Bound { quantity, side: :lower, value })
  }

  prove if proved.upper is some(value) {
    entails(@with_tentative.known.trail.ranges, Bound { quantity, side: :upper, value })
  }

  Case {
    quantity,
    proved,
    with_tentative,
    standing: standing(is_disputed, proved.is_exact(), with_tentative.is_exact()),
  }
}

table standing(is_disputed: Bool, is_exact: Bool, is_exact_with_tentative: Bool) -> Standing {
  true | _    | _    => :disputed
  _    | true | _    => :settled
  _    | _    | true => :tentative
  _    | _    | _    => :open
}

// The sources of contradictions among proved entries that a value's proved chains cite. One of
// each contradiction's is wrong, but a dispute follows bounds, so the value may still be settled.
pub fn Findings.suspects(self, quantity: Int) -> List<Int> {
  known = @proved.known
  cited = Set.of(Side.all.flat_map(side => known.sources(quantity, side)))
  blamed = @proved.clashes
    .filter(clash => clash.fault == :crossed)
    .flat_map(clash => clash.sources() + known.other_sources(clash))
  cited.keys().filter(entry => blamed.has(entry)).sorted()
}

fn Findings.contested(self) -> List<Bound> {
  @proved.clashes.flat_map(clash => {
    (clash.chain + @proved.known.against(clash)).map(step => step.bound)
  })
}

// The bounds in any contradiction among proved entries, and those that were drawn from them.
pub fn Findings.doubted(self) -> Set<Bound> {
  claim every bound: Bound { result.has(bound) == @doubts(bound) }

  chains.drawn_from(@proved.known.trail.steps, @contested())
}

// The quantities along any contradiction among proved entries.
fn Findings.in_clashes(self) -> Set<Int> {
  claim every quantity: Int { result.has(quantity) == @is_in_a_clash(quantity) }

  Set.of(@contested().map(bound => bound.quantity))
}

fn Findings.has_end_in(self, quantity: Int, bounds: Set<Bound>) -> Bool {
  claim result == any bound in bounds {
    bound.quantity == quantity and is_end_of(@proved.known.trail.ranges, bound)
  }

  if bounds.is_empty() { return false }
  @proved.known.range(quantity).bounds(quantity).any(bound => bounds.has(bound))
}
