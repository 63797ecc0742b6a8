// What a diary shows at the end of one day.
import time { Date }
import ../logic/chains
import ../logic/guarantees { ranges_hold_the_truth }
import ../logic/ranges { Range, value_of }
import ../logic/review { Review }
import ./diary { Diary }
import ./theory { Theory }

pub type Findings {
  pub readonly diary: Frozen<Diary>,
  pub readonly theory: Frozen<Theory>,
  pub readonly day: Date,
  pub readonly proved: Review,
  // The proved entries and then the tentative ones, so it's a tentative one that gives way.
  pub readonly hoped: Review,
}
  claim every number: Int {
    @proved.offered.has(number) == @diary.has_status(number, :proved, @day)
  }
  claim every number: Int {
    @hoped.offered.has(number)
      == (@proved.offered.has(number) or @diary.has_status(number, :tentative, @day))
  }
  claim @proved.known.book.rules == @theory.book.rules
    and @hoped.known.book.rules == @theory.book.rules

pub fn Findings.new(diary: Diary, day: Date) -> Findings {
  claim result.diary.value == diary and result.day == day

  theory = Theory(diary)
  var proved = Review(theory.book, theory.names.size)
  proved.offer(diary.numbers_with(:proved, day))
  hoped = with_tentative(proved, diary.numbers_with(:tentative, day))
  Findings { diary: Frozen.of(diary), theory: Frozen.of(theory), day, proved, hoped }
}

pub fn Findings.move_to(edit self, day: Date) {
  claim @diary == old @diary and @day == day

  @day = day
  @proved.change_to(@diary.numbers_with(:proved, day))
  @hoped = with_tentative(@proved, @diary.numbers_with(:tentative, day))
}

pub fn Findings.moved_to(self, day: Date) -> Findings {
  var moved = self
  moved.move_to(day)
  moved
}

fn with_tentative(proved: Review, tentative: [Int]) -> Review {
  var hoped = proved
  hoped.offer(tentative)
  hoped
}

pub fn Findings.sets_aside(self, number: Int) -> Bool {
  @hoped.clashes.any(clash => clash.entry == number)
}

pub table Standing | label: Str {
  disputed         | "In dispute"
  open             | "Open"
  tentative        | "Tentative"
  settled          | "Settled"
}

// One quantity, with its range from the proved entries, and from those and the tentative ones.
pub data Case { key quantity: Int, proved: Range, hoped: Range, standing: Standing }

// Every quantity that the standing entries mention.
pub fn Findings.cases(self) -> List<Case> {
  claim every case in result { @is_certain(case) }

  disputed = @disputed()
  is_standing = @diary.entries.map(entry => entry.status_on(@day) is some(:proved | :tentative))
  @theory
    .mentioned_by(entry => is_standing[entry - 1])
    .map(quantity => @case(quantity, disputed.has(quantity)))
}

// Tentative results never make a value proved. If the entries that are marked proved are right,
// then so are a case's proved range and its settled value, however wrong the other entries are.
spec fn Findings.is_certain(self, case: Case) -> Bool {
  every truth: List<Size> {
    if @are_proved_entries_true(truth) {
      case.proved.has(value_of(truth, case.quantity))
        and if case.standing == :settled { value_of(truth, case.quantity) == case.proved.lower }
    }
  }
}

spec fn Findings.are_proved_entries_true(self, truth: [Size]) -> Bool {
  every rule in @theory.book.rules {
    if @diary.has_status(rule.entry, :proved, @day) { rule.is_true_of(truth) }
  }
}

fn Findings.case(self, quantity: Int, is_disputed: Bool) -> Case {
  claim @is_certain(result)

  proved = @proved.known.range(quantity)
  hoped = @hoped.known.range(quantity)
  prove every truth: List<Size> {
    if @are_proved_entries_true(truth) { proved.has(value_of(truth, quantity)) }
  } by {
    ranges_hold_the_truth(@proved.known, truth, quantity)
  }

  Case {
    quantity,
    proved,
    hoped,
    standing: standing(is_disputed, proved.is_exact(), hoped.is_exact()),
  }
}

table standing(is_disputed: Bool, is_proved: Bool, is_hoped: Bool) -> Standing {
  true | _    | _    => :disputed
  _    | true | _    => :settled
  _    | _    | true => :tentative
  _    | _    | _    => :open
}

// The quantities along any contradiction among proved entries, and those whose bounds were drawn
// from the bounds in it. Nobody knows yet which entry is wrong, so none of them counts as settled.
fn Findings.disputed(self) -> Set<Int> {
  contested = @proved.clashes.flat_map(clash => clash.chain.map(step => step.bound))
  var disputed = Set.of(contested.map(bound => bound.quantity))
  for bound in chains.drawn_from(@proved.known.trail.steps, contested) {
    is_current = @proved.known.range(bound.quantity).bound(bound.quantity, bound.side) == bound
    if is_current { disputed.add(bound.quantity) }
  }

  disputed
}
