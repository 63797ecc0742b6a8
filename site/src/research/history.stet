// The diary replayed a day at a time. Each day is as it stood then, so a result that was later
// retracted closes its gap for a while, and then opens it again.
import time { Date }
import ./changes { Change, changes_between_days }
import ./findings { Case, Findings }

pub data Tally {
  cases: Int = 0,
  settled: Int = 0,
  tentative: Int = 0,
  // The cases that lack a proved bound, which both totals leave out.
  unbounded: Int = 0,
  gap: Int = 0,
  gap_with_tentative: Int = 0,
}

pub fn Tally.of(cases: [Case]) -> Tally {
  Tally {
    cases: cases.size,
    settled: cases.count(case => case.standing == :settled),
    tentative: cases.count(case => case.standing == :tentative),
    unbounded: cases.count(case => case.proved.gap() is none),
    gap: cases.sum(case => case.proved.gap() else 0),
    gap_with_tentative: cases.sum(case => if case.proved.gap() is none {
      0
    } else {
      case.with_tentative.gap() else 0
    }),
  }
}

pub fn Tally.unsettled(self) -> Int { @cases - @settled }

pub data DayRecord { key day: Date, tally: Tally, changes: List<Change> }

pub type Replay { findings: Findings, previous: List<Case> = [] }

pub fn Replay.new(findings: Findings) -> Replay { Replay { findings } }

// Moves on to a day, and says what has changed since the day before it in the replay.
pub fn Replay.advance_to(edit self, day: Date) -> DayRecord {
  @findings.move_to(day)
  cases = @findings.cases()
  changes = changes_between_days(@findings.theory.names, @previous, cases)
  @previous = cases
  DayRecord { day, tally: Tally.of(@previous), changes }
}
