import ./diary { Status }
import ./helpers { Sketches, diary_of, march, sketched }

test "the gap closes, and opens again on the day of a retraction" {
  var diary = diary_of(["a <= b", "b <= 5", "a >= 2", "?b <= 3", "?c <= 9"])
  diary.mark(3, :retracted, march(8))
  var replay = Replay(Findings(diary, march(31)))
  records = diary.days().map(day => replay.advance_to(day))
  expect records.map(it => it.day.day) == [1, 2, 3, 4, 5, 8]
  expect records.map(it => it.tally.gap) == [0, 10, 6, 6, 6, 10]
  expect records.map(it => it.tally.gap_with_tentative) == [0, 10, 6, 2, 2, 6]
  expect records.map(it => it.tally.unbounded) == [2, 0, 0, 0, 1, 1]
  expect records.map(it => it.changes.map(change => change.name.typed()).join(""))
    == ["ab", "ab", "ab", "ab", "c", "ab"]
}

type Pick = Int where 0 <= it < 8
type Day = Int where 1 <= it <= 12

test "each day's totals and changes are those of the diary, worked out afresh for that day" (
  sketches: Sketches,
  marks: List<(Pick, Status, Day)>,
) {
  set_time_limit(120s)
  var diary = sketched(sketches, has_signs: each(false, true))
  for (pick, status, day) in marks {
    if pick < sketches.size { diary.mark(pick + 1, status, march(day)) }
  }

  var replay = Replay(Findings(diary, march(31)))
  var earlier = List<Case>()
  for day in 1..=12 {
    cases = Findings(diary, march(day)).cases()

    // The chart skips the days on which nothing was written, so nothing may change on those.
    if not diary.days().has(march(day)) {
      expect cases == earlier
      continue
    }

    record = replay.advance_to(march(day))
    expect record.day == march(day) and record.tally == counted(cases)
    expect record.changes.filter_map(it => it.before) == earlier.filter(it => not cases.has(it))
    expect record.changes.filter_map(it => it.after) == cases.filter(it => not earlier.has(it))
    earlier = cases
  }
}

fn counted(cases: [Case]) -> Tally {
  var tally = Tally { cases: cases.size }
  for case in cases {
    if case.standing == :settled { tally.settled += 1 }
    if case.standing == :tentative { tally.tentative += 1 }
    match (
      case.proved.lower,
      case.proved.upper,
      case.with_tentative.lower,
      case.with_tentative.upper,
    ) {
      (some(lower), some(upper), some(tentative_lower), some(tentative_upper)) => {
        tally.gap += upper - lower
        tally.gap_with_tentative += tentative_upper - tentative_lower
      }
      _ => tally.unbounded += 1
    }
  }

  tally
}
