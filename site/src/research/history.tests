import ./helpers { diary_of, march }

test "the gap closes, and opens again on the day of a retraction" {
  var diary = diary_of(["a <= b", "b <= 5", "a >= 2", "?b <= 3", "?c <= 9"])
  diary.mark(3, :retracted, march(8))
  var replay = Replay(Findings(diary, march(31)))
  records = diary.days().map(day => replay.advance_to(day))
  expect records.map(it => it.day.day) == [1, 2, 3, 4, 5, 8]
  expect records.map(it => it.tally.gap) == [0, 10, 6, 6, 6, 10]
  expect records.map(it => it.tally.hoped_gap) == [0, 10, 6, 2, 2, 6]
  expect records.map(it => it.tally.unbounded) == [2, 0, 0, 0, 1, 1]
  expect records.map(it => it.changes.map(change => change.name.typed()).join(""))
    == ["ab", "ab", "ab", "ab", "c", "ab"]
}
