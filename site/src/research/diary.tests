import ./helpers { diary_of, file_of, march, with_signs }

test "a retraction counts from its own day, and leaves the past alone" {
  var diary = diary_of(["a <= 1", "?b <= 2"])
  diary.mark(1, :retracted, march(5))
  expect diary.numbers_with(:proved, march(4)) == [1]
  expect diary.numbers_with(:proved, march(5)) == []
  expect diary.numbers_with(:tentative, march(1)) == []
  expect diary.days() == [march(1), march(2), march(5)]
}

test "entries are in the order in which they were proved" {
  var diary = diary_of(["?a <= 1", "b <= 2"])
  diary.mark(1, :proved, march(3))
  expect diary.numbers_with(:proved, march(3)) == [2, 1]
}

test "a change that's reversed on the same day leaves no record" {
  var diary = diary_of(["?a <= 1"])
  diary.mark(1, :proved, march(2))
  before = copy diary
  diary.mark(1, :retracted, march(2))
  diary.mark(1, diary.entries[0].status_before_retraction(), march(2))
  expect diary == before
}

test "a mark from a clock that has gone back still counts" {
  var diary = diary_of(["a <= 1", "b <= 2"])
  diary.mark(2, :retracted, march(1))
  expect diary.entries[1].latest() == Mark { day: march(2), status: :retracted }
}

test "only the newest entry can be erased" {
  var diary = diary_of(["a <= 1", "b <= 2"])
  entries = copy diary.entries
  expect not diary.erase_newest(entries[0])
  expect diary.erase_newest(entries[1]) and diary == diary_of(["a <= 1"])
}

test "a saved diary reads back, and a damaged one is refused" {
  var diary = diary_of(["a <= 1"])
  diary.mark(1, :retracted, march(2))
  saved = json.encode(diary)
  expect read_diary(saved) == diary
  expect read_diary(saved.replace("a <= 1", "a <=")) is none
  expect read_diary(saved.replace(`"number":1`, `"number":2`)) is none
  expect read_diary(saved.replace("2020-03-02", "2019-03-02")) is none
  expect read_diary(`{}`) is none
}

test "the signed names are saved with the diary, and a diary from before them has none" {
  diary = with_signs(diary_of(["a <= 1"]), ["σ", "g_4"])
  saved = json.encode(diary)
  expect read_diary(saved) == diary and diary != diary_of(["a <= 1"])
  expect read_diary(file_of(["a <= 1"])) == diary_of(["a <= 1"])
  for damaged in ["", "sigma", "σ(3_1)"] { expect read_diary(saved.replace("σ", damaged)) is none }
}
