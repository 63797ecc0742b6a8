// The diary itself, which is all that's saved. Everything else on the page is worked out from it.
import json { Json }
import time { Date }
import ../notation/grammar { Mistake, read_invariant }
import ../notation/reading { read_saved_statement, read_statement, why_not_applied }
import ../notation/refusals { sign_in_braces }
import ../notation/statements { Statement }

pub type Status = proved | tentative | retracted
pub Status is Json

// The status that an entry was given on some day. In the code, only entries are marked. A name is
// made signed or unsigned, though the page's buttons for that say "Mark" too.
pub data Mark is Json { day: Date, status: Status }

pub type Entry {
  pub readonly number: Int,
  pub readonly result: Text,
  pub readonly note: Text = "",
  pub readonly marks: List<Mark>,
}
  claim @marks.size > 0
  claim every i in 1..@marks.size { @marks[i - 1].day <= @marks[i].day }

pub Entry is Json

pub type Diary {
  pub readonly entries: List<Entry>,
  // The invariants, and the quantities with no knot, whose values may be negative.
  pub readonly signed: Set<Text> = Set(),
}
  claim every index, entry in @entries { entry.number == index + 1 }
  claim every method except [erase_newest] { keeps_results(old self, self) }
  claim every method except [erase_newest, set_note] {
    every index, entry in old @entries { @entries[index].note == entry.note }
  }
  claim every method except [set_signed] { identical(@signed, old @signed) }

pub Diary is Json

// No entry is lost, and none has its result or its first mark rewritten.
spec fn keeps_results(before: Diary, after: Diary) -> Bool {
  before.entries.size <= after.entries.size and every index, entry in before.entries {
    after.entries[index].result == entry.result and after.entries[index].marks[0] == entry.marks[0]
  }
}

pub fn Diary.new() -> Diary { Diary { entries: [] } }

// Returns none unless the text is a saved diary, and every result and name in it can be read.
pub fn read_diary(text: Str) -> Diary? {
  diary = try json.try_decode<Diary>(text)
  for entry in diary.entries {
    _ = read_saved_statement(entry.result) catch _ { return none }
  }

  for name in diary.signed {
    if (read_invariant(name) catch _ { return none }) != name { return none }
  }

  diary
}

// Whether there's nothing in it to lose.
pub fn Diary.is_blank(self) -> Bool { @entries.is_empty() and @signed.is_empty() }

pub fn Diary.set_signed(edit self, name: Str, is_signed: Bool) {
  claim identical(@entries, old @entries)
  claim every other: Text {
    @signed.has(other) == if other == name { is_signed } else { (old @signed).has(other) }
  }

  if is_signed { @signed.add(name) } else { @signed.swap_remove(name) }
}

pub fn Diary.with_signed(self, name: Str, is_signed: Bool) -> Diary {
  var changed = self
  changed.set_signed(name, is_signed)
  changed
}

// All that's shown is worked out from the diary, so it comes back too.
pub proof fn unsigning_gives_back_the_diary(diary: Diary, name: Text) {
  require not diary.signed.has(name)
  claim diary.with_signed(name, true).with_signed(name, false) == diary
}

pub fn Diary.entry(self, number: Int) -> read Entry? { @entries.get(number - 1) }

pub fn Entry.statement(self) -> Statement {
  read_saved_statement(@result) catch _ { panic("a diary only takes results that can be read") }
}

pub fn Entry.why_not_applied(self) -> Mistake? { why_not_applied(@result, @statement()) }

// A result with a sign in braces is shown as it was typed, since it wasn't read as it was meant.
pub fn Entry.printed(self) -> Text {
  if sign_in_braces(@result) is none { @statement().printed() } else { @result }
}

pub fn Entry.day(self) -> Date { @marks[0].day }

pub fn Entry.latest(self) -> Mark { @marks[@marks.size - 1] }

// The mark that the entry had at the end of a day, or none if it hadn't been written.
pub fn Entry.mark_on(self, day: Date) -> Mark? {
  claim (result is none) == (day < @day())
  claim every i, mark in @marks {
    if mark.day <= day and (i == @marks.size - 1 or day < @marks[i + 1].day) { result == mark }
  }

  @marks.last_where(mark => mark.day <= day)
}

pub fn Entry.status_on(self, day: Date) -> Status? { @mark_on(day)?.status }

// The status that reinstating the entry gives it.
pub fn Entry.status_before_retraction(self) -> Status {
  claim result != :retracted

  // Reinstating never promotes an entry that was tentative when it was retracted.
  claim every i, mark in @marks {
    if mark.status != :retracted and every later in @marks[i + 1..] { later.status == :retracted } {
      result == mark.status
    }
  }

  claim if result == :proved {
    any mark in @marks { mark.status == :proved }
  }

  @marks.last_where(mark => mark.status != :retracted)?.status else :tentative
}

// Returns the new entry's number. Fails, and changes nothing, if the result is refused.
pub fn Diary.log(edit self, text: Str, note: Str, mark: Mark) -> Int {
  claim if fails { self == old self }
  claim if succeeds {
    result == @entries.size
      and @entries[..result - 1] == old @entries
      and @entries[result - 1].result == text
      and @entries[result - 1].note == note
      and @entries[result - 1].marks == [mark]
  }

  _ = read_statement(text)
  number = @entries.size + 1
  @entries.push(Entry { number, result: text, note, marks: [mark] })
  number
}

// Takes back an entry that has just been logged. Returns false if it's no longer the newest, or has
// changed, since the numbers by which entries are cited must stay as they are.
pub fn Diary.erase_newest(edit self, entry: Entry) -> Bool {
  claim result == ((old @entries).last() == entry)
  claim if result { @entries + [entry] == old @entries } else { self == old self }

  if @entries.last() != entry { return false }
  @entries.pop()
  true
}

pub fn Diary.set_note(edit self, number: Int, note: Str) {
  claim @entries.size == old @entries.size and @entries[number - 1].note == note
  claim every index, entry in old @entries { @entries[index].marks == entry.marks }
  claim every index, entry in old @entries { index == number - 1 or @entries[index] == entry }

  @entries[number - 1].note = note
}

pub fn Diary.mark(edit self, number: Int, status: Status, today: Date) {
  claim @entries.size == old @entries.size and @entries[number - 1].latest().status == status
  claim every index, entry in old @entries { index == number - 1 or @entries[index] == entry }

  // The past stays as it was, for every entry.
  claim every day: Date {
    if day < today {
      every index, entry in old @entries {
        @entries[index].mark_on(day) == entry.mark_on(day)
          and @entries[index].status_on(day) == entry.status_on(day)
      }
    }
  }

  // The new status counts from today, or from the entry's last mark if the clock has gone back.
  claim every day: Date {
    if today <= day and (old @entries)[number - 1].latest().day <= day {
      @has_status(number, status, day)
    }
  }

  @entries[number - 1].mark(status, today)
}

fn Entry.mark(edit self, status: Status, today: Date) {
  latest = @latest()
  if latest.status == status { return }

  // A change that's reversed on the same day was a slip, and leaves no record.
  if latest.day >= today and @marks.size > 1 and @marks[@marks.size - 2].status == status {
    @marks.pop()
  } else {
    @marks.push(Mark { day: if latest.day > today { latest.day } else { today }, status })
  }
}

// The numbers of the entries that had this status on a day, in the order in which they got it.
pub fn Diary.numbers_with(self, status: Status, day: Date) -> List<Int> {
  claim every number: Int { result.has(number) == @has_status(number, status, day) }
  claim every later in 0..result.size {
    every earlier in 0..later { @was_marked_before(result[earlier], result[later], day) }
  }

  var numbers = List<Int>()
  for number in 1..=@entries.size {
    invariant every n: Int {
      numbers.has(n) == (n < number and @has_status(n, status, day))
    }

    invariant every later in 0..numbers.size {
      every earlier in 0..later { numbers[earlier] < numbers[later] }
    }

    if @has_status(number, status, day) { numbers.push(number) }
  }

  numbers.sorted_by(number => @entries[number - 1].mark_on(day)?.day else day)
}

// Whether one entry got the status that it has on a day before another did. Ties go by number.
pub spec fn Diary.was_marked_before(self, first: Int, second: Int, day: Date) -> Bool {
  @entries.get(first - 1)?.mark_on(day) is some(early)
    and @entries.get(second - 1)?.mark_on(day) is some(late)
    and (early.day < late.day or (early.day == late.day and first < second))
}

pub fn Diary.has_status(self, number: Int, status: Status, day: Date) -> Bool {
  1 <= number <= @entries.size and @entries[number - 1].status_on(day) == status
}

// The days on which anything was logged or marked, in order.
pub fn Diary.days(self) -> List<Date> {
  var days = Set<Date>()
  for entry in @entries {
    for mark in entry.marks { days.add(mark.day) }
  }

  days.keys().sorted()
}
