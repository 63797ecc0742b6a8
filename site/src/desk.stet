// The page's state: the diary that's open, and what follows from it.
import json { Json }
import locale
import router
import storage
import time { Date }
import widgets/toasts
import ./notation/names { Name, lower_digits }
import ./research/changes { changes_between, headlines, new_clash }
import ./research/diary { Diary, Entry, Mark, Status, read_diary }
import ./research/example { example_diary }
import ./research/findings { Findings }

// The example is kept apart, so that playing with it can't touch anyone's own work.
pub table Volume | label: Str {
  own            | "My diary"
  example        | "Example"
}

pub Volume is Json

pub var today = local_today()

// The area :unsent is the one that outlasts a crash of the browser.
live own = storage.slot("diary", Diary(), from_text: read_diary, area: :unsent)
live example = storage.slot("example", example_diary(@today), from_text: read_diary)
live last_opened = storage.slot("volume", Volume.example)

// Each tab keeps its own choice, so another tab can't swap the diary under a half-written entry.
pub var volume = @last_opened.value

pub live diary = if @volume == :own { @own.value } else { @example.value }

pub live own_size = @own.value.entries.size
pub live is_own_blank = @own.value.is_blank()
pub live is_unreadable = @own.is_unreadable
pub live is_unsaved = @own.has_failed

// A diary from another time zone may have entries that are dated tomorrow, and they count too.
pub live last_day = (@diary.days() + [@today]).max() else @today

// What the whole diary shows.
pub live latest = Findings(@diary, @last_day)

// The earlier day that's being looked at, if any.
pub var viewed_day: Date? = none

pub live findings = if @viewed_day is some(day) { @latest.moved_to(day) } else { @latest }

pub live cases = @findings.cases()

// The quantity whose sheet is open.
pub var inspected: Name? = none

// The number of the entry whose dialog is open.
pub var opened_entry: Int? = none

fn local_today() -> Date { locale.local_date(Clock.now()) else time.date(Clock.now()) }

task follow_the_date {
  loop {
    await sleep(10s)
    if @today != local_today() { @today = local_today() }
  }
}

task guard_unsaved_changes {
  run while @own.has_failed or @example.has_failed

  await router.ask_before_leaving("Your latest changes couldn't be saved. Leave anyway?")
}

pub fn open(chosen: Volume) {
  announce.stop()
  @viewed_day = none
  @volume = chosen
  @last_opened.set(chosen)
}

pub fn replace_own(imported: Diary) {
  open(:own)
  @own.set(imported)
}

pub fn start_again() {
  open(@volume)
  if @volume == :own { @own.set(Diary()) } else { @example.set(example_diary(@today)) }
}

pub fn view_day(day: Date) {
  @viewed_day = if day < @last_day { day } else { none }
}

pub fn inspect(name: Name?) { @inspected = name }

pub fn open_entry(number: Int?) { @opened_entry = number }

fn change<R: Owned, E>(make_change: pure fn(edit Diary) -> R fails E) -> R fails E {
  @viewed_day = none
  if @volume == :own { @own.change(make_change) } else { @example.change(make_change) }
}

pub fn log(text: Str, note: Str, first_mark: Mark) {
  // An entry that was erased while it was open may be about to have its number used again.
  @opened_entry = none
  before = copy @latest
  number = change(it => it.log(text, note, first_mark))
  announce(with_news("Logged #{number}.", before), @diary.entry(number))
}

pub fn mark(number: Int, status: Status) {
  // A computer that has just woken may be days past the last reading.
  @today = local_today()
  (before, day) = (copy @latest, copy @today)
  change(it => it.mark(number, status, day))
  announce(with_news("Marked #{number} as {status.name}.", before), none)
}

pub fn set_signed(name: Str, is_signed: Bool) {
  before = copy @latest
  change(it => it.set_signed(name, is_signed))
  opening = "{lower_digits(name)} is {if is_signed { "now" } else { "no longer" }} signed."
  announce(with_news(opening, before), none)
}

pub fn set_note(number: Int, note: Str) { change(it => it.set_note(number, note)) }

fn with_news(opening: Str, before: Findings) -> Text {
  var text: Text = opening
  match new_clash(before, @latest)?.fault {
    some(:crossed) => text.add(" That makes a contradiction.")
    some(:runaway) => text.add(" That makes bounds run away.")
    none => {}
  }

  for headline in headlines(changes_between(before, @latest)) { text.add(" {headline.sentence()}") }

  text
}

// Each announcement replaces the last, so there's never any doubt about what Undo will undo.
action announce(text: Text, logged: Entry?) {
  restart if running

  entry = logged else return toasts.show(text)
  if await toasts.show_with_button(text, "Undo") and not change(it => it.erase_newest(entry)) {
    toasts.show("The diary has changed since, so retract #{entry.number} instead.", kind: :warning)
  }
}
