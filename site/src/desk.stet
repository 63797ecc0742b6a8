// The page's state: the diary that's open, and what follows from it.
import json { Json }
import locale
import storage
import time { Date }
import ./notation/names { Name }
import ./research/diary { Diary, Mark, read_diary }
import ./research/example { example_diary }
import ./research/findings { Findings }

// The example is kept apart, so that playing with it can't touch anyone's own work.
pub table Volume | label: Str {
  own            | "My diary"
  example        | "Example"
}

pub Volume is Json

pub var today = local_today()

// The area :unsent is the one that outlasts a crash of the browser.
live own = storage.slot("diary", Diary(), from_text: read_diary, area: :unsent)
live example = storage.slot("example", example_diary(@today), from_text: read_diary)
live last_opened = storage.slot("volume", Volume.example)

// Each tab keeps its own choice, so another tab can't swap the diary under a half-written entry.
pub var volume = @last_opened.value

pub live diary = if @volume == :own { @own.value } else { @example.value }

// A diary from another time zone may have entries that are dated tomorrow, and they count too.
pub live last_day = (@diary.days() + [@today]).max() else @today

pub live findings = Findings(@diary, @last_day)

pub live cases = @findings.cases()

// The quantity whose sheet is open.
pub var inspected: Name? = none

fn local_today() -> Date { locale.local_date(Clock.now()) else time.date(Clock.now()) }

task follow_the_date {
  loop {
    await sleep(10s)
    if @today != local_today() { @today = local_today() }
  }
}

pub fn open(chosen: Volume) {
  @volume = chosen
  @last_opened.set(chosen)
}

pub fn inspect(name: Name?) { @inspected = name }

fn change<R: Owned, E>(make_change: pure fn(edit Diary) -> R fails E) -> R fails E {
  if @volume == :own { @own.change(make_change) } else { @example.change(make_change) }
}

pub fn log(text: Str, note: Str, mark: Mark) { _ = change(it => it.log(text, note, mark)) }
