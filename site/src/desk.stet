// The page's state: the diary that's open, and what follows from it.
import locale
import storage
import time { Date }
import ./research/diary { Diary, Mark, read_diary }
import ./research/findings { Findings }

// The area :unsent is the one that outlasts a crash of the browser.
live saved = storage.slot("diary", Diary(), from_text: read_diary, area: :unsent)

pub var today = local_today()

pub live diary = @saved.value

// A diary from another time zone may have entries that are dated tomorrow, and they count too.
pub live last_day = (@diary.days() + [@today]).max() else @today

pub live findings = Findings(@diary, @last_day)

pub live cases = @findings.cases()

fn local_today() -> Date { locale.local_date(Clock.now()) else time.date(Clock.now()) }

task follow_the_date {
  loop {
    await sleep(10s)
    if @today != local_today() { @today = local_today() }
  }
}

pub fn log(text: Str, note: Str, mark: Mark) { _ = @saved.change(it => it.log(text, note, mark)) }
