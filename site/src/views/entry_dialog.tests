import test_tabs { BrowserTab, css, wait }
import ../research/diary { read_diary }
import ../research/helpers { file_of }
import ../steps { chain, import_text, log, mark, open_diary, toast, values }

with test_tabs

test "a retraction removes just what it said it would, and reinstating brings that back" {
  tab = open_diary(["a <= b", "c <= b", "c <= 2", "b <= 2", "a >= 2", "b <= 6"])
  before = values(tab)
  expect before == ["a 2 2 0 Settled", "b 2 2 0 Settled", "c 0 2 2 Open"]
  tab.click(css("#entry-4"))
  expect tab.texts(css(".dependents li")) == ["a: 2 → 2–6", "b: 2 → 2–6"]
  tab.click("Retract")
  expect toast(tab) == "Marked #4 as retracted. No longer settled: a, b."
  expect values(tab) == ["a 2 6 4 Open", "b 2 6 4 Open", "c 0 2 2 Open"]
  mark(tab, 4, "Reinstate")
  expect values(tab) == before
}

test "a bound with other support stays, and its chain changes" {
  tab = open_diary(["a <= 2", "2a <= 5"])
  tab.click("a")
  tab.click(css(".proof-upper .citation"))
  expect tab.is_visible("Every bound stays as it is.")
  tab.click("Retract")
  expect chain(tab, ".proof-upper") == ["a ≤ 2 by #2 2a ≤ 5"]
}

test "a tentative entry is reinstated as tentative, and settles a value only once it's proved" {
  tab = open_diary(["a <= 2", "?a >= 2"])
  expect toast(tab) == "Logged #2. Settled tentatively: a = 2."
  mark(tab, 2, "Retract")
  mark(tab, 2, "Reinstate")
  expect values(tab) == ["a 0 2 2 Tentative"]
  mark(tab, 2, "Mark as proved")
  expect toast(tab) == "Marked #2 as proved. Settled: a = 2."
  mark(tab, 1, "Mark as tentative")
  expect values(tab) == ["a 2 ∞ ∞ Tentative"]
}

test "a note is kept, even if the dialog is left by Escape" {
  tab = open_diary(["a <= 2"])
  tab.click(css("#entry-1"))
  tab.type(css("dialog textarea"), "See page 12.")
  tab.press("escape")
  tab.reload()
  expect tab.texts(css(".entry .note")) == ["See page 12."]
}

test "the browser asks before a note that's still being written is left" {
  tab = open_diary(["a <= 2"])
  tab.click(css("#entry-1"))
  tab.type(css("dialog textarea"), "See page 12.")
  tab.reload()
  expect tab.browser_messages() == ["Leave site?"]
}

test "a note isn't given to another entry that has taken its entry's number" {
  tab = open_diary(["a <= 2"])
  tab.click(css("#entry-1"))
  tab.type(css("dialog textarea"), "About a.")
  other = open_diary([])
  import_text(other, file_of(["b <= 1"]))
  other.click("Replace")
  tab.press("escape")
  expect other.texts(css(".entry .result")) == ["b ≤ 1"] and other.count(css(".entry .note")) == 0
}

test "whatever another tab does, a note goes to the result that it was written about, or nowhere" {
  tab = open_diary(["a <= 2"])
  tab.click(css("#entry-1"))
  tab.type(css("dialog textarea"), "About a.")
  results = each(List<Str>(), ["b <= 1"], ["b <= 1", "a <= 2"], ["a <= 2", "b <= 1"], ["?a <= 2"])
  tab.store(:unsent, "diary", file_of(results))
  if tab.count(css(".entry-dialog")) == 1 { tab.click(each("Close the entry", "Retract")) }
  saved = read_diary(tab.stored(:unsent, "diary") else "") else panic("the diary was damaged")
  for entry in saved.entries {
    expect entry.note
      == if entry.number == 1 and entry.result == "a <= 2" { "About a." } else { "" }
  }
}

// Three seconds later, the date has moved on and the page hasn't noticed, as when a laptop wakes.
fn open_just_before_midnight(results: [Str]) -> BrowserTab {
  tab = open_diary(results)
  wait(24h - Duration.from_ms(Clock.now().ms() % 24h.ms()) - 2s)

  // The page reads the date as it loads, and then not for ten seconds.
  tab.reload()
  tab
}

test "a retraction counts from the new day, even before the page has noticed it" {
  tab = open_just_before_midnight(["a = 2"])
  wait(3s)
  mark(tab, 1, "Retract")
  expect tab.texts(css(".day .news")) == ["No longer settled: a.", "Settled: a = 2."]
}

test "no change of status on a new day alters the day before" {
  tab = open_just_before_midnight(["a = 2"])
  (earlier, later) = each(
    ("Mark as tentative", "Mark as proved"),
    ("Mark as tentative", "Retract"),
    ("Retract", "Reinstate"),
  )
  mark(tab, 1, earlier)
  before = values(tab)
  wait(3s)
  mark(tab, 1, later)
  wait(1m)
  expect values(tab) != before
  tab.type("Day to show", "0")
  expect values(tab) == before
}

test "Undo erases the entry that was just logged, but never another tab's" {
  tab = open_diary(["a <= 2", "a <= 1"])
  tab.click("Undo")
  expect values(tab) == ["a 0 2 2 Open"]
  log(tab, "b <= 1")
  _ = open_diary(["c <= 1"])
  tab.click("Undo")
  expect tab.count(css(".entry")) == 3
  expect toast(tab) == "The diary has changed since, so retract #2 instead."
}

test "an entry that's undone while it's open doesn't open again with the next one" {
  tab = open_diary(["a <= 2"])
  tab.click(css("#entry-1"))
  expect tab.count(css(".entry-dialog")) == 1
  tab.click("Undo")
  log(tab, "b <= 1")
  expect tab.count(css(".entry-dialog")) == 0
}
