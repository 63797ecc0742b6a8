import test_tabs { css, open_tab }
import ../research/helpers { diary_of }
import ../steps { import_text, log, mark, open_diary, values }

with test_tabs

test "the exported file has the whole diary, with its retractions" {
  tab = open_diary(["a <= 1", "?a <= 2"])
  mark(tab, 1, "Retract")
  tab.click("Export")
  elsewhere = open_tab("/", browser: "laptop")
  import_text(elsewhere, tab.downloads()[0].text())
  expect elsewhere.texts(css(".entry .tag")) == ["tentative", "retracted"]
}

test "an import asks before it replaces a diary, even while the example is open" {
  tab = open_diary(["a <= 1"])
  tab.click("Example")
  file = json.encode(diary_of(["b <= 2", "b >= 2"]))
  import_text(tab, file)
  expect tab.is_visible("Your 1 entry will give way to the file's 2 entries.")
  tab.click("Cancel")
  tab.click("My diary")
  expect values(tab) == ["a 0 1 1 Open"]
  import_text(tab, file)
  tab.click("Replace")
  expect values(tab) == ["b 2 2 0 Settled"]
}

test "a file that isn't a diary changes nothing" {
  tab = open_diary(["a <= 1"])
  import_text(tab, `{"name": "something else"}`)
  expect tab.is_visible("That file isn't a diary from this page, so nothing has changed.")
  expect values(tab) == ["a 0 1 1 Open"]
}

test "resetting the example leaves one's own diary, which is erased only after a question" {
  tab = open_diary(["a <= 1"])
  tab.click("Example")
  log(tab, "b <= 1")
  tab.click("Reset")
  tab.click("Reset it")
  expect tab.texts(css(".entry-number")).first() == "#42"
  tab.click("My diary")
  tab.click("Erase")
  tab.click("Cancel")
  expect values(tab) == ["a 0 1 1 Open"]
  tab.click("Erase")
  tab.click("Erase it")
  expect tab.is_visible("Nothing is known yet")
}

test "a saved diary that can't be read is reported, and can be rescued" {
  tab = open_diary(["a <= 1"])
  tab.store(:unsent, "diary", "damaged")
  tab.reload()
  tab.click("Download what was saved")
  expect tab.downloads()[0].text() == "damaged"
}

test "an import asks before it replaces a saved diary that can't be read" {
  tab = open_diary([])
  tab.store(:unsent, "diary", "damaged")
  import_text(tab, json.encode(diary_of(["b <= 2"])))
  expect tab.is_visible("Replace your diary?")
  tab.click("Cancel")
  tab.click("Download what was saved")
  expect tab.downloads()[0].text() == "damaged"
}

test "an import changes nothing that's saved until it's agreed to, unless there's nothing to lose" {
  tab = open_diary([])
  if each("My diary", "Example") == "Example" { tab.click("Example") }
  whole = json.encode(diary_of(["a <= 1"]))
  empty = json.encode(diary_of([]))
  saved = each(empty, whole, whole.replace("a <= 1", "a <="), whole.replace("]}", ""))
  tab.store(:unsent, "diary", saved)
  file = json.encode(diary_of(["b <= 2"]))
  import_text(tab, file)
  if saved != empty {
    expect tab.stored(:unsent, "diary") == saved
    tab.click("Replace")
  }

  expect tab.stored(:unsent, "diary") == file
}

test "when the browser's storage is full, the page says that the diary isn't saved" {
  tab = open_diary(["a <= 1"])
  tab.set_storage_full(true)
  log(tab, "a >= 1")
  expect tab.has_text(css(".findings .alert"), "couldn't be saved")
  tab.click("Export")
  expect tab.downloads()[0].text().contains("a >= 1")
}
