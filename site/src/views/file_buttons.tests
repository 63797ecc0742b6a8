import test_tabs { css, open_tab }
import ../research/helpers { diary_of, file_of }
import ../steps { import_text, log, mark, open_diary, toast, values }

with test_tabs

test "the exported file has the whole diary, with its retractions" {
  tab = open_diary(["a <= 1", "?a <= 2"])
  mark(tab, 1, "Retract")
  tab.click("Export")
  elsewhere = open_tab("/", browser: "laptop")
  import_text(elsewhere, tab.downloads()[0].text())
  expect elsewhere.texts(css(".entry .tag")) == ["tentative", "retracted"]
}

test "an import asks before it replaces a diary, even while the example is open" {
  tab = open_diary(["a <= 1"])
  tab.click("Example")
  file = json.encode(diary_of(["b <= 2", "b >= 2"]))
  import_text(tab, file)
  expect tab.is_visible("Your 1 entry will give way to the file's 2 entries.")
  tab.click("Cancel")
  tab.click("My diary")
  expect values(tab) == ["a 0 1 1 Open"]
  import_text(tab, file)
  tab.click("Replace")
  expect values(tab) == ["b 2 2 0 Settled"]
}

// This was exported while the page still took such a law.
const older_diary = `{"entries":[`
  + `{"number":1,"result":"u(3_1) = 1","note":"","marks":[{"day":"2020-03-01","status":"proved"}]},`
  + `{"number":2,"result":"u(5_1) <= 2","note":"","marks":[{"day":"2020-03-02","status":"proved"}]},`
  + `{"number":3,"result":"for all K: u(-K) = u(K)","note":"Reverse the diagram.",`
  + `"marks":[{"day":"2020-03-03","status":"tentative"},{"day":"2020-03-04","status":"proved"}]}]}`

test "a saved law about reversed knots is kept as it was written, and isn't applied" {
  tab = open_diary([])
  if each("stored", "imported") == "stored" {
    tab.store(:unsent, "diary", older_diary)
    tab.reload()
  } else {
    import_text(tab, older_diary)
  }

  expect tab.texts(css(".entry .result")) == ["for all K: u(-K) = u(K)", "u(5₁) ≤ 2", "u(3₁) = 1"]
  expect tab.texts(css(".entry .tag")) == ["not applied", "proved", "proved"]
  expect tab.has_text(css("#entry-3 .reason"), "Not applied: “-K” contains the law's variable K")
  expect tab.texts(css("#entry-3 .note")) == ["Reverse the diagram."]
  expect values(tab) == ["u(3₁) 1 1 0 Settled", "u(5₁) 0 2 2 Open"]
  expect tab.texts(css(".day > .news")) == ["Settled: u(3₁) = 1."]
  log(tab, "u(5_1) >= 2")
  expect toast(tab) == "Logged #4. Settled: u(5₁) = 2."
  expect values(tab) == ["u(3₁) 1 1 0 Settled", "u(5₁) 2 2 0 Settled"]
  expect tab.count(css(".contradiction")) == 0
  tab.click("Export")
  exported = read_diary(tab.downloads()[0].text()) else panic("the export can't be read")
  expect exported.entries.size == 4 and exported.entries[3].result == "u(5_1) >= 2"
  expect older_diary == `{"entries":` + json.encode(exported.entries[..3].list()) + `}`
}

test "a saved result with a sum in braces is shown as it was written, and isn't applied" {
  tab = open_diary([])
  import_text(tab, file_of(["a_n >= 4", `a_{n+1} <= 5`]))
  expect values(tab) == ["a_n 4 ∞ ∞ Open"]
  expect tab.texts(css(".entry .result")) == [`a_{n+1} <= 5`, "a_n ≥ 4"]
  expect tab.texts(css(".entry .tag")) == ["not applied", "proved"]
  expect tab.has_text(css("#entry-2 .reason"), "Not applied: The page drops braces")
  tab.type("Search the diary", "not applied")
  expect tab.texts(css(".entry-number")) == ["#2"]
  tab.click(css("#entry-2"))
  expect tab.texts(css(".entry-dialog .result")) == [`a_{n+1} <= 5`]
  expect tab.has_text(css(".entry-dialog .reason"), "Not applied: The page drops braces")
  tab.click("Retract")
  tab.type("Search the diary", "")
  expect tab.texts(css(".revision .math")) == [`a_{n+1} <= 5`]
}

test "a saved law with its variable as a subscript isn't applied" {
  tab = open_diary([])
  import_text(tab, file_of(["f(3) = 3", "f(5) <= 9", "for all n: f(n) = a_n"]))
  expect values(tab) == ["f(3) 3 3 0 Settled", "f(5) 0 9 9 Open"]
  expect tab.texts(css(".entry .tag")) == ["not applied", "proved", "proved"]
  expect tab.texts(css(".reason")) == [
    "Not applied: “a_n” has the law's variable n as a subscript, which the page can't fill in."
      + " Log the result knot by knot, or choose another letter if you meant something fixed.",
  ]
}

test "a file that isn't a diary changes nothing" {
  tab = open_diary(["a <= 1"])
  import_text(tab, `{"name": "something else"}`)
  expect tab.is_visible("That file isn't a diary from this page, so nothing has changed.")
  expect values(tab) == ["a 0 1 1 Open"]
}

test "resetting the example leaves one's own diary, which is erased only after a question" {
  tab = open_diary(["a <= 1"])
  tab.click("Example")
  log(tab, "b <= 1")
  tab.click("Reset")
  tab.click("Reset it")
  expect tab.texts(css(".entry-number")).first() == "#42"
  tab.click("My diary")
  tab.click("Erase")
  tab.click("Cancel")
  expect values(tab) == ["a 0 1 1 Open"]
  tab.click("Erase")
  tab.click("Erase it")
  expect tab.is_visible("Nothing is known yet")
}

test "a saved diary that can't be read is reported, and can be rescued" {
  tab = open_diary(["a <= 1"])
  tab.store(:unsent, "diary", "damaged")
  tab.reload()
  tab.click("Download what was saved")
  expect tab.downloads()[0].text() == "damaged"
}

test "an import asks before it replaces a saved diary that can't be read" {
  tab = open_diary([])
  tab.store(:unsent, "diary", "damaged")
  import_text(tab, json.encode(diary_of(["b <= 2"])))
  expect tab.is_visible("Replace your diary?")
  tab.click("Cancel")
  tab.click("Download what was saved")
  expect tab.downloads()[0].text() == "damaged"
}

test "an import changes nothing that's saved until it's agreed to, unless there's nothing to lose" {
  tab = open_diary([])
  if each("My diary", "Example") == "Example" { tab.click("Example") }
  whole = json.encode(diary_of(["a <= 1"]))
  empty = json.encode(diary_of([]))
  saved = each(empty, whole, whole.replace("a <= 1", "a <="), whole.replace("]}", ""))
  tab.store(:unsent, "diary", saved)
  file = json.encode(diary_of(["b <= 2"]))
  import_text(tab, file)
  if saved != empty {
    expect tab.stored(:unsent, "diary") == saved
    tab.click("Replace")
  }

  expect tab.stored(:unsent, "diary") == file
}

test "when the browser's storage is full, the page says that the diary isn't saved" {
  tab = open_diary(["a <= 1"])
  tab.set_storage_full(true)
  log(tab, "a >= 1")
  expect tab.has_text(css(".findings .alert"), "couldn't be saved")
  tab.click("Export")
  expect tab.downloads()[0].text().contains("a >= 1")
}
