// Diaries that an earlier version of the page saved, and their entries that aren't applied.
import json
import test_tabs { css }
import ../research/diary { read_diary }
import ../research/helpers { file_of }
import ../steps { import_text, log, open_diary, toast, values }

with test_tabs

// This was exported while the page still took such a law.
const older_diary = `{"entries":[`
  + `{"number":1,"result":"u(3_1) = 1","note":"","marks":[{"day":"2020-03-01","status":"proved"}]},`
  + `{"number":2,"result":"u(5_1) <= 2","note":"","marks":[{"day":"2020-03-02","status":"proved"}]},`
  + `{"number":3,"result":"for all K: u(-K) = u(K)","note":"Reverse the diagram.",`
  + `"marks":[{"day":"2020-03-03","status":"tentative"},{"day":"2020-03-04","status":"proved"}]}]}`

test "a saved law about reversed knots is kept as it was written, and isn't applied" {
  tab = open_diary([])
  if each("stored", "imported") == "stored" {
    tab.store(:unsent, "diary", older_diary)
    tab.reload()
  } else {
    import_text(tab, older_diary)
  }

  expect tab.texts(css(".entry .result")) == ["for all K: u(-K) = u(K)", "u(5₁) ≤ 2", "u(3₁) = 1"]
  expect tab.texts(css(".entry .tag")) == ["not applied", "proved", "proved"]
  expect tab.has_text(css("#entry-3 .reason"), "Not applied: “-K” contains the law's variable K")
  expect tab.texts(css("#entry-3 .note")) == ["Reverse the diagram."]
  expect values(tab) == ["u(3₁) 1 1 0 Settled", "u(5₁) 0 2 2 Open"]
  expect tab.texts(css(".day > .news")) == ["Settled: u(3₁) = 1."]
  log(tab, "u(5_1) >= 2")
  expect toast(tab) == "Logged #4. Settled: u(5₁) = 2."
  expect values(tab) == ["u(3₁) 1 1 0 Settled", "u(5₁) 2 2 0 Settled"]
  expect tab.count(css(".contradiction")) == 0
  tab.click("Export")
  exported = read_diary(tab.downloads()[0].text()) else panic("the export can't be read")
  expect exported.entries.size == 4 and exported.entries[3].result == "u(5_1) >= 2"
  expect older_diary == `{"entries":` + json.encode(exported.entries[..3].list()) + `}`
}

test "a saved result with a sum in braces is shown as it was written, and isn't applied" {
  tab = open_diary([])
  import_text(tab, file_of(["a_n >= 4", `a_{n+1} <= 5`]))
  expect values(tab) == ["a_n 4 ∞ ∞ Open"]
  expect tab.texts(css(".entry .result")) == [`a_{n+1} <= 5`, "a_n ≥ 4"]
  expect tab.texts(css(".entry .tag")) == ["not applied", "proved"]
  expect tab.has_text(css("#entry-2 .reason"), "Not applied: The page drops braces")
  tab.type("Search the diary", "not applied")
  expect tab.texts(css(".entry-number")) == ["#2"]
  tab.click(css("#entry-2"))
  expect tab.texts(css(".entry-dialog .result")) == [`a_{n+1} <= 5`]
  expect tab.has_text(css(".entry-dialog .reason"), "Not applied: The page drops braces")
  tab.click("Retract")
  tab.type("Search the diary", "")
  expect tab.texts(css(".revision .math")) == [`a_{n+1} <= 5`]
}

test "a saved law with its variable as a subscript isn't applied" {
  tab = open_diary([])
  import_text(tab, file_of(["f(3) = 3", "f(5) <= 9", "for all n: f(n) = a_n"]))
  expect values(tab) == ["f(3) 3 3 0 Settled", "f(5) 0 9 9 Open"]
  expect tab.texts(css(".entry .tag")) == ["not applied", "proved", "proved"]
  expect tab.texts(css(".reason")) == [
    "Not applied: “a_n” has the law's variable n as a subscript, which the page can't fill in."
      + " Log the result knot by knot, or choose another letter if you meant something fixed.",
  ]
}

test "a saved law that isn't applied says why, and stays so whatever it's marked" {
  tab = open_diary([])
  import_text(tab, file_of(["f(3) = 3", "f(5) <= 9", "?for all n: f(n) = n"]))
  reason = "Not applied: “n” is the law's variable, so it can't stand alone as a quantity."
    + " Log the result knot by knot, or choose another letter if you meant something fixed."
  steps = [
    ("Mark as proved", "not applied"), ("Retract", "retracted"), ("Reinstate", "not applied"),
  ]
  for (button, tag) in steps {
    tab.click(css("#entry-3"))
    expect tab.texts(css(".entry-dialog .reason")) == [reason]
    tab.click(button)
    expect tab.texts(css("#entry-3 .tag")) == [tag] and tab.texts(css(".reason")) == [reason]
    expect values(tab) == ["f(3) 3 3 0 Settled", "f(5) 0 9 9 Open"]
  }
}

test "the laws that aren't applied can be searched for" {
  tab = open_diary([])
  import_text(tab, file_of(["for all K: u(-K) = u(K)", "for all K: g(K) <= u(K)", "u(-K) = 1"]))
  tab.type("Search the diary", "not applied")
  expect tab.texts(css(".entry-number")) == ["#1"]
}

test "a saved diary keeps what Try wrote for a torus knot, and doesn't apply a formula" {
  tab = open_diary([])
  import_text(tab, file_of([`u(T_{2,3}) <= 1`, "u(T₂,3) ≥ 1", "x <= max(a,b)"]))
  expect values(tab) == ["u(T₂,3) 1 1 0 Settled"]
  expect tab.texts(css(".entry .tag")) == ["not applied", "proved", "proved"]
  expect tab.has_text(css(".entry .reason"), "Not applied: The page can't work out “max”")
}

test "a saved law about mirror images applies, from its own day" {
  tab = open_diary([])
  (law, results) = ("for all K: u(K*) = u(K)", ["u(5_1) = 2", "u(5_1*) <= 3", "u(3_1) = 1"])
  is_first = each(true, false)
  import_text(tab, file_of(if is_first { [law] + results } else { results + [law] }))
  expect tab.texts(css(".entry .tag")) == ["proved", "proved", "proved", "proved"]
  expect values(tab) == ["u(3₁) 1 1 0 Settled", "u(5₁) 2 2 0 Settled", "u(5₁*) 2 2 0 Settled"]
  tab.type("Day to show", "2")
  expect values(tab).has(if is_first { "u(5₁*) 2 2 0 Settled" } else { "u(5₁*) 0 3 3 Open" })
}

test "a slash in a saved knot's name is still part of that name" {
  tab = open_diary([])
  import_text(tab, file_of(["u(7/3) <= 2", "u(K(7/3)) = 1"]))
  expect values(tab) == ["u(7/3) 0 2 2 Open", "u(K(7/3)) 1 1 0 Settled"]
  log(tab, "u(7/3)/2 >= 1")
  expect values(tab) == ["u(7/3) 2 2 0 Settled", "u(K(7/3)) 1 1 0 Settled"]
}

test "a saved law's unpaired braces are blamed before its misused variable" {
  tab = open_diary([])
  import_text(tab, file_of([`for all K: u(-K) <= u(A_{1)`]))
  expect tab.texts(css(".entry .tag")) == ["not applied"]
  expect tab.texts(css(".reason")) == [
    `Not applied: The brackets or braces in “A_{1” don't pair up, so the page can't tell which`
      + " knot is meant.",
  ]
}

test "a saved formula is blamed before a sign in braces, which still keeps the result as typed" {
  tab = open_diary([])
  import_text(tab, file_of([`a_{n+1} <= max(a,b)`, "x<=max(a,b)"]))
  expect tab.texts(css(".entry .result")) == ["x ≤ max(a,b)", `a_{n+1} <= max(a,b)`]
  expect tab.texts(css(".entry .tag")) == ["not applied", "not applied"]
  expect tab.texts(css(".reason")).map(reason => reason.cut('.').0)
    == List.filled(2, "Not applied: The page can't work out “max”")
  expect values(tab) == []
}
