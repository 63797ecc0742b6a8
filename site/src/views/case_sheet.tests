import test_tabs { BrowserTab, css }
import ../steps { chain, log, log_days_ago, mark, open_diary, values }

with test_tabs

test "each bound comes with the entries that justify it, and no others" {
  tab = open_diary(["a <= b + c", "d <= 1", "b <= 2", "a <= 9", "2c <= 3"])
  tab.click("a")
  expect tab.texts(css(".verdict p")) == ["0 ≤ a ≤ 3"]
  expect chain(tab, ".proof-upper")
    == ["b ≤ 2 by #3 b ≤ 2", "c ≤ 1 by #5 2c ≤ 3", "a ≤ 3 from (1) and (2) by #1 a ≤ b + c"]
  expect tab.is_visible("Only that a whole number is at least 0.")
  tab.press("escape")
  expect tab.count(css(".verdict")) == 0
}

test "a proved bound cites proved entries, even if a tentative one got there first" {
  tab = open_diary(["?a >= 2", "a >= 2", "?a <= 2"])
  tab.click("a")
  expect tab.texts(css(".verdict p")) == ["a ≥ 2"]
  expect chain(tab, ".proof-lower") == ["a ≥ 2 by #2 a ≥ 2"]
  expect chain(tab, ".proof-upper") == [] and chain(tab, ".tentative-lower") == []
  expect chain(tab, ".tentative-upper") == ["a ≤ 2 by #3 a ≤ 2 tentative"]
}

test "the sheet draws the proved range narrowing, from its first mention" {
  tab = open_diary([])
  log_days_ago(tab, 9, "b <= 9")
  log_days_ago(tab, 8, "a >= 1")
  log_days_ago(tab, 6, "a <= 3")
  log_days_ago(tab, 4, "?a <= 2")
  log_days_ago(tab, 1, "a = 2")
  tab.click("a")
  expect tab.count(css(".band")) == 3
  expect [1, 2, 3].map(n => tab.attribute(css(".band:nth-child({n}) .fill"), "d") else "")
    == ["M1 -1 H3 V-4 H1 Z", "M3 -1 H8 V-3 H3 Z", "M8 -2 H10 V-2 H8 Z"]
}

test "on an earlier day, a bound has the chain that it had then" {
  tab = open_diary([])
  log_days_ago(tab, 2, "a <= 5")
  log_days_ago(tab, 0, "a <= 3")
  tab.type("Day to show", "1")
  tab.click("a")
  expect chain(tab, ".proof-upper") == ["a ≤ 5 by #1 a ≤ 5"]
}

fn warning(tab: BrowserTab, name: Str) -> List<Text> {
  tab.click(name)
  found = tab.texts(css(".suspects p, .suspects .citation"))
  tab.press("escape")
  found
}

const refuted = ["for all K: u(K) <= g(K)", "g(9_35) = 1", "u(9_35) >= 1", "g(7_4) = 1"]

test "a value that rests on a refuted law stays settled, and its sheet warns of that" {
  tab = open_diary(refuted + ["u(7_4) = 2"])
  expect values(tab).has("u(9₃₅) 1 1 0 Settled")
  expect warning(tab, "u(9₃₅)") == [
    "This rests on #1, which is a source of a contradiction among proved results.",
    "#1 for all K: u(K) ≤ g(K)",
  ]

  // The first rests on no source, and the second is in dispute, which its sheet says already.
  expect warning(tab, "g(9₃₅)") == [] and warning(tab, "u(7₄)") == []
  mark(tab, 1, "Retract")
  expect tab.count(css(".contradiction")) == 0 and values(tab).has("u(9₃₅) 1 ∞ ∞ Open")
  expect warning(tab, "u(9₃₅)") == []
}

test "a tentative counterexample gives no warning, and nor do bounds that run away" {
  tab = open_diary(refuted + ["?u(7_4) = 2", "x >= 1 <= y", "y < z < y"])
  expect tab.count(css(".contradiction")) == 2
  expect warning(tab, "u(9₃₅)") == [] and warning(tab, "x") == []
}

test "a sheet's warning covers a source that only names a knot, and one of an entry's other conflicts" {
  tab = open_diary(["for all K: u(K) >= 1", "c(A) <= 3", "c(A) >= 4"])
  expect warning(tab, "u(A)")[1..] == ["#2 c(A) ≤ 3"]
  for text in ["x <= 5 >= y", "x <= 4 >= z", "x >= 6", "x <= 3 >= w"] { log(tab, text) }
  log(tab, "v <= w + z + y")
  expect warning(tab, "v").first()
    == "This rests on #4, #5, and #7, which are sources of a contradiction among proved results."
}
