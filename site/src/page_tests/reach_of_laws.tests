// Which knots a law reaches on the page. It reaches a knot only through an entry that names it.
import test_tabs { BrowserTab, css, wait }
import ../steps { chain, log, log_days_ago, mark, open_diary, toast, values }

with test_tabs

const laws: List<Text> = ["for all J, K: u(J # K) <= u(J) + u(K)", "for all J, K: u(J # K) >= 2"]
const unsettled: List<Text> = ["u(3₁) 1 1 0 Settled", "u(5₂) 0 1 1 Open"]

fn with_laws(results: [Text]) -> BrowserTab { open_diary((laws + results).map(text => text[..])) }

fn cited(tab: BrowserTab, part: Str) -> List<Text> {
  Set.of(tab.texts(css("{part} .citation b"))).keys().sorted()
}

test "a knot that only a tentative entry names settles nothing, and goes when that's retracted" {
  tab = with_laws(["u(3_1) = 1", "u(5_2) <= 1"])
  tab.click(css(".composer button", text: "Tentative"))
  tab.type("Result", "u(3_1 # 5_2) <= 2")
  wait(1s)
  expect tab.texts(css("#preview .news")) == ["Would tentatively settle u(5₂) = 1, u(3₁ # 5₂) = 2."]
  tab.click("Log it")
  expect toast(tab) == "Logged #5. Settled tentatively: u(5₂) = 1, u(3₁ # 5₂) = 2."
  expect values(tab)
    == ["u(3₁ # 5₂) 0 ∞ ∞ Tentative", "u(3₁) 1 1 0 Settled", "u(5₂) 0 1 1 Tentative"]
  tab.click("u(5₂)")
  expect cited(tab, ".tentative-lower") == ["#1", "#2", "#3", "#5", "tentative"]
  expect cited(tab, ".proof-lower") == [] and cited(tab, ".proof-upper") == ["#4"]
  tab.press("escape")
  expect tab.texts(css(".totals dd")) == ["1 of 3 values", "2 more", "1 with 1 unbounded"]
  mark(tab, 5, "Retract")
  expect values(tab) == unsettled
}

// The sum is first named by #5, on the 92nd day after the other entries, and ten days ago.
fn with_sum_named_later() -> BrowserTab {
  tab = open_diary([])
  for text in laws + ["u(3_1) = 1", "u(5_2) <= 1"] { log_days_ago(tab, 102, text) }
  log_days_ago(tab, 10, "u(3_1 # 5_2) <= 5")
  tab
}

test "a knot that's named later settles nothing until that day" {
  tab = with_sum_named_later()
  expect tab.texts(css(".day .news"))
    == ["Settled: u(3₁ # 5₂) = 2, u(5₂) = 1.", "Settled: u(3₁) = 1."]
  expect tab.attribute(css(".proved-line"), "d") == "M0 -1 H92V0 H103"
  tab.type("Day to show", "91")
  expect values(tab) == unsettled
  tab.type("Day to show", "92")
  expect values(tab).has("u(5₂) 1 1 0 Settled")
}

test "a chain cites the entry that names a law's knot, and falls back on another that does" {
  tab = with_sum_named_later()
  tab.click(css("#entry-5"))
  expect tab.texts(css(".dependents li")) == ["u(3₁ # 5₂): 2 → not mentioned", "u(5₂): 1 → 0–1"]
  tab.press("escape")
  log_days_ago(tab, 0, "g(3_1 # 5_2) <= 2")
  tab.click("u(5₂)")
  expect chain(tab, ".proof-lower") == [
    "u(3₁) ≤ 1 by #3 u(3₁) = 1",
    "u(3₁ # 5₂) ≥ 2 by #2 for all J, K: u(J # K) ≥ 2",
    "u(5₂) ≥ 1 from (1) and (2) by #1 for all J, K: u(J # K) ≤ u(J) + u(K)",
  ]
  expect tab.texts(css(".naming")) == ["Cited only for naming 3₁ # 5₂: #5 u(3₁ # 5₂) ≤ 5"]
  tab.click(css(".naming .citation"))
  tab.click("Retract")
  expect tab.texts(css(".verdict .tag")) == ["Settled"]
  expect tab.texts(css(".naming")) == ["Cited only for naming 3₁ # 5₂: #6 g(3₁ # 5₂) ≤ 2"]
  tab.press("escape")
  mark(tab, 6, "Mark as tentative")
  expect values(tab).has("u(5₂) 0 1 1 Tentative")
  tab.type("Day to show", "92")
  expect values(tab).has("u(5₂) 1 1 0 Settled")
}

test "no entry is cited for a knot that another of the chain's entries names" {
  tab = open_diary(["c(A) <= 9", "for all K: g(K) <= u(K)", "u(A) <= 1"])
  tab.click("g(A)")
  expect cited(tab, ".proof-upper") == ["#2", "#3"]
  tab.press("escape")

  // #1 names A first, but the sum needs #5, which names A too.
  log(tab, "for all J, K: t(J # K) >= t(J) + 1")
  log(tab, "c(A # B) <= 9")
  tab.click("t(A # B)")
  expect tab.texts(css(".naming")) == ["Cited only for naming A # B: #5 c(A # B) ≤ 9"]
}

test "an entry that names a knot is a source, and gives way only if it was proved last" {
  tab = with_laws(["u(0_1 # 0_1) <= 5", "u(0_1) = 0"])
  expect cited(tab, ".sources") == ["#1", "#2", "#3", "#4"]
  expect tab.texts(css(".entry .tag")) == ["set aside", "proved", "proved", "proved"]
  wait(24h)
  mark(tab, 3, "Mark as tentative")
  wait(24h)
  mark(tab, 3, "Mark as proved")
  expect tab.texts(css(".contradiction h2")) == ["A contradiction among proved results"]
  expect tab.texts(css(".entry .tag")) == ["proved", "set aside", "proved", "proved"]
  expect values(tab) == ["u(0₁ # 0₁) 0 ∞ ∞ In dispute", "u(0₁) 0 0 0 In dispute"]
}

test "an entry isn't a source for naming a knot that the one set aside names too" {
  tab = open_diary(["for all K: u(K) >= 1", "c(A) <= 3", "u(A) = 0"])
  expect cited(tab, ".sources") == ["#1", "#3"]
}

test "a tentative entry that names a knot for which the laws fail gives way, and disputes nothing" {
  tab = with_laws(["u(0_1) = 0"])
  log(tab, "?u(0_1 # 0_1) <= 5")
  expect tab.texts(css(".contradiction h2")) == ["A tentative result is contradicted"]
  expect tab.texts(css(".entry .tag")) == ["set aside", "proved", "proved", "proved"]
  expect values(tab) == ["u(0₁ # 0₁) 0 ∞ ∞ Open", "u(0₁) 0 0 0 Settled"]
  expect cited(tab, ".sources") == ["#1", "#2", "#3", "#4", "tentative"]
  tab.click("Step by step")
  expect tab.texts(css(".naming")) == ["Cited only for naming 0₁ # 0₁: #4 u(0₁ # 0₁) ≤ 5 tentative"]
}

test "a tentative entry doesn't decide which of two equal improvements is suggested first" {
  results = ["1 <= a <= b <= 2", "1 <= c <= d <= 2"]
  tab = open_diary(["?d >= 0"] + results)
  expect tab.texts(css(".goal")) == ["a ≥ 2", "b ≤ 1", "c ≥ 2"]
}

test "a later entry doesn't decide which counterexample an earlier day shows" {
  tab = open_diary(["c(B) <= 9"])
  for text in ["u(A) = 0", "u(B) = 0", "for all K: u(K) >= 1"] { log_days_ago(tab, 1, text) }
  tab.type("Day to show", "0")
  expect tab.has_text(css(".contradiction"), "u(A) would be at least 1 and at most 0.")
}
