// A law reaches a knot only through an entry that names it.
import test_tabs { BrowserTab, css, wait }
import ./steps { log, log_days_ago, mark, open_diary, toast, values }

with test_tabs

const laws: List<Text> = ["for all J, K: u(J # K) <= u(J) + u(K)", "for all J, K: u(J # K) >= 2"]
const unsettled: List<Text> = ["u(3₁) 1 1 0 Settled", "u(5₂) 0 1 1 Open"]

fn with_laws(results: [Text]) -> BrowserTab { open_diary((laws + results).map(text => text[..])) }

test "a knot that only a tentative entry names settles nothing, and goes when that's retracted" {
  tab = with_laws(["u(3_1) = 1", "u(5_2) <= 1"])
  tab.click(css(".composer button", text: "Tentative"))
  tab.type("Result", "u(3_1 # 5_2) <= 2")
  wait(1s)
  expect tab.texts(css("#preview .news")) == ["Would tentatively settle u(5₂) = 1, u(3₁ # 5₂) = 2."]
  tab.click("Log it")
  expect toast(tab) == "Logged #5. Settled tentatively: u(5₂) = 1, u(3₁ # 5₂) = 2."
  expect values(tab)
    == ["u(3₁ # 5₂) 0 ∞ ∞ Tentative", "u(3₁) 1 1 0 Settled", "u(5₂) 0 1 1 Tentative"]
  expect tab.texts(css(".totals dd")) == ["1 of 3 values", "2 more", "1 with 1 unbounded"]
  mark(tab, 5, "Retract")
  expect values(tab) == unsettled
}

// The sum is first named by #5, on the 92nd day after the other entries, and ten days ago.
fn with_sum_named_later() -> BrowserTab {
  tab = open_diary([])
  for text in laws + ["u(3_1) = 1", "u(5_2) <= 1"] { log_days_ago(tab, 102, text) }
  log_days_ago(tab, 10, "u(3_1 # 5_2) <= 5")
  tab
}

test "a knot that's named later settles nothing until that day" {
  tab = with_sum_named_later()
  expect tab.texts(css(".day .news"))
    == ["Settled: u(3₁ # 5₂) = 2, u(5₂) = 1.", "Settled: u(3₁) = 1."]
  expect tab.attribute(css(".proved-line"), "d") == "M0 -1 H92V0 H103"
  tab.type("Day to show", "91")
  expect values(tab) == unsettled
  tab.type("Day to show", "92")
  expect values(tab).has("u(5₂) 1 1 0 Settled")
}

test "a tentative entry that names a knot for which the laws fail gives way, and disputes nothing" {
  tab = with_laws(["u(0_1) = 0"])
  log(tab, "?u(0_1 # 0_1) <= 5")
  expect tab.texts(css(".contradiction h2")) == ["A tentative result is contradicted"]
  expect tab.texts(css(".entry .tag")) == ["set aside", "proved", "proved", "proved"]
  expect values(tab) == ["u(0₁ # 0₁) 0 ∞ ∞ Open", "u(0₁) 0 0 0 Settled"]
}
