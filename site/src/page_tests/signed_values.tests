// Signed values, which may be negative, as the page shows them.
import test_tabs { css }
import ../steps { chain, log, log_days_ago, mark, open_signed, toast, values }

with test_tabs

const signature_results = [
  "for all K: |sigma(K)| <= 2 g_4(K)",
  "for all K: sigma(K*) = -sigma(K)",
  "for all J, K: sigma(J # K) = sigma(J) + sigma(K)",
  "sigma(3_1) = -2",
  "sigma(7_1) = -6",
  "g_4(3_1 # 7_1*) <= 4",
]

test "a signature is carried through a mirror and a sum, to a lower bound on the genus" {
  tab = open_signed(["σ"], signature_results)
  expect values(tab) == [
    "g₄(3₁ # 7₁*) 2 4 2 Open", "g₄(3₁) 1 ∞ ∞ Open", "g₄(7₁) 3 ∞ ∞ Open", "g₄(7₁*) 3 ∞ ∞ Open",
    "σ(3₁ # 7₁*) 4 4 0 Settled", "σ(3₁) −2 −2 0 Settled", "σ(7₁) −6 −6 0 Settled",
    "σ(7₁*) 6 6 0 Settled",
  ]
  tab.click("g₄(3₁ # 7₁*)")
  expect tab.texts(css(".proof-lower .chain .citation b")).sorted()
    == ["#1", "#2", "#3", "#4", "#5"]
  expect tab.texts(css(".naming")) == ["Cited only for naming 3₁ # 7₁*: #6 g₄(3₁ # 7₁*) ≤ 4"]
  tab.press("escape")
  mark(tab, 2, "Mark as tentative")
  expect values(tab).has("σ(7₁*) −6 10 16 Tentative") and values(tab).has("g₄(3₁ # 7₁*) 0 4 4 Open")
  expect tab.texts(css(".news.tentative"))[0].contains("σ(7₁*) = 6")
}

test "a mirrored sum has one row, however it's spelled" {
  set_time_limit(120s)
  more = ["for all K: g_4(K*) = g_4(K)", "g_4((3_1 # 7_1*)*) <= 2"]
  tab = open_signed(["σ"], signature_results[..] + more)
  rows = values(tab)
  expect rows.size == 12 and rows.has("σ(3₁* # 7₁) −4 −4 0 Settled")
  expect rows.has("g₄(3₁* # 7₁) 2 2 0 Settled") and rows.has("g₄(3₁ # 7₁*) 2 2 0 Settled")
  log(tab, "g_4(7_1** # 3_1^*) <= 3")
  log(tab, "g_4((7_1) # 3_1*) <= 3")
  expect values(tab) == rows and tab.count(css(".entry")) == 10
}

test "a negative improvement can be tried and logged, and settles what it promised" {
  tab = open_signed(["s"], ["|s(A)| <= 2 g(A)", "1 <= g(A) <= u(A)", "u(A) <= 2", "s(A) <= 0"])
  expect values(tab).has("s(A) −4 0 4 Open") and tab.texts(css(".totals dd")).last() == "6"
  expect tab.texts(css(".goal")).first() == "s(A) ≤ −3"
  expect tab.texts(css(".gains")).first() == "g(A) = 2, u(A) = 2"
  tab.click("Try s(A) ≤ −3")
  tab.click("Log it")
  expect toast(tab) == "Logged #5. Settled: g(A) = 2, u(A) = 2."
}

test "no contradiction says that a signed value is at least 0, unless an entry does" {
  tab = open_signed(["a", "b"], ["a + b < a + b", "b >= -2", "b <= -3"])
  expect tab.texts(css(".contradiction > p")).map(text => text.cut_text(" Nothing").0)
    == ["#1 cancels to something false, whatever a is.", "b would be at least −2 and at most −3."]
  expect tab.texts(css(".sources .citation b")) == ["#1", "#2", "#3"]
}

test "an entry whose bounds run away downwards is set aside" {
  tab = open_signed(["a", "b"], ["a <= 5", "a < b", "b < a"])
  expect toast(tab) == "Logged #3. That makes bounds run away. In dispute: a, b."
  expect tab.texts(css(".entry .tag")) == ["set aside", "proved", "proved"]
  expect values(tab) == ["a −∞ 5 ∞ In dispute", "b −∞ ∞ ∞ In dispute"]
}

fn line_of(result: Str) -> Text {
  tab = open_signed(["s"], [result])
  shown = tab.texts(css("td:nth-child(5) :is(text, .tag)")).join(" ")
  tab.click("Erase")
  tab.click("Erase it")
  shown
}

test "a number line has a bead for each negative value, or is written out if it won't fit" {
  set_time_limit(120s)
  expect line_of("-3 <= s <= 1") == "−3 −2 −1 0 1"
  expect line_of("-2 <= s <= 10") == "−2 −1 0 1 2 3 4 5 6 7 8 9 10"
  expect line_of("s >= -9") == "−9 −8 −7 −6 −5 −4 −3 −2 −1 0 1 2 3 …"
  expect line_of("s <= -3") == "… −5 −4 −3"
  expect line_of("s <= -8") == "… −9 −8"
  expect line_of("s <= 20") == "… 9 10 11 12 13 14 15 16 17 18 19 20"
  expect line_of("s <= s") == "… −5 −4 −3 −2 −1 0 1 2 3 4 5 6 …"
  expect line_of("-3 <= s <= 10") == "−3 to 10"
  expect line_of("s = -10") == "−10"
  expect line_of("s <= -9") == "−∞ to −9"
}

test "the table sorts a missing lower bound before the most negative one" {
  tab = open_signed(["a", "b", "c"], ["a >= -1000000", "b <= 1", "c >= -1", "d <= 1"])
  tab.click("At least")
  expect tab.texts(css("tbody td:nth-child(2)")) == ["−∞", "−1000000", "−1", "0"]
}

test "a signed value's sheet has a chain even for at least 0" {
  tab = open_signed(["s", "t"], ["n <= s", "t <= -1"])
  tab.click("s")
  expect tab.texts(css(".verdict p")) == ["s ≥ 0"]
  expect chain(tab, ".proof-lower") == ["s ≥ 0 by #1 n ≤ s"]
  tab.press("escape")
  tab.click("t")
  expect tab.texts(css(".verdict p")) == ["t ≤ −1"]
  expect tab.texts(css(".proof-lower p")) == ["There's none yet."]
  expect chain(tab, ".proof-upper") == ["t ≤ −1 by #2 t ≤ −1"]
}

test "a signed value's chart goes below 0, and to its edge where there's no bound" {
  tab = open_signed(["s"], [])
  log_days_ago(tab, 3, "s <= 1")
  log_days_ago(tab, 2, "s >= -3")
  log_days_ago(tab, 0, "s = -2")
  expect toast(tab) == "Logged #3. Settled: s = −2."
  expect tab.attribute(css(".proved-line"), "d") == "M0 0 H1V-4 H3V0 H4"
  tab.click("s")
  expect tab.texts(css(".case-sheet .level")) == ["−4", "−2", "0", "2"]
  expect tab.attribute(css(".case-sheet .data"), "viewBox") == "0 -2 4 6"
  expect [1, 2, 3].map(n => tab.attribute(css(".band:nth-child({n}) .fill"), "d") else "")
    == ["M0 4 H1 V-1 H0 Z", "M1 3 H3 V-1 H1 Z", "M3 2 H4 V2 H3 Z"]
  expect tab.count(css(".band:nth-child(1) .edge")) == 1
}

test "on a phone, a range that goes below 0 is written out too, and the page still fits" {
  set_time_limit(120s)
  tab = open_signed(["s"], ["-4 <= s(3_1 # 7_1*) <= 6", "s(A) <= 0", "s(B) = -1000000", "u <= 3"])
  expect not tab.is_visible(css(".in-words", text: "−4 to 6"))
  tab.resize(360, 740)
  expect tab.is_visible(css(".in-words", text: "−4 to 6"))
  expect tab.texts(css(".in-words")) == ["−4 to 6", "−∞ to 0"]
  expect not tab.overflows_horizontally(css("html"))
  tab.click("Unmark s")
  expect not tab.overflows_horizontally(css(".sign-question"))
}
