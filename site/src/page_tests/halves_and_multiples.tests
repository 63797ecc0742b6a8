// Halves and multiples, as the page shows them.
import test_tabs { css, open_tab, wait }
import ../steps { chain, import_text, log, open_diary, open_signed, values }

with test_tabs

test "a number multiplies an absolute value, with or without a star" {
  tab = open_signed(["τ"], [each("2|tau(A)| <= n", "2*|tau(A)| <= n"), "n <= 5"])
  expect values(tab) == ["n 0 5 5 Open", "τ(A) −2 2 4 Open"]
  log(tab, "tau(A) <= -2")
  expect values(tab) == ["n 4 5 1 Open", "τ(A) −2 −2 0 Settled"]
  expect tab.texts(css("#entry-1 .result")) == ["2|τ(A)| ≤ n"]
}

test "a number multiplies all that's in its brackets, and so does a minus" {
  tab = open_diary(["2(g(A) + 1) <= c(A)", "c(A) <= 9"])
  expect values(tab) == ["c(A) 2 9 7 Open", "g(A) 0 3 3 Open"]
  log(tab, "b <= 10 - 2(a + 1)")
  log(tab, "a >= 3")
  expect values(tab)[..2] == ["a 3 4 1 Open", "b 0 2 2 Open"]
  expect tab.texts(css("#entry-3 .result")) == ["b ≤ 10 − 2(a + 1)"]
}

test "a minus before an absolute value turns its bound round" {
  tab = open_signed(["s", "t"], ["-2|s - 1| >= -5", "|t - 3| <= -|u - 4|"])
  expect values(tab) == ["s −1 3 4 Open", "t −1 7 8 Open", "u 0 8 8 Open"]
  log(tab, "u = 4")
  expect values(tab).has("t 3 3 0 Settled")
}

test "a law halves a sum, in both directions" {
  tab = open_diary(["for all K: u(K) <= (c(K) - 1)/2", "c(7_4) = 7", "c(8_19) = 8", "u(8_19) >= 3"])
  expect values(tab)[2..] == ["u(7₄) 0 3 3 Open", "u(8₁₉) 3 3 0 Settled"]
  log(tab, "u(10_139) = 4")
  expect values(tab).has("c(10₁₃₉) 9 ∞ ∞ Open")
}

test "each term has its own divisor, and values are still whole numbers" {
  tab = open_diary(["a/2 + b/3 <= 2", "a >= 3", "x <= 7/2", "3y/2 = 6"])
  expect values(tab) == ["a 3 4 1 Open", "b 0 1 1 Open", "x 0 3 3 Open", "y 4 4 0 Settled"]
}

test "a strict comparison of fractions rules out just the equal case" {
  tab = open_signed(["s"], ["a/2 < 2", "1/3 < b/3", "-7/2 < s < -1/2", "2x = 7/2"])
  expect values(tab)[..3] == ["a 0 3 3 Open", "b 2 ∞ ∞ Open", "s −3 −1 2 Open"]
  expect tab.texts(css("#entry-4 .tag")) == ["set aside"]
}

test "a law with a half is shown as it was written, after a reload and an import too" {
  set_time_limit(120s)
  tab = open_signed(["σ"], [])
  shown = "for all K: |σ(K)|/2 ≤ g₄(K)"
  tab.type("Result", "for all K: |sigma(K)|/2 <= g_4(K)")
  wait(1s)
  expect tab.texts(css("#preview p")).first() == "Law: {shown}"
  tab.click("Log it")
  log(tab, "sigma(5_1) = -4")
  log(tab, "g_4(5_1) <= 2")
  match each("logged", "reloaded", "imported") {
    "reloaded" => tab.reload()
    "imported" => {
      tab.click("Export")
      tab.click("Erase")
      tab.click("Erase it")
      import_text(tab, tab.downloads()[0].text())
    }
    else => {}
  }

  expect values(tab) == ["g₄(5₁) 2 2 0 Settled", "σ(5₁) −4 −4 0 Settled"]
  expect tab.texts(css("#entry-1 .result")) == [shown]
  tab.click("g₄(5₁)")
  expect chain(tab, ".proof-lower")
    == ["σ(5₁) ≤ −4 by #2 σ(5₁) = −4", "g₄(5₁) ≥ 2 from (1) by #1 {shown}"]
}

test "the finest fractions are exact on the largest values, and finer ones are refused" {
  set_time_limit(120s)
  tab = open_signed(
    ["a", "b", "c", "d"],
    ["a = 997(1000000)", "b = 991(1000000)", "c = -983(1000000)", "a/997 + b/991 + c/983 < d/977"],
  )
  expect values(tab).last() == "d 977000001 ∞ ∞ Open"
  log(tab, "a/997 + b/991 + c/983 < d/977 + e/971")
  expect tab.has_text(css("form [role=alert]"), "too large for the page to work with exactly")
  log(tab, "d <= 977(1000000)")
  expect tab.has_text(css(".contradiction"), "at least 977000001 and at most 977000000")

  // Measuring the page makes this test run in Chromium, where such numbers are past a float's.
  expect not tab.overflows_horizontally(css("html"))
}

test "the example has its law about the signature as a textbook prints it" {
  tab = open_tab("/")
  tab.type("Search the diary", "Murasugi")
  expect tab.texts(css("#entry-11 .result")) == ["for all K: |σ(K)|/2 ≤ g₄(K)"]
}
