// Halves and multiples, as the page shows them.
import test_tabs { css }
import ./steps { log, open_diary, open_signed, values }

with test_tabs

test "a number multiplies an absolute value, with or without a star" {
  tab = open_signed(["τ"], [each("2|tau(A)| <= n", "2*|tau(A)| <= n"), "n <= 5"])
  expect values(tab) == ["n 0 5 5 Open", "τ(A) −2 2 4 Open"]
  log(tab, "tau(A) <= -2")
  expect values(tab) == ["n 4 5 1 Open", "τ(A) −2 −2 0 Settled"]
  expect tab.texts(css("#entry-1 .result")) == ["2|τ(A)| ≤ n"]
}

test "a number multiplies all that's in its brackets, and so does a minus" {
  tab = open_diary(["2(g(A) + 1) <= c(A)", "c(A) <= 9"])
  expect values(tab) == ["c(A) 2 9 7 Open", "g(A) 0 3 3 Open"]
  log(tab, "b <= 10 - 2(a + 1)")
  log(tab, "a >= 3")
  expect values(tab)[..2] == ["a 3 4 1 Open", "b 0 2 2 Open"]
  expect tab.texts(css("#entry-3 .result")) == ["b ≤ 10 − 2(a + 1)"]
}

test "a minus before an absolute value turns its bound round" {
  tab = open_signed(["s", "t"], ["-2|s - 1| >= -5", "|t - 3| <= -|u - 4|"])
  expect values(tab) == ["s −1 3 4 Open", "t −1 7 8 Open", "u 0 8 8 Open"]
  log(tab, "u = 4")
  expect values(tab).has("t 3 3 0 Settled")
}
