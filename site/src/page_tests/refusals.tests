// Results that the form refuses, and what it says of them.
import test_tabs { css }
import ../steps { log, open_diary, values }

with test_tabs

test "a formula isn't taken for an invariant" {
  tab = open_diary([])
  for (text, name) in [
    ("u(A # B) >= max(u(A), u(B))", "max"),
    ("u(7_4) <= floor(c(7_4)/2)", "floor"),
    ("x <= Max(a,b)", "Max"),
  ] {
    log(tab, text)
    expect tab.has_text(css("form [role=alert]"), "The page can't work out “{name}”")
    expect tab.count(css(".entry")) == 0
  }

  for text in ["maxtb(3_1) <= 3", "min_g(3_1) <= 3", "max <= 3"] { log(tab, text) }
  expect values(tab) == ["max 0 3 3 Open", "maxtb(3₁) 0 3 3 Open", "min_g(3₁) 0 3 3 Open"]
}

test "a fraction or a bracket that the page can't take is refused with a reason, and the diary stays empty" {
  tab = open_diary([])
  for (text, reason) in [
    ("a/0 <= 1", "A divisor has to be a whole number from 1 to 1,000."),
    ("a/1001 <= 1", "A divisor has to be a whole number from 1 to 1,000."),
    ("a/b <= 1", "can't divide by a quantity"),
    ("1/2a <= 1", "can be read two ways"),
    ("|a|/2 + 1 <= b", "has to make up a whole side"),
    ("2(a + 3(b + 1)) <= 9", "can't hold further brackets or bars"),
  ] {
    log(tab, text)
    expect tab.has_text(css("form [role=alert]"), reason) and tab.count(css(".entry")) == 0
  }
}

test "a result with two things wrong is refused for just one of them" {
  tab = open_diary([])
  for (text, reason) in [
    (`a_{n+1} <= max(a,b)`, "The page can't work out “max”."),
    (`for all K: u(-K) <= a_{n+1}`, "The page drops braces,"),
    (`for all K: |u(-K)| >= 1`, "“-K” contains the law's variable K,"),
    (`\frac{a}{2} <= max(b,c)`, `The page doesn't know “\frac”.`),
    (`u(A # B # C # D # E # F # G_{1) <= 9`, `The brackets or braces in “G_{1” don't pair up,`),
    (`for all K: u(-K) <= u(A_{1)`, "“-K” contains the law's variable K,"),
  ] {
    log(tab, text)
    expect tab.texts(css("form [role=alert]")) is [refusal] and refusal.starts_with(reason)
  }

  expect tab.count(css(".entry")) == 0
}
