// Results that the form refuses, and what it says of them.
import test_tabs { css }
import ../steps { log, open_diary, values }

with test_tabs

test "a formula isn't taken for an invariant" {
  tab = open_diary([])
  for (text, name) in [
    ("u(A # B) >= max(u(A), u(B))", "max"),
    ("u(7_4) <= floor(c(7_4)/2)", "floor"),
    ("x <= Max(a,b)", "Max"),
  ] {
    log(tab, text)
    expect tab.has_text(css("form [role=alert]"), "The page can't work out “{name}”")
    expect tab.count(css(".entry")) == 0
  }

  for text in ["maxtb(3_1) <= 3", "min_g(3_1) <= 3", "max <= 3"] { log(tab, text) }
  expect values(tab) == ["max 0 3 3 Open", "maxtb(3₁) 0 3 3 Open", "min_g(3₁) 0 3 3 Open"]
}

test "a fraction or a bracket that the page can't take is refused with a reason, and the diary stays empty" {
  tab = open_diary([])
  for (text, reason) in [
    ("a/0 <= 1", "A divisor has to be a whole number from 1 to 1,000."),
    ("a/1001 <= 1", "A divisor has to be a whole number from 1 to 1,000."),
    ("a/b <= 1", "can't divide by a quantity"),
    ("1/2a <= 1", "can be read two ways"),
    ("|a|/2 + 1 <= b", "has to make up a whole side"),
    ("2(a + 3(b + 1)) <= 9", "can't hold further brackets or bars"),
  ] {
    log(tab, text)
    expect tab.has_text(css("form [role=alert]"), reason) and tab.count(css(".entry")) == 0
  }
}
