import test_tabs { css, open_tab }
import ../steps { open_diary, toast }

with test_tabs

test "logging the best improvement settles just what it promised" {
  tab = open_diary(["1 <= a <= c", "2 <= 2b <= c + 1", "c <= 4"])
  expect tab.texts(css(".goal")) == ["c ≤ 1", "a ≥ 4"]
  expect tab.texts(css(".payoff")) == ["would settle 2 others", "would settle 1 other"]
  expect tab.texts(css(".gains")) == ["a = 1, b = 1", "c = 4"]
  tab.click("Try c ≤ 1")
  expect tab.count(css(".entry")) == 3 and tab.is_focused("Result")
  tab.click("Log it")
  expect toast(tab) == "Logged #4. Settled: a = 1, c = 1, b = 1."
  expect tab.count(css(".goal")) == 0
}

test "Try logs the quantity that was suggested, even if its name has two subscripts" {
  tab = open_diary(["1 <= y <= x_1_2", "x_12 >= 5"])
  tab.click(css(".improvements button"))
  tab.click("Log it")
  expect toast(tab) == "Logged #3. Settled: y = 1, x₁_2 = 1."
}

test "in the example, the largest unbroken sum would pull the smaller ones up with it" {
  tab = open_tab("/")
  expect tab.texts(css(".goal")).first() == "u(5₁ # 7₁*) ≥ 5"
  expect tab.texts(css(".gains")).first() == "u(3₁ # 5₁*) = 3, u(3₁ # 7₁*) = 4"
}
