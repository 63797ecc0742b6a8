import test_tabs { css, open_tab, wait }
import ../steps { chain, log, mark, open_diary, toast, values }

with test_tabs

test "a contradiction is shown with its sources, and goes when one is retracted" {
  tab = open_diary(["a = 2", "c = 1", "b <= a", "b >= 3"])
  expect toast(tab) == "Logged #4. That makes a contradiction. In dispute: a, b."
  expect tab.texts(css(".contradiction h2")) == ["A contradiction among proved results"]
  expect tab.has_text(css(".contradiction p"), "b would be at least 3 and at most 2.")
  expect tab.texts(css(".sources .citation")) == ["#1 a = 2", "#3 b ≤ a", "#4 b ≥ 3"]
  expect tab.texts(css(".entry .tag")) == ["set aside", "proved", "proved", "proved"]
  expect values(tab) == ["a 2 2 0 In dispute", "b 0 2 2 In dispute", "c 1 1 0 Settled"]
  tab.click("Step by step")
  expect chain(tab, ".contradiction")
    == ["a ≤ 2 by #1 a = 2", "b ≤ 2 from (1) by #3 b ≤ a", "b ≥ 3 by #4 b ≥ 3"]
  tab.click(css(".sources .citation", text: "#3 b ≤ a"))
  tab.click("Retract")
  expect tab.count(css(".contradiction")) == 0
  expect values(tab) == ["a 2 2 0 Settled", "b 3 ∞ ∞ Open", "c 1 1 0 Settled"]
}

test "a later entry that conflicts with the one set aside is shown too, and settles nothing" {
  tab = open_diary(["a <= 3", "b <= a", "a >= 4", "a <= 2", "b >= 2"])
  expect toast(tab) == "Logged #5."
  expect values(tab) == ["a 2 2 0 In dispute", "b 2 2 0 In dispute"]
  expect tab.texts(css(".sources .citation")) == ["#1 a ≤ 3", "#3 a ≥ 4", "#4 a ≤ 2"]
  mark(tab, 3, "Retract")
  expect toast(tab) == "Marked #3 as retracted. Settled: a = 2, b = 2."
}

test "the largest bound that can run away doesn't overflow when it's compared with the others" {
  (many_a, many_b) = (List.filled(22, "1000a").join("+"), List.filled(22, "1000b").join("+"))
  tab = open_diary([
    "x >= 1000000",
    "a >= 1000x",
    "{many_a} <= b <= c - {many_b.replace("+", "-")}",
  ])
  expect values(tab).count(row => row.ends_with("In dispute")) == 3
}

test "every contradiction is listed, whatever its kind" {
  tab = open_diary(["a < 0", "b < c", "?c < b"])
  expect tab.texts(css(".contradiction p")).map(text => text.cut_text(" Nothing").0) == [
    "a would be at most −1, but it's at least 0 unless it's signed.",
    "The bounds on b run away, further than the page can follow."
      + " That may or may not mean that an entry is wrong.",
  ]
  expect tab.texts(css(".sources .citation")) == ["#1 a < 0", "#2 b < c", "#3 c < b tentative"]
}

test "true results whose bounds run away aren't called a contradiction" {
  tab = open_diary(["a <= 1000000", "b <= a", "1000a <= 999b"])
  expect toast(tab) == "Logged #3. That makes bounds run away. In dispute: a, b."
  expect tab.texts(css(".contradiction h2")) == ["Results that the page can't follow"]
}

test "nowhere does the page say that results contradict each other, if they can all be right" {
  set_time_limit(120s)
  results =
    each(["a <= 1000000", "b <= a", "1000a <= 999b"], ["b >= 1000000", "c >= 1000b", "a > c"])

  // The order decides which entry is set aside. Its mark decides what's said of it.
  first = each(0..3)
  tab = open_diary([results[first], results[(first + 1) % 3]])
  last = results[(first + 2) % 3]
  tab.type("Result", last)
  wait(1s)
  previewed = tab.screen()
  log(tab, "{each("", "?")}{last}")
  announced = tab.screen()
  tab.click("a")
  for screen in [previewed, announced, tab.screen()] { expect not screen.contains("ontradict") }

  expect previewed.contains("run away") and announced.contains("run away")
}

test "in the example, one counterexample refutes additivity" {
  tab = open_tab("/")
  expect tab.texts(css(".contradiction h2")) == ["A tentative result is contradicted"]
  mark(tab, 40, "Retract")
  expect tab.count(css(".contradiction")) == 0
  expect values(tab).has("u(7₁ # 7₁*) 1 6 5 Tentative")
}

test "a contradiction isn't shown on a day before it arose" {
  tab = open_tab("/")
  tab.type("Day to show", "227")
  expect tab.count(css(".contradiction")) == 0
  tab.type("Day to show", "228")
  expect tab.count(css(".contradiction")) == 1
}
