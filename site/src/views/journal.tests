import test_tabs { css, open_tab }
import ../steps { open_diary, toast }

with test_tabs

test "the diary goes back to its first day, and shows each later change of mind" {
  tab = open_tab("/")
  expect tab.texts(css(".revision > :last-child"))
    == ["Marked proved: u(9₁₀) ≥ 3", "Marked retracted: u(10₁₁) = 2"]
  expect tab.count(css("#entry-1")) == 0
  tab.click("Show earlier days")
  expect tab.count(css(".entry .result")) == 42 and not tab.is_visible("Show earlier days")
}

test "an entry is found by its knot, its note or its status" {
  tab = open_tab("/")
  searches = [
    ("10₁₃₉", "#34 #20 #10"), ("scharlemann", "#38 #24"), ("tentative", "#39 #27"), ("zebra", ""),
  ]
  for (query, numbers) in searches {
    tab.type("Search the diary", query)
    expect tab.texts(css(".entry-number")).join(" ") == numbers
  }
}

test "a long list of settled values is cut short, until the rest is asked for" {
  tab = open_diary(["a = b = c = d = e = f = 1"])
  expect toast(tab) == "Logged #1. Settled: a = 1, b = 1, c = 1, d = 1 and 2 more."
  tab.click("2 more")
  expect tab.texts(css(".day .news")) == ["Settled: a = 1, b = 1, c = 1, d = 1, e = 1, f = 1."]
}
