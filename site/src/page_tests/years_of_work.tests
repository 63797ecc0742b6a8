// Diaries with an entry a day for years.
import json
import test_tabs { becomes_true, css }
import ../research/helpers { log_on }
import ../research/large_diaries { years_of_work }
import ../steps { log, open_diary, toast }

with test_tabs

test "three years of daily work can be opened and added to" {
  set_time_limit(120s)
  tab = open_diary([])
  tab.store(:unsent, "diary", json.encode(years_of_work(1100)))
  log(tab, "u(k_1) <= 2")
  expect toast(tab)
    == "Logged #1105. Settled: g(k₁) = 2, u(k₁) = 2, u(k₁ # k₂) = 4."
      + " Settled tentatively: u(k₀ # k₁) = 4."
  expect becomes_true(5s, () => tab.count(css(".day:first-of-type .news")) == 2)
}

test "a name that years of entries need can be made unsigned, and then signed again" {
  set_time_limit(120s)
  saved = json.encode(years_of_work(730).with_signed("s", true))
  tab = open_diary([])
  tab.store(:unsent, "diary", saved.replace(") = 4", ") = -4"))
  before = tab.texts(css(".totals dd"))
  tab.click("Unmark s")
  tab.click("Unmark it")
  expect tab.count(css(".contradiction")) > 140
  tab.type("Name to mark as signed", "s")
  tab.click("Mark as signed")
  tab.click("Mark it")
  expect tab.texts(css(".totals dd")) == before
}

test "a law that's typed the wrong way round doesn't freeze years of work" {
  set_time_limit(120s)
  var diary = years_of_work(1100)
  months_ago = diary.days()[1000]
  for law in ["for all K: b(K) < t(K)", "for all K: t(K) < b(K)"] {
    _ = log_on(edit diary, months_ago, "?{law}")
  }

  tab = open_diary([])
  tab.store(:unsent, "diary", json.encode(diary))
  expect becomes_true(5s, () => tab.count(css(".proved-line")) == 1)
  expect tab.texts(css(".contradiction h2")).has("Results that the page can't follow")
}
