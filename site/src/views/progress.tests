import test_tabs { BrowserTab, css }
import ../steps { log, log_days_ago, mark, open_diary, values }

with test_tabs

// The total gap is 10 for four days, 6 for three, 0 for two, and today it's 6 again.
fn ten_days() -> BrowserTab {
  tab = open_diary([])
  log_days_ago(tab, 9, "a = b")
  log_days_ago(tab, 9, "b <= 5")
  log_days_ago(tab, 2, "a <= 2")
  log_days_ago(tab, 5, "a >= 2")
  log_days_ago(tab, 0, "?b >= 5")
  log(tab, "c >= 1")
  mark(tab, 3, "Retract")
  tab
}

test "the chart and the totals show the gaps closing, and opening at a retraction" {
  tab = ten_days()
  expect tab.texts(css(".totals dd")) == ["0 of 3 values", "2 more", "6 with 1 unbounded"]
  expect tab.attribute(css(".proved-line"), "d") == "M0 -10 H4V-6 H7V0 H9V-6 H10"
  expect tab.attribute(css(".tentative-line"), "d") == "M0 -10 H4V-6 H7V0 H9V0 H10"
  expect tab.attribute(css(".plot .data"), "viewBox") == "0 -15 10 15"
  expect tab.texts(css(".plot .level")) == ["0", "5", "10", "15"]
  tab.click("Unsettled values")
  expect tab.attribute(css(".proved-line"), "d") == "M0 -2 H4V-2 H7V0 H9V-3 H10"
  expect tab.attribute(css(".tentative-line"), "d") == "M0 -2 H4V-2 H7V0 H9V-1 H10"
}

test "each day of the diary says what it settled" {
  expect ten_days().texts(css(".day .news"))
    == ["No longer settled: a, b.", "Settled: a = 2, b = 2."]
}

test "an earlier day is shown as it stood, until something is logged" {
  tab = ten_days()
  tab.type("Day to show", "8")
  expect values(tab) == ["a 2 2 0 Settled", "b 2 2 0 Settled"]
  expect tab.texts(css(".totals dd")) == ["2 of 2 values", "0 more", "0"]
  tab.click("Back to today")
  expect values(tab).size == 3
  tab.type("Day to show", "0")
  expect values(tab) == ["a 0 5 5 Open", "b 0 5 5 Open"]
  log(tab, "c <= 1")
  expect values(tab).has("c 1 1 0 Settled") and not tab.is_visible("Back to today")
}

test "a click on the chart goes to the day under it" {
  set_time_limit(120s)
  tab = ten_days()
  tab.point_at(css(".plot > svg"), 5, 40)
  tab.pointer_down()
  tab.pointer_up()
  expect tab.value("Day to show") == "0"

  // A click lands in the middle, which in eleven days is the sixth.
  log_days_ago(tab, 10, "d <= 1")
  tab.click(css(".plot > svg"))
  expect tab.value("Day to show") == "5"
}
