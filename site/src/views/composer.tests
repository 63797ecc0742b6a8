import test_tabs { css, wait }
import ../steps { log, open_diary }

with test_tabs

test "a result that can't be read is refused, and stays in the form" {
  tab = open_diary([])
  tab.type("Note", "By a diagram.")
  log(tab, "u(8_19) <=")
  expect tab.texts(css("form [role=alert]")) == ["Go on with a number or a quantity."]
  expect tab.value("Result") == "u(8_19) <=" and tab.count(css(".entry")) == 0
  log(tab, "u(8_19) <= 3")
  expect tab.texts(css(".entry .note")) == ["By a diagram."] and tab.value("Note") == ""
}

test "a second press doesn't log the result again" {
  tab = open_diary(["a <= 1"])
  tab.click("Log it")
  expect tab.count(css(".entry")) == 1
}

test "a result can be dated in the past, but not in the future" {
  tab = open_diary([])
  for date in ["2999-01-01", "0020-03-02", ""] {
    tab.type("Date", date)
    log(tab, "a <= 1")
    expect tab.is_visible("Choose a date from 1900 up to today.")
  }

  tab.type("Date", "2020-03-02")
  tab.click("Log it")
  expect tab.texts(css(".day h3")).map(it => it.lower_ascii()) == ["march 2, 2020"]
}

test "the date moves on when the page is left open overnight" {
  tab = open_diary([])
  first = Date.parse(tab.value("Date"))
  wait(24h)
  wait(10s)
  expect first is some(day) and Date.parse(tab.value("Date")) == day.plus_days(1)
}
