import test_tabs { BrowserTab, css, wait }
import ../steps { log, open_diary, values }

with test_tabs

test "a result that can't be read is refused, and stays in the form" {
  tab = open_diary([])
  tab.type("Note", "By a diagram.")
  log(tab, "u(8_19) <=")
  expect tab.texts(css("form [role=alert]")) == ["Go on with a number or a quantity."]
  expect tab.value("Result") == "u(8_19) <=" and tab.count(css(".entry")) == 0
  log(tab, "u(8_19) <= 3")
  expect tab.texts(css(".entry .note")) == ["By a diagram."] and tab.value("Note") == ""
}

test "a second press doesn't log the result again" {
  tab = open_diary(["a <= 1"])
  tab.click("Log it")
  expect tab.count(css(".entry")) == 1
}

test "a result can be dated in the past, but not in the future" {
  tab = open_diary([])
  for date in ["2999-01-01", "0020-03-02", ""] {
    tab.type("Date", date)
    log(tab, "a <= 1")
    expect tab.is_visible("Choose a date from 1900 up to today.")
  }

  tab.type("Date", "2020-03-02")
  tab.click("Log it")
  expect tab.texts(css(".day h3")).map(it => it.lower_ascii()) == ["march 2, 2020"]
}

test "the date moves on when the page is left open overnight" {
  tab = open_diary([])
  first = Date.parse(tab.value("Date"))
  wait(24h)
  wait(10s)
  expect first is some(day) and Date.parse(tab.value("Date")) == day.plus_days(1)
}

fn preview(tab: BrowserTab, text: Str) -> List<Text> {
  tab.type("Result", text)
  wait(1s)
  tab.texts(css("#preview p"))
}

test "the form says what a result would do, without logging it" {
  tab = open_diary(["1 <= a <= b"])
  expect preview(tab, "b <") == ["Go on with a number or a quantity."]
  expect preview(tab, "b < 2") == ["Upper bound: b < 2", "Would settle a = 1, b = 1."]
  expect preview(tab, "B < 2") == ["Upper bound: B < 2", "New to the diary: B."]
  expect preview(tab, "b > 0") == ["Lower bound: b > 0", "For now, this would change no bound."]
  expect preview(tab, "b = 0") == [
    "Value: b = 0",
    "A contradiction: b would be at least 1 and at most 0.",
    "Would dispute a, b.",
  ]
  tab.click(css(".composer button", text: "Tentative"))
  expect preview(tab, "b < 2").last() == "Would tentatively settle a = 1, b = 1."
  expect tab.count(css(".entry")) == 1
}

test "a law about reversed knots is refused, and the form says which name is the trouble" {
  tab = open_diary(["u(3_1) = 1", "u(5_1) <= 2"])
  law = "for all K: u(-K) = u(K)"
  refusal = "“-K” contains the law's variable K, and the page can't know what such a name means."
    + " Log the result knot by knot, or choose another letter if you meant something fixed."
  for status in ["Proved", "Tentative"] {
    tab.click(css(".composer button", text: status))
    tab.type("Result", "")
    expect preview(tab, law) == [refusal]
    tab.click("Log it")
    expect tab.texts(css("form [role=alert]")) == [refusal]
    expect tab.value("Result") == law and tab.count(css(".entry")) == 2
    expect values(tab) == ["u(3₁) 1 1 0 Settled", "u(5₁) 0 2 2 Open"]
  }
}

test "a name can be finished from the keyboard, and that doesn't log anything" {
  set_time_limit(120s)
  tab = open_diary(["u(8_19) <= 3", "u(9_10) <= 3"])
  tab.type("Result", "1 <= 2u(8")
  tab.press("down")
  tab.press("enter")
  expect tab.value("Result") == "1 <= 2u(8_19) " and tab.count(css(".entry")) == 2
}

test "a name can be finished inside a sum's brackets" {
  set_time_limit(120s)
  tab = open_diary(["c(8_19) = 8"])
  tab.type("Result", "n <= (c(8")
  tab.press("down")
  tab.press("enter")
  expect tab.value("Result") == "n <= (c(8_19) "
}

test "a name can be finished from inside its knot's braces" {
  set_time_limit(120s)
  tab = open_diary([`u(T_{2,2n+1}) <= 3`])
  tab.type("Result", `x <= 2(u(T_{2,2n+`)
  expect tab.texts(css("[role=option]")) == [`u(T_{2,2n+1})`]
}

test "the notation help teaches signs and mirrors, and gives the limit on a law's variables" {
  tab = open_diary([])
  tab.click("Notation")
  expect tab.has_text(css(".samples"), "unless you mark its name as signed")
  expect tab.has_text(css(".samples"), "A final * or ^* means a mirror image")
  expect tab.has_text(css(".samples"), "It can't be part of a knot's name, as in -K")
  expect tab.has_text(css(".samples"), "or stand alone as a quantity")
}

test "the notation help teaches halves and multiples" {
  tab = open_diary([])
  tab.click("Notation")
  for words in ["|sigma(K)|/2", "(c(K) - 1)/2", "2|tau(K)|", "2(g(K) + 1)", "Division is exact"] {
    expect tab.has_text(css(".samples"), words)
  }
}

test "every sample of the notation can be picked and logged" {
  set_time_limit(120s)
  tab = open_diary([])
  for position in 1..=11 {
    tab.click("Notation")
    tab.click(css(".samples button:nth-child({position})"))
    tab.click("Log it")
  }

  expect tab.count(css(".entry")) == 11 and tab.count(css(".contradiction")) == 0
}
