import test_tabs { css, open_tab, wait }
import ./steps { chain, log, mark, open_diary, toast, values }

with test_tabs

test "the example in README.md runs as it's shown" {
  tab = open_diary(["for all K: g_4(K) <= u(K)", "u(8_19) <= 3"])
  expect values(tab) == ["g₄(8₁₉) 0 3 3 Open", "u(8₁₉) 0 3 3 Open"]
  expect tab.texts(css(".goal")).first() == "g₄(8₁₉) ≥ 3"
  log(tab, "?g_4(8_19) >= 3")
  expect toast(tab) == "Logged #3. Settled tentatively: g₄(8₁₉) = 3, u(8₁₉) = 3."
  mark(tab, 3, "Mark as proved")
  expect values(tab) == ["g₄(8₁₉) 3 3 0 Settled", "u(8₁₉) 3 3 0 Settled"]
  tab.click("u(8₁₉)")
  expect chain(tab, ".proof-lower")
    == ["g₄(8₁₉) ≥ 3 by #3 g₄(8₁₉) ≥ 3", "u(8₁₉) ≥ 3 from (1) by #1 for all K: g₄(K) ≤ u(K)"]
}

test "a bound is carried through a law, and is still there after a reload" {
  tab = open_diary(["for all K: g_4(K) <= u(K)", "u(8_19) <= 3", "g_4(8_19) >= 1", "u(5_1) >= 2"])
  tab.reload()
  expect values(tab)
    == ["g₄(5₁) 0 ∞ ∞ Open", "g₄(8₁₉) 1 3 2 Open", "u(5₁) 2 ∞ ∞ Open", "u(8₁₉) 1 3 2 Open"]
  expect tab.texts(css(".entry .result"))
    == ["u(5₁) ≥ 2", "g₄(8₁₉) ≥ 1", "u(8₁₉) ≤ 3", "for all K: g₄(K) ≤ u(K)"]
}

test "a tentative result leaves the proved bounds as they are" {
  tab = open_diary(["1 <= a <= 3", "?a >= 3"])
  expect values(tab) == ["a 1 3 2 Tentative"]
  expect tab.texts(css(".number-line .tentatively_excluded")) == ["1", "2"]
  expect tab.texts(css(".number-line .possible")) == ["3"]
}

test "a range of larger numbers moves along its line, or is written out if it won't fit" {
  tab = open_diary(["43 <= R(5,5) <= 46", "n >= 200", "m <= 13"])
  expect tab.texts(css(".number-line .possible")) == ["43", "44", "45", "46"]
  expect tab.texts(css("td:nth-child(5) .tag")) == ["≥ 200", "0–13"]
}

test "a value is found by its name as it's typed, or as it's printed" {
  tab = open_tab("/")
  for query in ["10_47", "10₄₇"] {
    tab.type("Search the values", query)
    wait(1s)
    expect values(tab)
      == ["g₄(10₄₇) 2 3 1 Open", "u(10₄₇) 2 3 1 Tentative", "σ(10₄₇) −4 −4 0 Settled"]
  }
}

test "two tabs write in the same diary" {
  first = open_diary(["a <= b"])
  second = open_diary(["b <= 2"])
  log(first, "a >= 2")
  expect values(second) == ["a 2 2 0 Settled", "b 2 2 0 Settled"]
  expect second.texts(css(".entry-number")) == ["#3", "#2", "#1"]
}

test "a newcomer sees the example, and what they do to it stays out of their own diary" {
  tab = open_tab("/")
  log(tab, "a <= 1")
  expect tab.texts(css(".entry-number")).first() == "#43"
  tab.click("Keep your own")
  tab.reload()
  expect tab.is_visible("Nothing is known yet")
}

test "opening the example in one tab doesn't move another tab's entries into it" {
  writing = open_diary([])
  open_tab("/").click("Example")
  log(writing, "a <= 1")
  expect writing.texts(css(".entry-number")) == ["#1"]
}

type Work = typed_result | typed_note | edited_note | kept_note | logged | logged_with_no_room

test "the browser asks before the page is left, just when that would lose something" {
  tab = open_diary(["a <= 2"])
  if each("My diary", "Example") == "Example" { tab.click("Example") }
  work = each(Work.all)
  match work {
    :typed_result => tab.type("Result", "precious <= ")
    :typed_note => tab.type("Note", "precious")
    :edited_note | :kept_note => {
      tab.click(css(".day:first-of-type .entry:first-of-type"))
      tab.type(css("dialog textarea"), "precious")
      if work == :kept_note { tab.press("escape") }
    }
    :logged | :logged_with_no_room => {
      tab.set_storage_full(work == :logged_with_no_room)
      tab.type("Note", "By a diagram.")
      log(tab, "precious <= 1")
    }
  }

  tab.reload()
  is_kept = tab.screen().contains("precious")
  expect tab.browser_messages() == if is_kept { [] } else { ["Leave site?"] }
}

test "the page fits a phone, and so does a chain" {
  set_time_limit(120s)
  tab = open_tab("/")
  tab.resize(360, 740)
  expect not tab.overflows_horizontally(css("html"))
  tab.click("g₄(3₁ # 5₁*)")
  expect not tab.overflows_horizontally(css(".case-sheet"))
}

test "clicking about at random breaks nothing" {
  set_time_limit(300s)
  open_tab("/").run_random_steps(120)
  open_diary(["a <= b <= 2", "?a >= 3", "b = 0"]).run_random_steps(120)
}
