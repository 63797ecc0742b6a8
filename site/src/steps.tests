// Steps that the page tests share.
import json
import test_tabs { BrowserTab, css, open_tab }
import time { Date }
import ./research/helpers { diary_of, with_signs }

// A result that begins with "?" is logged as tentative.
pub fn log(tab: BrowserTab, text: Str) {
  tab.click(
    css(".composer button", text: if text.starts_with("?") { "Tentative" } else { "Proved" })
  )
  tab.type("Result", text.strip_prefix("?") else text)
  tab.press_in("Result", "enter")
}

pub fn open_diary(results: [Str]) -> BrowserTab {
  tab = open_tab("/")
  tab.click("My diary")
  for text in results { log(tab, text) }
  tab
}

// Opens a diary in which these names were made signed before anything was logged.
pub fn open_signed(signed: [Str], results: [Str]) -> BrowserTab {
  tab = open_diary([])
  tab.store(:unsent, "diary", json.encode(with_signs(diary_of([]), signed)))
  for text in results { log(tab, text) }
  tab
}

// Each row of the table of values, as in "u(A) 1 3 2 Open".
pub fn values(tab: BrowserTab) -> List<Text> {
  cells = tab.texts(css("tbody td:not(:nth-child(5))"))
  List.filled_by(cells.size / 5, row => cells[row * 5..row * 5 + 5].join(" ")).sorted()
}

// Each line of the chain in some part of the page, as in "a ≤ 2 from (1) by #3 a ≤ b".
pub fn chain(tab: BrowserTab, part: Str) -> List<Text> {
  pieces = tab.texts(css("{part} .chain > li > *"))
  List.filled_by(pieces.size / 3, line => pieces[line * 3..line * 3 + 3].join(" "))
}

// Opens an entry, and presses one of its buttons.
pub fn mark(tab: BrowserTab, number: Int, button: Str) {
  tab.click(css("#entry-{number}"))
  tab.click(button)
}

pub fn toast(tab: BrowserTab) -> Text { tab.texts(css(".toast > :not(button)")).first() else "" }

pub fn log_days_ago(tab: BrowserTab, count: Int, text: Str) {
  today = Date.parse(tab.attribute("Date", "max") else "")
  tab.type("Date", "{today?.plus_days(-count) else panic("the form has no latest date")}")
  log(tab, text)
}

pub fn import_text(tab: BrowserTab, text: Str) {
  tab.add_file("diary.json", "application/json", text.bytes)
  tab.type(css("input[type=file]"), "diary.json")
}
