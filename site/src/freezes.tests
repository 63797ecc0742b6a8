// Work that takes long follows, and the page answers meanwhile.
import json
import test_tabs { BrowserTab, becomes_true, css, wait }
import time { Date }
import ./research/diary { read_diary }
import ./research/findings { Findings }
import ./research/linked { linked_knots, long_sums }
import ./research/plain_advice { plain_improvements }
import ./steps { import_text, log, mark, open_diary, toast }

// A test's clock stands still while the page works. This one is 20 ms later at each reading.
type BusyClock { micros: Int = 0 }

BusyClock is Clock {
  fn now(self) -> Moment { Clock.now() }
  fn monotonic(self) -> MonotonicTime { Clock.monotonic() }

  fn monotonic_micros(edit self) -> Int {
    @micros += 20_000
    @micros
  }
}

with test_tabs, Clock = BusyClock {}

fn is_advising(tab: BrowserTab) -> Bool { tab.count(css(".next-steps .working")) == 1 }

// Reloads, logs and retracts without waiting, and then returns the best improvement once it comes.
fn best_after_working(tab: BrowserTab, number: Int) -> List<Text?> {
  expect is_advising(tab)
  tab.reload()
  log(tab, "n <= 3")
  expect toast(tab) == "Logged #{number}." and is_advising(tab)
  mark(tab, number, "Retract")
  expect is_advising(tab) and tab.count(css(".goal")) == 0
  expect becomes_true(1m, () => not is_advising(tab))
  [tab.texts(css(".goal")).first(), tab.texts(css(".payoff")).first()]
}

test "a table of knots that are linked by crossing changes doesn't freeze the page" {
  set_time_limit(300s)
  tab = open_diary([])
  import_text(tab, json.encode(linked_knots(1288)))
  expect tab.texts(css(".totals dd")) == ["1288 of 3,864 values", "0 more", "0 with 2576 unbounded"]
  expect best_after_working(tab, 2578) == ["u(12a₁) ≤ 1", "would settle 1 other"]
}

test "nor do long connected sums" {
  set_time_limit(600s)
  tab = open_diary([])
  import_text(tab, json.encode(long_sums(30)))
  expect tab.texts(css(".totals dd")) == ["0 of 1,884 values", "0 more", "43,620"]
  expect best_after_working(tab, 47)
    == ["τ(9₁ # 9₂ # 9₃ # 9₄ # 9₅ # 9₆) ≥ 18", "would settle 188 others"]
}

// The three goals that a plain search gives for the diary that's saved, on the day that's shown.
fn plain_goals(tab: BrowserTab) -> List<Text> {
  diary = read_diary(tab.stored(:unsent, "diary") else "") else panic("nothing is saved")
  today = Date.parse(tab.attribute("Date", "max") else "") else panic("the form has no date")
  findings = Findings(diary, if tab.is_visible("Back to today") { diary.days()[0] } else { today })
  var goals = plain_improvements(findings).map(it => findings.theory.printed(it.bound))
  goals.truncate(3)
  goals
}

type Count = Int where 1 <= it <= 6
type Move = bound(Count) | bound_in_other_tab(Count) | retract(Count) | look_back | pause(Count)

test "whatever is done while it works, the page never waits, and shows only whole, fresh advice" (
  has_sums: Bool,
  moves: [Move; 4],
) {
  set_time_limit(300s)
  (tab, other) = (open_diary([]), open_diary([]))
  import_text(tab, json.encode(if has_sums { long_sums(2, length: 2) } else { linked_knots(8) }))
  knot = if has_sums { "9" } else { "12a" }
  var retracted = Set<Int>()
  for move in moves {
    match move {
      :bound(index) => log(tab, "u({knot}_{index}) <= {index % 3 + 1}")
      :bound_in_other_tab(index) => log(other, "u({knot}_{index}) >= 2")
      :retract(index) => if retracted.add(index) { mark(tab, index + 6, "Retract") }
      :look_back => tab.type("Day to show", "0")
      :pause(count) => wait(count * 20ms)
    }

    if move is :bound(_) | :bound_in_other_tab(_) { expect is_advising(tab) }
    expect tab.texts(css(".goal")) == if is_advising(tab) { [] } else { plain_goals(tab) }
  }

  expect becomes_true(1m, () => not is_advising(tab))
  expect tab.texts(css(".goal")) == plain_goals(tab)
}
