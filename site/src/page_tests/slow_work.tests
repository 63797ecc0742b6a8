// Work that takes long follows, and the page answers meanwhile.
import json
import random
import test_tabs { BrowserTab, css, wait }
import time { Date }
import ../pacing { Stopwatch }
import ../research/diary { read_diary }
import ../research/findings { Findings }
import ../research/helpers { diary_of, file_of }
import ../research/large_diaries { linked_knots, long_sums }
import ../research/plain_advice { plain_improvements }
import ../steps { import_text, log, mark, open_diary, toast }

// Makes all work slow, by being 20 ms later at each reading.
type SlowStopwatch { time: Int = 0 }

SlowStopwatch is Stopwatch {
  fn ms(edit self) -> Int {
    @time += 20
    @time
  }
}

with test_tabs, Stopwatch = SlowStopwatch {}

fn is_advising(tab: BrowserTab) -> Bool { tab.count(css(".next-steps .working")) == 1 }

// Reloads, logs and retracts without waiting, and then returns the best improvement once it comes.
fn best_after_working(tab: BrowserTab, number: Int) -> List<Text?> {
  expect is_advising(tab)
  tab.reload()
  log(tab, "n <= 3")
  expect toast(tab) == "Logged #{number}." and is_advising(tab)
  mark(tab, number, "Retract")
  expect is_advising(tab) and tab.count(css(".goal")) == 0
  wait(1m)
  expect not is_advising(tab)
  [tab.texts(css(".goal")).first(), tab.texts(css(".payoff")).first()]
}

test "a table of knots that are linked by crossing changes doesn't freeze the page" {
  set_time_limit(600s)
  tab = open_diary([])
  import_text(tab, json.encode(linked_knots(1288)))
  expect tab.texts(css(".totals dd")) == ["1288 of 3,864 values", "0 more", "0 with 2576 unbounded"]
  expect best_after_working(tab, 2578) == ["u(12a₁) ≤ 1", "would settle 1 other"]
}

test "long connected sums don't freeze the page" {
  set_time_limit(1200s)
  tab = open_diary([])
  import_text(tab, json.encode(long_sums(30)))
  expect tab.texts(css(".totals dd")) == ["0 of 1,884 values", "0 more", "43,620"]
  expect best_after_working(tab, 47)
    == ["τ(9₁ # 9₂ # 9₃ # 9₄ # 9₅ # 9₆) ≥ 18", "would settle 188 others"]
}

// The three goals that a plain search gives for the diary that's saved, on the day that's shown.
fn plain_goals(tab: BrowserTab) -> List<Text> {
  diary = read_diary(tab.stored(:unsent, "diary") else "") else panic("nothing is saved")
  today = Date.parse(tab.attribute("Date", "max") else "") else panic("the form has no date")
  findings = Findings(diary, if tab.is_visible("Back to today") { diary.days()[0] } else { today })
  var goals = plain_improvements(findings).map(it => findings.theory.printed(it.bound))
  goals.truncate(3)
  goals
}

type Move = bound | bound_in_other_tab | retract | look_back | pause

test "whatever is done during a search, the page never waits, and shows only whole, fresh advice" {
  set_time_limit(300s)
  seed = each(0..4)
  var rng = random.new(seed), moves = Move.all[..] + Move.all
  rng.shuffle(edit moves)
  (knot, diary) = if seed % 2 == 0 {
    ("9", long_sums(2, length: 2))
  } else {
    ("12a", linked_knots(6))
  }

  (tab, other) = (open_diary([]), open_diary([]))
  import_text(tab, json.encode(diary))
  for turn, move in moves {
    index = 1 + rng.below(3)
    match move {
      :bound => log(tab, "u({knot}_{index}) <= {2 + rng.below(2)}")
      :bound_in_other_tab => log(other, "u({knot}_{index}) >= 1")
      :retract => mark(tab, 4 + turn, "Retract")
      :look_back => tab.type("Day to show", "0")
      :pause => wait(index * 100ms)
    }

    if move is :bound | :bound_in_other_tab | :retract { expect is_advising(tab) }
    expect tab.texts(css(".goal")) == if is_advising(tab) { [] } else { plain_goals(tab) }
  }

  wait(1m)
  expect not is_advising(tab)
  expect tab.texts(css(".goal")) == plain_goals(tab)
}

test "a search that's under way never gives its advice to another diary" {
  set_time_limit(300s)
  tab = open_diary([])
  import_text(tab, json.encode(linked_knots(40)))
  expect is_advising(tab)
  tab.click("Example")
  expect is_advising(tab) and tab.count(css(".goal")) == 0
  wait(1m)
  expect tab.texts(css(".goal")).first() == "u(5₁ # 7₁*) ≥ 5"
  tab.click("My diary")
  expect is_advising(tab) and tab.count(css(".goal")) == 0
  wait(1m)
  expect not is_advising(tab) and tab.texts(css(".goal")) == plain_goals(tab)
}

const twenty_days = List.filled_by(20, index => "a <= {20 - index}")

test "a chart whose days are slow follows each change, and says that it's working" {
  tab = open_diary([])
  import_text(tab, json.encode(diary_of(twenty_days.map(text => text[..]))))
  expect tab.texts(css(".progress .working")) == ["Working out the chart…"]
  log(tab, "a <= 0")
  wait(1s)
  expect tab.count(css(".working")) == 0
  expect tab.texts(css(".day .news")) == ["Settled: a = 0."]
  mark(tab, 21, "Retract")
  expect tab.texts(css(".progress .working")) == ["Working out the chart…"]
  wait(1s)
  expect tab.count(css(".working")) == 0 and tab.count(css(".day .news")) == 0
}

test "one diary's chart never stands in for the other's" {
  set_time_limit(120s)
  tab = open_diary(["a <= 3"])
  expect tab.count(css(".proved-line")) == 1
  tab.click("Example")
  expect tab.count(css(".proved-line")) == 0 and tab.count(css(".progress .working")) == 1
  wait(1s)
  expect tab.count(css(".proved-line")) == 1 and tab.count(css(".progress .working")) == 0
}

test "the old chart can wait for the new one, even if all its days were still to come" {
  tab = open_diary([])
  import_text(tab, file_of(["a <= 3"]).replace("2020", "2030"))
  import_text(tab, json.encode(diary_of(twenty_days.map(text => text[..]))))
  tab.click("Replace")
  wait(1s)
  expect tab.count(css(".entry")) == 20 and tab.count(css(".proved-line")) == 1
}
