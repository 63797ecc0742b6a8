import json
import time { Date }
import ./advice { Improvement, improvements }
import ./diary { Diary, Mark }
import ./findings { Findings }

pub fn march(day: Int) -> Date { Date.of(2020, 3, day) else panic("no such day") }

// Returns the entry's number. A result that begins with "?" is logged as tentative.
pub fn log_on(edit diary: Diary, day: Date, text: Str) -> Int {
  mark = Mark { day, status: if text.starts_with("?") { :tentative } else { :proved } }
  diary.log(text.strip_prefix("?") else text, "", mark) catch mistake { panic("{mistake.message}") }
}

// Logs the results from the first of March, one a day unless it's told otherwise.
pub fn diary_of(results: [Str], days_apart: Int = 1) -> Diary {
  var diary = Diary()
  for index, text in results {
    day = march(1).plus_days(index * days_apart) else panic("no such day")
    _ = log_on(edit diary, day, text)
  }

  diary
}

pub fn with_signs(take diary: Diary, names: [Str]) -> Diary {
  for name in names { diary.set_signed(name, true) }
  diary
}

// Every useful improvement, from a search that never pauses.
pub fn all_improvements(findings: Findings) -> List<Improvement> {
  improvements(findings, Int.max_value(), _ => {})
}

// The file that holds such a diary. It's written by hand, so it can have what `log` would refuse.
pub fn file_of(results: [Str]) -> Text {
  var entries = List<Text>()
  for index, text in results {
    result = json.encode<Text>(text.strip_prefix("?") else text)
    status = if text.starts_with("?") { "tentative" } else { "proved" }
    mark = "\{\"day\":\"{march(index + 1)}\",\"status\":\"{status}\"}"
    entries.push("\{\"number\":{index + 1},\"result\":{result},\"marks\":[{mark}]}")
  }

  "\{\"entries\":[{entries.join(",")}]}"
}

type Small = Int where 0 <= it <= 3
type Shape = at_most | at_least | equal | below | half | within_sum | near

// A small result about x0 to x3. With so few, results often meet, and often contradict each other.
pub data Sketch { shape: Shape, first: Small, second: Small, third: Small, is_tentative: Bool }
pub type Sketches = List<Sketch> where it.size <= 8

// With signs, all but x3 are signed, and the bounds are on both sides of 0.
pub fn sketched(sketches: [Sketch], has_signs: Bool = false) -> Diary {
  texts = sketches.map(it => {
    (x, y, number) = ("x{it.first}", "x{it.second}", it.third)
    bound = if has_signs { number - 2 } else { number }
    text = match it.shape {
      :at_most => "{x} <= {bound}"
      :at_least => "{x} >= {bound}"
      :equal => "{x} = {bound}"
      :below => "{x} + {number % 2} <= {y}"
      :half => "2{x} <= {y} + {number}"
      :within_sum => "{x} <= {y} + x{it.third}"
      :near => "|{x} - {y}| <= {number % 2}"
    }

    if it.is_tentative { "?{text}" } else { text }
  })

  diary = diary_of(texts.map(text => text[..]))
  if has_signs { with_signs(diary, ["x0", "x1", "x2"]) } else { diary }
}
