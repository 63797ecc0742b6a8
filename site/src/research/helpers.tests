import json
import time { Date }
import ./diary { Diary, Mark }

pub fn march(day: Int) -> Date { Date.of(2020, 3, day) else panic("no such day") }

// Logs one result a day, from the first of March. One that begins with "?" is tentative.
pub fn diary_of(results: [Str]) -> Diary {
  var diary = Diary()
  for index, text in results {
    mark = Mark {
      day: march(index + 1),
      status: if text.starts_with("?") { :tentative } else { :proved },
    }

    _ = diary.log(text.strip_prefix("?") else text, "", mark) catch mistake {
      panic("{mistake.message}")
    }
  }

  diary
}

// The file that holds such a diary. It's written by hand, so it can have what `log` would refuse.
pub fn file_of(results: [Str]) -> Text {
  var entries = List<Text>()
  for index, text in results {
    result = json.encode<Text>(text.strip_prefix("?") else text)
    status = if text.starts_with("?") { "tentative" } else { "proved" }
    mark = "\{\"day\":\"{march(index + 1)}\",\"status\":\"{status}\"}"
    entries.push("\{\"number\":{index + 1},\"result\":{result},\"marks\":[{mark}]}")
  }

  "\{\"entries\":[{entries.join(",")}]}"
}
