import ./helpers { diary_of, march }

fn news(before: [Str], after: [Str]) -> List<Text> {
  changes =
    changes_between(Findings(diary_of(before), march(31)), Findings(diary_of(after), march(31)))
  headlines(changes).map(headline => "{headline.news.name}: {headline.subjects.join(", ")}")
}

test "only a newly settled value is announced" {
  expect news(["c = 1", "a = b"], ["a = b", "c = 1", "a = 2", "d <= 4"])
    == ["settled: a = 2, b = 2"]
  expect news(["a = 1"], ["a = 2"]) == ["settled: a = 2"]
  expect news(["a >= 1"], ["a >= 2"]) == []
}

test "a value that loses its proof is no longer settled, even if it's still hoped for" {
  expect news([], ["?a = 1"]) == ["tentative: a = 1"]
  expect news(["a = 1", "b = 1"], ["?a = 1"]) == ["reopened: a, b"]
  expect news(["a = 1"], ["a = 1", "a = 2"]) == ["disputed: a"]
}
