import ./findings { Standing }
import ./helpers { Sketches, diary_of, march, sketched }

fn news(before: [Str], after: [Str]) -> List<Text> {
  changes =
    changes_between(Findings(diary_of(before), march(31)), Findings(diary_of(after), march(31)))
  headlines(changes).map(headline => "{headline.news.name}: {headline.subjects.join(", ")}")
}

test "only a newly settled value is announced" {
  expect news(["c = 1", "a = b"], ["a = b", "c = 1", "a = 2", "d <= 4"])
    == ["settled: a = 2, b = 2"]
  expect news(["a = 1"], ["a = 2"]) == ["settled: a = 2"]
  expect news(["a >= 1"], ["a >= 2"]) == []
}

test "a value that loses its proof is no longer settled, even if it's still settled tentatively" {
  expect news([], ["?a = 1"]) == ["tentative: a = 1"]
  expect news(["a = 1", "b = 1"], ["?a = 1"]) == ["reopened: a, b"]
  expect news(["a = 1"], ["a = 1", "a = 2"]) == ["disputed: a"]
}

// The name and the proved lower bound of each value that has this standing.
fn with_standing(findings: Findings, standing: Standing) -> List<(Text, Int)> {
  findings.cases()
    .filter(case => case.standing == standing)
    .map(case => (findings.theory.names[case.quantity].printed(), case.proved.lower else -99))
}

test "what's announced as settled, unsettled or disputed is just what has newly become so" (
  shared: Sketches,
  removed: Sketches,
  added: Sketches,
) {
  set_time_limit(120s)
  has_signs = each(false, true)
  before = Findings(sketched(removed + shared, has_signs: has_signs), march(31))
  after = Findings(sketched(shared + added, has_signs: has_signs), march(31))
  found = headlines(changes_between(before, after))
  (was_settled, is_settled) = (with_standing(before, :settled), with_standing(after, :settled))
  was_disputed = with_standing(before, :disputed).map(it => it.0)
  is_disputed = with_standing(after, :disputed).map(it => it.0)

  expect subjects(found, :settled)
    == is_settled
      .filter(it => not was_settled.has(it))
      .map(it => "{it.0} = {it.1}".replace("-", "−"))
      .sorted()
  expect subjects(found, :disputed) == is_disputed.filter(it => not was_disputed.has(it)).sorted()
  expect subjects(found, :reopened)
    == was_settled
      .map(it => it.0)
      .filter(name => not is_disputed.has(name) and not is_settled.any(it => it.0 == name))
      .sorted()
}

fn subjects(found: [Headline], news: News) -> List<Text> {
  found.filter(headline => headline.news == news).flat_map(headline => headline.subjects).sorted()
}
