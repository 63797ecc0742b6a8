import ./diary { Diary, Mark }
import ./helpers { diary_of, march }

fn advice(results: [Str]) -> List<Text> {
  findings = Findings(diary_of(results), march(31))
  improvements(findings).map(it => "{findings.theory.printed(it.bound)} settles {it.settles.size}")
}

test "the improvement that settles most comes first, and its own quantity isn't counted" {
  expect advice(["1 <= a <= b <= c <= 2", "d <= c", "d >= 1"]) == [
    "c ≤ 1 settles 3", "a ≥ 2 settles 2", "b ≥ 2 settles 1", "b ≤ 1 settles 1", "d ≥ 2 settles 1",
  ]
}

test "it asks for no more than is needed, even of a quantity with no upper bound" {
  expect advice(["a >= 1", "3a <= b"]) == ["b ≤ 5 settles 1"]
}

test "it doesn't suggest a bound that would make a contradiction" {
  // If a were 0, then b and c would be too.
  expect advice(["b <= a", "c <= a", "b + c >= 2", "a <= 9"])
    == ["a ≤ 1 settles 2", "b ≥ 9 settles 1", "c ≥ 9 settles 1"]
}

test "it doesn't rely on a tentative relation" { expect advice(["a <= 1", "?a = b"]) == [] }

type Small = Int where 0 <= it <= 3
data Link { left: Small, right: Small, weight: Small, extra: Small }

// The most other values that are settled by really logging any one bound that's consistent.
fn best_by_logging(diary: Diary) -> Int {
  before = Findings(diary, march(31))
  open = before.cases().filter(case => case.standing == :open).map(case => case.quantity)
  var best = 0
  for quantity in open {
    for code in 0..24 {
      bound = Bound { quantity, side: Side.all[code % 2], value: code / 2 }
      var longer = copy diary
      mark = Mark { day: march(31), status: :proved }
      number = longer.log(before.theory.printed(bound), "", mark) catch _ { panic("unreadable") }
      after = Findings(longer, march(31))
      if after.sets_aside(number) { continue }
      best = max(best, open.count(it => it != quantity and after.proved.known.range(it).is_exact()))
    }
  }

  best
}

test "no bound that could be logged does better than the advice" (links: [Link; 4]) {
  set_time_limit(120s)
  relations = links.map(it => "x{it.left} <= {it.weight % 2 + 1} x{it.right} + {it.extra} - 1")
  diary = diary_of(["x0 + x1 + x2 <= 4"] + relations.map(it => it[..]))
  best = improvements(Findings(diary, march(31))).first()?.settles.size else 0
  expect best == best_by_logging(diary)
}
