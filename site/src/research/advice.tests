import ./diary { Diary }
import ./helpers { Sketches, all_improvements, diary_of, log_on, march, sketched, with_signs }
import ./large_diaries { linked_knots, long_sums }
import ./plain_advice { plain_improvements }

fn advice(results: [Str], signed: [Str] = []) -> List<Text> {
  findings = Findings(with_signs(diary_of(results), signed), march(31))
  all_improvements(findings)
    .map(it => "{findings.theory.printed(it.bound)} settles {it.settles.size}")
}

test "the improvement that settles most comes first, and its own quantity isn't counted" {
  expect advice(["1 <= a <= b <= c <= 2", "d <= c", "d >= 1"]) == [
    "c ≤ 1 settles 3", "a ≥ 2 settles 2", "b ≥ 2 settles 1", "b ≤ 1 settles 1", "d ≥ 2 settles 1",
  ]
}

test "advice asks for no more than is needed, even of a quantity with no upper bound" {
  expect advice(["a >= 1", "3a <= b"]) == ["b ≤ 5 settles 1"]
}

test "advice doesn't suggest a bound that would make a contradiction" {
  // If a were 0, then b and c would be too.
  expect advice(["b <= a", "c <= a", "b + c >= 2", "a <= 9"])
    == ["a ≤ 1 settles 2", "b ≥ 9 settles 1", "c ≥ 9 settles 1"]
}

test "advice asks only for a bound that can be logged" {
  // Any upper bound at all would halve its way down to 0.
  expect advice(["2a <= b", "a = b"]) == ["a ≤ 1000000 settles 1", "b ≤ 1000000 settles 1"]
  expect advice(["a >= 2000", "1000a <= b"]) == []
  expect advice(["b <= 1000a", "a <= 2000"]) == ["a ≤ 0 settles 1"]
}

test "advice may ask for a bound down to −1,000,000, and no further" {
  expect advice(["s + 1000a >= 0", "a <= 1000"], signed: ["s"]) == ["s ≤ −999001 settles 1"]
  expect advice(["s + 1000a + 999 >= 0", "a <= 1000"], signed: ["s"]) == ["s ≤ −1000000 settles 1"]
  expect advice(["s + 1000a + 1000 >= 0", "a <= 1000"], signed: ["s"]) == []
}

test "advice may ask for a first bound on a value that has none" {
  expect advice(["x <= y", "x <= w", "y + w + z <= -6"], signed: ["x", "y", "w"]).first()
    == "x ≥ −3 settles 3"
}

test "advice doesn't promise a value that would be in dispute" {
  expect advice(["a <= 3", "b <= a + c", "b >= 3"]).has("c ≤ 0 settles 2")
  expect advice(["a <= 3", "a >= 4", "b <= a + c", "b >= 3"]) == []
  expect advice(["a <= 3", "a >= 4", "b <= a + c", "d <= b", "d >= 3"]) == ["b ≤ 3 settles 1"]
}

test "advice doesn't suggest a bound that a set-aside entry contradicts" {
  // c ≤ 2 would give a ≤ 2, which is against a ≥ 4, and so d = 2 would be in dispute.
  expect advice(["a <= 3", "a <= c", "2 <= d <= c"]) == ["c ≤ 2 settles 1"]
  expect advice(["a <= 3", "a <= c", "2 <= d <= c", "a >= 4"]) == []
}

test "the values that advice would settle are in the order in which proved entries mention them" {
  findings = Findings(diary_of(["?c >= 0", "b <= a", "c <= a"]), march(31))
  expect all_improvements(findings)[0].settles.map(it => findings.theory.names[it.0].typed())
    == ["b", "c"]
}

test "advice doesn't rely on a tentative relation" { expect advice(["a <= 1", "?a = b"]) == [] }

type Small = Int where 0 <= it <= 3
data Link { left: Small, right: Small, weight: Small, extra: Small }

fn open_quantities(findings: Findings) -> List<Int> {
  findings.cases().filter(case => case.standing is :open | :tentative).map(case => case.quantity)
}

// The other open values that really logging a bound settles, or none if it's set aside.
fn settled_by_logging(before: Findings, bound: Bound) -> List<(Int, Int)>? {
  var diary: Diary = copy before.diary.value
  number = log_on(edit diary, march(31), before.theory.printed(bound))
  after = Findings(diary, march(31))
  if after.sets_aside(number) { return none }
  others = open_quantities(before).filter(quantity => quantity != bound.quantity)
  after.cases()
    .filter(case => case.standing == :settled and others.has(case.quantity))
    .map(case => (case.quantity, case.proved.lower else panic("it's settled")))
}

// The most other values that are settled by any one small bound that's consistent.
fn best_by_logging(diary: Diary) -> Int {
  before = Findings(diary, march(31))
  var best = 0
  for quantity in open_quantities(before) {
    for code in (if diary.signed.is_empty() { 0 } else { -16 })..24 {
      bound = Bound { quantity, side: Side.all[code.floor_mod(2)], value: code.floor_div(2) }
      best = max(best, settled_by_logging(before, bound)?.size else 0)
    }
  }

  best
}

test "no bound that could be logged does better than the advice" (links: [Link; 4]) {
  set_time_limit(120s)
  relations = links.map(it => "x{it.left} <= {it.weight % 2 + 1} x{it.right} + {it.extra} - 1")
  diary = diary_of(["x0 + x1 + x2 <= 4"] + relations.map(it => it[..]))
  best = all_improvements(Findings(diary, march(31))).first()?.settles.size else 0
  expect best == best_by_logging(diary)
}

test "no bound beats the advice beside tentative, unbounded or disputed values" (
  sketches: Sketches,
) {
  set_time_limit(120s)
  diary = sketched(sketches, has_signs: each(false, true))
  best = all_improvements(Findings(diary, march(31))).first()?.settles.size else 0
  expect best >= best_by_logging(diary)
}

test "logging any improvement settles just what it promised, and a weaker bound settles less" (
  sketches: Sketches,
) {
  set_time_limit(120s)
  findings = Findings(sketched(sketches, has_signs: each(false, true)), march(31))
  for Improvement { bound, settles, .. } in all_improvements(findings) {
    expect settled_by_logging(findings, bound)?.sorted() == settles.sorted()
    weaker = Bound { ..bound, value: bound.value + if bound.side == :lower { -1 } else { 1 } }
    if weaker.value.abs() > largest_number { continue }
    expect settled_by_logging(findings, weaker) is some(fewer) and fewer.size < settles.size
  }
}

fn expect_plain_advice(diary: Diary) {
  findings = Findings(diary, march(31))
  plain = plain_improvements(findings)
  expect all_improvements(findings) == plain
  for wanted in 1..=3 {
    expect improvements(findings, wanted, _ => {}) == plain[..min(wanted, plain.size)]
  }
}

test "the search for advice finds just what a plain one does" (sketches: Sketches) {
  set_time_limit(120s)
  expect_plain_advice(sketched(sketches, has_signs: each(false, true)))
}

test "advice on linked knots and sums is a plain search's, with or without a contradiction" {
  set_time_limit(120s)
  var diary = each(linked_knots(12), long_sums(4, length: 3))
  last = each("n <= 3", "u(12a_5) <= 4", "u(9_1 # 9_2) >= 5", "u(9_2) >= 4", "u(12a_7) = 0")
  _ = log_on(edit diary, march(2), last)
  expect_plain_advice(diary)
}
