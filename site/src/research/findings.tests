import ../logic/waves { Fault }
import ./diary { Status }
import ./helpers { Sketch, diary_of, march, sketched }

fn summary(diary: Diary) -> List<Text> {
  findings = Findings(diary, march(31))
  findings.cases().map(case => {
    "{findings.theory.names[case.quantity].typed()} {case.proved.lower else -99}..{case.proved.upper else 99} {case.standing.name}"
  })
}

test "a tentative result settles nothing until it's proved" {
  var diary = diary_of(["a <= b", "b <= 2", "?a >= 2"])
  expect summary(diary) == ["a 0..2 tentative", "b 0..2 tentative"]
  diary.mark(3, :proved, march(9))
  expect summary(diary) == ["a 2..2 settled", "b 2..2 settled"]
}

test "a retraction falls back on other support, and a circle of relations isn't support" {
  var diary = diary_of(["a = b", "a <= 2", "b <= 2", "b <= 5"])
  diary.mark(2, :retracted, march(9))
  expect summary(diary) == ["a 0..2 open", "b 0..2 open"]
  diary.mark(3, :retracted, march(9))
  expect summary(diary) == ["a 0..5 open", "b 0..5 open"]
  diary.mark(4, :retracted, march(9))
  expect summary(diary) == ["a 0..99 open", "b 0..99 open"]
}

test "a tentative result gives way to a later proof, and puts nothing in dispute" {
  diary = diary_of(["?a = 3", "a = 2"])
  expect summary(diary) == ["a 2..2 settled"]
  clashes = Findings(diary, march(31)).with_tentative.clashes
  expect clashes.map(clash => (clash.entry, chains.sources(clash.chain))) == [(1, [1, 2])]
}

test "proved results that contradict each other put only their own quantities in dispute" {
  var diary = diary_of(["a = 1", "c = 4", "b = a", "b >= 2"])
  expect summary(diary) == ["a 1..1 disputed", "c 4..4 settled", "b 1..1 disputed"]
  diary.mark(1, :retracted, march(9))
  expect summary(diary) == ["a 2..99 open", "c 4..4 settled", "b 2..99 open"]
}

test "a value that was drawn from a contested bound isn't settled" {
  diary = diary_of(["a = 3", "b = a", "c = b", "d <= a", "d = 1", "a >= 4"])
  expect summary(diary)
    == ["a 3..3 disputed", "b 3..3 disputed", "c 3..3 disputed", "d 1..1 settled"]
}

test "a bound that a set-aside entry contradicts settles nothing, whenever it was proved" {
  // A stronger bound comes after the contradiction, directly or from another quantity.
  expect summary(diary_of(["a <= 3", "b <= a", "a >= 4", "a <= 2", "b >= 2"]))
    == ["a 2..2 disputed", "b 2..2 disputed"]
  expect summary(diary_of(["a <= 3", "a >= 4", "a <= c", "c = 2"]))
    == ["a 0..2 disputed", "c 2..2 disputed"]
  expect summary(diary_of(["a <= 3", "4 <= x <= a", "b <= a", "a <= 2", "b >= 2"]))
    == ["a 2..2 disputed", "x 0..99 disputed", "b 2..2 disputed"]

  // A weaker one came before it. It's only a ≤ 9 that's no part of the quarrel.
  expect summary(diary_of([
    "a <= 9", "10e <= a", "a <= 3", "2d <= a", "d >= 1", "a <= 2", "a >= 4",
  ])) == ["a 2..2 disputed", "e 0..0 settled", "d 1..1 disputed"]
}

test "every counterexample to a proved law is in dispute, and not just the first" {
  law = "for all K: g(K) <= u(K)"
  expect summary(diary_of(["u(A) = 1", "g(A) = 2", "u(B) = 1", "g(B) = 2", "u(C) = 1", law])) == [
    "u(A) 1..1 disputed", "g(A) 2..2 disputed", "u(B) 1..1 disputed", "g(B) 2..2 disputed",
    "u(C) 1..1 settled", "g(C) 0..99 open",
  ]
}

fn faults(texts: [Str]) -> List<Fault> {
  Findings(diary_of(texts), march(31)).with_tentative.clashes.map(clash => clash.fault)
}

test "bounds don't run away if the rest of the same entry would soon stop them" {
  expect faults(["a <= 1000000", "b <= a", "1000a <= 999b <= 5000"]) == []
  expect faults(["b < a", "a < b <= 5"]) == [:crossed]
  expect faults(["c(A) >= 1", "c(B) <= 5", "for all K: u(K) < c(K)", "for all K: c(K) < u(K)"])
    == [:crossed]
}

test "each standing is told apart, and a tentative range lies within the proved one" {
  diary = diary_of(["a = 1", "?a <= 4", "2 <= b <= 5", "?b <= 2", "c <= 5", "?c >= 3", "d < 0"])
  cases = Findings(diary, march(31)).cases()
  expect cases.map(case => case.standing) == [:settled, :tentative, :open, :disputed]
  expect cases.map(case => (case.with_tentative.lower, case.with_tentative.upper))
    == [(1, 1), (2, 2), (3, 5), (0, none)]
}

test "a law can be about a fixed knot, so long as its variable isn't in that name" {
  law = "for all J: u(J # K11n34) <= u(J) + 1"
  expect summary(diary_of([law, "u(5_1) <= 2", "u(5_1 # K11n34) >= 3"]))
    == ["u(5_1 # K11n34) 3..3 settled", "u(5_1) 2..2 settled"]
}

test "a tentative or retracted entry names no knot for what the proved laws settle" {
  laws = ["for all J, K: u(J # K) <= u(J) + u(K)", "for all J, K: u(J # K) >= 2"]
  var diary = diary_of(laws + ["u(3_1) <= 1", "?u(3_1 # 3_1) <= 5"])
  expect summary(diary) == ["u(3_1 # 3_1) 0..99 tentative", "u(3_1) 0..1 tentative"]
  diary.mark(4, :retracted, march(9))
  expect summary(diary) == ["u(3_1) 0..1 open"]
  diary.mark(4, :proved, march(10))
  expect summary(diary) == ["u(3_1 # 3_1) 2..2 settled", "u(3_1) 1..1 settled"]
}

test "an entry that's set aside names no knot, but puts in dispute what it conflicts with" {
  laws = ["for all J, K: u(J # K) <= u(J) + u(K)", "for all K: g(K) <= u(K)"]
  found =
    summary(diary_of(laws + ["u(A) <= 1", "u(B) <= 1", "u(A # B) >= 3", "u(B) <= c", "c = 0"]))
  expect found.has("u(A # B) 0..99 disputed") and found.has("g(A # B) 0..99 open")
  expect found.has("c 0..0 disputed")

  // Here the conflict passes through both laws.
  expect summary(diary_of(laws + ["u(A) <= 1", "u(B) <= 1", "g(A # B) >= 3", "u(B) <= c", "c = 0"]))
    .has("c 0..0 disputed")
}

test "a sum that's only part of a name doesn't make two quantities one" {
  // The distance from 5₁ to 3₁ # 4₁ says nothing of the distance from 4₁ # 5₁ to 3₁.
  expect summary(diary_of(["d(5_1, 3_1 # 4_1) = 2", "d(4_1 # 5_1, 3_1) <= 3"]))
    == ["d(5_1,3_1 # 4_1) 2..2 settled", "d(4_1 # 5_1,3_1) 0..3 open"]

  // Nor is the mirror image of a sum the same as a sum with one mirror image in it.
  expect summary(diary_of([`u(\overline{7_1 # 7_1}) = 6`, `u(7_1 # \overline{7_1}) <= 5`]))
    == [`u(\overline(7_1 # 7_1)) 6..6 settled`, `u(7_1 # \overline{7_1}) 0..5 open`]
}

test "one of a law's variables can contain the other" {
  law = "for all K, K': u(K # K') <= u(K) + u(K')"
  expect summary(diary_of([law, "u(3_1) <= 1", "u(3_1*) = u(3_1)", "u(3_1 # 3_1*) >= 2"]))
    == ["u(3_1 # 3_1*) 2..2 settled", "u(3_1) 1..1 settled", "u(3_1*) 1..1 settled"]
}

test "a law reaches a knot from another entry whose name contains its variable" {
  expect summary(diary_of(["u(K*) <= 2", "for all K: g_4(K) <= u(K)"]))
    == ["u(K*) 0..2 open", "g_4(K*) 0..2 open"]
}

type Pick = Int where 0 <= it < 12
type Day = Int where 1 <= it <= 20

const results = [
  "a <= b", "b < c", "c <= a + 2", "a >= 2", "?b <= 1", "c <= 3",
  "?2a >= c + 1", "|a - d| <= 1", "d = 4", "?c < a", "b + d <= 6", "a >= 1",
]

// A clash has a field that only proofs can read, so reviews are compared part by part.
fn expect_same(left: Review, right: Review) {
  expect left.offered == right.offered and left.known == right.known
  expect left.clashes.map(it => (it.entry, it.quantity, it.fault, it.range, it.chain))
    == right.clashes.map(it => (it.entry, it.quantity, it.fault, it.range, it.chain))
}

test "moving from day to day gives what starting afresh does" (
  marks: List<(Pick, Status, Day)>,
  days: List<Day>,
) {
  var diary = diary_of(results)
  for (pick, status, day) in marks { diary.mark(pick + 1, status, march(day)) }
  var findings = Findings(diary, march(1))
  for day in days {
    findings.move_to(march(day))
    expect_same(findings.with_tentative, Findings(diary, march(day)).with_tentative)
  }
}

test "a change of status leaves the findings of every earlier day as they were" (
  marks: List<(Pick, Status, Day)>,
  day: Day,
) {
  var diary = diary_of(results)
  for (pick, status, today) in marks {
    before = Findings(diary, march(day))
    diary.mark(pick + 1, status, march(today))
    if day >= today { continue }
    after = Findings(diary, march(day))
    expect after.cases() == before.cases()
    expect_same(after.with_tentative, before.with_tentative)
  }
}

test "retracted and tentative entries leave the proved bounds as if never written" (
  marks: List<(Pick, Status)>,
) {
  var diary = diary_of(results)
  for (pick, status) in marks { diary.mark(pick + 1, status, march(1)) }
  kept = diary.entries.filter(entry => entry.latest().status == :proved)
  expect proved_bounds(diary) == proved_bounds(diary_of(kept.map(entry => entry.result[..])))
}

fn proved_bounds(diary: Diary) -> List<Text> {
  findings = Findings(diary, march(31))
  bounds = findings.cases().flat_map(case => case.proved.bounds(case.quantity))
  bounds
    .filter(bound => not ranges.has_end(findings.theory.book.starts, bound))
    .map(bound => findings.theory.printed(bound))
    .sorted()
}

// The proof goes by the whole trail, and this by the chains that a reader is shown.
test "a value is in dispute just when it's in a contradiction, or its chain uses a bound from one" (
  marks: List<(Pick, Status, Day)>,
) {
  var diary = diary_of(results.map(text => text.strip_prefix("?") else text))
  for (pick, status, day) in marks { diary.mark(pick + 1, status, march(day)) }
  findings = Findings(diary, march(31))
  contested = findings.proved.clashes
    .flat_map(clash => clash.chain + findings.proved.known.against(clash))
    .map(step => step.bound)
  for case in findings.cases() {
    shown = ranges.Side.all.flat_map(side => findings.proved.known.why(case.quantity, side))
    expect (case.standing == :disputed)
      == (contested.any(bound => bound.quantity == case.quantity)
        or shown.any(step => contested.has(step.bound)))
  }
}

// The same results, all proved, starting from each in turn, since their order decides who gives
// way.
fn in_each_rotation(drawn: [Sketch], has_signs: Bool) -> List<Findings> {
  proved = drawn.map(it => Sketch { ..it, is_tentative: false })
  List.filled_by(
    proved.size,
    at => Findings(sketched(proved[at..] + proved[..at], has_signs: has_signs), march(31)),
  )
}

// This is the harm that disputes are there to prevent, and it takes nothing from their rule.
test "a value that isn't in dispute rests on no bounds that one proved entry contradicts" (
  drawn: [Sketch; 8],
) {
  set_time_limit(120s)
  for findings in in_each_rotation(drawn, each(false, true)) {
    for case in findings.cases().filter(case => case.standing != :disputed) {
      shown = ranges.Side.all.flat_map(side => findings.proved.known.why(case.quantity, side))
      bounds = shown.map(step => findings.theory.printed(step.bound))
      for entry in findings.diary.entries {
        expect is_contradictory(bounds + [entry.result], findings.diary.signed)
          == is_contradictory([entry.result], findings.diary.signed)
      }
    }
  }
}

fn is_contradictory(texts: [Text], signed: Set<Text>) -> Bool {
  var diary = diary_of(texts.map(text => text[..]))
  for name in signed { diary.set_signed(name, true) }
  not Findings(diary, march(31)).proved.clashes.is_empty()
}
