// Draws diaries of laws and knots, and compares each day with a diary that has fewer entries.
import json
import time { Date }
import ../logic/knowledge { Knowledge }
import ../logic/namings { Naming }
import ../logic/ranges { Side, has_end }
import ../logic/review { Review }
import ../logic/rules { Step }
import ./diary { Diary, Status, read_diary }
import ./findings { Case, Findings }
import ./helpers { all_improvements, diary_of, log_on, march }

const laws = [
  "for all J, K: u(J # K) <= u(J) + u(K)", "for all J, K: u(J # K) >= 2",
  "for all J, K: u(J) <= u(J # K) <= 3", "for all K: g(K) <= u(K)", "for all K: 1 <= g(K) <= 2",
  "for all K: u(K) <= u(C) + 1", "for all K: u(K # A) > g(K)", "for all K: u(K) < g(K) + n",
]

// X and Y stand for knots, and N for a number.
const results = [
  "u(X) <= N", "u(X) >= N", "g(X) = N", "u(X) = N", "u(X) <= u(Y)", "c(X) <= N", "n <= N",
  "u(X) + g(Y) <= N",
]

const knots = ["C", "B", "A", "B # C", "A # B", "A # A", "A # B # C"]

// These take the place of those above, in a diary where g is signed.
const mirror_laws = [
  "for all J, K: u(J # K*) <= u(J) + u(K)", "for all J, K: g(J # K) = g(J) + g(K)",
  "for all K: g(K*) = -g(K)", "for all K: |g(K)| <= u(K)", "for all K: u(K*) = u(K)",
  "for all K: u(K # K*) <= 1", "for all K: u(K* # A) > g(K)", "for all K: -1 <= g(K*) < n",
]

const mirror_knots = ["A*", "B", "A", "(A # B)*", "A # B*", "A # A*", "A # B # A*"]

type Eighth = Int where 0 <= it < 8
type Which = Int where 0 <= it < 7
type Small = Int where 0 <= it <= 3
type Day = Int where 1 <= it <= 4

// An entry is proved more often than not, and may be marked again on the fifth day.
type First = Int where 0 <= it <= 2

data Line {
  shape: Eighth,
  x: Which,
  y: Which,
  number: Small,
  day: Day,
  first: First,
  then: Status?,
}

data Drawn { laws: [Line; 3], results: [Line; 7], turn: Eighth }

fn Drawn.diary(self, has_mirrors: Bool) -> Diary {
  (shapes, names) = if has_mirrors { (mirror_laws, mirror_knots) } else { (laws, knots) }
  lines = @laws.map(it => (it, Text(shapes[it.shape]))) + @results.map(it => {
    text = results[it.shape].replace("X", names[it.x]).replace("Y", names[it.y])
    (it, text.replace("N", "{it.number}"))
  })

  var diary = Diary()
  diary.set_signed("g", has_mirrors)
  for (line, text) in lines[@turn..] + lines[..@turn] {
    number = log_on(edit diary, march(line.day), if line.first == 2 { "?{text}" } else { text })
    if line.then is some(status) { diary.mark(number, status, march(5)) }
  }

  diary
}

// The findings of a new diary, of just the entries that have one of these statuses on a day.
fn of_only(diary: Diary, statuses: [Status], day: Date) -> Findings {
  var kept = Diary()
  for name in diary.signed { kept.set_signed(name, true) }
  for entry in diary.entries {
    mark = entry.mark_on(day) else continue
    if statuses.has(mark.status) {
      _ = kept.log(entry.result, "", mark) catch _ { panic("unreadable") }
    }
  }

  Findings(kept, day)
}

fn name_of(findings: Findings, quantity: Int) -> Text { findings.theory.names[quantity].typed() }

// The two diaries number their entries differently, so those go by their results.
fn result_of(findings: Findings, number: Int) -> Text {
  findings.diary.entries[number - 1].printed()
}

fn proof_of(findings: Findings, chain: [Step], namings: [Naming]) -> Text {
  steps = chain.map(
    step => "{findings.theory.printed(step.bound)} by {result_of(findings, step.rule.entry)}"
  )
  (steps + namings.map(naming => "naming {result_of(findings, naming.entry)}")).join(", ")
}

fn chains_of(findings: Findings, known: Knowledge, case: Case) -> List<Text> {
  Side.all
    .map(
      side => proof_of(findings, known.why(case.quantity, side), known.namings(case.quantity, side))
    )
    .filter(text => not text.is_empty())
}

fn clashes_of(findings: Findings, review: Review) -> List<Text> {
  review.clashes.map(
    clash => "{result_of(findings, clash.entry)} after {proof_of(findings, clash.chain, clash.namings)}"
  )
}

// The proved bounds with their chains, and the settled values, disputes, contradictions and advice.
fn all_proved(findings: Findings) -> List<Text> {
  var lines = List<Text>()
  for case in findings.cases() {
    lines.append(chains_of(findings, findings.proved.known, case))
    if case.standing is :settled | :disputed {
      lines.push("{name_of(findings, case.quantity)} {case.standing.name}")
    }
  }

  advice = all_improvements(findings).map(it => {
    settled = it.settles.map(((quantity, value)) => "{name_of(findings, quantity)} = {value}")
    "try {findings.theory.printed(it.bound)} for {settled.join(", ")}"
  })

  // Tentative entries list values too, and so have a say in the order of the table.
  lines.sorted() + clashes_of(findings, findings.proved) + advice
}

fn all_with_tentative(findings: Findings) -> List<Text> {
  var lines = List<Text>()
  for case in findings.cases() {
    lines.push("{name_of(findings, case.quantity)} {case.standing.name}")
    lines.append(chains_of(findings, findings.with_tentative.known, case))
  }

  lines + clashes_of(findings, findings.with_tentative)
}

test "what's proved on a day is what a diary of just that day's proved entries gives" (
  drawn: Drawn,
) {
  set_time_limit(120s)
  diary = drawn.diary(each(false, true))
  var findings = Findings(diary, march(31))
  for day in diary.days() {
    findings.move_to(day)
    expect all_proved(findings) == all_proved(of_only(diary, [:proved], day))
  }
}

test "a retracted or later entry changes nothing that's shown for a day" (drawn: Drawn) {
  set_time_limit(120s)
  diary = drawn.diary(each(false, true))
  var findings = Findings(diary, march(31))
  for day in diary.days() {
    findings.move_to(day)
    shown = all_with_tentative(findings)
    expect shown == all_with_tentative(of_only(diary, Status.all, day))

    // A retraction leaves the values that remain in the order that they had.
    expect shown.sorted() == all_with_tentative(of_only(diary, [:proved, :tentative], day)).sorted()
  }
}

// The findings if these entries are proved, and there are no others.
fn of_just(diary: Diary, numbers: [Int]) -> Findings {
  var kept = diary_of(numbers.map(number => diary.entries[number - 1].result[..]))
  for name in diary.signed { kept.set_signed(name, true) }
  Findings(kept, march(31))
}

test "the entries that a chain cites give its bound by themselves, or make their contradiction" (
  drawn: Drawn,
) {
  set_time_limit(120s)
  diary = drawn.diary(each(false, true))
  findings = Findings(diary, march(31))
  for clash in findings.with_tentative.clashes.filter(it => it.fault == :crossed) {
    expect not of_just(diary, clash.sources()).proved.clashes.is_empty()
  }

  known = findings.with_tentative.known
  for case in findings.cases() {
    for side in Side.all {
      bound = case.with_tentative.bound(case.quantity, side) else continue
      if has_end(known.book.starts, bound) { continue }
      alone = of_just(diary, known.sources(case.quantity, side))
      quantity = alone.theory.names.find(findings.theory.names[case.quantity])
      expect quantity is some(it) and alone.proved.known.range(it).meets(side, bound.value)
    }
  }
}

// Everything that's found on each day, with its chains.
fn all_days(diary: Diary) -> List<Text> {
  diary.days().flat_map(day => {
    findings = Findings(diary, day)
    all_proved(findings) + all_with_tentative(findings)
  })
}

test "making a name signed and then unsigned gives back what was shown, on every day" (
  drawn: Drawn,
) {
  set_time_limit(120s)
  diary = drawn.diary(true)
  (name, is_signed) = each(("u", false), ("g", true))
  restored = diary.with_signed(name, not is_signed).with_signed(name, is_signed)
  expect all_days(restored) == all_days(diary)
}

const respellings = [
  ("A # B*", "(B # A^*)*"), ("A # A*", "((A # A*))*"), ("A # B # A*", "(A^* # (B)) # A**"),
  ("(B)", "(B* *)"), ("(K*)", "((K***))"), ("J # K*", "(J* # K)^*"), ("(K)", "((K*)*)"),
]

test "respelling knots changes no finding" (drawn: Drawn, is_respelled: [Bool; 10]) {
  set_time_limit(120s)
  diary = drawn.diary(true)
  var saved = List<Text>()
  for index, entry in diary.entries {
    var text = json.encode(entry)
    for (plain, other) in respellings {
      if is_respelled[index] { text = text.replace(plain, other) }
    }

    saved.push(text)
  }

  respelled = read_diary(`{"signed":["g"],"entries":[` + saved.join(",") + "]}")
  expect respelled is some(it) and all_days(it) == all_days(diary)
}
