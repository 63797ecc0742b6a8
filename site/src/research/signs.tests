// Diaries in which some names are signed.
import ../notation/reading { read_statement }
import ./findings { Findings }
import ./helpers { all_improvements, diary_of, march, with_signs }

fn findings_of(signed: [Str], results: [Str]) -> Findings {
  Findings(with_signs(diary_of(results), signed), march(31))
}

fn ranges_of(findings: Findings) -> List<(Text, Int?, Int?)> {
  findings.cases().map(case => {
    (findings.theory.names[case.quantity].typed(), case.proved.lower, case.proved.upper)
  })
}

test "only a signed name may be negative, with a knot or without" {
  results = ["s(A) + n <= 3", "s <= 0", "s_1(A) <= 0"]
  expect ranges_of(findings_of(["s"], results))
    == [("s(A)", none, 3), ("n", 0, none), ("s", none, 0), ("s_1(A)", 0, 0)]
}

test "a result that cancels to something false is a contradiction, whatever is signed" {
  signed = each(["a", "b"][..], ["a"][..], ["b"][..])
  clashes = findings_of(signed, ["a + b < a + b"]).proved.clashes
  expect clashes.map(clash => (clash.fault, clash.sources())) == [(:crossed, [1])]
  expect findings_of(signed, ["a + b <= a + b"]).proved.clashes.is_empty()
}

test "bounds that lower each other for ever run away" {
  findings = findings_of(["a", "b"], ["a <= 5", "a < b", "b < a"])
  expect findings.proved.clashes.map(clash => (clash.entry, clash.fault)) == [(3, :runaway)]
  expect ranges_of(findings) == [("a", none, 5), ("b", none, none)]

  // With no bound there's nothing to run away, so it's the entry that gives one which is set aside.
  clashes = findings_of(["a", "b"], ["a < b", "b < a", "a <= 5"]).proved.clashes
  expect clashes.map(clash => (clash.entry, clash.fault)) == [(3, :runaway)]
}

type Which = Int where 0 <= it <= 3
type Weight = Int where -2 <= it <= 2
type Slack = Int where 0 <= it <= 1

// Says that a sum of multiples is at most what it really is, or one more.
data Truism { first: Which, second: Which, weights: [Weight; 2], slack: Slack }

// This is the harm, and it takes nothing from the page but what it would show.
test "true results give true bounds and advice, however negative the signed values are" (
  values: [i16; 4],
  also_signed: [Bool; 4],
  truisms: [Truism; 8],
) {
  set_time_limit(120s)
  texts = truisms.map(it => {
    terms = [(it.weights[0], it.first), (it.weights[1], it.second)].filter(term => term.0 != 0)
    sum = terms
      .map(term => "{if term.0 < 0 { "-" } else { "+" }} {term.0.abs()}x{term.1}")
      .join(" ")
    "0 + x0 {sum} <= {terms.sum(term => term.0 * values[term.1]) + it.slack} + x0"
  })

  var diary = diary_of(texts.map(text => text[..]))
  for which, value in values {
    diary.set_signed("x{which}", value < 0 or also_signed[which])
  }

  findings = Findings(diary, march(31))
  truth = findings.theory.names.map(name => Int(values[name.invariant[1] - '0']))
  expect findings.proved.clashes.all(clash => clash.fault == :runaway)
  expect findings.cases().all(case => case.proved.has(truth[case.quantity]))
  for advised in all_improvements(findings) {
    (real, asked) = (truth[advised.bound.quantity], advised.bound.value)
    if (if advised.bound.side == :lower { real >= asked } else { real <= asked }) {
      expect advised.settles.all(((quantity, value)) => truth[quantity] == value)
    }
  }
}

test "a result suggests a sign just if it bounds one quantity below 0" {
  for text in [
    "s = -2", "s(A) < 0", "-4 <= s <= n", "|s| <= 1", "2s + 1 + n <= n", "∀K: s(K*) >= -1",
    "|s|/2 <= 1/2", "2(s + 1) <= 1",
  ] {
    expect bounded_below_zero(read_statement(text)).keys() == ["s"]
  }

  for text in [
    "s <= 0", "s > -1", "2s >= -1", "s + n <= -1", "s < s", "-s <= -1", "s(A) = -s(B)", "s >= -1/2",
  ] {
    expect bounded_below_zero(read_statement(text)).is_empty()
  }
}
