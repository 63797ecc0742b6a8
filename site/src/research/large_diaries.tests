// Diaries that are large, or in which one bound moves a great many others.
import ../logic/ranges { Range }
import ./diary { Diary }
import ./findings { Findings }
import ./helpers { diary_of, march, with_signs }

// Has four laws, and then an entry a day. Each knot gets five, of which one is about a sum. One
// entry in 20 stays tentative, and one in 45 is retracted a week later.
pub fn years_of_work(day_count: Int) -> Diary {
  laws: List<Text> = [
    "for all K: g(K) <= u(K)",
    "for all K: s(K) <= 2g(K)",
    "for all K: 2u(K) <= c(K)",
    "for all J, K: u(J # K) <= u(J) + u(K)",
  ]
  results = List.filled_by(day_count, index => {
    (knot, other) = ("k_{index / 5}", "k_{index / 10}")
    texts = [
      "c({knot}) = 12", "s({knot}) = 4", "|u({knot}) - u({other})| <= 1",
      "u({knot} # {other}) >= 4", "u({knot}) <= {2 + index % 2}",
    ]
    "{if index % 20 == 4 { "?" } else { "" }}{texts[index % 5]}"
  })

  var diary = diary_of((laws + results).map(text => text[..]))
  for index in 0..day_count {
    number = laws.size + index + 1
    diary.set_note(number, "A note.")
    if index % 45 == 44 {
      diary.mark(number - 7, :retracted, diary.entries[number - 1].day())
    }
  }

  diary
}

const genus_laws: List<Text> = ["for all K: g_4(K) <= u(K)", "for all K: |sigma(K)|/2 <= g_4(K)"]

// A table of knots, each of which is one crossing change from the one that has half its number.
pub fn linked_knots(count: Int) -> Diary {
  var texts = genus_laws
  for index in 1..=count {
    texts.push("sigma(12a_{index}) = -2")
    if index > 1 { texts.push("|u(12a_{index}) - u(12a_{index / 2})| <= 1") }
  }

  with_signs(diary_of(texts.map(text => text[..]), days_apart: 0), ["σ", "τ"])
}

// Three laws about sums, and the first few sums of this many knots from 9_1 to 9_10.
pub fn long_sums(count: Int, length: Int = 6) -> Diary {
  knots = List.filled_by(10, index => index + 1)
  sums = List
    .filled_by(1024, mask => knots.filter(knot => ((mask >> (knot - 1)) & 1) == 1))
    .filter(sum => sum.size == length)
    .sorted()
  laws: List<Text> = [
    "for all K: |tau(K)| <= g_4(K)",
    "for all J, K: u(J # K) <= u(J) + u(K)",
    "for all J, K: sigma(J # K) = sigma(J) + sigma(K)",
    "for all J, K: tau(J # K) = tau(J) + tau(K)",
  ]
  texts = genus_laws
    + laws
    + knots.map(knot => "u(9_{knot}) <= 3")
    + sums[..count].map(sum => "u({sum.map(knot => "9_{knot}").join(" # ")}) >= 2")
  with_signs(diary_of(texts.map(text => text[..]), days_apart: 0), ["σ", "τ"])
}

test "in the table of linked knots, each signature is settled, and all else is at least 1" {
  set_time_limit(120s)
  findings = Findings(linked_knots(1288), march(31))
  for case in findings.cases() {
    is_signature = findings.theory.names[case.quantity].invariant == "σ"
    expect case.proved
      == if is_signature { Range { lower: -2, upper: -2 } } else { Range { lower: 1 } }
  }
}
