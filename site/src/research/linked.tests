// Diaries in which one bound moves a great many others.
import ../logic/ranges { Range }
import ./diary { Diary, Mark }
import ./findings { Findings }
import ./helpers { march, with_signs }

const genus_laws: List<Text> = ["for all K: g_4(K) <= u(K)", "for all K: |sigma(K)|/2 <= g_4(K)"]

fn in_one_day(texts: [Text]) -> Diary {
  var diary = with_signs(Diary(), ["σ", "τ"])
  for text in texts {
    _ = diary.log(text, "", Mark { day: march(1), status: :proved }) catch _ { panic("unreadable") }
  }

  diary
}

// A table of knots, each of which is one crossing change from the one that has half its number.
pub fn linked_knots(count: Int) -> Diary {
  var texts = genus_laws
  for index in 1..=count {
    texts.push("sigma(12a_{index}) = -2")
    if index > 1 { texts.push("|u(12a_{index}) - u(12a_{index / 2})| <= 1") }
  }

  in_one_day(texts)
}

// Three laws about sums, and the first few sums of this many knots from 9_1 to 9_10.
pub fn long_sums(count: Int, length: Int = 6) -> Diary {
  knots = List.filled_by(10, index => index + 1)
  sums = List
    .filled_by(1024, mask => knots.filter(knot => ((mask >> (knot - 1)) & 1) == 1))
    .filter(sum => sum.size == length)
    .sorted()
  laws: List<Text> = [
    "for all K: |tau(K)| <= g_4(K)",
    "for all J, K: u(J # K) <= u(J) + u(K)",
    "for all J, K: sigma(J # K) = sigma(J) + sigma(K)",
    "for all J, K: tau(J # K) = tau(J) + tau(K)",
  ]
  in_one_day(
    genus_laws
      + laws
      + knots.map(knot => "u(9_{knot}) <= 3")
      + sums[..count].map(sum => "u({sum.map(knot => "9_{knot}").join(" # ")}) >= 2")
  )
}

test "in the table of linked knots, each signature is settled, and all else is at least 1" {
  set_time_limit(120s)
  findings = Findings(linked_knots(1288), march(31))
  for case in findings.cases() {
    is_signature = findings.theory.names[case.quantity].invariant == "σ"
    expect case.proved
      == if is_signature { Range { lower: -2, upper: -2 } } else { Range { lower: 1 } }
  }
}
