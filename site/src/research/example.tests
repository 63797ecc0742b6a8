import ./findings { Findings }
import ./helpers { march }

fn final_ranges(invariant_name: Str) -> Text {
  findings = Findings(example_diary(march(31)), march(31))
  findings.cases()
    .filter(case => findings.theory.names[case.quantity].invariant == invariant_name)
    .map(case => {
      knot = findings.theory.names[case.quantity].knot.typed()
      "{knot} {case.proved.lower else -99}..{case.proved.upper else 99}"
    })
    .sorted()
    .join(", ")
}

test "the example ends with the ranges that it had when each mirror and sum was logged by hand" {
  expect final_ranges("g_4")
    == "10_11 1..3, 10_139 4..4, 10_47 2..3, 3_1 # 5_1* 1..3, 3_1 # 7_1* 2..2, 3_1 1..1,"
      + " 5_1 # 7_1* 1..1, 5_1 2..2, 5_1* 2..2, 7_1 # 7_1* 0..0, 7_1 3..3, 7_1* 3..3, 7_4 1..2,"
      + " 8_19 3..3, 9_10 2..3"
  expect final_ranges("u")
    == "10_11 1..3, 10_139 4..4, 10_47 2..3, 3_1 # 5_1* 2..3, 3_1 # 7_1* 2..4, 3_1 1..1,"
      + " 5_1 # 7_1* 2..5, 5_1 2..2, 5_1* 2..2, 7_1 # 7_1* 1..5, 7_1 3..3, 7_1* 3..3, 7_4 2..2,"
      + " 8_19 3..3, 9_10 3..3"
}

test "the example's laws settle the signature of each mirror image and sum" {
  expect final_ranges("σ")
    == "10_11 -2..-2, 10_139 -6..-6, 10_47 -4..-4, 3_1 # 5_1* 2..2, 3_1 # 7_1* 4..4, 3_1 -2..-2,"
      + " 5_1 # 7_1* 2..2, 5_1 -4..-4, 5_1* 4..4, 7_1 # 7_1* 0..0, 7_1 -6..-6, 7_1* 6..6,"
      + " 7_4 -2..-2, 8_19 -6..-6, 9_10 -4..-4"
}
