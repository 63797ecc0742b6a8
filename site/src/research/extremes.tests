// Draws sums with large multipliers and divisors, and tries them on values up to the ceiling.
import ../notation/reading { read_statement }
import ./findings { Findings }
import ./helpers { all_improvements, diary_of, march, with_signs }

table Factor | value: Int {
  one        | 1
  two        | 2
  hundred    | 100
  prime_977  | 977
  prime_983  | 983
  prime_991  | 991
  prime_997  | 997
  thousand   | 1000
}

table Value | typed: Str          | number: Int {
  lowest    | "-1000(1000000)"    | -1_000_000_000
  zero      | "0"                 | 0
  one       | "1"                 | 1
  near_top  | "1000(1000000) - 1" | 999_999_999
  highest   | "1000(1000000)"     | 1_000_000_000
}

data Share { is_subtracted: Bool, times: Factor, divisor: Factor, value: Value }
type Shares = List<Share> where 1 <= it.size <= 5

test "a sum that's taken is judged exactly, and overflows nothing" (shares: Shares, limit: Value) {
  // Each share has a quantity of its own. Their sum is kept as one fraction, top / bottom.
  var sum = "0", values = List<Text>(), top: i128 = 0, bottom: i128 = 1
  for index, Share { is_subtracted, times, divisor, value } in shares {
    sum.add(" {if is_subtracted { "-" } else { "+" }} {times.value}x{index}/{divisor.value}")
    values.push("x{index} = {value.typed}")
    amount = (if is_subtracted { -1 } else { 1 }) * times.value * value.number
    (top, bottom) = (top * divisor.value + bottom * amount, bottom * divisor.value)
  }

  result = "{sum} < {limit.typed}"
  _ = read_statement(result) catch mistake {
    expect mistake.message.contains("too large") and Set.of(shares.map(it => it.divisor)).size > 2
    return
  }

  texts = if each(true, false) { values + [result] } else { [result] + values }
  diary = with_signs(diary_of(texts.map(text => text[..])), ["x0", "x1", "x2", "x3", "x4"])
  findings = Findings(diary, march(31))
  expect findings.proved.clashes.is_empty() == (top < bottom * limit.number)
  expect findings.cases().size == shares.size
  _ = all_improvements(findings)
}
