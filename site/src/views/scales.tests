import ../research/helpers { march }

expect levels(0) == [0, 1]
expect levels(4) == [0, 1, 2, 3, 4, 5]
expect levels(10) == [0, 5, 10, 15]
expect levels(112) == [0, 50, 100, 150]
expect levels(0, lowest: -3) == [-3, -2, -1, 0, 1]
expect levels(6, lowest: -7) == [-10, -5, 0, 5, 10]

test "a period of any length has a few labels, all inside it" (length: u16) {
  period = Period { first: march(30), last: march(30).plus_days(length) else march(30) }
  expect 1 <= period.ticks().size <= 5
  expect period.ticks().all(day => period.first <= day <= period.last)
}
