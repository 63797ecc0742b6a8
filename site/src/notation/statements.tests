import ./reading { read_statement }

test "a statement's kind goes by its meaning, whichever way round it's written" {
  typed = ["n <= 3", "3 > n", "3 <= n", "5 - n <= 3", "1 < n < 4", "n = 2", "n < m", "∀K: u(K) > 0"]
  expect typed.map(text => read_statement(text).kind()) == [
    :upper_bound, :upper_bound, :lower_bound, :lower_bound, :both_bounds, :value, :relation, :law,
  ]
}

test "a statement's kind counts its multipliers and divisors" {
  expect read_statement("n/2 <= n/3 + 1").kind() == :upper_bound
  expect read_statement("3n/4 <= n - 1").kind() == :lower_bound
  expect read_statement("10 - 2(n + 1) >= 3").kind() == :upper_bound
  expect read_statement("2n <= 3(n - 1)").kind() == :lower_bound
}

test "a distance from a number bounds a quantity on both sides" {
  expect read_statement("|n - 3| <= 1").kind() == :both_bounds
}
