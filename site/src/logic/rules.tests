// 2x ≥ y + 1, where x is quantity 0 and y is quantity 1.
const doubling = Inequality {
  terms: [Term { weight: -2, quantity: 0 }, Term { weight: 1, quantity: 1 }],
  limit: -1,
}

test "a lower bound is rounded up, and names the bound that it came from" {
  step = doubling.rule_for(0, 7).apply([Range {}, Range { lower: 4 }])
  expect step?.bound == Bound { quantity: 0, side: :lower, value: 3 }
  expect step?.premises == [Bound { quantity: 1, side: :lower, value: 4 }]
}

test "an upper bound passes through the same inequality the other way" {
  step = doubling.rule_for(1, 7).apply([Range { upper: 3 }, Range {}])
  expect step?.bound == Bound { quantity: 1, side: :upper, value: 5 }
}

test "an upper bound is rounded down, even below zero" {
  halving = Rule { entry: 1, target: Term { weight: 2, quantity: 0 }, others: [], limit: 7 }
  expect halving.apply([Range {}])?.bound.value == 3
  expect Rule { ..halving, limit: -1 }.apply([Range {}])?.bound.value == -1
}

test "that a quantity is at least 0 is used only if its range says so, and is a premise" {
  step = doubling.rule_for(0, 7).apply([Range {}, Range { lower: 0 }])
  expect step?.bound.value == 1
  expect step?.premises == [Bound { quantity: 1, side: :lower, value: 0 }]
  expect doubling.rule_for(0, 7).apply([Range {}, Range {}]) is none
}

test "a rule adds nothing if a bound is missing, or its conclusion is known" {
  expect doubling.rule_for(1, 7).apply([Range {}, Range {}]) is none
  expect doubling.rule_for(0, 7).apply([Range { lower: 3 }, Range { lower: 4 }]) is none
}

test "a negative lower bound is rounded up" {
  expect doubling.rule_for(0, 7).apply([Range {}, Range { lower: -4 }])?.bound.value == -1
}

test "a lower bound that's past the ceiling on the negative side is left out" {
  floor = Rule { entry: 1, target: Term { weight: -1, quantity: 0 }, others: [], limit: ceiling }
  expect floor.apply([Range {}])?.bound.value == -1_000_000_000
  expect Rule { ..floor, limit: ceiling + 1 }.apply([Range {}]) is none
}

test "an upper bound over the ceiling is left out" {
  expect doubling.rule_for(1, 7).apply([Range { upper: ceiling }, Range {}]) is none
}
