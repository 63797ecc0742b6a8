import ./rules { Term }

// Says that `quantity` is at least the sum of `others`, plus 1.
fn above(entry: Int, quantity: Int, others: [Int]) -> Rule {
  Rule {
    entry,
    target: Term { weight: -1, quantity },
    others: others.map(other => Term { weight: 1, quantity: other }),
    limit: -1,
  }
}

test "a chain has the steps that its bound needs, once each, and no others" {
  starts = List.filled(4, Range { lower: 0 })
  var trail = Trail { ranges: starts }
  for rule in [above(9, 0, []), above(2, 3, []), above(4, 1, [0]), above(4, 2, [0, 1])] {
    expect trail.follow(rule)
  }

  expect not trail.follow(above(5, 1, []))
  chain = trail.chain_to(starts, trail.ranges[2].bounds(2))
  expect chain.map(step => (step.bound.quantity, step.bound.value)) == [(0, 1), (1, 2), (2, 4)]
  expect chains.sources(chain) == [4, 9]
}
