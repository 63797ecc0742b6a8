import ./rules { Inequality, Term }

const quantity_count = 3

// Gives one weight for each of the quantities x, y and z.
fn at_most(weights: [Int], limit: Int) -> Inequality {
  var terms = List<Term>()
  for quantity, weight in weights {
    if weight != 0 { terms.push(Term { weight, quantity }) }
  }

  Inequality { terms, limit }
}

// Offers the inequalities in order, as entries 1, 2 and so on.
fn offer(inequalities: [Inequality]) -> (Knowledge, List<Clash>) {
  var book = Rulebook()
  for index, inequality in inequalities { book.add(index + 1, inequality) }
  var knowledge = Knowledge(Frozen.of(book), quantity_count)
  var clashes = List<Clash>()
  for entry in 1..=inequalities.size {
    if knowledge.accept(entry) is some(clash) { clashes.push(clash) }
  }

  (knowledge, clashes)
}

test "a late bound is carried through the relations that came before it" {
  (knowledge, _) = offer([at_most([1, -1, 0], 1), at_most([0, 1, -2], 0), at_most([0, 0, 1], 3)])
  expect knowledge.trail.ranges.map(range => range.upper) == [7, 6, 3]
  expect knowledge.why(0, :upper).map(step => step.rule.entry) == [3, 2, 1]
  expect knowledge.why(0, :lower) == []
}

test "an entry that contradicts the others is refused, and leaves nothing behind" {
  (knowledge, clashes) = offer([
    at_most([1, 0, 0], 2),
    at_most([0, 0, 1], 9),
    at_most([-1, 1, 0], 0),
    at_most([0, -1, 0], -3),
  ])
  expect clashes.map(clash => (clash.entry, clash.fault)) == [(4, :crossed)]
  expect chains.sources(clashes[0].chain) == [1, 3, 4]
  expect knowledge.range(1) == Range { lower: 0, upper: 2 }
}

test "bounds that raise each other for ever are stopped" {
  (knowledge, clashes) = offer([at_most([-1, 1, 0], -1), at_most([1, -1, 0], -1)])
  expect clashes.map(clash => (clash.entry, clash.fault)) == [(2, :runaway)]
  expect chains.sources(clashes[0].chain) == [1, 2]
  expect knowledge.trail.ranges.map(range => range.lower) == [1, 0, 0]
}

test "bounds that multiply each other are stopped before they overflow" {
  (_, clashes) = offer([at_most([-1, 1000, 0], -1), at_most([1000, -1, 0], -1)])
  expect clashes.map(clash => clash.fault) == [:runaway]
}

// Offers one entry, which says that x is at least each of these in turn.
fn fault_on_raising(values: [Int]) -> Fault? {
  var book = Rulebook()
  for value in values { book.add(1, at_most([-1, 0, 0], -value)) }
  var knowledge = Knowledge(Frozen.of(book), quantity_count)
  knowledge.accept(1)?.fault
}

test "an entry may narrow a quantity 1,000 times, or raise it to a billion, and no more" {
  expect fault_on_raising(List.filled_by(1000, index => index + 1)) is none
  expect fault_on_raising(List.filled_by(1001, index => index + 1)) == :runaway
  expect fault_on_raising([1_000_000_000]) is none
  expect fault_on_raising([1_000_000_001]) == :runaway
}

type Small = Int where -3 <= it <= 3
type Limit = Int where -6 <= it <= 8
data Drawn { x: Small, y: Small, z: Small, limit: Limit }

fn Drawn.allows(self, values: [Int]) -> Bool {
  @x * values[0] + @y * values[1] + @z * values[2] <= @limit
}

test "trying every small solution finds none outside the ranges, and none of a clash" (
  drawn: List<Drawn>,
) {
  (knowledge, clashes) = offer(drawn.map(it => at_most([it.x, it.y, it.z], it.limit)))
  blamed = clashes.filter(it => it.fault == :crossed).map(it => chains.sources(it.chain))
  for code in 0..216 {
    values = [code % 6, code / 6 % 6, code / 36]
    expect not blamed.any(sources => sources.all(entry => drawn[entry - 1].allows(values)))
    if not knowledge.accepted.all(entry => drawn[entry - 1].allows(values)) { continue }
    for quantity, range in knowledge.trail.ranges {
      expect range.lower <= values[quantity] <= (range.upper else 99)
    }
  }
}

type Value = Int where 0 <= it <= 5

test "entries that some small numbers all satisfy are all accepted" (
  drawn: List<Drawn>,
  values: [Value; 3],
) {
  satisfied = drawn.filter(it => it.allows(values.map(value => Int(value))))
  (knowledge, clashes) = offer(satisfied.map(it => at_most([it.x, it.y, it.z], it.limit)))
  expect clashes.is_empty() and knowledge.accepted.size == satisfied.size
}
