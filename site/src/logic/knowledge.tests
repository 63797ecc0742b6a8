import ./rules { Inequality, Term }

const unsigned = [false, false, false]
const signed = [true, true, true]

// Gives one weight for each of the quantities x, y and z.
fn at_most(weights: [Int], limit: Int) -> Inequality {
  var terms = List<Term>()
  for quantity, weight in weights {
    if weight != 0 { terms.push(Term { weight, quantity }) }
  }

  Inequality { terms, limit }
}

// Offers the inequalities in order, as entries 1, 2 and so on.
fn offer(inequalities: [Inequality], signs: [Bool] = unsigned) -> (Knowledge, List<Clash>) {
  var book = Rulebook()
  book.set_signs(signs)
  for index, inequality in inequalities { book.add(index + 1, inequality) }
  var knowledge = Knowledge(Frozen.of(book))
  var clashes = List<Clash>()
  for entry in 1..=inequalities.size {
    if knowledge.accept(entry) is some(clash) { clashes.push(clash) }
  }

  (knowledge, clashes)
}

test "a late bound is carried through the relations that came before it" {
  (knowledge, _) = offer([at_most([1, -1, 0], 1), at_most([0, 1, -2], 0), at_most([0, 0, 1], 3)])
  expect knowledge.trail.ranges.map(range => range.upper) == [7, 6, 3]
  expect knowledge.why(0, :upper).map(step => step.rule.entry) == [3, 2, 1]
  expect knowledge.why(0, :lower) == []
}

test "an entry that contradicts the others is refused, and leaves nothing behind" {
  (knowledge, clashes) = offer([
    at_most([1, 0, 0], 2),
    at_most([0, 0, 1], 9),
    at_most([-1, 1, 0], 0),
    at_most([0, -1, 0], -3),
  ])
  expect clashes.map(clash => (clash.entry, clash.fault)) == [(4, :crossed)]
  expect chains.sources(clashes[0].chain) == [1, 3, 4]
  expect knowledge.range(1) == Range { lower: 0, upper: 2 }
}

test "bounds that raise each other for ever are stopped" {
  (knowledge, clashes) = offer([at_most([-1, 1, 0], -1), at_most([1, -1, 0], -1)])
  expect clashes.map(clash => (clash.entry, clash.fault)) == [(2, :runaway)]
  expect chains.sources(clashes[0].chain) == [1, 2]
  expect knowledge.trail.ranges.map(range => range.lower) == [1, 0, 0]
}

test "bounds that multiply each other are stopped before they overflow" {
  (_, clashes) = offer([at_most([-1, 1000, 0], -1), at_most([1000, -1, 0], -1)])
  expect clashes.map(clash => clash.fault) == [:runaway]
}

test "bounds run away downwards, one at a time or by multiples" {
  times = each(1, 1000)
  (knowledge, clashes) = offer(
    [at_most([1, 0, 0], -5), at_most([-times, 1, 0], -1), at_most([1, -times, 0], -1)],
    signs: signed,
  )
  expect clashes.map(clash => (clash.entry, clash.fault)) == [(3, :runaway)]
  expect knowledge.trail.ranges == [Range { upper: -5 }, Range { upper: -5 * times - 1 }, Range {}]
}

test "a signed quantity is at least 0 only by a chain, and an unsigned one needs none" {
  results = [at_most([1, 1, 0], 3), at_most([0, -1, 1], 0)]
  (knowledge, _) = offer(results, signs: [true, true, false])
  expect knowledge.trail.ranges == [Range { upper: 3 }, Range { lower: 0 }, Range { lower: 0 }]
  expect knowledge.why(1, :lower).map(step => step.rule.entry) == [2]
  expect knowledge.why(2, :lower) == []
  expect offer(results, signs: signed).0.trail.ranges == [Range {}, Range {}, Range {}]
}

// Offers one entry, which says that x is at least each of these in turn, or that −x is.
fn fault_on_raising(values: [Int], is_negated: Bool) -> Fault? {
  var book = Rulebook()
  book.set_signs([is_negated])
  for value in values {
    book.add(1, at_most([if is_negated { 1 } else { -1 }], -value))
  }

  var knowledge = Knowledge(Frozen.of(book))
  knowledge.accept(1)?.fault
}

test "an entry may narrow a quantity 1,000 times, or take it a billion from 0, and no more" {
  is_negated = each(false, true)
  expect fault_on_raising(List.filled_by(1000, index => index + 1), is_negated) is none
  expect fault_on_raising(List.filled_by(1001, index => index + 1), is_negated) == :runaway
  expect fault_on_raising([1_000_000_000], is_negated) is none
  expect fault_on_raising([1_000_000_001], is_negated) == :runaway
}

type Small = Int where -3 <= it <= 3
type Limit = Int where -6 <= it <= 8
data Drawn { x: Small, y: Small, z: Small, limit: Limit }

fn Drawn.allows(self, values: [Int]) -> Bool {
  @x * values[0] + @y * values[1] + @z * values[2] <= @limit
}

test "trying every small solution finds none outside the ranges, and none of a clash" (
  drawn: List<Drawn>,
  signs: [Bool; 3],
) {
  (knowledge, clashes) = offer(drawn.map(it => at_most([it.x, it.y, it.z], it.limit)), signs: signs)
  blamed = clashes.filter(it => it.fault == :crossed).map(it => chains.sources(it.chain))
  for code in 0..1000 {
    values = [code % 10 - 4, code / 10 % 10 - 4, code / 100 - 4]
    if [0, 1, 2].any(quantity => values[quantity] < 0 and not signs[quantity]) { continue }
    expect not blamed.any(sources => sources.all(entry => drawn[entry - 1].allows(values)))
    if not knowledge.accepted.all(entry => drawn[entry - 1].allows(values)) { continue }
    for quantity, range in knowledge.trail.ranges {
      expect (range.lower else -99) <= values[quantity] <= (range.upper else 99)
    }
  }
}

type Value = Int where -5 <= it <= 5

test "entries that some small numbers all satisfy are all accepted" (
  drawn: List<Drawn>,
  values: [Value; 3],
) {
  satisfied = drawn.filter(it => it.allows(values.map(value => Int(value))))
  signs = values.map(value => value < 0)
  (knowledge, clashes) =
    offer(satisfied.map(it => at_most([it.x, it.y, it.z], it.limit)), signs: signs)
  expect clashes.is_empty() and knowledge.accepted.size == satisfied.size
}
