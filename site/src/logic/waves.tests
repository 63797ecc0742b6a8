import ./rules { Inequality, Term }

type Knots = Int where 1 <= it <= 30
type Length = Int where 2 <= it <= 4

// One entry says, of each knot, that each of its quantities is less than the next, round a circle.
test "a runaway is followed to the limit for one knot, and only briefly for the others" (
  knots: Knots,
  length: Length,
) {
  var book = Rulebook()
  for quantity in 0..knots * length {
    next = quantity / length * length + (quantity + 1) % length
    terms: List<Term> = [Term { weight: 1, quantity }, Term { weight: -1, quantity: next }]
    book.add(1, Inequality { terms, limit: -1 })
  }

  var trail = Trail { ranges: List.filled(knots * length, Range { lower: 0 }) }
  var wave = Wave(book.rules_of(1))
  expect wave.run(edit trail, book, Set.of([1]), Map())?.fault == :runaway
  expect trail.steps.size <= length * (1001 + 12 * knots)
}
