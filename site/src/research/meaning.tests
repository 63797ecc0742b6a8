// Draws results, types them out, and checks the rules that they become against plain arithmetic.
// Nothing here uses the reader's types or the translation's helpers to say what's right.
import ../logic/rules { Rule }
import ./findings { Findings }
import ./helpers { diary_of, march }
import ./theory { Theory }
import ../notation/names { raise_digits }
import ../notation/reading

// The quantities, as the page names them, and another way to type each.
table Unknown | name: Str        | respelled: Str {
  plain       | "n_1"            | "n₁"
  signature   | "σ(T(3,4))"      | `\sigma( T(3, 4) )`
  sum         | "u(-3_1 # 10_2)" | `u(10_{2}\#- 3_1)`
}

table Sign | typed: Str | respelled: Str | if_less: Bool | if_equal: Bool | if_greater: Bool {
  at_most  | "<="       | `\leq`         | true          | true           | false
  less     | "<"        | "<"            | true          | false          | false
  equal    | "="        | "=="           | false         | true           | false
  greater  | ">"        | ">"            | false         | false          | true
  at_least | "≥"        | `\ge`          | false         | true           | true
}

type Small = Int where 0 <= it <= 3
type Multiple = Int where 1 <= it <= 3
type Number = Int where 0 <= it <= 12
type Amount = number(Number) | multiple(Multiple, Unknown)
type Divisor = Int where 1 <= it <= 4
data Piece { is_subtracted: Bool, amount: Amount, divisor: Divisor? }
type Pieces = List<Piece> where 1 <= it.size <= 3

// What's written before and after brackets or bars.
data Scale { is_subtracted: Bool = false, times: Multiple = 1, divisor: Divisor? = none }

// Bars hold all of the pieces. With no bars, a scale puts brackets around those that aren't loose.
data Sum {
  pieces: Pieces,
  has_bars: Bool,
  scale: Scale? = none,
  is_first_loose: Bool = false,
  is_last_loose: Bool = false,
}

type Comparisons = List<(Sign, Sum)> where 1 <= it.size <= 2
data Result { first: Sum, rest: Comparisons, is_respelled: Bool }

// The pieces before, inside and after the brackets or bars.
fn Sum.split(self) -> (List<Piece>, List<Piece>, List<Piece>) {
  if @has_bars { return ([], @pieces, []) }
  if @scale is none { return (@pieces, [], []) }
  from = if @is_first_loose and @pieces.size > 1 { 1 } else { 0 }
  to = if @is_last_loose and @pieces.size > from + 1 { @pieces.size - 1 } else { @pieces.size }
  (@pieces[..from], @pieces[from..to], @pieces[to..])
}

fn typed_sign(is_subtracted: Bool, is_first: Bool, is_respelled: Bool) -> Str {
  if is_subtracted {
    return if is_respelled { "−" } else { " - " }
  }

  if is_first { "" } else if is_respelled { "+" } else { " + " }
}

fn typed_divisor(divisor: Divisor?, is_respelled: Bool) -> Text {
  number = divisor else return ""
  if is_respelled { " / {number}" } else { "/{number}" }
}

fn typed_pieces(pieces: [Piece], is_first: Bool, is_respelled: Bool) -> Text {
  var text = ""
  for index, piece in pieces {
    text.add(typed_sign(piece.is_subtracted, is_first and index == 0, is_respelled))
    text.add(match piece.amount {
      :number(number) => "{number}"
      :multiple(times, unknown) if is_respelled => "{times} * {unknown.respelled}"
      :multiple(1, unknown) => "{unknown.name}"
      :multiple(times, unknown) => "{times}{unknown.name}"
    })

    text.add(typed_divisor(piece.divisor, is_respelled))
  }

  text
}

fn Sum.typed(self, is_respelled: Bool) -> Text {
  (before, inside, after) = @split()
  var text = typed_pieces(before, true, is_respelled)
  if inside.is_empty() { return text }
  scale = @scale else Scale {}
  text.add(typed_sign(scale.is_subtracted, before.is_empty(), is_respelled))
  if is_respelled or scale.times > 1 { text.add("{scale.times}") }
  if is_respelled { text.add(" * ") }
  held = typed_pieces(inside, true, is_respelled)
  text.add(if @has_bars { "|{held}|" } else { "({held})" })
  text + typed_divisor(scale.divisor, is_respelled) + typed_pieces(after, false, is_respelled)
}

fn Result.typed(self) -> Text {
  var text = @first.typed(@is_respelled)
  for (sign, sum) in @rest {
    text.add(
      " {if @is_respelled { sign.respelled } else { sign.typed }} {sum.typed(@is_respelled)}"
    )
  }

  text
}

// Values are counted in 144ths, which any two divisors go into.
const one = 144

fn total_of(pieces: [Piece], values: [Int]) -> Int {
  var total = 0
  for piece in pieces {
    whole = match piece.amount {
      :number(number) => Int(number)
      :multiple(times, unknown) => times * values[Int(unknown)]
    }

    size = whole * one / (piece.divisor else 1)
    total += if piece.is_subtracted { -size } else { size }
  }

  total
}

fn Sum.value(self, values: [Int]) -> Int {
  (before, inside, after) = @split()
  (scale, held) = (@scale else Scale {}, total_of(inside, values))
  size = scale.times * (if @has_bars { held.abs() } else { held }) / (scale.divisor else 1)
  total_of(before + after, values) + if scale.is_subtracted { -size } else { size }
}

// Whether its absolute value, if it has one, would only be bounded from above by a comparison that
// lets this side be less, or greater, than the other.
fn Sum.has_fair_bars(self, may_be_less: Bool, may_be_greater: Bool) -> Bool {
  not @has_bars or if @scale?.is_subtracted == true { may_be_greater } else { may_be_less }
}

fn Result.comparisons(self) -> List<(Sum, Sign, Sum)> {
  sums = [@first] + @rest.map(next => next.1)
  List.filled_by(@rest.size, index => (sums[index], @rest[index].0, sums[index + 1]))
}

fn Result.is_true(self, values: [Int]) -> Bool {
  @comparisons().all(((left, sign, right)) => {
    gap = left.value(values) - right.value(values)
    if gap < 0 { sign.if_less } else if gap == 0 { sign.if_equal } else { sign.if_greater }
  })
}

// Each comparison needs a quantity, and an absolute value can only be bounded from above.
fn Result.is_allowed(self) -> Bool {
  @comparisons().all(((left, sign, right)) => {
    (left.pieces + right.pieces).any(piece => piece.amount is :multiple(_, _))
      and left.has_fair_bars(sign.if_less, sign.if_greater)
      and right.has_fair_bars(sign.if_greater, sign.if_less)
  })
}

// Most bars would get a result refused, so this keeps those that may stay.
fn Result.with_fair_bars(self) -> Result {
  var result = self
  for index, (left, sign, right) in @comparisons() {
    if not right.has_fair_bars(sign.if_greater, sign.if_less) {
      result.rest[index].1.has_bars = false
    }

    if left.has_fair_bars(sign.if_less, sign.if_greater) { continue }
    if index == 0 {
      result.first.has_bars = false
    } else {
      result.rest[index - 1].1.has_bars = false
    }
  }

  result
}

fn holds(rule: Rule, truth: [Int]) -> Bool {
  ([rule.target] + rule.others).sum(term => term.weight * truth[term.quantity]) <= rule.limit
}

fn every_small_choice() -> List<[Int; 3]> {
  List.filled_by(512, code => [code % 8 - 2, code / 8 % 8 - 2, code / 64 - 2])
}

test "a result is refused only for a reason that the notation gives" (result: Result) {
  if result.is_allowed() {
    expect reading.read_statement(result.typed()) succeeds
  } else {
    expect reading.read_statement(result.typed()) fails _
  }
}

test "a result's rules hold of just those numbers that make it true" (drawn: Result) {
  result = drawn.with_fair_bars()
  if not result.is_allowed() { return }
  theory = Theory(diary_of([result.typed()[..]]))
  unknowns = theory.names.map(name => {
    Unknown.all.first_where(it => it.name == name.typed()) else panic("{name.typed()} wasn't typed")
  })

  expect Set.of(unknowns).size == unknowns.size and theory.book.rules.all(rule => rule.entry == 1)
  for values in every_small_choice() {
    truth = unknowns.map(unknown => values[Int(unknown)])
    expect theory.book.rules.all(rule => holds(rule, truth)) == result.is_true(values)
  }
}

// Says that "n_1 − 2{…} ≤ 3", or the like, with a drawn sum in the braces.
data Braced { pieces: Pieces, is_subtracted: Bool, times: Multiple, is_respelled: Bool }

test "braces never change what a result says, and around one quantity they're allowed" (
  braced: Braced,
) {
  sum = Sum { pieces: braced.pieces, has_bars: false }

  // A digit after the multiple would be typeset as part of it, as 2{3} is 23.
  if sum.pieces.any(piece => piece.amount is not :multiple(1, _)) and braced.times > 1 { return }
  (sign, times) = (if braced.is_subtracted { -1 } else { 1 }, braced.times)
  opening = "n_1 {if sign < 0 { "-" } else { "+" }} {if times > 1 { "{times}" } else { "" }}"
  text = "{opening}\{{sum.typed(braced.is_respelled and times == 1)}} <= 3"
  _ = reading.read_statement(text) catch _ {
    expect sum.pieces.size > 1 or sum.pieces[0].is_subtracted or sum.pieces[0].divisor is not none
    return
  }

  theory = Theory(diary_of([text[..]]))
  for values in every_small_choice() {
    truth =
      theory.names.map(name => values[Unknown.all.find_where(it => it.name == name.typed()) else 0])
    expect theory.book.rules.all(rule => holds(rule, truth))
      == (values[0] * one + sign * times * sum.value(values) <= 3 * one)
  }
}

test "what's printed for a result says the same as what was typed" (drawn: Result) {
  result = drawn.with_fair_bars()
  if not result.is_allowed() { return }
  statement = reading.read_statement(result.typed())
  expect reading.read_statement(statement.printed()) == statement
}

test "a result is printed with just the numbers, brackets and bars that were typed" (
  drawn: Result,
) {
  result = Result { ..drawn.with_fair_bars(), is_respelled: false }
  if not result.is_allowed() { return }

  // The page has always left the minus off a 0.
  typed = result.typed().replace(" ", "").replace("<=", "≤")
  if typed.contains("-0") { return }
  printed = raise_digits(reading.read_statement(typed).printed())
  expect printed.replace(" ", "").replace("−", "-") == typed
}

test "what's called an upper bound rules out no small value, nor a lower bound a large one" (
  drawn: Result,
) {
  var result = drawn.with_fair_bars()
  for edit piece in result.first.pieces { piece.name_plainly() }
  for edit next in result.rest {
    for edit piece in next.1.pieces { piece.name_plainly() }
  }

  if not result.is_allowed() { return }
  kind = reading.read_statement(result.typed()).kind()
  for value in -40..40 {
    (here, above) = (result.is_true([value]), result.is_true([value + 1]))
    if kind == :upper_bound { expect here or not above }
    if kind == :lower_bound { expect above or not here }
  }
}

fn Piece.name_plainly(edit self) {
  if @amount is :multiple(times, _) { @amount = :multiple(times, :plain) }
}

test "once every value is known, a result is set aside just if it's false" (
  drawn: Result,
  values: [Small; 3],
) {
  result = drawn.with_fair_bars()
  if not result.is_allowed() { return }
  texts = Unknown.all.map(it => "{it.name} = {values[Int(it)]}") + [result.typed()]
  findings = Findings(diary_of(texts.map(text => text[..])), march(31))
  expect findings.sets_aside(4) == not result.is_true(values.map(value => Int(value)))
}

test "a sum that's said to be less than itself is a contradiction" (pieces: Pieces) {
  sum = Sum { pieces, has_bars: false }
  result = Result { first: sum, rest: [(:less, sum)], is_respelled: false }
  if not result.is_allowed() { return }
  expect Findings(diary_of([result.typed()[..]]), march(31)).sets_aside(1)
}
