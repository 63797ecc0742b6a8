// What a diary entry says, in the shape in which it was written.
import ./names { Knot, Name, printed_number }
import ./sums { cleared, negated, opened }

pub table Comparison | sign: Str {
  at_most            | "≤"
  less               | "<"
  equal              | "="
  greater            | ">"
  at_least           | "≥"
}

pub const largest_divisor = 1000

pub type Divisor = Int where 1 <= it <= largest_divisor

// A multiple of a quantity, or with no name, a plain number. Either may be divided.
pub data Part { weight: Int, name: Name?, divisor: Divisor? }

// A multiple of a sum that's in brackets or bars, which may be divided too.
pub data Group { weight: Int, parts: List<Part>, divisor: Divisor? }

pub type Addend = part(Part) | brackets(Group)

// One side of a comparison.
pub type Expression = sum(List<Addend>) | absolute(Group)

pub data Relation { left: Expression, comparison: Comparison, right: Expression }

// A run such as 2 ≤ u(K) ≤ 3 has a relation for each sign. A statement with variables is a law,
// which holds whatever knots they stand for.
pub data Statement { variables: List<Text>, relations: List<Relation> }

// What a statement means. A `Reality` has the value that each named quantity really has.
pub type Reality = Map<Name, Int>

pub spec fn value_in(reality: Reality, name: Name) -> Int { reality.get(name) else 0 }

// Division is exact. So a side's value is counted in grains, which are so small that 1 can be
// divided by any divisor, and then by another, and still be a whole number of them.
pub spec fn grains_in_one() -> Int {
  opaque

  claim result > 0
  claim every divisor in 1..=largest_divisor * largest_divisor { result % divisor == 0 }

  factorial(largest_divisor * largest_divisor)
}

spec fn factorial(number: Int) -> Int {
  claim result > 0 and every divisor in 1..=number { result % divisor == 0 }

  if number <= 0 { 1 } else { number * factorial(number - 1) }
}

pub spec fn amount_in(reality: Reality, weight: Int, name: Name?) -> Int {
  if name is some(quantity) { weight * value_in(reality, quantity) } else { weight }
}

// `outer` is the divisor of the brackets or bars that the part is in.
pub spec fn Part.value_in(self, reality: Reality, outer: Divisor?) -> Int {
  amount_in(reality, @weight, @name) * (grains_in_one() / ((@divisor else 1) * (outer else 1)))
}

pub spec fn Group.inside_in(self, reality: Reality) -> Int {
  @parts.sum(part => part.value_in(reality, @divisor))
}

pub spec fn Addend.value_in(self, reality: Reality) -> Int {
  match self {
    :part(part) => part.value_in(reality, none)
    :brackets(group) => group.weight * group.inside_in(reality)
  }
}

pub spec fn Expression.value_in(self, reality: Reality) -> Int {
  match self {
    :sum(addends) => addends.sum(addend => addend.value_in(reality))
    :absolute(group) => group.weight * max(group.inside_in(reality), -group.inside_in(reality))
  }
}

pub spec fn Relation.is_true_in(self, reality: Reality) -> Bool {
  (left, right) = (@left.value_in(reality), @right.value_in(reality))
  match @comparison {
    :at_most => left <= right
    :less => left < right
    :equal => left == right
    :greater => left > right
    :at_least => left >= right
  }
}

pub spec fn are_true_in(relations: [Relation], reality: Reality) -> Bool {
  every relation in relations { relation.is_true_in(reality) }
}

// |x| ≥ 1 means that x ≥ 1 or x ≤ −1, and a choice like that can't be carried as a bound. Nor can
// −|x| ≤ −1, which says the same.
pub fn Expression.can_be_at_most(self, large: Expression) -> Bool {
  not (self is :absolute(low) and low.weight < 0)
    and not (large is :absolute(high) and high.weight > 0)
}

pub table Kind | label: Str {
  upper_bound  | "Upper bound"
  lower_bound  | "Lower bound"
  both_bounds  | "Bounds"
  value        | "Value"
  relation     | "Relation"
  law          | "Law"
}

fn Group.names(self) -> List<Name> { @parts.filter_map(part => part.name) }

pub fn Expression.names(self) -> List<Name> {
  match self {
    :sum(addends) => addends.flat_map(addend => addend.names())
    :absolute(group) => group.names()
  }
}

fn Addend.names(self) -> List<Name> {
  match self {
    :part(part) => if part.name is some(name) { [name] } else { [] }
    :brackets(group) => group.names()
  }
}

pub fn Relation.names(self) -> List<Name> { @left.names() + @right.names() }

pub fn Statement.names(self) -> List<Name> { @relations.flat_map(relation => relation.names()) }

// The first knot in a law that has all of its variables, with or without stars.
pub fn Statement.anchor(self) -> Knot? {
  @names()
    .map(name => name.knot)
    .first_where(knot => @variables.all(variable => knot.summands.any(it => it.name == variable)))
}

pub fn Statement.kind(self) -> Kind {
  if not @variables.is_empty() { return :law }
  if Set.of(@names()).size > 1 { return :relation }
  kinds = @relations.map(relation => relation.kind())
  if kinds.all(kind => kind == kinds[0]) { kinds[0] } else { :both_bounds }
}

// What a relation says of the one quantity in it.
fn Relation.kind(self) -> Kind {
  if @left is :absolute(_) or @right is :absolute(_) { return :both_bounds }
  difference =
    cleared(opened(@left) + negated(opened(@right))) else panic("such fractions can't be read")
  is_on_left = difference.sum(it => if it.name is none { 0 } else { it.weight }) > 0
  match @comparison {
    :equal => :value
    :at_most | :less => if is_on_left { :upper_bound } else { :lower_bound }
    :at_least | :greater => if is_on_left { :lower_bound } else { :upper_bound }
  }
}

pub fn Statement.printed(self) -> Text {
  var text = if @variables.is_empty() { "" } else { "for all {@variables.join(", ")}: " }
  text.add(@relations[0].left.printed())
  for relation in @relations {
    text.add(" {relation.comparison.sign} {relation.right.printed()}")
  }

  text
}

fn Expression.printed(self) -> Text {
  match self {
    :sum(addends) => joined(addends.map(addend => addend.printed()))
    :absolute(group) => group.printed("|", "|")
  }
}

fn Addend.printed(self) -> Text {
  match self {
    :part(part) => part.printed()
    :brackets(group) => group.printed("(", ")")
  }
}

fn Group.printed(self, opening: Str, closing: Str) -> Text {
  inside = joined(@parts.map(part => part.printed()))
  divided("{multiplier(@weight)}{opening}{inside}{closing}", @divisor)
}

fn Part.printed(self) -> Text {
  name = @name else return divided(printed_number(@weight), @divisor)
  divided(multiplier(@weight) + name.printed(), @divisor)
}

fn divided(term: Str, divisor: Divisor?) -> Text {
  if divisor is some(number) { "{term}/{number}" } else { term }
}

fn multiplier(weight: Int) -> Text {
  match weight {
    1 => ""
    -1 => "−"
    else => printed_number(weight)
  }
}

// Puts a plus before each later term that has no minus.
fn joined(terms: [Text]) -> Text {
  var text = copy terms[0]
  for term in terms[1..] {
    text.add(if term.strip_prefix("−") is some(rest) { " − {rest}" } else { " + {term}" })
  }

  text
}
