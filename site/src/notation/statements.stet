// What a diary entry says, in the shape in which it was written.
import ./names { Knot, Name }

pub table Comparison | sign: Str {
  at_most            | "≤"
  less               | "<"
  equal              | "="
  greater            | ">"
  at_least           | "≥"
}

// A multiple of a quantity, or with no name, a plain number.
pub data Part { weight: Int, name: Name? = none }

pub data Expression { parts: List<Part>, is_absolute: Bool = false }

pub data Relation { left: Expression, comparison: Comparison, right: Expression }

// A run such as 2 ≤ u(K) ≤ 3 has a relation for each sign. A statement with variables is a law,
// which holds whatever knots they stand for.
pub data Statement { variables: List<Text>, relations: List<Relation> }

// What a statement means. A `Reality` has the value that each named quantity really has.
pub type Reality = Map<Name, Int>

pub spec fn value_in(reality: Reality, name: Name) -> Int { reality.get(name) else 0 }

pub spec fn sum_in(reality: Reality, parts: [Part]) -> Int {
  parts.sum(part => if part.name is some(name) {
    part.weight * value_in(reality, name)
  } else {
    part.weight
  })
}

pub spec fn Expression.value_in(self, reality: Reality) -> Int {
  sum = sum_in(reality, @parts)
  if @is_absolute and sum < 0 { -sum } else { sum }
}

pub spec fn Relation.is_true_in(self, reality: Reality) -> Bool {
  (left, right) = (@left.value_in(reality), @right.value_in(reality))
  match @comparison {
    :at_most => left <= right
    :less => left < right
    :equal => left == right
    :greater => left > right
    :at_least => left >= right
  }
}

pub spec fn are_true_in(relations: [Relation], reality: Reality) -> Bool {
  every relation in relations { relation.is_true_in(reality) }
}

pub table Kind | label: Str {
  upper_bound  | "Upper bound"
  lower_bound  | "Lower bound"
  both_bounds  | "Bounds"
  value        | "Value"
  relation     | "Relation"
  law          | "Law"
}

pub fn Expression.names(self) -> List<Name> { @parts.filter_map(part => part.name) }

pub fn Relation.names(self) -> List<Name> { @left.names() + @right.names() }

pub fn Statement.names(self) -> List<Name> { @relations.flat_map(relation => relation.names()) }

// The first knot in a law that has all of its variables, with or without stars.
pub fn Statement.anchor(self) -> Knot? {
  @names()
    .map(name => name.knot)
    .first_where(knot => @variables.all(variable => knot.summands.any(it => it.name == variable)))
}

pub fn Statement.kind(self) -> Kind {
  if not @variables.is_empty() { return :law }
  if Set.of(@names()).size > 1 { return :relation }
  kinds = @relations.map(relation => relation.kind())
  if kinds.all(kind => kind == kinds[0]) { kinds[0] } else { :both_bounds }
}

// What a relation says of the one quantity in it.
fn Relation.kind(self) -> Kind {
  if @left.is_absolute or @right.is_absolute { return :both_bounds }
  is_on_left = @left.named_weight() > @right.named_weight()
  match @comparison {
    :equal => :value
    :at_most | :less => if is_on_left { :upper_bound } else { :lower_bound }
    :at_least | :greater => if is_on_left { :lower_bound } else { :upper_bound }
  }
}

fn Expression.named_weight(self) -> Int {
  @parts.sum(part => if part.name is none { 0 } else { part.weight })
}

pub fn Statement.printed(self) -> Text {
  var text = if @variables.is_empty() { "" } else { "for all {@variables.join(", ")}: " }
  text.add(@relations[0].left.printed())
  for relation in @relations {
    text.add(" {relation.comparison.sign} {relation.right.printed()}")
  }

  text
}

fn Expression.printed(self) -> Text {
  var text = ""
  for index, part in @parts {
    sign = if part.weight < 0 { "−" } else { "+" }
    if index > 0 { text.add(" {sign} ") } else if part.weight < 0 { text.add(sign) }
    if part.name is none or part.weight.abs() != 1 { text.add("{part.weight.abs()}") }
    if part.name is some(name) { text.add(name.printed()) }
  }

  if @is_absolute { "|{text}|" } else { text }
}
