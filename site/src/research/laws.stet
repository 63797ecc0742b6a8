// A law, such as "for all K: g_4(K) <= u(K)", is applied to each knot that the diary names.
import ../notation/names { Knot, Name, Summand }
import ../notation/statements { Addend, Expression, Group, Part, Relation, Statement }

// The knot that each of a law's variables stands for.
pub type Choice = Map<Text, Knot>

// Every way to write a knot as the connected sum of two others.
fn splits(knot: Knot) -> List<(Knot, Knot)> {
  var found = Set<(Knot, Knot)>()
  for mask in 1..(1 << knot.summands.size) - 1 {
    var left = List<Summand>(), right = List<Summand>()
    for index, summand in knot.summands {
      if ((mask >> index) & 1) == 1 { left.push(summand) } else { right.push(summand) }
    }

    found.add((Knot(left), Knot(right)))
  }

  found.keys()
}

// To name a connected sum is to name its summands, and the smaller sums of them.
pub fn knots_within(knot: Knot) -> List<Knot> {
  if knot.summands.is_empty() { [] } else { [knot] + splits(knot).map(split => split.0) }
}

// A law about two knots is about their sum, so it's tried on the pairs whose sum is this knot. The
// anchor has to come out as a named knot, so a variable that's only starred there stands for a
// mirror image, which needn't be named itself.
pub fn choices(variables: [Text], anchor: Knot, knot: Knot) -> List<Choice> {
  ways: List<List<(Text, Knot)>> = match variables {
    [first, second] => splits(knot).map(split => [(first, split.0), (second, split.1)])
    else => [variables.map(variable => (variable, knot))]
  }

  ways.map(way => Map.of(way, ((name, part)) => {
    (name, if anchor.summands.has(Summand { name }) { part } else { part.mirrored() })
  }))
}

// Whether these have the same signs, numbers and invariants, in the same places.
pub spec fn differ_only_in_knots(left: [Relation], right: [Relation]) -> Bool {
  left.size == right.size and every i, relation in left {
    relation.comparison == right[i].comparison
      and are_alike(relation.left, right[i].left)
      and are_alike(relation.right, right[i].right)
  }
}

spec fn are_alike(left: Expression, right: Expression) -> Bool {
  match (left, right) {
    (:sum(addends), :sum(others)) => addends.size == others.size
      and every i, addend in addends { are_like_addends(addend, others[i]) }
    (:absolute(group), :absolute(other)) => are_like_groups(group, other)
    else => false
  }
}

spec fn are_like_addends(left: Addend, right: Addend) -> Bool {
  match (left, right) {
    (:part(part), :part(other)) => are_like_parts(part, other)
    (:brackets(group), :brackets(other)) => are_like_groups(group, other)
    else => false
  }
}

spec fn are_like_groups(left: Group, right: Group) -> Bool {
  left.weight == right.weight
    and left.divisor == right.divisor
    and left.parts.size == right.parts.size
    and every i, part in left.parts { are_like_parts(part, right.parts[i]) }
}

spec fn are_like_parts(left: Part, right: Part) -> Bool {
  left.weight == right.weight
    and left.divisor == right.divisor
    and left.name?.invariant == right.name?.invariant
}

// A law's relations, with the chosen knots in place of its variables.
pub fn filled_in(statement: Statement, choice: Choice) -> List<Relation> {
  claim differ_only_in_knots(result, statement.relations)

  statement.relations.map(relation => Relation {
    left: filled_side(relation.left, choice),
    comparison: relation.comparison,
    right: filled_side(relation.right, choice),
  })
}

fn filled_side(side: Expression, choice: Choice) -> Expression {
  match side {
    :sum(addends) => :sum(addends.map(addend => match addend {
      :part(part) => Addend.part(filled_part(part, choice))
      :brackets(group) => Addend.brackets(filled_group(group, choice))
    }))
    :absolute(group) => :absolute(filled_group(group, choice))
  }
}

fn filled_group(group: Group, choice: Choice) -> Group {
  Group { ..group, parts: group.parts.map(part => filled_part(part, choice)) }
}

fn filled_part(part: Part, choice: Choice) -> Part {
  Part { ..part, name: part.name.map(name => substitute(name, choice)) }
}

fn substitute(name: Name, choice: Choice) -> Name {
  summands = name.knot.summands.flat_map(summand => match choice.get(summand.name) {
    some(knot) => if summand.is_mirrored { knot.mirrored().summands } else { knot.summands }
    none => [summand]
  })

  Name { invariant: name.invariant, knot: Knot(summands) }
}
