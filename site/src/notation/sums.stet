// Multiplies out what was written, for the page's own arithmetic. None of this is ever shown.
import ./names { Name }
import ./statements { Addend, Expression, Group, Part, Reality, value_in }

// A multiple of a quantity, or with no name, a plain number.
pub data Multiple { weight: Int, name: Name? = none }

pub spec fn sum_in(reality: Reality, multiples: [Multiple]) -> Int {
  multiples.sum(it => if it.name is some(name) {
    it.weight * value_in(reality, name)
  } else {
    it.weight
  })
}

// A side's terms with its brackets opened. An absolute value's bars are opened in the same way.
pub fn opened(side: Expression) -> List<Multiple> {
  match side {
    :sum(addends) => addends.flat_map(opened_addend)
    :absolute(group) => opened_group(group)
  }
}

fn opened_addend(addend: Addend) -> List<Multiple> {
  match addend {
    :part(part) => [Multiple { weight: part.weight, name: part.name }]
    :brackets(group) => opened_group(group)
  }
}

fn opened_group(group: Group) -> List<Multiple> {
  group.parts.map(part => Multiple { weight: group.weight * part.weight, name: part.name })
}

// The sums that a side is equal to one of. |x| is the greater of x and −x, and −|x| is the lesser.
pub fn branches(side: Expression) -> List<List<Multiple>> {
  sum = opened(side)
  if side is :absolute(_) { [sum, negated(sum)] } else { [sum] }
}

pub fn negated(multiples: [Multiple]) -> List<Multiple> {
  claim every reality: Reality { sum_in(reality, result) == -sum_in(reality, multiples) }

  multiples.map(it => Multiple { ..it, weight: -it.weight })
}
