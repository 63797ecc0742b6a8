// Multiplies out what was written, for the page's own arithmetic. None of this is ever shown.
import ../logic/rules { ceiling }
import ./names { Name }
import ./statements {
  Addend, Divisor, Expression, Group, Part, Reality, amount_in, grains_in_one, largest_divisor,
}

// The most that a sum of whole multiples may come to, with each quantity at the ceiling. It's just
// under the largest Int, so that carrying a bound through the sum can't overflow.
const largest_total = 9_000_000_000 * ceiling

type Denominator = Int where 1 <= it <= largest_divisor * largest_divisor

// A fraction of a quantity, or with no name, a plain fraction.
pub data Fraction { numerator: Int, denominator: Denominator, name: Name? }

// A whole multiple of a quantity, or with no name, a whole number.
pub data Multiple { weight: Int, name: Name? = none }

spec fn Fraction.grains_in(self, reality: Reality) -> Int {
  amount_in(reality, @numerator, @name) * (grains_in_one() / @denominator)
}

pub spec fn grains_in(reality: Reality, fractions: [Fraction]) -> Int {
  fractions.sum(it => it.grains_in(reality))
}

pub spec fn sum_in(reality: Reality, multiples: [Multiple]) -> Int {
  multiples.sum(it => amount_in(reality, it.weight, it.name))
}

// A side's terms with its brackets opened. An absolute value's bars are opened in the same way.
pub fn opened(side: Expression) -> List<Fraction> {
  claim every reality: Reality {
    match side {
      :sum(_) => side.value_in(reality) == grains_in(reality, result)
      :absolute(group) => side.value_in(reality)
        == if group.weight < 0 {
          min(grains_in(reality, result), -grains_in(reality, result))
        } else {
          max(grains_in(reality, result), -grains_in(reality, result))
        }
    }
  }

  match side {
    :sum(addends) => addends.flat_map(opened_addend)
    :absolute(group) => opened_group(group)
  }
}

fn opened_addend(addend: Addend) -> List<Fraction> {
  claim every reality: Reality { grains_in(reality, result) == addend.value_in(reality) }

  match addend {
    :part(part) => [fraction(part, 1, none)]
    :brackets(group) => opened_group(group)
  }
}

fn opened_group(group: Group) -> List<Fraction> {
  claim every reality: Reality {
    grains_in(reality, result) == group.weight * group.inside_in(reality)
  }

  var fractions = List<Fraction>()
  for at, part in group.parts {
    invariant every reality: Reality {
      grains_in(reality, fractions)
        == group.weight * group.parts[..at].sum(it => it.value_in(reality, group.divisor))
    }

    fractions.push(fraction(part, group.weight, group.divisor))
  }

  fractions
}

fn fraction(part: Part, weight: Int, divisor: Divisor?) -> Fraction {
  claim every reality: Reality {
    result.grains_in(reality) == weight * part.value_in(reality, divisor)
  }

  Fraction {
    numerator: weight * part.weight,
    denominator: (part.divisor else 1) * (divisor else 1),
    name: part.name,
  }
}

// The sums that a side is equal to one of. |x| is the greater of x and −x, and −|x| is the lesser.
pub fn branches(side: Expression) -> List<List<Fraction>> {
  sum = opened(side)
  if side is :absolute(_) { [sum, negated(sum)] } else { [sum] }
}

pub fn negated(fractions: [Fraction]) -> List<Fraction> {
  claim every reality: Reality { grains_in(reality, result) == -grains_in(reality, fractions) }

  fractions.map(it => Fraction { ..it, numerator: -it.numerator })
}

// Multiplies a sum by its common denominator. Returns none if its numbers would get too large.
pub fn cleared(fractions: [Fraction]) -> List<Multiple>? {
  claim if result is some(multiples) {
    every reality: Reality {
      (sum_in(reality, multiples) < 0) == (grains_in(reality, fractions) < 0)
        and (sum_in(reality, multiples) > 0) == (grains_in(reality, fractions) > 0)
    }
  }

  scale = try common_denominator(fractions)

  // With no fractions, the reader's limits leave room to spare, and the test is slow in a browser.
  if scale > 1 and not fits(fractions, scale) { return none }
  var multiples = List<Multiple>()
  for at, it in fractions {
    invariant every reality: Reality {
      sum_in(reality, multiples) * grains_in_one() == grains_in(reality, fractions[..at]) * scale
    }

    weight = it.numerator * (scale / it.denominator)
    prove every reality: Reality {
      amount_in(reality, weight, it.name) * grains_in_one() == it.grains_in(reality) * scale
    } by {
      shares_agree(
        amount_in(reality, it.numerator, it.name),
        it.denominator,
        scale,
        grains_in_one(),
      )
    }

    multiples.push(Multiple { weight, name: it.name })
  }

  multiples
}

// A fraction is the same share of any two wholes that its denominator goes into.
proof fn shares_agree(top: Int, bottom: Int, first: Int, second: Int) {
  require bottom > 0 and first % bottom == 0 and second % bottom == 0
  claim top * (first / bottom) * second == top * (second / bottom) * first
}

// The least one. Returns none if it's too large for an Int.
fn common_denominator(fractions: [Fraction]) -> Int? {
  claim if result is some(common) {
    common > 0 and every fraction in fractions { common % fraction.denominator == 0 }
  }

  var common = 1
  for fraction in fractions {
    common = try common.checked_mul(fraction.denominator / common.gcd(fraction.denominator))
  }

  common
}

fn fits(fractions: [Fraction], scale: Int) -> Bool {
  var room = largest_total
  for it in fractions {
    size = it.numerator.abs() * (if it.name is none { 1 } else { ceiling })
    room -= size.checked_mul(scale / it.denominator) else return false
    if room < 0 { return false }
  }

  true
}
