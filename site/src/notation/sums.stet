// Multiplies out what was written, for the page's own arithmetic. None of this is ever shown.
import ../logic/rules { ceiling }
import ./names { Name }
import ./statements {
  Addend, Divisor, Expression, Group, Part, Reality, amount_in, grains_in_one, largest_divisor,
}

// The most that a sum of whole multiples may come to, with each quantity at the ceiling. It's just
// under the largest Int, so that carrying a bound through the sum can't overflow.
const largest_total = 9_000_000_000 * ceiling

type Denominator = Int where 1 <= it <= largest_divisor * largest_divisor

// A fraction of a quantity, or with no name, a plain fraction.
pub data Fraction { numerator: Int, denominator: Denominator, name: Name? }

// A whole multiple of a quantity, or with no name, a whole number.
pub data Multiple { weight: Int, name: Name? = none }

pub spec fn grains_in(reality: Reality, fractions: [Fraction]) -> Int {
  fractions.sum(
    it => amount_in(reality, it.numerator, it.name) * (grains_in_one() / it.denominator)
  )
}

pub spec fn sum_in(reality: Reality, multiples: [Multiple]) -> Int {
  multiples.sum(it => amount_in(reality, it.weight, it.name))
}

// A side's terms with its brackets opened. An absolute value's bars are opened in the same way.
pub fn opened(side: Expression) -> List<Fraction> {
  match side {
    :sum(addends) => addends.flat_map(opened_addend)
    :absolute(group) => opened_group(group)
  }
}

fn opened_addend(addend: Addend) -> List<Fraction> {
  match addend {
    :part(part) => [fraction(part, 1, none)]
    :brackets(group) => opened_group(group)
  }
}

fn opened_group(group: Group) -> List<Fraction> {
  group.parts.map(part => fraction(part, group.weight, group.divisor))
}

fn fraction(part: Part, weight: Int, divisor: Divisor?) -> Fraction {
  Fraction {
    numerator: weight * part.weight,
    denominator: (part.divisor else 1) * (divisor else 1),
    name: part.name,
  }
}

// The sums that a side is equal to one of. |x| is the greater of x and −x, and −|x| is the lesser.
pub fn branches(side: Expression) -> List<List<Fraction>> {
  sum = opened(side)
  if side is :absolute(_) { [sum, negated(sum)] } else { [sum] }
}

pub fn negated(fractions: [Fraction]) -> List<Fraction> {
  claim every reality: Reality { grains_in(reality, result) == -grains_in(reality, fractions) }

  fractions.map(it => Fraction { ..it, numerator: -it.numerator })
}

// Multiplies a sum by its common denominator. Returns none if its numbers would get too large.
pub fn cleared(fractions: [Fraction]) -> List<Multiple>? {
  claim if result is some(multiples) {
    every reality: Reality {
      (sum_in(reality, multiples) < 0) == (grains_in(reality, fractions) < 0)
        and (sum_in(reality, multiples) > 0) == (grains_in(reality, fractions) > 0)
    }
  }

  scale = try common_denominator(fractions)

  // With no fractions, the reader's limits leave room to spare, and the test is slow in a browser.
  if scale > 1 and not fits(fractions, scale) { return none }
  fractions.map(it => Multiple { weight: it.numerator * (scale / it.denominator), name: it.name })
}

// The least one. Returns none if it's too large for an Int.
fn common_denominator(fractions: [Fraction]) -> Int? {
  claim if result is some(common) {
    common > 0 and every fraction in fractions { common % fraction.denominator == 0 }
  }

  var common = 1
  for fraction in fractions {
    common = try common.checked_mul(fraction.denominator / common.gcd(fraction.denominator))
  }

  common
}

fn fits(fractions: [Fraction], scale: Int) -> Bool {
  var room = largest_total
  for it in fractions {
    size = it.numerator.abs() * (if it.name is none { 1 } else { ceiling })
    room -= size.checked_mul(scale / it.denominator) else return false
    if room < 0 { return false }
  }

  true
}
