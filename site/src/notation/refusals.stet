// The checks that reading.stet lists, in the same order. Each returns the mistake that it finds.
import unicode
import ./brackets { is_balanced }
import ./grammar { Mistake, parse }
import ./names { lower_digits, raise_letters }
import ./spelling { can_be_in_word, greek, with_knots_flagged, with_plain_signs }
import ./statements { Relation, Statement }
import ./sums { cleared, opened }

const letters = ascii_set_where(byte => byte is 'a'..='z' | 'A'..='Z')

// A command such as \left would be read as \le, and then a quantity called ft.
pub fn unknown_command(text: Str) -> Mistake? {
  for piece in text.split('\\').list()[1..] {
    command = piece[..piece.bytes.skip(0, letters)]
    if command.first_bytes(2) is "le" | "ge" and command[2..] is not "" | "q" {
      return Mistake {
        message: "The page doesn't know “\\{command}”. Write a plain bracket or sign.",
      }
    }
  }

  none
}

// \frac can be part of a knot's name, so it's blamed only in a result that can't be read.
pub fn misused_frac(text: Str) -> Mistake? {
  if not text.contains(`\frac`) { return none }
  _ = parse(text) catch _ {
    return Mistake { message: `The page doesn't know “\frac”. Use a slash, as in (c(K) - 1)/2.` }
  }

  none
}

const formulas = ["max", "min", "floor", "ceil", "abs", "sqrt"]

// Any word before a bracket is read as an invariant, so max(a, b) would be a new unknown.
pub fn unknown_formula(text: Str) -> Mistake? {
  plain = without_braces(text).lower_ascii()
  if not formulas.any(formula => plain.contains(formula)) { return none }
  var word = "", is_after_space = false
  for (char, is_in_knot) in with_knots_flagged(with_plain_signs(text)) {
    is_bracket = char == '(' or (char is '{' | '[' and not is_in_knot)
    if is_bracket and formulas.has(word.lower_ascii()) {
      return Mistake {
        message: "The page can't work out “{word}”. Say it with sums, multiples and absolute values,"
          + " as in |a - b| <= c/2, or choose another name if you meant an invariant.",
      }
    }

    if char is '{' | '}' | '\\' { continue }
    if is_after_space and not char.is_space() { word.clear() }
    is_after_space = char.is_space()
    if unicode.is_letter(char) or (not word.is_empty() and (can_be_in_word(char) or char == '^')) {
      word.push_char(char)
    } else if not is_after_space {
      word.clear()
    }
  }

  none
}

fn without_braces(text: Str) -> Text { text.replace(`{`, "").replace(`}`, "") }

// Outside a knot's name, braces are dropped, so a sign inside them would split what they held
// together.
pub fn sign_in_braces(text: Str) -> Mistake? {
  if not text.has('{') { return none }
  var braces = 0
  for (char, is_in_knot) in with_knots_flagged(with_plain_signs(text)) {
    match char {
      _ if is_in_knot => {}
      '{' => braces += 1
      '}' if braces > 0 => braces -= 1
      '+' | '-' if braces > 0 => return Mistake {
        message: "The page drops braces, so a plus or a minus inside them would change what you"
          + " wrote. Multiply the sum out, or choose a name that has no sign in it.",
      }
      '/' if braces > 0 => return Mistake {
        message: "The page drops braces, so a slash inside them would change what you wrote."
          + " Use round brackets, or choose a name that has no slash in it.",
      }
      else => {}
    }
  }

  none
}

// A law is applied by putting knots in place of the summands that are its variables, or their
// mirror images. So a variable in any other knot's name, or as a quantity, an invariant or a
// subscript, would be taken for something fixed.
pub fn misused_variable(statement: Statement) -> Mistake? {
  advice = "Log the result knot by knot, or choose another letter if you meant something fixed."
  for variable in statement.variables {
    for name in statement.names() {
      if name.invariant == greek(variable) {
        role = if name.knot.summands.is_empty() {
          "stand alone as a quantity"
        } else {
          "be the name of an invariant"
        }

        return Mistake {
          message: "“{lower_digits(variable)}” is the law's variable, so it can't {role}. {advice}",
        }
      }

      if has_subscript(raise_letters(name.invariant), variable) {
        return Mistake {
          message: "“{lower_digits(name.invariant)}” has the law's variable {lower_digits(variable)}"
            + " as a subscript, which the page can't fill in. {advice}",
        }
      }

      for summand in name.knot.summands {
        if without_braces(summand.name).contains(variable)
            and not statement.variables.has(summand.name) {
          return Mistake {
            message: "“{lower_digits(summand.typed())}” contains the law's variable"
              + " {lower_digits(variable)}, and the page can't know what such a name means. {advice}",
          }
        }
      }
    }
  }

  none
}

// Whether the variable is all that follows one of a name's underscores, apart from any primes.
fn has_subscript(name: Str, variable: Str) -> Bool {
  (_, some(subscript)) = name.cut('_') else return false
  var unprimed: Str = subscript
  while greek(unprimed) != greek(variable) {
    unprimed = unprimed.strip_suffix("'") else return has_subscript(subscript, variable)
  }

  true
}

// Each comparison has to become inequalities, about a quantity, that can be worked out exactly.
pub fn unusable_comparison(statement: Statement) -> Mistake? {
  for relation in statement.relations {
    if why_unusable(relation) is some(mistake) { return mistake }
  }

  none
}

fn why_unusable(relation: Relation) -> Mistake? {
  if relation.names().is_empty() {
    return Mistake { message: "Each comparison needs a quantity, such as u(8_19)." }
  }

  Relation { left, comparison, right } = relation
  can_be_carried = match comparison {
    :at_most | :less => left.can_be_at_most(right)
    :at_least | :greater => right.can_be_at_most(left)
    :equal => left.can_be_at_most(right) and right.can_be_at_most(left)
  }

  if not can_be_carried {
    return Mistake {
      message: "An absolute value can only be bounded from above, as in |a - b| <= 1.",
    }
  }

  if cleared(opened(left) + opened(right)) is none {
    return Mistake {
      message: "Over a common denominator, these numbers are too large for the page to work with"
        + " exactly. Use fewer different divisors, or smaller multipliers.",
    }
  }

  none
}

pub fn extra_variable(statement: Statement) -> Mistake? {
  variables = statement.variables
  if variables.size <= 2 and Set.of(variables).size == variables.size { return none }
  Mistake { message: "A law is about one knot or two, as in “for all K, J:”." }
}

// There's no telling what a stray brace holds. A stray bracket in a sum could pair up with another
// knot's, once they're sorted.
pub fn stray_bracket(statement: Statement) -> Mistake? {
  for name in statement.names() {
    for summand in name.knot.summands {
      is_risky = name.knot.summands.size > 1 or summand.name.has('{') or summand.name.has('}')
      if is_risky and not is_balanced(summand.name) {
        return Mistake {
          message: "The brackets or braces in “{lower_digits(summand.name)}” don't pair up, so the"
            + " page can't tell which knot is meant.",
        }
      }
    }
  }

  none
}

const most_summands = 6

// Each part of a sum counts as a named knot, so this limit keeps a law's instances few.
pub fn overlong_sum(statement: Statement) -> Mistake? {
  if statement.names().all(name => name.knot.summands.size <= most_summands) { return none }
  Mistake { message: "A connected sum can have up to {most_summands} knots." }
}

// A law is tried on a knot by fitting its anchor to that knot, so it has to have one.
pub fn missing_anchor(statement: Statement) -> Mistake? {
  if statement.variables.is_empty() or statement.anchor() is not none { return none }
  Mistake { message: "This law needs a quantity such as u({statement.variables.join(" # ")})." }
}
