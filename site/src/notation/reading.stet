// Reads a statement as a mathematician would type it.
import unicode
import ./braces { is_balanced }
import ./grammar { Mistake, parse }
import ./names { lower_digits, raise_letters }
import ./spelling { can_be_in_word, greek, with_knots_marked, with_plain_signs }
import ./statements { Relation, Statement }
import ./sums { cleared, opened }

// This keeps a law's instances few.
const most_summands = 6

pub fn read_statement(text: Str) -> Statement fails Mistake {
  check_commands(text)
  check_frac(text)
  if formula_in(text) is some(mistake) { fail mistake }
  if misused_braces(text) is some(mistake) { fail mistake }
  statement = parse(text)
  if misused_variable(statement) is some(mistake) { fail mistake }
  check_statement(statement)
  if why_not_applied(text, statement) is some(mistake) { fail mistake }
  statement
}

// A saved diary may have a result that can't be applied, or has a command such as \left. It has to
// open, so this lets those through.
pub fn read_saved_statement(text: Str) -> Statement fails Mistake {
  statement = parse(text)
  check_statement(statement)
  statement
}

// Why a saved result, which was read as this statement, can't be applied.
pub fn why_not_applied(text: Str, statement: Statement) -> Mistake? {
  formula_in(text)
    else misused_braces(text)
    else stray_bracket(statement)
    else misused_variable(statement)
    else overlong_sum(statement)
    else missing_anchor(statement)
}

// A law that was saved with a star on its variable was never checked for this.
fn missing_anchor(statement: Statement) -> Mistake? {
  if statement.variables.is_empty() or statement.anchor() is not none { return none }
  Mistake { message: "This law needs a quantity such as u({statement.variables.join(" # ")})." }
}

// Brackets once made a sum count as one knot, so a saved result can be over this limit.
fn overlong_sum(statement: Statement) -> Mistake? {
  if statement.names().all(name => name.knot.summands.size <= most_summands) { return none }
  Mistake { message: "A connected sum can have up to {most_summands} knots." }
}

// There's no telling what a stray brace holds. A stray bracket in a sum could pair up with another
// knot's, once they're sorted.
fn stray_bracket(statement: Statement) -> Mistake? {
  for name in statement.names() {
    for summand in name.knot.summands {
      is_risky = name.knot.summands.size > 1 or summand.name.has('{') or summand.name.has('}')
      if is_risky and not is_balanced(summand.name) {
        return Mistake {
          message: "The brackets or braces in “{lower_digits(summand.name)}” don't pair up, so the"
            + " page can't tell which knot is meant.",
        }
      }
    }
  }

  none
}

const formulas = ["max", "min", "floor", "ceil", "abs", "sqrt"]

// Any word before a bracket is read as an invariant, so max(a, b) would be a new unknown.
fn formula_in(text: Str) -> Mistake? {
  plain = without_braces(text).lower_ascii()
  if not formulas.any(formula => plain.contains(formula)) { return none }
  var word = "", is_after_space = false
  for (char, is_in_knot) in with_knots_marked(with_plain_signs(text)) {
    is_bracket = char == '(' or (char is '{' | '[' and not is_in_knot)
    if is_bracket and formulas.has(word.lower_ascii()) {
      return Mistake {
        message: "The page can't work out “{word}”. Say it with sums, multiples and absolute values,"
          + " as in |a - b| <= c/2, or choose another name if you meant an invariant.",
      }
    }

    if char is '{' | '}' | '\\' { continue }
    if is_after_space and not char.is_space() { word.clear() }
    is_after_space = char.is_space()
    if unicode.is_letter(char) or (not word.is_empty() and (can_be_in_word(char) or char == '^')) {
      word.push_char(char)
    } else if not is_after_space {
      word.clear()
    }
  }

  none
}

// Outside a knot's name, braces are dropped, so a sign inside them would split what they held
// together.
pub fn misused_braces(text: Str) -> Mistake? {
  if not text.has('{') { return none }
  var braces = 0
  for (char, is_in_knot) in with_knots_marked(with_plain_signs(text)) {
    match char {
      _ if is_in_knot => {}
      '{' => braces += 1
      '}' if braces > 0 => braces -= 1
      '+' | '-' if braces > 0 => return Mistake {
        message: "The page drops braces, so a plus or a minus inside them would change what you"
          + " wrote. Multiply the sum out, or choose a name that has no sign in it.",
      }
      '/' if braces > 0 => return Mistake {
        message: "The page drops braces, so a slash inside them would change what you wrote."
          + " Use round brackets, or choose a name that has no slash in it.",
      }
      else => {}
    }
  }

  none
}

// A law is applied by putting knots in place of the summands that are its variables, or their
// mirror images. So a variable in any other knot's name, or as a quantity, an invariant or a
// subscript, would be taken for something fixed.
fn misused_variable(statement: Statement) -> Mistake? {
  advice = "Log the result knot by knot, or choose another letter if you meant something fixed."
  for variable in statement.variables {
    for name in statement.names() {
      if name.invariant == greek(variable) {
        role = if name.knot.summands.is_empty() {
          "stand alone as a quantity"
        } else {
          "be the name of an invariant"
        }

        return Mistake {
          message: "“{lower_digits(variable)}” is the law's variable, so it can't {role}. {advice}",
        }
      }

      if has_subscript(raise_letters(name.invariant), variable) {
        return Mistake {
          message: "“{lower_digits(name.invariant)}” has the law's variable {lower_digits(variable)}"
            + " as a subscript, which the page can't fill in. {advice}",
        }
      }

      for summand in name.knot.summands {
        if without_braces(summand.name).contains(variable)
            and not statement.variables.has(summand.name) {
          return Mistake {
            message: "“{lower_digits(summand.typed())}” contains the law's variable"
              + " {lower_digits(variable)}, and the page can't know what such a name means. {advice}",
          }
        }
      }
    }
  }

  none
}

fn without_braces(text: Str) -> Text { text.replace(`{`, "").replace(`}`, "") }

// Whether the variable is all that follows one of a name's underscores, apart from any primes.
fn has_subscript(name: Str, variable: Str) -> Bool {
  (_, some(subscript)) = name.cut('_') else return false
  var unprimed: Str = subscript
  while greek(unprimed) != greek(variable) {
    unprimed = unprimed.strip_suffix("'") else return has_subscript(subscript, variable)
  }

  true
}

const letters = ascii_set_where(byte => byte is 'a'..='z' | 'A'..='Z')

// A command such as \left would be read as \le, and then a quantity called ft.
fn check_commands(text: Str) {
  for piece in text.split('\\').list()[1..] {
    command = piece[..piece.bytes.skip(0, letters)]
    if command.first_bytes(2) is "le" | "ge" and command[2..] is not "" | "q" {
      fail Mistake {
        message: "The page doesn't know “\\{command}”. Write a plain bracket or sign.",
      }
    }
  }
}

// \frac can be part of a knot's name, so it's blamed only in a result that can't be read.
fn check_frac(text: Str) {
  if not text.contains(`\frac`) { return }
  _ = parse(text) catch _ {
    fail Mistake { message: `The page doesn't know “\frac”. Use a slash, as in (c(K) - 1)/2.` }
  }
}

fn check_statement(statement: Statement) {
  for relation in statement.relations { check_relation(relation) }
  check_variables(statement)
}

fn check_relation(relation: Relation) {
  if relation.names().is_empty() {
    fail Mistake { message: "Each comparison needs a quantity, such as u(8_19)." }
  }

  Relation { left, comparison, right } = relation
  can_be_carried = match comparison {
    :at_most | :less => left.can_be_at_most(right)
    :at_least | :greater => right.can_be_at_most(left)
    :equal => left.can_be_at_most(right) and right.can_be_at_most(left)
  }

  if not can_be_carried {
    fail Mistake {
      message: "An absolute value can only be bounded from above, as in |a - b| <= 1.",
    }
  }

  if cleared(opened(left) + opened(right)) is none {
    fail Mistake {
      message: "Over a common denominator, these numbers are too large for the page to work with"
        + " exactly. Use fewer different divisors, or smaller multipliers.",
    }
  }
}

fn check_variables(statement: Statement) {
  variables = statement.variables
  if variables.size > 2 or Set.of(variables).size < variables.size {
    fail Mistake { message: "A law is about one knot or two, as in “for all K, J:”." }
  }
}
