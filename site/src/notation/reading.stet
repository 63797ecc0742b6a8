// Reads a statement as a mathematician would type it.
import unicode
import ./names { Name, lower_digits, raise_digits, raise_letters }
import ./braces { chars_of, is_balanced }
import ./knots { read_knot }
import ./statements {
  Addend, Comparison, Divisor, Expression, Group, Part, Relation, Statement, largest_divisor,
}
import ./sums { cleared, opened }

// These limits, with the one on fractions, keep every sum from overflowing, and a law's instances
// few.
const longest_statement = 300
pub const largest_number = 1_000_000
const largest_weight = 1000
const most_summands = 6

// Other ways to write the signs. A spelling comes before any that it contains.
const sign_spellings: List<(Text, Text)> = [
  ("<=", "≤"), (`\leq`, "≤"), (`\le`, "≤"), (">=", "≥"), (`\geq`, "≥"), (`\ge`, "≥"), ("==", "="),
  ("−", "-"), (`\#`, "#"),
]

const letter_spellings: List<(Text, Text)> = [(`\sigma`, "σ"), (`\tau`, "τ")]

// Other ways to write part of a knot's name, in the order in which they're put right. The last
// keeps a backslash that's left over from being read back as part of a #.
const name_spellings: List<(Text, Text)> = [
  (`{ `, `{`),
  (` }`, `}`),
  (`^{*}`, "^*"),
  (`^{**}`, "^**"),
  (`\#`, `\ #`),
]

const law_openings = [`\forall`, "for all ", "For all "]

// Why some text isn't a statement, in a sentence for whoever typed it.
pub data Mistake { message: Text }

pub fn read_statement(text: Str) -> Statement fails Mistake {
  check_commands(text)
  check_frac(text)
  if formula_in(text) is some(mistake) { fail mistake }
  if misused_braces(text) is some(mistake) { fail mistake }
  statement = parse(text)
  if misused_variable(statement) is some(mistake) { fail mistake }
  check_statement(statement)
  if why_not_applied(text, statement) is some(mistake) { fail mistake }
  statement
}

// A saved diary may have a result that can't be applied, or has a command such as \left. It has to
// open, so this lets those through.
pub fn read_saved_statement(text: Str) -> Statement fails Mistake {
  statement = parse(text)
  check_statement(statement)
  statement
}

// Reads the name of an invariant, or of a quantity with no knot, as a result would have it.
pub fn read_invariant(text: Str) -> Text fails Mistake {
  var reader = Reader { chars: respelled(text) }
  word = reader.word("a name, such as sigma")
  if reader.peek() is not none {
    fail Mistake { message: "Write just one name, such as sigma or n, with no knot." }
  }

  greek(word)
}

// Why a saved result, which was read as this statement, can't be applied.
pub fn why_not_applied(text: Str, statement: Statement) -> Mistake? {
  formula_in(text)
    else misused_braces(text)
    else stray_bracket(statement)
    else misused_variable(statement)
    else overlong_sum(statement)
    else missing_anchor(statement)
}

// A law that was saved with a star on its variable was never checked for this.
fn missing_anchor(statement: Statement) -> Mistake? {
  if statement.variables.is_empty() or statement.anchor() is not none { return none }
  Mistake { message: "This law needs a quantity such as u({statement.variables.join(" # ")})." }
}

// Brackets once made a sum count as one knot, so a saved result can be over this limit.
fn overlong_sum(statement: Statement) -> Mistake? {
  if statement.names().all(name => name.knot.summands.size <= most_summands) { return none }
  Mistake { message: "A connected sum can have up to {most_summands} knots." }
}

// There's no telling what a stray brace holds. A stray bracket in a sum could pair up with another
// knot's, once they're sorted.
fn stray_bracket(statement: Statement) -> Mistake? {
  for name in statement.names() {
    for summand in name.knot.summands {
      is_risky = name.knot.summands.size > 1 or summand.name.has('{') or summand.name.has('}')
      if is_risky and not is_balanced(summand.name) {
        return Mistake {
          message: "The brackets or braces in “{lower_digits(summand.name)}” don't pair up, so the"
            + " page can't tell which knot is meant.",
        }
      }
    }
  }

  none
}

// Each character, and whether it's in a knot's name, which is in the round brackets that follow a
// word.
fn with_knots_marked(plain: Str) -> List<(Char, Bool)> {
  var marked = List<(Char, Bool)>(), depth = 0, is_after_word = false
  for char in plain.chars {
    if char == '(' and (is_after_word or depth > 0) { depth += 1 }
    marked.push((char, depth > 0))
    if char == ')' and depth > 0 { depth -= 1 }
    is_after_word = unicode.is_letter(char)
      or (is_after_word and (can_be_in_word(char) or char.is_space() or char is '{' | '}'))
  }

  marked
}

const formulas = ["max", "min", "floor", "ceil", "abs", "sqrt"]

// Any word before a bracket is read as an invariant, so max(a, b) would be a new unknown.
fn formula_in(text: Str) -> Mistake? {
  plain = without_braces(text).lower_ascii()
  if not formulas.any(formula => plain.contains(formula)) { return none }
  var word = "", is_after_space = false
  for (char, is_in_knot) in with_knots_marked(with_plain_signs(text)) {
    is_bracket = char == '(' or (char is '{' | '[' and not is_in_knot)
    if is_bracket and formulas.has(word.lower_ascii()) {
      return Mistake {
        message: "The page can't work out “{word}”. Say it with sums, multiples and absolute values,"
          + " as in |a - b| <= c/2, or choose another name if you meant an invariant.",
      }
    }

    if char is '{' | '}' | '\\' { continue }
    if is_after_space and not char.is_space() { word.clear() }
    is_after_space = char.is_space()
    if unicode.is_letter(char) or (not word.is_empty() and (can_be_in_word(char) or char == '^')) {
      word.push_char(char)
    } else if not is_after_space {
      word.clear()
    }
  }

  none
}

// Outside a knot's name, braces are dropped, so a sign inside them would split what they held
// together.
pub fn misused_braces(text: Str) -> Mistake? {
  if not text.has('{') { return none }
  var braces = 0
  for (char, is_in_knot) in with_knots_marked(with_plain_signs(text)) {
    match char {
      _ if is_in_knot => {}
      '{' => braces += 1
      '}' if braces > 0 => braces -= 1
      '+' | '-' if braces > 0 => return Mistake {
        message: "The page drops braces, so a plus or a minus inside them would change what you"
          + " wrote. Multiply the sum out, or choose a name that has no sign in it.",
      }
      '/' if braces > 0 => return Mistake {
        message: "The page drops braces, so a slash inside them would change what you wrote."
          + " Use round brackets, or choose a name that has no slash in it.",
      }
      else => {}
    }
  }

  none
}

// A law is applied by putting knots in place of the summands that are its variables, or their
// mirror images. So a variable in any other knot's name, or as a quantity, an invariant or a
// subscript, would be taken for something fixed.
fn misused_variable(statement: Statement) -> Mistake? {
  advice = "Log the result knot by knot, or choose another letter if you meant something fixed."
  for variable in statement.variables {
    for name in statement.names() {
      if name.invariant == greek(variable) {
        role = if name.knot.summands.is_empty() {
          "stand alone as a quantity"
        } else {
          "be the name of an invariant"
        }

        return Mistake {
          message: "“{lower_digits(variable)}” is the law's variable, so it can't {role}. {advice}",
        }
      }

      if has_subscript(raise_letters(name.invariant), variable) {
        return Mistake {
          message: "“{lower_digits(name.invariant)}” has the law's variable {lower_digits(variable)}"
            + " as a subscript, which the page can't fill in. {advice}",
        }
      }

      for summand in name.knot.summands {
        if without_braces(summand.name).contains(variable)
            and not statement.variables.has(summand.name) {
          return Mistake {
            message: "“{lower_digits(summand.typed())}” contains the law's variable"
              + " {lower_digits(variable)}, and the page can't know what such a name means. {advice}",
          }
        }
      }
    }
  }

  none
}

fn without_braces(text: Str) -> Text { text.replace(`{`, "").replace(`}`, "") }

// Whether the variable is all that follows one of a name's underscores, apart from any primes.
fn has_subscript(name: Str, variable: Str) -> Bool {
  (_, some(subscript)) = name.cut('_') else return false
  var unprimed: Str = subscript
  while greek(unprimed) != greek(variable) {
    unprimed = unprimed.strip_suffix("'") else return has_subscript(subscript, variable)
  }

  true
}

const letters = ascii_set_where(byte => byte is 'a'..='z' | 'A'..='Z')

// A command such as \left would be read as \le, and then a quantity called ft.
fn check_commands(text: Str) {
  for piece in text.split('\\').list()[1..] {
    command = piece[..piece.bytes.skip(0, letters)]
    if command.first_bytes(2) is "le" | "ge" and command[2..] is not "" | "q" {
      fail Mistake {
        message: "The page doesn't know “\\{command}”. Write a plain bracket or sign.",
      }
    }
  }
}

// \frac can be part of a knot's name, so it's blamed only in a result that can't be read.
fn check_frac(text: Str) {
  if not text.contains(`\frac`) { return }
  _ = parse(text) catch _ {
    fail Mistake { message: `The page doesn't know “\frac”. Use a slash, as in (c(K) - 1)/2.` }
  }
}

fn parse(text: Str) -> Statement {
  if text.char_count() > longest_statement {
    fail Mistake { message: "A result can have up to {longest_statement} characters." }
  }

  var reader = Reader { chars: respelled(text) }
  variables = reader.variables()
  Statement { variables, relations: reader.relations() }
}

fn respelled(text: Str) -> List<Char> {
  var plain = with_braces_only_in_knots(with_plain_signs(text))
  for (spelling, letter) in letter_spellings { plain = plain.replace(spelling, letter) }

  // A knot's name may have these words in it.
  for opening in law_openings {
    if plain.cut('(').0.contains(opening) and plain.cut_text(opening) is (before, some(after)) {
      plain = "{before}∀{after}"
    }
  }

  chars_of(plain)
}

fn with_braces_only_in_knots(take plain: Text) -> Text {
  if not (plain.has('{') or plain.has('}')) { return plain }
  var kept = ""
  for (char, is_in_knot) in with_knots_marked(plain) {
    if is_in_knot or char is not '{' | '}' { kept.push_char(char) }
  }

  kept
}

fn with_plain_signs(text: Str) -> Text {
  var plain = with_sums_bracketed(raise_digits(text))
  for (spelling, sign) in sign_spellings { plain = plain.replace(spelling, sign) }
  plain
}

// Puts round brackets for the braces or square ones that hold a sum together, as they do in
// \overline{3_1 # 5_1}. Otherwise the sum's knots would be taken for summands of the whole.
fn with_sums_bracketed(text: Str) -> Text {
  var bytes: List<u8> = text.bytes
  var open = List<Opening>()
  for at, byte in text.bytes {
    match byte {
      '(' | '{' | '[' => open.push(Opening { at, sign: byte })
      '#' if not open.is_empty() => open[open.size - 1].holds_sum = true
      ')' => open.truncate(open.find_last_where(it => it.sign == '(') else 0)
      '}' | ']' if open.last()?.sign == (if byte == '}' { '{' } else { '[' }) => {
        if open.pop() is some(opening) and opening.holds_sum {
          (bytes[opening.at], bytes[at]) = ('(', ')')
        }
      }
      else => {}
    }
  }

  bytes.utf8() else panic("only ASCII signs were swapped")
}

data Opening { at: Int, sign: u8, holds_sum: Bool = false }

fn check_statement(statement: Statement) {
  for relation in statement.relations { check_relation(relation) }
  check_variables(statement)
}

fn check_relation(relation: Relation) {
  if relation.names().is_empty() {
    fail Mistake { message: "Each comparison needs a quantity, such as u(8_19)." }
  }

  Relation { left, comparison, right } = relation
  can_be_carried = match comparison {
    :at_most | :less => left.can_be_at_most(right)
    :at_least | :greater => right.can_be_at_most(left)
    :equal => left.can_be_at_most(right) and right.can_be_at_most(left)
  }

  if not can_be_carried {
    fail Mistake {
      message: "An absolute value can only be bounded from above, as in |a - b| <= 1.",
    }
  }

  if cleared(opened(left) + opened(right)) is none {
    fail Mistake {
      message: "Over a common denominator, these numbers are too large for the page to work with"
        + " exactly. Use fewer different divisors, or smaller multipliers.",
    }
  }
}

fn check_variables(statement: Statement) {
  variables = statement.variables
  if variables.size > 2 or Set.of(variables).size < variables.size {
    fail Mistake { message: "A law is about one knot or two, as in “for all K, J:”." }
  }
}

type Reader { chars: List<Char>, at: Int = 0, is_in_bars: Bool = false }

// Skips any spaces, and returns what comes after them.
fn Reader.peek(edit self) -> Char? {
  while @chars.get(@at) is some(char) and char.is_space() { @at += 1 }
  @chars.get(@at)
}

fn Reader.skip(edit self, char: Char) -> Bool {
  if @peek() != char { return false }
  @at += 1
  true
}

fn Reader.take_while(edit self, is_wanted: fn(Char) -> Bool) -> Text {
  var text = ""
  while @chars.get(@at) is some(char) and is_wanted(char) {
    text.push_char(char)
    @at += 1
  }

  text
}

fn Reader.expected(edit self, what: Str) -> Mistake {
  found = @peek() else return Mistake { message: "Go on with {what}." }
  Mistake { message: "Expected {what}, but found “{found}”." }
}

fn Reader.variables(edit self) -> List<Text> {
  if not @skip('∀') { return [] }
  var variables: List<Text> = [@word("a letter for the knot")]
  while @skip(',') { variables.push(@word("a letter for the knot")) }
  if not @skip(':') { fail @expected("a colon") }
  variables
}

fn Reader.relations(edit self) -> List<Relation> {
  var relations = List<Relation>()
  var left = @expression()
  while relations.is_empty() or @peek() is not none {
    comparison = @comparison()
    right = @expression()
    relations.push(Relation { left, comparison, right })
    left = right
  }

  relations
}

fn Reader.comparison(edit self) -> Comparison {
  sign = "{@peek() else ' '}"
  comparison = Comparison.all.first_where(it => it.sign == sign) else fail @expected("<=, >= or =")
  @at += 1
  comparison
}

fn Reader.expression(edit self) -> Expression {
  var addends = List<Addend>()
  while @sign(addends.is_empty()) is some(sign) {
    weight = sign * @multiplier()
    if @skip('|') {
      group = @group(weight, '|')
      if addends.is_empty() and not (@peek() is some('+' | '-') or @is_at_factor()) {
        return :absolute(group)
      }

      fail Mistake {
        message: "An absolute value has to make up a whole side, as in 2|a| <= b - 1.",
      }
    }

    addends.push(if @skip('(') { :brackets(@group(weight, ')')) } else { :part(@part(weight)) })
  }

  :sum(addends)
}

// Returns 1 or −1 for the next term of a sum, or none if there isn't one.
fn Reader.sign(edit self, is_first: Bool) -> Int? {
  if @skip('-') { -1 } else if is_first or @skip('+') { 1 } else { none }
}

// Returns 1 if there's none, and leaves a number that multiplies nothing to be read as a term.
fn Reader.multiplier(edit self) -> Int {
  if not @is_at_number() { return 1 }
  start = @at
  number = @number()
  if not @is_at_factor() {
    @at = start
    return 1
  }

  _ = @skip('*')
  if not (1 <= number <= largest_weight) {
    what = if @peek() is some('(' | '|') { "A sum or an absolute value" } else { "A quantity" }
    fail Mistake { message: "{what} can be multiplied by 1 to {largest_weight.with_commas()}." }
  }

  if @is_at_number() { fail @expected("a quantity, a bracket or a bar") }
  number
}

fn Reader.is_at_number(edit self) -> Bool { (@peek() else ' ').is_digit() }

// Whether what comes next would multiply what came before.
fn Reader.is_at_factor(edit self) -> Bool {
  next = @peek() else return false
  unicode.is_letter(next) or next is '*' | '(' or (next == '|' and not @is_in_bars)
}

// Reads on from an opening bracket or bar.
fn Reader.group(edit self, weight: Int, closing: Char) -> Group {
  @is_in_bars = closing == '|'
  var parts = List<Part>()
  while @sign(parts.is_empty()) is some(sign) {
    inner_weight = sign * @multiplier()
    if @peek() is some('(' | '|') {
      fail Mistake {
        message: "Brackets or bars around a sum can't hold further brackets or bars, apart from a"
          + " knot's.",
      }
    }

    parts.push(@part(inner_weight))
  }

  if not @skip(closing) {
    fail @expected(if @is_in_bars { "a closing |" } else { "a closing bracket" })
  }

  if @is_at_number() or @peek() == '*' or (not @is_in_bars and @is_at_factor()) {
    fail Mistake { message: "Only a whole number can multiply, and it goes first, as in 2(a + 1)." }
  }

  @is_in_bars = false
  Group { weight, parts, divisor: @divisor() }
}

fn Reader.part(edit self, weight: Int) -> Part {
  if @is_at_number() {
    return Part { weight: weight * @number(), name: none, divisor: @divisor() }
  }

  Part { weight, name: @name(), divisor: @divisor() }
}

fn Reader.divisor(edit self) -> Divisor? {
  if not @skip('/') { return none }
  allowed = "a whole number from 1 to {largest_divisor.with_commas()}"
  if unicode.is_letter(@peek() else ' ') {
    fail Mistake { message: "The page can't divide by a quantity, only by {allowed}." }
  }

  if not @is_at_number() { fail @expected("{allowed} to divide by") }
  divisor = Divisor.of(@take_while(char => char.is_digit()).to_int() else 0)
    else fail Mistake { message: "A divisor has to be {allowed}." }
  if @is_at_factor() {
    fail Mistake {
      message: "A divisor goes last, since 1/2a can be read two ways. For half of a, write a/2.",
    }
  }

  if @peek() == '/' {
    fail Mistake {
      message: "A term has just one divisor, since a/2/3 can be read two ways. Write (a/2)/3.",
    }
  }

  divisor
}

fn Reader.number(edit self) -> Int {
  if @take_while(char => char.is_digit()).to_int() is some(number) and number <= largest_number {
    return number
  }

  fail Mistake { message: "Numbers go up to {largest_number.with_commas()}." }
}

fn Reader.word(edit self, what: Str) -> Text {
  if not unicode.is_letter(@peek() else ' ') { fail @expected(what) }
  @take_while(can_be_in_word)
}

fn can_be_in_word(char: Char) -> Bool {
  unicode.is_letter(char) or char.is_digit() or char is '_' | '\''
}

table greek(word: Str) -> Str {
  "sigma" => "σ"
  "tau"   => "τ"
  else    => word
}

fn Reader.name(edit self) -> Name {
  word = @word("a number or a quantity")
  var pieces = List<Text>()
  if @skip('(') {
    while pieces.is_empty() or @skip('#') { pieces.push(@summand()) }
    if not @skip(')') { fail @expected("a closing bracket") }
  }

  Name { invariant: greek(word), knot: read_knot(pieces) }
}

// A knot can be called almost anything, such as 8_19, -7_1, T(3,4) or Conway knot.
fn Reader.summand(edit self) -> Text {
  var depth = 0
  text = @take_while(char => {
    if char is '≤' | '≥' | '<' | '>' | '=' or (depth == 0 and char is ')' | '#') { return false }
    if char == '(' { depth += 1 }
    if char == ')' { depth -= 1 }
    true
  })

  if text.is_blank() { fail @expected("the name of a knot") }

  // A space after a comma is kept for now, since K_1, -2 isn't K_1,-2.
  unicode.words(text).join(" ").replace(" ,", ",").split_text(", ").map(tidied).join(", ")
}

fn tidied(part: Str) -> Text {
  var name: Text = part
  for mark in ["(", ")", "-"] {
    name = name.replace(" {mark}", mark).replace("{mark} ", mark)
  }

  for (spelling, plain) in name_spellings { name = name.replace(spelling, plain) }
  name
}
