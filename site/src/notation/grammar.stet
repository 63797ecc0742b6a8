// The grammar of a result: its comparisons, sums, terms and names.
import unicode
import ./brackets { Kinds, find_outside }
import ./knots { read_knot }
import ./names { Name }
import ./spelling { can_be_in_word, greek, plain_spelling }
import ./statements {
  Addend, Comparison, Divisor, Expression, Group, Part, Relation, Statement, largest_divisor,
}

// These limits, with the one on fractions, keep every sum from overflowing.
const longest_statement = 300
pub const largest_number = 1_000_000
const largest_weight = 1000

// Why some text isn't a statement, in a sentence for whoever typed it.
pub data Mistake { message: Text }

pub fn parse(text: Str) -> Statement {
  if text.char_count() > longest_statement {
    fail Mistake { message: "A result can have up to {longest_statement} characters." }
  }

  var reader = Reader { chars: plain_spelling(text) }
  variables = reader.variables()
  Statement { variables, relations: reader.relations() }
}

// Reads the name of an invariant, or of a quantity with no knot, as a result would have it.
pub fn read_invariant(text: Str) -> Text fails Mistake {
  var reader = Reader { chars: plain_spelling(text) }
  word = reader.word("a name, such as sigma")
  if reader.peek() is not none {
    fail Mistake { message: "Write just one name, such as sigma or n, with no knot." }
  }

  greek(word)
}

type Reader { chars: List<Char>, at: Int = 0, is_in_bars: Bool = false }

// Skips any spaces, and returns what comes after them.
fn Reader.peek(edit self) -> Char? {
  while @chars.get(@at) is some(char) and char.is_space() { @at += 1 }
  @chars.get(@at)
}

fn Reader.skip(edit self, char: Char) -> Bool {
  if @peek() != char { return false }
  @at += 1
  true
}

fn Reader.take_while(edit self, is_wanted: fn(Char) -> Bool) -> Text {
  var text = ""
  while @chars.get(@at) is some(char) and is_wanted(char) {
    text.push_char(char)
    @at += 1
  }

  text
}

fn Reader.expected(edit self, what: Str) -> Mistake {
  found = @peek() else return Mistake { message: "Go on with {what}." }
  Mistake { message: "Expected {what}, but found “{found}”." }
}

fn Reader.variables(edit self) -> List<Text> {
  if not @skip('∀') { return [] }
  var variables: List<Text> = [@word("a letter for the knot")]
  while @skip(',') { variables.push(@word("a letter for the knot")) }
  if not @skip(':') { fail @expected("a colon") }
  variables
}

fn Reader.relations(edit self) -> List<Relation> {
  var relations = List<Relation>()
  var left = @expression()
  while relations.is_empty() or @peek() is not none {
    comparison = @comparison()
    right = @expression()
    relations.push(Relation { left, comparison, right })
    left = right
  }

  relations
}

fn Reader.comparison(edit self) -> Comparison {
  sign = "{@peek() else ' '}"
  comparison = Comparison.all.first_where(it => it.sign == sign) else fail @expected("<=, >= or =")
  @at += 1
  comparison
}

fn Reader.expression(edit self) -> Expression {
  var addends = List<Addend>()
  while @sign(addends.is_empty()) is some(sign) {
    weight = sign * @multiplier()
    if @skip('|') {
      group = @group(weight, '|')
      if addends.is_empty() and not (@peek() is some('+' | '-') or @is_at_factor()) {
        return :absolute(group)
      }

      fail Mistake {
        message: "An absolute value has to make up a whole side, as in 2|a| <= b - 1.",
      }
    }

    addends.push(if @skip('(') { :brackets(@group(weight, ')')) } else { :part(@part(weight)) })
  }

  :sum(addends)
}

// Returns 1 or −1 for the next term of a sum, or none if there isn't one.
fn Reader.sign(edit self, is_first: Bool) -> Int? {
  if @skip('-') { -1 } else if is_first or @skip('+') { 1 } else { none }
}

// Returns 1 if there's none, and leaves a number that multiplies nothing to be read as a term.
fn Reader.multiplier(edit self) -> Int {
  if not @is_at_number() { return 1 }
  start = @at
  number = @number()
  if not @is_at_factor() {
    @at = start
    return 1
  }

  _ = @skip('*')
  if not (1 <= number <= largest_weight) {
    what = if @peek() is some('(' | '|') { "A sum or an absolute value" } else { "A quantity" }
    fail Mistake { message: "{what} can be multiplied by 1 to {largest_weight.with_commas()}." }
  }

  if @is_at_number() { fail @expected("a quantity, a bracket or a bar") }
  number
}

fn Reader.is_at_number(edit self) -> Bool { (@peek() else ' ').is_digit() }

// Whether what comes next would multiply what came before.
fn Reader.is_at_factor(edit self) -> Bool {
  next = @peek() else return false
  unicode.is_letter(next) or next is '*' | '(' or (next == '|' and not @is_in_bars)
}

// Reads on from an opening bracket or bar.
fn Reader.group(edit self, weight: Int, closing: Char) -> Group {
  @is_in_bars = closing == '|'
  var parts = List<Part>()
  while @sign(parts.is_empty()) is some(sign) {
    inner_weight = sign * @multiplier()
    if @peek() is some('(' | '|') {
      fail Mistake {
        message: "Brackets or bars around a sum can't hold further brackets or bars, apart from a"
          + " knot's.",
      }
    }

    parts.push(@part(inner_weight))
  }

  if not @skip(closing) {
    fail @expected(if @is_in_bars { "a closing |" } else { "a closing bracket" })
  }

  if @is_at_number() or @peek() == '*' or (not @is_in_bars and @is_at_factor()) {
    fail Mistake { message: "Only a whole number can multiply, and it goes first, as in 2(a + 1)." }
  }

  @is_in_bars = false
  Group { weight, parts, divisor: @divisor() }
}

fn Reader.part(edit self, weight: Int) -> Part {
  if @is_at_number() {
    return Part { weight: weight * @number(), name: none, divisor: @divisor() }
  }

  Part { weight, name: @name(), divisor: @divisor() }
}

fn Reader.divisor(edit self) -> Divisor? {
  if not @skip('/') { return none }
  allowed = "a whole number from 1 to {largest_divisor.with_commas()}"
  if unicode.is_letter(@peek() else ' ') {
    fail Mistake { message: "The page can't divide by a quantity, only by {allowed}." }
  }

  if not @is_at_number() { fail @expected("{allowed} to divide by") }
  divisor = Divisor.of(@take_while(char => char.is_digit()).to_int() else 0)
    else fail Mistake { message: "A divisor has to be {allowed}." }
  if @is_at_factor() {
    fail Mistake {
      message: "A divisor goes last, since 1/2a can be read two ways. For half of a, write a/2.",
    }
  }

  if @peek() == '/' {
    fail Mistake {
      message: "A term has just one divisor, since a/2/3 can be read two ways. Write (a/2)/3.",
    }
  }

  divisor
}

fn Reader.number(edit self) -> Int {
  if @take_while(char => char.is_digit()).to_int() is some(number) and number <= largest_number {
    return number
  }

  fail Mistake { message: "Numbers go up to {largest_number.with_commas()}." }
}

fn Reader.word(edit self, what: Str) -> Text {
  if not unicode.is_letter(@peek() else ' ') { fail @expected(what) }
  @take_while(can_be_in_word)
}

fn Reader.name(edit self) -> Name {
  word = @word("a number or a quantity")
  var pieces = List<Text>()
  if @skip('(') {
    while pieces.is_empty() or @skip('#') { pieces.push(@knot_piece()) }
    if not @skip(')') { fail @expected("a closing bracket") }
  }

  Name { invariant: greek(word), knot: read_knot(pieces) }
}

// What's written up to the next # of a knot's outermost sum, or else to the end of its brackets. A
// knot can be called almost anything, such as 8_19, -7_1, T(3,4) or Conway knot.
fn Reader.knot_piece(edit self) -> Text {
  rest = @chars[@at..]
  piece =
    rest[..find_outside(rest, Kinds { round: true }, char => char is ')' | '#') else rest.size]

  // A comparison ends it, even if a bracket is still open.
  size = piece.find_where(char => char is '≤' | '≥' | '<' | '>' | '=') else piece.size
  text = Text.from_chars(piece[..size])
  @at += size
  if text.is_blank() { fail @expected("the name of a knot") }
  text
}
