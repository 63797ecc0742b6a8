// Braces in a knot's name say how far a subscript or an argument goes. So they're kept, unless the
// name reads the same without them, as 10_{11} does.
import unicode
import ./brackets { inside_braces }
import ./commas { can_take_list, is_letter_or_digit, list_size, with_tight_commas }

// The name with no needless braces, and no space after a comma. It reads back as the same name.
pub fn standard_spelling(name: Str) -> Text {
  if not (name.has('{') or name.has(',')) { return name }
  chars = name.char_list()
  spelled(tokens_of(chars, false), false)
}

// The characters that aren't held by braces, a subscript or a superscript.
pub fn loose_chars(name: Str, is_in_braces: Bool) -> List<Char> {
  chars = name.char_list()
  tokens_of(chars, is_in_braces).filter_map(it => if it is :loose(char) { char } else { none })
}

type Token = loose(Char) | braced([Char]) | script(Script)

// A subscript or a superscript, with or without braces. `rest` is all of the name that follows it.
data Script { opener: Char, held: [Char], rest: [Char] }

fn tokens_of(chars: [Char], is_in_braces: Bool) -> List<Token> {
  var tokens = List<Token>(), rest = chars
  while rest.first() is some(char) {
    if inside_braces(rest) is some(inside) {
      tokens.push(:braced(inside))
      rest = rest[inside.size + 2..]
    } else if script_at(rest, tokens, is_in_braces) is some(script) {
      tokens.push(:script(script))
      rest = script.rest
    } else {
      tokens.push(:loose(char))
      rest = rest[1..]
    }
  }

  tokens
}

// The script that these characters begin with, if there is one.
fn script_at(chars: [Char], before: [Token], is_in_braces: Bool) -> Script? {
  from chars

  (opener, after) = (chars[0], chars[1..])
  if opener is not '_' | '^' { return none }
  if inside_braces(after) is some(held) {
    return Script { opener, held, rest: after[held.size + 2..] }
  }

  size = reach(opener, after, () => not is_in_braces and can_take_list(last_word(before)))
  if size == 0 { none } else { Script { opener, held: after[..size], rest: after[size..] } }
}

// Needless braces don't end a word, since T^{a}_2,3 has to be read as T^a_2,3 is.
fn last_word(tokens: [Token]) -> Text {
  gap = tokens.find_last_where(it => it is :loose(char) and not is_letter_or_digit(char))
  spelled(tokens[(gap else -1) + 1..], false)
}

// How many of these a script holds if it has no braces. That's a number or a word, which may have a
// sign. A subscript goes on into its own, as in W_3_1, and may be a list, as in T_2,3.
fn reach(opener: Char, chars: [Char], allows_list: fn() -> Bool) -> Int {
  if opener == '_' and list_size(chars) is some(size) and allows_list() { return size }
  var at = Int(chars.first() is some('+' | '-')), is_after_digit = false
  while chars.get(at) is some(char) {
    is_command = char == '\\' and unicode.is_letter(chars.get(at + 1) else ' ')
    is_word = (unicode.is_letter(char) or is_command) and not is_after_digit
    if not (is_word or char.is_digit() or (char == '_' and opener == '_')) { break }
    is_after_digit = char.is_digit()
    at += 1
  }

  at
}

fn spelled(tokens: [Token], is_in_braces: Bool) -> Text {
  var done = ""
  for token in tokens {
    match token {
      :loose(char) => done.push_char(char)
      :braced(inside) => done.add("\{{spelled_in_braces(inside)}}")
      :script(script) => done.add(script.spelled(() => not is_in_braces and can_take_list(done)))
    }
  }

  with_tight_commas(done)
}

fn spelled_in_braces(chars: [Char]) -> Text {
  if chars.has('{') or chars.has(' ') {
    spelled(tokens_of(chars, true), true)
  } else {
    Text.from_chars(chars)
  }
}

// A script has braces unless it would be read back as holding just the same without them.
fn Script.spelled(self, allows_list: fn() -> Bool) -> Text {
  (held, rest) = (spelled_in_braces(@held), with_tight_commas(Text.from_chars(@rest)))

  // A space after a bare minus would be lost when the name was read back.
  needs_braces = held.is_empty()
    or (held.ends_with("-") and rest.starts_with(" "))
    or reach(@opener, (held + rest).char_list(), allows_list) != held.char_count()
  if needs_braces { "{@opener}\{{held}}" } else { "{@opener}{held}" }
}
