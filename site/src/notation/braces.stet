// Braces in a knot's name say how far a subscript or an argument goes. So they're kept, unless the
// name reads the same without them, as 10_{11} does. They also tell a comma that's part of a name
// from one that begins a second argument.
import unicode
import ./brackets { inside_pair }

// The name with no needless braces, and no space after a comma. It reads back as the same name, so
// K_1, 2 gains braces, and becomes K_{1},2.
pub fn standard_spelling(name: Str) -> Text {
  if name.has('{') or name.has(',') { respelled(name.char_list(), false).text } else { name }
}

// Whether there's a comma outside all brackets and braces, and not in a list such as that of T_2,3.
pub fn has_second_argument(name: Str, is_in_braces: Bool = false) -> Bool {
  name.has(',') and respelled(name.char_list(), is_in_braces).has_second_argument
}

fn with_tight_commas(chars: [Char]) -> List<Char> {
  Text.from_chars(chars).replace(", ", ",").char_list()
}

data Spelling { text: Text, has_second_argument: Bool }

fn respelled(chars: [Char], is_in_braces: Bool) -> Spelling {
  var done = "", at = 0, depth = 0, has_bare_comma = false
  while at < chars.size {
    if inside_pair(chars[at..], :curly) is some(inside) {
      done.add("\{{respelled(inside, true).text}}")
      at += inside.size + 2
      continue
    }

    mark = chars[at]
    at += 1
    if mark is not '_' | '^' {
      if mark is '(' | '[' { depth += 1 }
      if mark is ')' | ']' { depth -= 1 }
      if mark == ',' and depth <= 0 { has_bare_comma = true }
      if mark == ',' and chars.get(at) == ' ' { at += 1 }
      done.push_char(mark)
      continue
    }

    script = Script { mark, takes_list: mark == '_' and not is_in_braces and ends_in_letters(done) }
    (held, size) = match inside_pair(chars[at..], :curly) {
      some(inside) => (respelled(inside, true).text, inside.size + 2)
      none => {
        reach = script.reach(chars[at..])
        (Text.from_chars(chars[at..at + reach]), reach)
      }
    }

    at += size
    is_clear = size == 0 or script.holds_just(held.char_list(), with_tight_commas(chars[at..]))
    done.add(if is_clear { "{mark}{held}" } else { "{mark}\{{held}}" })
  }

  Spelling { text: done, has_second_argument: has_bare_comma }
}

// Whether the last word has no digit, as T hasn't and 11n has.
fn ends_in_letters(text: Str) -> Bool {
  chars = text.char_list()
  start =
    (chars.find_last_where(char => not (unicode.is_letter(char) or char.is_digit())) else -1) + 1
  start < chars.size and not chars[start..].any(char => char.is_digit())
}

// A subscript or a superscript, by the mark that begins it.
data Script { mark: Char, takes_list: Bool }

// Whether it would need no braces to hold these, with the rest of the name after them.
fn Script.holds_just(self, held: [Char], rest: [Char]) -> Bool {
  // A space after a bare minus would be lost when the name was read back.
  if held.is_empty() or (held.last() == '-' and rest.first() == ' ') { return false }
  @reach(held + rest) == held.size
}

// How many of these it holds if it has no braces. That's a number or a word, which may have a sign.
// A subscript goes on into its own, as in W_3_1, and may be a list, as in T_2,3.
fn Script.reach(self, chars: [Char]) -> Int {
  if @takes_list and list_size(chars) is some(size) { return size }
  var at = Int(chars.first() is some('+' | '-')), is_after_digit = false
  while chars.get(at) is some(char) {
    is_command = char == '\\' and unicode.is_letter(chars.get(at + 1) else ' ')
    is_word = (unicode.is_letter(char) or is_command) and not is_after_digit
    if not (is_word or char.is_digit() or (char == '_' and @mark == '_')) { break }
    is_after_digit = char.is_digit()
    at += 1
  }

  at
}

// How many of these make up two or more whole numbers with just commas between them. What follows
// mustn't be more of the last one, as it is in K_1,3_1 or K_1,1/2.
fn list_size(chars: [Char]) -> Int? {
  var end = try number_size(chars), found: Int? = none
  while chars.get(end) == ',' and number_size(chars[end + 1..]) is some(size) {
    end += 1 + size
    next = chars[end..].first_where(char => char is not '*' | '^' | ' ')
    if next is none or next is some('\'' | '(' | ')' | ',' | '#') { found = end }
  }

  found
}

fn number_size(chars: [Char]) -> Int? {
  sign = Int(chars.first() == '-')
  digits = chars[sign..].find_where(char => not char.is_digit()) else (chars.size - sign)
  if digits > 0 { sign + digits } else { none }
}
