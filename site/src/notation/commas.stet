// The rule for commas in a knot's name. One that's in brackets or braces is part of the name, and
// so is one in a list such as that of T_2,3. Any other begins a second argument.
import unicode
import ./braces { loose_chars }
import ./brackets { Kinds, find_outside }

pub fn has_second_argument(name: Str, is_in_braces: Bool = false) -> Bool {
  if not name.has(',') { return false }
  loose = loose_chars(name, is_in_braces)
  find_outside(loose, Kinds { round: true, square: true }, char => char == ',') is not none
}

// A space after a comma tells K_1, -2 from the list in K_1,-2. So tidying leaves that space alone,
// and `with_tight_commas` drops it once braces can take over its job, as in K_{1},-2.
pub fn tidied_between_commas(name: Str, tidy: fn(Str) -> Text) -> Text {
  name.replace(" ,", ",").split_text(", ").map(part => tidy(part)).join(", ")
}

pub fn with_tight_commas(name: Str) -> Text { name.replace(", ", ",") }

// Whether a subscript after this can be a list with no braces. The last word has to have no digit,
// as T hasn't and 11n has.
pub fn can_take_list(before: Str) -> Bool {
  chars = before.char_list()
  word = chars[(chars.find_last_where(char => not is_letter_or_digit(char)) else -1) + 1..]
  not word.is_empty() and not word.any(char => char.is_digit())
}

pub fn is_letter_or_digit(char: Char) -> Bool { unicode.is_letter(char) or char.is_digit() }

// How many of these make up two or more whole numbers with just commas between them. What follows
// mustn't be more of the last one, as it is in K_1,3_1 or K_1,1/2.
pub fn list_size(chars: [Char]) -> Int? {
  var end = try number_size(chars), found: Int? = none
  while chars.get(end) == ',' and number_size(chars[end + 1..]) is some(size) {
    end += 1 + size
    next = chars[end..].first_where(char => char is not '*' | '^' | ' ')
    if next is none or next is some('\'' | '(' | ')' | ',' | '#') { found = end }
  }

  found
}

fn number_size(chars: [Char]) -> Int? {
  sign = Int(chars.first() == '-')
  digits = chars[sign..].find_where(char => not char.is_digit()) else (chars.size - sign)
  if digits > 0 { sign + digits } else { none }
}
