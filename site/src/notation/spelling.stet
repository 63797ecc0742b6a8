// Gives a whole result one spelling of each sign and letter, for the grammar to read.
import unicode
import ./names { raise_digits }

// Other ways to write the signs. A spelling comes before any that it contains.
const sign_spellings: List<(Text, Text)> = [
  ("<=", "≤"), (`\leq`, "≤"), (`\le`, "≤"), (">=", "≥"), (`\geq`, "≥"), (`\ge`, "≥"), ("==", "="),
  ("−", "-"), (`\#`, "#"),
]

const letter_spellings: List<(Text, Text)> = [(`\sigma`, "σ"), (`\tau`, "τ")]

const law_openings = [`\forall`, "for all ", "For all "]

pub fn plain_spelling(text: Str) -> List<Char> {
  var plain = with_braces_only_in_knots(with_plain_signs(text))
  for (spelling, letter) in letter_spellings { plain = plain.replace(spelling, letter) }

  // A knot's name may have these words in it.
  for opening in law_openings {
    if plain.cut('(').0.contains(opening) and plain.cut_text(opening) is (before, some(after)) {
      plain = "{before}∀{after}"
    }
  }

  plain.char_list()
}

pub fn with_plain_signs(text: Str) -> Text {
  var plain = with_sums_bracketed(raise_digits(text))
  for (spelling, sign) in sign_spellings { plain = plain.replace(spelling, sign) }
  plain
}

// Puts round brackets for the braces or square ones that hold a sum together, as they do in
// \overline{3_1 # 5_1}. Otherwise the sum's knots would be taken for summands of the whole.
fn with_sums_bracketed(text: Str) -> Text {
  var bytes: List<u8> = text.bytes
  var open = List<Opening>()
  for at, byte in text.bytes {
    match byte {
      '(' | '{' | '[' => open.push(Opening { at, sign: byte })
      '#' if not open.is_empty() => open[open.size - 1].holds_sum = true
      ')' => open.truncate(open.find_last_where(it => it.sign == '(') else 0)
      '}' | ']' if open.last()?.sign == (if byte == '}' { '{' } else { '[' }) => {
        if open.pop() is some(opening) and opening.holds_sum {
          (bytes[opening.at], bytes[at]) = ('(', ')')
        }
      }
      else => {}
    }
  }

  bytes.utf8() else panic("only ASCII signs were swapped")
}

data Opening { at: Int, sign: u8, holds_sum: Bool = false }

fn with_braces_only_in_knots(take plain: Text) -> Text {
  if not (plain.has('{') or plain.has('}')) { return plain }
  var kept = ""
  for (char, is_in_knot) in with_knots_marked(plain) {
    if is_in_knot or char is not '{' | '}' { kept.push_char(char) }
  }

  kept
}

// Each character, and whether it's in a knot's name, which is in the round brackets that follow a
// word.
pub fn with_knots_marked(plain: Str) -> List<(Char, Bool)> {
  var marked = List<(Char, Bool)>(), depth = 0, is_after_word = false
  for char in plain.chars {
    if char == '(' and (is_after_word or depth > 0) { depth += 1 }
    marked.push((char, depth > 0))
    if char == ')' and depth > 0 { depth -= 1 }
    is_after_word = unicode.is_letter(char)
      or (is_after_word and (can_be_in_word(char) or char.is_space() or char is '{' | '}'))
  }

  marked
}

pub fn can_be_in_word(char: Char) -> Bool {
  unicode.is_letter(char) or char.is_digit() or char is '_' | '\''
}

pub table greek(word: Str) -> Str {
  "sigma" => "σ"
  "tau"   => "τ"
  else    => word
}
