// Gives a whole result one spelling of each sign and letter, for the grammar to read. The rest of
// what happens to a knot's name is set out in knots.stet.
import unicode
import ./brackets { Kinds, find_outside, with_sums_bracketed }
import ./names { raise_digits }

// Other ways to write the signs. A spelling comes before any that it contains.
const sign_spellings: List<(Text, Text)> = [
  ("<=", "≤"), (`\leq`, "≤"), (`\le`, "≤"), (">=", "≥"), (`\geq`, "≥"), (`\ge`, "≥"), ("==", "="),
  ("−", "-"), (`\#`, "#"),
]

const letter_spellings: List<(Text, Text)> = [(`\sigma`, "σ"), (`\tau`, "τ")]

const law_openings = [`\forall`, "for all ", "For all "]

pub fn plain_spelling(text: Str) -> List<Char> {
  var plain = with_braces_only_in_knots(with_plain_signs(text))
  for (spelling, letter) in letter_spellings { plain = plain.replace(spelling, letter) }

  // A knot's name may have these words in it.
  for opening in law_openings {
    if plain.cut('(').0.contains(opening) and plain.cut_text(opening) is (before, some(after)) {
      plain = "{before}∀{after}"
    }
  }

  plain.char_list()
}

pub fn with_plain_signs(text: Str) -> Text {
  var plain = with_sums_bracketed(raise_digits(text))
  for (spelling, sign) in sign_spellings { plain = plain.replace(spelling, sign) }
  plain
}

fn with_braces_only_in_knots(take plain: Text) -> Text {
  if not (plain.has('{') or plain.has('}')) { return plain }
  var kept = ""
  for (char, is_in_knot) in with_knots_flagged(plain) {
    if is_in_knot or char is not '{' | '}' { kept.push_char(char) }
  }

  kept
}

// Each character, and whether it's in a knot's name, which is in the round brackets that follow a
// word.
pub fn with_knots_flagged(plain: Str) -> List<(Char, Bool)> {
  chars = plain.char_list()
  var flagged = List<(Char, Bool)>(), knot_end = 0, is_after_word = false
  for at, char in chars {
    if char == '(' and is_after_word and at >= knot_end {
      size = find_outside(chars[at + 1..], Kinds { round: true }, it => it == ')') else chars.size
      knot_end = at + size + 2
    }

    flagged.push((char, at < knot_end))
    is_after_word = unicode.is_letter(char)
      or (is_after_word and (can_be_in_word(char) or char.is_space() or char is '{' | '}'))
  }

  flagged
}

pub fn can_be_in_word(char: Char) -> Bool {
  unicode.is_letter(char) or char.is_digit() or char is '_' | '\''
}

pub table greek(word: Str) -> Str {
  "sigma" => "σ"
  "tau"   => "τ"
  else    => word
}
