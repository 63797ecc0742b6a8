// Works out which knot is meant, however it's written. A knot's name goes through these steps:
//
// 1. It's respelled with the rest of its result (`plain_spelling`, in spelling.stet). That gives
//    each sign one spelling, and puts round brackets for any others that hold a sum.
// 2. It's cut into pieces, at each # of its outermost sum (`Reader.knot_piece`, in grammar.stet).
// 3. Each piece loses the spaces that don't count (`tidied`).
// 4. If a piece has a second argument (commas.stet), they all stay one name, and skip step 5.
// 5. Final stars come off, and brackets that only group are opened (`summands_of`).
// 6. Each name that's left loses its needless braces (`standard_spelling`, in braces.stet).
import unicode
import ./braces { standard_spelling }
import ./brackets { Kinds, find_outside }
import ./commas { has_second_argument, tidied_between_commas }
import ./names { Knot, Summand }

// Takes the pieces from step 2 through the other steps.
pub fn read_knot(written: [Text]) -> Knot {
  pieces = written.map(piece => tidied(piece))

  // In d(A, B # C*), the sum isn't of “A, B” and C*, and the star isn't on them all. So that's one
  // name, and stays as it's written.
  if pieces.any(it => has_second_argument(it)) {
    return Knot([Summand { name: pieces.map(it => standard_spelling(it)).join(" # ") }])
  }

  Knot(pieces.flat_map(piece => summands_of(piece)))
}

// Other ways to write part of a name, in the order in which they're put right. The last keeps a
// backslash that's left over from being read back as part of a #.
const name_spellings: List<(Text, Text)> = [
  (" (", "("),
  ("( ", "("),
  (" )", ")"),
  (") ", ")"),
  (" -", "-"),
  ("- ", "-"),
  (`{ `, `{`),
  (` }`, `}`),
  (`^{*}`, "^*"),
  (`^{**}`, "^**"),
  (`\#`, `\ #`),
]

fn tidied(piece: Str) -> Text {
  tidied_between_commas(unicode.words(piece).join(" "), part => {
    var name: Text = part
    for (spelling, plain) in name_spellings { name = name.replace(spelling, plain) }
    name
  })
}

fn summands_of(piece: Str) -> List<Summand> {
  Summand { name, is_mirrored } = without_stars(piece)
  summands = match grouped_pieces(name) {
    some(pieces) => pieces.flat_map(inner => summands_of(inner))
    none => [Summand { name: standard_spelling(name) }]
  }

  if is_mirrored { summands.map(summand => summand.mirrored()) } else { summands }
}

// Takes off each final * or ^*, so long as that leaves a name.
fn without_stars(piece: Str) -> Summand {
  var name: Str = piece, is_mirrored = false
  while name.strip_suffix("*") is some(unstarred) {
    rest = (unstarred.trim().strip_suffix("^") else unstarred).trim()
    if rest.is_empty() { break }
    (name, is_mirrored) = (rest, not is_mirrored)
  }

  Summand { name, is_mirrored }
}

// The pieces of the knot that a pair of round brackets or braces holds, if that's all that there
// is. Those of (A)(B), (2,3) and () hold no such knot, and so are part of a name.
fn grouped_pieces(text: Str) -> List<Text>? {
  inside =
    try (text.strip_prefix("(")?.strip_suffix(")") else text.strip_prefix(`{`)?.strip_suffix(`}`))
  chars = inside.char_list()
  var pieces = List<Text>(), rest: [Char] = chars
  kinds = Kinds { round: true, curly: true }
  while find_outside(rest, kinds, char => char is '#' | ')' | '}') is some(at) {
    if rest[at] != '#' { return none }
    pieces.push(Text.from_chars(rest[..at]).trim())
    rest = rest[at + 1..]
  }

  pieces.push(Text.from_chars(rest).trim())
  is_in_braces = text.starts_with(`{`)
  if pieces.any(it => it.is_empty() or has_second_argument(it, is_in_braces)) {
    none
  } else {
    pieces
  }
}
