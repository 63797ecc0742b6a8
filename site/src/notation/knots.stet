// Works out which knot is meant, however its stars and brackets are written.
import ./braces { without_needless_braces }
import ./names { Knot, Summand }

// The pieces are what's written in a quantity's brackets, cut at each # of the outermost sum.
pub fn read_knot(pieces: [Text]) -> Knot {
  // In d(A, B # C*), the sum isn't of “A, B” and C*, and the star isn't on them all. So that's one
  // name, and stays as it's written.
  if pieces.any(it => has_second_argument(it)) {
    return Knot([Summand { name: pieces.map(it => without_needless_braces(it)).join(" # ") }])
  }

  Knot(pieces.flat_map(piece => summands_of(piece)))
}

fn summands_of(piece: Str) -> List<Summand> {
  Summand { name, is_mirrored } = without_stars(piece)
  summands = match grouped_pieces(name) {
    some(pieces) => pieces.flat_map(inner => summands_of(inner))
    none => [Summand { name: without_needless_braces(name) }]
  }

  if is_mirrored { summands.map(summand => summand.mirrored()) } else { summands }
}

// Takes off each final * or ^*, so long as that leaves a name.
fn without_stars(piece: Str) -> Summand {
  var name: Str = piece, is_mirrored = false
  while name.strip_suffix("*") is some(unstarred) {
    rest = (unstarred.trim().strip_suffix("^") else unstarred).trim()
    if rest.is_empty() { break }
    (name, is_mirrored) = (rest, not is_mirrored)
  }

  Summand { name, is_mirrored }
}

// The pieces of the knot that a pair of round brackets or braces holds, if that's all that there
// is. Those of (A)(B), (2,3) and () hold no such knot, and so are part of a name.
fn grouped_pieces(text: Str) -> List<Text>? {
  inside =
    try (text.strip_prefix("(")?.strip_suffix(")") else text.strip_prefix(`{`)?.strip_suffix(`}`))
  var pieces = List<Text>(), start = 0, depth = 0
  for at, byte in inside.bytes {
    match byte {
      '(' | '{' => depth += 1
      ')' | '}' if depth == 0 => return none
      ')' | '}' => depth -= 1
      '#' if depth == 0 => {
        pieces.push(inside[start..at].trim())
        start = at + 1
      }
      else => {}
    }
  }

  pieces.push(inside[start..].trim())
  if pieces.any(it => it.is_empty() or has_second_argument(it)) { none } else { pieces }
}

// Whether there's a comma outside all brackets, and not in a subscript such as that of T_{3,4}.
fn has_second_argument(piece: Str) -> Bool {
  summand = without_needless_braces(without_stars(piece).name)
  (base, subscript) = summand.cut_last('_')
  is_list = subscript is some(numbers)
    and numbers.bytes.all(byte => byte.is_digit() or byte is ',' | '-' | '*' | '^' | '\'')
    and base.bytes.last() is some(last)
    and not last.is_digit()

  var depth = 0
  for byte in (if is_list { base } else { summand }).bytes {
    if byte is '(' | '[' { depth += 1 }
    if byte is ')' | ']' { depth -= 1 }
    if byte == ',' and depth <= 0 { return true }
  }

  false
}
