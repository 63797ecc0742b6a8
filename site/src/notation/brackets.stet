// All the counting of brackets. What's typed may have some that don't pair up, so nothing here
// takes it that they do.

// The kinds of bracket that a count minds. It takes any others for plain characters.
pub data Kinds { round: Bool = false, square: Bool = false, curly: Bool = false }

// Where the first wanted character is that no bracket holds. A closing bracket is found only if it
// closes one from before these characters.
pub fn find_outside(chars: [Char], kinds: Kinds, is_wanted: fn(Char) -> Bool) -> Int? {
  var depth = 0
  for at, char in chars {
    if depth <= 0 and is_wanted(char) { return at }
    depth += match char {
      '(' => Int(kinds.round)
      '[' => Int(kinds.square)
      '{' => Int(kinds.curly)
      ')' => -Int(kinds.round)
      ']' => -Int(kinds.square)
      '}' => -Int(kinds.curly)
      else => 0
    }
  }

  none
}

// What's inside the pair of braces that these characters begin with.
pub fn inside_braces(chars: [Char]) -> [Char]? {
  if chars.first() != '{' { return none }
  rest = chars[1..]
  rest[..try find_outside(rest, Kinds { curly: true }, char => char == '}')]
}

// Whether every bracket and brace has its partner, and no pair is half inside another.
pub fn is_balanced(name: Str) -> Bool {
  var awaited = List<u8>()
  for byte in name.bytes {
    match byte {
      '(' => awaited.push(')')
      '[' => awaited.push(']')
      '{' => awaited.push('}')
      ')' | ']' | '}' => if awaited.pop() != byte { return false }
      else => {}
    }
  }

  awaited.is_empty()
}

// Puts round brackets for the braces or square ones that hold a sum together, as they do in
// \overline{3_1 # 5_1}. Otherwise the sum's knots would be taken for summands of the whole.
pub fn with_sums_bracketed(text: Str) -> Text {
  var bytes: List<u8> = text.bytes
  var open = List<Opening>()
  for at, byte in text.bytes {
    match byte {
      '(' | '{' | '[' => open.push(Opening { at, sign: byte })
      '#' if not open.is_empty() => open[open.size - 1].holds_sum = true
      ')' => open.truncate(open.find_last_where(it => it.sign == '(') else 0)
      '}' | ']' if open.last()?.sign == (if byte == '}' { '{' } else { '[' }) => {
        if open.pop() is some(opening) and opening.holds_sum {
          (bytes[opening.at], bytes[at]) = ('(', ')')
        }
      }
      else => {}
    }
  }

  bytes.utf8() else panic("only ASCII signs were swapped")
}

data Opening { at: Int, sign: u8, holds_sum: Bool = false }
