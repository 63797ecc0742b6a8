// The names of quantities, such as u(8_19) or g_4(3_1 # 5_2).

const subscripts = ['₀', '₁', '₂', '₃', '₄', '₅', '₆', '₇', '₈', '₉']

const low_letters = [
  'ₐ', 'ₑ', 'ₕ', 'ᵢ', 'ⱼ', 'ₖ', 'ₗ', 'ₘ', 'ₙ', 'ₒ', 'ₚ', 'ᵣ', 'ₛ', 'ₜ', 'ᵤ', 'ᵥ', 'ₓ',
]

// A knot that the page knows only by its name, or that knot's mirror image.
pub data Summand { name: Text, is_mirrored: Bool = false }

pub Summand is Ordered

pub fn Summand.mirrored(self) -> Summand { Summand { ..self, is_mirrored: not @is_mirrored } }

pub fn Summand.typed(self) -> Text {
  if not @is_mirrored { return @name }

  // A name's own caret mustn't be read back as part of the star.
  if @name.ends_with("^") { "{@name}^*" } else { "{@name}*" }
}

// The summands of a connected sum, sorted, since A # B is the same knot as B # A.
pub data Knot { summands: List<Summand> }

pub fn Knot.new(summands: [Summand]) -> Knot { Knot { summands: summands.sorted() } }

pub fn Knot.mirrored(self) -> Knot { Knot(@summands.map(summand => summand.mirrored())) }

pub fn Knot.typed(self) -> Text { @summands.map(summand => summand.typed()).join(" # ") }

// A name with no knot, such as n, has no summands.
pub data Name { invariant: Text, knot: Knot }

// The name as it's entered at a keyboard, as in g_4(8_19).
pub fn Name.typed(self) -> Text {
  if @knot.summands.is_empty() { @invariant } else { "{@invariant}({@knot.typed()})" }
}

// The name as it's shown, as in g₄(8₁₉).
pub fn Name.printed(self) -> Text { lower_digits(@typed()) }

pub fn Name.equation(self, value: Int) -> Text { "{@printed()} = {printed_number(value)}" }

// Gives a negative number a real minus sign, since a hyphen is easy to miss.
pub fn with_minus(number: Str) -> Text { number.replace("-", "−") }

pub fn printed_number(number: Int) -> Text { with_minus("{number}") }

// Turns the digits after each underscore into subscripts, unless they'd run on from others, since
// x_1_2 mustn't look like x_12.
pub fn lower_digits(typed: Str) -> Text {
  var printed = "", is_in_subscript = false
  for index, piece in typed.split('_').list() {
    stays_up = index == 0 or is_in_subscript
    digits = if stays_up { 0 } else { piece.bytes.skip(0, ascii_set("0123456789")) }
    if index > 0 and digits == 0 { printed.push('_') }
    for digit in piece.bytes[..digits] { printed.push_char(subscripts[digit - '0']) }
    printed.add(piece[digits..])
    is_in_subscript = 0 < digits == piece.size
  }

  printed
}

// Undoes `lower_digits`, so that whatever is copied from the page can be pasted back into it.
pub fn raise_digits(printed: Str) -> Text { raised(printed, subscripts, "0123456789") }

// Spells aₙ as a_n. The page never prints such letters, but they can be pasted in.
pub fn raise_letters(printed: Str) -> Text { raised(printed, low_letters, "aehijklmnoprstuvx") }

fn raised(printed: Str, low: [Char], plain: Str) -> Text {
  var typed = "", is_in_subscript = false
  for char in printed.chars {
    position = low.find(char)
    match position {
      some(at) => typed.add("{if is_in_subscript { "" } else { "_" }}{plain[at..at + 1]}")
      none => typed.push_char(char)
    }

    is_in_subscript = position is not none
  }

  typed
}

expect lower_digits("g_4(10_139 # K_a_)") == "g₄(10₁₃₉ # K_a_)"
expect raise_digits("g₄(10₁₃₉ # K_a_)") == "g_4(10_139 # K_a_)"
