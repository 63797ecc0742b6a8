// Names that mean different things are shown differently, and what's shown reads back the same.
import random
import ../logic/ranges { Bound }
import ../research/findings { Findings }
import ../research/helpers as diaries { diary_of, march }
import ./helpers { name_in }
import ./reading { read_statement }

const knots = ["3_1", "-5_1", "11n34", "T(3,4)", `T_{3,4}`, "K_1_2", "K_12", "[2,3]"]

// Ways to name something by three knots, and which of those are in one sum, and so in no order.
table Shape     | text: Str              | summed: Str {
  sum           | "X # Y # Z"            | "XYZ"
  to_a_sum      | "X, Y # Z"             | "YZ"
  from_a_sum    | "X # Y, Z"             | "XY"
  barred_sum    | `\overline{X # Y} # Z` | "XY"
  barred_knot   | `\overline{X} # Y # Z` | "YZ"
  mirrored_sum  | "m(X # Y) # Z"         | "XY"
  mirrored_knot | "m(X) # Y # Z"         | "YZ"
  reversed_sum  | "r[X # Y] # Z"         | "XY"
  reversed_knot | "r[X] # Y # Z"         | "YZ"
}

// Two ways of writing a name mean the same just if this is the same for both.
data Meaning { shape: Shape, summands: List<Str>, others: List<Str> }

fn every_name() -> List<(Name, Meaning)> {
  var found = List<(Name, Meaning)>()
  for shape in Shape.all {
    for code in 0..512 {
      chosen = [("X", knots[code % 8]), ("Y", knots[code / 8 % 8]), ("Z", knots[code / 64])]
      var text: Text = shape.text
      for (letter, knot) in chosen { text = text.replace(letter, knot) }
      summands = chosen.filter(it => shape.summed.contains(it.0)).map(it => it.1).sorted()
      others = chosen.filter(it => not shape.summed.contains(it.0)).map(it => it.1)
      found.push((name_in("d({text})"), Meaning { shape, summands, others }))
    }
  }

  found
}

test "names that mean different things are never shown alike, and each can be copied back in" {
  var meanings = Map<Text, Meaning>()
  for (name, meaning) in every_name() {
    expect meanings.get_or_insert(name.printed(), meaning) == meaning
    expect name_in(name.printed()) == name and name_in(name.typed()) == name
  }
}

test "a plain connected sum has each of its knots as a summand, whatever they're called" {
  for (name, meaning) in every_name().filter(it => it.1.shape == :sum) {
    expect name.knot.summands
      == meaning.summands.flat_map(knot => name_in("d({knot})").knot.summands).sorted()
    expect name.knot.summands.size == 3
  }
}

const symbols_in_braces = ["a", "1", "+", "*", ","]
const holders = [`_{§}`, `^{§}`, `\f{§}`, "(§)"]

// Every text of this many symbols and holders. Each subscript has its braces, so no two are the
// same.
fn texts_of(size: Int) -> List<Text> {
  if size == 0 { return [""] }
  var found = texts_of(size - 1).flat_map(rest => symbols_in_braces.map(symbol => symbol + rest))
  for held in 1..size {
    rests = texts_of(size - 1 - held)
    for inside in texts_of(held) {
      for holder in holders {
        found.append(rests.map(rest => holder.replace("§", inside) + rest))
      }
    }
  }

  found
}

test "names that differ in what their braces hold are shown differently, and read back the same" {
  set_time_limit(120s)
  var texts = Map<Text, Text>()
  for text in List.filled_by(6, size => texts_of(size)).flat_map(it => it) {
    // These are other ways to write a mirror image, which knots.tests draws.
    if text.ends_with("**") or text.contains(`^{*}`) or text.contains(`^{**}`) { continue }
    name = name_in("u(K{text})")
    expect texts.get_or_insert(name.printed(), text) == text
    expect name_in(name.printed()) == name and name_in(name.typed()) == name
    if name.knot.summands[0].is_mirrored { expect text.ends_with("*") }
  }
}

// Knots that end in every way, with whatever their braces may hold.
fn braced_knots() -> List<Text> {
  insides =
    ["1", "2,3", "-2,3,7", "2, 3", "2,2n+1", "2,3;2,5", "p,q", "3_1,2", "2,3^*"] + texts_of(2)
  forms = [`T_{§}`, `11n_{§}`, `T^{§}`, `C_{§}(4_1)`, `T_{§}'`, `\f{§}`, `m(T_{§})`]
  ["5_1", "11n_34", "K_1", "K_a", "T_2,3"]
    + insides.flat_map(inside => forms.map(form => form.replace("§", inside)))
}

test "whatever a knot's braces hold, it has sums and a mirror image" {
  for knot in braced_knots() {
    summands = name_in("u({knot})").knot.summands
    expect summands.size == 1
    expect name_in("u({knot}*)").knot.summands == [summands[0].mirrored()]
    for sum in ["{knot} # 0_1", "0_1 # {knot}", "(0_1* # ({knot})*)*"] {
      expect name_in("u({sum})").knot.summands == [Summand { name: "0_1" }, summands[0]]
    }
  }
}

test "a second argument keeps everything as one name, which is like no other" {
  set_time_limit(120s)
  var meanings = Map<Text, (Name, Text)>()
  for knot in braced_knots() {
    first = name_in("u({knot})")
    expect meanings.get_or_insert(first.printed(), (first, "")) == (first, "")
    for argument in ["1", "3", "-1", "3*", "1/2", "w", "3_1", "3, 7"] {
      for text in ["{knot}, {argument}", "Z # {knot}, {argument}", "{knot}, {argument} # 0_1"] {
        name = name_in("u({text})")
        expect name.knot.summands.map(it => it.is_mirrored) == [false]
        expect name_in(name.printed()) == name
        meaning = (first, text.replace("{knot},", "§"))
        expect meanings.get_or_insert(name.printed(), meaning) == meaning
      }
    }
  }
}

test "whatever a knot is called, what's printed for it reads back the same" (picks: [u8; 9]) {
  symbols = ["A", "B", "(", "(", ")", ")", "#", "*", "*", "^", ",", " ", "-", "_1"]
  text = picks.map(pick => symbols[Int(pick) % symbols.size]).join("")
  for end in 1..=text.size {
    statement = read_statement("u(({text[..end]})*) = u({text[..end]})") catch _ { continue }
    expect read_statement(statement.printed()) == statement
  }
}

const scraps = [
  "K", "T", "1", "23", "_", "_", "^", "*", ",", ",", " ", "-", "'", "#", "(", ")", "[", "]",
  `{`, `}`, `\`, "₁", "for", " all", `\sig`, "ma", `_{`, `^{`,
]

const wrappers = ["§", "§", "§", `_{§}`, `^{§}`, `{§}`, "(§)", "[§]"]

fn odd_name(edit rng: random.Rng) -> Text {
  var name = ""
  for _ in 0..=rng.below(4) {
    inside = List.filled_by(1 + rng.below(3), _ => scraps[rng.below(scraps.size)]).join("")
    name.add(wrappers[rng.below(wrappers.size)].replace("§", inside))
  }

  name
}

test "a bound is printed so that it's about the very same value, however odd the knot's name" (
  seed: u32,
) {
  set_time_limit(120s)
  var rng = random.new(seed)
  for _ in 0..40 {
    summands = List.filled_by(1 + rng.below(2), _ => odd_name(edit rng))

    // The law brings in each part of a sum.
    text = "u(({summands.join(" # ")})*) <= u({summands.join("#")})"
    _ = read_statement(text) catch _ { continue }
    theory = Findings(diary_of(["for all X: g(X) <= u(X)", text]), march(31)).theory.value
    for quantity, name in theory.names {
      goal = theory.printed(Bound { quantity, side: :upper, value: 1 })
      expect (text, read_statement(goal).names()) == (text, [name])
    }
  }
}
