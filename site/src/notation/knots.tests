import ./helpers { name_in }
import ./reading { read_statement }

const knots = ["3_1", "-5_1", "T(3,4)", `T_{3,4}`, "m(A # B)", "-(A # B)", "(2,3)", "K'"]
const stars = ["*", "^*", ` ^{*}`, " *"]

type Which = Int where 0 <= it < 8
type Star = Int where 0 <= it < 4

// A way to write a sum, from the inside out. Each move changes all that's been written so far.
type Move = bracket | mirror(Star) | add_before(Which, Bool) | add_after(Which, Bool)

test "a sum with any stars and brackets has just the knots and mirror images that were meant" (
  first: Which,
  moves: [Move; 8],
) {
  var text: Text = knots[first], meant: List<(Int, Bool)> = [(first, false)]
  for move in moves {
    match move {
      :bracket => text = "( {text} )"
      :mirror(star) => {
        text = if meant.size == 1 { "{text}{stars[star]}" } else { "({text}){stars[star]}" }
        meant = meant.map(it => (it.0, not it.1))
      }
      :add_before(which, is_mirrored) | :add_after(which, is_mirrored) => if meant.size < 6 {
        added = "{knots[which]}{if is_mirrored { "*" } else { "" }}"
        text = if move is :add_before(_, _) { "{added}#{text}" } else { "{text} # {added}" }
        meant.push((which, is_mirrored))
      }
    }
  }

  summands = meant.map(((which, is_mirrored)) => {
    Summand { name: name_in("u({knots[which]})").knot.typed(), is_mirrored }
  })

  name = name_in("u({text})")
  expect name.knot.summands == summands.sorted()
  expect name_in(name.printed()) == name
}

test "whatever a knot is called, what's printed for it reads back the same" (picks: [u8; 9]) {
  symbols = ["A", "B", "(", "(", ")", ")", "#", "*", "*", "^", ",", " ", "-", "_1"]
  text = picks.map(pick => symbols[Int(pick) % symbols.size]).join("")
  for end in 1..=text.size {
    statement = read_statement("u(({text[..end]})*) = u({text[..end]})") catch _ { continue }
    expect read_statement(statement.printed()) == statement
  }
}
