import ../logic/knowledge { Knowledge }
import ../logic/ranges { has_end }
import ./helpers { diary_of }

// Every bound that these results add, or "clash" if one of them is refused.
fn bounds(results: [Str]) -> Text {
  theory = Theory(diary_of(results))
  var known = Knowledge(theory.book)
  for entry in 1..=results.size {
    if known.accept(entry) is not none { return "clash" }
  }

  var lines = List<Text>()
  for quantity, range in known.trail.ranges {
    for bound in range.bounds(quantity) {
      if not has_end(theory.book.starts, bound) { lines.push(theory.printed(bound)) }
    }
  }

  lines.sorted().join(", ")
}

test "each sign means what it should for whole numbers" {
  expect bounds(["a <= 3", "b < 3", "c >= 3", "d > 3", "e = 3"])
    == "a ≤ 3, b ≤ 2, c ≥ 3, d ≥ 4, e ≤ 3, e ≥ 3"
  expect bounds(["1 < 2a - 2 <= 7"]) == "a ≤ 4, a ≥ 2"
}

test "an absolute value bounds a difference both ways" {
  expect bounds(["a = 5", "|a - b| <= 1", "3 > |a - c|"])
    == "a ≤ 5, a ≥ 5, b ≤ 6, b ≥ 4, c ≤ 7, c ≥ 3"
}

test "like terms are collected, and a statement that cancels to a falsehood clashes" {
  expect bounds(["a + a >= 3", "b + c <= c + 1"]) == "a ≥ 2, b ≤ 1"
  expect bounds(["a <= a"]) == ""
  expect bounds(["a < a"]) == "clash"
  expect bounds(["a + a < a + a"]) == "clash"
  expect bounds(["a + b < a + b"]) == "clash"
  expect bounds(["for all K: g(K) + u(K) < g(A) + u(A)"]) == "clash"
}

test "a law reaches the knots that are named before it and after it" {
  expect bounds(["g(A) >= 1", "for all K: g(K) <= u(K)", "u(B) <= 2"])
    == "g(A) ≥ 1, g(B) ≤ 2, u(A) ≥ 1, u(B) ≤ 2"
}

test "a law about sums reaches a knot's sum with itself, and the sums within a longer one" {
  law = "for all K, J: u(K # J) <= u(K) + u(J)"
  expect bounds([law, "u(A # A) >= 3"]) == "u(A # A) ≥ 3, u(A) ≥ 2"
  expect bounds([law, "u(A) <= 1", "u(B) <= 5", "u(A # B # A) >= 0"])
    == "u(A # A # B) ≤ 7, u(A # A) ≤ 2, u(A # B) ≤ 6, u(A) ≤ 1, u(B) ≤ 5"
}

test "a law keeps its absolute value in each instance" {
  expect bounds(["for all K: |u(K) - g(K)| < 2", "g(A) = 4"])
    == "g(A) ≤ 4, g(A) ≥ 4, u(A) ≤ 5, u(A) ≥ 3"
}

test "a law makes no knots of its own" {
  expect bounds(["for all K: u(K # T) >= 2", "u(A) >= 0", "u(B # T) >= 0"]) == "u(B # T) ≥ 2"
}

test "a quantity is mentioned only while its law and its knot both are" {
  theory = Theory(diary_of(["for all K: g(K) <= u(K)", "u(A) <= 1", "u(B) <= 1"]))
  expect theory.mentioned_by(entry => entry != 3, _ => true).map(it => theory.names[it].typed())
    == ["g(A)", "u(A)"]
  expect theory.mentioned_by(entry => entry != 1, _ => true).map(it => theory.names[it].typed())
    == ["u(A)", "u(B)"]
}
