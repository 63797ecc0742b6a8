// The grammar of a result, its limits, and what's said of a slip in it.
import ./helpers { echo }
import ./reading { read_statement }

const readable: List<(Text, Text)> = [
  ("u(8_19)<=3", "u(8₁₉) ≤ 3"),
  (` 2 \leq u( 10_{11} ) < 4 `, "2 ≤ u(10₁₁) < 4"),
  ("2*g_4(T(3, 4)) >= sigma(T(3,4))", "2g₄(T(3,4)) ≥ σ(T(3,4))"),
  ("u(7_1#-7_1) == 5", "u(-7₁ # 7₁) = 5"),
  ("|u(Conway  knot) - u(B)| <= 1", "|u(Conway knot) − u(B)| ≤ 1"),
  ("u(3_1\u{a0}#\u{2009}5_1) = 3", "u(3₁ # 5₁) = 3"),
  ("-n + 3 > 0", "−n + 3 > 0"),
  ("for all K: 2 u(K) <= c(K) - 1", "for all K: 2u(K) ≤ c(K) − 1"),
  ("∀ J,K: u(K#J) ≤ u(J)+u(K)", "for all J, K: u(J # K) ≤ u(J) + u(K)"),
  ("1a - 0 >= -1b - 1", "a + 0 ≥ −b − 1"),
  ("2|tau(A)| <= n", "2|τ(A)| ≤ n"),
  ("n > 2 * |tau(A) - 2|", "n > 2|τ(A) − 2|"),
  ("|a - 2| <= 2 >= 3|b|", "|a − 2| ≤ 2 ≥ 3|b|"),
  ("-2|-a| >= b", "−2|−a| ≥ b"),
  ("|a| <= -|b|", "|a| ≤ −|b|"),
  ("2*(g(A)+1) <= c(A)", "2(g(A) + 1) ≤ c(A)"),
  ("b = 10 - 2 (3a + 1)", "b = 10 − 2(3a + 1)"),
  ("-(a - b) - (c) + 1000(-1) < 0", "−(a − b) − (c) + 1000(−1) < 0"),
  ("2(u((A # B)*) - n(n - 1)) <= 4", "2(u(A* # B*) − n(n-1)) ≤ 4"),
  ("for all K: |sigma(K)|/2 <= g_4(K)", "for all K: |σ(K)|/2 ≤ g₄(K)"),
  ("for all K: u(K) <= (c(K) - 1) / 2", "for all K: u(K) ≤ (c(K) − 1)/2"),
  (`-7/2 < 3*c(K)/2 - x_1/{3} = 4/2 + a/1`, "−7/2 < 3c(K)/2 − x₁/3 = 4/2 + a/1"),
  ("-2|a/2 - 1/3|/5 >= -3(b/4 + 1)/7", "−2|a/2 − 1/3|/5 ≥ −3(b/4 + 1)/7"),
  (`u(7/3)/2 >= u(K(7/3)) + u(K_{1/2})`, `u(7/3)/2 ≥ u(K(7/3)) + u(K_{1/2})`),
]

test "a statement is printed neatly, and what's printed reads back the same" {
  for (typed, printed) in readable {
    expect echo(typed) == printed
    expect read_statement(printed) == read_statement(typed)
  }
}

test "a mistake is explained" {
  expect echo("") == "Go on with a number or a quantity."
  expect echo("u(8_19)") == "Go on with <=, >= or =."
  expect echo("u(8_19 <= 3") == "Expected a closing bracket, but found “≤”."
  expect echo("u() = 1") == "Expected the name of a knot, but found “)”."
  expect echo("u(K) != 2") == "Expected <=, >= or =, but found “!”."
  expect echo("u(K) <= 2.5") == "Expected <=, >= or =, but found “.”."
  expect echo("|a - b <= 1") == "Expected a closing |, but found “≤”."
  expect echo("3 <= 2 <= n") == "Each comparison needs a quantity, such as u(8_19)."
  expect echo("for all K u(K) > 0") == "Expected a colon, but found “u”."
  expect echo("for all K: u(J) > 0") == "This law needs a quantity such as u(K)."
  expect echo("for all K, J: u(J) <= u(K)") == "This law needs a quantity such as u(K # J)."
  expect echo("for all K, K: u(K) > 0").starts_with("A law is about one knot or two")
  for text in [
    "|a - b| >= 1", "|a| = 1", "1 < |a|", "2|a| >= 1", "|a| <= 2|b|", "-|a| <= 1", "b > -2|a|",
    "-|a| = b",
  ] {
    expect echo(text).starts_with("An absolute value can only be bounded from above")
  }
}

test "brackets and bars that the page can't take are refused, each for its own reason" {
  for text in ["|a| + 1 <= b", "1 + 2|a| <= b", "|a| - |b| <= 1", "|a - 2|b|| <= 1"] {
    expect echo(text).starts_with("An absolute value has to make up a whole side")
  }

  for text in ["2(a + 3(b + 1)) <= 9", "((a)) <= 1", "|2(a + 1)| <= 1", "2(|a|) < 1", "||a|| < 1"] {
    expect echo(text).starts_with("Brackets or bars around a sum can't hold further")
  }

  for text in ["(a + 1)(b + 1) <= 9", "(a + 1)b <= 9", "(a + 1)2 <= 9", "|a| * 2 <= 9"] {
    expect echo(text).starts_with("Only a whole number can multiply, and it goes first")
  }

  for text in ["0(a + 1) <= 1", "1001|a| <= 1", "1001 * (a) <= 1"] {
    expect echo(text) == "A sum or an absolute value can be multiplied by 1 to 1,000."
  }

  expect echo("2(a + 1 <= 9") == "Expected a closing bracket, but found “≤”."
  expect echo("2() <= a") == "Expected a number or a quantity, but found “)”."
  expect echo("2 * 3 <= a") == "Expected a quantity, a bracket or a bar, but found “3”."
  expect echo("2(1 + 1) <= 9") == "Each comparison needs a quantity, such as u(8_19)."
}

test "a division that the page can't take is refused, each for its own reason" {
  for text in ["a/0 <= 1", "a/1001 <= 1", "|a|/0 <= 1", "(a)/{"9".repeat(40)} <= 1"] {
    expect echo(text) == "A divisor has to be a whole number from 1 to 1,000."
  }

  for text in ["a/b <= 1", "1/u(K) <= 1", `(a + 1)/\sigma <= 1`] {
    expect echo(text).starts_with("The page can't divide by a quantity")
  }

  for text in ["1/2a <= 1", "1/2 * a <= 1", "a/2b <= 1", "1/2(a + 1) <= 1", "1/2|a| <= 1"] {
    expect echo(text).starts_with("A divisor goes last, since 1/2a can be read two ways.")
  }

  for text in ["a/(b + 1) <= 1", "a/|b| <= 1", "a/-2 <= 1"] {
    expect echo(text).starts_with("Expected a whole number from 1 to 1,000 to divide by, but")
  }

  expect echo("a/2/3 <= 1").starts_with("A term has just one divisor")
  expect echo("(1/2)a <= 1").starts_with("Only a whole number can multiply")
  expect echo("|a|/2 + 1 <= b").starts_with("An absolute value has to make up a whole side")
  expect echo("|a|/2 = 1").starts_with("An absolute value can only be bounded from above")
  for text in [`a_{n/2} <= 5`, `g_{1/2}(K) <= 5`, `2(a_{1/2} + 1) <= 5`, `a_{(n)/2} <= 5`] {
    expect echo(text).starts_with("The page drops braces, so a slash inside them")
  }
}

test "each limit is allowed, and one more isn't" {
  expect echo("1000n <= 1000000") == "1000n ≤ 1000000"
  expect echo("n <= 1000001") == "Numbers go up to 1,000,000."
  expect echo("n <= {"9".repeat(40)}") == "Numbers go up to 1,000,000."
  expect echo("1001n <= 1") == "A quantity can be multiplied by 1 to 1,000."
  expect echo("0n <= 1") == "A quantity can be multiplied by 1 to 1,000."
  expect echo("u(a#a#a#a#a#a) = 6") == "u(a # a # a # a # a # a) = 6"
  expect echo("u(a#a#a#a#a#a#a) = 7") == "A connected sum can have up to 6 knots."
  expect echo("n = 1".pad_end(300)) == "n = 1"
  expect echo("n = 1".pad_end(301)) == "A result can have up to 300 characters."
}

test "no run of symbols makes the reader panic" (picks: List<u8>) {
  symbols = [
    "u", "(", ")", "#", "K", "_", "₁", "2", "<", "=", "|", "-", "+", " ", "∀", ":", ",", "*", "^",
    "/", "0",
  ]
  _ = echo(picks.map(pick => symbols[Int(pick) % symbols.size]).join(""))
}

test "a name to be made signed is read as it is in a result, and has no knot" {
  for text in ["sigma", ` \sigma `, "σ", `g_{4}`, "g₄", "s'"] {
    expect read_invariant(text) == read_statement("{text}(K) = 1").names()[0].invariant
  }

  for text in ["", "2a", "sigma(3_1)", "a b", `a_{n+1}`] { expect read_invariant(text) fails _ }
}
