fn echo(text: Str) -> Text {
  read_statement(text).printed() catch mistake { mistake.message }
}

const readable: List<(Text, Text)> = [
  ("u(8_19)<=3", "u(8₁₉) ≤ 3"),
  (` 2 \leq u( 10_{11} ) < 4 `, "2 ≤ u(10₁₁) < 4"),
  ("2*g_4(T(3, 4)) >= sigma(T(3,4))", "2g₄(T(3,4)) ≥ σ(T(3,4))"),
  ("u(7_1#-7_1) == 5", "u(-7₁ # 7₁) = 5"),
  ("|u(Conway  knot) - u(B)| <= 1", "|u(Conway knot) − u(B)| ≤ 1"),
  ("u(3_1\u{a0}#\u{2009}5_1) = 3", "u(3₁ # 5₁) = 3"),
  ("-n + 3 > 0", "−n + 3 > 0"),
  ("for all K: 2 u(K) <= c(K) - 1", "for all K: 2u(K) ≤ c(K) − 1"),
  ("∀ J,K: u(K#J) ≤ u(J)+u(K)", "for all J, K: u(J # K) ≤ u(J) + u(K)"),
  ("1a - 0 >= -1b - 1", "a + 0 ≥ −b − 1"),
  ("2|tau(A)| <= n", "2|τ(A)| ≤ n"),
  ("n > 2 * |tau(A) - 2|", "n > 2|τ(A) − 2|"),
  ("|a - 2| <= 2 >= 3|b|", "|a − 2| ≤ 2 ≥ 3|b|"),
  ("-2|-a| >= b", "−2|−a| ≥ b"),
  ("|a| <= -|b|", "|a| ≤ −|b|"),
  ("2*(g(A)+1) <= c(A)", "2(g(A) + 1) ≤ c(A)"),
  ("b = 10 - 2 (3a + 1)", "b = 10 − 2(3a + 1)"),
  ("-(a - b) - (c) + 1000(-1) < 0", "−(a − b) − (c) + 1000(−1) < 0"),
  ("2(u((A # B)*) - n(n - 1)) <= 4", "2(u(A* # B*) − n(n-1)) ≤ 4"),
  ("for all K: |sigma(K)|/2 <= g_4(K)", "for all K: |σ(K)|/2 ≤ g₄(K)"),
  ("for all K: u(K) <= (c(K) - 1) / 2", "for all K: u(K) ≤ (c(K) − 1)/2"),
  (`-7/2 < 3*c(K)/2 - x_1/{3} = 4/2 + a/1`, "−7/2 < 3c(K)/2 − x₁/3 = 4/2 + a/1"),
  ("-2|a/2 - 1/3|/5 >= -3(b/4 + 1)/7", "−2|a/2 − 1/3|/5 ≥ −3(b/4 + 1)/7"),
  (`u(7/3)/2 >= u(K(7/3)) + u(K_{1/2})`, `u(7/3)/2 ≥ u(K(7/3)) + u(K_{1/2})`),
]

test "a statement is printed neatly, and what's printed reads back the same" {
  for (typed, printed) in readable {
    expect echo(typed) == printed
    expect read_statement(printed) == read_statement(typed)
  }
}

test "a mistake is explained" {
  expect echo("") == "Go on with a number or a quantity."
  expect echo("u(8_19)") == "Go on with <=, >= or =."
  expect echo("u(8_19 <= 3") == "Expected a closing bracket, but found “≤”."
  expect echo("u() = 1") == "Expected the name of a knot, but found “)”."
  expect echo("u(K) != 2") == "Expected <=, >= or =, but found “!”."
  expect echo("u(K) <= 2.5") == "Expected <=, >= or =, but found “.”."
  expect echo("|a - b <= 1") == "Expected a closing |, but found “≤”."
  expect echo("3 <= 2 <= n") == "Each comparison needs a quantity, such as u(8_19)."
  expect echo("for all K u(K) > 0") == "Expected a colon, but found “u”."
  expect echo("for all K: u(J) > 0") == "This law needs a quantity such as u(K)."
  expect echo("for all K, J: u(J) <= u(K)") == "This law needs a quantity such as u(K # J)."
  expect echo("for all K, K: u(K) > 0").starts_with("A law is about one knot or two")
  for text in [
    "|a - b| >= 1", "|a| = 1", "1 < |a|", "2|a| >= 1", "|a| <= 2|b|", "-|a| <= 1", "b > -2|a|",
    "-|a| = b",
  ] {
    expect echo(text).starts_with("An absolute value can only be bounded from above")
  }
}

test "brackets and bars that the page can't take are refused, each for its own reason" {
  for text in ["|a| + 1 <= b", "1 + 2|a| <= b", "|a| - |b| <= 1", "|a - 2|b|| <= 1"] {
    expect echo(text).starts_with("An absolute value has to make up a whole side")
  }

  for text in ["2(a + 3(b + 1)) <= 9", "((a)) <= 1", "|2(a + 1)| <= 1", "2(|a|) < 1", "||a|| < 1"] {
    expect echo(text).starts_with("Brackets or bars around a sum can't hold further")
  }

  for text in ["(a + 1)(b + 1) <= 9", "(a + 1)b <= 9", "(a + 1)2 <= 9", "|a| * 2 <= 9"] {
    expect echo(text).starts_with("Only a whole number can multiply, and it goes first")
  }

  for text in ["0(a + 1) <= 1", "1001|a| <= 1", "1001 * (a) <= 1"] {
    expect echo(text) == "A sum or an absolute value can be multiplied by 1 to 1,000."
  }

  expect echo("2(a + 1 <= 9") == "Expected a closing bracket, but found “≤”."
  expect echo("2() <= a") == "Expected a number or a quantity, but found “)”."
  expect echo("2 * 3 <= a") == "Expected a quantity, a bracket or a bar, but found “3”."
  expect echo("2(1 + 1) <= 9") == "Each comparison needs a quantity, such as u(8_19)."
}

test "a division that the page can't take is refused, each for its own reason" {
  for text in ["a/0 <= 1", "a/1001 <= 1", "|a|/0 <= 1", "(a)/{"9".repeat(40)} <= 1"] {
    expect echo(text) == "A divisor has to be a whole number from 1 to 1,000."
  }

  for text in ["a/b <= 1", "1/u(K) <= 1", `(a + 1)/\sigma <= 1`] {
    expect echo(text).starts_with("The page can't divide by a quantity")
  }

  for text in ["1/2a <= 1", "1/2 * a <= 1", "a/2b <= 1", "1/2(a + 1) <= 1", "1/2|a| <= 1"] {
    expect echo(text).starts_with("A divisor goes last, since 1/2a can be read two ways.")
  }

  for text in ["a/(b + 1) <= 1", "a/|b| <= 1", "a/-2 <= 1"] {
    expect echo(text).starts_with("Expected a whole number from 1 to 1,000 to divide by, but")
  }

  expect echo("a/2/3 <= 1").starts_with("A term has just one divisor")
  expect echo("(1/2)a <= 1").starts_with("Only a whole number can multiply")
  expect echo("|a|/2 + 1 <= b").starts_with("An absolute value has to make up a whole side")
  expect echo("|a|/2 = 1").starts_with("An absolute value can only be bounded from above")
  for text in [`a_{n/2} <= 5`, `g_{1/2}(K) <= 5`, `2(a_{1/2} + 1) <= 5`, `a_{(n)/2} <= 5`] {
    expect echo(text).starts_with("The page drops braces, so a slash inside them")
  }
}

test "fractions are refused only if their common denominator makes the numbers too large" {
  for text in [
    "1000(1000a + 1000000)/1000 ≤ 1000000/1000",
    "a/997 + b/991 + c/983 + d/977 ≤ 1000000",
    "{List.filled(20, "a/1000 + b/500").join("+").replace(" ", "")} < 1",
    "{List.filled_by(21, n => "a/{n + 2}").join(" + ")} < b",
    "(a/1000)/1000 ≤ 9(999b) + 8c + 999d/1000",
    "(a/1000)/1000 ≤ 9(999b) + 8c + 999d/1000 + (999e/1000)/1000",
  ] {
    expect read_statement(text) succeeds
  }

  for text in [
    "a/997 + b/991 + c/983 + d/977 + e/971 ≤ 1",
    "|a/997 + b/991| ≤ (c/983 + d/977)/971",
    "(a/1000)/1000 ≤ 9(999b) + 8c + 999d/1000 + (999e/1000)/1000 + 1/1000",
    "{List.filled_by(45, n => "a/{999 - n}").join("+")} < b",
  ] {
    expect echo(text).starts_with("Over a common denominator, these numbers are too large")
  }
}

test "\\left isn't read as \\le and then a quantity" {
  expect echo(`u\left(3_1\right) = 1`)
    == `The page doesn't know “\left”. Write a plain bracket or sign.`
}

test "\\frac is refused with the way to write it, unless it's in a knot's name" {
  for text in [`u(K) <= \frac{c(K) - 1}{2}`, `\frac{a}{2} <= 1`] {
    expect echo(text) == `The page doesn't know “\frac”. Use a slash, as in (c(K) - 1)/2.`
  }

  expect read_statement(`u(\frac{7}{3}) <= 2`) succeeds
}

const braces_refusal =
  "The page drops braces, so a plus or a minus inside them would change what you wrote."
    + " Multiply the sum out, or choose a name that has no sign in it."

test "a plus or a minus inside braces is refused, unless it's in a knot's name" {
  for text in [`a_{n+1} <= 5`, `a_{n - 1} <= 5`, `a - {b + c} <= 4`, `2{a + b} <= 4`] {
    expect echo(text) == braces_refusal
  }

  for text in [
    `a_{n−1} <= 5`,
    `a_{n+1 <= 5`,
    `g_{n+1}(3_1) <= 5`,
    `a_{b_{1}+1} <= 5`,
    `{u(A) + 1} <= 5`,
  ] {
    expect echo(text) == braces_refusal
  }

  expect echo(`{u(-3_1)} - {2} <= u{-A # B}`) == "u(-3₁) − 2 ≤ u(-A # B)"
  expect echo(`g_{4}(10_{11}) <= 2`) == "g₄(10₁₁) ≤ 2"
  expect echo(`g_{top}(3_1) <= 1`) == "g_top(3₁) ≤ 1"
  expect echo(`u(K_{n+1}) <= 3`) == `u(K_{n+1}) ≤ 3`
}

test "a sum's brackets don't hide a sign in braces, as a knot's do" {
  for text in [
    `2(a_{n+1} + 1) <= 5`,
    `(a - {b + c}) <= 4`,
    `a \le 2(b_{n-1})`,
    `a \geq (b_{n+1})`,
    `u(A) + {2}(b_{n+1}) <= 1`,
    `for all K: (u(K) - {c(K) - 1}) <= 0`,
  ] {
    expect echo(text) == braces_refusal
  }

  expect echo(`2(g_{4} (K_{n+1}) + g₄(K_{-1})) \le 3`) == `2(g₄(K_{n+1}) + g₄(K_-1)) ≤ 3`
}

type Letter = u8 where 'a' <= it <= 'z'
type Letters = List<Letter> where 1 <= it.size <= 6

test "a longer command is never taken for a sign, though a saved one still opens" (
  letters: Letters,
) {
  command = each(`\le`, `\ge`, `\leq`, `\geq`) + letters.map(it => "{Char(it)}").join("")
  if command is `\leq` | `\geq` { return }
  expect read_saved_statement("u{command}(A) = 1") succeeds
  expect echo("u{command}(A) = 1").starts_with("The page doesn't know “{command}”")
}

// Laws that misuse a variable, each with the name that's the trouble.
const unclear: List<(Text, Text)> = [
  ("for all K: u(-K) = u(K)", "-K"),
  ("for all K: u(m(K)) = u(K)", "m(K)"),
  ("for all K: u(mK) = u(K)", "mK"),
  (`for all K: u(\bar{K}) = u(K)`, `\bar{K}`),
  ("for all K: u(m(K)*) = u(K)", "m(K)*"),
  ("for all K: u(K11n34*) <= u(K)", "K11n34*"),
  ("for all K: u(-(K*)) = u(K)", "-(K*)"),
  ("for all K: d(3_1, K*) <= u(K)", "3₁,K*"),
  (`for all K: u(\overline{3_1 # K}) >= 1`, `\overline(3₁ # K)`),
  ("for all K: d(K # 3_1, 4_1) >= 1", "K # 3₁,4₁"),
  ("for all J, K: u(J # K) <= u(-J*) + u(K)", "-J*"),
  ("for all n: R(n) < R(n+1)", "n+1"),
  ("for all n: f(n) = n", "n"),
  ("for all n: f(n) = 2(n + 1)", "n"),
  ("for all K: 2|u(-K)| <= u(K)", "-K"),
  ("for all K: u(K # K11n34) <= u(K) + 1", "K11n34"),
  ("for all K, K': u(K # K') <= u(K'')", "K''"),
  ("for all K: 0 <= u(K) <= u(K_1)", "K₁"),
  ("for all K_1: u(K_1) <= d(K_1, 2)", `K_{1},2`),
  (`for all K_1: u(K_1) <= u(K_{1}2)`, `K_{1}2`),
  ("for all tau: f(tau) = tau", "tau"),
  ("for all τ: f(τ) = tau", "τ"),
  ("for all n: f(n) = a_n", "a_n"),
  (`for all n: f(n) = a_{n}`, "a_n"),
  ("for all K: u(K) = u_K", "u_K"),
  ("for all n: g_n(n) <= 2", "g_n"),
  ("for all K: u(K) <= K(3_1)", "K"),
  ("for all n: n(n) <= 3", "n"),
  ("for all n: f(n) = aₙ", "aₙ"),
  (`for all σ: f(σ) = a_sigma`, "a_sigma"),
]

test "a law that misuses a variable is refused by name, but can be read from a saved diary" {
  for (law, trouble) in unclear {
    expect echo(law).starts_with("“{trouble}” ")
    expect read_saved_statement(law).kind() == :law
  }

  expect echo("for all n: f(n) <= 2n")
    == "“n” is the law's variable, so it can't stand alone as a quantity."
      + " Log the result knot by knot, or choose another letter if you meant something fixed."
}

test "the name is blamed even if the law has no proper use of its variable" {
  expect echo("for all K: u(-K) <= 2").starts_with("“-K” ")
  expect echo("for all n: n >= 0").starts_with("“n” ")
}

test "a variable's letter is free in the other case, as part of a longer name, and outside laws" {
  for text in [
    "for all K: u(K) ≤ u(k₁) + k",
    "for all n: genus(n) ≤ 3",
    "for all n: f(n) ≤ n₀ + a_nn + a_n₁ + aₘₙ",
    "u(K*) ≤ K + u_K",
  ] {
    expect echo(text) == text
  }

  expect echo(`for all K: w_{Kh}(K) <= c(K)`) == "for all K: w_Kh(K) ≤ c(K)"
}

test "the longest name is soon searched for a variable" {
  expect read_statement("∀n: f(n) = a{"_a".repeat(70)}{"'".repeat(140)}") succeeds
}

test "each limit is allowed, and one more isn't" {
  expect echo("1000n <= 1000000") == "1000n ≤ 1000000"
  expect echo("n <= 1000001") == "Numbers go up to 1,000,000."
  expect echo("n <= {"9".repeat(40)}") == "Numbers go up to 1,000,000."
  expect echo("1001n <= 1") == "A quantity can be multiplied by 1 to 1,000."
  expect echo("0n <= 1") == "A quantity can be multiplied by 1 to 1,000."
  expect echo("u(a#a#a#a#a#a) = 6") == "u(a # a # a # a # a # a) = 6"
  expect echo("u(a#a#a#a#a#a#a) = 7") == "A connected sum can have up to 6 knots."
  expect echo("n = 1".pad_end(300)) == "n = 1"
  expect echo("n = 1".pad_end(301)) == "A result can have up to 300 characters."
}

test "a statement's kind goes by its meaning, whichever way round it's written" {
  typed = ["n <= 3", "3 > n", "3 <= n", "5 - n <= 3", "1 < n < 4", "n = 2", "n < m", "∀K: u(K) > 0"]
  expect typed.map(text => read_statement(text).kind()) == [
    :upper_bound, :upper_bound, :lower_bound, :lower_bound, :both_bounds, :value, :relation, :law,
  ]
}

test "a statement's kind counts its multipliers and divisors" {
  expect read_statement("n/2 <= n/3 + 1").kind() == :upper_bound
  expect read_statement("3n/4 <= n - 1").kind() == :lower_bound
  expect read_statement("10 - 2(n + 1) >= 3").kind() == :upper_bound
  expect read_statement("2n <= 3(n - 1)").kind() == :lower_bound
}

test "a distance from a number bounds a quantity on both sides" {
  expect read_statement("|n - 3| <= 1").kind() == :both_bounds
}

test "no run of symbols makes the reader panic" (picks: List<u8>) {
  symbols = [
    "u", "(", ")", "#", "K", "_", "₁", "2", "<", "=", "|", "-", "+", " ", "∀", ":", ",", "*", "^",
    "/", "0",
  ]
  _ = echo(picks.map(pick => symbols[Int(pick) % symbols.size]).join(""))
}

const respellings: List<(Text, Text)> = [
  ("3_1^*", "3₁*"),
  (`3_1^{*}`, "3₁*"),
  ("3_1 ^ * * *", "3₁*"),
  ("3_1**", "3₁"),
  ("((3_1*))*", "3₁"),
  ("(3_1 # 7_1*)*", "3₁* # 7₁"),
  ("(C # (B # A)^*) # A", "A # A* # B* # C"),
  (`{B # A}* # C`, "A* # B* # C"),
  (`(T_{3,4}) * # T_{3,4} * # (T(3,4))*`, "T(3,4)* # T₃,4* # T₃,4*"),
  ("(-A # m(B))*", "-A* # m(B)*"),
  ("(K^)*", "K^^*"),
  (`{3_1}^{ * } # {4_{1}^{**}}`, "3₁* # 4₁"),
  (`S^{3}_{-1}(W_{3_{1}})`, "S^3_-1(W₃_1)"),
  (`D_{+}(K_{a}) # K_{\alpha}`, `D_+(K_a) # K_\alpha`),
  (`\sigma_{1}\sigma_{2}^{-1}`, "σ₁σ₂^-1"),
  (`W_{ 3_{1}^{*} }^{*}`, `W_{3₁^*}*`),
  (`K_{a_{n+1}} # K_{a_{n}+1}`, `K_{a_n+1} # K_{a_{n+1}}`),
  (`T_{2, 3}* # T_2,3 # m(T₂,-3)`, "T₂,3 # T₂,3* # m(T₂,-3)"),
  (`T_2, 3`, `T_{2},3`),
  (`T_{2,3} , 4`, `T_{2,3},4`),
  (`T_{n_{1,2}} # T_{n_1,2}`, `T_{n₁,2} # T_{n_{1,2}}`),
  (`{2, 3}* # A`, `A # {2,3}*`),
  (`({})**`, `{}`),
  (`K_{a_{-}} b_{-} c`, `K_{a_-} b_{-} c`),
  ("r[B # A]", "r(B # A)"),
  ("z # a for  all", "a for all # z"),
  (`m(A\\#B)`, `m(A\ #B)`),
]

test "a knot is printed in one way, however its stars and brackets are written" {
  for (typed, printed) in respellings {
    expect echo("u({typed}) = 1") == "u({printed}) = 1"
    expect read_statement("u({printed}) = 1") == read_statement("u({typed}) = 1")
  }
}

test "brackets and stars that aren't around or after a whole knot are part of its name" {
  for name in [
    "-(B # A)", "m(B # A)", "m(A**)", "(A)(B)", "(B # A)'", "(-2,3,7)", "(A,C # B)", "()", "(A #)",
    "*", "^*", "A*B", "A,B*", "A,C # B**", "B # K_1,K_2", "B # 11n_34,1", "B # K_1,1/2",
    "B # T_2,n",
  ] {
    expect read_statement("u({name}) = 1").names()[0].knot.summands == [names.Summand { name }]
  }
}

test "a knot whose braces don't pair up is refused, though a saved one still opens" {
  for knot in [`K_{1`, `K_1}`, `K_{(1})`, `A # {B`, "a] # [b"] {
    text = "u({knot}) = 1"
    expect echo(text).ends_with("don't pair up, so the page can't tell which knot is meant.")
    expect why_not_applied(text, read_saved_statement(text))?.message == echo(text)
  }

  expect echo("m(]0,1[) = 1") == "m(]0,1[) = 1"
}

test "brackets don't get round the limit on a sum, though a saved one still opens" {
  text = "u((a # b # c # d)* # (e # f # g)) = 7"
  expect echo(text) == "A connected sum can have up to 6 knots."
  expect why_not_applied(text, read_saved_statement(text))?.message == echo(text)
  expect echo("u({"(".repeat(146)}a{")".repeat(146)}) = 1") == "u(a) = 1"
}

test "a law's variable may have a star" {
  expect echo("for all K: g_4(K^* # K) = 0") == "for all K: g₄(K # K*) = 0"
  expect echo("for all J, K: u((J # K*)*) <= u((J))") == "for all J, K: u(J* # K) ≤ u(J)"
}

test "a saved law with a star opens, even if none of its knots has both variables" {
  text = "for all J, K: u(J*) <= u(K)"
  expect echo(text) == "This law needs a quantity such as u(J # K)."
  expect why_not_applied(text, read_saved_statement(text))?.message == echo(text)
}

test "a name to be marked is read as it is in a result, and has no knot" {
  for text in ["sigma", ` \sigma `, "σ", `g_{4}`, "g₄", "s'"] {
    expect read_invariant(text) == read_statement("{text}(K) = 1").names()[0].invariant
  }

  for text in ["", "2a", "sigma(3_1)", "a b", `a_{n+1}`] { expect read_invariant(text) fails _ }
}

// Each place in a result where a name can stand before a bracket.
const places = [
  "x <= §(a,b)", "§ (a) = 1", "2§(a)/3 < x", "|x - §(a)| <= 1", "x <= 2(1 + §(A # B))",
  "for all K: §(K) <= u(K)", `x \le §(c(K)/2)`, `x <= {§}(a)`, `x <= §{n}`, "u(T(2, §(a,b))) <= 1",
]

fn in_capitals(word: Str, mask: u8) -> Text {
  List
    .filled_by(word.size, at => {
      if ((mask >> at) & 1) == 1 { word[at..at + 1].upper_ascii() } else { word[at..at + 1] }
    })
    .join("")
}

test "a formula is refused wherever it stands, and a longer name isn't" (capitals: u8) {
  for formula in ["max", "min", "floor", "ceil", "abs", "sqrt"] {
    word = in_capitals(formula, capitals)
    for place in places {
      text = place.replace("§", word)
      expect echo(text).starts_with("The page can't work out “{word}”")
      expect why_not_applied(text, read_saved_statement(text))?.message == echo(text)
      for longer in ["§tb", "x§", "§_g", "g_§", `g_{§}`, `§_{1}`, "§'", "§2", "§₁"] {
        expect read_statement(place.replace("§", longer.replace("§", word))) succeeds
      }
    }

    for text in [`x <= \§(a,b)`, `x <= \§{n}`, "x <= §[a,b]", `x <= §{a,b}`] {
      expect echo(text.replace("§", word)).starts_with("The page can't work out “{word}”")
    }

    for text in ["§ <= (a + 1)", "u(§) <= § + (a)", "u(K^§(2)) <= 1", `u(K_{\§{2}}) <= 1`] {
      expect read_statement(text.replace("§", word)) succeeds
    }
  }
}
