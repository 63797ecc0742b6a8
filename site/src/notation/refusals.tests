// Results that the grammar could read, but that the page would get wrong.
import ./helpers { echo }
import ./reading { read_saved_statement, read_statement, why_not_applied }

test "\\left isn't read as \\le and then a quantity" {
  expect echo(`u\left(3_1\right) = 1`)
    == `The page doesn't know “\left”. Write a plain bracket or sign.`
}

type Letter = u8 where 'a' <= it <= 'z'
type Letters = List<Letter> where 1 <= it.size <= 6

test "a longer command is never taken for a sign, though a saved one still opens" (
  letters: Letters,
) {
  command = each(`\le`, `\ge`, `\leq`, `\geq`) + letters.map(it => "{Char(it)}").join("")
  if command is `\leq` | `\geq` { return }
  expect read_saved_statement("u{command}(A) = 1") succeeds
  expect echo("u{command}(A) = 1").starts_with("The page doesn't know “{command}”")
}

test "\\frac is refused with the way to write it, unless it's in a knot's name" {
  for text in [`u(K) <= \frac{c(K) - 1}{2}`, `\frac{a}{2} <= 1`] {
    expect echo(text) == `The page doesn't know “\frac”. Use a slash, as in (c(K) - 1)/2.`
  }

  expect read_statement(`u(\frac{7}{3}) <= 2`) succeeds
}

// Each place in a result where a name can stand before a bracket.
const places = [
  "x <= §(a,b)", "§ (a) = 1", "2§(a)/3 < x", "|x - §(a)| <= 1", "x <= 2(1 + §(A # B))",
  "for all K: §(K) <= u(K)", `x \le §(c(K)/2)`, `x <= {§}(a)`, `x <= §{n}`, "u(T(2, §(a,b))) <= 1",
]

fn in_capitals(word: Str, mask: u8) -> Text {
  List
    .filled_by(word.size, at => {
      if ((mask >> at) & 1) == 1 { word[at..at + 1].upper_ascii() } else { word[at..at + 1] }
    })
    .join("")
}

test "a formula is refused wherever it stands, and a longer name isn't" (capitals: u8) {
  for formula in ["max", "min", "floor", "ceil", "abs", "sqrt"] {
    word = in_capitals(formula, capitals)
    for place in places {
      text = place.replace("§", word)
      expect echo(text).starts_with("The page can't work out “{word}”")
      expect why_not_applied(text, read_saved_statement(text))?.message == echo(text)
      for longer in ["§tb", "x§", "§_g", "g_§", `g_{§}`, `§_{1}`, "§'", "§2", "§₁"] {
        expect read_statement(place.replace("§", longer.replace("§", word))) succeeds
      }
    }

    for text in [`x <= \§(a,b)`, `x <= \§{n}`, "x <= §[a,b]", `x <= §{a,b}`] {
      expect echo(text.replace("§", word)).starts_with("The page can't work out “{word}”")
    }

    for text in ["§ <= (a + 1)", "u(§) <= § + (a)", "u(K^§(2)) <= 1", `u(K_{\§{2}}) <= 1`] {
      expect read_statement(text.replace("§", word)) succeeds
    }
  }
}

const braces_refusal =
  "The page drops braces, so a plus or a minus inside them would change what you wrote."
    + " Multiply the sum out, or choose a name that has no sign in it."

test "a plus or a minus inside braces is refused, unless it's in a knot's name" {
  for text in [`a_{n+1} <= 5`, `a_{n - 1} <= 5`, `a - {b + c} <= 4`, `2{a + b} <= 4`] {
    expect echo(text) == braces_refusal
  }

  for text in [
    `a_{n−1} <= 5`,
    `a_{n+1 <= 5`,
    `g_{n+1}(3_1) <= 5`,
    `a_{b_{1}+1} <= 5`,
    `{u(A) + 1} <= 5`,
  ] {
    expect echo(text) == braces_refusal
  }

  expect echo(`{u(-3_1)} - {2} <= u{-A # B}`) == "u(-3₁) − 2 ≤ u(-A # B)"
  expect echo(`g_{4}(10_{11}) <= 2`) == "g₄(10₁₁) ≤ 2"
  expect echo(`g_{top}(3_1) <= 1`) == "g_top(3₁) ≤ 1"
  expect echo(`u(K_{n+1}) <= 3`) == `u(K_{n+1}) ≤ 3`
}

test "a sum's brackets don't hide a sign in braces, as a knot's do" {
  for text in [
    `2(a_{n+1} + 1) <= 5`,
    `(a - {b + c}) <= 4`,
    `a \le 2(b_{n-1})`,
    `a \geq (b_{n+1})`,
    `u(A) + {2}(b_{n+1}) <= 1`,
    `for all K: (u(K) - {c(K) - 1}) <= 0`,
  ] {
    expect echo(text) == braces_refusal
  }

  expect echo(`2(g_{4} (K_{n+1}) + g₄(K_{-1})) \le 3`) == `2(g₄(K_{n+1}) + g₄(K_-1)) ≤ 3`
}

// Laws that misuse a variable, each with the name that's the trouble.
const unclear: List<(Text, Text)> = [
  ("for all K: u(-K) = u(K)", "-K"),
  ("for all K: u(m(K)) = u(K)", "m(K)"),
  ("for all K: u(mK) = u(K)", "mK"),
  (`for all K: u(\bar{K}) = u(K)`, `\bar{K}`),
  ("for all K: u(m(K)*) = u(K)", "m(K)*"),
  ("for all K: u(K11n34*) <= u(K)", "K11n34*"),
  ("for all K: u(-(K*)) = u(K)", "-(K*)"),
  ("for all K: d(3_1, K*) <= u(K)", "3₁,K*"),
  (`for all K: u(\overline{3_1 # K}) >= 1`, `\overline(3₁ # K)`),
  ("for all K: d(K # 3_1, 4_1) >= 1", "K # 3₁,4₁"),
  ("for all J, K: u(J # K) <= u(-J*) + u(K)", "-J*"),
  ("for all n: R(n) < R(n+1)", "n+1"),
  ("for all n: f(n) = n", "n"),
  ("for all n: f(n) = 2(n + 1)", "n"),
  ("for all K: 2|u(-K)| <= u(K)", "-K"),
  ("for all K: u(K # K11n34) <= u(K) + 1", "K11n34"),
  ("for all K, K': u(K # K') <= u(K'')", "K''"),
  ("for all K: 0 <= u(K) <= u(K_1)", "K₁"),
  ("for all K_1: u(K_1) <= d(K_1, 2)", `K_{1},2`),
  (`for all K_1: u(K_1) <= u(K_{1}2)`, `K_{1}2`),
  ("for all tau: f(tau) = tau", "tau"),
  ("for all τ: f(τ) = tau", "τ"),
  ("for all n: f(n) = a_n", "a_n"),
  (`for all n: f(n) = a_{n}`, "a_n"),
  ("for all K: u(K) = u_K", "u_K"),
  ("for all n: g_n(n) <= 2", "g_n"),
  ("for all K: u(K) <= K(3_1)", "K"),
  ("for all n: n(n) <= 3", "n"),
  ("for all n: f(n) = aₙ", "aₙ"),
  (`for all σ: f(σ) = a_sigma`, "a_sigma"),
]

test "a law that misuses a variable is refused by name, but can be read from a saved diary" {
  for (law, trouble) in unclear {
    expect echo(law).starts_with("“{trouble}” ")
    expect read_saved_statement(law).kind() == :law
  }

  expect echo("for all n: f(n) <= 2n")
    == "“n” is the law's variable, so it can't stand alone as a quantity."
      + " Log the result knot by knot, or choose another letter if you meant something fixed."
}

test "a misused variable is blamed even if the law has no proper use of it" {
  expect echo("for all K: u(-K) <= 2").starts_with("“-K” ")
  expect echo("for all n: n >= 0").starts_with("“n” ")
}

test "a variable's letter is free in the other case, as part of a longer name, and outside laws" {
  for text in [
    "for all K: u(K) ≤ u(k₁) + k",
    "for all n: genus(n) ≤ 3",
    "for all n: f(n) ≤ n₀ + a_nn + a_n₁ + aₘₙ",
    "u(K*) ≤ K + u_K",
  ] {
    expect echo(text) == text
  }

  expect echo(`for all K: w_{Kh}(K) <= c(K)`) == "for all K: w_Kh(K) ≤ c(K)"
}

test "the longest name is soon searched for a variable" {
  expect read_statement("∀n: f(n) = a{"_a".repeat(70)}{"'".repeat(140)}") succeeds
}

test "a law's variable may have a star" {
  expect echo("for all K: g_4(K^* # K) = 0") == "for all K: g₄(K # K*) = 0"
  expect echo("for all J, K: u((J # K*)*) <= u((J))") == "for all J, K: u(J* # K) ≤ u(J)"
}

test "fractions are refused only if their common denominator makes the numbers too large" {
  for text in [
    "1000(1000a + 1000000)/1000 ≤ 1000000/1000",
    "a/997 + b/991 + c/983 + d/977 ≤ 1000000",
    "{List.filled(20, "a/1000 + b/500").join("+").replace(" ", "")} < 1",
    "{List.filled_by(21, n => "a/{n + 2}").join(" + ")} < b",
    "(a/1000)/1000 ≤ 9(999b) + 8c + 999d/1000",
    "(a/1000)/1000 ≤ 9(999b) + 8c + 999d/1000 + (999e/1000)/1000",
  ] {
    expect read_statement(text) succeeds
  }

  for text in [
    "a/997 + b/991 + c/983 + d/977 + e/971 ≤ 1",
    "|a/997 + b/991| ≤ (c/983 + d/977)/971",
    "(a/1000)/1000 ≤ 9(999b) + 8c + 999d/1000 + (999e/1000)/1000 + 1/1000",
    "{List.filled_by(45, n => "a/{999 - n}").join("+")} < b",
  ] {
    expect echo(text).starts_with("Over a common denominator, these numbers are too large")
  }
}

test "a knot whose braces don't pair up is refused, though a saved one still opens" {
  for knot in [`K_{1`, `K_1}`, `K_{(1})`, `A # {B`, "a] # [b"] {
    text = "u({knot}) = 1"
    expect echo(text).ends_with("don't pair up, so the page can't tell which knot is meant.")
    expect why_not_applied(text, read_saved_statement(text))?.message == echo(text)
  }

  expect echo("m(]0,1[) = 1") == "m(]0,1[) = 1"
}

test "brackets don't get round the limit on a sum, though a saved one still opens" {
  text = "u((a # b # c # d)* # (e # f # g)) = 7"
  expect echo(text) == "A connected sum can have up to 6 knots."
  expect why_not_applied(text, read_saved_statement(text))?.message == echo(text)
  expect echo("u({"(".repeat(146)}a{")".repeat(146)}) = 1") == "u(a) = 1"
}

test "a saved law with a star opens, even if none of its knots has both variables" {
  text = "for all J, K: u(J*) <= u(K)"
  expect echo(text) == "This law needs a quantity such as u(J # K)."
  expect why_not_applied(text, read_saved_statement(text))?.message == echo(text)
}
