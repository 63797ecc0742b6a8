// Which knot a spelling means.
import ./helpers { echo, name_in }
import ./reading { read_statement }

const knots = ["3_1", "-5_1", "T(3,4)", `T_{3,4}`, "m(A # B)", "-(A # B)", "(2,3)", "K'"]
const stars = ["*", "^*", ` ^{*}`, " *"]

type Which = Int where 0 <= it < 8
type Star = Int where 0 <= it < 4

// A way to write a sum, from the inside out. Each move changes all that's been written so far.
type Move = bracket | mirror(Star) | add_before(Which, Bool) | add_after(Which, Bool)

test "a sum with any stars and brackets has just the knots and mirror images that were meant" (
  first: Which,
  moves: [Move; 8],
) {
  var text: Text = knots[first], meant: List<(Int, Bool)> = [(first, false)]
  for move in moves {
    match move {
      :bracket => text = "( {text} )"
      :mirror(star) => {
        text = if meant.size == 1 { "{text}{stars[star]}" } else { "({text}){stars[star]}" }
        meant = meant.map(it => (it.0, not it.1))
      }
      :add_before(which, is_mirrored) | :add_after(which, is_mirrored) => if meant.size < 6 {
        added = "{knots[which]}{if is_mirrored { "*" } else { "" }}"
        text = if move is :add_before(_, _) { "{added}#{text}" } else { "{text} # {added}" }
        meant.push((which, is_mirrored))
      }
    }
  }

  summands = meant.map(((which, is_mirrored)) => {
    Summand { name: name_in("u({knots[which]})").knot.typed(), is_mirrored }
  })

  name = name_in("u({text})")
  expect name.knot.summands == summands.sorted()
  expect name_in(name.printed()) == name
}

const respellings: List<(Text, Text)> = [
  ("3_1^*", "3₁*"),
  (`3_1^{*}`, "3₁*"),
  ("3_1 ^ * * *", "3₁*"),
  ("3_1**", "3₁"),
  ("((3_1*))*", "3₁"),
  ("(3_1 # 7_1*)*", "3₁* # 7₁"),
  ("(C # (B # A)^*) # A", "A # A* # B* # C"),
  (`{B # A}* # C`, "A* # B* # C"),
  (`(T_{3,4}) * # T_{3,4} * # (T(3,4))*`, "T(3,4)* # T₃,4* # T₃,4*"),
  ("(-A # m(B))*", "-A* # m(B)*"),
  ("(K^)*", "K^^*"),
  (`{3_1}^{ * } # {4_{1}^{**}}`, "3₁* # 4₁"),
  (`S^{3}_{-1}(W_{3_{1}})`, "S^3_-1(W₃_1)"),
  (`D_{+}(K_{a}) # K_{\alpha}`, `D_+(K_a) # K_\alpha`),
  (`\sigma_{1}\sigma_{2}^{-1}`, "σ₁σ₂^-1"),
  (`W_{ 3_{1}^{*} }^{*}`, `W_{3₁^*}*`),
  (`K_{a_{n+1}} # K_{a_{n}+1}`, `K_{a_n+1} # K_{a_{n+1}}`),
  (`T_{2, 3}* # T_2,3 # m(T₂,-3)`, "T₂,3 # T₂,3* # m(T₂,-3)"),
  (`T^{a}_2,3 # A`, "A # T^a₂,3"),
  (`T_2, 3`, `T_{2},3`),
  (`T_{2,3} , 4`, `T_{2,3},4`),
  (`T_{n_{1,2}} # T_{n_1,2}`, `T_{n₁,2} # T_{n_{1,2}}`),
  (`{2, 3}* # A`, `A # {2,3}*`),
  (`({})**`, `{}`),
  (`K_{a_{-}} b_{-} c`, `K_{a_-} b_{-} c`),
  ("r[B # A]", "r(B # A)"),
  ("z # a for  all", "a for all # z"),
  (`m(A\\#B)`, `m(A\ #B)`),
]

test "a knot is printed in one way, however its stars and brackets are written" {
  for (typed, printed) in respellings {
    expect echo("u({typed}) = 1") == "u({printed}) = 1"
    expect read_statement("u({printed}) = 1") == read_statement("u({typed}) = 1")
  }
}

test "brackets and stars that aren't around or after a whole knot are part of its name" {
  for name in [
    "-(B # A)", "m(B # A)", "m(A**)", "(A)(B)", "(B # A)'", "(-2,3,7)", "(A,C # B)", "()", "(A #)",
    "*", "^*", "A*B", "A,B*", "A,C # B**", "B # K_1,K_2", "B # 11n_34,1", "B # K_1,1/2",
    "B # T_2,n",
  ] {
    expect read_statement("u({name}) = 1").names()[0].knot.summands == [Summand { name }]
  }
}
