// Which spellings of a knot share a row on the page, and which stay apart.
import test_tabs { css }
import ../steps { log, open_diary, open_signed, values }

with test_tabs

test "the double of a mirror image isn't the mirror image of the double" {
  tab = open_signed(
    ["τ"],
    [
      "for all K: tau(K*) = -tau(K)",
      `tau(W_{3_1}) = 1`,
      `tau(W_{3_1^*}) <= 1`,
      `tau(W_{3_1}^*) <= 1`,
    ],
  )
  settled: List<Text> = ["τ(W₃_1) 1 1 0 Settled", "τ(W₃_1*) −1 −1 0 Settled"]
  expect values(tab) == [`τ(W_{3₁^*}) −∞ 1 ∞ Open`] + settled
  log(tab, `tau(W_{3_1^*}) = 0`)
  expect values(tab) == [`τ(W_{3₁^*}) 0 0 0 Settled`] + settled
  expect tab.count(css(".contradiction")) == 0
}

test "knots that differ only in what their braces hold have a row each" {
  tab = open_diary([`u(K(\frac{11}{3})) <= 1`, `u(K(\frac{1}{13})) >= 1`])
  expect values(tab) == [`u(K(\frac{11}{3})) 0 1 1 Open`, `u(K(\frac{1}{13})) 1 ∞ ∞ Open`]
}

test "braces that say nothing don't make another knot" {
  tab = open_diary([
    `u(10_{11}) <= 2`, "u(10_11) >= 2",
    `u(3_1^{*}) <= 1`, "u(3_1*) >= 1",
    `u({3_1 # 4_1}^*) <= 2`, "u(3_1* # 4_1*) >= 2",
  ])
  expect values(tab)
    == ["u(10₁₁) 2 2 0 Settled", "u(3₁* # 4₁*) 2 2 0 Settled", "u(3₁*) 1 1 0 Settled"]
}

test "a second argument keeps a sum as one name, whichever knot stands before it" {
  (knot, shown) = each((`T_{2,5}`, `T_{2,5}`), ("11n_34", "11n₃₄"), ("5_1", "5₁"), ("K_1", `K_{1}`))
  tab = open_signed(
    ["σ"],
    [
      "for all J, K: sigma(J # K) = sigma(J) + sigma(K)",
      "sigma(3_1) = -2",
      "sigma({knot}, 1) = 0",
      "sigma(3_1 # {knot}, 1) <= 0",
    ],
  )
  expect values(tab)
    == [
      "σ(3₁ # {shown},1) −∞ 0 ∞ Open",
      "σ(3₁) −2 −2 0 Settled",
      "σ({shown},1) 0 0 0 Settled",
    ].sorted()
}

test "a knot with a comma in its braces has sums" {
  (knot, shown) = each((`T_{2,2n+1}`, `T_{2,2n+1}`), (`C_{2,1}(4_1)`, "C₂,1(4₁)"))
  tab = open_diary([
    "for all J, K: g(J # K) = g(J) + g(K)",
    "g({knot}) = 2",
    "g(3_1) = 1",
    "g({knot} # 3_1) <= 9",
    "g(3_1 # {knot}) >= 1",
  ])
  expect values(tab)
    == ["g(3₁ # {shown}) 3 3 0 Settled", "g(3₁) 1 1 0 Settled", "g({shown}) 2 2 0 Settled"]
}

test "a knot with a comma in its braces has a mirror image" {
  tab = open_diary(["for all K: u(K*) = u(K)", `u(C_{2,1}(4_1)) = 2`, `u(C_{2,1}(4_1)*) = 3`])
  expect tab.texts(css(".contradiction h2")) == ["A contradiction among proved results"]
  expect tab.texts(css(".entry .tag")) == ["set aside", "proved", "proved"]
}

test "a star after a second argument isn't taken for a mirror image of both" {
  tab = open_diary(["for all K: d(K*) = d(K)", "d(3_1, 5_1) = 1", "d(3_1, 5_1*) <= 3"])
  expect values(tab) == ["d(3₁,5₁) 1 1 0 Settled", "d(3₁,5₁*) 0 3 3 Open"]
}

test "a mirrored sum has one row however it's grouped, but braces that hold a plus count" {
  tab = open_diary([`u({T_{2,3} # K_{n+1}}^{*}) <= 4`, `u(K_{n+1}* \# (T₂,3)^*) >= 4`])
  settled: Text = `u(K_{n+1}* # T₂,3*) 4 4 0 Settled`
  expect values(tab) == [settled]
  log(tab, "u(K_n+1* # T_2,3*) >= 1")
  expect values(tab) == ["u(K_n+1* # T₂,3*) 1 ∞ ∞ Open", settled]
}

test "a sum inside a longer name may have any brackets, and keeps its order" {
  tab = open_diary(["u(m[3_1 # 5_1]) <= 2", `u(m{3_1 # 5_1}) >= 2`])
  expect values(tab) == ["u(m(3₁ # 5₁)) 2 2 0 Settled"]
  log(tab, "u(m(5_1 # 3_1)) >= 1")
  expect values(tab) == ["u(m(3₁ # 5₁)) 2 2 0 Settled", "u(m(5₁ # 3₁)) 1 ∞ ∞ Open"]
}
