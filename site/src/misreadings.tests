// Names that are easy to misread, as the page shows them.
import test_tabs { css }
import ./steps { log, open_diary, open_signed, values }

with test_tabs

test "the double of a mirror image isn't the mirror image of the double" {
  tab = open_signed(
    ["τ"],
    [
      "for all K: tau(K*) = -tau(K)",
      `tau(W_{3_1}) = 1`,
      `tau(W_{3_1^*}) <= 1`,
      `tau(W_{3_1}^*) <= 1`,
    ],
  )
  settled: List<Text> = ["τ(W₃_1) 1 1 0 Settled", "τ(W₃_1*) −1 −1 0 Settled"]
  expect values(tab) == [`τ(W_{3₁^*}) −∞ 1 ∞ Open`] + settled
  log(tab, `tau(W_{3_1^*}) = 0`)
  expect values(tab) == [`τ(W_{3₁^*}) 0 0 0 Settled`] + settled
  expect tab.count(css(".contradiction")) == 0
}

test "knots that differ only in what their braces hold have a row each" {
  tab = open_diary([`u(K(\frac{11}{3})) <= 1`, `u(K(\frac{1}{13})) >= 1`])
  expect values(tab) == [`u(K(\frac{11}{3})) 0 1 1 Open`, `u(K(\frac{1}{13})) 1 ∞ ∞ Open`]
}

test "braces that say nothing don't make another knot" {
  tab = open_diary([
    `u(10_{11}) <= 2`, "u(10_11) >= 2",
    `u(3_1^{*}) <= 1`, "u(3_1*) >= 1",
    `u({3_1 # 4_1}^*) <= 2`, "u(3_1* # 4_1*) >= 2",
  ])
  expect values(tab)
    == ["u(10₁₁) 2 2 0 Settled", "u(3₁* # 4₁*) 2 2 0 Settled", "u(3₁*) 1 1 0 Settled"]
}
