// Laws about mirror images, as the page shows them.
import test_tabs { css }
import ./research/helpers { file_of }
import ./steps { import_text, log, open_diary, values }

with test_tabs

test "a variable stands for a sum too, and its star is on every summand" {
  tab = open_diary([
    "for all K: g_4(K # K*) = 0",
    "g_4((3_1 # 5_1*) # (3_1 # 5_1*)*) <= 4",
    "g_4(3_1 # 3_1) <= 2",
  ])
  expect values(tab) == [
    "g₄(3₁ # 3₁) 0 2 2 Open",
    "g₄(3₁ # 3₁* # 5₁ # 5₁*) 0 0 0 Settled",
    "g₄(3₁ # 3₁*) 0 0 0 Settled",
    "g₄(5₁ # 5₁*) 0 0 0 Settled",
  ]
}

test "a variable stands for a mirror image that isn't named, if the law wouldn't mention it" {
  tab = open_diary(["for all K: c(K*) >= 3", "c(5_1) <= 5"])
  expect values(tab) == ["c(5₁) 3 5 2 Open"]
  for name in ["-K", "m(K)*", "K11n34*"] {
    log(tab, "for all K: u({name}) <= u(K)")
    expect tab.has_text(css("form [role=alert]"), "contains the law's variable K")
  }

  expect tab.count(css(".entry")) == 2
}

test "a saved law about mirror images applies, from its own day" {
  tab = open_diary([])
  (law, results) = ("for all K: u(K*) = u(K)", ["u(5_1) = 2", "u(5_1*) <= 3", "u(3_1) = 1"])
  is_first = each(true, false)
  import_text(tab, file_of(if is_first { [law] + results } else { results + [law] }))
  expect tab.texts(css(".entry .tag")) == ["proved", "proved", "proved", "proved"]
  expect values(tab) == ["u(3₁) 1 1 0 Settled", "u(5₁) 2 2 0 Settled", "u(5₁*) 2 2 0 Settled"]
  tab.type("Day to show", "2")
  expect values(tab).has(if is_first { "u(5₁*) 2 2 0 Settled" } else { "u(5₁*) 0 3 3 Open" })
}

test "a star after a second argument isn't taken for a mirror image of both" {
  tab = open_diary(["for all K: d(K*) = d(K)", "d(3_1, 5_1) = 1", "d(3_1, 5_1*) <= 3"])
  expect values(tab) == ["d(3₁,5₁) 1 1 0 Settled", "d(3₁,5₁*) 0 3 3 Open"]
}
