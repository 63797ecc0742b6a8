// Laws about mirror images, as the page shows them.
import test_tabs { css }
import ../steps { log, open_diary, values }

with test_tabs

test "a variable stands for a sum too, and its star is on every summand" {
  tab = open_diary([
    "for all K: g_4(K # K*) = 0",
    "g_4((3_1 # 5_1*) # (3_1 # 5_1*)*) <= 4",
    "g_4(3_1 # 3_1) <= 2",
  ])
  expect values(tab) == [
    "g₄(3₁ # 3₁) 0 2 2 Open",
    "g₄(3₁ # 3₁* # 5₁ # 5₁*) 0 0 0 Settled",
    "g₄(3₁ # 3₁*) 0 0 0 Settled",
    "g₄(5₁ # 5₁*) 0 0 0 Settled",
  ]
}

test "a variable stands for a mirror image that isn't named, if the law wouldn't mention it" {
  tab = open_diary(["for all K: c(K*) >= 3", "c(5_1) <= 5"])
  expect values(tab) == ["c(5₁) 3 5 2 Open"]
  for name in ["-K", "m(K)*", "K11n34*"] {
    log(tab, "for all K: u({name}) <= u(K)")
    expect tab.has_text(css("form [role=alert]"), "contains the law's variable K")
  }

  expect tab.count(css(".entry")) == 2
}
