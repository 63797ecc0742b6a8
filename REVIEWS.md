# Reviews

Since these reviews, all four bugs of the first have been fixed, and bugs 1, 2 and 4 of the second. `max` and `floor` are now refused. The second's bug 3 and the other gaps are still open.

## 2027-01-09, at 2eba11f (after "Halves and multiples")

I read the program's code, and drove the release build in Chromium.

- **The ticket's cases,** and about 90 odd spellings of results and knots. Halves and multiples gave no wrong answer.
- **About 2,600 random diaries of plain results,** with brackets, bars, divisors, signs, retractions and tentative entries, and 800 of them with large numbers. Every proved range equaled a separate model's in exact arithmetic. In the 537 small ones that had advice to give and no contradiction, no bound from −60 to 60 beat the page's.
- **Saving and changing:** the same entry twice, retracting and reinstating, an entry dated 1900, two tabs with Undo and open notes, Export, Erase and Import, and damaged files. Nothing logged was lost.
- **Size:** 1,507 entries about 300 knots open in 2 s. Long connected sums don't, as in bug 4.

### Bugs, worst first

Each starts from an empty diary, and its entries are proved.

**1. A sum with a second argument is split, and true entries settle a false value.** With σ signed, log:

    for all J, K: sigma(J # K) = sigma(J) + sigma(K)
    sigma(3_1) = -2
    sigma(T_{2,5}, 1) = 0
    sigma(3_1 # T_{2,5}, 1) <= 0

- Right: the last value is Open, at −∞ to 0. README.md says that a `#` beside a second argument is just part of one name, and the page does that with `5_1` in place of `T_{2,5}`. As a Levine–Tristram signature at 1, the value is really 0.
- Seen: σ(3₁ # T₂,5,1) is **Settled at −2,** with no warning. With `= 0` as the last entry, the page reports a contradiction among these true results, and puts σ(3₁) in dispute. With `11n_34` in place of `T_{2,5}`, it's also Settled at −2, and is shown as σ(11n₃₄,1 # 3₁), with the argument in the middle of the sum.

**2. A knot with a comma in its subscript can lose its sums and its mirror image.** That happens to the cable `C_{2,1}(4_1)`, to `T_{2,3;2,5}` and to `T_{2,n}`, but not to `T_{2,3}`. Log:

    for all K: u(K*) = u(K)
    u(C_{2,1}(4_1)) = 2
    u(C_{2,1}(4_1)*) = 3

- Right: a contradiction, as with `T_{2,3}`. README.md says that a final `*` means the mirror image, and this name has no second argument.
- Seen: **both values are Settled,** at 2 and at 3, and no contradiction is shown.

Or log:

    for all J, K: g(J # K) = g(J) + g(K)
    g(C_{2,1}(4_1)) = 2
    g(3_1) = 1
    g(C_{2,1}(4_1) # 3_1) <= 9
    g(3_1 # C_{2,1}(4_1)) >= 1

- Right: the sum has one row, Settled at 3, since `A # B` is `B # A` and the law reaches it.
- Seen: two rows, both Open, at 0 to 9 and at 1 to ∞. Nothing says that the law was left out.

**3. Two knots that are named with `\frac` become one.** Log `u(K(\frac{11}{3})) <= 1` and `u(K(\frac{1}{13})) >= 1`.

- Right: two Open values, or a refusal with a reason. `\frac` needn't be understood, but these are different names.
- Seen: one value, `u(K(\frac113))`, **Settled at 1.** The diary shows both entries under that name too. The surgeries `S^3_{\frac{11}{2}}(3_1)` and `S^3_{\frac{1}{12}}(3_1)` merge in the same way.

**4. A diary of 46 entries freezes the page for four minutes at each new entry.** With σ and τ signed, log or import:

    for all K: g_4(K) <= u(K)
    for all K: |sigma(K)|/2 <= g_4(K)
    for all K: |tau(K)| <= g_4(K)
    for all J, K: u(J # K) <= u(J) + u(K)
    for all J, K: sigma(J # K) = sigma(J) + sigma(K)
    for all J, K: tau(J # K) = tau(J) + tau(K)

Then come `u(9_1) <= 3` to `u(9_10) <= 3`, and `u(…) >= 2` for the first 30 sums of six of those ten knots, in dictionary order, from `9_1 # 9_2 # 9_3 # 9_4 # 9_5 # 9_6` to `9_1 # 9_2 # 9_3 # 9_6 # 9_8 # 9_10`.

- Right: a second or so. Sums of six are allowed, nothing is set aside, and there are 1,884 values, where a diary with 3,775 takes half a second for an entry.
- Seen: the import took **236 s,** and logging the unrelated `n <= 3` then took **226 s.** With just the first five sums, which makes 21 entries, the import, that entry and a reload each took 17 to 19 s. Thirty sums of four knots, in a similar diary, took 4 s.

### For the owner to decide

README.md allows each of these, though it doesn't mention band sums or Try. I saw them all, and each could hurt a user.

- **A forgotten sign settles false values.** With σ unmarked, the true entries `for all K: sigma(K*) = -sigma(K)` and `u(3_1 # 3_1*) >= 2` settle σ(3₁) = 0. The form doesn't offer to mark σ for either, though the law is one of the help's samples.
- **A product is taken for one quantity.** After `n = 4`, `x <= n(n - 1)/2` and `x >= 7`, there's no contradiction, and a new value n(n-1) is listed. The entry looks just like the textbook's formula, and laws then treat "n-1" as a knot.
- **A band sum is taken for a connected sum.** `for all J, K: c(J # K) >= c(J)`, `c(3_1) = 3` and `c(3_1 #_b 3_1*) <= 3` settle the last value at 3, and list a knot called "_b 3₁*".
- **A law with a proved counterexample still settles other knots.** After `for all K: u(K) <= g(K)`, `g(A) = 1`, `u(A) >= 1`, `g(B) = 1` and `u(B) = 2`, the table shows u(A) as Settled.
- **Some contradictions aren't found.** `a = b` and `a + b = 3` both stand, as do `s < t` and `t < s` on signed names. After `a <= 3`, `a <= c`, `c = 3` and `a >= 4`, c is Settled.
- **Entries that can all be true may be set aside.** `a <= 1000000`, `b <= a` and `1000a <= 999b` put a and b in dispute, though both are just 0.
- **Two opposed laws can stop the page.** After `for all K: g(K) < u(K)` and `for all K: u(K) <= g(K)`, 100 entries that each name a knot make every later one take 6 s. With 1,000, a day apart, the diary took 33 s to open, and its chart hadn't come after 8 minutes.
- **Try replaces a half-written result without asking,** and leaves that result's note in the form, to be logged with the suggested bound.

## 2027-01-09, at ce78d59 (a second look at the same code)

I drove the release build in Chromium, where the review above hadn't looked. The code hasn't changed, so its four bugs are still open.

- **About 1,650 random diaries with laws,** sums, mirrors, dates, tentative entries and retractions, each on today and on a random day of its chart. The listed values, their proved ranges and the number of contradictions all equaled a separate model's, and so did the standing of every value that wasn't in dispute. Where no proved entries clashed, no bound from −14 to 14 beat the page's advice. About 1,300 suggestions were logged with Try, and each settled as many values as it promised.
- **Names:** about 360 random odd names came back from Try as the same value. By hand, I tried pasted signs, LaTeX, citations, `max` and `floor`.
- **Saving and dates:** full storage, a damaged save, a killed browser, notes closed by Escape or a click outside, Undo after changing diaries, midnight, time zones, and the years 1 and 9999. Entries were lost only when a script logged in two tabs within milliseconds, which a person can't do.
- **Size:** 2,406 entries over 800 days, about knots that aren't related to each other, open in 1 s. Related knots don't, as in bug 2.

### Bugs, worst first

Each starts from an empty diary, and its entries are proved.

**1. A star inside a name's braces mirrors the whole knot, and true entries settle a false value.** W_K is the positive Whitehead double of K. With τ signed, log:

    for all K: tau(K*) = -tau(K)
    tau(W_{3_1}) = 1
    tau(W_{3_1^*}) <= 1

- Right: the last value is Open, at −∞ to 1, as it is with `W(3_1)` and `W(3_1^*)`. README.md says that stars inside a single name stay as they're written. The double of a mirror image isn't the mirror image of the double, and this τ is really 0.
- Seen: it's **Settled at −1,** with no warning. With `= 0` as the last entry, the page reports a contradiction among these true results. With no law, `u(W_{3_1^*}) <= 1` and `u(W_{3_1}^*) >= 1` become one value, Settled at 1, and the diary shows both under the same name.

**2. A table of knots that are linked by crossing changes freezes the page for two minutes at each new entry.** It has no connected sums, unlike bug 4 above. With σ signed, import:

    for all K: g_4(K) <= u(K)
    for all K: |sigma(K)|/2 <= g_4(K)

Then, for each i from 1 to 1,288, come `sigma(12a_i) = -2` and, from 2 on, `|u(12a_i) - u(12a_j)| <= 1`, where j is half of i, rounded down. That's 2,577 entries and 3,864 values, and nothing is set aside.

- Right: a second or so. The relation is one of the help's samples, and with those same relations marked tentative, a new entry takes 0.4 s.
- Seen: the import took **110 s,** logging the unrelated `n <= 3` took **124 s,** and a reload took **115 s.** With 500 knots, each took 7 to 10 s, and so did saving a note.
- One more entry, `u(12a_1) <= 5`, brings it down to 7 s. But upper bounds aren't always enough: with 801 knots, each with three such relations to random earlier ones, and with every u bounded, a new entry took 51 s.

**3. During a contradiction, the page can say that no bound would settle anything, when one would.** Log:

    for all K: g_4(K) <= u(K)
    for all J, K: u(J # K) >= 2
    u(3_1 # 5_1) <= 1

- Right: it suggests u(5₁) ≤ 0 or u(3₁) ≤ 0. Those values and their g₄ are listed as Open, and README.md leaves out only values that are in dispute or would be.
- Seen: **"No single bound would settle another case."** Logging `u(5_1) <= 0` then announces "Settled: g₄(5₁) = 0, u(5₁) = 0."

**4. Importing a backup after a change of time zone can panic.** Log `a <= 3` in Tokyo, and open the page where it's still the day before. Import a diary that has entries on 50 or more earlier days, and press Replace.

- Right: it opens quietly, as one with 49 days does.
- Seen: **"Something went wrong,"** and "require is false" in the console. The diary is imported all the same, and the page goes on working.

### For the owner to decide

I saw each of these, and each could hurt a user.

- **A citation is taken for a product.** `u(9_10) >= 3 (Owens)` is logged as 3 times a quantity called Owens, so u(9₁₀) stays at 0 or more. `u(9_10) <= 2` then makes no contradiction, and settles "Owens = 0". The ticket's rule for a number before brackets allows it.
- **`floor` and `max` are taken for invariants.** `c(7_4) = 7`, `u(7_4) <= floor(c(7_4)/2)` and `u(7_4) >= 5` make no contradiction. Nor do `u(A) = 2`, `u(A # B) >= max(u(A), u(B))` and `u(A # B) <= 1`. Both are shown as the textbook's formulas.
- **Laws take two arguments for one knot.** After the two laws of bug 2 and `d(3_1, 5_1) = 1`, the page lists u, g₄ and σ of "3₁,5₁", and its best advice is to prove u(3₁,5₁) ≤ 0.
- **Signs that look alike make different knots.** With `for all K: u(K*) = u(K)` and `u(3_1) = 1`, a pasted `u(3_1∗) = 2`, whose star is U+2217, is Settled with no contradiction. `T(2,–3)` with an en dash isn't `T(2,-3)`, and `3_1\,\#\,4_1` isn't `3_1 # 4_1`.
- **Midnight overwrites a chosen date.** If the form holds a half-written result and an earlier date, the date becomes today without a word, and an entry's date can't be changed once it's logged.
