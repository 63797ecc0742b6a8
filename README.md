# Bounds Research Diary

This page is a diary for someone who is narrowing down unknown whole numbers, such as the unknotting numbers of knots. You log a bound or a relation, as proved or tentative. The page carries it through everything else in the diary, announces what it settles, charts the gaps over time, and shows which single improvement would settle the most other cases.

## Starting it

You need Stet, and Node 22.15 or later. Run this, and open the address that it prints:

    stet run --watch

The page has no server, and keeps the diary in your browser, so use Export for a backup. Stet's pages are experimental, and this one has been tried only in Chromium.

## Keeping a diary

The page opens on an example, which is kept apart from your own diary. Press **My diary** to begin with an empty one. As you type a result, the form says what it would do.

1. Type `for all K: g_4(K) <= u(K)`, and press **Log it**. This is a *law*, which holds for every knot that you name.
2. Log `u(8_19) <= 3`. The table lists u(8₁₉) and g₄(8₁₉) as Open, from 0 to 3, and "What to prove next" suggests g₄(8₁₉) ≥ 3.
3. Press **Tentative**, and log `g_4(8_19) >= 3`. The page says "Settled tentatively: g₄(8₁₉) = 3, u(8₁₉) = 3."
4. Choose entry #3, and press **Mark as proved**. Both values are now Settled.
5. Choose u(8₁₉) in the table to see the *chain* of entries behind each of its bounds. The lower bound cites #3 and #1.

Choosing an entry also shows what rests on it, and lets you retract or reinstate it. Slide the chart back to see an earlier day. The browser asks before you leave a half-written result or note, or changes that it couldn't save.

## What's proved

The page reads each entry, fills each law in with knots, and turns the results into linear inequalities. An entry is *in force* unless it's retracted, or has been [set aside](#contradictions) because of a contradiction. The main theorems are in [guarantees.stet](site/src/logic/guarantees.stet) and [findings.stet](site/src/research/findings.stet).

The proofs start once an entry has been read and filled in, so an entry is "right" if it's true as the page read it, which [may not be what you meant](#limits). They take each value to be 0 or more, unless you've made its name [signed](#signed-values). They end before anything is drawn or saved, and don't say that the page answers, or how soon.

- **Every bound has a chain of entries that justifies it,** except an unsigned value's "at least 0". If the cited entries are right, so is the bound. Each step uses one entry and earlier steps, and gives the bound or something that a later step uses. If a step uses a law on a knot, the chain cites an entry in force that names that knot.
- **Retracting an entry removes exactly the conclusions that have no other support.** No chain cites a retracted entry, and a bound stays as long as any chain of the entries in force supports it.
- **Tentative results never make a value proved.** If the entries marked proved are right, so is every proved bound and settled value, however wrong the other entries are. No tentative entry sets a proved one aside, or names a knot for a proved bound.
- **Each contradiction that the page finds comes with its sources.** An entry is set aside only with the chain that ran into trouble. If that chain puts a lower bound above an upper one, it cites that entry, and the entries that it cites can't all be right. The entries left in force give no such crossed bounds. The rule for which entry gives way is proved too.
- **An entry that conflicts with nothing is accepted,** unless its bounds [run away](#contradictions).
- **Each listed value has the standing that fits it.** It's in dispute just when the rule for disputes says so. Otherwise it's settled if its proved bounds meet, tentative if only its tentative bounds do, and else open. Its tentative range lies within its proved one, and is right if all the proved and tentative entries are.
- **The advice on the page promises no false value.** If the proved entries are right, and so is a suggested bound, so is each value that it would settle.
- **Turning a result into inequalities keeps its meaning.** They're true of just the same numbers, since opening brackets and clearing fractions round nothing, even in a strict comparison. Filling a law in changes only its knots.
- **Nothing assumes that a signed value is 0 or more.** Making a name signed touches no entry and no other name, and making it unsigned again gives back the same diary.
- **Changing an entry's status leaves its past alone.** A retraction, or any other change of status, counts from the day on which it's made. Reinstating an entry gives it the status that it last had. An earlier day can still change if you log a result with an earlier date, or change which names are signed.
- **No entry is lost or rewritten.** Only Undo takes one out of a diary. Its result, its date and its first status never change, and its note changes only when you edit it. Import, Erase and Reset replace the whole diary.

Two more things are checked as the page runs. A diary is opened only if its entries are numbered in order, each entry's statuses are in order of date, and its results and signed names can be read. And if the reader ever let through a sum that overflows, or an absolute value that's bounded from below, the page would report an error and not a wrong bound.

## What's only tested

These have tests but no proof, and [Limits](#limits) gives the known exceptions.

- **Results are read and shown as they were written.** Generated results are typed in two spellings, compared with plain arithmetic on small numbers, and have to be shown as they were typed. Sums with large divisors are tried on values up to a billion, and each refusal has tests too.
- **A name means the knot that it should.** Generated names that mean different things have to be shown differently, and to read back the same from the page or from Try. Respelling a knot has to change no finding.
- **A law is filled in with the right knots.** Those knots, and the values that are listed, are compared with trying every named knot and its mirror image. A law has to give the same findings whatever letters it's written with.
- **The advice is the best that there is.** Bounds are really logged in small generated diaries, where none may beat the advice, and each suggestion has to settle just what it promised. The search is also compared with a plain one.
- **The page finds the bounds that a set-aside entry conflicts with.** On small generated diaries, a value that isn't in dispute may rest on no bounds that one proved entry contradicts. Other tests cover the warning on a value's sheet, results that cancel to something false, and that bounds which run away are stopped quickly.
- **A chain's entries give its bound by themselves,** and none is cited for naming a knot if another of them names it.
- **The history and the announcements are right.** A day's proved findings are compared with those of a diary of just that day's proved entries. Retracted or later entries, later changes of status, and a sign that's taken back have to change nothing, and moving from day to day has to give what starting afresh does.
- **The page draws and saves what it should.** That includes old diaries, dates, and the questions that it asks. A stopwatch that makes all work slow tests that the page answers meanwhile. The times below were measured by hand.

## Writing a result

| To log | Write |
|-|-|
| Bounds | `u(10_11) <= 3`, `u(10_11) > 1`, `2 <= u(10_47) <= 3` or `u(7_4) = 2` |
| A relation | `u(3_1 # 4_1) <= u(3_1) + u(4_1)` or `\|u(7_1) - u(5_1)\| <= 1` |
| Halves and multiples | `u(7_4) <= (c(7_4) - 1)/2` or `2\|tau(A)\| <= n` |
| A law about connected sums | `for all J, K: u(J # K) <= u(J) + u(K)` |
| A law about mirror images | `for all K: sigma(K*) = -sigma(K)` |

A result can have up to 300 characters, and numbers up to 1,000,000. Some LaTeX is understood, such as `\leq` and `10_{11}`, but not `\left` or `\frac`. Outside a knot's name, braces are dropped, so a result is refused if they hold a plus, a minus or a slash, as in `a_{n+1} <= 5`.

The page can't work out `max`, `min`, `floor`, `ceil`, `abs` or `sqrt`. A result is refused if one of them, in capitals or not, is the whole name before a bracket, as in `Max(a,b)` or `sqrt{n}`, or before a round bracket inside a knot's name. Other names are taken, such as `maxtb(3_1)` and a plain `max`.

### Halves and multiples

The page shows a result as you wrote it, and never multiplies it out, though it leaves out a `*` and a multiplier of 1.

- A number from 1 to 1,000 can multiply or divide a term, an absolute value or a sum in round brackets, as in `3c(K)/2` and `2*(g(K) + 1)`. A minus may stand before any of these, and brackets need no number.
- Each term may have its own divisor. Division is exact, and values are still whole numbers, so `x <= 7/2` gives x ≤ 3, and `2x = 7/2` is a contradiction.
- Dividing by a quantity is refused, and so are `1/2a` and `a/2/3`, which can be read two ways.
- An absolute value, with its multiplier and divisor, makes up a whole side, and can only be bounded from above. A minus turns that round, so `-|s|/2 >= -3` is taken.
- Brackets or bars around a sum can't hold further brackets or bars, apart from a knot's.
- Fractions that are too fine for 64 bits are refused, and never rounded. That's when, over their least common denominator, a comparison's multipliers add up to more than 9 billion, leaving out their signs, and counting a plain number as a billionth of its size. So `a/997 + b/991 + c/983 + d/977 <= 1` is taken, but not with `+ e/971` too.

### Knots' names

Brackets that follow a name hold its knot, which can be called almost anything, so `u(7/3)/2` is half of u(7/3). What a knot's braces hold is part of its name, and the page shows them, so `K_{n+1}` isn't `K_n+1`. A result is refused if the brackets and braces don't pair up in a name that has a brace, or is in a sum.

A `#` makes a connected sum, of up to 6 knots once its brackets are opened. A final `*` or `^*` on a knot or a summand means its mirror image. Neither has that meaning inside a longer name, as in `m(A # B)`, `-(A # B)`, `m(A**)` or `W_{3_1^*}`, or beside a second argument, as in `d(5_1, 3_1 # 4_1*)`. Each of those is one name, which keeps its order and its stars.

A comma inside braces or brackets is part of a knot's name, as in `T_{2,2n+1}` and `(-2,3,7)`. Any other comma begins a second argument, with one exception: a subscript of whole numbers, with no space after its commas, on a word with no digit, is read as if it had braces. So `T_2,3` is `T_{2,3}`, but `T_2, 3`, `T_2,n` and `11n_34,1` each have a second argument. The exception doesn't hold inside braces, or before more than a star, a prime, a round bracket, a comma or a `#`. The page shows `K_1, 2` as `K_{1},2`, to keep the two apart.

A value has one row, however its knot was spelled. Two spellings are the same knot only in these ways:

- **The order of a sum doesn't count.** `K**` is `K`, and `(A # B)*` is `A* # B*`.
- **Round brackets or braces around a whole knot or summand only group it,** so `(A # B) # C` is `A # B # C`. Around a sum, braces and square brackets are the same as round ones, even inside a longer name.
- **Braces after `_` or `^` can be left out** around one whole number or one word, which may have a sign, so `S^{3}_{-1}` is `S^3_-1`. Without braces, a subscript takes all the digits or letters that follow, but stops at a letter after a digit, so `K_{1}2` isn't `K_12`, and `K_{2n}` isn't `K_2n`. It takes in a further subscript too, so `W_3_1` is `W_{3_1}`. `^{*}` is `^*`, and `^{**}` is `^**`.
- **Spaces don't count** at either end, just inside braces, before a final star, or beside a round bracket, a minus or a sum's `#`, or beside a comma except as above. Elsewhere, several are the same as one.
- **Some signs can be typed in two ways.** `₁₂` is `_12`, `−` is `-`, `\#` is `#`, `\sigma` is `σ`, and `\tau` is `τ`.

### Laws

A law has one variable or two, and needs a quantity whose knot has them all. A variable may have a star, and stands for any knot, including a mirror image or a sum. The page assumes nothing about mirror images, so log what an invariant does in a mirror as a law.

A law is used wherever every knot that it would then mention is named by one of the day's entries in force. Naming a sum names its summands and their smaller sums, but naming a knot doesn't name its mirror image. So `for all K: u(K*) = u(K)` says nothing of 3₁ until 3₁* is named too, but `for all K: c(K*) >= 3` does.

A variable has to be a whole knot or summand, since the page can't know what a name such as `-K` means. So a law is refused in these cases:

- Another knot's name contains a variable, as `-K`, `m(K)*` and `K11n34` do under `for all K`. Capitals and small letters differ.
- A variable stands alone as a quantity, as in `for all n: f(n) = n`, or is an invariant's whole name.
- A variable is all that follows an underscore in a quantity's or an invariant's name, apart from primes, as in `a_{n}`, `aₙ`, `a_1_n'` and `g_n(n)` under `for all n`.

Log such a result knot by knot, or choose another letter if you meant something fixed. The name of an invariant, or of a quantity with no knot, is never filled in. So `genus(n)` works as you'd expect, but `a_{2n}` is one fixed number even under `for all n`.

### Signed values

A value is 0 or more unless its name is signed, so `tau(K) <= 0` settles τ(K) = 0 until τ is. **If you forget to make a name signed, true entries can settle a false value.** Type the name, such as `sigma`, in the Signed panel, and press **Mark as signed**. Pressing a name in that panel makes it unsigned again. The form also offers to make a name signed when one comparison gives that quantity alone a bound below 0, as `s = -2` and `|s| <= 1` do. If either change would alter any of today's ranges or standings, the page first says how, and asks.

A signed value starts at −∞ to ∞, and even "at least 0" needs a chain. Being signed goes by the name alone, so it covers both `s(K)` and a plain `s`. It isn't an entry, and holds on every day. It belongs to one diary, and is saved, exported, imported and erased with it.

## What follows from the entries

A value is listed only while a proved or tentative entry mentions it, by name or through a law. The total gap adds up upper − lower over the values that have both proved bounds, and the rest are called unbounded.

If a chain uses a law on a knot that none of its other entries names, it also cites the first entry in force that does, as only naming it. That entry is a source of any contradiction that the chain is in, and gives way like any other.

A suggested improvement moves one bound, as little as will do, and relies only on proved entries. It asks only for a number that can be logged, and never for a bound that would join a contradiction. It leaves out values that are in dispute, or would be.

### Contradictions

- **A contradiction sets one entry aside,** since anything would follow from it. That's a tentative entry if there's one among the sources, and otherwise the one that was proved last, or within a day, the one with the highest number. It comes back by itself when the contradiction goes, and may then set another aside.
- **When proved entries contradict each other, values are in dispute,** and don't count as settled. Those are the values in the contradiction's chain, and those drawn from its bounds. The same goes for the chain behind every other bound that the set-aside entry conflicts with, whenever that was proved, and its entries are listed too. Those bounds are found by using each of the entry's inequalities once, on the ranges in force and the bounds in the first chain. If it alone names a knot, the laws about that knot are used too, in as many rounds as there are entries involved.
- **A dispute follows bounds, and not entries.** So if one counterexample contradicts a proved law, what the law settled for other knots stays settled. But the sheet of a value that isn't in dispute warns if its proved chains cite any entry that's listed with a contradiction among proved entries, and names those entries.
- **A result that cancels to something false,** such as `a + b < a + b`, is a contradiction by itself. Its chain shows it as `a ≤ −1`, and if a is signed, as `a ≥ 0` too.
- **An entry is also set aside if its bounds run away.** That's when it narrows a quantity over 1,000 times, as `a < b` and `b < a` would, or raises a lower bound past a billion, or lowers an upper bound past minus a billion. Such an entry may be true, as `1000a <= 999b` is after `a <= 1000000` and `b <= a`. So the page only says that it can't follow, and no sheet warns of it. On signed values, `a < b` and `b < a` both stand until an entry gives them a bound, and that entry is set aside.

## Old diaries

A diary that an earlier version saved or exported still opens, with every entry, and is read by today's rules on all of its days. If it's from before there were signed names, it has none.

It may have a result that the form now refuses for a formula, its braces or brackets, a law's variables, or a sum of over 6 knots. That entry is shown as "not applied", with the reason, and a search for those words finds it. It can be retracted, but on no day does it give a bound, a contradiction or advice, or bring in a value or a knot.

It may also have a name that Try wrote without its braces, so that `K_n+1` or `T₂,2n+1` has a row apart from the knot that you meant, or `K₁,2` from `K_1, 2`. Retract that entry, and log it again.

## Limits

- **Some notation is misread without a warning.** `>= 3 (Owens)` is read as 3 times a quantity called Owens, and a band sum `#_b` as a connected sum. `n(n - 1)` and `gcd(a,b)` are each just one more unknown.
- **Laws take two arguments for one knot,** so `d(3_1, 5_1) = 1` brings in values such as u(3₁,5₁).
- **Signs that only look alike make different knots.** A pasted ∗ isn't `*`, and – isn't `-`.
- **Not every contradiction is found.** Bounds pass through one inequality at a time, so the page won't see that `a = b` and `a + b = 3` conflict. After `a <= 3`, `a <= c`, `c = 3` and `a >= 4`, c is settled, since the bound on a didn't come from it.
- **Very large bounds are left out,** namely an upper bound over a billion, and a lower bound under minus a billion.
- **The advice can miss a bound** on a knot that only a set-aside entry names.
- **The form can lose what you chose.** Try replaces a half-written result, and midnight replaces a chosen date.
- **In a large diary, the chart and the advice lag behind each change,** and say that they're working. You can carry on meanwhile, but no advice is shown until it's complete, and each change starts it again. With 1,288 knots that are linked by crossing changes, or 30 sums of six knots under three laws about sums, a change or a reload took under 2 seconds. The advice followed in about 7 and 40 seconds. It takes longer during a contradiction, and in a hidden tab.
- **Many set-aside entries slow the page down.** Making a name unsigned can set 600 aside in a diary of eight years, and then the page takes a few seconds, and its chart about a minute. Opposed laws that are dated before the first knot set aside every entry that names one, and with years of those the page stops answering.

## The code

`stet test` runs the tests, some of which need Chromium, and `stet prove` proves the claims. `stet release` writes the site to site/dist.

| In site/src | What it holds |
|-|-|
| logic/ | Ranges, inequalities, chains and their proofs, with no dates or knots |
| notation/ | Reading and printing results. reading.stet lists what's refused, and knots.stet the steps in reading a knot's name |
| research/ | The diary, its translation into inequalities, and its findings, history and advice |
| desk.stet, timeline.stet | The page's state, and the history that follows it |
| pacing.stet | The slices of time in which long work is done |
| views/ | What's drawn, with each view's tests |
| page_tests/ | Tests of the whole page, by topic |

The page uses Stet's look, data table, dialogs, toasts, popover, combobox and file button. Stet has no part for charts, so those are plain SVG. These parts were left:

- tree_view was left since a chain reuses its steps, and reads better as a numbered proof.
- MultiSelect was left since it takes a half-typed name when the field is left, and announces a removal before the page has asked about it.
- tabs were left since the switches change the data that's shown, and not the panel.
- panes were left since the two columns become one scrolling page on a phone.
- undo was left since restoring an old copy of the diary could erase another tab's entries. The page's Undo erases just the newest entry.
- zoomable, tooltips and shortcuts were left since the charts fit their panels, and the few commands are labeled buttons.
