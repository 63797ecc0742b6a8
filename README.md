# Bounds Research Diary

A diary for someone who is narrowing down unknown whole numbers, such as the unknotting numbers of knots. Log a bound or a relation, as proved or tentative. The page carries it through everything else in the diary, announces what it settles, charts the gaps over time, and shows which single improvement would settle the most other cases.

It's written in Stet, whose pages are experimental. It has no server, and keeps the diary in your browser, so use Export for a backup. The browser asks before you leave a half-written result or note, or changes that it couldn't save. It has been tried only in Chromium.

    stet run --watch    # serves the page, and needs Node 22.15 or later
    stet test           # some of the tests need Chromium
    stet prove
    stet release        # writes the site to site/dist

## Using it

The page opens on an example, which is kept apart from your own diary. As you type a result, the form says what it would do.

| To log | Write |
|-|-|
| Bounds | `u(10_11) <= 3`, `u(10_11) > 1`, `2 <= u(10_47) <= 3` or `u(7_4) = 2` |
| A relation | `u(3_1 # 4_1) <= u(3_1) + u(4_1)` or `\|u(7_1) - u(5_1)\| <= 1` |
| A law, for every knot that you name | `for all K: g_4(K) <= u(K)` |
| Halves and other fractions | `for all K: \|sigma(K)\|/2 <= g_4(K)` or `for all K: u(K) <= (c(K) - 1)/2` |
| A multiple of an absolute value or a sum | `2\|tau(A)\| <= n` or `2(g(A) + 1) <= c(A)` |
| A law about connected sums | `for all J, K: u(J # K) <= u(J) + u(K)` |
| A value of a signed invariant | `sigma(3_1) = -2` |
| A law about mirror images | `for all K: sigma(K*) = -sigma(K)` |

- Choose a value to see the chain behind each of its bounds.
- Choose an entry to see what rests on it, and to retract it, reinstate it, or mark it as proved or tentative.
- Slide the chart back to see an earlier day. A retraction counts from the day on which it's made.

In a large diary, the chart and "What to prove next" follow a while after each change, and say that they're working. You can type, log and retract meanwhile. No advice is shown until it's complete, and each change starts it again. With 1,288 knots that are linked by crossing changes, or 30 sums of six knots under three laws about sums, an import, an entry or a reload took under 2 seconds in Chromium. The advice followed in about 7 and 40 seconds. It takes longer during a contradiction, and in a hidden tab, whose timers the browser slows.

Some LaTeX is understood, such as `\leq` and `10_{11}`, but not `\left`. A `#` makes a connected sum only at the top of a knot's name. Inside a longer name's brackets or braces, as in `u(\overline{3_1 # 5_1})`, or beside a second argument, as in `d(5_1, 3_1 # 4_1)`, it's just part of one name, which keeps its order.

Outside a knot's name, braces are dropped, so a result is refused if it has a plus, a minus or a slash inside them, as `a_{n+1} <= 5`, `a - {b + c} <= 4` and `a_{n/2} <= 5` do.

### Knots' names

A knot can be called almost anything. What its braces hold is part of its name, and the page shows them, so `K_{n+1}` isn't `K_n+1`, `K(\frac{11}{3})` isn't `K(\frac{1}{13})`, and `W_{3_1^*}` isn't the mirror image `W_{3_1}^*`. A result is refused if the brackets and braces don't pair up in a name that has a brace, or is in a sum.

A comma inside braces or brackets is part of a knot's name, and that knot has sums and a mirror image like any other, as `T_{2,2n+1}` and `C_{2,1}(4_1)` do. Any other comma begins a second argument, with one exception: **a subscript of whole numbers, with no space after its commas, on a word with no digit, is read as if it had braces.** So `T_2,3` is `T_{2,3}`, but `T_2, 3`, `T_2,n`, `K_1,3_1` and `11n_34,1` each have a second argument. The exception doesn't hold inside braces, or before more than a star, a prime, a round bracket, a comma or a `#`. The page shows `K_1, 2` as `K_{1},2`, to keep the two apart.

Two spellings are the same knot only in these ways, and those under Mirror images:

- **Braces after `_` or `^` can be left out** around one whole number or one word, which may have a sign: `10_{11}` is `10_11`, and `S^{3}_{-1}` is `S^3_-1`. Without braces, a subscript takes all the digits or letters that follow, but stops at a letter after a digit. So `K_{1}2` isn't `K_12`, and `K_{2n}` isn't `K_2n`. It takes in a further subscript too, so `W_3_1` is `W_{3_1}`. `^{*}` is `^*`, and `^{**}` is `^**`.
- **Braces around a whole knot or summand only group it,** so `{3_1 # 4_1}^*` is `3_1* # 4_1*`. Around a sum, braces and square brackets are the same as round ones, even inside a longer name.
- **The order of a sum doesn't count.**
- **Spaces don't count** at either end, just inside braces, before a final star, or beside a round bracket, a minus or a sum's `#`, or beside a comma except as above. Elsewhere, several are the same as one.
- **Some signs can be typed in two ways:** `₁₂` is `_12`, `−` is `-`, `\#` is `#`, `\sigma` is `σ`, and `\tau` is `τ`.

Saved diaries are read by these rules. Try once wrote names without their braces. Its `T₂,3` is still `T_{2,3}`, but a saved `K_n+1` or `T₂,2n+1` now has a row of its own, and its `K₁,2` isn't `K_1, 2`. If you meant the other name, retract that entry and log it again.

### Halves and multiples

Write them as a textbook does, in a law or a plain result. The page shows a result as you wrote it, and never multiplies it out, though it leaves out a `*` and a multiplier of 1.

- A number before an absolute value, or before a sum in round brackets, multiplies it, with or without a `*`: `2|tau(K)|`, `2*(g(K) + 1)`.
- A `/` and a number after a term, an absolute value or such brackets divides it: `s(K)/2`, `3c(K)/2`, `7/2`, `|sigma(K)|/2`, `(c(K) - 1)/2`. Each term of a sum may have its own divisor. Division is exact, and values are still whole numbers, so `x <= 7/2` gives x ≤ 3, and `2x = 7/2` is a contradiction.
- Multipliers and divisors are 1 to 1,000. A minus may stand before any of these forms, and brackets need no number, as in `a - (b + c)`.
- An absolute value, with its multiplier and divisor, makes up a whole side, and can only be bounded from above. A minus turns that round, so `-|s|/2 >= -3` is taken, and `-|s|/2 <= -3` isn't.
- Brackets or bars around a sum can't hold further brackets or bars, apart from a knot's.
- Dividing by a quantity is refused, and so are `1/2a` and `a/2/3`, which can be read two ways. `\frac` isn't understood.
- Brackets that follow a name hold its knot, and a slash there is part of the knot's name. So `u(7/3)/2` is half of u(7/3), and `n(n - 1)/2` is half of a quantity, and not of a product.

A comparison is also refused if its fractions are too fine to be worked out exactly. That's when, over their least common denominator, its quantities' multipliers add up to more than 9 billion, leaving out their signs. A plain number counts as a billionth of its size. So `a/997 + b/991 + c/983 + d/977 <= 1` is taken, but not with `+ e/971` too.

### A limit on formulas

The page can't work out `max`, `min`, `floor`, `ceil`, `abs` or `sqrt`. A result is refused if one of them, in capitals or not, is the whole name before a bracket, as in `x <= Max(a,b)` or `x <= sqrt{n}`, or before a round bracket inside a knot's name. Other names are taken, such as `maxtb(3_1)`, `min_g(3_1)` and a plain `max`. So any other function, such as `gcd(a,b)`, is just one more unknown.

### Signs

A value is 0 or more, unless you mark its name as signed. To do that, type the name, such as `sigma` or `n`, in the Signed panel, and press Mark as signed. That panel lists the signed names, and pressing one unmarks it. The form also offers to mark a name when one of a result's comparisons gives that quantity alone a bound below 0, as `s = -2`, `-4 <= s` and `|s| <= 1` do.

- A signed value starts at −∞ to ∞, and every bound on it needs a chain, even "at least 0".
- A mark says what a name means. It isn't an entry, has no date, and holds on every day. It belongs to one diary, and is saved, exported, imported and erased with it. Nothing is signed until you say so, in old diaries too.
- If marking or unmarking would change any of today's ranges or standings, the page first says how, and asks. Unmarking gives back exactly what was shown before.

### Mirror images

A final `*` or `^*` on a knot or a summand means its mirror image. `K**` is `K`, and `(A # B)*` is `A* # B*`. Round brackets that hold a whole summand only group it, so `(A # B) # C` is `A # B # C`. A value has one row, however its knot was spelled. `-(A # B)` and `m(A # B)` stay single names.

Inside a single name, stars and brackets stay as they're written, so `m(A**)` isn't `m(A)`. That goes for a name with a second argument too: `d(3_1, 5_1*)` isn't taken for a mirror image of both knots. Brackets around a list, as in `(-2,3,7)`, are part of the knot's name. A sum can have up to 6 knots once its brackets are opened.

The page assumes nothing more, so log what an invariant does in a mirror as a law. A law's variable may have a star, and stands for any knot, including a mirror image or a sum. Naming a knot doesn't name its mirror image, and a law is used wherever every knot that it would then mention is named. So `for all K: u(K*) = u(K)` says nothing of 3₁ until 3₁* is named too, but `for all K: c(K*) >= 3` does.

Old diaries are read in the same way, so a saved law that wasn't applied only because of a star now applies, from its own day.

### A limit on laws

A law's variable has to be a whole knot or summand, with or without a star, since the page can't know what a name such as `-K` means. A law is refused if:

- a knot's name in it, or a summand's, contains one of its variables without being one of them or its mirror image, as `-K`, `m(K)*` and `K11n34` do under `for all K`. Capitals and small letters differ.
- a variable stands alone as a quantity, as in `for all n: f(n) = n`, or is an invariant's whole name, as in `for all K: u(K) <= K(3_1)`.
- a variable is the whole subscript of a quantity's or an invariant's name, as in `a_n`, `a_{n}`, `aₙ` and `g_n(n)` under `for all n`. That's all that follows an underscore, apart from primes, so `a_n'` and `a_1_n` count too.

Log such a result knot by knot, as in `u(-5_1) = u(5_1)`, or choose another letter if you meant something fixed, as in `for all J: u(J # K11n34) <= u(J) + 1`. The name of an invariant, or of a quantity with no knot, is never filled in. One that only contains the letter is allowed and stays fixed, so `genus(n)` and `w_{Kh}(K)` work as you'd expect, but `a_{2n}` is one fixed number even under `for all n`.

A saved or exported diary that has such a law, a result with such a formula or such braces, or a bracketed sum of over 6 knots, still opens, with every entry. That entry is marked "not applied", with the reason, and a search for those words finds it. It can be retracted, but on no day does it give a bound, a contradiction or advice, or bring in a value or a knot.

## The rules, and what's proved

The page reads each entry, fills a law in with knots to make its *instances*, and turns those, and each plain result, into linear inequalities, called its *rules*. An entry that's not applied has none. The main theorems are in [guarantees.stet](site/src/logic/guarantees.stet) and [findings.stet](site/src/research/findings.stet).

All of the proofs share these limits:

- **They start once an entry has been read and filled in.** Which knot a name means, which knots an entry names, and which go into a law are only tested. So below, an entry is "right" if it's true as the page read it. [REVIEWS.md](REVIEWS.md) has some names that the page misreads.
- **They take each value to be 0 or more, unless you've marked its name as signed.** If you forget a mark, true entries can settle a false value.
- **They end before anything is drawn or saved,** and don't say that the page answers, or how soon.

These are proved:

- **Every bound has a chain of entries that justifies it,** except an unsigned value's "at least 0", which needs none. If the cited entries are right, so is the bound. Each step uses one entry and earlier steps, and gives the bound or something that a later step uses. If a step uses a law on a knot, the chain cites an entry in force that names that knot.
- **Nothing assumes that a signed value is 0 or more.** Each promise here holds however negative the signed values really are.
- **Marking a name and then unmarking it gives back the same diary.** Neither touches an entry or another name's mark. That the page then shows the same is only tested.
- **Retracting an entry removes exactly the conclusions that have no other support.** No chain cites a retracted entry, and a bound stays as long as any chain of the entries in force supports it. An entry is in force unless it's retracted, or set aside as below.
- **Tentative results never make a value proved.** If the entries marked proved are right, so is every proved bound and settled value, however wrong the other entries are. No tentative entry sets a proved one aside. For proved bounds, a law reaches just the knots that the day's proved entries in force name.
- **Each contradiction that the page finds comes with its sources.** An entry is set aside only with the chain that ran into trouble. If that chain puts a lower bound above an upper one, it cites that entry, and the entries that it cites can't all be right. The entries left in force give no such crossed bounds, but they may still contradict each other in a way that the page can't see. Decisions, below, has examples, and the rule for which entry gives way, which is proved too.
- **An entry that conflicts with nothing is accepted, unless its bounds run away.** They count as running away only if it raised a lower bound past a billion, lowered an upper bound past minus a billion, or narrowed one quantity over 1,000 times.
- **Each listed value has the standing that fits it.** It's in dispute just when the rule under Decisions says so, though finding the other bounds that an entry conflicts with is only tested. Otherwise it's settled if its proved bounds meet, tentative if only its tentative bounds do, and else open. Its tentative range lies within its proved one, and is right if all the proved and tentative entries are.
- **Turning a result into rules keeps its meaning.** The rules are true of just the same numbers as the result, or as a law's instances. Division is exact, so opening brackets and clearing fractions round nothing, even in a strict comparison. An instance differs from its law only in its knots.
- **Changing an entry's status leaves its past alone.** Retracting, reinstating or re-marking an entry changes no entry's status on an earlier day, and reinstating gives it the status that it last had. What an earlier day shows can still change, if you log a result with an earlier date, or mark or unmark a name.
- **No entry is lost or rewritten.** Only Undo takes one out of a diary. Its result, its date and its first status never change, and its note changes only when you edit it. Import, Erase and Reset replace the whole diary.
- **An improvement promises no false value.** If the proved entries are right, and so is the suggested bound, so is each value that it would settle. That it's the best improvement is only tested.

These are only tested:

- Reading what's typed. Generated results, with brackets, bars and divisors, are typed out in two spellings, and their rules are compared with plain arithmetic on all small numbers. So are sums in braces, unless they're refused. Generated names that mean different things have to be shown differently, as does every short name with braces. Knots with all sorts of things in their braces have to have sums and a mirror image, but not with a second argument. Each formula's name is tried in each place where a name can stand.
- That what Try writes is about the value that it suggested, on generated odd names.
- That a result is shown in the form in which it was typed, on those generated results too.
- Which fractions are refused as too fine, and that the rest overflow nothing. Generated sums with large divisors are tried on values up to a billion.
- That respelling a knot changes no finding. Generated sums with stars and brackets have to be read as the knots that were meant, and generated diaries are compared with respelled copies, day by day.
- That every applied entry has its instances, which knots and mirror images go into a law's, and which values are listed. Generated laws, with and without stars, are compared with trying every named knot and its mirror image in them.
- That a law's variable is never taken for one fixed knot or number, and that a saved diary with a refused law still opens. Generated laws have to give the same findings whatever letters they're written with.
- That bounds which run away are always stopped, and quickly even for a law with many knots, and that a result which cancels to something false is set aside.
- That a value which isn't in dispute rests on no bounds that one proved entry contradicts, on small generated diaries.
- That a day's proved bounds, chains, disputes and advice are exactly those of a diary of just that day's proved entries, and that a retracted or later entry changes none of a day's findings. Generated diaries with laws are compared with those smaller ones.
- That the entries which a chain cites give its bound by themselves, and that none is cited for naming a knot if another of them names it.
- The warning that a value rests on a source of a contradiction.
- That a change of status leaves an earlier day's findings alone, and that moving from day to day gives what starting afresh does.
- That logging an improvement settles just the open values that it promised, and that no other bound does better. Both are tried by really logging bounds in small generated diaries.
- That the search for advice, with its short cuts, gives just what a plain search does, on generated diaries. That the page answers while it searches, and shows only complete advice about the diary as it stands, is tested with a stopwatch that makes all work slow. The times above were measured by hand.
- The history and the announcements, on generated diaries too.
- Saving, the offer to mark a name, the questions before a mark changes a range or anything is lost, the date that the page gives to a change, and all that's drawn.

These are checked as the page runs:

- A diary that's opened or imported has its entries numbered in order, their marks in order of date, and results and signed names that can be read. Otherwise it's refused.
- An absolute value is only bounded from above, and no sum overflows. The reader's limits are meant to ensure both, and if they didn't, the page would report an error and not a wrong bound.

## Decisions where the brief was silent

- **A contradiction sets one entry aside,** since anything would follow from it. That's a tentative entry if there's one among the sources, and otherwise the one that was proved last, or within a day, the one with the highest number. It comes back by itself when the contradiction goes. So a retraction can let one entry back in, and that one can set another aside.
- **When proved entries contradict each other,** the values in that chain, and those drawn from its bounds, are in dispute and don't count as settled. The same goes for the chain behind every other bound that the entry set aside conflicts with, whenever that bound was proved, and its entries are listed too. Those bounds are found by using each of the entry's inequalities once, on the ranges in force and the bounds in the first chain. If it alone names a knot, the laws about that knot are used too, in as many rounds as there are entries involved.
- **A dispute follows bounds, and not entries.** So if one counterexample contradicts a proved law, what the law settled for other knots stays settled. Nor is every contradiction found: after `a <= 3`, `a <= c`, `c = 3` and `a >= 4`, c is settled, since the bound on a didn't come from it.
- **A value's sheet warns if its proved chains cite a source of a contradiction among proved entries,** and names those sources, unless the value is in dispute already. Its standing doesn't change. Every entry that's listed with the contradiction counts. Bounds that run away give no warning.
- **A result that cancels to something false,** such as `a + b < a + b`, is a contradiction by itself. Its chain shows it as `a ≤ −1`, and if a is signed, as `a ≥ 0` too.
- **Fractions that are too fine are refused,** and never rounded. The page's arithmetic has 64 bits, and a sum has to fit in them with each quantity at a billion. The limit is under Halves and multiples, above.
- **A quantity is 0 or more, unless it's signed.** So `tau(K) <= 0` settles τ(K) = 0 until τ is marked. A mark goes by the name alone, so marking s covers both `s(K)` and a plain `s`.
- **Unmarking a name can set many entries aside.** With some 600 of them, in a diary of eight years, the page takes a few seconds, and its chart about a minute.
- **Bounds pass through one inequality at a time.** The page doesn't add inequalities together or split into cases, so it won't see that `a = b` and `a + b = 3` conflict.
- **Bounds run away** if one entry narrows a quantity over 1,000 times, as `a < b` and `b < a` would, or raises it past a billion, or lowers it past minus a billion. That entry is set aside too, even if it's true and would only have closed a very wide range slowly, as `1000a <= 999b` would after `a <= 1000000` and `b <= a`. So the page says that it can't follow, and doesn't call it a contradiction. An upper bound over a billion is left out, and so is a lower bound under minus a billion. Signed values that have no bound have none to run away, so `a < b` and `b < a` both stand until an entry gives them one, and that entry is set aside.
- **A law reaches the knots that the day's entries name,** and their summands. For proved bounds, only proved entries count, and for tentative ranges the tentative ones do too. An entry that's retracted, later, set aside or not applied names none. A value is listed only while standing entries mention it. `A # B` is `B # A`.
- **Naming a knot is support.** If a chain uses a law on a knot that none of its other entries names, it also cites the first entry in force that does, as only naming it. That entry is a source of any contradiction that the chain is in, and gives way like any other. So if earlier laws fail for a knot, it's the entry that names it which is set aside. Opposed laws that are dated before the first knot therefore set aside every entry that names one, and with years of such entries the page stops answering.
- **The total gap** adds up upper − lower, over the values that have both proved bounds. The rest are called unbounded.
- **An improvement** moves one bound, as little as will do, and relies only on proved entries. It asks only for a number that can be logged, so from −1,000,000 to 1,000,000, and leaves out values that are in dispute or would be. It never asks for a bound that would join a contradiction.

## The code

| In site/src | |
|-|-|
| logic/ | Ranges, rules, chains and their proofs. It knows nothing of dates, and a knot is just a rule's "subject" |
| notation/ | Reading, printing and multiplying out results |
| research/ | The diary, its translation into rules, and its findings, history and advice |
| desk.stet | The page's state |
| pacing.stet | The slices of time in which long work is done |
| views/ | What's drawn |

The page uses Stet's look, data table, dialogs, toasts, popover, combobox and file button. Stet has no part for charts, so those are plain SVG. These parts were left:

- tree_view, since a chain reuses its steps, and reads better as a numbered proof.
- the combobox's MultiSelect, for the signed names, since it takes a half-typed name when the field is left, and announces a removal before the page has asked about it.
- tabs, since the switches change the data that's shown, and not the panel.
- panes, since the two columns become one scrolling page on a phone.
- undo, since restoring an old copy of the diary could erase another tab's entries. Undo erases just the newest entry.
- zoomable, tooltips and shortcuts, since the charts fit their panels, and the few commands are labeled buttons.
