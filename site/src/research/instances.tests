// Draws a law and some knots, and checks what the law becomes against trying every knot in it.
// Here a knot is how many times each of A, B, C and their mirror images is a summand, so nothing is
// sorted or split.
import ../logic/rules { Rule }
import ./findings { Findings }
import ./helpers { diary_of, march }
import ./theory { Theory }

type Count = Int where 0 <= it <= 2
type Counts = [Int; 6]

const summand_names = ["A", "A*", "B", "B*", "C", "C*"]
const no_knot: Counts = [0; 6]

fn spelled(knot: Counts) -> List<Text> {
  var summands = List<Text>()
  for i, count in knot { summands.append(List.filled(count, summand_names[i])) }
  summands
}

fn mirrored(knot: Counts) -> Counts { [knot[1], knot[0], knot[3], knot[2], knot[5], knot[4]] }

fn every_knot() -> List<Counts> {
  List
    .filled_by(729, n => [n % 3, n / 3 % 3, n / 9 % 3, n / 27 % 3, n / 81 % 3, n / 243])
    .filter(knot => knot != no_knot)
}

fn is_part_of(part: Counts, whole: Counts) -> Bool {
  for i, count in part {
    if count > whole[i] { return false }
  }

  true
}

// A multiple of u or g, of a sum of the law's variables and the fixed knot C. Any of those may have
// a star.
type Weight = Int where 1 <= it <= 2
type Use = absent | plain | starred
data Piece { weight: Weight, is_genus: Bool, firsts: [Use; 2], second: Use, fixed: Use }
type Pieces = List<Piece> where 1 <= it.size <= 2

// Says that u(J), or u(J # K), is at most the sum of the pieces, plus 1.
data Law { is_about_sums: Bool, pieces: Pieces, left_stars: (Bool, Bool), left_fixed: Use }

fn present(is_starred: Bool) -> Use {
  if is_starred { :starred } else { :plain }
}

// Each piece of "left − right ≤ 1", with its sign.
fn Law.signed_pieces(self) -> List<(Int, Piece)> {
  left = Piece {
    weight: 1,
    is_genus: false,
    firsts: [present(@left_stars.0), :absent],
    second: present(@left_stars.1),
    fixed: @left_fixed,
  }

  ([(1, left)] + @pieces.map(piece => (-1, piece))).map(((sign, piece)) => {
    (sign, Piece { ..piece, second: if @is_about_sums { piece.second } else { :absent } })
  })
}

fn Piece.name(self, summands: [Text]) -> Text {
  invariant_name = if @is_genus { "g" } else { "u" }
  if summands.is_empty() { invariant_name } else { "{invariant_name}({summands.join(" # ")})" }
}

fn Law.typed(self) -> Text {
  terms = @signed_pieces().map(((_, it)) => {
    summands = [(it.second, "K"), (it.fixed, "C"), (it.firsts[0], "J"), (it.firsts[1], "J")]
      .filter(pair => pair.0 != :absent)
      .map(((use, letter)) => "{letter}{if use == :starred { "*" } else { "" }}")
    "{it.weight} {it.name(summands)}"
  })

  "for all {if @is_about_sums { "J, K" } else { "J" }}: {terms[0]} <= {terms[1..].join(" + ")} + 1"
}

const fixed_knot: Counts = [0, 0, 0, 0, 1, 0]

fn Use.of(self, knot: Counts) -> Counts {
  match self {
    :absent => no_knot
    :plain => knot
    :starred => mirrored(knot)
  }
}

fn Piece.knot(self, first: Counts, second: Counts) -> Counts {
  var knot = @fixed.of(fixed_knot)
  for part in [@firsts[0].of(first), @firsts[1].of(first), @second.of(second)] {
    for i, count in part { knot[i] += count }
  }

  knot
}

// The weight of each quantity, in each instance that has only parts of the named knots.
fn Law.instances(self, named: [Counts]) -> List<Map<Text, Int>> {
  pieces = @signed_pieces()
  wholes = named + pieces.map(it => it.1.fixed.of(fixed_knot))
  known = Set.of(every_knot().filter(knot => wholes.any(whole => is_part_of(knot, whole))))
  tried = every_knot().filter(knot => known.has(knot) or known.has(mirrored(knot)))
  var instances = List<Map<Text, Int>>()
  for first in tried {
    for second in if @is_about_sums { tried } else { [no_knot] } {
      knots = pieces.map(it => it.1.knot(first, second))
      if not knots.all(knot => knot == no_knot or known.has(knot)) { continue }
      var weights = Map<Text, Int>()
      for i, (sign, piece) in pieces {
        weights.get_or_insert(piece.name(spelled(knots[i])), 0) += sign * piece.weight
      }

      instances.push(weights)
    }
  }

  instances
}

fn line(terms: [(Text, Int)], limit: Int) -> Text {
  "{terms.sorted().map(((name, weight)) => "{weight} {name}").join(" + ")} <= {limit}"
}

fn line_of(rule: Rule, theory: Theory) -> Text {
  terms =
    ([rule.target] + rule.others).map(it => (theory.names[it.quantity].typed(), Int(it.weight)))
  line(terms, rule.limit)
}

type Role = proved | tentative | retracted
data Mention { a: Count, b: Count, c: Count, stars: [Bool; 6], role: Role }
type Mentions = List<Mention> where it.size <= 3

fn Mention.knot(self) -> Counts {
  var knot = no_knot
  for i, count in [@a, @b, if @a + @b == 0 { max(@c, 1) } else { @c }] {
    for copy_number in 0..count { knot[2 * i + Int(@stars[2 * i + copy_number])] += 1 }
  }

  knot
}

// The law is the second entry, so that it has knots both before and after it.
fn findings_of(law: Law, mentions: [Mention]) -> Findings {
  var texts = mentions.map(it => "c({spelled(it.knot()).reversed().join("#")}) >= 0")
  var roles = mentions.map(it => it.role)
  texts.insert(min(1, texts.size), law.typed())
  roles.insert(min(1, roles.size), :proved)
  var diary = diary_of(texts.map(text => text[..]))
  for index, role in roles {
    if role == :tentative { diary.mark(index + 1, :tentative, march(9)) }
    if role == :retracted { diary.mark(index + 1, :retracted, march(9)) }
  }

  Findings(diary, march(31))
}

test "a law gives an inequality for each way to put named knots in it, and no others" (
  law: Law,
  mentions: Mentions,
) {
  set_time_limit(120s)
  theory = findings_of(law, mentions).theory.value
  rules = theory.book.rules.filter(rule => rule.entry == min(2, mentions.size + 1))
  var expected = Set<Text>()
  for weights in law.instances(mentions.map(it => it.knot())) {
    terms = weights.map((name, weight) => (name, weight)).filter(term => term.1 != 0)
    if not terms.is_empty() { expected.add(line(terms, 1)) }
  }

  expect Set.of(rules.map(rule => line_of(rule, theory))) == expected
}

test "a law's values are listed for just the knots that standing entries name" (
  law: Law,
  mentions: Mentions,
) {
  set_time_limit(120s)
  findings = findings_of(law, mentions)
  standing = mentions.filter(it => it.role != :retracted).map(it => it.knot())
  expected = standing.map(knot => "c({spelled(knot).join(" # ")})")
    + law.instances(standing).flat_map(weights => weights.keys())
  expect findings.cases().map(case => findings.theory.names[case.quantity].typed()).sorted()
    == Set.of(expected).keys().sorted()
}
