// Draws a law and some knots, and checks what the law becomes against trying every knot in it.
// Here a knot is how many times each of A, B and C is a summand, so nothing is sorted or split.
import ../logic/rules { Rule }
import ./findings { Findings }
import ./helpers { diary_of, march }
import ./theory { Theory }

type Count = Int where 0 <= it <= 2
type Counts = [Int; 3]

fn spelled(knot: Counts) -> List<Text> {
  List.filled(knot[0], "A") + List.filled(knot[1], "B") + List.filled(knot[2], "C")
}

fn every_knot() -> List<Counts> {
  List.filled_by(26, index => [(index + 1) % 3, (index + 1) / 3 % 3, (index + 1) / 9])
}

fn is_part_of(part: Counts, whole: Counts) -> Bool {
  part[0] <= whole[0] and part[1] <= whole[1] and part[2] <= whole[2]
}

// A multiple of u or g, of a sum of the law's variables and the fixed knot C.
type Weight = Int where 1 <= it <= 2
type Bit = Int where 0 <= it <= 1
data Piece { weight: Weight, is_genus: Bool, firsts: Count, seconds: Bit, fixed: Bit }
type Pieces = List<Piece> where 1 <= it.size <= 2

// Says that u(J), or u(J # K), is at most the sum of the pieces, plus 1.
data Law { is_about_sums: Bool, pieces: Pieces, is_left_fixed: Bool }

// Each piece of "left − right ≤ 1", with its sign.
fn Law.signed_pieces(self) -> List<(Int, Piece)> {
  seconds = Int(@is_about_sums)
  left = Piece { weight: 1, is_genus: false, firsts: 1, seconds, fixed: Int(@is_left_fixed) }
  [(1, left)] + @pieces.map(piece => (-1, Piece { ..piece, seconds: piece.seconds * seconds }))
}

fn Piece.name(self, summands: [Text]) -> Text {
  invariant_name = if @is_genus { "g" } else { "u" }
  if summands.is_empty() { invariant_name } else { "{invariant_name}({summands.join(" # ")})" }
}

fn Law.typed(self) -> Text {
  terms = @signed_pieces().map(((_, it)) => {
    summands: List<Text> =
      List.filled(it.seconds, "K") + spelled([0, 0, it.fixed]) + List.filled(it.firsts, "J")
    "{it.weight} {it.name(summands)}"
  })

  "for all {if @is_about_sums { "J, K" } else { "J" }}: {terms[0]} <= {terms[1..].join(" + ")} + 1"
}

// The weight of each quantity, in each instance that has only parts of the named knots.
fn Law.instances(self, named: [Counts]) -> List<Map<Text, Int>> {
  own: List<Counts> = if @signed_pieces().any(it => it.1.fixed == 1) { [[0, 0, 1]] } else { [] }
  known = every_knot().filter(knot => (named + own).any(whole => is_part_of(knot, whole)))
  var instances = List<Map<Text, Int>>()
  for first in known {
    for second in known {
      var weights = Map<Text, Int>(), is_known = true
      for (sign, piece) in @signed_pieces() {
        var knot: Counts = [0, 0, piece.fixed]
        for i in 0..3 {
          knot[i] += piece.firsts * first[i] + piece.seconds * second[i]
        }

        is_known = is_known and (knot == [0, 0, 0] or known.has(knot))
        weights.get_or_insert(piece.name(spelled(knot)), 0) += sign * piece.weight
      }

      if is_known { instances.push(weights) }
    }
  }

  instances
}

fn line(terms: [(Text, Int)], limit: Int) -> Text {
  "{terms.sorted().map(((name, weight)) => "{weight} {name}").join(" + ")} <= {limit}"
}

fn line_of(rule: Rule, theory: Theory) -> Text {
  terms =
    ([rule.target] + rule.others).map(it => (theory.names[it.quantity].typed(), Int(it.weight)))
  line(terms, rule.limit)
}

type Role = proved | tentative | retracted
data Mention { a: Count, b: Count, c: Count, role: Role }
type Mentions = List<Mention> where it.size <= 3

fn Mention.knot(self) -> Counts {
  [@a, @b, if @a + @b == 0 { max(@c, 1) } else { @c }]
}

// The law is the second entry, so that it has knots both before and after it.
fn findings_of(law: Law, mentions: [Mention]) -> Findings {
  var texts = mentions.map(it => "c({spelled(it.knot()).reversed().join("#")}) >= 0")
  var roles = mentions.map(it => it.role)
  texts.insert(min(1, texts.size), law.typed())
  roles.insert(min(1, roles.size), :proved)
  var diary = diary_of(texts.map(text => text[..]))
  for index, role in roles {
    if role == :tentative { diary.mark(index + 1, :tentative, march(9)) }
    if role == :retracted { diary.mark(index + 1, :retracted, march(9)) }
  }

  Findings(diary, march(31))
}

test "a law gives an inequality for each way to put named knots in it, and no others" (
  law: Law,
  mentions: Mentions,
) {
  set_time_limit(120s)
  theory = findings_of(law, mentions).theory.value
  rules = theory.book.rules.filter(rule => rule.entry == min(2, mentions.size + 1))
  var expected = Set<Text>()
  for weights in law.instances(mentions.map(it => it.knot())) {
    terms = weights.map((name, weight) => (name, weight)).filter(term => term.1 != 0)
    if not terms.is_empty() { expected.add(line(terms, 1)) }
  }

  expect Set.of(rules.map(rule => line_of(rule, theory))) == expected
}

test "a law's values are listed for just the knots that standing entries name" (
  law: Law,
  mentions: Mentions,
) {
  set_time_limit(120s)
  findings = findings_of(law, mentions)
  standing = mentions.filter(it => it.role != :retracted).map(it => it.knot())
  expected = standing.map(knot => "c({spelled(knot).join(" # ")})")
    + law.instances(standing).flat_map(weights => weights.keys())
  expect findings.cases().map(case => findings.theory.names[case.quantity].typed()).sorted()
    == Set.of(expected).keys().sorted()
}
