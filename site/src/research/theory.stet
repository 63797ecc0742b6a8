// Translates a diary's entries into rules. It takes them all, whatever their status, so that a
// retraction changes which rules are in force and nothing else. A rule's subjects are its knots, so
// it's in force only while those are named. A saved law that misuses a variable is left out, and so
// gives no rules and names no knots.
import ../logic/ranges { Bound }
import ../logic/rulebook { Rulebook }
import ../notation/names { Knot, Name, lower_digits }
import ../notation/reading { misused_variable }
import ../notation/statements { Reality, Relation, Statement, are_true_in }
import ./diary { Diary }
import ./laws
import ./translation { Quantities, lists_values }

// An entry, or one instance of a law, with the knots and the quantities that it mentions.
pub data Instance {
  entry: Int,
  relations: ProofOnly<List<Relation>>,
  knots: List<Int>,
  quantities: List<Int>,
}

pub type Theory {
  // Each quantity's name, by its index.
  pub readonly names: List<Name>,
  // Each knot, by its index.
  knots: List<Knot>,
  pub readonly book: Frozen<Rulebook>,
  pub readonly instances: List<Instance>,
  // The entries that name each knot, by its index.
  namers: List<List<Int>>,
}
  claim is_faithful(@book.value, @instances, @names)
  // No quantity is known under two indexes.
  claim every later in 0..@names.size {
    every earlier in 0..later { @names[earlier] != @names[later] }
  }

// Each entry's rules hold of just those numbers that make its instances true.
pub spec fn is_faithful(book: Rulebook, instances: [Instance], names: [Name]) -> Bool {
  every reality: Reality {
    every truth: List<Size> {
      if lists_values(truth, names, reality) {
        every entry: Int {
          book.bears_out(entry, truth) == is_right(instances, entry, reality)
        }
      }
    }
  }
}

pub spec fn is_right(instances: [Instance], entry: Int, reality: Reality) -> Bool {
  every instance in instances {
    if instance.entry == entry { are_true_in(instance.relations, reality) }
  }
}

// Each instance is just what its entry says, except that a law's may be about other knots.
pub spec fn come_from(instances: [Instance], diary: Diary) -> Bool {
  every instance in instances {
    diary.entries.get(instance.entry - 1) is some(entry)
      and if entry.statement() returns statement {
        laws.differ_only_in_knots(instance.relations, statement.relations)
          and if statement.variables.is_empty() { instance.relations == statement.relations }
      }
  }
}

pub fn Theory.new(diary: Diary) -> Theory {
  claim come_from(result.instances, diary)

  var applied = diary.entries.map(entry => (entry.number, entry.statement()))
  applied.retain(((_, statement)) => misused_variable(statement) is none)
  var draft = Draft {}
  for (entry, statement) in applied { draft.name_knots(entry, statement) }
  knots = draft.knots.keys()
  for (entry, statement) in applied {
    invariant come_from(draft.instances, diary)

    for choice in laws.choices(statement.variables, knots) {
      draft.add(entry, laws.filled_in(statement, choice))
    }
  }

  Draft { quantities, book, instances, namers, .. } = take draft
  Theory { names: quantities.names, knots, book: Frozen.of(book), instances, namers }
}

// The quantities that some entries mention, by name or through a law about knots that they name.
pub fn Theory.mentioned_by(self, is_counted: fn(Int) -> Bool) -> List<Int> {
  claim every quantity in result { 0 <= quantity < @names.size }

  is_named = @namers.map(entries => entries.any(is_counted))
  var is_mentioned = List.filled(@names.size, false)
  for instance in @instances {
    if is_counted(instance.entry) and instance.knots.all(knot => is_named[knot]) {
      for quantity in instance.quantities { is_mentioned[quantity] = true }
    }
  }

  List.filled_by(@names.size, quantity => quantity).filter(quantity => is_mentioned[quantity])
}

pub fn Theory.printed(self, bound: Bound) -> Text {
  sign = if bound.side == :lower { "≥" } else { "≤" }
  "{@names[bound.quantity].printed()} {sign} {bound.value}"
}

// These knots as they're shown, leaving out any that's named just by naming a larger one.
pub fn Theory.printed_knots(self, indexes: [Int]) -> List<Text> {
  knots = Set.of(indexes).map(index => @knots[index])
  within = knots.flat_map(knot => laws.knots_within(knot).filter(it => it != knot))
  knots.filter(knot => not within.has(knot)).map(knot => lower_digits(knot.typed()))
}

type Draft {
  knots: Map<Knot, Int> = Map(),
  namers: List<List<Int>> = [],
  quantities: Quantities = Quantities(),
  instances: List<Instance> = [],
  book: Rulebook = Rulebook(),
}
  claim is_faithful(@book, @instances, @quantities.names)

fn Draft.name_knots(edit self, entry: Int, statement: Statement) {
  claim identical(@instances, old @instances)

  for name in statement.names() {
    fixed = Knot(name.knot.summands.filter(summand => not statement.variables.has(summand)))
    for knot in laws.knots_within(fixed) {
      index = copy @knots.get_or_insert(knot, @namers.size)
      if index == @namers.size { @namers.push([]) }
      @namers[index].push(entry)
      @book.name(entry, index)
    }
  }
}

// An instance that would bring in a new knot is left out, or a law could go on making them.
fn Draft.add(edit self, entry: Int, relations: [Relation]) {
  claim every instance in @instances {
    (old @instances).has(instance) or (instance.entry == entry and instance.relations == relations)
  }

  names = relations.flat_map(relation => relation.names())
  var knots = List<Int>()
  for name in names {
    if not name.knot.summands.is_empty() { knots.push(@knots.get(name.knot) else return) }
  }

  quantities = names.map(name => @quantities.index(name))
  @instances.push(Instance { entry, relations: proof_only(relations), knots, quantities })
  @book.add_all(entry, @quantities.translate(relations), knots)
}
