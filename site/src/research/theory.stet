// Translates a diary's entries into rules. It takes them all, whatever their status, so that a
// retraction changes which rules are in force and nothing else. The one exception is a saved law
// that misuses a variable, which gives no rules and names no knots.
import ../logic/ranges { Bound }
import ../logic/rulebook { Rulebook }
import ../notation/names { Knot, Name }
import ../notation/reading { misused_variable }
import ../notation/statements { Relation, Statement }
import ./diary { Diary }
import ./laws
import ./translation { Quantities }

// An entry, or one instance of a law, with the knots and the quantities that it mentions.
data Instance { entry: Int, knots: List<Int>, quantities: List<Int> }

pub type Theory {
  // Each quantity's name, by its index.
  pub readonly names: List<Name>,
  pub readonly book: Frozen<Rulebook>,
  instances: List<Instance>,
  // The entries that name each knot, by its index.
  namers: List<List<Int>>,
}

pub fn Theory.new(diary: Diary) -> Theory {
  var applied = diary.entries.map(entry => (entry.number, entry.statement()))
  applied.retain(((_, statement)) => misused_variable(statement) is none)
  var draft = Draft {}
  for (entry, statement) in applied { draft.name_knots(entry, statement) }
  knots = draft.knots.keys()
  for (entry, statement) in applied {
    for choice in laws.choices(statement.variables, knots) {
      draft.add(entry, laws.filled_in(statement, choice))
    }
  }

  Draft { quantities, book, instances, namers, .. } = take draft
  Theory { names: quantities.names, book: Frozen.of(book), instances, namers }
}

// The quantities that some entries mention, by name or through a law about knots that they name.
pub fn Theory.mentioned_by(self, is_counted: fn(Int) -> Bool) -> List<Int> {
  is_named = @namers.map(entries => entries.any(is_counted))
  var is_mentioned = List.filled(@names.size, false)
  for instance in @instances {
    if is_counted(instance.entry) and instance.knots.all(knot => is_named[knot]) {
      for quantity in instance.quantities { is_mentioned[quantity] = true }
    }
  }

  List.filled_by(@names.size, quantity => quantity).filter(quantity => is_mentioned[quantity])
}

pub fn Theory.printed(self, bound: Bound) -> Text {
  sign = if bound.side == :lower { "≥" } else { "≤" }
  "{@names[bound.quantity].printed()} {sign} {bound.value}"
}

type Draft {
  knots: Map<Knot, Int> = Map(),
  namers: List<List<Int>> = [],
  quantities: Quantities = Quantities(),
  instances: List<Instance> = [],
  book: Rulebook = Rulebook(),
}

fn Draft.name_knots(edit self, entry: Int, statement: Statement) {
  for name in statement.names() {
    fixed = Knot(name.knot.summands.filter(summand => not statement.variables.has(summand)))
    for knot in laws.knots_within(fixed) {
      index = copy @knots.get_or_insert(knot, @namers.size)
      if index == @namers.size { @namers.push([]) }
      @namers[index].push(entry)
    }
  }
}

// An instance that would bring in a new knot is left out, or a law could go on making them.
fn Draft.add(edit self, entry: Int, relations: [Relation]) {
  names = relations.flat_map(relation => relation.names())
  var knots = List<Int>()
  for name in names {
    if not name.knot.summands.is_empty() { knots.push(@knots.get(name.knot) else return) }
  }

  quantities = names.map(name => @quantities.index(name))
  @instances.push(Instance { entry, knots, quantities })
  for relation in relations {
    for inequality in @quantities.translate(relation) { @book.add(entry, inequality) }
  }
}
