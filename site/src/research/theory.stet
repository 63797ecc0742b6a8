// Translates a diary's entries into rules. It takes them all, whatever their status, so that a
// retraction changes which rules are in force and nothing else. The one exception is a saved law
// that misuses a variable, which gives no rules and names no knots.
import ../logic/ranges { Bound }
import ../logic/rulebook { Rulebook }
import ../logic/rules { Inequality, Term }
import ../notation/names { Knot, Name }
import ../notation/reading { misused_variable }
import ../notation/statements { Expression, Part, Relation, Statement }
import ./diary { Diary }
import ./laws { Choice }

// An entry, or one instance of a law, with the knots and the quantities that it mentions.
data Instance { entry: Int, knots: List<Int>, quantities: List<Int> }

pub type Theory {
  // Each quantity's name, by its index.
  pub readonly names: List<Name>,
  pub readonly book: Frozen<Rulebook>,
  instances: List<Instance>,
  // The entries that name each knot, by its index.
  namers: List<List<Int>>,
}

pub fn Theory.new(diary: Diary) -> Theory {
  var applied = diary.entries.map(entry => (entry.number, entry.statement()))
  applied.retain(((_, statement)) => misused_variable(statement) is none)
  var draft = Draft {}
  for (entry, statement) in applied { draft.name_knots(entry, statement) }
  knots = draft.knots.keys()
  for (entry, statement) in applied {
    for choice in laws.choices(statement.variables, knots) { draft.add(entry, statement, choice) }
  }

  Draft { quantities, book, instances, namers, .. } = take draft
  Theory { names: quantities.keys(), book: Frozen.of(book), instances, namers }
}

// The quantities that some entries mention, by name or through a law about knots that they name.
pub fn Theory.mentioned_by(self, is_counted: fn(Int) -> Bool) -> List<Int> {
  is_named = @namers.map(entries => entries.any(is_counted))
  var is_mentioned = List.filled(@names.size, false)
  for instance in @instances {
    if is_counted(instance.entry) and instance.knots.all(knot => is_named[knot]) {
      for quantity in instance.quantities { is_mentioned[quantity] = true }
    }
  }

  List.filled_by(@names.size, quantity => quantity).filter(quantity => is_mentioned[quantity])
}

pub fn Theory.printed(self, bound: Bound) -> Text {
  sign = if bound.side == :lower { "≥" } else { "≤" }
  "{@names[bound.quantity].printed()} {sign} {bound.value}"
}

type Draft {
  knots: Map<Knot, Int> = Map(),
  namers: List<List<Int>> = [],
  quantities: Map<Name, Int> = Map(),
  instances: List<Instance> = [],
  book: Rulebook = Rulebook(),
}

fn Draft.name_knots(edit self, entry: Int, statement: Statement) {
  for name in statement.names() {
    fixed = Knot(name.knot.summands.filter(summand => not statement.variables.has(summand)))
    for knot in laws.knots_within(fixed) {
      index = copy @knots.get_or_insert(knot, @namers.size)
      if index == @namers.size { @namers.push([]) }
      @namers[index].push(entry)
    }
  }
}

fn Draft.quantity(edit self, name: Name) -> Int {
  next = @quantities.size
  @quantities.get_or_insert(name, next)
}

// An instance that would bring in a new knot is left out, or a law could go on making them.
fn Draft.add(edit self, entry: Int, statement: Statement, choice: Choice) {
  names = statement.names().map(name => laws.substitute(name, choice))
  var knots = List<Int>()
  for name in names {
    if not name.knot.summands.is_empty() { knots.push(@knots.get(name.knot) else return) }
  }

  quantities = names.map(name => @quantity(name))
  @instances.push(Instance { entry, knots, quantities })
  for sum in statement.relations.flat_map(nonpositive_sums) {
    var terms = List<Term>(), limit = 0
    for part in sum {
      match part.name {
        some(name) => terms.push(Term {
          weight: part.weight,
          quantity: @quantity(laws.substitute(name, choice)),
        })
        none => limit -= part.weight
      }
    }

    @book.add(entry, collected(Inequality { terms, limit }))
  }
}

// Rewrites a relation as some sums, each of which is at most 0.
fn nonpositive_sums(relation: Relation) -> List<List<Part>> {
  Relation { left, comparison, right } = relation
  match comparison {
    :at_most => differences(left, right, 0)
    :less => differences(left, right, 1)
    :equal => differences(left, right, 0) + differences(right, left, 0)
    :greater => differences(right, left, 1)
    :at_least => differences(right, left, 0)
  }
}

// The sums for "small + margin ≤ large". The reader lets only the small side be an absolute value.
fn differences(small: Expression, large: Expression, margin: Int) -> List<List<Part>> {
  rest = negated(large.parts) + [Part { weight: margin }]
  if small.is_absolute {
    [small.parts + rest, negated(small.parts) + rest]
  } else {
    [small.parts + rest]
  }
}

fn negated(parts: [Part]) -> List<Part> { parts.map(part => Part { ..part, weight: -part.weight }) }

// Collects like terms, since 2x ≥ 3 gives a bound where x + x ≥ 3 gives none.
fn collected(inequality: Inequality) -> Inequality {
  var weights = Map<Int, Int>()
  for term in inequality.terms { weights.get_or_insert(term.quantity, 0) += term.weight }
  var terms = List<Term>()
  for quantity, weight in weights {
    if weight != 0 { terms.push(Term { weight, quantity }) }
  }

  // Something false like x + y < x + y has no terms left, and so would give no rules. It becomes
  // x ≤ −1, which is just as false, and is seen to be at once.
  if terms.is_empty() and inequality.limit < 0 {
    return Inequality { terms: [Term { ..inequality.terms[0], weight: 1 }], limit: -1 }
  }

  Inequality { terms, limit: inequality.limit }
}
