// Translates a diary's entries into rules. It takes them all, whatever their status, so that a
// retraction changes which rules are in force and nothing else. A rule's subjects are its knots, so
// it's in force only while those are named. A saved result that can't be applied is left out, and
// so gives no rules and names no knots.
import ../logic/ranges { Bound, Range }
import ../logic/rulebook { Rulebook }
import ../notation/names { Knot, Name, lower_digits, printed_number }
import ../notation/reading { why_not_applied }
import ../notation/statements { Reality, Relation, Statement, are_true_in }
import ./diary { Diary }
import ./laws
import ./translation { Quantities, lists_values }

// An entry, or one instance of a law, with the quantities that it mentions, and the knots that have
// to be named before it applies.
pub data Instance {
  entry: Int,
  relations: ProofOnly<List<Relation>>,
  knots: List<Int>,
  quantities: List<Int>,
}

// Where an entry's instances are. A law has a span of them for each knot, by the knot's index.
type Layout = plain(Int) | law(List<(Int, Int)>)

pub type Theory {
  // Each quantity's name, by its index.
  pub readonly names: List<Name>,
  // Each knot, by its index.
  knots: List<Knot>,
  pub readonly book: Frozen<Rulebook>,
  pub readonly instances: List<Instance>,
  layouts: Map<Int, Layout>,
}
  claim is_faithful(@book.value, @instances, @names)
  // No quantity is known under two indexes.
  claim every later in 0..@names.size {
    every earlier in 0..later { @names[earlier] != @names[later] }
  }

// Each entry's rules hold of just those numbers that make its instances true.
pub spec fn is_faithful(book: Rulebook, instances: [Instance], names: [Name]) -> Bool {
  every reality: Reality {
    every truth: List<Int> {
      if lists_values(truth, names, reality) {
        every entry: Int {
          book.bears_out(entry, truth) == is_right(instances, entry, reality)
        }
      }
    }
  }
}

pub spec fn is_right(instances: [Instance], entry: Int, reality: Reality) -> Bool {
  every instance in instances {
    if instance.entry == entry { are_true_in(instance.relations, reality) }
  }
}

// Each instance is just what its entry says, except that a law's may be about other knots.
pub spec fn come_from(instances: [Instance], diary: Diary) -> Bool {
  every instance in instances {
    diary.entries.get(instance.entry - 1) is some(entry)
      and if entry.statement() returns statement {
        laws.differ_only_in_knots(instance.relations, statement.relations)
          and if statement.variables.is_empty() { instance.relations == statement.relations }
      }
  }
}

// Nothing is taken for granted of a signed value, and of any other, only that it's at least 0.
pub spec fn Theory.has_signs_of(self, diary: Diary) -> Bool {
  @book.starts.size == @names.size and every quantity, name in @names {
    @book.starts[quantity]
      == if diary.signed.has(name.invariant) { Range {} } else { Range { lower: 0 } }
  }
}

pub fn Theory.new(diary: Diary) -> Theory {
  claim come_from(result.instances, diary) and result.has_signs_of(diary)

  var applied = diary.entries.map(entry => (entry.number, entry.statement()))
  applied.retain(
    ((entry, statement)) => why_not_applied(diary.entries[entry - 1].result, statement) is none
  )
  var draft = Draft {}
  for (entry, statement) in applied { draft.name_knots(entry, statement) }
  knots = draft.knots.keys()

  // The order of a law's rules can decide a chain, so it mustn't depend on who named a knot first.
  sorted = draft.knots.values().sorted_by(index => knots[index].summands)
  var layouts = Map<Int, Layout>()
  for (entry, statement) in applied {
    invariant come_from(draft.instances, diary)

    if statement.variables.is_empty() {
      layouts[entry] = :plain(draft.instances.size)
      draft.add(entry, statement.relations, [])
      continue
    }

    anchor = statement.anchor() else panic("a law with no anchor isn't applied")
    var spans = List.filled(knots.size, (0, 0))
    for index in sorted {
      start = draft.instances.size
      for choice in laws.choices(statement.variables, anchor, knots[index]) {
        relations = laws.filled_in(statement, choice)
        draft.add(entry, relations, draft.knots_in(relations, index) else continue)
      }

      spans[index] = (start, draft.instances.size)
    }

    layouts[entry] = :law(spans)
  }

  draft.book.set_signs(draft.quantities.names.map(name => diary.signed.has(name.invariant)))
  Draft { quantities, book, instances, .. } = take draft
  Theory { names: quantities.names, knots, book: Frozen.of(book), instances, layouts }
}

// The quantities that some entries mention, by name or through a law about knots that they name.
// They're in the order in which a diary of just the written entries would first mention them.
pub fn Theory.mentioned_by(
  self,
  is_counted: fn(Int) -> Bool,
  is_written: fn(Int) -> Bool,
) -> List<Int> {
  claim every quantity in result { 0 <= quantity < @names.size }

  named = @named_by(is_counted)
  var ordered = Indexes(@names.size), is_mentioned = List.filled(@names.size, false)
  for index in @instances_of(is_written) {
    instance = @instances[index]
    ordered.add(instance.quantities)
    if is_counted(instance.entry) and named.has_all(instance.knots) {
      for quantity in instance.quantities { is_mentioned[quantity] = true }
    }
  }

  ordered.list.filter(quantity => is_mentioned[quantity])
}

// The instances that some entries give. They go by entry, and then by when their knots were named.
fn Theory.instances_of(self, is_counted: fn(Int) -> Bool) -> List<Int> {
  named = @named_by(is_counted)
  var found = List<Int>()
  for entry, layout in @layouts {
    if not is_counted(entry) { continue }
    match layout {
      :plain(index) => found.push(index)
      :law(spans) => for knot in named.list {
        for index in spans[knot].0..spans[knot].1 {
          if named.has_all(@instances[index].knots) { found.push(index) }
        }
      }
    }
  }

  found
}

fn Theory.named_by(self, is_counted: fn(Int) -> Bool) -> Indexes {
  var named = Indexes(@knots.size)
  for entry, knots in @book.named {
    if is_counted(entry) { named.add(knots) }
  }

  named
}

// A set in the order of adding. It's made for every day of the chart, where a Set is too slow.
type Indexes { list: List<Int>, is_listed: List<Bool> }

fn Indexes.new(count: Size) -> Indexes {
  Indexes { list: [], is_listed: List.filled(count, false) }
}

fn Indexes.add(edit self, indexes: [Int]) {
  for index in indexes {
    if not @is_listed[index] { @list.push(index) }
    @is_listed[index] = true
  }
}

fn Indexes.has_all(self, indexes: [Int]) -> Bool { indexes.all(index => @is_listed[index]) }

pub fn Theory.printed(self, bound: Bound) -> Text {
  sign = if bound.side == :lower { "≥" } else { "≤" }
  "{@names[bound.quantity].printed()} {sign} {printed_number(bound.value)}"
}

// These knots as they're shown, leaving out any that's named just by naming a larger one.
pub fn Theory.printed_knots(self, indexes: [Int]) -> List<Text> {
  knots = Set.of(indexes).map(index => @knots[index])
  within = knots.flat_map(knot => laws.knots_within(knot).filter(it => it != knot))
  knots.filter(knot => not within.has(knot)).map(knot => lower_digits(knot.typed()))
}

type Draft {
  knots: Map<Knot, Int> = Map(),
  quantities: Quantities = Quantities(),
  instances: List<Instance> = [],
  book: Rulebook = Rulebook(),
}
  claim is_faithful(@book, @instances, @quantities.names)

fn Draft.name_knots(edit self, entry: Int, statement: Statement) {
  claim identical(@instances, old @instances)

  for name in statement.names() {
    fixed = Knot(name.knot.summands.filter(summand => not statement.variables.has(summand.name)))
    for knot in laws.knots_within(fixed) {
      @book.name(entry, @knots.get_or_insert(knot, @knots.size))
    }
  }
}

// The knots in an instance of a law, from the one that it was tried on. Returns none if there's a
// new one, since a law could go on making them.
fn Draft.knots_in(self, relations: [Relation], chosen: Int) -> List<Int>? {
  var knots: List<Int> = [chosen]
  for name in relations.flat_map(relation => relation.names()) {
    if name.knot.summands.is_empty() { continue }
    index = try @knots.get(name.knot)
    if not knots.has(index) { knots.push(index) }
  }

  knots
}

fn Draft.add(edit self, entry: Int, relations: [Relation], knots: [Int]) {
  claim every instance in @instances {
    (old @instances).has(instance) or (instance.entry == entry and instance.relations == relations)
  }

  names = relations.flat_map(relation => relation.names())
  quantities = names.map(name => @quantities.index(name))
  @instances.push(Instance { entry, relations: proof_only(relations), knots, quantities })
  @book.add_all(entry, @quantities.translate(relations), knots)
}
