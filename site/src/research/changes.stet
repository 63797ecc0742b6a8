// How the cases differ between two days, or between a diary and a changed copy of it.
import ../logic/knowledge { Clash }
import ../notation/names { Name }
import ./findings { Case, Findings }

// A case is none on a side where no standing entry mentions it.
pub data Change { name: Name, before: Case?, after: Case? }

// Compares two diaries, which may number their quantities differently, so it goes by their names.
// The changes are in the earlier one's order, with new cases last.
pub fn changes_between(before: Findings, after: Findings) -> List<Change> {
  var changes = Map<Name, Change>()
  for case in before.cases() {
    name = before.theory.names[case.quantity]
    changes[name] = Change { name, before: case, after: none }
  }

  for case in after.cases() {
    name = after.theory.names[case.quantity]
    changes.get_or_insert(name, Change { name, before: none, after: none }).after = case
  }

  changes.values().filter(change => change.is_real())
}

// A quantity's number is no part of what's known of it.
fn Change.is_real(self) -> Bool {
  @before.map(it => Case { ..it, quantity: 0 }) != @after.map(it => Case { ..it, quantity: 0 })
}

// Compares two days of one diary, whose quantities have these names. The history does this for
// every day, and as both days number their quantities alike, it needn't look up a name as
// `changes_between` does. The order differs too: these are in the later day's, and a case that has
// gone keeps its place among the others.
pub fn changes_between_days(names: [Name], earlier: [Case], later: [Case]) -> List<Change> {
  (befores, afters) = (by_quantity(earlier, names.size), by_quantity(later, names.size))
  var quantities = List<Int>(), at = 0
  for case in later {
    while at < earlier.size and afters[earlier[at].quantity] is none {
      quantities.push(earlier[at].quantity)
      at += 1
    }

    if befores[case.quantity] is not none { at += 1 }
    if befores[case.quantity] != case { quantities.push(case.quantity) }
  }

  (quantities + earlier[at..].map(case => case.quantity)).map(it => Change {
    name: names[it],
    before: befores[it],
    after: afters[it],
  })
}

fn by_quantity(cases: [Case], count: Size) -> List<Case?> {
  var found = List<Case?>.filled(count, none)
  for case in cases { found[case.quantity] = case }
  found
}

pub fn new_clash(before: Findings, after: Findings) -> Clash? {
  after.with_tentative.clashes.first_where(clash => not before.sets_aside(clash.entry))
}

pub table News | label: Str            | forecast: Str {
  settled      | "Settled"             | "Would settle"
  tentative    | "Settled tentatively" | "Would tentatively settle"
  reopened     | "No longer settled"   | "Would unsettle"
  disputed     | "In dispute"          | "Would dispute"
}

// One kind of news, with the values that it's about, such as "u(8₁₉) = 3".
pub data Headline { key news: News, subjects: List<Text> }

pub fn headlines(changes: [Change]) -> List<Headline> {
  reports = changes.filter_map(change => change.report())
  News.all.filter_map(news => {
    subjects = reports.filter(report => report.0 == news).map(report => report.1)
    if subjects.is_empty() { none } else { Headline { news, subjects } }
  })
}

fn Change.report(self) -> (News, Text)? {
  (was, now) = (@before?.standing else :open, @after?.standing else :open)
  value = @after?.with_tentative.exact()
  if now == was and (now == :disputed or @before?.with_tentative.exact() == value) { return none }
  match now {
    :settled => (:settled, @name.equation(try value))
    :disputed => (:disputed, @name.printed())
    _ if was == :settled => (:reopened, @name.printed())
    :tentative => (:tentative, @name.equation(try value))
    :open => none
  }
}

pub const most_listed = 4

pub fn Headline.sentence(self) -> Text {
  if @subjects.size <= most_listed { return "{@news.label}: {@subjects.join(", ")}." }
  "{@news.label}: {@subjects[..most_listed].join(", ")} and {@subjects.size - most_listed} more."
}
