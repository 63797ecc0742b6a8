// Every rule that a diary's entries give, and the subjects that each entry names, whether or not
// those entries are in force.
import ./ranges { Range, is_uncrossed }
import ./rules { Inequality, Rule }

pub type Rulebook {
  // The range that each quantity has before any entry is accepted.
  pub readonly starts: List<Range> = [],
  pub readonly rules: List<Rule> = [],
  pub readonly named: Map<Int, List<Int>> = Map(),
  by_entry: Map<Int, List<Int>> = Map(),
  by_quantity: Map<Int, List<Int>> = Map(),
  by_subject: Map<Int, List<Int>> = Map(),
}
  claim is_uncrossed(@starts)
  claim every index, rule in @rules { lists(@by_entry, rule.entry, index) }
  claim every index, rule in @rules {
    every term in rule.others { lists(@by_quantity, term.quantity, index) }
  }
  claim every index, rule in @rules {
    every subject in rule.subjects { lists(@by_subject, subject, index) }
  }

spec fn lists(indexes: Map<Int, List<Int>>, name: Int, index: Int) -> Bool {
  indexes.get(name) is some(found) and found.has(index)
}

// Whether all that an entry says, as the rules have it, is true.
pub spec fn Rulebook.bears_out(self, entry: Int, truth: [Int]) -> Bool {
  every rule in @rules {
    if rule.entry == entry { rule.is_true_of(truth) }
  }
}

pub fn Rulebook.new() -> Rulebook {
  claim result.rules.is_empty()

  Rulebook {}
}

// Says which of the quantities may be negative. The others are at least 0, which needs no entry.
pub fn Rulebook.set_signs(edit self, are_signed: [Bool]) {
  claim identical(@rules, old @rules) and @starts.size == are_signed.size
  claim every quantity, is_signed in are_signed {
    @starts[quantity] == if is_signed { Range {} } else { Range { lower: 0 } }
  }

  @starts = are_signed.map(is_signed => if is_signed { Range {} } else { Range { lower: 0 } })
}

pub fn Rulebook.is_signed(self, quantity: Int) -> Bool { @starts[quantity].lower is none }

pub fn Rulebook.name(edit self, entry: Int, subject: Int) {
  claim identical(@rules, old @rules)

  @named.get_or_insert(entry, []).push(subject)
}

// An inequality gives a rule for each of its terms, so that bounds pass through it both ways.
pub fn Rulebook.add(edit self, entry: Int, inequality: Inequality, subjects: [Int] = []) {
  spec count = old @rules.size
  claim @rules.size == count + inequality.terms.size and @rules[..count] == old @rules
  claim every position, term in inequality.terms {
    @rules[count + position].entry == entry
      and @rules[count + position].target == term
      and @rules[count + position].others == inequality.terms.without(position)
      and @rules[count + position].limit == inequality.limit
      and @rules[count + position].subjects == subjects
  }

  // The entry now says this too, and no entry says anything else that's new.
  claim every truth: List<Int> {
    every other: Int {
      @bears_out(other, truth)
        == ((old self).bears_out(other, truth)
          and (other != entry or inequality.terms.is_empty() or inequality.is_true_of(truth)))
    }
  }

  for position in 0..inequality.terms.size {
    @add_rule(inequality.rule_for(position, entry, subjects))
  }
}

pub fn Rulebook.add_all(edit self, entry: Int, inequalities: [Inequality], subjects: [Int]) {
  proved require every inequality in inequalities {
    not inequality.terms.is_empty() or inequality.limit >= 0
  }

  claim every truth: List<Int> {
    every other: Int {
      @bears_out(other, truth)
        == ((old self).bears_out(other, truth)
          and (other != entry or every inequality in inequalities { inequality.is_true_of(truth) }))
    }
  }

  for inequality in inequalities { @add(entry, inequality, subjects) }
}

fn Rulebook.add_rule(edit self, take rule: Rule) {
  claim @rules == old @rules + [old rule]

  index = @rules.size
  @by_entry.get_or_insert(rule.entry, []).push(index)
  list_under(edit @by_quantity, rule.others.map(term => term.quantity), index)
  list_under(edit @by_subject, rule.subjects, index)
  @rules.push(rule)
}

fn list_under(edit indexes: Map<Int, List<Int>>, names: [Int], index: Int) {
  claim every name in names { lists(indexes, name, index) }
  claim every name: Int {
    every earlier: Int {
      if lists(old indexes, name, earlier) { lists(indexes, name, earlier) }
    }
  }

  for name in names { indexes.get_or_insert(name, []).push(index) }
}

pub fn Rulebook.named_by(self, entry: Int) -> List<Int> { @named.get(entry) else [] }

pub fn Rulebook.rules_about(self, subjects: [Int]) -> List<Int> {
  claim every index, rule in @rules {
    if any subject in subjects { rule.subjects.has(subject) } { result.has(index) }
  }

  var found = subjects.flat_map(subject => @by_subject.get(subject) else []).sorted()
  found.dedup()
  found
}

pub fn Rulebook.rules_of(self, entry: Int) -> List<Int> {
  claim every index, rule in @rules {
    if rule.entry == entry { result.has(index) }
  }

  @by_entry.get(entry) else []
}

pub fn Rulebook.readers_of(self, quantity: Int) -> List<Int> {
  claim every index, rule in @rules {
    if rule.reads(quantity) { result.has(index) }
  }

  @by_quantity.get(quantity) else []
}
