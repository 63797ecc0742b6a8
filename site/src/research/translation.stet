// Turns relations between named quantities into inequalities between numbered ones.
import ../logic/ranges { value_of }
import ../logic/rules { Inequality, Term, total }
import ../notation/names { Name }
import ../notation/statements { Expression, Reality, Relation, are_true_in, value_in }
import ../notation/sums { Fraction, Multiple, branches, cleared, grains_in, negated, sum_in }

// Numbers each quantity as it's first met.
pub type Quantities { pub readonly names: List<Name> = [], indexes: Map<Name, Int> = Map() }
  claim every name, index in @indexes { @names.get(index) == name }
  claim every index, name in @names { @indexes.get(name) == index }

// Whether `truth` lists the real values of the quantities with these names.
pub spec fn lists_values(truth: [Int], names: [Name], reality: Reality) -> Bool {
  every index, name in names { value_of(truth, index) == value_in(reality, name) }
}

pub spec fn Quantities.goes_on_from(self, earlier: Quantities) -> Bool {
  earlier.names.size <= @names.size and @names[..earlier.names.size] == earlier.names
}

pub fn Quantities.new() -> Quantities { Quantities {} }

pub fn Quantities.index(edit self, name: Name) -> Int {
  claim @names.get(result) == name and @goes_on_from(old self)

  if @indexes.get(name) is some(index) { return index }
  @indexes[name] = @names.size
  @names.push(name)
  @names.size - 1
}

// The inequalities hold of just those numbers that make the relations true.
pub fn Quantities.translate(edit self, relations: [Relation]) -> List<Inequality> {
  claim @goes_on_from(old self)
  claim every reality: Reality {
    every truth: List<Int> {
      if lists_values(truth, @names, reality) {
        are_true_in(relations, reality)
          == every inequality in result { inequality.is_true_of(truth) }
      }
    }
  }

  // An inequality with no terms gives no rules, so it mustn't be a false one.
  claim every inequality in result { not inequality.terms.is_empty() or inequality.limit >= 0 }

  var inequalities = List<Inequality>()
  sums = relations.flat_map(nonpositive_sums)
  for at, sum in sums {
    invariant every reality: Reality {
      every truth: List<Int> {
        if lists_values(truth, @names, reality) {
          (every inequality in inequalities { inequality.is_true_of(truth) })
            == every done in sums[..at] { sum_in(reality, done) <= 0 }
        }
      }
    }

    inequalities.append(collected(@at_most_zero(sum)))
  }

  inequalities
}

fn Quantities.at_most_zero(edit self, sum: [Multiple]) -> Inequality {
  claim @goes_on_from(old self)
  claim every reality: Reality {
    every truth: List<Int> {
      if lists_values(truth, @names, reality) {
        total(result.terms, truth) - result.limit == sum_in(reality, sum)
      }
    }
  }

  var terms = List<Term>(), limit = 0
  for part in sum {
    match part.name {
      some(name) => terms.push(Term { weight: part.weight, quantity: @index(name) })
      none => limit -= part.weight
    }
  }

  Inequality { terms, limit }
}

// Rewrites a relation as some sums, each of which is at most 0.
fn nonpositive_sums(relation: Relation) -> List<List<Multiple>> {
  claim every reality: Reality {
    relation.is_true_in(reality) == every sum in result { sum_in(reality, sum) <= 0 }
  }

  Relation { left, comparison, right } = relation
  match comparison {
    :at_most => differences(left, right, 0)
    :less => differences(left, right, 1)
    :equal => differences(left, right, 0) + differences(right, left, 0)
    :greater => differences(right, left, 1)
    :at_least => differences(right, left, 0)
  }
}

// How far a difference has to be below 0, once its fractions are cleared. That's 1 if it's strict.
type Margin = Int where 0 <= it <= 1

// The sums for "small ≤ large", or with a margin, "small < large". The reader lets an absolute
// value be bounded only from above.
fn differences(small: Expression, large: Expression, margin: Margin) -> List<List<Multiple>> {
  require small.can_be_at_most(large)
  claim every reality: Reality {
    (small.value_in(reality) + margin <= large.value_in(reality))
      == every sum in result { sum_in(reality, sum) <= 0 }
  }

  highs = branches(large)
  branches(small).flat_map(low => highs.map(high => difference(low, high, margin)))
}

fn difference(low: [Fraction], high: [Fraction], margin: Margin) -> List<Multiple> {
  claim every reality: Reality {
    (sum_in(reality, result) <= 0) == (grains_in(reality, low) + margin <= grains_in(reality, high))
  }

  sum = cleared(low + negated(high)) else panic("such fractions can't be read")
  sum + [Multiple { weight: margin }]
}

// Collects like terms, since 2x ≥ 3 gives a bound where x + x ≥ 3 gives none.
fn collected(inequality: Inequality) -> List<Inequality> {
  claim every truth: List<Int> {
    inequality.is_true_of(truth) == every part in result { part.is_true_of(truth) }
  }

  claim every part in result { not part.terms.is_empty() or part.limit >= 0 }

  var weights = Map<Int, Int>()
  for at, term in inequality.terms {
    invariant every truth: List<Int> {
      weighed(weights.entry_list(), truth) == total(inequality.terms[..at], truth)
    }

    add_weight(edit weights, term)
  }

  var terms = List<Term>()
  for quantity, weight in weights {
    invariant every truth: List<Int> {
      total(terms, truth) + weighed(_rest.entry_list(), truth) == total(inequality.terms, truth)
    }

    if weight != 0 { terms.push(Term { weight, quantity }) }
  }

  // Something false like x + y < x + y has no terms left, and so would give no rules. It becomes
  // x ≤ −1 and x ≥ 0, which is just as false whether or not x is signed.
  if terms.is_empty() and inequality.limit < 0 {
    quantity = inequality.terms[0].quantity
    return [
      Inequality { terms: [Term { weight: 1, quantity }], limit: -1, is_stand_in: true },
      Inequality { terms: [Term { weight: -1, quantity }], limit: 0, is_stand_in: true },
    ]
  }

  [Inequality { terms, limit: inequality.limit }]
}

fn add_weight(edit weights: Map<Int, Int>, term: Term) {
  claim every truth: List<Int> {
    weighed(weights.entry_list(), truth)
      == weighed((old weights).entry_list(), truth) + term.weight * value_of(truth, term.quantity)
  }

  weights[term.quantity] = (weights.get(term.quantity) else 0) + term.weight
}

spec fn weighed(weights: [MapEntry<Int, Int>], truth: [Int]) -> Int {
  weights.sum(it => it.value * value_of(truth, it.key))
}
