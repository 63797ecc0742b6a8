// Naming a subject is support. So if a chain uses a rule about a subject that none of its entries
// names, it also cites one that does.
import ./rulebook { Rulebook }
import ./rules { Namers, Step }

// An entry that's cited only because it names these subjects.
pub data Naming { key entry: Int, subjects: List<Int> }

// Whether each subject of a chain is named by the entry of a step, or by one of these namings.
pub spec fn are_all_named(chain: [Step], book: Rulebook, namings: [Naming]) -> Bool {
  every step in chain {
    every subject in step.rule.subjects {
      (any other in chain { book.named_by(other.rule.entry).has(subject) })
        or any naming in namings { book.named_by(naming.entry).has(subject) }
    }
  }
}

// What a chain has to cite for its subjects, beside the entries that are cited already.
pub fn namings_for(chain: [Step], book: Rulebook, namers: Namers, cited: [Int]) -> List<Naming> {
  proved require every step in chain {
    every subject in step.rule.subjects { namers.has(subject) }
  }

  proved require every subject, entry in namers { book.named_by(entry).has(subject) }
  claim if every entry in cited {
    any step in chain { step.rule.entry == entry }
  } {
    are_all_named(chain, book, result)
  }

  claim every naming in result {
    not cited.has(naming.entry) and any _, entry in namers { entry == naming.entry }
  }

  named = Set.of(cited.flat_map(entry => book.named_by(entry)))
  var needed = chain.flat_map(step => step.rule.subjects).filter(subject => not named.has(subject))
  var namings = List<Naming>()

  // The subject that was named last goes first. No earlier entry names it, so none is cited idly.
  while needed.max_by(subject => namers.position(subject) else 0) is some(subject) {
    invariant every step in chain {
      every it in step.rule.subjects {
        named.has(it)
          or needed.has(it)
          or any naming in namings { book.named_by(naming.entry).has(it) }
      }
    }

    invariant every it in needed { not named.has(it) }
    invariant every naming in namings {
      not cited.has(naming.entry) and any _, namer in namers { namer == naming.entry }
    }

    entry = namers[subject]
    subjects = book.named_by(entry).filter(it => needed.has(it))
    namings.push(Naming { entry, subjects })
    needed.retain(it => not subjects.has(it))
  }

  namings
}

pub fn with_namers(entries: [Int], namings: [Naming]) -> List<Int> {
  claim every entry: Int {
    result.has(entry) == (entries.has(entry) or any naming in namings { naming.entry == entry })
  }

  (entries + namings.map(naming => naming.entry)).sorted()
}
