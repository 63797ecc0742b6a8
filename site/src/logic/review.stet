// A review goes through some entries in order, and either accepts each one or sets it aside.
import ./knowledge { Clash, Knowledge }
import ./namings { are_all_named }
import ./rulebook { Rulebook }

pub type Review {
  pub readonly offered: List<Int>,
  pub readonly known: Knowledge,
  pub readonly clashes: List<Clash>,
}
  claim every entry in @known.accepted { @offered.has(entry) }
  // No entry is dropped in silence.
  claim every entry in @offered {
    @known.accepted.has(entry) or any clash in @clashes { clash.entry == entry }
  }
  // Nor is it both, unless it was offered twice.
  claim if has_no_repeats(@offered) {
    every clash in @clashes { not @known.accepted.has(clash.entry) }
  }
  claim every clash in @clashes {
    clash.is_justified(@known.book.starts) and every step in clash.chain {
      @known.book.rules.has(step.rule) and @offered.has(step.rule.entry)
    }
  }
  claim every clash in @clashes { are_all_named(clash.chain, @known.book.value, clash.namings) }
  // An entry gives way only to entries that were offered before it, and are still in force.
  claim every clash in @clashes {
    any at, entry in @offered {
      entry == clash.entry
        and every step in clash.chain {
          step.rule.entry == entry
            or (@offered[..at].has(step.rule.entry) and @known.accepted.has(step.rule.entry))
        }
        and every naming in clash.namings {
          naming.entry == entry
            or (@offered[..at].has(naming.entry) and @known.accepted.has(naming.entry))
        }
    }
  }

pub spec fn has_no_repeats(entries: [Int]) -> Bool {
  every later in 0..entries.size {
    every earlier in 0..later { entries[earlier] != entries[later] }
  }
}

// Whether this review went on from an earlier one, and overturned nothing that it decided.
pub spec fn Review.goes_on_from(self, earlier: Review, entries: [Int]) -> Bool {
  @offered == earlier.offered + entries
    and identical(@known.book, earlier.known.book)
    and every entry in earlier.known.accepted { @known.accepted.has(entry) }
    and every entry in @known.accepted { earlier.known.accepted.has(entry) or entries.has(entry) }
    and every clash in earlier.clashes { @clashes.has(clash) }
    and every clash in @clashes { earlier.clashes.has(clash) or entries.has(clash.entry) }
}

pub fn Review.new(book: Frozen<Rulebook>) -> Review {
  claim result.offered.is_empty() and identical(result.known.book, book)

  Review { offered: [], known: Knowledge(book), clashes: [] }
}

pub fn Review.offer(edit self, entries: [Int]) {
  claim @goes_on_from(old self, entries)

  for entry in entries { @offer_one(entry) }
}

fn Review.offer_one(edit self, entry: Int) {
  claim @goes_on_from(old self, [entry])

  if @known.accept(entry) is some(clash) { @clashes.push(clash) }
  @offered.push(entry)
}

// Makes this a review of just these entries. It starts again only if they don't go on from the ones
// that it has seen, which is what makes replaying years of a diary quick.
pub fn Review.change_to(edit self, entries: [Int]) {
  claim @offered == entries and identical(@known.book, old @known.book)

  if @offered.size > entries.size or entries[..@offered.size] != @offered {
    self = Review(@known.book)
  }

  @offer(entries[@offered.size..])
}
