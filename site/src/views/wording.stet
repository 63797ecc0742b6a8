// Phrases that several views share.
import ../logic/knowledge { Clash }
import ../logic/ranges { Range }
import ../notation/names { Name, printed_number }
import ../research/theory { Theory }

pub fn range_text(range: Range) -> Text {
  match (range.lower, range.upper) {
    (none, none) => "−∞ to ∞"
    (some(lower), none) => "≥ {printed_number(lower)}"
    (none, some(upper)) => "−∞ to {printed_number(upper)}"
    (some(lower), some(upper)) if lower == upper => printed_number(upper)
    // A dash would look like another minus.
    (some(lower), some(upper)) if lower < 0 => "{printed_number(lower)} to {printed_number(upper)}"
    (some(lower), some(upper)) => "{lower}–{upper}"
  }
}

pub fn statement_of(name: Name, range: Range) -> Text {
  match (range.lower, range.upper) {
    (none, none) => "−∞ < {name.printed()} < ∞"
    (some(lower), some(upper)) if lower == upper => name.equation(upper)
    (some(lower), some(upper)) =>
      "{printed_number(lower)} ≤ {name.printed()} ≤ {printed_number(upper)}"
    (some(lower), none) => "{name.printed()} ≥ {printed_number(lower)}"
    (none, some(upper)) => "{name.printed()} ≤ {printed_number(upper)}"
  }
}

pub fn clash_text(theory: Theory, clash: Clash) -> Text {
  name = theory.names[clash.quantity].printed()
  if clash.fault == :runaway {
    return "The bounds on {name} run away, further than the page can follow."
      + " That may or may not mean that an entry is wrong."
  }

  (some(lower), some(upper)) =
    (clash.range.lower, clash.range.upper) else panic("crossed bounds have two ends")
  if theory.book.is_signed(clash.quantity) {
    if clash.chain.last_where(step => step.rule.is_stand_in) is some(step) {
      return "#{step.rule.entry} cancels to something false, whatever {name} is."
    }
  } else if upper < 0 {
    return "{name} would be at most {printed_number(upper)}, but it's at least 0 unless it's signed."
  }

  "{name} would be at least {printed_number(lower)} and at most {printed_number(upper)}."
}
