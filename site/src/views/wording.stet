// Phrases that several views share.
import ../logic/knowledge { Clash }
import ../logic/ranges { Range }
import ../notation/names { Name }
import ../research/theory { Theory }

pub fn range_text(range: Range) -> Text {
  match (range.lower, range.upper) {
    (none, none) => "−∞ to ∞"
    (some(lower), none) => "≥ {lower}"
    (none, some(upper)) => "≤ {upper}"
    (some(lower), some(upper)) if lower == upper => "{upper}"
    (some(lower), some(upper)) => "{lower}–{upper}"
  }
}

pub fn statement_of(name: Name, range: Range) -> Text {
  match (range.lower, range.upper) {
    (none, none) => "−∞ < {name.printed()} < ∞"
    (some(lower), some(upper)) if lower < upper => "{lower} ≤ {name.printed()} ≤ {upper}"
    (some(_), some(_)) => "{name.printed()} = {range_text(range)}"
    else => "{name.printed()} {range_text(range)}"
  }
}

pub fn clash_text(theory: Theory, clash: Clash) -> Text {
  name = theory.names[clash.quantity].printed()
  if clash.fault == :runaway {
    return "The bounds on {name} run away, further than the page can follow."
      + " That may or may not mean that an entry is wrong."
  }

  (some(lower), some(upper)) =
    (clash.range.lower, clash.range.upper) else panic("crossed bounds have two ends")
  if upper < 0 {
    return "{name} would be at most {upper}, but a whole number is at least 0."
  }

  "{name} would be at least {lower} and at most {upper}."
}
