// Phrases that several views share.
import ../logic/knowledge { Clash }
import ../logic/ranges { Range }
import ../notation/names { Name }
import ../research/theory { Theory }

pub fn range_text(range: Range) -> Text {
  upper = range.upper else return "≥ {range.lower}"
  if upper == range.lower { "{upper}" } else { "{range.lower}–{upper}" }
}

pub fn statement_of(name: Name, range: Range) -> Text {
  upper = range.upper else return "{name.printed()} ≥ {range.lower}"
  if range.is_exact() { return "{name.printed()} = {upper}" }
  "{range.lower} ≤ {name.printed()} ≤ {upper}"
}

pub fn clash_text(theory: Theory, clash: Clash) -> Text {
  name = theory.names[clash.quantity].printed()
  if clash.fault == :runaway {
    return "The bounds on {name} run away, further than the page can follow."
      + " That may or may not mean that an entry is wrong."
  }

  upper = clash.range.upper else panic("crossed bounds have two ends")
  if upper < 0 {
    return "{name} would be at most {upper}, but a whole number is at least 0."
  }

  "{name} would be at least {clash.range.lower} and at most {upper}."
}
