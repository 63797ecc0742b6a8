// Phrases that several views share.
import ../logic/ranges { Range }
import ../notation/names { Name }

pub fn range_text(range: Range) -> Text {
  upper = range.upper else return "≥ {range.lower}"
  if upper == range.lower { "{upper}" } else { "{range.lower}–{upper}" }
}

pub fn statement_of(name: Name, range: Range) -> Text {
  upper = range.upper else return "{name.printed()} ≥ {range.lower}"
  if range.is_exact() { return "{name.printed()} = {upper}" }
  "{range.lower} ≤ {name.printed()} ≤ {upper}"
}
