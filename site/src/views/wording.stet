// Phrases that several views share.
import ../logic/ranges { Range }

pub fn range_text(range: Range) -> Text {
  upper = range.upper else return "≥ {range.lower}"
  if upper == range.lower { "{upper}" } else { "{range.lower}–{upper}" }
}
