// A short number line, with a bead for each value that a quantity may still have.
import ../logic/ranges { Range }
import ../notation/names { printed_number }
import ../research/findings { Case }
import ./wording { range_text }

const places = 13
const spacing = 15

type Bead = excluded | tentatively_excluded | possible

fn bead(case: Case, value: Int) -> Bead {
  if case.with_tentative.has(value) {
    :possible
  } else if case.proved.has(value) {
    :tentatively_excluded
  } else {
    :excluded
  }
}

// The number at a line's first place. Lines start at 0 where they can, or else have it in the
// middle, so that the rows of a table can be compared.
fn start_of(range: Range) -> Int {
  if range.lower is some(lower) and lower >= 0 {
    return if lower < places - 1 { 0 } else { lower - 1 }
  }

  // With no lower bound, there's room for an ellipsis and a couple of beads.
  min(
    range.lower else ((range.upper else 0) - 2),
    max(-places / 2, (range.upper else 0) - places + 1),
  )
}

pub view NumberLine(case: Case) {
  live start = start_of(case.proved)
  live goes_back = case.proved.lower is none
  live goes_on = case.proved.has(@start + places)

  // Some ranges are too long for the line, and three characters are too many for a bead.
  if (@goes_on and case.proved.upper is not none)
      or @start + places > 100
      or (case.proved.lower else (@start + 1)) < -9 {
    <span class="tag {case.standing.name}">{range_text(case.proved)}</span>
    return
  }

  <svg
    class="number-line {case.standing.name}"
    viewBox="0 0 {(places + 1) * spacing} 16"
    role="img"
    aria-label={range_text(case.proved)}
  >
    if @goes_back {
      <text class="more" x="8" y="10">"…"</text>
    }
    for place in Int(@goes_back)..places {
      kind = bead(case, @start + place)
      x = place * spacing + 8
      <g class="{kind.name}">
        <circle cx={x} cy="8" r={if kind == :excluded { 1.2 } else { 6.6 }}/>
        if kind != :excluded {
          <text x={x} y="11">{printed_number(@start + place)}</text>
        }
      </g>
    }
    if @goes_on {
      <text class="more" x={places * spacing + 8} y="10">"…"</text>
    }
  </svg>

  // On a phone, a bead's minus is tiny, and the line's far end may be out of sight.
  if case.proved.lower is none or @start < 0 {
    <span class="narrow-only in-words" aria-hidden="true">{range_text(case.proved)}</span>
  }
}
