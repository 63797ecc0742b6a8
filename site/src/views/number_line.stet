// A short number line, with a bead for each value that a quantity may still have.
import ../research/findings { Case }
import ./wording { range_text }

const places = 13
const spacing = 15

// A bead is `doubted` if only a tentative result rules it out.
type Bead = excluded | doubted | possible

fn bead(case: Case, value: Int) -> Bead {
  if case.hoped.has(value) {
    :possible
  } else if case.proved.has(value) {
    :doubted
  } else {
    :excluded
  }
}

pub view NumberLine(case: Case) {
  // Lines start at 0 where they can, so that the rows of a table can be compared.
  live lower = case.proved.lower else 0
  live start = if @lower < places - 1 { 0 } else { @lower - 1 }
  live goes_on = case.proved.has(@start + places)

  // Some ranges are too long for the line, and three digits are too many for a bead.
  if (@goes_on and case.proved.upper is not none) or @start + places > 100 {
    <span class="tag {case.standing.name}">{range_text(case.proved)}</span>
    return
  }

  <svg
    class="number-line {case.standing.name}"
    viewBox="0 0 {(places + 1) * spacing} 16"
    role="img"
    aria-label={range_text(case.proved)}
  >
    for place in 0..places {
      kind = bead(case, @start + place)
      x = place * spacing + 8
      <g class="{kind.name}">
        <circle cx={x} cy="8" r={if kind == :excluded { 1.2 } else { 6.6 }}/>
        if kind != :excluded {
          <text x={x} y="11">"{@start + place}"</text>
        }
      </g>
    }
    if @goes_on {
      <text class="more" x={places * spacing + 8} y="10">"…"</text>
    }
  </svg>
}
