// One quantity's proved range over time: a band that narrows to a line when it's settled.
import ../logic/ranges { Range }
import ../notation/names { Name }
import ../research/history { DayRecord }
import ../timeline
import ./plot { Plot }
import ./scales { Period }

// A run of days, as offsets in a period, over which a range stayed the same.
data Band { from: Int, to: Int, range: Range }

fn bands(name: Name, history: [DayRecord], period: Period) -> List<Band> {
  var found = List<Band>()
  for record in history {
    change = record.changes.first_where(it => it.name == name) else continue
    if change.before?.proved == change.after?.proved { continue }
    from = period.offset(record.day)
    if change.before is not none { found[found.size - 1].to = from }
    if change.after is some(case) {
      found.push(Band { from, to: period.length(), range: case.proved })
    }
  }

  found
}

// The grid takes in 0 and every bound, with room beyond them for a band that has no end.
fn levels_for(found: [Band]) -> List<Int> {
  ends = found.flat_map(band => [band.range.lower, band.range.upper].filter_map(end => end))
  lowest = min(ends.min() else 0, 0)
  goes_below = lowest < 0 or found.any(band => band.range.lower is none)
  scales.levels(max(ends.max() else 0, 0), lowest: if goes_below { lowest - 1 } else { 0 })
}

pub view Funnel(name: Name) {
  live found = bands(name, timeline.records, plot.whole_diary)
  live levels = levels_for(@found)

  // Where a band has no bound, it goes to the edge of the chart, and has no line along it.
  (bottom, top) = (@levels[0], @levels[@levels.size - 1])

  <Plot
    label="The proved range of {name.printed()} over time"
    period={plot.whole_diary}
    levels={@levels}
  >
    for band in @found key band.from {
      Range { lower, upper } = band.range
      <g class="band {if band.range.is_exact() { "settled" } else { "open" }}">
        <path
          class="fill"
          d="M{band.from} {-(lower else bottom)} H{band.to} V{-(upper else top)} H{band.from} Z"
        />
        for index, end in [lower, upper] key index {
          bound = end else continue
          <path class="edge" d="M{band.from} {-bound} H{band.to}"/>
        }
      </g>
    }
  </Plot>
}
