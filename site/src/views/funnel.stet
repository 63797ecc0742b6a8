// One quantity's proved range over time: a band that narrows to a line when it's settled.
import ../desk
import ../logic/ranges { Range }
import ../notation/names { Name }
import ../research/history { DayRecord }
import ./plot { Plot }
import ./scales { Period }

// A run of days, as offsets in a period, over which a range stayed the same.
data Band { from: Int, to: Int, range: Range }

fn bands(name: Name, history: [DayRecord], period: Period) -> List<Band> {
  var found = List<Band>()
  for record in history {
    change = record.changes.first_where(it => it.name == name) else continue
    if change.before?.proved == change.after?.proved { continue }
    from = period.offset(record.day)
    if change.before is not none { found[found.size - 1].to = from }
    if change.after is some(case) {
      found.push(Band { from, to: period.length(), range: case.proved })
    }
  }

  found
}

pub view Funnel(name: Name) {
  live found = bands(name, desk.history, plot.whole_diary)
  live highest = @found.map(band => band.range.upper else band.range.lower else 0).max() else 0

  // A band with no upper bound goes to the top of the chart, and has no line along it.
  top = scales.levels(@highest).last() else 1

  <Plot
    label="The proved range of {name.printed()} over time"
    period={plot.whole_diary}
    highest={@highest}
  >
    for band in @found key band.from {
      lower = "M{band.from} {-(band.range.lower else 0)} H{band.to}"
      <g class="band {if band.range.is_exact() { "settled" } else { "open" }}">
        <path class="fill" d="{lower} V{-(band.range.upper else top)} H{band.from} Z"/>
        <path class="edge" d={lower}/>
        if band.range.upper is some(upper) {
          <path class="edge" d="M{band.from} {-upper} H{band.to}"/>
        }
      </g>
    }
  </Plot>
}
