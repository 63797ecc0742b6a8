// The totals, and the chart of how the gaps have closed.
import locale
import ../desk
import ../research/history { Tally }
import ../timeline
import ./plot { Plot }
import ./scales { Period, Point, staircase }

table Measure | label: Str {
  gap         | "Total gap"
  unsettled   | "Unsettled values"
}

fn Measure.proved(self, tally: Tally) -> Int {
  if self == :gap { tally.gap } else { tally.unsettled() }
}

fn Measure.with_tentative(self, tally: Tally) -> Int {
  if self == :gap { tally.gap_with_tentative } else { tally.unsettled() - tally.tentative }
}

pub view Progress() {
  var measure = Measure.gap

  <section class="panel progress">
    <header class="titled">
      <hgroup>
        <h2>
          "The gaps over time"
          if timeline.is_out_of_date {
            <small class="working" role="status">"Working out the chart…"</small>
          }
        </h2>
        <p>"A gap is upper − lower. New questions and retractions add to the total."</p>
      </hgroup>
      <div class="segmented" role="group" aria-label="What to chart">
        for choice in Measure.all {
          <button aria-pressed={@measure == choice} on.click={@measure = choice}>
            {choice.label}
          </button>
        }
      </div>
    </header>
    <div class="body">
      <Totals tally={Tally.of(desk.cases)}/>
      if timeline.records.is_empty() {
        <div class="chart skeleton"></div>
      } else {
        <Chart measure={@measure} period={plot.whole_diary}/>
      }
    </div>
  </section>
}

view Totals(tally: Tally) {
  <dl class="totals">
    <div class="settled">
      <dt>"Settled"</dt>
      <dd><b>"{tally.settled}"</b>" of {tally.cases.with_noun("value", "values")}"</dd>
    </div>
    <div class="tentative">
      <dt>"Tentatively"</dt>
      <dd><b>"{tally.tentative}"</b>" more"</dd>
    </div>
    <div class="open">
      <dt>"Total gap"</dt>
      <dd>
        <b>{tally.gap.with_commas()}</b>
        if tally.unbounded > 0 { " with {tally.unbounded} unbounded" }
      </dd>
    </div>
  </dl>
}

view Chart(measure: Measure, period: Period) {
  live proved = timeline.records.map(it => Point { day: it.day, value: measure.proved(it.tally) })
  live with_tentative =
    timeline.records.map(it => Point { day: it.day, value: measure.with_tentative(it.tally) })

  fn pick(event: PointerEvent) {
    across = event.x / max(event.width, 1.0) * F64(period.length())
    desk.view_day(period.day_at(across.floor().to_int_clamped(0, period.length())))
  }

  <div class="chart">
    <Plot
      period={period}
      levels={scales.levels(@proved.map(it => it.value).max() else 0)}
      label="{measure.label} since {locale.date(period.first)}"
      on.click={pick(event)}
    >
      <path class="area" d="{staircase(@proved, period)} V0 H0 Z"/>
      <path class="tentative-line" d={staircase(@with_tentative, period)}/>
      <path class="proved-line" d={staircase(@proved, period)}/>
    </Plot>
    <input
      type="range"
      aria-label="Day to show"
      aria-valuetext={locale.date(desk.findings.day)}
      min="0"
      max={period.length() - 1}
      disabled={period.length() == 1}
      value={period.offset(desk.findings.day)}
      on.input={desk.view_day(period.day_at(value))}
    />
    <p class="legend">
      <span class="key">"proved"</span>
      <span class="key dashed">"with tentative results"</span>
      if period.length() > 1 {
        <span class="hint">"Slide back to see an earlier day."</span>
      }
    </p>
  </div>
}

pub view PastNotice() {
  day = desk.viewed_day else return

  <aside class="past titled">
    <p>"As things stood on " <b>{locale.date(day, :long)}</b></p>
    <button class="small" on.click={desk.view_day(desk.last_day)}>"Back to today"</button>
  </aside>
}
