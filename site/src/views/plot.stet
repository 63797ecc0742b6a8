// The frame that both charts share: a grid, its labels, and a line at the day that's being shown.
import locale
import ../desk
import ../notation/names { with_minus }
import ../timeline
import ./scales { Period }

pub live whole_diary = Period { first: timeline.first_day, last: desk.last_day }

pub view Plot(label: Str, period: Period, levels: [Int], children: view(), ...svg) {
  top = levels[levels.size - 1]
  height = top - levels[0]

  <div class="plot" role="img" aria-label={label}>
    <svg role="presentation" ...>
      for level in levels {
        y = 100.0 * F64(top - level) / F64(height)
        <line class="grid" x2="100%" y1="{y}%" y2="{y}%"/>
        <text class="level" x="-8" y="{y}%" dy="4">{with_minus(locale.compact(level))}</text>
      }
      for day in period.ticks() key day.day_number() {
        <text class="date" x="{period.across(day)}%" y="100%" dy="17">
          if period.is_in_months() {
            "{locale.month_name(day.month, short: true)} {day.year}"
          } else {
            {locale.date(day, :month_and_day)}
          }
        </text>
      }
      <svg class="data" viewBox="0 {-top} {period.length()} {height}" preserveAspectRatio="none">
        children()
      </svg>
      if desk.viewed_day is some(day) {
        <line class="cursor" x1="{period.across(day)}%" x2="{period.across(day)}%" y2="100%"/>
      }
    </svg>
  </div>
}
