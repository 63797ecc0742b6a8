// The arithmetic of the charts. Paths are in the data's own units: days across, and values up,
// which in SVG is the negative direction.
import time { Date }

// The days that a chart covers. Each is one unit wide, including the last.
pub data Period { first: Date, last: Date }

pub fn Period.offset(self, day: Date) -> Int { day.day_number() - @first.day_number() }

pub fn Period.length(self) -> Int { @offset(@last) + 1 }

pub fn Period.day_at(self, offset: Int) -> Date {
  @first.plus_days(offset.clamp(0, @offset(@last))) else @last
}

// How far across the chart the middle of a day is, as a percentage.
pub fn Period.across(self, day: Date) -> F64 { 100.0 * (F64(@offset(day)) + 0.5) / F64(@length()) }

const most_ticks = 5

pub fn Period.is_in_months(self) -> Bool { @length() > 75 }

// A few evenly spaced days to label, which in a long period are the firsts of months.
pub fn Period.ticks(self) -> List<Date> {
  days = if @is_in_months() {
    start = @first.with_day(1)
    List.filled_by(start.months_until(@last), index => start.plus_months(index + 1) else @last)
  } else {
    @first.through(@last)
  }

  stride = days.size.ceil_div(most_ticks)
  List.filled_by(days.size.ceil_div(stride), index => days[index * stride])
}

// Round values for the grid lines, from one that's at most `lowest` to the first above `highest`.
pub fn levels(highest: Int, lowest: Int = 0) -> List<Int> {
  require lowest <= 0 <= highest

  span = highest - lowest
  var unit = 1
  while unit * 5 * most_ticks <= span { unit *= 10 }
  stride = [unit, unit * 2].first_where(it => it * most_ticks > span) else (unit * 5)
  first = lowest.floor_div(stride)
  List.filled_by(highest / stride + 2 - first, index => (first + index) * stride)
}

pub data Point { day: Date, value: Int }

// A line that holds each value until the next one's day, and the last until the period ends.
pub fn staircase(points: [Point], period: Period) -> Text {
  pieces = List.filled_by(points.size, index => {
    (x, y) = (period.offset(points[index].day), -points[index].value)
    if index == 0 { "M{x} {y}" } else { "H{x}V{y}" }
  })

  "{pieces.join(" ")} H{period.length()}"
}
