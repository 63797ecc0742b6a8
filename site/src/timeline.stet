// The open diary's history, from which the charts and the journal's news are drawn. Years of
// entries take a second or more to replay, so this lags behind each change, and meanwhile the page
// shows the history as it was.
import ./desk
import ./pacing { TimeSlice, next_slice }
import ./research/history { DayRecord, Replay }

// A record for each day on which anything was written, from the earliest.
pub var records = List<DayRecord>()

// Whether a replay is under way, so that the records are from before the latest change.
pub var is_out_of_date = false

// Which diary the records are from.
var volume = desk.volume

// Where the charts begin. Records that are out of date may all be later than the diary's last day,
// as after an import.
pub live first_day = min(@records.first()?.day else desk.last_day, desk.last_day)

// A slice of the replay ends in either of two ways. The clock keeps a few slow days, such as those
// with long sums, from holding the page up. This count is for years of quick days, which would
// otherwise use up the long first slice before every change could be drawn.
const most_days_in_a_slice = 50

task replay_history {
  restart on desk.diary, desk.volume

  // An old history can stand in for its own diary's, but not for the other's.
  if @volume != desk.volume { (@records, @volume) = ([], desk.volume) }

  var replay = Replay(desk.latest)
  var slice = TimeSlice.first()
  var replayed = List<DayRecord>()
  for day in desk.diary.days() {
    replayed.push(replay.advance_to(day))
    if slice.is_over() or replayed.size % most_days_in_a_slice == 0 {
      @is_out_of_date = true
      slice = await next_slice()
    }
  }

  (@records, @is_out_of_date) = (replayed, false)
}
