// Long work is done in slices of time, between which the page can answer.

// The first is longer, so that most work is over before the page is drawn.
const first_slice_ms = 200
const later_slice_ms = 30

// A test's clock stands still while the page works, so a test of slow work has its own stopwatch.
pub port Stopwatch {
  ms() -> Int
}

pub data PageStopwatch {}

pub PageStopwatch is Stopwatch {
  fn ms(self) -> Int { Clock.monotonic_micros() / 1000 }
}

pub type TimeSlice { end: Int }

pub fn TimeSlice.first() -> TimeSlice { TimeSlice { end: Stopwatch.ms() + first_slice_ms } }

pub fn TimeSlice.is_over(self) -> Bool { Stopwatch.ms() >= @end }

// Lets the page answer, and then begins another slice.
pub fn next_slice() -> TimeSlice {
  await sleep(1ms)
  TimeSlice { end: Stopwatch.ms() + later_slice_ms }
}
