// How far pauses are shortened to catch up.

// These count chunks.
pub data Pace {
  max_pause: Size,  // The longest pause, which is kept whole when nothing is waiting.
  catch_up: Size,   // The backlog at which nothing is left of a pause.
}

// Returns how much of a pause is kept. A limit that falls with the backlog trims the longest pauses
// first, and leaves the short ones that give speech its rhythm until last.
pub fn Pace.pause_limit(self, backlog: Size) -> Size {
  claim result <= @max_pause
  claim if backlog == 0 { result == @max_pause } else if backlog >= @catch_up { result == 0 }

  if backlog == 0 { return @max_pause }
  if backlog >= @catch_up { return 0 }
  @max_pause * (@catch_up - backlog) / @catch_up
}

pub proof fn more_backlog_never_allows_a_longer_pause(pace: Pace, less: Size, more: Size) {
  require less <= more

  claim pace.pause_limit(more) <= pace.pause_limit(less)
}

test "the limit falls in a straight line" {
  pace = Pace { max_pause: 70, catch_up: 500 }
  expect [0, 1, 250, 499, 500, 9000].map(n => Int(pace.pause_limit(n))) == [70, 69, 35, 0, 0, 0]
}
