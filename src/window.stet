// The night's maintenance window.

// No move starts this close to the end, so that the last ones can be confirmed in time.
const wind_down: Duration = 1m

// It closes by the date or by the time that has passed, whichever is first, so setting the clock
// back can't stretch it into the morning.
pub type Window { end: Moment, deadline: MonotonicTime }
  claim every method { @end == old @end and @deadline <= old @deadline }

pub fn Window.until(end: Moment) -> Window {
  claim result.end == end

  Window { end, deadline: Clock.monotonic() + (end - Clock.now()) }
}

// The time that's left never grows.
fn Window.time_left(edit self) -> Duration {
  now = Clock.monotonic()
  @deadline = min(@deadline, now + (@end - Clock.now()))
  @deadline - now
}

pub fn Window.allows_moves(edit self) -> Bool {
  // Moves are only allowed with over a minute to go, by the date and by the time that has passed.
  claim if result { last Clock.now() returned now and @end - now > 1m }
  claim if result { last Clock.monotonic() returned now and @deadline - now > 1m }

  @time_left() > wind_down
}

pub fn Window.has_closed(edit self) -> Bool { @time_left() <= 0s }

// Allows no more moves, but leaves time to confirm those that have been sent.
pub fn Window.close_early(edit self) { @deadline = min(@deadline, Clock.monotonic() + wind_down) }
