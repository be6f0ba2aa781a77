// The clock that every looping solution follows.
pub var is_playing = not prefers_stillness()
pub var seconds = 0.0

pub fn toggle() { @is_playing = not @is_playing }

pub fn prefers_stillness() -> Bool { Window.matches_media("(prefers-reduced-motion: reduce)") }

// A hidden tab gets no frames, so a long gap counts as a short one.
pub fn seconds_between(last_frame: F64, now: F64) -> F64 { min(now - last_frame, 100.0) / 1000.0 }

task tick {
  run while @is_playing

  var last_frame = await Window.next_frame()
  loop {
    now = await Window.next_frame()
    @seconds += seconds_between(last_frame, now)
    last_frame = now
  }
}
