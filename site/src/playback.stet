// The clock that every looping solution follows.
pub var is_playing = not Window.matches_media("(prefers-reduced-motion: reduce)")
pub var seconds = 0.0

pub fn toggle() { @is_playing = not @is_playing }

task tick {
  run while @is_playing

  var last_frame = await Window.next_frame()
  loop {
    now = await Window.next_frame()

    // A hidden tab gets no frames, so a long gap counts as a short one.
    @seconds += min(now - last_frame, 100.0) / 1000.0
    last_frame = now
  }
}
