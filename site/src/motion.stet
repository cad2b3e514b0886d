// The clock that the climbers, the water and the wheels keep to. Its unit of time is how long a
// climber takes to walk one tile, even on a tower that has no climbers.

const units_per_second = 0.55

pub var is_running = not Window.matches_media("(prefers-reduced-motion: reduce)")

// How long it has run since the tower was grown.
pub var time = 0.0

pub fn toggle() { @is_running = not @is_running }

pub fn start_over() { @time = 0.0 }

task tick {
  run while @is_running

  var last_frame = await Window.next_frame()
  loop {
    now = await Window.next_frame()

    // A hidden tab gets no frames, and nothing should leap when it's shown again.
    @time += units_per_second * min(now - last_frame, 250.0) / 1000.0
    last_frame = now
  }
}
