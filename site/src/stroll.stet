// The clock that the climbers, the water and the wheels keep to.

const tiles_per_second = 0.55

pub var is_walking = not Window.matches_media("(prefers-reduced-motion: reduce)")

// How many tiles each climber has gone since the tower was grown.
pub var distance = 0.0

pub fn toggle() { @is_walking = not @is_walking }

pub fn start_over() { @distance = 0.0 }

task walk {
  run while @is_walking

  var last_frame = await Window.next_frame()
  loop {
    now = await Window.next_frame()

    // A hidden tab gets no frames, and the climbers shouldn't leap when it's shown again.
    @distance += tiles_per_second * min(now - last_frame, 250.0) / 1000.0
    last_frame = now
  }
}
