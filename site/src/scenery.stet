// The sky, the hills and the sea behind the tower. They're flat, and are drawn straight on the
// plate.
import random { Rng }
import ./camera { Rect, Spot }
import ./design { Design }
import ./engraver { Mark }

const sky_ruling = 3.4

pub fn backdrop(design: Design, frame: Rect, horizon: F64) -> List<Mark> {
  var rng = design.rng(:scenery)
  var marks = sky(Rect { ..frame, bottom: horizon })

  // The tower takes the middle of the plate, so the moon keeps to one side.
  side = if rng.chance(0.5) { frame.left + 85.0 } else { frame.right - 85.0 }
  marks.push(moon(Spot { x: side, y: frame.top + between(edit rng, 70.0, 130.0) }))
  for i in 0..5 {
    edge = if i % 2 == 0 { frame.left + 100.0 } else { frame.right - 100.0 }
    at = Spot {
      x: edge + between(edit rng, -10.0, 10.0),
      y: frame.top + (horizon - frame.top) * (0.26 + 0.12 * F64(i)),
    }

    marks.append(cloud(edit rng, at))
  }

  marks.append(hills(edit rng, frame, horizon, 85.0))
  marks.append(hills(edit rng, frame, horizon, 38.0))
  marks.append(sea(edit rng, Rect { ..frame, top: horizon }))
  marks
}

fn between(edit rng: Rng, low: F64, high: F64) -> F64 { low + (high - low) * rng.float() }

fn dash(x: F64, y: F64, length: F64) -> Text { "M{Spot { x, y }.text()}h{length.to_fixed(1)}" }

// The ruling opens out toward the horizon, so the sky pales there.
fn sky(area: Rect) -> List<Mark> {
  var path = "", y = area.top + sky_ruling
  while y < area.bottom {
    path.add(dash(area.left, y, area.right - area.left))
    y += sky_ruling * (1.0 + 2.2 * ((y - area.top) / (area.bottom - area.top)).powi(3))
  }

  [Mark { path, pen: :faint_line }]
}

fn moon(at: Spot) -> Mark {
  Mark { path: "M{at.text()}m-30 0a30 30 0 1 0 60 0a30 30 0 1 0 -60 0Z", pen: :mist }
}

// A cloud is a row of billows on a flat base, which are tallest in the middle.
fn cloud(edit rng: Rng, at: Spot) -> List<Mark> {
  count = rng.between(4, 6)
  half_width = 13.0 * F64(count)
  var outline = "M{Spot { x: at.x - half_width, y: at.y }.text()}"
  for i in 1..=count {
    part = F64(i) / F64(count)
    lift = 4.0 * part * (1.0 - part) * between(edit rng, 10.0, 26.0)
    end = Spot { x: at.x + half_width * (2.0 * part - 1.0), y: at.y - lift }
    outline.add("A17 15 0 0 1 {end.text()}")
  }

  shade = dash(at.x - half_width * 0.4, at.y - 3.0, half_width * 1.3)
    + dash(at.x + half_width * 0.1, at.y - 6.0, half_width * 0.7)
  [Mark { path: "{outline}Z", pen: :mist }, Mark { path: shade, pen: :faint_line }]
}

// A ridge from one side of the plate to the other, with strokes down the slopes that face right.
fn hills(edit rng: Rng, frame: Rect, horizon: F64, height: F64) -> List<Mark> {
  (long_phase, short_phase) = (between(edit rng, 0.0, 6.0), between(edit rng, 0.0, 6.0))
  count = 200
  var ridge = "M{Spot { x: frame.left, y: horizon }.text()}", strokes = "", last_y = horizon
  for i in 0..=count {
    x = frame.left + (frame.right - frame.left) * F64(i) / F64(count)
    peaks =
      1.0 - 0.65 * (x / 95.0 + long_phase).sin().abs() - 0.3 * (x / 31.0 + short_phase).sin().abs()
    at = Spot { x, y: horizon - height * peaks - rng.float() }
    ridge.add("L{at.text()}")
    if at.y > last_y and i > 4 {
      drop = (horizon - at.y) * between(edit rng, 0.45, 0.8)
      strokes.add("M{at.text()}l{(-0.25 * drop).to_fixed(1)} {drop.to_fixed(1)}")
    }

    last_y = at.y
  }

  ridge.add("L{Spot { x: frame.right, y: horizon }.text()}Z")
  [Mark { path: ridge, pen: :mist }, Mark { path: strokes, pen: :faint_line }]
}

// Ripples grow farther apart as they come nearer.
fn sea(edit rng: Rng, area: Rect) -> List<Mark> {
  var path = "", y = area.top + 2.0
  while y < area.bottom {
    var x = area.left + between(edit rng, 0.0, 12.0)
    while x < area.right {
      length = min(between(edit rng, 14.0, 90.0), area.right - x)
      path.add(dash(x, y + between(edit rng, -0.4, 0.4), length))
      x += length + between(edit rng, 3.0, 16.0)
    }

    y += 2.2 + 3.2 * (y - area.top) / (area.bottom - area.top)
  }

  [Mark { path, pen: :faint_line }]
}
