// Looking at the tower from some direction, with parallel lines of sight.
import ./grid { Point }

pub data Vec { x: F64, y: F64, z: F64 }

// A place on the plate. As in SVG, y runs down.
pub data Spot { x: F64, y: F64 }
pub data Rect { left: F64, top: F64, right: F64, bottom: F64 }

pub fn Vec.new(x: F64, y: F64, z: F64) -> Vec { Vec { x, y, z } }
pub fn Vec.of(point: Point) -> Vec { Vec(F64(point.x), F64(point.y), F64(point.z)) }
pub fn Vec.plus(self, other: Vec) -> Vec { Vec(@x + other.x, @y + other.y, @z + other.z) }
pub fn Vec.times(self, factor: F64) -> Vec { Vec(@x * factor, @y * factor, @z * factor) }
pub fn Vec.raised(self, height: F64) -> Vec { Vec(@x, @y, @z + height) }

pub fn Spot.text(self) -> Text { "{@x.to_fixed(1)} {@y.to_fixed(1)}" }

pub fn Rect.meets(self, other: Rect) -> Bool {
  @left < other.right and other.left < @right and @top < other.bottom and other.top < @bottom
}

// This meets nothing, and adds nothing to what it's joined with.
pub const nowhere = Rect {
  left: F64.infinity(),
  top: F64.infinity(),
  right: -F64.infinity(),
  bottom: -F64.infinity(),
}

pub fn Rect.around(spot: Spot, margin: F64) -> Rect {
  Rect {
    left: spot.x - margin,
    top: spot.y - margin,
    right: spot.x + margin,
    bottom: spot.y + margin,
  }
}

pub fn Rect.joined(self, other: Rect) -> Rect {
  Rect {
    left: min(@left, other.left),
    top: min(@top, other.top),
    right: max(@right, other.right),
    bottom: max(@bottom, other.bottom),
  }
}

// At this tilt, in degrees, and with no turn, the eye is in the direction (1, 1, 1).
pub const isometric_tilt = (1.0 / 3.0).sqrt().asin().to_degrees()

// `eye_x` and `eye_y` point toward the viewer along the ground.
pub data Camera {
  eye_x: F64,
  eye_y: F64,
  tilt_sine: F64,
  tilt_cosine: F64,
  scale: F64 = 1.0,
  origin: Spot = Spot { x: 0.0, y: 0.0 },
}

// `turn` is how many degrees the viewer has walked round from where the illusion works.
pub fn Camera.new(turn: F64, tilt: F64 = isometric_tilt) -> Camera {
  bearing = (45.0 + turn).to_radians()
  Camera {
    eye_x: bearing.cos(),
    eye_y: bearing.sin(),
    tilt_sine: tilt.to_radians().sin(),
    tilt_cosine: tilt.to_radians().cos(),
  }
}

pub fn Camera.rightward(self, at: Vec) -> F64 { at.x * @eye_y - at.y * @eye_x }

// How far toward the viewer something is, along the ground.
pub fn Camera.nearness(self, at: Vec) -> F64 { at.x * @eye_x + at.y * @eye_y }

// The level move that goes this far to the viewer's right, and this far toward them.
pub fn Camera.sideways(self, right: F64, nearer: F64) -> Vec {
  Vec(right * @eye_y + nearer * @eye_x, nearer * @eye_y - right * @eye_x, 0.0)
}

pub fn Camera.project(self, at: Vec) -> Spot {
  Spot {
    x: @origin.x + @scale * @rightward(at),
    y: @origin.y + @scale * (@nearness(at) * @tilt_sine - at.z * @tilt_cosine),
  }
}

// Whether the side of a surface that has this normal is turned toward the viewer.
pub fn Camera.faces(self, normal: Vec) -> Bool {
  @nearness(normal) * @tilt_cosine + normal.z * @tilt_sine > 0.001
}

// A rectangle that holds the picture of a column, two units square, between two heights.
pub fn Camera.column_bounds(self, at: Vec, bottom: F64, top: F64) -> Rect {
  (foot, head) = (@project(Vec(at.x, at.y, bottom)), @project(Vec(at.x, at.y, top)))
  radius = 1.5 * @scale
  Rect {
    left: foot.x - radius,
    top: head.y - radius,
    right: foot.x + radius,
    bottom: foot.y + radius,
  }
}

// The same view, moved and scaled to put all of the points in the middle of the frame.
pub fn Camera.fitted(self, points: [Vec], frame: Rect) -> Camera {
  plain = Camera { ..self, scale: 1.0, origin: Spot { x: 0.0, y: 0.0 } }
  seen = bounds(points.map(point => plain.project(point)))
  scale = min(
    (frame.right - frame.left) / (seen.right - seen.left),
    (frame.bottom - frame.top) / (seen.bottom - seen.top),
  )
  x = (frame.left + frame.right - scale * (seen.left + seen.right)) / 2.0
  y = (frame.top + frame.bottom - scale * (seen.top + seen.bottom)) / 2.0
  Camera { ..self, scale, origin: Spot { x, y } }
}

fn bounds(spots: [Spot]) -> Rect {
  var rect = nowhere
  for spot in spots { rect = rect.joined(Rect.around(spot, 0.0)) }
  rect
}
