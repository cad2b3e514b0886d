// The shapes that the tower is modeled from, before anyone has chosen where to look from.
import ./camera { Vec }
import ./depth { Column }
import ./grid { Heading, Point }

// How a mark is inked. plate.css has a class for each. The first four are stone, from lit to dark.
pub table Pen | is_filled: Bool {
  lit         | true
  half_lit    | true
  shaded      | true
  unlit       | true
  ink         | true
  hatch       | true
  red         | true
  green       | true
  leaf        | true
  gold        | true
  paving      | true
  mist        | true
  water       | true
  cascade     | true
  foam        | true
  timber      | true
  recess      | true
  heavy_line  | false
  line        | false
  hairline    | false
  faint_line  | false
  ripple      | false
  glint       | false
}

// A flat outline, which is only drawn while its normal is turned toward the viewer.
pub data Face { corners: List<Vec>, normal: Vec }

// Something round, as from a lathe. `profile` has its radius at each height, from the bottom up.
pub data Turning { base: Vec, profile: List<Flat> }

// `stone` is shaded by the way that it faces, and a `cutout` always faces the viewer.
pub type Shape =
  | stone(Face)
  | drawn(faces: List<Face>, pen: Pen)
  | turned(turning: Turning, pen: Pen)
  | cutout(at: Vec, outline: List<Flat>, pen: Pen)

// Some shapes in one column, listed so that none covers one that comes after it.
pub data Solid { column: Column, shapes: List<Shape>, bottom: F64, top: F64, middle: Vec }

// Where the middle of its column meets the ground.
pub fn Solid.axis(self) -> Vec { Vec(F64(@column.x), F64(@column.y), 0.0) }

pub const upward = Vec(0.0, 0.0, 1.0)

// A line that can be seen from every side.
pub fn wire(take corners: List<Vec>) -> Face { Face { corners, normal: upward } }

// Some points that the shape stays between, however it's seen.
pub fn Shape.points(self) -> List<Vec> {
  match self {
    :stone(face) => face.corners
    :drawn(faces, _) => faces.flat_map(face => face.corners)
    :turned(turning, _) => squared_off(turning.base, turning.profile)
    :cutout(at, outline, _) => squared_off(at, outline)
  }
}

fn squared_off(axis: Vec, outline: [Flat]) -> List<Vec> {
  outline.flat_map(((radius, up)) => [
    axis.plus(Vec(radius, radius, up)),
    axis.plus(Vec(-radius, -radius, up)),
  ])
}

// Measures from the middle of a tile: `ahead` along a heading, `aside` across it, and `up`.
pub data Frame { at: Point, heading: Heading }

// A point of an upright outline, as how far along it is and how high.
pub type Flat = (F64, F64)

pub fn Frame.direction(self, ahead: F64, aside: F64, up: F64) -> Vec {
  (dx, dy) = (F64(@heading.dx), F64(@heading.dy))
  Vec(ahead * dx - aside * dy, ahead * dy + aside * dx, up)
}

pub fn Frame.point(self, ahead: F64, aside: F64, up: F64) -> Vec {
  Vec.of(@at).plus(@direction(ahead, aside, up))
}

// An outline on the wall that stands `ahead` of the middle, and looks along the heading.
pub fn Frame.front(self, ahead: F64, outline: [Flat]) -> Face {
  Face {
    corners: outline.map(((aside, up)) => @point(ahead, aside, up)),
    normal: @direction(1.0, 0.0, 0.0),
  }
}

// An outline on the wall that runs along the heading, `aside` of the middle, and looks outward.
pub fn Frame.flank(self, aside: F64, outline: [Flat]) -> Face {
  Face {
    corners: outline.map(((ahead, up)) => @point(ahead, aside, up)),
    normal: @direction(0.0, aside.sign(), 0.0),
  }
}

// A level outline, whose points are how far ahead and how far aside.
pub fn Frame.floor(self, up: F64, outline: [Flat]) -> Face {
  Face { corners: outline.map(((ahead, aside)) => @point(ahead, aside, up)), normal: upward }
}

// The back of a face.
pub fn Face.flipped(self) -> Face { Face { ..self, normal: @normal.times(-1.0) } }

pub fn Frame.solid(self, take shapes: List<Shape>) -> Solid {
  points = shapes.flat_map(shape => shape.points())
  var bottom = F64.infinity(), top = -F64.infinity(), total = Vec(0.0, 0.0, 0.0)
  for point in points {
    bottom = min(bottom, point.z)
    top = max(top, point.z)
    total = total.plus(point)
  }

  middle = total.times(1.0 / F64(points.size))
  Solid { column: Column { x: @at.x, y: @at.y }, shapes, bottom, top, middle }
}

pub fn all_round(at: Point) -> List<Frame> { Heading.all.map(heading => Frame { at, heading }) }

pub fn rectangle(left: F64, right: F64, bottom: F64, top: F64) -> List<Flat> {
  [(left, bottom), (right, bottom), (right, top), (left, top)]
}

// Half of an ellipse, from its left foot over to its right one.
pub fn arc(half_width: F64, spring: F64, height: F64, segments: Size = 8) -> List<Flat> {
  List.filled_by(segments + 1, i => {
    angle = (180.0 * F64(i) / F64(segments)).to_radians()
    (-half_width * angle.cos(), spring + height * angle.sin())
  })
}

// The outline of a door or a window with a round head, starting and ending at its sill.
pub fn round_headed(half_width: F64, sill: F64, top: F64) -> List<Flat> {
  var outline: List<Flat> = [(-half_width, sill)]
  outline.append(arc(half_width, top - half_width, half_width))
  outline.push((half_width, sill))
  outline
}

// The sides and the top of a square block in the middle of a column.
pub fn cuboid(at: Point, half_width: F64, bottom: F64, top: F64) -> List<Shape> {
  side = rectangle(-half_width, half_width, bottom, top)
  frames = all_round(at)
  var shapes = frames.map(frame => Shape.stone(frame.front(half_width, side)))
  corners = frames.map(frame => frame.point(half_width, half_width, top))
  shapes.push(:stone(Face { corners, normal: upward }))
  shapes
}

// The faces that an outline sweeps out between two places. `place` is given a point of the
// outline and which of the two is wanted. The faces look to the right of the way that it runs.
pub fn sweep(outline: [Flat], place: fn(Flat, Bool) -> Vec) -> List<Face> {
  origin = place((0.0, 0.0), false).times(-1.0)
  List.filled_by(outline.size - 1, i => {
    (from, to) = (outline[i], outline[i + 1])
    length = (to.0 - from.0).hypot(to.1 - from.1)
    Face {
      corners: [place(from, false), place(to, false), place(to, true), place(from, true)],
      normal: place(((to.1 - from.1) / length, (from.0 - to.0) / length), false).plus(origin),
    }
  })
}
