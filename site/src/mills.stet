// Models a fall and its mill wheel. It's all measured from the middle of the tile at the fall's
// foot, along the way that the water is going as it leaves the lip.
//
// The wheel is a closed drum, so its outline stays the same as it turns.
import ./camera { Vec }
import ./channels { bank, spout, water_level }
import ./circuit { Tile }
import ./shapes { Face, Flat, Frame, Shape, Solid, arc, sweep }

// The water falls between `lip` and `brow`, and the wheel's rim just touches its back.
pub const lip = 0.3
pub const brow = 0.56
const fall_half_width = 0.52
pub const wheel_radius = 1.64
pub const wheel_half_width = bank
const inner_radius = 1.28
const paddle_half_width = 0.46
const paddle_count = 16
pub const axle: Flat = (lip - wheel_radius, wheel_radius + 0.12)

// How far the water has dropped by the time that it has curled over the lip.
const curl = 0.4

// The wheel is cut where it crosses from one column to the next.
type Half = rear | front

pub fn frame_at(foot: Tile) -> Frame { Frame { at: foot.at, heading: foot.enters } }

// The middle of the falling water, at some height over its foot.
pub fn on_fall(foot: Tile, up: F64) -> Vec { frame_at(foot).point((lip + brow) / 2.0, 0.0, up) }

pub fn model(foot: Tile) -> List<Solid> {
  frame = frame_at(foot)
  behind = Frame { ..frame, at: foot.at.moved(foot.enters, -2) }
  over = Frame { ..frame, at: foot.at.raised(foot.fall) }

  (inside, outside) = struts(frame)
  back = behind.solid(inside + wheel_slice(frame, :rear) + outside)
  fore = frame.solid(wheel_slice(frame, :front) + spout(over, lip))

  // The fall stands beside the front half, so they need equal bottoms to be painted by nearness.
  fall = frame.solid(falling_water(frame, F64(foot.fall) + water_level) + foam(frame))
  [back, Solid { ..fore, bottom: fall.bottom }, fall]
}

// The last of the fall, which is between the sides of its basin.
pub fn plunge(foot: Tile) -> List<Shape> {
  profile: List<Flat> = [(brow, water_level), (brow, 0.0), (lip, 0.0), (lip, water_level)]
  [:drawn(sheet(frame_at(foot), profile), :cascade)]
}

fn falling_water(frame: Frame, height: F64) -> List<Shape> {
  var profile: List<Flat> = [(brow, 0.0)]
  for (ahead, up) in arc(lip - brow, height - curl, curl)[..=4] { profile.push((lip + ahead, up)) }
  profile.push((lip, 0.0))
  edges = [-fall_half_width, fall_half_width].map(aside => frame.flank(aside, profile))
  faces = sheet(frame, profile)
  sides = [faces[0], faces[profile.size - 2]].flat_map(face => [
    Face { ..face, corners: [face.corners[0], face.corners[1]] },
    Face { ..face, corners: [face.corners[2], face.corners[3]] },
  ])

  [:drawn(faces, :cascade), :drawn(edges + sides, :hairline)]
}

// The faces of a stream with this profile, which runs up its front and down its back.
fn sheet(frame: Frame, profile: [Flat]) -> List<Face> {
  across(frame, profile, fall_half_width)
    + [-fall_half_width, fall_half_width].map(aside => frame.flank(aside, profile))
}

fn across(frame: Frame, outline: [Flat], half_width: F64) -> List<Face> {
  between(frame, outline, -half_width, half_width)
}

fn between(frame: Frame, outline: [Flat], from: F64, to: F64) -> List<Face> {
  sweep(outline, (point, is_far) => frame.point(point.0, if is_far { to } else { from }, point.1))
}

// Billows heap up where the water lands. Each is how far ahead, aside and up, and how large.
const billows: List<(F64, F64, F64, F64)> = [
  (0.4, -0.3, 0.3, 0.22), (0.4, 0.26, 0.36, 0.2), (0.2, -0.56, 0.02, 0.2), (0.2, 0.56, 0.02, 0.2),
  (0.5, -0.5, 0.02, 0.26), (0.5, 0.5, 0.02, 0.26), (0.6, -0.16, 0.02, 0.28), (0.6, 0.2, 0.02, 0.22),
]

fn foam(frame: Frame) -> List<Shape> {
  billows.map(((ahead, aside, up, radius)) => {
    outline = arc(radius, radius, radius, segments: 6) + arc(-radius, radius, -radius, segments: 6)
    Shape.cutout(frame.point(ahead, aside, up), outline, :foam)
  })
}

// A point on the wheel. The angle is in radians, upward from the side that meets the fall.
pub fn on_wheel(radius: F64, angle: F64) -> Flat {
  (axle.0 + radius * angle.cos(), axle.1 + radius * angle.sin())
}

// The part of a circle round the axle that's in the rear column, or in the front one.
fn circle_slice(radius: F64, half: Half) -> List<Flat> {
  cut = ((-1.0 - axle.0) / radius).acos()
  (from, to) = if half == :rear { (cut, 360.0.to_radians() - cut) } else { (-cut, cut) }
  segments = 16
  List.filled_by(segments + 1, i => on_wheel(radius, from + (to - from) * F64(i) / F64(segments)))
}

fn wheel_slice(frame: Frame, half: Half) -> List<Shape> {
  (outer, inner) = (circle_slice(wheel_radius, half), circle_slice(inner_radius, half))
  hands = [-wheel_half_width, wheel_half_width]
  rims = hands.flat_map(aside => between(frame, outer, aside, aside.sign() * paddle_half_width))
  [
    :drawn(across(frame, outer, paddle_half_width), :recess),
    :drawn(rims + hands.map(aside => frame.flank(aside, outer)), :timber),
    :drawn(hands.map(aside => frame.flank(aside, inner)), :recess),
    :drawn(rims.map(face => Face { ..face, corners: face.corners[..2] }), :line),
    :drawn(hands.map(aside => frame.flank(aside, outer)), :line),
  ]
}

// What's seen to move on the drum, once it has turned through some angle.
pub fn spokes_and_paddles(foot: Tile, turned: F64) -> List<Shape> {
  frame = frame_at(foot)
  var boards = List<Face>(), joints = List<Face>()
  for i in 0..paddle_count {
    angle = turned + (360.0 * F64(i) / F64(paddle_count)).to_radians()
    edge = [angle - 0.05, angle + 0.05].map(side => on_wheel(wheel_radius, side))
    boards.append(across(frame, edge, paddle_half_width))
    spoke = [(0.2, -0.45), (inner_radius, -0.06), (inner_radius, 0.06), (0.2, 0.45)].map(
      ((radius, spread)) => on_wheel(radius, angle + spread)
    )
    for aside in [-wheel_half_width, wheel_half_width] {
      if i % 2 == 0 { boards.push(frame.flank(aside, spoke)) }
      joints.push(frame.flank(aside, [
        on_wheel(inner_radius, angle),
        on_wheel(wheel_radius, angle),
      ]))
    }
  }

  [:drawn(boards, :timber), :drawn(joints, :hairline)]
}

// A strut on each side of the wheel holds its axle out from the basin's wall. It's seen from the
// inside behind the wheel, and from the outside in front of it.
fn struts(frame: Frame) -> (List<Shape>, List<Shape>) {
  var outline: List<Flat> = [(-1.0, -0.9), (-1.0, 0.1)]
  for step in -1..=5 {
    outline.push(on_wheel(0.26, (45.0 * F64(step)).to_radians()))
  }

  outline.push((-1.3, -0.3))
  faces = [-0.72, 0.72].map(aside => frame.flank(aside, outline))
  (faces.map(face => Shape.stone(face.flipped())), faces.map(face => Shape.stone(face)))
}
