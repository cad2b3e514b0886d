// Models what holds the landings up. A pier is a stack of stages, each under a cornice.
import ./grid { Point }
import ./shapes {
  Face, Flat, Frame, Shape, Solid, all_round, cuboid, rectangle, round_headed, sweep,
}
import ./structure { Support }

const half_width = 0.88
const post_width = 0.26
const cornice_height = 0.25
const stage_height = 5
const course_height = 0.5

type Stage = entrance | gateway | chamber

pub fn model(support: Support) -> List<Solid> {
  block = support.block()
  foot = Point { x: block.x, y: block.y, z: block.bottom }
  height = block.top - block.bottom
  match support.foot {
    :corbel => [corbel(foot, F64(height))]
    :ground => pier(foot, height, :entrance)
    :landing(_) => pier(foot, height, :gateway)
  }
}

// Open and closed stages take turns.
fn pier(foot: Point, height: Int, lowest: Stage) -> List<Solid> {
  count = max(1, (height + 1) / stage_height)
  var solids = List<Solid>(), stage = lowest
  for i in 0..count {
    at = foot.raised(height * i / count)
    tall = F64(height * (i + 1) / count - height * i / count)
    wall = tall - cornice_height
    solids.append(match stage {
      :gateway => gateway(at, wall)
      :entrance => [chamber(at, wall, round_headed(0.42, 0.0, min(2.3, wall - 0.3)))]
      :chamber => [chamber(at, wall, round_headed(0.2, wall / 2.0 - 0.9, wall / 2.0 + 0.7))]
    })

    solids.push(slab(at, wall, tall))
    stage = if stage == :gateway { :chamber } else { :gateway }
  }

  solids
}

pub fn slab(at: Point, bottom: F64, top: F64) -> Solid {
  Frame { at, heading: :east }.solid(cuboid(at, 1.0, bottom, top))
}

// Four walls with an arch through each, which someone can walk under.
pub fn gateway(at: Point, height: F64) -> List<Solid> {
  inner = half_width - post_width
  opening = round_headed(inner, 0.0, min(height - 0.4, 4.4))
  wall: List<Flat> = [
    (half_width, 0.0),
    (half_width, height),
    (-half_width, height),
    (-half_width, 0.0),
  ]
  pierced_wall = opening + wall
  all_round(at).map(side => {
    reveals = sweep(
      opening,
      (point, is_outer) => side.point(if is_outer { half_width } else { inner }, point.0, point.1),
    )
    impost = opening[1].1
    imposts = [-1.0, 1.0].map(hand => side.front(half_width, [
      (hand * inner, impost),
      (hand * half_width, impost),
    ]))
    side.solid([
      :drawn(reveals, :unlit),
      :stone(side.front(half_width, pierced_wall)),
      :drawn(imposts + courses(side, opening[opening.size / 2].1 + 0.3, height), :hairline),
    ])
  })
}

fn chamber(at: Point, height: F64, opening: [Flat]) -> Solid {
  sides = all_round(at)
  var shapes = cuboid(at, half_width, 0.0, height)
  shapes.push(:drawn(sides.flat_map(side => courses(side, 0.0, height)), :hairline))
  shapes.push(:drawn(sides.map(side => side.front(half_width, opening)), :ink))
  sides[0].solid(shapes)
}

// The joints between the stones of a wall, which are staggered from one course to the next.
fn courses(side: Frame, bottom: F64, top: F64) -> List<Face> {
  var lines = List<Face>(), bed = bottom, stagger = 0.2
  while bed + course_height < top {
    next = bed + course_height
    lines.push(side.front(half_width, [(-half_width, bed), (half_width, bed)]))
    for joint in [stagger - 0.4, stagger + 0.4] {
      lines.push(side.front(half_width, [(joint, bed), (joint, next)]))
    }

    bed = next
    stagger = -stagger
  }

  lines.push(side.front(half_width, [(-half_width, bed), (half_width, bed)]))
  lines
}

// Courses that step in under a landing, down to a point.
fn corbel(foot: Point, height: F64) -> Solid {
  widths = [0.12, 0.32, 0.56, 0.8]
  step = height / F64(widths.size)
  var shapes = List<Shape>()
  for i, width in widths {
    shapes.append(cuboid(foot, width, step * F64(i), step * F64(i + 1)))
  }

  Frame { at: foot, heading: :east }.solid(shapes)
}
