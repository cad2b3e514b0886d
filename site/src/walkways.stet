// Models the landings, and the stairs and arches between them.
import ./circuit { Slope, Tile, steps_per_flight }
import ./routes { tiles_per_bay }
import ./shapes { Face, Flat, Frame, Shape, Solid, all_round, arc, cuboid, round_headed, sweep }
import ./structure { arch_depth }

// A span is a little narrower than a landing.
pub const half_width = 0.84
const spring = 0.25 - F64(arch_depth)
const arch_height = 1.65
const arch_ring = 0.36
const arch_segments = 12
pub const coping = 0.22

pub fn model(tiles: [Tile]) -> List<Solid> {
  var solids = List<Solid>()
  for bay in tiles.chunks(tiles_per_bay) {
    rise = bay[1].slope.rise + bay[2].slope.rise
    solids.push(landing(bay[0]))
    solids.push(half_span(bay[1], arch_over(1.0, 0, rise)))
    solids.push(half_span(bay[2], arch_over(-1.0, -bay[1].slope.rise, rise)))
  }

  solids
}

pub fn frame_of(tile: Tile) -> Frame { Frame { at: tile.at, heading: tile.leaves } }

fn landing(tile: Tile) -> Solid {
  frame_of(tile).solid(cuboid(tile.at, 1.0, -F64(arch_depth), 0.0) + dressings(tile))
}

// The coping and the windows on a landing's walls.
pub fn dressings(tile: Tile) -> List<Shape> {
  var lines = List<Face>(), windows = List<Face>()
  for side in all_round(tile.at) {
    lines.push(side.front(1.0, [(-1.0, -coping), (1.0, -coping)]))
    if tile.is_open_on(side.heading) {
      lines.push(side.front(1.0, round_headed(0.42, -2.2, -0.72)))
      lines.push(side.front(1.0, [(-0.55, -2.2), (0.55, -2.2)]))
      windows.push(side.front(1.0, round_headed(0.26, -2.2, -0.9)))
    }
  }

  [:drawn(lines, :hairline), :drawn(windows, :ink)]
}

// The underside of half of an arch, and the outer edge of its ring of stones.
pub data HalfArch { underside: List<Flat>, ring: List<Flat> }

// An arch is two tiles long, and leans to follow the stairs on it. Its crown is at the edge of
// the tile that `crown` gives. `start` is how high the span starts, measured from this tile.
pub fn arch_over(crown: F64, start: Int, rise: Int) -> HalfArch {
  half = if crown > 0.0 { 0 } else { arch_segments / 2 }
  HalfArch {
    underside: leaning_arc(0.0, crown, start, rise)[half..=half + arch_segments / 2],
    ring: leaning_arc(arch_ring, crown, start, rise)[half..=half + arch_segments / 2],
  }
}

fn leaning_arc(outset: F64, crown: F64, start: Int, rise: Int) -> List<Flat> {
  arc(2.0 + outset, spring, arch_height + outset, segments: arch_segments).map(((x, up)) => {
    along = x.clamp(-2.0, 2.0)
    (along + crown, up + F64(start) + F64(rise) * (along + 2.0) / 4.0)
  })
}

// The surface that's walked on, from the edge where the tile is entered to where it's left.
fn treads(slope: Slope) -> List<Flat> {
  if slope == :level { return [(-1.0, 0.0), (1.0, 0.0)] }

  // Each riser is half a tread in from the edge, so tiles always meet on a level tread.
  (run, rise) = (2.0 / F64(steps_per_flight), F64(slope.rise) / F64(steps_per_flight))
  var outline: List<Flat> = [(-1.0, 0.0)]
  for step in 0..steps_per_flight {
    riser = (F64(step) + 0.5) * run - 1.0
    outline.push((riser, F64(step) * rise))
    outline.push((riser, F64(step + 1) * rise))
  }

  outline.push((1.0, F64(slope.rise)))
  outline
}

fn half_span(tile: Tile, arch: HalfArch) -> Solid {
  frame = frame_of(tile)
  top = treads(tile.slope).reversed()

  // A step can only be covered by a higher one, or by the cut end of the tile.
  var steps = across(frame, top)
  if tile.slope == :up { steps.reverse() }
  frame.solid(spandrel(frame, arch, top, steps))
}

// The stone between an arch and the outline `top`, which runs backward. It's paved with `steps`.
pub fn spandrel(frame: Frame, arch: HalfArch, top: [Flat], steps: [Face]) -> List<Shape> {
  (back, front) = (arch.underside[0], arch.underside[arch.underside.size - 1])
  var shapes: List<Shape> = [:drawn(across(frame, arch.underside), :unlit)]
  for face in steps + across(frame, [front, top[0]]) + across(frame, [top[top.size - 1], back]) {
    shapes.push(:stone(face))
  }

  profile = arch.underside + top
  var joints = List<Face>()
  for aside in [-half_width, half_width] {
    shapes.push(:stone(frame.flank(aside, profile)))
    joints.push(frame.flank(aside, arch.ring))
    for i, inner in arch.underside { joints.push(frame.flank(aside, [inner, arch.ring[i]])) }
  }

  shapes.push(:drawn(joints, :hairline))
  shapes
}

fn across(frame: Frame, outline: [Flat]) -> List<Face> {
  sweep(
    outline,
    (point, is_far) => frame.point(point.0, if is_far { half_width } else { -half_width }, point.1),
  )
}
