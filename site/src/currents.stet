// What moves in a waterfall, and where that can be seen.
//
// The water and the wheel are engraved like the stone, and keep still. What moves is drawn on their
// surfaces: ripples, streaks, spokes and paddles. Time is in the units of motion.stet.
import ./camera { Rect, Vec, nowhere }
import ./channels { water_level }
import ./circuit { Tile }
import ./engraver { Patch }
import ./mills
import ./routes { tiles_per_bay }
import ./scene { Layer, Picture }
import ./shapes { Face, Frame, Pen, Shape, wire }
import ./sight { Block }
import ./structure { Storey, fall_block, wheel_block }

// How many tiles the water flows while a climber walks one.
const speed = 1.5

// A reach is a level stretch of channel, between the fall and the false joint.
pub type Course = reach(List<Tile>) | fall | wheel

// A part of a waterfall that can't pass in front of itself, so that one mask will do for it.
pub data Current { foot: Tile, course: Course }

pub fn currents_of(storeys: [Storey]) -> List<Current> {
  var found = List<Current>()
  for storey in storeys {
    tiles = storey.circuit.tiles
    at = tiles.find_where(tile => tile.fall > 0) else continue
    for course in [Course.reach(tiles[..at]), :reach(tiles[at..]), :fall, :wheel] {
      found.push(Current { foot: tiles[at], course })
    }
  }

  found
}

pub fn Current.shapes(self, time: F64) -> List<Shape> {
  match @course {
    :reach(tiles) => [
      ripples(tiles, dark_ripples, time * speed, :ripple),
      ripples(tiles, bright_ripples, time * speed, :glint),
    ]
    :fall => [streaks(@foot, time, 0.0, :ripple), streaks(@foot, time, 0.5, :glint)]
    :wheel => mills.spokes_and_paddles(@foot, -time * speed * 2.0 / mills.wheel_radius)
  }
}

// Each bay has these, as where they start and how long they are, in tiles, and how far aside. A
// reach is a whole number of bays, so a ripple that leaves one at the joint enters the next in
// step.
type Ripple = (F64, F64, F64)

const dark_ripples: List<Ripple> = [
  (0.0, 0.6, -0.3), (0.4, 0.5, 0.32), (0.95, 0.65, 0.0), (1.5, 0.5, -0.32), (1.9, 0.6, 0.3),
  (2.45, 0.45, -0.02),
]

const bright_ripples: List<Ripple> = [
  (0.15, 0.45, 0.02), (0.85, 0.4, -0.32), (1.2, 0.45, 0.3), (1.8, 0.45, -0.02), (2.3, 0.45, -0.3),
  (2.7, 0.4, 0.32),
]

// They run on a little past each end of the reach, where its mask cuts them off.
fn ripples(tiles: [Tile], pattern: [Ripple], flowed: F64, pen: Pen) -> Shape {
  var lines = List<Face>()
  for bay in -tiles_per_bay..=tiles.size by tiles_per_bay {
    for (start, length, aside) in pattern {
      tail = F64(bay) + (start + flowed).floor_mod(F64(tiles_per_bay))
      if tail + length < 0.0 or tail > F64(tiles.size + 1) { continue }
      lines.push(wire(List.filled_by(5, i => {
        along = tail + length * F64(i) / 4.0
        afloat(tiles, along, aside + 0.05 * (along * 480.0).to_radians().sin())
      })))
    }
  }

  :drawn(lines, pen)
}

// The point on the water that's some number of tiles down a reach. It swings round the corners, and
// runs straight on past the ends.
fn afloat(tiles: [Tile], along: F64, aside: F64) -> Vec {
  if along < 0.0 {
    return Frame { at: tiles[0].at, heading: tiles[0].enters }.point(
      2.0 * along - 1.0,
      aside,
      water_level,
    )
  }

  index = min(along.floor().to_int_clamped(), tiles.size - 1)
  (tile, part) = (tiles[index], along - F64(index))
  (before, after) =
    (Frame { at: tile.at, heading: tile.enters }, Frame { at: tile.at, heading: tile.leaves })
  if tile.enters == tile.leaves or part > 1.0 {
    return after.point(2.0 * part - 1.0, aside, water_level)
  }

  // This is a Bézier curve from one edge to the other.
  rest = 1.0 - part
  before.point(-rest * rest, aside * (1.0 - part * part), water_level)
    .plus(after.direction(part * part, aside * (1.0 - rest * rest), 0.0))
}

// Streaks run down the fall in lanes, and stretch as they gather speed. `shift` sets one ink's
// apart from another's.
fn streaks(foot: Tile, time: F64, shift: F64, pen: Pen) -> Shape {
  (frame, height) = (mills.frame_at(foot), F64(foot.fall))
  count = foot.fall / 3
  var lines = List<Face>()
  for lane, aside in [-0.4, -0.2, 0.0, 0.2, 0.4] {
    top = frame.point(mills.brow - 0.1, aside, height + water_level - 0.1)
    phase = (3.5 * time + 0.38 * F64(lane) + shift).floor_mod(1.0)
    for i in -1..count {
      drops = [0.0, 0.42].map(ahead => {
        part = ((F64(i) + phase + ahead) / F64(count)).clamp(0.0, 1.0)
        height * part * (0.4 + 0.6 * part)
      })

      if drops[0] < drops[1] { lines.push(wire(drops.map(drop => top.raised(-drop)))) }
    }
  }

  :drawn(lines, pen)
}

// The current's surfaces and all that's printed over them, in the order of the picture. So the
// current can be seen just where one of its surfaces comes last.
pub fn Current.patches(self, picture: Picture) -> List<Patch> {
  (homes, pens) = (@homes(), @pens())
  var patches = List<Patch>(), surfaces = List<Rect>()
  for layer in picture.layers {
    marks = picture.marks_of(layer)
    is_home = homes.any(home => ends_in(layer, home))
    if not is_home and not surfaces.any(surface => surface.meets(layer.bounds)) { continue }

    // What a solid has before its surface is under or behind the whole current.
    first = if is_home { marks.find_where(mark => pens.has(mark.pen)) else 0 } else { 0 }
    for mark in marks[first..] {
      is_surface = is_home and pens.has(mark.pen)
      if is_surface { surfaces.push(mark.bounds) }
      if surfaces.any(surface => surface.meets(mark.bounds)) {
        patches.push(Patch { mark, is_surface })
      }
    }
  }

  patches
}

// The solids that have the current's surfaces have their tops in these.
fn Current.homes(self) -> List<Block> {
  match @course {
    :reach(tiles) => {
      var decks = tiles.map(tile => tile.at)
      if tiles[0] != @foot { decks.push(@foot.at.raised(@foot.fall)) }
      decks.map(at => Block.around(at, -1, 0))
    }
    :fall => [fall_block(@foot)]
    :wheel => [fall_block(@foot), wheel_block(@foot)]
  }
}

fn Current.pens(self) -> List<Pen> {
  match @course {
    :reach(_) => [:water]
    :fall => [:cascade]
    :wheel => [:timber, :recess]
  }
}

fn ends_in(layer: Layer, home: Block) -> Bool {
  layer.column.x == home.x
    and layer.column.y == home.y
    and F64(home.bottom) < layer.top <= F64(home.top)
}

// The part of the plate that the surfaces keep inside.
pub fn area_of(patches: [Patch]) -> Rect {
  var area = nowhere
  for patch in patches {
    if patch.is_surface { area = area.joined(patch.mark.bounds) }
  }

  area
}
