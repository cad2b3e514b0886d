// The little figures: where each one is, and what's in front of it.
import ./camera { Camera, Rect, Vec }
import ./circuit { Circuit, Tile, steps_per_flight }
import ./depth { Column }
import ./engraver { Mark, quarter_of }
import ./grid { End, Heading }
import ./scene { Layer, Picture }
import ./structure { Storey }

const tiles_per_climber = 6

// Each storey has this many numbers for its climbers, of whom it has five at most. It's even, so
// that the first on each storey has a staff, and it's in the ids of the masks in a saved file.
const numbers_per_storey = 10

// Nothing that stands on a tile reaches this far below it, and the tile's own masonry always does.
const underfoot = 1.5

// `tile` is a position in the route.
pub data Stance { tile: Int, feet: Vec, heading: Heading }

// How many tiles along the route each climber starts. They're spread out, but not too evenly.
pub fn starts(circuit: Circuit) -> List<F64> {
  if circuit.is_waterfall() { return [] }
  List.filled_by(
    circuit.tiles.size / tiles_per_climber,
    i => F64(i * tiles_per_climber + i % 2) + 1.5,
  )
}

// Where someone is once they've gone some number of tiles from the start of the route.
pub fn stance(circuit: Circuit, distance: F64) -> Stance {
  index = distance.floor().to_int_clamped().floor_mod(circuit.tiles.size)
  tile = circuit.tiles[index]
  part = distance - distance.floor()
  heading = if part < 0.5 { tile.enters } else { tile.leaves }
  ahead = 2.0 * part - 1.0
  offset = Vec(F64(heading.dx) * ahead, F64(heading.dy) * ahead, F64(tile.slope.rise) * part)
  Stance { tile: index, feet: Vec.of(tile.at).plus(offset), heading }
}

// `number` tells a tower's climbers apart, and `distance` is in tiles from the start of the route.
pub data Walker { key number: Int, floor: Int, distance: F64, stance: Stance }

// All of a tower's climbers once each has gone this many tiles, from the farthest to the nearest.
pub fn crowd(storeys: [Storey], tiles_gone: F64, camera: Camera) -> List<Walker> {
  var walkers = List<Walker>()
  for floor, storey in storeys {
    for i, start in starts(storey.circuit) {
      distance = start + tiles_gone
      walkers.push(Walker {
        number: floor * numbers_per_storey + i,
        floor,
        distance,
        stance: stance(storey.circuit, distance),
      })
    }
  }

  walkers.sorted_by(walker => camera.nearness(walker.stance.feet).ordered_bits())
}

// How many steps up all of a route's climbers have taken, once each has gone this many tiles.
pub fn steps_climbed(circuit: Circuit, distance: F64) -> Int {
  starts(circuit).sum(start => steps_up_to(circuit, start + distance) - steps_up_to(circuit, start))
}

fn steps_up_to(circuit: Circuit, distance: F64) -> Int {
  whole = distance.floor().to_int_clamped(0)
  (laps, index) = (whole / circuit.tiles.size, whole % circuit.tiles.size)
  flights = circuit.tiles[..index].count(tile => tile.slope == :up)
  part = if circuit.tiles[index].slope == :up { distance - distance.floor() } else { 0.0 }
  laps * circuit.steps_up()
    + flights * steps_per_flight
    + (part * F64(steps_per_flight)).round().to_int_clamped()
}

// The part of the plate that someone on this tile keeps inside.
pub fn reach(tile: Tile, camera: Camera) -> Rect {
  camera.column_bounds(Vec.of(tile.at), F64(tile.at.z - 1), F64(tile.at.z + 3))
}

// The marks that are in front of someone on a tile of the route.
pub fn cover(picture: Picture, circuit: Circuit, index: Int) -> List<Mark> {
  tile = circuit.tiles[index]
  area = reach(tile, picture.camera)
  floor = floor_around(circuit, index, picture.camera)
  var marks = List<Mark>()
  for layer in picture.layers {
    if not layer.bounds.meets(area) or not is_in_front(layer, tile, picture.camera) { continue }
    if floor.any(under => is_under(layer, under)) { continue }
    marks.extend(picture.marks_of(layer))
  }

  marks
}

// A climber strides from one tile to the next, so neither may cover their feet. The tile across
// a false joint only counts while the joint looks shut.
fn floor_around(circuit: Circuit, index: Int, camera: Camera) -> List<Tile> {
  tiles = circuit.tiles
  (before, tile, after) =
    (tiles[(index - 1).floor_mod(tiles.size)], tiles[index], tiles[(index + 1) % tiles.size])
  var floor: List<Tile> = [tile]
  if seem_to_meet(before.exit(), tile.entry(), camera) { floor.push(before) }
  if seem_to_meet(tile.exit(), after.entry(), camera) { floor.push(after) }
  floor
}

fn seem_to_meet(exit: End, entry: End, camera: Camera) -> Bool {
  (a, b) = (camera.project(Vec.of(exit.at)), camera.project(Vec.of(entry.at)))
  (a.x - b.x).hypot(a.y - b.y) < camera.scale
}

fn column_of(tile: Tile) -> Column { Column { x: tile.at.x, y: tile.at.y } }

fn is_under(layer: Layer, tile: Tile) -> Bool {
  layer.column == column_of(tile) and layer.bottom < F64(tile.at.z) - underfoot
}

// The viewer looks down, so nothing below a climber's feet is in front of them. In their own
// column, the roof is, and so is whatever is on the viewer's side of the middle.
fn is_in_front(layer: Layer, tile: Tile, camera: Camera) -> Bool {
  if layer.top <= F64(min(tile.entry().at.z, tile.exit().at.z)) { return false }
  if layer.column == column_of(tile) {
    return camera.nearness(layer.middle) > camera.nearness(Vec.of(tile.at)) - 0.05
  }

  viewer = quarter_of(camera)
  layer.column.nearness(viewer) > column_of(tile).nearness(viewer)
}
