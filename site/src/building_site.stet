// The storeys that have been grown so far, and the room that they leave for the next.
//
// Shared links rely on every number here. links.tests pins them.
import ./circuit { FalseJoint, Tile }
import ./grid { Point }
import ./structure { Storey, arch_depth, falls_of, false_joints }

const ground_floor_height = 8
const storey_height = 13

// A gateway and an arch have to fit between a landing and the one that stands on it.
const least_clearance = 8

// What a new storey has to respect. `decks` has the height of the highest walkway in each column,
// and `height` is how far up the paper the middle of the storey should come.
pub data Site {
  storeys: [Storey],
  decks: Map<(Int, Int), Int>,
  joints: List<FalseJoint>,
  falls: List<Tile>,
  height: Int,
}

pub fn Site.above(storeys: [Storey]) -> Site {
  claim identical(result.storeys, storeys)

  tiles = storeys.flat_map(storey => storey.circuit.tiles)
  var decks = Map<(Int, Int), Int>()
  for tile in tiles { decks[(tile.at.x, tile.at.y)] = tile.at.z }
  height = match storeys.last() {
    some(storey) => height_on_paper(middle_of(storey.circuit.tiles)) + storey_height
    none => ground_floor_height
  }

  Site { storeys, decks, joints: false_joints(storeys), falls: falls_of(storeys), height }
}

pub fn Site.deck_under(self, at: Point) -> Int? { @decks.get((at.x, at.y)) }

pub fn Site.has_room_for(self, tiles: [Tile]) -> Bool {
  for i, tile in tiles {
    if tile.at.z <= arch_depth { return false }
    if tiles[..i].any(other => other.at.x == tile.at.x and other.at.y == tile.at.y) { return false }
    if @deck_under(tile.at) is some(z) and tile.at.z - z < least_clearance { return false }
  }

  true
}

// Moving toward the viewer is moving down the paper. Storeys are spaced by this measure, so that
// they stay apart in the drawing.
pub fn height_on_paper(point: Point) -> Int { point.z - (point.x + point.y) / 2 }

pub fn middle_of(tiles: [Tile]) -> Point {
  Point {
    x: tiles.sum(tile => tile.at.x) / tiles.size,
    y: tiles.sum(tile => tile.at.y) / tiles.size,
    z: tiles.sum(tile => tile.at.z) / tiles.size,
  }
}
