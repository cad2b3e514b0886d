// Grows a tower's storeys from the ground up. For each one it tries many routes in many places,
// throws out those that break a rule, and keeps the one that makes the best picture.
import random { Rng }
import ./circuit { Circuit, FalseJoint, Tile }
import ./design { Design }
import ./grid { Point }
import ./routes { Breadth, landings }
import ./sight { Block }
import ./structure { Foot, Storey, Support, block_of, false_joints, shows_every_joint }

const ground_floor_height = 8
const storey_height = 10
const candidates_wanted = 14
const tries_at_each_height = 60

// A gateway and an arch have to fit between a landing and the one that stands on it.
const least_clearance = 8

pub fn grow_storeys(design: Design) -> List<Storey> {
  var rng = design.rng(:walls), storeys = List<Storey>()
  for floor, is_false in which_are_false(edit rng, design) {
    storey = grow_storey(edit rng, storeys, is_false, breadth_at(floor, design.height))
    storeys.push(storey)
  }

  storeys
}

// The top storey is the easiest to see, so it gets the first paradox.
fn which_are_false(edit rng: Rng, design: Design) -> List<Bool> {
  var floors = List.filled_by(design.height - 1, i => i + 1 < design.paradoxes)
  rng.shuffle(edit floors)
  floors.push(design.paradoxes > 0)
  floors
}

// The tower narrows as it rises.
fn breadth_at(floor: Int, height: Int) -> Breadth {
  if floor * 3 < height { :grand } else if floor + 1 < height { :middling } else { :small }
}

// A storey that's high enough hides nothing, so one that won't fit is lifted until it does.
fn grow_storey(edit rng: Rng, below: [Storey], is_false: Bool, breadth: Breadth) -> Storey {
  var height = match below.last() {
    some(storey) => middle_of(storey.circuit.tiles).z + storey_height
    none => ground_floor_height
  }

  loop {
    var candidates = List<Storey>()
    for _ in 0..tries_at_each_height {
      tiles = propose_tiles(edit rng, below, is_false, breadth, height)
      candidates.push(fit(tiles, below) else continue)
      if candidates.size == candidates_wanted { break }
    }

    if candidates.min_by(storey => ugliness(storey, below)) is some(best) { return best }
    height += 1
  }
}

// Lays a route so that one of its landings is over one of the storey below.
fn propose_tiles(
  edit rng: Rng,
  below: [Storey],
  is_false: Bool,
  breadth: Breadth,
  height: Int,
) -> List<Tile> {
  bays = routes.propose(edit rng, is_false, breadth)
  trial = routes.lay(bays, Point { x: 0, y: 0, z: 0 })
  own = any_landing(edit rng, trial)
  anchor = if below.last() is some(storey) {
    any_landing(edit rng, storey.circuit.tiles)
  } else {
    own
  }

  routes.lay(bays, Point {
    x: anchor.x - own.x,
    y: anchor.y - own.y,
    z: height - middle_of(trial).z,
  })
}

fn any_landing(edit rng: Rng, tiles: [Tile]) -> Point {
  (rng.choice(landings(tiles)) else panic("every route has landings")).at
}

// Makes a storey of the tiles, unless it would break a rule.
fn fit(tiles: [Tile], below: [Storey]) -> Storey? {
  circuit = try Circuit.close(tiles)
  under = below.flat_map(storey => storey.circuit.tiles)
  if not is_clear_of(tiles, under) { return none }

  joints = false_joints(below)
  supports = landings(tiles).map(landing => support_for(landing.at, under, joints))
  if supports.count(support => support.foot != :corbel) < 3 { return none }

  var storeys: List<Storey> = below
  storeys.push(Storey { circuit, supports })
  if shows_every_joint(storeys) { storeys.pop() } else { none }
}

fn is_clear_of(tiles: [Tile], under: [Tile]) -> Bool {
  for i, tile in tiles {
    if tile.at.z <= structure.arch_depth { return false }
    if tiles[..i].any(other => is_same_column(tile.at, other.at)) { return false }
    if height_under(tile.at, under) is some(z) and tile.at.z - z < least_clearance { return false }
  }

  true
}

fn is_same_column(a: Point, b: Point) -> Bool { a.x == b.x and a.y == b.y }

// The tiles are in order of their storeys, so the last in a column is the highest.
fn height_under(at: Point, under: [Tile]) -> Int? {
  under.last_where(tile => is_same_column(tile.at, at))?.at.z
}

// A landing gets a pier, unless that would hide a joint or be a long bar across the picture.
fn support_for(landing: Point, under: [Tile], joints: [FalseJoint]) -> Support {
  foot: Foot = if height_under(landing, under) is some(z) { :landing(z) } else { :ground }
  pier = Support { landing, foot }
  block = pier.block()
  is_long = block.top - block.bottom > storey_height + 2
  if joints.any(joint => block.hides(joint)) or (is_long and decks_covered([block], under) > 2) {
    return Support { landing, foot: :corbel }
  }

  pier
}

fn decks_covered(blocks: [Block], tiles: [Tile]) -> Int {
  tiles.count(tile => blocks.any(block => block.covers(Block.around(tile.at, 0, 1))))
}

// A good storey stands on piers, hides little of the one below, and keeps the tower upright.
fn ugliness(storey: Storey, below: [Storey]) -> Int {
  first = below.first() else return 0
  base = middle_of(first.circuit.tiles)
  middle = middle_of(storey.circuit.tiles)
  lean = (middle.x - base.x).abs() + (middle.y - base.y).abs()
  hanging = storey.supports.count(support => support.foot == :corbel)
  hidden = decks_covered(storey.blocks(), below[below.size - 1].circuit.tiles)
  lean + 3 * hanging + hidden
}

fn middle_of(tiles: [Tile]) -> Point {
  Point {
    x: tiles.sum(tile => tile.at.x) / tiles.size,
    y: tiles.sum(tile => tile.at.y) / tiles.size,
    z: tiles.sum(tile => tile.at.z) / tiles.size,
  }
}
