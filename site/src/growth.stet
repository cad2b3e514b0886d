// Grows a tower's storeys from the ground up. For each one it tries many routes in many places,
// throws out those that break a rule, and keeps the one that makes the best picture.
//
// Shared links rely on every number here, and on the order of the draws. links.tests pins them.
import random { Rng }
import ./circuit { Circuit, FalseJoint, Tile }
import ./design { Design }
import ./grid { Point }
import ./kinds { choose_kinds }
import ./paradoxes {
  climbs_forever, could_be_built, flows_forever, is_as_asked, waterfalls_are_highest,
}
import ./routes { Bay, Breadth, Kind, bay_length, landings }
import ./side_sight { red_lines_run_together }
import ./sight { Block }
import ./structure { Foot, Storey, Support, arch_depth, falls_of, false_joints, hides_any_fall }
import ./unhidden { can_be_added, joints_are_in_view }

const ground_floor_height = 8
const storey_height = 13
const candidates_wanted = 24
const tries_per_round = 60
const least_piers = 2

// With more slack than this, a storey no longer has to stand on the one below.
const most_slack_while_joined = 8

// A gateway and an arch have to fit between a landing and the one that stands on it.
const least_clearance = 8

pub fn grow_storeys(design: Design) -> List<Storey> {
  claim result.size == design.height
  claim result.count(climbs_forever) == design.paradoxes - design.waterfalls
  claim result.count(flows_forever) == design.waterfalls
  claim every storey in result {
    climbs_forever(storey) or flows_forever(storey) or could_be_built(storey)
  }

  claim waterfalls_are_highest(result)
  claim joints_are_in_view(result)

  var rng = design.rng(:walls), storeys = List<Storey>()
  kinds = choose_kinds(edit rng, design)
  for floor, kind in kinds {
    invariant storeys.size == floor and every i in 0..floor { is_as_asked(storeys[i], kinds[i]) }

    storey = grow_storey(edit rng, Site.above(storeys), kind, breadth_at(floor, design.height))
    storeys.push(storey)
  }

  storeys
}

// The tower narrows as it rises.
fn breadth_at(floor: Int, height: Int) -> Breadth {
  if floor * 3 < height { :grand } else if floor + 1 < height { :middling } else { :small }
}

// What a new storey has to respect. `decks` has the height of the highest walkway in each column,
// and `height` is how far up the paper the middle of the storey should come.
data Site {
  storeys: [Storey],
  decks: Map<(Int, Int), Int>,
  joints: List<FalseJoint>,
  falls: List<Tile>,
  height: Int,
}

fn Site.above(storeys: [Storey]) -> Site {
  claim identical(result.storeys, storeys)

  tiles = storeys.flat_map(storey => storey.circuit.tiles)
  var decks = Map<(Int, Int), Int>()
  for tile in tiles { decks[(tile.at.x, tile.at.y)] = tile.at.z }
  height = match storeys.last() {
    some(storey) => height_on_paper(middle_of(storey.circuit.tiles)) + storey_height
    none => ground_floor_height
  }

  Site { storeys, decks, joints: false_joints(storeys), falls: falls_of(storeys), height }
}

fn Site.deck_under(self, at: Point) -> Int? { @decks.get((at.x, at.y)) }

// A storey that's far enough from the rest hides nothing, so one that won't fit is given more and
// more slack until it does.
fn grow_storey(edit rng: Rng, site: Site, kind: Kind, breadth: Breadth) -> Storey {
  claim can_be_added(result, site.storeys) and is_as_asked(result, kind)

  var slack = 0
  loop {
    var candidates = List<Storey>(), bays = List<Bay>()
    for _ in 0..tries_per_round {
      invariant every candidate in candidates {
        can_be_added(candidate, site.storeys) and is_as_asked(candidate, kind)
      }

      // A waterfall keeps to the first plan that fits, or the plainest would nearly always win.
      if kind != :waterfall or candidates.is_empty() {
        bays = routes.propose(edit rng, kind, breadth)
      }

      storey = fit(place(edit rng, bays, site.height + slack, 1 + slack), site) else continue
      if not is_of_kind(storey, kind) { continue }
      is_apart = site.storeys.last() is some(below) and piers_on(storey, below) == 0
      if is_apart and slack <= most_slack_while_joined { continue }
      candidates.push(storey)
      if candidates.size == candidates_wanted { break }
    }

    if candidates.min_by(storey => ugliness(storey, site)) is some(best) { return best }
    slack += 1
  }
}

// Routes are meant to be proposed of the right kind, but nothing in routes.stet is proved.
fn is_of_kind(storey: Storey, kind: Kind) -> Bool {
  claim result == is_as_asked(storey, kind)

  match kind {
    :honest => storey.circuit.false_joint() is none
    :staircase => storey.circuit.is_endless()
    :waterfall => storey.circuit.is_waterfall()
  }
}

// Lays the bays at about this height, with their landings on the lattice and their middle near
// the tower's axis.
fn place(edit rng: Rng, bays: [Bay], height: Int, drift: Int) -> List<Tile> {
  middle = middle_of(routes.lay(bays, Point { x: 0, y: 0, z: 0 }))
  x = (rng.between(-drift, bay_length + drift) - middle.x).floor_div(bay_length) * bay_length
  y = (rng.between(-drift, bay_length + drift) - middle.y).floor_div(bay_length) * bay_length
  z = height - height_on_paper(Point { x: middle.x + x, y: middle.y + y, z: middle.z })
  routes.lay(bays, Point { x, y, z })
}

// Moving toward the viewer is moving down the paper. Storeys are spaced by this measure, so that
// they stay apart in the drawing.
fn height_on_paper(point: Point) -> Int { point.z - (point.x + point.y) / 2 }

// Makes a storey of the tiles, unless it would break a rule.
fn fit(tiles: [Tile], site: Site) -> Storey? {
  claim if result is some(storey) { can_be_added(storey, site.storeys) }

  if not has_room(tiles, site) { return none }
  circuit = try Circuit.close(tiles)
  if circuit.is_waterfall() and shares_a_red_line(circuit, site) { return none }
  falls = site.falls + circuit.falls()
  supports = landings(tiles).map(landing => support_for(landing, site, falls))
  if supports.count(support => support.foot != :corbel) < least_piers { return none }

  storey = Storey { circuit, supports }
  if not is_held_up(storey) or not storey.keeps_falls_in_view(site.storeys) { return none }
  if storey.keeps_joints_in_view(site.storeys) { storey } else { none }
}

// A waterfall's joint may be at its front or its back, and so level with another storey's.
fn shares_a_red_line(circuit: Circuit, site: Site) -> Bool {
  own = circuit.tiles[0].entry().at
  site.joints.any(joint => red_lines_run_together(joint.entry.at, own))
}

// A waterfall's channel is in two pieces, above and below the fall, and each needs a pier.
fn is_held_up(storey: Storey) -> Bool {
  piers = storey.supports.filter(support => support.foot != :corbel)
  storey.circuit.falls().all(foot => {
    piers.any(pier => pier.landing.z == foot.at.z) and piers.any(pier => pier.landing.z > foot.at.z)
  })
}

fn has_room(tiles: [Tile], site: Site) -> Bool {
  for i, tile in tiles {
    if tile.at.z <= arch_depth { return false }
    if tiles[..i].any(other => other.at.x == tile.at.x and other.at.y == tile.at.y) { return false }
    if site.deck_under(tile.at) is some(z) and tile.at.z - z < least_clearance { return false }
  }

  true
}

// A landing gets a pier, unless that would hide a joint or a fall, or clutter the picture. Above
// the ground floor, only corners get one, and a long one has to keep out of the way of the storey
// below.
fn support_for(landing: Tile, site: Site, falls: [Tile]) -> Support {
  foot: Foot = if site.deck_under(landing.at) is some(z) { :landing(z) } else { :ground }
  pier = Support { landing: landing.at, foot }
  block = pier.block()
  if hides_any_fall(block, falls) { return Support { ..pier, foot: :corbel } }
  below = site.storeys.last() else return pier

  is_unwanted = landing.enters == landing.leaves
    or site.joints.any(joint => block.hides(joint))
    or (not stands_on(pier, below) and decks_covered([block], below.circuit.tiles) > 1)
  if is_unwanted { Support { ..pier, foot: :corbel } } else { pier }
}

fn stands_on(support: Support, below: Storey) -> Bool {
  :landing(z) = support.foot else return false
  below.circuit.tiles.any(tile => tile.at == Point { ..support.landing, z })
}

fn piers_on(storey: Storey, below: Storey) -> Int {
  storey.supports.count(support => stands_on(support, below))
}

fn decks_covered(blocks: [Block], tiles: [Tile]) -> Int {
  tiles.count(tile => blocks.any(block => block.covers(Block.around(tile.at, 0, 1))))
}

// A good storey is easy to follow round, stands on the one below, hides little of it, and keeps
// the tower upright.
fn ugliness(storey: Storey, site: Site) -> Int {
  tiles = storey.circuit.tiles
  middle = middle_of(tiles)
  own = 3 * tangle(tiles) + 2 * (middle.x - middle.y).abs()
  below = site.storeys.last() else return own
  own + 2 * decks_covered(storey.blocks(), below.circuit.tiles) - 4 * piers_on(storey, below)
}

// How many times one part of a route passes over another in the drawing.
fn tangle(tiles: [Tile]) -> Int {
  decks = tiles.map(tile => Block.around(tile.at, 0, 1))
  var count = 0
  for i, near in decks {
    for apart in 4..tiles.size - 3 {
      if near.covers(decks[(i + apart) % tiles.size]) { count += 1 }
    }
  }

  count
}

fn middle_of(tiles: [Tile]) -> Point {
  Point {
    x: tiles.sum(tile => tile.at.x) / tiles.size,
    y: tiles.sum(tile => tile.at.y) / tiles.size,
    z: tiles.sum(tile => tile.at.z) / tiles.size,
  }
}
