// Grows a tower's storeys from the ground up. For each one it tries many routes in many places,
// throws out those that break a rule, and keeps the one that makes the best picture.
//
// Shared links rely on every number here, and on the order of the draws. links.tests pins them.
import random { Rng }
import ./building_site { Site, height_on_paper, middle_of }
import ./circuit { Circuit, Tile }
import ./design { Design }
import ./grid { Point }
import ./kinds { choose_kinds }
import ./paradoxes {
  climbs_forever, could_be_built, flows_forever, is_as_asked, waterfalls_are_highest,
}
import ./routes { Bay, Breadth, Kind, bay_length, landings }
import ./scoring { ugliness }
import ./side_sight { red_lines_run_together }
import ./structure { Storey }
import ./supports { is_held_up, piers_on, support_for }
import ./unhidden { can_be_added, joints_are_in_view }

const candidates_wanted = 24
const tries_per_round = 60

// With more slack than this, a storey no longer has to stand on the one below.
const most_slack_while_joined = 8

pub fn grow_storeys(design: Design) -> List<Storey> {
  claim result.size == design.height
  claim result.count(climbs_forever) == design.paradoxes - design.waterfalls
  claim result.count(flows_forever) == design.waterfalls
  claim every storey in result {
    climbs_forever(storey) or flows_forever(storey) or could_be_built(storey)
  }

  claim waterfalls_are_highest(result)
  claim joints_are_in_view(result)

  var rng = design.rng(:walls), storeys = List<Storey>()
  kinds = choose_kinds(edit rng, design)
  for floor, kind in kinds {
    invariant storeys.size == floor and every i in 0..floor { is_as_asked(storeys[i], kinds[i]) }

    storey = grow_storey(edit rng, Site.above(storeys), kind, breadth_at(floor, design.height))
    storeys.push(storey)
  }

  storeys
}

// The tower narrows as it rises.
fn breadth_at(floor: Int, height: Int) -> Breadth {
  if floor * 3 < height { :grand } else if floor + 1 < height { :middling } else { :small }
}

// A storey that's far enough from the rest hides nothing, so one that won't fit is given more and
// more slack until it does.
fn grow_storey(edit rng: Rng, site: Site, kind: Kind, breadth: Breadth) -> Storey {
  claim can_be_added(result, site.storeys) and is_as_asked(result, kind)

  var slack = 0
  loop {
    found = find_candidates(edit rng, site, kind, breadth, slack)
    if found.min_by(candidate => ugliness(candidate.storey, site)) is some(best) {
      return best.storey
    }

    slack += 1
  }
}

// A storey that fits, and the bays that it was laid from.
data Candidate { storey: Storey, bays: List<Bay> }

// One round of tries.
fn find_candidates(
  edit rng: Rng,
  site: Site,
  kind: Kind,
  breadth: Breadth,
  slack: Int,
) -> List<Candidate> {
  claim every candidate in result {
    can_be_added(candidate.storey, site.storeys) and is_as_asked(candidate.storey, kind)
  }

  var found = List<Candidate>()
  for _ in 0..tries_per_round {
    bays = bays_to_try(edit rng, kind, breadth, found)
    storey = fit(place(edit rng, bays, site.height + slack, 1 + slack), site) else continue
    if not is_of_kind(storey, kind) { continue }
    is_apart = site.storeys.last() is some(below) and piers_on(storey, below) == 0
    if is_apart and slack <= most_slack_while_joined { continue }
    found.push(Candidate { storey, bays })
    if found.size == candidates_wanted { break }
  }

  found
}

// A waterfall keeps to the first plan that fits, or the plainest would nearly always win.
fn bays_to_try(edit rng: Rng, kind: Kind, breadth: Breadth, found: [Candidate]) -> List<Bay> {
  if kind == :waterfall and found.first() is some(first) { return first.bays }
  routes.propose(edit rng, kind, breadth)
}

// Routes are meant to be proposed of the right kind, but nothing in routes.stet is proved.
fn is_of_kind(storey: Storey, kind: Kind) -> Bool {
  claim result == is_as_asked(storey, kind)

  match kind {
    :honest => storey.circuit.false_joint() is none
    :staircase => storey.circuit.is_endless()
    :waterfall => storey.circuit.is_waterfall()
  }
}

// Lays the bays at about this height, with their landings on the lattice and their middle near
// the tower's axis.
fn place(edit rng: Rng, bays: [Bay], height: Int, drift: Int) -> List<Tile> {
  middle = middle_of(routes.lay(bays, Point { x: 0, y: 0, z: 0 }))
  x = (rng.between(-drift, bay_length + drift) - middle.x).floor_div(bay_length) * bay_length
  y = (rng.between(-drift, bay_length + drift) - middle.y).floor_div(bay_length) * bay_length
  z = height - height_on_paper(Point { x: middle.x + x, y: middle.y + y, z: middle.z })
  routes.lay(bays, Point { x, y, z })
}

// Makes a storey of the tiles, unless it would break a rule.
fn fit(tiles: [Tile], site: Site) -> Storey? {
  claim if result is some(storey) { can_be_added(storey, site.storeys) }

  if not site.has_room_for(tiles) { return none }
  circuit = try Circuit.close(tiles)
  if circuit.is_waterfall() and shares_a_red_line(circuit, site) { return none }
  falls = site.falls + circuit.falls()
  supports = landings(tiles).map(landing => support_for(landing, site, falls))
  if not is_held_up(circuit, supports) { return none }

  storey = Storey { circuit, supports }
  if not storey.keeps_falls_in_view(site.storeys) { return none }
  if storey.keeps_joints_in_view(site.storeys) { storey } else { none }
}

// A waterfall's joint may be at its front or its back, and so level with another storey's.
fn shares_a_red_line(circuit: Circuit, site: Site) -> Bool {
  own = circuit.tiles[0].entry().at
  site.joints.any(joint => red_lines_run_together(joint.entry.at, own))
}
