// Chooses the piers and corbels that hold a storey up. piers.stet models them.
//
// Shared links rely on every number here. links.tests pins them.
import ./building_site { Site }
import ./circuit { Circuit, Tile }
import ./grid { Point }
import ./structure { Foot, Storey, Support, decks_covered, hides_any_fall }

const least_piers = 2

// A landing gets a pier, unless that would hide a joint or a fall, or clutter the picture. Above
// the ground floor, only corners get one, and a long one has to keep out of the way of the storey
// below.
pub fn support_for(landing: Tile, site: Site, falls: [Tile]) -> Support {
  foot: Foot = if site.deck_under(landing.at) is some(z) { :landing(z) } else { :ground }
  pier = Support { landing: landing.at, foot }
  block = pier.block()
  if hides_any_fall(block, falls) { return Support { ..pier, foot: :corbel } }
  below = site.storeys.last() else return pier

  is_unwanted = landing.enters == landing.leaves
    or site.joints.any(joint => block.hides(joint))
    or (not stands_on(pier, below) and decks_covered([block], below.circuit.tiles) > 1)
  if is_unwanted { Support { ..pier, foot: :corbel } } else { pier }
}

// A storey needs two piers. A fall cuts its channel in two, and each of those pieces needs one.
pub fn is_held_up(circuit: Circuit, supports: [Support]) -> Bool {
  piers = supports.filter(support => support.foot != :corbel)
  piers.size >= least_piers and circuit.falls().all(foot => {
    piers.any(pier => pier.landing.z == foot.at.z) and piers.any(pier => pier.landing.z > foot.at.z)
  })
}

fn stands_on(support: Support, below: Storey) -> Bool {
  :landing(z) = support.foot else return false
  below.circuit.tiles.any(tile => tile.at == Point { ..support.landing, z })
}

pub fn piers_on(storey: Storey, below: Storey) -> Int {
  storey.supports.count(support => stands_on(support, below))
}
