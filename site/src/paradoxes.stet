// What it is for a storey to be an endless staircase, an endless waterfall or honest. The claims of
// growth.stet and tower.stet are made in these terms.
//
// Nothing here is run, and it counts a route's steps for itself, so that it's a check on Circuit.
import ./circuit { Slope, falls_forever }
import ./routes { Kind }
import ./structure { Storey }

pub spec fn climbs_forever(storey: Storey) -> Bool { flights(storey, :up) > descent(storey) }

pub spec fn flows_forever(storey: Storey) -> Bool { falls_forever(storey.circuit) }

// Circuit.false_joint claims that such a route has none.
pub spec fn could_be_built(storey: Storey) -> Bool { flights(storey, :up) == descent(storey) }

pub spec fn is_as_asked(storey: Storey, kind: Kind) -> Bool {
  could_be_built(storey) == (kind == :honest)
    and climbs_forever(storey) == (kind == :staircase)
    and flows_forever(storey) == (kind == :waterfall)
}

pub spec fn waterfalls_are_highest(storeys: [Storey]) -> Bool {
  every upper in 0..storeys.size {
    every lower in 0..upper {
      not (flows_forever(storeys[lower]) and climbs_forever(storeys[upper]))
    }
  }
}

spec fn descent(storey: Storey) -> Int {
  flights(storey, :down) + storey.circuit.tiles.sum(tile => tile.fall)
}

spec fn flights(storey: Storey, slope: Slope) -> Int {
  storey.circuit.tiles.count(tile => tile.slope == slope)
}
