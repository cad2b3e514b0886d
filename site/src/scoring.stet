// Judges which of the storeys that fit makes the best picture.
//
// Shared links rely on every number here. links.tests pins them.
import ./building_site { Site, middle_of }
import ./circuit { Tile }
import ./sight { Block }
import ./structure { Storey, decks_covered }
import ./supports { piers_on }

// A good storey is easy to follow round, stands on the one below, hides little of it, and keeps
// the tower upright.
pub fn ugliness(storey: Storey, site: Site) -> Int {
  tiles = storey.circuit.tiles
  middle = middle_of(tiles)
  own = 3 * tangle(tiles) + 2 * (middle.x - middle.y).abs()
  below = site.storeys.last() else return own
  own + 2 * decks_covered(storey.blocks(), below.circuit.tiles) - 4 * piers_on(storey, below)
}

// How many times one part of a route passes over another in the drawing.
fn tangle(tiles: [Tile]) -> Int {
  decks = tiles.map(tile => Block.around(tile.at, 0, 1))
  var count = 0
  for i, near in decks {
    for apart in 4..tiles.size - 3 {
      if near.covers(decks[(i + apart) % tiles.size]) { count += 1 }
    }
  }

  count
}
