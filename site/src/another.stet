// Chooses the tower that Grow another gives.
import ./design { Design }
import ./grid { PaperPoint, Point }
import ./growth { grow_storeys }
import ./names
import ./structure { Storey }

// The same dials, with the first name from `roll` on whose walls aren't those of this design.
pub fn another_design(design: Design, roll: Size) -> Design {
  shown = outline(grow_storeys(design))
  for number in roll..roll + names.seed_count {
    fresh = Design { ..design, seed: names.another_seed(design.seed, number) }
    if outline(grow_storeys(fresh)) != shown { return fresh }
  }

  panic("the names grow more than one tower, at any setting of the dials")
}

// Where tiles meet in the drawing. Comparing the storeys themselves wouldn't do, since a tower
// looks the same wherever it stands on the grid, and a route does wherever it starts and either way
// round.
fn outline(storeys: [Storey]) -> Set<PaperPoint> {
  ground_floor = storeys[0].circuit.tiles
  (some(west), some(north)) = (
    ground_floor.map(tile => tile.at.x).min(),
    ground_floor.map(tile => tile.at.y).min(),
  ) else panic("a route has tiles")
  seams = storeys.flat_map(storey => storey.circuit.tiles).map(tile => tile.entry().at)
  Set.of(seams.map(at => Point { x: at.x - west, y: at.y - north, z: at.z }.on_paper()))
}
