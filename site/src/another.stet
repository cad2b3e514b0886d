// Chooses the tower that Grow another gives.
import ./design { Design }
import ./grid { PaperPoint, Point }
import ./growth { grow_storeys }
import ./names

// The first seed from `roll` on that has neither this design's name nor, at its dials, its walls.
//
// Other walls don't always mean another name. An address is read as it's spelled, so a link to
// "Gilded Swallows" has other walls than "gilded swallows", under the very same title.
pub fn another_seed(design: Design, roll: Size) -> Text {
  (name, walls) = (names.plain_form(design.seed), seams_of(design))
  var fresh = copy design
  for number in roll..roll + names.seed_count {
    fresh.seed = names.nth_seed(number)
    if fresh.seed != name and seams_of(fresh) != walls { return fresh.seed }
  }

  panic("the names grow more than one tower, at any setting of the dials")
}

// Where a tower's tiles meet in the drawing. Comparing the storeys themselves wouldn't do, since a
// tower looks the same wherever it stands on the grid, and a route does wherever it starts and
// either way round.
fn seams_of(design: Design) -> Set<PaperPoint> {
  storeys = grow_storeys(design)
  ground_floor = storeys[0].circuit.tiles
  (some(west), some(north)) = (
    ground_floor.map(tile => tile.at.x).min(),
    ground_floor.map(tile => tile.at.y).min(),
  ) else panic("a route has tiles")
  seams = storeys.flat_map(storey => storey.circuit.tiles).map(tile => tile.entry().at)
  Set.of(seams.map(at => Point { x: at.x - west, y: at.y - north, z: at.z }.on_paper()))
}
