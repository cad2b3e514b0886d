// The direction that the side view looks from, and what the search has to know about it.
//
// The search keeps falls in view from there, and red lines apart. It works in whole numbers, so
// that every machine grows the same tower, and shared links rely on those numbers. So moving this
// camera means leaving the search to guard a view that nobody sees, or changing people's towers.
import ./camera { Camera }
import ./grid { Point }
import ./sight { Block }

// From a quarter of the way round, the engraving's line of sight lies flat on the paper.
pub const from_the_side = Camera(90.0, tilt: 12.0)

// That's from the southwest, along a diagonal of the grid. Toward the eye, a line of sight rises by
// `rise` in going `run` units south and as many west.
const rise = 3
const run = 10

test "the side view's camera looks the way that the search takes it to" {
  camera = from_the_side
  expect camera.eye_y > 0.0 and camera.eye_x.is_near(-camera.eye_y, 0.000001)
  slope = camera.tilt_sine / (camera.tilt_cosine * camera.eye_y)
  expect slope.is_near(F64(rise) / F64(run), 0.001)
}

// Whether a block is in front of the water that falls through another. That hangs up to a unit east
// or south of its column's middle, so it's behind the columns of its own diagonal and of the next.
pub fn hides_falling_water(block: Block, fall: Block) -> Bool {
  (east, south) = (block.x - fall.x, block.y - fall.y)

  // These are the least and the most that a line of sight goes south, from the water to the block.
  (shortest, longest) = (south - 2, south + 1)
  (east + south is 0 | 2)
    and south > 0
    and run * (block.top - fall.bottom) > rise * shortest
    and run * (block.bottom - fall.top) < rise * longest
}

// A red line lies along the engraving's line of sight, so all of them slope alike. This is how high
// the one through a point is as it passes the tower's axis, in parts of a unit.
//
// The line gets there by going back (x + y) / 2 along each axis. It's then (y - x) / 2 south and as
// far west of the axis, and being that much nearer the eye puts it lower on the paper.
fn red_line_height(at: Point) -> Int {
  parts_per_unit * at.z - run * (at.x + at.y) - rise * (at.y - at.x)
}

const parts_per_unit = 2 * run

// Whether the red lines through two points come within two and a half units, and so look like one.
pub fn red_lines_run_together(one: Point, other: Point) -> Bool {
  (red_line_height(one) - red_line_height(other)).abs() < parts_per_unit * 5 / 2
}
