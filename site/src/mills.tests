import ./grid { Heading, Point }
import ./shapes { Pen }

// The corners of all that's drawn in one ink, at and above the foot of a fall.
fn corners_in(pen: Pen, foot: Tile) -> List<Vec> {
  (model(foot).flat_map(solid => solid.shapes) + plunge(foot))
    .filter(shape => shape is :drawn(_, used) and used == pen)
    .flat_map(shape => shape.points())
}

fn extent(numbers: [F64]) -> (F64, F64) {
  (numbers.min() else panic("nothing is drawn"), numbers.max() else panic("nothing is drawn"))
}

test "a fall drops straight from the spout's water into its basin's, and just touches its wheel" {
  (enters, fall) = (each(Heading.east, Heading.south), each(6, 12))
  foot = Tile { at: Point { x: 0, y: 0, z: 0 }, enters, leaves: enters, slope: :level, fall }
  along = Vec(F64(enters.dx), F64(enters.dy), 0.0)
  falling = corners_in(:cascade, foot)

  (bottom, top) = extent(falling.map(at => at.z))
  expect bottom.is_near(water_level, 0.001) and (top - bottom).is_near(F64(fall), 0.001)
  expect corners_in(:water, foot).all(at => at.z.is_near(top, 0.001))
  expect falling.all(at => at.x.abs() < bank and at.y.abs() < bank)

  // The spout and the wheel both end where the fall's back is.
  (back, _) = extent(falling.map(at => at.x * along.x + at.y * along.y))
  for pen in [Pen.water, Pen.timber] {
    (_, front) = extent(corners_in(pen, foot).map(at => at.x * along.x + at.y * along.y))
    expect front.is_near(back, 0.001)
  }

  // The wheel clears the basin's sides below it, and the overhang above.
  (low, high) = extent(corners_in(:timber, foot).map(at => at.z))
  expect low > 0.0 and high < F64(fall) - 1.1
}
