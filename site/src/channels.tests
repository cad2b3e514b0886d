import ./camera { Camera }
import ./engraver { engrave, painting_order }
import ./helpers { lone_waterfall, paints }
import ./routes { Breadth }

fn water_of(solid: Solid) -> List<Face> {
  solid.shapes.flat_map(shape => if shape is :drawn(faces, :water) { faces } else { [] })
}

test "each tile's water is level, below its sides, and keeps to its own column" (
  seed: u32,
  breadth: Breadth,
) {
  tiles = lone_waterfall(seed, breadth).tiles
  for i, solid in model(tiles) {
    at = tiles[i].at
    corners = water_of(solid).flat_map(face => face.corners)
    expect not corners.is_empty() and solid.top == F64(at.z)
    expect corners.all(corner => corner.z.is_near(F64(at.z) - 0.22, 0.001))
    expect corners.all(
      corner => max((corner.x - F64(at.x)).abs(), (corner.y - F64(at.y)).abs()) <= 1.0
    )
  }
}

test "from the front, water is seen on both sides of every edge between two tiles" (
  seed: u32,
  breadth: Breadth,
) {
  tiles = lone_waterfall(seed, breadth).tiles
  camera = Camera { ..Camera(0.0), scale: 1000.0 }
  solids = model(tiles)
  for i, tile in tiles {
    if tile.fall > 0 { continue }
    pair = [solids[(i - 1).floor_mod(tiles.size)], solids[i]]
    marks = painting_order(pair, camera).flat_map(which => engrave(pair[which].shapes, camera))
    edge = Frame { at: tile.entry().at, heading: tile.enters }

    // Half a unit back from the edge of a fall's basin is where the fall itself lands.
    back = if tiles[(i - 1).floor_mod(tiles.size)].fall > 0 { -0.2 } else { -0.5 }
    for ahead in [back, -0.01, 0.01, 0.5] {
      for aside in [-0.3, 0.0, 0.3] {
        spot = camera.project(edge.point(ahead, aside, water_level))
        seen = marks.last_where(mark => paints(mark, spot))
        expect seen?.pen == :water
      }
    }
  }
}
