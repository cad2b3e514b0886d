import ./design { Design }
import ./growth { grow_storeys }

// A riser is an upright face, one step high, that looks along the walkway one way or the other.
fn count_risers(solid: Solid, tile: Tile, way: F64) -> Int {
  normal = frame_of(tile).direction(way, 0.0, 0.0)
  solid.shapes.count(shape => {
    :stone(face) = shape else return false
    height = (face.corners[1].z - face.corners[0].z).abs()
    face.normal.x.is_near(normal.x, 0.001)
      and face.normal.y.is_near(normal.y, 0.001)
      and height.is_near(1.0 / 3.0, 0.001)
  })
}

test "the steps that are carved are the steps that are advertised" (design: Design) {
  for storey in grow_storeys(design) {
    // A waterfall's steps are the height of its fall, which mills.tests measures.
    if storey.circuit.is_waterfall() { continue }
    tiles = storey.circuit.tiles
    var up = 0, down = 0
    for i, solid in model(tiles) {
      // A step up shows its riser to whoever is coming.
      up += count_risers(solid, tiles[i], -1.0)
      down += count_risers(solid, tiles[i], 1.0)
    }

    expect (up, down) == (storey.circuit.steps_up(), storey.circuit.steps_down())
  }
}
