// Models the railings. They run on unchanged over a false joint, which helps to sell it.
import ./circuit { Tile, steps_per_flight }
import ./routes { is_landing }
import ./shapes { Face, Frame, Solid, all_round, wire }
import ./walkways { frame_of }

const inset = 0.74
const rail_height = 0.62

pub fn model(tiles: [Tile]) -> List<Solid> {
  var solids = List<Solid>()
  for i, tile in tiles {
    if is_landing(i) {
      solids.append(all_round(tile.at).map(side => landing_rail(tile, side)))
    } else {
      solids.extend([span_rail(tile, -inset), span_rail(tile, inset)])
    }
  }

  solids
}

fn span_rail(tile: Tile, aside: F64) -> Solid {
  frame = frame_of(tile)
  rise = F64(tile.slope.rise)

  // A baluster stands at each step.
  balusters = List.filled_by(steps_per_flight, i => {
    part = F64(i) / F64(steps_per_flight)
    foot = frame.point(2.0 * part - 1.0, aside, rise * part)
    wire([foot, foot.raised(rail_height)])
  })

  handrail =
    wire([frame.point(-1.0, aside, rail_height), frame.point(1.0, aside, rail_height + rise)])
  frame.solid([:drawn(balusters, :hairline), :drawn([handrail], :line)])
}

// An open side is railed off. Where a walkway arrives, two stubs reach out to meet its rails.
fn landing_rail(tile: Tile, side: Frame) -> Solid {
  is_open = tile.is_open_on(side.heading)
  places: List<F64> = if is_open { [-inset, 0.0] } else { [-inset] }
  balusters = places.map(aside => wire([
    side.point(inset, aside, 0.0),
    side.point(inset, aside, rail_height),
  ]))
  handrails: List<Face> = if is_open {
    [wire([side.point(inset, -inset, rail_height), side.point(inset, inset, rail_height)])]
  } else {
    [-inset, inset].map(aside => wire([
      side.point(inset, aside, rail_height),
      side.point(1.0, aside, rail_height),
    ]))
  }

  side.solid([:drawn(balusters, :hairline), :drawn(handrails, :line)])
}
