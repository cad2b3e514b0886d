// Where the step counts of a traced route go on the plate.
import ./camera { Camera, Rect, Spot, Vec }
import ./circuit { Circuit, steps_per_flight }
import ./mills
import ./routes { tiles_per_bay }

pub data Disc { steps: Int, middle: Spot }

pub fn Disc.radius(self) -> F64 {
  if -10 < @steps < 10 { 11.0 } else { 14.0 }
}

// This leaves room for the pale rim of each disc.
const margin = 2.0

// There's a disc for each span that has stairs, and then one for each fall.
pub fn lay_out(circuit: Circuit, camera: Camera, paper: Rect) -> List<Disc> {
  claim every later in 0..result.size {
    every earlier in 0..later { are_apart(result[earlier], result[later]) }
  }

  claim every disc in result { lies_on(disc, paper) }
  claim if circuit.false_joint() is some(joint) {
    every disc in result { spares(disc, camera.project(Vec.of(joint.entry.at))) }
  }

  var discs = List<Disc>()
  for bay in circuit.tiles.chunks(tiles_per_bay) {
    steps = bay.sum(tile => tile.slope.rise) * steps_per_flight
    if steps != 0 {
      discs.push(over(camera.project(Vec.of(bay[1].exit().at)), steps))
    }
  }

  for foot in circuit.falls() {
    at = camera.project(mills.on_fall(foot, F64(foot.fall) / 2.0))
    discs.push(over(at, -foot.fall * steps_per_flight))
  }

  discs
}

fn over(at: Spot, steps: Int) -> Disc { Disc { steps, middle: Spot { x: at.x, y: at.y - 19.0 } } }

fn distance(a: Spot, b: Spot) -> F64 { (a.x - b.x).hypot(a.y - b.y) }

fn are_apart(a: Disc, b: Disc) -> Bool {
  distance(a.middle, b.middle) >= a.radius() + b.radius() + margin
}

fn spares(disc: Disc, spot: Spot) -> Bool { distance(disc.middle, spot) >= disc.radius() + margin }

fn lies_on(disc: Disc, paper: Rect) -> Bool {
  (x, y, room) = (disc.middle.x, disc.middle.y, disc.radius() + margin)
  paper.left <= x - room
    and x + room <= paper.right
    and paper.top <= y - room
    and y + room <= paper.bottom
}
