// Where the step counts of a traced route go on the plate.
import ./camera { Camera, Rect, Spot, Vec }
import ./circuit { Circuit, steps_per_flight }
import ./mills
import ./routes { tiles_per_bay }

// A stem runs from the disc's middle to `tip`, which is on the stairs or the fall that it counts.
pub data Disc { steps: Int, middle: Spot, tip: Spot }

pub fn Disc.radius(self) -> F64 {
  if -10 < @steps < 10 { 11.0 } else { 14.0 }
}

// This leaves room for the pale rim of each disc.
const margin = 2.0
const shortest_stem = 19.0

// A tip that's nearer than this to other stairs might be taken to point at them.
const clear_tip = 10.0

// The stairs of one span, or a fall. The first of its spots is the middle.
data Run { steps: Int, spots: List<Spot> }

// There's a disc for each span that has stairs, and then one for each fall.
pub fn lay_out(circuit: Circuit, camera: Camera, paper: Rect) -> List<Disc> {
  claim every later in 0..result.size {
    every earlier in 0..later { are_apart(result[earlier], result[later]) }
  }

  claim every disc in result { lies_on(disc, paper) }
  claim if circuit.false_joint() is some(joint) {
    every disc in result { spares(disc, camera.project(Vec.of(joint.entry.at))) }
  }

  runs = runs_of(circuit, camera)
  ring = circuit.false_joint().map(joint => camera.project(Vec.of(joint.entry.at)))
  var discs = List<Disc>()
  for i, run in runs {
    rivals = (runs[..i] + runs[i + 1..]).flat_map(other => other.spots)
    discs.push(place(run, Surroundings { paper, ring, discs, rivals }))
  }

  discs
}

fn runs_of(circuit: Circuit, camera: Camera) -> List<Run> {
  var runs = List<Run>()
  for bay in circuit.tiles.chunks(tiles_per_bay) {
    steps = bay.sum(tile => tile.slope.rise) * steps_per_flight
    if steps == 0 { continue }
    var spots: List<Spot> = [camera.project(Vec.of(bay[1].exit().at))]
    for tile in bay.filter(tile => tile.slope != :level) {
      spots.push(camera.project(Vec.of(tile.at).raised(F64(tile.slope.rise) / 2.0)))
    }

    runs.push(Run { steps, spots })
  }

  for foot in circuit.falls() {
    middle = camera.project(mills.on_fall(foot, F64(foot.fall) / 2.0))
    runs.push(Run { steps: -foot.fall * steps_per_flight, spots: [middle] })
  }

  runs
}

// What a new disc has to respect. `rivals` are the spots of the route's other runs.
data Surroundings { paper: Rect, ring: Spot?, discs: [Disc], rivals: [Spot] }

// The least confusing of the free places near the run. If there are none, it looks farther off.
fn place(run: Run, around: Surroundings) -> Disc {
  claim around.has_room_for(result)

  tip = run.spots.max_by(spot => min(nearest(spot, around.rivals), clear_tip))
    else panic("a run has a middle")
  var lengths = 4
  loop {
    free = places_round(tip, lengths)
      .map(middle => Disc { steps: run.steps, middle, tip })
      .filter(disc => around.has_room_for(disc))
    if free.min_by(disc => confusion(disc, run, around.rivals)) is some(best) { return best }
    lengths += 1
  }
}

// These go from the shortest stem to the longest, and for each, from upright to upside down.
fn places_round(tip: Spot, lengths: Int) -> List<Spot> {
  var places = List<Spot>()
  for i in 0..lengths {
    length = shortest_stem + 7.0 * F64(i)
    for degrees in [0, 30, -30, 60, -60, 90, -90, 120, -120, 150, -150, 180] {
      lean = F64(degrees).to_radians()
      places.push(Spot { x: tip.x + length * lean.sin(), y: tip.y - length * lean.cos() })
    }
  }

  places
}

fn Surroundings.has_room_for(self, disc: Disc) -> Bool {
  if @ring is some(ring) and not spares(disc, ring) { return false }
  lies_on(disc, @paper) and @discs.all(other => are_apart(other, disc))
}

// It's worst to lie on other stairs, and then to be nearer to them than to its own, or to its tip.
fn confusion(disc: Disc, run: Run, rivals: [Spot]) -> (Bool, Bool, Bool) {
  gap = nearest(disc.middle, rivals)
  (
    gap < disc.radius() + margin,
    gap <= nearest(disc.middle, run.spots),
    gap <= distance(disc.middle, disc.tip),
  )
}

fn distance(a: Spot, b: Spot) -> F64 { (a.x - b.x).hypot(a.y - b.y) }

fn nearest(from: Spot, spots: [Spot]) -> F64 {
  var least = F64.infinity()
  for spot in spots { least = min(least, distance(from, spot)) }
  least
}

fn are_apart(a: Disc, b: Disc) -> Bool {
  distance(a.middle, b.middle) >= a.radius() + b.radius() + margin
}

fn spares(disc: Disc, spot: Spot) -> Bool { distance(disc.middle, spot) >= disc.radius() + margin }

fn lies_on(disc: Disc, paper: Rect) -> Bool {
  (x, y, room) = (disc.middle.x, disc.middle.y, disc.radius() + margin)
  (paper.left <= x - room and x + room <= paper.right)
    and (paper.top <= y - room and y + room <= paper.bottom)
}
