import ./circuit { Tile }
import ./design { Design }
import ./plate { border, tower_frame }
import ./scene { Scene }
import ./tower { Tower }

fn length(from: Spot, to: Spot) -> F64 {
  ((to.x - from.x) * (to.x - from.x) + (to.y - from.y) * (to.y - from.y)).sqrt()
}

// A disc is printed with a rim, which reaches 0.6 farther than its radius.
fn size(disc: Disc) -> F64 {
  if disc.steps.abs() < 10 { 11.6 } else { 14.6 }
}

fn expect_readable(circuit: Circuit, camera: Camera) {
  discs = lay_out(circuit, camera, border)
  expect discs.sum(disc => max(disc.steps, 0)) == circuit.steps_up()
  expect discs.sum(disc => max(-disc.steps, 0)) == circuit.steps_down()
  for i, disc in discs {
    (at, room) = (disc.middle, size(disc))
    expect (disc.radius() + 0.6).is_near(room, 0.001)
    expect 24.0 + room < at.x < 696.0 - room and 24.0 + room < at.y < 900.0 - room
    for other in discs[..i] { expect length(at, other.middle) > room + size(other) }
    if circuit.false_joint() is some(joint) {
      expect length(at, camera.project(Vec.of(joint.entry.at))) > room
    }
  }
}

fn distance_to_line(spot: Spot, from: Spot, to: Spot) -> F64 {
  (right, down) = (to.x - from.x, to.y - from.y)
  along = ((spot.x - from.x) * right + (spot.y - from.y) * down) / (right * right + down * down)
  part = along.clamp(0.0, 1.0)
  length(spot, Spot { x: from.x + part * right, y: from.y + part * down })
}

// The two ends of each flight in a bay, or of its fall.
fn slopes_of(bay: [Tile]) -> List<(Vec, Vec)> {
  bay
      .filter(tile => tile.slope != :level)
      .map(tile => (Vec.of(tile.entry().at), Vec.of(tile.exit().at)))
    + bay
      .filter(tile => tile.fall > 0)
      .map(tile => (mills.on_fall(tile, F64(tile.fall)), mills.on_fall(tile, 0.0)))
}

// Each disc is on a short stem, which ends on what it counts, and which no other disc covers.
fn expect_pinned(circuit: Circuit, camera: Camera) {
  discs = lay_out(circuit, camera, border)
  bays = circuit.tiles.chunks(3).filter(bay => not slopes_of(bay).is_empty())
  expect discs.size == bays.size
  for i, disc in discs {
    expect disc.steps == 3 * (bays[i][2].exit().at.z - bays[i][0].entry().at.z)
    expect slopes_of(bays[i]).any(
      ((from, to)) => distance_to_line(disc.tip, camera.project(from), camera.project(to)) < 0.01
    )
    expect size(disc) + 4.0 < length(disc.tip, disc.middle) < 41.0
    for j, other in discs {
      expect i == j or distance_to_line(other.middle, disc.tip, disc.middle) > size(other)
    }
  }
}

// Routes line up with themselves from the front and along the grid, and a drag can end anywhere.
test "every count of every storey can be read and points at its own steps, from any side" (
  design: Design,
  hundredths: u16,
) {
  tower = Tower.grow(design)
  scene = Scene.of(tower)
  for turn in 0..360 by 45 {
    for degrees in [F64(turn), F64(turn) + F64(hundredths) / 100.0] {
      camera = Camera(degrees).fitted(scene.extent, tower_frame)
      for storey in tower.storeys {
        expect_readable(storey.circuit, camera)
        expect_pinned(storey.circuit, camera)
      }
    }
  }
}

test "on paper that's too small for their usual places, the discs move onto it" {
  tower = Tower.grow(Design { seed: "s0", height: 1, paradoxes: 1 })
  camera = Camera(0.0).fitted(Scene.of(tower).extent, tower_frame)
  discs = lay_out(tower.storeys[0].circuit, camera, Rect {
    left: 300.0,
    top: 400.0,
    right: 420.0,
    bottom: 520.0,
  })

  expect discs.sum(disc => disc.steps) == 18
  expect discs.all(disc => 311.0 < disc.middle.x < 409.0 and 411.0 < disc.middle.y < 509.0)
}
