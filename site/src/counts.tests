import ./design { Design }
import ./plate { border, tower_frame }
import ./scene { Scene }
import ./tower { Tower }

fn length(from: Spot, to: Spot) -> F64 {
  ((to.x - from.x) * (to.x - from.x) + (to.y - from.y) * (to.y - from.y)).sqrt()
}

// A disc is printed with a rim, which reaches 0.6 farther than its radius.
fn size(disc: Disc) -> F64 {
  if disc.steps.abs() < 10 { 11.6 } else { 14.6 }
}

fn expect_readable(circuit: Circuit, camera: Camera) {
  discs = lay_out(circuit, camera, border)
  expect discs.sum(disc => max(disc.steps, 0)) == circuit.steps_up()
  expect discs.sum(disc => max(-disc.steps, 0)) == circuit.steps_down()
  for i, disc in discs {
    (at, room) = (disc.middle, size(disc))
    expect (disc.radius() + 0.6).is_near(room, 0.001)
    expect 24.0 + room < at.x < 696.0 - room and 24.0 + room < at.y < 900.0 - room
    for other in discs[..i] { expect length(at, other.middle) > room + size(other) }
    if circuit.false_joint() is some(joint) {
      expect length(at, camera.project(Vec.of(joint.entry.at))) > room
    }
  }
}

// Routes line up with themselves from the front and along the grid, and a drag can end anywhere.
test "every count of every storey can be read from any side, and they add up to its steps" (
  design: Design,
  hundredths: u16,
) {
  tower = Tower.grow(design)
  scene = Scene.of(tower)
  for turn in 0..360 by 45 {
    for degrees in [F64(turn), F64(turn) + F64(hundredths) / 100.0] {
      camera = Camera(degrees).fitted(scene.extent, tower_frame)
      for storey in tower.storeys { expect_readable(storey.circuit, camera) }
    }
  }
}
