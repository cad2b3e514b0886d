import random
import ./circuit { Circuit }

const origin = Point { x: 0, y: 0, z: 0 }

fn circuit_for(seed: u32, kind: Kind, breadth: Breadth) -> Circuit {
  var rng = random.new(seed)
  Circuit.close(lay(propose(edit rng, kind, breadth), origin)) else panic("it should close")
}

test "a staircase climbs 18 steps more than it goes down" (seed: u32, breadth: Breadth) {
  circuit = circuit_for(seed, :staircase, breadth)
  expect circuit.steps_up() - circuit.steps_down() == 18
  expect circuit.false_joint()?.exit.heading.leads_away_from_viewer() == true
}

test "an honest route has stairs, and really closes" (seed: u32, breadth: Breadth) {
  circuit = circuit_for(seed, :honest, breadth)
  expect circuit.steps_up() > 0 and circuit.false_joint() is none
}

test "landings are level, and fall on the lattice" (seed: u32, kind: Kind, breadth: Breadth) {
  for landing in landings(circuit_for(seed, kind, breadth).tiles) {
    expect landing.slope == :level and landing.at.x % 6 == 0 and landing.at.y % 6 == 0
  }
}

test "a waterfall's route closes, and shows its lip but not its cut end" (
  seed: u32,
  breadth: Breadth,
) {
  circuit = circuit_for(seed, :waterfall, breadth)
  tiles = circuit.tiles
  expect circuit.is_waterfall()
  expect circuit.false_joint()?.exit.heading.leads_away_from_viewer() == false

  [foot] = circuit.falls() else panic("there should be one fall")
  expect landings(tiles).has(foot) and not foot.enters.leads_away_from_viewer()
  expect landings(tiles).all(landing => landing.at.x % 6 == 0 and landing.at.y % 6 == 0)
}
