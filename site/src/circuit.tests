// Lays one tile for each move, starting from the origin.
fn lay(moves: [(Heading, Slope)]) -> List<Tile> {
  var tiles = List<Tile>(), at = Point { x: 0, y: 0, z: 0 }
  var enters = moves[moves.size - 1].0
  for (leaves, slope) in moves {
    tiles.push(Tile { at, enters, leaves, slope })
    at = at.moved(leaves, 2).raised(slope.rise)
    enters = leaves
  }

  tiles
}

// These end two units east and two south of their start, so two flights up will close them.
fn spiral(slopes: [Slope]) -> List<Tile> {
  headings: List<Heading> = [:east, :east, :south, :south, :west, :north]
  lay(List.filled_by(6, i => (headings[i], slopes[i])))
}

test "a ring that comes back to its start is closed, and isn't endless" {
  tiles = lay([(:east, :up), (:south, :level), (:west, :down), (:north, :level)])
  circuit = Circuit.close(tiles) else panic("it should close")
  expect (circuit.steps_up(), circuit.steps_down()) == (3, 3)
  expect circuit.false_joint() is none and not circuit.is_endless()
}

test "a spiral that ends in front of its start is endless" {
  tiles = spiral([:up, :up, :down, :up, :level, :level])
  circuit = Circuit.close(tiles) else panic("it should close")
  expect (circuit.steps_up(), circuit.steps_down()) == (9, 3)
  expect circuit.is_endless()
  expect circuit.false_joint()?.drop() == 6
}

test "a spiral with a flight too many or too few isn't closed" {
  expect Circuit.close(spiral([:up, :up, :up, :level, :level, :level])) is none
  expect Circuit.close(spiral([:up, :level, :level, :level, :level, :level])) is none
}

test "a route that only goes down has a false joint, but doesn't climb forever" {
  tiles = lay([
    (:west, :down), (:west, :down), (:north, :level), (:north, :level), (:east, :level),
    (:south, :level),
  ])
  circuit = Circuit.close(tiles) else panic("it should close")
  expect circuit.false_joint() is not none and not circuit.is_endless()
}

test "a route with a tile missing, or with no tiles, isn't closed" {
  var tiles = spiral([:up, :up, :level, :level, :level, :level])
  _ = tiles.remove(2)
  expect Circuit.close(tiles) is none
  expect Circuit.close([]) is none
}
