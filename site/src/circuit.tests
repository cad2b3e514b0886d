// Lays one tile for each move, starting from the origin.
fn lay(moves: [(Heading, Slope)]) -> List<Tile> {
  var tiles = List<Tile>(), at = Point { x: 0, y: 0, z: 0 }
  var enters = moves[moves.size - 1].0
  for (leaves, slope) in moves {
    tiles.push(Tile { at, enters, leaves, slope })
    at = at.moved(leaves, 2).raised(slope.rise)
    enters = leaves
  }

  tiles
}

// These end two units east and two south of their start, so two flights up will close them.
fn spiral(slopes: [Slope]) -> List<Tile> {
  headings: List<Heading> = [:east, :east, :south, :south, :west, :north]
  lay(List.filled_by(6, i => (headings[i], slopes[i])))
}

test "a ring that comes back to its start is closed, and isn't endless" {
  tiles = lay([(:east, :up), (:south, :level), (:west, :down), (:north, :level)])
  circuit = Circuit.close(tiles) else panic("it should close")
  expect (circuit.steps_up(), circuit.steps_down()) == (3, 3)
  expect circuit.false_joint() is none and not circuit.is_endless()
}

test "a spiral that ends in front of its start is endless" {
  tiles = spiral([:up, :up, :down, :up, :level, :level])
  circuit = Circuit.close(tiles) else panic("it should close")
  expect (circuit.steps_up(), circuit.steps_down()) == (9, 3)
  expect circuit.is_endless()
  expect circuit.false_joint()?.drop() == 6
}

test "a spiral with a flight too many or too few isn't closed" {
  expect Circuit.close(spiral([:up, :up, :up, :level, :level, :level])) is none
  expect Circuit.close(spiral([:up, :level, :level, :level, :level, :level])) is none
}

test "a route that only goes down has a false joint, but doesn't climb forever" {
  tiles = lay([
    (:west, :down), (:west, :down), (:north, :level), (:north, :level), (:east, :level),
    (:south, :level),
  ])
  circuit = Circuit.close(tiles) else panic("it should close")
  expect circuit.false_joint() is not none and not circuit.is_endless()
}

test "a route with a tile missing, or with no tiles, isn't closed" {
  var tiles = spiral([:up, :up, :level, :level, :level, :level])
  _ = tiles.remove(2)
  expect Circuit.close(tiles) is none
  expect Circuit.close([]) is none
}

// Runs west and north for `length` tiles each, and falls onto the tile at `foot`. It closes on
// paper if it falls twice its length.
fn race(length: Int, fall: Int, foot: Int = 1) -> List<Tile> {
  var tiles = lay(List.filled_by(2 * length, i => {
    (if i < length { Heading.west } else { Heading.north }, Slope.level)
  }))

  tiles[foot].fall = fall
  for edit tile in tiles[foot..] { tile.at.z -= fall }
  tiles
}

test "a level route that ends behind its start, after a fall, is a waterfall" {
  circuit = Circuit.close(race(3, 6)) else panic("it should close")
  expect (circuit.steps_up(), circuit.steps_down()) == (0, 18)
  expect circuit.is_waterfall() and not circuit.is_endless()
  expect circuit.false_joint()?.drop() == -18
  expect circuit.falls() == [circuit.tiles[1]]
}

test "a route that falls too far or not far enough isn't closed" {
  expect Circuit.close(race(3, 5)) is none and Circuit.close(race(3, 7)) is none
}

test "a closed route isn't a waterfall if its fall is short, is at the joint, or has help" {
  var with_stairs = race(4, 7), with_two_falls = race(6, 6)
  with_stairs[7].slope = :down
  with_two_falls[11].fall = 6
  with_two_falls[11].at.z -= 6
  for tiles in [race(2, 4), race(3, 6, foot: 0), with_stairs, with_two_falls] {
    expect Circuit.close(tiles)?.is_waterfall() == false
  }
}
