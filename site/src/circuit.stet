// Walkways, and the closed routes that are made of them.
import ./grid { End, Heading, Point, can_join, share_a_line_of_sight }

// A flight climbs one unit of the grid.
pub const steps_per_flight = 3

// A waterfall drops at least this many steps.
const least_fall = 18

pub table Slope | rise: Int {
  up            | 1
  level         | 0
  down          | -1
}

// A square of walkway or channel, two units wide. `at` is its middle, at the height where its floor
// starts. At the foot of a waterfall, the route comes in `fall` units above that, and drops onto
// it.
pub data Tile { at: Point, enters: Heading, leaves: Heading, slope: Slope, fall: Size = 0 }

pub fn Tile.entry(self) -> End {
  End { at: @at.moved(@enters, -1).raised(@fall), heading: @enters }
}

pub fn Tile.exit(self) -> End {
  End { at: @at.moved(@leaves, 1).raised(@slope.rise), heading: @leaves }
}

// Whether no walkway meets this side of the tile.
pub fn Tile.is_open_on(self, side: Heading) -> Bool {
  side != @leaves and (side != @enters.opposite() or @fall > 0)
}

// Two ends that are apart in space and meet in the drawing.
pub type FalseJoint { pub readonly exit: End, pub readonly entry: End }
  claim share_a_line_of_sight(@exit.at, @entry.at) and @exit.heading == @entry.heading
  claim @exit.at != @entry.at

// How much higher the end that's left is than the end that's reached, in steps.
pub fn FalseJoint.drop(self) -> Int { (@exit.at.z - @entry.at.z) * steps_per_flight }

// A route that's closed on paper. Each tile really touches the next, and the last is joined to
// the first, though it may be nowhere near it.
pub type Circuit { pub readonly tiles: List<Tile> }
  claim @tiles.size > 0
  claim every i in 1..@tiles.size { @tiles[i - 1].exit() == @tiles[i].entry() }
  claim can_join(@tiles[@tiles.size - 1].exit(), @tiles[0].entry())

// Returns none unless the tiles join up all the way round.
pub fn Circuit.close(tiles: [Tile]) -> Circuit? {
  spec is_unbroken = every i in 1..tiles.size { tiles[i - 1].exit() == tiles[i].entry() }
  claim (result is not none)
    == (tiles.size > 0 and is_unbroken and can_join(tiles[tiles.size - 1].exit(), tiles[0].entry()))
  claim if result is some(circuit) { circuit.tiles == tiles }

  if not can_join((try tiles.last()).exit(), tiles[0].entry()) { return none }
  for i in 1..tiles.size {
    if tiles[i - 1].exit() != tiles[i].entry() { return none }
  }

  Circuit { tiles }
}

pub fn Circuit.steps_up(self) -> Int { @tiles.count(tile => tile.slope == :up) * steps_per_flight }

pub fn Circuit.steps_down(self) -> Int {
  (@tiles.count(tile => tile.slope == :down) + @tiles.sum(tile => tile.fall)) * steps_per_flight
}

// The tiles that water falls onto.
pub fn Circuit.falls(self) -> List<Tile> { @tiles.filter(tile => tile.fall > 0) }

// Whether the joint leads from the far edge of the route's last tile to the near edge of its first.
pub spec fn is_joint_of(joint: FalseJoint, circuit: Circuit) -> Bool {
  (first, last) = (circuit.tiles[0], circuit.tiles[circuit.tiles.size - 1])
  (exit, entry) = (joint.exit, joint.entry)
  (exit.heading == last.leaves and entry.heading == first.enters)
    and (exit.at.x == last.at.x + last.leaves.dx and entry.at.x == first.at.x - first.enters.dx)
    and (exit.at.y == last.at.y + last.leaves.dy and entry.at.y == first.at.y - first.enters.dy)
    and (exit.at.z == last.at.z + last.slope.rise and entry.at.z == first.at.z + first.fall)
}

pub fn Circuit.false_joint(self) -> FalseJoint? {
  // A route could be built just when it goes down as far as it goes up. If it doesn't, the
  // false joint makes up exactly the difference.
  claim (result is none) == (@steps_up() == @steps_down())
  claim if result is some(joint) { joint.drop() == @steps_up() - @steps_down() }
  claim if result is some(joint) {
    joint.exit == @tiles[@tiles.size - 1].exit() and joint.entry == @tiles[0].entry()
  }

  claim every joint: FalseJoint { is_joint_of(joint, self) == (result == joint) }

  proof flights_add_up(@tiles)
  (exit, entry) = (@tiles[@tiles.size - 1].exit(), @tiles[0].entry())
  if exit.at == entry.at { none } else { FalseJoint { exit, entry } }
}

// This is the only test by which the page calls a staircase endless.
pub fn Circuit.is_endless(self) -> Bool {
  claim result == (@steps_up() > @steps_down())

  @false_joint() is some(joint) and joint.drop() > 0
}

// The route is level but for one fall, which is of 18 steps or more and isn't at the joint.
pub spec fn falls_forever(circuit: Circuit) -> Bool {
  (every tile in circuit.tiles { tile.slope == :level and (tile.fall == 0 or tile.fall >= 6) })
    and circuit.tiles.count(tile => tile.fall != 0) == 1
    and circuit.tiles[0].fall == 0
}

// This is the only test by which the page calls a route a waterfall.
pub fn Circuit.is_waterfall(self) -> Bool {
  claim result == falls_forever(self)

  // Water never runs uphill, and so it takes a false joint to bring it back to the top.
  claim if result {
    every tile in @tiles { tile.exit().at.z <= tile.entry().at.z }
  }

  claim if result {
    @steps_up() == 0 and @steps_down() >= 18 and @false_joint() is not none
  }

  @tiles.all(tile => tile.slope == :level)
    and @tiles.count(tile => tile.fall > 0) == 1
    and @tiles.all(tile => tile.fall == 0 or tile.fall * steps_per_flight >= least_fall)
    and @tiles[0].fall == 0
}

// An unbroken route ends as far above its start as it has more flights up than down, less its
// falls.
proof fn flights_add_up(tiles: [Tile]) {
  require tiles.size > 0
  require every i in 1..tiles.size { tiles[i - 1].exit() == tiles[i].entry() }
  claim tiles[tiles.size - 1].exit().at.z - tiles[0].entry().at.z
    == tiles.count(tile => tile.slope == :up)
      - tiles.count(tile => tile.slope == :down)
      - tiles.sum(tile => tile.fall)

  if tiles.size > 1 { flights_add_up(tiles[..tiles.size - 1]) }
}
