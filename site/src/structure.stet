// The masonry of a tower: its storeys, and what holds them up.
import ./circuit { Circuit, FalseJoint, Tile, is_joint_of }
import ./grid { Point }
import ./routes { tiles_per_bay }
import ./sight { Block }
import ./unhidden { can_be_added, is_room_of_support, is_room_of_tile, rest_spares, spares }

// An arch springs from this far below its landing.
pub const arch_depth = 3
pub const corbel_depth = 2
pub const headroom = 2

// A pier stands on the ground, or on a landing at that height. A corbel just hangs.
pub type Foot = ground | landing(Int) | corbel

pub data Support { landing: Point, foot: Foot }
pub data Storey { circuit: Circuit, supports: List<Support> }

pub fn Support.block(self) -> Block {
  claim is_room_of_support(result, self)

  top = @landing.z - arch_depth
  bottom = match @foot {
    :ground => 0
    :landing(height) => height
    :corbel => top - corbel_depth
  }

  Block { x: @landing.x, y: @landing.y, bottom, top }
}

// The room that a tile takes up, with its arch, its railings and whoever is on it.
pub fn block_of(tile: Tile) -> Block {
  claim is_room_of_tile(result, tile)

  Block.around(tile.at, min(tile.slope.rise, 0) - arch_depth, max(tile.slope.rise, 0) + headroom)
}

// The room over the foot of a fall. It has the falling water, the lip, and the front of the wheel.
pub fn fall_block(foot: Tile) -> Block { Block.around(foot.at, 0, foot.fall) }

// The room for the rest of the wheel and its struts, under the end of the channel.
pub fn wheel_block(foot: Tile) -> Block { Block.around(foot.at.moved(foot.enters, -2), -1, 4) }

// The room for a route's fall and its wheel, which are to stay in view. A staircase has none.
pub fn mill_blocks(circuit: Circuit) -> List<Block> {
  circuit.falls().map(fall_block) + circuit.falls().map(wheel_block)
}

pub fn Storey.blocks(self) -> List<Block> {
  @circuit.tiles.map(block_of) + @supports.map(support => support.block()) + mill_blocks(@circuit)
}

// The two spans and the landing that meet at a joint are a part of it, so they don't count.
fn Storey.hides_own(self, joint: FalseJoint) -> Bool {
  claim result or rest_spares(self, joint)

  tiles = @circuit.tiles
  for i in tiles_per_bay..tiles.size - (tiles_per_bay - 1) {
    if block_of(tiles[i]).hides(joint) { return true }
  }

  @supports.any(support => support.block().hides(joint))
    or mill_blocks(@circuit).any(block => block.hides(joint))
}

pub fn false_joints(storeys: [Storey]) -> List<FalseJoint> {
  claim every storey in storeys {
    every joint: FalseJoint {
      if is_joint_of(joint, storey.circuit) { result.has(joint) }
    }
  }

  storeys.filter_map(storey => storey.circuit.false_joint())
}

fn Storey.hides_any(self, joints: [FalseJoint]) -> Bool {
  claim result or every joint in joints { spares(self, joint) }

  @blocks().any(block => joints.any(joint => block.hides(joint)))
}

// Whether this storey can join the others with no masonry in front of a joint, its own or theirs.
pub fn Storey.keeps_joints_in_view(self, others: [Storey]) -> Bool {
  claim if result { can_be_added(self, others) }

  if @hides_any(false_joints(others)) { return false }
  joint = @circuit.false_joint() else return true
  not @hides_own(joint) and not others.any(other => other.hides_any([joint]))
}

pub fn mills_of(storeys: [Storey]) -> List<Block> {
  storeys.flat_map(storey => mill_blocks(storey.circuit))
}

// Whether this storey can join the others with nothing in front of a fall or a wheel, or in its
// way. Its own channel is kept clear of them by its plan.
pub fn Storey.keeps_mills_in_view(self, others: [Storey]) -> Bool {
  (own, theirs) = (mill_blocks(@circuit), mills_of(others))
  if not theirs.is_empty() and @blocks().any(block => block.covers_any(theirs)) { return false }
  if own.is_empty() { return true }
  rest = others.flat_map(other => other.blocks()) + @supports.map(support => support.block())
  not rest.any(block => block.covers_any(own))
}
