// The masonry of a tower: its storeys, and what holds them up.
import ./circuit { Circuit, FalseJoint, Tile, is_joint_of }
import ./grid { Point }
import ./routes { tiles_per_bay }
import ./side_sight { hides_falling_water }
import ./sight { Block }
import ./unhidden {
  can_be_added, is_room_of_fall, is_room_of_support, is_room_of_tile, is_room_of_wheel, mill_spares,
  rest_spares, spares,
}

// An arch springs from this far below its landing.
pub const arch_depth = 3
pub const corbel_depth = 2
pub const headroom = 2

// A pier stands on the ground, or on a landing at that height. A corbel just hangs.
pub type Foot = ground | landing(Int) | corbel

pub data Support { landing: Point, foot: Foot }
pub data Storey { circuit: Circuit, supports: List<Support> }

pub fn Support.block(self) -> Block {
  claim is_room_of_support(result, self)

  top = @landing.z - arch_depth
  bottom = match @foot {
    :ground => 0
    :landing(height) => height
    :corbel => top - corbel_depth
  }

  Block { x: @landing.x, y: @landing.y, bottom, top }
}

// The room that a tile takes up, with its arch, its railings and whoever is on it.
pub fn block_of(tile: Tile) -> Block {
  claim is_room_of_tile(result, tile)

  Block.around(tile.at, min(tile.slope.rise, 0) - arch_depth, max(tile.slope.rise, 0) + headroom)
}

// How many of the tiles have some part of their deck behind one of the blocks.
pub fn decks_covered(blocks: [Block], tiles: [Tile]) -> Int {
  tiles.count(tile => blocks.any(block => block.covers(Block.around(tile.at, 0, 1))))
}

// The room over the foot of a fall. It has the falling water, the lip, and the front of the wheel.
pub fn fall_block(foot: Tile) -> Block {
  claim is_room_of_fall(result, foot)

  Block.around(foot.at, 0, foot.fall)
}

// The room for the rest of the wheel and its struts, under the end of the channel.
pub fn wheel_block(foot: Tile) -> Block {
  claim is_room_of_wheel(result, foot)

  Block.around(foot.at.moved(foot.enters, -2), -1, 4)
}

// The room for a route's fall and its wheel, if it has them.
pub fn mill_blocks(circuit: Circuit) -> List<Block> {
  circuit.falls().map(fall_block) + circuit.falls().map(wheel_block)
}

fn Storey.masonry(self) -> List<Block> {
  @circuit.tiles.map(block_of) + @supports.map(support => support.block())
}

pub fn Storey.blocks(self) -> List<Block> { @masonry() + mill_blocks(@circuit) }

fn mill_hides(circuit: Circuit, joint: FalseJoint) -> Bool {
  claim result or every tile in circuit.tiles { mill_spares(tile, joint) }

  circuit.tiles.any(
    tile => tile.fall > 0 and (fall_block(tile).hides(joint) or wheel_block(tile).hides(joint))
  )
}

// The two spans and the landing that meet at a joint are a part of it, so they don't count.
fn Storey.hides_own(self, joint: FalseJoint) -> Bool {
  claim result or rest_spares(self, joint)

  tiles = @circuit.tiles
  for i in tiles_per_bay..tiles.size - (tiles_per_bay - 1) {
    if block_of(tiles[i]).hides(joint) { return true }
  }

  @supports.any(support => support.block().hides(joint)) or mill_hides(@circuit, joint)
}

pub fn false_joints(storeys: [Storey]) -> List<FalseJoint> {
  claim every storey in storeys {
    every joint: FalseJoint {
      if is_joint_of(joint, storey.circuit) { result.has(joint) }
    }
  }

  storeys.filter_map(storey => storey.circuit.false_joint())
}

fn Storey.hides_any(self, joints: [FalseJoint]) -> Bool {
  claim result or every joint in joints { spares(self, joint) }

  @masonry().any(block => joints.any(joint => block.hides(joint)))
    or joints.any(joint => mill_hides(@circuit, joint))
}

// Whether this storey can join the others with nothing in front of a joint, its own or theirs.
pub fn Storey.keeps_joints_in_view(self, others: [Storey]) -> Bool {
  claim if result { can_be_added(self, others) }

  if @hides_any(false_joints(others)) { return false }
  joint = @circuit.false_joint() else return true
  not @hides_own(joint) and not others.any(other => other.hides_any([joint]))
}

pub fn falls_of(storeys: [Storey]) -> List<Tile> {
  storeys.flat_map(storey => storey.circuit.falls())
}

// Whether a block is in front of a fall or its wheel in the engraving, or is in their way.
pub fn hides_mill(block: Block, foot: Tile) -> Bool {
  block.covers(fall_block(foot)) or block.covers(wheel_block(foot))
}

// The side view has to show all of a fall that's above the basin's headroom.
fn hides_fall_from_the_side(block: Block, foot: Tile) -> Bool {
  hides_falling_water(block, Block.around(foot.at, headroom, foot.fall))
}

pub fn hides_any_fall(block: Block, falls: [Tile]) -> Bool {
  falls.any(foot => hides_mill(block, foot) or hides_fall_from_the_side(block, foot))
}

// Whether this storey can join the others with every fall and wheel in view, its own and theirs.
// From the front, its own channel is kept clear by its plan.
pub fn Storey.keeps_falls_in_view(self, others: [Storey]) -> Bool {
  (own, theirs) = (@circuit.falls(), falls_of(others))
  if not theirs.is_empty() and @blocks().any(block => hides_any_fall(block, theirs)) {
    return false
  }

  if own.is_empty() { return true }
  rest = others.flat_map(other => other.blocks()) + @supports.map(support => support.block())
  not rest.any(block => hides_any_fall(block, own))
    and not own.any(
      foot => @circuit.tiles.any(tile => hides_fall_from_the_side(block_of(tile), foot))
    )
}
