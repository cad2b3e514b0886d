// What can come between the viewer and a part of the tower.
import ./circuit { FalseJoint }
import ./grid { Point }

// A box, two units square, whose middle is at x and y. Every part of the tower keeps inside one.
pub data Block { x: Int, y: Int, bottom: Int, top: Int }

// The block in the same column as `at`, between two heights that are measured from it.
pub fn Block.around(at: Point, bottom: Int, top: Int) -> Block {
  Block { x: at.x, y: at.y, bottom: at.z + bottom, top: at.z + top }
}

pub fn Block.overlaps(self, other: Block) -> Bool {
  (@x - other.x).abs() < 2
    and (@y - other.y).abs() < 2
    and @bottom < other.top
    and other.bottom < @top
}

// A point that's measured in thousandths of a unit, so that claims can look between grid lines.
pub spec data Speck { x: Int, y: Int, z: Int }

pub spec fn is_inside(speck: Speck, block: Block) -> Bool {
  (block.x - 1) * 1000 < speck.x < (block.x + 1) * 1000
    and (block.y - 1) * 1000 < speck.y < (block.y + 1) * 1000
    and block.bottom * 1000 < speck.z < block.top * 1000
}

// Whether the viewer has to look through this block to see some part of the other.
pub fn Block.covers(self, other: Block) -> Bool {
  // Slide the other block toward the eye. Along each axis, the two overlap between two distances.
  first = max(max(@x - other.x - 2, @y - other.y - 2), @bottom - other.top)
  last = min(min(@x - other.x + 2, @y - other.y + 2), @top - other.bottom)
  max(first, 0) < last
}

// The space that has to stay in view at a false joint. It's at the farther of the two ends, and
// takes in half a tile each way, the masonry under the seam, and someone who's crossing it.
pub fn window(joint: FalseJoint) -> Block {
  far_end = if joint.entry.at.z < joint.exit.at.z { joint.entry.at } else { joint.exit.at }
  Block.around(far_end, -1, 2)
}

// A stretch of a line of sight. It starts at a speck, and runs `length` toward the eye along each
// of the three axes.
pub spec data Sightline { from: Speck, length: Int }

spec fn end_of(line: Sightline) -> Speck {
  Speck { x: line.from.x + line.length, y: line.from.y + line.length, z: line.from.z + line.length }
}

// Within half a tile of an end, from the masonry one unit under it to a head two units over it.
// This doesn't use `window`, so that each is a check on the other.
spec fn is_round(speck: Speck, end: Point) -> Bool {
  (speck.x - end.x * 1000).abs() < 1000
    and (speck.y - end.y * 1000).abs() < 1000
    and -1000 < speck.z - end.z * 1000 < 2000
}

// Whether this line starts in the space round either end of the joint, and ends in the block.
spec fn is_stopped(line: Sightline, joint: FalseJoint, block: Block) -> Bool {
  (is_round(line.from, joint.entry.at) or is_round(line.from, joint.exit.at))
    and line.length >= 0
    and is_inside(end_of(line), block)
}

// This is what it means to hide a joint: the eye has to look through the block to see some speck
// of the space round it.
pub spec fn is_in_the_way(block: Block, joint: FalseJoint) -> Bool {
  opaque
  any line: Sightline { is_stopped(line, joint, block) }
}

pub fn Block.hides(self, joint: FalseJoint) -> Bool {
  claim if is_in_the_way(self, joint) { result }
  claim if result and @bottom < @top { is_in_the_way(self, joint) }

  proof one_line_is_enough(line_into(self, window(joint)), joint, self)
  @covers(window(joint))
}

// If one block covers the other, this line leads from inside the other to inside it. It's half a
// unit longer than it takes for the two to touch, and starts a quarter of a unit into their
// overlap.
spec fn line_into(block: Block, other: Block) -> Sightline {
  to_touch = max(max(block.x - other.x - 2, block.y - other.y - 2), block.bottom - other.top)
  length = max(to_touch, 0) * 1000 + 500
  from = Speck {
    x: max((other.x - 1) * 1000, (block.x - 1) * 1000 - length) + 250,
    y: max((other.y - 1) * 1000, (block.y - 1) * 1000 - length) + 250,
    z: max(other.bottom * 1000, block.bottom * 1000 - length) + 250,
  }

  Sightline { from, length }
}

proof fn one_line_is_enough(line: Sightline, joint: FalseJoint, block: Block) {
  claim if is_stopped(line, joint, block) { is_in_the_way(block, joint) }
}
