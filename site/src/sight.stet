// What can come between the viewer and a part of the tower.
import ./circuit { FalseJoint }
import ./grid { Point }

// A box, two units square, whose middle is at x and y. Every part of the tower keeps inside one.
pub data Block { x: Int, y: Int, bottom: Int, top: Int }

// The block in the same column as `at`, between two heights that are measured from it.
pub fn Block.around(at: Point, bottom: Int, top: Int) -> Block {
  Block { x: at.x, y: at.y, bottom: at.z + bottom, top: at.z + top }
}

pub fn Block.overlaps(self, other: Block) -> Bool {
  (@x - other.x).abs() < 2
    and (@y - other.y).abs() < 2
    and @bottom < other.top
    and other.bottom < @top
}

// A point that's measured in thousandths of a unit, so that claims can look between grid lines.
pub spec data Speck { x: Int, y: Int, z: Int }

pub spec fn is_inside(speck: Speck, block: Block) -> Bool {
  (block.x - 1) * 1000 < speck.x < (block.x + 1) * 1000
    and (block.y - 1) * 1000 < speck.y < (block.y + 1) * 1000
    and block.bottom * 1000 < speck.z < block.top * 1000
}

// Whether the viewer has to look through this block to see some part of the other.
pub fn Block.covers(self, other: Block) -> Bool {
  // Slide the other block toward the eye. Along each axis, the two overlap between two distances.
  first = max(max(@x - other.x - 2, @y - other.y - 2), @bottom - other.top)
  last = min(min(@x - other.x + 2, @y - other.y + 2), @top - other.bottom)
  max(first, 0) < last
}

// The space that has to stay in view at a false joint. It's at the farther of the two ends, and
// takes in half a tile each way, the masonry under the seam, and someone who's crossing it.
pub fn window(joint: FalseJoint) -> Block {
  far_end = if joint.entry.at.z < joint.exit.at.z { joint.entry.at } else { joint.exit.at }
  Block.around(far_end, -1, 2)
}

pub fn Block.hides(self, joint: FalseJoint) -> Bool { @covers(window(joint)) }

// If a block isn't said to hide a joint, no line from the eye to the seam passes through it.
// That holds for both of the joint's ends, right across the walkway.
pub proof fn seam_is_in_view(block: Block, joint: FalseJoint, seam: Speck, distance: Int) {
  require not block.hides(joint) and distance >= 0
  require is_on_seam(seam, joint.entry.at) or is_on_seam(seam, joint.exit.at)
  claim not is_inside(
    Speck { x: seam.x + distance, y: seam.y + distance, z: seam.z + distance },
    block,
  )
}

spec fn is_on_seam(speck: Speck, end: Point) -> Bool {
  (speck.x - end.x * 1000).abs() <= 1000
    and (speck.y - end.y * 1000).abs() <= 1000
    and speck.z == end.z * 1000
}
