import ./circuit { Circuit }
import ./grid { Heading }
import ./routes { Bay, lay }

type Near = Int where -6 <= it <= 6
type Tall = Int where 1 <= it <= 4

const target = Block { x: 0, y: 0, bottom: 0, top: 2 }

fn holds(block: Block, x: F64, y: F64, z: F64) -> Bool {
  (x - F64(block.x)).abs() < 1.0
    and (y - F64(block.y)).abs() < 1.0
    and F64(block.bottom) < z < F64(block.top)
}

// Follows a ray toward the eye from each of many points in the target.
fn stops_a_ray(block: Block) -> Bool {
  for across in 0..64 {
    x = F64(across % 4) * 0.6 - 0.9
    y = F64(across / 4 % 4) * 0.6 - 0.9
    z = F64(across / 16) * 0.6 + 0.1
    for quarter in 0..48 {
      distance = F64(quarter) / 4.0
      if holds(block, x + distance, y + distance, z + distance) { return true }
    }
  }

  false
}

test "a block covers another just when it stops a ray from it" (
  x: Near,
  y: Near,
  bottom: Near,
  height: Tall,
) {
  block = Block { x, y, bottom, top: bottom + height }
  expect block.covers(target) == stops_a_ray(block)
}

test "a block far along the line of sight covers, but one behind or beside doesn't" {
  expect Block { x: 40, y: 40, bottom: 40, top: 41 }.covers(target)
  expect not Block { x: -40, y: -40, bottom: -40, top: -39 }.covers(target)
  expect not Block { x: 44, y: 40, bottom: 0, top: 99 }.covers(target)
}

test "blocks that only touch don't overlap" {
  expect target.overlaps(Block { x: 1, y: 0, bottom: 1, top: 3 })
  expect not target.overlaps(Block { x: 2, y: 0, bottom: 0, top: 2 })
  expect not target.overlaps(Block { x: 0, y: 0, bottom: 2, top: 3 })
}

// Its far end is at (0, 1, 0), and its near one at (6, 7, 6).
fn climbing_joint() -> FalseJoint {
  headings: List<Heading> = [:east, :east, :south, :south, :west, :north]
  bays = headings.map(heading => Bay { heading, slopes: (:up, :level) })
  circuit = Circuit.close(lay(bays, Point { x: 0, y: 0, z: 0 })) else panic("it should close")
  circuit.false_joint() else panic("it should be false")
}

test "a block hides a joint even if it's only in front of someone's head, or the stone below" {
  // Each pair is about 20 units nearer the eye, and its second block is one unit farther out.
  joint = climbing_joint()
  expect Block { x: 19, y: 20, bottom: 22, top: 23 }.hides(joint)
  expect not Block { x: 19, y: 20, bottom: 23, top: 24 }.hides(joint)
  expect Block { x: 21, y: 22, bottom: 18, top: 19 }.hides(joint)
  expect not Block { x: 21, y: 22, bottom: 17, top: 18 }.hides(joint)
}
