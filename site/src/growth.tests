import ./grid { Heading }
import ./structure { Support, block_of, false_joints, mill_blocks }

fn plain(seed: Str, height: Int, paradoxes: Int) -> Design { Design { seed, height, paradoxes } }

test "a tower has the storeys and the paradoxes that were asked for" (design: Design) {
  storeys = grow_storeys(design)
  expect storeys.size == design.height
  expect storeys.count(storey => storey.circuit.is_endless())
    == design.paradoxes - design.waterfalls
  expect storeys.count(storey => storey.circuit.is_waterfall()) == design.waterfalls
  expect false_joints(storeys).size == design.paradoxes
}

test "no masonry passes through other masonry, or the ground" (design: Design) {
  storeys = grow_storeys(design)
  walkways = storeys.flat_map(storey => storey.circuit.tiles.map(block_of))
  for i, block in walkways {
    expect block.bottom >= 0 and not walkways[..i].any(other => other.overlaps(block))
  }

  for support in storeys.flat_map(storey => storey.supports) {
    // A pier shares the headroom of the landing that it stands on, and nothing else.
    met = walkways.filter(block => block.overlaps(support.block())).map(block => block.top - 2)
    if support.foot is :landing(z) { expect met == [z] } else { expect met.is_empty() }
  }
}

test "even the most crowded towers keep their joints in view, and stay compact" {
  waterfalls = each(0, 3, 6)
  for seed in 0..60 {
    storeys = grow_storeys(Design { ..plain("{seed}", 6, 6), waterfalls })
    for i, storey in storeys {
      joint = storey.circuit.false_joint() else panic("every storey should be false")
      others = (storeys[..i] + storeys[i + 1..]).flat_map(other => other.blocks())
      expect not others.any(block => block.hides(joint))
    }

    // With no slack at all, the sixth storey would be 8 + 5 × 13 = 73 units up the paper.
    expect height_on_paper(middle_of(storeys[5].circuit.tiles)) < 80
  }
}

test "a pier in front of a joint is noticed" {
  var storeys = grow_storeys(plain("heron", 2, 2))
  at = storeys[0].circuit.tiles[0].at
  landing = Point { x: at.x + 30, y: at.y + 30, z: at.z + 40 }
  storeys[1].supports.push(Support { landing, foot: :ground })
  expect not storeys[1].keeps_joints_in_view(storeys[..1])
  expect not storeys[0].keeps_joints_in_view(storeys[1..])
}

test "a seed always grows the same walls, whatever the ornaments" {
  walls = grow_storeys(plain("heron", 3, 2))
  expect walls == grow_storeys(Design { ..plain(" heron ", 3, 2), ornament_kinds: [], ornament: 1 })
  expect walls != grow_storeys(plain("egret", 3, 2))
}

test "each storey stands on the one below, so the tower is one building" {
  waterfalls = each(0, 2, 4)
  for seed in 0..50 {
    storeys = grow_storeys(Design { ..plain("{seed}", 5, 4), waterfalls })
    for i in 1..5 { expect piers_on(storeys[i], storeys[i - 1]) > 0 }
  }
}

// Without the check on a storey's own masonry, the search would choose a bad one for n54.
test "no storey hides its own joint, with a pier or with another part of its route" {
  for seed in 0..100 {
    for storey in grow_storeys(plain("n{seed}", 3, 3)) {
      joint = storey.circuit.false_joint() else panic("every storey should be false")
      tiles = storey.circuit.tiles
      expect not tiles[3..tiles.size - 2].any(tile => block_of(tile).hides(joint))
      expect not storey.supports.any(support => support.block().hides(joint))
    }
  }
}

test "a storey's own pier in front of its joint is noticed" {
  var storey = copy grow_storeys(plain("heron", 1, 1))[0]
  expect storey.keeps_joints_in_view([])
  at = storey.circuit.tiles[0].at
  storey.supports.push(Support {
    landing: Point { x: at.x + 30, y: at.y + 30, z: at.z + 40 },
    foot: :ground,
  })

  expect not storey.keeps_joints_in_view([])
}

test "waterfalls take the highest staircases' storeys, and leave the walls below them alone" (
  design: Design,
) {
  (dry, wet) = (grow_storeys(Design { ..design, waterfalls: 0 }), grow_storeys(design))
  var wanted = design.waterfalls
  for floor in reverse 0..design.height {
    if wanted == 0 {
      expect wet[floor] == dry[floor]
    } else if dry[floor].circuit.is_endless() {
      expect wet[floor].circuit.is_waterfall()
      wanted -= 1
    } else {
      expect wet[floor].circuit.false_joint() is none
    }
  }
}

test "a waterfall's plan and its fall vary with the seed" {
  var plans = Map<List<Heading>, Int>(), falls = Set<Int>()
  for seed in 0..100 {
    circuit = grow_storeys(Design { ..plain("{seed}", 3, 3), waterfalls: 1 })[2].circuit
    plans.get_or_insert(circuit.tiles.map(tile => tile.leaves), 0) += 1
    falls.add(circuit.steps_down())
  }

  expect plans.size >= 10 and plans.all((_, count) => count < 30)
  expect falls.size == 2 and falls.has(18) and falls.has(36)
}

test "nothing stands in a fall or its wheel, and the channel has piers above it and below" (
  design: Design,
) {
  storeys = grow_storeys(design)
  for floor, storey in storeys {
    foot = storey.circuit.falls().first() else continue
    (tiles, supports) = (storey.circuit.tiles, storey.supports)
    expect supports.any(pier => pier.foot != :corbel and pier.landing.z == foot.at.z)
    expect supports.any(pier => pier.foot != :corbel and pier.landing.z == foot.at.z + foot.fall)

    // The fall's own basin and lip are measured against it in mills.tests.
    rest = (storeys[..floor] + storeys[floor + 1..]).flat_map(other => other.blocks())
      + supports.map(support => support.block())
      + tiles.filter(tile => tile != foot and tile.exit() != foot.entry()).map(block_of)
    for room in mill_blocks(storey.circuit) { expect not rest.any(block => block.overlaps(room)) }
  }
}

test "a fall or a wheel in front of another storey's joint is noticed" {
  staircase = grow_storeys(plain("heron", 1, 1))[0]
  waterfall = grow_storeys(Design { ..plain("heron", 1, 1), waterfalls: 1 })[0]
  joint = staircase.circuit.false_joint() else panic("it should be false")
  foot = waterfall.circuit.falls()[0]

  // This puts the middle of the fall, or of the wheel, 40 units nearer the eye than the joint.
  for part in [foot.at.raised(4), foot.at.moved(foot.enters, -2).raised(1)] {
    (to, far) = (joint.entry.at, 40)
    tiles = waterfall.circuit.tiles.map(tile => Tile {
      ..tile,
      at: Point {
        x: tile.at.x + to.x + far - part.x,
        y: tile.at.y + to.y + far - part.y,
        z: tile.at.z + to.z + far - part.z,
      },
    })

    moved = Storey { circuit: Circuit.close(tiles) else panic("it should close"), supports: [] }
    expect mill_blocks(moved.circuit).any(block => block.hides(joint))
    expect not moved.keeps_joints_in_view([staircase])
  }
}
