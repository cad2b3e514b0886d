import ./structure { block_of }

fn plain(seed: Str, height: Int, paradoxes: Int) -> Design { Design { seed, height, paradoxes } }

test "a tower has the storeys and the paradoxes that were asked for" (design: Design) {
  storeys = grow_storeys(design)
  expect storeys.size == design.height
  expect storeys.count(storey => storey.circuit.is_endless()) == design.paradoxes
  expect false_joints(storeys).size == design.paradoxes
}

test "no masonry passes through other masonry, or the ground" (design: Design) {
  storeys = grow_storeys(design)
  walkways = storeys.flat_map(storey => storey.circuit.tiles.map(block_of))
  for i, block in walkways {
    expect block.bottom >= 0 and not walkways[..i].any(other => other.overlaps(block))
  }

  for support in storeys.flat_map(storey => storey.supports) {
    // A pier shares the headroom of the landing that it stands on, and nothing else.
    met = walkways.filter(block => block.overlaps(support.block())).map(block => block.top - 2)
    if support.foot is :landing(z) { expect met == [z] } else { expect met.is_empty() }
  }
}

test "even the most crowded towers keep their joints in view, and stay compact" {
  for seed in 0..60 {
    storeys = grow_storeys(plain("{seed}", 6, 6))
    for i, storey in storeys {
      joint = storey.circuit.false_joint() else panic("every storey should be false")
      others = (storeys[..i] + storeys[i + 1..]).flat_map(other => other.blocks())
      expect not others.any(block => block.hides(joint))
    }

    // With no slack at all, the sixth storey would be 8 + 5 × 13 = 73 units up the paper.
    expect height_on_paper(middle_of(storeys[5].circuit.tiles)) < 80
  }
}

test "a pier in front of a joint is noticed" {
  var storeys = grow_storeys(plain("heron", 2, 2))
  at = storeys[0].circuit.tiles[0].at
  landing = Point { x: at.x + 30, y: at.y + 30, z: at.z + 40 }
  storeys[1].supports.push(Support { landing, foot: :ground })
  expect not storeys[1].keeps_joints_in_view(storeys[..1])
  expect not storeys[0].keeps_joints_in_view(storeys[1..])
}

test "a seed always grows the same walls, whatever the ornaments" {
  walls = grow_storeys(plain("heron", 3, 2))
  expect walls == grow_storeys(Design { ..plain(" heron ", 3, 2), ornaments: [], abundance: 1 })
  expect walls != grow_storeys(plain("egret", 3, 2))
}

test "each storey stands on the one below, so the tower is one building" {
  for seed in 0..50 {
    storeys = grow_storeys(plain("{seed}", 5, 4))
    for i in 1..5 { expect piers_on(storeys[i], storeys[i - 1]) > 0 }
  }
}

// Without the check on a storey's own masonry, the search would choose a bad one for n54.
test "no storey hides its own joint, with a pier or with another part of its route" {
  for seed in 0..100 {
    for storey in grow_storeys(plain("n{seed}", 3, 3)) {
      joint = storey.circuit.false_joint() else panic("every storey should be false")
      tiles = storey.circuit.tiles
      expect not tiles[3..tiles.size - 2].any(tile => block_of(tile).hides(joint))
      expect not storey.supports.any(support => support.block().hides(joint))
    }
  }
}

test "a storey's own pier in front of its joint is noticed" {
  var storey = copy grow_storeys(plain("heron", 1, 1))[0]
  expect storey.keeps_joints_in_view([])
  at = storey.circuit.tiles[0].at
  storey.supports.push(Support {
    landing: Point { x: at.x + 30, y: at.y + 30, z: at.z + 40 },
    foot: :ground,
  })

  expect not storey.keeps_joints_in_view([])
}
