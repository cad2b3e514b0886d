import ./design { OrnamentKind, OrnamentLevel }
import ./grid { Point }

const heron = Design { seed: "heron", height: 3, paradoxes: 3, ornament: 10 }

test "a cypress is left out if it's in front of a joint, and kept if it's behind or beside" {
  storeys = grow_storeys(heron)[..1].list()
  joint = storeys[0].circuit.tiles[0].at
  trees = [(20, 20, 18), (-20, -20, -22), (26, 20, 18)].map(((x, y, z)) => Ornament {
    form: :cypress,
    at: Point { x: joint.x + x, y: joint.y + y, z: joint.z + z },
    facing: :east,
  })

  tower = Tower.adorned(storeys, trees)
  expect tower.left_out == [trees[0]]
  expect tower.ornaments == [trees[1], trees[2]]
}

test "an honest tower loses no ornaments, and advertises no staircases" (seed: Text) {
  tower = Tower.grow(Design { ..heron, seed, paradoxes: 0 })
  expect tower.left_out.is_empty() and tower.endless_staircases().is_empty()
}

test "a lavish tower has every kind of ornament, and loses some to its joints" {
  tower = Tower.grow(heron)
  for kind in OrnamentKind.all {
    expect tower.ornaments.any(ornament => ornament.form.kind == kind)
  }

  expect not tower.left_out.is_empty()
}

test "turning off a kind of ornament removes those and no others" (kind: OrnamentKind) {
  without = Design { ..heron, ornament_kinds: OrnamentKind.all.filter(other => other != kind) }
  expected = Tower.grow(heron).ornaments.filter(ornament => ornament.form.kind != kind)
  expect Tower.grow(without).ornaments == expected
}

test "turning down the Ornament dial only takes ornaments away" (level: OrnamentLevel) {
  (fewer, all) =
    (Tower.grow(Design { ..heron, ornament: level }).ornaments, Tower.grow(heron).ornaments)
  expect fewer.all(ornament => all.has(ornament))
  expect fewer.is_empty() == (level == 0)
}

test "no ornament runs into a pier or another ornament" (design: Design) {
  tower = Tower.grow(design)
  var taken = tower.storeys.flat_map(storey => storey.supports.map(support => support.block()))
  for ornament in tower.ornaments {
    expect not taken.any(block => block.overlaps(ornament.block()))
    taken.push(ornament.block())
  }
}

test "a waterfall takes ornaments, and loses some to its joint" {
  tower = Tower.grow(Design { ..heron, waterfalls: 3 })
  for kind in OrnamentKind.all {
    expect tower.ornaments.any(ornament => ornament.form.kind == kind)
  }

  expect not tower.left_out.is_empty()
}
