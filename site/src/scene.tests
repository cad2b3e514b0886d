import random
import ./camera { Spot }
import ./design { Design, OrnamentKind }
import ./growth { grow_storeys }
import ./grid { Heading, Point }
import ./helpers { Sheet, distance_to, encloses, outlines, paints, sheets_of, vast_frame }
import ./ornaments { Form, Ornament }
import ./shapes { Frame, Pen, Shape }
import ./sight { Block }
import ./structure { block_of, mill_blocks }

fn keeps_inside(solid: Solid, block: Block) -> Bool {
  slack = 0.000001
  solid.column.x == block.x
    and solid.column.y == block.y
    and solid.shapes
      .flat_map(shape => shape.points())
      .all(
        point => (point.x - F64(block.x)).abs() <= 1.0 + slack
          and (point.y - F64(block.y)).abs() <= 1.0 + slack
          and F64(block.bottom) - slack <= point.z <= F64(block.top) + slack
      )
}

test "the masonry keeps inside the blocks that the rules reason about" (design: Design) {
  for storey in grow_storeys(design) {
    tiles = storey.circuit.tiles
    solids = route(storey.circuit)
    for i, tile in tiles { expect keeps_inside(solids[i], block_of(tile)) }
    for solid in solids[tiles.size..] {
      expect mill_blocks(storey.circuit).any(block => keeps_inside(solid, block))
    }

    for solid in railings.model(tiles) {
      expect tiles.any(tile => keeps_inside(solid, block_of(tile)))
    }

    for support in storey.supports {
      expect piers.model(support).all(solid => keeps_inside(solid, support.block()))
    }
  }
}

test "every ornament keeps inside the block that's tested against the joints" {
  for form in Form.all {
    for facing in Heading.all {
      ornament = Ornament { form, at: Point { x: 4, y: -2, z: 9 }, facing }
      expect carvings.model(ornament).all(solid => keeps_inside(solid, ornament.block()))
    }
  }
}

fn sheets_in_painting_order(scene: Scene, camera: Camera) -> List<Sheet> {
  painting_order(scene.solids, camera).flat_map(i => sheets_of(scene.solids[i], camera))
}

test "at each place, the face that's painted last is the one nearest the eye" {
  var rng = random.new(7)
  waterfalls = each(0, 2)
  for turn in [0.0, 20.0, 45.0, 100.0, 170.0, -70.0, -135.0] {
    scene = Scene.of(Tower.grow(Design {
      seed: "{turn}",
      height: 3,
      paradoxes: 2,
      waterfalls,
      ornament: 10,
    }))

    camera = Camera(turn)
    sheets = sheets_in_painting_order(scene, camera)
    var overlaps = 0
    for _ in 0..6000 {
      near = (rng.choice(scene.solids) else panic("a tower has solids")).middle
      start = near.plus(Vec(rng.normal(), rng.normal(), rng.normal()).times(0.5))
      spot = camera.project(start)
      distances = sheets
        .filter(sheet => encloses(sheet.outline, spot))
        .map(sheet => distance_to(sheet.face, start, camera))
      if distances.size > 1 { overlaps += 1 }
      painted = distances.last() else continue
      expect distances.all(distance => distance <= painted + 0.000001)
    }

    expect overlaps > 2000
  }
}

// Some points on the side of a round thing or a cutout that's turned toward the viewer.
fn points_on(shape: Shape, camera: Camera) -> List<Vec> {
  match shape {
    :turned(turning, _) => turning.profile.flat_map(
      ((radius, up)) => [-1.5, 0.01, 1.5].map(angle => {
        turning.base.plus(camera.sideways(radius * angle.sin(), radius * angle.cos())).raised(up)
      })
    )
    :cutout(at, outline, _) =>
      outline.map(((right, up)) => at.plus(camera.sideways(right, 0.0)).raised(up))
    else => []
  }
}

test "a dome, a tree or a statue is painted over the faces behind it, and under those in front" {
  turn = each(0.0, 20.0, 60.0, -60.0, 130.0)
  scene = Scene.of(Tower.grow(Design { seed: "{turn}", height: 2, paradoxes: 1, ornament: 10 }))
  camera = Camera(turn)
  solids = painting_order(scene.solids, camera).map(i => scene.solids[i])
  layers = solids.map(solid => sheets_of(solid, camera))
  var over = 0, under = 0
  for rank, solid in solids {
    for point in solid.shapes.flat_map(shape => points_on(shape, camera)) {
      spot = camera.project(point)
      for other_rank, sheets in layers {
        for sheet in sheets {
          if other_rank == rank or not encloses(sheet.outline, spot) { continue }
          distance = distance_to(sheet.face, point, camera)
          if distance.abs() < 0.000001 { continue }
          expect (other_rank > rank) == (distance > 0.0)
          if distance > 0.0 { under += 1 } else { over += 1 }
        }
      }
    }
  }

  expect over > 30 and under > 30
}

test "every pier that reaches the ground stands on the paving" (design: Design) {
  storeys = grow_storeys(design)
  terrace = Terrace.under(storeys)
  for support in storeys.flat_map(storey => storey.supports) {
    if support.foot != :ground { continue }
    expect terrace.carries(support.landing.x, support.landing.y)
  }
}

test "a picture keeps inside the frame that it's given, whatever its shape and from any side" (
  design: Design,
  turn: i16,
) {
  scene = Scene.of(Tower.grow(design))
  for (right, bottom, tilt) in [(300.0, 3000.0, 12.0), (3000.0, 300.0, 35.0)] {
    frame = Rect { left: 0.0, top: 0.0, right, bottom }
    picture = scene.picture(Camera(F64(turn), tilt: tilt), frame, finish: :sketch)

    // A path's numbers are rounded to a tenth.
    for outline in picture.marks.flat_map(mark => outlines(mark.path)) {
      expect outline.all(spot => -0.1 < spot.x < right + 0.1 and -0.1 < spot.y < bottom + 0.1)
    }
  }
}

// The column of the solid whose stone or paint is uppermost at a spot.
fn column_seen_at(picture: Picture, spot: Spot) -> Column? {
  picture.layers.last_where(layer => {
    layer.bounds.meets(Rect { left: spot.x, top: spot.y, right: spot.x, bottom: spot.y })
      and picture.marks_of(layer).any(mark => {
        mark.pen.is_filled and outlines(mark.path).any(outline => encloses(outline, spot))
      })
  })?.column
}

test "in the finished picture, the two tiles at a false joint are seen to meet" (design: Design) {
  tower = Tower.grow(Design { ..design, ornament_kinds: OrnamentKind.all, ornament: 10 })
  picture = Scene.of(tower).picture(Camera(0.0), vast_frame)
  for circuit in tower.endless_staircases() + tower.endless_waterfalls() {
    (first, last) = (circuit.tiles[0], circuit.tiles[circuit.tiles.size - 1])
    seam = Frame { at: first.entry().at, heading: first.enters }
    for aside in [-0.7, 0.0, 0.7] {
      up = if circuit.is_waterfall() and aside == 0.0 { channels.water_level } else { 0.0 }
      for (ahead, tile) in [(-0.05, last), (0.05, first)] {
        spot = picture.camera.project(seam.point(ahead, aside, up))
        expect column_seen_at(picture, spot) == Column { x: tile.at.x, y: tile.at.y }
      }
    }
  }
}

// The ink that's uppermost at a point, if that's in the picture of the column that the point is in.
fn ink_seen_at(picture: Picture, point: Vec) -> Pen? {
  spot = picture.camera.project(point)
  column = try column_seen_at(picture, spot)
  if max((F64(column.x) - point.x).abs(), (F64(column.y) - point.y).abs()) > 1.0 { return none }
  marks = picture.layers
    .filter(layer => layer.column == column)
    .flat_map(layer => picture.marks_of(layer).list())
  marks.last_where(mark => paints(mark, spot))?.pen
}

test "from the front, the water at a joint, the lip, the fall and the wheel can all be seen" (
  design: Design,
) {
  tower = Tower.grow(Design { ..design, ornament_kinds: OrnamentKind.all, ornament: 10 })
  picture = Scene.of(tower).picture(Camera(0.0), vast_frame, finish: :sketch)
  for circuit in tower.endless_waterfalls() {
    joint = circuit.false_joint() else panic("a waterfall is false")
    foot = circuit.falls()[0]
    (frame, height) = (mills.frame_at(foot), F64(foot.fall) + channels.water_level)
    for aside in [-0.3, 0.0, 0.3] {
      for (end, ahead) in [(joint.exit, -0.05), (joint.entry, 0.05)] {
        seam = Frame { at: end.at, heading: end.heading }
        expect ink_seen_at(picture, seam.point(ahead, aside, channels.water_level)) == :water
      }

      expect ink_seen_at(picture, frame.point(mills.lip - 0.1, aside, height)) == :water
      for up in 1..foot.fall {
        expect ink_seen_at(picture, frame.point(mills.brow, aside, F64(up))) == :cascade
      }
    }

    // This goes round the rim, from where it leaves the basin to where it meets its strut.
    near_side = (if foot.enters == :east { 1.0 } else { -1.0 }) * mills.wheel_half_width
    for degrees in -30..=240 by 30 {
      (ahead, up) = mills.on_wheel(mills.wheel_radius - 0.2, F64(degrees).to_radians())
      expect ink_seen_at(picture, frame.point(ahead, near_side, up)) == :timber
    }
  }
}

test "no ornament stands in a channel's water, a fall or a wheel" (design: Design) {
  tower = Tower.grow(Design { ..design, ornament_kinds: OrnamentKind.all, ornament: 10 })
  points = tower.ornaments
    .flat_map(carvings.model)
    .flat_map(solid => solid.shapes)
    .flat_map(shape => shape.points())
  for circuit in tower.endless_waterfalls() {
    for room in mill_blocks(circuit) {
      expect not tower.ornaments.any(ornament => ornament.block().overlaps(room))
    }

    // The water runs from the middle of each tile to the middle of the edges that it crosses.
    for tile in circuit.tiles {
      for way in [tile.enters.opposite(), tile.leaves] {
        middle = Frame { at: tile.at, heading: way }.point(0.4, 0.0, 0.0)
        expect not points.any(point => {
          max((point.x - middle.x).abs(), (point.y - middle.y).abs()) < channels.bank + 0.01
            and channels.water_level - 0.01 < point.z - middle.z < 1.0
        })
      }
    }
  }
}

// The test of the painting order would miss a solid that's never painted, since it asks the
// engraver what there is. This one goes from the tower's own parts to the finished marks.
test "the picture shows the masonry that's nearest the eye, from the front and from the side" {
  var rng = random.new(11)
  tower = Tower.grow(Design { seed: "heron", height: 3, paradoxes: 2 })
  solids = tower.storeys.flat_map(storey => walkways.model(storey.circuit.tiles))
    + tower.storeys.flat_map(storey => storey.supports).flat_map(piers.model)
  for from in [Camera(0.0), Camera(90.0, tilt: 12.0), Camera(-130.0)] {
    picture = Scene.masonry_of(tower).picture(from, vast_frame, finish: :sketch)
    sheets = solids.flat_map(solid => sheets_of(solid, picture.camera))
    for solid in solids {
      start = solid.middle.plus(Vec(rng.normal(), rng.normal(), rng.normal()).times(0.2))
      spot = picture.camera.project(start)
      nearest = sheets
        .filter(sheet => encloses(sheet.outline, spot))
        .max_by(sheet => distance_to(sheet.face, start, picture.camera))
      expect column_seen_at(picture, spot) == nearest?.column
    }
  }
}

// Where a point is in the view from the front, in thousandths of a unit.
fn on_paper(at: Vec) -> (Int, Int) {
  (
    ((at.x - at.z) * 1000.0).round().to_int_clamped(),
    ((at.y - at.z) * 1000.0).round().to_int_clamped(),
  )
}

test "on every storey but a waterfall, a handrail runs unbroken along each side, and over the false joint" (
  design: Design,
) {
  tower = Tower.grow(Design { ..design, ornament: 0 })
  var ends = List<Vec>()
  wheels = tower.storeys.flat_map(storey => storey.circuit.falls()).flat_map(mills.model)
  for shape in Scene.of(tower).solids
      .filter(solid => not wheels.has(solid))
      .flat_map(solid => solid.shapes) {
    if shape is :drawn(rails, :line) { ends.append(rails.flat_map(rail => rail.corners)) }
  }

  // A loose end would have no partner.
  var counts = Map<(Int, Int), Int>()
  for end in ends { counts.get_or_insert(on_paper(end), 0) += 1 }
  expect counts.all((_, count) => count % 2 == 0)

  for storey in tower.storeys {
    for edge in storey.circuit.tiles.flat_map(tile => [tile.entry(), tile.exit()]) {
      for aside in [-0.74, 0.74] {
        hand = Frame { at: edge.at, heading: edge.heading }.point(0.0, aside, 0.62)
        has_rail = ends.any(end => end.z.is_near(hand.z, 0.001) and on_paper(end) == on_paper(hand))
        expect has_rail == not storey.circuit.is_waterfall()
      }
    }
  }
}

test "a scene has all of the masonry and of the ornaments that were kept, and no others" {
  tower = Tower.grow(Design { seed: "heron", height: 3, paradoxes: 3, ornament: 10 })
  solids = Scene.of(tower).solids
  expect Scene.masonry_of(tower).solids.all(solid => solids.has(solid))
  expect tower.ornaments.flat_map(carvings.model).all(solid => solids.has(solid))
  expect not tower.left_out.is_empty()
  expect not tower.left_out.flat_map(carvings.model).any(solid => solids.has(solid))
}

test "every pier and corbel reaches from its foot to its landing, with no gap" (design: Design) {
  for support in grow_storeys(design).flat_map(storey => storey.supports) {
    var reached = F64(support.block().bottom)
    for solid in piers.model(support).sorted_by(solid => solid.bottom.ordered_bits()) {
      expect solid.bottom <= reached + 0.000001
      reached = max(reached, solid.top)
    }

    expect reached.is_near(F64(support.landing.z - 3), 0.000001)
  }
}

// Shape.points is the model's own account of a round thing. This reads back what's printed.
test "every ornament is printed, and within the picture of its block" {
  camera = Camera { ..Camera(0.0), scale: 1000.0 }
  for form in Form.all {
    for facing in Heading.all {
      ornament = Ornament { form, at: Point { x: 0, y: 0, z: 0 }, facing }
      marks = carvings.model(ornament).flat_map(solid => engrave(solid.shapes, camera))

      // A drape is flat against its wall, so it can't be seen from behind.
      expect marks.is_empty() == (form == :drape and facing.leads_away_from_viewer())
      for spot in marks.flat_map(mark => outlines(mark.path)).flat_map(outline => outline) {
        // The block's picture is a hexagon, whose top and bottom slope at 30°.
        (right, up) = (spot.x.abs() / 1000.0, -spot.y / 1000.0)
        peak = (2.0.sqrt() - right) / 3.0.sqrt() + 0.001
        expect right < 2.0.sqrt() + 0.001
        expect F64(form.bottom) * camera.tilt_cosine - peak
          < up
          < F64(form.top) * camera.tilt_cosine + peak
      }
    }
  }
}

test "the paving is printed under the foot of every pier, before the tower is" {
  tower = Tower.grow(Design { seed: "heron", height: 3, paradoxes: 2 })
  picture = Scene.of(tower).picture(Camera(0.0), vast_frame)
  paving = picture.marks[..picture.layers[0].first_mark].last_where(mark => mark.pen == :paving)
  top_step = outlines(paving?.path else panic("there's no paving"))[0]
  for support in tower.storeys[0].supports {
    expect encloses(top_step, picture.camera.project(Vec.of(Point { ..support.landing, z: 0 })))
  }
}
