import random
import ./camera { Spot }
import ./design { Design, OrnamentKind }
import ./growth { grow_storeys }
import ./grid { Heading, Point }
import ./helpers { encloses, outlines }
import ./ornaments { Form, Ornament }
import ./shapes { Face, Frame }
import ./sight { Block }
import ./structure { block_of }

fn keeps_inside(solid: Solid, block: Block) -> Bool {
  slack = 0.000001
  solid.column.x == block.x
    and solid.column.y == block.y
    and solid.shapes
      .flat_map(shape => shape.points())
      .all(
        point => (point.x - F64(block.x)).abs() <= 1.0 + slack
          and (point.y - F64(block.y)).abs() <= 1.0 + slack
          and F64(block.bottom) - slack <= point.z <= F64(block.top) + slack
      )
}

test "the masonry keeps inside the blocks that the rules reason about" (design: Design) {
  for storey in grow_storeys(design) {
    tiles = storey.circuit.tiles
    for i, solid in walkways.model(tiles) { expect keeps_inside(solid, block_of(tiles[i])) }
    for solid in railings.model(tiles) {
      expect tiles.any(tile => keeps_inside(solid, block_of(tile)))
    }

    for support in storey.supports {
      expect piers.model(support).all(solid => keeps_inside(solid, support.block()))
    }
  }
}

test "every ornament keeps inside the block that's tested against the joints" {
  for form in Form.all {
    for facing in Heading.all {
      ornament = Ornament { form, at: Point { x: 4, y: -2, z: 9 }, facing }
      expect carvings.model(ornament).all(solid => keeps_inside(solid, ornament.block()))
    }
  }
}

// A face as it lies on the plate, for the slow model below.
data Sheet { face: Face, outline: List<Spot> }

fn sheets_in_painting_order(scene: Scene, camera: Camera) -> List<Sheet> {
  var faces = List<Face>()
  for i in painting_order(scene.solids, camera) {
    for shape in scene.solids[i].shapes {
      if shape is :stone(face) { faces.push(face) }
      if shape is :drawn(several, pen) and pen.is_filled { faces.extend(several) }
    }
  }

  faces
    .filter(face => camera.faces(face.normal))
    .map(face => Sheet { face, outline: face.corners.map(corner => camera.project(corner)) })
}

fn dot(a: Vec, b: Vec) -> F64 { a.x * b.x + a.y * b.y + a.z * b.z }

// How far toward the eye a ray from `start` goes before it meets the face's plane.
fn distance_to(face: Face, start: Vec, camera: Camera) -> F64 {
  eye = Vec(camera.eye_x * camera.tilt_cosine, camera.eye_y * camera.tilt_cosine, camera.tilt_sine)
  (dot(face.normal, face.corners[0]) - dot(face.normal, start)) / dot(face.normal, eye)
}

test "at each place, the face that's painted last is the one nearest the eye" {
  var rng = random.new(7)
  for turn in [0.0, 20.0, 45.0, 100.0, 170.0, -70.0, -135.0] {
    scene = Scene.of(Tower.grow(Design { seed: "{turn}", height: 3, paradoxes: 2, abundance: 10 }))
    camera = Camera(turn)
    sheets = sheets_in_painting_order(scene, camera)
    var overlaps = 0
    for _ in 0..6000 {
      near = (rng.choice(scene.solids) else panic("a tower has solids")).middle
      start = near.plus(Vec(rng.normal(), rng.normal(), rng.normal()).times(0.5))
      spot = camera.project(start)
      distances = sheets
        .filter(sheet => encloses(sheet.outline, spot))
        .map(sheet => distance_to(sheet.face, start, camera))
      if distances.size > 1 { overlaps += 1 }
      painted = distances.last() else continue
      expect distances.all(distance => distance <= painted + 0.000001)
    }

    expect overlaps > 2000
  }
}

test "every pier that reaches the ground stands on the paving" (design: Design) {
  storeys = grow_storeys(design)
  terrace = Terrace.under(storeys)
  for support in storeys.flat_map(storey => storey.supports) {
    if support.foot != :ground { continue }
    expect terrace.carries(support.landing.x, support.landing.y)
  }
}

// The column of the solid whose stone or paint is uppermost at a spot.
fn column_seen_at(picture: Picture, spot: Spot) -> Column? {
  picture.layers.last_where(layer => {
    layer.bounds.meets(Rect { left: spot.x, top: spot.y, right: spot.x, bottom: spot.y })
      and picture.marks[layer.first_mark..layer.end_mark].any(mark => {
        mark.pen.is_filled and outlines(mark.path).any(outline => encloses(outline, spot))
      })
  })?.column
}

test "in the finished picture, the two tiles at a false joint are seen to meet" (design: Design) {
  tower = Tower.grow(Design { ..design, ornaments: OrnamentKind.all, abundance: 10 })
  picture = Scene.of(tower)
    .picture(Camera(0.0), Rect { left: 0.0, top: 0.0, right: 6000.0, bottom: 8000.0 })
  for circuit in tower.endless_staircases() {
    (first, last) = (circuit.tiles[0], circuit.tiles[circuit.tiles.size - 1])
    seam = Frame { at: first.entry().at, heading: first.enters }
    for aside in [-0.7, 0.0, 0.7] {
      for (ahead, tile) in [(-0.05, last), (0.05, first)] {
        spot = picture.camera.project(seam.point(ahead, aside, 0.0))
        expect column_seen_at(picture, spot) == Column { x: tile.at.x, y: tile.at.y }
      }
    }
  }
}
