import ./camera { Camera }
import ./circuit { Circuit }
import ./design { Design }
import ./helpers { distance_to, encloses, lone_waterfall, outlines, paints, sheets_of, vast_frame }
import ./routes { Breadth }
import ./scene { Scene }
import ./tower { Tower }

// The upper reach, the lower reach, the fall and the wheel.
fn parts_of(circuit: Circuit) -> List<Current> { currents_of([Storey { circuit, supports: [] }]) }

fn strokes(current: Current, time: F64) -> List<List<Vec>> {
  current.shapes(time).flat_map(shape => match shape {
    :drawn(faces, _) => faces.map(face => face.corners)
    else => panic("a current is only drawn")
  })
}

fn distance(a: Vec, b: Vec) -> F64 { (a.x - b.x).hypot(a.y - b.y).hypot(a.z - b.z) }

// The way that the stroke that starts at this point goes in a moment.
fn drift(from: Vec, later: [List<Vec>]) -> Vec {
  to = later.map(stroke => stroke[0]).min_by(at => distance(at, from)) else panic("nothing moves")
  to.plus(from.times(-1.0))
}

fn tile_under(at: Vec, tiles: [Tile]) -> Tile? {
  tiles.first_where(tile => max((at.x - F64(tile.at.x)).abs(), (at.y - F64(tile.at.y)).abs()) < 1.0)
}

test "ripples lie on the water of every tile, and drift toward the lip" (
  seed: u32,
  breadth: Breadth,
  hundredths: u16,
) {
  time = F64(hundredths) / 100.0
  for current in parts_of(lone_waterfall(seed, breadth))[..2] {
    :reach(tiles) = current.course else panic("it should be a reach")
    (now, later) = (strokes(current, time), strokes(current, time + 0.001))
    for tile in tiles {
      expect now.any(stroke => tile_under(stroke[2], tiles) == tile)
    }

    for stroke in now {
      tile = tile_under(stroke[0], tiles) else continue
      expect stroke.all(at => at.z == F64(tile.at.z) + water_level)
      expect min((stroke[0].x - F64(tile.at.x)).abs(), (stroke[0].y - F64(tile.at.y)).abs()) < 0.6
      way = drift(stroke[0], later)
      (dx, dy) = (tile.enters.dx + tile.leaves.dx, tile.enters.dy + tile.leaves.dy)
      expect way.x * F64(dx) + way.y * F64(dy) > 0.0
    }
  }
}

test "a ripple that's crossing the false joint is in the same place on both sides of it" (
  seed: u32,
  breadth: Breadth,
) {
  circuit = lone_waterfall(seed, breadth)
  (parts, camera) = (parts_of(circuit), Camera(0.0))
  first = circuit.tiles[0]
  seam = Frame { at: first.entry().at, heading: first.enters }.point(0.0, 0.0, water_level)
  var crossing = 0
  for tenths in 0..20 {
    time = F64(tenths) / 10.0
    lower = strokes(parts[1], time).flat_map(stroke => stroke).map(at => camera.project(at))
    for at in strokes(parts[0], time).flat_map(stroke => stroke) {
      ahead = (at.x - seam.x) * F64(first.enters.dx) + (at.y - seam.y) * F64(first.enters.dy)
      if distance(at, seam) > 0.5 or ahead.abs() > 0.1 { continue }
      crossing += 1

      // They agree exactly at the seam. Past it, the upper one may start to swing round a corner,
      // and on the inside of that it goes only 0.63 as far.
      (spot, swing) = (camera.project(at), 0.37 / 0.63 * max(ahead, 0.0))
      expect lower.any(other => (other.x - spot.x).hypot(other.y - spot.y) < swing + 0.000001)
    }
  }

  expect crossing > 5
}

test "streaks run straight down the fall, and the wheel's near rim goes down with them" (
  seed: u32,
  hundredths: u16,
) {
  (parts, time) = (parts_of(lone_waterfall(seed, :small)), F64(hundredths) / 100.0)
  (foot, later) = (parts[2].foot, strokes(parts[2], time + 0.0001))
  top = F64(foot.at.z + foot.fall)
  falling = strokes(parts[2], time).filter(stroke => F64(foot.at.z) < stroke[0].z < top - 0.4)
  expect falling.size >= 10
  for stroke in falling {
    way = drift(stroke[0], later)
    expect way.x == 0.0 and way.y == 0.0 and way.z < 0.0
  }

  contact = mills.frame_at(foot).point(mills.lip, 0.0, mills.axle.1)
  paddle = strokes(parts[3], time).min_by(stroke => distance(stroke[0], contact))
    else panic("the wheel has no paddles")
  expect drift(paddle[0], strokes(parts[3], time + 0.0001)).z < 0.0
}

// Some points on a current's own surfaces that are turned toward the viewer.
fn points_on(current: Current, camera: Camera) -> List<Vec> {
  frame = mills.frame_at(current.foot)
  match current.course {
    :reach(tiles) => List.filled_by(3 * tiles.size, i => {
      afloat(tiles, (F64(i) + 0.41) / 3.0, 0.37 * F64(i % 3 - 1) + 0.013)
    })
    :fall => List.filled_by(current.foot.fall - 1, i => {
      is_front = camera.faces(frame.direction(1.0, 0.0, 0.0))
      frame.point(if is_front { mills.brow } else { mills.lip }, 0.11, F64(i) + 1.03)
    })
    :wheel => List.filled_by(12, i => {
      hand = if camera.faces(frame.direction(0.0, 1.0, 0.0)) { 1.0 } else { -1.0 }
      (ahead, up) = mills.on_wheel(0.5 + 0.09 * F64(i), F64(i))
      frame.point(ahead, hand * mills.wheel_half_width, up)
    })
  }
}

test "a current is masked just where a ray to the eye meets something" {
  turn = each(0.0, 3.0, 20.0, 60.0, -60.0, -130.0, 170.0)
  design = Design { seed: each("ada", "bo"), height: 4, paradoxes: 4, waterfalls: 3, ornament: 0 }
  tower = Tower.grow(design)
  scene = Scene.of(tower)
  picture = scene.picture(Camera(turn), vast_frame, finish: :sketch)
  camera = picture.camera
  sheets = scene.solids.flat_map(solid => sheets_of(solid, camera))

  // Foam has no depth for a ray to meet.
  foam = picture.marks.filter(mark => mark.pen == :foam).flat_map(mark => outlines(mark.path))
  var hidden = 0, shown = 0
  for current in currents_of(tower.storeys) {
    patches = current.patches(picture)
    area = area_of(patches)
    mask = patches
      .filter(patch => patch.mark.pen.is_filled)
      .flat_map(patch => outlines(patch.mark.path).map(outline => (outline, patch.is_surface)))
    for point in points_on(current, camera) {
      spot = camera.project(point)
      if foam.any(outline => encloses(outline, spot)) { continue }
      is_hidden = sheets.any(
        sheet => encloses(sheet.outline, spot) and distance_to(sheet.face, point, camera) > 0.0001
      )
      expect mask.last_where(((outline, _)) => encloses(outline, spot))?.1 == not is_hidden
      expect is_hidden or (area.left < spot.x < area.right and area.top < spot.y < area.bottom)
      if is_hidden { hidden += 1 } else { shown += 1 }
    }
  }

  expect hidden > 20 and shown > 20
}

test "ornaments are in a current's mask, if they're in front of it" {
  tower = Tower.grow(Design { seed: "ada", height: 3, paradoxes: 3, waterfalls: 3, ornament: 10 })
  var covered = 0
  for turn in [0.0, 100.0, -140.0] {
    picture = Scene.of(tower).picture(Camera(turn), vast_frame)
    for current in currents_of(tower.storeys) {
      patches = current.patches(picture)
      for point in points_on(current, picture.camera) {
        spot = picture.camera.project(point)
        seen = picture.marks.last_where(mark => paints(mark, spot)) else panic("nothing is there")
        expect patches.last_where(patch => paints(patch.mark, spot))?.mark == seen
        if seen.pen is :red | :green | :leaf | :gold { covered += 1 }
      }
    }
  }

  expect covered > 0
}
