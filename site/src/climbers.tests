import ./design { Design }
import ./grid { Point }
import ./helpers { distance_to, encloses, outlines, sheets_of, vast_frame }
import ./ornaments { Ornament }
import ./routes { Bay, lay }
import ./scene { Scene }
import ./structure { Storey, Support }
import ./tower { Tower }

const frame = Rect { left: 0.0, top: 0.0, right: 600.0, bottom: 800.0 }

// It has 18 tiles, of which these go up: 4, 5, 10, 13, 14 and 16.
fn penrose() -> Circuit {
  bays = [
    Bay { heading: :east, slopes: (:level, :level) },
    Bay { heading: :east, slopes: (:up, :up) },
    Bay { heading: :south, slopes: (:level, :level) },
    Bay { heading: :south, slopes: (:up, :level) },
    Bay { heading: :west, slopes: (:up, :up) },
    Bay { heading: :north, slopes: (:up, :level) },
  ]
  Circuit.close(lay(bays, Point { x: 0, y: 0, z: 8 })) else panic("it should close")
}

fn picture_with(ornaments: [Ornament]) -> Picture {
  pier = Support { landing: Point { x: 0, y: 0, z: 8 }, foot: :ground }
  tower = Tower.adorned([Storey { circuit: penrose(), supports: [pier] }], ornaments)
  Scene.of(tower).picture(Camera(0.0), frame)
}

test "a climber follows the stairs up, and turns at the middle of a landing" {
  expect stance(penrose(), 4.5) == Stance { tile: 4, feet: Vec(8.0, 0.0, 8.5), heading: :east }
  expect stance(penrose(), 6.25) == Stance { tile: 6, feet: Vec(11.5, 0.0, 10.0), heading: :east }
  expect stance(penrose(), 24.75) == Stance { tile: 6, feet: Vec(12.0, 0.5, 10.0), heading: :south }
}

test "in the drawing a climber never jumps, even at a false joint" (design: Design) {
  camera = Camera(0.0)
  for storey in Tower.grow(design).storeys {
    expect starts(storey.circuit).is_empty() == storey.circuit.is_waterfall()
    if storey.circuit.is_waterfall() { continue }
    for seam in 1..=storey.circuit.tiles.size {
      before = camera.project(stance(storey.circuit, F64(seam) - 0.001).feet)
      after = camera.project(stance(storey.circuit, F64(seam) + 0.001).feet)
      expect (before.x - after.x).hypot(before.y - after.y) < 0.01
    }
  }
}

test "no two of a tower's climbers have the same number" (design: Design) {
  walkers = crowd(Tower.grow(design).storeys, 0.0, Camera(0.0))
  expect Set.of(walkers.map(walker => walker.number)).size == walkers.size
}

test "the steps that have been climbed add up" {
  expect starts(penrose()) == [1.5, 8.5, 13.5]
  expect steps_climbed(penrose(), 0.0) == 0

  // The first climbs tile 4, the second tile 10, and the third one step of 13, then 14 and 16.
  expect steps_climbed(penrose(), 3.5) == 3 + 3 + 7
  expect steps_climbed(penrose(), 36.0) == 3 * 2 * 18
}

test "no stone covers a climber's feet on an open walkway, on either side of the false joint" {
  picture = picture_with([])
  for eighth in -16..24 {
    now = stance(penrose(), F64(eighth) / 8.0)
    marks = cover(picture, penrose(), now.tile)
    expect marks.any(mark => mark.pen == :line)  // The near railing does.
    stone = marks.filter(mark => mark.pen.is_filled).flat_map(mark => outlines(mark.path))
    for right in [-0.3, 0.0, 0.3] {
      toe = picture.camera.project(now.feet.plus(picture.camera.sideways(right, 0.0)))
      expect not stone.any(outline => encloses(outline, toe))
    }
  }
}

test "a tree covers a climber from the front, but not from behind" {
  (in_front, behind) = (Point { x: 16, y: 6, z: 11 }, Point { x: 8, y: -2, z: 4 })
  for (at, covers) in [(in_front, true), (behind, false)] {
    picture = picture_with([Ornament { form: :cypress, at, facing: :east }])
    expect cover(picture, penrose(), 7).any(mark => mark.pen == :leaf) == covers
  }
}

test "two of a pavilion's four walls cover the climber inside it" {
  at = penrose().tiles[6].at
  picture = picture_with([Ornament { form: :spire, at, facing: :east }])
  expect cover(picture, penrose(), 6).count(mark => mark.pen == :unlit) == 2
}

// These are on the hem, the chest and the head, as how far to the right and how far up.
const points_of_a_figure: List<(F64, F64)> = [
  (-0.31, 0.43), (0.29, 0.41), (0.01, 0.97), (0.13, 1.63),
]

// A figure is flat, and keeps one mask for a whole tile. So at a tile's edge, where it may be half
// through a doorway, the stone that's this close to it can come out on either side.
const arms_length = 1.5

test "a climber is masked just where a ray to the eye meets stone" {
  turn = each(0.0, 20.0, 45.0, 60.0, -60.0, -135.0, 170.0)
  (seed, waterfalls) = each(("ada", 0), ("bo", 0), ("bo", 1))
  tower = Tower.grow(Design { seed, height: 3, paradoxes: 2, waterfalls, ornament: 0 })
  scene = Scene.of(tower)
  picture = scene.picture(Camera(turn), vast_frame, finish: :sketch)
  camera = picture.camera
  sheets = scene.solids.flat_map(solid => sheets_of(solid, camera))
  var hidden = 0
  for storey in tower.storeys.filter(storey => not storey.circuit.is_waterfall()) {
    for index in 0..storey.circuit.tiles.size {
      stone = cover(picture, storey.circuit, index).filter(mark => mark.pen.is_filled)
      mask = stone.flat_map(mark => outlines(mark.path))
      for (part, doubt) in [(0.07, arms_length), (0.48, 0.0), (0.93, arms_length)] {
        feet = stance(storey.circuit, F64(index) + part).feet
        for (right, up) in points_of_a_figure {
          point = feet.plus(camera.sideways(right, 0.0)).raised(up)
          spot = camera.project(point)
          distances = sheets
            .filter(sheet => encloses(sheet.outline, spot))
            .map(sheet => distance_to(sheet.face, point, camera))
          is_masked = mask.any(outline => encloses(outline, spot))
          if is_masked { hidden += 1 }
          if distances.any(distance => distance > doubt) { expect is_masked }
          if distances.all(distance => distance < -doubt) { expect not is_masked }
        }
      }
    }
  }

  expect hidden > 30
}

// Whatever is outside a mask's area is cut off.
test "a climber keeps inside the area of their mask, from any side" (turn: i16, hundredths: u16) {
  camera = Camera(F64(turn))
  now = stance(penrose(), F64(hundredths) / 100.0)
  area = reach(penrose().tiles[now.tile], camera)
  for (right, up) in [(-0.49, 0.0), (0.49, 0.0), (-0.49, 1.9), (0.49, 1.9)] {
    spot = camera.project(now.feet.plus(camera.sideways(right, 0.0)).raised(up))
    expect area.left < spot.x < area.right and area.top < spot.y < area.bottom
  }
}
