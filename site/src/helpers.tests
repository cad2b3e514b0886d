// Reading drawings back, for tests.
import random
import test_tabs { BrowserTab, css }
import ./camera { Camera, Rect, Spot, Vec }
import ./circuit { Circuit }
import ./depth { Column }
import ./engraver { Mark }
import ./grid { Point }
import ./routes { Breadth }
import ./shapes { Face, Solid }

// A path's numbers are rounded to a tenth, which hardly matters in a picture of this size.
pub const vast_frame = Rect { left: 0.0, top: 0.0, right: 600000.0, bottom: 800000.0 }

pub fn encloses(outline: [Spot], spot: Spot) -> Bool {
  var is_inside = false
  for i, a in outline {
    b = outline[(i + 1) % outline.size]
    if (a.y > spot.y) != (b.y > spot.y)
        and spot.x < a.x + (spot.y - a.y) * (b.x - a.x) / (b.y - a.y) {
      is_inside = not is_inside
    }
  }

  is_inside
}

// The outlines in the data of a path that only has M, L and Z in it.
pub fn outlines(path: Str) -> List<List<Spot>> {
  parts = path.replace("Z", "").split('M').list().filter(part => not part.is_empty())
  parts.map(part => part.split('L').list().map(spot_from))
}

// Whether a mark's fill covers a spot.
pub fn paints(mark: Mark, spot: Spot) -> Bool {
  mark.pen.is_filled and outlines(mark.path).any(outline => encloses(outline, spot))
}

fn spot_from(text: Str) -> Spot {
  (x, some(y)) = text.cut(' ') else panic("a spot has two numbers")
  Spot { x: x.to_float() else panic("x is a number"), y: y.to_float() else panic("y is a number") }
}

// A selector for the path that prints a mark.
pub fn printed(mark: Mark) -> Text { "path[class='{mark.pen.name}'][d='{mark.path}']" }

// Expects the paths directly inside an element to be just these, in this order. Reading them one
// at a time would take too long, so each selector asks for a run of them, which overlaps the next.
pub fn expect_paths(tab: BrowserTab, parent: Str, paths: [Text]) {
  expect tab.count(css("{parent} > path")) == paths.size
  for start in 0..paths.size by 100 {
    run = paths[start..min(start + 101, paths.size)].join(" + ")
    expect tab.count(css("{parent} > {run}")) > 0
  }
}

// A face as it lies on the plate, for the slow models that follow rays.
pub data Sheet { face: Face, outline: List<Spot>, column: Column }

// The solid's flat, filled faces that are turned toward the viewer.
pub fn sheets_of(solid: Solid, camera: Camera) -> List<Sheet> {
  var faces = List<Face>()
  for shape in solid.shapes {
    if shape is :stone(face) { faces.push(face) }
    if shape is :drawn(several, pen) and pen.is_filled { faces.extend(several) }
  }

  faces.filter(face => camera.faces(face.normal)).map(face => Sheet {
    face,
    outline: face.corners.map(corner => camera.project(corner)),
    column: solid.column,
  })
}

fn dot(a: Vec, b: Vec) -> F64 { a.x * b.x + a.y * b.y + a.z * b.z }

// How far toward the eye a ray from `start` goes before it meets the face's plane.
pub fn distance_to(face: Face, start: Vec, camera: Camera) -> F64 {
  eye = Vec(camera.eye_x * camera.tilt_cosine, camera.eye_y * camera.tilt_cosine, camera.tilt_sine)
  (dot(face.normal, face.corners[0]) - dot(face.normal, start)) / dot(face.normal, eye)
}

// A waterfall with no piers. Each seed gives one of the plans.
pub fn lone_waterfall(seed: u32, breadth: Breadth) -> Circuit {
  var rng = random.new(seed)
  tiles = routes.lay(routes.propose(edit rng, :waterfall, breadth), Point { x: 0, y: 0, z: 20 })
  Circuit.close(tiles) else panic("it should close")
}
