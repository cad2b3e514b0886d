// Turns solids into the marks of an engraving, in the order that they have to be printed.
import ./camera { Camera, Rect, Vec, nowhere }
import ./depth { Column, Quarter, back_to_front }
import ./shapes { Face, Flat, Pen, Shape, Solid, Turning, wire }

// `path` is the data of an SVG path. A solid's marks have `bounds`, which allow for their strokes.
pub data Mark { path: Text, pen: Pen, bounds: Rect = nowhere }

// A mark in the mask of something that moves. It's either a surface that the thing is drawn on, or
// is in its way.
pub data Patch { mark: Mark, is_surface: Bool = false }

pub fn quarter_of(camera: Camera) -> Quarter {
  Quarter { is_east: camera.eye_x >= 0.0, is_south: camera.eye_y >= 0.0 }
}

// The positions of the solids, from the first to be painted to the last. In a column, those that
// stand at the same height go from the back to the front.
pub fn painting_order(solids: [Solid], camera: Camera) -> List<Int> {
  var stacks = Map<Column, List<Int>>()
  for i, solid in solids { stacks.get_or_insert(solid.column, []).push(i) }
  back_to_front(stacks.keys(), quarter_of(camera)).flat_map(column => {
    stack = stacks.get(column) else panic("the columns came from the stacks")
    stack.sorted_by(
      i => (solids[i].bottom.ordered_bits(), camera.nearness(solids[i].middle).ordered_bits())
    )
  })
}

// A sketch leaves out the hairlines, which are most of the work.
pub type Finish = sketch | engraving

pub fn engrave(shapes: [Shape], camera: Camera, finish: Finish = :engraving) -> List<Mark> {
  var marks = List<Mark>()
  for shape in shapes {
    match shape {
      :stone(face) => marks.push(trace_faces([face], shading(face.normal, camera), camera))
      :drawn(_, :hairline) if finish == :sketch => continue
      :drawn(faces, pen) => marks.push(trace_faces(faces, pen, camera))
      :turned(turning, pen) => marks.append(trace_turning(turning, pen, camera))
      :cutout(at, outline, pen) => {
        corners = outline.map(((right, up)) => at.plus(camera.sideways(right, 0.0)).raised(up))
        marks.push(trace_faces([wire(corners)], pen, camera))
      }
    }
  }

  marks.retain(mark => not mark.path.is_empty())
  marks
}

// The light comes from over the viewer's left shoulder, however the tower is turned.
fn shading(normal: Vec, camera: Camera) -> Pen {
  if normal.z > 0.5 { return :lit }
  if normal.z < -0.1 { return :unlit }
  if camera.rightward(normal) < 0.4 { :half_lit } else { :shaded }
}

fn trace_faces(faces: [Face], pen: Pen, camera: Camera) -> Mark {
  var path = "", bounds = nowhere
  for face in faces {
    if not camera.faces(face.normal) { continue }
    for i, corner in face.corners {
      path.add(if i == 0 { "M" } else { "L" })
      spot = camera.project(corner)
      path.add(spot.text())
      bounds = bounds.joined(Rect.around(spot, 0.5))
    }

    if pen.is_filled { path.add("Z") }
  }

  Mark { path, pen, bounds }
}

// A round thing is its outline, some ribs, and a patch of shade down its right side.
fn trace_turning(turning: Turning, pen: Pen, camera: Camera) -> List<Mark> {
  ribs = [-50.0, -15.0, 20.0, 55.0].map(angle => wire(meridian(turning, angle, camera)))
  [
    trace_faces([gore(turning, -90.0, camera)], pen, camera),
    trace_faces([gore(turning, 20.0, camera)], :hatch, camera),
    trace_faces(ribs, :hairline, camera),
  ]
}

// The part of the surface from some angle round to the right-hand edge.
fn gore(turning: Turning, from: F64, camera: Camera) -> Face {
  hem = List.filled_by(7, i => {
    on_surface(turning.base, turning.profile[0], from + (90.0 - from) * F64(i) / 6.0, camera)
  })

  wire(meridian(turning, from, camera).reversed() + hem + meridian(turning, 90.0, camera))
}

fn meridian(turning: Turning, angle: F64, camera: Camera) -> List<Vec> {
  turning.profile.map(ring => on_surface(turning.base, ring, angle, camera))
}

// `angle` is in degrees, to the right of the side that's nearest to the viewer.
fn on_surface(base: Vec, ring: Flat, angle: F64, camera: Camera) -> Vec {
  (radius, up) = ring
  radians = angle.to_radians()
  base.plus(camera.sideways(radius * radians.sin(), radius * radians.cos())).raised(up)
}
