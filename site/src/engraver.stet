// Turns solids into the marks of an engraving, in the order that they have to be printed.
import ./camera { Camera, Vec }
import ./depth { Column, Quarter, back_to_front }
import ./shapes { Face, Pen, Shape, Solid }

// `path` is the data of an SVG path.
pub data Mark { path: Text, pen: Pen }

pub fn quarter_of(camera: Camera) -> Quarter {
  Quarter { is_east: camera.eye_x >= 0.0, is_south: camera.eye_y >= 0.0 }
}

// The positions of the solids, from the first to be painted to the last. In a column, those that
// stand at the same height go from the back to the front.
pub fn painting_order(solids: [Solid], camera: Camera) -> List<Int> {
  var stacks = Map<Column, List<Int>>()
  for i, solid in solids { stacks.get_or_insert(solid.column, []).push(i) }
  back_to_front(stacks.keys(), quarter_of(camera)).flat_map(column => {
    stack = stacks.get(column) else panic("the columns came from the stacks")
    stack.sorted_by(
      i => (solids[i].bottom.ordered_bits(), camera.nearness(solids[i].middle).ordered_bits())
    )
  })
}

pub fn engrave(shapes: [Shape], camera: Camera) -> List<Mark> {
  var marks = List<Mark>()
  for shape in shapes {
    mark = match shape {
      :stone(face) => trace_faces([face], shading(face.normal, camera), camera)
      :drawn(faces, pen) => trace_faces(faces, pen, camera)
    }

    if not mark.path.is_empty() { marks.push(mark) }
  }

  marks
}

// The light comes from over the viewer's left shoulder, however the tower is turned.
fn shading(normal: Vec, camera: Camera) -> Pen {
  if normal.z > 0.5 { return :lit }
  if normal.z < -0.1 { return :dark }
  if camera.rightward(normal) < 0.0 { :half_lit } else { :shaded }
}

fn trace_faces(faces: [Face], pen: Pen, camera: Camera) -> Mark {
  var path = ""
  for face in faces {
    if not camera.faces(face.normal) { continue }
    for i, corner in face.corners {
      path.add(if i == 0 { "M" } else { "L" })
      path.add(camera.project(corner).text())
    }

    if pen.is_filled { path.add("Z") }
  }

  Mark { path, pen }
}
