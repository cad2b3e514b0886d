// A whole tower as solids, and a picture of it from some direction.
import ./camera { Camera, Rect, Vec }
import ./engraver { Mark, engrave, painting_order }
import ./piers
import ./shapes { Solid }
import ./structure { Storey }
import ./walkways

// The picture is fitted around the points of `extent`.
pub data Scene { solids: List<Solid>, extent: List<Vec> }

pub data Picture { camera: Camera, marks: List<Mark> }

pub fn Scene.of(storeys: [Storey]) -> Scene {
  var solids = List<Solid>()
  for storey in storeys {
    solids.append(walkways.model(storey.circuit.tiles))
    solids.append(storey.supports.flat_map(piers.model))
  }

  Scene { extent: solids.flat_map(ends_of), solids }
}

fn ends_of(solid: Solid) -> List<Vec> {
  (x, y) = (F64(solid.column.x), F64(solid.column.y))
  [Vec(x, y, solid.bottom - 1.0), Vec(x, y, solid.top + 1.0)]
}

pub fn Scene.picture(self, from: Camera, frame: Rect) -> Picture {
  camera = from.fitted(@extent, frame)
  marks = painting_order(@solids, camera).flat_map(i => engrave(@solids[i].shapes, camera))
  Picture { camera, marks }
}
