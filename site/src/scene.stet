// A whole tower as solids, and a picture of it from some direction.
import ./camera { Camera, Rect, Vec }
import ./carvings
import ./engraver { Mark, engrave, painting_order }
import ./piers
import ./railings
import ./shapes { Solid }
import ./terrace { Terrace }
import ./tower { Tower }
import ./walkways

// The picture is fitted around the points of `extent`.
pub data Scene { terrace: Terrace, solids: List<Solid>, extent: List<Vec> }

pub data Picture { camera: Camera, marks: List<Mark> }

pub fn Scene.of(tower: Tower) -> Scene {
  var solids = List<Solid>()
  for storey in tower.storeys {
    solids.append(walkways.model(storey.circuit.tiles))
    solids.append(railings.model(storey.circuit.tiles))
    solids.append(storey.supports.flat_map(piers.model))
  }

  solids.append(tower.ornaments.flat_map(carvings.model))
  terrace = Terrace.under(tower.storeys)
  Scene { extent: terrace.waterline() + solids.flat_map(ends_of), terrace, solids }
}

fn ends_of(solid: Solid) -> List<Vec> {
  (x, y) = (F64(solid.column.x), F64(solid.column.y))
  [Vec(x, y, solid.bottom - 1.0), Vec(x, y, solid.top + 1.0)]
}

pub fn Scene.picture(self, from: Camera, frame: Rect) -> Picture {
  camera = from.fitted(@extent, frame)
  var marks = engrave(@terrace.model(), camera)
  for i in painting_order(@solids, camera) { marks.append(engrave(@solids[i].shapes, camera)) }
  Picture { camera, marks }
}
