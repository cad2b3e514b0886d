// A whole tower as solids, and a picture of it from some direction.
import ./camera { Camera, Rect, Vec }
import ./carvings
import ./channels
import ./circuit { Circuit }
import ./depth { Column }
import ./engraver { Finish, Mark, engrave, painting_order }
import ./mills
import ./piers
import ./railings
import ./shapes { Solid }
import ./terrace { Terrace }
import ./tower { Tower }
import ./walkways

// The picture is fitted around the points of `extent`.
pub data Scene { terrace: Terrace, solids: List<Solid>, extent: List<Vec> }

pub data Picture { camera: Camera, marks: List<Mark>, layers: List<Layer> }

// Where a solid is, and which of the picture's marks are its own.
pub type Layer {
  pub readonly column: Column,
  pub readonly bottom: F64,
  pub readonly top: F64,
  pub readonly middle: Vec,
  pub readonly bounds: Rect,
  first_mark: Int,
  end_mark: Int,
}

pub fn Picture.marks_of(self, layer: Layer) -> [Mark] { @marks[layer.first_mark..layer.end_mark] }

pub fn Scene.of(tower: Tower) -> Scene {
  var solids = masonry(tower)
  for storey in tower.storeys {
    if not storey.circuit.is_waterfall() { solids.append(railings.model(storey.circuit.tiles)) }
  }

  solids.append(tower.ornaments.flat_map(carvings.model))
  Scene.on_island(solids, tower)
}

// The tower with no railings or ornaments.
pub fn Scene.masonry_of(tower: Tower) -> Scene { Scene.on_island(masonry(tower), tower) }

fn masonry(tower: Tower) -> List<Solid> {
  tower.storeys.flat_map(storey => route(storey.circuit) + storey.supports.flat_map(piers.model))
}

fn route(circuit: Circuit) -> List<Solid> {
  if not circuit.is_waterfall() { return walkways.model(circuit.tiles) }
  channels.model(circuit.tiles) + circuit.falls().flat_map(mills.model)
}

fn Scene.on_island(take solids: List<Solid>, tower: Tower) -> Scene {
  terrace = Terrace.under(tower.storeys)
  Scene { extent: terrace.waterline() + corners_of_columns(solids), terrace, solids }
}

// The corners of a box round all that's in each column.
fn corners_of_columns(solids: [Solid]) -> List<Vec> {
  var spans = Map<Column, (F64, F64)>()
  for solid in solids {
    (bottom, top) = spans.get(solid.column) else (solid.bottom, solid.top)
    spans[solid.column] = (min(bottom, solid.bottom), max(top, solid.top))
  }

  var corners = List<Vec>()
  for column, span in spans {
    for x in [column.x - 1, column.x + 1] {
      for y in [column.y - 1, column.y + 1] {
        corners.extend([Vec(F64(x), F64(y), span.0), Vec(F64(x), F64(y), span.1)])
      }
    }
  }

  corners
}

pub fn Scene.picture(self, from: Camera, frame: Rect, finish: Finish = :engraving) -> Picture {
  camera = from.fitted(@extent, frame)
  var marks = engrave(@terrace.model(), camera)
  var layers = List<Layer>()
  for i in painting_order(@solids, camera) {
    solid = @solids[i]
    first_mark = marks.size
    marks.append(engrave(solid.shapes, camera, finish: finish))
    layers.push(Layer {
      column: solid.column,
      bottom: solid.bottom,
      top: solid.top,
      middle: solid.middle,
      bounds: camera.column_bounds(solid.axis(), solid.bottom, solid.top),
      first_mark,
      end_mark: marks.size,
    })
  }

  Picture { camera, marks, layers }
}
