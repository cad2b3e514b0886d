import ./camera { Spot }
import ./grid { Point }
import ./shapes { Frame, cuboid }

fn cube(x: Int, y: Int, z: Int) -> Solid {
  at = Point { x, y, z }
  Frame { at, heading: :east }.solid(cuboid(at, 1.0, 0.0, 2.0))
}

test "a cube shows a shaded side, a half lit side and a lit top" {
  camera = Camera { ..Camera(0.0), scale: 100.0, origin: Spot { x: 200.0, y: 300.0 } }
  marks = engrave(cube(0, 0, 0).shapes, camera)
  expect marks.map(mark => mark.pen) == [Pen.shaded, Pen.half_lit, Pen.lit]
  expect marks[2].path == "M200.0 218.4L58.6 136.7L200.0 55.1L341.4 136.7Z"
}

test "solids are painted from the back, and from the bottom of each column" {
  solids = [cube(2, 0, 0), cube(0, 0, 4), cube(0, 0, 0)]
  expect painting_order(solids, Camera(0.0)) == [2, 1, 0]
  expect painting_order(solids, Camera(180.0)) == [0, 2, 1]
}
