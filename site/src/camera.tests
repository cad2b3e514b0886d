fn gap(camera: Camera, a: Point, b: Point) -> F64 {
  (first, second) = (camera.project(Vec.of(a)), camera.project(Vec.of(b)))
  (first.x - second.x).hypot(first.y - second.y)
}

type Small = Int where -3 <= it <= 3

test "from the front, points coincide just when the grid says that they do" (
  x: Small,
  y: Small,
  z: Small,
) {
  (a, b) = (Point { x: 1, y: 0, z: -1 }, Point { x, y, z })
  expect (gap(Camera(0.0), a, b) < 0.000001) == (a.on_paper() == b.on_paper())
}

test "walking round parts two points that coincided" {
  (a, b) = (Point { x: 0, y: 0, z: 0 }, Point { x: 6, y: 6, z: 6 })
  expect gap(Camera(0.0), a, b) < 0.000001

  // Seen level and from the side, the whole of the diagonal shows.
  expect gap(Camera(90.0, tilt: 0.0), a, b).is_near(108.0.sqrt(), 0.000001)
}

test "from the front, the top and the east and south sides are in view" {
  camera = Camera(0.0)
  for normal in [Vec(1.0, 0.0, 0.0), Vec(0.0, 1.0, 0.0), Vec(0.0, 0.0, 1.0)] {
    expect camera.faces(normal) and not camera.faces(normal.times(-1.0))
  }
}

test "a fitted view fills the frame one way, and is centered the other" {
  (foot, head) = (Vec(0.0, 0.0, 0.0), Vec(1.0, 0.0, 10.0))
  frame = Rect { left: 0.0, top: 20.0, right: 100.0, bottom: 120.0 }
  camera = Camera(45.0, tilt: 0.0).fitted([foot, head], frame)
  expect [camera.project(foot).text(), camera.project(head).text()] == ["45.0 120.0", "55.0 20.0"]
}
