import ./grid { Heading }

// Someone who faced the other way would seem to be going down the stairs backward.
test "a climber faces the way that they're going on the paper" {
  camera = Camera { ..Camera(0.0), scale: 10.0 }
  placements = [Heading.east, :north, :south, :west].map(
    heading => placement(Stance { tile: 0, feet: Vec(2.0, 0.0, 0.0), heading }, camera)
  )
  (right, left) = ("translate(14.1 8.2) scale(8.16 8.16)", "translate(14.1 8.2) scale(-8.16 8.16)")
  expect placements == [right, right, left, left]
}
