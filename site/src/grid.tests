fn end(x: Int, y: Int, z: Int, heading: Heading) -> End { End { at: Point { x, y, z }, heading } }

test "ends that touch are joined" { expect can_join(end(1, 2, 3, :north), end(1, 2, 3, :north)) }

test "ends that are far apart along the line of sight are joined" {
  expect can_join(end(7, 8, 9, :west), end(1, 2, 3, :west))
}

test "a miss of one unit along any axis is not joined" {
  for near_miss in [end(8, 8, 9, :west), end(7, 9, 9, :west), end(7, 8, 10, :west)] {
    expect not can_join(near_miss, end(1, 2, 3, :west))
  }
}

test "ends that coincide but point different ways are not joined" {
  for heading in [Heading.east, Heading.south, Heading.north] {
    expect not can_join(end(7, 8, 9, :west), end(1, 2, 3, heading))
  }
}
