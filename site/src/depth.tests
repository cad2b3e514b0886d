test "the nearest column comes last, wherever the viewer stands" {
  (home, east, south) = (Column { x: 0, y: 0 }, Column { x: 2, y: 0 }, Column { x: 0, y: 4 })
  columns = [south, home, east]
  expect back_to_front(columns, Quarter { is_east: true, is_south: true }) == [home, east, south]
  expect back_to_front(columns, Quarter { is_east: true, is_south: false }) == [south, home, east]
  expect back_to_front(columns, Quarter { is_east: false, is_south: true }) == [east, home, south]
}
