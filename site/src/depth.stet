// Settles which surface covers which.
//
// The tower is painted from back to front. No part of it crosses from one column of the grid to
// another, so it's enough to put the columns in order, and then to paint each from the bottom up.
import ./sight { Speck }

pub type Even = Int where it % 2 == 0

// A shaft of space, two units square, whose middle is at x and y.
pub data Column { x: Even, y: Even }

// The quarter of the compass that the viewer is in.
pub data Quarter { is_east: Bool, is_south: Bool }

pub fn Column.nearness(self, viewer: Quarter) -> Int {
  (if viewer.is_east { @x } else { -@x }) + (if viewer.is_south { @y } else { -@y })
}

pub fn back_to_front(columns: [Column], viewer: Quarter) -> List<Column> {
  claim is_permutation(result, columns)
  claim every later in 0..result.size {
    every earlier in 0..later {
      result[earlier].nearness(viewer) <= result[later].nearness(viewer)
    }
  }

  columns.sorted_by(column => column.nearness(viewer))
}

// Whatever is in front of something in another column is painted after it. This holds for any
// line of sight that leads toward the viewer's quarter, and so for every turn and tilt.
pub proof fn what_is_in_front_comes_later(
  back: Column,
  front: Column,
  covered: Speck,
  cover: Speck,
  viewer: Quarter,
) {
  require back != front and is_within(covered, back) and is_within(cover, front)
  require if viewer.is_east { cover.x >= covered.x } else { cover.x <= covered.x }
  require if viewer.is_south { cover.y >= covered.y } else { cover.y <= covered.y }
  claim back.nearness(viewer) < front.nearness(viewer)
}

spec fn is_within(speck: Speck, column: Column) -> Bool {
  (speck.x - column.x * 1000).abs() < 1000 and (speck.y - column.y * 1000).abs() < 1000
}
