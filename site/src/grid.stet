// The grid that the tower stands on, and the rule for joining two ends of walkway.
//
// The x axis runs down the paper to the right, y runs down it to the left, and z runs straight up.
// The viewer looks from the direction (1, 1, 1), so a move of the same amount along all three axes
// is a move straight at the eye, and leaves no trace in the drawing. That is the whole trick.

pub data Point { x: Int, y: Int, z: Int }

// A place on the drawing's own grid, which has two dimensions.
pub data PaperPoint { u: Int, v: Int }

pub table Heading | dx: Int | dy: Int {
  east            | 1       | 0
  south           | 0       | 1
  west            | -1      | 0
  north           | 0       | -1
}

// The middle of an edge of a walkway, and the way that someone is going as they cross it.
pub data End { at: Point, heading: Heading }

pub fn Point.moved(self, heading: Heading, distance: Int) -> Point {
  Point { x: @x + heading.dx * distance, y: @y + heading.dy * distance, z: @z }
}

pub fn Point.raised(self, height: Int) -> Point { Point { ..self, z: @z + height } }

pub fn Point.on_paper(self) -> PaperPoint { PaperPoint { u: @x - @z, v: @y - @z } }

pub fn Heading.opposite(self) -> Heading {
  claim result.dx == -@dx and result.dy == -@dy

  match self {
    :east => :west
    :south => :north
    :west => :east
    :north => :south
  }
}

pub fn Heading.leads_away_from_viewer(self) -> Bool { @dx + @dy < 0 }

// Whether one point is straight behind the other, or is the same point.
pub spec fn share_a_line_of_sight(a: Point, b: Point) -> Bool {
  a.x - b.x == a.z - b.z and a.y - b.y == a.z - b.z
}

pub fn can_join(exit: End, entry: End) -> Bool {
  claim result == (share_a_line_of_sight(exit.at, entry.at) and exit.heading == entry.heading)

  exit.at.on_paper() == entry.at.on_paper() and exit.heading == entry.heading
}
