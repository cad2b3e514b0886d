// Reading drawings back, for tests.
import test_tabs { BrowserTab, css }
import ./camera { Spot }
import ./engraver { Mark }

pub fn encloses(outline: [Spot], spot: Spot) -> Bool {
  var is_inside = false
  for i, a in outline {
    b = outline[(i + 1) % outline.size]
    if (a.y > spot.y) != (b.y > spot.y)
        and spot.x < a.x + (spot.y - a.y) * (b.x - a.x) / (b.y - a.y) {
      is_inside = not is_inside
    }
  }

  is_inside
}

// The outlines in the data of a path that only has M, L and Z in it.
pub fn outlines(path: Str) -> List<List<Spot>> {
  parts = path.replace("Z", "").split('M').list().filter(part => not part.is_empty())
  parts.map(part => part.split('L').list().map(spot_from))
}

fn spot_from(text: Str) -> Spot {
  (x, some(y)) = text.cut(' ') else panic("a spot has two numbers")
  Spot { x: x.to_float() else panic("x is a number"), y: y.to_float() else panic("y is a number") }
}

// A selector for the path that prints a mark.
pub fn printed(mark: Mark) -> Text { "path[class='{mark.pen.name}'][d='{mark.path}']" }

// Expects the paths directly inside an element to be just these, in this order. Reading them one
// at a time would take too long, so each selector asks for a run of them, which overlaps the next.
pub fn expect_paths(tab: BrowserTab, parent: Str, paths: [Text]) {
  expect tab.count(css("{parent} > path")) == paths.size
  for start in 0..paths.size by 100 {
    run = paths[start..min(start + 101, paths.size)].join(" + ")
    expect tab.count(css("{parent} > {run}")) > 0
  }
}
