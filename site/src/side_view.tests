import test_tabs { css, open_tab }
import ./browsing { gap, spot_of }
import ./camera { Spot, Vec }
import ./design { Design }
import ./engraver { Mark }
import ./helpers { expect_paths, outlines, paints, printed }
import ./mills
import ./scene { Picture }

fn picture_of(design: Design) -> Picture {
  Scene.masonry_of(Tower.grow(design)).picture(from_the_side, tower_frame, finish: :sketch)
}

const ada = Design { seed: "ada", height: 3, paradoxes: 2 }

test "the side view draws the whole tower, and follows the dials" with test_tabs {
  tab = open_tab("/?seed=ada&paradoxes=2")
  expect_paths(tab, ".side-view svg", picture_of(ada).marks.map(printed))
  expect tab.name_of(css(".side-view svg")) == "The tower from the side, with 2 gaps"
  tab.type("Height", "2")
  expect_paths(tab, ".side-view svg", picture_of(Design { ..ada, height: 2 }).marks.map(printed))

  // The red lines go on top.
  expect tab.count(css(".side-view .gap ~ path")) == 0
}

// Whether the spot is halfway along an edge of one of the marks, whose numbers are rounded.
fn halves_an_edge(spot: Spot, marks: [Mark]) -> Bool {
  marks.flat_map(mark => outlines(mark.path)).any(outline => outline.any(a => outline.any(b => {
    a != b and ((a.x + b.x) / 2.0 - spot.x).hypot((a.y + b.y) / 2.0 - spot.y) < 0.1
  })))
}

test "each red line runs from the cut end of a route to its start" with test_tabs {
  tab = open_tab("/?seed=ada&paradoxes=2")
  picture = picture_of(ada)
  for i, circuit in Tower.grow(ada).endless_staircases() {
    gap = ".side-view .gap:nth-of-type({i + 1})"
    (last, first) = (circuit.tiles[circuit.tiles.size - 1], circuit.tiles[0])
    for (end, tile) in [(1, last), (2, first)] {
      spot = spot_of(tab, "{gap} .dotted", "x{end}", "y{end}")
      expect spot_of(tab, "{gap} circle:nth-of-type({end})", "cx", "cy") == spot
      marks = picture.layers
        .filter(layer => (layer.column.x, layer.column.y) == (tile.at.x, tile.at.y))
        .flat_map(layer => picture.marks_of(layer).list())
      expect halves_an_edge(spot, marks)
    }
  }
}

test "a low tower that overhangs its island keeps clear of the paper's edge" {
  design = Design { seed: "y is a numbercthaolumn from the stackscb", height: 2, paradoxes: 2 }
  for outline in picture_of(design).marks.flat_map(mark => outlines(mark.path)) {
    expect outline.all(spot => 0.0 < spot.x < F64(width))
  }
}

test "no tower runs off the side view's paper" (design: Design) {
  for outline in picture_of(design).marks.flat_map(mark => outlines(mark.path)) {
    expect outline.all(spot => 0.0 < spot.x < F64(width) and 0.0 < spot.y < F64(height))
  }
}

test "the side view shows every fall, from over its wheel to under its lip" (design: Design) {
  picture = picture_of(design)
  for foot in Tower.grow(design).endless_waterfalls().flat_map(circuit => circuit.falls()) {
    for up in 4..foot.fall {
      spot = picture.camera.project(mills.on_fall(foot, F64(up) - 0.1))
      seen = picture.marks.last_where(mark => paints(mark, spot))
      expect seen?.pen == :cascade
    }
  }
}

test "a wheel has its spokes in the side view, under the red lines" with test_tabs {
  tab = open_tab("/?seed=ada&waterfalls=2")
  expect tab.count(css(".side-view mask + g > .timber")) == 2
  expect tab.count(css(".side-view .gap ~ mask")) == 0
}

fn expect_red_lines_apart(design: Design) {
  (camera, storeys) = (from_the_side, Tower.grow(design).storeys)
  for floor, storey in storeys {
    if not storey.circuit.is_waterfall() { continue }
    own = storey.circuit.false_joint() else panic("a waterfall is false")
    (a, b) = (camera.project(Vec.of(own.exit.at)), camera.project(Vec.of(own.entry.at)))
    for other in false_joints(storeys[..floor]) {
      spot = camera.project(Vec.of(other.entry.at))
      expect (a.y + (spot.x - a.x) * (b.y - a.y) / (b.x - a.x) - spot.y).abs() > 2.0
    }
  }
}

test "a waterfall's red line is apart from all the others" (design: Design) {
  expect_red_lines_apart(design)
}

test "the red lines are apart in crowded towers, and where a rounded measure let them close" {
  expect_red_lines_apart(Design { seed: "s1076", height: 4, paradoxes: 4, waterfalls: 2 })
  for seed in 0..150 {
    expect_red_lines_apart(Design { seed: "{seed}", height: 6, paradoxes: 6, waterfalls: 6 })
  }
}

test "the side view shows one gap for each paradox, along the engraving's line of sight"
    with test_tabs {
  tab = open_tab("/?height=4&paradoxes=3")
  expect tab.count(css(".side-view .gap")) == 3
  tab.type("Paradoxes", "1")

  // The gap is 6 high and 6√2 long, and the view is tilted by 12°.
  (right, down) = gap(tab, ".side-view")
  expect right < 0.0 and (down / -right).is_near(0.9781 / 1.4142, 0.001)

  expect not tab.has_text(css("figcaption"), "could really be built")
  tab.type("Paradoxes", "0")
  expect tab.count(css(".side-view .gap")) == 0
  expect tab.has_text(css("figcaption"), "could really be built")
}
