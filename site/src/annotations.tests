// The red ink that traces a storey, spans the gaps and outlines the ornaments left out. The counts
// are in counts.tests.
import test_tabs { css, open_tab }
import ./browsing { number_of, spot_of, thread, thread_is_closed, trace_storey }
import ./design { Design }
import ./helpers { expect_paths, outlines }
import ./paper { tower_frame }
import ./scene { Scene }

with test_tabs

test "an endless route is drawn closed from the front, and from nowhere else" {
  tab = open_tab("/?height=2&paradoxes=1")
  trace_storey(tab, 2)
  expect thread_is_closed(tab)
  tab.type("Walk round", "5")
  expect not thread_is_closed(tab)
  trace_storey(tab, 1)
  expect thread_is_closed(tab)
}

test "the ring is at the false joint, where the traced route starts" {
  tab = open_tab("/?height=1")
  trace_storey(tab, 1)
  start = thread(tab)[0]
  expect number_of(tab, ".ring", "cx").is_near(start.x, 0.06)
  expect number_of(tab, ".ring", "cy").is_near(start.y, 0.06)
}

test "a tracing outlasts new ornaments, but not a second click or new walls" {
  tab = open_tab("/")
  trace_storey(tab, 3)
  tab.click("Domes")
  expect tab.count(css(".tracing")) == 1
  trace_storey(tab, 3)
  expect tab.count(css(".tracing")) == 0
  trace_storey(tab, 3)
  tab.type("Height", "2")
  tab.type("Height", "3")
  expect tab.count(css(".tracing")) == 0
}

test "a tracing doesn't outlast a change of waterfalls" {
  tab = open_tab("/?height=1")
  trace_storey(tab, 1)
  tab.type("Waterfalls", "1")
  expect tab.count(css(".tracing")) == 0 and tab.address() == "/?height=1&paradoxes=1&waterfalls=1"
}

test "a tracing outlasts a space that leaves the tower as it was" {
  tab = open_tab("/?seed=ada&height=1")
  trace_storey(tab, 1)
  tab.focus("Seed")
  tab.press("end")
  tab.press("space")
  expect tab.value("Seed") == "ada " and tab.count(css(".tracing")) == 1
  tab.press("b")
  expect tab.count(css(".tracing")) == 0
}

test "the ornaments that were left out are counted, and can be outlined" {
  count = Tower.grow(Design { seed: "heron", height: 3, paradoxes: 3, ornament: 10 }).left_out.size
  tab = open_tab("/?seed=heron&ornament=10")
  expect count > 1 and tab.count(css(".phantom")) == 0
  tab.click("Outline the {count} ornaments left out to keep the false joints in view")
  expect tab.count(css(".phantom")) == count
  tab.type("Paradoxes", "0")
  expect tab.count(css(".left-out, .phantom")) == 0
}

test "a new seed ends a tracing, but keeps the outlines, which are then its own" {
  tab = open_tab("/")
  tab.click(css(".left-out input"))
  trace_storey(tab, 1)
  expect tab.count(css(".tracing")) == 1 and tab.count(css(".route[aria-pressed='true']")) == 1
  tab.type("Seed", "heron")
  expect tab.count(css(".tracing, .route[aria-pressed='true']")) == 0
  expect tab.is_checked("Outline the 4 ornaments left out to keep the false joints in view")
  expect tab.count(css(".phantom")) == 4
}

test "a drape that was left out from behind its landing is outlined too" {
  tab = open_tab("/?seed=p112&height=1")
  tab.click("Outline the 1 ornament left out to keep the false joints in view")
  expect not outlines(tab.attribute(css(".phantom"), "d") else panic("no outline")).is_empty()
}

test "every ornament that's counted as left out has an outline in its own place, from any side" {
  seed = each("heron", "ada", "bo")
  tab = open_tab("/?seed={seed}&height=2&ornament=10")
  tab.click(css(".left-out input"))
  tower = Tower.grow(Design { seed, height: 2, paradoxes: 2, ornament: 10 })
  scene = Scene.of(tower)
  for turn in [0, 45, 120, 180, -90] {
    tab.type("Walk round", "{turn}")
    camera = Camera(F64(turn)).fitted(scene.extent, tower_frame)
    for i, ornament in tower.left_out {
      block = ornament.block()
      area = camera.column_bounds(Vec.of(ornament.at), F64(block.bottom), F64(block.top))
      path = tab.attribute(css(".phantom:nth-of-type({i + 1})"), "d") else panic("no outline")
      spots = outlines(path).flat_map(outline => outline)
      expect spots.size >= 3
      expect spots.all(spot => area.left < spot.x < area.right and area.top < spot.y < area.bottom)
    }
  }
}

test "the red lines and outlines fall on the joints and the ornaments that they point out" {
  tab = open_tab("/?seed=heron&ornament=10")
  tab.click(css(".left-out input"))
  tab.type("Walk round", "35")
  tower = Tower.grow(Design { seed: "heron", height: 3, paradoxes: 3, ornament: 10 })
  camera = Scene.of(tower).picture(Camera(35.0), tower_frame).camera
  for i, circuit in tower.endless_staircases() {
    line = "#overlay > :nth-last-child({3 - i}).gap > .dotted"
    (last, first) = (circuit.tiles[circuit.tiles.size - 1], circuit.tiles[0])
    expect spot_of(tab, line, "x1", "y1") == camera.project(Vec.of(last.exit().at))
    expect spot_of(tab, line, "x2", "y2") == camera.project(Vec.of(first.entry().at))
  }

  expect_paths(
    tab,
    "#overlay",
    tower.left_out.map(ornament => ".phantom[d='{phantom(ornament, camera)}']"),
  )

  // An outline has the strokes that its ornament would have had, if that has any from here.
  for ornament in tower.left_out {
    shapes = carvings.model(ornament).flat_map(solid => solid.shapes)
    strokes = engrave(shapes, camera, finish: :sketch).map(mark => mark.path).join("")
    if not strokes.is_empty() { expect phantom(ornament, camera) == strokes }
  }
}
