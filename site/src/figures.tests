// The climbers, as they're printed. climbers.tests compares their masks with rays, and
// test/masks.mjs checks the pixels of the built page.
import test_tabs { BrowserTab, css, open_tab, wait }
import ./browsing {
  first_climber, open_with_less_motion, spot_of, thread, time_to_walk, trace_storey,
}
import ./design { Design }
import ./grid { Heading }
import ./helpers { expect_paths, outlines }
import ./paper { tower_frame, width }
import ./scene { Scene }

// Someone who faced the other way would seem to be going down the stairs backward.
test "a climber faces the way that they're going on the paper" {
  camera = Camera { ..Camera(0.0), scale: 10.0 }
  placements = [Heading.east, :north, :south, :west].map(
    heading => placement(Stance { tile: 0, feet: Vec(2.0, 0.0, 0.0), heading }, camera)
  )
  (right, left) = ("translate(14.1 8.2) scale(8.16 8.16)", "translate(14.1 8.2) scale(-8.16 8.16)")
  expect placements == [right, right, left, left]
}

test "the climbers walk, unless the device asks for less motion" with test_tabs {
  for is_reduced in [false, true] {
    tab = if is_reduced { open_with_less_motion("/?height=1") } else { open_tab("/?height=1") }
    start = first_climber(tab)
    wait(500ms)
    expect (first_climber(tab) == start) == is_reduced
    tab.close()
  }
}

test "a climber goes forward along the route, under a mask of what's in front" with test_tabs {
  tab = open_tab("/?height=1")
  tab.set_frame_rate(20)
  trace_storey(tab, 1)
  wait(50ms + time_to_walk(3.0))

  // From the middle of the second tile, three tiles on is the middle of the fifth.
  (position, _) = (first_climber(tab) else panic("no climber")).cut(')')
  feet = outlines(position.replace("translate(", ""))[0][0]
  goal = thread(tab)[9]
  expect (feet.x - goal.x).hypot(feet.y - goal.y) < 2.0
  expect tab.attribute(css("#cover-0 + g"), "mask") == "url(#cover-0)"
}

// The rules keep two units of headroom in view at a joint, and one unit to each side.
test "a climber stands on the route, and fits the space that's kept in view for one"
    with test_tabs {
  tab = open_with_less_motion("/?seed=ada&height=1&ornament=0")
  tower = Tower.grow(Design { seed: "ada", height: 1, paradoxes: 1, ornament: 0 })
  camera = Scene.of(tower).picture(Camera(0.0), tower_frame).camera
  circuit = tower.storeys[0].circuit
  sheet = tab.bounding_box(css("#engraving"))
  zoom = sheet.width / F64(width)
  (across, upright) = (zoom * camera.scale, zoom * camera.scale * camera.tilt_cosine)
  for i, start in climbers.starts(circuit) {
    feet = camera.project(climbers.stance(circuit, start).feet)
    (x, y) = (sheet.x + zoom * feet.x, sheet.y + zoom * feet.y)
    figure = tab.bounding_box(css("#cover-{i} + g > .climber"))
    expect (figure.y + figure.height).is_near(y, 0.2 * upright)
    expect 1.5 * upright < y - figure.y < 2.0 * upright
    expect x - across < figure.x < x < figure.x + figure.width < x + across
  }
}

test "the climbers' sheet lies exactly on the engraving, however it's zoomed" with test_tabs {
  tab = open_tab("/?height=1")
  expect tab.attribute(css("#overlay"), "viewBox") == tab.attribute(css("#engraving"), "viewBox")
  expect tab.bounding_box(css("#overlay")) == tab.bounding_box(css("#engraving"))
  tab.click("Zoom in")
  wait(1s)
  expect tab.bounding_box(css("#overlay")) == tab.bounding_box(css("#engraving"))
}

test "every storey has its climbers, each under its own mask of what's in front of it now"
    with test_tabs {
  tab = open_tab("/?seed=ada&height=3&paradoxes=2&ornament=10")
  tab.set_frame_rate(4)
  tower = Tower.grow(Design { seed: "ada", height: 3, paradoxes: 2, ornament: 10 })
  picture = Scene.of(tower).picture(Camera(0.0), tower_frame)

  // They all start in the middle of a tile, and this takes them to about the middle of another.
  tiles_on = each(0, 4)
  wait(time_to_walk(F64(tiles_on)))
  tab.click("Rest the climbers")
  var count = 0, stones = 0
  for floor, storey in tower.storeys {
    expect climbers.starts(storey.circuit).size >= 3
    for i, start in climbers.starts(storey.circuit) {
      count += 1
      id = "cover-{floor * 10 + i}"
      expect tab.count(css("mask#{id}")) == 1
      expect tab.count(css("#overlay > g[mask='url(#{id})'] > .climber")) == 1
      tile = climbers.stance(storey.circuit, start + F64(tiles_on)).tile
      marks = climbers.cover(picture, storey.circuit, tile)
      stones += marks.count(mark => mark.pen.is_filled)
      expect tab.attribute(css("#{id} > rect:first-child"), "fill") == "white"
      area = climbers.reach(storey.circuit.tiles[tile], picture.camera)
      for part in ["#{id}", "#{id} > rect"] {
        (corner, size) = (spot_of(tab, part, "x", "y"), spot_of(tab, part, "width", "height"))
        expect (corner.x, corner.y) == (area.left, area.top)
        expect (size.x, size.y) == (area.right - area.left, area.bottom - area.top)
      }

      expect_paths(tab, "#{id}", marks.map(mark => {
        class = if mark.pen.is_filled { "solid-cover" } else { "thin-cover" }
        "path[class='{class}'][d='{mark.path}']"
      }))
    }
  }

  expect tab.count(css(".climber")) == count and stones > 0
}

// Where the climbers' feet are once they've gone this far, from the first printed to the last.
fn feet_as_printed(tab: BrowserTab, tower: Tower, distance: F64) -> List<Vec> {
  List.filled_by(tab.count(css(".climber")), i => {
    mask = tab.attribute(css("#overlay > g:nth-of-type({i + 1})"), "mask") else panic("no mask")
    number = mask.strip_prefix("url(#cover-")?.strip_suffix(")")?.to_int() else panic("no number")
    circuit = tower.storeys[number / 10].circuit
    climbers.stance(circuit, climbers.starts(circuit)[number % 10] + distance).feet
  })
}

test "where two climbers overlap, the nearer one is on top" with test_tabs {
  tab = open_tab("/?seed=p18&ornament=0")
  tab.set_frame_rate(4)
  tab.type("Walk round", "-60")
  wait(time_to_walk(15.1))
  feet = feet_as_printed(tab, Tower.grow(Design { seed: "p18", height: 3, paradoxes: 3 }), 15.1)
  camera = Camera(-60.0)
  var overlaps = 0
  for i, over in feet {
    for under in feet[..i] {
      (a, b) = (camera.project(over), camera.project(under))
      if (a.x - b.x).abs() > 0.3 or (a.y - b.y).abs() > 0.8 { continue }
      overlaps += 1
      expect camera.nearness(over) > camera.nearness(under)
    }
  }

  expect overlaps > 0
}

test "as they walk, the climbers are printed from the farthest to the nearest, from any side"
    with test_tabs {
  turn = each(0, 60, -110, 180)
  tab = open_tab("/?seed=ada&height=2&paradoxes=1&ornament=0")
  tab.set_frame_rate(4)
  tab.type("Walk round", "{turn}")
  tower = Tower.grow(Design { seed: "ada", height: 2, paradoxes: 1 })
  for tiles_on in 0..12 by 3 {
    nearness =
      feet_as_printed(tab, tower, F64(tiles_on)).map(feet => Camera(F64(turn)).nearness(feet))

    // The page may be two frames behind, in which two climbers close on each other by 1.1 units.
    for i in 1..nearness.size { expect nearness[i] > nearness[i - 1] - 1.1 }
    wait(time_to_walk(3.0))
  }
}
