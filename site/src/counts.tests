// Every count on a traced storey can be read, and they add up to what the list says. The tests of
// the layout come first, and then those of what's printed.
import test_tabs { BrowserTab, css, open_tab, wait }
import ./browsing { save, trace_storey, traced_steps }
import ./circuit { Tile }
import ./design { Design }
import ./helpers { outlines }
import ./paper { border, tower_frame }
import ./scene { Scene }
import ./tower { Tower }

fn length(from: Spot, to: Spot) -> F64 {
  ((to.x - from.x) * (to.x - from.x) + (to.y - from.y) * (to.y - from.y)).sqrt()
}

// A disc is printed with a rim, which reaches 0.6 farther than its radius.
fn size(disc: Disc) -> F64 {
  if disc.steps.abs() < 10 { 11.6 } else { 14.6 }
}

fn expect_readable(circuit: Circuit, camera: Camera) {
  discs = lay_out(circuit, camera, border)
  expect discs.sum(disc => max(disc.steps, 0)) == circuit.steps_up()
  expect discs.sum(disc => max(-disc.steps, 0)) == circuit.steps_down()
  for i, disc in discs {
    (at, room) = (disc.middle, size(disc))
    expect (disc.radius() + 0.6).is_near(room, 0.001)
    expect 24.0 + room < at.x < 696.0 - room and 24.0 + room < at.y < 900.0 - room
    for other in discs[..i] { expect length(at, other.middle) > room + size(other) }
    if circuit.false_joint() is some(joint) {
      expect length(at, camera.project(Vec.of(joint.entry.at))) > room
    }
  }
}

fn distance_to_line(spot: Spot, from: Spot, to: Spot) -> F64 {
  (right, down) = (to.x - from.x, to.y - from.y)
  along = ((spot.x - from.x) * right + (spot.y - from.y) * down) / (right * right + down * down)
  part = along.clamp(0.0, 1.0)
  length(spot, Spot { x: from.x + part * right, y: from.y + part * down })
}

// The two ends of each flight in a bay, or of its fall.
fn slopes_of(bay: [Tile]) -> List<(Vec, Vec)> {
  bay
      .filter(tile => tile.slope != :level)
      .map(tile => (Vec.of(tile.entry().at), Vec.of(tile.exit().at)))
    + bay
      .filter(tile => tile.fall > 0)
      .map(tile => (mills.on_fall(tile, F64(tile.fall)), mills.on_fall(tile, 0.0)))
}

// Each disc is on a short stem, which ends on what it counts, and which no other disc covers.
fn expect_pinned(circuit: Circuit, camera: Camera) {
  discs = lay_out(circuit, camera, border)
  bays = circuit.tiles.chunks(3).filter(bay => not slopes_of(bay).is_empty())
  expect discs.size == bays.size
  for i, disc in discs {
    expect disc.steps == 3 * (bays[i][2].exit().at.z - bays[i][0].entry().at.z)
    expect slopes_of(bays[i]).any(
      ((from, to)) => distance_to_line(disc.tip, camera.project(from), camera.project(to)) < 0.01
    )
    expect size(disc) + 4.0 < length(disc.tip, disc.middle) < 41.0
    for j, other in discs {
      expect i == j or distance_to_line(other.middle, disc.tip, disc.middle) > size(other)
    }
  }
}

// Routes line up with themselves from the front and along the grid, and a drag can end anywhere.
test "every count of every storey can be read and points at its own steps, from any side" (
  design: Design,
  hundredths: u16,
) {
  tower = Tower.grow(design)
  scene = Scene.of(tower)
  for turn in 0..360 by 45 {
    for degrees in [F64(turn), F64(turn) + F64(hundredths) / 100.0] {
      camera = Camera(degrees).fitted(scene.extent, tower_frame)
      for storey in tower.storeys {
        expect_readable(storey.circuit, camera)
        expect_pinned(storey.circuit, camera)
      }
    }
  }
}

test "on paper that's too small for their usual places, the discs move onto it" {
  tower = Tower.grow(Design { seed: "s0", height: 1, paradoxes: 1 })
  camera = Camera(0.0).fitted(Scene.of(tower).extent, tower_frame)
  discs = lay_out(tower.storeys[0].circuit, camera, Rect {
    left: 300.0,
    top: 400.0,
    right: 420.0,
    bottom: 520.0,
  })

  expect discs.sum(disc => disc.steps) == 18
  expect discs.all(disc => 311.0 < disc.middle.x < 409.0 and 411.0 < disc.middle.y < 509.0)
}

test "each count is printed where it was laid out, at its full size, over its stem" with test_tabs {
  set_time_limit(2m)
  (floor, turn) = each((3, 0), (3, 135), (5, 0))
  tab = open_tab("/?seed=s0&height=6&paradoxes=6&waterfalls=1&ornament=0")
  tab.click("Rest the climbers")
  tab.click(css(".ledger li:nth-last-child({floor + 1}) button"))
  tab.type("Walk round", "{turn}")
  tower = Tower.grow(Design { seed: "s0", height: 6, paradoxes: 6, waterfalls: 1, ornament: 0 })
  camera = Camera(F64(turn)).fitted(Scene.of(tower).extent, tower_frame)
  discs = lay_out(tower.storeys[floor].circuit, camera, border)
  stems = outlines(tab.attribute(css(".counts > .stems:first-child"), "d") else panic("no stems"))
  expect tab.count(css(".count")) == discs.size and stems.size == discs.size
  for i, disc in discs {
    count = "#overlay > .counts:last-child > .count[transform='translate({disc.middle.text()})']"
    expect tab.texts(css(count)) == ["{if disc.steps > 0 { "+" } else { "−" }}{disc.steps.abs()}"]
    expect tab.attribute(css("{count} > circle"), "r") == if floor == 5 { "14" } else { "11" }
    expect stems[i].map(spot => spot.text()) == [disc.tip.text(), disc.middle.text()]
    expect tab.count(css(".stems + .tips[d*='M{disc.tip.text()}h0']")) == 1
  }
}

test "each line of the ledger agrees with the route that it traces" with test_tabs {
  tab = open_tab("/?seed=ada&height=4&paradoxes=2")
  lines = tab.texts(css(".route")).reversed()
  expect lines.size == 4 and lines.count(line => line.ends_with("endless")) == 2
  for floor, line in lines {
    trace_storey(tab, floor + 1)
    (up, down) = traced_steps(tab)
    expect up == down or up == down + 18
    verdict = if up > down { "endless" } else { "honest" }
    expect line == "Storey {floor + 1} {up} up, {down} down {verdict}"
    expect tab.count(css(".ring")) == (if up > down { 1 } else { 0 })
  }
}

// How many pairs of the counts' discs overlap on the screen.
fn overlaps(tab: BrowserTab) -> Int {
  discs = tab.bounding_boxes(css(".count circle"))
  var pairs = 0
  for i, a in discs {
    for b in discs[..i] {
      (right, down) =
        (a.x - b.x + (a.width - b.width) / 2.0, a.y - b.y + (a.height - b.height) / 2.0)
      if right.hypot(down) < (a.width + b.width) / 2.0 { pairs += 1 }
    }
  }

  pairs
}

test "no count overlaps another where a route passes over itself, on the page or in a file"
    with test_tabs {
  set_time_limit(2m)
  (address, storey, degrees, counts) = each(
    ("/?seed=s3&height=6&paradoxes=6", 4, "0", "+3 +3 +3 +3 +3 +3"),
    ("/?seed=s0&height=6&paradoxes=6", 4, "0", "+3 +3 +3 +3 +3 +6 −3"),
    ("/", 3, "135", "+3 +3 +3 +3 +6"),
  )
  tab = open_tab(address)
  tab.click("Rest the climbers")
  trace_storey(tab, storey)
  tab.type("Walk round", degrees)
  wait(1s)
  expect tab.texts(css(".count text")).sorted().join(" ") == counts
  expect overlaps(tab) == 0

  file = save(tab)
  places =
    file.text().split_text(`class="count" transform="`).list()[1..].map(rest => rest.cut('"').0)
  expect Set.of(places).size == tab.count(css(".count"))
  expect places.all(place => tab.count(css(".count[transform='{place}']")) == 1)
}

test "the red lines across the gaps are printed under the counts" with test_tabs {
  tab = open_tab("/")
  trace_storey(tab, 3)
  tab.type("Walk round", "135")
  expect tab.count(css(".print .gap")) == 3 and tab.count(css(".count")) == 5
  expect tab.count(css("#overlay > :has(.count) ~ .gap")) == 0
}
