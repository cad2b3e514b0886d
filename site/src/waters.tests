// Waterfalls, as they're printed. currents.tests compares their masks with rays, and
// test/water.mjs checks the pixels of the built page.
import test_tabs { BrowserTab, css, open_tab, wait }
import ./browsing {
  caption, number_of, open_with_less_motion, rows, thread, thread_is_closed, trace_storey,
  traced_steps,
}
import ./design { Design }
import ./helpers { expect_paths, printed }
import ./paper { tower_frame }
import ./scene { Scene }

with test_tabs

test "a lone waterfall is explained, has no climbers, and can be traced" {
  tab = open_tab("/?seed=ada&height=1&paradoxes=1&waterfalls=1")
  expect caption(tab)[1] == "1 storey, with 1 endless waterfall"
  expect rows(tab) == ["Storey 1 0 up, 18 down waterfall"]
  expect tab.count(css(".side-view .gap")) == 1 and tab.count(css(".climber")) == 0
  expect tab.count(css(".side-view .water")) > 0 and tab.count(css(".side-view .cascade")) > 0
  expect tab.texts(css(".tally p")) == ["The water falls forever, and is never any lower."]
  tab.click("Rest the water")
  expect tab.is_visible("Send the water on")

  trace_storey(tab, 1)
  expect thread_is_closed(tab) and traced_steps(tab) == (0, 18) and tab.count(css(".ring")) == 1
  spots = thread(tab)
  expect number_of(tab, ".ring", "cx").is_near(spots[0].x, 0.06)

  // Only the fall runs straight down the paper. The ring's radius is 1.3 units, and the fall's
  // six are foreshortened.
  drops = List
    .filled_by(spots.size - 1, i => (spots[i], spots[i + 1]))
    .filter(((from, to)) => from.x == to.x)
    .map(((from, to)) => (to.y - from.y) * 1.3 / number_of(tab, ".ring", "r"))
  expect drops.size == 1 and drops[0].is_near(6.0 * 0.8165, 0.01)

  tab.type("Walk round", "5")
  expect not thread_is_closed(tab) and tab.count(css(".print .gap")) == 1
}

// What's drawn in the two reaches, the fall and the wheel of the lowest waterfall.
fn currents(tab: BrowserTab) -> List<Text> {
  [0, 1, 2, 3].map(
    i => tab.attribute(css("#current-{i} + g > path:first-child"), "d") else panic("no current")
  )
}

fn count_moving(tab: BrowserTab) -> Int {
  before = currents(tab)
  wait(1s)
  after = currents(tab)
  [0, 1, 2, 3].count(i => before[i] != after[i])
}

test "the water and the wheel move until they're rested, with the climbers if there are any" {
  (height, movers) = each((1, "the water"), (2, "the climbers"))
  tab = open_tab("/?height={height}&waterfalls=1&ornament=0")
  tab.set_frame_rate(5)
  expect count_moving(tab) == 4
  tab.click("Rest {movers}")
  expect count_moving(tab) == 0
  tab.click("Send {movers} on")
  expect count_moving(tab) == 4
}

test "the water is still on a device that asks for less motion" {
  tab = open_with_less_motion("/?height=1&waterfalls=1")
  expect count_moving(tab) == 0 and tab.is_visible("Send the water on")
}

test "each current is printed under the climbers, through its own mask, from any side" {
  turn = each(0, 130)
  tab = open_with_less_motion("/?seed=ada&paradoxes=2&waterfalls=2&ornament=10")
  tab.type("Walk round", "{turn}")
  wait(1s)
  tower = Tower.grow(Design { seed: "ada", height: 3, paradoxes: 2, waterfalls: 2, ornament: 10 })
  picture = Scene.of(tower).picture(Camera(F64(turn)), tower_frame)
  expect tab.count(css(".current")) == 8 and tab.count(css(".climber")) > 0
  expect tab.count(css("[id^='cover-'] ~ .current")) == 0
  for i, current in currents_of(tower.storeys) {
    marks = engrave(current.shapes(0.0), picture.camera)
    expect_paths(tab, "#overlay > g[mask='url(#current-{i})']", marks.map(printed))
    expect_paths(tab, "mask#current-{i}", current.patches(picture).map(patch => {
      cover = if patch.mark.pen.is_filled { "solid-cover" } else { "thin-cover" }
      "path[class='{if patch.is_surface { "uncovered" } else { cover }}'][d='{patch.mark.path}']"
    }))
  }
}
