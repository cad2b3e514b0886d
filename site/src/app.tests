import test_tabs { BrowserTab, css, open_tab, wait }
import ./browsing {
  caption, number_of, open_with_less_motion, rows, thread, thread_is_closed, time_to_walk,
  trace_storey, traced_steps,
}
import ./helpers { outlines }

with test_tabs

test "the page opens on a finished engraving" {
  tab = open_tab("/")
  expect caption(tab) == ["The Tower of Restless Pilgrims", "3 storeys, with 3 endless staircases"]
  expect tab.count(css(".print .tower > path")) > 500
}

fn first_climber(tab: BrowserTab) -> Text? {
  tab.attribute(css(".overlay > g[mask='url(#cover-0)'] > .climber"), "transform")
}

test "the climbers walk, unless the device asks for less motion" {
  for is_reduced in [false, true] {
    tab = if is_reduced { open_with_less_motion("/?height=1") } else { open_tab("/?height=1") }
    start = first_climber(tab)
    wait(500ms)
    expect (first_climber(tab) == start) == is_reduced
    tab.close()
  }
}

test "a climber goes forward along the route, under a mask of what's in front" {
  tab = open_tab("/?height=1")
  tab.set_frame_rate(20)
  trace_storey(tab, 1)
  wait(50ms + time_to_walk(3.0))

  // From the middle of the second tile, three tiles on is the middle of the fifth.
  (position, _) = (first_climber(tab) else panic("no climber")).cut(')')
  feet = outlines(position.replace("translate(", ""))[0][0]
  goal = thread(tab)[9]
  expect (feet.x - goal.x).hypot(feet.y - goal.y) < 2.0
  expect tab.attribute(css("#cover-0 + g"), "mask") == "url(#cover-0)"
}

test "the tally counts every climber's steps, holds while they rest, and starts over for a new tower" {
  tab = open_tab("/?height=1")
  tab.set_frame_rate(5)
  tower = Tower.grow(Design { seed: "restless pilgrims", height: 1, paradoxes: 1 })
  circuit = tower.storeys[0].circuit
  wait(time_to_walk(F64(circuit.tiles.size)))
  tab.click("Rest the climbers")
  tally = tab.texts(css(".tally b"))

  // That was one lap, less the frame that starts the clock, in which each might take a step.
  climbers = tab.count(css(".climber"))
  steps = tally[0].to_int() else panic("not a count")
  expect 0 <= climbers * circuit.steps_up() - steps <= climbers

  resting = first_climber(tab)
  wait(5s)
  expect tab.texts(css(".tally b")) == tally and first_climber(tab) == resting
  tab.click("Grow another")
  expect tab.texts(css(".tally b")) == ["0"]
  tab.click("Send the climbers on")
  wait(10s)
  expect tab.texts(css(".tally b")) != ["0"]
}

test "the page fits a phone, a tablet and a laptop, with the whole print in view" {
  tab = open_tab("/?height=2")
  for (width, height) in [
    (340, 640), (390, 844), (844, 390), (820, 1180), (1152, 720), (1440, 900),
  ] {
    tab.resize(width, height)
    print = tab.bounding_box(css("#engraving"))
    expect not tab.overflows_horizontally(css("html"))
    expect print.width > 240.0 and print.y + print.height <= F64(height)
    expect not print.overlaps(tab.bounding_box(css(".dials")))
  }
}

test "no run of clicks and keys breaks the page" {
  set_time_limit(5m)
  open_tab("/?height=1").run_random_steps(40)
}

test "a lone waterfall is explained, has no climbers, and can be traced" {
  tab = open_tab("/?seed=ada&height=1&paradoxes=1&waterfalls=1")
  expect caption(tab)[1] == "1 storey, with 1 endless waterfall"
  expect rows(tab) == ["Storey 1 0 up, 18 down waterfall"]
  expect tab.count(css(".side-view .gap")) == 1 and tab.count(css(".climber")) == 0
  expect tab.count(css(".side-view .water")) > 0 and tab.count(css(".side-view .cascade")) > 0
  expect tab.texts(css(".tally p")) == ["The water falls forever, and is never any lower."]
  tab.click("Rest the water")
  expect tab.is_visible("Send the water on")

  trace_storey(tab, 1)
  expect thread_is_closed(tab) and traced_steps(tab) == (0, 18) and tab.count(css(".ring")) == 1
  spots = thread(tab)
  expect number_of(tab, ".ring", "cx").is_near(spots[0].x, 0.06)

  // Only the fall runs straight down the paper. The ring's radius is 1.3 units, and the fall's
  // six are foreshortened.
  drops = List
    .filled_by(spots.size - 1, i => (spots[i], spots[i + 1]))
    .filter(((from, to)) => from.x == to.x)
    .map(((from, to)) => (to.y - from.y) * 1.3 / number_of(tab, ".ring", "r"))
  expect drops.size == 1 and drops[0].is_near(6.0 * 0.8165, 0.01)

  tab.type("Walk round", "5")
  expect not thread_is_closed(tab) and tab.count(css(".print .gap")) == 1
}

// What's drawn in the two reaches, the fall and the wheel of the lowest waterfall.
fn currents(tab: BrowserTab) -> List<Text> {
  [0, 1, 2, 3].map(
    i => tab.attribute(css("#current-{i} + g > path:first-child"), "d") else panic("no current")
  )
}

fn count_moving(tab: BrowserTab) -> Int {
  before = currents(tab)
  wait(1s)
  after = currents(tab)
  [0, 1, 2, 3].count(i => before[i] != after[i])
}

test "the water and the wheel move until they're rested, with the climbers if there are any" {
  (height, movers) = each((1, "the water"), (2, "the climbers"))
  tab = open_tab("/?height={height}&waterfalls=1&ornament=0")
  tab.set_frame_rate(5)
  expect count_moving(tab) == 4
  tab.click("Rest {movers}")
  expect count_moving(tab) == 0
  tab.click("Send {movers} on")
  expect count_moving(tab) == 4
}

test "the water is still on a device that asks for less motion" {
  tab = open_with_less_motion("/?height=1&waterfalls=1")
  expect count_moving(tab) == 0 and tab.is_visible("Send the water on")
}

test "the tally counts the climbers' steps, and not the water's" {
  tab = open_tab("/?height=2&waterfalls=1&ornament=0")
  design = Design { seed: "restless pilgrims", height: 2, paradoxes: 2, waterfalls: 1 }
  circuit = Tower.grow(design).storeys[0].circuit
  tab.set_frame_rate(5)
  wait(time_to_walk(F64(circuit.tiles.size)))
  climbers = tab.count(css(".climber"))
  steps = tab.texts(css(".tally b"))[0].to_int() else panic("not a count")
  expect 0 <= climbers * circuit.steps_up() - steps <= climbers
}
