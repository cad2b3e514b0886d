import test_tabs { BrowserTab, css, open_tab, wait }
import ./browsing {
  caption, number_of, open_with_less_motion, rows, sample, time_to_walk, trace_storey, traced_steps,
}
import ./camera { Spot }
import ./helpers { outlines }

with test_tabs

test "the page opens on a finished engraving" {
  tab = open_tab("/")
  expect caption(tab) == ["The Tower of Restless Pilgrims", "3 storeys, with 3 endless staircases"]
  expect tab.count(css(".print .tower > path")) > 500
}

fn first_climber(tab: BrowserTab) -> Text? {
  tab.attribute(css(".overlay > g[mask='url(#cover-0)'] > .climber"), "transform")
}

test "the climbers walk, unless the device asks for less motion" {
  for is_reduced in [false, true] {
    tab = if is_reduced { open_with_less_motion("/?height=1") } else { open_tab("/?height=1") }
    start = first_climber(tab)
    wait(500ms)
    expect (first_climber(tab) == start) == is_reduced
    tab.close()
  }
}

// How far the line across a false joint runs to the right, and down.
fn gap(tab: BrowserTab, figure: Str) -> (F64, F64) {
  line = "{figure} .gap .dotted"
  (
    number_of(tab, line, "x2") - number_of(tab, line, "x1"),
    number_of(tab, line, "y2") - number_of(tab, line, "y1"),
  )
}

test "the side view shows one gap for each paradox, along the engraving's line of sight" {
  tab = open_tab("/?height=4&paradoxes=3")
  expect tab.count(css(".side-view .gap")) == 3
  tab.type("Paradoxes", "1")

  // The gap is 6 high and 6√2 long, and the view is tilted by 12°.
  (right, down) = gap(tab, ".side-view")
  expect right < 0.0 and (down / -right).is_near(0.9781 / 1.4142, 0.001)

  expect not tab.has_text(css("figcaption"), "could really be built")
  tab.type("Paradoxes", "0")
  expect tab.count(css(".side-view .gap")) == 0
  expect tab.has_text(css("figcaption"), "could really be built")
}

test "giving away the trick opens the joints, and restoring it brings back the same drawing" {
  tab = open_tab("/")
  tab.set_frame_rate(5)
  front = sample(tab)
  expect tab.count(css(".print .gap")) == 0
  tab.click("Give away the trick")
  wait(3s)
  expect tab.value("Walk round") == "-60" and sample(tab) != front
  expect tab.count(css(".print .gap")) == 3
  tab.click("Restore the illusion")
  wait(3s)
  expect sample(tab) == front and tab.count(css(".print .gap")) == 0
}

test "with less motion, the trick is given away at once" {
  tab = open_with_less_motion("/?height=1")
  tab.click("Give away the trick")
  expect tab.value("Walk round") == "60" and tab.count(css(".print .gap")) == 1
  tab.click("Restore the illusion")
  expect tab.value("Walk round") == "0" and tab.count(css(".print .gap")) == 0
}

test "changing one's mind halfway through the turn ends up at the front" {
  tab = open_tab("/?height=1")
  tab.set_frame_rate(10)
  front = sample(tab)
  tab.click("Give away the trick")
  wait(800ms)
  expect not ["0", "60", "-60"].any(degrees => tab.value("Walk round") == degrees)
  tab.click("Restore the illusion")
  wait(3s)
  expect sample(tab) == front and tab.is_visible("Give away the trick")
}

test "the slider takes over from a turn that's under way" {
  tab = open_tab("/?height=1")
  tab.set_frame_rate(10)
  tab.click("Give away the trick")
  wait(500ms)
  tab.type("Walk round", "-90")
  wait(3s)
  expect tab.value("Walk round") == "-90" and tab.count(css(".print .sketch")) == 0

  // From this side, the far end is 6√2 to the right of the near one, and 6 × √(2/3) lower.
  (right, down) = gap(tab, ".print")
  expect right > 0.0 and (down / right).is_near(0.57735, 0.001)
}

test "dragging turns the tower, and a drag that ends near the front snaps to it" {
  tab = open_tab("/?height=1")
  tab.point_at(css(".print"), 300.0, 200.0)
  tab.pointer_down()
  tab.point_at(css(".print"), 200.0, 200.0)
  tab.pointer_up()
  tab.point_at(css(".print"), 100.0, 200.0)
  expect tab.value("Walk round") == "40"
  tab.pointer_down()
  tab.point_at(css(".print"), 195.0, 200.0)
  expect tab.value("Walk round") == "2"
  tab.pointer_up()
  expect tab.value("Walk round") == "0"
}

test "selecting the seed with the mouse doesn't turn the tower, even if it runs onto the print" {
  tab = open_tab("/?height=1")
  tab.point_at("Seed", 10.0, 10.0)
  tab.pointer_down()
  tab.point_at(css(".print"), 20.0, 200.0)
  tab.point_at(css(".print"), 120.0, 200.0)
  tab.pointer_up()
  expect tab.value("Walk round") == "0"
}

test "a drag turns the tower just when it began on the paper, whatever came before it" {
  start = each(".sheets", "h1", ".seed", ".side-view", ".tally p", "[aria-label='Zoom in']")
  tab = open_tab("/?height=1&ornament=0")

  // This turns it by 20°, and lets go outside the print.
  tab.point_at(css(".print"), 30.0, 200.0)
  tab.pointer_down()
  tab.point_at(css(".print"), -20.0, 200.0)
  tab.pointer_up()
  expect tab.value("Walk round") == "20"

  tab.point_at(css(start), 10.0, 10.0)
  tab.pointer_down()
  tab.point_at(css(".print"), 60.0, 200.0)
  tab.point_at(css(".print"), 110.0, 200.0)
  tab.pointer_up()
  expect tab.value("Walk round") == (if start == ".sheets" { "-20" } else { "20" })
}

test "a finger on the print doesn't turn the tower, since it may be scrolling or pinching" {
  tab = open_tab("/?height=1")
  tab.finger_down(css(".print"), 300.0, 200.0)
  tab.finger_move(css(".print"), 100.0, 200.0)
  tab.finger_up()
  expect tab.value("Walk round") == "0"
}

test "zooming in on a joint that's just ajar doesn't shut it" {
  tab = open_tab("/?height=1")
  tab.type("Walk round", "2")
  tab.click("Zoom in")
  expect tab.value("Walk round") == "2"
}

test "while zoomed in, dragging doesn't turn the tower" {
  tab = open_tab("/?height=1")
  tab.click("Zoom in")
  tab.point_at(css(".print"), 300.0, 200.0)
  tab.pointer_down()
  tab.point_at(css(".print"), 200.0, 200.0)
  tab.pointer_up()
  expect tab.value("Walk round") == "0"
}

// The traced route's start, and then the middle and the end of each of its tiles.
fn thread(tab: BrowserTab) -> List<Spot> {
  outlines(tab.attribute(css(".thread"), "d") else panic("nothing is traced"))[0]
}

fn thread_is_closed(tab: BrowserTab) -> Bool {
  spots = thread(tab)
  (start, end) = (spots[0], spots[spots.size - 1])

  // The path's numbers are rounded to a tenth.
  (start.x - end.x).hypot(start.y - end.y) < 0.15
}

test "an endless route is drawn closed from the front, and from nowhere else" {
  tab = open_tab("/?height=2&paradoxes=1")
  trace_storey(tab, 2)
  expect thread_is_closed(tab)
  tab.type("Walk round", "5")
  expect not thread_is_closed(tab)
  trace_storey(tab, 1)
  expect thread_is_closed(tab)
}

test "the ring is at the false joint, where the traced route starts" {
  tab = open_tab("/?height=1")
  trace_storey(tab, 1)
  start = thread(tab)[0]
  expect number_of(tab, ".ring", "cx").is_near(start.x, 0.06)
  expect number_of(tab, ".ring", "cy").is_near(start.y, 0.06)
}

test "a climber goes forward along the route, under a mask of what's in front" {
  tab = open_tab("/?height=1")
  tab.set_frame_rate(20)
  trace_storey(tab, 1)
  wait(50ms + time_to_walk(3.0))

  // From the middle of the second tile, three tiles on is the middle of the fifth.
  (position, _) = (first_climber(tab) else panic("no climber")).cut(')')
  feet = outlines(position.replace("translate(", ""))[0][0]
  goal = thread(tab)[9]
  expect (feet.x - goal.x).hypot(feet.y - goal.y) < 2.0
  expect tab.attribute(css("#cover-0 + g"), "mask") == "url(#cover-0)"
}

test "a tracing outlasts new ornaments, but not a second click or new walls" {
  tab = open_tab("/")
  trace_storey(tab, 3)
  tab.click("Domes")
  expect tab.count(css(".tracing")) == 1
  trace_storey(tab, 3)
  expect tab.count(css(".tracing")) == 0
  trace_storey(tab, 3)
  tab.type("Height", "2")
  tab.type("Height", "3")
  expect tab.count(css(".tracing")) == 0
}

test "the ornaments that were left out are counted, and can be outlined" {
  count = Tower.grow(Design { seed: "heron", height: 3, paradoxes: 3, abundance: 10 }).left_out.size
  tab = open_tab("/?seed=heron&ornament=10")
  expect count > 1 and tab.count(css(".phantom")) == 0
  tab.click("Outline the {count} ornaments left out to keep the false joints in view")
  expect tab.count(css(".phantom")) == count
  tab.type("Paradoxes", "0")
  expect tab.count(css(".left-out, .phantom")) == 0
}

test "a drape that was left out from behind its landing is outlined too" {
  tab = open_tab("/?seed=p112&height=1")
  tab.click("Outline the 1 ornament left out to keep the false joints in view")
  expect not outlines(tab.attribute(css(".phantom"), "d") else panic("no outline")).is_empty()
}

test "the tally counts every climber's steps, holds while they rest, and starts over for a new tower" {
  tab = open_tab("/?height=1")
  tab.set_frame_rate(5)
  tower = Tower.grow(Design { seed: "restless pilgrims", height: 1, paradoxes: 1 })
  circuit = tower.storeys[0].circuit
  wait(time_to_walk(F64(circuit.tiles.size)))
  tab.click("Rest the climbers")
  tally = tab.texts(css(".tally b"))

  // That was one lap, less the frame that starts the clock, in which each might take a step.
  climbers = tab.count(css(".climber"))
  steps = tally[0].to_int() else panic("not a count")
  expect 0 <= climbers * circuit.steps_up() - steps <= climbers

  resting = first_climber(tab)
  wait(5s)
  expect tab.texts(css(".tally b")) == tally and first_climber(tab) == resting
  tab.click("Grow another")
  expect tab.texts(css(".tally b")) == ["0"]
  tab.click("Send the climbers on")
  wait(10s)
  expect tab.texts(css(".tally b")) != ["0"]
}

test "the page fits a phone, a tablet and a laptop, with the whole print in view" {
  tab = open_tab("/?height=2")
  for (width, height) in [
    (340, 640), (390, 844), (844, 390), (820, 1180), (1152, 720), (1440, 900),
  ] {
    tab.resize(width, height)
    print = tab.bounding_box(css("#engraving"))
    expect not tab.overflows_horizontally(css("html"))
    expect print.width > 240.0 and print.y + print.height <= F64(height)
    expect not print.overlaps(tab.bounding_box(css(".dials")))
  }
}

test "no run of clicks and keys breaks the page" {
  set_time_limit(5m)
  open_tab("/?height=1").run_random_steps(40)
}

test "a lone waterfall is explained, has no climbers, and can be traced" {
  tab = open_tab("/?seed=ada&height=1&paradoxes=1&waterfalls=1")
  expect caption(tab)[1] == "1 storey, with 1 endless waterfall"
  expect rows(tab) == ["Storey 1 0 up, 18 down waterfall"]
  expect tab.count(css(".side-view .gap")) == 1 and tab.count(css(".climber")) == 0
  expect tab.count(css(".side-view .water")) > 0 and tab.count(css(".side-view .cascade")) > 0
  expect tab.texts(css(".tally p")) == ["The water falls forever, and is never any lower."]
  tab.click("Rest the water")
  expect tab.is_visible("Send the water on")

  trace_storey(tab, 1)
  expect thread_is_closed(tab) and traced_steps(tab) == (0, 18) and tab.count(css(".ring")) == 1
  spots = thread(tab)
  expect number_of(tab, ".ring", "cx").is_near(spots[0].x, 0.06)

  // Only the fall runs straight down the paper. The ring's radius is 1.3 units, and the fall's
  // six are foreshortened.
  drops = List
    .filled_by(spots.size - 1, i => (spots[i], spots[i + 1]))
    .filter(((from, to)) => from.x == to.x)
    .map(((from, to)) => (to.y - from.y) * 1.3 / number_of(tab, ".ring", "r"))
  expect drops.size == 1 and drops[0].is_near(6.0 * 0.8165, 0.01)

  tab.type("Walk round", "5")
  expect not thread_is_closed(tab) and tab.count(css(".print .gap")) == 1
}

test "giving away a waterfall's trick swings its gap clear of its channel, whichever way it runs" {
  (seed, degrees) = each(("a", "-60"), ("ada", "60"))
  tab = open_tab("/?seed={seed}&height=1&waterfalls=1&ornament=0")
  tab.set_frame_rate(2)
  tab.click("Give away the trick")
  wait(3s)
  expect tab.value("Walk round") == degrees and tab.count(css(".print .gap")) == 1
}

test "a tracing doesn't outlast a change of waterfalls" {
  tab = open_tab("/?height=1")
  trace_storey(tab, 1)
  tab.type("Waterfalls", "1")
  expect tab.count(css(".tracing")) == 0 and tab.address() == "/?height=1&paradoxes=1&waterfalls=1"
}

// What's drawn in the two reaches, the fall and the wheel of the lowest waterfall.
fn currents(tab: BrowserTab) -> List<Text> {
  [0, 1, 2, 3].map(
    i => tab.attribute(css("#current-{i} + g > path:first-child"), "d") else panic("no current")
  )
}

fn count_moving(tab: BrowserTab) -> Int {
  before = currents(tab)
  wait(1s)
  after = currents(tab)
  [0, 1, 2, 3].count(i => before[i] != after[i])
}

test "the water and the wheel move until they're rested, with the climbers if there are any" {
  (height, movers) = each((1, "the water"), (2, "the climbers"))
  tab = open_tab("/?height={height}&waterfalls=1&ornament=0")
  tab.set_frame_rate(5)
  expect count_moving(tab) == 4
  tab.click("Rest {movers}")
  expect count_moving(tab) == 0
  tab.click("Send {movers} on")
  expect count_moving(tab) == 4
}

test "the water is still on a device that asks for less motion" {
  tab = open_with_less_motion("/?height=1&waterfalls=1")
  expect count_moving(tab) == 0 and tab.is_visible("Send the water on")
}

test "the tally counts the climbers' steps, and not the water's" {
  tab = open_tab("/?height=2&waterfalls=1&ornament=0")
  design = Design { seed: "restless pilgrims", height: 2, paradoxes: 2, waterfalls: 1 }
  circuit = Tower.grow(design).storeys[0].circuit
  tab.set_frame_rate(5)
  wait(time_to_walk(F64(circuit.tiles.size)))
  climbers = tab.count(css(".climber"))
  steps = tab.texts(css(".tally b"))[0].to_int() else panic("not a count")
  expect 0 <= climbers * circuit.steps_up() - steps <= climbers
}

test "a tracing outlasts a space that leaves the tower as it was" {
  tab = open_tab("/?seed=ada&height=1")
  trace_storey(tab, 1)
  tab.focus("Seed")
  tab.press("end")
  tab.press("space")
  expect tab.value("Seed") == "ada " and tab.count(css(".tracing")) == 1
  tab.press("b")
  expect tab.count(css(".tracing")) == 0
}
