// Turning the tower, by the button, the slider or a drag.
import test_tabs { css, open_tab, wait }
import ./browsing { engraving_of, gap, open_with_less_motion, reading, sample }
import ./design { Design }
import ./helpers { expect_paths }

with test_tabs

test "giving away the trick opens the joints, and restoring it brings back the same drawing" {
  tab = open_tab("/")
  tab.set_frame_rate(5)
  front = sample(tab)
  expect tab.count(css(".print .gap")) == 0
  tab.click("Give away the trick")
  wait(3s)
  expect tab.value("Walk round") == "-60" and sample(tab) != front
  expect tab.count(css(".print .gap")) == 3
  tab.click("Restore the illusion")
  wait(3s)
  expect sample(tab) == front and tab.count(css(".print .gap")) == 0
}

test "giving away a waterfall's trick swings its gap clear of its channel, whichever way it runs" {
  (seed, degrees) = each(("a", "-60"), ("ada", "60"))
  tab = open_tab("/?seed={seed}&height=1&waterfalls=1&ornament=0")
  tab.set_frame_rate(2)
  tab.click("Give away the trick")
  wait(3s)
  expect tab.value("Walk round") == degrees and tab.count(css(".print .gap")) == 1
}

test "an honest tower has no trick to give away, and is only seen from another side" {
  tab = open_tab("/?height=2&paradoxes=0")
  tab.set_frame_rate(2)
  expect reading(tab, "Walk round") == "from the front"
  tab.click("Look from another side")
  wait(3s)
  expect reading(tab, "Walk round") == "60°" and tab.count(css(".print .gap")) == 0
  tab.click("Look from the front")
  wait(3s)
  expect reading(tab, "Walk round") == "from the front" and tab.is_visible("Look from another side")
}

test "with less motion, the trick is given away at once" {
  tab = open_with_less_motion("/?height=1")
  tab.click("Give away the trick")
  expect tab.value("Walk round") == "60" and tab.count(css(".print .gap")) == 1
  tab.click("Restore the illusion")
  expect tab.value("Walk round") == "0" and tab.count(css(".print .gap")) == 0
}

test "changing one's mind halfway through the turn ends up at the front" {
  tab = open_tab("/?height=1")
  tab.set_frame_rate(10)
  front = sample(tab)
  tab.click("Give away the trick")
  wait(800ms)
  expect not ["0", "60", "-60"].any(degrees => tab.value("Walk round") == degrees)
  tab.click("Restore the illusion")
  wait(3s)
  expect sample(tab) == front and tab.is_visible("Give away the trick")
}

test "the slider takes over from a turn that's under way" {
  tab = open_tab("/?height=1")
  tab.set_frame_rate(10)
  tab.click("Give away the trick")
  wait(500ms)
  tab.type("Walk round", "-90")
  wait(3s)
  expect tab.value("Walk round") == "-90" and tab.count(css(".print .sketch")) == 0

  // From this side, the far end is 6√2 to the right of the near one, and 6 × √(2/3) lower.
  (right, down) = gap(tab, ".print")
  expect right > 0.0 and (down / right).is_near(0.57735, 0.001)
}

test "a turned tower is engraved in full, once it has come to rest" {
  tab = open_tab("/?seed=ada&height=1&ornament=6")
  tab.set_frame_rate(5)
  tab.type("Walk round", "-110")
  wait(1s)
  expect_paths(
    tab,
    ".tower",
    engraving_of(Design { seed: "ada", height: 1, paradoxes: 1, ornament: 6 }, turn: -110.0),
  )
}

test "dragging turns the tower, and a drag that ends near the front snaps to it" {
  tab = open_tab("/?height=1")
  tab.point_at(css(".print"), 300.0, 200.0)
  tab.pointer_down()
  tab.point_at(css(".print"), 200.0, 200.0)
  tab.pointer_up()
  tab.point_at(css(".print"), 100.0, 200.0)
  expect tab.value("Walk round") == "40"
  tab.pointer_down()
  tab.point_at(css(".print"), 195.0, 200.0)
  expect tab.value("Walk round") == "2"
  tab.pointer_up()
  expect tab.value("Walk round") == "0"
}

test "selecting the seed with the mouse doesn't turn the tower, even if it runs onto the print" {
  tab = open_tab("/?height=1")
  tab.point_at("Seed", 10.0, 10.0)
  tab.pointer_down()
  tab.point_at(css(".print"), 20.0, 200.0)
  tab.point_at(css(".print"), 120.0, 200.0)
  tab.pointer_up()
  expect tab.value("Walk round") == "0"
}

test "a drag turns the tower just when it began on the paper, whatever came before it" {
  start = each(".sheets", "h1", ".seed", ".side-view", ".tally p", "[aria-label='Zoom in']")
  tab = open_tab("/?height=1&ornament=0")

  // This turns it by 20°, and lets go outside the print.
  tab.point_at(css(".print"), 30.0, 200.0)
  tab.pointer_down()
  tab.point_at(css(".print"), -20.0, 200.0)
  tab.pointer_up()
  expect tab.value("Walk round") == "20"

  tab.point_at(css(start), 10.0, 10.0)
  tab.pointer_down()
  tab.point_at(css(".print"), 60.0, 200.0)
  tab.point_at(css(".print"), 110.0, 200.0)
  tab.pointer_up()
  expect tab.value("Walk round") == (if start == ".sheets" { "-20" } else { "20" })
}

test "a finger on the print doesn't turn the tower, since it may be scrolling or pinching" {
  tab = open_tab("/?height=1")
  tab.finger_down(css(".print"), 300.0, 200.0)
  tab.finger_move(css(".print"), 100.0, 200.0)
  tab.finger_up()
  expect tab.value("Walk round") == "0"
}

test "zooming in on a joint that's just ajar doesn't shut it" {
  tab = open_tab("/?height=1")
  tab.type("Walk round", "2")
  tab.click("Zoom in")
  expect tab.value("Walk round") == "2"
}

test "while zoomed in, dragging doesn't turn the tower" {
  tab = open_tab("/?height=1")
  tab.click("Zoom in")
  tab.point_at(css(".print"), 300.0, 200.0)
  tab.pointer_down()
  tab.point_at(css(".print"), 200.0, 200.0)
  tab.pointer_up()
  expect tab.value("Walk round") == "0"
}
