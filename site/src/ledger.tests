// The tally under the print. counts.tests and dials.tests read the list of storeys.
import test_tabs { css, open_tab, wait }
import ./browsing { first_climber, time_to_walk }
import ./design { Design }

with test_tabs

test "the tally counts every climber's steps, holds while they rest, and starts over for a new tower" {
  tab = open_tab("/?height=1")
  tab.set_frame_rate(5)
  tower = Tower.grow(Design { seed: "restless pilgrims", height: 1, paradoxes: 1 })
  circuit = tower.storeys[0].circuit
  wait(time_to_walk(F64(circuit.tiles.size)))
  tab.click("Rest the climbers")
  tally = tab.texts(css(".tally b"))

  // That was one lap, less the frame that starts the clock, in which each might take a step.
  climbers = tab.count(css(".climber"))
  steps = tally[0].to_int() else panic("not a count")
  expect 0 <= climbers * circuit.steps_up() - steps <= climbers

  resting = first_climber(tab)
  wait(5s)
  expect tab.texts(css(".tally b")) == tally and first_climber(tab) == resting
  tab.click("Grow another")
  expect tab.texts(css(".tally b")) == ["0"]
  tab.click("Send the climbers on")
  wait(10s)
  expect tab.texts(css(".tally b")) != ["0"]
}

test "the tally counts the climbers' steps, and not the water's" {
  tab = open_tab("/?height=2&waterfalls=1&ornament=0")
  design = Design { seed: "restless pilgrims", height: 2, paradoxes: 2, waterfalls: 1 }
  circuit = Tower.grow(design).storeys[0].circuit
  tab.set_frame_rate(5)
  wait(time_to_walk(F64(circuit.tiles.size)))
  climbers = tab.count(css(".climber"))
  steps = tab.texts(css(".tally b"))[0].to_int() else panic("not a count")
  expect 0 <= climbers * circuit.steps_up() - steps <= climbers
}
