// The page as a whole. README.md says which files test each of its rules.
import test_tabs { css, open_tab }
import ./browsing { caption, save }

with test_tabs

test "the page opens on a finished engraving" {
  tab = open_tab("/")
  expect caption(tab) == ["The Tower of Restless Pilgrims", "3 storeys, with 3 endless staircases"]
  expect tab.count(css(".print .tower > path")) > 500
}

test "the example in README.md runs as shown" {
  tab = open_tab("/?height=4&paradoxes=2&waterfalls=1")
  tab.type("Seed", "ada")
  expect caption(tab)
    == ["The Tower of Ada", "4 storeys, with 1 endless staircase and 1 endless waterfall"]
  expect save(tab).name == "tower-of-ada.svg"
}

test "the page fits a phone, a tablet and a laptop, with the whole print in view" {
  tab = open_tab("/?height=2")
  for (width, height) in [
    (340, 640), (390, 844), (844, 390), (820, 1180), (1152, 720), (1440, 900),
  ] {
    tab.resize(width, height)
    print = tab.bounding_box(css("#engraving"))
    expect not tab.overflows_horizontally(css("html"))
    expect print.width > 240.0 and print.y + print.height <= F64(height)
    expect not print.overlaps(tab.bounding_box(css(".dials")))
  }
}

test "no run of clicks and keys breaks the page" {
  set_time_limit(5m)
  open_tab("/?height=1").run_random_steps(40)
}
