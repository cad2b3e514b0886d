// The dials, and the towers that they give. design.stet proves how they push each other along.
import test_tabs { BrowserTab, css, open_tab }
import ./browsing { caption, dials, reading, rows }

with test_tabs

test "height and paradoxes push each other along" {
  tab = open_tab("/")
  tab.type("Height", "1")
  expect caption(tab)[1] == "1 storey, with 1 endless staircase"
  tab.type("Paradoxes", "2")
  expect caption(tab)[1] == "2 storeys, with 2 endless staircases"
  tab.type("Height", "4")
  expect caption(tab)[1] == "4 storeys, with 2 endless staircases"
  tab.type("Paradoxes", "0")
  expect caption(tab)[1] == "4 storeys, honestly built"
  expect (tab.value("Height"), tab.value("Paradoxes")) == ("4", "0")
}

test "waterfalls push the other dials up, and are pulled down by them" {
  tab = open_tab("/?height=2&paradoxes=1&ornament=0")
  expect dials(tab) == "2 1 0"
  for (dial, setting, expected) in [
    ("Waterfalls", "4", "4 4 4"), ("Height", "6", "6 4 4"), ("Paradoxes", "5", "6 5 4"),
    ("Height", "2", "2 2 2"), ("Paradoxes", "0", "2 0 0"),
  ] {
    tab.type(dial, setting)
    expect dials(tab) == expected
  }

  expect caption(tab)[1] == "2 storeys, honestly built"
}

// The storeys that have climbers, counting from 1.
fn storeys_climbed(tab: BrowserTab) -> List<Int> {
  [1, 2, 3, 4, 5, 6].filter(storey => tab.count(css("#cover-{(storey - 1) * 10}")) == 1)
}

test "one waterfall takes the first tower's top storey" {
  tab = open_tab("/?waterfalls=1")
  expect caption(tab)[1] == "3 storeys, with 2 endless staircases and 1 endless waterfall"
  expect rows(tab) == [
    "Storey 3 0 up, 18 down waterfall",
    "Storey 2 18 up, 0 down endless",
    "Storey 1 21 up, 3 down endless",
  ]
  expect storeys_climbed(tab) == [1, 2] and tab.count(css(".side-view .gap")) == 3
  expect tab.is_visible("Rest the climbers") and tab.count(css(".tally b")) == 1
}

test "waterfalls pass over an honest storey" {
  tab = open_tab("/?seed=ada&height=6&paradoxes=4&waterfalls=3")
  expect caption(tab)[1] == "6 storeys, with 1 endless staircase and 3 endless waterfalls"
  expect rows(tab).map(row => row.cut_last(' ').1 else "").join(" ")
    == "waterfall waterfall honest waterfall endless honest"
  expect rows(tab)[4..] == ["Storey 2 18 up, 0 down endless", "Storey 1 9 up, 9 down honest"]
  expect storeys_climbed(tab) == [1, 2, 4] and tab.count(css(".side-view .gap")) == 4
}

test "trees can be turned off and on, and a bare tower has no ornaments at all" {
  tab = open_tab("/?height=1")
  trees = tab.count(css(".print .leaf"))
  tab.click("Trees")
  expect trees > 0 and tab.count(css(".print .leaf")) == 0
  tab.click("Trees")
  expect tab.count(css(".print .leaf")) == trees
  tab.type("Ornament", "0")
  expect tab.count(css(".tower > .leaf, .tower > .red, .tower > .gold, .tower > .green")) == 0
  expect tab.is_disabled("Trees")
}

test "the Ornament dial has a word for each setting" {
  tab = open_tab("/?height=1")
  for (least, most, word) in [
    (0, 0, "bare"), (1, 3, "modest"), (4, 7, "handsome"), (8, 10, "lavish"),
  ] {
    for setting in least..=most {
      tab.type("Ornament", "{setting}")
      expect reading(tab, "Ornament") == word
    }
  }
}
