import test_tabs { open_tab, wait }
import ./design { OrnamentKind }
import ./helpers { expect_paths, printed }

with test_tabs

fn engraving_of(design: Design, turn: F64 = 0.0) -> List<Text> {
  Scene.of(Tower.grow(design)).picture(Camera(turn), tower_frame).marks.map(printed)
}

// A link leaves out what's at its default, so the defaults can't change either. The page runs as
// JavaScript, and the towers that it's compared with are grown natively, as in links.tests.
test "an address with no design is engraved as the first tower, stroke for stroke" {
  design = Design { seed: "restless pilgrims", height: 3, paradoxes: 3, abundance: 7 }
  expect_paths(open_tab("/"), ".tower", engraving_of(design))
}

test "every part of an address reaches the engraving" {
  tab = open_tab("/?seed=%E5%A1%94+%C3%A9lan&height=2&paradoxes=1&ornament=9&without=domes-trees")
  ornaments: List<OrnamentKind> = [:banners, :lanterns, :statues]
  design = Design { seed: "塔 élan", height: 2, paradoxes: 1, ornaments, abundance: 9 }
  expect_paths(tab, ".tower", engraving_of(design))
}

test "a turned tower is engraved in full, once it has come to rest" {
  tab = open_tab("/?seed=ada&height=1&ornament=6")
  tab.set_frame_rate(5)
  tab.type("Walk round", "-110")
  wait(1s)
  expect_paths(
    tab,
    ".tower",
    engraving_of(Design { seed: "ada", height: 1, paradoxes: 1 }, turn: -110.0),
  )
}
