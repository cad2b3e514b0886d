import test_tabs { css, open_tab }
import ./browsing { caption }
import ./helpers { outlines, printed }
import ./inks { values_of }

// The marks of a design's backdrop, in the form that `printed` gives.
pub fn sky_of(design: Design) -> List<Text> {
  backdrop(design, border, horizon_behind(Scene.of(Tower.grow(design)))).map(printed)
}

test "no tower runs over the border, from any side" (design: Design, turn: i16) {
  picture = Scene.of(Tower.grow(design)).picture(Camera(F64(turn)), tower_frame, finish: :sketch)
  for outline in picture.marks.flat_map(mark => outlines(mark.path)) {
    expect outline.all(
      spot => border.left < spot.x < border.right and border.top < spot.y < border.bottom
    )
  }
}

test "seen from behind, the island is still in the sea" with test_tabs {
  tab = open_tab("/?seed=p1")
  tab.type("Walk round", "180")

  // The last hills start on the horizon, and only their shading and the sea are printed after them.
  hills = tab.attribute(css("#engraving > .mist:nth-last-of-type(5)"), "d") else panic("no hills")
  horizon = outlines(hills)[0][0].y
  paving = tab.attribute(css(".tower > .paving:nth-child(6)"), "d") else panic("no paving")
  expect outlines(paving)[0].all(spot => spot.y > horizon)
}

test "there's sea behind every tower's island, from any side" (design: Design, start: i16) {
  scene = Scene.of(Tower.grow(design))
  horizon = horizon_behind(scene)
  island = scene.terrace.model().flat_map(shape => shape.points())
  for turn in 0..360 by 40 {
    camera = Camera(F64(start) + F64(turn)).fitted(scene.extent, tower_frame)
    expect island.all(point => camera.project(point).y > horizon)
  }

  // There has to be room for the sky as well.
  expect horizon > border.top + 200.0
}

test "nothing on the plate is printed over the tower" with test_tabs {
  expect open_tab("/?height=1").count(css("#engraving > .tower:last-child")) == 1
}

test "a title of more than 32 characters is printed smaller" with test_tabs {
  tab = open_tab("/?height=1")
  tab.type("Seed", "abcdefghijklmnopqrs")
  expect caption(tab)[0].char_count() == 32 and tab.count(css(".title.long")) == 0
  usual = tab.bounding_box(css(".title"))
  tab.type("Seed", "abcdefghijklmnopqrst")
  expect caption(tab)[0].char_count() == 33 and tab.count(css(".title.long")) == 1
  expect tab.bounding_box(css(".title")).height < usual.height
  expect values_of("font-size", "title") == ["19px"] and values_of("font-size", "long") == ["15px"]
}
