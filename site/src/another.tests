// Grow another always gives other walls than those on show. The tests of the choice come first, and
// then those of the button.
import test_tabs { css, open_tab, wait }
import ./browsing { caption, dials, reading, sample, send_to_friend }
import ./camera { Camera }
import ./paper { tower_frame }
import ./scene { Scene }
import ./tower { Tower }

// Every corner of the masonry, as it's printed from the front. The order of the strokes is left
// out, since a route that runs the other way round looks no different.
fn look(design: Design) -> Text {
  scene = Scene.masonry_of(Tower.grow(design))
  marks = scene.picture(Camera(0.0), tower_frame, finish: :sketch).marks
  corners = marks.flat_map(
    mark => mark.path.replace("Z", "").replace("M", "L").split('L').list().map(corner => "{corner}")
  )
  var distinct = List<Text>()
  for corner in Set.of(corners) { distinct.push(corner) }
  distinct.sorted().join(",")
}

fn named(design: Design, number: Size) -> Design {
  Design { ..design, seed: names.nth_seed(number) }
}

// The design that Grow another leads to.
fn after(design: Design, roll: Size) -> Design {
  Design { ..design, seed: another_seed(design, roll) }
}

// Only low towers have so few shapes that two names share one.
test "when the name that's drawn looks like the tower on show, another is given that doesn't" {
  set_time_limit(5m)
  (height, paradoxes, waterfalls) = each((1, 0, 0), (1, 1, 0), (1, 1, 1), (2, 2, 2))
  dials = Design { seed: "", height, paradoxes, waterfalls }
  var first_to_look = Map<Text, Size>()
  var twins = 0
  for number in 0..names.seed_count {
    seen = look(named(dials, number))
    first = first_to_look.get_or_insert(seen, number)
    if first == number { continue }
    twins += 1
    expect look(after(named(dials, first), number)) != seen
  }

  expect twins > 0
}

test "any tower is followed by one of the names, with other walls" (design: Design, roll: u16) {
  fresh = after(design, roll)
  expect look(fresh) != look(design)
  expect List.filled_by(names.seed_count, number => named(design, number)).has(fresh)
}

test "whatever is drawn, distant foxes is followed by other walls, and by that name if it has them" {
  set_time_limit(2m)
  foxes = Design {
    seed: "distant foxes",
    height: 1,
    paradoxes: 1,
    waterfalls: 1,
    ornament: each(0, 7),
  }

  walls = look(foxes)
  expect look(Design { ..foxes, seed: "gilded owls" }) == walls
  for roll in 0..names.seed_count {
    (drawn, fresh) = (named(foxes, roll), after(foxes, roll))
    expect look(fresh) != walls and (fresh == drawn) == (look(drawn) != walls)
  }
}

test "whatever is drawn, Gilded Swallows isn't followed by gilded swallows, whose walls differ" {
  set_time_limit(2m)
  linked = Design { seed: "Gilded Swallows", height: 3, paradoxes: 3 }
  expect look(Design { ..linked, seed: "gilded swallows" }) != look(linked)
  for roll in 0..names.seed_count { expect another_seed(linked, roll) != "gilded swallows" }
}

// At these dials, none of the seeds that are compared here share their walls.
test "the name on show is passed over for the next, even if it's spelled another way" {
  set_time_limit(2m)
  dials = Design { seed: "x", height: 2, paradoxes: 2 }
  for roll in 0..names.seed_count {
    drawn = names.nth_seed(roll)
    for seed in [drawn, drawn.upper_ascii(), " {drawn.replace(" ", "  ")} "] {
      expect another_seed(Design { ..dials, seed }, roll)
        == names.nth_seed((roll + 1) % names.seed_count)
    }

    expect another_seed(dials, roll) == drawn
  }

  expect another_seed(Design { ..dials, seed: "patient herons" }, 0) == "wandering herons"
}

test "there's another tower at every setting of the dials" {
  for height in 1..=6 {
    for paradoxes in 0..=height {
      for waterfalls in 0..=paradoxes {
        design = Design { seed: "patient herons", height, paradoxes, waterfalls }
        expect grow_storeys(after(design, 0)) != grow_storeys(design)
      }
    }
  }
}

test "growing another keeps the dials, and Back returns to the last tower" with test_tabs {
  tab = open_tab("/?seed=ada&height=2")
  tab.type("Paradoxes", "1")
  tab.click("Grow another")
  expect tab.value("Seed") != "ada" and caption(tab)[1] == "2 storeys, with 1 endless staircase"
  tab.back()
  expect caption(tab) == ["The Tower of Ada", "2 storeys, with 1 endless staircase"]
}

test "Grow another keeps the waterfalls, and so does a link to the new tower" with test_tabs {
  tab = open_tab("/?seed=ada&waterfalls=2")
  tab.set_frame_rate(2)
  tab.click("Give away the trick")
  wait(3s)
  tab.click("Grow another")
  expect tab.value("Walk round") == "0" and tab.is_visible("Give away the trick")
  expect tab.value("Seed") != "ada" and dials(tab) == "3 3 2"
  friend = send_to_friend(tab)
  expect caption(friend) == caption(tab) and sample(friend) == sample(tab)
  expect caption(friend)[1] == "3 storeys, with 1 endless staircase and 2 endless waterfalls"
}

test "each press of Grow another is one step for Back, from the keyboard too" with test_tabs {
  tab = open_tab("/?height=1")
  tab.focus("Grow another")
  var seeds = List<Text>()
  for _ in 0..3 {
    seeds.push(tab.value("Seed"))
    tab.press("enter")
  }

  expect Set.of(seeds).size > 1
  for seed in reverse seeds {
    tab.back()
    expect tab.value("Seed") == seed
  }
}

test "Grow another replaces what was typed, and Back returns to its tower" with test_tabs {
  tab = open_tab("/?seed=x")
  tab.type("Seed", "Patient HERONS")
  tab.click("Grow another")
  fresh = tab.value("Seed")
  expect fresh.lower_ascii() != "patient herons"
  expect tab.address() == "/?seed={fresh.replace(" ", "%20")}"
  tab.back()
  expect tab.value("Seed").lower_ascii() == "patient herons"
  expect sample(tab) == sample(open_tab("/?seed=patient+herons"))
}

test "a new tower is seen from the front, even if the last was still turning" with test_tabs {
  tab = open_tab("/?height=1")
  tab.set_frame_rate(5)
  tab.click("Give away the trick")
  wait(each(800ms, 3s))
  expect tab.count(css(".print .gap")) == 1
  tab.click("Grow another")
  for _ in 0..2 {
    expect tab.value("Walk round") == "0" and tab.is_visible("Give away the trick")
    expect tab.count(css(".print .gap, .print .sketch")) == 0
    wait(2s)
  }
}

test "Back returns to the last tower, but not to the front" with test_tabs {
  tab = open_tab("/?seed=ada")
  tab.click("Grow another")
  tab.type("Walk round", "40")
  tab.back()
  expect tab.value("Seed") == "ada" and reading(tab, "Walk round") == "40°"
  expect tab.count(css(".print .gap")) == 3
}

// A test's first draw is always the same, and the first case shows what it is.
test "Grow another passes over the tower on show, even when that's the one it draws"
    with test_tabs {
  (linked, typed, fresh) = each(
    ("x", "", "gilded swallows"),
    ("x", "Gilded  SWALLOWS", "doubtful swallows"),
    ("+gilded+swallows", "", "doubtful swallows"),
    ("gilded+swallows{"+".repeat(17)}x", "", "doubtful swallows"),
  )
  tab = open_tab("/?seed={linked}&height=1&ornament=0")
  if not typed.is_empty() { tab.type("Seed", typed) }
  tab.click("Grow another")
  expect tab.value("Seed") == fresh
}

test "Grow another passes over the name on show, even if a link gave it other walls"
    with test_tabs {
  (linked, plain) = (open_tab("/?seed=Gilded+Swallows"), open_tab("/?seed=gilded+swallows"))
  expect caption(linked) == caption(plain) and sample(linked) != sample(plain)
  linked.click("Grow another")
  expect linked.value("Seed") == "doubtful swallows"
}

fn bare_sample(seed: Str) -> List<Text?> {
  sample(open_tab("/?seed={seed.replace(" ", "+")}&height=1&waterfalls=1&ornament=0"))
}

// The first tab's first draw is "gilded swallows" here too.
test "Grow another passes over a name that grows the walls on show, and Back undoes it"
    with test_tabs {
  ornament = each(0, 7)
  tab = open_tab("/?seed=sleepless+herons&height=1&waterfalls=1&ornament={ornament}")
  tab.click("Grow another")
  expect bare_sample("gilded swallows") == bare_sample("sleepless herons")
  expect bare_sample(tab.value("Seed")) != bare_sample("sleepless herons")
  expect dials(tab) == "1 1 1" and tab.value("Ornament") == "{ornament}"
  tab.back()
  expect tab.value("Seed") == "sleepless herons"
}

test "on a phone, Grow another stays under the finger" with test_tabs {
  tab = open_tab("/?height=1")
  tab.resize(390, 600)
  tab.hover("Grow another")
  before = tab.bounding_box("Grow another")
  tab.click("Grow another")
  wait(500ms)
  expect tab.bounding_box("Grow another") == before
}
