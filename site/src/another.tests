import ./camera { Camera }
import ./plate { tower_frame }
import ./scene { Scene }
import ./tower { Tower }

// Every corner of the masonry, as it's printed from the front. The order of the strokes is left
// out, since a route that runs the other way round looks no different.
fn look(design: Design) -> Text {
  scene = Scene.masonry_of(Tower.grow(design))
  marks = scene.picture(Camera(0.0), tower_frame, finish: :sketch).marks
  corners = marks.flat_map(
    mark => mark.path.replace("Z", "").replace("M", "L").split('L').list().map(corner => "{corner}")
  )
  var distinct = List<Text>()
  for corner in Set.of(corners) { distinct.push(corner) }
  distinct.sorted().join(",")
}

fn named(design: Design, number: Size) -> Design {
  Design { ..design, seed: names.another_seed("", number) }
}

// Only low towers have so few shapes that two names share one.
test "when the name that's drawn looks like the tower on show, another is given that doesn't" {
  set_time_limit(5m)
  (height, paradoxes, waterfalls) = each((1, 0, 0), (1, 1, 0), (1, 1, 1), (2, 2, 2))
  dials = Design { seed: "", height, paradoxes, waterfalls }
  var first_to_look = Map<Text, Size>()
  var twins = 0
  for number in 0..names.seed_count {
    seen = look(named(dials, number))
    first = first_to_look.get_or_insert(seen, number)
    if first == number { continue }
    twins += 1
    expect look(another_design(named(dials, first), number)) != seen
  }

  expect twins > 0
}

test "any tower is followed by one of the names, with other walls and the same dials" (
  design: Design,
  roll: u16,
) {
  fresh = another_design(design, roll)
  expect look(fresh) != look(design) and Design { ..fresh, seed: design.seed } == design
  expect List.filled_by(names.seed_count, number => named(design, number)).has(fresh)
}

test "whatever is drawn, distant foxes is followed by other walls, and by that name if it has them" {
  set_time_limit(2m)
  foxes = Design {
    seed: "distant foxes",
    height: 1,
    paradoxes: 1,
    waterfalls: 1,
    abundance: each(0, 7),
  }

  walls = look(foxes)
  expect look(Design { ..foxes, seed: "gilded owls" }) == walls
  for roll in 0..names.seed_count {
    (drawn, fresh) = (named(foxes, roll), another_design(foxes, roll))
    expect look(fresh) != walls and (fresh == drawn) == (look(drawn) != walls)
  }
}

test "there's another tower at every setting of the dials" {
  for height in 1..=6 {
    for paradoxes in 0..=height {
      for waterfalls in 0..=paradoxes {
        design = Design { seed: "patient herons", height, paradoxes, waterfalls }
        expect grow_storeys(another_design(design, 0)) != grow_storeys(design)
      }
    }
  }
}
