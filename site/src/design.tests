type Turn =
  | seed(Text)
  | height(Height)
  | paradoxes(Paradoxes)
  | waterfalls(Waterfalls)
  | ornament(OrnamentKind, Bool)

test "whatever the dials are turned to, the parts of its address give the same design" (
  seed: Text,
  ornament: Int,
  turns: List<Turn>,
) {
  var design = Design.nearest(seed, 3, 3, 0, ornament, "")
  for turn in turns {
    design = match turn {
      :seed(typed) => design.with_typed_seed(typed)
      :height(height) => design.with_height(height)
      :paradoxes(paradoxes) => design.with_paradoxes(paradoxes)
      :waterfalls(waterfalls) => design.with_waterfalls(waterfalls)
      :ornament(kind, is_wanted) => design.with_ornament_kind(kind, is_wanted)
    }

    omitted = design.omitted_kinds()
    expect Design.nearest(
      design.seed, design.height, design.paradoxes, design.waterfalls, design.ornament, omitted,
    ) == design
  }
}

test "a long seed is cut between letters, however many bytes they take" {
  expect Design.nearest("塔".repeat(40), 1, 1, 0, 1, "").seed == "塔".repeat(32)
}

test "a plain form that's longer than what was typed is cut, just as an address's seed is" {
  typed = "İ".repeat(32)
  design = Design.nearest("x", 1, 1, 0, 1, "").with_typed_seed(typed)
  expect design == Design.nearest("i\u{307}".repeat(32), 1, 1, 0, 1, "")
  expect design.spelling(typed) == typed
}
