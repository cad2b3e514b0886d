// Chooses the tower that Grow another gives.
import ./design { Design }
import ./names

// The same dials with one of the names, going by `roll`.
pub fn another_design(design: Design, roll: Size) -> Design {
  Design { ..design, seed: names.another_seed(design.seed, roll) }
}
