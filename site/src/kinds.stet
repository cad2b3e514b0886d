// Chooses which storeys are honest, which are staircases and which are waterfalls.
//
// Shared links rely on the order of the draws. links.tests pins it.
import random { Rng }
import ./design { Design }
import ./routes { Kind }

// There's a kind for each storey, from the ground up.
pub fn choose_kinds(edit rng: Rng, design: Design) -> List<Kind> {
  kinds_of(which_are_false(edit rng, design), design)
}

// The top storey is the easiest to see, so it gets the first paradox.
fn which_are_false(edit rng: Rng, design: Design) -> List<Bool> {
  claim result.size == design.height and result.count(is_false => is_false) == design.paradoxes

  var floors = List.filled_by(design.height - 1, i => i + 1 < design.paradoxes)
  rng.shuffle(edit floors)
  floors.push(design.paradoxes > 0)
  floors
}

// The waterfalls take the highest of the false storeys, and draw nothing to do so. So the storeys
// below them grow as they would have without them.
fn kinds_of(are_false: [Bool], design: Design) -> List<Kind> {
  proved require are_false.count(is_false => is_false) == design.paradoxes
  claim result.size == are_false.size
  claim result.count(kind => kind == :staircase) == design.paradoxes - design.waterfalls
  claim result.count(kind => kind == :waterfall) == design.waterfalls
  claim every upper in 0..result.size {
    every lower in 0..upper {
      not (result[lower] == :waterfall and result[upper] == :staircase)
    }
  }

  var kinds = List<Kind>(), staircases_left = design.paradoxes - design.waterfalls
  for floor, is_false in are_false {
    invariant kinds.size == floor and staircases_left >= 0
    invariant kinds.count(kind => kind == :staircase) + staircases_left
      == design.paradoxes - design.waterfalls
    invariant kinds.count(kind => kind == :staircase) + kinds.count(kind => kind == :waterfall)
      == are_false[..floor].count(is_so => is_so)
    invariant staircases_left == 0 or every kind in kinds { kind != :waterfall }

    if is_false and staircases_left > 0 {
      kinds.push(:staircase)
      staircases_left -= 1
    } else {
      kinds.push(if is_false { :waterfall } else { :honest })
    }
  }

  kinds
}
