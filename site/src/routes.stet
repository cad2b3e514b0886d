// Proposes the route of one storey. Circuit.close has the last word on whether it joins up. That
// its landings are level, and that its cut end can't be seen, is only tested.
//
// A route is a ring of bays. Each bay is a landing and then a span of two tiles, so landings fall
// on a lattice, and those of different storeys can stand on each other.
import random { Rng }
import ./circuit { Slope, Tile }
import ./grid { Heading, Point }

pub const tiles_per_bay = 3
pub const bay_length = 2 * tiles_per_bay

// A staircase and a waterfall are both false: each closes on paper, but not in space.
pub type Kind = honest | staircase | waterfall

pub type Breadth = small | middling | grand

// A span climbs by one flight for each of its tiles at most.
type Rise = Int where -2 <= it <= 2

// `fall` is how far water drops onto the bay's landing.
pub data Bay { heading: Heading, slopes: (Slope, Slope), fall: Size = 0 }

// Each letter is a bay, named for its heading. A staircase's plan ends one bay east and one bay
// south of its start, so it closes on paper if it has also climbed the length of a bay.
//
// A waterfall's plan starts at its joint, and falls at the slash. It ends as far west as north of
// its start, so it closes on paper if it also falls that far. The bay before the fall leads toward
// the viewer, so that the lip can be seen. So does the last, and the landing that it meets then
// covers its cut end just as a real neighbor would.
table plans(kind: Kind, breadth: Breadth) -> Str {
  :honest    | :small    => "eeswwn esswnn"
  :honest    | :middling => "eeswwn esswnn eesswwnn eeswswnn eseswwnn"
  :honest    | :grand    => "eesswwnn eeesswwwnn eessswwnnn eeeswswwnn"
  :staircase | :small    => "eesswn"
  :staircase | :middling => "eesswn eeesswwn eessswnn eeseswwn esesswnn"
  :staircase | :grand    => "eeesswwn eessswnn eeessswwnn eeesswswnn eesesswwnn"
  :waterfall | :small    => "wwnne/s e/nnwws wwnwne/es e/nnwnwws wwnwnne/s e/nwnnwws e/nnwnwss e/enwnwws"
  :waterfall | :middling => "wwnne/s e/nnwws wwnwne/es e/nnwnwss e/enwnwws"
  :waterfall | :grand    => "wwwnne/es wwnnne/ss wwwnene/s e/nenwwws e/nnnwsws se/nnnwws ee/nnwwws"
}

// A mirrored plan runs the other way round.
table heading_for(letter: Char, is_mirrored: Bool) -> Heading {
  'e' | false => :east
  'e' | true  => :south
  's' | false => :south
  's' | true  => :east
  'w' | false => :west
  'w' | true  => :north
  _   | false => :north
  _   | true  => :west
}

pub fn propose(edit rng: Rng, kind: Kind, breadth: Breadth) -> List<Bay> {
  plan = rng.choice(plans(kind, breadth).split(' ').list()) else panic("every row has a plan")
  is_mirrored = rng.chance(0.5)
  var ring = List<Heading>()
  for letter in plan.chars {
    if letter != '/' { ring.push(heading_for(letter, is_mirrored)) }
  }

  match kind {
    :honest => {
      headings = cut_open(edit rng, ring)
      walkway(edit rng, headings, even_rises(edit rng, headings.size))
    }
    :staircase => {
      headings = cut_open(edit rng, ring)
      walkway(edit rng, headings, climbing_rises(edit rng, headings))
    }
    :waterfall => channel(ring, plan.find('/') else panic("a waterfall's plan has a fall"))
  }
}

fn walkway(edit rng: Rng, headings: [Heading], rises: [Int]) -> List<Bay> {
  var bays = List<Bay>()
  for i, heading in headings {
    bays.push(Bay { heading, slopes: slopes_for(edit rng, rises[i]) })
  }

  bays
}

// `foot` is the position of the bay that the water falls onto.
fn channel(headings: [Heading], foot: Int) -> List<Bay> {
  var bays = headings.map(heading => Bay { heading, slopes: (:level, :level) })
  bays[foot].fall = -headings.sum(heading => heading.dx) * bay_length
  bays
}

// Chooses where a walkway starts. Its last bay always leads away from the viewer. Its cut end then
// faces away, and it covers the landing that it meets just as a real neighbor would.
fn cut_open(edit rng: Rng, ring: [Heading]) -> List<Heading> {
  loop {
    last = rng.below(ring.size)
    if ring[last].leads_away_from_viewer() {
      return List.filled_by(ring.size, i => ring[(last + 1 + i) % ring.size])
    }
  }
}

// Every side of the ring gets a flight, so the climb never seems to pause. A long ring may also
// have one flight down, which the others make up for.
fn climbing_rises(edit rng: Rng, headings: [Heading]) -> List<Int> {
  count = headings.size
  var rises =
    List.filled_by(count, i => if headings[i] == headings[(i + 1) % count] { 0 } else { 1 })
  dip = rng.below(count)
  if count >= 8 and rises[dip] == 0 and rng.chance(0.6) { rises[dip] = -1 }
  while rises.sum() < bay_length {
    edit rise = rises[rng.below(count)]
    if 0 <= rise < 2 { rise += 1 }
  }

  rises
}

fn even_rises(edit rng: Rng, count: Size) -> List<Int> {
  var rises: List<Int> = if rng.chance(0.5) { [2, 1, -1, -2] } else { [2, -1, -1] }
  while rises.size < count { rises.push(0) }
  rng.shuffle(edit rises)
  rises
}

fn slopes_for(edit rng: Rng, rise: Rise) -> (Slope, Slope) {
  slope: Slope = if rise > 0 { :up } else { :down }
  match rise.abs() {
    0 => (:level, :level)
    1 => if rng.chance(0.5) { (slope, :level) } else { (:level, slope) }
    else => (slope, slope)
  }
}

// Lays the bays end to end, with the first landing at `start`.
pub fn lay(bays: [Bay], start: Point) -> List<Tile> {
  var tiles = List<Tile>(), at = start
  var enters = (bays.last() else return tiles).heading
  for bay in bays {
    for (slope, fall) in [(Slope.level, bay.fall), (bay.slopes.0, 0), (bay.slopes.1, 0)] {
      at = at.raised(-fall)
      tiles.push(Tile { at, enters, leaves: bay.heading, slope, fall })
      at = at.moved(bay.heading, 2).raised(slope.rise)
      enters = bay.heading
    }
  }

  tiles
}

pub fn is_landing(tile_index: Int) -> Bool { tile_index % tiles_per_bay == 0 }

pub fn landings(tiles: [Tile]) -> List<Tile> { tiles.chunks(tiles_per_bay).map(bay => bay[0]) }
