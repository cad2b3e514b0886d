// What the person chooses. The same design always grows the same tower.
import random { Rng }
import ./names { plain_form }

pub const most_storeys = 6
pub const most_ornament = 10
pub const default_ornament = 7
pub const longest_seed = 32

pub type Height = Int where 1 <= it <= most_storeys
pub type Paradoxes = Int where 0 <= it <= most_storeys
pub type Waterfalls = Int where 0 <= it <= most_storeys
pub type OrnamentLevel = Int where 0 <= it <= most_ornament

pub table OrnamentKind | label: Str {
  domes                | "Domes"
  banners              | "Banners"
  lanterns             | "Lanterns"
  statues              | "Statues"
  trees                | "Trees"
}

// Each paradox takes up a whole storey. Some are waterfalls, and the rest are endless staircases.
// `ornament` is the dial of that name, which says how much there is of the kinds that are ticked.
pub data Design {
  seed: Text,
  height: Height,
  paradoxes: Paradoxes,
  waterfalls: Waterfalls = 0,
  ornament_kinds: List<OrnamentKind> = OrnamentKind.all,
  ornament: OrnamentLevel = default_ornament,
} where waterfalls <= paradoxes <= height

// The design that's closest to what an address asks for, since anyone can edit one.
pub fn Design.nearest(
  seed: Str,
  height: Int,
  paradoxes: Int,
  waterfalls: Int,
  ornament: Int,
  omitted_kinds: Str,
) -> Design {
  // A setting that's in range is kept, and any other goes to the nearer end of its range.
  claim result.height == max(1, min(height, most_storeys))
  claim result.paradoxes == max(0, min(paradoxes, result.height))
  claim result.waterfalls == max(0, min(waterfalls, result.paradoxes))
  claim result.ornament == max(0, min(ornament, most_ornament))

  storeys = height.clamp(1, most_storeys)
  false_storeys = paradoxes.clamp(0, storeys)
  omitted = omitted_kinds.split('-').list()
  Design {
    seed: shortened(seed),
    height: storeys,
    paradoxes: false_storeys,
    waterfalls: waterfalls.clamp(0, false_storeys),
    ornament_kinds: OrnamentKind.all.filter(kind => not omitted.has(kind.name)),
    ornament: ornament.clamp(0, most_ornament),
  }
}

fn shortened(seed: Str) -> Text {
  var kept = ""
  for letter in seed.chars {
    if kept.char_count() == longest_seed { break }
    kept.push_char(letter)
  }

  kept
}

// A seed is made plain as it's typed, and never as it's read from an address, where that would
// change the towers of links that people have kept.
pub fn Design.with_typed_seed(self, typed: Str) -> Design {
  claim result == Design { ..self, seed: result.seed }

  Design { ..self, seed: shortened(plain_form(typed)) }
}

// The seed as it's shown. That's what was last typed, unless something else has changed the seed.
pub fn Design.spelling(self, typed: Str) -> Text {
  // What's shown is never the spelling of some other seed.
  claim result == @seed or @with_typed_seed(result) == self

  if @with_typed_seed(typed).seed == @seed { typed } else { @seed }
}

pub proof fn same_plain_form_gives_same_design(design: Design, one: Str, other: Str) {
  require plain_form(one) == plain_form(other)
  claim design.with_typed_seed(one) == design.with_typed_seed(other)
}

pub proof fn shows_what_was_typed(design: Design, typed: Str) {
  claim design.with_typed_seed(typed).spelling(typed) == typed
}

pub fn Design.omitted_kinds(self) -> Text {
  OrnamentKind.all.filter(kind => not @ornament_kinds.has(kind)).map(kind => kind.name).join("-")
}

// The dial that's being moved always gets its way, and the others follow if they have to.
pub fn Design.with_height(self, height: Height) -> Design {
  claim result.height == height
    and result.paradoxes == if @paradoxes <= height { @paradoxes } else { height }
  claim result.waterfalls == if @waterfalls <= height { @waterfalls } else { height }
  claim result.seed == @seed
    and result.ornament_kinds == @ornament_kinds
    and result.ornament == @ornament

  Design {
    ..self,
    height,
    paradoxes: min(@paradoxes, height),
    waterfalls: min(@waterfalls, height),
  }
}

pub fn Design.with_paradoxes(self, paradoxes: Paradoxes) -> Design {
  claim result.paradoxes == paradoxes
    and result.height == if paradoxes <= @height { @height } else { paradoxes }
  claim result.waterfalls == if @waterfalls <= paradoxes { @waterfalls } else { paradoxes }
  claim result.seed == @seed
    and result.ornament_kinds == @ornament_kinds
    and result.ornament == @ornament

  Design {
    ..self,
    height: max(@height, paradoxes),
    paradoxes,
    waterfalls: min(@waterfalls, paradoxes),
  }
}

pub fn Design.with_waterfalls(self, waterfalls: Waterfalls) -> Design {
  claim result.waterfalls == waterfalls
    and result.paradoxes == (if waterfalls <= @paradoxes { @paradoxes } else { waterfalls })
    and result.height == if waterfalls <= @height { @height } else { waterfalls }
  claim result.seed == @seed
    and result.ornament_kinds == @ornament_kinds
    and result.ornament == @ornament

  Design { ..@with_paradoxes(max(@paradoxes, waterfalls)), waterfalls }
}

pub fn Design.with_ornament_kind(self, kind: OrnamentKind, is_wanted: Bool) -> Design {
  ornament_kinds = OrnamentKind.all.filter(each => if each == kind {
    is_wanted
  } else {
    @ornament_kinds.has(each)
  })

  Design { ..self, ornament_kinds }
}

// Each job draws from a stream of its own, so that changing the ornaments leaves the walls alone.
pub type Job = walls | ornaments | scenery

pub fn Design.rng(self, job: Job) -> Rng { random.stream(fingerprint(@seed.trim()), Int(job)) }

// This is the FNV-1a hash.
fn fingerprint(text: Str) -> u64 {
  var hash: u64 = 0xcbf29ce484222325
  for byte in text.bytes { hash = (hash ^ u64(byte)) *% 0x100000001b3 }
  hash
}

expect fingerprint("a") == 0xaf63dc4c8601ec8c
