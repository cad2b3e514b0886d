// What the person chooses. The same design always grows the same tower.
import random { Rng }

pub const most_storeys = 6
pub const most_abundance = 10

pub type Height = Int where 1 <= it <= most_storeys
pub type Paradoxes = Int where 0 <= it <= most_storeys
pub type Abundance = Int where 0 <= it <= most_abundance

pub table OrnamentKind | label: Str {
  domes                | "Domes"
  banners              | "Banners"
  lanterns             | "Lanterns"
  statues              | "Statues"
  trees                | "Trees"
}

// Each paradox is an endless staircase that takes up a whole storey.
pub data Design {
  seed: Text,
  height: Height,
  paradoxes: Paradoxes,
  ornaments: List<OrnamentKind> = OrnamentKind.all,
  abundance: Abundance = 6,
} where paradoxes <= height

// Each job draws from a stream of its own, so that changing the ornaments leaves the walls alone.
pub type Job = walls | ornaments | scenery

pub fn Design.rng(self, job: Job) -> Rng { random.stream(fingerprint(@seed.trim()), Int(job)) }

// This is the FNV-1a hash.
fn fingerprint(text: Str) -> u64 {
  var hash: u64 = 0xcbf29ce484222325
  for byte in text.bytes { hash = (hash ^ u64(byte)) *% 0x100000001b3 }
  hash
}

expect fingerprint("a") == 0xaf63dc4c8601ec8c
