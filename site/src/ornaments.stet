// Proposes ornaments. It knows nothing of false joints: Tower.adorned decides which may stay.
import random { Rng }
import ./circuit { Tile }
import ./design { Design, OrnamentKind, most_ornament }
import ./grid { Heading, Point }
import ./routes { is_landing }
import ./sight { Block }
import ./structure { Storey, arch_depth, block_of, corbel_depth, falls_of, hides_mill }
import ./terrace { Terrace }

// `bottom` and `top` are the room that it needs, measured from where it's fixed.
pub table Form    | kind: OrnamentKind | bottom: Int | top: Int {
  onion_dome      | :domes             | 0           | 7
  spire           | :domes             | 0           | 8
  drape           | :banners           | -3          | 0
  flagpole        | :banners           | -3          | 4
  lamp_post       | :lanterns          | 0           | 3
  hanging_lantern | :lanterns          | -2          | 0
  perched_statue  | :statues           | -3          | 2
  garden_statue   | :statues           | 0           | 4
  potted_tree     | :trees             | -3          | 2
  cypress         | :trees             | 0           | 6
}

pub data Ornament { form: Form, at: Point, facing: Heading }

pub fn Ornament.block(self) -> Block {
  claim result.bottom < result.top

  Block.around(@at, @form.bottom, @form.top)
}

// A place for an ornament. `appeal` is the chance that it's used, when the Ornament dial is at its
// highest. `host` is the walkway that it's fixed to, if the two share a column.
data Niche { ornament: Ornament, appeal: F64, host: Block? = none }

// Every niche is decided on whatever the dials say. So turning one kind off leaves the others
// where they were, and turning up the Ornament dial only ever adds. No niche is used that's in
// front of a fall or its wheel.
pub fn wishes(design: Design, storeys: [Storey]) -> List<Ornament> {
  var rng = design.rng(:ornaments), wished = List<Ornament>()
  var taken = storeys.flat_map(storey => storey.blocks())
  falls = falls_of(storeys)
  generosity = F64(design.ornament) / F64(most_ornament)
  for niche in niches(edit rng, storeys) {
    block = niche.ornament.block()
    luck = rng.float() * F64(1 + obstruction(block, storeys)) / niche.appeal
    if luck >= 1.0 or taken.any(other => other != niche.host and other.overlaps(block)) { continue }
    if falls.any(foot => hides_mill(block, foot)) { continue }
    taken.push(block)
    if luck < generosity and design.ornament_kinds.has(niche.ornament.form.kind) {
      wished.push(niche.ornament)
    }
  }

  wished
}

// How many tiles an ornament would stand in front of, apart from those right next to it. The
// routes are easier to follow if such places are seldom used.
fn obstruction(block: Block, storeys: [Storey]) -> Int {
  storeys.sum(storey => storey.circuit.tiles.count(tile => {
    is_distant = (tile.at.x - block.x).abs() + (tile.at.y - block.y).abs() > 4
    is_distant and block.covers(Block.around(tile.at, 0, 1))
  }))
}

fn niches(edit rng: Rng, storeys: [Storey]) -> List<Niche> {
  var found = List<Niche>()
  for floor, storey in storeys {
    for i, tile in storey.circuit.tiles {
      if is_landing(i) {
        found.append(landing_niches(edit rng, tile, is_top: floor + 1 == storeys.size))
      } else if tile.slope == :level and not storey.circuit.is_waterfall() {
        lamp = Ornament { form: :lamp_post, at: tile.at, facing: tile.leaves }
        found.push(Niche { ornament: lamp, appeal: 0.35, host: block_of(tile) })
      }
    }

    for support in storey.supports {
      if support.foot != :corbel { continue }
      at = support.landing.raised(-arch_depth - corbel_depth)
      found.push(Niche {
        ornament: Ornament { form: :hanging_lantern, at, facing: :east },
        appeal: 1.5,
      })
    }
  }

  found + garden_niches(edit rng, Terrace.under(storeys))
}

// A corner can have a roof, and each open side a drape or something on a bracket.
fn landing_niches(edit rng: Rng, tile: Tile, is_top: Bool = false) -> List<Niche> {
  var found = List<Niche>()
  host = block_of(tile)
  if tile.enters != tile.leaves {
    roof = Ornament { form: one_of(edit rng, [:onion_dome, :spire]), at: tile.at, facing: :east }
    found.push(Niche { ornament: roof, appeal: if is_top { 2.0 } else { 0.9 }, host })
  }

  for facing in Heading.all {
    if not tile.is_open_on(facing) { continue }
    form = one_of(edit rng, [:drape, :drape, :flagpole, :perched_statue, :potted_tree])
    at = if form == :drape { tile.at } else { tile.at.moved(facing, 2) }
    found.push(Niche { ornament: Ornament { form, at, facing }, appeal: 0.55, host })
  }

  found
}

// The garden keeps to the rim of the island, clear of the piers.
fn garden_niches(edit rng: Rng, terrace: Terrace) -> List<Niche> {
  var found = List<Niche>()
  reach = 2 * (terrace.radius.to_int_clamped(0, 100))
  for x in -reach..=reach by 2 {
    for y in -reach..=reach by 2 {
      is_inland = Heading.all.all(way => terrace.carries(x + 2 * way.dx, y + 2 * way.dy))
      if is_inland or not terrace.carries(x, y) { continue }
      form = one_of(edit rng, [:cypress, :cypress, :cypress, :garden_statue])
      at = Point { x, y, z: 0 }
      found.push(Niche { ornament: Ornament { form, at, facing: :east }, appeal: 0.4 })
    }
  }

  found
}

fn one_of(edit rng: Rng, forms: [Form]) -> Form { forms[rng.below(forms.size)] }
