// A link holds only a design, so whoever opens it has to grow the tower again. These tests record
// what designs grew when links were first shared. If one fails, then links that people have kept
// now lead to other towers. Undo the change, or give the new towers addresses of their own.
//
// Only whole numbers on the grid are recorded, so the way that a tower is drawn is free to change.
import codec
import sha256 { sha256 }
import ./circuit { Tile }
import ./design { Design }
import ./grid { Point }
import ./ornaments { Ornament }
import ./structure { Support }
import ./tower { Tower }

fn place(at: Point) -> Text { "{at.x},{at.y},{at.z}" }

// A tile is its fall if it has one, the first letter of the way that it's left, and a sign if it
// slopes.
fn tile_text(tile: Tile) -> Text {
  fall = if tile.fall > 0 { "/{tile.fall}" } else { "" }
  fall + tile.leaves.name.first_bytes(1) + match tile.slope {
    :up => "+"
    :level => ""
    :down => "-"
  }
}

fn support_text(support: Support) -> Text {
  match support.foot {
    :ground => "pier"
    :landing(z) => "pier@{z}"
    :corbel => "corbel"
  }
}

fn walls_text(tower: Tower) -> List<Text> {
  tower.storeys.map(storey => {
    tiles = storey.circuit.tiles
    supports = storey.supports.map(support_text).join(" ")
    "{place(tiles[0].at)} {tiles.map(tile_text).join("")} {supports}"
  })
}

fn ornaments_text(ornaments: [Ornament]) -> List<Text> {
  ornaments.map(ornament => "{ornament.form.name} {place(ornament.at)} {ornament.facing.name}")
}

fn digest(lines: [Text]) -> Text { codec.hex(sha256(lines.join("\n").bytes)).first_bytes(12) }

// The digests of some towers' walls, of their ornaments, and of the ornaments that were left out.
fn digests(designs: [Design]) -> Text {
  towers = designs.map(design => Tower.grow(design))
  [
    digest(towers.flat_map(walls_text)),
    digest(towers.flat_map(tower => ornaments_text(tower.ornaments))),
    digest(towers.flat_map(tower => ornaments_text(tower.left_out))),
  ].join(" ")
}

// Between them, these have every setting of the paradox and ornament dials.
fn forty_towers(height: Int) -> Text {
  digests(
    List.filled_by(
      40,
      n => Design.nearest("n{n}", height, height - n % (height + 1), 0, 10 - n % 11, ""),
    )
  )
}

fn twenty_wet_towers(height: Int) -> Text {
  digests(
    List.filled_by(
      20,
      n => Design.nearest("w{n}", height, height - n % height, 6 - n % 6, 10 - n % 5, ""),
    )
  )
}

fn tower_of(seed: Str, omitted_kinds: Str) -> Text {
  digests([Design.nearest(seed, 3, 2, 0, 10, omitted_kinds)])
}

test "the first tower's walls are as they always were" {
  expect walls_text(Tower.grow(Design.nearest("restless pilgrims", 3, 3, 0, 7, ""))) == [
    "0,-6,6 ww+w+ss+ssss+ee-eeee+eee+nnn+www pier pier pier pier pier pier pier pier",
    "-6,0,18 nn+n+ee+eeee+sssss+sww+w pier@9 pier@8 corbel pier corbel pier@10",
    "-12,-6,31 eeeeee+sss+sss+www+nn+n+ pier corbel pier@21 corbel corbel pier@10",
  ]
}

test forty_towers {
  1 => "64bf7b26d1bf a77973229654 86c3782f7b48"
  2 => "788d89059952 2bbb7a210df7 35fbe6b27be2"
  3 => "e5df7585e501 9bb188069535 1d2cf7a61fc0"
  4 => "df4186e0571d bfa08b9da6df 95689554b678"
  5 => "f5ad7bbec451 7f78e8f1fb7f a4087726d5ad"
  6 => "0d4003c0e1a0 1c93c4d33d57 a156ca44a4aa"
}

test twenty_wet_towers {
  1 => "6c0fa90036ad 384940a1b97b 9168935b79f8"
  3 => "474901eac361 a5f4618d7001 7f820cfd1b18"
  6 => "2969a099899b 1f5dad69d4c8 191649b9e1a0"
}

// In an address, every letter counts, up to the 32nd, and so do capitals and doubled spaces. Spaces
// at the ends don't.
test tower_of {
  "", ""                                     => "b5d888adeba8 587c9d8f58b1 e46cec5849d6"
  "heron", ""                                => "29cc21ad6132 c1279cf8fc51 405a31fcce50"
  " heron ", ""                              => "29cc21ad6132 c1279cf8fc51 405a31fcce50"
  "Heron", ""                                => "367f7dc23669 ed3f6ee45a06 4899456c5ae6"
  "grey  heron", ""                          => "fb07df41017e c9b5fa1e8d36 a6ef96969a31"
  "塔 élan", ""                              => "18ac858e50de 9aa4e384f54b 6e56658d2ed5"
  "abcdefghijklmnopqrstuvwxyz012345", ""     => "0a2d5fa1a7fa 88067829c4dc 88e6b00a91c7"
  "abcdefghijklmnopqrstuvwxyz0123456789", "" => "0a2d5fa1a7fa 88067829c4dc 88e6b00a91c7"
  "heron", "domes-trees"                     => "29cc21ad6132 1af9bae6e191 5c06e36f27ee"
  "heron", "banners-lanterns-statues"        => "29cc21ad6132 7bcb7bc0ca0a e7e0c287ecc0"
}
