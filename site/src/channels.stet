// Models a waterfall's channel. It's sunk into the deck, so that a gateway or a pavilion can stand
// on its sides as it would on a walkway.
import ./circuit { Tile }
import ./mills
import ./routes { tiles_per_bay }
import ./shapes { Face, Flat, Frame, Shape, Solid, all_round, rectangle }
import ./structure { arch_depth }
import ./walkways { HalfArch, arch_over, coping, dressings, frame_of, half_width, spandrel }

// The water reaches this far to each side, and lies this high above the deck.
pub const bank = 0.6
pub const water_level = -coping

// The arch before a fall stops at its crown, and juts out from there, to leave room for the wheel.
const overhang = HalfArch {
  underside: [(-1.0, -1.1), (1.0, -0.8)],
  ring: [(-1.0, -0.74), (1.0, -0.8)],
}

// There's one solid for each tile.
pub fn model(tiles: [Tile]) -> List<Solid> {
  var solids = List<Solid>()
  for i, bay in tiles.chunks(tiles_per_bay) {
    solids.push(basin(bay[0]))
    is_lip = tiles[(i + 1) * tiles_per_bay % tiles.size].fall > 0
    last_arch = if is_lip { overhang } else { arch_over(-1.0, 0, 0) }
    for (tile, arch) in [(bay[1], arch_over(1.0, 0, 0)), (bay[2], last_arch)] {
      solids.push(frame_of(tile).solid(trough(frame_of(tile), arch)))
    }
  }

  solids
}

// The last of the channel, which carries the overhang on into the next column, as far as `lip`.
pub fn spout(frame: Frame, lip: F64) -> List<Shape> {
  underside: List<Flat> = [(-1.0, overhang.underside[1].1), (lip, -0.5)]
  trough(frame, HalfArch { underside, ring: underside })
}

// A straight piece, as long as the arch under it. The water is painted after the stone below it, or
// the edge of that would leave a seam, and before the sides, which can cover it.
fn trough(frame: Frame, arch: HalfArch) -> List<Shape> {
  (back, front) = (arch.underside[0].0, arch.underside[arch.underside.size - 1].0)
  var shapes = spandrel(frame, arch, [(front, water_level), (back, water_level)], [])
  shapes.push(:drawn([frame.floor(water_level, rectangle(back, front, -bank, bank))], :water))
  length = rectangle(back, front, water_level, 0.0)
  for hand in [-1.0, 1.0] {
    (inner, outer) = (hand * bank, hand * half_width)
    end = rectangle(inner, outer, water_level, 0.0)
    shapes.extend([
      :stone(frame.flank(inner, length).flipped()),
      :stone(frame.flank(outer, length)),
      :stone(frame.front(back, end).flipped()),
      :stone(frame.front(front, end)),
      :stone(frame.floor(0.0, rectangle(back, front, inner, outer))),
    ])
  }

  shapes
}

// A landing has a post at each corner, and a side between them wherever no channel meets it.
fn basin(tile: Tile) -> Solid {
  var walls = List<Face>(), inner = List<Face>(), outer = List<Face>(), tops = List<Face>()
  var water: List<Face> = [frame_of(tile).floor(water_level, rectangle(-bank, bank, -bank, bank))]
  for side in all_round(tile.at) {
    walls.push(side.front(1.0, rectangle(-1.0, 1.0, -F64(arch_depth), water_level)))
    tops.push(side.floor(0.0, rectangle(bank, 1.0, bank, 1.0)))
    between_posts = rectangle(bank, 1.0, -bank, bank)
    if tile.is_open_on(side.heading) {
      inner.push(side.front(bank, rectangle(-bank, bank, water_level, 0.0)).flipped())
      outer.push(side.front(1.0, rectangle(-1.0, 1.0, water_level, 0.0)))
      tops.push(side.floor(0.0, between_posts))
      continue
    }

    water.push(side.floor(water_level, between_posts))
    for hand in [-1.0, 1.0] {
      inner.push(side.flank(hand * bank, rectangle(bank, 1.0, water_level, 0.0)).flipped())
      outer.push(side.front(1.0, rectangle(hand * bank, hand, water_level, 0.0)))
    }
  }

  var shapes = walls.map(face => Shape.stone(face)) + dressings(tile)
  shapes.push(:drawn(water, :water))
  if tile.fall > 0 { shapes.append(mills.plunge(tile)) }
  shapes.append((inner + outer + tops).map(face => Shape.stone(face)))
  frame_of(tile).solid(shapes)
}
