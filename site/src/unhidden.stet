// The rule that no masonry, wheel or falling water hides a false joint. structure.stet has the
// checks that keep it.
//
// Nothing here is run, and it calls none of those checks' code, so one slip can't change both.
import ./circuit { FalseJoint, Tile, is_joint_of }
import ./sight { Block, is_in_the_way }
import ./structure { Storey, Support }

pub spec fn joints_are_in_view(storeys: [Storey]) -> Bool {
  opaque
  every floor, storey in storeys {
    spares_own_joint(storey) and every other_floor, other in storeys {
      other_floor == floor or spares_joint_of(storey, other)
    }
  }
}

spec fn spares_own_joint(storey: Storey) -> Bool {
  opaque
  every joint: FalseJoint {
    if is_joint_of(joint, storey.circuit) { rest_spares(storey, joint) }
  }
}

spec fn spares_joint_of(storey: Storey, other: Storey) -> Bool {
  opaque
  every joint: FalseJoint {
    if is_joint_of(joint, other.circuit) { spares(storey, joint) }
  }
}

pub spec fn spares(storey: Storey, joint: FalseJoint) -> Bool {
  opaque
  (every tile in storey.circuit.tiles { tile_spares(tile, joint) })
    and (every tile in storey.circuit.tiles { mill_spares(tile, joint) })
    and every support in storey.supports { support_spares(support, joint) }
}

// The first three tiles of a route and the last two are the joint itself. This is about the rest.
pub spec fn rest_spares(storey: Storey, joint: FalseJoint) -> Bool {
  opaque
  tiles = storey.circuit.tiles
  (every i in 3..tiles.size - 2 { tile_spares(tiles[i], joint) })
    and (every tile in tiles { mill_spares(tile, joint) })
    and every support in storey.supports { support_spares(support, joint) }
}

spec fn tile_spares(tile: Tile, joint: FalseJoint) -> Bool {
  every room: Block {
    if is_room_of_tile(room, tile) { not is_in_the_way(room, joint) }
  }
}

pub spec fn mill_spares(tile: Tile, joint: FalseJoint) -> Bool {
  tile.fall == 0 or every room: Block {
    if is_room_of_fall(room, tile) or is_room_of_wheel(room, tile) {
      not is_in_the_way(room, joint)
    }
  }
}

spec fn support_spares(support: Support, joint: FalseJoint) -> Bool {
  every room: Block {
    if is_room_of_support(room, support) { not is_in_the_way(room, joint) }
  }
}

// A tile has three units of arch under its lower edge, and two of headroom over its higher one.
pub spec fn is_room_of_tile(room: Block, tile: Tile) -> Bool {
  (entered, left) = (tile.at.z, tile.at.z + tile.slope.rise)
  (room.x == tile.at.x and room.y == tile.at.y)
    and (room.bottom == min(entered, left) - 3 and room.top == max(entered, left) + 2)
}

// A fall has all of its tile's column, from its foot up to its lip.
pub spec fn is_room_of_fall(room: Block, foot: Tile) -> Bool {
  (room.x == foot.at.x and room.y == foot.at.y)
    and (room.bottom == foot.at.z and room.top == foot.at.z + foot.fall)
}

// Its wheel reaches back into the column that the water comes from, from one unit below the foot to
// four above.
pub spec fn is_room_of_wheel(room: Block, foot: Tile) -> Bool {
  (room.x == foot.at.x - 2 * foot.enters.dx and room.y == foot.at.y - 2 * foot.enters.dy)
    and (room.bottom == foot.at.z - 1 and room.top == foot.at.z + 4)
}

// A support reaches from its foot up to the underside of its landing.
pub spec fn is_room_of_support(room: Block, support: Support) -> Bool {
  foot = match support.foot {
    :ground => 0
    :landing(height) => height
    :corbel => support.landing.z - 5
  }

  (room.x == support.landing.x and room.y == support.landing.y)
    and (room.bottom == foot and room.top == support.landing.z - 3)
}

// If a tower's joints are all in view, they still are with such a storey on top.
pub spec fn can_be_added(storey: Storey, others: [Storey]) -> Bool {
  opaque
  spares_own_joint(storey) and every other in others {
    spares_joint_of(storey, other) and spares_joint_of(other, storey)
  }
}
