// What dealing tiles around the pins does to their slots and their order.
part of tiles

pub proof fn dealing_keeps_pins(tiles: [Tile], waiting: [Tile]) {
  require every tile in waiting { not tile.is_pinned() }
  claim has_same_pins(tiles, dealt(tiles, waiting))

  if tiles.any(tile => tile.is_pinned()) {
    if tiles[0].is_pinned() or waiting.is_empty() {
      dealing_keeps_pins(tiles[1..], waiting)
    } else {
      dealing_keeps_pins(tiles[1..], waiting[1..])
    }
  }
}

pub proof fn dealing_keeps_order(tiles: [Tile], waiting: [Tile]) {
  require every tile in waiting { tile.is_movable() }
  claim movable(dealt(tiles, waiting)) == waiting

  if tiles.any(tile => tile.is_pinned()) {
    if tiles[0].is_pinned() or waiting.is_empty() {
      dealing_keeps_order(tiles[1..], waiting)
    } else {
      dealing_keeps_order(tiles[1..], waiting[1..])
    }
  }
}

pub proof fn dealing_leaves_no_gaps(tiles: [Tile], waiting: [Tile]) {
  require every tile in waiting { tile.is_movable() }
  claim has_no_gaps(dealt(tiles, waiting))
  claim if waiting.is_empty() {
    every tile in dealt(tiles, waiting) { not tile.is_movable() }
  }

  claim if tiles.any(tile => tile.is_pinned()) { dealt(tiles, waiting).size > 0 }

  if tiles.any(tile => tile.is_pinned()) {
    if tiles[0].is_pinned() or waiting.is_empty() {
      dealing_leaves_no_gaps(tiles[1..], waiting)
    } else {
      dealing_leaves_no_gaps(tiles[1..], waiting[1..])
    }
  }
}

// The waiting tile `at` lands in the first `slots`, if their pins leave it room.
pub proof fn lands_early(tiles: [Tile], waiting: [Tile], at: Int, slots: Int) {
  require 0 <= at < waiting.size and slots >= 0
  require at + tiles[..min(slots, tiles.size)].count(tile => tile.is_pinned()) < slots
  claim any slot in 0..min(slots, dealt(tiles, waiting).size) {
    dealt(tiles, waiting)[slot] == waiting[at]
  }

  if tiles.any(tile => tile.is_pinned()) {
    if tiles[0].is_pinned() {
      lands_early(tiles[1..], waiting, at, slots - 1)
    } else if at > 0 {
      lands_early(tiles[1..], waiting[1..], at - 1, slots - 1)
    }
  }
}

// Where a tile is among those that can move.
pub proof fn place_in_order(tiles: [Tile], slot: Int) {
  require 0 <= slot < tiles.size and tiles[slot].is_movable()

  spec at = tiles[..slot].count(tile => tile.is_movable())
  claim at < movable(tiles).size and movable(tiles)[at] == tiles[slot]
  claim at + tiles[..slot + 1].count(tile => tile.is_pinned()) <= slot

  if slot < tiles.size - 1 { place_in_order(tiles[..tiles.size - 1], slot) }
}

pub proof fn closing_up_moves_nothing_back(tiles: [Tile]) {
  spec closed = dealt(tiles, movable(tiles))
  claim every slot, tile in tiles {
    tile is :blank or any at in 0..min(slot + 1, closed.size) { closed[at] == tile }
  }

  dealing_keeps_pins(tiles, movable(tiles))
  prove every slot, tile in tiles {
    if tile.is_movable() {
      any at in 0..min(slot + 1, closed.size) { closed[at] == tile }
    }
  } by {
    place_in_order(tiles, slot)
    lands_early(tiles, movable(tiles), tiles[..slot].count(each => each.is_movable()), slot + 1)
  }
}

pub proof fn closed_tiles_stay(tiles: [Tile]) {
  require has_no_gaps(tiles)
  claim dealt(tiles, movable(tiles)) == tiles

  if not tiles.is_empty() { closed_tiles_stay(tiles[1..]) }
}

// Without the first of the waiting tiles, no other lands any later.
pub proof fn one_fewer_moves_nothing_back(tiles: [Tile], first: Tile, waiting: [Tile], slot: Int) {
  spec more = dealt(tiles, [first] + waiting)
  spec fewer = dealt(tiles, waiting)

  require 0 <= slot < more.size

  claim more[slot] is :blank
    or more[slot] == first
    or any at in 0..min(slot + 1, fewer.size) { fewer[at] == more[slot] }

  if tiles.any(tile => tile.is_pinned()) and slot > 0 {
    if tiles[0].is_pinned() {
      one_fewer_moves_nothing_back(tiles[1..], first, waiting, slot - 1)
    } else if not waiting.is_empty() {
      one_fewer_moves_nothing_back(tiles[1..], waiting[0], waiting[1..], slot - 1)
    }
  }
}
