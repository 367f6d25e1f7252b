// Why closing a menu up leaves out just the repeats, and moves nothing back.
part of repeats

// Whether the `placed` tiles and the pins fill the slots ahead of `landing`, and `shown` has their
// items.
spec fn has_reached(landing: Int, shown: Set<Plu>, tiles: [Tile], placed: [Tile]) -> Bool {
  0 <= landing <= tiles.size
    and tiles[..landing].count(each => not each.is_pinned()) == placed.size
    and every plu: Plu {
      shown.has(plu)
        == ((any tile in placed { tile is :item(item) and item.plu == plu })
          or any slot in 0..landing {
            tiles[slot] is :item(pin) and pin.is_pinned and pin.plu == plu
          })
    }
}

// A slot is no later than a free one just when it has no more free slots ahead of it.
proof fn free_slots_ahead(tiles: [Tile], free: Int) {
  require 0 <= free < tiles.size and not tiles[free].is_pinned()
  claim every slot in 0..tiles.size {
    (slot <= free)
      == (tiles[..slot].count(each => not each.is_pinned())
        <= tiles[..free].count(each => not each.is_pinned()))
  }
}

proof fn shown_is_ahead(landing: Int, shown: Set<Plu>, tiles: [Tile], placed: [Tile]) {
  require has_reached(landing, shown, tiles, placed)
  require landing < tiles.size and not tiles[landing].is_pinned()
  claim every plu: Plu { shown.has(plu) == is_ahead(plu, tiles, placed, placed.size) }

  free_slots_ahead(tiles, landing)  // The pins that were passed are just those that are ahead.
}

proof fn same_pins_deal_alike(a: [Tile], b: [Tile], waiting: [Tile]) {
  require a.size == b.size and has_same_pins(a, b)
  claim dealt(a, waiting) == dealt(b, waiting)

  if a.any(tile => tile.is_pinned()) {
    if a[0].is_pinned() or waiting.is_empty() {
      same_pins_deal_alike(a[1..], b[1..], waiting)
    } else {
      same_pins_deal_alike(a[1..], b[1..], waiting[1..])
    }
  }
}

proof fn same_pins_count_alike(a: [Tile], b: [Tile], slots: Int) {
  require has_same_pins(a, b) and slots >= 0
  claim a[..min(slots, a.size)].count(tile => tile.is_pinned())
    == b[..min(slots, b.size)].count(tile => tile.is_pinned())
  claim if slots <= a.size and slots <= b.size {
    a[..slots].count(each => not each.is_pinned()) == b[..slots].count(each => not each.is_pinned())
  }

  decreases slots

  if slots > 0 { same_pins_count_alike(a, b, slots - 1) }
}

// What's ahead of a slot doesn't depend on the unpinned tiles that are dealt after it.
pub proof fn ahead_stays_ahead(a: [Tile], b: [Tile], before: [Tile], all: [Tile]) {
  require has_same_pins(a, b) and before.is_prefix_of(all)
  claim every plu: Plu {
    is_ahead(plu, a, before, before.size) == is_ahead(plu, b, all, before.size)
  }
}

pub proof fn firsts_only_grow(pins: [Tile], waiting: [Tile], count: Int) {
  require 0 <= count <= waiting.size
  claim firsts(pins, waiting[..count]).is_prefix_of(firsts(pins, waiting))

  if count < waiting.size { firsts_only_grow(pins, waiting[..waiting.size - 1], count) }
}

proof fn firsts_are_not_repeats(pins: [Tile], waiting: [Tile], at: Int) {
  spec kept = firsts(pins, waiting)

  require 0 <= at < kept.size

  claim if kept[at] is :item(item) { not is_ahead(item.plu, pins, kept, at) }

  spec before = firsts(pins, waiting[..waiting.size - 1])
  if at < before.size {
    firsts_are_not_repeats(pins, waiting[..waiting.size - 1], at)
  }
}

// With no gaps, each free slot ahead of an unpinned tile holds another.
proof fn free_slots_are_filled(tiles: [Tile], slot: Int) {
  require 0 <= slot <= tiles.size and every at in 0..slot { tiles[at] is not :blank }
  claim tiles[..slot].count(each => not each.is_pinned())
    == tiles[..slot].count(tile => tile.is_movable())
}

pub proof fn closing_up_deals_the_firsts(tiles: [Tile]) {
  claim has_same_pins(tiles, closed_up(tiles)) and has_no_gaps(closed_up(tiles))
  claim movable(closed_up(tiles)) == firsts(tiles, movable(tiles))

  dealing_keeps_pins(tiles, firsts(tiles, movable(tiles)))
  dealing_keeps_order(tiles, firsts(tiles, movable(tiles)))
  dealing_leaves_no_gaps(tiles, firsts(tiles, movable(tiles)))
}

// Whether both lead to the same items in the same taps.
pub spec fn is_like(a: Tile, b: Tile) -> Bool {
  a == b or (a is :item(one) and b is :item(other) and one.plu == other.plu)
}

pub proof fn no_repeat_is_left(tiles: [Tile], closed: [Tile], slot: Int) {
  require closed == closed_up(tiles) and 0 <= slot < closed.size
  claim if closed[slot] is :item(item) and not item.is_pinned {
    every earlier in 0..slot { not is_like(closed[earlier], closed[slot]) }
  }

  if closed[slot] is :item(item) and not item.is_pinned {
    spec place = closed[..slot].count(tile => tile.is_movable())
    closing_up_deals_the_firsts(tiles)
    place_in_order(closed, slot)
    firsts_are_not_repeats(tiles, movable(tiles), place)
    prove every earlier in 0..slot { not is_like(closed[earlier], closed[slot]) } by {
      if closed[earlier].is_movable() {
        place_in_order(closed, earlier)
        prove closed[..earlier].count(tile => tile.is_movable()) < place
      } else if closed[earlier].is_pinned() {
        free_slots_ahead(closed, slot)
        same_pins_count_alike(tiles, closed, earlier)
      }
    }
  }
}

proof fn each_is_first_or_behind_a_pin(pins: [Tile], waiting: [Tile], at: Int) {
  require 0 <= at < waiting.size

  spec kept = firsts(pins, waiting)
  claim (any first in 0..min(at + 1, kept.size) { is_like(kept[first], waiting[at]) })
    or any slot, pin in pins {
      pin.is_pinned()
        and is_like(pin, waiting[at])
        and pins[..slot].count(each => not each.is_pinned()) <= at
    }

  if at < waiting.size - 1 {
    each_is_first_or_behind_a_pin(pins, waiting[..waiting.size - 1], at)
  }
}

proof fn leaving_out_moves_nothing_back(tiles: [Tile], all: [Tile], closed: [Tile], slot: Int) {
  require all == dealt(tiles, movable(tiles)) and closed == closed_up(tiles)
  require 0 <= slot < all.size and all[slot] is not :blank
  claim any at in 0..min(slot + 1, closed.size) { is_like(closed[at], all[slot]) }

  closing_up_deals_the_firsts(tiles)
  dealing_keeps_pins(tiles, movable(tiles))
  if all[slot].is_movable() {
    dealing_keeps_order(tiles, movable(tiles))
    dealing_leaves_no_gaps(tiles, movable(tiles))
    place_in_order(all, slot)
    spec place = all[..slot].count(tile => tile.is_movable())
    spec kept = firsts(tiles, movable(tiles))
    each_is_first_or_behind_a_pin(tiles, movable(tiles), place)
    prove every first in 0..min(place + 1, kept.size) {
      any at in 0..min(slot + 1, closed.size) { closed[at] == kept[first] }
    } by {
      same_pins_count_alike(tiles, all, slot + 1)
      lands_early(tiles, kept, first, slot + 1)
    }

    prove every at, pin in tiles {
      if pin.is_pinned() and tiles[..at].count(each => not each.is_pinned()) <= place { at <= slot }
    } by {
      free_slots_are_filled(all, slot)
      free_slots_ahead(all, slot)
      same_pins_count_alike(tiles, all, at)
    }
  }
}

pub proof fn leaving_out_adds_no_tap(tiles: [Tile]) {
  spec all = dealt(tiles, movable(tiles))
  spec closed = closed_up(tiles)
  claim every page_size: PageSize, plu: Plu {
    is_no_slower(taps_to(closed, page_size, plu), taps_to(all, page_size, plu))
  } by {
    most = taps_to(all, page_size, plu) else 0
    takes_the_best_tile(all, page_size, plu, most)
    takes_the_best_tile(closed, page_size, plu, most)
    prove every slot, tile in all {
      if is_within(taps_behind(tile, page_size, plu), most - slot / page_size - 1) {
        is_within(taps_to(closed, page_size, plu), most)
      }
    } by {
      leaving_out_moves_nothing_back(tiles, all, closed, slot)
    }
  }
}

proof fn firsts_lose_no_choice(pins: [Tile], waiting: [Tile]) {
  require every tile in pins { not tile.is_pinned() }
  claim if not waiting.is_empty() { firsts(pins, waiting).first() == waiting[0] }
  claim firsts(pins, waiting).size >= 2
    or waiting.size < 2
    or (waiting[0] is :item(_) and every tile in waiting { is_like(tile, waiting[0]) })

  if not waiting.is_empty() { firsts_lose_no_choice(pins, waiting[..waiting.size - 1]) }
}

proof fn dealing_makes_up_no_tile(tiles: [Tile], closed: [Tile]) {
  require closed == closed_up(tiles)
  claim every tile in closed { tile is :blank or tiles.has(tile) }

  closing_up_deals_the_firsts(tiles)
}

pub proof fn closing_up_loses_no_choice(tiles: [Tile], closed: [Tile]) {
  require closed == closed_up(tiles)
  claim every tile in closed { tile is :blank or tiles.has(tile) }
  claim every tile in tiles {
    tile is :blank or any same in closed { is_like(same, tile) }
  }

  // A menu is only left with one tile if that's pinned, or it had just one choice to begin with.
  claim closed.count(tile => tile is not :blank) >= 2
    or (any tile in closed { tile.is_pinned() })
    or tiles.count(tile => tile is not :blank) < 2
    or any plu: Plu {
      every tile in tiles { tile is :blank or tile == :item(ItemTile { plu }) }
    }

  dealing_makes_up_no_tile(tiles, closed)
  closing_up_deals_the_firsts(tiles)
  closing_up_moves_nothing_back(tiles)
  spec all = dealt(tiles, movable(tiles))
  prove every slot, tile in all {
    tile is :blank or any same in closed { is_like(same, tile) }
  } by {
    if tile is not :blank { leaving_out_moves_nothing_back(tiles, all, closed, slot) }
  }

  if not tiles.any(tile => tile.is_pinned()) {
    firsts_lose_no_choice(tiles, movable(tiles))
    prove tiles.count(tile => tile is not :blank) == movable(tiles).size
    prove closed.count(tile => tile is not :blank) == closed.size
  }
}
