// How a store's menu has to correspond to head office's. Only claims use this. A tile is known by
// where it is and never by its name, since two menus may share one.
import ./names { Plu }
import ./tiles { Menu, Tile, has_no_gaps, movable }

// Whether the store sells the tile's item, or anything behind it.
pub spec fn is_choice(tile: Tile, range: Set<Plu>) -> Bool {
  match tile {
    :blank => false
    :item(item) => range.has(item.plu)
    :menu(menu) => any inner in menu.tiles { is_choice(inner, range) }
  }
}

pub spec fn is_pinned_choice(tile: Tile, range: Set<Plu>) -> Bool {
  is_choice(tile, range) and tile.is_pinned()
}

pub spec fn unpinned_choices(tiles: [Tile], range: Set<Plu>) -> Int {
  tiles.count(tile => is_choice(tile, range) and not tile.is_pinned())
}

// Whether the store sells no other item behind the tile, and no choice behind it is pinned.
pub spec fn offers_only(tile: Tile, plu: Plu, range: Set<Plu>) -> Bool {
  match tile {
    :blank => true
    :item(item) => item.plu == plu or not range.has(item.plu)
    :menu(menu) => every inner in menu.tiles {
      offers_only(inner, plu, range) and not is_pinned_choice(inner, range)
    }
  }
}

// A menu is skipped if one tile is left in it, or several that all come down to the same item.
pub spec fn is_skipped(menu: Menu, range: Set<Plu>) -> Bool {
  choices = unpinned_choices(menu.tiles, range)
  (choices == 1 or (choices > 1 and any plu: Plu { offers_only(:menu(menu), plu, range) }))
    and not any tile in menu.tiles { is_pinned_choice(tile, range) }
}

// Whether `kept` is the store's version of head office's `tile`: the same item, the same menu with
// all of its choices but the repeats, or a skipped menu's single choice. The menu around it decides
// if it's pinned.
pub spec fn stands_for(kept: Tile, tile: Tile, range: Set<Plu>) -> Bool {
  match tile {
    :blank => false
    :item(item) => kept is :item(same) and same.plu == item.plu
    :menu(menu) => if is_skipped(menu, range) {
      every inner in menu.tiles {
        if is_choice(inner, range) { stands_for(kept, inner, range) }
      }
    } else {
      kept is :menu(same)
        and same.name == menu.name
        and keeps_pins(same.tiles, menu.tiles, range)
        and keeps_order(same.tiles, menu.tiles, range)
        and has_no_gaps(same.tiles)
    }
  }
}

// Whether each pinned choice is in its own slot, and nothing else is pinned.
pub spec fn keeps_pins(kept: [Tile], tiles: [Tile], range: Set<Plu>) -> Bool {
  (every slot, tile in tiles {
    if is_pinned_choice(tile, range) {
      slot < kept.size and kept[slot].is_pinned() and stands_for(kept[slot], tile, range)
    }
  })
    and every slot, tile in kept {
      if tile.is_pinned() { slot < tiles.size and is_pinned_choice(tiles[slot], range) }
    }
}

// Whether the item has a tile ahead of the next free slot, once the first `placed` of the waiting
// tiles have been dealt around the pins.
pub spec fn is_ahead(plu: Plu, pins: [Tile], waiting: [Tile], placed: Int) -> Bool {
  (any at, tile in waiting { at < placed and tile is :item(item) and item.plu == plu })
    or any slot, tile in pins {
      tile is :item(pin)
        and pin.is_pinned
        and pin.plu == plu
        and pins[..slot].count(each => not each.is_pinned()) <= placed
    }
}

// Whether head office's `tile` is to be the next unpinned tile of `kept`, after `placed` others. It
// has to be an unpinned choice, and not come down to an item that has a tile ahead of that slot.
pub spec fn is_placed(tile: Tile, kept: [Tile], placed: Int, range: Set<Plu>) -> Bool {
  is_choice(tile, range) and not tile.is_pinned() and not any plu: Plu {
    offers_only(tile, plu, range) and is_ahead(plu, kept, movable(kept), placed)
  }
}

// How many of these tiles of head office's are to be unpinned tiles of `kept`.
pub spec fn count_placed(tiles: [Tile], kept: [Tile], range: Set<Plu>) -> Int {
  last = tiles.last() else return 0
  placed = count_placed(tiles[..tiles.size - 1], kept, range)
  if is_placed(last, kept, placed, range) { placed + 1 } else { placed }
}

// Whether the unpinned tiles are the unpinned choices that aren't repeats, one for one and in the
// same order.
pub spec fn keeps_order(kept: [Tile], tiles: [Tile], range: Set<Plu>) -> Bool {
  movable(kept).size == count_placed(tiles, kept, range) and every slot, tile in tiles {
    placed = count_placed(tiles[..slot], kept, range)
    if is_placed(tile, kept, placed, range) {
      movable(kept).get(placed) is some(same) and stands_for(same, tile, range)
    }
  }
}
