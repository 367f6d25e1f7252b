// Why trimming each tile, and then skipping the menu or closing it up, follows layout_rules.stet.
part of layout

// Whether `kept` is an item or a blank just when that's all that `tile` comes down to.
spec fn shows_if_one_item(kept: Tile, tile: Tile, range: Set<Plu>) -> Bool {
  every plu: Plu {
    offers_only(tile, plu, range) == (kept is :blank or (kept is :item(item) and item.plu == plu))
  }
}

// Whether each tile has been replaced by the store's version of it, or by a blank, in the same
// slot.
spec fn are_trimmed(kept: [Tile], tiles: [Tile], range: Set<Plu>) -> Bool {
  kept.size == tiles.size and every slot in 0..tiles.size {
    is_as_quick(kept[slot], tiles[slot], range)
      and shows_if_one_item(kept[slot], tiles[slot], range)
      and if is_choice(tiles[slot], range) {
        kept[slot] is not :blank
          and kept[slot].is_pinned() == tiles[slot].is_pinned()
          and stands_for(kept[slot], tiles[slot], range)
      } else {
        kept[slot] is :blank
      }
  }
}

proof fn counts_choices(kept: [Tile], tiles: [Tile], range: Set<Plu>) {
  require are_trimmed(kept, tiles, range)
  claim kept.count(tile => tile.is_movable()) == unpinned_choices(tiles, range)
  claim kept.count(tile => tile is not :blank)
    == unpinned_choices(tiles, range) + kept.count(tile => tile.is_pinned())

  if not tiles.is_empty() {
    counts_choices(kept[..kept.size - 1], tiles[..tiles.size - 1], range)
  }
}

proof fn own_pin_is_ignored(a: Tile, b: Tile, tile: Tile, range: Set<Plu>) {
  require differ_only_in_pin(a, b) and stands_for(a, tile, range)
  claim stands_for(b, tile, range)

  if tile is :menu(menu) and is_skipped(menu, range) {
    prove every inner in menu.tiles {
      if is_choice(inner, range) { stands_for(b, inner, range) }
    } by {
      own_pin_is_ignored(a, b, inner, range)
    }
  }
}

spec fn differ_only_in_pin(a: Tile, b: Tile) -> Bool {
  match a {
    :blank => b is :blank
    :item(item) => b is :item(same) and same.plu == item.plu
    :menu(menu) => b is :menu(same) and same.name == menu.name and identical(same.tiles, menu.tiles)
  }
}

spec fn is_all_that_is_left(only: Tile, kept: [Tile]) -> Bool {
  only is not :blank and kept.has(only) and every tile in kept { tile is :blank or tile == only }
}

proof fn skipping_keeps_the_choice(
  kept: [Tile],
  menu: Menu,
  range: Set<Plu>,
  only: Tile,
  moved: Tile,
) {
  require are_trimmed(kept, menu.tiles, range)
  require is_all_that_is_left(only, kept) and not only.is_pinned()
  require only is :item(_) or kept.count(tile => tile is not :blank) == 1
  require differ_only_in_pin(only, moved)
  claim stands_for(moved, :menu(menu), range)

  // The tile that's left is head office's only choice, so the menu is one to skip.
  prove is_skipped(menu, range) and stands_for(only, :menu(menu), range)

  own_pin_is_ignored(only, moved, :menu(menu), range)
}

spec fn is_not_one_item(kept: [Tile]) -> Bool {
  every plu: Plu {
    any tile in kept {
      tile.is_pinned() or tile is :menu(_) or (tile is :item(item) and item.plu != plu)
    }
  }
}

proof fn what_stays_is_not_one_item(kept: [Tile], menu: Menu, range: Set<Plu>, closed: Menu) {
  require are_trimmed(kept, menu.tiles, range) and is_not_one_item(kept)
  require kept.count(tile => tile is not :blank) >= 2 or any tile in kept { tile.is_pinned() }
  require every tile in kept { is_tidy(tile) } and closed.tiles == closed_up(kept)
  claim every plu: Plu { not offers_only(:menu(menu), plu, range) }
  claim every plu: Plu { has_more_than(:menu(closed), plu) }
  claim is_tidy(:menu(closed))

  repeats.closing_up_deals_the_firsts(kept)
  repeats.closing_up_loses_no_choice(kept, closed.tiles)
}

proof fn closing_up_shows_items_once(kept: [Tile], closed: Menu) {
  require closed.tiles == closed_up(kept) and every tile in kept { shows_items_once(tile) }
  claim shows_items_once(:menu(closed))

  repeats.closing_up_loses_no_choice(kept, closed.tiles)
  prove every slot, inner in closed.tiles {
    every earlier in 0..slot {
      not (inner.is_movable() and inner is :item(_) and is_like(closed.tiles[earlier], inner))
    }
  } by {
    repeats.no_repeat_is_left(kept, closed.tiles, slot)
  }
}

// The code and the rule agree on whether the tile in this slot is the next to be placed.
proof fn places_the_next(kept: [Tile], tiles: [Tile], range: Set<Plu>, closed: [Tile], slot: Int) {
  require are_trimmed(kept, tiles, range) and closed == closed_up(kept) and 0 <= slot < tiles.size

  spec before = firsts(kept, movable(kept[..slot]))
  spec after = firsts(kept, movable(kept[..slot + 1]))
  claim after
    == if is_placed(tiles[slot], closed, before.size, range) {
      before + [kept[slot]]
    } else {
      before
    }

  claim after.is_prefix_of(movable(closed))

  repeats.closing_up_deals_the_firsts(kept)
  prove movable(kept[..slot + 1]).is_prefix_of(movable(kept))

  repeats.firsts_only_grow(kept, movable(kept), movable(kept[..slot + 1]).size)
  repeats.ahead_stays_ahead(kept, closed, before, movable(closed))
}

proof fn counts_the_firsts(
  kept: [Tile],
  tiles: [Tile],
  range: Set<Plu>,
  closed: [Tile],
  slot: Int,
) {
  require are_trimmed(kept, tiles, range) and closed == closed_up(kept) and 0 <= slot <= tiles.size
  claim count_placed(tiles[..slot], closed, range) == firsts(kept, movable(kept[..slot])).size
  decreases slot

  if slot > 0 {
    counts_the_firsts(kept, tiles, range, closed, slot - 1)
    places_the_next(kept, tiles, range, closed, slot - 1)
  }
}

proof fn closing_up_keeps_choices(kept: [Tile], tiles: [Tile], range: Set<Plu>, closed: [Tile]) {
  require are_trimmed(kept, tiles, range) and closed == closed_up(kept)
  claim keeps_pins(closed, tiles, range)
  claim keeps_order(closed, tiles, range)
  claim has_no_gaps(closed)

  repeats.closing_up_deals_the_firsts(kept)
  counts_the_firsts(kept, tiles, range, closed, tiles.size)
  prove every slot, tile in tiles {
    placed = count_placed(tiles[..slot], closed, range)
    if is_placed(tile, closed, placed, range) { movable(closed).get(placed) == kept[slot] }
  } by {
    places_the_next(kept, tiles, range, closed, slot)
  }
}

// ## Taps

proof fn skipping_adds_no_tap(kept: [Tile], menu: Menu, range: Set<Plu>, only: Tile, moved: Tile) {
  require are_trimmed(kept, menu.tiles, range)
  require is_all_that_is_left(only, kept) and differ_only_in_pin(only, moved)
  claim is_as_quick(moved, :menu(menu), range)

  prove every page_size: PageSize, plu: Plu {
    if range.has(plu) {
      is_no_slower(taps_behind(only, page_size, plu), taps_to(menu.tiles, page_size, plu))
    }
  } by {
    takes_the_best_tile(menu.tiles, page_size, plu, taps_to(menu.tiles, page_size, plu) else 0)
  }
}

proof fn closing_up_adds_no_tap(kept: [Tile], menu: Menu, range: Set<Plu>, closed: Menu) {
  require are_trimmed(kept, menu.tiles, range) and closed.tiles == closed_up(kept)
  claim is_as_quick(:menu(closed), :menu(menu), range)

  closing_up_moves_nothing_back(kept)
  repeats.leaving_out_adds_no_tap(kept)
  prove every page_size: PageSize, plu: Plu {
    if range.has(plu) {
      is_no_slower(taps_to(closed.tiles, page_size, plu), taps_to(menu.tiles, page_size, plu))
    }
  } by {
    most = taps_to(menu.tiles, page_size, plu) else 0
    takes_the_best_tile(menu.tiles, page_size, plu, most)
    takes_the_best_tile(dealt(kept, movable(kept)), page_size, plu, most)
  }
}

// Whether each tile has kept its slot, though a submenu may have more tiles at its end.
spec fn only_grows(tiles: [Tile], grown: [Tile]) -> Bool {
  tiles.size <= grown.size and every slot, tile in tiles {
    grown[slot] == tile
      or (tile is :menu(own) and grown[slot] is :menu(more) and own.tiles.is_prefix_of(more.tiles))
  }
}

proof fn growing_adds_no_tap(tiles: [Tile], grown: [Tile], page_size: PageSize, plu: Plu) {
  require only_grows(tiles, grown)
  claim is_no_slower(taps_to(grown, page_size, plu), taps_to(tiles, page_size, plu))

  prove every slot, tile in tiles {
    is_no_slower(taps_behind(grown[slot], page_size, plu), taps_behind(tile, page_size, plu))
  } by {
    if tile is :menu(own) and grown[slot] is :menu(more) {
      behind = taps_to(own.tiles, page_size, plu) else 0
      takes_the_best_tile(own.tiles, page_size, plu, behind)
      takes_the_best_tile(more.tiles, page_size, plu, behind)
    }
  }

  most = taps_to(tiles, page_size, plu) else 0
  takes_the_best_tile(grown, page_size, plu, most)
}

proof fn what_stands_for_a_choice_has_no_gaps(kept: Menu, tile: Tile, range: Set<Plu>) {
  require stands_for(:menu(kept), tile, range)
  claim has_no_gaps(kept.tiles)

  if tile is :menu(menu) and is_skipped(menu, range) {
    if menu.tiles.find_where(inner => is_choice(inner, range)) is some(at) {
      what_stands_for_a_choice_has_no_gaps(kept, menu.tiles[at], range)
    }
  }
}
