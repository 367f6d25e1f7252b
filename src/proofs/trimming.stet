// Why trimming each tile, and then skipping the menu or closing it up, follows layout_rules.stet.
part of layout

// Whether `kept` is an item or a blank just when that's all that `tile` comes down to.
spec fn shows_if_one_item(kept: Tile, tile: Tile, range: Set<Plu>) -> Bool {
  every plu: Plu {
    offers_only(tile, plu, range) == (kept is :blank or (kept is :item(item) and item.plu == plu))
  }
}

// Whether each tile has been replaced by the store's version of it, or by a blank, in the same
// slot.
spec fn are_trimmed(kept: [Tile], tiles: [Tile], range: Set<Plu>) -> Bool {
  kept.size == tiles.size and every slot in 0..tiles.size {
    is_as_quick(kept[slot], tiles[slot], range)
      and shows_if_one_item(kept[slot], tiles[slot], range)
      and if is_choice(tiles[slot], range) {
        kept[slot] is not :blank
          and kept[slot].is_pinned() == tiles[slot].is_pinned()
          and stands_for(kept[slot], tiles[slot], range)
      } else {
        kept[slot] is :blank
      }
  }
}

proof fn counts_choices(kept: [Tile], tiles: [Tile], range: Set<Plu>) {
  require are_trimmed(kept, tiles, range)
  claim kept.count(tile => tile.is_movable()) == unpinned_choices(tiles, range)
  claim kept.count(tile => tile is not :blank)
    == unpinned_choices(tiles, range) + kept.count(tile => tile.is_pinned())

  if not tiles.is_empty() {
    counts_choices(kept[..kept.size - 1], tiles[..tiles.size - 1], range)
  }
}

proof fn own_pin_is_ignored(a: Tile, b: Tile, tile: Tile, range: Set<Plu>) {
  require differ_only_in_pin(a, b) and stands_for(a, tile, range)
  claim stands_for(b, tile, range)

  if tile is :menu(menu) and is_skipped(menu, range) {
    prove every inner in menu.tiles {
      if is_choice(inner, range) { stands_for(b, inner, range) }
    } by {
      own_pin_is_ignored(a, b, inner, range)
    }
  }
}

spec fn differ_only_in_pin(a: Tile, b: Tile) -> Bool {
  match a {
    :blank => b is :blank
    :item(item) => b is :item(same) and same.plu == item.plu
    :menu(menu) => b is :menu(same) and same.name == menu.name and identical(same.tiles, menu.tiles)
  }
}

spec fn is_all_that_is_left(only: Tile, kept: [Tile]) -> Bool {
  only is not :blank and kept.has(only) and every tile in kept { tile is :blank or tile == only }
}

proof fn skipping_keeps_the_choice(
  kept: [Tile],
  menu: Menu,
  range: Set<Plu>,
  only: Tile,
  moved: Tile,
) {
  require are_trimmed(kept, menu.tiles, range)
  require is_all_that_is_left(only, kept) and not only.is_pinned()
  require only is :item(_) or kept.count(tile => tile is not :blank) == 1
  require differ_only_in_pin(only, moved)
  claim stands_for(moved, :menu(menu), range)

  // The tile that's left is head office's only choice, so the menu is one to skip.
  prove is_skipped(menu, range) and stands_for(only, :menu(menu), range)

  own_pin_is_ignored(only, moved, :menu(menu), range)
}

spec fn is_not_one_item(kept: [Tile]) -> Bool {
  every plu: Plu {
    any tile in kept {
      tile.is_pinned() or tile is :menu(_) or (tile is :item(item) and item.plu != plu)
    }
  }
}

proof fn what_stays_is_not_one_item(kept: [Tile], menu: Menu, range: Set<Plu>, closed: Menu) {
  require are_trimmed(kept, menu.tiles, range) and is_not_one_item(kept)
  require every tile in kept { is_tidy(tile) and (tile is :blank or closed.tiles.has(tile)) }
  claim every plu: Plu { not offers_only(:menu(menu), plu, range) }
  claim every plu: Plu { has_more_than(:menu(closed), plu) }
}

proof fn closing_up_keeps_choices(kept: [Tile], tiles: [Tile], range: Set<Plu>) {
  require are_trimmed(kept, tiles, range)

  spec closed = dealt(kept, movable(kept))
  claim keeps_pins(closed, tiles, range)
  claim keeps_order(closed, tiles, range)
  claim has_no_gaps(closed)

  dealing_keeps_pins(kept, movable(kept))
  dealing_keeps_order(kept, movable(kept))
  dealing_leaves_no_gaps(kept, movable(kept))
  counts_choices(kept, tiles, range)
  prove every slot, tile in tiles {
    if is_choice(tile, range) and not tile.is_pinned() {
      movable(kept).get(unpinned_choices(tiles[..slot], range)) == kept[slot]
    }
  } by {
    place_in_order(kept, slot)
  }
}

// ## Taps

proof fn skipping_adds_no_tap(kept: [Tile], menu: Menu, range: Set<Plu>, only: Tile, moved: Tile) {
  require are_trimmed(kept, menu.tiles, range)
  require is_all_that_is_left(only, kept) and differ_only_in_pin(only, moved)
  claim is_as_quick(moved, :menu(menu), range)

  prove every page_size: PageSize, plu: Plu {
    if range.has(plu) {
      is_no_slower(taps_behind(only, page_size, plu), taps_to(menu.tiles, page_size, plu))
    }
  } by {
    takes_the_best_tile(menu.tiles, page_size, plu, taps_to(menu.tiles, page_size, plu) else 0)
  }
}

proof fn closing_up_adds_no_tap(kept: [Tile], menu: Menu, range: Set<Plu>, closed: Menu) {
  require are_trimmed(kept, menu.tiles, range) and closed.tiles == dealt(kept, movable(kept))
  claim is_as_quick(:menu(closed), :menu(menu), range)

  closing_up_moves_nothing_back(kept)
  prove every page_size: PageSize, plu: Plu {
    if range.has(plu) {
      is_no_slower(taps_to(closed.tiles, page_size, plu), taps_to(menu.tiles, page_size, plu))
    }
  } by {
    most = taps_to(menu.tiles, page_size, plu) else 0
    takes_the_best_tile(menu.tiles, page_size, plu, most)
    takes_the_best_tile(closed.tiles, page_size, plu, most)
  }
}
