// Why a shopper who turns a screen's pages takes the taps that were counted from its menu's slots.
part of screens

spec fn is_in_reach(shown: ShownTile, plu: Plu, left: Int) -> Bool {
  match shown {
    :blank => false
    :item(item) => item.plu == plu and left >= 0
    :menu(inner) => can_ring_up(inner, plu, left)
  }
}

proof fn tile_agrees(shown: ShownTile, tile: Tile, page_size: PageSize, plu: Plu, left: Int) {
  require shows_tile(shown, tile, page_size)
  require if shown is :menu(screen) { fits(screen, page_size) }
  claim is_in_reach(shown, plu, left) == is_within(taps_behind(tile, page_size, plu), left)

  if tile is :menu(menu) and shown is :menu(screen) {
    screen_agrees(screen, menu, page_size, plu, left)
  }
}

proof fn screen_agrees(screen: Screen, menu: Menu, page_size: PageSize, plu: Plu, most: Int) {
  require shows(screen, menu, page_size) and fits(screen, page_size)
  claim can_ring_up(screen, plu, most) == is_within(taps_to(menu.tiles, page_size, plu), most)

  takes_the_best_tile(menu.tiles, page_size, plu, most)
  prove every slot in 0..menu.tiles.size {
    is_in_reach(screen.pages[slot / page_size][slot % page_size], plu, most - slot / page_size - 1)
      == is_within(taps_behind(menu.tiles[slot], page_size, plu), most - slot / page_size - 1)
  } by {
    tile_agrees(
      screen.pages[slot / page_size][slot % page_size],
      menu.tiles[slot],
      page_size,
      plu,
      most - slot / page_size - 1,
    )
  }

  prove every turns, page in screen.pages {
    every position, shown in page {
      if is_in_reach(shown, plu, most - turns - 1) {
        is_within(taps_to(menu.tiles, page_size, plu), most)
      }
    }
  } by {
    slot = turns * page_size + position
    prove slot < menu.tiles.size and slot / page_size == turns and slot % page_size == position
  }
}

proof fn pages_take_the_counted_taps(screen: Screen, menu: Menu, page_size: PageSize) {
  require shows(screen, menu, page_size) and fits(screen, page_size)
  claim every plu: Plu {
    if taps_to(menu.tiles, page_size, plu) is some(count) { takes(screen, plu, count) }
  } by {
    count = taps_to(menu.tiles, page_size, plu) else 0
    screen_agrees(screen, menu, page_size, plu, count)
    screen_agrees(screen, menu, page_size, plu, count - 1)  // One tap fewer isn't enough.
  }
}

proof fn more_taps_are_enough(screen: Screen, plu: Plu, most: Int, more: Int) {
  require most <= more
  claim if can_ring_up(screen, plu, most) { can_ring_up(screen, plu, more) }

  prove every turns, page in screen.pages {
    every shown in page {
      if is_in_reach(shown, plu, most - turns - 1) { is_in_reach(shown, plu, more - turns - 1) }
    }
  } by {
    if shown is :menu(inner) {
      more_taps_are_enough(inner, plu, most - turns - 1, more - turns - 1)
    }
  }
}

pub proof fn an_item_takes_one_count(screen: Screen) {
  claim every plu: Plu, a: Int, b: Int {
    if takes(screen, plu, a) and takes(screen, plu, b) { a == b }
  } by {
    // The other way around is the same.
    if a < b { more_taps_are_enough(screen, plu, a, b - 1) }
  }
}
