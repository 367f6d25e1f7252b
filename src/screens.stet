// A menu as the checkout shows it: in pages, with a name on every tile.
part proofs/counting_pages

import json { Json }
import ./names { Name, Plu }
import ./taps { is_within, takes_the_best_tile, taps_behind, taps_to }
import ./tiles { Menu, PageSize, Tile }

pub type ShownTile = blank | item(ShownItem) | menu(Screen)
pub data ShownItem { plu: Plu, name: Name, is_pinned: Bool }
pub data Screen { name: Name, is_pinned: Bool, pages: List<List<ShownTile>> }
pub ShownTile is Json { tag = :member("type") }
pub Screen is Json

// Whether no page of this screen, or of any behind it, holds more tiles than fit.
pub spec fn fits(screen: Screen, page_size: PageSize) -> Bool {
  every page in screen.pages {
    page.size <= page_size and every shown in page {
      if shown is :menu(inner) { fits(inner, page_size) }
    }
  }
}

// Whether each item on this screen, or on any behind it, is in `item_names` and has that name.
pub spec fn has_names(screen: Screen, item_names: Map<Plu, Name>) -> Bool {
  every page in screen.pages {
    every shown in page {
      match shown {
        :blank => true
        :item(item) => item_names.get(item.plu) == item.name
        :menu(inner) => has_names(inner, item_names)
      }
    }
  }
}

// Whether a shopper who has only these pages to go by can ring the item up in at most `most` taps.
pub spec fn can_ring_up(screen: Screen, plu: Plu, most: Int) -> Bool {
  any turns, page in screen.pages {
    any shown in page {
      match shown {
        :blank => false
        :item(item) => item.plu == plu and turns + 1 <= most
        :menu(inner) => can_ring_up(inner, plu, most - turns - 1)
      }
    }
  }
}

// Whether the item can be rung up in that many taps, and in no fewer.
pub spec fn takes(screen: Screen, plu: Plu, taps: Int) -> Bool {
  can_ring_up(screen, plu, taps) and not can_ring_up(screen, plu, taps - 1)
}

// Whether each of the menu's tiles is on the page and in the position that its slot gives, and
// there are no others.
pub spec fn shows(screen: Screen, menu: Menu, page_size: PageSize) -> Bool {
  screen.name == menu.name
    and screen.is_pinned == menu.is_pinned
    and screen.pages.size == menu.tiles.size.ceil_div(page_size)
    and (every number, page in screen.pages { number * page_size + page.size <= menu.tiles.size })
    and every slot in 0..menu.tiles.size {
      slot / page_size < screen.pages.size
        and slot % page_size < screen.pages[slot / page_size].size
        and shows_tile(
          screen.pages[slot / page_size][slot % page_size],
          menu.tiles[slot],
          page_size,
        )
    }
}

pub spec fn shows_tile(shown: ShownTile, tile: Tile, page_size: PageSize) -> Bool {
  match tile {
    :blank => shown is :blank
    :item(item) => shown is :item(it) and it.plu == item.plu and it.is_pinned == item.is_pinned
    :menu(menu) => shown is :menu(screen) and shows(screen, menu, page_size)
  }
}

// `item_names` has a name for every item in the menu.
pub fn show(menu: Menu, page_size: PageSize, item_names: Map<Plu, Name>) -> Screen {
  claim fits(result, page_size) and shows(result, menu, page_size)
  claim has_names(result, item_names)
  claim every plu: Plu {
    if taps_to(menu.tiles, page_size, plu) is some(count) { takes(result, plu, count) }
  }

  var shown = List<ShownTile>()
  for slot, tile in menu.tiles {
    invariant every at in 0..slot { shows_tile(shown[at], menu.tiles[at], page_size) }
    invariant every each in shown {
      match each {
        :blank => true
        :item(item) => item_names.get(item.plu) == item.name
        :menu(inner) => fits(inner, page_size) and has_names(inner, item_names)
      }
    }

    shown.push(match tile {
      :blank => :blank
      :item(item) =>
        :item(ShownItem { plu: item.plu, name: item_names[item.plu], is_pinned: item.is_pinned })
      :menu(inner) => :menu(show(inner, page_size, item_names))
    })
  }

  screen = Screen {
    name: menu.name,
    is_pinned: menu.is_pinned,
    pages: tiles.pages(shown, page_size),
  }

  proof pages_take_the_counted_taps(screen, menu, page_size)
  screen
}
