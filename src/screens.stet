// A menu as the checkout shows it: in pages, with a name on every tile.
import json { Json }
import ./names { Name, Plu }
import ./tiles { Menu, PageSize, Tile }

pub type ShownTile = blank | item(ShownItem) | menu(Screen)
pub data ShownItem { plu: Plu, name: Name, is_pinned: Bool }
pub data Screen { name: Name, is_pinned: Bool, pages: List<List<ShownTile>> }
pub ShownTile is Json { tag = :member("type") }
pub Screen is Json

// Whether no page of this screen, or of any behind it, holds more tiles than fit.
pub spec fn fits(screen: Screen, page_size: PageSize) -> Bool {
  every page in screen.pages {
    page.size <= page_size and every shown in page {
      if shown is :menu(inner) { fits(inner, page_size) }
    }
  }
}

// Whether each of the menu's tiles is on the page and in the position that its slot gives, and
// there are no others.
pub spec fn shows(screen: Screen, menu: Menu, page_size: PageSize) -> Bool {
  screen.name == menu.name
    and screen.is_pinned == menu.is_pinned
    and screen.pages.size == menu.tiles.size.ceil_div(page_size)
    and (every number, page in screen.pages { number * page_size + page.size <= menu.tiles.size })
    and every slot in 0..menu.tiles.size {
      slot / page_size < screen.pages.size
        and slot % page_size < screen.pages[slot / page_size].size
        and shows_tile(
          screen.pages[slot / page_size][slot % page_size],
          menu.tiles[slot],
          page_size,
        )
    }
}

pub spec fn shows_tile(shown: ShownTile, tile: Tile, page_size: PageSize) -> Bool {
  match tile {
    :blank => shown is :blank
    :item(item) => shown is :item(it) and it.plu == item.plu and it.is_pinned == item.is_pinned
    :menu(menu) => shown is :menu(screen) and shows(screen, menu, page_size)
  }
}

// `item_names` has a name for every item in the menu.
pub fn show(menu: Menu, page_size: PageSize, item_names: Map<Plu, Name>) -> Screen {
  claim fits(result, page_size) and shows(result, menu, page_size)

  var shown = List<ShownTile>()
  for slot, tile in menu.tiles {
    invariant shown.size == slot
    invariant every at in 0..slot { shows_tile(shown[at], menu.tiles[at], page_size) }
    invariant every each in shown {
      if each is :menu(inner) { fits(inner, page_size) }
    }

    shown.push(match tile {
      :blank => :blank
      :item(item) =>
        :item(ShownItem { plu: item.plu, name: item_names[item.plu], is_pinned: item.is_pinned })
      :menu(inner) => :menu(show(inner, page_size, item_names))
    })
  }

  Screen { name: menu.name, is_pinned: menu.is_pinned, pages: tiles.pages(shown, page_size) }
}
