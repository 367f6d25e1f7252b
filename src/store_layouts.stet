// A store's pages, and the taps to each item. It's worked out afresh for each request, so it's
// never stale.
import json { Json }
import server/db { Tx }
import server/http
import server/verbs { Verbs }
import ./access { AtStore, Item }
import ./layout
import ./names { Name, Plu }
import ./screens { Screen, fits, has_names, shows, takes }
import ./setups { Setup, read_setup }
import ./shortcuts { changed_by, only_adds, with_shortcuts }
import ./taps { taps_to }
import ./tile_json
import ./tiles { Menu, PageSize, reaches }

pub fn add_routes(edit router: http.Router<Text>) {
  router.query("GET /stores/:store/layout", show_layout)
}

pub data ItemTaps { plu: Plu, name: Name, taps: Int }

pub data Layout is Json {
  tiles_per_page: PageSize,
  shortcuts: List<Item>,
  items: List<ItemTaps>,
  not_in_menu: List<Plu>,
  home: Screen,
}

pub fn lay_out(setup: Setup) -> Layout {
  spec listed = setup.would_show(setup.list.keys())
  spec changed = changed_by(setup.home().tiles, listed)
  claim result.tiles_per_page == setup.design.tiles_per_page
  claim fits(result.home, result.tiles_per_page) and has_names(result.home, setup.range)
  claim shows(result.home, Menu { name: setup.home().name, tiles: changed }, result.tiles_per_page)
  claim result.not_in_menu == setup.range.keys().filter(plu => not reaches(setup.design.tiles, plu))

  // The shortcuts are the list's shown items. They move no pin, and each takes one tap.
  claim result.shortcuts.map(item => item.plu) == listed
  claim only_adds(setup.home().tiles, changed, listed)
  claim every item in result.shortcuts {
    setup.range.get(item.plu) == item.name and takes(result.home, item.plu, 1)
  }

  // Each item in the range is listed, with the taps that it takes on the pages of this same reply.
  claim result.items.map(item => item.plu) == setup.range.keys()
  claim every item in result.items {
    setup.range.get(item.plu) == item.name and takes(result.home, item.plu, item.taps)
  }

  claim every plu: Plu {
    if taps_to(changed, result.tiles_per_page, plu) is some(count) {
      takes(result.home, plu, count)
    }
  }

  (page_size, plu_list) = (setup.design.tiles_per_page, setup.range.keys())
  (plain, shown) = setup.home_and_shown()
  proof shortcuts.each_takes_one_tap(plain.tiles, page_size, shown)
  home = Menu { name: plain.name, tiles: with_shortcuts(plain.tiles, shown) }
  counted = taps.count(home.tiles, page_size)
  Layout {
    tiles_per_page: page_size,
    shortcuts: setup.named(shown),
    items: plu_list.map(plu => ItemTaps { plu, name: setup.range[plu], taps: counted[plu] }),
    not_in_menu: layout.unlisted(setup.design.home(), plu_list),
    home: screens.show(home, page_size, setup.range),
  }
}

fn show_layout(at: AtStore, edit tx: Tx) -> http.Response {
  claim if succeeds {
    any read_setup(_, _) returned setup {
      identical(result, http.json(200, tile_json.encode(lay_out(setup))))
    }
  }

  http.json(200, tile_json.encode(lay_out(read_setup(edit tx, at))))
}
