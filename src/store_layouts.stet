// A store's pages, and the taps to each item. It's worked out afresh for each request, so it's
// never stale.
import json { Json }
import server/db { Tx }
import server/http
import server/verbs { Verbs }
import ./access { AtStore }
import ./layout
import ./menus { Design }
import ./names { Name, Plu }
import ./ranges
import ./screens { Screen, fits, shows }
import ./taps { taps_to }
import ./tiles { PageSize }

pub fn add_routes(edit router: http.Router<Text>) {
  router.query("GET /stores/:store/layout", show_layout)
}

// A store's menu, and the name of each item in its range, in order of PLU.
pub data Setup { design: Design, range: Map<Plu, Name> }

pub fn read_setup(edit tx: Tx, at: AtStore) -> Setup {
  design = menus.find(edit tx, at.store.menu) else panic("a foreign key keeps a store's menu")
  Setup { design, range: Map.of(ranges.items_of(edit tx, at), item => (item.plu, copy item.name)) }
}

data ItemTaps { plu: Plu, name: Name, taps: Int }

data Layout is Json {
  tiles_per_page: PageSize,
  items: List<ItemTaps>,
  not_in_menu: List<Plu>,
  home: Screen,
}

fn lay_out(setup: Setup) -> Layout {
  claim fits(result.home, setup.design.tiles_per_page)
  claim shows(
    result.home,
    layout.for_store(setup.design.home(), setup.range.keys()),
    setup.design.tiles_per_page,
  )
  claim result.items.map(item => item.plu) == setup.range.keys()
  claim every item in result.items {
    taps_to(
      layout.for_store(setup.design.home(), setup.range.keys()).tiles,
      setup.design.tiles_per_page,
      item.plu,
    ) == item.taps
  }

  (page_size, plus) = (setup.design.tiles_per_page, setup.range.keys())
  home = layout.for_store(setup.design.home(), plus)
  counted = taps.count(home.tiles, page_size)
  Layout {
    tiles_per_page: page_size,
    items: plus.map(plu => ItemTaps { plu, name: setup.range[plu], taps: counted[plu] }),
    not_in_menu: layout.unlisted(setup.design.home(), plus),
    home: screens.show(home, page_size, setup.range),
  }
}

fn show_layout(at: AtStore, edit tx: Tx) -> http.Response {
  http.json(200, menus.to_json(lay_out(read_setup(edit tx, at))))
}
