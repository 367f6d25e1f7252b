// A store's menu, range and list of shortcuts. Its layout, its list's statuses and its proposals
// are all worked out from these.
import server/db { Tx }
import ./access { AtStore, Item }
import ./layout
import ./menus { Design }
import ./names { Name, Plu }
import ./ranges
import ./statuses
import ./tiles { Menu, has_no_gaps, reaches }

pub data Setup {
  design: Design,         // head office's menu for the store
  range: Map<Plu, Name>,  // the items that it sells, in order of PLU
  list: Map<Plu, Name>,   // those that it wants as shortcuts, in order of priority
}

fn names_of(items: [Item]) -> Map<Plu, Name> { Map.of(items, item => (item.plu, copy item.name)) }

pub fn read_setup(edit tx: Tx, at: AtStore) -> Setup {
  store = access.read_store(edit tx, at)
  design = menus.find(edit tx, store.menu) else panic("a foreign key keeps a store's menu")
  listed = tx.all<Item>("""
    select plu, item.name from {access.shortcuts(at)} join {access.items()} using (plu)
    order by position
    """)
  Setup { design, range: names_of(ranges.items_of(edit tx, at)), list: names_of(listed) }
}

// The store's home menu, without shortcuts.
pub fn Setup.home(self) -> Menu {
  claim result == layout.for_store(Menu { name: @design.name, tiles: @design.tiles }, @range.keys())
  claim every plu: Plu { reaches(result.tiles, plu) == @range.has(plu) }
  claim has_no_gaps(result.tiles)

  layout.for_store(@design.home(), @range.keys())
}

// Those of these items that would be shortcuts, if they were the store's list.
pub fn Setup.would_show(self, plu_list: [Plu]) -> List<Plu> {
  statuses.shown(@home().tiles, @design.tiles_per_page, @range, plu_list)
}

// Returns `home()`, and what `would_show` gives for the store's own list. Calling both would work
// the home menu out twice.
pub fn Setup.home_and_shown(self) -> (Menu, List<Plu>) {
  claim result.0 == @home() and result.1 == @would_show(@list.keys())

  home = @home()
  shown = statuses.shown(home.tiles, @design.tiles_per_page, @range, @list.keys())
  (home, shown)
}

pub fn Setup.named(self, plu_list: [Plu]) -> List<Item> {
  plu_list.map(plu => Item { plu, name: @range[plu] })
}
