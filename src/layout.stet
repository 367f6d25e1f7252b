// Turns head office's menu into the one that a store's checkouts show.
import ./names { Name, Plu }
import ./tiles { ItemTile, Menu, Tile, arrange, leads_to, reaches }

// Whether this menu, or one inside it, has that name and a pinned tile in that slot which leads to
// the item.
pub spec fn has_pin(menu: Menu, name: Name, slot: Int, plu: Plu) -> Bool {
  is_here = menu.name == name
    and 0 <= slot < menu.tiles.size
    and menu.tiles[slot].is_pinned()
    and leads_to(menu.tiles[slot], plu)
  is_here or any tile in menu.tiles { tile is :menu(inner) and has_pin(inner, name, slot, plu) }
}

// Whether every menu from this tile down offers a real choice, or else holds a pinned tile.
pub spec fn is_tidy(tile: Tile) -> Bool {
  :menu(menu) = tile else return true
  is_worth_a_tap = menu.tiles.count(inner => inner is not :blank) >= 2
    or any inner in menu.tiles { inner.is_pinned() }
  is_worth_a_tap and every inner in menu.tiles { is_tidy(inner) }
}

fn with_pin(take tile: Tile, is_pinned: Bool) -> Tile {
  match take tile {
    :blank => :blank
    :item(item) => :item(ItemTile { ..item, is_pinned })
    :menu(menu) => :menu(Menu { ..menu, is_pinned })
  }
}

// Returns what takes this tile's place in a store: a blank if nothing behind it is in the range,
// and its one choice if it has no other.
fn trim(tile: Tile, range: Set<Plu>) -> Tile {
  claim every plu: Plu {
    leads_to(result, plu) == (leads_to(tile, plu) and range.has(plu))
  }

  claim result is :blank or result.is_pinned() == tile.is_pinned()
  claim is_tidy(result)
  claim if tile is :menu(before) {
    every name: Name, slot: Int, plu: Plu {
      if has_pin(before, name, slot, plu) and range.has(plu) {
        result is :menu(after) and has_pin(after, name, slot, plu)
      }
    }
  }

  match tile {
    :blank => :blank
    :item(item) => if range.has(item.plu) { tile } else { :blank }
    :menu(menu) => {
      var kept = List<Tile>()
      for inner in menu.tiles { kept.push(trim(inner, range)) }
      choices = kept.filter(inner => inner is not :blank)
      if choices.is_empty() { return :blank }

      // Skipping a menu moves its choice to the menu above, which a pin forbids.
      if choices.size == 1 and not choices[0].is_pinned() {
        return with_pin(choices[0], menu.is_pinned)
      }

      :menu(Menu { name: menu.name, is_pinned: menu.is_pinned, tiles: arrange(kept, []) })
    }
  }
}

fn collect_items(tile: Tile, edit found: Set<Plu>) {
  claim every plu: Plu {
    found.has(plu) == ((old found).has(plu) or leads_to(tile, plu))
  }

  match tile {
    :blank => {}
    :item(item) => found.add(item.plu)
    :menu(menu) => for inner in menu.tiles { collect_items(inner, edit found) }
  }
}

pub fn items_in(menu: Menu) -> Set<Plu> {
  claim every plu: Plu { result.has(plu) == reaches(menu.tiles, plu) }

  var found = Set<Plu>()
  for tile in menu.tiles { collect_items(tile, edit found) }
  found
}

// The items in the range that head office's menu leaves out.
pub fn unlisted(menu: Menu, range: [Plu]) -> List<Plu> {
  claim every plu: Plu {
    result.has(plu) == (range.has(plu) and not reaches(menu.tiles, plu))
  }

  listed = items_in(menu)
  range.filter(plu => not listed.has(plu))
}

// Returns the store's home menu, which is the first that a shopper sees.
pub fn for_store(menu: Menu, range: [Plu]) -> Menu {
  claim every plu: Plu { reaches(result.tiles, plu) == range.has(plu) }
  claim is_tidy(:menu(result)) or result.tiles is [] | [:item(_)]
  claim every name: Name, slot: Int, plu: Plu {
    if has_pin(menu, name, slot, plu) and range.has(plu) { has_pin(result, name, slot, plu) }
  }

  others: List<Tile> = unlisted(menu, range).map(plu => Tile.item(ItemTile { plu }))
  var whole = Menu { name: menu.name, tiles: menu.tiles }
  whole.tiles.push(:menu(Menu { name: "Other", tiles: others }))

  match trim(:menu(whole), Set.of(range)) {
    :blank => Menu { name: menu.name, tiles: [] }
    :item(item) => Menu { name: menu.name, tiles: [:item(item)] }
    :menu(home) => home
  }
}
