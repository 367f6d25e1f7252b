// Turns head office's menu into the one that a store's checkouts show.
part proofs/trimming

import ./layout_rules {
  count_placed, is_ahead, is_choice, is_pinned_choice, is_placed, is_skipped, keeps_order,
  keeps_pins, offers_only, stands_for, unpinned_choices,
}
import ./names { Plu }
import ./repeats { closed_up, firsts, is_like }
import ./taps { is_no_slower, is_within, takes_the_best_tile, taps_behind, taps_to }
import ./tiles {
  ItemTile, Menu, PageSize, Tile, closing_up_moves_nothing_back, dealt, has_no_gaps, leads_to,
  movable, reaches,
}

// Whether the tile leads to any other item than this one, or has a pinned tile behind it.
spec fn has_more_than(tile: Tile, plu: Plu) -> Bool {
  match tile {
    :blank => false
    :item(item) => item.plu != plu
    :menu(menu) => any inner in menu.tiles { inner.is_pinned() or has_more_than(inner, plu) }
  }
}

// Whether every menu from this tile down offers a real choice, or else holds a pinned tile.
pub spec fn is_tidy(tile: Tile) -> Bool {
  :menu(menu) = tile else return true
  is_worth_a_tap = menu.tiles.count(inner => inner is not :blank) >= 2
    or any inner in menu.tiles { inner.is_pinned() }
  is_worth_a_tap
    and (every plu: Plu { has_more_than(tile, plu) })
    and every inner in menu.tiles { is_tidy(inner) }
}

// Whether no unpinned tile repeats an item that has an earlier tile in the same menu, from this
// tile down.
pub spec fn shows_items_once(tile: Tile) -> Bool {
  :menu(menu) = tile else return true
  every slot, inner in menu.tiles {
    shows_items_once(inner)
      and if inner is :item(item) and not item.is_pinned {
        every earlier in 0..slot {
          not (menu.tiles[earlier] is :item(other) and other.plu == item.plu)
        }
      }
  }
}

// Whether no item in the range is farther behind `kept` than behind `tile`, at any size of page.
spec fn is_as_quick(kept: Tile, tile: Tile, range: Set<Plu>) -> Bool {
  every page_size: PageSize, plu: Plu {
    if range.has(plu) {
      is_no_slower(taps_behind(kept, page_size, plu), taps_behind(tile, page_size, plu))
    }
  }
}

fn with_pin(take tile: Tile, is_pinned: Bool) -> Tile {
  match take tile {
    :blank => :blank
    :item(item) => :item(ItemTile { ..item, is_pinned })
    :menu(menu) => :menu(Menu { ..menu, is_pinned })
  }
}

// An item is a single choice however many tiles it has.
fn is_single(choices: [Tile]) -> Bool {
  match choices {
    [_] => true
    [:item(_), ..] => choices.all(choice => choice == choices[0])
    else => false
  }
}

// Returns what takes this tile's place in a store: a blank if nothing behind it is in the range,
// and its one choice if it has no other.
fn trim(tile: Tile, range: Set<Plu>) -> Tile {
  claim every plu: Plu {
    leads_to(result, plu) == (leads_to(tile, plu) and range.has(plu))
  }

  claim result is :blank or result.is_pinned() == tile.is_pinned()
  claim is_tidy(result)
  claim shows_items_once(result)
  claim (result is not :blank) == is_choice(tile, range)
  claim result is :blank or stands_for(result, tile, range)
  claim is_as_quick(result, tile, range)
  claim shows_if_one_item(result, tile, range)

  match tile {
    :blank => :blank
    :item(item) => if range.has(item.plu) { tile } else { :blank }
    :menu(menu) => {
      var kept = List<Tile>()
      for inner in menu.tiles { kept.push(trim(inner, range)) }
      prove are_trimmed(kept, menu.tiles, range)
      proof counts_choices(kept, menu.tiles, range)
      choices = kept.filter(inner => inner is not :blank)
      if choices.is_empty() { return :blank }

      // Skipping a menu moves its choice to the menu above, which a pin forbids.
      if is_single(choices) and not choices[0].is_pinned() {
        moved = with_pin(choices[0], menu.is_pinned)
        proof skipping_keeps_the_choice(kept, menu, range, choices[0], moved)
        proof skipping_adds_no_tap(kept, menu, range, choices[0], moved)
        return moved
      }

      closed = Menu { name: menu.name, is_pinned: menu.is_pinned, tiles: repeats.close_up(kept) }
      prove is_not_one_item(kept)
      proof what_stays_is_not_one_item(kept, menu, range, closed)
      proof repeats.closing_up_loses_no_choice(kept, closed.tiles)
      proof closing_up_shows_items_once(kept, closed)
      proof closing_up_keeps_choices(kept, menu.tiles, range, closed.tiles)
      proof closing_up_adds_no_tap(kept, menu, range, closed)
      :menu(closed)
    }
  }
}

fn collect_items(tile: Tile, edit found: Set<Plu>) {
  claim every plu: Plu {
    found.has(plu) == ((old found).has(plu) or leads_to(tile, plu))
  }

  match tile {
    :blank => {}
    :item(item) => found.add(item.plu)
    :menu(menu) => for inner in menu.tiles { collect_items(inner, edit found) }
  }
}

pub fn items_in(menu: Menu) -> Set<Plu> {
  claim every plu: Plu { result.has(plu) == reaches(menu.tiles, plu) }

  var found = Set<Plu>()
  for tile in menu.tiles { collect_items(tile, edit found) }
  found
}

// The items in the range that head office's menu leaves out.
pub fn unlisted(menu: Menu, range: [Plu]) -> List<Plu> {
  claim result == range.filter(plu => not reaches(menu.tiles, plu))
  claim every plu: Plu {
    result.has(plu) == (range.has(plu) and not reaches(menu.tiles, plu))
  }

  listed = items_in(menu)
  range.filter(plu => not listed.has(plu))
}

spec fn count_others(tiles: [Tile]) -> Int {
  tiles.count(tile => tile is :menu(menu) and menu.name == "Other")
}

// Head office's menu, with the items that it leaves out at the end of its first submenu that's
// called "Other". If it has none, they go in a new one, after its other tiles.
pub fn with_unlisted(menu: Menu, range: [Plu]) -> Menu {
  spec added = unlisted(menu, range).map(plu => Tile.item(ItemTile { plu }))
  claim every plu in range { reaches(result.tiles, plu) }
  claim result.name == menu.name and not result.is_pinned

  // Shoppers are never given a second "Other" to choose between.
  claim count_others(result.tiles) == max(count_others(menu.tiles), 1)

  claim every slot, tile in menu.tiles {
    slot < result.tiles.size
      and if tile is :menu(own) and own.name == "Other" and count_others(menu.tiles[..slot]) == 0 {
        result.tiles[slot] is :menu(other)
          and other.name == "Other"
          and other.is_pinned == own.is_pinned
          and other.tiles == own.tiles + added
      } else {
        result.tiles[slot] == tile
      }
  }

  claim if count_others(menu.tiles) > 0 {
    result.tiles.size == menu.tiles.size
  } else {
    result.tiles.size == menu.tiles.size + 1
      and result.tiles.last() is some(:menu(other))
      and other.name == "Other"
      and not other.is_pinned
      and other.tiles == added
  }

  others: List<Tile> = unlisted(menu, range).map(plu => Tile.item(ItemTile { plu }))
  var whole = Menu { name: menu.name, tiles: menu.tiles }
  for slot, tile in menu.tiles {
    if tile is :menu(own) and own.name == "Other" {
      whole.tiles[slot] = :menu(Menu { ..own, tiles: own.tiles + others })
      return whole
    }
  }

  whole.tiles.push(:menu(Menu { name: "Other", tiles: others }))
  whole
}

// Whether `home` is the store's version of head office's home menu. It can't be skipped in favor of
// an item, or removed, since a checkout has to start somewhere.
pub spec fn is_home_for(home: Menu, whole: Menu, range: Set<Plu>) -> Bool {
  if not is_choice(:menu(whole), range) { return home.name == whole.name and home.tiles is [] }
  stands_for(:menu(home), :menu(whole), range)
    or (home.name == whole.name
      and home.tiles is [:item(only)]
      and not only.is_pinned
      and stands_for(:item(only), :menu(whole), range))
}

// Returns the store's home menu, which is the first that a shopper sees.
pub fn for_store(menu: Menu, range: [Plu]) -> Menu {
  claim every plu: Plu { reaches(result.tiles, plu) == range.has(plu) }
  claim is_tidy(:menu(result)) or result.tiles is [] | [:item(_)]
  claim shows_items_once(:menu(result))
  claim has_no_gaps(result.tiles)
  claim is_home_for(result, with_unlisted(menu, range), Set.of(range)) and not result.is_pinned

  // Nothing takes more taps than it would in head office's own menu.
  claim every page_size: PageSize, plu: Plu {
    if range.has(plu) {
      is_no_slower(taps_to(result.tiles, page_size, plu), taps_to(menu.tiles, page_size, plu))
    }
  }

  whole = with_unlisted(menu, range)
  spec untrimmed = Tile.menu(whole)
  prove every page_size: PageSize, plu: Plu {
    is_no_slower(taps_to(whole.tiles, page_size, plu), taps_to(menu.tiles, page_size, plu))
  } by {
    growing_adds_no_tap(menu.tiles, whole.tiles, page_size, plu)
  }

  match trim(:menu(whole), Set.of(range)) {
    :blank => Menu { name: menu.name, tiles: [] }
    :item(item) => Menu { name: menu.name, tiles: [:item(item)] }
    :menu(home) => {
      proof what_stands_for_a_choice_has_no_gaps(home, untrimmed, Set.of(range))
      home
    }
  }
}
