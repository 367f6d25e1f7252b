// Counts the taps that it takes to ring an item up, for a shopper who knows the shortest route.
import ./names { Plu }
import ./tiles { PageSize, Tile, leads_to, reaches }

// ## What a count of taps means

spec fn fewer(a: Int?, b: Int?) -> Int? {
  first = a else return b
  second = b else return a
  min(first, second)
}

spec fn add_taps(taps: Int?, more: Int) -> Int? { (try taps) + more }

// The taps that are left once this tile has been tapped.
pub spec fn taps_behind(tile: Tile, page_size: PageSize, plu: Plu) -> Int? {
  claim (result is not none) == leads_to(tile, plu)
  claim if result is some(taps) { taps >= 0 }

  match tile {
    :blank => none
    :item(item) => if item.plu == plu { 0 } else { none }
    :menu(menu) => taps_to(menu.tiles, page_size, plu)
  }
}

// The fewest taps from the first page of a menu to the item, by any of its tiles. A tile costs a
// tap for each page turn ahead of it, and one for itself.
pub spec fn taps_to(tiles: [Tile], page_size: PageSize, plu: Plu) -> Int? {
  claim (result is not none) == reaches(tiles, plu)
  claim if result is some(taps) { taps >= 1 }

  last = tiles.last() else return none
  slot = tiles.size - 1
  by_last = add_taps(taps_behind(last, page_size, plu), slot / page_size + 1)
  fewer(taps_to(tiles[..slot], page_size, plu), by_last)
}

// Whether there's a route, and it takes at most `most` taps.
pub spec fn is_within(taps: Int?, most: Int) -> Bool { taps is some(count) and count <= most }

// Whether an item that took `before` taps can still be reached, in no more.
pub spec fn is_no_slower(after: Int?, before: Int?) -> Bool {
  count = before else return true
  is_within(after, count)
}

pub proof fn takes_the_best_tile(tiles: [Tile], page_size: PageSize, plu: Plu, most: Int) {
  claim is_within(taps_to(tiles, page_size, plu), most) == any slot, tile in tiles {
    is_within(taps_behind(tile, page_size, plu), most - slot / page_size - 1)
  }

  if not tiles.is_empty() {
    takes_the_best_tile(tiles[..tiles.size - 1], page_size, plu, most)
  }
}

// ## Counting them

// Walks a menu that took `spent` taps to open, and records each route that beats the best so far.
fn walk(tiles: [Tile], page_size: PageSize, spent: Int, edit best: Map<Plu, Int>) {
  claim every plu: Plu {
    best.get(plu) == fewer((old best).get(plu), add_taps(taps_to(tiles, page_size, plu), spent))
  }

  for slot, tile in tiles {
    invariant every plu: Plu {
      best.get(plu)
        == fewer((old best).get(plu), add_taps(taps_to(tiles[..slot], page_size, plu), spent))
    }

    taps = spent + slot / page_size + 1
    match tile {
      :blank => {}
      :item(item) => best[item.plu] = min(taps, best.get(item.plu) else taps)
      :menu(menu) => walk(menu.tiles, page_size, taps, edit best)
    }
  }
}

// Returns the taps from the home menu to each item that can be reached.
pub fn count(home: [Tile], page_size: PageSize) -> Map<Plu, Int> {
  claim every plu: Plu { result.get(plu) == taps_to(home, page_size, plu) }

  var best = Map<Plu, Int>()
  walk(home, page_size, 0, edit best)
  best
}
