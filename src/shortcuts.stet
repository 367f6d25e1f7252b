// Chooses shortcuts. A shortcut is an extra tile for an item, on the first page of the home menu.
import ./names { Plu }
import ./savings { Sale, Savings, reaches_all, taps_spent }
import ./taps
import ./tiles { ItemTile, PageSize, Tile, arrange, reaches }

// How many shortcuts fit beside the first page's pins.
pub fn room(home: [Tile], page_size: PageSize) -> Int {
  claim 0 <= result <= page_size

  page_size - home.first_items(page_size).count(tile => tile.is_pinned())
}

// Puts shortcuts in the first slots that aren't pinned, and pushes the unpinned tiles back.
pub fn with_shortcuts(home: [Tile], shortcuts: [Plu]) -> List<Tile> {
  claim every plu: Plu {
    reaches(result, plu) == (reaches(home, plu) or shortcuts.has(plu))
  }

  claim every slot, tile in home {
    if tile.is_pinned() { slot < result.size and result[slot] == tile }
  }

  // Submenus are carried over whole, so the pins inside them stay too.
  claim every tile in home { tile is :blank or result.has(tile) }

  if shortcuts.is_empty() { return home }
  arrange(home, shortcuts.map(plu => Tile.item(ItemTile { plu })))
}

// Returns the best choice of exactly `count` shortcuts. How far they push the other tiles depends
// only on how many they are. So make room for them first, and then take the items that gain the
// most from being a single tap.
fn best_of_size(home: [Tile], page_size: PageSize, sales: [Sale], count: Size) -> List<Plu> {
  proved require reaches_all(home, sales) and count <= sales.size
  claim result.size == count
  claim every plu in result { reaches(home, plu) }

  pushed = taps.count(arrange(home, List.filled(count, Tile.blank)), page_size)
  ranked = sales.sorted_by(sale => -(sale.count * (pushed[sale.plu] - 1)))
  ranked[..count].map(sale => sale.plu)
}

pub data Proposal { shortcuts: List<Plu>, home: List<Tile>, savings: Savings }

// Proposes at most `limit` shortcuts, the one that gains the most first. Of choices that save the
// same, it takes one with the fewest shortcuts, and then the items that come first in `sales`.
pub fn propose(home: [Tile], page_size: PageSize, sales: [Sale], limit: Size) -> Proposal {
  proved require reaches_all(home, sales)
  claim result.shortcuts.size <= min(limit, room(home, page_size))
  claim result.home == with_shortcuts(home, result.shortcuts)
  claim every plu: Plu { reaches(result.home, plu) == reaches(home, plu) }
  claim result.savings == savings.compare(home, result.home, page_size, sales)
  claim result.savings.taps_saved
    == taps_spent(home, page_size, sales) - taps_spent(result.home, page_size, sales)

  // Shoppers are never asked to learn a new menu that's no better than the old one.
  claim result.savings.taps_saved > 0 or (result.shortcuts.is_empty() and result.home == home)

  most = min(min(limit, room(home, page_size)), sales.size)
  var best = List<Plu>(), best_home = copy home
  var least = savings.total_taps(home, page_size, sales)
  for count in 1..most + 1 {
    invariant best.size < count and best_home == with_shortcuts(home, best)
    invariant least == taps_spent(best_home, page_size, sales)
    invariant least < taps_spent(home, page_size, sales) or (best.is_empty() and best_home == home)
    invariant every plu: Plu { reaches(best_home, plu) == reaches(home, plu) }

    shortcuts = best_of_size(home, page_size, sales, count)
    changed = with_shortcuts(home, shortcuts)
    total = savings.total_taps(changed, page_size, sales)
    if total < least {
      best = shortcuts
      best_home = changed
      least = total
    }
  }

  Proposal {
    shortcuts: best,
    savings: savings.compare(home, best_home, page_size, sales),
    home: best_home,
  }
}
