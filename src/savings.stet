// Weighs taps by sales, and compares two home menus.
import ./names { Plu }
import ./taps { taps_to }
import ./tiles { PageSize, Tile, reaches }

// How many times an item was rung up.
pub data Sale { plu: Plu, count: Size }

// What shoppers tapped to make these sales.
pub spec fn taps_spent(home: [Tile], page_size: PageSize, sales: [Sale]) -> Int {
  sales.sum(sale => sale.count * (taps_to(home, page_size, sale.plu) else 0))
}

// An item that can't be reached has no count of taps, and would look free.
pub spec fn reaches_all(home: [Tile], sales: [Sale]) -> Bool {
  every sale in sales { reaches(home, sale.plu) }
}

pub fn total_taps(home: [Tile], page_size: PageSize, sales: [Sale]) -> Int {
  proved require reaches_all(home, sales)
  claim result == taps_spent(home, page_size, sales)

  counted = taps.count(home, page_size)
  sales.sum(sale => sale.count * counted[sale.plu])
}

// `taps_saved` is for all of the item's sales, and is negative if the item was pushed back.
pub data ItemSaving { plu: Plu, sales: Size, taps_before: Int, taps_after: Int, taps_saved: Int }

pub data Savings { taps_before: Int, taps_after: Int, taps_saved: Int, by_item: List<ItemSaving> }

pub fn compare(before: [Tile], after: [Tile], page_size: PageSize, sales: [Sale]) -> Savings {
  proved require reaches_all(before, sales) and reaches_all(after, sales)
  claim result.taps_before == taps_spent(before, page_size, sales)
  claim result.taps_after == taps_spent(after, page_size, sales)
  claim result.taps_saved == result.taps_before - result.taps_after

  // Every item has its saving, and those add up to the total.
  claim result.by_item.size == sales.size
  claim every at, item in result.by_item {
    item.plu == sales[at].plu
      and item.sales == sales[at].count
      and taps_to(before, page_size, item.plu) == item.taps_before
      and taps_to(after, page_size, item.plu) == item.taps_after
      and item.taps_saved == item.sales * (item.taps_before - item.taps_after)
  }

  claim result.by_item.sum(item => item.sales * item.taps_before) == result.taps_before
  claim result.by_item.sum(item => item.sales * item.taps_after) == result.taps_after
  claim result.by_item.sum(item => item.taps_saved) == result.taps_saved

  (old_taps, new_taps) = (taps.count(before, page_size), taps.count(after, page_size))
  var savings = Savings { taps_before: 0, taps_after: 0, taps_saved: 0, by_item: [] }
  for at, sale in sales {
    invariant savings.taps_before == taps_spent(before, page_size, sales[..at])
    invariant savings.taps_after == taps_spent(after, page_size, sales[..at])

    (taps_before, taps_after) = (old_taps[sale.plu], new_taps[sale.plu])
    taps_saved = sale.count * (taps_before - taps_after)
    savings.by_item.push(ItemSaving {
      plu: sale.plu,
      sales: sale.count,
      taps_before,
      taps_after,
      taps_saved,
    })

    savings.taps_before += sale.count * taps_before
    savings.taps_after += sale.count * taps_after
    savings.taps_saved += taps_saved
  }

  savings
}
