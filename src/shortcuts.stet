// Chooses shortcuts. A shortcut is an extra tile for an item, on the first page of the home menu.
part proofs/best_choice, proofs/pinned_items

import ./names { Plu }
import ./savings { Sale, Savings, reaches_all, taps_spent }
import ./taps { is_no_slower, is_within, takes_the_best_tile, taps_behind, taps_to }
import ./tiles {
  ItemTile, PageSize, Tile, arrange, dealt, has_no_gaps, has_same_pins, movable, reaches,
}

// How many shortcuts fit beside the first page's pins.
pub fn room(home: [Tile], page_size: PageSize) -> Int {
  claim 0 <= result <= page_size
  claim result
    == range_list(0, page_size).count(slot => slot >= home.size or not home[slot].is_pinned())

  proof free_slots(home, page_size)
  page_size - home.first_items(page_size).count(tile => tile.is_pinned())
}

pub fn is_pinned_on_first_page(home: [Tile], page_size: PageSize, plu: Plu) -> Bool {
  claim result == any slot, tile in home {
    slot / page_size == 0 and tile is :item(item) and item.is_pinned and item.plu == plu
  }

  home.first_items(page_size).has(:item(ItemTile { plu, is_pinned: true }))
}

spec fn tiles_for(shortcuts: [Plu]) -> [Tile] { shortcuts.map(plu => Tile.item(ItemTile { plu })) }

pub spec fn changed_by(home: [Tile], shortcuts: [Plu]) -> [Tile] {
  if shortcuts.is_empty() { home } else { dealt(home, tiles_for(shortcuts) + movable(home)) }
}

// Whether the shortcuts are all that's new. Each pinned tile is in its slot, and the others follow
// the shortcuts in their old order. Submenus are compared whole, so the pins inside them stay too.
pub spec fn only_adds(before: [Tile], after: [Tile], shortcuts: [Plu]) -> Bool {
  has_same_pins(before, after) and movable(after) == tiles_for(shortcuts) + movable(before)
}

// Puts shortcuts in the first slots that aren't pinned, and pushes the unpinned tiles back.
pub fn with_shortcuts(home: [Tile], shortcuts: [Plu]) -> List<Tile> {
  claim result == changed_by(home, shortcuts)
  claim every plu: Plu {
    reaches(result, plu) == (reaches(home, plu) or shortcuts.has(plu))
  }

  claim only_adds(home, result, shortcuts)

  if shortcuts.is_empty() { return home }
  proof tiles.dealing_keeps_pins(home, tiles_for(shortcuts) + movable(home))
  proof tiles.dealing_keeps_order(home, tiles_for(shortcuts) + movable(home))
  arrange(home, shortcuts.map(plu => Tile.item(ItemTile { plu })))
}

pub spec fn has_no_repeats(sales: [Sale]) -> Bool {
  every sale in sales { sales.count(other => other.plu == sale.plu) == 1 }
}

// Whether each item that only `chosen` has comes before each item on sale that only `rival` has.
pub spec fn wins_tie_by_plu(chosen: [Plu], rival: [Plu], sales: [Sale]) -> Bool {
  every plu in chosen {
    every sale in sales {
      if not rival.has(plu) and rival.has(sale.plu) and not chosen.has(sale.plu) { plu < sale.plu }
    }
  }
}

pub spec fn is_distinct(plu_list: [Plu]) -> Bool { plu_list.all_distinct(plu => plu) }

pub spec fn includes(shortcuts: [Plu], keep: [Plu]) -> Bool {
  every plu in keep { shortcuts.has(plu) }
}

spec fn leaves_out(sales: [Sale], keep: [Plu]) -> Bool {
  every sale in sales { not keep.has(sale.plu) }
}

// Whether these would all be shown, if they were a store's list.
pub spec fn can_all_show(home: [Tile], page_size: PageSize, plu_list: [Plu]) -> Bool {
  plu_list.size <= room(home, page_size) and is_distinct(plu_list) and every plu in plu_list {
    reaches(home, plu) and not is_pinned_on_first_page(home, page_size, plu)
  }
}

// Returns `keep`, and then the best items to make up exactly `count` shortcuts. `sales` are those
// of the other items. How far shortcuts push the other tiles depends only on how many they are. So
// make room for them first, and then take the items that gain the most from being a single tap.
fn best_of_size(
  home: [Tile],
  page_size: PageSize,
  sales: [Sale],
  keep: [Plu],
  count: Size,
) -> List<Plu> {
  proved require reaches_all(home, sales) and has_no_repeats(sales)
  proved require can_all_show(home, page_size, keep) and leaves_out(sales, keep)
  proved require keep.size < count <= min(keep.size + sales.size, room(home, page_size))
  claim result.size == count and result[..keep.size] == keep and is_distinct(result)
  claim every plu in result { reaches(home, plu) }
  claim every rival: List<Plu> {
    if rival.size == count and includes(rival, keep) {
      taps_spent(changed_by(home, result), page_size, sales)
        <= taps_spent(changed_by(home, rival), page_size, sales)
    }
  }

  claim every rival: List<Plu> {
    if rival.size == count
        and includes(rival, keep)
        and taps_spent(changed_by(home, result), page_size, sales)
          == taps_spent(changed_by(home, rival), page_size, sales) {
      wins_tie_by_plu(result, rival, sales)
    }
  }

  blanks = List.filled(count, Tile.blank)
  pushed = arrange(home, blanks)
  counted = taps.count(pushed, page_size)
  ranked = sales.sorted_by(sale => (-(sale.count * (counted[sale.plu] - 1)), sale.plu))
  chosen = keep + ranked[..count - keep.size].map(sale => sale.plu)

  prove every sale in sales { reaches(pushed, sale.plu) }
  prove every sale in sales {
    counted.get(sale.plu) is some(taps)
      and taps >= 1
      and gain(pushed, page_size, sale) == sale.count * (taps - 1)
  }

  prove every sale in ranked {
    gain(pushed, page_size, sale) == sale.count * (counted[sale.plu] - 1)
  }

  prove every sale in ranked { gain(pushed, page_size, sale) >= 0 }
  prove is_permutation(ranked, sales)
  proof chosen_are_distinct(sales, keep, ranked, count - keep.size)
  prove is_ranked(pushed, page_size, ranked)
  prove count + home[..min(page_size, home.size)].count(tile => tile.is_pinned()) <= page_size
  prove every rival: List<Plu> {
    if rival.size == count and includes(rival, keep) {
      taps_spent(changed_by(home, chosen), page_size, sales)
        <= taps_spent(changed_by(home, rival), page_size, sales)
    }
  } by {
    top_gains_are_best(home, page_size, sales, keep, ranked, blanks, pushed, chosen, rival)
  }

  prove ties_go_by_plu(pushed, page_size, ranked)
  prove every rival: List<Plu> {
    if rival.size == count
        and includes(rival, keep)
        and taps_spent(changed_by(home, chosen), page_size, sales)
          == taps_spent(changed_by(home, rival), page_size, sales) {
      wins_tie_by_plu(chosen, rival, sales)
    }
  } by {
    equals_lose_the_tie(home, page_size, sales, keep, ranked, blanks, pushed, chosen, rival)
  }

  chosen
}

// Returns the best choice of at most `limit` shortcuts that begins with `keep`. Of the rest, the
// one that gains the most is first. Of choices that save the same, it takes one with the fewest
// shortcuts, and then the lower PLUs.
fn best_choice(
  home: [Tile],
  page_size: PageSize,
  sales: [Sale],
  limit: Size,
  keep: [Plu],
) -> List<Plu> {
  proved require reaches_all(home, sales) and has_no_repeats(sales)
  proved require can_all_show(home, page_size, keep) and keep.size <= limit
  spec spent = taps_spent(changed_by(home, result), page_size, sales)
  claim keep.size <= result.size <= min(limit, room(home, page_size))
  claim result[..keep.size] == keep and is_distinct(result)
  claim if has_no_gaps(home) { can_all_show(home, page_size, result) }
  claim every plu in result { reaches(home, plu) }

  // No other choice does better.
  claim every rival: List<Plu> {
    if rival.size <= min(min(limit, room(home, page_size)), sales.size) and includes(rival, keep) {
      spent <= taps_spent(changed_by(home, rival), page_size, sales)
    }
  }

  // One that does as well has more shortcuts, or as many with higher PLUs.
  claim every rival: List<Plu> {
    if rival.size <= result.size
        and includes(rival, keep)
        and spent == taps_spent(changed_by(home, rival), page_size, sales) {
      rival.size == result.size and wins_tie_by_plu(result, rival, sales)
    }
  }

  others = sales.filter(sale => not keep.has(sale.plu))
  most = min(min(limit, room(home, page_size)), keep.size + others.size)
  var best = copy keep, least = savings.total_taps(with_shortcuts(home, keep), page_size, sales)
  proof serves_no_more(sales, [], keep)
  prove sales.size <= keep.size + others.size
  proof others_have_no_repeats(sales, keep)
  prove every rival: List<Plu> {
    if rival.size <= keep.size and includes(rival, keep) {
      rival.size == keep.size and least == taps_spent(changed_by(home, rival), page_size, sales)
    }
  } by {
    just_the_kept(home, page_size, sales, keep, rival)
  }

  for count in keep.size + 1..most + 1 {
    invariant keep.size <= best.size < count and best[..keep.size] == keep and is_distinct(best)
    invariant every plu in best { reaches(home, plu) }
    invariant if has_no_gaps(home) {
      every plu in best { not is_pinned_on_first_page(home, page_size, plu) }
    }

    invariant least == taps_spent(changed_by(home, best), page_size, sales)
    invariant every rival: List<Plu> {
      if rival.size < count and includes(rival, keep) {
        least <= taps_spent(changed_by(home, rival), page_size, sales)
      }
    }

    invariant every rival: List<Plu> {
      if rival.size <= best.size
          and includes(rival, keep)
          and least == taps_spent(changed_by(home, rival), page_size, sales) {
        rival.size == best.size and wins_tie_by_plu(best, rival, sales)
      }
    }

    shortcuts = best_of_size(home, page_size, others, keep, count)
    total = savings.total_taps(with_shortcuts(home, shortcuts), page_size, sales)
    prove includes(shortcuts, keep)
    prove count + home[..min(page_size, home.size)].count(tile => tile.is_pinned()) <= page_size
    prove every rival: List<Plu> {
      if rival.size == count and includes(rival, keep) {
        spec spent_by_rival = taps_spent(changed_by(home, rival), page_size, sales)
        total <= spent_by_rival
          and (total < spent_by_rival or wins_tie_by_plu(shortcuts, rival, sales))
      }
    } by {
      best_for_the_others_is_best(home, page_size, sales, others, keep, shortcuts, rival)
    }

    if total < least {
      // These have no item that's already pinned, or they'd have done as well without it.
      prove every at, plu in shortcuts {
        if has_no_gaps(home) { not is_pinned_on_first_page(home, page_size, plu) }
      } by {
        if is_pinned_on_first_page(home, page_size, plu) {
          it_saves_nothing(home, page_size, sales, shortcuts, at)
          prove includes(shortcuts.without(at), keep)
        }
      }

      best = shortcuts
      least = total
    }
  }

  best
}

pub data Proposal { shortcuts: List<Plu>, home: List<Tile>, savings: Savings }

// Proposes at most `limit` shortcuts that include `keep`, in place of those that are `shown` now.
// `home` has no shortcuts yet.
pub fn propose(
  home: [Tile],
  page_size: PageSize,
  sales: [Sale],
  limit: Size,
  shown: [Plu] = [],
  keep: [Plu] = [],
) -> Proposal {
  proved require reaches_all(home, sales) and has_no_repeats(sales)
  proved require can_all_show(home, page_size, shown)
  proved require can_all_show(home, page_size, keep) and keep.size <= limit
  spec current = changed_by(home, shown)
  claim result.shortcuts.size <= min(limit, room(home, page_size))
  claim if has_no_gaps(home) { can_all_show(home, page_size, result.shortcuts) }
  claim includes(result.shortcuts, keep)
  claim result.shortcuts == shown or result.shortcuts.first_items(keep.size) == keep
  claim result.home == changed_by(home, result.shortcuts)
  claim every plu in result.shortcuts { taps_to(result.home, page_size, plu) == 1 }
  claim every plu: Plu { reaches(result.home, plu) == reaches(home, plu) }
  claim only_adds(home, result.home, result.shortcuts)
  claim result.savings
    == savings.compare(with_shortcuts(home, shown), result.home, page_size, sales)
  claim result.savings.taps_saved
    == taps_spent(current, page_size, sales) - taps_spent(result.home, page_size, sales)

  // No other choice does better.
  claim every rival: List<Plu> {
    if rival.size <= min(min(limit, room(home, page_size)), sales.size) and includes(rival, keep) {
      result.savings.taps_after <= taps_spent(changed_by(home, rival), page_size, sales)
    }
  }

  // Unless the shown shortcuts stay, one that does as well has more, or as many with higher PLUs.
  claim result.shortcuts == shown or every rival: List<Plu> {
    if rival.size <= result.shortcuts.size
        and includes(rival, keep)
        and result.savings.taps_after == taps_spent(changed_by(home, rival), page_size, sales) {
      rival.size == result.shortcuts.size and wins_tie_by_plu(result.shortcuts, rival, sales)
    }
  }

  // Shoppers are never asked to learn a new menu that's no better than the old one, unless that's
  // ruled out.
  claim if shown.size <= limit and includes(shown, keep) {
    result.savings.taps_saved > 0 or (result.shortcuts == shown and result.home == current)
  }

  before = with_shortcuts(home, shown)
  best = best_choice(home, page_size, sales, limit, keep)
  after = with_shortcuts(home, best)
  compared = savings.compare(before, after, page_size, sales)
  may_stay = shown.size <= limit and keep.all(plu => shown.has(plu))
  proposal = if may_stay and compared.taps_saved <= 0 {
    Proposal {
      shortcuts: shown,
      savings: savings.compare(before, before, page_size, sales),
      home: before,
    }
  } else {
    Proposal { shortcuts: best, savings: compared, home: after }
  }

  proof each_takes_one_tap(home, page_size, proposal.shortcuts)
  proposal
}
