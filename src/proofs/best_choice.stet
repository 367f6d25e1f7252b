// Why the items with the top gains are the best shortcuts of their number.
part of shortcuts

proof fn free_slots(home: [Tile], slots: Int) {
  require slots >= 0
  claim range_list(0, slots).count(slot => slot >= home.size or not home[slot].is_pinned())
    == slots - home[..min(slots, home.size)].count(tile => tile.is_pinned())

  if slots > 0 { free_slots(home, slots - 1) }
}

// Whether the item is as far behind each tile of one list as of the other.
spec fn is_alike(a: [Tile], b: [Tile], page_size: PageSize, plu: Plu) -> Bool {
  a.size == b.size and every at in 0..a.size {
    taps_behind(a[at], page_size, plu) == taps_behind(b[at], page_size, plu)
  }
}

proof fn dealing_keeps_alike(home: [Tile], a: [Tile], b: [Tile], page_size: PageSize, plu: Plu) {
  require is_alike(a, b, page_size, plu)
  claim is_alike(dealt(home, a), dealt(home, b), page_size, plu)

  if home.any(tile => tile.is_pinned()) {
    if home[0].is_pinned() or a.is_empty() {
      dealing_keeps_alike(home[1..], a, b, page_size, plu)
    } else {
      dealing_keeps_alike(home[1..], a[1..], b[1..], page_size, plu)
    }
  }
}

proof fn alike_take_the_same_taps(a: [Tile], b: [Tile], page_size: PageSize, plu: Plu) {
  require is_alike(a, b, page_size, plu)
  claim taps_to(a, page_size, plu) == taps_to(b, page_size, plu)

  if not a.is_empty() {
    alike_take_the_same_taps(a[..a.size - 1], b[..b.size - 1], page_size, plu)
  }
}

proof fn first_page_takes_one_tap(home: [Tile], page_size: PageSize, plu: Plu, slot: Int) {
  require 0 <= slot < min(page_size, home.size) and home[slot] == :item(ItemTile { plu })
  claim taps_to(home, page_size, plu) == 1

  if slot < home.size - 1 {
    first_page_takes_one_tap(home[..home.size - 1], page_size, plu, slot)
  }
}

proof fn shortcut_takes_one_tap(home: [Tile], page_size: PageSize, shortcuts: [Plu], at: Int) {
  require 0 <= at < shortcuts.size
  require shortcuts.size + home[..min(page_size, home.size)].count(tile => tile.is_pinned())
    <= page_size
  claim taps_to(changed_by(home, shortcuts), page_size, shortcuts[at]) == 1

  changed = changed_by(home, shortcuts)
  tiles.lands_early(home, tiles_for(shortcuts) + movable(home), at, page_size)
  prove every slot in 0..min(page_size, changed.size) {
    if changed[slot] == :item(ItemTile { plu: shortcuts[at] }) {
      taps_to(changed, page_size, shortcuts[at]) == 1
    }
  } by {
    first_page_takes_one_tap(changed, page_size, shortcuts[at], slot)
  }
}

pub proof fn each_takes_one_tap(home: [Tile], page_size: PageSize, shortcuts: [Plu]) {
  require shortcuts.size <= room(home, page_size)
  claim every at, plu in shortcuts {
    taps_to(changed_by(home, shortcuts), page_size, plu) == 1
  } by {
    shortcut_takes_one_tap(home, page_size, shortcuts, at)
  }
}

// An item takes one tap if it has a shortcut, and otherwise what it would if the shortcuts were
// blank.
proof fn taps_with(home: [Tile], page_size: PageSize, shortcuts: [Plu], blanks: [Tile], plu: Plu) {
  require blanks.size == shortcuts.size >= 1 and every tile in blanks { tile is :blank }
  require shortcuts.size + home[..min(page_size, home.size)].count(tile => tile.is_pinned())
    <= page_size
  claim taps_to(changed_by(home, shortcuts), page_size, plu)
    == if shortcuts.has(plu) {
      some(1)
    } else {
      taps_to(dealt(home, blanks + movable(home)), page_size, plu)
    }

  if shortcuts.find(plu) is some(at) {
    shortcut_takes_one_tap(home, page_size, shortcuts, at)
  } else {
    (a, b) = (tiles_for(shortcuts) + movable(home), blanks + movable(home))
    dealing_keeps_alike(home, a, b, page_size, plu)
    alike_take_the_same_taps(dealt(home, a), dealt(home, b), page_size, plu)
  }
}

// What an item's shoppers gain from a shortcut, once the other tiles have been pushed back.
spec fn gain(pushed: [Tile], page_size: PageSize, sale: Sale) -> Int {
  sale.count * ((taps_to(pushed, page_size, sale.plu) else 0) - 1)
}

spec fn gain_of(pushed: [Tile], page_size: PageSize, sales: [Sale], shortcuts: [Plu]) -> Int {
  sales.sum(sale => if shortcuts.has(sale.plu) { gain(pushed, page_size, sale) } else { 0 })
}

proof fn spent_with(
  home: [Tile],
  page_size: PageSize,
  sales: [Sale],
  blanks: [Tile],
  pushed: [Tile],
  shortcuts: [Plu],
) {
  require blanks.size == shortcuts.size >= 1 and every tile in blanks { tile is :blank }
  require shortcuts.size + home[..min(page_size, home.size)].count(tile => tile.is_pinned())
    <= page_size
  require pushed == dealt(home, blanks + movable(home))
  claim taps_spent(changed_by(home, shortcuts), page_size, sales)
    == taps_spent(pushed, page_size, sales) - gain_of(pushed, page_size, sales, shortcuts)

  if sales.last() is some(last) {
    taps_with(home, page_size, shortcuts, blanks, last.plu)
    spent_with(home, page_size, sales[..sales.size - 1], blanks, pushed, shortcuts)
  }
}

// Each shortcut serves at most one of the sales, or else one of the items to keep.
proof fn serves_no_more(sales: [Sale], keep: [Plu], shortcuts: [Plu]) {
  require has_no_repeats(sales) and is_distinct(keep) and leaves_out(sales, keep)
  claim sales.count(sale => shortcuts.has(sale.plu)) + keep.count(plu => shortcuts.has(plu))
    <= shortcuts.size

  if shortcuts.last() is some(last) {
    rest = shortcuts[..shortcuts.size - 1]
    serves_no_more(sales, keep, rest)
    prove keep.count(plu => plu == last) <= 1
    prove keep.count(plu => shortcuts.has(plu))
      <= keep.count(plu => rest.has(plu)) + keep.count(plu => plu == last)
    prove sales.count(sale => shortcuts.has(sale.plu))
      <= sales.count(sale => rest.has(sale.plu)) + sales.count(sale => sale.plu == last)
  }
}

spec fn is_ranked(pushed: [Tile], page_size: PageSize, ranked: [Sale]) -> Bool {
  (every sale in ranked { gain(pushed, page_size, sale) >= 0 }) and every j in 0..ranked.size {
    every i in 0..j {
      gain(pushed, page_size, ranked[i]) >= gain(pushed, page_size, ranked[j])
    }
  }
}

// Any `count` of the ranked items gain at most what the first `count` do.
proof fn first_gain_most(
  pushed: [Tile],
  page_size: PageSize,
  ranked: [Sale],
  rival: [Plu],
  count: Int,
) {
  require is_ranked(pushed, page_size, ranked)
  require ranked.count(sale => rival.has(sale.plu)) <= count <= ranked.size
  claim gain_of(pushed, page_size, ranked, rival)
    <= ranked[..count].sum(sale => gain(pushed, page_size, sale))

  if ranked.last() is some(last) {
    rest = ranked[..ranked.size - 1]
    if rival.has(last.plu) or count == ranked.size {
      first_gain_most(pushed, page_size, rest, rival, count - 1)
    } else {
      first_gain_most(pushed, page_size, rest, rival, count)
    }
  }
}

proof fn top_gains_are_best(
  home: [Tile],
  page_size: PageSize,
  sales: [Sale],
  keep: [Plu],
  ranked: [Sale],
  blanks: [Tile],
  pushed: [Tile],
  chosen: [Plu],
  rival: [Plu],
) {
  require keep.size < blanks.size <= keep.size + sales.size
  require every tile in blanks { tile is :blank }
  require blanks.size + home[..min(page_size, home.size)].count(tile => tile.is_pinned())
    <= page_size
  require pushed == dealt(home, blanks + movable(home))
  require is_distinct(keep) and leaves_out(sales, keep) and includes(rival, keep)
  require has_no_repeats(sales)
    and is_permutation(ranked, sales)
    and is_ranked(pushed, page_size, ranked)
  require chosen == keep + ranked[..blanks.size - keep.size].map(sale => sale.plu)
  require rival.size == blanks.size
  claim taps_spent(changed_by(home, chosen), page_size, sales)
    <= taps_spent(changed_by(home, rival), page_size, sales)

  count = blanks.size - keep.size
  spent_with(home, page_size, sales, blanks, pushed, chosen)
  spent_with(home, page_size, sales, blanks, pushed, rival)
  serves_no_more(sales, keep, rival)
  first_gain_most(pushed, page_size, ranked, rival, count)
  prove gain_of(pushed, page_size, sales, rival) == gain_of(pushed, page_size, ranked, rival)
  prove gain_of(pushed, page_size, sales, chosen) == gain_of(pushed, page_size, ranked, chosen)
  prove gain_of(pushed, page_size, ranked[..count], chosen)
    == ranked[..count].sum(sale => gain(pushed, page_size, sale))
  prove gain_of(pushed, page_size, ranked, chosen)
    >= ranked[..count].sum(sale => gain(pushed, page_size, sale))
}

// ## Ties

spec fn ties_go_by_plu(pushed: [Tile], page_size: PageSize, ranked: [Sale]) -> Bool {
  every j in 0..ranked.size {
    every i in 0..j {
      if gain(pushed, page_size, ranked[i]) == gain(pushed, page_size, ranked[j]) {
        ranked[i].plu <= ranked[j].plu
      }
    }
  }
}

spec fn swapped(shortcuts: [Plu], out: Plu, new: Plu) -> [Plu] {
  claim result.size == shortcuts.size
  claim every plu: Plu {
    result.has(plu) == ((plu != out and shortcuts.has(plu)) or (plu == new and shortcuts.has(out)))
  }

  shortcuts.map(plu => if plu == out { new } else { plu })
}

proof fn gain_of_one(pushed: [Tile], page_size: PageSize, sales: [Sale], one: Sale) {
  require sales.has(one) and sales.count(sale => sale.plu == one.plu) == 1
  claim gain_of(pushed, page_size, sales, [one.plu]) == gain(pushed, page_size, one)
}

proof fn gain_of_swap(
  pushed: [Tile],
  page_size: PageSize,
  sales: [Sale],
  rival: [Plu],
  out: Plu,
  new: Plu,
) {
  require rival.has(out) and not rival.has(new)
  claim gain_of(pushed, page_size, sales, swapped(rival, out, new))
      + gain_of(pushed, page_size, sales, [out])
    == gain_of(pushed, page_size, sales, rival) + gain_of(pushed, page_size, sales, [new])

  if not sales.is_empty() {
    gain_of_swap(pushed, page_size, sales[..sales.size - 1], rival, out, new)
  }
}

// If a rival does as well without a chosen item, what it has instead gains as much, or else
// swapping the two would beat the best. So only their PLUs put them in order.
proof fn equals_lose_the_tie(
  home: [Tile],
  page_size: PageSize,
  sales: [Sale],
  keep: [Plu],
  ranked: [Sale],
  blanks: [Tile],
  pushed: [Tile],
  chosen: [Plu],
  rival: [Plu],
) {
  require keep.size < blanks.size <= keep.size + sales.size
  require every tile in blanks { tile is :blank }
  require is_distinct(keep) and leaves_out(sales, keep) and includes(rival, keep)
  require blanks.size + home[..min(page_size, home.size)].count(tile => tile.is_pinned())
    <= page_size
  require pushed == dealt(home, blanks + movable(home))
  require has_no_repeats(sales) and is_permutation(ranked, sales)
  require is_ranked(pushed, page_size, ranked) and ties_go_by_plu(pushed, page_size, ranked)
  require chosen == keep + ranked[..blanks.size - keep.size].map(sale => sale.plu)
  require rival.size == blanks.size
  require taps_spent(changed_by(home, chosen), page_size, sales)
    == taps_spent(changed_by(home, rival), page_size, sales)
  claim wins_tie_by_plu(chosen, rival, sales)

  spent_with(home, page_size, sales, blanks, pushed, rival)
  count = blanks.size - keep.size
  prove every i in 0..count, j in count..ranked.size {
    if not rival.has(ranked[i].plu) and rival.has(ranked[j].plu) { ranked[i].plu < ranked[j].plu }
  } by {
    other = swapped(rival, ranked[j].plu, ranked[i].plu)
    top_gains_are_best(home, page_size, sales, keep, ranked, blanks, pushed, chosen, other)
    spent_with(home, page_size, sales, blanks, pushed, other)
    gain_of_swap(pushed, page_size, sales, rival, ranked[j].plu, ranked[i].plu)
    gain_of_one(pushed, page_size, sales, ranked[i])
    gain_of_one(pushed, page_size, sales, ranked[j])
  }
}

// ## Items to keep

// They take one tap with any choice that includes them, so only the other items tell two apart.
proof fn kept_cost_the_same(
  home: [Tile],
  page_size: PageSize,
  sales: [Sale],
  keep: [Plu],
  shortcuts: [Plu],
) {
  require includes(shortcuts, keep)
  require shortcuts.size + home[..min(page_size, home.size)].count(tile => tile.is_pinned())
    <= page_size
  claim taps_spent(changed_by(home, shortcuts), page_size, sales)
    == taps_spent(
      changed_by(home, shortcuts),
      page_size,
      sales.filter(sale => not keep.has(sale.plu)),
    ) + sales.sum(sale => if keep.has(sale.plu) { sale.count } else { 0 })

  if sales.last() is some(last) {
    if shortcuts.find(last.plu) is some(at) {
      shortcut_takes_one_tap(home, page_size, shortcuts, at)
    }

    kept_cost_the_same(home, page_size, sales[..sales.size - 1], keep, shortcuts)
  }
}

// The shortest choice that includes them has nothing else.
proof fn just_the_kept(
  home: [Tile],
  page_size: PageSize,
  sales: [Sale],
  keep: [Plu],
  rival: [Plu],
) {
  require is_distinct(keep) and includes(rival, keep) and rival.size <= keep.size
  require keep.size + home[..min(page_size, home.size)].count(tile => tile.is_pinned()) <= page_size
  claim rival.size == keep.size
  claim taps_spent(changed_by(home, rival), page_size, sales)
    == taps_spent(changed_by(home, keep), page_size, sales)

  serves_no_more([], keep, rival)
  prove keep.count(plu => rival.has(plu)) == keep.size
  prove every plu in rival { keep.has(plu) } by {
    if not keep.has(plu) { serves_no_more([Sale { plu, count: 0 }], keep, rival) }
  }

  if not keep.is_empty() {
    blanks = keep.map(_ => Tile.blank)
    pushed = dealt(home, blanks + movable(home))
    spent_with(home, page_size, sales, blanks, pushed, keep)
    spent_with(home, page_size, sales, blanks, pushed, rival)
    prove gain_of(pushed, page_size, sales, rival) == gain_of(pushed, page_size, sales, keep)
  }
}

proof fn others_have_no_repeats(sales: [Sale], keep: [Plu]) {
  require has_no_repeats(sales)

  spec others = sales.filter(sale => not keep.has(sale.plu))
  claim has_no_repeats(others)
}

proof fn chosen_are_distinct(sales: [Sale], keep: [Plu], ranked: [Sale], count: Int) {
  require has_no_repeats(sales) and is_permutation(ranked, sales) and 0 <= count <= ranked.size
  require is_distinct(keep) and leaves_out(sales, keep)
  claim is_distinct(keep + ranked[..count].map(sale => sale.plu))
}

// A rival of the same size that includes them does no better for their sales, so they can be left
// out of the comparison.
proof fn best_for_the_others_is_best(
  home: [Tile],
  page_size: PageSize,
  sales: [Sale],
  others: [Sale],
  keep: [Plu],
  chosen: [Plu],
  rival: [Plu],
) {
  require others == sales.filter(sale => not keep.has(sale.plu))
  require includes(chosen, keep) and includes(rival, keep) and rival.size == chosen.size
  require chosen.size + home[..min(page_size, home.size)].count(tile => tile.is_pinned())
    <= page_size
  claim taps_spent(changed_by(home, chosen), page_size, sales)
      - taps_spent(changed_by(home, rival), page_size, sales)
    == taps_spent(changed_by(home, chosen), page_size, others)
      - taps_spent(changed_by(home, rival), page_size, others)
  claim if wins_tie_by_plu(chosen, rival, others) { wins_tie_by_plu(chosen, rival, sales) }

  kept_cost_the_same(home, page_size, sales, keep, chosen)
  kept_cost_the_same(home, page_size, sales, keep, rival)
}
