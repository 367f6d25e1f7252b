// Why the best choice has no shortcut for an item that's pinned on the first page, which a store's
// list wouldn't show. Leaving it out is no worse, and a tie goes to the fewest.
part of shortcuts

proof fn one_blank_fewer_is_no_slower(
  home: [Tile],
  page_size: PageSize,
  waiting: [Tile],
  plu: Plu,
  most: Int,
) {
  require is_within(taps_to(dealt(home, [Tile.blank] + waiting), page_size, plu), most)
  claim is_within(taps_to(dealt(home, waiting), page_size, plu), most)

  (more, fewer) = (dealt(home, [Tile.blank] + waiting), dealt(home, waiting))
  takes_the_best_tile(more, page_size, plu, most)
  prove every slot, tile in more {
    if is_within(taps_behind(tile, page_size, plu), most - slot / page_size - 1) {
      is_within(taps_to(fewer, page_size, plu), most)
    }
  } by {
    tiles.one_fewer_moves_nothing_back(home, :blank, waiting, slot)
    prove every at in 0..slot + 1 { at / page_size <= slot / page_size }
  }
}

proof fn pinned_item_takes_one_tap(home: [Tile], page_size: PageSize, shortcuts: [Plu], plu: Plu) {
  require is_pinned_on_first_page(home, page_size, plu)
  claim taps_to(changed_by(home, shortcuts), page_size, plu) == 1

  tiles.dealing_keeps_pins(home, tiles_for(shortcuts) + movable(home))
  takes_the_best_tile(changed_by(home, shortcuts), page_size, plu, 1)
}

proof fn no_item_needs_it(home: [Tile], page_size: PageSize, shortcuts: [Plu], at: Int, plu: Plu) {
  require has_no_gaps(home) and 0 <= at < shortcuts.size <= room(home, page_size)
  require is_pinned_on_first_page(home, page_size, shortcuts[at])
  claim is_no_slower(
    taps_to(changed_by(home, shortcuts.without(at)), page_size, plu),
    taps_to(changed_by(home, shortcuts), page_size, plu),
  )

  rest = shortcuts.without(at)
  blanks = rest.map(_ => Tile.blank)
  taps_with(home, page_size, shortcuts, [Tile.blank] + blanks, plu)
  if rest.is_empty() {
    tiles.closed_tiles_stay(home)
  } else {
    taps_with(home, page_size, rest, blanks, plu)
  }

  if plu == shortcuts[at] {
    pinned_item_takes_one_tap(home, page_size, rest, plu)
  } else if not shortcuts.has(plu)
      and taps_to(changed_by(home, shortcuts), page_size, plu) is some(most) {
    one_blank_fewer_is_no_slower(home, page_size, blanks + movable(home), plu, most)
  }
}

proof fn it_saves_nothing(
  home: [Tile],
  page_size: PageSize,
  sales: [Sale],
  shortcuts: [Plu],
  at: Int,
) {
  require has_no_gaps(home) and 0 <= at < shortcuts.size <= room(home, page_size)
  require is_pinned_on_first_page(home, page_size, shortcuts[at])
  require reaches_all(changed_by(home, shortcuts), sales)
  claim taps_spent(changed_by(home, shortcuts.without(at)), page_size, sales)
    <= taps_spent(changed_by(home, shortcuts), page_size, sales)

  if sales.last() is some(last) {
    no_item_needs_it(home, page_size, shortcuts, at, last.plu)
    it_saves_nothing(home, page_size, sales[..sales.size - 1], shortcuts, at)
  }
}
