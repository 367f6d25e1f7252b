// Why taking the first items that are wanted gives what going down the list does.
part of statuses

proof fn shown_are_the_first_wanted(
  home: [Tile],
  page_size: PageSize,
  range: Map<Plu, Name>,
  list: [Plu],
) {
  spec wanted =
    list.filter(plu => range.has(plu) and not is_pinned_on_first_page(home, page_size, plu))
  claim shown_of(home, page_size, range, list) == wanted[..min(wanted.size, room(home, page_size))]

  if not list.is_empty() {
    shown_are_the_first_wanted(home, page_size, range, list[..list.size - 1])
  }
}

proof fn shown_are_listed(home: [Tile], page_size: PageSize, range: Map<Plu, Name>, list: [Plu]) {
  claim every plu in shown_of(home, page_size, range, list) { list.has(plu) }

  if not list.is_empty() {
    shown_are_listed(home, page_size, range, list[..list.size - 1])
  }
}

proof fn later_items_change_nothing(
  home: [Tile],
  page_size: PageSize,
  range: Map<Plu, Name>,
  list: [Plu],
  at: Int,
) {
  require 0 <= at < list.size and is_distinct(list)

  spec taken = shown_of(home, page_size, range, list[..at]).size
  claim shown_of(home, page_size, range, list).has(list[at])
    == (status_for(home, page_size, range, list[at], taken) is :shown)

  if at < list.size - 1 {
    later_items_change_nothing(home, page_size, range, list[..list.size - 1], at)
  } else {
    shown_are_listed(home, page_size, range, list[..at])
  }
}
