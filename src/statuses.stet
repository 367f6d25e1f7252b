// Which items of a store's list are shown as shortcuts, and why the others aren't.
part proofs/showing

import ./names { Name, Plu }
import ./shortcuts { can_all_show, is_distinct, is_pinned_on_first_page, room }
import ./tiles { PageSize, Tile }

pub type Status = not_in_range | already_pinned | no_room | shown

// An item's status, if the shown items ahead of it have taken this many slots.
pub spec fn status_for(
  home: [Tile],
  page_size: PageSize,
  range: Map<Plu, Name>,
  plu: Plu,
  taken: Int,
) -> Status {
  if not range.has(plu) { return :not_in_range }
  if is_pinned_on_first_page(home, page_size, plu) { return :already_pinned }
  if taken >= room(home, page_size) { :no_room } else { :shown }
}

// Goes down the list, and keeps each item whose status is `shown`.
pub spec fn shown_of(
  home: [Tile],
  page_size: PageSize,
  range: Map<Plu, Name>,
  list: [Plu],
) -> [Plu] {
  last = list.last() else return []
  ahead = shown_of(home, page_size, range, list[..list.size - 1])
  if status_for(home, page_size, range, last, ahead.size) is :shown {
    ahead + [last]
  } else {
    ahead
  }
}

// The items of `list` that get a shortcut, in its order. `home` has no shortcuts yet.
pub fn shown(home: [Tile], page_size: PageSize, range: Map<Plu, Name>, list: [Plu]) -> List<Plu> {
  claim result.size <= room(home, page_size)
  claim every plu in result {
    list.has(plu) and range.has(plu) and not is_pinned_on_first_page(home, page_size, plu)
  }

  claim if is_distinct(list) { is_distinct(result) }
  claim result == shown_of(home, page_size, range, list)
  claim if can_all_show(home, page_size, list) and list.all(plu => range.has(plu)) {
    result == list
  }

  proof shown_are_the_first_wanted(home, page_size, range, list)
  wanted = list.filter(plu => range.has(plu) and not is_pinned_on_first_page(home, page_size, plu))
  wanted.first_items(room(home, page_size))
}

// The status of each item of `list`, which has no item twice.
pub fn of(home: [Tile], page_size: PageSize, range: Map<Plu, Name>, list: [Plu]) -> List<Status> {
  claim result.size == list.size
  claim if is_distinct(list) {
    every at, plu in list {
      result[at] == status_for(
        home,
        page_size,
        range,
        plu,
        shown_of(home, page_size, range, list[..at]).size,
      )
    }
  }

  with_room = shown(home, page_size, range, list)
  prove every at, plu in list {
    if is_distinct(list) {
      with_room.has(plu)
        == (status_for(
          home,
          page_size,
          range,
          plu,
          shown_of(home, page_size, range, list[..at]).size,
        ) is :shown)
    }
  } by {
    later_items_change_nothing(home, page_size, range, list, at)
  }

  list.map(plu => {
    if not range.has(plu) { return Status.not_in_range }
    if is_pinned_on_first_page(home, page_size, plu) { return :already_pinned }
    if with_room.has(plu) { :shown } else { :no_room }
  })
}
