// Which items of a store's list are shown as shortcuts, and why the others aren't.
import ./names { Name, Plu }
import ./shortcuts { is_distinct, is_pinned_on_first_page, room }
import ./tiles { PageSize, Tile }

pub type Status = not_in_range | already_pinned | no_room | shown

// The items of `list` that get a shortcut, in its order. `home` has no shortcuts yet.
pub fn shown(home: [Tile], page_size: PageSize, range: Map<Plu, Name>, list: [Plu]) -> List<Plu> {
  claim result.size <= room(home, page_size)
  claim every plu in result {
    list.has(plu) and range.has(plu) and not is_pinned_on_first_page(home, page_size, plu)
  }

  claim if is_distinct(list) { is_distinct(result) }

  wanted = list.filter(plu => range.has(plu) and not is_pinned_on_first_page(home, page_size, plu))
  wanted.first_items(room(home, page_size))
}

// The status of each item of `list`, which has no item twice.
pub fn of(home: [Tile], page_size: PageSize, range: Map<Plu, Name>, list: [Plu]) -> List<Status> {
  with_room = shown(home, page_size, range, list)
  list.map(plu => {
    if not range.has(plu) { return Status.not_in_range }
    if is_pinned_on_first_page(home, page_size, plu) { return :already_pinned }
    if with_room.has(plu) { :shown } else { :no_room }
  })
}
