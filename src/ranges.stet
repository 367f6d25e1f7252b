// A store's range is the items that it sells now.
import json { Json }
import sql { Row }
import server/db { Tx }
import server/http
import server/verbs { Verbs }
import ./access { AtStore, Item }
import ./items { max_items }
import ./names { Plu }
import ./replacing
import ./tags { Tag, WithTag }
import ./turns

pub fn add_routes(edit router: http.Router<Text>) {
  router.query("GET /stores/:store/range", show_range)
  router.with(turns.route_options, group => group.write("PUT /stores/:store/range", save_range))
}

// In order of PLU.
pub fn items_of(edit tx: Tx, at: AtStore) -> List<Item> {
  tx.all<Item>(
    "select plu, item.name from {access.range(at)} join {access.items()} using (plu) order by plu"
  )
}

type RangeItems = List<Plu> where it.size <= max_items
data Range is Json { items: RangeItems }

fn read_range(edit tx: Tx, at: AtStore) -> Range {
  Range { items: items_of(edit tx, at).map(item => item.plu) }
}

fn tag_of(edit tx: Tx, at: AtStore, range: Range) -> Tag {
  tags.of(tags.revision(edit tx, at, :range), range)
}

fn show_range(at: AtStore, edit tx: Tx) -> WithTag<Range> {
  range = read_range(edit tx, at)
  WithTag { tag: tag_of(edit tx, at, range), reply: range }
}

data RangeRow is Row { store_id: Text, plu: Plu }

fn save_range(at: AtStore, request: http.Request, range: Range) {
  replacing.replace(
    at,
    request,
    :range,
    range.items,
    tx => tag_of(edit tx, at, read_range(edit tx, at)),
    (tx, turn) => {
      rows = access.range_to_edit(turn)
      tx.execute("delete from {rows}")
      _ = tx.insert_all(rows, range.items.map(plu => RangeRow { store_id: at.store_id, plu }))
    },
  )
}
