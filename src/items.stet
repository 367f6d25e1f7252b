// The catalog of loose produce. Items are never removed, since old sales refer to them.
import error
import json { Json }
import server/db { Tx }
import server/http
import server/verbs { Verbs }
import ./access { HeadOffice, Item }
import ./names { Plu }

pub fn add_routes(edit router: http.Router<Text>) { router.change("POST /items", save_items) }

// The most items that one request may list.
pub const max_items = 5_000

pub fn check_no_repeats(plus: [Plu]) {
  var seen = Set<Plu>()
  for plu in plus {
    if seen.has(plu) {
      fail error.bad_request("item {plu} is listed twice", code: "repeated_item")
    }

    seen.add(plu)
  }
}

type ItemList = List<Item> where it.size <= max_items
data NewItems is Json { items: ItemList }

// Adds the items that are new, and renames the others.
fn save_items(office: HeadOffice, edit tx: Tx, new: NewItems) {
  check_no_repeats(new.items.map(item => item.plu))

  // Sorted, so that two requests lock their rows in the same order.
  _ = tx.insert_all(
    access.items_to_edit(office),
    new.items.sorted_by(item => item.plu),
    on_conflict: "(plu) do update set name = excluded.name",
  )
}
