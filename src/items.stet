// The catalog of loose produce. Items are never removed, since old sales refer to them.
import error
import json { Json }
import server/db { Page, Tx }
import server/http { SignedIn }
import server/owned
import server/verbs { Verbs }
import ./access { HeadOffice, Item }
import ./names { Plu }

pub fn add_routes(edit router: http.Router<Text>) {
  router.read("GET /items", list_items)
  router.change("POST /items", save_items)
}

fn list_items(_: SignedIn<Text>, paging: owned.Wanted<1000>) -> Page<Item> {
  db.page<Item>(access.items(), "plu", paging.page())
}

// The most items that one request may list.
pub const max_items = 5_000

pub fn check_no_repeats(plu_list: [Plu]) {
  claim if succeeds { plu_list.all_distinct(plu => plu) }

  var seen = Set<Plu>()
  for plu in plu_list {
    if seen.has(plu) {
      fail error.bad_request("item {plu} is listed twice", code: "repeated_item")
    }

    seen.add(plu)
  }
}

pub fn check_in_catalog(edit tx: Tx, plu_list: [Plu]) {
  known = Set.of(tx.all<Plu>("select plu from {access.items()} where plu = any({plu_list})"))
  if plu_list.first_where(plu => not known.has(plu)) is some(plu) {
    fail error.new(422, "item {plu} isn't in the catalog", code: "unknown_item")
  }
}

type ItemList = List<Item> where it.size <= max_items
data NewItems is Json { items: ItemList }

// Adds the items that are new, and renames the others.
fn save_items(office: HeadOffice, edit tx: Tx, new: NewItems) {
  check_no_repeats(new.items.map(item => item.plu))

  // Sorted, so that two requests lock their rows in the same order.
  _ = tx.insert_all(
    access.items_to_edit(office),
    new.items.sorted_by(item => item.plu),
    on_conflict: "(plu) do update set name = excluded.name",
  )
}
