// Every table, and the rows of it that each caller may reach.
part of access

// ## Head office's tables

pub type Items {}
pub data Item is Json, Row { plu: Plu, name: Name }

Items is tables.Unowned {
  name = "item"
  Public = Item
}

pub fn items() -> sql.Rows<Item> { Items.readable() }

pub fn items_to_edit(office: HeadOffice) -> sql.Writable<Items, sql.Everyone> {
  Items.whole().for_staff(office)
}

pub type Menus {}

pub data MenuRow is Row {
  id: Slug,
  name: Name,
  tiles_per_page: PageSize,
  tiles: Text,  // JSON
  revision: Int,
}

Menus is tables.Unowned {
  name = "menu"
  Public = MenuRow
}

pub fn menus() -> sql.Rows<MenuRow> { Menus.readable() }

pub fn menus_to_edit(office: HeadOffice) -> sql.Writable<Menus, sql.Everyone> {
  Menus.whole().for_staff(office)
}

// ## Stores and their managers

pub data Store is Json, Row { id: Slug, name: Name, menu: Slug }
Store is tables.Shared { name = "store" }

pub type Managers {}

Managers is tables.Shared {
  name = "manager"
  fixed = ["store_id"]
}

fn stores_of(manager: SignedIn<Text>) -> sql.Rows<Store> {
  id = row_id(manager)
  Store.rows()
    .where("id in (select manager.store_id from {Managers.rows()} where manager.id = {id})")
    .read_only()
}

pub fn read_store(edit tx: Tx, at: AtStore) -> Store {
  tx.find<Store>(Store.rows(), at.store_id) else panic("a store is never deleted")
}

// Head office sees every store, and a manager only their own.
pub fn visible_stores(user: MaybeStaff<Text>) -> sql.Rows<Store> {
  claim if user.staff is none {
    any stores_of(manager) returned own { manager.id == user.caller.id and identical(own, result) }
  }

  if user.staff is none { stores_of(user.caller) } else { Store.rows().read_only() }
}

// Fails with 404 if there's no such store.
pub fn check_store_exists(_office: HeadOffice, edit tx: Tx, store_id: Slug) {
  _ = error.found(tx.find<Store>(Store.rows(), store_id))
}

pub fn stores_to_edit(_office: HeadOffice) -> sql.Writable<Store, sql.Everyone> { Store.rows() }

pub fn managers(_office: HeadOffice) -> sql.Writable<Managers, sql.Everyone> { Managers.rows() }

// ## What a store supplies

pub type Ranges {}
Ranges is tables.Shared { name = "range_item" }

pub fn range(at: AtStore) -> sql.Rows<Ranges> {
  Ranges.rows().where("store_id = {at.store_id}").read_only()
}

pub fn range_to_edit(turn: Turn) -> sql.Writable<Ranges, sql.Everyone> {
  Ranges.rows().restrict_to("store_id = {turn.store_id}")
}

pub type Sales {}
Sales is tables.Shared { name = "sale" }

// This checks nobody, so it's private, and a claim in main.stet says who may call it.
fn unchecked_sales(store_id: Slug) -> sql.Rows<Sales> {
  Sales.rows().where("store_id = {store_id}").read_only()
}

pub fn own_sales(at: AtStore) -> sql.Rows<Sales> { unchecked_sales(at.store_id) }

pub fn sales_to_edit(turn: Turn) -> sql.Writable<Sales, sql.Everyone> {
  Sales.rows().restrict_to("store_id = {turn.store_id}")
}

pub type Shortcuts {}
Shortcuts is tables.Shared { name = "shortcut" }

pub fn shortcuts(at: AtStore) -> sql.Rows<Shortcuts> {
  Shortcuts.rows().where("store_id = {at.store_id}").read_only()
}

pub fn shortcuts_to_edit(turn: Turn) -> sql.Writable<Shortcuts, sql.Everyone> {
  Shortcuts.rows().restrict_to("store_id = {turn.store_id}")
}

pub type Revisions {}
Revisions is tables.Shared { name = "revision" }

pub fn revisions(at: AtStore) -> sql.Rows<Revisions> {
  Revisions.rows().where("store_id = {at.store_id}").read_only()
}

pub fn revisions_to_edit(turn: Turn) -> sql.Writable<Revisions, sql.Everyone> {
  Revisions.rows().restrict_to("store_id = {turn.store_id}")
}
