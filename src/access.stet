// Who is calling, and which rows they may reach. A statement takes each table from one of these
// functions, so a handler can't forget the rule.

import error
import json { Json }
import keys
import sql { Row }
import server/auth
import server/db { Tx }
import server/http { MaybeStaff, SignedIn, Staff }
import server/tables
import server/verbs
import ./names { Name, Plu, Slug }
import ./tiles { PageSize }

// ## Callers

// In order of rank, since the library knows a role by its number.
pub type Role = manager | head_office

pub type HeadOffice = Staff<Text>

data TokenOwner is Row { id: Int }

// Head office's token is a setting. A manager's is stored, as its hash.
pub fn sign_in(request: http.SignInRequest, admin_token: keys.Key) -> auth.SignIn<Text> {
  // Only ADMIN_TOKEN makes a caller head office.
  claim if result is :known(caller) and caller.role >= Int(Role.head_office) {
    auth.verify_key(_, _, k: admin_token) returned some(_)
  }

  proof = auth.verify_key("ADMIN_TOKEN", request.bearer(), admin_token) catch e {
    return auth.key_unavailable(e)
  }

  if proof is not none {
    return auth.by_proof_lookup(proof, _ => :found("head office", Int(Role.head_office)))
  }

  auth.by_hash(request.bearer(), hash => {
    owner = Managers.whole().find_by_token<TokenOwner>("token_hash", hash) else return :unknown
    :found("{owner.id}", Int(Role.manager))
  })
}

// Head office, or a manager of the store in the path. To anyone else, that store doesn't exist.
// It has only the store's id, since a handler may read in a later transaction than `admit` did.
pub check AtStore {
  pub readonly store_id: Slug,
  manager_id: Int?,  // none for head office
}

pub data StorePath { store: Slug }

pub AtStore is verbs.Caller<Text> {
  By = MaybeStaff<Text>
  checks = ["manager of the store, or head office"]

  fn admit(take by: MaybeStaff<Text>, given: StorePath, edit tx: Tx) -> AtStore {
    claim if succeeds { result.store_id == given.store }
    claim if succeeds { (result.manager_id is none) == (by.staff is not none) }
    claim if succeeds and by.staff is none {
      any own_store(_, manager) returned found {
        manager.id == by.caller.id and found is some(own) and own.id == result.store_id
      }
    }

    // A manager is never refused their own store.
    claim every own_store(_, _) returned found {
      if found is some(own) and own.id == given.store { succeeds }
    }

    // A manager's query leaves the path out, so what they're told can't depend on another store.
    store = error.found(
      if by.staff is none {
        own_store(edit tx, by.caller)
      } else {
        tx.find<Store>(Store.rows(), given.store)
      }
    )

    if store.id != given.store { fail error.not_found() }
    AtStore {
      store_id: store.id,
      manager_id: if by.staff is none { row_id(by.caller) } else { none },
    }
  }
}

// It's none if the manager's token has ended since they signed in.
fn own_store(edit tx: Tx, manager: SignedIn<Text>) -> Store? {
  tx.one<Store>("select * from {stores_of(manager)}")
}

// ## Head office's tables

pub type Items {}
pub data Item is Json, Row { plu: Plu, name: Name }

Items is tables.Unowned {
  name = "item"
  Public = Item
}

pub fn items() -> sql.Rows<Item> { Items.readable() }

pub fn items_to_edit(office: HeadOffice) -> sql.Writable<Items, sql.Everyone> {
  Items.whole().for_staff(office)
}

pub type Menus {}

pub data MenuRow is Row {
  id: Slug,
  name: Name,
  tiles_per_page: PageSize,
  tiles: Text,  // JSON
  revision: Int,
}

Menus is tables.Unowned {
  name = "menu"
  Public = MenuRow
}

pub fn menus() -> sql.Rows<MenuRow> { Menus.readable() }

pub fn menus_to_edit(office: HeadOffice) -> sql.Writable<Menus, sql.Everyone> {
  Menus.whole().for_staff(office)
}

// ## Stores and their managers

pub data Store is Json, Row { id: Slug, name: Name, menu: Slug }
Store is tables.Shared { name = "store" }

pub type Managers {}

Managers is tables.Shared {
  name = "manager"
  fixed = ["store_id"]
}

fn row_id(manager: SignedIn<Text>) -> Int {
  manager.id.to_int() else panic("a manager signs in by the id of their row")
}

fn stores_of(manager: SignedIn<Text>) -> sql.Rows<Store> {
  id = row_id(manager)
  Store.rows()
    .where("id in (select manager.store_id from {Managers.rows()} where manager.id = {id})")
    .read_only()
}

pub fn read_store(edit tx: Tx, at: AtStore) -> Store {
  tx.find<Store>(Store.rows(), at.store_id) else panic("a store is never deleted")
}

// Head office sees every store, and a manager only their own.
pub fn visible_stores(user: MaybeStaff<Text>) -> sql.Rows<Store> {
  claim if user.staff is none {
    any stores_of(manager) returned own { manager.id == user.caller.id and identical(own, result) }
  }

  if user.staff is none { stores_of(user.caller) } else { Store.rows().read_only() }
}

pub fn stores_to_edit(_office: HeadOffice) -> sql.Writable<Store, sql.Everyone> { Store.rows() }

pub fn managers(_office: HeadOffice) -> sql.Writable<Managers, sql.Everyone> { Managers.rows() }

// ## What a store supplies

// Locks the store's row if there is one. Returns false, without waiting, if it's already locked.
pub fn try_lock(edit tx: Tx, store_id: Slug) -> Bool {
  locked = tx.one<Text>(
    "select id from {Store.rows()} where id = {store_id} for no key update skip locked"
  )
  locked is not none or tx.find<Store>(Store.rows(), store_id) is none
}

// Shows that a transaction has locked the store. Without that, two requests that each replace a
// list could leave a mix of both, or could both match its tag.
pub check Turn { pub readonly store_id: Slug }

pub fn try_turn(edit tx: Tx, at: AtStore) -> Turn? {
  claim if succeeds and result is some(turn) { turn.store_id == at.store_id }

  if not try_lock(edit tx, at.store_id) { return none }

  // The token may have ended during the wait. If it hasn't, it now can't until this is saved.
  if at.manager_id is some(id) {
    _ = error.found(tx.find_for_update<TokenOwner>(Managers.rows(), id))
  }

  Turn { store_id: at.store_id }
}

pub type Ranges {}
Ranges is tables.Shared { name = "range_item" }

pub fn range(at: AtStore) -> sql.Rows<Ranges> {
  Ranges.rows().where("store_id = {at.store_id}").read_only()
}

pub fn range_to_edit(turn: Turn) -> sql.Writable<Ranges, sql.Everyone> {
  Ranges.rows().restrict_to("store_id = {turn.store_id}")
}

pub type Sales {}
Sales is tables.Shared { name = "sale" }

fn sales_of(store_id: Slug) -> sql.Rows<Sales> {
  Sales.rows().where("store_id = {store_id}").read_only()
}

pub fn sales(at: AtStore) -> sql.Rows<Sales> { sales_of(at.store_id) }

// The sales of any store that the caller may see, which for a manager is just their own. They're
// refused without a query, so what they're told can't depend on whether another store exists.
pub fn sales_from(edit tx: Tx, at: AtStore, source: Slug) -> sql.Rows<Sales> {
  claim if succeeds {
    any sales_of(store_id) returned rows { store_id == source and identical(rows, result) }
  }

  claim if source == at.store_id { succeeds }
  claim if at.manager_id is not none { Tx.find<Store> never called }
  claim if at.manager_id is not none and source != at.store_id { fails }

  // Head office is never refused a store that was found.
  claim if fails and at.manager_id is none { Tx.find<Store> never returned some(_) }

  if source == at.store_id { return sales(at) }
  if at.manager_id is not none or tx.find<Store>(Store.rows(), source) is none {
    fail error.new(422, "sales_from names no store that you can see", code: "unknown_store")
  }

  sales_of(source)
}

pub fn sales_to_edit(turn: Turn) -> sql.Writable<Sales, sql.Everyone> {
  Sales.rows().restrict_to("store_id = {turn.store_id}")
}

pub type Shortcuts {}
Shortcuts is tables.Shared { name = "shortcut" }

pub fn shortcuts(at: AtStore) -> sql.Rows<Shortcuts> {
  Shortcuts.rows().where("store_id = {at.store_id}").read_only()
}

pub fn shortcuts_to_edit(turn: Turn) -> sql.Writable<Shortcuts, sql.Everyone> {
  Shortcuts.rows().restrict_to("store_id = {turn.store_id}")
}

pub type Revisions {}
Revisions is tables.Shared { name = "revision" }

pub fn revisions(at: AtStore) -> sql.Rows<Revisions> {
  Revisions.rows().where("store_id = {at.store_id}").read_only()
}

pub fn revisions_to_edit(turn: Turn) -> sql.Writable<Revisions, sql.Everyone> {
  Revisions.rows().restrict_to("store_id = {turn.store_id}")
}
