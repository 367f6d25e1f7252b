// Head office adds stores, gives each a menu, and hands out its managers' tokens.
import error
import json { Json }
import sql { Row }
import server/auth
import server/db { Page, Tx }
import server/http { MaybeStaff }
import server/owned
import server/verbs { Verbs }
import ./access { AtStore, HeadOffice, Store }
import ./names { Name, Slug }
import ./turns

pub fn add_routes(edit router: http.Router<Text>) {
  router.read("GET /stores", list_stores)
  router.query("GET /stores/:store", show_store)
  router.with(turns.route_options, group => group.write("PUT /stores/:store", save_store))
  router.query("GET /stores/:store/managers", list_managers)
  router.change("POST /stores/:store/managers", issue_token)
  router.change("DELETE /stores/:store/managers/:name", remove_manager)
}

fn list_stores(user: MaybeStaff<Text>, paging: owned.Wanted<1000>) -> Page<Store> {
  db.page<Store>(access.visible_stores(user), "id", paging.page())
}

fn show_store(at: AtStore, edit tx: Tx) -> Store { access.read_store(edit tx, at) }

data StoreDetails is Json { name: Name, menu: Slug }

fn save_store(office: HeadOffice, store: Slug, details: StoreDetails) {
  if db.one<Text>("select id from {access.menus()} where id = {details.menu}") is none {
    fail error.new(422, "there's no such menu", code: "unknown_menu")
  }

  turns.for_head_office(office, store, tx => {
    tx.execute("""
      insert into {access.stores_to_edit(office)} (id, name, menu)
      values ({store}, {details.name}, {details.menu})
      on conflict (id) do update set name = excluded.name, menu = excluded.menu
      """)
  })
}

data Manager is Json, Row { name: Slug }

fn list_managers(
  office: HeadOffice,
  edit tx: Tx,
  store: Slug,
  paging: owned.Wanted<1000>,
) -> Page<Manager> {
  access.check_store_exists(office, edit tx, store)
  tx.page<Manager>(access.managers(office).where("store_id = {store}"), "name", paging.page())
}

// Adds the manager if they're new. Otherwise their last token stops working, and their row gets a
// new id, since a request that has already signed in with that token goes by the old one.
fn issue_token(office: HeadOffice, edit tx: Tx, store: Slug, manager: Manager) -> http.Response {
  access.check_store_exists(office, edit tx, store)
  token = auth.new_token()
  tx.execute("""
    insert into {access.managers(office)} (store_id, name, token_hash)
    values ({store}, {manager.name}, {token.hash})
    on conflict (store_id, name) do update set id = excluded.id, token_hash = excluded.token_hash
    """)
  http.json_with_token(201, "token", token)
}

fn remove_manager(office: HeadOffice, edit tx: Tx, store: Slug, name: Slug) {
  tx.must_change("delete from {access.managers(office)} where store_id = {store} and name = {name}")
}
