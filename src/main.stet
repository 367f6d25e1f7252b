// Measures a self-checkout's produce menus against a store's sales, and proposes shortcuts. Any
// number of copies can share the database. NOTES.md lists the rules that must always hold.

import cores
import keys
import settings
import system
import server/config
import server/db { Db }
import server/http
import server/slots { SlotTable, Slots }
import ./access { AtStore, Role }
import ./database
import ./items
import ./menus
import ./names { Slug }
import ./proposals
import ./ranges
import ./shortcut_lists
import ./store_layouts
import ./stores
import ./weekly_sales

// Only these functions write to the database.
claim never uses Db.write except [
  db.Database.migrate,
  items.save_items,
  menus.save_menu,
  stores.save_store,
  stores.issue_token,
  stores.remove_manager,
  ranges.save_range,
  weekly_sales.save_week,
  shortcut_lists.save_list,
]

claim never uses access.menus_to_edit except [menus.save_menu]
claim never uses access.shortcuts_to_edit except [shortcut_lists.save_list]
claim never uses access.revisions_to_edit except [ranges.save_range, shortcut_lists.save_list]

// A request only reaches the range, sales and shortcuts of the store that it was admitted to, apart
// from the sales that are borrowed for a proposal.
claim before access.range(at) inside http.run_route { was_admitted(at.store_id) }
claim before access.range_to_edit(turn) inside http.run_route { was_admitted(turn.store_id) }
claim before access.own_sales(at) inside http.run_route { was_admitted(at.store_id) }
claim before access.sales_to_edit(turn) inside http.run_route { was_admitted(turn.store_id) }
claim before access.shortcuts(at) inside http.run_route { was_admitted(at.store_id) }
claim before access.shortcuts_to_edit(turn) inside http.run_route { was_admitted(turn.store_id) }
claim before access.revisions(at) inside http.run_route { was_admitted(at.store_id) }
claim before access.revisions_to_edit(turn) inside http.run_route { was_admitted(turn.store_id) }

// Only head office can borrow.
claim never uses access.unchecked_sales except [access.own_sales, proposals.show_proposal]

claim before access.unchecked_sales(store_id) inside http.run_route {
  any AtStore.admit(by, _, _) returned admitted {
    admitted.store_id == store_id or by.staff is not none
  }
}

spec fn was_admitted(store_id: Slug) -> Bool {
  any AtStore.admit(_, _, _) returned admitted { admitted.store_id == store_id }
}

// A route that's for staff is for head office.
claim before http.serve(_, _, http_config, _, _, _) {
  http_config.staff_role == Int(Role.head_office)
}

fn add_routes(edit router: http.Router<Text>) {
  // A manager can write a store's range, sales and shortcuts, and every other write is head
  // office's.
  claim before http.Router.adds(_, route, _) {
    not route.writes
      or route.entry is :staff
      or route.text is "PUT /stores/:store/range" | "PUT /stores/:store/sales/:week"
        | "PUT /stores/:store/shortcuts"
  }

  // Only the health check is open to strangers.
  claim before http.Router.adds(_, route, _) {
    route.entry is :credential | :maybe_staff | :staff or route.text == "GET /healthz"
  }

  // Every write is safe to repeat as it is.
  router.ignore_idempotency_keys()

  items.add_routes(edit router)
  menus.add_routes(edit router)
  stores.add_routes(edit router)
  ranges.add_routes(edit router)
  store_layouts.add_routes(edit router)
  weekly_sales.add_routes(edit router)
  proposals.add_routes(edit router)
  shortcut_lists.add_routes(edit router)
  router.health("/healthz", () => true)
}

// HOSTS lists the names that the server answers to, and DATABASE_URL names the database.
fn main() {
  system.private_file_modes()  // so that this machine's other users can't read what it saves
  host = settings.host("HOST") else "127.0.0.1"
  port = settings.port("PORT") else 8080
  admin_token = Keys.get("ADMIN_TOKEN") else fail config.invalid("ADMIN_TOKEN", "it isn't set")
  if not keys.has_min_size(admin_token, 16) {
    fail config.invalid("ADMIN_TOKEN", "it's under 16 bytes, so it could be guessed")
  }

  http_config = http.Config { staff_role: Int(Role.head_office) }

  // Check the settings first, since a migration can't be undone.
  http_config.validate(host)

  // Stores upload at much the same time, and mustn't make each other start again. One store's
  // writes take turns by a lock (turns.stet). Items, menus and stores are never deleted, so a
  // check that one exists stays true.
  var opened = db.open_from_settings(db.all_read_committed())
  opened.migrate<database.Migrations>()

  // Up to four cores serve requests. They share what's created above, the database's connections,
  // and each store's line of waiting writes.
  with Slots = SlotTable.new() {
    cores.each(config.core_count(port), _ => {
      with Db = opened {
        http.serve(
          host,
          port,
          http_config,
          request => access.sign_in(request, admin_token),
          http.json_errors,
          add_routes,
        )
      }
    })
  }
}
