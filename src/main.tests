// These tests run the real server beside an empty database, on a simulated network and clock.
import json
import random
import tasks
import server/access_test { Customer }
import server/db { Schema }
import server/request_search
import server/scenarios { TestClient, anonymous, wait }
import server/test_db
import server/two_worlds
import ./model
import ./names { Plu }
import ./produce {
  Weeks, bananas, catalog, fuji, gala, menu_called, numbered_items, raw_menu_of, standard_menu,
  standard_range, standard_sales,
}
import ./samples
import ./scenes {
  Ending, StoreWrite, add_manager, add_store, admin_token, end_token, ints_in, is_refused, office,
  sales_json, set_list, set_menu, set_range, set_sales, set_weeks, stores_rows, summer, taps_in,
  texts_in, uploaded_rows, uploads, with_menu,
}

with scenarios

pub fn with_server(scene: fn()) {
  test_db.run(main, database.Migrations.steps, settings: ["ADMIN_TOKEN={admin_token}"], scene)
}

// ## Stores

test "a manager can't do head office's work" {
  with_menu(standard_menu, () => {
    leeds = add_store("leeds")
    expect leeds.post("/items", catalog).status() == 403
    expect leeds.put("/menus/standard", standard_menu).status() == 403
    expect leeds.put("/stores/leeds", `{"name":"Mine","menu":"standard"}`).status() == 403
    expect leeds.get("/stores/leeds/managers").status() == 403
    expect leeds.post("/stores/leeds/managers", `{"name":"pal"}`).status() == 403
    expect leeds.delete("/stores/leeds/managers/leeds-manager").status() == 403
  })
}

// The access test can't make up a tile, whose type contains itself, and says so in a note.
test "only head office can save a menu, whatever its tiles" {
  tile = each(
    `{"type":"blank"}`,
    `{"type":"item","plu":4011,"is_pinned":true}`,
    `{"type":"menu","name":"A","tiles":[{"type":"blank"},{"type":"item","plu":4011}]}`,
  )
  with_menu(standard_menu, () => {
    (leeds, before) = (add_store("leeds"), test_db.rows("select * from menu"))
    for path in ["/menus/standard", "/menus/new"] {
      expect leeds.put(path, raw_menu_of(tile)).status() == 403
      expect anonymous().put(path, raw_menu_of(tile)).status() == 401
    }

    expect test_db.rows("select * from menu") == before
    expect office().put("/menus/standard", raw_menu_of(tile)).status() == 204
    expect test_db.rows("select * from menu") != before
  })
}

// ## Ranges

test "a token that's replaced can't finish an upload that it began" {
  with_menu(standard_menu, () => {
    thief = add_store("leeds").with_slow_body(1s)
    _ = set_range(office(), "leeds", [4011])
    (wiped, _) = tasks.all(
      () => set_range(thief, "leeds", []),
      () => {
        wait(500ms)
        _ = add_manager("leeds", "leeds-manager")
      },
    )

    expect office().get("/stores/leeds/range").json_at("items") == "[4011]"
    expect wiped.status() == 404
  })
}

// ## Requests that are under way when a token ends

test "a request whose body comes after its token has ended gets nothing of the store's" {
  ending = each(Ending.all)
  reads: List<Text> = [
    "",
    "/range",
    "/sales/2026-06-01",
    "/shortcuts",
    "/layout",
    "/proposal?{summer}",
  ]
  with_menu(standard_menu, () => {
    slow = add_store("leeds", standard_range, standard_sales).with_slow_body(1s)
    before = uploaded_rows()
    (writes, gets, _) = tasks.all(
      () => tasks.map_index(uploads.size, at => uploads[at].send(slow, "leeds", [bananas])),
      () => tasks.map_index(reads.size, at => slow.call("GET", "/stores/leeds{reads[at]}", "\{}")),
      () => {
        wait(500ms)
        end_token("leeds", ending)
      },
    )

    expect (writes + gets).all(reply => reply.status() == 404) and uploaded_rows() == before
  })
}

test "nothing that a token sent is saved once head office has been told that it's ended" {
  (upload, ending) = (each(uploads), each(Ending.all))
  with_menu(standard_menu, () => {
    leeds = add_store("leeds", standard_range, standard_sales)
    (_, _, when_told) = simulate(
      only: [],
      () => tasks.all(
        () => upload.send(leeds, "leeds", [fuji]),
        () => upload.send(leeds, "leeds", [gala]),
        () => {
          end_token("leeds", ending)
          uploaded_rows()
        },
      ),
    )

    expect uploaded_rows() == when_told
  })
}

// ## The whole server against the model

const store_ids: List<Text> = ["leeds", "york"]

const mondays: List<Text> = ["2025-12-29", "2026-01-05", "2026-01-12"]

// A season may begin or end on a Monday, or on the day before or after one.
const season_days: List<Text> = [
  "2025-12-29", "2025-12-30", "2026-01-04", "2026-01-05", "2026-01-12",
]

data ModelStore {
  range: List<Plu> = [],
  list: List<Plu> = [],
  weeks: Map<Text, List<(Int, Int)>> = Map(),
}

fn keeping(path: Str, keep: [Plu]) -> Text { "{path}&keep={keep.map(plu => "{plu}").join(",")}" }

// Head office asks for the store's proposal from the other store's sales. Then those are copied in,
// and the store has to get the same reply without the option. Its own are put back afterward.
fn check_borrowing(stores: [ModelStore], at: Int, edit rng: random.Rng) {
  (id, days) = (store_ids[at], [rng.below(5), rng.below(5)].sorted())
  season = "from={season_days[days[0]]}&to={season_days[days[1]]}"
  path = keeping(
    "/stores/{id}/proposal?{season}&max_shortcuts={rng.below(4)}",
    samples.random_list(edit rng, 1),
  )

  before = stores_rows()
  borrowed = office().get("{path}&sales_from={store_ids[1 - at]}")
  expect borrowed.status() == 200 or is_refused(borrowed, 422, "cannot_keep")
  expect stores_rows() == before

  set_weeks(office(), id, stores[1 - at].every_week())
  expect office().get(path).body == borrowed.body
  set_weeks(office(), id, stores[at].every_week())
}

fn ModelStore.every_week(self) -> Weeks {
  mondays.map(monday => (copy monday, @weeks.get(monday) else []))
}

fn check_store(
  manager: TestClient,
  id: Str,
  store: ModelStore,
  design: menus.Design,
  edit rng: random.Rng,
) {
  (range, page_size) = (store.range.sorted(), design.tiles_per_page)
  home = model.home_for(design.tiles, range)
  list = manager.get("/stores/{id}/shortcuts")
  expect ints_in(list, "items", "plu") == store.list
  expect texts_in(list, "items", "status") == model.statuses(home, page_size, store.list)

  shown = model.shown(home, page_size, store.list)
  current = model.with_shortcuts(home, shown)
  layout = manager.get("/stores/{id}/layout")
  expect ints_in(layout, "shortcuts", "plu") == shown
  expect ints_in(layout, "items", "plu") == range
  expect range.map(plu => model.taps(current, page_size, plu))
    == taps_in(layout).map(taps => some(taps))

  days = [rng.below(5), rng.below(5)].sorted()
  (from, to, limit) = (season_days[days[0]], season_days[days[1]], rng.below(4))
  var sold = Map<Int, Int>(), weeks = 0
  for monday, sales in store.weeks {
    if monday < from or monday > to or sales.is_empty() { continue }
    weeks += 1
    for (plu, count) in sales { sold.get_or_insert(plu, 0) += count }
  }

  counts = range.map(plu => (plu, sold.get(plu) else 0))
  path = "/stores/{id}/proposal?from={from}&to={to}&max_shortcuts={limit}"
  var keep = samples.random_list(edit rng, 2)
  if keep.size > limit or model.shown(home, page_size, keep) != keep {
    expect is_refused(manager.get(keeping(path, keep)), 422, "cannot_keep")
    keep.clear()
  }

  best = model.best_choice(home, page_size, counts, limit, shown, keep)
  proposal = manager.get(keeping(path, keep))
  expect proposal.int_at("weeks") == weeks
  expect ints_in(proposal, "items", "sales") == counts.map(sale => sale.1)
  expect proposal.json_at("not_in_range") == sales_json(
    sold.map((plu, count) => (plu, count)).filter(sale => not range.has(Plu(sale.0))).sorted()
  )
  expect ints_in(proposal, "shortcuts", "plu") == best
  expect proposal.int_at("taps_saved")
    == model.total_taps(current, page_size, counts)
      - model.total_taps(model.with_shortcuts(home, best), page_size, counts)

  // Saving the proposal gives its pages and its taps. Then the store's own list is put back.
  expect set_list(manager, id, best).status() == 200
  adopted = manager.get("/stores/{id}/layout")
  for field in ["home", "shortcuts"] { expect adopted.json_at(field) == proposal.json_at(field) }
  expect taps_in(adopted) == ints_in(proposal, "items", "taps_after")
  expect set_list(manager, id, store.list).body == list.body
}

// The proofs start from what was read from the database. This covers the way there and back.
test "two stores' layouts and proposals follow what was sent" (seed: u64) {
  set_time_limit(5m)
  with_menu(standard_menu, () => {
    var rng = random.new(seed)
    expect office().post("/items", numbered_items([1, 2, 3, 4, 5, 6, 7, 8])).status() == 204
    managers = store_ids.map(id => add_store(id))
    var stores = store_ids.map(_ => ModelStore {})

    for _ in 0..3 {
      // A list is saved ahead of the changes to the menu and the range.
      lister = rng.below(2)
      stores[lister].list = samples.random_list(edit rng, 6)
      expect set_list(managers[lister], store_ids[lister], stores[lister].list).status() == 200

      design = menus.Design {
        name: "Home",
        tiles_per_page: 1 + rng.below(4),
        tiles: samples.random_tiles(edit rng),
      }

      set_menu(menus.to_json(design))
      for _ in 0..5 {
        at = rng.below(2)
        var sales = samples.random_sales(edit rng).map(((plu, count)) => (Int(plu), count))
        rng.shuffle(edit sales)
        if rng.below(3) == 0 {
          stores[at].range = sales.map(sale => Plu(sale.0))
          expect set_range(managers[at], store_ids[at], stores[at].range).status() == 204
        } else {
          monday = mondays[rng.below(3)]
          if rng.below(6) == 0 { sales.clear() }
          expect set_sales(managers[at], store_ids[at], monday, sales).status() == 204
          stores[at].weeks[monday] = sales
        }
      }

      for at, store in stores {
        check_store(managers[at], store_ids[at], store, design, edit rng)
      }

      check_borrowing(stores, rng.below(2), edit rng)
    }
  })
}

// ## Access

// York is always there, so that there are rows which a manager mustn't change.
fn with_neighbor(scene: fn()) {
  with_menu(standard_menu, () => {
    _ = add_store("york", standard_range, standard_sales, list: [4011])
    scene()
  })
}

fn set_up_store(name: Str) -> Customer {
  id = name.lower_ascii()
  (manager, spare) = (add_store(id, standard_range, standard_sales), add_manager(id, "{id}-spare"))
  _ = add_manager(id, "{id}-gone")
  expect office().delete("/stores/{id}/managers/{id}-gone").status() == 204
  details = json.object().put("name", "The {name} store").put("menu", id).finish()
  expect office().post("/items", catalog).status() == 204
  expect office().put("/menus/{id}", menu_called("Produce at {name}")).status() == 204
  expect office().put("/stores/{id}", details).status() == 204
  expect set_list(manager, id, [4011, 4048]).status() == 200
  expect manager.get("/stores/{id}/sales/2026-06-01").status() == 200
  expect manager.get("/stores/{id}/proposal?{summer}").contains(name)
  expect manager.get("/stores/{id}/proposal?{summer}&keep=4011").status() == 200
  expect manager.get("/stores/{id}/proposal?{summer}&sales_from={id}").status() == 200
  expect manager.get("/menus/standard").status() == 200
  Customer {
    people: [manager],
    staff: [office()],
    staff_only: [
      "POST /items", "PUT /menus/:id", "PUT /stores/:store", "/stores/:store/managers/*",
    ],
    never_changes: [
      ([manager], "select * from item"),
      ([manager], "select * from menu"),
      ([manager], "select * from store"),
      ([manager], "select id, store_id, name, token_hash::text from manager"),
      ([manager], "select * from range_item where store_id <> {id}"),
      ([manager], "select * from sale where store_id <> {id}"),
      ([manager], "select * from shortcut where store_id <> {id}"),
      ([manager], "select * from revision where store_id <> {id}"),
    ],
    leavers: [(spare, office().new_request("DELETE", "/stores/{id}/managers/{id}-spare", ""))],
  }
}

// This finds each route by itself, and fails if one store's manager can see or change another's
// data, or can change head office's.
test "each route keeps stores apart" {
  set_time_limit(5m)
  access_test.run(
    with_neighbor,
    set_up_store,
    [:shared("GET /items"), :shared("GET /menus/*")],
    read_rows: test_db.rows,
  )
}

type Secret = store | manager | upload(StoreWrite)

// The access test knows a leak by a name, but a range, sales and a list are only numbers. This
// compares every reply to an outsider, refusals included, with and without each secret.
test "nothing that a manager is sent depends on another store" {
  set_time_limit(5m)
  secret = each([Secret.store, :manager] + uploads.map(write => Secret.upload(write)))

  // Every word and number here is tried in every input, so the scene is as small as can be.
  two_worlds.run(with_server, worlds => {
    _ = office().post("/items", `{"items":[{"plu":1,"name":"a"}]}`)
    _ = office().put("/menus/a", `{"name":"a","tiles_per_page":1,"tiles":[]}`)
    for id in ["a", "b"] { _ = office().put("/stores/{id}", `{"name":"a","menu":"a"}`) }
    outsider = add_manager("a", "a")
    _ = worlds.secretly(owner: office(), outsiders: [outsider], () => match secret {
      :store => office().put("/stores/c", `{"name":"a","menu":"a"}`)
      :manager => office().post("/stores/b/managers", `{"name":"a"}`)
      :upload(write) => write.send(office(), "b", [1])
    })

    path = "/stores/a/proposal?from=2026-06-01&to=2026-06-01"
    worlds.also_get([path, "{path}&sales_from=b", "{path}&sales_from=c"])
  })
}

test "no request gets a 500" (seed: request_search.Seed) {
  set_time_limit(5m)
  request_search.run(with_neighbor, seed, set_up_store, requests: 200)
}
