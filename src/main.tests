// These tests run the real server beside an empty database, on a simulated network and clock.
import json
import random
import tasks
import server/access_test { Customer }
import server/db { Schema }
import server/request_search
import server/scenarios { TestClient, anonymous, kill, start, wait }
import server/test_db
import server/two_worlds
import ./model
import ./names { Plu }
import ./produce {
  Weeks, all_six, bananas, catalog, fruit_and_veg, fuji, gala, june_sales, limes, mango,
  menu_called, menu_of, nested, numbered_items, raw_menu_of, standard_menu, standard_range,
  standard_sales,
}
import ./samples { item }
import ./scenes {
  StoreWrite, add_manager, add_store, admin_token, ints_in, is_refused, list_of, office, range_of,
  sales_json, set_list, set_menu, set_range, set_sales, set_weeks, stores_rows, summer, taps_in,
  texts_in, uploaded_rows, uploads, with_menu,
}

with scenarios

pub fn with_server(scene: fn()) {
  test_db.run(main, database.Migrations.steps, settings: ["ADMIN_TOKEN={admin_token}"], scene)
}

// ## Stores

test "a manager can't do head office's work" {
  with_menu(standard_menu, () => {
    leeds = add_store("leeds")
    expect leeds.post("/items", catalog).status() == 403
    expect leeds.put("/menus/standard", standard_menu).status() == 403
    expect leeds.put("/stores/leeds", `{"name":"Mine","menu":"standard"}`).status() == 403
    expect leeds.get("/stores/leeds/managers").status() == 403
    expect leeds.post("/stores/leeds/managers", `{"name":"pal"}`).status() == 403
    expect leeds.delete("/stores/leeds/managers/leeds-manager").status() == 403
  })
}

// The access test can't make up a tile, whose type contains itself, and says so in a note.
test "only head office can save a menu, whatever its tiles" {
  tile = each(
    `{"type":"blank"}`,
    `{"type":"item","plu":4011,"is_pinned":true}`,
    `{"type":"menu","name":"A","tiles":[{"type":"blank"},{"type":"item","plu":4011}]}`,
  )
  with_menu(standard_menu, () => {
    (leeds, before) = (add_store("leeds"), test_db.rows("select * from menu"))
    for path in ["/menus/standard", "/menus/new"] {
      expect leeds.put(path, raw_menu_of(tile)).status() == 403
      expect anonymous().put(path, raw_menu_of(tile)).status() == 401
    }

    expect test_db.rows("select * from menu") == before
    expect office().put("/menus/standard", raw_menu_of(tile)).status() == 204
    expect test_db.rows("select * from menu") != before
  })
}

// ## Ranges

test "a token that's replaced can't finish an upload that it began" {
  with_menu(standard_menu, () => {
    thief = add_store("leeds").with_slow_body(1s)
    _ = set_range(office(), "leeds", [4011])
    (wiped, _) = tasks.all(
      () => set_range(thief, "leeds", []),
      () => {
        wait(500ms)
        _ = add_manager("leeds", "leeds-manager")
      },
    )

    expect office().get("/stores/leeds/range").json_at("items") == "[4011]"
    expect wiped.status() == 404
  })
}

// ## Requests that are under way when a token ends

type Ending = replaced | removed

// Ends the token of the manager that `add_store` returned.
fn end_token(store: Str, ending: Ending) {
  match ending {
    :replaced => _ = add_manager(store, "{store}-manager")
    :removed => expect office().delete("/stores/{store}/managers/{store}-manager").status() == 204
  }
}

test "a request whose body comes after its token has ended gets nothing of the store's" {
  ending = each(Ending.all)
  reads: List<Text> = [
    "",
    "/range",
    "/sales/2026-06-01",
    "/shortcuts",
    "/layout",
    "/proposal?{summer}",
  ]
  with_menu(standard_menu, () => {
    slow = add_store("leeds", standard_range, standard_sales).with_slow_body(1s)
    before = uploaded_rows()
    (writes, gets, _) = tasks.all(
      () => tasks.map_index(uploads.size, at => uploads[at].send(slow, "leeds", [bananas])),
      () => tasks.map_index(reads.size, at => slow.call("GET", "/stores/leeds{reads[at]}", "\{}")),
      () => {
        wait(500ms)
        end_token("leeds", ending)
      },
    )

    expect (writes + gets).all(reply => reply.status() == 404) and uploaded_rows() == before
  })
}

test "nothing that a token sent is saved once head office has been told that it's ended" {
  (upload, ending) = (each(uploads), each(Ending.all))
  with_menu(standard_menu, () => {
    leeds = add_store("leeds", standard_range, standard_sales)
    (_, _, when_told) = simulate(
      only: [],
      () => tasks.all(
        () => upload.send(leeds, "leeds", [fuji]),
        () => upload.send(leeds, "leeds", [gala]),
        () => {
          end_token("leeds", ending)
          uploaded_rows()
        },
      ),
    )

    expect uploaded_rows() == when_told
  })
}

// ## Edits that depend on what was read

fn if_match(client: TestClient, tag: Str) -> TestClient { client.with_header("if-match", tag) }

fn if_new(client: TestClient) -> TestClient { client.with_header("if-none-match", "*") }

test "a range that's sent on a condition that doesn't hold is refused" {
  with_menu(menu_of([]), () => {
    ann = add_store("leeds", [bananas])
    for client in [if_match(ann, `"old"`), if_new(ann)] {
      expect set_range(client, "leeds", [limes]).status() == 412
      expect range_of("leeds") == "[4011]"
    }

    expect set_range(if_match(ann, "*"), "leeds", [limes]).status() == 204
    expect set_range(ann, "leeds", [mango]).status() == 204 and range_of("leeds") == "[4051]"
  })
}

test "of two managers who edit the same range, the second has to read it again" {
  with_menu(menu_of([]), () => {
    (ann, bob) = (add_store("leeds", [bananas]), add_manager("leeds", "bob"))
    tag = ann.get("/stores/leeds/range").header("etag")
    expect bob.get("/stores/leeds/range").header("etag") == tag

    expect set_range(if_match(ann, tag), "leeds", [bananas, limes]).status() == 204
    expect set_range(if_match(bob, tag), "leeds", [bananas, mango]).status() == 412
    expect range_of("leeds") == "[4011,4048]"

    new_tag = bob.get("/stores/leeds/range").header("etag")
    expect set_range(if_match(bob, new_tag), "leeds", [bananas, limes, mango]).status() == 204
    expect range_of("leeds") == "[4011,4048,4051]"
  })
}

test "an If-Match that's blank, weak or misquoted is refused, and one may take two lines" {
  with_menu(menu_of([]), () => {
    ann = add_store("leeds", [bananas])
    tag = ann.get("/stores/leeds/range").header("etag")
    for sent in [" ", ",", `""`, "W/{tag}", tag.trim_chars(`"`), `"*"`] {
      expect set_range(if_match(ann, sent), "leeds", [limes]).status() == 412
    }

    var twice = if_match(ann, `"old"`)
    twice.headers.push(("if-match", tag))
    expect set_range(twice, "leeds", [limes]).status() == 204
  })
}

test "a list's tag outlasts a change of range, and a restart" {
  with_menu(fruit_and_veg(), () => {
    ann = add_store("leeds", all_six, june_sales, list: [mango])
    tag = ann.get("/stores/leeds/shortcuts").header("etag")
    expect set_range(ann, "leeds", [bananas]).status() == 204
    kill()
    start([])

    // Its statuses have changed, so a GET mustn't say that it's not modified.
    again = ann.with_header("if-none-match", tag).get("/stores/leeds/shortcuts")
    expect again.status() == 200 and again.text_at("items.0.status") == "not_in_range"
    expect set_list(if_match(ann, tag), "leeds", [mango, bananas]).status() == 200
  })
}

test "a menu can be sent only to replace one, or only to add one" {
  with_menu(standard_menu, () => {
    expect if_match(office(), "*").put("/menus/new", standard_menu).status() == 412
    expect office().get("/menus/new").status() == 404
    expect if_new(office()).put("/menus/new", standard_menu).status() == 204
    expect if_new(office()).put("/menus/new", standard_menu).status() == 412
    expect if_match(office(), "*").put("/menus/new", menu_called("Winter")).status() == 204
    expect office().get("/menus/new").text_at("name") == "Winter"
  })
}

test "every other refusal comes before a 412" {
  with_menu(menu_of([]), () => {
    ann = if_match(add_store("leeds", [bananas]), `"old"`)
    (york, boss) = (if_match(add_store("york"), `"old"`), if_match(office(), `"old"`))
    for path in ["/stores/leeds/range", "/stores/leeds/shortcuts"] {
      expect is_refused(ann.put(path, `{"items":[7]}`), 422, "unknown_item")
      expect is_refused(ann.put(path, `{"items":[4011,4011]}`), 400, "repeated_item")
      expect york.put(path, `{"items":[]}`).status() == 404
    }

    for path in ["/menus/standard", "/menus/new"] {
      expect ann.put(path, raw_menu_of("")).status() == 403
      expect is_refused(boss.put(path, raw_menu_of(`{"type":"item","plu":7}`)), 422, "unknown_item")
      expect is_refused(boss.put(path, nested(20)), 400, "menu_too_large")
      expect boss.put(path, raw_menu_of("").replace("Produce", `a\u0000`)).status() == 400
      expect boss.put(path, raw_menu_of(`{"type":"menu","name":"a\u0000","tiles":[]}`)).status()
        == 400
    }
  })
}

test "other routes ignore those conditions, and every route ignores a date" {
  with_menu(menu_of([]), () => {
    _ = add_store("leeds", [bananas])
    for client in [if_match(office(), `"old"`), if_new(office())] {
      expect set_sales(client, "leeds", "2026-06-01", [(bananas, 1)]).status() == 204
      expect client.put("/stores/leeds", `{"name":"Leeds","menu":"standard"}`).status() == 204
      expect client.get("/stores/leeds/range").status() == 200
    }

    for at, date in ["Sat, 01 Jan 2000 00:00:00 GMT", "yesterday"] {
      dated = office().with_header("if-unmodified-since", date)
      expect set_range(dated, "leeds", [limes]).status() == 204
      expect dated.put("/menus/new-{at}", raw_menu_of("")).status() == 204
      expect if_new(dated).put("/menus/newer-{at}", raw_menu_of("")).status() == 204
    }
  })
}

// Everything that has a tag. Only the new menu doesn't exist at first.
table Tagged | path: Str                 | saved_status: Int {
  range      | "/stores/leeds/range"     | 204
  list       | "/stores/leeds/shortcuts" | 200
  york_range | "/stores/york/range"      | 204
  york_list  | "/stores/york/shortcuts"  | 200
  menu       | "/menus/standard"         | 204
  new_menu   | "/menus/new"              | 204
}

fn Tagged.is_menu(self) -> Bool { self is :menu | :new_menu }

// It's none if the thing doesn't exist.
fn Tagged.tag(self) -> Text? {
  reply = office().get(@path)
  if reply.status() == 404 { none } else { reply.header("etag") }
}

fn Tagged.send(self, client: TestClient, plus: [Plu]) -> Int {
  body = if @is_menu() { menu_of(plus.map(plu => item(plu))) } else { "\{\"items\":{plus}}" }
  client.put(@path, body).status()
}

fn Tagged.contents(self) -> List<Int>? {
  reply = office().get(@path)
  if reply.status() == 404 { return none }
  if self is :range | :york_range { return json.decode<List<Int>>(reply.json_at("items")) }
  ints_in(reply, if @is_menu() { "tiles" } else { "items" }, "plu")
}

// There are few contents to choose from, so a thing is often changed and then changed back.
test "a PUT is saved just when its conditions hold, and no other request changes a tag" (
  seed: u64,
) {
  set_time_limit(2m)
  with_menu(menu_of([]), () => {
    var rng = random.new(seed)
    _ = (add_store("leeds", range: []), add_store("york"))
    var tags = Tagged.all.map(thing => thing.tag())
    var stale = Tagged.all.map(_ => List.filled(1, Text(`"old"`)))
    for step in 0..20 {
      at = rng.below(Tagged.all.size)
      (thing, before) = (Tagged.all[at], Tagged.all[at].contents())
      (current, old_tag) = (tags[at] else `"none"`, stale[at][rng.below(stale[at].size)])
      (client, holds) = match rng.below(9) {
        0 => (office(), true)
        1 => (if_match(office(), "*"), before is not none)
        2 => (if_new(office()), before is none)
        3 => (if_new(if_match(office(), current)), false)
        4 => (if_match(office(), "{old_tag}, {current}"), before is not none)
        5 | 6 => (if_match(office(), current), before is not none)
        else => (if_match(office(), old_tag), false)
      }

      plus: List<Plu> = List.filled_by(rng.below(3), nth => Plu(all_six[nth]))
      expect thing.send(client, plus) == if holds { thing.saved_status } else { 412 }
      if holds {
        expect thing.contents() == plus.map(plu => Int(plu))
        if thing.contents() != before and tags[at] is some(tag) { stale[at].push(tag) }
        tags[at] = thing.tag()
        expect tags[at] is some(tag) and not stale[at].has(tag)
      } else {
        expect thing.contents() == before
      }

      other = match rng.below(4) {
        0 => office().post("/items", "\{\"items\":[\{\"plu\":4011,\"name\":\"No. {step}\"}]}")
        1 => office().put("/stores/leeds", "\{\"name\":\"No. {step}\",\"menu\":\"standard\"}")
        2 => office().post("/stores/leeds/managers", `{"name":"ann"}`)
        else => set_sales(office(), "leeds", "2026-06-01", [(bananas, step)])
      }

      expect other.status() < 300 and Tagged.all.map(each => each.tag()) == tags
    }
  })
}

test "of the edits that are sent at once from the same reading, just one is saved" {
  thing = each(Tagged.range, Tagged.list, Tagged.menu, Tagged.new_menu)
  with_menu(menu_of([]), () => {
    _ = (add_store("leeds", range: []), add_store("york"))
    client = if thing.tag() is some(tag) { if_match(office(), tag) } else { if_new(office()) }
    statuses =
      simulate(only: [], () => tasks.map_index(3, at => thing.send(client, [Plu(all_six[at])])))
    winner = statuses.find(thing.saved_status) else panic("none was saved")
    expect statuses.count(status => status == 412) == 2 and thing.contents() == [all_six[winner]]
  })
}

// ## Uploads that wait for their store

// Locks every store but York, as someone might from psql, and runs `f` meanwhile.
fn while_locked<R: Copy + Owned>(span: Duration = 8s, f: concurrent fn() -> R) -> R {
  var connection = test_db.of_scene()
  connection.idle_transaction_timeout = none
  (_, found) = tasks.all(
    () => with db.Pool = db.new_pool(), db.Db = connection {
      db.transaction_no_retry(tx => {
        _ = tx.all<Text>("select id from store where id <> 'york' for update")
        wait(span)
      })
    },
    () => {
      wait(1s)
      f()
    },
  )

  found
}

fn expect_york_is_served() {
  wait(2s)
  in_a_hurry = office().with_timeout(1s)
  expect in_a_hurry.get("/stores/york/layout").end is :status(200)
  expect set_range(in_a_hurry, "york", [limes]).end is :status(204)
}

test "30 uploads that wait for a locked store don't hold another up, and are then all saved" {
  with_menu(menu_of([]), () => {
    senders = [add_store("leeds", range: []), add_manager("leeds", "bob"), office()]
    _ = add_store("york")
    (statuses, _) = while_locked(
      () => tasks.all(
        () => tasks.map_index(30, at => set_range(senders[at % 3], "leeds", [mango]).status()),
        () => {
          expect_york_is_served()
          expect range_of("leeds") == "[]"
        },
      )
    )

    expect statuses == List.filled(30, 204) and range_of("leeds") == "[4051]"
  })
}

// Either way, more are waiting than the server has connections to the database.
test "no writes that wait for their stores hold another up, however they're spread" {
  set_time_limit(2m)
  (write, store_count) = (each(StoreWrite.all), each(1, 20))
  with_menu(menu_of([]), () => {
    _ = (add_store("leeds", range: []), add_store("york"))
    for at in 0..store_count { _ = add_store("store-{at}") }
    (statuses, _) = while_locked(
      () => tasks.all(
        () => tasks.map_index(
          20,
          at => write.send(office(), "store-{at % store_count}", [bananas]).status(),
        ),
        expect_york_is_served,
      )
    )

    expect statuses == List.filled(20, write.saved_status)
  })
}

test "an upload waits up to five minutes for its store, and then isn't saved" {
  set_time_limit(2m)
  with_menu(menu_of([]), () => {
    ann = add_store("leeds", range: []).with_timeout(10m)
    (first, second) = while_locked(
      310s,
      () => tasks.all(
        () => set_range(ann, "leeds", [limes]),
        () => {
          wait(20s)
          set_list(ann, "leeds", [mango])
        },
      ),
    )

    expect first.status() == 503 and range_of("leeds") == "[]"
    expect second.status() == 200 and list_of("leeds") == [mango]
  })
}

test "a token can be ended at once while its uploads wait, and they're then refused" {
  (upload, ending) = (each(uploads), each(Ending.all))
  with_menu(standard_menu, () => {
    (leeds, before) = (add_store("leeds", standard_range, standard_sales), uploaded_rows())
    (statuses, _) = while_locked(
      () => tasks.all(
        () => tasks.map_index(20, _ => upload.send(leeds, "leeds", [fuji]).status()),
        () => {
          wait(2s)
          began = Clock.monotonic()
          end_token("leeds", ending)
          expect Clock.monotonic() - began < 1s
        },
      )
    )

    expect statuses == List.filled(20, 404) and uploaded_rows() == before
  })
}

// ## The whole server against the model

const store_ids: List<Text> = ["leeds", "york"]

const mondays: List<Text> = ["2025-12-29", "2026-01-05", "2026-01-12"]

// A season may begin or end on a Monday, or on the day before or after one.
const season_days: List<Text> = [
  "2025-12-29", "2025-12-30", "2026-01-04", "2026-01-05", "2026-01-12",
]

data ModelStore {
  range: List<Plu> = [],
  list: List<Plu> = [],
  weeks: Map<Text, List<(Int, Int)>> = Map(),
}

fn keeping(path: Str, keep: [Plu]) -> Text { "{path}&keep={keep.map(plu => "{plu}").join(",")}" }

// Head office asks for the store's proposal from the other store's sales. Then those are copied in,
// and the store has to get the same reply without the option. Its own are put back afterward.
fn check_borrowing(stores: [ModelStore], at: Int, edit rng: random.Rng) {
  (id, days) = (store_ids[at], [rng.below(5), rng.below(5)].sorted())
  season = "from={season_days[days[0]]}&to={season_days[days[1]]}"
  path = keeping(
    "/stores/{id}/proposal?{season}&max_shortcuts={rng.below(4)}",
    samples.random_list(edit rng, 1),
  )

  before = stores_rows()
  borrowed = office().get("{path}&sales_from={store_ids[1 - at]}")
  expect borrowed.status() == 200 or is_refused(borrowed, 422, "cannot_keep")
  expect stores_rows() == before

  set_weeks(office(), id, stores[1 - at].every_week())
  expect office().get(path).body == borrowed.body
  set_weeks(office(), id, stores[at].every_week())
}

fn ModelStore.every_week(self) -> Weeks {
  mondays.map(monday => (copy monday, @weeks.get(monday) else []))
}

fn check_store(
  manager: TestClient,
  id: Str,
  store: ModelStore,
  design: menus.Design,
  edit rng: random.Rng,
) {
  (range, page_size) = (store.range.sorted(), design.tiles_per_page)
  home = model.home_for(design.tiles, range)
  list = manager.get("/stores/{id}/shortcuts")
  expect ints_in(list, "items", "plu") == store.list
  expect texts_in(list, "items", "status") == model.statuses(home, page_size, store.list)

  shown = model.shown(home, page_size, store.list)
  current = model.with_shortcuts(home, shown)
  layout = manager.get("/stores/{id}/layout")
  expect ints_in(layout, "shortcuts", "plu") == shown
  expect ints_in(layout, "items", "plu") == range
  expect range.map(plu => model.taps(current, page_size, plu))
    == taps_in(layout).map(taps => some(taps))

  days = [rng.below(5), rng.below(5)].sorted()
  (from, to, limit) = (season_days[days[0]], season_days[days[1]], rng.below(4))
  var sold = Map<Int, Int>(), weeks = 0
  for monday, sales in store.weeks {
    if monday < from or monday > to or sales.is_empty() { continue }
    weeks += 1
    for (plu, count) in sales { sold.get_or_insert(plu, 0) += count }
  }

  counts = range.map(plu => (plu, sold.get(plu) else 0))
  path = "/stores/{id}/proposal?from={from}&to={to}&max_shortcuts={limit}"
  var keep = samples.random_list(edit rng, 2)
  if keep.size > limit or model.shown(home, page_size, keep) != keep {
    expect is_refused(manager.get(keeping(path, keep)), 422, "cannot_keep")
    keep.clear()
  }

  best = model.best_choice(home, page_size, counts, limit, shown, keep)
  proposal = manager.get(keeping(path, keep))
  expect proposal.int_at("weeks") == weeks
  expect ints_in(proposal, "items", "sales") == counts.map(sale => sale.1)
  expect proposal.json_at("not_in_range") == sales_json(
    sold.map((plu, count) => (plu, count)).filter(sale => not range.has(Plu(sale.0))).sorted()
  )
  expect ints_in(proposal, "shortcuts", "plu") == best
  expect proposal.int_at("taps_saved")
    == model.total_taps(current, page_size, counts)
      - model.total_taps(model.with_shortcuts(home, best), page_size, counts)

  // Saving the proposal gives its pages and its taps. Then the store's own list is put back.
  expect set_list(manager, id, best).status() == 200
  adopted = manager.get("/stores/{id}/layout")
  for field in ["home", "shortcuts"] { expect adopted.json_at(field) == proposal.json_at(field) }
  expect taps_in(adopted) == ints_in(proposal, "items", "taps_after")
  expect set_list(manager, id, store.list).body == list.body
}

// The proofs start from what was read from the database. This covers the way there and back.
test "two stores' layouts and proposals follow what was sent" (seed: u64) {
  set_time_limit(5m)
  with_menu(standard_menu, () => {
    var rng = random.new(seed)
    expect office().post("/items", numbered_items([1, 2, 3, 4, 5, 6, 7, 8])).status() == 204
    managers = store_ids.map(id => add_store(id))
    var stores = store_ids.map(_ => ModelStore {})

    for _ in 0..3 {
      // A list is saved ahead of the changes to the menu and the range.
      lister = rng.below(2)
      stores[lister].list = samples.random_list(edit rng, 6)
      expect set_list(managers[lister], store_ids[lister], stores[lister].list).status() == 200

      design = menus.Design {
        name: "Home",
        tiles_per_page: 1 + rng.below(4),
        tiles: samples.random_tiles(edit rng),
      }

      set_menu(menus.to_json(design))
      for _ in 0..5 {
        at = rng.below(2)
        var sales = samples.random_sales(edit rng).map(((plu, count)) => (Int(plu), count))
        rng.shuffle(edit sales)
        if rng.below(3) == 0 {
          stores[at].range = sales.map(sale => Plu(sale.0))
          expect set_range(managers[at], store_ids[at], stores[at].range).status() == 204
        } else {
          monday = mondays[rng.below(3)]
          if rng.below(6) == 0 { sales.clear() }
          expect set_sales(managers[at], store_ids[at], monday, sales).status() == 204
          stores[at].weeks[monday] = sales
        }
      }

      for at, store in stores {
        check_store(managers[at], store_ids[at], store, design, edit rng)
      }

      check_borrowing(stores, rng.below(2), edit rng)
    }
  })
}

// ## Access

// York is always there, so that there are rows which a manager mustn't change.
fn with_neighbor(scene: fn()) {
  with_menu(standard_menu, () => {
    _ = add_store("york", standard_range, standard_sales, list: [4011])
    scene()
  })
}

fn set_up_store(name: Str) -> Customer {
  id = name.lower_ascii()
  (manager, spare) = (add_store(id, standard_range, standard_sales), add_manager(id, "{id}-spare"))
  _ = add_manager(id, "{id}-gone")
  expect office().delete("/stores/{id}/managers/{id}-gone").status() == 204
  details = json.object().put("name", "The {name} store").put("menu", id).finish()
  expect office().post("/items", catalog).status() == 204
  expect office().put("/menus/{id}", menu_called("Produce at {name}")).status() == 204
  expect office().put("/stores/{id}", details).status() == 204
  expect set_list(manager, id, [4011, 4048]).status() == 200
  expect manager.get("/stores/{id}/sales/2026-06-01").status() == 200
  expect manager.get("/stores/{id}/proposal?{summer}").contains(name)
  expect manager.get("/stores/{id}/proposal?{summer}&keep=4011").status() == 200
  expect manager.get("/stores/{id}/proposal?{summer}&sales_from={id}").status() == 200
  expect manager.get("/menus/standard").status() == 200
  Customer {
    people: [manager],
    staff: [office()],
    staff_only: [
      "POST /items", "PUT /menus/:id", "PUT /stores/:store", "/stores/:store/managers/*",
    ],
    never_changes: [
      ([manager], "select * from item"),
      ([manager], "select * from menu"),
      ([manager], "select * from store"),
      ([manager], "select id, store_id, name, token_hash::text from manager"),
      ([manager], "select * from range_item where store_id <> {id}"),
      ([manager], "select * from sale where store_id <> {id}"),
      ([manager], "select * from shortcut where store_id <> {id}"),
      ([manager], "select * from revision where store_id <> {id}"),
    ],
    leavers: [(spare, office().new_request("DELETE", "/stores/{id}/managers/{id}-spare", ""))],
  }
}

// This finds each route by itself, and fails if one store's manager can see or change another's
// data, or can change head office's.
test "each route keeps stores apart" {
  set_time_limit(5m)
  access_test.run(
    with_neighbor,
    set_up_store,
    [:shared("GET /items"), :shared("GET /menus/*")],
    read_rows: test_db.rows,
  )
}

type Secret = store | manager | upload(StoreWrite)

// The access test knows a leak by a name, but a range, sales and a list are only numbers. This
// compares every reply to an outsider, refusals included, with and without each secret.
test "nothing that a manager is sent depends on another store" {
  set_time_limit(5m)
  secret = each([Secret.store, :manager] + uploads.map(write => Secret.upload(write)))

  // Every word and number here is tried in every input, so the scene is as small as can be.
  two_worlds.run(with_server, worlds => {
    _ = office().post("/items", `{"items":[{"plu":1,"name":"a"}]}`)
    _ = office().put("/menus/a", `{"name":"a","tiles_per_page":1,"tiles":[]}`)
    for id in ["a", "b"] { _ = office().put("/stores/{id}", `{"name":"a","menu":"a"}`) }
    outsider = add_manager("a", "a")
    _ = worlds.secretly(owner: office(), outsiders: [outsider], () => match secret {
      :store => office().put("/stores/c", `{"name":"a","menu":"a"}`)
      :manager => office().post("/stores/b/managers", `{"name":"a"}`)
      :upload(write) => write.send(office(), "b", [1])
    })

    path = "/stores/a/proposal?from=2026-06-01&to=2026-06-01"
    worlds.also_get([path, "{path}&sales_from=b", "{path}&sales_from=c"])
  })
}

test "no request gets a 500" (seed: request_search.Seed) {
  set_time_limit(5m)
  request_search.run(with_neighbor, seed, set_up_store, requests: 200)
}
