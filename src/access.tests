import tasks
import server/access_test { Customer }
import server/scenarios { anonymous, wait }
import server/test_db
import server/two_worlds
import ./main { with_server }
import ./produce {
  bananas, catalog, fuji, gala, menu_called, raw_menu_of, standard_menu, standard_range,
  standard_sales,
}
import ./scenes {
  Ending, StoreWrite, add_manager, add_store, end_token, office, set_list, set_range, summer,
  uploaded_rows, uploads, with_menu,
}

with scenarios

// ## Head office's routes

test "a manager can't do head office's work" {
  with_menu(standard_menu, () => {
    leeds = add_store("leeds")
    expect leeds.post("/items", catalog).status() == 403
    expect leeds.put("/menus/standard", standard_menu).status() == 403
    expect leeds.put("/stores/leeds", `{"name":"Mine","menu":"standard"}`).status() == 403
    expect leeds.get("/stores/leeds/managers").status() == 403
    expect leeds.post("/stores/leeds/managers", `{"name":"pal"}`).status() == 403
    expect leeds.delete("/stores/leeds/managers/leeds-manager").status() == 403
  })
}

// The access test can't make up a tile, whose type contains itself, and says so in a note.
test "only head office can save a menu, whatever its tiles" {
  tile = each(
    `{"type":"blank"}`,
    `{"type":"item","plu":4011,"is_pinned":true}`,
    `{"type":"menu","name":"A","tiles":[{"type":"blank"},{"type":"item","plu":4011}]}`,
  )
  with_menu(standard_menu, () => {
    (leeds, before) = (add_store("leeds"), test_db.rows("select * from menu"))
    for path in ["/menus/standard", "/menus/new"] {
      expect leeds.put(path, raw_menu_of(tile)).status() == 403
      expect anonymous().put(path, raw_menu_of(tile)).status() == 401
    }

    expect test_db.rows("select * from menu") == before
    expect office().put("/menus/standard", raw_menu_of(tile)).status() == 204
    expect test_db.rows("select * from menu") != before
  })
}

// ## Requests that are under way when a token ends

test "a token that's replaced can't finish an upload that it began" {
  with_menu(standard_menu, () => {
    thief = add_store("leeds").with_slow_body(1s)
    _ = set_range(office(), "leeds", [4011])
    (wiped, _) = tasks.all(
      () => set_range(thief, "leeds", []),
      () => {
        wait(500ms)
        _ = add_manager("leeds", "leeds-manager")
      },
    )

    expect office().get("/stores/leeds/range").json_at("items") == "[4011]"
    expect wiped.status() == 404
  })
}

test "a request whose body comes after its token has ended gets nothing of the store's" {
  ending = each(Ending.all)
  reads: List<Text> = [
    "",
    "/range",
    "/sales/2026-06-01",
    "/shortcuts",
    "/layout",
    "/proposal?{summer}",
  ]
  with_menu(standard_menu, () => {
    slow = add_store("leeds", standard_range, standard_sales).with_slow_body(1s)
    before = uploaded_rows()
    (writes, gets, _) = tasks.all(
      () => tasks.map_index(uploads.size, at => uploads[at].send(slow, "leeds", [bananas])),
      () => tasks.map_index(reads.size, at => slow.call("GET", "/stores/leeds{reads[at]}", "\{}")),
      () => {
        wait(500ms)
        end_token("leeds", ending)
      },
    )

    expect (writes + gets).all(reply => reply.status() == 404) and uploaded_rows() == before
  })
}

test "nothing that a token sent is saved once head office has been told that it's ended" {
  (upload, ending) = (each(uploads), each(Ending.all))
  with_menu(standard_menu, () => {
    leeds = add_store("leeds", standard_range, standard_sales)
    (_, _, when_told) = simulate(
      only: [],
      () => tasks.all(
        () => upload.send(leeds, "leeds", [fuji]),
        () => upload.send(leeds, "leeds", [gala]),
        () => {
          end_token("leeds", ending)
          uploaded_rows()
        },
      ),
    )

    expect uploaded_rows() == when_told
  })
}

// ## Every route

// York is always there, so that there are rows which a manager mustn't change.
pub fn with_neighbor(scene: fn()) {
  with_menu(standard_menu, () => {
    _ = add_store("york", standard_range, standard_sales, list: [4011])
    scene()
  })
}

// The store's layout and proposals have `name` in them, which is how the access test knows whose
// they are.
pub fn set_up_store(name: Str) -> Customer {
  id = name.lower_ascii()
  (manager, spare) = (add_store(id, standard_range, standard_sales), add_manager(id, "{id}-spare"))
  _ = add_manager(id, "{id}-gone")
  expect office().delete("/stores/{id}/managers/{id}-gone").status() == 204
  details = json.object().put("name", "The {name} store").put("menu", id).finish()
  expect office().post("/items", catalog).status() == 204
  expect office().put("/menus/{id}", menu_called("Produce at {name}")).status() == 204
  expect office().put("/stores/{id}", details).status() == 204
  expect set_list(manager, id, [4011, 4048]).status() == 200
  expect manager.get("/stores/{id}/sales/2026-06-01").status() == 200
  expect manager.get("/stores/{id}/proposal?{summer}").contains(name)
  expect manager.get("/stores/{id}/proposal?{summer}&keep=4011").status() == 200
  expect manager.get("/stores/{id}/proposal?{summer}&sales_from={id}").status() == 200
  expect manager.get("/menus/standard").status() == 200
  Customer {
    people: [manager],
    staff: [office()],
    staff_only: [
      "POST /items", "PUT /menus/:id", "PUT /stores/:store", "/stores/:store/managers/*",
    ],
    never_changes: [
      ([manager], "select * from item"),
      ([manager], "select * from menu"),
      ([manager], "select * from store"),
      ([manager], "select id, store_id, name, token_hash::text from manager"),
      ([manager], "select * from range_item where store_id <> {id}"),
      ([manager], "select * from sale where store_id <> {id}"),
      ([manager], "select * from shortcut where store_id <> {id}"),
      ([manager], "select * from revision where store_id <> {id}"),
    ],
    leavers: [(spare, office().new_request("DELETE", "/stores/{id}/managers/{id}-spare", ""))],
  }
}

// This finds each route by itself, and fails if one store's manager can see or change another's
// data, or can change head office's.
test "each route keeps stores apart" {
  set_time_limit(5m)
  access_test.run(
    with_neighbor,
    set_up_store,
    [:shared("GET /items"), :shared("GET /menus/*")],
    read_rows: test_db.rows,
  )
}

type Secret = store | manager | upload(StoreWrite)

// The access test knows a leak by a name, but a range, sales and a list are only numbers. This
// compares every reply to an outsider, refusals included, with and without each secret.
test "nothing that a manager is sent depends on another store" {
  set_time_limit(5m)
  secret = each([Secret.store, :manager] + uploads.map(write => Secret.upload(write)))

  // Every word and number here is tried in every input, so the scene is as small as can be.
  two_worlds.run(with_server, worlds => {
    _ = office().post("/items", `{"items":[{"plu":1,"name":"a"}]}`)
    _ = office().put("/menus/a", `{"name":"a","tiles_per_page":1,"tiles":[]}`)
    for id in ["a", "b"] { _ = office().put("/stores/{id}", `{"name":"a","menu":"a"}`) }
    outsider = add_manager("a", "a")
    _ = worlds.secretly(owner: office(), outsiders: [outsider], () => match secret {
      :store => office().put("/stores/c", `{"name":"a","menu":"a"}`)
      :manager => office().post("/stores/b/managers", `{"name":"a"}`)
      :upload(write) => write.send(office(), "b", [1])
    })

    path = "/stores/a/proposal?from=2026-06-01&to=2026-06-01"
    worlds.also_get([path, "{path}&sales_from=b", "{path}&sales_from=c"])
  })
}
