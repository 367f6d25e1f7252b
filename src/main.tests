// These tests run the real server beside an empty database, on a simulated network and clock.
import json
import random
import tasks
import server/access_test { Customer }
import server/db { Schema }
import server/request_search
import server/scenarios { TestClient, anonymous, kill, start, wait }
import server/test_db
import server/two_worlds
import ./model
import ./names { Plu }
import ./produce {
  Weeks, all_six, bananas, carrots, catalog, fruit_and_veg, fuji, gala, june_sales, lemons, limes,
  mango, menu_called, menu_of, nested, numbered_items, onions, raw_menu_of, standard_menu,
  standard_range, standard_sales,
}
import ./samples { item }
import ./scenes {
  StoreWrite, add_manager, add_store, admin_token, has_sales, home_of, ints_in, is_refused, list_of,
  office, pages_in, proposal_for, proposes, range_of, sales_json, set_list, set_menu, set_range,
  set_sales, set_weeks, stores_rows, summer, taps_in, texts_in, totals_in, uploaded_rows, uploads,
  with_menu, with_retry,
}

with scenarios

pub fn with_server(scene: fn()) {
  test_db.run(main, database.Migrations.steps, settings: ["ADMIN_TOKEN={admin_token}"], scene)
}

// ## Stores

test "a manager can't do head office's work" {
  with_menu(standard_menu, () => {
    leeds = add_store("leeds")
    expect leeds.post("/items", catalog).status() == 403
    expect leeds.put("/menus/standard", standard_menu).status() == 403
    expect leeds.put("/stores/leeds", `{"name":"Mine","menu":"standard"}`).status() == 403
    expect leeds.get("/stores/leeds/managers").status() == 403
    expect leeds.post("/stores/leeds/managers", `{"name":"pal"}`).status() == 403
    expect leeds.delete("/stores/leeds/managers/leeds-manager").status() == 403
  })
}

// The access test can't make up a tile, whose type contains itself, and says so in a note.
test "only head office can save a menu, whatever its tiles" {
  tile = each(
    `{"type":"blank"}`,
    `{"type":"item","plu":4011,"is_pinned":true}`,
    `{"type":"menu","name":"A","tiles":[{"type":"blank"},{"type":"item","plu":4011}]}`,
  )
  with_menu(standard_menu, () => {
    (leeds, before) = (add_store("leeds"), test_db.rows("select * from menu"))
    for path in ["/menus/standard", "/menus/new"] {
      expect leeds.put(path, raw_menu_of(tile)).status() == 403
      expect anonymous().put(path, raw_menu_of(tile)).status() == 401
    }

    expect test_db.rows("select * from menu") == before
    expect office().put("/menus/standard", raw_menu_of(tile)).status() == 204
    expect test_db.rows("select * from menu") != before
  })
}

// ## Ranges

test "a token that's replaced can't finish an upload that it began" {
  with_menu(standard_menu, () => {
    thief = add_store("leeds").with_slow_body(1s)
    _ = set_range(office(), "leeds", [4011])
    (wiped, _) = tasks.all(
      () => set_range(thief, "leeds", []),
      () => {
        wait(500ms)
        _ = add_manager("leeds", "leeds-manager")
      },
    )

    expect office().get("/stores/leeds/range").json_at("items") == "[4011]"
    expect wiped.status() == 404
  })
}

// ## Proposals

test "a proposal saves taps on bananas, and counts the carrots that it pushes to page two" {
  with_menu(standard_menu, () => {
    leeds = add_store("leeds", standard_range, standard_sales)
    proposal = leeds.get("/stores/leeds/proposal?{summer}&max_shortcuts=1")
    expect proposal.json_at("shortcuts") == `[{"plu":4011,"name":"Bananas"}]`
    expect proposal.int_at("taps_before") == 355 and proposal.int_at("taps_after") == 185
    expect proposal.int_at("taps_saved") == 170 and proposal.int_at("weeks") == 2
    expect proposal.json_at("items.4")
      == `{"plu":4562,"name":"Carrots","sales":30,"taps_before":1,"taps_after":2,"taps_saved":-30}`

    names = [0, 1, 2].map(at => proposal.text_at("home.pages.0.{at}.name"))
    expect names == ["Bananas", "Fruit", "Gala"] and proposal.int_at("home.pages.0.size") == 3
  })
}

test "with no limit, a proposal may use every slot that isn't pinned" {
  with_menu(standard_menu, () => {
    leeds = add_store("leeds", standard_range, standard_sales)
    proposal = leeds.get("/stores/leeds/proposal?{summer}")
    expect proposal.int_at("shortcuts.size") == 2 and proposal.int_at("taps_saved") == 195

    unchanged = leeds.get("/stores/leeds/proposal?{summer}&max_shortcuts=0")
    expect unchanged.int_at("taps_saved") == 0
    expect unchanged.json_at("home") == leeds.get("/stores/leeds/layout").json_at("home")
  })
}

test "only this store's sales count, of the season's weeks and the current range" {
  with_menu(standard_menu, () => {
    (leeds, york) = (
      add_store("leeds", standard_range, standard_sales),
      add_store("york", standard_range, standard_sales),
    )
    for week in ["2026-05-25", "2026-09-07"] {
      _ = set_sales(leeds, "leeds", week, [(4131, 9_000)])
    }

    expect leeds.get("/stores/leeds/proposal?{summer}").int_at("taps_before") == 355
    expect york.get("/stores/leeds/proposal?{summer}").status() == 404

    _ = set_range(leeds, "leeds", [4048, 4131, 4133, 4562, 4629])
    proposal = leeds.get("/stores/leeds/proposal?{summer}")
    expect proposal.json_at("not_in_range") == `[{"plu":4011,"count":100}]`
    expect proposal.int_at("taps_before") == 55
  })
}

test "a season without sales gets no shortcuts, and a bad one is refused" {
  with_menu(standard_menu, () => {
    leeds = add_store("leeds", standard_range, standard_sales)
    quiet = leeds.get("/stores/leeds/proposal?from=9999-01-01&to=9999-12-31")
    expect quiet.int_at("weeks") == 0 and quiet.json_at("shortcuts") == "[]"
    expect leeds.get("/stores/leeds/proposal?from=0001-01-01&to=9999-12-31").int_at("weeks") == 2
    expect leeds.get("/stores/leeds/proposal?from=0000-01-01&to=9999-12-31").text_at("field")
      == "from"

    expect is_refused(
      leeds.get("/stores/leeds/proposal?from=2026-06-02&to=2026-06-01"),
      400,
      "bad_season",
    )
    expect leeds.get("/stores/leeds/proposal?from=2026-06-01").status() == 400
    expect leeds.get("/stores/leeds/proposal?{summer}&max_shortcuts=-1").status() == 400
  })
}

test "a proposal that's asked for during an upload has all of that week or none" {
  with_menu(standard_menu, () => {
    (leeds, path) =
      (add_store("leeds", standard_range, standard_sales), "/stores/leeds/proposal?{summer}")
    before = leeds.get(path).body
    replies = simulate(only: [], () => tasks.map_index(3, at => if at == 1 {
      set_sales(leeds, "leeds", "2026-06-08", [(4131, 500), (4562, 500)])
    } else {
      leeds.get(path)
    }))

    after = leeds.get(path).body
    expect replies[1].status() == 204 and after != before
    for at in [0, 2] {
      expect replies[at].body == before or replies[at].body == after
    }
  })
}

// Each thing that a layout or a proposal is worked out from.
type Change = write(StoreWrite) | menu | names

fn every_change() -> List<Change> {
  [Change.write(:details), :menu, :names] + uploads.map(write => Change.write(write))
}

// The sales are for a week that the store lacked, and the list has an item that the new range
// lacks, so that a reply shows each change whichever of them came first.
fn make_change(store: Str, change: Change) {
  reply = with_retry(() => match change {
    :write(write) => {
      sent: List<Int> = if write is :list { [fuji, bananas] } else { [bananas, limes, carrots] }
      write.send(office(), store, sent, week: "2026-06-08", menu: "winter")
    }
    :menu => office().put("/menus/standard", menu_called("Draft"))
    :names => office().post("/items", `{"items":[{"plu":4011,"name":"Plantains"}]}`)
  })

  expect reply.status() == if change is :write(write) { write.saved_status } else { 204 }
}

test "a proposal never has an edit to a menu that the store had already left" {
  with_menu(standard_menu, () => {
    leeds = add_store("leeds", standard_range, standard_sales)
    set_menu(menu_called("Winter"), "winter")
    (proposal, _) = simulate(
      only: [:slow],
      () => tasks.all(
        () => with_retry(() => leeds.get("/stores/leeds/proposal?{summer}")),
        () => {
          wait(10ms)
          for change in [Change.write(:details), :menu] { make_change("leeds", change) }
        },
      ),
    )

    expect proposal.text_at("home.name") is "Produce" | "Winter"
  })
}

// In one order or the other, any mix of before and after is a state that the store was never in.
test "a layout, a proposal or a list is of the store at one moment, however slow its queries" {
  set_time_limit(5m)
  path = each(
    "/stores/leeds/layout",
    "/stores/leeds/proposal?from=2026-06-01&to=2026-08-31",
    "/stores/leeds/shortcuts",
  )
  changes = if each(false, true) { every_change().reversed() } else { every_change() }
  with_menu(standard_menu, () => {
    leeds = add_store("leeds", standard_range, standard_sales)
    set_menu(menu_called("Winter"), "winter")
    _ = set_list(leeds, "leeds", [4629, 4048])
    first = leeds.get(path).body
    (reply, later) = simulate(
      only: [:slow],
      () => tasks.all(
        () => with_retry(() => leeds.get(path)),
        () => {
          wait(10ms)
          changes.map(change => {
            make_change("leeds", change)
            with_retry(() => office().get(path)).body
          })
        },
      ),
    )

    expect reply.status() == 200 and (reply.body == first or later.has(reply.body))
  })
}

// ## An item that's in a menu more than once

test "an item with a shortcut keeps its other tile on the home menu" {
  with_menu(menu_of([item(bananas), item(carrots), item(limes)]), () => {
    leeds = add_store("leeds", [bananas, limes, carrots])
    _ = set_sales(leeds, "leeds", "2026-06-01", [(bananas, 1), (carrots, 1), (limes, 100)])
    proposal = leeds.get("/stores/leeds/proposal?{summer}&max_shortcuts=1")
    expect ints_in(proposal, "shortcuts", "plu") == [limes]
    expect totals_in(proposal) == (202, 103, 99)
    expect pages_in(proposal, "home") == "[Limes, Bananas] [Carrots, Limes]"
  })
}

// ## A store's list of shortcuts

test "a proposal that's saved becomes the layout, and then saves nothing more" {
  with_menu(fruit_and_veg(), () => {
    leeds = add_store("leeds", all_six, june_sales)
    proposal = proposal_for("leeds")
    expect proposes(proposal, [bananas, limes], (470, 260, 210))

    _ = set_list(leeds, "leeds", [bananas, limes])
    expect leeds.get("/stores/leeds/layout").json_at("home") == proposal.json_at("home")
    expect proposes(proposal_for("leeds"), [bananas, limes], (260, 260, 0))
  })
}

test "a proposal is a whole list, measured from the shown one, which it leaves alone" {
  with_menu(fruit_and_veg(), () => {
    _ = add_store("leeds", all_six, june_sales, list: [bananas])
    expect home_of("leeds") == "[Fruit*, Bananas, Veg]"
    proposal = proposal_for("leeds")
    expect proposes(proposal, [bananas, limes], (270, 260, 10))
    expect ints_in(proposal, "items", "plu") == all_six
    expect ints_in(proposal, "items", "taps_saved") == [0, 40, 0, 0, -10, -20]
    expect list_of("leeds") == [bananas]
  })
}

test "a limit that rules out the shown shortcuts can cost taps" {
  with_menu(fruit_and_veg(), () => {
    _ = add_store("leeds", all_six, june_sales, list: [bananas, limes])
    expect proposes(proposal_for("leeds", "&max_shortcuts=1"), [bananas], (260, 270, -10))
    expect proposes(proposal_for("leeds", "&max_shortcuts=0"), [], (260, 470, -210))
  })
}

test "shown shortcuts that can't be beaten are proposed in their own order" {
  with_menu(fruit_and_veg(), () => {
    leeds = add_store("leeds", all_six, june_sales, list: [limes, bananas])
    for options in ["", "&keep=", "&keep=4011", "&keep=4011,4048&max_shortcuts=2"] {
      expect proposes(proposal_for("leeds", options), [limes, bananas], (260, 260, 0))
    }

    quiet = leeds.get("/stores/leeds/proposal?from=2025-06-01&to=2025-08-31")
    expect proposes(quiet, [limes, bananas], (0, 0, 0))
  })
}

test "a manager can insist on an item at a loss, and price a list of their own" {
  with_menu(fruit_and_veg(), () => {
    _ = add_store("leeds", all_six, june_sales, list: [bananas, limes])
    expect proposes(proposal_for("leeds", "&keep=4051"), [mango, bananas], (260, 290, -30))
    expect proposes(proposal_for("leeds", "&keep=4051&max_shortcuts=1"), [mango], (260, 460, -200))
    expect proposes(proposal_for("leeds", "&keep=4562%2C4051"), [carrots, mango], (260, 450, -190))
  })
}

test "a keep that can't be shown gets 422, and one that can't be read gets 400" {
  with_menu(fruit_and_veg(), () => {
    leeds = add_store("leeds", all_six, june_sales)
    for keep in ["4051,4053,4562", "4051,4053&max_shortcuts=1", "4051&max_shortcuts=0", "9999"] {
      expect is_refused(proposal_for("leeds", "&keep={keep}"), 422, "cannot_keep")
    }

    expect is_refused(proposal_for("leeds", "&keep=4051,4051"), 400, "repeated_item")
    expect is_refused(proposal_for("leeds", "&keep=9999,9999,9999"), 400, "repeated_item")
    for keep in [
      "mango", "4051,", ",", "0", "-1", "4051,+4053", "1000000000000000", "4051&keep=4053",
    ] {
      refusal = proposal_for("leeds", "&keep={keep}")
      expect refusal.status() == 400 and refusal.text_at("field") == "keep"
    }

    _ = set_range(leeds, "leeds", all_six.filter(plu => plu != mango))
    expect is_refused(proposal_for("leeds", "&keep=4051"), 422, "cannot_keep")
  })
}

test "a proposal refuses a query name that it doesn't know" {
  with_menu(fruit_and_veg(), () => {
    (leeds, york) = (add_store("leeds", all_six, june_sales), add_store("york"))
    for option in ["max_shortcut=1", "Keep=4051", "keep[]=4051", "x", "=1", "x=&keep=9999"] {
      expect is_refused(proposal_for("leeds", "&{option}"), 400, "unknown_option")
    }

    expect proposes(proposal_for("leeds", "&&max%5Fshortcuts=1&"), [bananas], (470, 270, 200))
    expect york.get("/stores/leeds/proposal?{summer}&max_shortcut=1").status() == 404
    expect leeds.get("/stores/leeds/layout?max_shortcut=1").status() == 200
  })
}

// ## Borrowing another store's sales

const yorks_sales: Weeks = [
  ("2026-06-01", [(bananas, 60), (limes, 40), (mango, 10)]),
  ("2026-06-08", [(bananas, 40), (lemons, 5), (onions, 10), (carrots, 20)]),
  ("2026-09-07", [(onions, 500)]),
]

fn sell_carrots_in_hull() {
  expect set_sales(office(), "hull", "2026-06-15", [(carrots, 300)]).status() == 204
}

test "a new store's proposal can come from another's sales, and that changes neither store" {
  with_menu(fruit_and_veg(), () => {
    _ = (add_store("hull", all_six), add_store("york", all_six, yorks_sales))
    (own, before) = (proposal_for("hull"), stores_rows())
    expect proposes(own, [], (0, 0, 0)) and own.int_at("weeks") == 0

    borrowed = proposal_for("hull", "&sales_from=york")
    expect proposes(borrowed, [bananas, limes], (470, 260, 210)) and borrowed.int_at("weeks") == 2
    expect ints_in(borrowed, "items", "plu") == all_six
    expect ints_in(borrowed, "items", "sales") == [100, 40, 10, 5, 10, 20]

    expect list_of("hull").is_empty() and has_sales("hull", "2026-06-01", [])
    expect proposal_for("hull").body == own.body and stores_rows() == before

    set_weeks(office(), "hull", yorks_sales)
    expect proposal_for("hull").body == borrowed.body
  })
}

test "a store's own sales count only if it borrows none, or names itself" {
  with_menu(fruit_and_veg(), () => {
    (hull, _) = (add_store("hull", all_six), add_store("york", all_six, yorks_sales))
    borrowed = proposal_for("hull", "&sales_from=york")
    sell_carrots_in_hull()
    expect proposal_for("hull", "&sales_from=york").body == borrowed.body

    own = proposal_for("hull")
    expect proposes(own, [carrots], (600, 300, 300)) and own.int_at("weeks") == 1
    for options in ["&sales_from=hull", "&sales_from="] {
      expect proposal_for("hull", options, hull).body == own.body
        and proposal_for("hull", options).body == own.body
    }
  })
}

test "the lender's menu, range and list make no difference" {
  with_menu(fruit_and_veg(), () => {
    _ = (add_store("hull", all_six), add_store("york", all_six, yorks_sales))
    borrowed = proposal_for("hull", "&sales_from=york")
    expect office().put("/menus/small", raw_menu_of(`{"type":"item","plu":4011}`, 2)).status()
      == 204
    expect office().put("/stores/york", `{"name":"York","menu":"small"}`).status() == 204
    expect set_range(office(), "york", [bananas]).status() == 204
    expect set_list(office(), "york", [bananas]).status() == 200
    expect proposal_for("hull", "&sales_from=york").body == borrowed.body
  })
}

test "borrowed sales are set against the borrower's range, and it can adopt the proposal" {
  with_menu(fruit_and_veg(), () => {
    (hull, _) = (add_store("hull", all_six), add_store("york", all_six, yorks_sales))
    _ = set_range(hull, "hull", all_six.filter(plu => plu != mango))
    proposal = proposal_for("hull", "&sales_from=york")
    expect proposes(proposal, [bananas, limes], (350, 240, 110))
    expect proposal.json_at("not_in_range") == sales_json([(mango, 10)])

    _ = set_list(hull, "hull", [bananas, limes])
    layout = hull.get("/stores/hull/layout")
    expect pages_in(layout, "home") == "[Fruit*, Bananas, Limes] [Veg]"
    expect layout.json_at("home") == proposal.json_at("home")
  })
}

test "borrowed sales are measured from the borrower's list, with its keep and its limit" {
  with_menu(fruit_and_veg(), () => {
    _ = (add_store("hull", all_six, list: [bananas]), add_store("york", all_six, yorks_sales))
    expect proposes(proposal_for("hull", "&sales_from=york"), [bananas, limes], (270, 260, 10))
    expect proposes(
      proposal_for("hull", "&sales_from=york&keep=4051"),
      [mango, bananas],
      (270, 290, -20),
    )
    expect proposes(proposal_for("hull", "&sales_from=york&max_shortcuts=0"), [], (270, 470, -200))
  })
}

test "a week that the lender lacks isn't filled in from the borrower's own" {
  with_menu(fruit_and_veg(), () => {
    _ = (add_store("hull", all_six), add_store("york", all_six, yorks_sales))
    sell_carrots_in_hull()
    june = office().get("/stores/hull/proposal?from=2026-06-08&to=2026-06-15&sales_from=york")
    expect proposes(june, [bananas, carrots], (190, 100, 90)) and june.int_at("weeks") == 1
    rest = office().get("/stores/hull/proposal?from=2026-06-15&to=2026-08-31&sales_from=york")
    expect proposes(rest, [], (0, 0, 0)) and rest.int_at("weeks") == 0
  })
}

test "a sales_from that names no store gets 422, and one that can't be an id gets 400" {
  with_menu(fruit_and_veg(), () => {
    (hull, _) = (add_store("hull", all_six), add_store("york", all_six, yorks_sales))
    for client in [hull, office()] {
      for id in ["bath", "bath&keep=9999", "a".repeat(64)] {
        expect is_refused(proposal_for("hull", "&sales_from={id}", client), 422, "unknown_store")
      }

      for id in ["York!", "York", "+", "%00", "york,hull", "hull&sales_from=york", "a".repeat(65)] {
        refusal = proposal_for("hull", "&sales_from={id}", client)
        expect refusal.status() == 400 and refusal.text_at("field") == "sales_from"
      }

      expect is_refused(proposal_for("hull", "&sale_from=york", client), 400, "unknown_option")
      expect is_refused(
        proposal_for("hull", "&sales_from=bath&keep=1,1", client),
        400,
        "repeated_item",
      )
    }
  })
}

test "a manager can't borrow another store's sales, or tell whether that store exists" {
  with_menu(fruit_and_veg(), () => {
    (hull, york) = (add_store("hull", all_six), add_store("york", all_six, yorks_sales))
    for options in ["", "&max_shortcuts=0", "&keep=9999"] {
      refusal = proposal_for("hull", "&sales_from=york{options}", hull)
      expect is_refused(refusal, 422, "unknown_store")
      expect refusal.body == proposal_for("hull", "&sales_from=bath{options}", hull).body
    }

    // Nor does lending its sales let York's manager see Hull's pages.
    expect proposal_for("hull", "&sales_from=york", york).status() == 404
  })
}

// In one order or the other, any mix of before and after is a state that the stores were never in.
test "a borrowed proposal is of both stores at one moment, however slow its queries" {
  set_time_limit(2m)
  order = each(["hull", "york"], ["york", "hull"])
  with_menu(fruit_and_veg(), () => {
    _ = (add_store("hull", all_six), add_store("york", all_six, yorks_sales))
    first = proposal_for("hull", "&sales_from=york").body
    (reply, later) = simulate(
      only: [:slow],
      () => tasks.all(
        () => with_retry(() => proposal_for("hull", "&sales_from=york")),
        () => {
          wait(10ms)
          order.map(store => {
            changed = with_retry(() => if store == "hull" {
              set_range(office(), store, [bananas, limes, carrots])
            } else {
              set_sales(office(), store, "2026-06-15", [(mango, 500), (carrots, 500)])
            })

            expect changed.status() == 204
            with_retry(() => proposal_for("hull", "&sales_from=york")).body
          })
        },
      ),
    )

    expect reply.status() == 200 and (reply.body == first or later.has(reply.body))
  })
}

// ## Requests that are under way when a token ends

type Ending = replaced | removed

// Ends the token of the manager that `add_store` returned.
fn end_token(store: Str, ending: Ending) {
  match ending {
    :replaced => _ = add_manager(store, "{store}-manager")
    :removed => expect office().delete("/stores/{store}/managers/{store}-manager").status() == 204
  }
}

test "a request whose body comes after its token has ended gets nothing of the store's" {
  ending = each(Ending.all)
  reads: List<Text> = [
    "",
    "/range",
    "/sales/2026-06-01",
    "/shortcuts",
    "/layout",
    "/proposal?{summer}",
  ]
  with_menu(standard_menu, () => {
    slow = add_store("leeds", standard_range, standard_sales).with_slow_body(1s)
    before = uploaded_rows()
    (writes, gets, _) = tasks.all(
      () => tasks.map_index(uploads.size, at => uploads[at].send(slow, "leeds", [bananas])),
      () => tasks.map_index(reads.size, at => slow.call("GET", "/stores/leeds{reads[at]}", "\{}")),
      () => {
        wait(500ms)
        end_token("leeds", ending)
      },
    )

    expect (writes + gets).all(reply => reply.status() == 404) and uploaded_rows() == before
  })
}

test "nothing that a token sent is saved once head office has been told that it's ended" {
  (upload, ending) = (each(uploads), each(Ending.all))
  with_menu(standard_menu, () => {
    leeds = add_store("leeds", standard_range, standard_sales)
    (_, _, when_told) = simulate(
      only: [],
      () => tasks.all(
        () => upload.send(leeds, "leeds", [fuji]),
        () => upload.send(leeds, "leeds", [gala]),
        () => {
          end_token("leeds", ending)
          uploaded_rows()
        },
      ),
    )

    expect uploaded_rows() == when_told
  })
}

// ## Edits that depend on what was read

fn if_match(client: TestClient, tag: Str) -> TestClient { client.with_header("if-match", tag) }

fn if_new(client: TestClient) -> TestClient { client.with_header("if-none-match", "*") }

test "a range that's sent on a condition that doesn't hold is refused" {
  with_menu(menu_of([]), () => {
    ann = add_store("leeds", [bananas])
    for client in [if_match(ann, `"old"`), if_new(ann)] {
      expect set_range(client, "leeds", [limes]).status() == 412
      expect range_of("leeds") == "[4011]"
    }

    expect set_range(if_match(ann, "*"), "leeds", [limes]).status() == 204
    expect set_range(ann, "leeds", [mango]).status() == 204 and range_of("leeds") == "[4051]"
  })
}

test "of two managers who edit the same range, the second has to read it again" {
  with_menu(menu_of([]), () => {
    (ann, bob) = (add_store("leeds", [bananas]), add_manager("leeds", "bob"))
    tag = ann.get("/stores/leeds/range").header("etag")
    expect bob.get("/stores/leeds/range").header("etag") == tag

    expect set_range(if_match(ann, tag), "leeds", [bananas, limes]).status() == 204
    expect set_range(if_match(bob, tag), "leeds", [bananas, mango]).status() == 412
    expect range_of("leeds") == "[4011,4048]"

    new_tag = bob.get("/stores/leeds/range").header("etag")
    expect set_range(if_match(bob, new_tag), "leeds", [bananas, limes, mango]).status() == 204
    expect range_of("leeds") == "[4011,4048,4051]"
  })
}

test "an If-Match that's blank, weak or misquoted is refused, and one may take two lines" {
  with_menu(menu_of([]), () => {
    ann = add_store("leeds", [bananas])
    tag = ann.get("/stores/leeds/range").header("etag")
    for sent in [" ", ",", `""`, "W/{tag}", tag.trim_chars(`"`), `"*"`] {
      expect set_range(if_match(ann, sent), "leeds", [limes]).status() == 412
    }

    var twice = if_match(ann, `"old"`)
    twice.headers.push(("if-match", tag))
    expect set_range(twice, "leeds", [limes]).status() == 204
  })
}

test "a list's tag outlasts a change of range, and a restart" {
  with_menu(fruit_and_veg(), () => {
    ann = add_store("leeds", all_six, june_sales, list: [mango])
    tag = ann.get("/stores/leeds/shortcuts").header("etag")
    expect set_range(ann, "leeds", [bananas]).status() == 204
    kill()
    start([])

    // Its statuses have changed, so a GET mustn't say that it's not modified.
    again = ann.with_header("if-none-match", tag).get("/stores/leeds/shortcuts")
    expect again.status() == 200 and again.text_at("items.0.status") == "not_in_range"
    expect set_list(if_match(ann, tag), "leeds", [mango, bananas]).status() == 200
  })
}

test "a menu can be sent only to replace one, or only to add one" {
  with_menu(standard_menu, () => {
    expect if_match(office(), "*").put("/menus/new", standard_menu).status() == 412
    expect office().get("/menus/new").status() == 404
    expect if_new(office()).put("/menus/new", standard_menu).status() == 204
    expect if_new(office()).put("/menus/new", standard_menu).status() == 412
    expect if_match(office(), "*").put("/menus/new", menu_called("Winter")).status() == 204
    expect office().get("/menus/new").text_at("name") == "Winter"
  })
}

test "every other refusal comes before a 412" {
  with_menu(menu_of([]), () => {
    ann = if_match(add_store("leeds", [bananas]), `"old"`)
    (york, boss) = (if_match(add_store("york"), `"old"`), if_match(office(), `"old"`))
    for path in ["/stores/leeds/range", "/stores/leeds/shortcuts"] {
      expect is_refused(ann.put(path, `{"items":[7]}`), 422, "unknown_item")
      expect is_refused(ann.put(path, `{"items":[4011,4011]}`), 400, "repeated_item")
      expect york.put(path, `{"items":[]}`).status() == 404
    }

    for path in ["/menus/standard", "/menus/new"] {
      expect ann.put(path, raw_menu_of("")).status() == 403
      expect is_refused(boss.put(path, raw_menu_of(`{"type":"item","plu":7}`)), 422, "unknown_item")
      expect is_refused(boss.put(path, nested(20)), 400, "menu_too_large")
      expect boss.put(path, raw_menu_of("").replace("Produce", `a\u0000`)).status() == 400
      expect boss.put(path, raw_menu_of(`{"type":"menu","name":"a\u0000","tiles":[]}`)).status()
        == 400
    }
  })
}

test "other routes ignore those conditions, and every route ignores a date" {
  with_menu(menu_of([]), () => {
    _ = add_store("leeds", [bananas])
    for client in [if_match(office(), `"old"`), if_new(office())] {
      expect set_sales(client, "leeds", "2026-06-01", [(bananas, 1)]).status() == 204
      expect client.put("/stores/leeds", `{"name":"Leeds","menu":"standard"}`).status() == 204
      expect client.get("/stores/leeds/range").status() == 200
    }

    for at, date in ["Sat, 01 Jan 2000 00:00:00 GMT", "yesterday"] {
      dated = office().with_header("if-unmodified-since", date)
      expect set_range(dated, "leeds", [limes]).status() == 204
      expect dated.put("/menus/new-{at}", raw_menu_of("")).status() == 204
      expect if_new(dated).put("/menus/newer-{at}", raw_menu_of("")).status() == 204
    }
  })
}

// Everything that has a tag. Only the new menu doesn't exist at first.
table Tagged | path: Str                 | saved_status: Int {
  range      | "/stores/leeds/range"     | 204
  list       | "/stores/leeds/shortcuts" | 200
  york_range | "/stores/york/range"      | 204
  york_list  | "/stores/york/shortcuts"  | 200
  menu       | "/menus/standard"         | 204
  new_menu   | "/menus/new"              | 204
}

fn Tagged.is_menu(self) -> Bool { self is :menu | :new_menu }

// It's none if the thing doesn't exist.
fn Tagged.tag(self) -> Text? {
  reply = office().get(@path)
  if reply.status() == 404 { none } else { reply.header("etag") }
}

fn Tagged.send(self, client: TestClient, plus: [Plu]) -> Int {
  body = if @is_menu() { menu_of(plus.map(plu => item(plu))) } else { "\{\"items\":{plus}}" }
  client.put(@path, body).status()
}

fn Tagged.contents(self) -> List<Int>? {
  reply = office().get(@path)
  if reply.status() == 404 { return none }
  if self is :range | :york_range { return json.decode<List<Int>>(reply.json_at("items")) }
  ints_in(reply, if @is_menu() { "tiles" } else { "items" }, "plu")
}

// There are few contents to choose from, so a thing is often changed and then changed back.
test "a PUT is saved just when its conditions hold, and no other request changes a tag" (
  seed: u64,
) {
  set_time_limit(2m)
  with_menu(menu_of([]), () => {
    var rng = random.new(seed)
    _ = (add_store("leeds", range: []), add_store("york"))
    var tags = Tagged.all.map(thing => thing.tag())
    var stale = Tagged.all.map(_ => List.filled(1, Text(`"old"`)))
    for step in 0..20 {
      at = rng.below(Tagged.all.size)
      (thing, before) = (Tagged.all[at], Tagged.all[at].contents())
      (current, old_tag) = (tags[at] else `"none"`, stale[at][rng.below(stale[at].size)])
      (client, holds) = match rng.below(9) {
        0 => (office(), true)
        1 => (if_match(office(), "*"), before is not none)
        2 => (if_new(office()), before is none)
        3 => (if_new(if_match(office(), current)), false)
        4 => (if_match(office(), "{old_tag}, {current}"), before is not none)
        5 | 6 => (if_match(office(), current), before is not none)
        else => (if_match(office(), old_tag), false)
      }

      plus: List<Plu> = List.filled_by(rng.below(3), nth => Plu(all_six[nth]))
      expect thing.send(client, plus) == if holds { thing.saved_status } else { 412 }
      if holds {
        expect thing.contents() == plus.map(plu => Int(plu))
        if thing.contents() != before and tags[at] is some(tag) { stale[at].push(tag) }
        tags[at] = thing.tag()
        expect tags[at] is some(tag) and not stale[at].has(tag)
      } else {
        expect thing.contents() == before
      }

      other = match rng.below(4) {
        0 => office().post("/items", "\{\"items\":[\{\"plu\":4011,\"name\":\"No. {step}\"}]}")
        1 => office().put("/stores/leeds", "\{\"name\":\"No. {step}\",\"menu\":\"standard\"}")
        2 => office().post("/stores/leeds/managers", `{"name":"ann"}`)
        else => set_sales(office(), "leeds", "2026-06-01", [(bananas, step)])
      }

      expect other.status() < 300 and Tagged.all.map(each => each.tag()) == tags
    }
  })
}

test "of the edits that are sent at once from the same reading, just one is saved" {
  thing = each(Tagged.range, Tagged.list, Tagged.menu, Tagged.new_menu)
  with_menu(menu_of([]), () => {
    _ = (add_store("leeds", range: []), add_store("york"))
    client = if thing.tag() is some(tag) { if_match(office(), tag) } else { if_new(office()) }
    statuses =
      simulate(only: [], () => tasks.map_index(3, at => thing.send(client, [Plu(all_six[at])])))
    winner = statuses.find(thing.saved_status) else panic("none was saved")
    expect statuses.count(status => status == 412) == 2 and thing.contents() == [all_six[winner]]
  })
}

// ## Uploads that wait for their store

// Locks every store but York, as someone might from psql, and runs `f` meanwhile.
fn while_locked<R: Copy + Owned>(span: Duration = 8s, f: concurrent fn() -> R) -> R {
  var connection = test_db.of_scene()
  connection.idle_transaction_timeout = none
  (_, found) = tasks.all(
    () => with db.Pool = db.new_pool(), db.Db = connection {
      db.transaction_no_retry(tx => {
        _ = tx.all<Text>("select id from store where id <> 'york' for update")
        wait(span)
      })
    },
    () => {
      wait(1s)
      f()
    },
  )

  found
}

fn expect_york_is_served() {
  wait(2s)
  in_a_hurry = office().with_timeout(1s)
  expect in_a_hurry.get("/stores/york/layout").end is :status(200)
  expect set_range(in_a_hurry, "york", [limes]).end is :status(204)
}

test "30 uploads that wait for a locked store don't hold another up, and are then all saved" {
  with_menu(menu_of([]), () => {
    senders = [add_store("leeds", range: []), add_manager("leeds", "bob"), office()]
    _ = add_store("york")
    (statuses, _) = while_locked(
      () => tasks.all(
        () => tasks.map_index(30, at => set_range(senders[at % 3], "leeds", [mango]).status()),
        () => {
          expect_york_is_served()
          expect range_of("leeds") == "[]"
        },
      )
    )

    expect statuses == List.filled(30, 204) and range_of("leeds") == "[4051]"
  })
}

// Either way, more are waiting than the server has connections to the database.
test "no writes that wait for their stores hold another up, however they're spread" {
  set_time_limit(2m)
  (write, store_count) = (each(StoreWrite.all), each(1, 20))
  with_menu(menu_of([]), () => {
    _ = (add_store("leeds", range: []), add_store("york"))
    for at in 0..store_count { _ = add_store("store-{at}") }
    (statuses, _) = while_locked(
      () => tasks.all(
        () => tasks.map_index(
          20,
          at => write.send(office(), "store-{at % store_count}", [bananas]).status(),
        ),
        expect_york_is_served,
      )
    )

    expect statuses == List.filled(20, write.saved_status)
  })
}

test "an upload waits up to five minutes for its store, and then isn't saved" {
  set_time_limit(2m)
  with_menu(menu_of([]), () => {
    ann = add_store("leeds", range: []).with_timeout(10m)
    (first, second) = while_locked(
      310s,
      () => tasks.all(
        () => set_range(ann, "leeds", [limes]),
        () => {
          wait(20s)
          set_list(ann, "leeds", [mango])
        },
      ),
    )

    expect first.status() == 503 and range_of("leeds") == "[]"
    expect second.status() == 200 and list_of("leeds") == [mango]
  })
}

test "a token can be ended at once while its uploads wait, and they're then refused" {
  (upload, ending) = (each(uploads), each(Ending.all))
  with_menu(standard_menu, () => {
    (leeds, before) = (add_store("leeds", standard_range, standard_sales), uploaded_rows())
    (statuses, _) = while_locked(
      () => tasks.all(
        () => tasks.map_index(20, _ => upload.send(leeds, "leeds", [fuji]).status()),
        () => {
          wait(2s)
          began = Clock.monotonic()
          end_token("leeds", ending)
          expect Clock.monotonic() - began < 1s
        },
      )
    )

    expect statuses == List.filled(20, 404) and uploaded_rows() == before
  })
}

// ## The whole server against the model

const store_ids: List<Text> = ["leeds", "york"]

const mondays: List<Text> = ["2025-12-29", "2026-01-05", "2026-01-12"]

// A season may begin or end on a Monday, or on the day before or after one.
const season_days: List<Text> = [
  "2025-12-29", "2025-12-30", "2026-01-04", "2026-01-05", "2026-01-12",
]

data ModelStore {
  range: List<Plu> = [],
  list: List<Plu> = [],
  weeks: Map<Text, List<(Int, Int)>> = Map(),
}

fn keeping(path: Str, keep: [Plu]) -> Text { "{path}&keep={keep.map(plu => "{plu}").join(",")}" }

// Head office asks for the store's proposal from the other store's sales. Then those are copied in,
// and the store has to get the same reply without the option. Its own are put back afterward.
fn check_borrowing(stores: [ModelStore], at: Int, edit rng: random.Rng) {
  (id, days) = (store_ids[at], [rng.below(5), rng.below(5)].sorted())
  season = "from={season_days[days[0]]}&to={season_days[days[1]]}"
  path = keeping(
    "/stores/{id}/proposal?{season}&max_shortcuts={rng.below(4)}",
    samples.random_list(edit rng, 1),
  )

  before = stores_rows()
  borrowed = office().get("{path}&sales_from={store_ids[1 - at]}")
  expect borrowed.status() == 200 or is_refused(borrowed, 422, "cannot_keep")
  expect stores_rows() == before

  set_weeks(office(), id, stores[1 - at].every_week())
  expect office().get(path).body == borrowed.body
  set_weeks(office(), id, stores[at].every_week())
}

fn ModelStore.every_week(self) -> Weeks {
  mondays.map(monday => (copy monday, @weeks.get(monday) else []))
}

fn check_store(
  manager: TestClient,
  id: Str,
  store: ModelStore,
  design: menus.Design,
  edit rng: random.Rng,
) {
  (range, page_size) = (store.range.sorted(), design.tiles_per_page)
  home = model.home_for(design.tiles, range)
  list = manager.get("/stores/{id}/shortcuts")
  expect ints_in(list, "items", "plu") == store.list
  expect texts_in(list, "items", "status") == model.statuses(home, page_size, store.list)

  shown = model.shown(home, page_size, store.list)
  current = model.with_shortcuts(home, shown)
  layout = manager.get("/stores/{id}/layout")
  expect ints_in(layout, "shortcuts", "plu") == shown
  expect ints_in(layout, "items", "plu") == range
  expect range.map(plu => model.taps(current, page_size, plu))
    == taps_in(layout).map(taps => some(taps))

  days = [rng.below(5), rng.below(5)].sorted()
  (from, to, limit) = (season_days[days[0]], season_days[days[1]], rng.below(4))
  var sold = Map<Int, Int>(), weeks = 0
  for monday, sales in store.weeks {
    if monday < from or monday > to or sales.is_empty() { continue }
    weeks += 1
    for (plu, count) in sales { sold.get_or_insert(plu, 0) += count }
  }

  counts = range.map(plu => (plu, sold.get(plu) else 0))
  path = "/stores/{id}/proposal?from={from}&to={to}&max_shortcuts={limit}"
  var keep = samples.random_list(edit rng, 2)
  if keep.size > limit or model.shown(home, page_size, keep) != keep {
    expect is_refused(manager.get(keeping(path, keep)), 422, "cannot_keep")
    keep.clear()
  }

  best = model.best_choice(home, page_size, counts, limit, shown, keep)
  proposal = manager.get(keeping(path, keep))
  expect proposal.int_at("weeks") == weeks
  expect ints_in(proposal, "items", "sales") == counts.map(sale => sale.1)
  expect proposal.json_at("not_in_range") == sales_json(
    sold.map((plu, count) => (plu, count)).filter(sale => not range.has(Plu(sale.0))).sorted()
  )
  expect ints_in(proposal, "shortcuts", "plu") == best
  expect proposal.int_at("taps_saved")
    == model.total_taps(current, page_size, counts)
      - model.total_taps(model.with_shortcuts(home, best), page_size, counts)

  // Saving the proposal gives its pages and its taps. Then the store's own list is put back.
  expect set_list(manager, id, best).status() == 200
  adopted = manager.get("/stores/{id}/layout")
  for field in ["home", "shortcuts"] { expect adopted.json_at(field) == proposal.json_at(field) }
  expect taps_in(adopted) == ints_in(proposal, "items", "taps_after")
  expect set_list(manager, id, store.list).body == list.body
}

// The proofs start from what was read from the database. This covers the way there and back.
test "two stores' layouts and proposals follow what was sent" (seed: u64) {
  set_time_limit(5m)
  with_menu(standard_menu, () => {
    var rng = random.new(seed)
    expect office().post("/items", numbered_items([1, 2, 3, 4, 5, 6, 7, 8])).status() == 204
    managers = store_ids.map(id => add_store(id))
    var stores = store_ids.map(_ => ModelStore {})

    for _ in 0..3 {
      // A list is saved ahead of the changes to the menu and the range.
      lister = rng.below(2)
      stores[lister].list = samples.random_list(edit rng, 6)
      expect set_list(managers[lister], store_ids[lister], stores[lister].list).status() == 200

      design = menus.Design {
        name: "Home",
        tiles_per_page: 1 + rng.below(4),
        tiles: samples.random_tiles(edit rng),
      }

      set_menu(menus.to_json(design))
      for _ in 0..5 {
        at = rng.below(2)
        var sales = samples.random_sales(edit rng).map(((plu, count)) => (Int(plu), count))
        rng.shuffle(edit sales)
        if rng.below(3) == 0 {
          stores[at].range = sales.map(sale => Plu(sale.0))
          expect set_range(managers[at], store_ids[at], stores[at].range).status() == 204
        } else {
          monday = mondays[rng.below(3)]
          if rng.below(6) == 0 { sales.clear() }
          expect set_sales(managers[at], store_ids[at], monday, sales).status() == 204
          stores[at].weeks[monday] = sales
        }
      }

      for at, store in stores {
        check_store(managers[at], store_ids[at], store, design, edit rng)
      }

      check_borrowing(stores, rng.below(2), edit rng)
    }
  })
}

// ## Access

// York is always there, so that there are rows which a manager mustn't change.
fn with_neighbor(scene: fn()) {
  with_menu(standard_menu, () => {
    _ = add_store("york", standard_range, standard_sales, list: [4011])
    scene()
  })
}

fn set_up_store(name: Str) -> Customer {
  id = name.lower_ascii()
  (manager, spare) = (add_store(id, standard_range, standard_sales), add_manager(id, "{id}-spare"))
  _ = add_manager(id, "{id}-gone")
  expect office().delete("/stores/{id}/managers/{id}-gone").status() == 204
  details = json.object().put("name", "The {name} store").put("menu", id).finish()
  expect office().post("/items", catalog).status() == 204
  expect office().put("/menus/{id}", menu_called("Produce at {name}")).status() == 204
  expect office().put("/stores/{id}", details).status() == 204
  expect set_list(manager, id, [4011, 4048]).status() == 200
  expect manager.get("/stores/{id}/sales/2026-06-01").status() == 200
  expect manager.get("/stores/{id}/proposal?{summer}").contains(name)
  expect manager.get("/stores/{id}/proposal?{summer}&keep=4011").status() == 200
  expect manager.get("/stores/{id}/proposal?{summer}&sales_from={id}").status() == 200
  expect manager.get("/menus/standard").status() == 200
  Customer {
    people: [manager],
    staff: [office()],
    staff_only: [
      "POST /items", "PUT /menus/:id", "PUT /stores/:store", "/stores/:store/managers/*",
    ],
    never_changes: [
      ([manager], "select * from item"),
      ([manager], "select * from menu"),
      ([manager], "select * from store"),
      ([manager], "select id, store_id, name, token_hash::text from manager"),
      ([manager], "select * from range_item where store_id <> {id}"),
      ([manager], "select * from sale where store_id <> {id}"),
      ([manager], "select * from shortcut where store_id <> {id}"),
      ([manager], "select * from revision where store_id <> {id}"),
    ],
    leavers: [(spare, office().new_request("DELETE", "/stores/{id}/managers/{id}-spare", ""))],
  }
}

// This finds each route by itself, and fails if one store's manager can see or change another's
// data, or can change head office's.
test "each route keeps stores apart" {
  set_time_limit(5m)
  access_test.run(
    with_neighbor,
    set_up_store,
    [:shared("GET /items"), :shared("GET /menus/*")],
    read_rows: test_db.rows,
  )
}

type Secret = store | manager | upload(StoreWrite)

// The access test knows a leak by a name, but a range, sales and a list are only numbers. This
// compares every reply to an outsider, refusals included, with and without each secret.
test "nothing that a manager is sent depends on another store" {
  set_time_limit(5m)
  secret = each([Secret.store, :manager] + uploads.map(write => Secret.upload(write)))

  // Every word and number here is tried in every input, so the scene is as small as can be.
  two_worlds.run(with_server, worlds => {
    _ = office().post("/items", `{"items":[{"plu":1,"name":"a"}]}`)
    _ = office().put("/menus/a", `{"name":"a","tiles_per_page":1,"tiles":[]}`)
    for id in ["a", "b"] { _ = office().put("/stores/{id}", `{"name":"a","menu":"a"}`) }
    outsider = add_manager("a", "a")
    _ = worlds.secretly(owner: office(), outsiders: [outsider], () => match secret {
      :store => office().put("/stores/c", `{"name":"a","menu":"a"}`)
      :manager => office().post("/stores/b/managers", `{"name":"a"}`)
      :upload(write) => write.send(office(), "b", [1])
    })

    path = "/stores/a/proposal?from=2026-06-01&to=2026-06-01"
    worlds.also_get([path, "{path}&sales_from=b", "{path}&sales_from=c"])
  })
}

test "no request gets a 500" (seed: request_search.Seed) {
  set_time_limit(5m)
  request_search.run(with_neighbor, seed, set_up_store, requests: 200)
}
