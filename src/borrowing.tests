// Proposals for one store from another's sales.
import tasks
import server/scenarios { wait }
import ./produce {
  Weeks, all_six, bananas, carrots, fruit_and_veg, lemons, limes, mango, onions, raw_menu_of,
}
import ./scenes {
  add_store, has_sales, ints_in, is_refused, list_of, office, pages_in, proposal_for, proposes,
  sales_json, set_list, set_range, set_sales, set_weeks, stores_rows, with_menu, with_retry,
}

with scenarios

const yorks_sales: Weeks = [
  ("2026-06-01", [(bananas, 60), (limes, 40), (mango, 10)]),
  ("2026-06-08", [(bananas, 40), (lemons, 5), (onions, 10), (carrots, 20)]),
  ("2026-09-07", [(onions, 500)]),
]

fn sell_carrots_in_hull() {
  expect set_sales(office(), "hull", "2026-06-15", [(carrots, 300)]).status() == 204
}

test "a new store's proposal can come from another's sales, and that changes neither store" {
  with_menu(fruit_and_veg(), () => {
    _ = (add_store("hull", all_six), add_store("york", all_six, yorks_sales))
    (own, before) = (proposal_for("hull"), stores_rows())
    expect proposes(own, [], (0, 0, 0)) and own.int_at("weeks") == 0

    borrowed = proposal_for("hull", "&sales_from=york")
    expect proposes(borrowed, [bananas, limes], (470, 260, 210)) and borrowed.int_at("weeks") == 2
    expect ints_in(borrowed, "items", "plu") == all_six
    expect ints_in(borrowed, "items", "sales") == [100, 40, 10, 5, 10, 20]

    expect list_of("hull").is_empty() and has_sales("hull", "2026-06-01", [])
    expect proposal_for("hull").body == own.body and stores_rows() == before

    set_weeks(office(), "hull", yorks_sales)
    expect proposal_for("hull").body == borrowed.body
  })
}

test "a store's own sales count only if it borrows none, or names itself" {
  with_menu(fruit_and_veg(), () => {
    (hull, _) = (add_store("hull", all_six), add_store("york", all_six, yorks_sales))
    borrowed = proposal_for("hull", "&sales_from=york")
    sell_carrots_in_hull()
    expect proposal_for("hull", "&sales_from=york").body == borrowed.body

    own = proposal_for("hull")
    expect proposes(own, [carrots], (600, 300, 300)) and own.int_at("weeks") == 1
    for options in ["&sales_from=hull", "&sales_from="] {
      expect proposal_for("hull", options, hull).body == own.body
        and proposal_for("hull", options).body == own.body
    }
  })
}

test "the lender's menu, range and list make no difference" {
  with_menu(fruit_and_veg(), () => {
    _ = (add_store("hull", all_six), add_store("york", all_six, yorks_sales))
    borrowed = proposal_for("hull", "&sales_from=york")
    expect office().put("/menus/small", raw_menu_of(`{"type":"item","plu":4011}`, 2)).status()
      == 204
    expect office().put("/stores/york", `{"name":"York","menu":"small"}`).status() == 204
    expect set_range(office(), "york", [bananas]).status() == 204
    expect set_list(office(), "york", [bananas]).status() == 200
    expect proposal_for("hull", "&sales_from=york").body == borrowed.body
  })
}

test "borrowed sales are set against the borrower's range, and it can adopt the proposal" {
  with_menu(fruit_and_veg(), () => {
    (hull, _) = (add_store("hull", all_six), add_store("york", all_six, yorks_sales))
    _ = set_range(hull, "hull", all_six.filter(plu => plu != mango))
    proposal = proposal_for("hull", "&sales_from=york")
    expect proposes(proposal, [bananas, limes], (350, 240, 110))
    expect proposal.json_at("not_in_range") == sales_json([(mango, 10)])

    _ = set_list(hull, "hull", [bananas, limes])
    layout = hull.get("/stores/hull/layout")
    expect pages_in(layout, "home") == "[Fruit*, Bananas, Limes] [Veg]"
    expect layout.json_at("home") == proposal.json_at("home")
  })
}

test "borrowed sales are measured from the borrower's list, with its keep and its limit" {
  with_menu(fruit_and_veg(), () => {
    _ = (add_store("hull", all_six, list: [bananas]), add_store("york", all_six, yorks_sales))
    expect proposes(proposal_for("hull", "&sales_from=york"), [bananas, limes], (270, 260, 10))
    expect proposes(
      proposal_for("hull", "&sales_from=york&keep=4051"),
      [mango, bananas],
      (270, 290, -20),
    )
    expect proposes(proposal_for("hull", "&sales_from=york&max_shortcuts=0"), [], (270, 470, -200))
  })
}

test "a week that the lender lacks isn't filled in from the borrower's own" {
  with_menu(fruit_and_veg(), () => {
    _ = (add_store("hull", all_six), add_store("york", all_six, yorks_sales))
    sell_carrots_in_hull()
    june = office().get("/stores/hull/proposal?from=2026-06-08&to=2026-06-15&sales_from=york")
    expect proposes(june, [bananas, carrots], (190, 100, 90)) and june.int_at("weeks") == 1
    rest = office().get("/stores/hull/proposal?from=2026-06-15&to=2026-08-31&sales_from=york")
    expect proposes(rest, [], (0, 0, 0)) and rest.int_at("weeks") == 0
  })
}

test "a sales_from that names no store gets 422, and one that can't be an id gets 400" {
  with_menu(fruit_and_veg(), () => {
    (hull, _) = (add_store("hull", all_six), add_store("york", all_six, yorks_sales))
    for client in [hull, office()] {
      for id in ["bath", "bath&keep=9999", "a".repeat(64)] {
        expect is_refused(proposal_for("hull", "&sales_from={id}", client), 422, "unknown_store")
      }

      for id in ["York!", "York", "+", "%00", "york,hull", "hull&sales_from=york", "a".repeat(65)] {
        refusal = proposal_for("hull", "&sales_from={id}", client)
        expect refusal.status() == 400 and refusal.text_at("field") == "sales_from"
      }

      expect is_refused(proposal_for("hull", "&sale_from=york", client), 400, "unknown_option")
      expect is_refused(
        proposal_for("hull", "&sales_from=bath&keep=1,1", client),
        400,
        "repeated_item",
      )
    }
  })
}

test "a manager can't borrow another store's sales, or tell whether that store exists" {
  with_menu(fruit_and_veg(), () => {
    (hull, york) = (add_store("hull", all_six), add_store("york", all_six, yorks_sales))
    for options in ["", "&max_shortcuts=0", "&keep=9999"] {
      refusal = proposal_for("hull", "&sales_from=york{options}", hull)
      expect is_refused(refusal, 422, "unknown_store")
      expect refusal.body == proposal_for("hull", "&sales_from=bath{options}", hull).body
    }

    // Nor does lending its sales let York's manager see Hull's pages.
    expect proposal_for("hull", "&sales_from=york", york).status() == 404
  })
}

// In one order or the other, any mix of before and after is a state that the stores were never in.
test "a borrowed proposal is of both stores at one moment, however slow its queries" {
  set_time_limit(2m)
  order = each(["hull", "york"], ["york", "hull"])
  with_menu(fruit_and_veg(), () => {
    _ = (add_store("hull", all_six), add_store("york", all_six, yorks_sales))
    first = proposal_for("hull", "&sales_from=york").body
    (reply, later) = simulate(
      only: [:slow],
      () => tasks.all(
        () => with_retry(() => proposal_for("hull", "&sales_from=york")),
        () => {
          wait(10ms)
          order.map(store => {
            changed = with_retry(() => if store == "hull" {
              set_range(office(), store, [bananas, limes, carrots])
            } else {
              set_sales(office(), store, "2026-06-15", [(mango, 500), (carrots, 500)])
            })

            expect changed.status() == 204
            with_retry(() => proposal_for("hull", "&sales_from=york")).body
          })
        },
      ),
    )

    expect reply.status() == 200 and (reply.body == first or later.has(reply.body))
  })
}
