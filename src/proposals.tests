import server/scenarios
import ./produce {
  Weeks, all_six, bananas, carrots, fruit_and_veg, june_sales, lemons, limes, limes_and_lemons,
  mango, menu_of, standard_menu, standard_range, standard_sales,
}
import ./samples { item }
import ./scenes {
  add_store, home_of, ints_in, is_refused, list_of, office, pages_in, proposal_for, proposes,
  set_list, set_range, set_sales, summer, totals_in, with_menu,
}

with scenarios

test "a proposal saves taps on bananas, and counts the carrots that it pushes to page two" {
  with_menu(standard_menu, () => {
    leeds = add_store("leeds", standard_range, standard_sales)
    proposal = leeds.get("/stores/leeds/proposal?{summer}&max_shortcuts=1")
    expect proposal.json_at("shortcuts") == `[{"plu":4011,"name":"Bananas"}]`
    expect proposal.int_at("taps_before") == 355 and proposal.int_at("taps_after") == 185
    expect proposal.int_at("taps_saved") == 170 and proposal.int_at("weeks") == 2
    expect proposal.json_at("items.4")
      == `{"plu":4562,"name":"Carrots","sales":30,"taps_before":1,"taps_after":2,"taps_saved":-30}`

    names = [0, 1, 2].map(at => proposal.text_at("home.pages.0.{at}.name"))
    expect names == ["Bananas", "Fruit", "Gala"] and proposal.int_at("home.pages.0.size") == 3
  })
}

test "with no limit, a proposal may use every slot that isn't pinned" {
  with_menu(standard_menu, () => {
    leeds = add_store("leeds", standard_range, standard_sales)
    proposal = leeds.get("/stores/leeds/proposal?{summer}")
    expect proposal.int_at("shortcuts.size") == 2 and proposal.int_at("taps_saved") == 195

    unchanged = leeds.get("/stores/leeds/proposal?{summer}&max_shortcuts=0")
    expect unchanged.int_at("taps_saved") == 0
    expect unchanged.json_at("home") == leeds.get("/stores/leeds/layout").json_at("home")
  })
}

test "only this store's sales count, of the season's weeks and the current range" {
  with_menu(standard_menu, () => {
    (leeds, york) = (
      add_store("leeds", standard_range, standard_sales),
      add_store("york", standard_range, standard_sales),
    )
    for week in ["2026-05-25", "2026-09-07"] {
      _ = set_sales(leeds, "leeds", week, [(4131, 9_000)])
    }

    expect leeds.get("/stores/leeds/proposal?{summer}").int_at("taps_before") == 355
    expect york.get("/stores/leeds/proposal?{summer}").status() == 404

    _ = set_range(leeds, "leeds", [4048, 4131, 4133, 4562, 4629])
    proposal = leeds.get("/stores/leeds/proposal?{summer}")
    expect proposal.json_at("not_in_range") == `[{"plu":4011,"count":100}]`
    expect proposal.int_at("taps_before") == 55
  })
}

test "a week counts if it lists any item, even one that didn't sell or isn't in the range" {
  sales: Weeks = [("2026-06-01", [(limes, 0)]), ("2026-06-08", []), ("2026-06-15", [(mango, 9)])]
  with_menu(menu_of([limes_and_lemons(), item(carrots)]), () => {
    leeds = add_store("leeds", [limes, lemons, carrots], sales)
    proposal = leeds.get("/stores/leeds/proposal?from=2026-06-01&to=2026-06-15")
    expect proposal.int_at("weeks") == 2 and proposes(proposal, [], (0, 0, 0))
    expect proposal.json_at("not_in_range") == `[{"plu":4051,"count":9}]`
  })
}

test "a season without sales gets no shortcuts, and a bad one is refused" {
  with_menu(standard_menu, () => {
    leeds = add_store("leeds", standard_range, standard_sales)
    quiet = leeds.get("/stores/leeds/proposal?from=9999-01-01&to=9999-12-31")
    expect quiet.int_at("weeks") == 0 and quiet.json_at("shortcuts") == "[]"
    expect leeds.get("/stores/leeds/proposal?from=0001-01-01&to=9999-12-31").int_at("weeks") == 2
    expect leeds.get("/stores/leeds/proposal?from=0000-01-01&to=9999-12-31").text_at("field")
      == "from"

    expect is_refused(
      leeds.get("/stores/leeds/proposal?from=2026-06-02&to=2026-06-01"),
      400,
      "bad_season",
    )
    expect leeds.get("/stores/leeds/proposal?from=2026-06-01").status() == 400
    expect leeds.get("/stores/leeds/proposal?{summer}&max_shortcuts=-1").status() == 400
  })
}

test "an item with a shortcut keeps its other tile on the home menu" {
  with_menu(menu_of([item(bananas), item(carrots), item(limes)]), () => {
    leeds = add_store("leeds", [bananas, limes, carrots])
    _ = set_sales(leeds, "leeds", "2026-06-01", [(bananas, 1), (carrots, 1), (limes, 100)])
    proposal = leeds.get("/stores/leeds/proposal?{summer}&max_shortcuts=1")
    expect ints_in(proposal, "shortcuts", "plu") == [limes]
    expect totals_in(proposal) == (202, 103, 99)
    expect pages_in(proposal, "home") == "[Limes, Bananas] [Carrots, Limes]"
  })
}

// ## In place of a store's list

test "a proposal that's saved becomes the layout, and then saves nothing more" {
  with_menu(fruit_and_veg(), () => {
    leeds = add_store("leeds", all_six, june_sales)
    proposal = proposal_for("leeds")
    expect proposes(proposal, [bananas, limes], (470, 260, 210))

    _ = set_list(leeds, "leeds", [bananas, limes])
    expect leeds.get("/stores/leeds/layout").json_at("home") == proposal.json_at("home")
    expect proposes(proposal_for("leeds"), [bananas, limes], (260, 260, 0))
  })
}

test "a proposal is a whole list, measured from the shown one, which it leaves alone" {
  with_menu(fruit_and_veg(), () => {
    _ = add_store("leeds", all_six, june_sales, list: [bananas])
    expect home_of("leeds") == "[Fruit*, Bananas, Veg]"
    proposal = proposal_for("leeds")
    expect proposes(proposal, [bananas, limes], (270, 260, 10))
    expect ints_in(proposal, "items", "plu") == all_six
    expect ints_in(proposal, "items", "taps_saved") == [0, 40, 0, 0, -10, -20]
    expect list_of("leeds") == [bananas]
  })
}

test "a limit that rules out the shown shortcuts can cost taps" {
  with_menu(fruit_and_veg(), () => {
    _ = add_store("leeds", all_six, june_sales, list: [bananas, limes])
    expect proposes(proposal_for("leeds", "&max_shortcuts=1"), [bananas], (260, 270, -10))
    expect proposes(proposal_for("leeds", "&max_shortcuts=0"), [], (260, 470, -210))
  })
}

test "shown shortcuts that can't be beaten are proposed in their own order" {
  with_menu(fruit_and_veg(), () => {
    leeds = add_store("leeds", all_six, june_sales, list: [limes, bananas])
    for options in ["", "&keep=", "&keep=4011", "&keep=4011,4048&max_shortcuts=2"] {
      expect proposes(proposal_for("leeds", options), [limes, bananas], (260, 260, 0))
    }

    quiet = leeds.get("/stores/leeds/proposal?from=2025-06-01&to=2025-08-31")
    expect proposes(quiet, [limes, bananas], (0, 0, 0))
  })
}

test "a manager can insist on an item at a loss, and price a list of their own" {
  with_menu(fruit_and_veg(), () => {
    _ = add_store("leeds", all_six, june_sales, list: [bananas, limes])
    expect proposes(proposal_for("leeds", "&keep=4051"), [mango, bananas], (260, 290, -30))
    expect proposes(proposal_for("leeds", "&keep=4051&max_shortcuts=1"), [mango], (260, 460, -200))
    expect proposes(proposal_for("leeds", "&keep=4562%2C4051"), [carrots, mango], (260, 450, -190))
  })
}

// ## Options that are refused

test "a keep that can't be shown gets 422, and one that can't be read gets 400" {
  with_menu(fruit_and_veg(), () => {
    leeds = add_store("leeds", all_six, june_sales)
    for keep in ["4051,4053,4562", "4051,4053&max_shortcuts=1", "4051&max_shortcuts=0", "9999"] {
      expect is_refused(proposal_for("leeds", "&keep={keep}"), 422, "cannot_keep")
    }

    expect is_refused(proposal_for("leeds", "&keep=4051,4051"), 400, "repeated_item")
    expect is_refused(proposal_for("leeds", "&keep=9999,9999,9999"), 400, "repeated_item")
    for keep in [
      "mango", "4051,", ",", "0", "-1", "4051,+4053", "1000000000000000", "4051&keep=4053",
    ] {
      refusal = proposal_for("leeds", "&keep={keep}")
      expect refusal.status() == 400 and refusal.text_at("field") == "keep"
    }

    _ = set_range(leeds, "leeds", all_six.filter(plu => plu != mango))
    expect is_refused(proposal_for("leeds", "&keep=4051"), 422, "cannot_keep")
  })
}

test "a proposal refuses a query name that it doesn't know" {
  with_menu(fruit_and_veg(), () => {
    (leeds, york) = (add_store("leeds", all_six, june_sales), add_store("york"))
    for option in ["max_shortcut=1", "Keep=4051", "keep[]=4051", "x", "=1", "x=&keep=9999"] {
      expect is_refused(proposal_for("leeds", "&{option}"), 400, "unknown_option")
    }

    expect proposal_for("leeds", "&x").text_at("error")
      == "a proposal takes only from, to, max_shortcuts, keep and sales_from"
    expect proposes(proposal_for("leeds", "&&max%5Fshortcuts=1&"), [bananas], (470, 270, 200))
    expect york.get("/stores/leeds/proposal?{summer}&max_shortcut=1").status() == 404
    expect leeds.get("/stores/leeds/layout?max_shortcut=1").status() == 200
  })
}

test "of several things that are wrong with a query, it's always the same one that's reported" {
  with_menu(menu_of([limes_and_lemons(), item(carrots)]), () => {
    _ = add_store("leeds", [limes, lemons, carrots])
    for (query, status, code) in [
      ("from=2026-06-08&to=2026-06-01&keep=4048,4048&sales_from=bath&x=1", 400, "unknown_option"),
      ("from=2026-06-08&to=2026-06-01&keep=4048,4048&sales_from=bath", 400, "bad_season"),
      ("from=2026-06-01&to=2026-06-01&keep=4048,4048&sales_from=bath", 400, "repeated_item"),
      ("from=2026-06-01&to=2026-06-01&keep=4011&sales_from=bath", 422, "unknown_store"),
      ("from=2026-06-01&to=2026-06-01&keep=4011", 422, "cannot_keep"),
    ] {
      expect is_refused(office().get("/stores/leeds/proposal?{query}"), status, code)
    }
  })
}
