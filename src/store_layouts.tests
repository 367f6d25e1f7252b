import server/scenarios
import ./produce {
  all_six, bananas, carrots, fruit_and_veg, june_sales, lemons, limes, limes_and_lemons, mango,
  menu_of, onions, raw_menu_of, standard_menu, standard_range,
}
import ./samples { item, menu, pinned_item, pinned_menu }
import ./scenes {
  add_store, home_of, ints_in, office, pages_in, proposal_for, proposes, set_list, set_range,
  set_sales, summer, taps_in, texts_in, totals_in, with_menu,
}
import ./tiles { Tile }
import ./menus

with scenarios

test "a layout has the store's pages, and the taps to each item" {
  with_menu(standard_menu, () => {
    leeds = add_store("leeds")
    expect leeds.get("/stores/leeds/layout").json_at("home.pages") == "[]"

    _ = set_range(leeds, "leeds", standard_range)
    layout = leeds.get("/stores/leeds/layout")
    expect layout.json_at("items.0") == `{"plu":4011,"name":"Bananas","taps":3}`
    expect taps_in(layout) == [3, 2, 3, 1, 1, 2]
    expect layout.json_at("not_in_menu") == "[4629]"
    expect layout.json_at("home.pages.1")
      == `[{"type":"item","plu":4629,"name":"Leeks","is_pinned":false}]`
  })
}

test "a layout follows the range and the menu, and a pin keeps its position" {
  with_menu(standard_menu, () => {
    leeds = add_store("leeds")
    _ = set_range(leeds, "leeds", [4011])
    expect taps_in(leeds.get("/stores/leeds/layout")) == [1]

    _ = office().put(
      "/menus/standard",
      raw_menu_of(`{"type":"item","plu":4048},{"type":"item","plu":4011,"is_pinned":true}`, 1),
    )
    layout = leeds.get("/stores/leeds/layout")
    expect taps_in(layout) == [2] and layout.json_at("home.pages.0") == `[{"type":"blank"}]`
  })
}

test "the deepest menu can be laid out" {
  with_menu(standard_menu, () => {
    leeds = add_store("leeds")
    _ = set_range(leeds, "leeds", [4011])
    opening = `{"type":"menu","name":"A","tiles":[{"type":"item","plu":4011},`
    deepest = raw_menu_of(opening.repeat(19) + `{"type":"item","plu":4011}` + "]}".repeat(19))
    expect office().put("/menus/standard", deepest).status() == 204
    expect taps_in(leeds.get("/stores/leeds/layout")) == [1]
  })
}

// ## An item that's in a menu more than once

fn limes_in_two_menus() -> List<Tile> {
  citrus = menu("Citrus", [item(limes), item(lemons)])
  tropical = menu("Tropical", [item(limes), item(mango)])
  [menu("Fruit", [citrus, tropical, item(bananas)]), item(carrots)]
}

test "an item that two skipped menus bring together is shown once, and no saving is claimed for it" {
  with_menu(menu_of(limes_in_two_menus()), () => {
    leeds = add_store("leeds", [bananas, limes, carrots])
    layout = leeds.get("/stores/leeds/layout")
    expect pages_in(layout, "home") == "[Fruit, Carrots]"
    expect pages_in(layout, "home.pages.0.0") == "[Limes, Bananas]"
    expect taps_in(layout) == [2, 2, 1]

    _ = set_sales(leeds, "leeds", "2026-06-01", [(bananas, 100), (limes, 7), (carrots, 30)])
    proposal = leeds.get("/stores/leeds/proposal?{summer}&max_shortcuts=1")
    expect ints_in(proposal, "shortcuts", "plu") == [bananas]
    expect totals_in(proposal) == (244, 174, 70)
  })
}

test "an item may still be in two menus" {
  with_menu(menu_of(limes_in_two_menus()), () => {
    leeds = add_store("leeds", [bananas, limes, mango, lemons, carrots])
    layout = leeds.get("/stores/leeds/layout")
    expect pages_in(layout, "home.pages.0.0") == "[Citrus, Tropical] [Bananas]"
    expect pages_in(layout, "home.pages.0.0.pages.0.0") == "[Limes, Lemons]"
    expect pages_in(layout, "home.pages.0.0.pages.0.1") == "[Limes, Mango]"
  })
}

// Lays out a store that sells just bananas and limes.
fn expect_home(take home: List<Tile>, pages: Str, taps: [Int]) {
  with_menu(menu_of(home), () => {
    layout = add_store("leeds", [bananas, limes]).get("/stores/leeds/layout")
    expect pages_in(layout, "home") == pages and taps_in(layout) == taps
  })
}

test "an item that takes over a pinned menu's slot isn't shown again after it" {
  citrus = pinned_menu("Citrus", [item(limes), item(lemons)])
  tropical = menu("Tropical", [item(limes), item(mango)])
  expect_home([citrus, tropical, item(bananas)], "[Limes*, Bananas]", [1, 1])
}

test "a tile that lands ahead of a pin for its item stays" {
  expect_home(
    [item(mango), item(lemons), pinned_item(limes), item(limes), item(bananas)],
    "[Limes, Bananas] [Limes*]",
    [1, 1],
  )
}

test "a pin is never left out, even beside another for its item" {
  expect_home(
    [pinned_item(limes), pinned_item(limes), item(limes), item(bananas)],
    "[Limes*, Limes*] [Bananas]",
    [2, 1],
  )
}

test "tiles close up around a pin when a repeat is left out, and head office's menu keeps it" {
  sent: List<Tile> = [item(limes), item(limes), pinned_item(carrots), item(bananas)]
  with_menu(menu_of(sent), () => {
    layout = add_store("leeds", [bananas, limes, carrots]).get("/stores/leeds/layout")
    expect pages_in(layout, "home") == "[Limes, Bananas] [Carrots*]"
    expect taps_in(layout) == [1, 1, 2]
    expect json.decode<menus.Design>(office().get("/menus/standard").body).tiles == sent
  })
}

// ## Head office's own "Other"

test "unlisted items join head office's Other, which it reads back without them" {
  sent: List<Tile> = [limes_and_lemons(), menu("Other", [item(carrots), item(onions)])]
  with_menu(menu_of(sent), () => {
    layout = add_store("leeds", all_six.reversed()).get("/stores/leeds/layout")
    expect pages_in(layout, "home") == "[Fruit, Other]"
    expect pages_in(layout, "home.pages.0.1") == "[Carrots, Onions] [Bananas, Mango]"
    expect taps_in(layout) == [3, 2, 3, 2, 2, 2] and layout.json_at("not_in_menu") == "[4011,4051]"
    expect json.decode<menus.Design>(office().get("/menus/standard").body).tiles == sent

    _ = set_sales(office(), "leeds", "2026-06-01", [(mango, 100), (limes, 10), (carrots, 10)])
    expect proposes(proposal_for("leeds"), [mango, limes], (340, 140, 200))
  })
}

test "unlisted items join Other before it could be skipped" {
  other = menu("Other", [item(carrots), item(onions)])
  with_menu(menu_of([limes_and_lemons(), other]), () => {
    layout = add_store("leeds", [limes, lemons, carrots, mango]).get("/stores/leeds/layout")
    expect pages_in(layout, "home") == "[Fruit, Other]"
    expect pages_in(layout, "home.pages.0.1") == "[Carrots, Mango]"
  })
}

test "an unlisted item can take over the slot of a pinned Other" {
  other = pinned_menu("Other", [item(carrots), item(onions)])
  with_menu(menu_of([limes_and_lemons(), other]), () => {
    layout = add_store("leeds", [limes, lemons, mango]).get("/stores/leeds/layout")
    expect pages_in(layout, "home") == "[Fruit, Mango*]"
  })
}

test "an Other that's deeper in the menu gets no unlisted items" {
  veg_menu = menu("Veg", [item(carrots), menu("Other", [item(onions)])])
  with_menu(menu_of([limes_and_lemons(), veg_menu]), () => {
    layout = add_store("leeds", all_six).get("/stores/leeds/layout")
    expect pages_in(layout, "home") == "[Fruit, Veg] [Other]"
    expect pages_in(layout, "home.pages.0.1") == "[Carrots, Onions]"
    expect pages_in(layout, "home.pages.1.0") == "[Bananas, Mango]"
  })
}

test "a deeper Other gets none even if skipping brings it onto the home menu" {
  veg_menu = menu("Veg", [item(carrots), menu("Other", [item(onions), item(bananas)])])
  with_menu(menu_of([limes_and_lemons(), veg_menu]), () => {
    layout = add_store("leeds", all_six.filter(plu => plu != carrots)).get("/stores/leeds/layout")
    expect pages_in(layout, "home") == "[Fruit, Other] [Mango]"
    expect pages_in(layout, "home.pages.0.1") == "[Onions, Bananas]"
    expect taps_in(layout) == [2, 2, 2, 2, 2]
  })
}

test "a store that sells only unlisted items has Other as its home menu" {
  with_menu(menu_of([limes_and_lemons()]), () => {
    layout = add_store("leeds", [mango, bananas, carrots]).get("/stores/leeds/layout")
    expect layout.text_at("home.name") == "Other"
    expect pages_in(layout, "home") == "[Bananas, Mango] [Carrots]"
  })
}

// ## Shortcuts

test "a layout has the shown shortcuts and counts them, until the list is emptied" {
  with_menu(fruit_and_veg(), () => {
    leeds = add_store("leeds", all_six, june_sales)
    plain = leeds.get("/stores/leeds/layout")
    expect pages_in(plain, "home") == "[Fruit*, Veg]" and plain.json_at("shortcuts") == "[]"

    expect texts_in(set_list(leeds, "leeds", [bananas, limes]), "items", "status")
      == ["shown", "shown"]
    layout = leeds.get("/stores/leeds/layout")
    expect pages_in(layout, "home") == "[Fruit*, Bananas, Limes] [Veg]"
    expect layout.json_at("shortcuts")
      == `[{"plu":4011,"name":"Bananas"},{"plu":4048,"name":"Limes"}]`
    expect ints_in(layout, "items", "plu") == all_six and taps_in(layout) == [1, 1, 2, 2, 3, 3]

    expect set_list(leeds, "leeds", []).body == `{"items":[]}`
    expect leeds.get("/stores/leeds/layout").body == plain.body
  })
}

test "a shortcut isn't left out as a repeat, and nor is the tile that it repeats" {
  with_menu(menu_of([item(bananas), item(carrots)]), () => {
    leeds = add_store("leeds", [bananas, carrots])
    expect set_list(leeds, "leeds", [bananas]).text_at("items.0.status") == "shown"
    expect home_of("leeds") == "[Bananas, Bananas] [Carrots]"
  })
}
