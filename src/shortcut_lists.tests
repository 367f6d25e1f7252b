import tasks
import server/scenarios { kill, start }
import ./produce {
  all_six, bananas, carrots, fruit, fruit_and_veg, june_sales, limes, mango, menu_of, onions, veg,
}
import ./samples { pinned_item }
import ./scenes {
  add_numbered_items, add_store, home_of, ints_in, is_refused, list_of, office, pages_in,
  proposal_for, proposes, set_list, set_menu, set_range, statuses_of, with_menu,
}

with scenarios

test "a list starts empty, is replaced whole, and outlasts a restart" {
  with_menu(fruit_and_veg(), () => {
    leeds = add_store("leeds", all_six, june_sales)
    expect leeds.get("/stores/leeds/shortcuts").body == `{"items":[]}`
    expect set_list(office(), "leeds", [bananas, mango, onions]).status() == 200

    saved = set_list(leeds, "leeds", [limes, bananas])
    expect saved.status() == 200 and saved.int_at("items.size") == 2
    expect saved.json_at("items.0") == `{"plu":4048,"name":"Limes","status":"shown"}`
    expect saved.json_at("items.1") == `{"plu":4011,"name":"Bananas","status":"shown"}`

    kill()
    start([])
    expect leeds.get("/stores/leeds/shortcuts").body == saved.body
  })
}

test "a list may have 100 items, which the store needn't sell, and no more" {
  with_menu(fruit_and_veg(), () => {
    leeds = add_store("leeds", all_six, june_sales)
    plu_list = add_numbered_items(101).reversed()
    saved = set_list(leeds, "leeds", plu_list[1..])
    expect saved.json_at("items.0") == `{"plu":100,"name":"Item 100","status":"not_in_range"}`
    expect set_list(leeds, "leeds", plu_list).status() == 400
    expect list_of("leeds") == plu_list[1..]
  })
}

test "a list that's refused changes nothing, and another store's manager can't reach it" {
  with_menu(fruit_and_veg(), () => {
    (leeds, york) = (add_store("leeds", all_six, june_sales, list: [bananas]), add_store("york"))
    _ = set_range(york, "york", all_six)
    expect is_refused(set_list(leeds, "leeds", [limes, limes]), 400, "repeated_item")
    expect is_refused(set_list(leeds, "leeds", [limes, 9999]), 422, "unknown_item")
    expect york.get("/stores/leeds/shortcuts").status() == 404
    expect set_list(york, "leeds", [limes]).status() == 404

    expect list_of("leeds") == [bananas] and list_of("york").is_empty()
    expect pages_in(york.get("/stores/york/layout"), "home") == "[Fruit*, Veg]"
  })
}

test "lists that are sent at once are never mixed, and each is answered with itself" {
  with_menu(fruit_and_veg(), () => {
    leeds = add_store("leeds", all_six, june_sales)
    sent = [[bananas, limes], [limes, mango], [carrots, onions]]
    replies = simulate(only: [], () => tasks.map_index(3, at => set_list(leeds, "leeds", sent[at])))
    for at, reply in replies { expect ints_in(reply, "items", "plu") == sent[at] }
    expect sent.any(list => list_of("leeds") == list)
  })
}

// ## Statuses

test "a listed item makes way while it's out of the range, and comes back by itself" {
  with_menu(fruit_and_veg(), () => {
    leeds = add_store("leeds", all_six, june_sales, list: [mango, carrots, bananas])
    expect statuses_of("leeds") == ["shown", "shown", "no_room"]
    expect home_of("leeds") == "[Fruit*, Mango, Carrots] [Veg]"

    expect set_range(leeds, "leeds", all_six.filter(plu => plu != mango)).status() == 204
    expect statuses_of("leeds") == ["not_in_range", "shown", "shown"]
    expect home_of("leeds") == "[Fruit*, Carrots, Bananas] [Veg]"
    expect proposes(proposal_for("leeds"), [carrots, bananas], (240, 240, 0))

    expect set_range(leeds, "leeds", all_six).status() == 204
    expect statuses_of("leeds") == ["shown", "shown", "no_room"]
    expect home_of("leeds") == "[Fruit*, Mango, Carrots] [Veg]"
  })
}

test "a list gives way to head office's pins, and to a smaller page" {
  with_menu(fruit_and_veg(), () => {
    _ = add_store("leeds", all_six, june_sales, list: [bananas, limes, mango])
    set_menu(menu_of([fruit(), pinned_item(bananas), veg()], 3))
    expect statuses_of("leeds") == ["already_pinned", "shown", "no_room"]
    expect home_of("leeds") == "[Fruit*, Bananas*, Limes] [Veg]"
    expect is_refused(proposal_for("leeds", "&keep=4011"), 422, "cannot_keep")

    set_menu(menu_of([fruit(), pinned_item(bananas), veg()], 2))
    expect statuses_of("leeds") == ["already_pinned", "no_room", "no_room"]
    expect home_of("leeds") == "[Fruit*, Bananas*] [Veg]"
    expect proposes(proposal_for("leeds"), [], (310, 310, 0))
  })
}

test "an item that takes over a pinned menu's slot is already pinned" {
  with_menu(fruit_and_veg(), () => {
    leeds = add_store("leeds", all_six, june_sales, list: [bananas, carrots])
    _ = set_range(leeds, "leeds", [bananas, onions, carrots])
    expect statuses_of("leeds") == ["already_pinned", "shown"]
    expect home_of("leeds") == "[Bananas*, Carrots, Veg]"
  })
}
