import server/scenarios
import ./main { with_server }
import ./produce { standard_menu }
import ./scenes { add_manager, add_store, is_refused, office, with_menu }

with scenarios

test "a manager sees only their own store, and head office sees all" {
  with_menu(standard_menu, () => {
    (leeds, _) = (add_store("leeds"), add_store("york"))
    expect leeds.get("/stores").json_at("items")
      == `[{"id":"leeds","name":"The leeds store","menu":"standard"}]`
    expect leeds.get("/stores/leeds").status() == 200
    expect leeds.get("/stores/york").status() == 404
    expect office().get("/stores").int_at("items.size") == 2
    expect office().get("/stores/hull").status() == 404
  })
}

test "a store needs a menu, and a manager needs a store" {
  with_server(() => {
    no_menu = office().put("/stores/leeds", `{"name":"Leeds","menu":"standard"}`)
    expect is_refused(no_menu, 422, "unknown_menu")
    expect office().post("/stores/leeds/managers", `{"name":"ann"}`).status() == 404
  })
}

test "a token ends when it's replaced, or its manager is removed" {
  with_menu(standard_menu, () => {
    first = add_store("leeds")
    (second, bo) = (add_manager("leeds", "leeds-manager"), add_manager("leeds", "bo"))
    expect first.get("/stores").status() == 401 and second.get("/stores").status() == 200

    expect office().delete("/stores/leeds/managers/leeds-manager").status() == 204
    expect second.get("/stores").status() == 401 and bo.get("/stores").status() == 200
    expect office().get("/stores/leeds/managers").json_at("items") == `[{"name":"bo"}]`
  })
}

test "removing a manager leaves one of the same name at another store" {
  with_menu(standard_menu, () => {
    _ = (add_store("leeds"), add_store("york"))
    (at_leeds, at_york) = (add_manager("leeds", "ann"), add_manager("york", "ann"))
    expect office().delete("/stores/leeds/managers/ann").status() == 204
    expect office().delete("/stores/leeds/managers/ann").status() == 404
    expect at_leeds.get("/stores/leeds").status() == 401
    expect at_york.get("/stores/york").status() == 200
    expect office().get("/stores/bath/managers").status() == 404
  })
}
