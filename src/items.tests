import server/scenarios { anonymous }
import server/test_db
import ./main { with_server }
import ./produce { catalog, menu_called, numbered_items, raw_menu_of, standard_menu }
import ./scenes { is_refused, office, with_menu }

with scenarios

test "head office adds and renames items" {
  with_server(() => {
    expect anonymous().post("/items", catalog).status() == 401
    expect office().post("/items", catalog).status() == 204
    expect office().post("/items", `{"items":[{"plu":4011,"name":"Plantains"}]}`).status() == 204
    expect test_db.rows("select plu from item").size == 9
    expect test_db.rows("select plu from item where name = 'Plantains'").size == 1
  })
}

test "a bad list of items saves nothing" {
  with_server(() => {
    twice = office().post("/items", `{"items":[{"plu":1,"name":"A"},{"plu":1,"name":"B"}]}`)
    expect is_refused(twice, 400, "repeated_item")
    expect office().post("/items", `{"items":[{"plu":1,"name":" "}]}`).status() == 400
    expect office().post("/items", `{"items":[{"plu":0,"name":"A"}]}`).status() == 400
    expect test_db.rows("select plu from item").is_empty()
  })
}

test "one request may have 5,000 items, and the catalog may have more" {
  with_server(() => {
    numbers = List.filled_by(5_001, at => at + 1)
    expect office().post("/items", numbered_items(numbers)).status() == 400
    expect test_db.rows("select plu from item").is_empty()

    expect office().post("/items", numbered_items(numbers[..5_000])).status() == 204
    expect office().post("/items", numbered_items(numbers[5_000..])).status() == 204
    expect test_db.rows("select plu from item").size == 5_001
  })
}

test "a name may have 100 characters, however many bytes they take" {
  with_server(() => {
    for (length, status) in [(100, 204), (101, 400)] {
      name = "é".repeat(length)
      expect office().post("/items", "\{\"items\":[\{\"plu\":4011,\"name\":\"{name}\"}]}").status()
        == status
    }
  })
}

test "a name that Postgres can't hold is refused" {
  with_menu(standard_menu, () => {
    expect office().post("/items", `{"items":[{"plu":1,"name":"a\u0000"}]}`).status() == 400
    expect office().put("/stores/a", `{"name":"a\u0000","menu":"standard"}`).status() == 400
    expect office().put("/menus/a", menu_called(`a\u0000`)).status() == 400
    expect office()
        .put("/menus/a", raw_menu_of(`{"type":"menu","name":"a\u0000","tiles":[]}`))
        .status()
      == 400
  })
}

test "the catalog is listed a page at a time" {
  with_server(() => {
    _ = office().post("/items", catalog)
    first = office().get("/items?limit=4")
    expect first.json_at("items.0") == `{"plu":4011,"name":"Bananas"}`
    expect office().get("/items?after={first.text_at("next")}").int_at("items.size") == 5
  })
}
