import tasks
import server/scenarios
import ./produce { standard_menu }
import ./scenes { add_numbered_items, add_store, is_refused, range_of, set_range, with_menu }

with scenarios

test "a new range replaces that store's last one, unless it's refused" {
  with_menu(standard_menu, () => {
    (leeds, york) = (add_store("leeds"), add_store("york"))
    expect set_range(york, "york", [4562]).status() == 204
    expect set_range(leeds, "leeds", [4011, 4562]).status() == 204
    expect set_range(leeds, "leeds", [4131, 4011]).status() == 204

    expect is_refused(set_range(leeds, "leeds", [4011, 7]), 422, "unknown_item")
    expect is_refused(set_range(leeds, "leeds", [4011, 4011]), 400, "repeated_item")
    expect set_range(york, "leeds", []).status() == 404

    expect leeds.get("/stores/leeds/range").json_at("items") == "[4011,4131]"
    expect york.get("/stores/york/range").json_at("items") == "[4562]"
  })
}

test "a range may have 5,000 items, and no more" {
  with_menu(standard_menu, () => {
    (leeds, numbers) = (add_store("leeds"), add_numbered_items(5_001))
    expect set_range(leeds, "leeds", numbers[..5_000]).status() == 204
    expect set_range(leeds, "leeds", numbers).status() == 400
    expect json.decode<List<Int>>(range_of("leeds")) == numbers[..5_000]
  })
}

test "ranges that are sent at once are never mixed" {
  with_menu(standard_menu, () => {
    leeds = add_store("leeds")
    sent = [[4011, 4048], [4048, 4131], [4133, 4562]]
    statuses = simulate(
      only: [],
      () => tasks.map_index(3, at => set_range(leeds, "leeds", sent[at]).status()),
    )
    expect statuses == [204, 204, 204]
    saved = leeds.get("/stores/leeds/range").json_at("items")
    expect saved is "[4011,4048]" | "[4048,4131]" | "[4133,4562]"
  })
}
