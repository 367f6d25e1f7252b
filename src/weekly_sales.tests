import tasks
import server/scenarios { kill, start }
import ./produce { standard_menu }
import ./scenes { add_numbered_items, add_store, has_sales, is_refused, set_sales, with_menu }

with scenarios

test "a week's sales replace that week of that store, and outlast a restart" {
  with_menu(standard_menu, () => {
    (leeds, york) = (add_store("leeds"), add_store("york"))
    _ = set_sales(york, "york", "2026-06-01", [(4011, 1)])
    _ = set_sales(leeds, "leeds", "2026-06-08", [(4011, 2)])
    _ = set_sales(leeds, "leeds", "2026-06-01", [(4011, 3), (4048, 4)])
    expect set_sales(leeds, "leeds", "2026-06-01", [(4048, 5)]).status() == 204

    kill()
    start([])
    expect has_sales("york", "2026-06-01", [(4011, 1)])
    expect has_sales("leeds", "2026-06-08", [(4011, 2)])
    expect has_sales("leeds", "2026-06-01", [(4048, 5)])
    expect has_sales("leeds", "2026-06-15", [])
  })
}

// The clock starts on Monday 2027-03-01.
test "bad sales are refused" {
  with_menu(standard_menu, () => {
    leeds = add_store("leeds")
    expect set_sales(leeds, "leeds", "2027-03-01", [(4011, 1)]).status() == 204
    expect is_refused(set_sales(leeds, "leeds", "2027-03-08", []), 400, "week_out_of_range")
    expect is_refused(set_sales(leeds, "leeds", "1999-12-27", []), 400, "week_out_of_range")
    expect is_refused(set_sales(leeds, "leeds", "2027-02-28", []), 400, "not_a_monday")
    expect is_refused(set_sales(leeds, "leeds", "2027-03-01", [(7, 1)]), 422, "unknown_item")
    expect is_refused(
      set_sales(leeds, "leeds", "2027-03-01", [(4011, 1), (4011, 2)]),
      400,
      "repeated_item",
    )
    expect set_sales(leeds, "leeds", "2027-03-01", [(4011, -1)]).status() == 400
    expect has_sales("leeds", "2027-03-01", [(4011, 1)])
  })
}

test "a week may list 5,000 items, and no more" {
  with_menu(standard_menu, () => {
    (leeds, sales) = (add_store("leeds"), add_numbered_items(5_001).map(plu => (plu, 1)))
    expect set_sales(leeds, "leeds", "2026-06-01", sales[..5_000]).status() == 204
    expect set_sales(leeds, "leeds", "2026-06-01", sales).status() == 400
    expect has_sales("leeds", "2026-06-01", sales[..5_000])
  })
}

test "an item may sell a million times in the first week of 2000, and no more" {
  with_menu(standard_menu, () => {
    leeds = add_store("leeds")
    expect set_sales(leeds, "leeds", "2000-01-03", [(4011, 1_000_000)]).status() == 204
    expect set_sales(leeds, "leeds", "2000-01-03", [(4011, 1_000_001)]).status() == 400
    expect has_sales("leeds", "2000-01-03", [(4011, 1_000_000)])
  })
}

test "a week that's sent by several at once is saved whole, and once" {
  with_menu(standard_menu, () => {
    leeds = add_store("leeds")
    sent = [[(4011, 1), (4048, 1)], [(4048, 2), (4131, 2)], [(4133, 3), (4562, 3)]]
    statuses = simulate(
      only: [],
      () => tasks.map_index(3, at => set_sales(leeds, "leeds", "2026-06-01", sent[at]).status()),
    )
    expect statuses == [204, 204, 204]
    expect sent.any(sales => has_sales("leeds", "2026-06-01", sales))
  })
}

test "a week is whole after a lost reply, and a retry doesn't count it twice" {
  with_menu(standard_menu, () => {
    (leeds, week) = (add_store("leeds"), "2026-06-01")
    (earlier, later) = ([(4011, 1), (4048, 1)], [(4048, 2), (4131, 2)])
    _ = set_sales(leeds, "leeds", week, earlier)
    _ = simulate(only: [:lost_reply], () => set_sales(leeds, "leeds", week, later))
    expect has_sales("leeds", week, earlier) or has_sales("leeds", week, later)
    expect set_sales(leeds, "leeds", week, later).status() == 204
    expect has_sales("leeds", week, later)
  })
}
