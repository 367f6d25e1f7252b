import ./samples { item, menu }

test "an item that's pushed onto the next page counts against the saving" {
  fruit = menu("Fruit", [item(1), item(2)])
  sales = [Sale { plu: 1, count: 100 }, Sale { plu: 2, count: 7 }, Sale { plu: 3, count: 30 }]
  savings = compare([fruit, item(3)], [item(1), fruit, item(3)], 2, sales)
  expect savings.by_item.map(item => item.taps_saved) == [100, 0, -30]
  expect (savings.taps_before, savings.taps_after, savings.taps_saved) == (244, 174, 70)
  expect total_taps([fruit, item(3)], 2, sales) == 244
}

test "no sales save nothing" {
  expect compare([], [], 1, [])
    == Savings { taps_before: 0, taps_after: 0, taps_saved: 0, by_item: [] }
}
