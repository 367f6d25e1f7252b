import ./samples { item, menu, pinned_item }

test "each page turn is a tap, in every menu on the way" {
  home = [item(1), item(2), menu("A", [item(3), item(4), item(5), item(6), item(7)])]
  expect count(home, 2) == Map.of_pairs([(1, 1), (2, 1), (3, 3), (4, 3), (5, 4), (6, 4), (7, 5)])
}

test "an item in several places takes its shortest route, which may be the deeper one" {
  home = [menu("A", [item(2), item(1)]), item(3), item(4), item(1)]
  expect count(home, 1).get(1) == 3
  expect count(home, 4).get(1) == 1
}

test "a blank page still has to be turned" {
  expect count([:blank, :blank, :blank, :blank, pinned_item(1)], 2).get(1) == 3
}
