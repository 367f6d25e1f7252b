import random
import ./model
import ./taps
import ./samples { home, item, menu, pinned_item, pinned_menu }

test "branches with nothing in the range are removed, however deep" {
  full = home([menu("A", [menu("B", [item(1)]), menu("C", [])]), item(2), item(3), item(4)])
  expect for_store(full, [2, 4]) == home([item(2), item(4)])
}

test "a chain of single choices is skipped" {
  full = home([menu("A", [menu("B", [item(1), item(2)])]), item(3)])
  expect for_store(full, [1, 3]) == home([item(1), item(3)])
  expect for_store(full, [1, 2, 3]) == home([menu("B", [item(1), item(2)]), item(3)])
}

test "a menu that only offers one item is skipped, though that item is in two places" {
  fruit = menu("Fruit", [menu("Citrus", [item(1), item(2)]), menu("Tropical", [item(1), item(3)])])
  expect for_store(home([fruit, item(4)]), [1, 4]) == home([item(1), item(4)])
}

test "an item keeps only its first tile beside another choice" {
  for tiles in [[item(1), item(1), item(2)], [item(1), item(2), item(1)]] {
    full = home([menu("A", copy tiles[..]), item(3)])
    expect for_store(full, [1, 2, 3]).tiles[0] == menu("A", [item(1), item(2)])
  }
}

test "an item keeps both of its tiles if the later one is pinned" {
  full = home([menu("A", [item(1), :blank, pinned_item(1)]), item(3)])
  expect for_store(full, [1, 2, 3]).tiles[0] == full.tiles[0]
}

test "a tile stays if leaving out a repeat brings it ahead of a pin for its item" {
  expect for_store(home([item(1), item(1), pinned_item(2), item(2), item(2)]), [1, 2])
    == home([item(1), item(2), pinned_item(2)])
}

test "a menu that's left with just a pin isn't skipped" {
  full = home([menu("A", [pinned_item(1), item(1)]), item(2)])
  expect for_store(full, [1, 2]) == home([menu("A", [pinned_item(1)]), item(2)])
}

test "submenus that are alike both stay, and so does an item that's also inside one" {
  both = menu("A", [item(1), item(2)])
  for full in [home([both, both]), home([item(1), both]), home([both, item(1)])] {
    expect for_store(full, [1, 2]) == full
  }
}

test "every short menu of two items, pins and blanks agrees with the model" {
  kinds = [item(1), item(2), pinned_item(1), pinned_item(2), :blank]
  full = List.filled_by(5, _ => copy kinds[each(0..5)])
  expect for_store(home(full), [1, 2]).tiles == model.home_for(full, [1, 2])
}

test "the home menu is skipped if its one choice is a menu" {
  full = home([menu("A", [item(1), item(2)]), item(3)])
  expect for_store(full, [1, 2]) == Menu { name: "A", tiles: [item(1), item(2)] }
  expect for_store(full, [1]) == home([item(1)])
  expect for_store(full, []) == home([])
}

test "a menu whose one choice is pinned stays" {
  full = home([menu("A", [item(1), pinned_item(2)]), item(3)])
  expect for_store(full, [2, 3]) == home([menu("A", [:blank, pinned_item(2)]), item(3)])
}

test "the one choice of a pinned menu takes over its slot" {
  full = home([item(1), item(2), pinned_menu("A", [item(3), item(4)])])
  expect for_store(full, [2, 4]) == home([item(2), :blank, pinned_item(4)])
}

test "a pinned tile that leads to nothing in the range gives up its slot" {
  expect for_store(home([pinned_item(1), item(2), item(3)]), [2, 3]) == home([item(2), item(3)])
}

test "menus that share a name each keep their own pins" {
  organic = menu("Organic", [item(1), pinned_item(2), item(3)])
  full = home([menu("Fruit", [organic, item(4)]), menu("Vegetables", [item(5), organic])])
  trimmed = menu("Organic", [item(3), pinned_item(2)])
  expect for_store(full, [2, 3, 4, 5])
    == home([menu("Fruit", [trimmed, item(4)]), menu("Vegetables", [item(5), trimmed])])
}

test "two pinned tiles that lead to the same item aren't swapped" {
  full = home([pinned_menu("A", [item(1), item(2)]), item(3), pinned_item(1)])
  expect for_store(full, [1, 2])
    == home([pinned_menu("A", [item(1), item(2)]), :blank, pinned_item(1)])
}

test "items that the menu leaves out go at the end" {
  full = home([item(1)])
  expect for_store(full, [1, 8, 9]) == home([item(1), menu("Other", [item(8), item(9)])])
  expect for_store(full, [1, 9]) == home([item(1), item(9)])
}

test "they go in the first submenu that's called exactly Other, around its pins" {
  (near, second) = (menu("other", [item(1), item(2)]), menu("Other", [item(3), item(4)]))
  full = home([near, menu("Other", [:blank, pinned_item(5)]), second])
  expect for_store(full, [1, 2, 3, 4, 5, 8, 9])
    == home([near, menu("Other", [item(8), pinned_item(5), item(9)]), second])
}

test "a store's menu and its taps agree with the model, and trimming never adds a tap" (seed: u64) {
  var rng = random.new(seed)
  (full, page_size) = (samples.random_tiles(edit rng), 1 + rng.below(4))
  range: List<Plu> = samples.random_sales(edit rng).map(sale => sale.0)
  trimmed = for_store(home(full), range).tiles
  expect trimmed == model.home_for(full, range)

  counted = taps.count(trimmed, page_size)
  with_repeats = model.home_with_repeats(full, range)
  expect counted.size == range.size
  for plu in range {
    expect counted.get(plu) == model.taps(trimmed, page_size, plu)
    if model.taps(full, page_size, plu) is some(untrimmed) { expect counted[plu] <= untrimmed }
    expect model.taps(with_repeats, page_size, plu) is some(before) and counted[plu] <= before
  }
}
