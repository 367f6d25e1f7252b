import random
import ./layout
import ./model
import ./samples { item, menu, pinned_item, pinned_menu }

fn selling(plu_list: [Plu]) -> Map<Plu, Name> { Map.of(plu_list, plu => (plu, Name("Item {plu}"))) }

test "an item that isn't shown takes no room" {
  home = [pinned_item(1), menu("Fruit", [item(2), item(3), item(4)])]
  (range, list) = (selling([1, 2, 3, 4]), [Plu(9), 1, 4, 2, 3])
  expect of(home, 3, range, list) == [:not_in_range, :already_pinned, :shown, :shown, :no_room]
  expect shown(home, 3, range, list) == [4, 2]
}

test "only the item's own pinned tile on the first page counts as already pinned" {
  home = [
    pinned_menu("Fruit", [pinned_item(1), item(4)]),
    item(2),
    item(5),
    item(6),
    pinned_item(3),
  ]
  range = selling([1, 2, 3, 4, 5, 6])
  expect of(home, 4, range, [1, 2, 3]) == [:shown, :shown, :shown]
  expect of(home, 5, range, [1, 2, 3]) == [:shown, :shown, :already_pinned]
}

test "a first page that's all pins has no room, and the other reasons come first" {
  expect of([pinned_item(1), item(2)], 1, selling([1, 2]), [2, 1, 9])
    == [:no_room, :already_pinned, :not_in_range]
}

test "statuses match the model" (seed: u64) {
  var rng = random.new(seed)
  (range, page_size) = (samples.random_sales(edit rng).map(sale => sale.0), 1 + rng.below(5))
  home = layout.for_store(samples.home(samples.random_tiles(edit rng)), range).tiles
  list = samples.random_list(edit rng, 8)
  expect of(home, page_size, selling(range), list).map(status => Text(status.name))
    == model.statuses(home, page_size, list)
  expect shown(home, page_size, selling(range), list) == model.shown(home, page_size, list)
}
