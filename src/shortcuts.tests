import random
import ./layout
import ./model
import ./samples { item, menu, pinned_item }

fn sold(counts: [Size]) -> List<Sale> {
  List.filled_by(counts.size, at => Sale { plu: at + 1, count: counts[at] })
}

fn fruit() -> Tile { menu("Fruit", [item(1), item(2)]) }

test "the best seller gets a shortcut" {
  proposal = propose([fruit(), item(3)], 2, sold([100, 7, 30]), 1)
  expect proposal.shortcuts == [1] and proposal.savings.taps_saved == 70
  expect proposal.home == [item(1), fruit(), item(3)]
}

test "a second shortcut keeps an item from being pushed off the first page" {
  proposal = propose([fruit(), item(3)], 2, sold([100, 7, 30]), 2)
  expect proposal.shortcuts == [1, 3] and proposal.savings.taps_saved == 93
}

test "nothing is proposed if the pushed items lose as much as the shortcut gains" {
  expect propose([fruit(), item(3)], 2, sold([30, 7, 30]), 1).shortcuts.is_empty()
}

test "two shortcuts may pay where one doesn't" {
  home = [fruit(), item(3), item(4)]
  sales = sold([10, 10, 0, 10])
  expect propose(home, 3, sales, 1).shortcuts.is_empty()
  expect propose(home, 3, sales, 2).savings.taps_saved == 10
}

test "a deep item beats a better seller that's nearer" {
  home = [menu("A", [item(1), menu("B", [item(2), item(3)])]), item(4)]
  expect propose(home, 4, sold([10, 6, 0, 0]), 1).shortcuts == [2]
}

test "shortcuts go around pins, and a first page full of pins has room for none" {
  home = [pinned_item(3), fruit(), pinned_item(4)]
  expect propose(home, 3, sold([9, 0, 1, 1]), 3).home
    == [pinned_item(3), item(1), pinned_item(4), fruit()]
  expect propose(home, 1, sold([9, 0, 1, 1]), 3).shortcuts.is_empty()
}

test "a tie goes to the lower PLU, and what never sold gets no shortcut" {
  expect propose([fruit()], 4, sold([5, 5]), 1).shortcuts == [1]
  expect propose([fruit()], 4, sold([0, 5]), 3).shortcuts == [2]
  expect propose([fruit()], 4, sold([0, 0]), 3).shortcuts.is_empty()
}

test "a tie goes to the lower PLU, in whatever order the sales come" {
  expect propose([fruit()], 4, sold([5, 5]).reversed(), 1).shortcuts == [1]
  expect propose([fruit()], 4, sold([5, 5]).reversed(), 2).shortcuts == [1, 2]
}

test "shown shortcuts stay as they are in a tie, even if one saves nothing" {
  expect propose([fruit()], 4, sold([5, 5]), 1, shown: [2]).shortcuts == [2]
  expect propose([fruit()], 4, sold([0, 5]), 3, shown: [1, 2]).shortcuts == [1, 2]
  expect propose([fruit()], 4, sold([0, 5]), 1, shown: [1, 2]).shortcuts == [2]
}

test "shown shortcuts that only cost taps are proposed away" {
  proposal = propose([fruit(), item(3)], 2, sold([0, 0, 30]), 2, shown: [1])
  expect proposal.shortcuts.is_empty() and proposal.savings.taps_saved == 30
}

test "kept items come first and in their order, even if they never sold" {
  home = [menu("Fruit", [item(1), item(2), item(3), item(4)])]
  expect propose(home, 5, sold([9, 0, 0, 5]), 5, keep: [3, 2]).shortcuts == [3, 2, 1, 4]
  expect propose(home, 5, sold([9, 0, 0, 5]), 3, keep: [4, 1]).shortcuts == [4, 1]
}

test "a kept item can make another shortcut worth having" {
  (home, sales) = ([fruit(), item(3)], sold([0, 0, 30]))
  expect propose(home, 2, sales, 2, keep: [1]).shortcuts == [1, 3]
  expect propose(home, 2, sales, 1, keep: [1]).savings.taps_saved == -30
}

fn check_with_model(
  full: [Tile],
  page_size: PageSize,
  counts: [(Plu, Int)],
  limit: Size,
  list: [Plu] = [],
  wanted: [Plu] = [],
) {
  home = layout.for_store(samples.home(full), counts.map(sale => sale.0)).tiles
  shown = model.shown(home, page_size, list)
  sales = counts.map(((plu, count)) => Sale { plu, count })
  keep = model.shown(home, page_size, wanted.first_items(limit))
  proposal = propose(home, page_size, sales, limit, shown, keep)
  expect proposal.shortcuts == model.best_choice(home, page_size, counts, limit, shown, keep)
  expect model.shown(home, page_size, proposal.shortcuts) == proposal.shortcuts
  expect proposal.home == model.with_shortcuts(home, proposal.shortcuts)
  expect proposal.savings.taps_saved
    == model.total_taps(model.with_shortcuts(home, shown), page_size, counts)
      - model.total_taps(proposal.home, page_size, counts)
  expect proposal.shortcuts.all(plu => model.taps(proposal.home, page_size, plu) == 1)
}

test "a proposal is the best of all choices" (seed: u64) {
  var rng = random.new(seed)
  (full, counts) = (samples.random_tiles(edit rng), samples.random_sales(edit rng))
  check_with_model(full, 1 + rng.below(5), counts, rng.below(6))
}

// Random sales seldom tie, so these are drawn from 0, 1 and 2.
test "ties go to the fewest shortcuts, and then to the lower PLU" (seed: u64) {
  var rng = random.new(seed)
  full = samples.random_tiles(edit rng)
  var counts = samples.random_sales(edit rng).map(sale => (sale.0, rng.below(3)))
  rng.shuffle(edit counts)
  check_with_model(full, 1 + rng.below(5), counts, rng.below(6))
}

test "a store that has a list only gets another if that's better, or the list is ruled out" (
  seed: u64,
) {
  var rng = random.new(seed)
  (full, most_sold) = (samples.random_tiles(edit rng), each(2, 30))
  counts = samples.random_sales(edit rng).map(sale => (sale.0, rng.below(most_sold)))
  check_with_model(full, 1 + rng.below(5), counts, rng.below(6), samples.random_list(edit rng, 5))
}

test "the rest of a proposal is the best that can go with what's kept" (seed: u64) {
  var rng = random.new(seed)
  (full, most_sold) = (samples.random_tiles(edit rng), each(2, 30))
  counts = samples.random_sales(edit rng).map(sale => (sale.0, rng.below(most_sold)))
  (list, wanted) = (samples.random_list(edit rng, 5), samples.random_list(edit rng, 3))
  check_with_model(full, 2 + rng.below(5), counts, 1 + rng.below(6), list, wanted)
}

// With 2 sales at two taps or 1 at three, items at different depths tie too.
test "every tie in a small menu is broken as the model breaks it" {
  full = [menu("A", [item(4), menu("B", [item(3), item(1)])]), item(2)]
  counts: List<(Plu, Int)> = [(3, each(0..3)), (1, each(0..3)), (4, each(0..3)), (2, each(0..3))]
  check_with_model(full, each(2..5), counts, each(1..4))
}
