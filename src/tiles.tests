import ./samples { item, pinned_item }

test "tiles close up around a pin, and keep their order" {
  expect arrange([:blank, item(1), pinned_item(2), item(3), item(4), :blank], [])
    == [item(1), item(3), pinned_item(2), item(4)]
}

test "a pin stays in its slot when there's nothing to put ahead of it" {
  expect arrange([:blank, :blank, pinned_item(2), :blank], []) == [:blank, :blank, pinned_item(2)]
}

test "tiles at the front push the unpinned ones past a pin" {
  expect arrange([pinned_item(1), item(2), pinned_item(3), item(4)], [item(8), item(9)])
    == [pinned_item(1), item(8), pinned_item(3), item(9), item(2), item(4)]
}

test "only the last page may be short" {
  expect pages([item(1), item(2), item(3)], 2) == [[item(1), item(2)], [item(3)]]
  expect pages([item(1), item(2)], 2) == [[item(1), item(2)]]
  expect pages(List<Tile>(), 2).is_empty()
}
