// Leaves out the tiles that would show an item for a second time in one menu.
import ./names { Plu }
import ./tiles { Tile, arrange }

// Closes the unpinned tiles up around the pins, and leaves out each that would land after another
// tile for its item. Where it lands depends on those that were left out ahead of it.
pub fn close_up(tiles: [Tile]) -> List<Tile> {
  var kept = copy tiles, shown = Set<Plu>(), landing = 0
  for slot, tile in tiles {
    if not tile.is_movable() { continue }
    while tiles[landing].is_pinned() {
      if tiles[landing] is :item(pin) { shown.add(pin.plu) }
      landing += 1
    }

    if tile is :item(item) and not shown.add(item.plu) { kept[slot] = :blank } else { landing += 1 }
  }

  arrange(kept, [])
}
