// Leaves out the tiles that would show an item for a second time in one menu.
part proofs/leaving_out

import ./layout_rules { is_ahead }
import ./names { Plu }
import ./taps { is_no_slower, is_within, takes_the_best_tile, taps_behind, taps_to }
import ./tiles {
  ItemTile, PageSize, Tile, arrange, closing_up_moves_nothing_back, dealing_keeps_order,
  dealing_keeps_pins, dealing_leaves_no_gaps, dealt, has_no_gaps, has_same_pins, lands_early,
  movable, place_in_order,
}

// The waiting tiles that aren't repeats, as they're dealt around the pins.
pub spec fn firsts(pins: [Tile], waiting: [Tile]) -> [Tile] {
  claim result.size <= waiting.size
  claim every tile in result { waiting.has(tile) }

  last = waiting.last() else return []
  before = firsts(pins, waiting[..waiting.size - 1])
  if last is :item(item) and is_ahead(item.plu, pins, before, before.size) { return before }
  before + [last]
}

pub spec fn closed_up(tiles: [Tile]) -> [Tile] { dealt(tiles, firsts(tiles, movable(tiles))) }

// Closes the unpinned tiles up around the pins, and leaves out each that would land after another
// tile for its item. Where it lands depends on those that were left out ahead of it.
pub fn close_up(tiles: [Tile]) -> List<Tile> {
  claim result == closed_up(tiles)

  // Leaving the repeats out moves no pin, and no item takes more taps than if they had stayed.
  claim has_same_pins(tiles, result)
  claim every page_size: PageSize, plu: Plu {
    is_no_slower(
      taps_to(result, page_size, plu),
      taps_to(dealt(tiles, movable(tiles)), page_size, plu),
    )
  }

  var kept = copy tiles, shown = Set<Plu>(), landing = 0
  for slot, tile in tiles {
    invariant 0 <= landing <= slot and kept.size == tiles.size
    invariant every at in 0..tiles.size {
      kept[at] == tiles[at] or (at < slot and kept[at] is :blank and tiles[at].is_movable())
    }

    invariant movable(kept[..slot]) == firsts(tiles, movable(tiles[..slot]))
    invariant has_reached(landing, shown, tiles, movable(kept[..slot]))

    if not tile.is_movable() { continue }
    spec placed = movable(kept[..slot])
    while tiles[landing].is_pinned() {
      invariant 0 <= landing <= slot and has_reached(landing, shown, tiles, placed)

      if tiles[landing] is :item(pin) { shown.add(pin.plu) }
      landing += 1
    }

    proof shown_is_ahead(landing, shown, tiles, placed)
    prove movable(tiles[..slot + 1]) == movable(tiles[..slot]) + [tile]
    if tile is :item(item) and not shown.add(item.plu) {
      kept[slot] = :blank
      prove movable(kept[..slot + 1]) == placed
      prove firsts(tiles, movable(tiles[..slot + 1])) == placed
    } else {
      landing += 1
      prove movable(kept[..slot + 1]) == placed + [tile]
      prove firsts(tiles, movable(tiles[..slot + 1])) == placed + [tile]
    }
  }

  proof same_pins_deal_alike(tiles, kept, movable(kept))
  proof closing_up_deals_the_firsts(tiles)
  proof leaving_out_adds_no_tap(tiles)
  arrange(kept, [])
}
