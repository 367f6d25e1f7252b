// Menus and their tiles. A tile's index in its menu is its slot, and slots fill one page after
// another: with 6 tiles to a page, slot 7 is the second tile of the second page.
part proofs/dealing

import json { Json }
import ./names { Name, Plu }

pub type PageSize = Int where 1 <= it <= 100

pub type Tile = blank | item(ItemTile) | menu(Menu)
pub data ItemTile { plu: Plu, is_pinned: Bool = false }
pub data Menu { name: Name, is_pinned: Bool = false, tiles: List<Tile> }
pub Tile is Json { tag = :member("type") }

// The code and its claims both go by this, so a slip here would fool them both.
pub fn Tile.is_pinned(self) -> Bool {
  claim result
    == (self is :item(ItemTile { is_pinned: true, .. }) | :menu(Menu { is_pinned: true, .. }))

  match self {
    :blank => false
    :item(item) => item.is_pinned
    :menu(menu) => menu.is_pinned
  }
}

pub fn Tile.is_movable(self) -> Bool { self is not :blank and not @is_pinned() }

// Whether the tile is the item, or opens menus that end in it.
pub spec fn leads_to(tile: Tile, plu: Plu) -> Bool {
  match tile {
    :blank => false
    :item(item) => item.plu == plu
    :menu(menu) => any inner in menu.tiles { leads_to(inner, plu) }
  }
}

pub spec fn reaches(tiles: [Tile], plu: Plu) -> Bool {
  any tile in tiles { leads_to(tile, plu) }
}

// The pins of `tiles`, with the waiting tiles dealt into the slots between and after them.
pub spec fn dealt(tiles: [Tile], waiting: [Tile]) -> [Tile] {
  if not tiles.any(tile => tile.is_pinned()) { return waiting }
  if tiles[0].is_pinned() { return [tiles[0]] + dealt(tiles[1..], waiting) }
  if waiting.is_empty() { return [Tile.blank] + dealt(tiles[1..], waiting) }
  [waiting[0]] + dealt(tiles[1..], waiting[1..])
}

pub spec fn movable(tiles: [Tile]) -> [Tile] { tiles.filter(tile => tile.is_movable()) }

// Whether both have the same pinned tiles, each in the same slot.
pub spec fn has_same_pins(a: [Tile], b: [Tile]) -> Bool {
  (every slot, tile in a {
    if tile.is_pinned() { slot < b.size and b[slot] == tile }
  })
    and every slot, tile in b {
      if tile.is_pinned() { slot < a.size and a[slot] == tile }
    }
}

// Whether every blank is needed: a pinned tile comes after it, and no tile that could fill it does.
pub spec fn has_no_gaps(tiles: [Tile]) -> Bool {
  tiles.last() is not some(:blank) and every later, tile in tiles {
    if tile.is_movable() {
      every slot in 0..later { tiles[slot] is not :blank }
    }
  }
}

// Leaves the pinned tiles where they are, and fills the other slots in order: first with `front`,
// and then with the unpinned tiles. So blanks are only left ahead of a pinned tile.
pub fn arrange(tiles: [Tile], front: [Tile]) -> List<Tile> {
  claim result == dealt(tiles, front + movable(tiles))
  claim every slot, tile in tiles {
    if tile.is_pinned() { slot < result.size and result[slot] == tile }
  }

  // No tile is lost, and none is made up.
  claim every tile in tiles { tile is :blank or result.has(tile) }
  claim every tile in front { result.has(tile) }
  claim every tile in result { tile is :blank or tiles.has(tile) or front.has(tile) }
  claim result.count(tile => tile is not :blank)
    == front.count(tile => tile is not :blank) + tiles.count(tile => tile is not :blank)

  var waiting = copy front
  waiting.append(tiles.filter(tile => tile.is_movable()))
  pins_end = if tiles.find_last_where(tile => tile.is_pinned()) is some(slot) {
    slot + 1
  } else {
    0
  }

  var arranged = List<Tile>(), placed = 0
  for slot in 0..pins_end {
    invariant arranged.size == slot and 0 <= placed <= waiting.size
    invariant arranged + dealt(tiles[slot..], waiting[placed..]) == dealt(tiles, waiting)
    invariant every at in 0..slot {
      if tiles[at].is_pinned() { arranged[at] == tiles[at] }
    }

    invariant every at in 0..placed { arranged.has(waiting[at]) }
    invariant every tile in arranged { tile is :blank or tiles.has(tile) or waiting.has(tile) }
    invariant arranged.count(tile => tile is not :blank)
      == waiting[..placed].count(tile => tile is not :blank)
        + tiles[..slot].count(tile => tile.is_pinned())

    if tiles[slot].is_pinned() {
      arranged.push(tiles[slot])
    } else if placed < waiting.size {
      arranged.push(waiting[placed])
      placed += 1
    } else {
      arranged.push(:blank)
    }
  }

  prove tiles[pins_end..].count(tile => tile.is_pinned()) == 0
  prove tiles.count(tile => tile is not :blank)
    == tiles.count(tile => tile.is_pinned()) + tiles.count(tile => tile.is_movable())
  prove waiting.count(tile => tile is not :blank)
    == front.count(tile => tile is not :blank) + tiles.count(tile => tile.is_movable())
  arranged.extend(waiting[placed..])
  arranged
}

// Deals a menu's tiles onto its pages.
pub fn pages<T: Copy + Equal>(tiles: [T], page_size: PageSize) -> List<List<T>> {
  claim every page in result { 1 <= page.size <= page_size }
  claim every page in result {
    every tile in page { tiles.has(tile) }
  }

  claim result.size == tiles.size.ceil_div(page_size)
  claim every number, page in result { number * page_size + page.size <= tiles.size }
  claim every slot, tile in tiles {
    slot % page_size < result[slot / page_size].size
      and result[slot / page_size][slot % page_size] == tile
  }

  List.filled_by(tiles.size.ceil_div(page_size), page => {
    start = page * page_size
    copy tiles[start..min(start + page_size, tiles.size)]
  })
}
