// A slow and obvious version of the spec, for tests to compare with. It calls none of the code.
import ./names { Plu }
import ./tiles { ItemTile, Menu, Tile }

fn pinned(tile: Tile) -> Bool {
  tile is :item(ItemTile { is_pinned: true, .. }) | :menu(Menu { is_pinned: true, .. })
}

// Puts the pins down first, and then drops each other tile into the lowest empty slot.
fn lay_out(tiles: [Tile], first: [Tile]) -> List<Tile> {
  var slots = List.filled(tiles.size + first.size, Tile.blank)
  for slot, tile in tiles {
    if pinned(tile) { slots[slot] = tile }
  }

  for tile in first + tiles.filter(tile => tile is not :blank and not pinned(tile)) {
    slots[slots.find(:blank) else panic("there's a slot for every tile")] = tile
  }

  while slots.last() is some(:blank) { _ = slots.pop() }
  slots
}

// Takes out the first unpinned tile whose item has an earlier one, and closes up, until there's
// none.
fn without_repeats(tiles: [Tile]) -> List<Tile> {
  for slot, tile in tiles {
    :item(item) = tile else continue
    is_repeat = tiles[..slot].any(earlier => earlier is :item(other) and other.plu == item.plu)
    if is_repeat and not pinned(tile) {
      var rest = copy tiles
      rest[slot] = :blank
      return without_repeats(lay_out(rest, []))
    }
  }

  tiles
}

fn shown_once(tiles: [Tile]) -> List<Tile> {
  without_repeats(tiles).map(tile => match tile {
    :menu(menu) => Tile.menu(Menu { ..copy menu, tiles: shown_once(menu.tiles) })
    else => copy tile
  })
}

fn trimmed(tile: Tile, range: [Plu]) -> Tile {
  if tile is :item(item) and not range.has(item.plu) { return :blank }
  :menu(menu) = tile else return tile
  inner = lay_out(menu.tiles.map(each => trimmed(each, range)), [])
  match inner {
    [] => :blank
    [:item(only), ..] if inner == List.filled(inner.size, tile_for(only.plu)) =>
      :item(ItemTile { plu: only.plu, is_pinned: menu.is_pinned })
    [:menu(only)] if not only.is_pinned => :menu(Menu { ..copy only, is_pinned: menu.is_pinned })
    else => :menu(Menu { name: menu.name, is_pinned: menu.is_pinned, tiles: inner })
  }
}

pub fn home_for(tiles: [Tile], range: [Plu]) -> List<Tile> {
  shown_once(home_with_repeats(tiles, range))
}

pub fn home_with_repeats(tiles: [Tile], range: [Plu]) -> List<Tile> {
  others: List<Tile> = range.filter(plu => taps(tiles, 1, plu) is none).map(plu => tile_for(plu))
  var whole = List<Tile>(), are_placed = false
  for tile in tiles {
    if tile is :menu(menu) and menu.name == "Other" and not are_placed {
      whole.push(:menu(Menu { ..copy menu, tiles: menu.tiles + others }))
      are_placed = true
    } else {
      whole.push(tile)
    }
  }

  if not are_placed { whole.push(:menu(Menu { name: "Other", tiles: others })) }
  match trimmed(:menu(Menu { name: "Home", tiles: whole }), range) {
    :blank => []
    :item(item) => [:item(item)]
    :menu(menu) => menu.tiles
  }
}

fn tile_for(plu: Plu) -> Tile { :item(ItemTile { plu }) }

pub fn with_shortcuts(home: [Tile], shortcuts: [Plu]) -> List<Tile> {
  lay_out(home, shortcuts.map(plu => tile_for(plu)))
}

// Plays shoppers who try every tap from every screen, and returns when the first has the item. A
// screen is the tiles of a menu from the current page on.
pub fn taps(home: [Tile], page_size: Size, plu: Plu) -> Int? {
  var screens: List<List<Tile>> = [copy home], tapped = 0
  while not screens.is_empty() {
    tapped += 1
    var next = List<List<Tile>>()
    for screen in screens {
      for tile in screen.first_items(page_size) {
        if tile is :item(item) and item.plu == plu { return tapped }
        if tile is :menu(menu) { next.push(menu.tiles) }
      }

      if screen.size > page_size { next.push(copy screen[page_size..]) }
    }

    screens = next
  }

  none
}

pub fn total_taps(home: [Tile], page_size: Size, sales: [(Plu, Int)]) -> Int {
  sales.sum(((plu, count)) => count * (taps(home, page_size, plu) else panic("it's out of reach")))
}

// Goes down a store's list, and gives each item that's shown a slot of the first page.
pub fn statuses(home: [Tile], page_size: Size, list: [Plu]) -> List<Text> {
  pins = home.first_items(page_size).filter(tile => pinned(tile))
  var found = List<Text>()
  for plu in list {
    found.push(
      if taps(home, page_size, plu) is none {
        "not_in_range"
      } else if pins.any(tile => tile is :item(item) and item.plu == plu) {
        "already_pinned"
      } else if pins.size + found.count(status => status == "shown") == page_size {
        "no_room"
      } else {
        "shown"
      }
    )
  }

  found
}

pub fn shown(home: [Tile], page_size: Size, list: [Plu]) -> List<Plu> {
  found = statuses(home, page_size, list)
  range_of(list.size).filter(at => found[at] == "shown").map(at => list[at])
}

// Tries every set of items that includes `keep`, and whose shortcuts all land on the first page.
// Returns those that save the most, each in order of PLU.
pub fn best_choices(
  home: [Tile],
  page_size: Size,
  sales: [(Plu, Int)],
  limit: Int,
  keep: [Plu],
) -> List<List<Plu>> {
  free = range_of(page_size).count(slot => not (home.get(slot) is some(tile) and pinned(tile)))
  var choices: List<List<Plu>> = [[]]
  for (plu, _) in sales.sorted() { choices.append(choices.map(choice => choice + [plu])) }
  choices.retain(choice => choice.size <= min(limit, free) and keep.all(plu => choice.has(plu)))

  totals = choices.map(choice => total_taps(with_shortcuts(home, choice), page_size, sales))
  range_of(choices.size).filter(at => totals[at] == totals.min()).map(at => copy choices[at])
}

// The current shortcuts, if they're among the best choices. Otherwise the one with the fewest
// shortcuts, and then the lowest PLUs. After those to keep, the shortcut that its shoppers would
// miss the most comes first.
pub fn best_choice(
  home: [Tile],
  page_size: Size,
  sales: [(Plu, Int)],
  limit: Int,
  current: [Plu],
  keep: [Plu],
) -> List<Plu> {
  choices = best_choices(home, page_size, sales, limit, keep)
  if choices.has(current.sorted()) { return current }
  best = choices.min_by(choice => (choice.size, copy choice)) else panic("keep is always a choice")
  keep + best.filter(plu => not keep.has(plu)).sorted_by(plu => {
    without = best.map(each => if each == plu { never_sold } else { each })
    (-total_taps(with_shortcuts(home, without), page_size, sales), plu)
  })
}

const never_sold: Plu = 999

fn range_of(size: Size) -> List<Int> { List.filled_by(size, at => at) }
