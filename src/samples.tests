// Short ways to write menus in tests.
import random
import ./names { Name, Plu }
import ./tiles { ItemTile, Menu, Tile }

pub fn item(plu: Plu) -> Tile { :item(ItemTile { plu }) }
pub fn pinned_item(plu: Plu) -> Tile { :item(ItemTile { plu, is_pinned: true }) }
pub fn home(take tiles: List<Tile>) -> Menu { Menu { name: "Home", tiles } }
pub fn menu(take name: Name, take tiles: List<Tile>) -> Tile { :menu(Menu { name, tiles }) }

pub fn pinned_menu(take name: Name, take tiles: List<Tile>) -> Tile {
  :menu(Menu { name, is_pinned: true, tiles })
}

// A menu of up to three levels, with items 1 to 7 in several places, and some pins and blanks. A
// submenu at any level may be called "Other", or nearly that.
pub fn random_tiles(edit rng: random.Rng, depth: Int = 1) -> List<Tile> {
  var tiles = List<Tile>()
  for at in 0..rng.below(7) {
    (kind, is_pinned) = (rng.below(10), rng.below(6) == 0)
    if kind == 0 {
      tiles.push(:blank)
    } else if depth < 3 and kind < 10 - 3 * depth {
      tiles.push(:menu(Menu {
        name: match rng.below(8) {
          0 | 1 => "Other"
          2 => "other"
          else => "M{depth}.{at}"
        },
        is_pinned,
        tiles: random_tiles(edit rng, depth + 1),
      }))
    } else {
      tiles.push(:item(ItemTile { plu: 1 + rng.below(7), is_pinned }))
    }
  }

  tiles
}

// Some of the items 1 to 8, each with its sales. Item 8 is never in a random menu.
pub fn random_sales(edit rng: random.Rng) -> List<(Plu, Int)> {
  var sales = List<(Plu, Int)>()
  for plu in 1..=8 {
    if rng.below(4) > 0 { sales.push((plu, rng.below(4) * rng.below(30))) }
  }

  sales
}

// Up to `most` of the items 1 to 8, in any order.
pub fn random_list(edit rng: random.Rng, most: Size) -> List<Plu> {
  var plu_list: List<Plu> = [1, 2, 3, 4, 5, 6, 7, 8]
  rng.shuffle(edit plu_list)
  plu_list.first_items(rng.below(most + 1))
}
