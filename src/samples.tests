// Short ways to write menus in tests.
import ./names { Name, Plu }
import ./tiles { ItemTile, Menu, Tile }

pub fn item(plu: Plu) -> Tile { :item(ItemTile { plu }) }
pub fn pinned_item(plu: Plu) -> Tile { :item(ItemTile { plu, is_pinned: true }) }
pub fn home(take tiles: List<Tile>) -> Menu { Menu { name: "Home", tiles } }
pub fn menu(take name: Name, take tiles: List<Tile>) -> Tile { :menu(Menu { name, tiles }) }

pub fn pinned_menu(take name: Name, take tiles: List<Tile>) -> Tile {
  :menu(Menu { name, is_pinned: true, tiles })
}
