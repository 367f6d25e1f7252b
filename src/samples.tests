// Short ways to write menus in tests.
import ./names { Name, Plu }
import ./tiles { ItemTile, Menu, Tile }

pub fn item(plu: Plu) -> Tile { :item(ItemTile { plu }) }
pub fn pinned_item(plu: Plu) -> Tile { :item(ItemTile { plu, is_pinned: true }) }
