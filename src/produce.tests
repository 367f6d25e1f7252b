// The items, menus and sales that the tests of the whole server use.
import json
import ./access { Item }
import ./menus { Design }
import ./samples { item, menu, pinned_menu }
import ./tile_json
import ./tiles { PageSize, Tile }

// ## Items

pub const bananas = 4011
pub const limes = 4048
pub const mango = 4051
pub const lemons = 4053
pub const onions = 4082
pub const fuji = 4131
pub const gala = 4133
pub const carrots = 4562
pub const leeks = 4629

pub const catalog: Str = """
  \{"items": [
    \{"plu": 4011, "name": "Bananas"}, \{"plu": 4131, "name": "Fuji"}, \{"plu": 4133, "name": "Gala"},
    \{"plu": 4048, "name": "Limes"}, \{"plu": 4562, "name": "Carrots"}, \{"plu": 4629, "name": "Leeks"},
    \{"plu": 4051, "name": "Mango"}, \{"plu": 4053, "name": "Lemons"}, \{"plu": 4082, "name": "Onions"}]}
  """

// The body of a request that adds these items, with names such as "Item 7".
pub fn numbered_items(numbers: [Int]) -> Text {
  json.object().put("items", numbers.map(plu => Item { plu, name: "Item {plu}" })).finish()
}

// ## Writing a menu's JSON

pub fn menu_of(take home: List<Tile>, tiles_per_page: PageSize = 2) -> Text {
  tile_json.encode(Design { name: "Produce", tiles_per_page, tiles: home })
}

// `home` is the tiles' JSON, so it may be wrong in ways that a Tile can't be.
pub fn raw_menu_of(home: Str, tiles_per_page: Int = 3) -> Text {
  "\{\"name\":\"Produce\",\"tiles_per_page\":{tiles_per_page},\"tiles\":[{home}]}"
}

pub fn nested(submenus: Size) -> Text {
  raw_menu_of(`{"type":"menu","name":"A","tiles":[`.repeat(submenus) + "]}".repeat(submenus))
}

// ## A menu of three levels, with a range and sales for it

// Each week's Monday, and the count of each item that it lists.
pub type Weeks = List<(Text, List<(Int, Int)>)>

// Limes are in two places, and leeks in none.
pub const standard_menu: Str = """
  \{"name": "Produce", "tiles_per_page": 3, "tiles": [
    \{"type": "menu", "name": "Fruit", "tiles": [
      \{"type": "menu", "name": "Apples", "tiles": [
        \{"type": "item", "plu": 4131}, \{"type": "item", "plu": 4133}]},
      \{"type": "item", "plu": 4048},
      \{"type": "menu", "name": "Tropical", "tiles": [
        \{"type": "item", "plu": 4048}, \{"type": "item", "plu": 4011}]}]},
    \{"type": "menu", "name": "Roots", "tiles": [\{"type": "item", "plu": 4562}]},
    \{"type": "item", "plu": 4133, "is_pinned": true}]}
  """

// The standard menu under another name, which a store's layout and proposals then have.
pub fn menu_called(name: Str) -> Text { standard_menu.replace("Produce", name) }

pub const standard_range: List<Int> = [bananas, limes, fuji, gala, carrots, leeks]

pub const standard_sales: Weeks = [
  ("2026-06-01", [(bananas, 60), (limes, 5), (gala, 9), (carrots, 10)]),
  ("2026-08-31", [(bananas, 40), (carrots, 20), (leeks, 3)]),
]

// ## A menu of fruit and veg, with a range and sales for it

pub fn fruit() -> Tile {
  pinned_menu("Fruit", [item(limes), item(lemons), item(mango), item(bananas)])
}

pub fn veg() -> Tile { menu("Veg", [item(carrots), item(onions)]) }

pub fn limes_and_lemons() -> Tile { menu("Fruit", [item(limes), item(lemons)]) }

pub fn fruit_and_veg() -> Text { menu_of([fruit(), veg()], 3) }

pub const all_six: List<Int> = [bananas, limes, mango, lemons, onions, carrots]

pub const june_sales: Weeks = [
  (
    "2026-06-01",
    [(bananas, 100), (limes, 40), (mango, 10), (lemons, 5), (onions, 10), (carrots, 20)],
  ),
]
