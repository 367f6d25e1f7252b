// Head office's menus. Each is a whole tree of tiles, for checkouts with one size of page.
import error
import json { Json }
import sql { Row }
import server/db { Page, Tx }
import server/http { SignedIn }
import server/owned
import server/verbs { Verbs }
import ./access { HeadOffice, MenuRow }
import ./items
import ./layout
import ./names { Name, Slug }
import ./tags { Tag, WithTag }
import ./tile_json
import ./tiles { Menu, PageSize, Tile }

pub fn add_routes(edit router: http.Router<Text>) {
  router.read("GET /menus", list_menus)
  router.query("GET /menus/:id", show_menu)
  router.change("PUT /menus/:id", save_menu)
}

// `name` and `tiles` are those of the home menu.
pub data Design is Json { name: Name, tiles_per_page: PageSize, tiles: List<Tile> }

pub fn Design.home(self) -> Menu { Menu { name: @name, tiles: @tiles } }

type SavedTiles = distinct List<Tile>
SavedTiles is Json { is_saved = true }

fn design_in(row: MenuRow) -> Design {
  saved = json.decode<SavedTiles>(row.tiles) catch _ { fail error.other("a saved menu is damaged") }
  Design { name: row.name, tiles_per_page: row.tiles_per_page, tiles: saved.value }
}

fn tag_of(row: MenuRow) -> Tag {
  tags.of(row.revision, [row.name, "{row.tiles_per_page}", row.tiles])
}

pub fn find(edit tx: Tx, id: Str) -> Design? { design_in(try tx.find<MenuRow>(access.menus(), id)) }

data Summary is Json, Row { id: Slug, name: Name, tiles_per_page: PageSize }

fn list_menus(_: SignedIn<Text>, paging: owned.Wanted<1000>) -> Page<Summary> {
  db.page<Summary>(access.menus(), "id", paging.page())
}

fn show_menu(_: SignedIn<Text>, edit tx: Tx, id: Slug) -> WithTag<http.Response> {
  row = error.found(tx.find<MenuRow>(access.menus(), id))
  WithTag { reply: http.json(200, tile_json.encode(design_in(row))), tag: tag_of(row) }
}

const max_tiles = 10_000
const max_levels = 20

fn count_tiles(tiles: [Tile]) -> Int {
  tiles.size + tiles.sum(tile => if tile is :menu(menu) { count_tiles(menu.tiles) } else { 0 })
}

fn count_levels(tiles: [Tile]) -> Int {
  1
    + (tiles.map(tile => if tile is :menu(menu) { count_levels(menu.tiles) } else { 0 }).max()
      else 0)
}

fn save_menu(office: HeadOffice, edit tx: Tx, request: http.Request, id: Slug, design: Design) {
  if count_tiles(design.tiles) > max_tiles or count_levels(design.tiles) > max_levels {
    fail error.bad_request(
      "a menu may have {max_tiles} tiles, on {max_levels} levels",
      code: "menu_too_large",
    )
  }

  items.check_in_catalog(edit tx, layout.items_in(design.home()).keys())
  (rows, saved) = (access.menus_to_edit(office), tile_json.encode(SavedTiles(design.tiles)))

  // A new menu has no row to lock, so add it first. Another PUT of it then waits for this one, and
  // a refusal undoes it.
  added = tx.execute_and_count("""
    insert into {rows} (id, name, tiles_per_page, tiles)
    values ({id}, {design.name}, {design.tiles_per_page}, {saved}::jsonb)
    on conflict (id) do nothing
    """)
  if added == 1 { return tags.check(request, () => none) }

  current = tx.find_for_update<MenuRow>(rows, id) else panic("a menu is never deleted")
  tags.check(request, () => tag_of(current))
  tx.execute("""
    update {rows}
    set name = {design.name}, tiles_per_page = {design.tiles_per_page}, tiles = {saved}::jsonb,
      revision = revision + 1
    where id = {id}
    """)
}
