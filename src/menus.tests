import server/scenarios
import ./main { with_server }
import ./produce { menu_of, nested, raw_menu_of, standard_menu }
import ./scenes { is_refused, office, with_menu }

with scenarios

test "a menu reads back, and can be replaced" {
  with_menu(standard_menu, () => {
    saved = office().get("/menus/standard")
    expect json.decode<Design>(saved.body) == json.decode<Design>(standard_menu)

    expect office().put("/menus/standard", raw_menu_of(`{"type":"blank"}`, 8)).status() == 204
    expect office().get("/menus/standard").json_at("tiles") == `[{"type":"blank"}]`
    expect office().get("/menus").json_at("items")
      == `[{"id":"standard","name":"Produce","tiles_per_page":8}]`
    expect office().get("/menus/other").status() == 404
  })
}

test "a bad menu is refused, and the old one stays" {
  with_menu(standard_menu, () => {
    before = office().get("/menus/standard").body
    unknown = raw_menu_of(`{"type":"menu","name":"A","tiles":[{"type":"item","plu":7}]}`)
    expect is_refused(office().put("/menus/standard", unknown), 422, "unknown_item")
    expect is_refused(office().put("/menus/standard", nested(20)), 400, "menu_too_large")
    expect office().put("/menus/standard", nested(5_000)).status() == 400
    expect office().put("/menus/standard", raw_menu_of("", 0)).status() == 400

    // A misspelled pin mustn't be dropped in silence.
    misspelled = raw_menu_of(`{"type":"item","plu":4011,"pinned":true}`)
    expect office().put("/menus/standard", misspelled).status() == 400

    expect office().get("/menus/standard").body == before
    expect office().put("/menus/deep", nested(19)).status() == 204
  })
}

test "a menu may have 10,000 tiles, with 100 to a page, and no more" {
  with_server(() => {
    blanks = List.filled(10_000, Tile.blank)
    expect office().put("/menus/long", menu_of(blanks)).status() == 204
    expect is_refused(
      office().put("/menus/long", menu_of(blanks + [Tile.blank])),
      400,
      "menu_too_large",
    )

    expect office().put("/menus/wide", raw_menu_of("", 100)).status() == 204
    expect office().put("/menus/wide", raw_menu_of("", 101)).status() == 400
  })
}
