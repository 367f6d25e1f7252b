// Who is calling, and which rows they may reach. A statement takes each table from one of these
// functions, so a handler can't forget the rule.

import json { Json }
import keys
import sql { Row }
import server/auth
import server/http { Staff }
import server/tables
import ./names { Name, Plu, Slug }
import ./tiles { PageSize }

// ## Callers

// In order of rank, since the library knows a role by its number.
pub type Role = manager | head_office

pub type HeadOffice = Staff<Text>

// Head office's token is a setting.
pub fn sign_in(request: http.SignInRequest, admin_token: keys.Key) -> auth.SignIn<Text> {
  proof = auth.verify_key("ADMIN_TOKEN", request.bearer(), admin_token) catch e {
    return auth.key_unavailable(e)
  }

  auth.by_proof_lookup(proof, _ => :found("head office", Int(Role.head_office)))
}

// ## Head office's tables

pub type Items {}
pub data Item is Json, Row { plu: Plu, name: Name }

Items is tables.Unowned {
  name = "item"
  Public = Item
}

pub fn items() -> sql.Rows<Item> { Items.readable() }

pub fn items_to_edit(office: HeadOffice) -> sql.Writable<Items, sql.Everyone> {
  Items.whole().for_staff(office)
}

pub type Menus {}

pub data MenuRow is Row {
  id: Slug,
  name: Name,
  tiles_per_page: PageSize,
  tiles: Text,  // JSON
}

Menus is tables.Unowned {
  name = "menu"
  Public = MenuRow
}

pub fn menus() -> sql.Rows<MenuRow> { Menus.readable() }

pub fn menus_to_edit(office: HeadOffice) -> sql.Writable<Menus, sql.Everyone> {
  Menus.whole().for_staff(office)
}
