// The tables. Every statement in the program is checked against them.
import server/db

pub type Migrations {}

// At startup the server runs any of these that it hasn't run before. To change a table, add a step
// at the end, and never edit one that has run.
pub Migrations is db.Schema {
  steps = [
    // Another app has another id, so neither starts on the other's database.
    db.app_id("d62a7c868490063b"),
    db.step("create_item", "create table item (plu bigint primary key, name text not null)"),
    db.step(
      "create_menu",
      """
        create table menu (
          id text primary key,
          name text not null,
          tiles_per_page integer not null check (tiles_per_page > 0),
          tiles jsonb not null)
        """,
    ),
    db.step(
      "create_store",
      """
        create table store (
          id text primary key,
          name text not null,
          menu text not null references menu)
        """,
    ),
    db.step(
      "create_manager",
      """
        create table manager (
          id bigserial primary key,
          store_id text not null references store,
          name text not null,
          token_hash bytea not null unique,
          unique (store_id, name))
        """,
    ),
    db.step(
      "create_range_item",
      """
        create table range_item (
          store_id text not null references store,
          plu bigint not null references item,
          primary key (store_id, plu))
        """,
    ),
    db.step(
      "create_sale",
      """
        create table sale (
          store_id text not null references store,
          week date not null check (extract(isodow from week) = 1),
          plu bigint not null references item,
          count integer not null check (count >= 0),
          primary key (store_id, week, plu))
        """,
    ),
    db.step(
      "create_shortcut",
      """
        create table shortcut (
          store_id text not null references store,
          position integer not null check (position >= 0),
          plu bigint not null references item,
          primary key (store_id, position),
          unique (store_id, plu))
        """,
    ),
    db.step(
      "create_revision",
      """
        create table revision (
          store_id text not null references store,
          part text not null check (part in ('range', 'list')),
          number bigint not null,
          primary key (store_id, part))
        """,
    ),
    db.step("add_menu_revision", "alter table menu add column revision bigint not null default 0"),
    // A backup can't say who has left since. README.md has the step that marks a restored copy.
    db.clear_in_copies("delete from manager"),
  ]
}
