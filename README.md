# Fewer Taps to Bananas

An HTTP service on Postgres. It measures the routes through a self-checkout's produce menus against
real sales, and proposes the shortcuts that save shoppers the most taps.

Head office keeps the items and menus, and each store supplies its range and weekly sales. For each
store, the service removes empty branches, skips menus with a single choice, leaves out unpinned tiles
that repeat an item in the same menu, and counts the taps to every item by its shortest route. A tile
is one tap, and so is each page turn. A shortcut is an extra tile for an item on the first page of the
home menu, and pushes the unpinned tiles back. A store adopts shortcuts by saving a list of them.

Items that a store sells and its menu lacks go, in order of PLU, at the end of the home menu's first submenu
that's named exactly "Other", which keeps its pin. That happens before anything is removed or skipped. If
there's none, they get a new "Other" at the end of the home menu. **An "Other" that's deeper in the menu
doesn't count,** even if skipping brings it onto the home menu.

## Running it
It needs Postgres 14 or later, and creates its own tables. `HOST` and `PORT` default to 127.0.0.1 and
8080. If it's called by a public name, list that in `HOSTS`.

    stet build
    export ADMIN_TOKEN=$(openssl rand -hex 16)   # head office's token
    DATABASE_URL=postgres://localhost/taps tmp/main &

To try it on a development database instead, start it with `kit/bin/with-database tmp/main &`. Then:

    url=127.0.0.1:8080 office="Authorization: Bearer $ADMIN_TOKEN"
    curl $url/items -H "$office" --json '{"items": [{"plu": 4011, "name": "Bananas"},
      {"plu": 4048, "name": "Limes"}, {"plu": 4562, "name": "Carrots"}]}'
    curl -X PUT $url/menus/standard -H "$office" --json '{"name": "Produce", "tiles_per_page": 2,
      "tiles": [
        {"type": "menu", "name": "Fruit", "tiles": [
          {"type": "item", "plu": 4048, "is_pinned": true}, {"type": "item", "plu": 4011}]},
        {"type": "menu", "name": "Roots", "tiles": [{"type": "item", "plu": 4562}]}]}'
    curl -X PUT $url/stores/leeds -H "$office" --json '{"name": "Leeds", "menu": "standard"}'
    token=$(curl -s $url/stores/leeds/managers -H "$office" --json '{"name": "ann"}' | cut -d'"' -f4)

    ann="Authorization: Bearer $token"
    curl -X PUT $url/stores/leeds/range -H "$ann" --json '{"items": [4011, 4048, 4562]}'
    curl -X PUT $url/stores/leeds/sales/2026-06-01 -H "$ann" --json '{"sales": [
      {"plu": 4011, "count": 100}, {"plu": 4048, "count": 7}, {"plu": 4562, "count": 30}]}'
    curl "$url/stores/leeds/proposal?from=2026-06-01&to=2026-08-31&max_shortcuts=1" -H "$ann"

That proposes Bananas, with `"taps_saved":70`: 100 taps fewer for bananas, and 30 more for the carrots,
which go to the second page. To put it in the store's layout:

    curl -X PUT $url/stores/leeds/shortcuts -H "$ann" --json '{"items": [4011]}'

A store that has just opened has no sales, so head office can borrow a similar store's for it:

    curl -X PUT $url/stores/hull -H "$office" --json '{"name": "Hull", "menu": "standard"}'
    curl -X PUT $url/stores/hull/range -H "$office" --json '{"items": [4011, 4048, 4562]}'
    curl "$url/stores/hull/proposal?from=2026-06-01&to=2026-08-31&sales_from=leeds" -H "$office"

## Backing up and restoring
You can back up while the service is running:

    pg_dump -Fc -f taps.dump taps

To restore, stop every copy of the service. Then, as the service's own database user, restore into a new
database and mark it as restored:

    createdb restored
    pg_restore --exit-on-error -d restored taps.dump
    psql -d restored -v ON_ERROR_STOP=1 <<'SQL'
    do $$ begin
      if to_regclass('st_origin') is not null then
        update st_origin set is_copy = true;
      else
        delete from manager;
      end if;
    end $$
    SQL

Start the service with `DATABASE_URL` naming that database. A backup can't say who has left since, so
that first start removes every manager, and nothing else. Head office then issues new tokens. An ordinary
restart or upgrade removes nobody.

**If you skip the mark, every token in the backup works again,** even a removed manager's. So mark the data
after any other kind of restore too, such as from a snapshot, before the service starts. Builds from before
this section was written ignore the mark, so don't start one on restored data. Their backups have nowhere
to put it, which is why the step then removes the managers itself.

## Routes
"Store" means head office or one of that store's managers. Each `PUT` replaces what was there.

| Route | Who | What |
|-|-|-|
| `POST /items` | Head office | Adds or renames items. Each goes by its price look-up number, or PLU |
| `PUT /menus/:id` | Head office | A tree of tiles of the types `item`, `menu` and `blank`. One that `is_pinned` keeps the place that it has in its list, and blanks can pad that out |
| `GET /items`, `/menus`, `/menus/:id` | Anyone signed in | Reads those |
| `PUT /stores/:store` | Head office | A store's `name` and `menu` |
| `POST /stores/:store/managers` | Head office | Returns a new token for the manager with that `name`, and ends their last one |
| `GET /stores/:store/managers`, `DELETE /stores/:store/managers/:name` | Head office | Lists or removes managers |
| `GET /stores`, `/stores/:store` | Store | Reads stores |
| `PUT` or `GET /stores/:store/range` | Store | The items that it sells |
| `PUT` or `GET /stores/:store/sales/:monday` | Store | How many times each item was rung up in that week |
| `PUT` or `GET /stores/:store/shortcuts` | Store | Up to 100 `items` that it wants as shortcuts, in order of priority. Both answer with each one's `status` |
| `GET /stores/:store/layout` | Store | Its pages in `home`, the `shortcuts` that are shown there, the taps to its `items`, and those that are `not_in_menu` |
| `GET /stores/:store/proposal?from=&to=` | Store | The best `shortcuts` for the weeks whose Mondays are in those dates, both included. `max_shortcuts` limits them, and otherwise the first page does. `keep=4051,4048` names items that must be among them. `sales_from=york` uses that store's sales. Any other name gets 400 |
| `GET /healthz` | Anyone | Whether it's up |

A `GET` of a range, a list of shortcuts or a menu has an `ETag`, which only a `PUT` of that same thing
changes. Send it back as `If-Match`, and your `PUT` is only saved if nobody else's has been since.
`If-Match: *` asks that the thing exists, and `If-None-Match: *` that it doesn't. A store's range and list
always exist. If the condition doesn't hold, and nothing else is wrong, the answer is 412 with the code
`precondition_failed`, and nothing is saved. **Without those headers, the last `PUT` wins.** Other requests
ignore them, so a `GET` never gets 304: a list's statuses can change while its tag stays the same.

A listed item's status is the first of these that fits, by the store's menu and range at that moment:
`not_in_range`, `already_pinned` if it has a pinned tile on the home menu's first page, `no_room` if the
shown items ahead of it fill that page's unpinned slots, or `shown`.

A proposal is a whole list, to replace the store's. It's measured from the layout with the shown
shortcuts, so its saving can be negative if `keep` or the limit rules those out. If `keep` is longer than
the limit, or wouldn't all be shown as a list, the answer is 422 with the code `cannot_keep`.
**Saving a proposal drops the listed items that are out of the range for now,** so their shortcuts won't
come back with them. To keep them, add them back to the list that you save.

A proposal also has `taps_before`, `taps_after` and `taps_saved`, in total and for each of its `items`,
and the pages with the shortcuts in `home`. `weeks` says how many weeks had sales, and `not_in_range`
has the sales that were left out because the store no longer has the item.

With `sales_from`, the season's sales are the named store's, in place of the store's own, and `weeks`,
each item's `sales` and `not_in_range` come from those. The menu, range and list are still the store's
own, and nothing is saved. An empty `sales_from`, or the store's own id, is the same as none. One that
can't be an id gets 400, and one that names no store gets 422 with the code `unknown_store`. **Only head
office can borrow,** since the reply shows the other store's sales. A manager who names another store
gets that same 422.

Lists come as `{"items": […], "next": …}`. Pass `next` as `?after=` for more. An error is
`{"error": …}`, often with a `code` or a `field`. A body may have 2 MB, a range or another upload 5,000
items, and a menu 10,000 tiles on 20 levels, with up to 100 to a page. At those sizes, a proposal from a
year of sales, borrowed or not, takes 0.3 to 0.6 seconds.

One store's uploads take turns, and hold no database connection while they wait, so other stores are served
meanwhile. One that has waited five minutes gets 503, and isn't saved. Each keeps its body in memory as it
waits. Managers have no quota, so **many large proposals at once can slow other stores.**

## What's proved
**Layouts and proposals.** These hold for any menu, range, list and sales totals, whenever an answer is
given. Reading the request, fetching the store's data and writing the reply's JSON are only tested.
- Every item in the range can be reached, and no other, with or without shortcuts.
- No page holds more tiles than fit.
- Each listed item has the first status that fits. A layout's shortcuts are just the shown items, in the
  list's order, and each takes one tap.
- Shortcuts are all that a list or a proposal adds. The pins stay, and the other tiles keep their order.
  A pin only holds a tile's place in its own menu, so an unpinned menu above it can still be pushed back.

Before the shortcuts go in:
- A store's menu is head office's, plus the store's items that it lacks, at the end of the home menu's first
  "Other". A last submenu of that name is added only if there's none. That they're in order of PLU is only
  tested. Then what the store doesn't sell is removed, single choices are skipped, and repeats are left out.
- A pinned tile that leads to an item in the range keeps its page and position, in its own menu. If it
  opened a menu with a single, unpinned choice, that choice is there instead. Nothing else is pinned.
- In a store's layout, no unpinned tile repeats an item that has an earlier tile in the same menu.
- Every other real choice is kept, and the unpinned ones stay in order. No empty submenu is left, and none
  with a single tile or that leads to just one item, unless a tile inside it is pinned. A slot is only
  blank if a pin comes after it and no unpinned tile does. src/layout_rules.stet has the exact words.
- Leaving out a menu's repeats moves none of its pins, and no item takes more taps from that menu than
  if they had stayed.
- No item takes more taps in the store's layout than in head office's own menu.

With the shortcuts in:
- The taps in a reply are the fewest that a shopper needs on that reply's pages, with page turns. A
  proposal's `taps_before` are those on the pages of the layout for the same menu, range and list.
- The saving is exactly the taps before less the taps after, weighted by sales, over the whole range. The
  items' savings, some of which may be negative, add up to it.
- A proposal's shortcuts include all of `keep`, and each takes one tap. No other choice saves more, of
  those that include `keep`, are within the limit and fit beside the first page's pins.
- If the shown shortcuts meet `keep` and the limit, a proposal either saves taps or is those same
  shortcuts, in their order.
- Unless it's the shown shortcuts, a proposal begins with `keep`, and a tie goes to the fewest shortcuts
  and then to the lower PLUs.
- With a proposal's shortcuts as its list, and the same menu and range, a store's layout has exactly that
  proposal's pages, shortcuts and `taps_after` for each item.
- The check on `keep` accepts it just when it's within the limit and all of its items would be shown.
- `not_in_menu` has just the items in the range that head office's menu lacks, and `not_in_range` just
  the sales of items outside the range.
- `weeks`, `tiles_per_page`, and each item's name and sales are those that were fetched. A proposal uses
  the request's limit and `keep`, and asks for the sales of the request's dates.
- A proposal asks for no sales but those of the store that `sales_from` names, or else its own. It asks
  for its own store's menu, range and list, and is worked out in the same way whoever's sales they are.
- Asking for a proposal writes nothing.

**Access.** These cover every route, including any that's added. They trust the server library to check
tokens and roles. Routes get their tables from the functions in src/access.stet, and what's proved is who
may ask for a table. That those functions and the SQL then reach just the right rows is only tested.
- Every route but `/healthz` needs a token, and only one that matches `ADMIN_TOKEN` signs in as head office.
- Every route that writes is head office's alone, apart from a store's range, sales and list. The
  compiler refuses code that writes to items or menus without head office as its caller, or to a list
  from anywhere but its `PUT`.
- The check that lets a manager in to a store accepts their own store, and no other. Finding which store
  is theirs is only tested.
- A request only asks for the range, sales and list of the store that it was let in to, except that head
  office's request for a proposal may ask for another store's sales.
- The check on `sales_from` refuses a manager who names another store.

## What's only tested
- The SQL: finding a manager and their store, picking out one store's rows, saving menus, ranges,
  sales and lists, reading a list back in its order, and adding up and counting a season's weeks. Two
  stores' random uploads are compared with a model that tries every route and every choice of shortcuts,
  and each proposal is then saved. Uploads also race each other and proposals, and are sent again.
- That a proposal from borrowed sales is exactly the one that the store gets once they're copied in, which
  rests on that SQL, and that `unknown_store` is given to head office for just the stores that don't exist.
- That no item takes more taps than in the whole layout with every repeat kept. The proof is of one menu
  at a time.
- That a layout, a proposal or a `GET` of a list has the store's data as it was at one moment, and that
  borrowed sales are from that same moment.
- That a manager never sees or changes another store's data, since that rests on the SQL too. The access
  test tries each route, and watches every table. Another test has a manager get the same replies,
  refusals included, whether or not another store has a range, sales, a list or a new manager, or exists
  at all. Neither looks at timing.
- That a token stops working when it's replaced, or its manager is removed, even for an upload that's
  under way.
- That a `PUT` is saved just when its `If-Match` and `If-None-Match` hold, and that only a `PUT` changes a
  tag. Edits are sent in random orders, and race each other at two copies of the service.
- That waiting uploads hold no other store up, and are then saved. The tests lock up to 21 stores, and send
  700 uploads at once, or 156 of the largest weeks. Another store has to be answered within a second.
- That a restore ends every manager's token and changes nothing else. test/restore.py restores real
  backups, and marks them with the SQL above.
- Reading and writing JSON, reading `keep` and `sales_from`, refusing bad input, and the order of the
  items in a reply and of the shortcuts that follow the kept ones.
- That a valid request gets an answer. Generated requests get no 500, and test/largest.py sends the
  largest inputs. Overflow is checked as the program runs.

The access test leaves one "Not tested" note, on `PUT /menus/:id`. It can't make up every kind of tile,
since a tile's type contains itself. That route is proved to be head office's whatever its body, and a
plain test sends it each kind of tile.
