# Fewer Taps to Bananas

Loose fruit has no barcode, so shoppers at a self-checkout hunt for it through nested picture menus. This
service measures those menus against a store's real sales, and proposes the changes that would have saved
its shoppers the most effort. It's for a chain's head office and its store managers, who call it over
HTTP, and it keeps its data in Postgres.

## The words that it uses
- An **item** is a kind of produce. It goes by its price look-up number, or **PLU**, such as 4011 for bananas.
- A **menu** is a set of picture **tiles**, shown a page at a time. A tile rings up an item or opens another
  menu, and shoppers start at the **home menu**. Head office keeps the items and the menus.
- A **tap** is one touch of the screen, on a tile or to turn a page. An item's taps are counted by the
  shortest route to it.
- A **pin** is head office's mark on a tile that must keep its page and position. It only holds the tile
  within its own menu, so an unpinned menu above it can still move.
- A store's **range** is the items that it sells now. Each store sends its range and its weekly sales.
- A **shortcut** is an extra tile for an item on the first page of the home menu. It pushes the unpinned
  tiles back, perhaps onto a later page. A store's **list** is the items that it wants as shortcuts.
- A store's **layout** is what its checkouts show: head office's menu, cut down to its range, with its shortcuts.
- A **proposal** is the list that would have saved the most taps over a **season**, which is any span of
  dates. A store adopts a proposal by saving it as its list.

## Trying it
You need `stet`, `openssl`, and `curl` 7.82 or later. Paste this into a shell at the top of the project. It
starts the service on a new, empty database, and waits for it. Head office then adds three items, a menu,
a store and its manager. The manager sends a range and a week's sales, asks for a proposal and adopts it.

    stet build
    export ADMIN_TOKEN=$(openssl rand -hex 16)
    DATA=$(mktemp -d) kit/bin/with-database tmp/main &
    url=127.0.0.1:8080 office="Authorization: Bearer $ADMIN_TOKEN"
    curl -s -o /dev/null --retry 60 --retry-delay 1 --retry-connrefused $url/healthz

    curl -s $url/items -H "$office" --json '{"items": [{"plu": 4011, "name": "Bananas"},
      {"plu": 4048, "name": "Limes"}, {"plu": 4562, "name": "Carrots"}]}'
    curl -s -X PUT $url/menus/standard -H "$office" --json '{"name": "Produce", "tiles_per_page": 2,
      "tiles": [
        {"type": "menu", "name": "Fruit", "tiles": [
          {"type": "item", "plu": 4048, "is_pinned": true}, {"type": "item", "plu": 4011}]},
        {"type": "menu", "name": "Roots", "tiles": [{"type": "item", "plu": 4562}]}]}'
    curl -s -X PUT $url/stores/leeds -H "$office" --json '{"name": "Leeds", "menu": "standard"}'
    token=$(curl -s $url/stores/leeds/managers -H "$office" --json '{"name": "ann"}' | cut -d'"' -f4)

    leeds=$url/stores/leeds ann="Authorization: Bearer $token"
    curl -s -X PUT $leeds/range -H "$ann" --json '{"items": [4011, 4048, 4562]}'
    curl -s -X PUT $leeds/sales/2026-06-01 -H "$ann" --json '{"sales": [
      {"plu": 4011, "count": 100}, {"plu": 4048, "count": 7}, {"plu": 4562, "count": 30}]}'
    curl -s -w '\n' "$leeds/proposal?from=2026-06-01&to=2026-08-31&max_shortcuts=1" -H "$ann"
    curl -s -w '\n' -X PUT $leeds/shortcuts -H "$ann" --json '{"items": [4011]}'

Among the service's log lines, you get two replies. The first is the proposal, shown here with line breaks:

    {"weeks":1,"shortcuts":[{"plu":4011,"name":"Bananas"}],
     "taps_before":244,"taps_after":174,"taps_saved":70,
     "items":[
      {"plu":4011,"name":"Bananas","sales":100,"taps_before":2,"taps_after":1,"taps_saved":100},
      {"plu":4048,"name":"Limes","sales":7,"taps_before":2,"taps_after":2,"taps_saved":0},
      {"plu":4562,"name":"Carrots","sales":30,"taps_before":1,"taps_after":2,"taps_saved":-30}],
     "not_in_range":[],"tiles_per_page":2,
     "home":{"name":"Produce","is_pinned":false,"pages":[
      [{"type":"item","plu":4011,"name":"Bananas","is_pinned":false},
       {"type":"menu","name":"Fruit","is_pinned":false,"pages":[
        [{"type":"item","plu":4048,"name":"Limes","is_pinned":true},
         {"type":"item","plu":4011,"name":"Bananas","is_pinned":false}]]}],
      [{"type":"item","plu":4562,"name":"Carrots","is_pinned":false}]]}}

A shortcut to Bananas saves 100 taps, but pushes Carrots onto the second page, which costs 30. The second
reply says that the shortcut is now in the store's layout:

    {"items":[{"plu":4011,"name":"Bananas","status":"shown"}]}

To stop the service and its database, run `kill $!`.

## Settings
In real use, tmp/main runs by itself, and takes these from its environment.

| Name | What it is |
|-|-|
| `DATABASE_URL` | A database on Postgres 14 or later, such as `postgres://localhost/taps`. The service creates its own tables |
| `ADMIN_TOKEN` | Head office's token. The service won't start without one of at least 16 bytes |
| `HOST`, `PORT` | Where it listens, which is 127.0.0.1 and 8080 by default |
| `HOSTS` | Any public names that it's called by |

## Routes
"Store" means head office or one of that store's managers. Each `PUT` replaces what was there.

| Route | Who | What |
|-|-|-|
| `POST /items` | Head office | Adds or renames items |
| `PUT /menus/:id` | Head office | A tree of tiles of the types `item`, `menu` and `blank`. One that `is_pinned` keeps the place that it has in its list, and blanks can pad that out |
| `GET /items`, `/menus`, `/menus/:id` | Anyone signed in | Reads those |
| `PUT /stores/:store` | Head office | A store's `name` and `menu` |
| `POST /stores/:store/managers` | Head office | Returns a new token for the manager with that `name`, and ends their last one |
| `GET /stores/:store/managers`, `DELETE /stores/:store/managers/:name` | Head office | Lists or removes managers |
| `GET /stores`, `/stores/:store` | Store | Reads stores |
| `PUT` or `GET /stores/:store/range` | Store | The items that it sells |
| `PUT` or `GET /stores/:store/sales/:monday` | Store | How many times each item was rung up in that week |
| `PUT` or `GET /stores/:store/shortcuts` | Store | Its list of up to 100 `items`, in order of priority. Both answer with each one's `status` |
| `GET /stores/:store/layout` | Store | Its pages in `home`, the `shortcuts` that are shown there, the taps to its `items`, and those that are `not_in_menu` |
| `GET /stores/:store/proposal?from=&to=` | Store | The best `shortcuts` for the weeks whose Mondays are in those dates, both included |
| `GET /healthz` | Anyone | Whether it's up |

The items, menus, stores and managers are listed as `{"items": […], "next": …}`. Pass `next` as `?after=`
for more. An error is `{"error": …}`, often with a `code` or a `field`.

### Layouts
Items that a store sells and its menu lacks go, in order of PLU, at the end of the home menu's first submenu
that's named exactly "Other", which keeps its pin. If there's none, they get a new "Other" at the end of the
home menu. **An "Other" that's deeper in the menu doesn't count,** even if skipping brings it onto the home
menu. The service then removes empty branches, skips menus with a single choice, and leaves out unpinned
tiles that repeat an item in the same menu. The shortcuts go in last, in the list's order.

A listed item's status is the first of these that fits, by the store's menu and range at that moment:
`not_in_range`, `already_pinned` if it has a pinned tile on the home menu's first page, `no_room` if the
shown items ahead of it fill that page's unpinned slots, or `shown`.

### Proposals
A proposal takes three options, and any other name gets 400.
- `max_shortcuts` limits the shortcuts. Otherwise only the room on the first page does.
- `keep=4051,4048` names items that must be among them. If they're over the limit, or wouldn't all be shown
  as a list, the answer is 422 with the code `cannot_keep`.
- `sales_from=york` borrows that store's sales, as for a store that has just opened. The menu, range and
  list are still the store's own. An empty value, or the store's own id, is the same as none. One that can't
  be an id gets 400, and one that names no store gets 422 with the code `unknown_store`. **Only head office
  can borrow,** since the reply shows the other store's sales. A manager who names another store gets that
  same 422.

The season's sales are set against today's menu and range, so send the coming season's range first. `weeks`
says how many weeks had sales, and `not_in_range` has the sales of items that the store no longer has. The
saving is measured from the layout with its shown shortcuts, so it can be negative if `keep` or the limit
rules those out.

A proposal is a whole list, to replace the store's. **Saving it drops the listed items that are out of the
range for now,** so their shortcuts won't come back with them. To keep them, add them to the list that you save.

### Editing at the same time
A `GET` of a range, a list or a menu has a tag in its `ETag` header, which only a `PUT` of that same thing
changes. Send it back as `If-Match`, and your `PUT` is only saved if nobody else's has been since.
`If-Match: *` asks that the thing exists, and `If-None-Match: *` that it doesn't. A store's range and list
always exist. If the condition doesn't hold, and nothing else is wrong, the answer is 412 with the code
`precondition_failed`, and nothing is saved. Other requests ignore those headers, so a `GET` never gets 304.

**Without those headers, the last `PUT` wins.** Builds from before there were tags ignore them, so **tags only
protect an edit once every running copy of the service has them.**

### Limits
A body may have 2 MB, a range or another upload 5,000 items, and a menu 10,000 tiles on 20 levels, with up
to 100 to a page. At those sizes, a proposal from a year of sales, borrowed or not, takes 0.3 to 0.6 seconds.

One store's uploads take turns, and other stores are served meanwhile. One that has waited five minutes gets
503, and isn't saved. Each keeps its body in memory as it waits. Managers have no quota, so **many large
proposals at once can slow other stores.**

## Backing up and restoring
You can back up while the service is running:

    pg_dump -Fc -f taps.dump taps

To restore, stop every copy of the service. Then, as the service's own database user, restore into a new
database and mark it as restored. `createdb` needs a user who may create databases. If the service's user
may not, have one who may run `createdb -O USER restored` in place of the first line.

    createdb restored
    pg_restore --exit-on-error -d restored taps.dump
    psql -d restored -v ON_ERROR_STOP=1 <<'SQL'
    do $$ begin
      if to_regclass('st_origin') is not null then
        update st_origin set is_copy = true;
      else
        delete from manager;
      end if;
    end $$
    SQL

Start the service with `DATABASE_URL` naming that database. A backup can't say who has left since, so
that first start removes every manager, and nothing else. Head office then issues new tokens. An ordinary
restart or upgrade removes nobody.

**If you skip the mark, every token in the backup works again,** even a removed manager's. So mark the data
after any other kind of restore too, such as from a snapshot, before the service starts. Builds from before
there was a mark ignore it, so don't start one on restored data. Their backups have nowhere to put it, which
is why the step then removes the managers itself.

## What's proved
These hold for any menu, range, list and sales totals that were fetched, whenever an answer is given.
- Every item in the range can be reached, and no other. No page holds more tiles than fit.
- A pinned tile that leads to an item in the range keeps its place in its own menu. If it opened a menu
  with a single, unpinned choice, that choice is there instead.
- Before the shortcuts go in, a layout is head office's menu with just the changes under "Layouts" above,
  and no item takes more taps than it did there. src/layout_rules.stet has the exact words.
- Each listed item has the first status that fits. Shortcuts are all that a list or a proposal adds, and
  each takes one tap.
- The taps in a reply are the fewest that a shopper needs on its pages. A saving is exactly the taps before
  less the taps after, weighted by sales, over the whole range.
- No choice of shortcuts that fits, and that meets `keep` and the limit, saves more than the proposal. If
  the shown shortcuts meet those, a proposal either saves taps or is those same shortcuts.
- Adopting a proposal gives exactly its pages and its taps, while the menu and range stay the same. Asking
  for one writes nothing.

These hold for every route, including any that's added. They trust the server library to check tokens and roles.
- Every route but `/healthz` needs a token, and only `ADMIN_TOKEN` signs in as head office.
- Only head office can write, apart from a store's range, sales and list. Only a list's `PUT` writes to it.
- A manager is let in to no store but the one that was found to be theirs. A request only asks for the range,
  sales and list of the store that it was let in to, except that head office may borrow sales for a proposal.

`stet prove --list-claims` prints every claim in full.

## What's only tested
- All of the SQL is only tested, including finding a manager's store and picking out its rows. So it's only
  tested that a manager never sees or changes another store's data, and no test of that looks at timing. The
  same goes for borrowed sales giving the same proposal as a store's own would.
- So is all that depends on the order of events: that a reply has its data from one moment, that an ended
  token saves nothing more, that tags protect an edit, and that waiting uploads hold no other store up.
- So is a restore. test/restore.py restores real backups, and marks them with the SQL above.
- So are reading requests, refusing bad ones and writing JSON, and the order of a reply's items, of the
  unlisted items in "Other", and of the shortcuts that follow the kept ones.
- That leaving out repeats adds no tap is proved for one menu at a time, and only tested for a whole layout.
- That a valid request gets an answer is tested with generated requests, and with the largest inputs.
  Overflow is checked as the program runs.

`stet test --scripts` runs the tests. It leaves one "Not tested" note, on `PUT /menus/:id`, because the access
test can't make up every kind of tile. That route is proved to be head office's whatever its body, and a
plain test sends it each kind.
