// The items that a store wants as shortcuts, in order of priority. Their statuses aren't saved, so
// they follow the menu and the range.
import json { Json }
import sql { Row }
import server/db { Tx }
import server/http
import server/verbs { Verbs }
import ./access { AtStore }
import ./names { Name, Plu }
import ./replacing
import ./setups { Setup, read_setup }
import ./statuses { Status, shown_of, status_for }
import ./tags { Tag, WithTag }
import ./turns

pub fn add_routes(edit router: http.Router<Text>) {
  router.query("GET /stores/:store/shortcuts", show_list)
  router.with(turns.route_options, group => group.write("PUT /stores/:store/shortcuts", save_list))
}

data Entry { plu: Plu, name: Name, status: Status }
data ShortcutList is Json { items: List<Entry> }

fn describe(setup: Setup) -> ShortcutList {
  claim result.items.map(entry => entry.plu) == setup.list.keys()
  claim every at, entry in result.items {
    (home, page_size) = (setup.home().tiles, setup.design.tiles_per_page)
    taken = shown_of(home, page_size, setup.range, setup.list.keys()[..at]).size
    setup.list.get(entry.plu) == entry.name
      and entry.status == status_for(home, page_size, setup.range, entry.plu, taken)
  }

  plu_list = setup.list.keys()
  found = statuses.of(setup.home().tiles, setup.design.tiles_per_page, setup.range, plu_list)
  ShortcutList {
    items: List.filled_by(plu_list.size, at => Entry {
      plu: plu_list[at],
      name: setup.list[plu_list[at]],
      status: found[at],
    }),
  }
}

// It leaves out the names and statuses, which other requests change.
fn tag_of(edit tx: Tx, at: AtStore) -> Tag {
  plu_list = tx.all<Plu>("select plu from {access.shortcuts(at)} order by position")
  tags.of(tags.revision(edit tx, at, :list), plu_list)
}

fn show_list(at: AtStore, edit tx: Tx) -> WithTag<ShortcutList> {
  claim if succeeds {
    any read_setup(_, _) returned setup { identical(result.reply, describe(setup)) }
  }

  WithTag { reply: describe(read_setup(edit tx, at)), tag: tag_of(edit tx, at) }
}

const max_listed = 100

type ListItems = List<Plu> where it.size <= max_listed
data NewList is Json { items: ListItems }
data ShortcutRow is Row { store_id: Text, position: Int, plu: Plu }

fn save_list(at: AtStore, request: http.Request, list: NewList) -> ShortcutList {
  claim if succeeds {
    any read_setup(_, _) returned setup { identical(result, describe(setup)) }
  }

  replacing.replace(
    at,
    request,
    :list,
    list.items,
    tx => tag_of(edit tx, at),
    (tx, turn) => {
      rows = access.shortcuts_to_edit(turn)
      tx.execute("delete from {rows}")
      _ = tx.insert_all(rows, List.filled_by(list.items.size, position => ShortcutRow {
        store_id: at.store_id,
        position,
        plu: list.items[position],
      }))

      // It's still this request's turn, so the store's range and choice of menu can't change.
      describe(read_setup(edit tx, at))
    },
  )
}
