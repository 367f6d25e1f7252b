// A reply has a store's data as it was at one moment, even if that changes while it's being read.
import tasks
import server/scenarios { wait }
import ./produce {
  bananas, carrots, fuji, limes, menu_called, standard_menu, standard_range, standard_sales,
}
import ./scenes {
  StoreWrite, add_store, office, set_list, set_menu, set_sales, summer, uploads, with_menu,
  with_retry,
}

with scenarios

test "a proposal that's asked for during an upload has all of that week or none" {
  with_menu(standard_menu, () => {
    (leeds, path) =
      (add_store("leeds", standard_range, standard_sales), "/stores/leeds/proposal?{summer}")
    before = leeds.get(path).body
    replies = simulate(only: [], () => tasks.map_index(3, at => if at == 1 {
      set_sales(leeds, "leeds", "2026-06-08", [(4131, 500), (4562, 500)])
    } else {
      leeds.get(path)
    }))

    after = leeds.get(path).body
    expect replies[1].status() == 204 and after != before
    for at in [0, 2] {
      expect replies[at].body == before or replies[at].body == after
    }
  })
}

// Each thing that a layout or a proposal is worked out from.
type Change = write(StoreWrite) | menu | names

fn every_change() -> List<Change> {
  [Change.write(:details), :menu, :names] + uploads.map(write => Change.write(write))
}

// The sales are for a week that the store lacked, and the list has an item that the new range
// lacks, so that a reply shows each change whichever of them came first.
fn make_change(store: Str, change: Change) {
  reply = with_retry(() => match change {
    :write(write) => {
      sent: List<Int> = if write is :list { [fuji, bananas] } else { [bananas, limes, carrots] }
      write.send(office(), store, sent, week: "2026-06-08", menu: "winter")
    }
    :menu => office().put("/menus/standard", menu_called("Draft"))
    :names => office().post("/items", `{"items":[{"plu":4011,"name":"Plantains"}]}`)
  })

  expect reply.status() == if change is :write(write) { write.saved_status } else { 204 }
}

test "a proposal never has an edit to a menu that the store had already left" {
  with_menu(standard_menu, () => {
    leeds = add_store("leeds", standard_range, standard_sales)
    set_menu(menu_called("Winter"), "winter")
    (proposal, _) = simulate(
      only: [:slow],
      () => tasks.all(
        () => with_retry(() => leeds.get("/stores/leeds/proposal?{summer}")),
        () => {
          wait(10ms)
          for change in [Change.write(:details), :menu] { make_change("leeds", change) }
        },
      ),
    )

    expect proposal.text_at("home.name") is "Produce" | "Winter"
  })
}

// In one order or the other, any mix of before and after is a state that the store was never in.
test "a layout, a proposal or a list is of the store at one moment, however slow its queries" {
  set_time_limit(5m)
  path = each(
    "/stores/leeds/layout",
    "/stores/leeds/proposal?from=2026-06-01&to=2026-08-31",
    "/stores/leeds/shortcuts",
  )
  changes = if each(false, true) { every_change().reversed() } else { every_change() }
  with_menu(standard_menu, () => {
    leeds = add_store("leeds", standard_range, standard_sales)
    set_menu(menu_called("Winter"), "winter")
    _ = set_list(leeds, "leeds", [4629, 4048])
    first = leeds.get(path).body
    (reply, later) = simulate(
      only: [:slow],
      () => tasks.all(
        () => with_retry(() => leeds.get(path)),
        () => {
          wait(10ms)
          changes.map(change => {
            make_change("leeds", change)
            with_retry(() => office().get(path)).body
          })
        },
      ),
    )

    expect reply.status() == 200 and (reply.body == first or later.has(reply.body))
  })
}
