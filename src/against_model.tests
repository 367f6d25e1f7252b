// The whole server against model.tests.
import random
import server/scenarios { TestClient }
import ./menus
import ./model
import ./names { Plu }
import ./produce { Weeks, standard_menu }
import ./samples
import ./scenes {
  add_numbered_items, add_store, ints_in, is_refused, office, sales_json, set_list, set_menu,
  set_range, set_sales, set_weeks, stores_rows, taps_in, texts_in, with_menu,
}
import ./tile_json

with scenarios

const store_ids: List<Text> = ["leeds", "york"]

const mondays: List<Text> = ["2025-12-29", "2026-01-05", "2026-01-12"]

// A season may begin or end on a Monday, or on the day before or after one.
const season_days: List<Text> = [
  "2025-12-29", "2025-12-30", "2026-01-04", "2026-01-05", "2026-01-12",
]

data ModelStore {
  range: List<Plu> = [],
  list: List<Plu> = [],
  weeks: Map<Text, List<(Int, Int)>> = Map(),
}

fn ModelStore.every_week(self) -> Weeks {
  mondays.map(monday => (copy monday, @weeks.get(monday) else []))
}

fn keeping(path: Str, keep: [Plu]) -> Text { "{path}&keep={keep.map(plu => "{plu}").join(",")}" }

// Head office asks for the store's proposal from the other store's sales. Then those are copied in,
// and the store has to get the same reply without the option. Its own are put back afterward.
fn check_borrowing(stores: [ModelStore], at: Int, edit rng: random.Rng) {
  (id, days) = (store_ids[at], [rng.below(5), rng.below(5)].sorted())
  season = "from={season_days[days[0]]}&to={season_days[days[1]]}"
  path = keeping(
    "/stores/{id}/proposal?{season}&max_shortcuts={rng.below(4)}",
    samples.random_list(edit rng, 1),
  )

  before = stores_rows()
  borrowed = office().get("{path}&sales_from={store_ids[1 - at]}")
  expect borrowed.status() == 200 or is_refused(borrowed, 422, "cannot_keep")
  expect stores_rows() == before

  set_weeks(office(), id, stores[1 - at].every_week())
  expect office().get(path).body == borrowed.body
  set_weeks(office(), id, stores[at].every_week())
}

fn check_store(
  manager: TestClient,
  id: Str,
  store: ModelStore,
  design: menus.Design,
  edit rng: random.Rng,
) {
  (range, page_size) = (store.range.sorted(), design.tiles_per_page)
  home = model.home_for(design.tiles, range)
  list = manager.get("/stores/{id}/shortcuts")
  expect ints_in(list, "items", "plu") == store.list
  expect texts_in(list, "items", "status") == model.statuses(home, page_size, store.list)

  shown = model.shown(home, page_size, store.list)
  current = model.with_shortcuts(home, shown)
  layout = manager.get("/stores/{id}/layout")
  expect ints_in(layout, "shortcuts", "plu") == shown
  expect ints_in(layout, "items", "plu") == range
  expect range.map(plu => model.taps(current, page_size, plu))
    == taps_in(layout).map(taps => some(taps))

  days = [rng.below(5), rng.below(5)].sorted()
  (from, to, limit) = (season_days[days[0]], season_days[days[1]], rng.below(4))
  var sold = Map<Int, Int>(), weeks = 0
  for monday, sales in store.weeks {
    if monday < from or monday > to or sales.is_empty() { continue }
    weeks += 1
    for (plu, count) in sales { sold.get_or_insert(plu, 0) += count }
  }

  counts = range.map(plu => (plu, sold.get(plu) else 0))
  path = "/stores/{id}/proposal?from={from}&to={to}&max_shortcuts={limit}"
  var keep = samples.random_list(edit rng, 2)
  if keep.size > limit or model.shown(home, page_size, keep) != keep {
    expect is_refused(manager.get(keeping(path, keep)), 422, "cannot_keep")
    keep.clear()
  }

  best = model.best_choice(home, page_size, counts, limit, shown, keep)
  proposal = manager.get(keeping(path, keep))
  expect proposal.int_at("weeks") == weeks
  expect ints_in(proposal, "items", "sales") == counts.map(sale => sale.1)
  expect proposal.json_at("not_in_range") == sales_json(
    sold.map((plu, count) => (plu, count)).filter(sale => not range.has(Plu(sale.0))).sorted()
  )
  expect ints_in(proposal, "shortcuts", "plu") == best
  expect proposal.int_at("taps_saved")
    == model.total_taps(current, page_size, counts)
      - model.total_taps(model.with_shortcuts(home, best), page_size, counts)

  // Saving the proposal gives its pages and its taps. Then the store's own list is put back.
  expect set_list(manager, id, best).status() == 200
  adopted = manager.get("/stores/{id}/layout")
  for field in ["home", "shortcuts"] { expect adopted.json_at(field) == proposal.json_at(field) }
  expect taps_in(adopted) == ints_in(proposal, "items", "taps_after")
  expect set_list(manager, id, store.list).body == list.body
}

// The proofs start from what was read from the database. This covers the way there and back.
test "two stores' layouts and proposals follow what was sent" (seed: u64) {
  set_time_limit(5m)
  with_menu(standard_menu, () => {
    var rng = random.new(seed)
    _ = add_numbered_items(8)
    managers = store_ids.map(id => add_store(id))
    var stores = store_ids.map(_ => ModelStore {})

    for _ in 0..3 {
      // A list is saved ahead of the changes to the menu and the range.
      lister = rng.below(2)
      stores[lister].list = samples.random_list(edit rng, 6)
      expect set_list(managers[lister], store_ids[lister], stores[lister].list).status() == 200

      design = menus.Design {
        name: "Home",
        tiles_per_page: 1 + rng.below(4),
        tiles: samples.random_tiles(edit rng),
      }

      set_menu(tile_json.encode(design))
      for _ in 0..5 {
        at = rng.below(2)
        var sales = samples.random_sales(edit rng).map(((plu, count)) => (Int(plu), count))
        rng.shuffle(edit sales)
        if rng.below(3) == 0 {
          stores[at].range = sales.map(sale => Plu(sale.0))
          expect set_range(managers[at], store_ids[at], stores[at].range).status() == 204
        } else {
          monday = mondays[rng.below(3)]
          if rng.below(6) == 0 { sales.clear() }
          expect set_sales(managers[at], store_ids[at], monday, sales).status() == 204
          stores[at].weeks[monday] = sales
        }
      }

      for at, store in stores {
        check_store(managers[at], store_ids[at], store, design, edit rng)
      }

      check_borrowing(stores, rng.below(2), edit rng)
    }
  })
}
