// The shortcuts that would have saved a store's shoppers the most taps over a season.
import error
import json { Json }
import server/db
import server/http
import server/verbs { Verbs }
import ./access { AtStore, Item }
import ./layout
import ./menus
import ./names { Name, Plu }
import ./savings { Sale, taps_spent }
import ./screens { Screen, fits, shows }
import ./shortcuts { has_no_repeats }
import ./store_layouts { Setup }
import ./tiles { Menu, PageSize, reaches }
import ./weekly_sales { Day, Season, Totals }

pub fn add_routes(edit router: http.Router<Text>) {
  router.read("GET /stores/:store/proposal", show_proposal)
}

// A sale for each item in the range, which is 0 if it didn't sell.
fn sales_in_range(setup: Setup, totals: Totals) -> List<Sale> {
  claim has_no_repeats(result)
  claim result.map(sale => sale.plu) == setup.range.keys()
  claim every sale in result { sale.count == (totals.counts.get(sale.plu) else 0) }

  setup.range.keys().map(plu => Sale { plu, count: totals.counts.get(plu) else 0 })
}

// A store's home menu without shortcuts, and with them.
data Plan { before: Menu, after: Menu, proposal: shortcuts.Proposal }

fn plan(setup: Setup, totals: Totals, limit: Size) -> Plan {
  spec page_size = setup.design.tiles_per_page
  spec sales = sales_in_range(setup, totals)
  claim result.before == layout.for_store(setup.design.home(), setup.range.keys())
  claim result.proposal == shortcuts.propose(result.before.tiles, page_size, sales, limit)
  claim every plu: Plu { reaches(result.after.tiles, plu) == setup.range.has(plu) }
  claim result.proposal.savings.taps_saved
    == taps_spent(result.before.tiles, page_size, sales)
      - taps_spent(result.after.tiles, page_size, sales)
  claim result.after.name == result.before.name and not result.after.is_pinned
  claim shortcuts.only_adds(result.before.tiles, result.after.tiles, result.proposal.shortcuts)

  before = layout.for_store(setup.design.home(), setup.range.keys())
  proposal = shortcuts.propose(
    before.tiles,
    setup.design.tiles_per_page,
    sales_in_range(setup, totals),
    limit,
  )
  after = Menu { name: before.name, tiles: proposal.home }
  Plan { before, after, proposal }
}

data ItemSaving {
  plu: Plu,
  name: Name,
  sales: Size,
  taps_before: Int,
  taps_after: Int,
  taps_saved: Int,
}

data Report is Json {
  weeks: Int,
  shortcuts: List<Item>,
  taps_before: Int,
  taps_after: Int,
  taps_saved: Int,
  items: List<ItemSaving>,
  not_in_range: List<Sale>,
  tiles_per_page: PageSize,
  home: Screen,
}

fn report(setup: Setup, totals: Totals, plan: Plan) -> Report {
  spec saved = plan.proposal.savings
  claim fits(result.home, setup.design.tiles_per_page)
  claim shows(result.home, plan.after, setup.design.tiles_per_page)
  claim result.shortcuts.map(item => item.plu) == plan.proposal.shortcuts
  claim result.taps_before == saved.taps_before
    and result.taps_after == saved.taps_after
    and result.taps_saved == saved.taps_saved
  claim result.items.size == saved.lines.size
  claim every at, item in result.items {
    saved.lines[at] == savings.Line {
      plu: item.plu,
      sales: item.sales,
      taps_before: item.taps_before,
      taps_after: item.taps_after,
      taps_saved: item.taps_saved,
    }
  }

  proposal = plan.proposal
  Report {
    weeks: totals.weeks,
    shortcuts: proposal.shortcuts.map(plu => Item { plu, name: setup.range[plu] }),
    taps_before: proposal.savings.taps_before,
    taps_after: proposal.savings.taps_after,
    taps_saved: proposal.savings.taps_saved,
    items: proposal.savings.lines.map(line => ItemSaving {
      plu: line.plu,
      name: setup.range[line.plu],
      sales: line.sales,
      taps_before: line.taps_before,
      taps_after: line.taps_after,
      taps_saved: line.taps_saved,
    }),
    not_in_range: totals.counts.filter_map((plu, count) => if setup.range.has(plu) {
      none
    } else {
      Sale { plu, count }
    }),
    tiles_per_page: setup.design.tiles_per_page,
    home: screens.show(plan.after, setup.design.tiles_per_page, setup.range),
  }
}

data Wanted is http.Query { from: Day, to: Day, max_shortcuts: Size? = none }

fn show_proposal(at: AtStore, request: http.Request, wanted: Wanted) -> http.Response {
  if wanted.to < wanted.from {
    fail error.bad_request("the season ends before it begins", code: "bad_season")
  }

  season = Season { from: wanted.from, to: wanted.to }
  (setup, totals) = db.snapshot(
    tx => (store_layouts.read_setup(edit tx, at), weekly_sales.totals(edit tx, at, season))
  )

  limit = wanted.max_shortcuts else setup.design.tiles_per_page
  http.json(
    200,
    request.compute(() => menus.to_json(report(setup, totals, plan(setup, totals, limit)))),
  )
}
