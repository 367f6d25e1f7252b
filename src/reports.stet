// Works out a proposal from what was read: its shortcuts, its pages and the taps that it saves.
part proofs/adopting

import json { Json }
import ./access { Item }
import ./names { Name, Plu }
import ./savings { ItemSaving, Sale }
import ./screens { Screen, fits, has_names, shows, takes }
import ./setups { Setup }
import ./shortcuts { can_all_show, has_no_repeats, includes, is_distinct }
import ./store_layouts { lay_out }
import ./taps
import ./tiles { Menu, PageSize }
import ./weekly_sales { Totals }

// A sale for each item in the range, which is 0 if it didn't sell.
fn sales_in_range(setup: Setup, totals: Totals) -> List<Sale> {
  claim has_no_repeats(result)
  claim result.map(sale => sale.plu) == setup.range.keys()
  claim every sale in result { sale.count == (totals.counts.get(sale.plu) else 0) }

  setup.range.keys().map(plu => Sale { plu, count: totals.counts.get(plu) else 0 })
}

pub data NamedSaving {
  plu: Plu,
  name: Name,
  sales: Size,
  taps_before: Int,
  taps_after: Int,
  taps_saved: Int,
}

fn named_savings(by_item: [ItemSaving], item_names: Map<Plu, Name>) -> List<NamedSaving> {
  claim result.size == by_item.size
  claim every at, item in result {
    item_names.get(item.plu) == item.name
      and by_item[at] == ItemSaving {
        plu: item.plu,
        sales: item.sales,
        taps_before: item.taps_before,
        taps_after: item.taps_after,
        taps_saved: item.taps_saved,
      }
  }

  claim result.sum(item => item.sales * item.taps_before)
    == by_item.sum(saving => saving.sales * saving.taps_before)
  claim result.sum(item => item.sales * item.taps_after)
    == by_item.sum(saving => saving.sales * saving.taps_after)
  claim result.sum(item => item.taps_saved) == by_item.sum(saving => saving.taps_saved)

  by_item.map(saving => NamedSaving {
    plu: saving.plu,
    name: item_names[saving.plu],
    sales: saving.sales,
    taps_before: saving.taps_before,
    taps_after: saving.taps_after,
    taps_saved: saving.taps_saved,
  })
}

pub data Report is Json {
  weeks: Int,
  shortcuts: List<Item>,
  taps_before: Int,
  taps_after: Int,
  taps_saved: Int,
  items: List<NamedSaving>,
  not_in_range: List<Sale>,
  tiles_per_page: PageSize,
  home: Screen,
}

// The sales that a proposal leaves out, because the store no longer has the item.
fn sales_not_in_range(setup: Setup, totals: Totals) -> List<Sale> {
  claim has_no_repeats(result)
  claim every sale: Sale {
    result.has(sale)
      == (totals.counts.get(sale.plu) == sale.count and not setup.range.has(sale.plu))
  }

  totals.counts.keys()
    .filter(plu => not setup.range.has(plu))
    .map(plu => Sale { plu, count: totals.counts[plu] })
}

pub fn can_keep(setup: Setup, limit: Size, keep: [Plu]) -> Bool {
  claim if setup.home() returns home and is_distinct(keep) {
    result == (keep.size <= limit and can_all_show(home.tiles, setup.design.tiles_per_page, keep))
  }

  keep.is_empty() or (keep.size <= limit and setup.would_show(keep) == keep)
}

pub fn report(setup: Setup, totals: Totals, limit: Size, keep: [Plu]) -> Report {
  proved require can_keep(setup, limit, keep) and is_distinct(keep)
  spec listed = setup.would_show(setup.list.keys())
  spec chosen = shortcuts.propose(
    setup.home().tiles,
    setup.design.tiles_per_page,
    sales_in_range(setup, totals),
    limit,
    listed,
    keep,
  )
  claim result.weeks == totals.weeks and result.not_in_range == sales_not_in_range(setup, totals)
  claim result.tiles_per_page == setup.design.tiles_per_page
  claim fits(result.home, result.tiles_per_page) and has_names(result.home, setup.range)

  // The pages are the store's own with the best shortcuts in place of its list, and each of those
  // takes one tap.
  claim result.shortcuts.map(item => item.plu) == chosen.shortcuts
  claim shows(
    result.home,
    Menu { name: setup.home().name, tiles: chosen.home },
    result.tiles_per_page,
  )
  claim every item in result.shortcuts {
    setup.range.get(item.plu) == item.name and takes(result.home, item.plu, 1)
  }

  // A store's list could have them all, and would show them all.
  claim is_distinct(chosen.shortcuts) and chosen.shortcuts.size <= result.tiles_per_page
  claim setup.would_show(chosen.shortcuts) == chosen.shortcuts

  // Each item in the range is listed. Its taps before are those on the pages of the store's layout,
  // and its taps after are those on the pages of this same reply.
  claim result.items.map(item => item.plu) == setup.range.keys()
  claim every item in result.items {
    setup.range.get(item.plu) == item.name
      and item.sales == (totals.counts.get(item.plu) else 0)
      and takes(result.home, item.plu, item.taps_after)
      and item.taps_saved == item.sales * (item.taps_before - item.taps_after)
  }

  claim if lay_out(setup) returns current {
    every item in result.items { takes(current.home, item.plu, item.taps_before) }
  }

  claim result.taps_before == result.items.sum(item => item.sales * item.taps_before)
  claim result.taps_after == result.items.sum(item => item.sales * item.taps_after)
  claim result.taps_saved == result.items.sum(item => item.taps_saved)
  claim result.taps_saved == result.taps_before - result.taps_after
  claim result.taps_saved == chosen.savings.taps_saved
  claim if listed.size <= limit and includes(listed, keep) {
    result.taps_saved > 0 or (result.taps_saved == 0 and chosen.shortcuts == listed)
  }

  page_size = setup.design.tiles_per_page
  (plain, shown) = setup.home_and_shown()
  proposal =
    shortcuts.propose(plain.tiles, page_size, sales_in_range(setup, totals), limit, shown, keep)

  // `taps_before` is counted on the same tiles as the layout's pages show.
  prove every saving in proposal.savings.by_item {
    taps.taps_to(shortcuts.changed_by(plain.tiles, shown), page_size, saving.plu)
      == saving.taps_before
  }

  home = screens.show(Menu { name: plain.name, tiles: proposal.home }, page_size, setup.range)
  Report {
    weeks: totals.weeks,
    shortcuts: setup.named(proposal.shortcuts),
    taps_before: proposal.savings.taps_before,
    taps_after: proposal.savings.taps_after,
    taps_saved: proposal.savings.taps_saved,
    items: named_savings(proposal.savings.by_item, setup.range),
    not_in_range: sales_not_in_range(setup, totals),
    tiles_per_page: page_size,
    home,
  }
}
