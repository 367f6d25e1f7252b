// Saving a proposal's shortcuts gives a layout with exactly its pages and its taps.
part of reports

pub proof fn saving_gives_what_was_proposed(
  setup: Setup,
  totals: Totals,
  limit: Size,
  keep: [Plu],
  list: Map<Plu, Name>,
) {
  require can_keep(setup, limit, keep) and is_distinct(keep)
  claim if report(setup, totals, limit, keep) returns proposal
      and lay_out(Setup { ..setup, list }) returns adopted
      and list.keys() == proposal.shortcuts.map(item => item.plu) {
    adopted.home == proposal.home
      and adopted.shortcuts == proposal.shortcuts
      and adopted.items.size == proposal.items.size
      and every at, item in adopted.items {
        item.plu == proposal.items[at].plu and item.taps == proposal.items[at].taps_after
      }
  } by {
    screens.an_item_takes_one_count(report(setup, totals, limit, keep).home)
  }
}
