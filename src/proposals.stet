// The shortcuts that would have saved a store's shoppers the most taps over a season.
import error
import server/db
import server/http
import server/verbs { Verbs }
import ./access { AtStore }
import ./items
import ./proposal_query { Wanted }
import ./reports { can_keep, report }
import ./setups
import ./tile_json
import ./weekly_sales { Season }

pub fn add_routes(edit router: http.Router<Text>) {
  router.read("GET /stores/:store/proposal", show_proposal)
}

fn show_proposal(at: AtStore, request: http.Request, wanted: Wanted) -> http.Response {
  // The reply is the report on what was read, for the season and the options that were asked for.
  claim before weekly_sales.totals(_, _, season) {
    season.from == wanted.from and season.to == wanted.to
  }

  // It reads one store's sales, and the rest is this store's own, even if those are borrowed.
  claim before access.unchecked_sales(store_id) { store_id == (wanted.sales_from else at.store_id) }
  claim before setups.read_setup(_, own) { own.store_id == at.store_id }

  claim before report(setup, totals, limit, kept) {
    (any setups.read_setup(_, _) returned found { identical(found, setup) })
      and (any weekly_sales.totals(_, _, _) returned found { identical(found, totals) })
      and limit == (wanted.max_shortcuts else setup.design.tiles_per_page)
      and kept == (wanted.keep?.list else [])
  }

  claim if succeeds {
    any report(_, _, _, _) returned made {
      identical(result, http.json(200, tile_json.encode(made)))
    }
  }

  proposal_query.check_names(request)
  if wanted.to < wanted.from {
    fail error.bad_request("the season ends before it begins", code: "bad_season")
  }

  keep = wanted.keep?.list else []
  items.check_no_repeats(keep)

  season = Season { from: wanted.from, to: wanted.to }
  source = wanted.sales_from else at.store_id
  (setup, totals) = db.snapshot(
    tx => (setups.read_setup(edit tx, at), weekly_sales.totals(edit tx, at, season, source))
  )

  limit = wanted.max_shortcuts else setup.design.tiles_per_page
  http.json(200, request.compute(() => {
    if not can_keep(setup, limit, keep) {
      fail error.new(422, "the items to keep can't all be shortcuts", code: "cannot_keep")
    }

    tile_json.encode(report(setup, totals, limit, keep))
  }))
}
