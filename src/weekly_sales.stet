// How often a store rang each item up, week by week. A week goes by the date of its Monday.
import error
import json { Json }
import sql { Row }
import time { Date }
import server/db { Tx }
import server/http
import server/row
import server/verbs { Verbs }
import ./access { AtStore }
import ./items { max_items }
import ./names { Plu, Slug }
import ./turns

pub fn add_routes(edit router: http.Router<Text>) {
  router.query("GET /stores/:store/sales/:week", show_week)
  router.with(
    turns.route_options,
    group => group.write("PUT /stores/:store/sales/:week", save_week),
  )
}

// A Date may be in the year 0, which neither the calendar nor Postgres has.
pub type Day = Date where it.year >= 1

type WeeklyCount = Int where 0 <= it <= 1_000_000
data WeeklySale is Json, Row { plu: Plu, count: WeeklyCount }
type WeeklySales = List<WeeklySale> where it.size <= max_items
data Week is Json { sales: WeeklySales }

// Weeks that overlapped would count a day's sales twice.
fn check_is_monday(week: Date) {
  if week.weekday() != 1 {
    fail error.bad_request("a week goes by the date of its Monday", code: "not_a_monday")
  }
}

fn show_week(at: AtStore, edit tx: Tx, week: Day) -> Week {
  check_is_monday(week)
  Week {
    sales: tx.all<WeeklySale>(
      "select plu, count from {access.own_sales(at)} where week = {week} order by plu"
    ),
  }
}

const first_year = 2000

// A week begins up to 14 hours before it does in UTC. The bounds also limit what a store can save.
fn can_have_sales(week: Date, now: Moment) -> Bool {
  week.year >= first_year and week.start_of_day() <= now + 14h
}

data SaleRow is Row { store_id: Text, week: Date, plu: Plu, count: WeeklyCount }

// Replaces the week, so that sending it again never counts it twice. An item needn't be in the
// range, since that may have changed since.
fn save_week(at: AtStore, week: Day, sent: Week) {
  check_is_monday(week)
  if not can_have_sales(week, Clock.now()) {
    fail error.bad_request(
      "the week is before {first_year}, or hasn't begun",
      code: "week_out_of_range",
    )
  }

  plu_list = sent.sales.map(sale => sale.plu)
  items.check_no_repeats(plu_list)
  turns.upload(at, (tx, turn) => {
    items.check_in_catalog(edit tx, plu_list)

    rows = access.sales_to_edit(turn)
    tx.execute("delete from {rows} where week = {week}")
    _ = tx.insert_all(rows, sent.sales.map(sale => SaleRow {
      store_id: at.store_id,
      week,
      plu: sale.plu,
      count: sale.count,
    }))
  })
}

// The weeks whose Mondays are from one date to another, both included.
pub data Season { from: Day, to: Day }

// `weeks` counts those that have sales, so that a manager can tell if some are missing.
pub data Totals { weeks: Int, counts: Map<Plu, Size> }

data Total is Row { plu: Plu, count: Size }

// Adds up the sales of the store `source`, which is `at`'s own unless it's borrowing.
pub fn totals(edit tx: Tx, at: AtStore, season: Season, source: Slug) -> Totals {
  rows =
    access.sales_if_allowed(edit tx, at, source).where("week between {season.from} and {season.to}")
  sums = tx.all<Total>("select plu, sum(count) as count from {rows} group by plu order by plu")
  Totals {
    weeks: row.required(tx.one<Int>("select count(distinct week) from {rows}")),
    counts: Map.of(sums, total => (total.plu, total.count)),
  }
}
