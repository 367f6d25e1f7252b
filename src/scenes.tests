// What the tests of the whole server share: its callers, their requests, the set-up of
// a store, and ways to read a reply.
import json
import server/scenarios { Reply, TestClient, as_user }
import server/test_db
import ./main { with_server }
import ./produce { Weeks, catalog, numbered_items }

// ## Callers

pub const admin_token: Str = "the admin's token for tests"

fn with_token(name: Str, token: Str) -> TestClient {
  as_user(name).with_header("authorization", "Bearer {token}")
}

pub fn office() -> TestClient { with_token("head office", admin_token) }

pub fn add_manager(store: Str, name: Str) -> TestClient {
  issued = office().post("/stores/{store}/managers", json.object().put("name", name).finish())
  with_token(name, issued.text_at("token"))
}

pub type Ending = replaced | removed

// Ends the token of the manager that `add_store` returned.
pub fn end_token(store: Str, ending: Ending) {
  match ending {
    :replaced => _ = add_manager(store, "{store}-manager")
    :removed => expect office().delete("/stores/{store}/managers/{store}-manager").status() == 204
  }
}

// ## Requests

pub fn set_range(client: TestClient, store: Str, plu_list: [Int]) -> Reply {
  client.put("/stores/{store}/range", "\{\"items\":{plu_list}}")
}

pub fn set_list(client: TestClient, store: Str, plu_list: [Int]) -> Reply {
  client.put("/stores/{store}/shortcuts", "\{\"items\":{plu_list}}")
}

pub fn sales_json(sales: [(Int, Int)]) -> Text {
  entries = sales.map(((plu, count)) => json.object().put("plu", plu).put("count", count).finish())
  "[{entries.join(",")}]"
}

pub fn set_sales(client: TestClient, store: Str, week: Str, sales: [(Int, Int)]) -> Reply {
  client.put("/stores/{store}/sales/{week}", "\{\"sales\":{sales_json(sales)}}")
}

// Every write that takes a store's turn. A manager may send the uploads, and nothing else that
// writes, as a claim in main.stet has it.
pub table StoreWrite | is_upload: Bool | saved_status: Int {
  details            | false           | 204
  range              | true            | 204
  sales              | true            | 204
  list               | true            | 200
}

pub const uploads: List<StoreWrite> = StoreWrite.all.filter(write => write.is_upload)

// An upload lists `items`, with one sale of each in `week`. The details put the store on `menu`.
pub fn StoreWrite.send(
  self,
  client: TestClient,
  store: Str,
  items: [Int],
  week: Str = "2026-06-01",
  menu: Str = "standard",
) -> Reply {
  match self {
    :details =>
      client.put("/stores/{store}", json.object().put("name", "New").put("menu", menu).finish())
    :range => set_range(client, store, items)
    :sales => set_sales(client, store, week, items.map(plu => (plu, 1)))
    :list => set_list(client, store, items)
  }
}

pub const summer: Str = "from=2026-06-01&to=2026-08-31"

// Asks for the summer's proposal. `options` is the rest of the query, such as "&keep=4011".
pub fn proposal_for(store: Str, options: Str = "", client: TestClient = office()) -> Reply {
  client.get("/stores/{store}/proposal?{summer}{options}")
}

const most_faults = 3  // in one run of a simulation

// A transaction that's held up for over 3 seconds is rolled back, and its caller is told to retry.
pub fn with_retry(send: fn() -> Reply) -> Reply {
  var reply = send()
  for _ in 0..most_faults {
    if reply.status() == 503 { reply = send() }
  }

  reply
}

// ## Setting up

// Adds the items from 1 to `count`, and returns their PLUs.
pub fn add_numbered_items(count: Size) -> List<Int> {
  numbers = List.filled_by(count, at => at + 1)
  for batch in numbers.chunks(5_000) {
    expect office().post("/items", numbered_items(batch)).status() == 204
  }

  numbers
}

pub fn set_menu(menu: Str, id: Str = "standard") {
  expect office().put("/menus/{id}", menu).status() == 204
}

pub fn set_weeks(client: TestClient, store: Str, weeks: Weeks) {
  for (monday, sales) in weeks {
    expect set_sales(client, store, monday, sales).status() == 204
  }
}

// Runs the scene on a server that has the catalog, and this menu under the id "standard".
pub fn with_menu(menu: Str, scene: fn()) {
  with_server(() => {
    expect office().post("/items", catalog).status() == 204
    set_menu(menu)
    scene()
  })
}

// Adds a store that has that menu, and returns its manager, who has sent whatever is given here.
pub fn add_store(
  id: Str,
  range: [Int]? = none,
  sales: Weeks = [],
  list: [Int]? = none,
) -> TestClient {
  details = json.object().put("name", "The {id} store").put("menu", "standard").finish()
  expect office().put("/stores/{id}", details).status() == 204
  manager = add_manager(id, "{id}-manager")
  if range is some(sold) { expect set_range(manager, id, sold).status() == 204 }
  set_weeks(manager, id, sales)
  if list is some(listed) { expect set_list(manager, id, listed).status() == 200 }
  manager
}

// ## Reading replies

pub fn is_refused(reply: Reply, status: Int, code: Str) -> Bool {
  reply.status() == status and reply.text_at("code") == code
}

pub fn ints_in(reply: Reply, list: Str, field: Str) -> List<Int> {
  List.filled_by(reply.int_at("{list}.size"), at => reply.int_at("{list}.{at}.{field}"))
}

pub fn texts_in(reply: Reply, list: Str, field: Str) -> List<Text> {
  List.filled_by(reply.int_at("{list}.size"), at => reply.text_at("{list}.{at}.{field}"))
}

// Writes the pages of the menu at `path` as in "[Limes*, Bananas] [Carrots]", where * marks a pin.
pub fn pages_in(reply: Reply, path: Str) -> Text {
  List
    .filled_by(reply.int_at("{path}.pages.size"), number => {
      page = "{path}.pages.{number}"
      labels = List.filled_by(reply.int_at("{page}.size"), at => {
        pin = if reply.json_at("{page}.{at}.is_pinned") == "true" { "*" } else { "" }
        reply.text_at("{page}.{at}.name") + pin
      })

      "[{labels.join(", ")}]"
    })
    .join(" ")
}

pub fn taps_in(layout: Reply) -> List<Int> {
  List.filled_by(layout.int_at("items.size"), at => layout.int_at("items.{at}.taps"))
}

pub fn totals_in(proposal: Reply) -> (Int, Int, Int) {
  (proposal.int_at("taps_before"), proposal.int_at("taps_after"), proposal.int_at("taps_saved"))
}

pub fn proposes(proposal: Reply, plu_list: [Int], totals: (Int, Int, Int)) -> Bool {
  ints_in(proposal, "shortcuts", "plu") == plu_list and totals_in(proposal) == totals
}

// ## What a store has now, as head office or the database sees it

pub fn range_of(store: Str) -> Text { office().get("/stores/{store}/range").json_at("items") }

pub fn list_of(store: Str) -> List<Int> {
  ints_in(office().get("/stores/{store}/shortcuts"), "items", "plu")
}

pub fn statuses_of(store: Str) -> List<Text> {
  texts_in(office().get("/stores/{store}/shortcuts"), "items", "status")
}

pub fn home_of(store: Str) -> Text { pages_in(office().get("/stores/{store}/layout"), "home") }

pub fn has_sales(store: Str, week: Str, sales: [(Int, Int)]) -> Bool {
  office().get("/stores/{store}/sales/{week}").json_at("sales") == sales_json(sales)
}

pub fn uploaded_rows() -> List<List<Text?>> {
  test_db.rows("select * from range_item order by plu")
    + test_db.rows("select * from sale order by week, plu")
    + test_db.rows("select * from shortcut order by position")
}

pub fn stores_rows() -> List<List<Text?>> {
  test_db.rows("select * from store order by id") + uploaded_rows()
}
