// Reads what a request for a proposal asks for.
import error
import format
import url
import server/http
import ./names { Plu, Slug }
import ./weekly_sales { Day }

// PLUs in a query, as in 4051,4048.
pub data CommaList { list: List<Plu> }

pub CommaList is Shown {
  fn text(self) -> Text { @list.map(plu => "{plu}").join(",") }
}

pub CommaList is FromText {
  misfit = "must be PLUs with commas between them"

  fn read(text: Str) -> CommaList? {
    var list = List<Plu>()
    for digits in text.split(',') { list.push(try Plu.of(try digits.bytes.parse_digits(10))) }
    CommaList { list }
  }
}

pub data Wanted is http.Query {
  from: Day,
  to: Day,
  max_shortcuts: Size? = none,
  keep: CommaList? = none,
  sales_from: Slug? = none,
}

const known_names: List<Str> = format.names_of<Wanted, http.InQuery>()

// An error's message can't be put together from text, so this has the names again.
const refusal: Literal = "a proposal takes only from, to, max_shortcuts, keep and sales_from"
expect known_names.all(name => refusal.contains(name))

// The library skips a name that Wanted doesn't have, so a misspelled option would go unnoticed.
pub fn check_names(request: http.Request) {
  query = request.target().cut('?').1 else return
  for param in url.parse_query(query) {
    if not known_names.has(param.name) {
      fail error.bad_request("{refusal}", code: "unknown_option")
    }
  }
}
