// Inputs that several routes read.
import error
import format
import url
import server/http
import ../span { Span, Time }

const longest_window = 24h * 366

// The period that `?from=…&to=…` asks about.
pub fn window(from: Time, to: Time) -> Span {
  error.check(
    from < to and to - from <= longest_window,
    "`to` must be after `from`, by at most 366 days.",
    code: "bad_window",
  )
  Span { starts: from, ends: to }
}

pub type PageSize = Int where 1 <= it <= 200

pub type Filter = Text where not it.is_empty(), "can't be empty"

// Read every query with this. It refuses an unknown name, which the library would ignore.
pub fn read_query<T: http.Query + Owned + http.Input>(
  request: http.Request,
  query: http.Later<T>,
) -> T {
  names = format.names_of<T, http.InQuery>() catch _ { panic("a query is read into a record") }
  for param in url.parse_query(request.target().cut('?').1 else "") {
    if not names.has(param.name) {
      fail error.with_field(error.bad_request("this route doesn't take it"), param.name)
    }
  }

  query.read()
}
