// Inputs that several routes read.
import error
import ../span { Span }

const longest_window = 24h * 366

// The period that `?from=…&to=…` asks about.
pub fn window(from: Moment, to: Moment) -> Span {
  error.check(
    from < to and to - from <= longest_window,
    "`to` must be after `from`, by at most 366 days.",
    code: "bad_window",
  )
  Span { starts: from, ends: to }
}

pub type PageSize = Int where 1 <= it <= 200
