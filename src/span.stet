// Times, stretches of time, and the gaps between them.
import json { Json }
import time

pub const earliest = time.Date { year: 0, month: 1, day: 1 }.start_of_day()
pub const latest = time.Date { year: 9999, month: 12, day: 31 }.start_of_day() + 24h - 1us

// Times are shown in UTC, and RFC 3339 has four digits for the year.
pub type Time = Moment where earliest <= it <= latest, "must be in the years 0000 to 9999, in UTC"

// A span includes its start but not its end, so back-to-back shifts meet exactly.
pub data Span { starts: Moment, ends: Moment } where starts < ends

pub Span is Json

pub fn Span.has(self, time: Moment) -> Bool { @starts <= time < @ends }

pub fn Span.length(self) -> Duration { @ends - @starts }

pub spec fn covers(spans: [Span], time: Moment) -> Bool {
  any span in spans { span.starts <= time < span.ends }
}

// Whether the spans are in order, and no two of them touch.
pub spec fn are_apart(spans: [Span]) -> Bool {
  every j in 0..spans.size {
    every i in 0..j { spans[i].ends < spans[j].starts }
  }
}

// Adds a span, joining it to the last one if it starts within that or at its end. So if they come
// in order, the list has just one for each unbroken stretch.
pub fn add(edit spans: List<Span>, new: Span) {
  claim every time: Moment {
    covers(spans, time) == (covers(old spans, time) or new.has(time))
  }

  if spans.last() is some(last) and last.starts <= new.starts <= last.ends {
    spans[spans.size - 1] = Span { starts: last.starts, ends: max(last.ends, new.ends) }
  } else {
    spans.push(new)
  }
}

// Returns the parts of `window` that none of the spans covers. They may overlap, in any order.
pub fn gaps(spans: [Span], window: Span) -> List<Span> {
  claim every time: Moment {
    covers(result, time) == (window.starts <= time < window.ends and not covers(spans, time))
  }

  // The gaps are in order, and none is reported in two pieces.
  claim are_apart(result)

  sorted = spans.sorted_by(span => span.starts)
  var found = List<Span>(), reached = window.starts
  for at, span in sorted {
    invariant reached >= window.starts
    invariant every time: Moment {
      if covers(sorted[..at], time) { time < reached }
    }

    invariant every time: Moment {
      covers(found, time) == (window.has(time) and time < reached and not covers(sorted, time))
    }

    invariant every gap in found { gap.ends < reached }

    ends = min(span.starts, window.ends)
    if reached < ends { found.push(Span { starts: reached, ends }) }
    reached = max(reached, span.ends)
  }

  if reached < window.ends { found.push(Span { starts: reached, ends: window.ends }) }
  found
}

pub fn total_length(spans: [Span]) -> Duration {
  var total = 0s
  for span in spans { total += span.length() }
  total
}
