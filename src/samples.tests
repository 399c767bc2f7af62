// The times, shifts and cases that tests without a server share. Scenes use routes/scene.tests.
import ./case { Case, Severity }
import ./rota { Shift }
import ./span { Span }

// Returns the time that's this long after midnight on a test's first day. That day is far ahead of
// the clock, so that a real store doesn't take any of the rota for the past.
pub fn at(offset: Duration) -> Moment { Moment.epoch() + 24h * 40_000 + offset }

pub fn between(starts: Duration, ends: Duration) -> Span {
  Span { starts: at(starts), ends: at(ends) }
}

// Its id is made from its engineer and its start.
pub fn new_shift(engineer: Str, starts: Duration, ends: Duration) -> Shift {
  Shift { id: "{engineer} {starts}", engineer, region: "emea", span: between(starts, ends) }
}

pub fn new_case(severity: Severity, owner: Text? = none, opened_at: Moment = at(0h)) -> Case {
  Case { title: "Slow", customer: "Acme", severity, opened_at, owner }
}
