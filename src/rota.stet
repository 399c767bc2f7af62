// Who is on duty when. Duty is always worked out from the shifts and the clock, and never stored.
import ./label { Label }
import ./span { Span, covers }
import ./state { ShiftKey, ShiftRow, State, longest_shift }

pub data Shift { id: Text, engineer: Text, region: Label, span: Span }
  where span.length() <= longest_shift

pub fn Shift.from_row(key: ShiftKey, row: ShiftRow) -> Shift {
  (engineer, starts) = key
  Shift {
    id: row.id,
    engineer,
    region: row.region,
    span: Span { starts, ends: starts + row.length },
  }
}

pub fn Shift.key(self) -> ShiftKey { (@engineer, @span.starts) }

pub fn Shift.row(self) -> ShiftRow {
  ShiftRow { id: @id, region: @region, length: @span.length() }
}

// Returns the shifts that overlap `window`.
fn shifts_during(state: State, window: Span) -> List<Shift> {
  claim every shift in result {
    state.shifts.row((shift.engineer, shift.span.starts)) is some(row)
      and shift.region == row.region
      and shift.span.ends == shift.span.starts + row.length
  }

  claim every key: ShiftKey {
    if state.shifts.row(key) is some(row)
        and key.1 < window.ends
        and key.1 + row.length > window.starts {
      any shift in result { shift.engineer == key.0 and shift.span.starts == key.1 }
    }
  }

  rows = state.shifts
    .all_by(it => it.starts)
    .from(window.starts - longest_shift)
    .before(window.ends)
    .to_list()
  prove every key: ShiftKey {
    if state.shifts.row(key) is some(row) and window.starts - longest_shift <= key.1 < window.ends {
      rows.has((key, row))
    }
  }

  var shifts = rows.map(((key, row)) => Shift.from_row(key, row))
  prove every (key, _) in rows {
    any shift in shifts { shift.engineer == key.0 and shift.span.starts == key.1 }
  }

  shifts.retain(shift => shift.span.ends > window.starts)
  shifts
}

// Returns the times of one engineer's shifts that overlap `window`.
pub fn duty_during(state: State, engineer: Str, window: Span) -> List<Span> {
  claim every time: Moment {
    if window.has(time) { covers(result, time) == has_shift_at(state, engineer, time) }
  }

  rows = state.shifts.all()
    .from((engineer, window.starts - longest_shift))
    .before((engineer, window.ends))
    .to_list()
  prove every (key, row) in rows {
    key.0 == engineer and state.shifts.row((engineer, key.1)) == some(row)
  }

  prove every starts: Moment {
    if state.shifts.row((engineer, starts)) is some(row)
        and window.starts - longest_shift <= starts < window.ends {
      any (key, found) in rows { key.1 == starts and found.length == row.length }
    }
  }

  spans = rows.map(((key, row)) => Shift.from_row(key, row).span)
  prove every time: Moment {
    if covers(spans, time) { has_shift_at(state, engineer, time) }
  }

  prove every time: Moment {
    if window.has(time) and has_shift_at(state, engineer, time) { covers(spans, time) }
  }

  spans.filter(duty => duty.ends > window.starts)
}

// The same for every engineer who has such a shift.
pub fn duties_during(state: State, window: Span) -> Map<Text, List<Span>> {
  claim every engineer: Text {
    every time: Moment {
      if window.has(time) {
        (result.get(engineer) is some(duty) and covers(duty, time))
          == has_shift_at(state, engineer, time)
      }
    }
  }

  shifts = shifts_during(state, window)
  var duties = Map<Text, List<Span>>()
  for at, shift in shifts {
    invariant every engineer: Text {
      every time: Moment {
        if duties.get(engineer) is some(duty) and covers(duty, time) {
          has_shift_at(state, engineer, time)
        }
      }
    }

    invariant every done in shifts[..at] {
      duties.get(done.engineer) is some(duty) and duty.has(done.span)
    }

    duties.get_or_insert(shift.engineer, []).push(shift.span)
  }

  duties
}

pub spec fn has_shift_at(state: State, engineer: Str, time: Moment) -> Bool {
  any starts: Moment {
    state.shifts.row((engineer, starts)) is some(shift)
      and starts <= time
      and time - starts < shift.length
  }
}

pub fn is_on_duty(state: State, engineer: Str, now: Moment) -> Bool {
  claim result == has_shift_at(state, engineer, now)

  rows = state.shifts.all().from((engineer, now - longest_shift)).through((engineer, now))
  rows.to_list().any((((_, starts), shift)) => now - starts < shift.length)
}
