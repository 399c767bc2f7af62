// Who is on duty when. Duty is always worked out from the shifts and the clock, and never stored.
import error
import ./case { Case, Label }
import ./policy
import ./span { Span, covers, gaps }
import ./state { ShiftKey, ShiftRow, State, begins_alike, longest_shift }

const max_upcoming_shifts = 1_000  // for each engineer

pub data Shift { id: Text, engineer: Text, region: Label, span: Span }
  where span.length() <= longest_shift

pub fn Shift.from_row(key: ShiftKey, row: ShiftRow) -> Shift {
  (engineer, starts) = key
  Shift {
    id: row.id,
    engineer,
    region: row.region,
    span: Span { starts, ends: starts + row.length },
  }
}

fn Shift.key(self) -> ShiftKey { (@engineer, @span.starts) }

fn Shift.row(self) -> ShiftRow {
  ShiftRow { id: @id, region: @region, length: @span.length() }
}

// Returns the shifts that overlap `window`.
fn shifts_during(state: State, window: Span) -> List<Shift> {
  claim every shift in result {
    state.shifts.row((shift.engineer, shift.span.starts)) is some(row)
      and shift.region == row.region
      and shift.span.ends == shift.span.starts + row.length
  }

  claim every key: ShiftKey {
    if state.shifts.row(key) is some(row)
        and key.1 < window.ends
        and key.1 + row.length > window.starts {
      any shift in result { shift.engineer == key.0 and shift.span.starts == key.1 }
    }
  }

  rows = state.shifts
    .all_by(it => it.starts)
    .from(window.starts - longest_shift)
    .before(window.ends)
    .to_list()
  prove every key: ShiftKey {
    if state.shifts.row(key) is some(row) and window.starts - longest_shift <= key.1 < window.ends {
      rows.has((key, row))
    }
  }

  var shifts = rows.map(((key, row)) => Shift.from_row(key, row))
  prove every (key, _) in rows {
    any shift in shifts { shift.engineer == key.0 and shift.span.starts == key.1 }
  }

  shifts.retain(shift => shift.span.ends > window.starts)
  shifts
}

// Returns the times of one engineer's shifts that overlap `window`.
pub fn duty_during(state: State, engineer: Str, window: Span) -> List<Span> {
  claim every time: Moment {
    if window.has(time) { covers(result, time) == has_shift_at(state, engineer, time) }
  }

  rows = state.shifts.all()
    .from((engineer, window.starts - longest_shift))
    .before((engineer, window.ends))
    .to_list()
  prove every (key, row) in rows {
    key.0 == engineer and state.shifts.row((engineer, key.1)) == some(row)
  }

  prove every starts: Moment {
    if state.shifts.row((engineer, starts)) is some(row)
        and window.starts - longest_shift <= starts < window.ends {
      any (key, found) in rows { key.1 == starts and found.length == row.length }
    }
  }

  spans = rows.map(((key, row)) => Shift.from_row(key, row).span)
  prove every time: Moment {
    if covers(spans, time) { has_shift_at(state, engineer, time) }
  }

  prove every time: Moment {
    if window.has(time) and has_shift_at(state, engineer, time) { covers(spans, time) }
  }

  spans.filter(duty => duty.ends > window.starts)
}

// The same for every engineer who has such a shift.
pub fn duties_during(state: State, window: Span) -> Map<Text, List<Span>> {
  claim every engineer: Text {
    every time: Moment {
      if window.has(time) {
        (result.get(engineer) is some(duty) and covers(duty, time))
          == has_shift_at(state, engineer, time)
      }
    }
  }

  shifts = shifts_during(state, window)
  var duties = Map<Text, List<Span>>()
  for at, shift in shifts {
    invariant every engineer: Text {
      every time: Moment {
        if duties.get(engineer) is some(duty) and covers(duty, time) {
          has_shift_at(state, engineer, time)
        }
      }
    }

    invariant every done in shifts[..at] {
      duties.get(done.engineer) is some(duty) and duty.has(done.span)
    }

    duties.get_or_insert(shift.engineer, []).push(shift.span)
  }

  duties
}

pub spec fn has_shift_at(state: State, engineer: Str, time: Moment) -> Bool {
  any starts: Moment {
    state.shifts.row((engineer, starts)) is some(shift)
      and starts <= time
      and time - starts < shift.length
  }
}

pub fn is_on_duty(state: State, engineer: Str, now: Moment) -> Bool {
  claim result == has_shift_at(state, engineer, now)

  rows = state.shifts.all().from((engineer, now - longest_shift)).through((engineer, now))
  rows.to_list().any((((_, starts), shift)) => now - starts < shift.length)
}

// Nobody takes on a case while they're off duty, since it would be unattended from the start.
pub fn check_on_duty(state: State, engineer: Str, now: Moment) {
  if not is_on_duty(state, engineer, now) {
    fail error.conflict("You aren't on duty.", code: "off_duty")
  }
}

// Returns the first moment from now on at which the engineer is off duty.
fn duty_ends(state: State, engineer: Str, now: Moment) -> Moment {
  claim now <= result <= now + forever
  claim result == now + forever or not has_shift_at(state, engineer, result)
  claim every time: Moment {
    if now <= time < result { has_shift_at(state, engineer, time) }
  }

  future = Span { starts: now, ends: now + forever }
  gaps(duty_during(state, engineer, future), future).first()?.starts else future.ends
}

// Whether the receiver is off duty at some moment before the owner's unbroken duty ends.
pub fn leaves_first(state: State, receiver: Str, owner: Str, now: Moment) -> Bool {
  claim result == any away: Moment {
    now <= away < now + forever and not has_shift_at(state, receiver, away) and every time: Moment {
      if now <= time <= away { has_shift_at(state, owner, time) }
    }
  }

  duty_ends(state, receiver, now) < duty_ends(state, owner, now)
}

// Whether the receiver would leave too soon to take the case from its owner. While a request
// stands, over half an hour is long enough.
pub fn leaves_too_soon(state: State, receiver: Str, case: Case, now: Moment) -> Bool {
  claim result
    == (case.owner is some(owner)
      and leaves_first(state, receiver, owner, now)
      and not (case.request is some(request) and request.outcome is none and every time: Moment {
        if now <= time <= now + 30m { has_shift_at(state, receiver, time) }
      }))

  owner = case.owner else return false
  if case.is_requested() and duty_ends(state, receiver, now) > now + policy.lead_time {
    return false
  }

  leaves_first(state, receiver, owner, now)
}

pub fn check_stays_long_enough(state: State, receiver: Str, case: Case, now: Moment) {
  if leaves_too_soon(state, receiver, case, now) {
    fail error.conflict(
      "You go off duty before its owner does, so you can't accept it yet.",
      code: "leaves_first",
    )
  }
}

// Whether any of the engineer's shifts overlaps `span`, apart from the one stored under `ignored`.
pub fn is_booked(state: State, engineer: Str, span: Span, ignored: ShiftKey?) -> Bool {
  claim result == any starts: Moment {
    state.shifts.row((engineer, starts)) is some(shift)
      and ignored != (engineer, starts)
      and starts < span.ends
      and span.starts < starts + shift.length
  }

  rows =
    state.shifts.all().from((engineer, span.starts - longest_shift)).before((engineer, span.ends))
  rows.to_list().any(((key, shift)) => ignored != key and span.starts < key.1 + shift.length)
}

// Returns the part of a shift that's still to come. Only that can be put on the rota, since reports
// look back at it.
fn Shift.rest(self, now: Moment) -> Shift {
  error.check(@span.ends > now, "That shift is already over.", code: "shift_over")
  Shift { ..self, span: Span { starts: max(@span.starts, now), ends: @span.ends } }
}

fn check_free(state: State, shift: Shift, replaced: ShiftKey?) {
  if is_booked(state, shift.engineer, shift.span, replaced) {
    fail error.conflict("They already have a shift at that time.", code: "overlap")
  }
}

fn check_room(state: State, engineer: Str, now: Moment) {
  if state.shifts.all().under(engineer).after((engineer, now)).count() >= max_upcoming_shifts {
    fail error.conflict("They have too many upcoming shifts.", code: "too_many_shifts")
  }
}

// Returns the shift as it's stored. If its start has passed, it starts now.
pub fn add(edit state: State, sent: Shift, now: Moment) -> Shift {
  shift = sent.rest(now)
  check_free(state, shift, none)
  check_room(state, shift.engineer, now)
  state.shifts.insert(shift.key(), shift.row())
  shift
}

pub fn unfinished_shift(state: State, id: Str, now: Moment) -> Shift {
  (key, row) = error.found(state.shifts.find(it => it.id, id))
  shift = Shift.from_row(key, row)
  if shift.span.ends <= now {
    fail error.conflict("That shift is already over.", code: "shift_over")
  }

  shift
}

// Whether the shift is under way, and this edit can leave it with the start that it has.
fn Shift.carries_on_as(self, sent: Shift, now: Moment) -> Bool {
  max(@span.starts, sent.span.starts) < now
    and sent.engineer == @engineer
    and sent.region == @region
    and sent.span.ends - @span.starts <= longest_shift
}

// Replaces the shift that has `sent`'s id, from now on, and returns it as it's stored. If the part
// that was worked no longer belongs to it, that stays as a shift of its own, under `spare_id`.
pub fn revise(edit state: State, sent: Shift, spare_id: Str, now: Moment) -> Shift {
  claim if fails { identical(state, old state) }
  claim identical(state.cases, (old state).cases)

  // What's stored is what was sent, apart from any time that has passed.
  claim if succeeds {
    state.shifts.row((sent.engineer, result.span.starts)) is some(row)
      and row.id == sent.id
      and row.region == sent.region
      and result.span.starts + row.length == sent.span.ends
      and max(result.span.starts, now) == max(sent.span.starts, now)
      and result == Shift { ..sent, span: result.span }
      and result.span.ends == sent.span.ends
  }

  // No other shift is touched.
  claim every key: ShiftKey {
    if (old state).shifts.row(key) is some(other) and other.id != sent.id {
      state.shifts.row(key) == other
    }
  }

  was = unfinished_shift(state, sent.id, now)
  var shift = sent.rest(now)
  if was.carries_on_as(sent, now) {
    shift.span = Span { starts: was.span.starts, ends: sent.span.ends }
  }

  check_free(state, shift, was.key())
  becomes_upcoming = was.span.starts <= now < shift.span.starts
  if shift.engineer != was.engineer or becomes_upcoming { check_room(state, shift.engineer, now) }

  state.shifts.remove(was.key())
  if was.span.starts < now <= shift.span.starts {
    worked = ShiftRow { id: spare_id, region: was.region, length: now - was.span.starts }
    state.shifts.insert(was.key(), worked)
  }

  state.shifts.insert(shift.key(), shift.row())
  shift
}

spec fn keeps_past(before: State, after: State, now: Moment) -> Bool {
  every key: ShiftKey {
    spec (was, kept) = (before.shifts.row(key), after.shifts.row(key))
    if key.1 < now and was != kept { begins_alike(was, kept, now - key.1) }
  }
}

spec fn only_shortens(before: State, after: State) -> Bool {
  every key: ShiftKey {
    if after.shifts.row(key) is some(kept) {
      before.shifts.row(key) is some(was) and kept.length <= was.length
    }
  }
}

// Cancels what's left of a shift. The part that was worked stays, since reports look back at it.
pub fn cancel(edit state: State, id: Str, now: Moment) {
  claim keeps_past(old state, state, now) and only_shortens(old state, state)

  shift = unfinished_shift(state, id, now)
  if shift.span.starts < now {
    state.shifts.put(shift.key(), ShiftRow { ..shift.row(), length: now - shift.span.starts })
  } else {
    state.shifts.remove(shift.key())
  }
}

pub fn cancel_all(edit state: State, engineer: Str, now: Moment) {
  claim keeps_past(old state, state, now) and only_shortens(old state, state)

  rows = state.shifts.all().under(engineer).after((engineer, now - longest_shift)).to_list()
  for ((_, starts), row) in rows {
    if starts + row.length > now { cancel(edit state, row.id, now) }
  }
}
