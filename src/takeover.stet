// Whether someone may take a case, by claiming it or by accepting an offer.
import error
import ./case { Case }
import ./policy
import ./rota { has_shift_at }
import ./span { Span, gaps }
import ./state { State }

// Nobody takes on a case while they're off duty, since it would be unattended from the start.
pub fn check_on_duty(state: State, engineer: Str, now: Moment) {
  if not rota.is_on_duty(state, engineer, now) {
    fail error.conflict("You aren't on duty.", code: "off_duty")
  }
}

// Returns the first moment from now on at which the engineer is off duty.
fn duty_ends(state: State, engineer: Str, now: Moment) -> Moment {
  claim now <= result <= now + forever
  claim result == now + forever or not has_shift_at(state, engineer, result)
  claim every time: Moment {
    if now <= time < result { has_shift_at(state, engineer, time) }
  }

  future = Span { starts: now, ends: now + forever }
  gaps(rota.duty_during(state, engineer, future), future).first()?.starts else future.ends
}

// Whether the receiver is off duty at some moment before the owner's unbroken duty ends.
pub fn leaves_first(state: State, receiver: Str, owner: Str, now: Moment) -> Bool {
  claim result == any away: Moment {
    now <= away < now + forever and not has_shift_at(state, receiver, away) and every time: Moment {
      if now <= time <= away { has_shift_at(state, owner, time) }
    }
  }

  duty_ends(state, receiver, now) < duty_ends(state, owner, now)
}

// Whether the receiver would leave too soon to take the case from its owner. While a request
// stands, over half an hour is long enough.
pub fn leaves_too_soon(state: State, receiver: Str, case: Case, now: Moment) -> Bool {
  claim result
    == (case.owner is some(owner)
      and leaves_first(state, receiver, owner, now)
      and not (case.request is some(request) and request.outcome is none and every time: Moment {
        if now <= time <= now + 30m { has_shift_at(state, receiver, time) }
      }))

  owner = case.owner else return false
  if case.is_requested() and duty_ends(state, receiver, now) > now + policy.lead_time {
    return false
  }

  leaves_first(state, receiver, owner, now)
}

// The refusals come in this order.
pub fn check_may_accept(state: State, receiver: Str, case: Case, now: Moment) {
  check_on_duty(state, receiver, now)
  case.check_offered_to(receiver)
  if leaves_too_soon(state, receiver, case, now) {
    fail error.conflict(
      "You go off duty before its owner does, so you can't accept it yet.",
      code: "leaves_first",
    )
  }
}
