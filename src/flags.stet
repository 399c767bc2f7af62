// What needs a manager's attention. Flags are worked out each time that a case is shown. All but
// `no_receiver` go by just the case, the rota and the clock. That one goes by the stored handover
// too, so it waits for a sweep or an edit to begin one, or to withdraw its offer.
import ./case { Case }
import ./dispatch
import ./rota
import ./state { State }

pub type Flag = unclaimed | owner_off_duty | no_receiver | overdue

pub fn of(state: State, case: Case, now: Moment) -> List<Flag> {
  spec is_open_and_urgent = case.severity is :urgent and case.resolved_at is none
  claim result.has(:owner_off_duty)
    == (is_open_and_urgent
      and case.owner is some(owner)
      and not rota.has_shift_at(state, owner, now))

  claim result.has(:unclaimed) == (is_open_and_urgent and case.owner is none)

  claim result.has(:overdue) == (case.resolved_at is none and case.due is some(due) and due <= now)
  claim if result.has(:overdue) { result.last() == :overdue }

  var flags = List<Flag>()
  if case.is_open() and case.severity is :urgent {
    match case.owner {
      none => flags.push(:unclaimed)
      some(owner) => if not rota.is_on_duty(state, owner, now) { flags.push(:owner_off_duty) }
    }
  }

  // If the rota has changed, the handover may be one that the next sweep will call off.
  if case.handover is not none
      and case.receiver() is none
      and (case.is_requested() or dispatch.plan_for(state, case, now) is some(:moves(_))) {
    flags.push(:no_receiver)
  }

  if case.is_open() and case.due is some(due) and due <= now { flags.push(:overdue) }
  flags
}
