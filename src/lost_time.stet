// What handovers cost: the receiver's catching up, and the time that a case waits with no owner on
// duty.
import ./case { Case }
import ./history
import ./old_data
import ./rota
import ./span { Span }
import ./state { HandoverCost, State }

// Returns what the case's handover has cost so far, or none if it has none or is unclaimed.
fn cost_so_far(state: State, case: Case, now: Moment) -> HandoverCost? {
  (since, owner) = (try case.handover?.since, try case.owner)
  var cost = HandoverCost { since, from: owner, was_requested: try case.handover?.was_requested }
  if since < now {
    window = Span { starts: since, ends: now }
    cost.unattended = span.total_length(span.gaps(rota.duty_during(state, owner, window), window))
  }

  cost
}

// Records the cost of any handover that the case had, when an edit leaves it with none. One that's
// called off counts too, since the costliest are those that nobody ever accepts.
pub fn record(edit state: State, id: Str, before: Case, after: Case, now: Moment) {
  require after.handover is none
  spec number = (old state).handovers.count_under(id) + 1
  claim if before.handover is some(ended) and before.owner is not none {
    state.handovers.row((id, number)) is some(cost)
      and cost.since == ended.since
      and cost.was_requested == ended.was_requested
      and if after.owner is some(receiver) and before.owner != receiver {
        cost.to == receiver
          and (old state).asked.row(id) is some(asked)
          and asked.read_when_asked.get(receiver) is some(known)
          and cost.catch_up == history.time_left(old state, id, receiver, known)
          and match asked.knew_when_asked.get(receiver) {
            some(knew) => cost.is_return == knew
            none => cost.is_return
              == (known > 0 or history.has_written_by(old state, id, receiver, ended.since))
          }
      } else {
        cost.to is none and not cost.is_return and cost.catch_up == 0s
      }
  }

  // An unclaimed case's offers are left out.
  claim if before.owner is none { identical(state.handovers, (old state).handovers) }

  claim every key: (Text, Int) {
    if (old state).handovers.row(key) is some(earlier) { state.handovers.row(key) == earlier }
  }

  var cost = cost_so_far(state, before, now) else return
  if after.owner is some(receiver) and receiver != cost.from {
    asked = state.asked.get(id) else panic("each offer notes whom it asked")
    read_count =
      asked.read_when_asked.get(receiver) else panic("only someone who was asked can accept")
    cost.to = receiver
    cost.catch_up = history.catch_up(state, id, receiver, read_count)
    cost.is_return = old_data.knew_when_asked(state, id, asked, receiver, cost.since)
  }

  state.handovers.insert((id, state.handovers.count_under(id) + 1), cost)
}

// Visits each handover that began in `window`, ended or not, with its case's id and its cost. A
// year may have too many to put in a list.
pub fn each_during(state: State, window: Span, now: Moment, visit: fn(Str, HandoverCost)) {
  for row in state.handovers.all_by(it => it.since).from(window.starts).before(window.ends) {
    visit(row.key().0, row.value())
  }

  for row in state.cases.all_by(it => it.queue) {
    if cost_so_far(state, row.value(), now) is some(cost) and window.has(cost.since) {
      visit(row.key(), cost)
    }
  }
}
