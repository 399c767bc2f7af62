// What managers see.
import json { Json }
import time { Seconds }
import server/http { Request, Staff }
import server/verbs { Verbs }
import ../lost_time
import ../rota { Shift }
import ../span { Span, Time, covers }
import ../state { HandoverCost, ShiftKey, State, database, longest_shift }
import ./inputs { Filter }

pub fn add_routes(edit router: http.Router<Text>) {
  router.read("GET /reports/coverage", coverage)
  router.read("GET /reports/handovers", handovers)
}

data CoverageWanted { from: Time, to: Time, region: Filter? }
CoverageWanted is http.Query { null_is_none = false }

data Coverage is Json { gaps: List<Span>, uncovered_seconds: Seconds }

// Whether this shift is under way. With no region, any shift counts.
spec fn is_staffed_by(state: State, key: ShiftKey, region: Text?, time: Moment) -> Bool {
  state.shifts.row(key) is some(shift)
    and (region is none or region == shift.region)
    and key.1 <= time
    and time - key.1 < shift.length
}

spec fn is_staffed(state: State, region: Text?, time: Moment) -> Bool {
  any key: ShiftKey { is_staffed_by(state, key, region, time) }
}

fn coverage_during(state: State, window: Span, region: Text?) -> Coverage {
  claim every time: Moment {
    covers(result.gaps, time)
      == (window.starts <= time < window.ends and not is_staffed(state, region, time))
  }

  // A year may have too many shifts to put in a list, so they're joined up as they're read.
  var staffed = List<Span>()
  rows =
    state.shifts.all_by(it => it.starts).from(window.starts - longest_shift).before(window.ends)
  for row in rows {
    invariant every key: ShiftKey {
      if _rest.rows_left().get(key) is some(left) { state.shifts.row(key) == some(left) }
    }

    invariant every time: Moment {
      if covers(staffed, time) { is_staffed(state, region, time) }
    }

    invariant every key: ShiftKey {
      every time: Moment {
        if window.has(time)
            and is_staffed_by(state, key, region, time)
            and not _rest.rows_left().has(key) {
          covers(staffed, time)
        }
      }
    }

    shift = Shift.from_row(row.key(), row.value())
    if region is none or region == shift.region { span.add(edit staffed, shift.span) }
  }

  gaps = span.gaps(staffed, window)
  Coverage { gaps, uncovered_seconds: span.total_length(gaps) }
}

fn coverage(_: Staff<Text>, request: Request, query: http.Later<CoverageWanted>) -> Coverage {
  wanted = inputs.read_query(request, query)
  window = inputs.window(wanted.from, wanted.to)
  database.read(request, state => coverage_during(state, window, wanted.region))
}

data Tally is Json {
  handovers: Int = 0,
  requested: Int = 0,
  accepted: Int = 0,
  returned: Int = 0,
  catch_up_seconds: Seconds = 0s,
  unattended_seconds: Seconds = 0s,
}

fn Tally.add(edit self, cost: HandoverCost) {
  @handovers += 1
  if cost.was_requested { @requested += 1 }
  if cost.to is not none { @accepted += 1 }
  if cost.is_return { @returned += 1 }
  @catch_up_seconds += cost.catch_up
  @unattended_seconds += cost.unattended
}

const costliest_shown = 100

data Period is http.Query { from: Time, to: Time }
data CaseTally is Json { case: Text, total: Tally }
data TimeLost is Json { total: Tally, costliest: List<CaseTally> }

fn time_lost_during(state: State, window: Span, now: Moment) -> TimeLost {
  var overall = Tally {}, by_case = Map<Text, Tally>()
  lost_time.each_during(state, window, now, (id, cost) => {
    overall.add(cost)
    by_case.get_or_insert(id, Tally {}).add(cost)
  })

  var costliest = by_case.map((case, total) => CaseTally { case, total })
  costliest.sort_by(it => -(it.total.catch_up_seconds + it.total.unattended_seconds))
  costliest.truncate(costliest_shown)
  TimeLost { total: overall, costliest }
}

fn handovers(_: Staff<Text>, request: Request, query: http.Later<Period>) -> TimeLost {
  period = inputs.read_query(request, query)
  (window, now) = (inputs.window(period.from, period.to), Clock.now())
  database.read(request, state => time_lost_during(state, window, now))
}
