// What managers see.
import json { Json }
import time { Seconds }
import server/http { Request, Staff }
import server/verbs { Verbs }
import ../lost_time
import ../rota
import ../span { Span, covers }
import ../state { HandoverCost, ShiftKey, State, database }
import ./inputs

pub fn add_routes(edit router: http.Router<Text>) {
  router.read("GET /reports/coverage", coverage)
  router.read("GET /reports/handovers", handovers)
}

data CoverageWanted is http.Query { from: Moment, to: Moment, region: Text? }
data Coverage is Json { gaps: List<Span>, uncovered_seconds: Seconds }

// Whether anyone has a shift at this time. With no region, any shift counts.
spec fn is_staffed(state: State, region: Text?, time: Moment) -> Bool {
  any key: ShiftKey {
    state.shifts.row(key) is some(shift)
      and (region is none or region == shift.region)
      and key.1 <= time
      and time - key.1 < shift.length
  }
}

fn coverage_during(state: State, window: Span, region: Text?) -> Coverage {
  claim every time: Moment {
    covers(result.gaps, time)
      == (window.starts <= time < window.ends and not is_staffed(state, region, time))
  }

  shifts =
    rota.shifts_during(state, window).filter(shift => region is none or region == shift.region)
  gaps = span.gaps(shifts.map(shift => shift.span), window)
  Coverage { gaps, uncovered_seconds: span.total_length(gaps) }
}

fn coverage(_: Staff<Text>, request: Request, wanted: CoverageWanted) -> Coverage {
  window = inputs.window(wanted.from, wanted.to)
  database.read(request, state => coverage_during(state, window, wanted.region))
}

data Tally is Json {
  handovers: Int = 0,
  accepted: Int = 0,
  returned: Int = 0,
  catch_up_seconds: Seconds = 0s,
  unattended_seconds: Seconds = 0s,
}

fn Tally.add(edit self, cost: HandoverCost) {
  @handovers += 1
  if cost.to is not none { @accepted += 1 }
  if cost.is_return { @returned += 1 }
  @catch_up_seconds += cost.catch_up
  @unattended_seconds += cost.unattended
}

const costliest_shown = 100

data Period is http.Query { from: Moment, to: Moment }
data CaseTally is Json { case: Text, total: Tally }
data TimeLost is Json { total: Tally, costliest: List<CaseTally> }

fn time_lost_during(state: State, window: Span, now: Moment) -> TimeLost {
  var overall = Tally {}, by_case = Map<Text, Tally>()
  for (id, cost) in lost_time.during(state, window, now) {
    overall.add(cost)
    by_case.get_or_insert(id, Tally {}).add(cost)
  }

  var costliest = by_case.map((case, total) => CaseTally { case, total })
  costliest.sort_by(it => -(it.total.catch_up_seconds + it.total.unattended_seconds))
  costliest.truncate(costliest_shown)
  TimeLost { total: overall, costliest }
}

fn handovers(_: Staff<Text>, request: Request, period: Period) -> TimeLost {
  (window, now) = (inputs.window(period.from, period.to), Clock.now())
  database.read(request, state => time_lost_during(state, window, now))
}
