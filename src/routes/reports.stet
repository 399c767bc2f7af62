// What managers see.
import json { Json }
import time { Seconds }
import server/http { Request, Staff }
import server/verbs { Verbs }
import ../rota
import ../span { Span }
import ../state { database }
import ./inputs

pub fn add_routes(edit router: http.Router<Text>) { router.read("GET /reports/coverage", coverage) }

data CoverageWanted is http.Query { from: Moment, to: Moment, region: Text? }
data Coverage is Json { gaps: List<Span>, uncovered_seconds: Seconds }

fn coverage(_: Staff<Text>, request: Request, wanted: CoverageWanted) -> Coverage {
  window = inputs.window(wanted.from, wanted.to)
  database.read(request, state => {
    shifts = rota.shifts_during(state, window)
      .filter(shift => wanted.region is none or wanted.region == shift.region)
    gaps = span.gaps(shifts.map(shift => shift.span), window)
    Coverage { gaps, uncovered_seconds: span.total_length(gaps) }
  })
}
