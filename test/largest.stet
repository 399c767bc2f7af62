// Runs the built server at its limits: 2,000 people, 2,000 urgent cases that all have to move at
// once, and a history of 2,000 entries of the largest size.
import exec
import json { Json }
import tasks
import web
import ./driver { Row, Shift, add_shift, hire, log_in, new_case, new_name, own_case, repeat, start }

const limit = 2_000

data Entry is Json { number: Int }
data Briefing is Json { entries: List<Entry> }
data Candidate is Json { person: Text }
data Candidates is Json { candidates: List<Candidate> }
data Offered is Json { offered_to: Text }
data Tally is Json { handovers: Int }
data CaseTally is Json { total: Tally }
data TimeLost is Json { total: Tally, costliest: List<CaseTally> }
data Coverage is Json { uncovered_seconds: Int }

fn check_refused(api: web.Client, path: Url, body: json.Whole) {
  sent = api.send(path, web.Request { method: "POST", body: :json(body) })
  if not (sent is :response(response) and response.status == 409) {
    panic("a write past a limit wasn't refused")
  }
}

// Passes a case to its last candidate, and then to whoever is first. Everyone else is on duty.
fn pass_on(api: web.Client, case: Row) {
  candidates = api.get_json<Candidates>("/cases/{case.id}/candidates").candidates
  if candidates.size != limit - 1 { panic("the candidates are wrong") }
  (first, last) = (candidates[0].person, candidates[limit - 2].person)
  named = api.post_json<Offered>("/cases/{case.id}/pass", json.object().put("to", last).finish())
  unnamed = api.post_json<Offered>("/cases/{case.id}/pass", `{}`)
  if named.offered_to != last or unnamed.offered_to != first { panic("the wrong person was asked") }
}

// Moves a shift that's under way to another region, and then makes it an hour longer.
fn edit_shift(api: web.Client, id: Str, ends: Moment) {
  for changes in [`{"region":"amer"}`, json.object().put("ends", ends + 1h).finish()] {
    request = web.Request { method: "PATCH", body: :json(changes) }
    if api.request("/shifts/{id}", request).parse_json<Shift>().id != id {
      panic("an edited shift lost its id")
    }
  }
}

fn main() {
  var server = start()
  (admin, api) = log_in("admin")

  shift = add_shift(api, admin, Clock.now() - 1h)
  now = shift.starts
  _ = api.post_json<Row>("/cases/{own_case(api).id}/resolve", `{}`)  // Only open cases are limited.
  longest = own_case(api)
  repeat(limit - 1, _ => { _ = own_case(api) })
  finding = json.object().put("text", "x".repeat(10_000)).finish()
  repeat(limit, _ => {
    _ = api.post_json<Entry>("/cases/{longest.id}/entries", finding)
  })

  check_refused(api, "/cases", new_case)
  check_refused(api, "/cases/{longest.id}/entries", finding)

  repeat(limit - 1, _ => { _ = add_shift(api, hire(api, new_name()), now) })
  pass_on(api, longest)
  edit_shift(api, shift.id, now + 8h)
  _ = api.request("/shifts/{shift.id}", web.Request { method: "DELETE" })
  (deadline, next_year) = (Clock.now() + 2m, now + 24h * 366)
  loop {
    lost = api.get_json<TimeLost>("/reports/handovers?from={now}&to={next_year}")
    if lost.costliest.size != min(lost.total.handovers, 100) {
      panic("the costliest cases are wrong")
    }

    if lost.total.handovers == limit { break }
    if Clock.now() > deadline { panic("no sweep has finished") }
    _ = tasks.sleep(1s)
  }

  _ = exec.stop(server, :kill, 0s)
  server = start()
  briefing = api.request("/cases/{longest.id}/handover", web.Request {
    max_body: 32 << 20,
  }).parse_json<Briefing>()

  if briefing.entries.size != limit { panic("the handover leaves out entries") }

  _ = api.request("/cases/{longest.id}/pass", web.Request { method: "DELETE" })
  coverage = api.get_json<Coverage>("/reports/coverage?from={now}&to={next_year}")
  if coverage.uncovered_seconds != (next_year - now - 8h).seconds() {
    panic("the coverage is wrong")
  }

  if exec.stop(server, :term, 10s) is not :exited(0) { panic("the server didn't stop cleanly") }
}
