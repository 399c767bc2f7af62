// Passing a case on by request, and who could take it.
import error
import json { Json }
import time { Seconds }
import server/http { Request, Response, SignedIn }
import server/verbs { Verbs }
import ../access
import ../case { Case, PassRequest }
import ../dispatch
import ../state { State, database }
import ./cases

pub fn add_routes(edit router: http.Router<Text>) {
  router.read("GET /cases/:id/candidates", list_candidates)
  router.write("POST /cases/:id/pass", make_request)
  router.write("DELETE /cases/:id/pass", cancel_request)
}

data CandidateView is Json { person: Text, load: Int, catch_up_seconds: Seconds }
data Candidates is Json { candidates: List<CandidateView> }

fn list_candidates(_: SignedIn<Text>, request: Request, id: Str) -> Candidates {
  now = Clock.now()
  database.read(request, state => {
    case = error.found(state.cases.get(id))
    case.check_open()
    ranked = dispatch.ranked_candidates(state, id, case, now)
    Candidates {
      candidates: ranked.map(it => CandidateView {
        person: it.engineer,
        load: it.load,
        catch_up_seconds: it.catch_up,
      }),
    }
  })
}

// `to` may be any JSON, since whatever isn't a candidate's id gets the same refusal.
data Target is Json { to: json.RawJson? }

// Returns none if the request names nobody.
fn Target.candidate(self, state: State, case: Case, now: Moment) -> Text? {
  to = try @to
  if to.text() == "null" { return none }
  if json.try_decode<Text>(to.text()) is some(person)
      and dispatch.is_candidate(state, case, person, now) {
    return person
  }

  fail error.conflict("That isn't one of the case's candidates.", code: "not_candidate")
}

fn make_request(
  caller: SignedIn<Text>,
  request: Request,
  id: Str,
  body: http.Body,
  target: http.Later<Target>,
) -> Response {
  cases.change(caller, request, id, (state, tx, case) => {
    access.check_may_pass(tx, case)
    to = if body.bytes.is_empty() { none } else { target.read().candidate(state, case, tx.now) }
    case.make_request(
      PassRequest { by: tx.user_id, is_by_manager: access.is_manager(tx), to },
      tx.now,
    )
  })
}

fn cancel_request(caller: SignedIn<Text>, request: Request, id: Str) -> Response {
  cases.change(caller, request, id, (_, tx, case) => {
    access.check_may_pass(tx, case)
    case.cancel_request(tx.now)
  })
}
