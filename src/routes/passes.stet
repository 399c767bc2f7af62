// Passing a case on by request, and who could take it.
import error
import json { Json }
import time { Seconds }
import server/http { Request, SignedIn }
import server/verbs { Verbs }
import ../dispatch
import ../state { database }

pub fn add_routes(edit router: http.Router<Text>) {
  router.read("GET /cases/:id/candidates", list_candidates)
}

data CandidateView is Json { person: Text, load: Int, catch_up_seconds: Seconds }
data Candidates is Json { candidates: List<CandidateView> }

fn list_candidates(_: SignedIn<Text>, request: Request, id: Str) -> Candidates {
  now = Clock.now()
  database.read(request, state => {
    case = error.found(state.cases.get(id))
    case.check_open()
    ranked = dispatch.ranked_candidates(state, id, case, now)
    Candidates {
      candidates: ranked.map(it => CandidateView {
        person: it.engineer,
        load: it.load,
        catch_up_seconds: it.catch_up,
      }),
    }
  })
}
