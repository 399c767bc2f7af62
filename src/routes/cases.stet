// The queue of cases.
import json { Json }
import server/http { Created, Reply, Request, Response, SignedIn }
import server/verbs { Verbs }
import ../case { Case, Label, Severity }
import ../state { database }

pub fn add_routes(edit router: http.Router<Text>) { router.write("POST /cases", open) }

data CaseView {
  id: Text,
  title: Text,
  customer: Text,
  severity: Severity,
  opened_at: Moment,
  due: Moment?,
}

CaseView is Json { writes_null = true }

fn view(id: Str, case: Case) -> CaseView {
  Case { title, customer, severity, opened_at, due } = case
  CaseView { id, title, customer, severity, opened_at, due }
}

data NewCase is Json { title: Label, customer: Label, severity: Severity, due: Moment? }

fn open(caller: SignedIn<Text>, request: Request, new: NewCase) -> Response {
  database.write(request, caller, (state, tx) => {
    NewCase { title, customer, severity, due } = new
    case = Case { title, customer, severity, due, opened_at: tx.now }
    id = tx.new_id()
    state.cases.insert(id, case)
    Created(view(id, case)).respond()
  })
}
