// The queue of cases.
import error
import json { Json }
import server/http { Created, Reply, Request, Response, SignedIn }
import server/saved_state { Tx }
import server/verbs { Verbs }
import ../access
import ../case { Case, Outcome, Severity }
import ../dispatch
import ../flags { Flag }
import ../label { Label }
import ../old_data
import ../rota
import ../span { Time }
import ../state { State, database }
import ../takeover
import ./inputs { Filter, PageSize }

const max_open_cases = 2_000

pub fn add_routes(edit router: http.Router<Text>) {
  router.read("GET /cases", list)
  router.read("GET /cases/:id", show)
  router.write("POST /cases", open)
  router.write("PATCH /cases/:id", revise)
  router.write("POST /cases/:id/claim", claim_case)
  router.write("POST /cases/:id/escalate", escalate)
  router.write("POST /cases/:id/resolve", resolve)
}

type Status = unclaimed | active | sleeping | handing_over | resolved

fn status_of(state: State, case: Case, now: Moment) -> Status {
  spec is_requested = case.request is some(request) and request.outcome is none
  claim (result is :unclaimed) == (case.resolved_at is none and case.owner is none)
  claim if is_requested and case.resolved_at is none and case.owner is not none {
    result is :handing_over
  }

  claim (result is :active)
    == (case.resolved_at is none
      and not is_requested
      and case.owner is some(owner)
      and every time: Moment {
        if now <= time <= now + 30m { rota.has_shift_at(state, owner, time) }
      })

  claim if result is :sleeping {
    case.severity is not :urgent and case.owner is some(owner) and any back: Moment {
      rota.has_shift_at(state, owner, back)
        and now < back <= now + 72h + 30m
        and if case.due is some(due) { back < due }
    }
  }

  match dispatch.plan_for(state, case, now) {
    none => if case.is_open() { :unclaimed } else { :resolved }
    some(_) if case.is_requested() => :handing_over
    some(:stays) => :active
    some(:sleeps(_)) => :sleeping
    some(:moves(_)) => :handing_over
  }
}

data RequestView { by: Text, to: Text?, outcome: Outcome? }
RequestView is Json { writes_null = true }

data CaseView {
  id: Text,
  title: Text,
  customer: Text,
  severity: Severity,
  opened_at: Moment,
  due: Moment?,
  status: Status,
  owner: Text?,
  offered_to: Text?,
  request: RequestView?,
  resolved_at: Moment?,
  flags: List<Flag>,
}

CaseView is Json { writes_null = true }

fn view(state: State, id: Str, case: Case, now: Moment) -> CaseView {
  claim result.owner == case.owner and result.severity == case.severity
  claim result.status == status_of(state, case, now) and result.flags == flags.of(state, case, now)

  Case { title, customer, severity, opened_at, due, owner, resolved_at, .. } = case
  CaseView {
    id,
    title,
    customer,
    severity,
    opened_at,
    due,
    status: status_of(state, case, now),
    owner,
    offered_to: case.receiver(),
    request: case.request.map(it => RequestView { by: it.by, to: it.to, outcome: it.outcome }),
    resolved_at,
    flags: flags.of(state, case, now),
  }
}

data Wanted {
  resolved: Bool = false,
  flagged: Bool = false,
  owner: Filter?,
  offered_to: Filter?,
  cursor: Text = "",
  limit: PageSize = 50,
}

Wanted is http.Query { null_is_none = false }

// Returns none if the filters leave this case out.
fn Wanted.pick(self, take case: CaseView) -> CaseView? {
  // Asking for the flagged cases never hides one.
  claim if @owner is none and @offered_to is none and not (old case).flags.is_empty() {
    result == old case
  }

  if @flagged and case.flags.is_empty() { return none }
  if @owner is not none and @owner != case.owner { return none }
  if @offered_to is not none and @offered_to != case.offered_to { return none }
  case
}

data Cases { cases: List<CaseView>, next: Text? }
Cases is Json { writes_null = true }

fn list(_: SignedIn<Text>, request: Request, query: http.Later<Wanted>) -> Cases {
  wanted = inputs.read_query(request, query)
  now = Clock.now()
  database.read(request, state => {
    page = if wanted.resolved {
      rows = state.cases.all_by(it => it.resolved).reversed()
      rows.page(wanted.cursor, wanted.limit, (id, case) => wanted.pick(view(state, id, case, now)))
    } else {
      rows = state.cases.all_by(it => it.queue)
      rows.page(wanted.cursor, wanted.limit, (id, case) => wanted.pick(view(state, id, case, now)))
    }

    Cases { cases: page.items, next: page.next }
  })
}

fn show(_: SignedIn<Text>, request: Request, id: Str) -> CaseView {
  now = Clock.now()
  database.read(request, state => view(state, id, error.found(state.cases.get(id)), now))
}

data Details is Json { title: Label, customer: Label, severity: Severity, due: Time? }

fn open(caller: SignedIn<Text>, request: Request, details: Details) -> Response {
  database.write(request, caller, (state, tx) => {
    if state.cases.all_by(it => it.queue).count() >= max_open_cases {
      fail error.conflict("There are too many open cases.", code: "too_many_cases")
    }

    Details { title, customer, severity, due } = details
    case = Case { title, customer, severity, due, opened_at: tx.now }
    id = tx.new_id()
    state.cases.insert(id, case)
    Created(view(state, id, case, tx.now)).respond()
  })
}

// Edits an open case and brings its handover up to date, in one change. Responds with the case.
pub inline fn change(
  caller: SignedIn<Text>,
  request: Request,
  id: Str,
  make_edit: pure fn(State, Tx, edit Case) fails error.Error,
) -> Response {
  database.write(request, caller, (state, tx) => {
    var case = error.found(state.cases.get(id))
    case.check_open()
    make_edit(state, tx, edit case)
    dispatch.save(edit state, id, case, tx.now)
    dispatch.review(edit state, [id], tx.now)
    http.json_of(200, view(state, id, error.found(state.cases.get(id)), tx.now))
  })
}

fn revise(
  caller: SignedIn<Text>,
  request: Request,
  id: Str,
  patch: http.Patch<Details>,
) -> Response {
  change(caller, request, id, (_, tx, case) => {
    access.check_in_charge(tx, case)
    current = Details {
      title: case.title,
      customer: case.customer,
      severity: case.severity,
      due: case.due.map(old_data.due_to_edit),
    }

    Details { title, customer, severity, due } = patch.applied_to(current)
    case = Case { ..case, title, customer, severity, due }
  })
}

fn claim_case(caller: SignedIn<Text>, request: Request, id: Str) -> Response {
  change(caller, request, id, (state, tx, case) => {
    takeover.check_on_duty(state, tx.user_id, tx.now)
    case.claim_for(tx.user_id)
  })
}

// Anyone may do this, since a case can turn urgent while its owner is asleep.
fn escalate(caller: SignedIn<Text>, request: Request, id: Str) -> Response {
  change(caller, request, id, (_, _, case) => { case.severity = :urgent })
}

fn resolve(caller: SignedIn<Text>, request: Request, id: Str) -> Response {
  change(caller, request, id, (_, tx, case) => {
    access.check_in_charge(tx, case)
    case.resolve(tx.now)
  })
}
