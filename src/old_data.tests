// Starts the server on the kinds of data that old_data.stet lists. A stand-in for the releases that
// wrote them has the stored types from before 12895d9, and none of today's rules.
import json { Json }
import server/auth
import server/http { Anyone, NoLimit, Request, Response, Staff }
import server/members
import server/password_reset
import server/saved_state
import server/scenarios { anonymous, kill, send_sigterm, start }
import server/store
import server/verbs { Verbs }
import ./access { Role }
import ./case { Severity }
import ./main
import ./routes/scene {
  Person, add_shift, at, give_role, hire, is_refused, join, log_finding, log_in, read_through,
  set_clock, sweep_at, try_log_in,
}
import ./label { Label }
import ./state { ShiftKey, ShiftRow }

data OldHandover {
  since: Moment,
  receiver: Text? = none,
  answer_by: Moment,
  asked: Set<Text> = Set(),
  read_when_asked: Map<Text, Int> = Map(),
  knew_when_asked: Map<Text, Bool> = Map(),
  was_requested: Bool = false,
}

data OldCase is Json {
  title: Text,
  customer: Text,
  severity: Severity,
  opened_at: Moment,
  due: Moment? = none,
  owner: Text? = none,
  handover: OldHandover? = none,
}

type OldState {
  cases: store.Table<Text, OldCase> = store.Table(),
  shifts: store.Table<ShiftKey, ShiftRow> = store.Table(),
  inviters: store.Table<Text, Text> = store.Table(),
}

OldState is store.Tables

OldState is saved_state.Stored {
  keeps_members = true
  keeps_jobs = true

  fn rules(_before: OldState, _after: OldState, edit _tx: saved_state.Tx) {}
}

const old_database = saved_state.Database<OldState>.new()

data Invitation is Json { role: Role, notes_sender: Bool = true }

// Invites Di, and at once gives her a role and two shifts on Tuesday.
fn old_invite(admin: Staff<Text>, request: Request, sent: Invitation) -> Response {
  code = auth.new_token()
  response = old_database.write(request, admin, (state, tx) => {
    di = password_reset.invite_by_hand(edit tx, "di", code, members.as_staff(admin), old_database)
    if sent.notes_sender { state.inviters.put(di.id, tx.user_id) }
    members.set_role(edit tx, di.id, Int(sent.role), members.as_staff(admin), old_database)
    state.shifts.put((di.id, at(33h)), ShiftRow { id: "early", region: "emea", length: 3h })
    state.shifts.put((di.id, at(37h)), ShiftRow { id: "late", region: "emea", length: 4h })
    di.to_response()
  })

  response.with_token("code", code)
}

fn old_put_case(admin: Staff<Text>, request: Request, id: Str, case: OldCase) -> Response {
  old_database.write(request, admin, (state, _) => {
    state.cases.put(id, case)
    http.empty(204)
  })
}

data OldShift is Json { engineer: Text, region: Label, starts: Moment, ends: Moment }

// The shift's id is its engineer's.
fn old_add_shift(admin: Staff<Text>, request: Request, shift: OldShift) -> Response {
  OldShift { engineer, region, starts, ends } = shift
  old_database.write(request, admin, (state, _) => {
    state.shifts.put((engineer, starts), ShiftRow { id: engineer, region, length: ends - starts })
    http.empty(201)
  })
}

fn old_routes(edit router: http.Router<Text>) {
  router.write("PUT /cases/:id", old_put_case)
  router.write("POST /people", old_invite)
  router.write("POST /shifts", old_add_shift)
  router.with(members.slow, group => {
    group.write("POST /sign-up", (_: Anyone<NoLimit>, request: Request) => {
      members.sign_up_by_name(request, old_database)
    })

    group.write("POST /login", (_: Anyone<NoLimit>, request: Request) => {
      members.log_in_by_name(request, old_database)
    })
  })
}

fn old_main() {
  with saved_state.Store = old_database.open() {
    members.add_admin_from_env("ADMIN_NAME", "ADMIN_PASSWORD", old_database, role: Int(Role.admin))
    http.serve(
      "127.0.0.1",
      8090,
      http.Config { staff_role: Int(Role.manager) },
      request => members.identify_caller(request, old_database.members()),
      http.coded_errors,
      old_routes,
      store: old_database.upkeep(),
    )
  }
}

fn either_release() -> u8 {
  if Env.get("RELEASE") != "old" { return main.main() }
  old_main() catch _ { return 1 }
  0
}

fn with_old_release(scene: fn()) {
  settings = ["RELEASE=old", "ADMIN_NAME=admin", "ADMIN_PASSWORD=admin passphrase"]
  scenarios.run(either_release, settings: settings, scene)
}

fn upgrade() {
  send_sigterm()
  start(["RELEASE=new"])
}

test "an invitee who was given a higher role can't join until they're an engineer" with scenarios {
  role = each("manager", "admin")
  with_old_release(() => {
    admin = log_in("admin")
    invited = admin.post("/people", json.object().put("role", role).finish())
    upgrade()

    expect is_refused(join("di", invited.text_at("code")), 403, "bad_code")
    expect try_log_in("di").status() == 401
    people = admin.get("/people")
    expect people.text_at("people.1.role") == role
    expect people.json_at("people.1.has_joined") == "false"
    expect give_role(admin, invited.text_at("id"), :engineer).status() == 204
    expect join("di", invited.text_at("code")).status() == 204
    expect try_log_in("di").text_at("role") == "engineer"
  })
}

test "an invitation that doesn't say who sent it has to be sent again" with scenarios {
  with_old_release(() => {
    admin = log_in("admin")
    code = admin.post("/people", `{"role":"engineer","notes_sender":false}`).text_at("code")
    upgrade()

    expect is_refused(join("di", code), 403, "bad_code")
    expect join("di", admin.post("/people", `{"name":"di"}`).text_at("code")).status() == 204
  })
}

test "an invitee's shifts count until they're given away or canceled" with scenarios {
  (edited_at, canceled_at) = each((10h, 10h), (34h, 38h))  // before the shifts, or during them
  with_old_release(() => {
    admin = log_in("admin")
    di = admin.post("/people", `{"role":"admin"}`).text_at("id")
    upgrade()

    expect admin.get("/shifts?engineer={di}").int_at("shifts.size") == 2
    coverage = admin.get("/reports/coverage?from={at(33h)}&to={at(41h)}")
    expect coverage.int_at("uncovered_seconds") == 3_600
    set_clock(edited_at)
    expect is_refused(admin.patch("/shifts/early", `{"region":"apac"}`), 409, "not_joined")
    to_ann = json.object().put("engineer", hire(admin, "ann").id).finish()
    expect admin.patch("/shifts/early", to_ann).status() == 200
    set_clock(canceled_at)
    expect admin.delete("/shifts/late").status() == 204
    expect admin.get("/shifts?engineer={di}").int_at("shifts.size") == 0
  })
}

fn sign_up(name: Str) -> Person {
  login = json.object().put("name", name).put("password", "{name} passphrase").finish()
  Person { id: anonymous().post("/sign-up", login).text_at("id"), client: log_in(name) }
}

fn old_case(owner: Person, handover: OldHandover?) -> OldCase {
  OldCase {
    title: "Slow",
    customer: "Acme",
    severity: :urgent,
    opened_at: at(8h),
    owner: owner.id,
    handover,
  }
}

test "a PATCH brings a `due` outside the years 0000 to 9999 to the nearest end" with scenarios {
  (saved, edited) = each(
    ("0000-01-01T00:00:00+01:00", "0000-01-01T00:00:00.000Z"),
    ("9999-12-31T23:59:59-05:00", "9999-12-31T23:59:59.999999Z"),
  )

  due = json.decode<Moment>(json.quote(saved))
  with_old_release(() => {
    admin = log_in("admin")
    case = OldCase { ..old_case(sign_up("ann"), none), due }
    expect admin.put("/cases/c", json.encode(case)).status() == 204
    upgrade()

    expect admin.get("/cases/c").json_at("due") == json.encode(due)
    expect admin.patch("/cases/c", `{"title":"Stuck"}`).text_at("due") == edited
  })
}

test "a handover that's under way keeps its round, and what each receiver knew" with scenarios {
  with_old_release(() => {
    admin = log_in("admin")
    (ann, bo, cy, ed) = (sign_up("ann"), sign_up("bo"), sign_up("cy"), sign_up("ed"))
    handover = OldHandover {
      since: at(9h),
      receiver: cy.id,
      answer_by: at(9h + 15m),
      asked: Set.of([bo.id, cy.id]),
      read_when_asked: Map.of_pairs([(bo.id, 1), (cy.id, 0)]),
      knew_when_asked: Map.of_pairs([(bo.id, true), (cy.id, false)]),
      was_requested: true,
    }

    expect admin.put("/cases/c", json.encode(old_case(ann, handover))).status() == 204
    upgrade()

    for i, person in [bo, cy, ed] {  // Whoever stays longest is asked first.
      expect add_shift(admin, person, 9h, 20h - 1h * i).status() == 201
    }

    for _ in 0..3 { log_finding(ann.client, "c", "x".repeat(500)) }
    expect read_through(bo, "c", 3).status() == 200
    expect cy.client.post("/cases/c/decline", "").text_at("offered_to") == ed.id
    kill()
    start([])
    expect ed.client.post("/cases/c/decline", "").json_at("offered_to") == "null"
    sweep_at(9h + 16m)
    expect bo.client.post("/cases/c/accept", "").status() == 200

    report = admin.get("/reports/handovers?from={at(9h)}&to={at(9h + 1ms)}")
    expect report.int_at("total.catch_up_seconds") == 120
    expect report.int_at("total.returned") == 1 and report.int_at("total.requested") == 1
  })
}

test "more handovers than one change converts all keep their offers and rounds" with scenarios {
  ids = List.filled_by(150, i => "c{i}")
  with_old_release(() => {
    set_clock(10h)
    admin = log_in("admin")
    (ann, bo, cy, ed) = (sign_up("ann"), sign_up("bo"), sign_up("cy"), sign_up("ed"))
    for person in [bo, cy, ed] { expect add_shift(admin, person, 9h, 20h).status() == 201 }
    handover = OldHandover {
      since: at(9h + 30m),
      receiver: cy.id,
      answer_by: at(10h + 15m),
      asked: Set.of([bo.id, cy.id]),
      read_when_asked: Map.of_pairs([(bo.id, 0), (cy.id, 0)]),
      knew_when_asked: Map.of_pairs([(bo.id, false), (cy.id, false)]),
    }

    case = json.encode(old_case(ann, handover))
    for id in ids { expect admin.put("/cases/{id}", case).status() == 204 }
    upgrade()

    sweep_at(10h + 1m)
    expect admin.get("/cases?offered_to={cy.id}&limit=200").int_at("cases.size") == 150
    for id in ids {
      expect cy.client.post("/cases/{id}/decline", "").text_at("offered_to") == ed.id
    }

    for id in ids {
      expect ed.client.post("/cases/{id}/accept", "").text_at("owner") == ed.id
    }

    report = admin.get("/reports/handovers?from={at(0h)}&to={at(24h)}")
    expect report.int_at("total.handovers") == 150 and report.int_at("total.accepted") == 150
  })
}
