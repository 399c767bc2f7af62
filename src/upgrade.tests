// Starts the server on data that an earlier release could write, and this one can't. A stand-in for
// that release has its stored types, and none of today's rules.
import json { Json }
import server/auth
import server/http { Anyone, NoLimit, Request, Response, Staff }
import server/members
import server/password_reset
import server/saved_state
import server/scenarios { send_sigterm, start }
import server/store
import server/verbs { Verbs }
import ./access { Role }
import ./main
import ./routes/scene { at, hire, is_refused, join, log_in, set_clock, try_log_in }
import ./state { ShiftKey, ShiftRow }

type OldState {
  shifts: store.Table<ShiftKey, ShiftRow> = store.Table(),
  inviters: store.Table<Text, Text> = store.Table(),
}

OldState is store.Tables

OldState is saved_state.Stored {
  keeps_members = true
  keeps_jobs = true

  fn rules(_before: OldState, _after: OldState, edit _tx: saved_state.Tx) {}
}

const old_database = saved_state.Database<OldState>.new()

data Invitation is Json { role: Role }

// Invites Di, and at once gives her a role and two shifts on Tuesday.
fn old_invite(admin: Staff<Text>, request: Request, sent: Invitation) -> Response {
  code = auth.new_token()
  response = old_database.write(request, admin, (state, tx) => {
    di = password_reset.invite_by_hand(edit tx, "di", code, members.as_staff(admin), old_database)
    state.inviters.put(di.id, tx.user_id)
    members.set_role(edit tx, di.id, Int(sent.role), members.as_staff(admin), old_database)
    state.shifts.put((di.id, at(33h)), ShiftRow { id: "early", region: "emea", length: 3h })
    state.shifts.put((di.id, at(37h)), ShiftRow { id: "late", region: "emea", length: 4h })
    di.to_response()
  })

  response.with_token("code", code)
}

fn old_routes(edit router: http.Router<Text>) {
  router.write("POST /people", old_invite)
  router.with(members.slow, group => {
    group.write("POST /login", (_: Anyone<NoLimit>, request: Request) => {
      members.log_in_by_name(request, old_database)
    })
  })
}

fn old_main() {
  with saved_state.Store = old_database.open() {
    members.add_admin_from_env("ADMIN_NAME", "ADMIN_PASSWORD", old_database, role: Int(Role.admin))
    http.serve(
      "127.0.0.1",
      8090,
      http.Config { staff_role: Int(Role.manager) },
      request => members.identify_caller(request, old_database.members()),
      http.coded_errors,
      old_routes,
      store: old_database.upkeep(),
    )
  }
}

fn either_release() -> u8 {
  if Env.get("RELEASE") != "old" { return main.main() }
  old_main() catch _ { return 1 }
  0
}

fn with_old_release(scene: fn()) {
  settings = ["RELEASE=old", "ADMIN_NAME=admin", "ADMIN_PASSWORD=admin passphrase"]
  scenarios.run(either_release, settings: settings, scene)
}

fn upgrade() {
  send_sigterm()
  start(["RELEASE=new"])
}

test "an invitee who was given a higher role can't join until they're an engineer" with scenarios {
  role = each("manager", "admin")
  with_old_release(() => {
    admin = log_in("admin")
    invited = admin.post("/people", json.object().put("role", role).finish())
    upgrade()

    expect is_refused(join("di", invited.text_at("code")), 403, "bad_code")
    expect try_log_in("di").status() == 401
    people = admin.get("/people")
    expect people.text_at("people.1.role") == role
    expect people.json_at("people.1.has_joined") == "false"
    expect admin.put("/people/{invited.text_at("id")}/role", `{"role":"engineer"}`).status() == 204
    expect join("di", invited.text_at("code")).status() == 204
    expect try_log_in("di").text_at("role") == "engineer"
  })
}

test "an invitee's shifts count until they're given away or canceled" with scenarios {
  (edited_at, canceled_at) = each((10h, 10h), (34h, 38h))  // before the shifts, or during them
  with_old_release(() => {
    admin = log_in("admin")
    di = admin.post("/people", `{"role":"admin"}`).text_at("id")
    upgrade()

    expect admin.get("/shifts?engineer={di}").int_at("shifts.size") == 2
    coverage = admin.get("/reports/coverage?from={at(33h)}&to={at(41h)}")
    expect coverage.int_at("uncovered_seconds") == 3_600
    set_clock(edited_at)
    expect is_refused(admin.patch("/shifts/early", `{"region":"apac"}`), 409, "not_joined")
    to_ann = json.object().put("engineer", hire(admin, "ann").id).finish()
    expect admin.patch("/shifts/early", to_ann).status() == 200
    set_clock(canceled_at)
    expect admin.delete("/shifts/late").status() == 204
    expect admin.get("/shifts?engineer={di}").int_at("shifts.size") == 0
  })
}
