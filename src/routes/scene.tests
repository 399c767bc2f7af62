// Steps that the scenario tests share. A scene starts on Monday 2027-03-01, just after 09:00 UTC.
import json { Json }
import time
import server/scenarios { Reply, TestClient, anonymous, as_user, checkpoint, move_clock, wait }
import ../access { Role }
import ../main

pub fn with_server(scene: fn()) {
  scenarios.run(main.main, settings: ["ADMIN_NAME=admin", "ADMIN_PASSWORD=admin passphrase"], scene)
}

pub fn join(name: Str, code: Str) -> Reply {
  joining = json.object().put("code", code).put("password", "{name} passphrase")
  anonymous().post("/join", joining.finish())
}

pub fn try_log_in(name: Str) -> Reply {
  login = json.object().put("name", name).put("password", "{name} passphrase")
  anonymous().post("/login", login.finish())
}

pub fn log_in(name: Str) -> TestClient { as_user(name).with_login(try_log_in(name)) }

pub fn is_refused(reply: Reply, status: Int, code: Str) -> Bool {
  reply.status() == status and reply.text_at("error") == code
}

// Returns the new case's id.
pub fn open_case(client: TestClient, severity: Str) -> Text {
  case =
    json.object().put("title", "Replica lags").put("customer", "Acme").put("severity", severity)
  client.post("/cases", case.finish()).text_at("id")
}

pub data Person { id: Text, client: TestClient }

pub fn hire(manager: TestClient, name: Str) -> Person {
  invited = manager.post("/people", json.object().put("name", name).finish())
  expect join(name, invited.text_at("code")).status() == 204
  Person { id: invited.text_at("id"), client: log_in(name) }
}

pub fn give_role(caller: TestClient, id: Str, role: Role) -> Reply {
  caller.put("/people/{id}/role", json.object().put("role", role.name).finish())
}

pub fn hire_as(admin: TestClient, name: Str, role: Role) -> Person {
  person = hire(admin, name)
  expect give_role(admin, person.id, role).status() == 204
  person
}

// Returns the time that's this long after midnight on the scene's first day.
pub fn at(offset: Duration) -> Moment {
  time.Date { year: 2027, month: 3, day: 1 }.start_of_day() + offset
}

// Whether the reply has this time, give or take the moment that requests take.
pub fn is_about(reply: Reply, path: Str, offset: Duration) -> Bool {
  time.parse(reply.text_at(path)) is some(shown) and 0s <= shown - at(offset) < 1s
}

// Requests take a few simulated milliseconds, so this drops the fraction.
pub fn whole_seconds(reply: Reply, path: Str) -> Int? { reply.json_at(path).cut('.').0.to_int() }

pub fn add_shift(
  manager: TestClient,
  person: Person,
  starts: Duration,
  ends: Duration,
  region: Str = "emea",
) -> Reply {
  shift = json.object().put("engineer", person.id).put("region", region)
  manager.post("/shifts", shift.put("starts", at(starts)).put("ends", at(ends)).finish())
}

pub data ShiftChanges is Json { engineer: Text?, region: Text?, starts: Moment?, ends: Moment? }

// Hires someone who works these hours on the scene's first two days.
pub fn hire_for(manager: TestClient, name: Str, starts: Duration, ends: Duration) -> Person {
  person = hire(manager, name)
  for day in [0h, 24h] {
    expect add_shift(manager, person, day + starts, day + ends).status() == 201
  }

  person
}

// Opens a case and claims it. Returns its id.
pub fn own_case(owner: Person, severity: Str) -> Text {
  id = open_case(owner.client, severity)
  expect owner.client.post("/cases/{id}/claim", "").status() == 200
  id
}

pub fn set_clock(offset: Duration) { move_clock(at(offset) - Moment.from_ms(checkpoint().at)) }

pub data Office { admin: TestClient, ann: Person, bo: Person, mo: Person }

// Runs a scene from 10:00. Ann works 09:00-17:00 in emea on Monday and Tuesday, and Bo works
// 17:00-01:00 in amer from Monday. Mo is a manager with no shifts.
pub fn with_office(scene: fn(Office)) {
  with_server(() => {
    set_clock(8h)
    admin = log_in("admin")
    (ann, bo) = (hire_for(admin, "ann", 9h, 17h), hire(admin, "bo"))
    expect add_shift(admin, bo, 17h, 25h, "amer").status() == 201
    mo = hire_as(admin, "mo", :manager)
    set_clock(10h)
    scene(Office { admin, ann, bo, mo })
  })
}

pub fn log_finding(client: TestClient, id: Str, text: Str) {
  expect client.post("/cases/{id}/entries", json.object().put("text", text).finish()).status()
    == 201
}

pub fn read_through(reader: Person, id: Str, through: Int) -> Reply {
  reader.client.post("/cases/{id}/acknowledge", json.object().put("through", through).finish())
}

// Skips to this time, and lets the background job notice.
pub fn sweep_at(offset: Duration) {
  set_clock(offset)
  wait(3s)
}
