import server/scenarios { Reply, TestClient }
import ./scene {
  Person, add_shift, hire, hire_for, log_finding, log_in, open_case, own_case, read_through,
  set_clock, sweep_at, with_server,
}

with scenarios

data Team { admin: TestClient, ann: Person, bo: Person, cy: Person, di: Person, mo: Person }

// Runs a scene from 10:00, with the path of a case that Ann owns. She has logged two findings that
// take a minute each to read, and Bo has acknowledged the first. Mo is a manager with no shifts.
fn with_team(severity: Str, scene: fn(Team, Str)) {
  with_server(() => {
    admin = log_in("admin")
    (ann, bo) = (hire_for(admin, "ann", 9h, 17h), hire_for(admin, "bo", 9h, 16h))
    (cy, di, mo) = (hire(admin, "cy"), hire(admin, "di"), hire(admin, "mo"))
    expect add_shift(admin, cy, 9h, 18h).status() == 201
    expect add_shift(admin, di, 17h, 25h).status() == 201
    expect admin.put("/people/{mo.id}/role", `{"role":"manager"}`).status() == 204

    id = own_case(ann, severity)
    for _ in 0..2 { log_finding(ann.client, id, "x".repeat(500)) }
    expect read_through(bo, id, 1).status() == 200
    sweep_at(10h)
    scene(Team { admin, ann, bo, cy, di, mo }, "/cases/{id}")
  })
}

// Checks the case's candidates, each with their load and their seconds of catching up.
fn expect_candidates(caller: Person, case: Str, expected: [(Person, Int, Int)]) {
  listed = caller.client.get("{case}/candidates")
  expect listed.int_at("candidates.size") == expected.size
  for i, (person, load, seconds) in expected {
    expect listed.json_at("candidates.{i}")
      == json.object()
        .put("person", person.id)
        .put("load", load)
        .put("catch_up_seconds", seconds)
        .finish()
  }
}

fn is_refused(reply: Reply, status: Int, code: Str) -> Bool {
  reply.status() == status and reply.text_at("error") == code
}

test "candidates are those on duty until the owner's last half hour, and then those coming on" {
  with_team(each("urgent", "normal"), (Team { ann, bo, cy, di, .. }, case) => {
    for time in [10h, 15h + 29m] {
      sweep_at(time)
      expect_candidates(di, case, [(bo, 0, 60), (cy, 0, 120)])
    }

    for time in [15h + 30m, 16h + 29m] {
      sweep_at(time)
      expect_candidates(di, case, [(cy, 0, 120)])
    }

    sweep_at(16h + 30m)  // The urgent case is now on offer to Di, which isn't part of her load.
    expect_candidates(di, case, [(di, 0, 120), (cy, 0, 120)])

    expect ann.client.post("{case}/resolve", "").status() == 200
    expect is_refused(di.client.get("{case}/candidates"), 409, "resolved")
    expect di.client.get("/cases/nothing/candidates").status() == 404
  })
}

test "an unclaimed case's candidates are the freest first, and never those who come on later" {
  with_team("normal", (Team { ann, bo, cy, di, mo, .. }, _) => {
    urgent = "/cases/{open_case(mo.client, "urgent")}"
    normal = "/cases/{open_case(mo.client, "normal")}"
    expect_candidates(mo, urgent, [(cy, 0, 0), (ann, 0, 0), (bo, 0, 0)])
    expect_candidates(mo, normal, [(cy, 0, 0), (bo, 0, 0), (ann, 1, 0)])

    set_clock(16h + 59m)
    expect_candidates(mo, urgent, [(cy, 0, 0)])
    set_clock(17h)
    expect_candidates(mo, urgent, [(di, 0, 0), (cy, 0, 0)])
    set_clock(32h + 59m)
    expect_candidates(mo, urgent, [])
  })
}
