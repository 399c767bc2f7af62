import server/scenarios { Reply, TestClient, kill, start }
import ./scene {
  Person, add_shift, hire, hire_for, is_about, log_finding, log_in, open_case, own_case,
  read_through, set_clock, sweep_at, with_server,
}

with scenarios

data Team { admin: TestClient, ann: Person, bo: Person, cy: Person, di: Person, mo: Person }

// Runs a scene from 10:00, with the path of a case that Ann owns. She has logged two findings that
// take a minute each to read, and Bo has acknowledged the first. Mo is a manager with no shifts.
fn with_team(severity: Str, scene: fn(Team, Str)) {
  with_server(() => {
    admin = log_in("admin")
    (ann, bo) = (hire_for(admin, "ann", 9h, 17h), hire_for(admin, "bo", 9h, 16h))
    (cy, di, mo) = (hire(admin, "cy"), hire(admin, "di"), hire(admin, "mo"))
    expect add_shift(admin, cy, 9h, 18h).status() == 201
    expect add_shift(admin, di, 17h, 25h).status() == 201
    expect admin.put("/people/{mo.id}/role", `{"role":"manager"}`).status() == 204

    id = own_case(ann, severity)
    for _ in 0..2 { log_finding(ann.client, id, "x".repeat(500)) }
    expect read_through(bo, id, 1).status() == 200
    set_clock(10h)
    scene(Team { admin, ann, bo, cy, di, mo }, "/cases/{id}")
  })
}

// Checks the case's candidates, each with their load and their seconds of catching up.
fn expect_candidates(caller: Person, case: Str, expected: [(Person, Int, Int)]) {
  listed = caller.client.get("{case}/candidates")
  expect listed.int_at("candidates.size") == expected.size
  for i, (person, load, seconds) in expected {
    expect listed.json_at("candidates.{i}")
      == json.object()
        .put("person", person.id)
        .put("load", load)
        .put("catch_up_seconds", seconds)
        .finish()
  }
}

fn is_refused(reply: Reply, status: Int, code: Str) -> Bool {
  reply.status() == status and reply.text_at("error") == code
}

test "candidates are those on duty until the owner's last half hour, and then those coming on" {
  with_team(each("urgent", "normal"), (Team { ann, bo, cy, di, .. }, case) => {
    for time in [10h, 15h + 29m] {
      sweep_at(time)
      expect_candidates(di, case, [(bo, 0, 60), (cy, 0, 120)])
    }

    for time in [15h + 30m, 16h + 29m] {
      sweep_at(time)
      expect_candidates(di, case, [(cy, 0, 120)])
    }

    sweep_at(16h + 30m)  // The urgent case is now on offer to Di, which isn't part of her load.
    expect_candidates(di, case, [(di, 0, 120), (cy, 0, 120)])

    expect ann.client.post("{case}/resolve", "").status() == 200
    expect is_refused(di.client.get("{case}/candidates"), 409, "resolved")
    expect di.client.get("/cases/nothing/candidates").status() == 404
  })
}

test "an unclaimed case's candidates are the freest first, and never those who come on later" {
  with_team("normal", (Team { ann, bo, cy, di, mo, .. }, _) => {
    urgent = "/cases/{open_case(mo.client, "urgent")}"
    normal = "/cases/{open_case(mo.client, "normal")}"
    expect_candidates(mo, urgent, [(cy, 0, 0), (ann, 0, 0), (bo, 0, 0)])
    expect_candidates(mo, normal, [(cy, 0, 0), (bo, 0, 0), (ann, 1, 0)])

    set_clock(16h + 59m)
    expect_candidates(mo, urgent, [(cy, 0, 0)])
    set_clock(17h)
    expect_candidates(mo, urgent, [(di, 0, 0), (cy, 0, 0)])
    set_clock(32h + 59m)
    expect_candidates(mo, urgent, [])
  })
}

fn pass(caller: Person, case: Str) -> Reply { caller.client.post("{case}/pass", "") }

fn cancel_pass(caller: Person, case: Str) -> Reply { caller.client.delete("{case}/pass") }

fn accept(receiver: Person, case: Str) -> Reply { receiver.client.post("{case}/accept", "") }

fn decline(receiver: Person, case: Str) -> Reply { receiver.client.post("{case}/decline", "") }

// Checks a reply that has a case with a request.
fn expect_case(
  reply: Reply,
  status: Str,
  owner: Person?,
  offered_to: Person?,
  outcome: Text? = none,
  flags: [Text] = [],
) {
  expect reply.status() == 200 and reply.text_at("status") == status
  expect reply.json_at("owner") == json.encode(owner?.id)
  expect reply.json_at("offered_to") == json.encode(offered_to?.id)
  expect reply.json_at("request.outcome") == json.encode(outcome)
  expect reply.json_at("flags") == json.encode(flags)
}

test "a request goes to the best candidate, who may accept though the owner stays longer" {
  with_team("urgent", (Team { ann, bo, cy, mo, .. }, case) => {
    expect ann.client.get(case).json_at("request") == "null"
    expect_candidates(ann, case, [(bo, 0, 60), (cy, 0, 120)])
    passed = pass(ann, case)
    expect_case(passed, "handing_over", ann, bo)
    expect passed.text_at("request.by") == ann.id
    offer = bo.client.get("{case}/handover")
    expect is_about(offer, "answer_by", 10h + 15m)
    expect offer.int_at("entries.size") == 1 and offer.int_at("entries.0.number") == 2
    expect_candidates(ann, case, [(bo, 0, 60), (cy, 0, 120)])

    sweep_at(10h + 5m)
    expect_case(accept(bo, case), "active", bo, none, "accepted")
  })
}

test "a request goes on in rounds, through a restart, until it's canceled" {
  with_team("urgent", (Team { ann, bo, cy, mo, .. }, case) => {
    expect_case(pass(ann, case), "handing_over", ann, bo)
    sweep_at(10h + 1m)
    expect_case(decline(bo, case), "handing_over", ann, cy)
    sweep_at(10h + 2m)
    expect_case(decline(cy, case), "handing_over", ann, none, flags: ["no_receiver"])

    kill()
    start([])
    sweep_at(10h + 16m)
    expect_case(ann.client.get(case), "handing_over", ann, none, flags: ["no_receiver"])
    sweep_at(10h + 18m)
    expect_case(ann.client.get(case), "handing_over", ann, bo)

    sweep_at(10h + 20m)
    expect_case(cancel_pass(ann, case), "active", ann, none, "canceled")
    expect is_refused(accept(bo, case), 409, "not_offered")
    expect is_refused(cancel_pass(ann, case), 409, "no_request")
  })
}

test "a request wakes a sleeping case, and outlasts its owner's return" {
  with_team("normal", (Team { ann, bo, mo, .. }, case) => {
    sweep_at(26h)
    expect mo.client.get(case).text_at("status") == "sleeping"
    expect_candidates(mo, case, [])
    expect_case(pass(mo, case), "handing_over", ann, none, flags: ["no_receiver"])

    sweep_at(33h + 1m)
    expect_case(mo.client.get(case), "handing_over", ann, bo)
    expect_case(accept(bo, case), "active", bo, none, "accepted")
  })
}

test "making or canceling a request starts a new round, even if the case has to move anyway" {
  with_team("urgent", (Team { ann, cy, di, .. }, case) => {
    sweep_at(16h + 30m)
    expect decline(di, case).text_at("offered_to") == cy.id
    for _ in 0..2 {
      expect_case(pass(ann, case), "handing_over", ann, di)
      expect_case(decline(di, case), "handing_over", ann, cy)
    }

    expect_case(cancel_pass(ann, case), "handing_over", ann, di, "canceled")
  })
}

test "a receiver who has half an hour or less can't take a case from an owner who stays longer" {
  with_team("urgent", (Team { ann, bo, .. }, case) => {
    sweep_at(15h + 30m - 10s)
    expect_case(pass(ann, case), "handing_over", ann, bo)
    set_clock(15h + 30m)  // The offer stands until the next sweep.
    expect is_refused(accept(bo, case), 409, "leaves_first")
  })
}

test "a manager's request is protected by the role that they had when they made it" {
  with_team("urgent", (Team { admin, ann, bo, mo, .. }, case) => {
    expect pass(ann, case).status() == 200
    expect pass(mo, case).text_at("request.by") == mo.id
    expect admin.put("/people/{mo.id}/role", `{"role":"engineer"}`).status() == 204
    expect is_refused(pass(ann, case), 403, "outranked")
    expect is_refused(cancel_pass(ann, case), 403, "outranked")

    expect admin.post("{case}/pass", "").status() == 200
    expect admin.put("/people/{mo.id}/role", `{"role":"manager"}`).status() == 204
    expect_case(cancel_pass(mo, case), "active", ann, none, "canceled")
    expect is_refused(cancel_pass(ann, case), 409, "no_request")

    // Nor does a promotion protect an engineer's request.
    unclaimed = "/cases/{open_case(bo.client, "normal")}"
    expect pass(bo, unclaimed).status() == 200
    expect admin.put("/people/{bo.id}/role", `{"role":"manager"}`).status() == 204
    expect_case(cancel_pass(ann, unclaimed), "unclaimed", none, none, "canceled")
  })
}

test "an unclaimed case is offered on request, and one that's claimed late moves on at once" {
  with_team("urgent", (Team { ann, bo, cy, mo, .. }, _) => {
    sweep_at(15h + 45m)
    case = "/cases/{open_case(mo.client, "urgent")}"
    expect_case(pass(mo, case), "unclaimed", none, cy, flags: ["unclaimed"])
    expect mo.client.get("{case}/handover").json_at("from") == "null"
    expect_case(decline(cy, case), "unclaimed", none, ann, flags: ["unclaimed"])
    expect_case(decline(ann, case), "unclaimed", none, none, flags: ["unclaimed", "no_receiver"])
    expect_case(bo.client.post("{case}/claim", ""), "handing_over", bo, cy, "canceled")
  })
}
