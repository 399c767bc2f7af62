import tasks
import server/scenarios { Reply, TestClient, kill, start, wait }
import ./scene {
  Office, Person, add_shift, at, give_role, hire, hire_as, hire_for, is_about, is_refused,
  log_finding, log_in, open_case, own_case, read_through, set_clock, sweep_at, whole_seconds,
  with_office, with_server,
}

with scenarios

data Team { admin: TestClient, ann: Person, bo: Person, cy: Person, di: Person, mo: Person }

// Runs a scene from 10:00, with the path of a case that Ann owns. She has logged two findings that
// take a minute each to read, and Bo has acknowledged the first. Mo is a manager with no shifts.
fn with_team(severity: Str, scene: fn(Team, Str)) {
  with_server(() => {
    admin = log_in("admin")
    (ann, bo) = (hire_for(admin, "ann", 9h, 17h), hire_for(admin, "bo", 9h, 16h))
    (cy, di, mo) = (hire(admin, "cy"), hire(admin, "di"), hire_as(admin, "mo", :manager))
    expect add_shift(admin, cy, 9h, 18h).status() == 201
    expect add_shift(admin, di, 17h, 25h).status() == 201

    id = own_case(ann, severity)
    for _ in 0..2 { log_finding(ann.client, id, "x".repeat(500)) }
    expect read_through(bo, id, 1).status() == 200
    set_clock(10h)
    scene(Team { admin, ann, bo, cy, di, mo }, "/cases/{id}")
  })
}

// Checks the case's candidates, each with their load and their seconds of catching up.
fn expect_candidates(caller: Person, case: Str, expected: [(Person, Int, Int)]) {
  listed = caller.client.get("{case}/candidates")
  expect listed.int_at("candidates.size") == expected.size
  for i, (person, load, seconds) in expected {
    expect listed.json_at("candidates.{i}")
      == json.object()
        .put("person", person.id)
        .put("load", load)
        .put("catch_up_seconds", seconds)
        .finish()
  }
}

test "candidates are those on duty until the owner's last half hour, and then those coming on" {
  with_team(each("urgent", "normal"), (Team { ann, bo, cy, di, .. }, case) => {
    for time in [10h, 15h + 29m] {
      sweep_at(time)
      expect_candidates(di, case, [(bo, 0, 60), (cy, 0, 120)])
    }

    for time in [15h + 30m, 16h + 29m] {
      sweep_at(time)
      expect_candidates(di, case, [(cy, 0, 120)])
    }

    sweep_at(16h + 30m)  // The urgent case is now on offer to Di, which isn't part of her load.
    expect_candidates(di, case, [(di, 0, 120), (cy, 0, 120)])

    expect ann.client.post("{case}/resolve", "").status() == 200
    expect is_refused(di.client.get("{case}/candidates"), 409, "resolved")
    expect di.client.get("/cases/nothing/candidates").status() == 404
  })
}

test "an unclaimed case's candidates are the freest first, and never those who come on later" {
  with_team("normal", (Team { ann, bo, cy, di, mo, .. }, _) => {
    urgent = "/cases/{open_case(mo.client, "urgent")}"
    normal = "/cases/{open_case(mo.client, "normal")}"
    expect_candidates(mo, urgent, [(cy, 0, 0), (ann, 0, 0), (bo, 0, 0)])
    expect_candidates(mo, normal, [(cy, 0, 0), (bo, 0, 0), (ann, 1, 0)])

    set_clock(16h + 59m)
    expect_candidates(mo, urgent, [(cy, 0, 0)])
    set_clock(17h)
    expect_candidates(mo, urgent, [(di, 0, 0), (cy, 0, 0)])
    set_clock(32h + 59m)
    expect_candidates(mo, urgent, [])
  })
}

fn pass(caller: Person, case: Str) -> Reply { caller.client.post("{case}/pass", "") }

fn pass_to(caller: Person, case: Str, to: Person) -> Reply {
  caller.client.post("{case}/pass", json.object().put("to", to.id).finish())
}

fn cancel_pass(caller: Person, case: Str) -> Reply { caller.client.delete("{case}/pass") }

fn accept(receiver: Person, case: Str) -> Reply { receiver.client.post("{case}/accept", "") }

fn decline(receiver: Person, case: Str) -> Reply { receiver.client.post("{case}/decline", "") }

// Checks a reply that has a case with a request.
fn expect_case(
  reply: Reply,
  status: Str,
  owner: Person?,
  offered_to: Person?,
  outcome: Text? = none,
  flags: [Text] = [],
) {
  expect reply.status() == 200 and reply.text_at("status") == status
  expect reply.json_at("owner") == json.encode(owner?.id)
  expect reply.json_at("offered_to") == json.encode(offered_to?.id)
  expect reply.json_at("request.outcome") == json.encode(outcome)
  expect reply.json_at("flags") == json.encode(flags)
}

// Checks the report, in which only one case may have had handovers.
fn expect_report(
  manager: Person,
  handovers: Int,
  requested: Int,
  accepted: Int = 0,
  returned: Int = 0,
  catch_up_seconds: Int = 0,
  unattended_seconds: Int = 0,
) {
  report = manager.client.get("/reports/handovers?from={at(0h)}&to={at(48h)}")
  expect report.int_at("total.handovers") == handovers
  expect report.int_at("total.requested") == requested
  expect report.int_at("total.accepted") == accepted and report.int_at("total.returned") == returned
  expect report.int_at("total.catch_up_seconds") == catch_up_seconds
  expect whole_seconds(report, "total.unattended_seconds") == unattended_seconds
  expect report.int_at("costliest.size") == min(handovers, 1)
  if handovers > 0 {
    expect report.json_at("costliest.0.total") == report.json_at("total")
  }
}

test "a request goes to the best candidate, who may accept though the owner stays longer" {
  with_team("urgent", (Team { ann, bo, cy, mo, .. }, case) => {
    expect ann.client.get(case).json_at("request") == "null"
    expect_candidates(ann, case, [(bo, 0, 60), (cy, 0, 120)])
    passed = pass(ann, case)
    expect_case(passed, "handing_over", ann, bo)
    expect passed.text_at("request.by") == ann.id and passed.json_at("request.to") == "null"
    offer = bo.client.get("{case}/handover")
    expect is_about(offer, "answer_by", 10h + 15m)
    expect offer.int_at("entries.size") == 1 and offer.int_at("entries.0.number") == 2
    expect_candidates(ann, case, [(bo, 0, 60), (cy, 0, 120)])
    expect_report(mo, handovers: 1, requested: 1)

    sweep_at(10h + 5m)
    expect_case(accept(bo, case), "active", bo, none, "accepted")
    expect_report(mo, handovers: 1, requested: 1, accepted: 1, returned: 1, catch_up_seconds: 60)
  })
}

test "a request goes on in rounds, through a restart, until it's canceled" {
  with_team("urgent", (Team { ann, bo, cy, mo, .. }, case) => {
    expect_case(pass(ann, case), "handing_over", ann, bo)
    sweep_at(10h + 1m)
    expect_case(decline(bo, case), "handing_over", ann, cy)
    sweep_at(10h + 2m)
    expect_case(decline(cy, case), "handing_over", ann, none, flags: ["no_receiver"])

    kill()
    start([])
    sweep_at(10h + 16m)
    expect_case(ann.client.get(case), "handing_over", ann, none, flags: ["no_receiver"])
    sweep_at(10h + 18m)
    expect_case(ann.client.get(case), "handing_over", ann, bo)

    sweep_at(10h + 20m)
    expect_case(cancel_pass(ann, case), "active", ann, none, "canceled")
    expect is_refused(accept(bo, case), 409, "not_offered")
    expect is_refused(cancel_pass(ann, case), 409, "no_request")
    expect_report(mo, handovers: 1, requested: 1)
  })
}

test "a request wakes a sleeping case, and outlasts its owner's return" {
  with_team("normal", (Team { ann, bo, mo, .. }, case) => {
    sweep_at(25h + 59m)
    expect mo.client.get(case).text_at("status") == "sleeping"
    expect_candidates(mo, case, [])
    set_clock(26h - 500ms)
    expect_case(pass(mo, case), "handing_over", ann, none, flags: ["no_receiver"])

    sweep_at(33h + 1m)
    expect_case(mo.client.get(case), "handing_over", ann, bo)
    expect_case(accept(bo, case), "active", bo, none, "accepted")
    expect_report(
      mo,
      handovers: 1,
      requested: 1,
      accepted: 1,
      returned: 1,
      catch_up_seconds: 60,
      unattended_seconds: 25_200,
    )
  })
}

test "making or canceling a request starts a new round, even if the case has to move anyway" {
  with_team("urgent", (Team { ann, cy, di, mo, .. }, case) => {
    sweep_at(16h + 30m)
    expect decline(di, case).text_at("offered_to") == cy.id
    for _ in 0..2 {
      expect_case(pass(ann, case), "handing_over", ann, di)
      expect_case(decline(di, case), "handing_over", ann, cy)
    }

    expect_case(cancel_pass(ann, case), "handing_over", ann, di, "canceled")
    expect_report(mo, handovers: 1, requested: 1)
  })
}

test "a receiver who has half an hour or less can't take a case from an owner who stays longer" {
  with_team("urgent", (Team { ann, bo, .. }, case) => {
    sweep_at(15h + 30m - 10s)
    expect_case(pass(ann, case), "handing_over", ann, bo)
    set_clock(15h + 30m)  // The offer stands until the next sweep.
    expect is_refused(accept(bo, case), 409, "leaves_first")
  })
}

test "a manager's request is protected by the role that they had when they made it" {
  with_team("urgent", (Team { admin, ann, bo, mo, .. }, case) => {
    expect pass(ann, case).status() == 200
    expect pass(mo, case).text_at("request.by") == mo.id
    expect give_role(admin, mo.id, :engineer).status() == 204
    expect is_refused(pass(ann, case), 403, "outranked")
    expect is_refused(cancel_pass(ann, case), 403, "outranked")

    expect admin.post("{case}/pass", "").status() == 200
    expect give_role(admin, mo.id, :manager).status() == 204
    expect_case(cancel_pass(mo, case), "active", ann, none, "canceled")
    expect is_refused(cancel_pass(ann, case), 409, "no_request")

    // Nor does a promotion protect an engineer's request.
    unclaimed = "/cases/{open_case(bo.client, "normal")}"
    expect pass(bo, unclaimed).status() == 200
    expect give_role(admin, bo.id, :manager).status() == 204
    expect_case(cancel_pass(ann, unclaimed), "unclaimed", none, none, "canceled")
  })
}

test "a manager's request outlasts their account, and a restart" {
  with_office((Office { admin, ann, bo, mo }) => {
    expect add_shift(admin, bo, 10h, 16h).status() == 201
    case = "/cases/{own_case(ann, "urgent")}"
    expect_case(pass_to(mo, case, bo), "handing_over", ann, bo)
    expect admin.delete("/people/{mo.id}").status() == 204
    kill()
    start([])

    sweep_at(10h + 5m)
    expect is_refused(cancel_pass(ann, case), 403, "outranked")
    accepted = accept(bo, case)
    expect_case(accepted, "active", bo, none, "accepted")
    expect accepted.text_at("request.by") == mo.id
  })
}

test "an unclaimed case is offered on request, and one that's claimed late moves on at once" {
  with_team("urgent", (Team { ann, bo, cy, mo, .. }, _) => {
    sweep_at(15h + 45m)
    case = "/cases/{open_case(mo.client, "urgent")}"
    expect_case(pass(mo, case), "unclaimed", none, cy, flags: ["unclaimed"])
    expect mo.client.get("{case}/handover").json_at("from") == "null"
    expect_report(mo, handovers: 0, requested: 0)
    expect_case(decline(cy, case), "unclaimed", none, ann, flags: ["unclaimed"])
    expect_case(decline(ann, case), "unclaimed", none, none, flags: ["unclaimed", "no_receiver"])
    expect_case(bo.client.post("{case}/claim", ""), "handing_over", bo, cy, "canceled")
    expect_report(mo, handovers: 1, requested: 0)
  })
}

test "only the person who is named is asked, and the request fails if they don't answer" {
  with_team("urgent", (Team { ann, bo, cy, di, mo, .. }, case) => {
    passed = pass_to(mo, case, cy)
    expect_case(passed, "handing_over", ann, cy)
    expect passed.text_at("request.by") == mo.id and passed.text_at("request.to") == cy.id
    offer = cy.client.get("{case}/handover")

    for (person, code) in [(ann, "outranked"), (bo, "not_owner")] {
      for reply in [cancel_pass(person, case), pass(person, case), pass_to(person, case, di)] {
        expect is_refused(reply, 403, code)
      }
    }

    for person in [di, ann, Person { ..mo, id: "nobody" }] {
      expect is_refused(pass_to(mo, case, person), 409, "not_candidate")
    }

    sweep_at(10h + 14m)
    expect mo.client.get(case).body == passed.body
    expect cy.client.get("{case}/handover").body == offer.body
    for _ in 0..12 {
      wait(10s)
      expect mo.client.get("/cases?offered_to={bo.id}").int_at("cases.size") == 0
    }

    expect_case(mo.client.get(case), "active", ann, none, "failed")
    expect_case(pass(ann, case), "handing_over", ann, bo)
  })
}

test "`to` may be left out or null, and anything else has to be a candidate's id" {
  with_team("urgent", (Team { ann, bo, cy, .. }, case) => {
    for body in ["", `{}`, `{ "to": null }`] {
      expect_case(pass_to(ann, case, cy), "handing_over", ann, cy)
      expect_case(ann.client.post("{case}/pass", body), "handing_over", ann, bo)
    }

    before = ann.client.get(case).body
    for to in [`""`, `"cy"`, `"null"`, "7", "false", `{}`, json.encode([cy.id])] {
      expect is_refused(ann.client.post("{case}/pass", `{"to":` + to + `}`), 409, "not_candidate")
    }

    for body in [`{`, `[]`, json.object().put("too", cy.id).finish()] {
      expect ann.client.post("{case}/pass", body).status() == 400
    }

    expect ann.client.get(case).body == before
  })
}

test "when a request fails, a case that has to move goes on to the others who are coming on" {
  with_team("urgent", (Team { ann, cy, di, mo, .. }, case) => {
    sweep_at(16h + 30m)
    expect ann.client.get(case).text_at("offered_to") == di.id
    set_clock(16h + 35m)
    expect_candidates(ann, case, [(di, 0, 120), (cy, 0, 120)])
    expect_case(pass_to(ann, case, cy), "handing_over", ann, cy)
    expect is_about(cy.client.get("{case}/handover"), "answer_by", 16h + 50m)

    sweep_at(16h + 40m)
    expect_case(decline(cy, case), "handing_over", ann, di, "failed")
    expect is_about(di.client.get("{case}/handover"), "answer_by", 17h + 15m)
    set_clock(17h)
    expect_case(accept(di, case), "active", di, none, "failed")
    expect_report(mo, handovers: 1, requested: 1, accepted: 1, catch_up_seconds: 120)
  })
}

test "a named person who declines or runs out of time counts as asked, though they rank first" {
  with_team("urgent", (Team { ann, cy, di, .. }, case) => {
    sweep_at(16h + 30m)
    expect_case(pass_to(ann, case, di), "handing_over", ann, di)
    sweep_at(17h + 14m)
    if each(true, false) { expect decline(di, case).status() == 200 }
    sweep_at(17h + 15m)
    expect_case(ann.client.get(case), "handing_over", ann, cy, "failed", ["owner_off_duty"])
  })
}

test "a normal case goes back to sleep when its request fails or is canceled" {
  with_team("normal", (Team { ann, di, .. }, case) => {
    sweep_at(18h)
    expect_case(pass_to(ann, case, di), "handing_over", ann, di)
    expect_case(decline(di, case), "sleeping", ann, none, "failed")
    expect_case(pass_to(ann, case, di), "handing_over", ann, di)
    expect_case(cancel_pass(ann, case), "sleeping", ann, none, "canceled")
  })
}

test "an unclaimed case goes to the person who is named, unless another claims it first" {
  with_team("urgent", (Team { ann, bo, cy, mo, .. }, _) => {
    second = "/cases/{open_case(mo.client, "urgent")}"
    expect_candidates(mo, second, [(cy, 0, 0), (bo, 0, 0), (ann, 1, 0)])
    expect_case(pass_to(mo, second, bo), "unclaimed", none, bo, flags: ["unclaimed"])
    expect bo.client.get("{second}/handover").json_at("from") == "null"
    expect_case(accept(bo, second), "active", bo, none, "accepted")

    third = "/cases/{open_case(mo.client, "urgent")}"
    expect_case(pass_to(mo, third, bo), "unclaimed", none, bo, flags: ["unclaimed"])
    expect_candidates(mo, second, [(cy, 0, 0), (ann, 1, 0)])
    expect_candidates(mo, third, [(cy, 0, 0), (ann, 1, 0), (bo, 1, 0)])
    expect_case(cy.client.post("{third}/claim", ""), "active", cy, none, "canceled")
    expect is_refused(accept(bo, third), 409, "not_offered")
    expect_report(mo, handovers: 0, requested: 0)

    fourth = "/cases/{open_case(mo.client, "urgent")}"
    expect pass_to(mo, fourth, bo).status() == 200
    expect_case(decline(bo, fourth), "unclaimed", none, none, "failed", ["unclaimed"])
    expect_report(mo, handovers: 0, requested: 0)
  })
}

test "a request fails when its person stops being a candidate, and resolving cancels one" {
  with_team("urgent", (Team { ann, bo, cy, di, mo, .. }, case) => {
    sweep_at(15h + 20m)
    expect_case(pass_to(ann, case, bo), "handing_over", ann, bo)
    sweep_at(15h + 31m)
    expect_case(ann.client.get(case), "active", ann, none, "failed")
    expect is_refused(pass_to(ann, case, bo), 409, "not_candidate")

    expect_case(pass_to(ann, case, cy), "handing_over", ann, cy)
    sweep_at(15h + 35m)
    expect_case(ann.client.post("{case}/resolve", ""), "resolved", ann, none, "canceled")
    for person in [ann, bo] {
      listed = person.client.get("{case}/candidates")
      for reply in [pass_to(person, case, di), cancel_pass(person, case), listed] {
        expect is_refused(reply, 409, "resolved")
      }
    }

    expect_report(mo, handovers: 2, requested: 2)
  })
}

// Ann cancels her request as Bo accepts it. Either may be sent first.
fn race(team: Team, case: Str, first: Int) -> List<Reply> {
  replies = tasks.map_index(2, i => if i == first {
    cancel_pass(team.ann, case)
  } else {
    accept(team.bo, case)
  })

  if first == 0 { replies } else { replies.reversed() }
}

test "if a request is canceled just as it's accepted, exactly one of those succeeds" {
  first = each(0, 1)
  with_team("urgent", (team, case) => {
    expect pass_to(team.ann, case, team.bo).status() == 200
    replies = race(team, case, first)
    expect replies.count(reply => reply.status() == 200) == 1
    if replies[0].status() == 200 {
      expect_case(team.mo.client.get(case), "active", team.ann, none, "canceled")
    } else {
      expect_case(team.mo.client.get(case), "active", team.bo, none, "accepted")
    }
  })
}

test "whatever fails in that race, the owner matches the outcome and any reply" {
  with_team("urgent", (team, case) => {
    expect pass_to(team.ann, case, team.bo).status() == 200
    replies = simulate(() => race(team, case, 0))
    shown = team.mo.client.get(case)
    outcome = shown.json_at("request.outcome")
    expect shown.text_at("owner") == if outcome == `"accepted"` { team.bo.id } else { team.ann.id }
    if replies[0].end is :status(200) { expect outcome == `"canceled"` }
    if replies[1].end is :status(200) { expect outcome == `"accepted"` }
  })
}
