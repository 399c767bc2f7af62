// Editing a shift in place, and what follows from it.
import json
import tasks
import server/scenarios { Reply, kill, power_loss, start, wait }
import ../span { Span }
import ./scene {
  Person, ShiftChanges, add_shift, at, hire, hire_as, is_about, is_refused, log_in, own_case,
  set_clock, sweep_at, with_server,
}

with scenarios

// `early` and `late` are the ids of Ann's shift and Bo's, and `case` is the path of her urgent
// case.
data Team { ann: Person, bo: Person, cy: Person, mo: Person, early: Text, late: Text, case: Text }

// Runs a scene from 10:00. Ann works 09:00-17:00 in emea, and Bo 17:00-01:00 in amer. Cy has no
// shifts, and Mo is a manager with none.
fn with_team(scene: fn(Team)) {
  with_server(() => {
    set_clock(8h)
    admin = log_in("admin")
    (ann, bo) = (hire(admin, "ann"), hire(admin, "bo"))
    (cy, mo) = (hire(admin, "cy"), hire_as(admin, "mo", :manager))
    early = add_shift(admin, ann, 9h, 17h).text_at("id")
    late = add_shift(admin, bo, 17h, 25h, "amer").text_at("id")
    set_clock(10h)
    scene(Team { ann, bo, cy, mo, early, late, case: "/cases/{own_case(ann, "urgent")}" })
  })
}

fn edit_shift(
  caller: Person,
  id: Str,
  engineer: Text? = none,
  region: Text? = none,
  starts: Duration? = none,
  ends: Duration? = none,
) -> Reply {
  changes = ShiftChanges { engineer, region, starts: starts.map(at), ends: ends.map(at) }
  caller.client.patch("/shifts/{id}", json.encode(changes))
}

fn shift_json(id: Str, engineer: Person, region: Str, starts: Duration, ends: Duration) -> Text {
  shift = json.object().put("id", id).put("engineer", engineer.id).put("region", region)
  shift.put("starts", at(starts)).put("ends", at(ends)).finish()
}

fn shifts_of(person: Person) -> List<Text> {
  listed = person.client.get("/shifts?engineer={person.id}")
  List.filled_by(listed.int_at("shifts.size"), i => listed.json_at("shifts.{i}"))
}

fn coverage(manager: Person, from: Duration, to: Duration, filter: Str = "") -> Reply {
  manager.client.get("/reports/coverage?from={at(from)}&to={at(to)}&{filter}")
}

test "a shift that's moved keeps its id and its other fields, and leaves a gap" {
  with_team((Team { bo, mo, late, .. }) => {
    edited = edit_shift(mo, late, starts: 18h)
    expect edited.status() == 200 and edited.body == shift_json(late, bo, "amer", 18h, 25h)
    expect shifts_of(bo) == [copy edited.body]
    report = coverage(mo, 10h, 25h)
    expect report.json_at("gaps") == json.encode([Span { starts: at(17h), ends: at(18h) }])
    expect report.int_at("uncovered_seconds") == 3_600
  })
}

test "a shift's new region is reported at once, and outlasts a restart" {
  with_team((Team { bo, mo, late, .. }) => {
    expect edit_shift(mo, late, region: "apac").status() == 200
    expect coverage(mo, 17h, 25h, "region=apac").int_at("gaps.size") == 0
    expect coverage(mo, 17h, 25h, "region=amer").int_at("uncovered_seconds") == 28_800

    kill()
    start([])
    same = mo.client.patch("/shifts/{late}", `{}`)
    expect same.status() == 200 and same.body == shift_json(late, bo, "apac", 17h, 25h)
  })
}

test "if the owner stays late, the handover is called off until their new last half hour" {
  with_team((Team { ann, bo, mo, early, case, .. }) => {
    sweep_at(16h + 31m)
    expect mo.client.get(case).text_at("offered_to") == bo.id
    set_clock(16h + 40m)
    expect edit_shift(mo, early, ends: 19h).body == shift_json(early, ann, "emea", 9h, 19h)
    expect mo.client.get(case).text_at("status") == "active"

    sweep_at(16h + 41m)
    expect mo.client.get(case).json_at("offered_to") == "null"
    sweep_at(17h + 30m)
    expect mo.client.get(case).json_at("flags") == "[]"
    sweep_at(18h + 31m)
    expect mo.client.get(case).text_at("offered_to") == bo.id
    report = mo.client.get("/reports/handovers?from={at(0h)}&to={at(24h)}")
    expect report.int_at("total.handovers") == 2 and report.int_at("total.accepted") == 0
  })
}

test "if a colleague stands in for the receiver, the offer goes to them" {
  with_team((Team { ann, bo, cy, mo, late, case, .. }) => {
    sweep_at(16h + 31m)
    expect mo.client.get(case).text_at("offered_to") == bo.id
    set_clock(16h + 40m)
    expect edit_shift(mo, late, engineer: cy.id).status() == 200
    expect shifts_of(bo).is_empty() and shifts_of(cy) == [shift_json(late, cy, "amer", 17h, 25h)]
    candidates = mo.client.get("{case}/candidates")
    expect candidates.int_at("candidates.size") == 1
      and candidates.text_at("candidates.0.person") == cy.id

    sweep_at(16h + 41m)
    expect mo.client.get(case).text_at("owner") == ann.id
    offer = mo.client.get("{case}/handover")
    expect offer.text_at("to") == cy.id and offer.text_at("answer_by") == "{at(17h + 15m)}"
    sweep_at(17h)
    expect is_refused(bo.client.post("{case}/accept", ""), 409, "off_duty")
    expect cy.client.post("{case}/accept", "").status() == 200
  })
}

test "an edited shift may overlap its own old times, but no other shift of its engineer's" {
  with_team((Team { ann, bo, mo, late, .. }) => {
    expect add_shift(mo.client, bo, 33h, 36h).status() == 201
    tuesday = add_shift(mo.client, ann, 35h, 41h).text_at("id")
    expect is_refused(edit_shift(mo, late, region: "apac", ends: 33h + 1m), 409, "overlap")
    expect shifts_of(bo)[0] == shift_json(late, bo, "amer", 17h, 25h)
    expect edit_shift(mo, late, ends: 33h).status() == 200
    expect is_refused(edit_shift(mo, tuesday, engineer: bo.id), 409, "overlap")
    expect edit_shift(mo, tuesday, engineer: bo.id, starts: 36h).status() == 200
  })
}

test "an edit is refused as a new shift would be, and then changes nothing" {
  with_team((Team { bo, cy, mo, late, .. }) => {
    expect edit_shift(bo, late, ends: 26h).status() == 403
    expect edit_shift(mo, "nothing", ends: 26h).status() == 404
    for ends in [17h, 41h + 1m] {
      expect is_refused(edit_shift(mo, late, ends: ends), 400, "bad_shift")
    }

    for value in ["null", `" "`, "1"] {
      for field in ["engineer", "region", "starts", "ends", "id"] {
        refused = mo.client.patch("/shifts/{late}", "\{\"{field}\":{value}}")
        expect is_refused(refused, 400, if field == "id" { "unknown_name" } else { "bad_request" })
      }
    }

    expect is_refused(edit_shift(mo, late, engineer: "nobody"), 400, "bad_request")
    expect mo.client.delete("/people/{cy.id}").status() == 204
    expect is_refused(edit_shift(mo, late, engineer: cy.id), 409, "has_left")
    expect shifts_of(bo) == [shift_json(late, bo, "amer", 17h, 25h)]
    expect edit_shift(mo, late, ends: 41h).status() == 200
  })
}

test "an edit's refusals come in a new shift's order, after those for a missing or finished shift" {
  with_team((Team { ann, bo, cy, mo, early, late, .. }) => {
    expect mo.client.delete("/people/{cy.id}").status() == 204
    for (engineer, starts, ends, status, code) in [
      (cy.id, 8h, 7h, 400, "bad_shift"),
      ("nobody", 8h, 7h, 400, "bad_shift"),
      ("nobody", 8h, 10h, 400, "bad_request"),
      (cy.id, 8h, 10h, 409, "has_left"),
      (ann.id, 8h, 10h, 400, "shift_over"),
      (ann.id, 8h, 11h, 409, "overlap"),
      (bo.id, 11h - 25h, 11h, 400, "bad_shift"),
    ] {
      expect is_refused(edit_shift(mo, late, engineer, starts: starts, ends: ends), status, code)
    }

    set_clock(17h)
    for body in [`{}`, `{"region":" "}`, json.object().put("ends", at(19h)).finish()] {
      expect mo.client.patch("/shifts/nothing", body).status() == 404
      expect is_refused(mo.client.patch("/shifts/{early}", body), 409, "shift_over")
    }
  })
}

test "an edited shift counts once toward its engineer's 1,000" {
  set_time_limit(2m)
  with_team((Team { bo, cy, mo, late, .. }) => {
    ids = List.filled_by(
      1_000,
      day => add_shift(mo.client, cy, 36h + 24h * day, 37h + 24h * day).text_at("id"),
    )
    expect edit_shift(mo, ids[0], starts: 38h, ends: 39h).status() == 200
    expect is_refused(edit_shift(mo, late, engineer: cy.id), 409, "too_many_shifts")
    expect is_refused(edit_shift(mo, late, engineer: cy.id, ends: 39h), 409, "overlap")
    expect shifts_of(bo) == [shift_json(late, bo, "amer", 17h, 25h)]
  })
}

test "if a colleague takes over a shift that's under way, the past and the cases stay with its engineer" {
  with_team((Team { ann, cy, mo, early, case, .. }) => {
    expect add_shift(mo.client, cy, 10h, 11h).status() == 201  // It's over by the time of the edit.
    set_clock(12h)
    edited = edit_shift(mo, early, engineer: cy.id, region: "apac")
    expect edited.text_at("id") == early and is_about(edited, "starts", 12h)
    expect shifts_of(ann).is_empty() and shifts_of(cy) == [copy edited.body]
    shown = mo.client.get(case)
    expect shown.text_at("owner") == ann.id and shown.json_at("flags") == `["owner_off_duty"]`

    power_loss()
    start([])
    worked = mo.client.get("/shifts?engineer={ann.id}&from={at(0h)}")
    expect worked.int_at("shifts.size") == 1 and worked.text_at("shifts.0.id") != early
    expect worked.text_at("shifts.0.starts") == "{at(9h)}"
    expect worked.text_at("shifts.0.ends") == edited.text_at("starts")
    expect is_refused(edit_shift(mo, worked.text_at("shifts.0.id")), 409, "shift_over")
    expect edit_shift(mo, early).body == edited.body

    expect coverage(mo, 9h, 17h).int_at("gaps.size") == 0
    expect is_about(coverage(mo, 9h, 17h, "region=emea"), "gaps.0.starts", 12h)
    expect is_about(coverage(mo, 9h, 17h, "region=apac"), "gaps.0.ends", 12h)
    sweep_at(12h + 1m)
    expect mo.client.get(case).text_at("offered_to") == cy.id
  })
}

test "a start can't be moved within the past or into it, and moving it out keeps what was worked" {
  with_team((Team { ann, mo, early, late, .. }) => {
    for starts in [8h, 9h + 30m] {
      expect edit_shift(mo, early, starts: starts).body == shift_json(early, ann, "emea", 9h, 17h)
    }

    expect edit_shift(mo, early, starts: 11h).body == shift_json(early, ann, "emea", 11h, 17h)
    report = coverage(mo, 9h, 17h)
    expect report.int_at("gaps.size") == 1 and is_about(report, "gaps.0.starts", 10h)

    set_clock(10h + 30m)
    expect is_about(edit_shift(mo, late, starts: 8h), "starts", 10h + 30m)
    report_after = coverage(mo, 9h, 17h)
    expect report_after.text_at("gaps.0.starts") == report.text_at("gaps.0.starts")
    expect report_after.int_at("gaps.size") == 1
      and is_about(report_after, "gaps.0.ends", 10h + 30m)
  })
}

test "a request fails if the shift of the person it names is given away" {
  with_team((Team { ann, bo, cy, mo, late, case, .. }) => {
    sweep_at(16h + 31m)
    expect ann.client.post("{case}/pass", json.object().put("to", bo.id).finish()).status() == 200
    expect edit_shift(mo, late, engineer: cy.id).status() == 200
    wait(31s)
    shown = mo.client.get(case)
    expect shown.text_at("request.outcome") == "failed" and shown.text_at("offered_to") == cy.id
  })
}

// Gives Cy two shifts at once, which would overlap by an hour. Either may be sent first.
fn race(team: Team, first: Int) -> List<Reply> {
  ids = [team.early, team.late]
  tasks.map_index(2, i => edit_shift(team.mo, ids[(first + i) % 2], engineer: team.cy.id))
}

test "if two edits that would overlap are sent at once, exactly one is made" {
  first = each(0, 1)
  with_team(team => {
    expect edit_shift(team.mo, team.late, starts: 16h).status() == 200
    expect race(team, first).map(reply => reply.status()).sorted() == [200, 409]
    expect shifts_of(team.cy).size == 1 and (shifts_of(team.ann) + shifts_of(team.bo)).size == 1
  })
}

test "whatever fails in that race, no time is left uncovered, and a confirmed edit stays" {
  with_team(team => {
    expect edit_shift(team.mo, team.late, starts: 16h).status() == 200
    replies = simulate(() => race(team, 0))
    expect coverage(team.mo, 9h, 25h).int_at("gaps.size") == 0
    given = shifts_of(team.cy)
    expect given.size <= 1
    for reply in replies {
      if reply.end is :status(200) { expect given == [copy reply.body] }
    }
  })
}

test "a case stops being flagged `no_receiver` as soon as it needn't move, unless a request stands" {
  is_requested = each(false, true)
  with_team((Team { ann, mo, early, late, case, .. }) => {
    expect mo.client.delete("/shifts/{late}").status() == 204
    sweep_at(16h + 31m)
    if is_requested { expect ann.client.post("{case}/pass", "").status() == 200 }
    expect edit_shift(mo, early, ends: 17h - 1m).status() == 200
    expect mo.client.get(case).json_at("flags") == `["no_receiver"]`

    expect edit_shift(mo, early, ends: 19h).status() == 200
    expect mo.client.get(case).json_at("flags")
      == if is_requested { `["no_receiver"]` } else { "[]" }
    expect mo.client.get("/cases?flagged=true").int_at("cases.size")
      == if is_requested { 1 } else { 0 }
  })
}
