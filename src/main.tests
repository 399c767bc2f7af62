// These tests find every route by themselves, including any that's added later.
import json
import server/access_test { Customer }
import server/request_search
import server/scenarios
import ./routes/scene {
  add_shift, at, hire, hire_as, hire_for, log_finding, log_in, open_case, own_case, read_through,
  with_server,
}

// Makes a team whose leaver had three cases: one is accepted, one declined and one still on offer.
fn set_up_team(name: Str) -> Customer {
  admin = log_in("admin")
  manager = hire_as(admin, "{name}-manager", :manager)
  leaver = hire_for(admin, "{name}-leaver", 9h, 17h)
  engineer = hire_for(manager.client, name, 9h, 17h)
  ids = [0, 1, 2].map(_ => own_case(leaver, "urgent"))
  for id in ids {
    log_finding(leaver.client, id, "{name} found a clue")
    expect read_through(engineer, id, 1).status() == 200
  }

  expect manager.client.delete("/people/{leaver.id}").status() == 204
  for i, answer in ["accept", "decline"] {
    expect engineer.client.post("/cases/{ids[i]}/escalate", "").text_at("offered_to") == engineer.id
    expect engineer.client.get("/cases/{ids[i]}/handover").status() == 200
    expect engineer.client.post("/cases/{ids[i]}/{answer}", "").status() == 200

    // Both teams share one rota, so the engineer has to stay as free as anyone in the other.
    expect manager.client.post("/cases/{ids[i]}/resolve", "").status() == 200
  }

  expect engineer.client.post("/cases/{ids[2]}/escalate", "").status() == 200
  pass = "/cases/{open_case(engineer.client, "normal")}/pass"
  expect engineer.client.post(pass, json.object().put("to", engineer.id).finish()).status() == 200
  expect engineer.client.delete(pass).status() == 200
  shift = add_shift(manager.client, manager, 57h, 65h).text_at("id")
  changes = json.object().put("engineer", engineer.id).put("region", "amer").finish()
  expect manager.client.patch("/shifts/{shift}", changes).status() == 200
  for report in ["coverage", "handovers"] {
    expect manager.client.get("/reports/{report}?from={at(0h)}&to={at(48h)}").status() == 200
  }

  Customer {
    people: [manager.client, engineer.client],
    refused: [
      (leaver.client, "/cases/*"),
      (engineer.client, "GET /reports/*"),
      (engineer.client, "POST PUT DELETE /people/*"),
      (engineer.client, "POST PATCH DELETE /shifts/*"),
    ],
  }
}

test "strangers see nothing, and engineers can't act as managers" with scenarios {
  set_time_limit(5m)
  access_test.run(with_server, set_up_team, [:shared("/*")])
}

test "no sequence of requests breaks a rule" (seed: request_search.Seed) with scenarios {
  set_time_limit(2m)
  request_search.run(with_server, seed, set_up_team)
}
