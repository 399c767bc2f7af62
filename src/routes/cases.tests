import json
import tasks
import server/scenarios { TestClient, anonymous }
import ./scene {
  Office, at, give_role, hire, hire_for, is_refused, log_in, open_case, own_case, set_clock,
  sweep_at, with_office, with_server,
}

with scenarios

test "a case needs a caller, a title, a customer and a severity" {
  with_server(() => {
    admin = log_in("admin")
    case = `{"title":"Slow","customer":"Acme","severity":"urgent"}`
    expect anonymous().post("/cases", case).status() == 401
    expect admin.post("/cases", case.replace("Slow", " ")).status() == 400
    expect admin.post("/cases", case.replace("Acme", "")).status() == 400
    expect admin.post("/cases", case.replace("urgent", "dire")).status() == 400
    expect admin.post("/cases", case).status() == 201
  })
}

test "a `due` that's past the year 9999 in UTC is refused" {
  with_server(() => {
    case =
      `{"title":"Slow","customer":"Acme","severity":"normal","due":"9999-12-31T23:59:59-05:00"}`
    expect log_in("admin").post("/cases", case).status() == 400
  })
}

test "a repeated request opens one case" {
  with_server(() => {
    admin = log_in("admin").with_header("idempotency-key", "k")
    expect open_case(admin, "urgent") == open_case(admin, "urgent")
  })
}

test "of several engineers who claim a case at once, one gets it" {
  with_server(() => {
    admin = log_in("admin")
    rivals = ["ann", "bo", "cy"].map(name => hire_for(admin, name, 9h, 17h))
    id = open_case(admin, "urgent")
    statuses = simulate(
      only: [],
      () => tasks.map_index(3, i => rivals[i].client.post("/cases/{id}/claim", "").status()),
    )
    expect statuses.sorted() == [200, 409, 409]
    expect statuses.find(200) is some(i)
      and admin.get("/cases/{id}").text_at("owner") == rivals[i].id
  })
}

test "an urgent case is flagged until it's claimed, and as soon as its owner is off duty" {
  with_server(() => {
    admin = log_in("admin")
    ann = hire_for(admin, "ann", 10h, 17h)
    case = "/cases/{open_case(admin, "urgent")}"
    expect admin.get(case).json_at("flags") == `["unclaimed"]`
    expect is_refused(ann.client.post("{case}/claim", ""), 409, "off_duty")

    set_clock(10h)
    expect ann.client.post("{case}/claim", "").json_at("flags") == "[]"
    set_clock(17h)
    expect admin.get("/cases?flagged=true").text_at("cases.0.flags.0") == "owner_off_duty"
    expect admin.post("{case}/resolve", "").json_at("flags") == "[]"
  })
}

test "anyone may escalate a case, but only its owner or a manager may edit or resolve it" {
  with_server(() => {
    admin = log_in("admin")
    (ann, bo) = (hire_for(admin, "ann", 9h, 17h), hire_for(admin, "bo", 9h, 17h))
    case = "/cases/{own_case(ann, "normal")}"
    expect bo.client.post("{case}/escalate", "").text_at("severity") == "urgent"
    expect bo.client.patch(case, `{"severity":"normal"}`).status() == 403
    expect bo.client.post("{case}/resolve", "").status() == 403
    expect admin.patch(case, `{"owner":"me"}`).status() == 400
    expect admin.patch(case, `{"severity":"normal"}`).text_at("severity") == "normal"
    expect ann.client.post("{case}/resolve", "").text_at("owner") == ann.id
    expect is_refused(bo.client.post("{case}/escalate", ""), 409, "resolved")
  })
}

test "any manager may resolve a claimed case, and anyone an unclaimed one" {
  with_server(() => {
    admin = log_in("admin")
    (ann, bo) = (hire_for(admin, "ann", 9h, 17h), hire(admin, "bo"))
    (unclaimed, claimed) = (open_case(ann.client, "urgent"), own_case(ann, "urgent"))
    expect bo.client.post("/cases/{unclaimed}/resolve", "").status() == 200
    expect give_role(admin, bo.id, :manager).status() == 204
    expect bo.client.post("/cases/{claimed}/resolve", "").status() == 200
    expect listed(admin, "resolved=true") == [claimed, unclaimed]
  })
}

test "the queue has the open cases, urgent ones first" {
  with_server(() => {
    admin = log_in("admin")
    ann = hire_for(admin, "ann", 9h, 17h)
    (normal, urgent, done) =
      (own_case(ann, "normal"), open_case(admin, "urgent"), own_case(ann, "urgent"))
    expect admin.post("/cases/{done}/resolve", "").status() == 200

    queue = admin.get("/cases")
    expect queue.int_at("cases.size") == 2 and queue.text_at("cases.0.id") == urgent
    expect admin.get("/cases?owner={ann.id}").text_at("cases.0.id") == normal
    expect admin.get("/cases?resolved=true").text_at("cases.0.id") == done
  })
}

// Returns the ids of the cases that match, fetching them one page at a time.
fn listed(client: TestClient, filters: Str) -> List<Text> {
  var ids = List<Text>(), cursor = ""
  loop {
    page = client.get("/cases?{filters}&limit=1&cursor={cursor}")
    for i in 0..page.int_at("cases.size") { ids.push(page.text_at("cases.{i}.id")) }
    if page.json_at("next") == "null" { return ids }
    cursor = page.text_at("next")
  }
}

test "each filter lists exactly its cases, urgent and oldest first" {
  with_server(() => {
    admin = log_in("admin")
    (ann, bo) = (hire_for(admin, "ann", 9h, 17h), hire_for(admin, "bo", 9h, 25h))
    (asleep, ignored) = (own_case(ann, "normal"), open_case(admin, "normal"))
    (offered, active) = (own_case(ann, "urgent"), own_case(bo, "urgent"))
    (unclaimed, done) = (open_case(admin, "urgent"), own_case(ann, "urgent"))
    expect admin.post("/cases/{done}/resolve", "").status() == 200
    sweep_at(17h)

    expect listed(admin, "flagged=false") == [offered, active, unclaimed, asleep, ignored]
    expect listed(admin, "flagged=true") == [offered, unclaimed]
    expect listed(admin, "owner={ann.id}") == [offered, asleep]
    expect listed(admin, "owner={ann.id}&flagged=true") == [offered]
    expect listed(admin, "offered_to={bo.id}") == [offered]
    expect listed(admin, "resolved=true") == [done]
    expect [asleep, offered, active, unclaimed, done].map(
      id => admin.get("/cases/{id}").text_at("status")
    ) == ["sleeping", "handing_over", "active", "unclaimed", "resolved"]
  })
}

test "a promise to the customer keeps a case awake, until it's moved or cleared" {
  with_server(() => {
    ann = hire_for(log_in("admin"), "ann", 9h, 17h).client
    details = json.object().put("title", "Slow").put("customer", "Acme").put("severity", "normal")
    case = "/cases/{ann.post("/cases", details.put("due", at(20h)).finish()).text_at("id")}"
    expect ann.post("{case}/claim", "").status() == 200
    sweep_at(17h)

    renamed = ann.patch(case, `{"title":"Stuck"}`)
    expect renamed.text_at("title") == "Stuck" and renamed.text_at("customer") == "Acme"
    expect renamed.text_at("due") == "{at(20h)}" and renamed.text_at("status") == "handing_over"
    relaxed = each(`{"due":null}`, `{"due":"2027-03-02T10:00:00Z"}`)
    expect ann.patch(case, relaxed).text_at("status") == "sleeping"
  })
}

data Flagged is Json { id: Text, flags: List<Text> }

fn flagged(client: TestClient) -> List<Flagged> {
  json.decode<List<Flagged>>(client.get("/cases?flagged=true").json_at("cases"))
}

test "a case is flagged from its `due`, until that's moved or cleared, or the case is resolved" {
  with_server(() => {
    admin = log_in("admin")
    ann = hire_for(admin, "ann", 9h, 17h).client
    _ = hire_for(admin, "bo", 17h, 25h)
    details = json.object().put("title", "Slow").put("customer", "Acme").put("due", at(11h))
    ids = ["normal", "normal", "urgent"].map(
      severity => ann.post("/cases", details.put("severity", severity).finish()).text_at("id")
    )
    (a, b, c) = (ids[0], ids[1], ids[2])
    expect ann.post("/cases/{a}/claim", "").status() == 200

    set_clock(10h + 59m)
    expect flagged(admin) == [Flagged { id: c, flags: ["unclaimed"] }]
    set_clock(11h)
    expect flagged(admin) == [
      Flagged { id: c, flags: ["unclaimed", "overdue"] },
      Flagged { id: a, flags: ["overdue"] },
      Flagged { id: b, flags: ["overdue"] },
    ]

    sweep_at(11h + 1m)
    late = ann.get("/cases/{a}")
    expect late.text_at("status") == "active" and late.json_at("offered_to") == "null"
    for reply in [
      ann.patch("/cases/{a}", json.object().put("due", at(15h)).finish()),
      ann.patch("/cases/{b}", `{"due":null}`),
      ann.post("/cases/{c}/resolve", ""),
    ] {
      expect reply.json_at("flags") == "[]"
    }

    set_clock(15h)
    expect flagged(admin) == [Flagged { id: a, flags: ["overdue"] }]
  })
}

test "an overdue case's flags keep their order, and go one by one until it can sleep" {
  with_office((Office { ann, bo, mo, .. }) => {
    case = "/cases/{own_case(ann, "normal")}"
    expect ann.client.patch(case, json.object().put("due", at(11h)).finish()).status() == 200
    sweep_at(16h + 31m)
    late = mo.client.get(case)
    expect late.text_at("status") == "handing_over" and late.text_at("offered_to") == bo.id
    expect late.json_at("flags") == `["overdue"]`

    sweep_at(17h + 1m)
    expect mo.client.post("{case}/escalate", "").status() == 200
    expect bo.client.post("{case}/decline", "").json_at("flags")
      == `["owner_off_duty","no_receiver","overdue"]`
    expect mo.client.patch(case, `{"severity":"normal"}`).json_at("flags")
      == `["no_receiver","overdue"]`
    cleared = mo.client.patch(case, `{"due":null}`)
    expect cleared.text_at("status") == "sleeping" and cleared.json_at("flags") == "[]"

    report = mo.client.get("/reports/handovers?from={at(0h)}&to={at(24h)}")
    expect report.int_at("total.handovers") == 1 and report.int_at("total.accepted") == 0
  })
}
