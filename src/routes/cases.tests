import tasks
import server/scenarios { anonymous }
import ./scene { hire_for, log_in, open_case, own_case, set_clock, with_server }

with scenarios

test "a case needs a caller, a title, a customer and a severity" {
  with_server(() => {
    admin = log_in("admin")
    case = `{"title":"Slow","customer":"Acme","severity":"urgent"}`
    expect anonymous().post("/cases", case).status() == 401
    expect admin.post("/cases", case.replace("Slow", " ")).status() == 400
    expect admin.post("/cases", case.replace("Acme", "")).status() == 400
    expect admin.post("/cases", case.replace("urgent", "dire")).status() == 400
    expect admin.post("/cases", case).status() == 201
  })
}

test "a repeated request opens one case" {
  with_server(() => {
    admin = log_in("admin").with_header("idempotency-key", "k")
    expect open_case(admin, "urgent") == open_case(admin, "urgent")
  })
}

test "of several engineers who claim a case at once, one gets it" {
  with_server(() => {
    admin = log_in("admin")
    rivals = ["ann", "bo", "cy"].map(name => hire_for(admin, name, 9h, 17h))
    id = open_case(admin, "urgent")
    statuses = simulate(
      only: [],
      () => tasks.map_index(3, i => rivals[i].client.post("/cases/{id}/claim", "").status()),
    )
    expect statuses.sorted() == [200, 409, 409]
    expect statuses.find(200) is some(i)
      and admin.get("/cases/{id}").text_at("owner") == rivals[i].id
  })
}

test "an urgent case is flagged until it's claimed, and as soon as its owner is off duty" {
  with_server(() => {
    admin = log_in("admin")
    ann = hire_for(admin, "ann", 10h, 17h)
    case = "/cases/{open_case(admin, "urgent")}"
    expect admin.get(case).json_at("flags") == `["unclaimed"]`
    expect ann.client.post("{case}/claim", "").text_at("error") == "off_duty"

    set_clock(10h)
    expect ann.client.post("{case}/claim", "").json_at("flags") == "[]"
    set_clock(17h)
    expect admin.get("/cases?flagged=true").text_at("cases.0.flags.0") == "owner_off_duty"
    expect admin.post("{case}/resolve", "").json_at("flags") == "[]"
  })
}

test "anyone may escalate a case, but only its owner or a manager may edit or resolve it" {
  with_server(() => {
    admin = log_in("admin")
    (ann, bo) = (hire_for(admin, "ann", 9h, 17h), hire_for(admin, "bo", 9h, 17h))
    case = "/cases/{own_case(ann, "normal")}"
    expect bo.client.post("{case}/escalate", "").text_at("severity") == "urgent"
    expect bo.client.patch(case, `{"severity":"normal"}`).status() == 403
    expect bo.client.post("{case}/resolve", "").status() == 403
    expect admin.patch(case, `{"owner":"me"}`).status() == 400
    expect admin.patch(case, `{"severity":"normal"}`).text_at("severity") == "normal"
    expect ann.client.post("{case}/resolve", "").text_at("owner") == ann.id
    expect bo.client.post("{case}/escalate", "").text_at("error") == "resolved"
  })
}

test "the queue has the open cases, urgent ones first" {
  with_server(() => {
    admin = log_in("admin")
    ann = hire_for(admin, "ann", 9h, 17h)
    (normal, urgent, done) =
      (own_case(ann, "normal"), open_case(admin, "urgent"), own_case(ann, "urgent"))
    expect admin.post("/cases/{done}/resolve", "").status() == 200

    queue = admin.get("/cases")
    expect queue.int_at("cases.size") == 2 and queue.text_at("cases.0.id") == urgent
    expect admin.get("/cases?owner={ann.id}").text_at("cases.0.id") == normal
    expect admin.get("/cases?resolved=true").text_at("cases.0.id") == done
  })
}
