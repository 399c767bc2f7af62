import time
import server/scenarios { anonymous, move_clock }
import ./scene {
  Person, add_shift, at, hire, hire_as, is_about, is_refused, join, log_in, set_clock, with_server,
}

with scenarios

test "a manager adds shifts of up to a day, which don't overlap" {
  with_server(() => {
    admin = log_in("admin")
    ann = hire(admin, "ann")
    expect add_shift(ann.client, ann, 9h, 17h).status() == 403
    expect is_refused(add_shift(admin, ann, 9h, 9h), 400, "bad_shift")
    expect is_refused(add_shift(admin, ann, 9h, 34h), 400, "bad_shift")
    expect is_refused(add_shift(admin, ann, 1h, 8h), 400, "shift_over")
    expect add_shift(admin, ann, 9h, 33h).status() == 201
    expect is_refused(add_shift(admin, ann, 32h, 40h), 409, "overlap")
    expect add_shift(admin, ann, 33h, 40h).status() == 201

    first = ann.client.get("/shifts?limit=1")
    move_clock(1m)
    second = ann.client.get("/shifts?limit=1&cursor={first.text_at("next")}")
    expect second.text_at("shifts.0.starts") == "{at(33h)}"
    expect second.text_at("shifts.0.engineer") == ann.id
      and second.text_at("shifts.0.region") == "emea"
  })
}

test "canceling a shift keeps the part that was worked" {
  with_server(() => {
    set_clock(7h)
    admin = log_in("admin")
    ann = hire(admin, "ann")
    today = add_shift(admin, ann, 8h, 17h).text_at("id")
    tomorrow = add_shift(admin, ann, 32h, 41h).text_at("id")
    set_clock(9h)
    expect ann.client.delete("/shifts/{today}").status() == 403
    for id in [today, tomorrow] { expect admin.delete("/shifts/{id}").status() == 204 }

    left = admin.get("/shifts?from={at(0h)}")
    expect left.int_at("shifts.size") == 1
    expect left.text_at("shifts.0.ends").starts_with("2027-03-01T09:00")
    expect is_refused(admin.delete("/shifts/{today}"), 409, "shift_over")
  })
}

test "a backdated shift starts when it's added, and only overlaps from then on" {
  with_server(() => {
    set_clock(8h)
    admin = log_in("admin")
    (ann, bo) = (hire(admin, "ann"), hire(admin, "bo"))
    first = add_shift(admin, ann, 9h, 17h).text_at("id")
    set_clock(12h)
    expect admin.delete("/shifts/{first}").status() == 204

    set_clock(13h)
    added = add_shift(admin, ann, 9h, 18h)
    expect added.status() == 201 and is_about(added, "starts", 13h)
    expect added.text_at("ends") == "{at(18h)}"
    coverage = admin.get("/reports/coverage?from={at(9h)}&to={at(18h)}")
    expect coverage.int_at("gaps.size") == 1
    expect is_about(coverage, "gaps.0.starts", 12h) and is_about(coverage, "gaps.0.ends", 13h)

    for (person, starts, ends, status, code) in [
      (ann, 8h, 14h, 409, "overlap"),
      (ann, 8h, 12h + 30m, 400, "shift_over"),
      (bo, 13h - 24h, 14h, 400, "bad_shift"),
    ] {
      expect is_refused(add_shift(admin, person, starts, ends), status, code)
    }
  })
}

test "someone who leaves loses their session and their shifts" {
  with_server(() => {
    admin = log_in("admin")
    (ann, bo) = (hire(admin, "ann"), hire(admin, "bo"))
    for person in [ann, bo] {
      for start in [8h, 32h] {
        expect add_shift(admin, person, start, start + 8h).status() == 201
      }
    }

    expect admin.delete("/people/{ann.id}").status() == 204
    expect ann.client.get("/shifts").status() == 401
    expect [1, 2].map(i => admin.get("/people").json_at("people.{i}.has_left")) == ["true", "false"]
    expect admin.get("/shifts?engineer={ann.id}").int_at("shifts.size") == 0
    expect admin.get("/shifts?engineer={bo.id}").int_at("shifts.size") == 2
    expect is_refused(add_shift(admin, ann, 56h, 64h), 409, "has_left")
  })
}

test "nobody is given a shift until they've joined" {
  with_server(() => {
    admin = log_in("admin")
    (bo, mo) = (hire(admin, "bo"), hire_as(admin, "mo", :manager))
    late = "/shifts/{add_shift(admin, bo, 17h, 25h, "amer").text_at("id")}"
    invited = mo.client.post("/people", `{"name":"ed"}`)
    ed = Person { id: invited.text_at("id"), client: anonymous() }
    set_clock(10h)

    expect is_refused(add_shift(mo.client, ed, 10h, 18h, "apac"), 409, "not_joined")
    coverage = mo.client.get("/reports/coverage?from={at(10h)}&to={at(18h)}&region=apac")
    expect coverage.int_at("uncovered_seconds") == 28_800
    given = mo.client.patch(late, json.object().put("engineer", ed.id).finish())
    expect is_refused(given, 409, "not_joined")
    expect mo.client.get("/shifts").text_at("shifts.0.engineer") == bo.id

    // It's checked just after `has_left`.
    expect is_refused(add_shift(mo.client, ed, 10h, 10h), 400, "bad_shift")
    expect is_refused(add_shift(mo.client, ed, 1h, 2h), 409, "not_joined")
    fay = Person { ..ed, id: mo.client.post("/people", `{"name":"fay"}`).text_at("id") }
    expect mo.client.delete("/people/{fay.id}").status() == 204
    expect is_refused(add_shift(mo.client, fay, 10h, 18h), 409, "has_left")

    expect join("ed", invited.text_at("code")).status() == 204
    expect add_shift(mo.client, ed, 10h, 18h, "apac").status() == 201
  })
}

test "in the last minute of a whole day's shift, it's still listed, and ends if its engineer leaves" {
  with_server(() => {
    set_clock(8h)
    admin = log_in("admin")
    ann = hire(admin, "ann")
    expect add_shift(admin, ann, 9h, 33h).status() == 201
    set_clock(33h - 1m)
    expect admin.get("/shifts").int_at("shifts.size") == 1
    expect admin.delete("/people/{ann.id}").status() == 204
    expect admin.get("/shifts").int_at("shifts.size") == 0
  })
}

// See old_data.stet, part 3.
test "a saved time that a new shift couldn't have has to be edited" {
  latest = time.Date { year: 9999, month: 12, day: 31 }.start_of_day() + 23h + 30m
  span = Span { starts: latest - 1h, ends: latest + 1h }
  saved = Shift { id: "s", engineer: "ann", region: "emea", span }
  nothing = Changes { engineer: none, region: none, starts: none, ends: none }
  expect nothing.applied_to(saved) fails error.Error { status: 400, .. }
  expect Changes { ..nothing, ends: latest }.applied_to(saved).span == Span { ..span, ends: latest }
}
