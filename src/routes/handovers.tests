import tasks
import server/scenarios { kill, start, wait }
import ./scene {
  add_shift, at, hire, hire_for, is_about, is_refused, log_finding, log_in, own_case, read_through,
  set_clock, sweep_at, with_server,
}

with scenarios

test "before a shift ends, an urgent case is offered with its unread entries, and a normal one sleeps" {
  with_server(() => {
    admin = log_in("admin")
    ann = hire_for(admin, "ann", 9h, 17h)
    (bo, cy) = (hire_for(admin, "bo", 17h, 25h), hire_for(admin, "cy", 17h, 25h))
    (urgent, normal) = (own_case(ann, "urgent"), own_case(ann, "normal"))
    for text in ["one", "two", "three"] { log_finding(ann.client, urgent, text) }
    expect read_through(bo, urgent, 1).status() == 200
    expect read_through(cy, urgent, 2).status() == 200

    sweep_at(16h + 29m)
    expect admin.get("/cases/{urgent}/handover").status() == 404

    sweep_at(16h + 30m)
    expect admin.get("/cases/{normal}").text_at("status") == "sleeping"
    expect admin.get("/cases?offered_to={cy.id}").text_at("cases.0.owner") == ann.id
    log_finding(ann.client, urgent, "four")
    offer = cy.client.get("/cases/{urgent}/handover")
    expect offer.int_at("entries.size") == 2
    expect offer.text_at("entries.0.text") == "three" and offer.text_at("entries.1.text") == "four"
    expect offer.text_at("answer_by") == "{at(17h + 15m)}"

    // Nobody answers, so they're asked in turn.
    for (time, person) in [(17h + 15m, bo), (17h + 31m, cy)] {
      sweep_at(time)
      expect admin.get("/cases/{urgent}").text_at("offered_to") == person.id
    }
  })
}

test "a handover says who found what, and its catching up shrinks as the receiver reads" {
  with_server(() => {
    admin = log_in("admin")
    (ann, bo, cy) =
      (hire_for(admin, "ann", 9h, 17h), hire_for(admin, "bo", 17h, 25h), hire(admin, "cy"))
    (id, authors) = (own_case(ann, "urgent"), [ann, cy, ann])
    for author in authors { log_finding(author.client, id, "x".repeat(500)) }
    sweep_at(16h + 30m)

    for read_count, author in authors {
      offer = admin.get("/cases/{id}/handover")
      expect offer.text_at("from") == ann.id and offer.text_at("to") == bo.id
      expect offer.text_at("entries.0.author") == author.id
      expect offer.json_at("entries")
        == admin.get("/cases/{id}/entries?after={read_count}").json_at("entries")
      expect offer.int_at("catch_up_seconds") == 60 * (3 - read_count)
      expect read_through(bo, id, read_count + 1).status() == 200
    }

    caught_up = admin.get("/cases/{id}/handover")
    expect caught_up.json_at("entries") == "[]" and caught_up.int_at("catch_up_seconds") == 0
  })
}

test "a case that's new to everyone doesn't use up the engineer who knows another" {
  with_server(() => {
    admin = log_in("admin")
    ann = hire_for(admin, "ann", 9h, 17h)
    (bo, cy) = (hire_for(admin, "bo", 17h, 26h), hire_for(admin, "cy", 17h, 25h))
    (unknown, known) = (own_case(ann, "urgent"), own_case(ann, "urgent"))
    log_finding(ann.client, known, "clue")
    expect read_through(bo, known, 1).status() == 200

    sweep_at(16h + 30m)
    expect admin.get("/cases/{known}").text_at("offered_to") == bo.id
    expect admin.get("/cases/{unknown}").text_at("offered_to") == cy.id
  })
}

test "offers follow the rota and the case, even after an outage" {
  with_server(() => {
    admin = log_in("admin")
    (ann, bo) = (hire_for(admin, "ann", 9h, 17h), hire(admin, "bo"))
    case = "/cases/{own_case(ann, "urgent")}"
    kill()
    set_clock(18h)
    start([])
    sweep_at(18h + 1m)
    expect admin.get(case).json_at("flags") == `["owner_off_duty","no_receiver"]`

    shift = add_shift(admin, bo, 20h, 28h).text_at("id")
    sweep_at(18h + 2m)
    expect admin.get(case).text_at("offered_to") == bo.id
    expect admin.patch(case, `{"severity":"normal"}`).json_at("offered_to") == "null"
    expect admin.post("{case}/escalate", "").text_at("offered_to") == bo.id

    expect admin.delete("/shifts/{shift}").status() == 204
    sweep_at(18h + 3m)
    expect admin.get(case).json_at("offered_to") == "null"
  })
}

test "a distant deadline doesn't hold up a case when the rota changes" {
  with_server(() => {
    admin = log_in("admin")
    (ann, bo) = (hire_for(admin, "ann", 9h, 17h), hire(admin, "bo"))
    offer = "/cases/{own_case(ann, "urgent")}/handover"
    shift = add_shift(admin, bo, 28h, 32h).text_at("id")
    sweep_at(17h)
    expect admin.get(offer).text_at("answer_by") == "{at(28h + 15m)}"

    if each(true, false) { expect admin.delete("/shifts/{shift}").status() == 204 }
    sweep_at(17h + 1m)
    expect add_shift(admin, bo, 18h, 22h).status() == 201
    sweep_at(17h + 2m)
    expect admin.get(offer).text_at("answer_by") == "{at(18h + 15m)}"
  })
}

test "the time to answer is spent on duty, however the receiver's shifts meet the owner's" {
  (starts, ends, answer_by) =
    each((16h + 40m, 17h, 16h + 55m), (9h, 16h + 35m, 17h + 15m), (16h + 40m, 16h + 55m, 17h + 15m))
  with_server(() => {
    admin = log_in("admin")
    (ann, bo) = (hire_for(admin, "ann", 9h, 17h), hire_for(admin, "bo", 17h, 25h))
    expect add_shift(admin, bo, starts, ends).status() == 201
    offer = "/cases/{own_case(ann, "urgent")}/handover"
    sweep_at(16h + 30m)
    expect admin.get(offer).text_at("answer_by") == "{at(answer_by)}"
  })
}

test "a receiver can't accept just before a break that the owner would have covered" {
  with_server(() => {
    admin = log_in("admin")
    ann = hire_for(admin, "ann", 9h, 17h)
    (bo, cy) = (hire_for(admin, "bo", 17h, 25h), hire_for(admin, "cy", 12h, 16h + 50m))
    expect add_shift(admin, bo, 12h, 16h + 50m).status() == 201
    case = "/cases/{own_case(ann, "urgent")}"
    sweep_at(16h + 30m)
    offer = admin.get("{case}/handover")
    expect offer.text_at("to") == bo.id and offer.text_at("answer_by") == "{at(17h + 15m)}"

    for (time, person, code) in [
      (16h + 31m, bo, "leaves_first"),
      (16h + 32m, cy, "not_offered"),
      (16h + 55m, bo, "off_duty"),
    ] {
      sweep_at(time)
      expect is_refused(person.client.post("{case}/accept", ""), 409, code)
      waiting = admin.get(case)
      expect waiting.text_at("owner") == ann.id and waiting.json_at("flags") == "[]"
      expect admin.get("{case}/handover").body == offer.body
    }

    set_clock(17h)
    expect bo.client.post("{case}/accept", "").text_at("owner") == bo.id
  })
}

test "a receiver may accept early if their duty ends with the owner's, and may always decline" {
  (break_at, answer, answer_by) =
    each((17h, "accept", 16h + 45m), (16h + 50m, "decline", 17h + 25m))
  with_server(() => {
    admin = log_in("admin")
    (ann, bo) = (hire_for(admin, "ann", 9h, 17h), hire_for(admin, "bo", 17h + 10m, 25h))
    expect add_shift(admin, bo, 12h, break_at).status() == 201
    case = "/cases/{own_case(ann, "urgent")}"
    sweep_at(16h + 30m)
    expect is_about(admin.get("{case}/handover"), "answer_by", answer_by)
    set_clock(16h + 31m)
    expect bo.client.post("{case}/{answer}", "").status() == 200
  })
}

test "an offer for a break that's shorter than the time to answer stands until the owner is back" {
  with_server(() => {
    admin = log_in("admin")
    (ann, bo) = (hire_for(admin, "ann", 9h, 17h), hire(admin, "bo"))
    expect add_shift(admin, ann, 17h + 10m, 25h).status() == 201
    expect add_shift(admin, bo, 17h, 20h).status() == 201
    case = "/cases/{own_case(ann, "urgent")}"
    for time in [16h + 30m, 17h + 9m] {
      sweep_at(time)
      expect admin.get(case).text_at("offered_to") == bo.id
    }

    sweep_at(17h + 10m)
    expect admin.get(case).json_at("offered_to") == "null"
  })
}

test "accepting goes by the rota as it is, however far ahead the owner's duty ends" {
  (last_day, status) = each((5, 409), (6, 200))
  with_server(() => {
    admin = log_in("admin")
    (ann, bo) = (hire(admin, "ann"), hire(admin, "bo"))
    for person in [ann, bo] { expect add_shift(admin, person, 9h, 17h).status() == 201 }
    for day in 0..=last_day {
      expect add_shift(admin, bo, 17h + 24h * day, 41h + 24h * day).status() == 201
    }

    case = "/cases/{own_case(ann, "urgent")}"
    sweep_at(16h + 30m)

    // The offer stands until the next sweep.
    for day in 0..=6 {
      expect add_shift(admin, ann, 17h + 24h * day, 41h + 24h * day).status() == 201
    }

    expect admin.get(case).text_at("offered_to") == bo.id
    expect bo.client.post("{case}/accept", "").status() == status
  })
}

test "an offer waits for a receiver whose shift is put off" {
  with_server(() => {
    admin = log_in("admin")
    (ann, bo) = (hire_for(admin, "ann", 9h, 17h), hire_for(admin, "bo", 20h, 28h))
    early = add_shift(admin, bo, 17h, 20h).text_at("id")
    offer = "/cases/{own_case(ann, "urgent")}/handover"
    sweep_at(16h + 30m)
    expect admin.delete("/shifts/{early}").status() == 204
    sweep_at(16h + 31m)
    expect admin.get(offer).text_at("answer_by") == "{at(20h + 15m)}"
  })
}

test "a case follows daylight, and comes back to the engineer who knows it" {
  with_server(() => {
    admin = log_in("admin")
    _ = hire_for(admin, "al", 9h, 17h)
    ann = hire_for(admin, "ann", 9h, 17h)
    (bo, cy) = (hire_for(admin, "bo", 17h, 25h), hire_for(admin, "cy", 25h, 33h))
    id = own_case(ann, "urgent")

    for (time, owner, receiver, unread) in [
      (17h, ann, bo, 1),
      (25h, bo, cy, 2),
      (33h, cy, ann, 2),
    ] {
      log_finding(owner.client, id, "clue")
      sweep_at(time - 30m)
      expect receiver.client.get("/cases/{id}/handover").int_at("entries.size") == unread
      expect is_refused(receiver.client.post("/cases/{id}/accept", ""), 409, "off_duty")

      set_clock(time)
      waiting = admin.get("/cases/{id}")
      expect waiting.text_at("owner") == owner.id and waiting.text_at("flags.0") == "owner_off_duty"
      accepted = receiver.client.post("/cases/{id}/accept", "")
      expect accepted.text_at("owner") == receiver.id and accepted.json_at("flags") == "[]"
    }
  })
}

test "a case comes back to someone who wrote findings without acknowledging any" {
  with_server(() => {
    admin = log_in("admin")
    (ann, bo, cy) = (hire(admin, "ann"), hire_for(admin, "bo", 17h, 25h), hire(admin, "cy"))
    for (person, starts, ends) in [(ann, 9h, 17h), (ann, 25h, 41h), (cy, 41h, 50h)] {
      expect add_shift(admin, person, starts, ends).status() == 201
    }

    id = own_case(ann, "urgent")
    for (owner, findings, time, receiver) in [(ann, 1, 17h, bo), (bo, 3, 25h, ann)] {
      for _ in 0..findings { log_finding(owner.client, id, "x".repeat(500)) }
      sweep_at(time - 30m)
      set_clock(time)
      expect receiver.client.post("/cases/{id}/accept", "").status() == 200
    }

    sweep_at(40h + 30m)
    offer = admin.get("/cases/{id}/handover")
    expect offer.text_at("to") == bo.id and offer.int_at("catch_up_seconds") == 60
    expect offer.int_at("entries.size") == 1 and offer.int_at("entries.0.number") == 1

    set_clock(41h)
    expect bo.client.post("/cases/{id}/accept", "").status() == 200
    report = admin.get("/reports/handovers?from={at(0h)}&to={at(48h)}")
    expect report.int_at("total.accepted") == 3 and report.int_at("total.returned") == 2
    expect report.int_at("total.catch_up_seconds") == 300
  })
}

test "a declined case goes to the next engineer at once, and is flagged if all decline" {
  with_server(() => {
    admin = log_in("admin")
    ann = hire_for(admin, "ann", 9h, 17h)
    (bo, cy) = (hire_for(admin, "bo", 16h, 26h), hire_for(admin, "cy", 16h, 25h))
    case = "/cases/{own_case(ann, "urgent")}"
    sweep_at(16h + 30m)
    expect is_refused(cy.client.post("{case}/decline", ""), 409, "not_offered")
    expect bo.client.post("{case}/decline", "").text_at("offered_to") == cy.id
    expect is_refused(bo.client.post("{case}/accept", ""), 409, "not_offered")
    expect cy.client.post("{case}/decline", "").json_at("flags") == `["no_receiver"]`

    sweep_at(16h + 46m)
    expect admin.get(case).text_at("offered_to") == bo.id
  })
}

test "nothing that a receiver does with a case acknowledges its entries for them" {
  with_server(() => {
    admin = log_in("admin")
    (ann, bo) = (hire_for(admin, "ann", 9h, 17h), hire_for(admin, "bo", 16h, 25h))
    id = own_case(ann, "urgent")
    log_finding(ann.client, id, "Don't restart it!")
    sweep_at(16h + 30m)
    for page in ["handover", "entries"] {
      expect bo.client.get("/cases/{id}/{page}").int_at("entries.size") == 1
    }

    for action in ["escalate", each("accept", "decline")] {
      expect bo.client.post("/cases/{id}/{action}", "").status() == 200
    }

    expect bo.client.get("/cases/{id}/entries").int_at("acknowledged") == 0
  })
}

test "within 30 seconds, a leaver's normal case is flagged, and then offered to a new hire" {
  with_server(() => {
    admin = log_in("admin")
    ann = hire_for(admin, "ann", 9h, 17h)
    case = "/cases/{own_case(ann, "normal")}"
    expect admin.delete("/people/{ann.id}").status() == 204
    wait(31s)
    expect admin.get(case).json_at("flags") == `["no_receiver"]`

    bo = hire_for(admin, "bo", 9h, 17h)
    wait(31s)
    offered = admin.get(case)
    expect offered.text_at("owner") == ann.id and offered.text_at("offered_to") == bo.id
  })
}

test "whatever fails, racing answers leave one owner" {
  with_server(() => {
    admin = log_in("admin")
    (ann, bo) = (hire_for(admin, "ann", 9h, 17h), hire_for(admin, "bo", 16h, 25h))
    case = "/cases/{own_case(ann, "urgent")}"
    sweep_at(16h + 30m)
    answers = ["accept", "decline"]
    replies = simulate(() => tasks.map_index(2, i => bo.client.post("{case}/{answers[i]}", "")))

    owner = admin.get(case).text_at("owner")
    expect owner == ann.id or owner == bo.id
    if replies[0].end is :status(200) { expect owner == bo.id }
    if replies[1].end is :status(200) { expect owner == ann.id }
  })
}
