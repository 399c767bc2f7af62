import tasks
import server/scenarios
import ../state { ShiftRow }
import ./scene {
  Office, ShiftChanges, add_shift, at, hire, hire_for, is_about, is_refused, log_finding, log_in,
  own_case, read_through, set_clock, sweep_at, whole_seconds, with_office, with_server,
}

with scenarios

test "managers see when nobody is on duty, anywhere or in one region" {
  with_server(() => {
    admin = log_in("admin")
    (ann, bo) = (hire(admin, "ann"), hire(admin, "bo"))
    expect add_shift(admin, ann, 9h, 17h, "emea").status() == 201
    expect add_shift(admin, bo, 18h, 26h, "amer").status() == 201

    report = "/reports/coverage?from={at(12h)}&to={at(24h)}"
    expect ann.client.get(report).status() == 403
    expect admin.get(report).json_at("gaps")
      == `[{"starts":"2027-03-01T17:00:00.000Z","ends":"2027-03-01T18:00:00.000Z"}]`
    expect admin.get("{report}&region=amer").int_at("uncovered_seconds") == 6 * 3600
    expect admin.get("/reports/coverage?from={at(12h)}&to={at(12h)}").status() == 400
  })
}

test "a region is compared exactly" {
  with_office((Office { mo, .. }) => {
    for (region, uncovered) in [("emea", 0), ("EMEA", 3_600), ("emea%20", 3_600)] {
      report = mo.client.get("/reports/coverage?from={at(11h)}&to={at(12h)}&region={region}")
      expect report.int_at("uncovered_seconds") == uncovered
    }
  })
}

test "a shift of a whole day counts until its last moment" {
  with_server(() => {
    set_clock(8h)
    admin = log_in("admin")
    expect add_shift(admin, hire(admin, "ann"), 9h, 33h).status() == 201
    report = admin.get("/reports/coverage?from={at(33h - 1ms)}&to={at(34h)}")
    expect report.int_at("gaps.size") == 1 and report.text_at("gaps.0.starts") == "{at(33h)}"
  })
}

test "a report adds up its gaps, over as much as 366 days" {
  with_server(() => {
    set_clock(8h)
    admin = log_in("admin")
    _ = hire_for(admin, "ann", 9h, 17h)
    (report, year) = ("/reports/coverage?from={at(0h)}", 24h * 366)
    expect admin.get("{report}&to={at(year)}").int_at("uncovered_seconds") == (year - 16h).seconds()
    expect is_refused(admin.get("{report}&to={at(year + 1s)}"), 400, "bad_window")
  })
}

// A request has 256 MiB, and there may be 2,000 people. This is the share of 10 of them.
const share = tasks.Limits { memory: (256 << 20) / 200 }
const whole_year = Span { starts: at(0h), ends: at(24h * 366) }

test "a year of daily shifts for everyone fits in a coverage report" {
  var state = State {}
  for person in 0..10 {
    for day in 0..366 {
      key: ShiftKey = ("{person}".pad_end(33), at(24h * day + 8h * (person % 2)))
      state.shifts.put(key, ShiftRow {
        id: "{person} {day}".pad_end(32),
        region: "emea",
        length: 8h,
      })
    }
  }

  coverage = tasks.isolated(limits: share, () => coverage_during(state, whole_year, none))
  expect coverage.gaps.size == 366 and coverage.uncovered_seconds == 8h * 366
}

// Shifts and handovers pile up without limit, so a report can't hold anything for each one.
const row_count = 40_000
const few_bytes_a_row = tasks.Limits { memory: 4 * row_count }

test "a coverage report's memory doesn't grow with the shifts that it covers" {
  region: Text? = each(none, "emea", "apac")
  var state = State {}
  for i in 0..row_count {
    state.shifts.put(("{i % 100}", at(1m * i)), ShiftRow { id: "{i}", region: "emea", length: 1m })
  }

  coverage =
    tasks.isolated(limits: few_bytes_a_row, () => coverage_during(state, whole_year, region))
  first_gap = if region == "apac" { 0m } else { 1m * row_count }
  expect coverage.gaps == [Span { starts: at(first_gap), ends: whole_year.ends }]
}

test "a handover report's memory doesn't grow with the number of times that cases moved" {
  var state = State {}
  for i in 0..row_count {
    cost = HandoverCost { since: at(1m * i), from: "ann", to: "bo", catch_up: 1s * (i % 200) }
    state.handovers.put(("{i % 200}", 1 + i / 200), cost)
  }

  lost = tasks.isolated(
    limits: few_bytes_a_row,
    () => time_lost_during(state, whole_year, whole_year.ends),
  )
  expect lost.total.accepted == row_count
  expect lost.costliest.map(it => copy it.case) == List.filled_by(100, i => "{199 - i}")
}

test "time lost is the catching up since the offer, and the wait for an owner on duty" {
  with_server(() => {
    admin = log_in("admin")
    (ann, bo) = (hire_for(admin, "ann", 9h, 17h), hire_for(admin, "bo", 17h, 40h))
    (taken, ignored) = (own_case(ann, "urgent"), own_case(ann, "urgent"))
    for _ in 0..3 { log_finding(ann.client, taken, "x".repeat(500)) }
    expect read_through(bo, taken, 1).status() == 200

    sweep_at(16h + 30m)
    expect read_through(bo, taken, 3).status() == 200
    sweep_at(17h + 16m)  // The offers lapse, and are made again.
    set_clock(17h + 20m)
    expect bo.client.post("/cases/{taken}/accept", "").status() == 200

    path = "/reports/handovers?from={at(0h)}&to={at(24h)}"
    expect bo.client.get(path).status() == 403
    evening = admin.get(path)
    expect evening.int_at("total.handovers") == 2
    expect evening.int_at("total.accepted") == 1 and evening.int_at("total.returned") == 1
    expect evening.int_at("total.catch_up_seconds") == 120
    expect whole_seconds(evening, "total.unattended_seconds") == 2 * 20 * 60

    sweep_at(34h)  // Ann is back, so the other handover is called off.
    morning = admin.get(path)
    expect morning.int_at("total.handovers") == 2 and morning.text_at("costliest.0.case") == ignored
    expect morning.int_at("costliest.0.total.unattended_seconds") == 16 * 3600
    expect admin.get("/reports/handovers?from={at(24h)}&to={at(48h)}").int_at("total.handovers")
      == 0
  })
}

test "a backdated shift doesn't erase a gap, or the hours that a case went unattended" {
  with_server(() => {
    set_clock(8h)
    admin = log_in("admin")
    ann = hire(admin, "ann")
    expect add_shift(admin, ann, 9h, 17h).status() == 201
    set_clock(9h)
    _ = own_case(ann, "urgent")
    sweep_at(16h + 30m)

    set_clock(23h)
    added = add_shift(admin, ann, 17h, 24h)
    expect added.status() == 201 and is_about(added, "starts", 23h)
    expect admin.get("/shifts").json_at("shifts.0") == added.body

    period = "from={at(9h)}&to={at(24h)}"
    coverage = admin.get("/reports/coverage?{period}")
    expect coverage.int_at("gaps.size") == 1 and coverage.text_at("gaps.0.starts") == "{at(17h)}"
    expect coverage.text_at("gaps.0.ends") == added.text_at("starts")
    expect whole_seconds(coverage, "uncovered_seconds") == 21_600
    for time in [23h, 23h + 1m] {  // The handover is under way, and then called off.
      sweep_at(time + 1s)
      lost = admin.get("/reports/handovers?{period}")
      expect whole_seconds(lost, "total.unattended_seconds") == 21_600
    }
  })
}

type Engineer = ann | bo
type Region = emea | amer
type Hours = Int where -6 <= it <= 6

type Step =
  | adds(Engineer, Region, from: Hours, to: Hours)
  | edits(u8, Engineer?, Region?, from: Hours?, to: Hours?)
  | cancels(u8)
  | leaves(Engineer)

test "whatever managers do, the coverage of the past stays the same" (steps: List<Step>) {
  with_server(() => {
    admin = log_in("admin")
    people = Engineer.all.map(engineer => hire(admin, engineer.name))
    var now = 10h, shifts = List<Text>(), seen = Map<Text, Text>()
    opening: List<Step> = [:adds(:ann, :emea, from: 0, to: 4)]
    for step in opening + steps.first_items(12) {
      set_clock(now + 1m)
      for filter in ["", "&region=emea"] {
        report = "/reports/coverage?from={at(0h)}&to={at(now)}{filter}"
        _ = seen.get_or_insert(report, admin.get(report).body)
      }

      match step {
        :adds(engineer, region, from, to) => {
          added =
            add_shift(admin, people[Int(engineer)], now + 1h * from, now + 1h * to, region.name)
          expect added.status() is 201 | 400 | 409
          if added.status() == 201 { shifts.push(added.text_at("id")) }
        }
        :edits(choice, engineer, region, from, to) => {
          changes = ShiftChanges {
            engineer: engineer.map(it => copy people[Int(it)].id),
            region: region?.name,
            starts: from.map(it => at(now + 1h * it)),
            ends: to.map(it => at(now + 1h * it)),
          }

          edited = admin.patch("/shifts/{shifts[choice % shifts.size]}", json.encode(changes))
          expect edited.status() is 200 | 400 | 404 | 409
        }
        :cancels(choice) =>
          expect admin.delete("/shifts/{shifts[choice % shifts.size]}").status() is 204 | 404 | 409
        :leaves(engineer) =>
          expect admin.delete("/people/{people[Int(engineer)].id}").status() == 204
      }

      for report, body in seen { expect admin.get(report).body == body }
      now += 1h
    }
  })
}

test "a case is only returned if its receiver knew it before they were asked" {
  with_server(() => {
    admin = log_in("admin")
    (ann, bo) = (hire_for(admin, "ann", 9h, 17h), hire_for(admin, "bo", 16h, 25h))
    (known, unread, read_late) =
      (own_case(ann, "urgent"), own_case(ann, "urgent"), own_case(ann, "urgent"))
    for id in [known, unread, read_late] { log_finding(ann.client, id, "x".repeat(500)) }
    expect read_through(bo, known, 1).status() == 200

    sweep_at(16h + 30m)
    expect read_through(bo, read_late, 1).status() == 200
    log_finding(ann.client, unread, "x".repeat(500))
    for id in [known, unread, read_late] {
      expect bo.client.post("/cases/{id}/accept", "").status() == 200
    }

    report = admin.get("/reports/handovers?from={at(0h)}&to={at(24h)}")
    expect report.json_at("total")
      == `{"handovers":3,"requested":0,"accepted":3,"returned":1,"catch_up_seconds":180,"unattended_seconds":0}`
    for i, id in [unread, read_late, known] { expect report.text_at("costliest.{i}.case") == id }
    expect report.int_at("costliest.2.total.returned") == 1
  })
}

test "a handover counts once, in the period in which it began, even if its case is resolved" {
  with_server(() => {
    admin = log_in("admin")
    id = own_case(hire_for(admin, "ann", 9h, 17h), "urgent")
    sweep_at(16h + 30m)
    sweep_at(18h)
    if each(false, true) { expect admin.post("/cases/{id}/resolve", "").status() == 200 }

    for (from, count) in [(15h, 0), (16h, 1), (17h, 0), (18h, 0)] {
      report = admin.get("/reports/handovers?from={at(from)}&to={at(from + 1h)}")
      expect report.int_at("total.handovers") == count and report.int_at("total.accepted") == 0
    }
  })
}
