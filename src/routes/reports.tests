import server/scenarios
import ./scene { add_shift, at, hire, log_in, with_server }

with scenarios

test "managers see when nobody is on duty, anywhere or in one region" {
  with_server(() => {
    admin = log_in("admin")
    (ann, bo) = (hire(admin, "ann"), hire(admin, "bo"))
    expect add_shift(admin, ann, 9h, 17h, "emea").status() == 201
    expect add_shift(admin, bo, 18h, 26h, "amer").status() == 201

    report = "/reports/coverage?from={at(12h)}&to={at(24h)}"
    expect ann.client.get(report).status() == 403
    expect admin.get(report).json_at("gaps")
      == `[{"starts":"2027-03-01T17:00:00.000Z","ends":"2027-03-01T18:00:00.000Z"}]`
    expect admin.get("{report}&region=amer").int_at("uncovered_seconds") == 6 * 3600
    expect admin.get("/reports/coverage?from={at(12h)}&to={at(12h)}").status() == 400
  })
}
