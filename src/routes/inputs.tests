import json
import server/scenarios { Reply, anonymous }
import ./scene {
  Office, add_shift, at, hire, hire_as, hire_for, is_refused, log_in, open_case, with_office,
  with_server,
}

with scenarios

// The first and last hours that RFC 3339 can show in UTC.
const hours_within = [
  ("0000-01-01T00:00:00Z", "0000-01-01T01:00:00Z"),
  ("9999-12-31T18:00:00-05:00", "9999-12-31T23:59:59.999999Z"),
]

// Each of these starts too early, or ends too late.
const hours_outside = [
  ("0000-01-01T00:59:59.999999+01:00", "0000-01-01T01:00:00Z"),
  ("9999-12-31T18:00:00-05:00", "9999-12-31T19:00:00-05:00"),
  ("-000002-01-01T00:00:00Z", "-000002-01-01T01:00:00Z"),
  ("+019999-01-01T00:00:00Z", "+019999-01-01T01:00:00Z"),
]

fn is_bad_request(reply: Reply) -> Bool { is_refused(reply, 400, "bad_request") }

test "every route takes just the times that it can show as RFC 3339" {
  (starts, ends) = each(hours_within[..] + hours_outside)
  with_server(() => {
    admin = log_in("admin")
    (ann, id) = (hire(admin, "ann"), open_case(admin, "normal"))
    case = json.object().put("title", "Slow").put("customer", "Acme").put("severity", "normal")
    shift = json.object().put("engineer", ann.id).put("region", "emea")
    stored = "/shifts/{add_shift(admin, ann, 10h, 11h).text_at("id")}"
    period = "from={starts.percent_encode()}&to={ends.percent_encode()}"
    refusals = [
      [starts, ends].any(
        due => is_bad_request(admin.post("/cases", case.put("due", due).finish()))
      ),
      [starts, ends].any(
        due => is_bad_request(admin.patch("/cases/{id}", json.object().put("due", due).finish()))
      ),
      is_bad_request(admin.post("/shifts", shift.put("starts", starts).put("ends", ends).finish())),
      is_bad_request(admin.patch(stored, shift.put("starts", starts).put("ends", ends).finish())),
      [starts, ends].any(from => is_bad_request(admin.get("/shifts?from={from.percent_encode()}"))),
      is_bad_request(admin.get("/reports/coverage?{period}")),
      is_bad_request(admin.get("/reports/handovers?{period}")),
    ]

    expect refusals == [hours_outside.has((starts, ends)); 7]
  })
}

// A value with no name, as in `?=1`, is refused without a `field`.
fn is_refused_for(reply: Reply, field: Str) -> Bool {
  if field == "" {
    return is_bad_request(reply) and not reply.contains(`"field"`)
  }

  is_bad_request(reply) and reply.text_at("field") == field
}

test "a mistyped or empty filter is refused, once the caller has been checked" {
  with_server(() => {
    admin = log_in("admin")
    (ann, mo) = (hire_for(admin, "ann", 9h, 17h), hire_as(admin, "mo", :manager))
    period = "from={at(11h)}&to={at(12h)}"
    coverage = "/reports/coverage?{period}"
    expect mo.client.get("{coverage}&region=apac").int_at("uncovered_seconds") == 3_600
    expect mo.client.get(coverage).int_at("uncovered_seconds") == 0
    expect is_refused_for(mo.client.get("{coverage}&regoin=apac"), "regoin")
    expect is_refused_for(mo.client.get("{coverage}&region="), "region")
    expect ann.client.get("{coverage}&regoin=apac").status() == 403
    expect anonymous().get("{coverage}&regoin=apac").status() == 401

    expect is_refused_for(mo.client.get("/reports/handovers?{period}&region=apac"), "region")
    expect is_refused_for(mo.client.get("/cases?flaged=true"), "flaged")
    expect is_refused_for(mo.client.get("/cases?offered_to="), "offered_to")
    expect is_refused_for(mo.client.get("/shifts?region=apac"), "region")
    entries = "/cases/{open_case(admin, "normal")}/entries"
    expect is_refused_for(mo.client.get("{entries}?afer=1"), "afer")
    expect mo.client.get("/cases?cursor=").status() == 200
  })
}

test "a query's first unknown name is reported before a bad value or an unknown case" {
  with_office((Office { mo, .. }) => {
    expect is_refused_for(mo.client.get("/reports/coverage?regoin=apac&form=x"), "regoin")
    expect is_refused_for(mo.client.get("/cases?limit=0&flaged=true"), "flaged")
    expect is_refused_for(mo.client.get("/cases/nothing/entries?afer=1"), "afer")
    expect mo.client.get("/cases/nothing/entries?after=1").status() == 404
    expect mo.client.get("/people?x=1").status() == 200  // It takes no query, so it ignores one.
  })
}

// Each route that has a query, and the names that README.md gives it.
table Listing | path: Str            | names: Str {
  cases       | "/cases"             | "owner offered_to flagged resolved cursor limit"
  entries     | "/cases/ID/entries"  | "after limit"
  shifts      | "/shifts"            | "from engineer cursor limit"
  coverage    | "/reports/coverage"  | "from to region"
  handovers   | "/reports/handovers" | "from to"
}

table good_value(name: Str) -> Str {
  "from"                  => "2027-03-01T11:00:00Z"
  "to"                    => "2027-03-01T12:00:00Z"
  "flagged" or "resolved" => "true"
  "cursor"                => ""
  else                    => "1"
}

// Sends each name to each route, before and after all the others that it takes.
fn check_names(names: [Str]) {
  with_server(() => {
    admin = log_in("admin")
    id = open_case(admin, "normal")
    for listing in Listing.all {
      (path, taken) = (listing.path.replace("ID", id), listing.names.words().list())
      for name in names {
        others = taken.filter(it => it != name).map(it => "{it}={good_value(it)}").join("&")
        for value in [good_value(name), ""] {
          pair = "{name.percent_encode()}={value}"
          is_good = taken.has(name) and (value != "" or name == "cursor")
          for query in ["{pair}&{others}", "{others}&{pair}"] {
            reply = admin.get("{path}?{query}")
            expect if is_good { reply.status() == 200 } else { is_refused_for(reply, name) }
          }
        }
      }
    }
  })
}

test "a query takes just its own route's names, and only a cursor may be empty" {
  check_names(each(Listing.all).names.words().list())
}

test "a query's unknown name is refused, whatever it is" (name: Text) { check_names([name]) }
