// Has 400 engineers decline 1,999 urgent cases 360 times each, in the built server, and checks that
// offers still follow the clock and the rota. It takes about 20 minutes. README.md says how to run
// it.
import exec
import json { Json }
import tasks
import web
import ../test/driver { Row, add_shift, hire, log_in, new_name, own_case, repeat, start }

const backlog = 1_999

data Case is Json { id: Text, owner: Text, offered_to: Text?, flags: List<Text> }
data Page is Json { cases: List<Case>, next: Text? }

fn open_cases(api: web.Client) -> List<Case> {
  var cases = List<Case>(), cursor = ""
  loop {
    page = api.get_json<Page>("/cases?limit=200&cursor={cursor}")
    cases.extend(page.cases)
    cursor = page.next else return cases
  }
}

fn Case.waits_for(self, engineer: Str) -> Bool {
  @offered_to == engineer or @flags.has("no_receiver")
}

fn sleep_until(time: Moment) { _ = tasks.sleep(time - Clock.now()) }

fn main() {
  var server = start()
  (admin, api) = log_in("admin")
  (ann, bo) = (hire(api, "ann"), hire(api, "bo"))
  var crew = Map<Text, web.Client>(), shifts = List<Text>()
  for _ in 0..400 {
    name = new_name()
    engineer = hire(api, name)
    shifts.push(add_shift(api, engineer, Clock.now()).id)
    crew[engineer] = log_in(name).1
  }

  admins_shift = add_shift(api, admin, Clock.now())
  repeat(backlog, _ => { _ = own_case(api) })
  _ = api.request("/shifts/{admins_shift.id}", web.Request { method: "DELETE" })
  cases = open_cases(api)
  repeat(backlog, i => {
    var case = api.post_json<Case>("/cases/{cases[i].id}/escalate", `{}`)  // It's offered at once.
    for _ in 0..360 {
      receiver = case.offered_to else panic("a case isn't on offer")
      case = crew[receiver].post_json<Case>("/cases/{case.id}/decline", `{}`)
    }
  })

  noon = add_shift(api, ann, Clock.now(), 33m).starts
  anns_case = own_case(log_in("ann").1)
  _ = add_shift(api, bo, noon + 31m)
  shorter = json.object().put("ends", noon + 31m).finish()
  for id in shifts {
    _ = api.request("/shifts/{id}", web.Request { method: "PATCH", body: :json(shorter) })
  }

  sleep_until(noon + 2m)
  waiting = open_cases(api).filter(case => case.id != anns_case.id)
  if not waiting.all(case => case.waits_for(ann)) { panic("the crew still have offers") }
  if waiting.count(case => case.offered_to == ann) < 100 { panic("Ann has too few offers") }

  sleep_until(noon + 4m)
  if not open_cases(api).all(case => case.waits_for(bo)) { panic("a case isn't going to Bo") }
  _ = exec.stop(server, :kill, 0s)
  server = start()

  sleep_until(noon + 15m)
  offered = open_cases(api).count(case => {
    case.offered_to == bo and case.owner == if case.id == anns_case.id { ann } else { admin }
  })

  if offered != backlog + 1 { panic("a case isn't on offer to Bo, or has a new owner") }
  if exec.stop(server, :term, 10s) is not :exited(0) { panic("the server didn't stop cleanly") }
}
