// Steps that the scripts share, which drive the built server.
import codec
import error
import exec
import json { Json }
import settings
import tasks
import web

const clients = 20
pub const new_case = `{"title":"Slow","customer":"Acme","severity":"urgent"}`

data Session is Json { id: Text, token: Text }
data Invited is Json { id: Text, code: Text }
pub data Row is Json { id: Text }
pub data Shift is Json { id: Text, starts: Moment }

// Starts the server, and waits until it says that it's ready.
pub fn start() -> exec.Child {
  program = settings.program("PROGRAM") else panic("PROGRAM isn't set")
  options = exec.Start {
    output: :pipe,
    settings: [
      exec.EnvVar { name: "ADMIN_NAME", value: "admin" },
      exec.EnvVar { name: "ADMIN_PASSWORD", value: "a long password" },
    ],
    overrides: exec.any_environment(),
  }

  :started(server) = exec.start(program, options) else panic("the server didn't start")
  if Exec.stream(server, :output)?.next() is none { panic("the server didn't start") }
  server
}

// Returns the person's id, and a client that's signed in as them.
pub fn log_in(name: Str) -> (Text, web.Client) {
  url = settings.url("URL") else panic("URL isn't set")
  var api = web.Client { site: web.site(url), timeout: 1m }
  login = json.object().put("name", name).put("password", "a long password").finish()
  session = api.post_json<Session>("/login", login)
  api.auth = web.bearer_from_secret(copy session.token, url)
  (session.id, api)
}

// Calls `send` with each number below `count`, several at a time.
pub fn repeat(count: Int, send: concurrent fn(Int) fails error.Error) {
  _ = tasks.map_index(clients, first => for i in first..count by clients { send(i) })
}

pub fn new_name() -> Text { codec.hex(Random.bytes(8)) }

// Invites someone and has them join. Returns their id.
pub fn hire(api: web.Client, name: Str) -> Text {
  invited = api.post_json<Invited>("/people", json.object().put("name", name).finish())
  joining = json.object().put("code", invited.code).put("password", "a long password").finish()
  _ = api.request("/join", web.Request { method: "POST", body: :json(joining) })
  invited.id
}

pub fn add_shift(api: web.Client, engineer: Str, starts: Moment, length: Duration = 8h) -> Shift {
  shift = json.object().put("engineer", engineer).put("region", "emea").put("starts", starts)
  api.post_json<Shift>("/shifts", shift.put("ends", starts + length).finish())
}

pub fn own_case(api: web.Client) -> Row {
  case = api.post_json<Row>("/cases", new_case)
  api.post_json<Row>("/cases/{case.id}/claim", `{}`)
}
