// Steps that the scenario tests share. A scene starts on Monday 2027-03-01, just after 09:00 UTC.
import json
import server/scenarios { Reply, TestClient, anonymous, as_user }
import ../main

pub fn with_server(scene: fn()) {
  scenarios.run(main.main, settings: ["ADMIN_NAME=admin", "ADMIN_PASSWORD=admin passphrase"], scene)
}

pub fn log_in(name: Str) -> TestClient {
  login = json.object().put("name", name).put("password", "{name} passphrase").finish()
  as_user(name).with_login(anonymous().post("/login", login))
}

// Returns the new case's id.
pub fn open_case(client: TestClient, severity: Str) -> Text {
  case =
    json.object().put("title", "Replica lags").put("customer", "Acme").put("severity", severity)
  client.post("/cases", case.finish()).text_at("id")
}

pub data Person { id: Text, client: TestClient }

pub fn hire(manager: TestClient, name: Str) -> Person {
  invited = manager.post("/people", json.object().put("name", name).finish())
  joining = json.object().put("code", invited.text_at("code")).put("password", "{name} passphrase")
  expect anonymous().post("/join", joining.finish()).status() == 204
  Person { id: invited.text_at("id"), client: log_in(name) }
}
