import server/scenarios { anonymous }
import ./scene { hire, with_server }

with scenarios

test "an invitation's code works once" {
  with_server(() => {
    code = scene.log_in("admin").post("/people", `{"name":"ann"}`).text_at("code")
    joining = `{"code":"CODE","password":"ann passphrase"}`
    expect anonymous().post("/join", joining).status() == 403
    expect anonymous().post("/join", joining.replace("CODE", code)).status() == 204
    expect anonymous().post("/join", joining.replace("CODE", code)).status() == 403
    expect scene.log_in("ann").get("/people").text_at("people.1.role") == "engineer"
  })
}

test "a dismissed manager can't come back with a code that they kept" {
  with_server(() => {
    admin = scene.log_in("admin")
    ann = hire(admin, "ann")
    expect admin.put("/people/{ann.id}/role", `{"role":"manager"}`).status() == 204
    spare = ann.client.post("/people", `{"name":"spare"}`)
    expect ann.client.put("/people/{spare.text_at("id")}/role", `{"role":"manager"}`).status()
      == 204
    expect admin.delete("/people/{ann.id}").status() == 204

    expect scene.join("spare", spare.text_at("code")).status() == 403
    expect scene.try_log_in("spare").status() == 401
  })
}

test "only a manager invites people or changes a role" {
  with_server(() => {
    admin = scene.log_in("admin")
    ann = hire(admin, "ann")
    expect ann.client.post("/people", `{"name":"bo"}`).status() == 403
    expect ann.client.put("/people/{ann.id}/role", `{"role":"manager"}`).status() == 403
    expect admin.put("/people/{ann.id}/role", `{"role":"manager"}`).status() == 204
    bo = hire(ann.client, "bo")
    expect ann.client.put("/people/{bo.id}/role", `{"role":"admin"}`).status() == 403
  })
}

test "a new password ends the old sessions" {
  with_server(() => {
    admin = scene.log_in("admin")
    changed =
      admin.put("/password", `{"old_password":"admin passphrase","password":"quite another"}`)
    expect admin.get("/people").status() == 401
    expect anonymous().with_login(changed).get("/people").status() == 200
  })
}
