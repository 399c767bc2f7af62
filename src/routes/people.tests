import json
import tasks
import server/scenarios { TestClient, anonymous, kill, start }
import ./scene {
  Office, Person, add_shift, give_role, hire, hire_as, is_refused, with_office, with_server,
}

with scenarios

test "an invitation's code works once" {
  with_server(() => {
    code = scene.log_in("admin").post("/people", `{"name":"ann"}`).text_at("code")
    joining = `{"code":"CODE","password":"ann passphrase"}`
    expect anonymous().post("/join", joining).status() == 403
    expect anonymous().post("/join", joining.replace("CODE", code)).status() == 204
    expect anonymous().post("/join", joining.replace("CODE", code)).status() == 403
    expect scene.log_in("ann").get("/people").text_at("people.1.role") == "engineer"
  })
}

test "a code works for seven days, and after that its invitee can be invited again" {
  with_office((Office { admin, .. }) => {
    (di, ed) = (admin.post("/people", `{"name":"di"}`), admin.post("/people", `{"name":"ed"}`))
    next_monday = 24h * 7
    scene.set_clock(next_monday + 9h + 59m)
    expect scene.join("di", di.text_at("code")).status() == 204
    scene.set_clock(next_monday + 10h + 1m)
    expect is_refused(scene.join("ed", ed.text_at("code")), 403, "bad_code")

    again = admin.post("/people", `{"name":"ed"}`)
    expect scene.join("ed", again.text_at("code")).status() == 204
  })
}

test "a dismissed manager can't come back with a code that they kept" {
  with_server(() => {
    admin = scene.log_in("admin")
    ann = hire_as(admin, "ann", :manager)
    spare = ann.client.post("/people", `{"name":"spare"}`)
    expect is_refused(give_role(ann.client, spare.text_at("id"), :manager), 409, "not_joined")
    expect admin.delete("/people/{ann.id}").status() == 204

    expect scene.join("spare", spare.text_at("code")).status() == 403
    expect scene.try_log_in("spare").status() == 401
  })
}

type Sender = ann | bo
type Invitee = cy | di
type Standing = manager | engineer | dismissed
type Step = invites(Sender, Invitee) | becomes(Sender, Standing) | joins(Invitee) | restarts

test "a code lets someone in exactly if its sender could still invite them" (steps: List<Step>) {
  with_server(() => {
    admin = scene.log_in("admin")
    senders = Sender.all.map(sender => hire(admin, sender.name))
    var standings = [Standing.engineer; 2], codes = Map<Invitee, (Sender, Text)>()
    var joined = Set<Invitee>()
    opening: List<Step> = [
      :becomes(:ann, :manager),
      :becomes(:bo, :manager),
      :invites(:ann, :cy),
      :invites(:bo, :di),
    ]

    for step in opening + steps + Invitee.all.map(invitee => Step.joins(invitee)) {
      match step {
        :invites(sender, invitee) => {
          invitation = json.object().put("name", invitee.name).finish()
          reply = senders[Int(sender)].client.post("/people", invitation)
          may_invite = standings[Int(sender)] is :manager and not joined.has(invitee)
          expect (reply.status() == 201) == may_invite
          if may_invite { codes[invitee] = (sender, reply.text_at("code")) }
        }
        :becomes(sender, standing) => if standings[Int(sender)] is not :dismissed {
          id = senders[Int(sender)].id
          reply = match standing {
            :dismissed => admin.delete("/people/{id}")
            :manager => give_role(admin, id, :manager)
            :engineer => give_role(admin, id, :engineer)
          }

          expect reply.status() == 204
          standings[Int(sender)] = standing
        }
        :joins(invitee) => {
          (sender, code) = codes[invitee]
          may_join = standings[Int(sender)] is :manager and not joined.has(invitee)
          expect scene.join(invitee.name, code).status() == if may_join { 204 } else { 403 }
          if may_join { joined.add(invitee) }
        }
        :restarts => {
          kill()
          start([])
        }
      }
    }

    for invitee in Invitee.all {
      expect scene.try_log_in(invitee.name).status() == if joined.has(invitee) { 200 } else { 401 }
    }
  })
}

test "only a manager invites people or changes a role" {
  with_server(() => {
    admin = scene.log_in("admin")
    ann = hire(admin, "ann")
    expect ann.client.post("/people", `{"name":"bo"}`).status() == 403
    expect give_role(ann.client, ann.id, :manager).status() == 403
    expect give_role(admin, ann.id, :manager).status() == 204
    bo = hire(ann.client, "bo")
    expect give_role(ann.client, bo.id, :admin).status() == 403
  })
}

fn first_admin() -> Person {
  Person { id: scene.try_log_in("admin").text_at("id"), client: scene.log_in("admin") }
}

test "a manager can't become an admin by keeping an invitee's code" {
  with_server(() => {
    admin = scene.log_in("admin")
    mo = hire_as(admin, "mo", :manager).client
    invited = mo.post("/people", `{"name":"di"}`)
    di = invited.text_at("id")
    for role in [Role.admin, Role.manager] {
      expect is_refused(give_role(admin, di, role), 409, "not_joined")
    }

    expect is_refused(give_role(mo, di, :admin), 403, "outranked")
    expect invited.json_at("has_joined") == "false"

    code = mo.post("/people", `{"name":"di"}`).text_at("code")
    expect code != invited.text_at("code") and scene.join("di", code).status() == 204
    login = scene.try_log_in("di")
    expect login.text_at("role") == "engineer" and login.json_at("has_joined") == "true"
    expect give_role(admin, di, :admin).status() == 204

    kill()
    start([])
    people = admin.get("/people")
    expect people.int_at("people.size") == 3
    for i in 0..3 { expect people.json_at("people.{i}.has_joined") == "true" }
  })
}

test "someone who hasn't joined stays an engineer, whoever gives them whichever role" {
  (by, role, has_left) = (each(Role.all), each(Role.all), each(false, true))
  with_server(() => {
    admin = scene.log_in("admin")
    caller = hire_as(admin, "mo", by).client
    di = admin.post("/people", `{"name":"di"}`).text_at("id")
    if has_left { expect admin.delete("/people/{di}").status() == 204 }

    expect give_role(caller, di, role).status() == match (by, role) {
      (:engineer, _) | (:manager, :admin) => 403
      (_, :engineer) => 204
      else => 409
    }

    expect give_role(admin, "nobody", role).status() == 404
    people = admin.get("/people")
    expect people.text_at("people.2.role") == "engineer"
    expect people.json_at("people.2.has_joined") == "false"
  })
}

test "an admin shuts out another admin, but not themselves" {
  with_server(() => {
    ann = first_admin()
    bo = hire_as(ann.client, "bo", :admin)
    (cy, di) = (hire_as(ann.client, "cy", :manager), hire_as(ann.client, "di", :manager))
    for refused in [
      ann.client.delete("/people/{ann.id}"),
      give_role(ann.client, ann.id, :manager),
      cy.client.delete("/people/{di.id}"),
      cy.client.delete("/people/{bo.id}"),
    ] {
      expect is_refused(refused, 403, "outranked")
    }

    expect add_shift(ann.client, bo, 33h, 41h).status() == 201
    code = bo.client.post("/people", `{"name":"ed"}`).text_at("code")
    expect ann.client.delete("/people/{bo.id}").status() == 204
    expect bo.client.get("/cases").status() == 401
    expect is_refused(scene.try_log_in("bo"), 403, "shut_out")
    expect ann.client.get("/shifts").int_at("shifts.size") == 0
    expect is_refused(scene.join("ed", code), 403, "bad_code")
  })
}

type Seat = Int where 0 <= it <= 3

// Someone gives `target` a role, or with none dismisses them.
data Decision { by: Seat, target: Seat, role: Role? }

// Has the team make these decisions, and checks every answer and what's left.
fn check_decisions(decisions: [Decision]) {
  with_server(() => {
    var team: List<Person> = [first_admin()]
    var roles: List<Role> = [:admin, :admin, :manager, :engineer], left = Set<Int>()
    for seat in 1..=3 {
      team.push(hire_as(team[0].client, "person{seat}", roles[seat]))
    }

    for Decision { by, target, role } in decisions {
      (caller, id) = (team[by].client, team[target].id)
      reply = if role is some(new) {
        give_role(caller, id, new)
      } else {
        caller.delete("/people/{id}")
      }

      is_allowed = match (roles[by], roles[target]) {
        (:admin, :admin) => by != target and role != :admin
        (:admin, _) => true
        (:manager, :engineer) => role != :admin
        else => false
      }

      expect reply.status() == if left.has(by) { 401 } else if is_allowed { 204 } else { 403 }
      if reply.status() == 204 {
        if role is some(new) { roles[target] = new } else { left.add(target) }
      }

      admin = [0, 1, 2, 3].first_where(seat => roles[seat] is :admin and not left.has(seat))
        else panic("no admin is left")
      people = team[admin].client.get("/people")
      for seat, person in team {
        expect people.text_at("people.{seat}.id") == person.id
        expect people.text_at("people.{seat}.role") == roles[seat].name
        expect people.json_at("people.{seat}.has_left") == "{left.has(seat)}"
      }
    }
  })
}

test "each role dismisses and changes exactly those that it may" {
  role: Role? = each(none, Role.engineer, Role.manager, Role.admin)
  check_decisions([Decision { by: each(1..=3), target: each(0..=3), role }])
}

test "whatever people decide about each other, there's an admin who hasn't left" (
  decisions: List<Decision>,
) {
  check_decisions(decisions)
}

test "of two admins who remove each other at once, exactly one succeeds, and is still an admin" {
  is_dismissal = [each(true, false), each(false, true)]
  with_server(() => {
    ann = first_admin()
    admins = [ann, hire_as(ann.client, "bo", :admin)]
    statuses = simulate(only: [], () => tasks.map_index(2, i => {
      (caller, other) = (admins[i].client, admins[1 - i].id)
      reply = if is_dismissal[i] {
        caller.delete("/people/{other}")
      } else {
        give_role(caller, other, :engineer)
      }

      reply.status()
    }))

    expect statuses.sorted() is [204, 401 | 403]
    winner = if statuses[0] == 204 { "admin" } else { "bo" }
    expect scene.try_log_in(winner).text_at("role") == "admin"
  })
}

test "a new name at startup adds an admin, who can shut out the first one for good" {
  with_server(() => {
    lost = first_admin()
    kill()
    start(["ADMIN_NAME=bo", "ADMIN_PASSWORD=bo passphrase"])
    expect scene.log_in("bo").delete("/people/{lost.id}").status() == 204

    kill()
    start(["ADMIN_NAME=admin", "ADMIN_PASSWORD=admin passphrase"])
    expect is_refused(scene.try_log_in("admin"), 403, "shut_out")
  })
}

test "a new password ends the old sessions" {
  with_server(() => {
    admin = scene.log_in("admin")
    changed =
      admin.put("/password", `{"old_password":"admin passphrase","password":"quite another"}`)
    expect admin.get("/people").status() == 401
    expect anonymous().with_login(changed).get("/people").status() == 200
  })
}

test "logging out ends just that session, even after a restart" {
  with_office(_ => {
    (first, second) = (scene.log_in("ann"), scene.log_in("ann"))
    expect first.post("/logout", "").status() == 204
    expect first.get("/cases").status() == 401 and second.get("/cases").status() == 200

    kill()
    start([])
    expect first.get("/cases").status() == 401 and second.get("/cases").status() == 200
  })
}
