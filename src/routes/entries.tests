import tasks
import server/scenarios { TestClient, kill, start }
import ./scene { hire, is_refused, log_finding, log_in, open_case, read_through, with_server }

with scenarios

test "a bookmark only moves forward, and only to an entry that exists" {
  with_server(() => {
    admin = log_in("admin")
    (ann, id) = (hire(admin, "ann"), open_case(admin, "normal"))
    for _ in 0..3 { log_finding(admin, id, "é".repeat(500)) }

    expect ann.client.get("/cases/{id}/entries?after=1").int_at("entries.0.number") == 2
    expect ann.client.get("/cases/{id}/entries").int_at("acknowledged") == 0
    expect read_through(ann, id, 2).int_at("catch_up_seconds") == 60
    expect read_through(ann, id, 1).int_at("acknowledged") == 2
    for number in [-1, 0, 4] { expect read_through(ann, id, number).status() == 400 }

    readers = admin.get("/cases/{id}/readers")
    expect readers.int_at("readers.0.unread") == 0 and readers.text_at("readers.1.person") == ann.id
  })
}

test "writing a finding doesn't acknowledge the ones before it" {
  with_server(() => {
    admin = log_in("admin")
    (ann, id) = (hire(admin, "ann"), open_case(admin, "normal"))
    log_finding(ann.client, id, "The replica is behind.")
    log_finding(admin, id, "Don't restart it!")
    log_finding(ann.client, id, "I'll try a restart.")
    expect ann.client.get("/cases/{id}/entries").int_at("acknowledged") == 1
  })
}

// Returns each reader's `acknowledged`, `unread` and `catch_up_seconds`, by their id.
fn readers_of(client: TestClient, id: Str) -> Map<Text, (Int, Int, Int)> {
  reply = client.get("/cases/{id}/readers")
  var readers = Map<Text, (Int, Int, Int)>()
  for i in 0..reply.int_at("readers.size") {
    person = reply.text_at("readers.{i}.person")
    expect not readers.has(person)
    readers[person] = (
      reply.int_at("readers.{i}.acknowledged"),
      reply.int_at("readers.{i}.unread"),
      reply.int_at("readers.{i}.catch_up_seconds"),
    )
  }

  readers
}

test "every author is a reader, and has only other people's findings left to read" {
  with_server(() => {
    admin = log_in("admin")
    (ann, bo, id) = (hire(admin, "ann"), hire(admin, "bo"), open_case(admin, "normal"))
    for author in [ann, bo, ann, bo] { log_finding(author.client, id, "x".repeat(500)) }
    if each(false, true) {
      kill()
      start([])
    }

    expect readers_of(admin, id) == Map.of_pairs([(ann.id, (1, 2, 120)), (bo.id, (0, 2, 120))])
    expect read_through(bo, id, 2).int_at("unread") == 1
    expect readers_of(admin, id) == Map.of_pairs([(ann.id, (1, 2, 120)), (bo.id, (2, 1, 60))])
  })
}

test "the history comes 50 entries at a time, and is closed but kept once its case is resolved" {
  with_server(() => {
    admin = log_in("admin")
    (ann, id) = (hire(admin, "ann"), open_case(admin, "normal"))
    for number in 1..=52 { log_finding(admin, id, "clue {number}") }
    expect admin.post("/cases/{id}/resolve", "").status() == 200

    path = "/cases/{id}/entries"
    expect is_refused(admin.post(path, `{"text":"too late"}`), 409, "resolved")
    for (query, first, size) in [("", 1, 50), ("?after=50", 51, 2), ("?limit=51", 1, 51)] {
      page = admin.get("{path}{query}")
      expect page.int_at("entries.size") == size and page.int_at("total") == 52
      expect page.is_time_near("entries.0.logged_at", 0s)
      for i in 0..size {
        expect page.text_at("entries.{i}.text") == "clue {first + i}"
      }
    }

    expect read_through(ann, id, 50).int_at("unread") == 2
  })
}

test "whatever fails, a finding that was confirmed is kept, and a retry doesn't log it twice" {
  with_server(() => {
    admin = log_in("admin")
    path = "/cases/{open_case(admin, "urgent")}/entries"
    writers = ["a", "b", "c"].map(key => admin.with_header("idempotency-key", key))
    replies =
      simulate(() => tasks.map_index(3, i => writers[i].post(path, "\{\"text\":\"clue {i}\"}")))

    saved = admin.get(path)
    for i, reply in replies {
      if reply.end is :status(201) {
        expect saved.text_at("entries.{reply.int_at("number") - 1}.text") == "clue {i}"
      }

      expect writers[i].post(path, "\{\"text\":\"clue {i}\"}").status() == 201
    }

    expect admin.get(path).int_at("total") == 3
  })
}
