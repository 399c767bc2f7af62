// Logging, reading and acknowledging a case's findings.
import error
import json { Json }
import time { Seconds }
import server/http { Created, Reply, Request, Response, SignedIn }
import server/verbs { Verbs }
import ../history { Knowledge }
import ../state { Entry, EntryText, State, database }
import ./inputs { PageSize }

pub fn add_routes(edit router: http.Router<Text>) {
  router.read("GET /cases/:id/entries", list)
  router.read("GET /cases/:id/readers", list_readers)
  router.write("POST /cases/:id/entries", log)
  router.write("POST /cases/:id/acknowledge", acknowledge)
}

pub data EntryView is Json { number: Int, author: Text, logged_at: Moment, text: Text }

pub fn view(number: Int, entry: Entry) -> EntryView {
  EntryView { number, author: entry.author, logged_at: entry.logged_at, text: entry.text }
}

data Wanted is http.Query { after: Size = 0, limit: PageSize = 50 }
data Entries is Json { entries: List<EntryView>, total: Int, acknowledged: Int }

fn list(caller: SignedIn<Text>, request: Request, id: Str, query: http.Later<Wanted>) -> Entries {
  wanted = inputs.read_query(request, query)
  database.read(request, state => {
    _ = error.found(state.cases.get(id))
    rows = state.entries.all().under(id).after((id, wanted.after)).limit(wanted.limit)
    Entries {
      entries: rows.map(row => view(row.key().1, row.value())),
      total: history.size(state, id),
      acknowledged: history.bookmark(state, id, caller.id),
    }
  })
}

data Reader is Json { person: Text, acknowledged: Int, unread: Int, catch_up_seconds: Seconds }
data Readers is Json { readers: List<Reader> }

fn reader(state: State, id: Str, person: Str, knowledge: Knowledge) -> Reader {
  Reader {
    person,
    acknowledged: history.bookmark(state, id, person),
    unread: knowledge.unread_count(person),
    catch_up_seconds: knowledge.catch_up(person),
  }
}

fn list_readers(_: SignedIn<Text>, request: Request, id: Str) -> Readers {
  database.read(request, state => {
    _ = error.found(state.cases.get(id))
    knowledge = history.knowledge(state, id)
    readers = knowledge.known.map((person, _) => reader(state, id, person, knowledge))
    Readers { readers: readers.sorted_by(each => (each.unread, each.person[..])) }
  })
}

data Finding is Json { text: EntryText }
data Logged is Json { number: Int }

fn log(caller: SignedIn<Text>, request: Request, id: Str, finding: Finding) -> Response {
  database.write(request, caller, (state, tx) => {
    error.found(state.cases.get(id)).check_open()
    Created(Logged { number: history.log(edit state, id, tx.user_id, finding.text, tx.now) })
      .respond()
  })
}

data Acknowledgment is Json { through: Int }

fn acknowledge(
  caller: SignedIn<Text>,
  request: Request,
  id: Str,
  sent: Acknowledgment,
) -> Response {
  database.write(request, caller, (state, tx) => {
    _ = error.found(state.cases.get(id))
    history.acknowledge(edit state, id, tx.user_id, sent.through)
    http.json_of(200, reader(state, id, tx.user_id, history.knowledge(state, id)))
  })
}
