// Logging, reading and acknowledging a case's findings.
import error
import json { Json }
import time { Seconds }
import server/http { Created, Reply, Request, Response, SignedIn }
import server/verbs { Verbs }
import ../history
import ../state { Entry, EntryText, State, database }
import ./inputs { PageSize }

pub fn add_routes(edit router: http.Router<Text>) {
  router.read("GET /cases/:id/entries", list)
  router.read("GET /cases/:id/readers", list_readers)
  router.write("POST /cases/:id/entries", log)
  router.write("POST /cases/:id/acknowledge", acknowledge)
}

pub data EntryView is Json { number: Int, author: Text, logged_at: Moment, text: Text }

pub fn view(number: Int, entry: Entry) -> EntryView {
  EntryView { number, author: entry.author, logged_at: entry.logged_at, text: entry.text }
}

data Wanted is http.Query { after: Size = 0, limit: PageSize = 50 }
data Entries is Json { entries: List<EntryView>, total: Int, acknowledged: Int }

fn list(caller: SignedIn<Text>, request: Request, id: Str, wanted: Wanted) -> Entries {
  database.read(request, state => {
    _ = error.found(state.cases.get(id))
    rows = state.entries.all().under(id).after((id, wanted.after)).limit(wanted.limit)
    Entries {
      entries: rows.map(row => view(row.key().1, row.value())),
      total: history.size(state, id),
      acknowledged: history.bookmark(state, id, caller.id),
    }
  })
}

data Reader is Json { person: Text, acknowledged: Int, unread: Int, catch_up_seconds: Seconds }
data Readers is Json { readers: List<Reader> }

fn reader(state: State, id: Str, person: Str) -> Reader {
  acknowledged = history.bookmark(state, id, person)
  Reader {
    person,
    acknowledged,
    unread: history.size(state, id) - acknowledged,
    catch_up_seconds: history.catch_up(state, id, acknowledged),
  }
}

fn list_readers(_: SignedIn<Text>, request: Request, id: Str) -> Readers {
  database.read(request, state => {
    _ = error.found(state.cases.get(id))
    readers = state.bookmarks.all().under(id).map(row => reader(state, id, row.key().1))
    Readers { readers: readers.sorted_by(each => each.unread) }
  })
}

data Finding is Json { text: EntryText }
data Logged is Json { number: Int }

fn log(caller: SignedIn<Text>, request: Request, id: Str, finding: Finding) -> Response {
  database.write(request, caller, (state, tx) => {
    error.found(state.cases.get(id)).check_open()
    Created(Logged { number: history.log(edit state, id, tx.user_id, finding.text, tx.now) })
      .respond()
  })
}

data Acknowledgment is Json { through: Int }

fn acknowledge(
  caller: SignedIn<Text>,
  request: Request,
  id: Str,
  sent: Acknowledgment,
) -> Response {
  database.write(request, caller, (state, tx) => {
    _ = error.found(state.cases.get(id))
    history.acknowledge(edit state, id, tx.user_id, sent.through)
    http.json_of(200, reader(state, id, tx.user_id))
  })
}
