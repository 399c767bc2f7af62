// Offers, and the answers to them.
import error
import json { Json }
import time { Seconds }
import server/http { Request, Response, SignedIn }
import server/verbs { Verbs }
import ../history { acknowledged }
import ../state { State, database }
import ../takeover
import ./cases
import ./entries { EntryView }

pub fn add_routes(edit router: http.Router<Text>) {
  router.read("GET /cases/:id/handover", show)
  router.write("POST /cases/:id/accept", accept)
  router.write("POST /cases/:id/decline", decline)
}

data Briefing {
  from: Text?,
  to: Text,
  answer_by: Moment,
  catch_up_seconds: Seconds,
  entries: List<EntryView>,
}

Briefing is Json { writes_null = true }

// Returns none unless the case is being offered to someone.
fn briefing(state: State, id: Str) -> Briefing? {
  // It has only entries that the receiver has neither written nor acknowledged, and all of those.
  claim if result is some(shown) {
    every entry in shown.entries {
      entry.number > acknowledged(state, id, shown.to)
        and state.entries.row((id, entry.number)) is some(stored)
        and stored.author != shown.to
        and stored.text == entry.text
        and stored.author == entry.author
        and stored.logged_at == entry.logged_at
    }
  }

  claim if result is some(shown) {
    every number: Int {
      if number > acknowledged(state, id, shown.to)
          and state.entries.row((id, number)) is some(stored)
          and stored.author != shown.to {
        any entry in shown.entries { entry.number == number }
      }
    }
  }

  // They're oldest first, and none comes twice.
  claim if result is some(shown) {
    every i in 1..shown.entries.size { shown.entries[i - 1].number < shown.entries[i].number }
  }

  claim if result is some(shown) {
    shown.catch_up_seconds
      == history.time_left(state, id, shown.to, acknowledged(state, id, shown.to))
  }

  claim result?.to == state.cases.row(id)?.handover?.receiver

  case = try state.cases.get(id)
  handover = try case.handover
  receiver = try handover.receiver
  Briefing {
    from: case.owner,
    to: receiver,
    answer_by: handover.answer_by,
    catch_up_seconds: history.catch_up(state, id, receiver, history.bookmark(state, id, receiver)),
    entries: history.unread(state, id, receiver).map(((key, entry)) => entries.view(key.1, entry)),
  }
}

fn show(_: SignedIn<Text>, request: Request, id: Str) -> Response {
  // A long history takes a while to encode, and inside the read that doesn't hold up other
  // requests.
  http.json(200, database.read(request, state => json.encode(error.found(briefing(state, id)))))
}

fn accept(caller: SignedIn<Text>, request: Request, id: Str) -> Response {
  cases.change(caller, request, id, (state, tx, case) => {
    takeover.check_may_accept(state, tx.user_id, case, tx.now)
    case.accept(tx.user_id)
  })
}

fn decline(caller: SignedIn<Text>, request: Request, id: Str) -> Response {
  cases.change(caller, request, id, (_, tx, case) => case.decline(tx.user_id, tx.now))
}
