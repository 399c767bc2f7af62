// The rota, which managers write and everyone reads.
import error
import json { Json }
import server/http { Created, Reply, Request, Response, SignedIn, Staff }
import server/saved_state { Tx }
import server/verbs { Verbs }
import ../access
import ../label { Label }
import ../old_data
import ../rota { Shift }
import ../schedule
import ../span { Span, Time }
import ../state { database, longest_shift }
import ./inputs { Filter, PageSize }

pub fn add_routes(edit router: http.Router<Text>) {
  router.read("GET /shifts", list)
  router.write("POST /shifts", add)
  router.write("PATCH /shifts/:id", revise)
  router.write("DELETE /shifts/:id", cancel)
}

data ShiftView is Json { id: Text, engineer: Text, region: Text, starts: Moment, ends: Moment }

fn view(shift: Shift) -> ShiftView {
  Span { starts, ends } = shift.span
  ShiftView { id: shift.id, engineer: shift.engineer, region: shift.region, starts, ends }
}

data Wanted { from: Time?, engineer: Filter?, cursor: Text = "", limit: PageSize = 50 }
Wanted is http.Query { null_is_none = false }

data Shifts { shifts: List<ShiftView>, next: Text? }
Shifts is Json { writes_null = true }

fn list(_: SignedIn<Text>, request: Request, query: http.Later<Wanted>) -> Shifts {
  wanted = inputs.read_query(request, query)
  from = wanted.from else Clock.now()
  database.read(request, state => {
    rows = state.shifts.all_by(it => it.starts).after(from - longest_shift)
    page = rows.page(wanted.cursor, wanted.limit, (key, row) => {
      shift = Shift.from_row(key, row)
      is_wanted = wanted.engineer is none or wanted.engineer == shift.engineer
      if is_wanted and shift.span.ends > from { view(shift) } else { none }
    })

    Shifts { shifts: page.items, next: page.next }
  })
}

data NewShift is Json { engineer: Text, region: Label, starts: Time, ends: Time }

fn checked_span(starts: Time, ends: Time) -> Span {
  error.check(
    starts < ends and ends - starts <= longest_shift,
    "A shift must end after it starts, by at most 24 hours.",
    code: "bad_shift",
  )
  Span { starts, ends }
}

fn check_engineer(tx: Tx, engineer: Str) {
  member = error.check_field("engineer", tx.members.get(engineer), "must be someone's id")
  if member.disabled {
    fail error.conflict("That engineer has left.", code: "has_left")
  }

  access.check_joined(tx, engineer)
}

fn add(manager: Staff<Text>, request: Request, new: NewShift) -> Response {
  NewShift { engineer, region, starts, ends } = new
  span = checked_span(starts, ends)
  database.write(request, manager, (state, tx) => {
    check_engineer(tx, engineer)
    shift = Shift { id: tx.new_id(), engineer, region, span }
    Created(view(schedule.add(edit state, shift, tx.now))).respond()
  })
}

data Changes { engineer: Text?, region: Label?, starts: Time?, ends: Time? }
Changes is Json { null_is_none = false }

fn Changes.applied_to(self, shift: Shift) -> Shift {
  starts = @starts else old_data.shift_time_to_edit("starts", shift.span.starts)
  ends = @ends else old_data.shift_time_to_edit("ends", shift.span.ends)
  Shift {
    id: shift.id,
    engineer: @engineer else shift.engineer,
    region: @region else shift.region,
    span: checked_span(starts, ends),
  }
}

fn revise(
  manager: Staff<Text>,
  request: Request,
  id: Str,
  changes: http.Later<Changes>,
) -> Response {
  database.write(request, manager, (state, tx) => {
    was = schedule.unfinished_shift(state, id, tx.now)
    shift = changes.read().applied_to(was)
    check_engineer(tx, shift.engineer)
    http.json_of(200, view(schedule.revise(edit state, shift, tx.new_id(), tx.now)))
  })
}

fn cancel(manager: Staff<Text>, request: Request, id: Str) -> Response {
  database.write(request, manager, (state, tx) => {
    schedule.cancel(edit state, id, tx.now)
    http.empty(204)
  })
}
