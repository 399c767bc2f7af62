// Sweeps the most open cases that there can be, in a real store, after they've asked many people.
// There are a fiftieth of the 2,000 people, and one change may write a fiftieth of the usual bytes.
import error
import random
import system { FakeDisk }
import server/members
import server/rules
import server/saved_state
import ./case { Case }
import ./dispatch { sweep_period }
import ./flags
import ./rota { Shift }
import ./samples { at, new_case, new_shift }
import ./schedule
import ./span { Span }
import ./state { State, database }

with Fs, Disk, FileInfo, FileControl = FakeDisk.new()

const scale = 50
const crew_size = 2_000 / scale
const backlog = List.filled_by(1_999, i => "{i}".pad_end(32))

fn open_store() -> saved_state.OpenStore<State> {
  var options = saved_state.Options {}
  options.max_change_bytes /= scale
  database.open(options)
}

fn change(make_edit: pure fn(edit State) fails error.Error) {
  database.change(rules.no_caller(), (state, tx) => {
    tx.skip_proof()
    make_edit(edit state)
  })
}

// Returns their id.
fn hire(name: Str) -> Text {
  password = members.hash_password("a long passphrase", database)
  database.change(rules.no_caller(), (_, tx) => {
    copy members.add_account(edit tx, name, password, database).id
  })
}

// Opens urgent cases, and has their owner claim them during a shift on the store's own day.
fn own_cases(owner: Str, ids: [Text], opened_at: Moment) {
  change(state => for id in ids { state.cases.put(id, new_case(:urgent, opened_at: opened_at)) })
  database.change(rules.no_caller(), (state, tx) => {
    span = Span { starts: tx.now, ends: tx.now + 1h }
    _ = schedule.add(
      edit state,
      Shift { id: tx.new_id(), engineer: owner, region: "emea", span },
      tx.now,
    )
  })

  database.change(rules.no_caller(), (state, tx) => {
    tx.skip_proof()
    saved_state.act_as(edit tx, owner)
    for id in ids { _ = state.cases.update(id, case => case.claim_for(owner)) }
  })
}

fn decline_all(times: Int, now: Moment) {
  for ids in backlog.chunks(20) {
    change(
      state => for _ in 0..times {
        for id in ids {
          _ = state.cases.update(id, case => case.decline(case.receiver() else return, now))
        }

        dispatch.review(edit state, ids, now)
      }
    )
  }
}

// Returns the crew. At 12:00 they're on duty until 20:00, and each case has been declined this
// often.
fn build_backlog(owner: Str, declines: Int) -> List<Text> {
  (crew, now) = (List.filled_by(crew_size, i => hire("engineer{i}")), at(12h))
  own_cases(owner, backlog, now - 1h)
  change(
    state => for engineer in crew {
      _ = schedule.add(edit state, new_shift(engineer, 12h, 20h), now)
    }
  )
  for ids in backlog.chunks(100) { change(state => dispatch.review(edit state, ids, now)) }
  decline_all(declines, now)
  crew
}

// Runs the sweeps that come after the first time, up to and including the second.
fn sweep_between(from: Duration, to: Duration) {
  for turn in 1..=(to - from) / sweep_period {
    change(state => dispatch.sweep(edit state, at(from + sweep_period * turn)))
  }
}

fn count_cases(is_counted: fn(State, Case) -> Bool) -> Int {
  state = database.state()
  var count = 0
  for row in state.cases.all() {
    if is_counted(state, row.value()) { count += 1 }
  }

  count
}

fn count_offered(engineer: Str) -> Int { count_cases((_, case) => case.receiver() == engineer) }

fn count_flagged(time: Duration) -> Int {
  count_cases((state, case) => flags.of(state, case, at(time)).has(:no_receiver))
}

test "the clock still moves cases after a large backlog has gone unaccepted" {
  set_time_limit(5m)
  (admin, ann, bo) = with saved_state.Store = open_store() {
    (admin, ann, bo) = (hire("admin"), hire("ann"), hire("bo"))
    crew = build_backlog(admin, crew_size * 9 / 10)
    own_cases(ann, ["ann's"], at(12h))
    change(state => {
      _ = schedule.add(edit state, new_shift(ann, 12h, 12h + 33m), at(12h))
      _ = schedule.add(edit state, new_shift(bo, 12h + 31m, 21h), at(12h))
      for engineer in crew {
        _ = schedule.revise(edit state, new_shift(engineer, 12h, 12h + 31m), "", at(12h))
      }
    })

    sweep_between(12h, 12h + 2m)
    expect count_offered(ann) >= 100 and count_offered(ann) + count_flagged(12h + 2m) == 1_999
    sweep_between(12h + 2m, 12h + 4m)
    expect count_offered(ann) == 0 and count_offered(bo) + count_flagged(12h + 4m) == 2_000
    (admin, ann, bo)
  }

  // The rest are offered after a restart.
  with saved_state.Store = open_store() {
    sweep_between(12h + 4m, 12h + 15m)
    expect count_offered(bo) == 2_000
    expect count_cases((_, case) => case.owner == admin) == 1_999
    expect count_cases((_, case) => case.owner == ann) == 1
  }
}

type Event = offers_lapse | offers_are_declined | crew_comes_later | some_leave | all_leave

// Each of the crew works for a day from this time, unless they're among the first `absent`.
fn set_rota(crew: [Text], absent: Int, starts: Duration, now: Duration) {
  change(
    state => for i, engineer in crew {
      schedule.cancel_all(edit state, engineer, at(now))
      next = Shift { ..new_shift(engineer, starts, starts + 24h), id: "{engineer} from {now}" }
      if i >= absent { _ = schedule.add(edit state, next, at(now)) }
    }
  )
}

// Counts the cases whose offer is to a candidate, and hasn't lapsed. They all have the same owner.
fn count_live_offers(now: Duration) -> Int {
  state = database.state()
  first = state.cases.get(backlog[0]) else panic("the backlog was built")
  candidates = dispatch.ranked_candidates(state, backlog[0], first, at(now))
  count_cases((_, case) => {
    handover = case.handover else return false
    candidates.any(it => handover.receiver == it.engineer) and handover.answer_by > at(now)
  })
}

test "whatever happens to a whole backlog at once, the next sweep has each case offered or flagged" {
  set_time_limit(10m)
  declines = each(crew_size / 2, crew_size - 1)
  var rng = random.new(declines), now = 12h
  with saved_state.Store = open_store() {
    owner = hire("owner")
    var crew = build_backlog(owner, declines)
    for _ in 0..25 {
      rng.shuffle(edit crew)
      match Event.all[rng.below(Event.all.size)] {
        :offers_lapse => now += 20m
        :offers_are_declined => decline_all(1, at(now))
        :crew_comes_later => set_rota(crew, 0, now + 1m * (1 + rng.below(5)), now)
        :some_leave => set_rota(crew, rng.below(crew_size), now, now)
        :all_leave => set_rota(crew, crew_size, now, now)
      }

      // Twenty sweeps are enough to offer every case again.
      for _ in 0..[1, 1, 20][rng.below(3)] {
        sweep_between(now, now + sweep_period)
        now += sweep_period
        expect count_live_offers(now) + count_flagged(now) == backlog.size
      }
    }

    set_rota(crew, 0, now, now)
    sweep_between(now + 20m, now + 30m)
    now += 30m
    expect count_live_offers(now) == backlog.size

    set_rota([owner], 0, now, now)
    sweep_between(now, now + sweep_period)
    expect count_cases((_, case) => case.handover is none) == backlog.size
  }
}
