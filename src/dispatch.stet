// Applies the policy to the stored cases: begins handovers, makes offers and calls them off. It
// works from the state as it now is, so after any outage one sweep catches up.
import ./case { Case, Severity }
import ./handover { Asked, Handover }
import ./history { Knowledge, acknowledged, time_left }
import ./lost_time
import ./policy { Bench, Candidate, ComingOn, Plan }
import ./rota
import ./span { Span }
import ./state { State }

pub const sweep_period = 30s

// Other writers wait for a sweep, so any more offers than this are left for the next one. It also
// keeps a sweep within what one change may write, since only an offer writes a row that can be
// large.
const max_offers_per_sweep = 100

// Returns none for a case that's unclaimed or resolved.
pub fn plan_for(state: State, case: Case, now: Moment) -> Plan? {
  // A normal case is never taken from an owner whose stored shifts bring them back in time.
  claim if result is some(:moves(absence))
      and case.severity is :normal
      and case.owner is some(owner) {
    not rota.has_shift_at(state, owner, absence.starts) and every back: Moment {
      if 0s <= back - absence.starts <= 72h and rota.has_shift_at(state, owner, back) {
        case.due is some(due) and due <= back
      }
    }
  }

  if not case.is_open() { return none }
  policy.plan(case, rota.duty_during(state, try case.owner, policy.lookahead(now)), now)
}

pub fn sweep(edit state: State, now: Moment) {
  review(edit state, state.cases.all_by(it => it.queue).keys(), now)
}

// Brings these cases' handovers up to date.
pub fn review(edit state: State, ids: [Text], now: Moment) {
  var moving = List<(Text, Plan?)>()
  for id in ids {
    case = stored_case(state, id)
    plan = plan_for(state, case, now)
    if plan is some(:moves(_)) or case.is_requested() {
      moving.push((id, plan))
    } else if case.handover is not none {
      save(edit state, id, Case { ..case, handover: none }, now)
    }
  }

  if not moving.is_empty() { hand_over(edit state, moving, now) }
}

// A case that needs an offer. `known` is the most that anyone available has written or read of it.
data Waiting { id: Text, severity: Severity, owner: Text?, plan: Plan?, known: Duration }

// `moving` has each case's id, and what would become of it without a request. No offer is made
// until all the stale ones have been withdrawn, since those count toward how free someone is.
fn hand_over(edit state: State, moving: [(Text, Plan?)], now: Moment) {
  bench = bench_at(state, now)
  var waiting = List<Waiting>()
  for (id, plan) in moving {
    case = stored_case(state, id)
    available = bench.candidates(case.owner, plan, now)
    progress = progress_of(state, id, case, plan, available, now)
    if progress.needs_offer {
      known = most_read(state, id, available)
      waiting.push(Waiting { id, severity: case.severity, owner: case.owner, plan, known })
    }

    save_progress(edit state, id, case, progress, now)
  }

  make_offers(edit state, waiting, bench, now)
}

// What the clock and the rota have made of a moving case, short of a new offer.
data Progress {
  handover: Handover?,  // It's none if it's called off.
  has_request_failed: Bool = false,
  needs_offer: Bool = false,
}

fn progress_of(
  state: State,
  id: Str,
  case: Case,
  plan: Plan?,
  available: ComingOn,
  now: Moment,
) -> Progress {
  var handover = case.handover else Handover(now)
  handover.withdraw_stale_offer(available, now)
  if handover.receiver is not none { return Progress { handover } }

  // This comes before a new round, which would forget that they've been asked.
  has_request_failed =
    case.named() is some(person) and not can_ask(state, id, handover, available, person)
  if has_request_failed and plan is not some(:moves(_)) {
    return Progress { handover: none, has_request_failed }
  }

  needs_offer = continue_round(state, id, edit handover, available, now)
  Progress { handover, has_request_failed, needs_offer }
}

// Most sweeps change nothing in a case, and then it isn't written.
fn save_progress(
  edit state: State,
  id: Str,
  take case: Case,
  take progress: Progress,
  now: Moment,
) {
  if progress.handover == case.handover and not progress.has_request_failed { return }
  if progress.has_request_failed { case.end_request(:failed) }
  case.handover = progress.handover
  save(edit state, id, case, now)
}

fn can_ask(state: State, id: Str, handover: Handover, available: ComingOn, person: Str) -> Bool {
  available.has(person) and not asked_in_round(state, id, handover).has(person)
}

fn can_ask_anyone(state: State, id: Str, handover: Handover, available: ComingOn) -> Bool {
  available.has_anyone_but(asked_in_round(state, id, handover))
}

// Once everyone has been asked, they're all asked again. Returns whether anyone can be asked now.
fn continue_round(
  state: State,
  id: Str,
  edit handover: Handover,
  available: ComingOn,
  now: Moment,
) -> Bool {
  if can_ask_anyone(state, id, handover, available) { return true }
  if not handover.may_begin_round(now) { return false }
  handover.begin_round()
  can_ask_anyone(state, id, handover, available)
}

fn make_offers(edit state: State, take waiting: List<Waiting>, bench: Bench, now: Moment) {
  // Each offer makes its receiver less free. So the cases that somebody knows go first, or one
  // that's new to everyone could use up the only engineer who knows another.
  waiting.sort_by(it => (Int(it.severity), -it.known))
  for next in waiting.first_items(max_offers_per_sweep) {
    make_offer(edit state, next.id, bench.candidates(next.owner, next.plan, now), now)
  }
}

// Use this for any edit that may end a handover, so that its cost is recorded.
pub fn save(edit state: State, id: Str, take case: Case, now: Moment) {
  if case.handover is none {
    lost_time.record(edit state, id, stored_case(state, id), case, now)
    state.asked.remove(id)
  }

  state.cases.put(id, case)
}

fn stored_case(state: State, id: Str) -> Case {
  state.cases.get(id) else panic("cases are never deleted")
}

spec fn was_asked(state: State, id: Str, handover: Handover, engineer: Str) -> Bool {
  state.asked.row(id) is some(asked) and any turn in 0..asked.in_turn.size {
    turn < handover.turns and asked.in_turn[turn] == engineer
  }
}

fn asked_in_round(state: State, id: Str, handover: Handover) -> Set<Text> {
  claim every engineer: Text {
    result.has(engineer) == was_asked(state, id, handover, engineer)
  }

  if handover.turns == 0 { return Set() }
  state.asked.read(id, asked => Set.of(asked.in_turn[..handover.turns]))
    else panic("each offer notes whom it asked")
}

fn bench_at(state: State, now: Moment) -> Bench {
  Bench(rota.duties_during(state, policy.lookahead(now)), now)
}

fn most_read(state: State, id: Str, available: ComingOn) -> Duration {
  var most = 0s
  for person, known in history.knowledge(state, id).known {
    if known.time > most and available.has(person) { most = known.time }
  }

  most
}

// Whether `chosen` is freer than `other`, or is as free and has no more catching up to do.
spec fn is_as_good(state: State, id: Str, severity: Severity, chosen: Str, other: Str) -> Bool {
  (chosen_load, other_load) = (load(state, chosen, severity), load(state, other, severity))
  if chosen_load != other_load { return chosen_load < other_load }
  time_left(state, id, chosen, acknowledged(state, id, chosen))
    <= time_left(state, id, other, acknowledged(state, id, other))
}

fn make_offer(edit state: State, id: Str, available: ComingOn, now: Moment) {
  // The stored offer goes to whoever is named, or else to the best of those who are available and
  // haven't been asked.
  claim (old state).cases.row(id) is some(was)
    and was.handover is some(under_way)
    and state.cases.row(id)?.handover?.receiver is some(receiver)
    and available.has(receiver)
    and not was_asked(old state, id, under_way, receiver)
    and if was.request is some(request) and request.outcome is none and request.to is some(named) {
      receiver == named
    } else {
      every other: Text {
        if available.has(other) and not was_asked(old state, id, under_way, other) {
          is_as_good(old state, id, was.severity, receiver, other)
        }
      }
    }

  case = stored_case(state, id)
  severity = case.severity
  var handover = case.handover else panic("a case that waits for an offer has a handover")
  knowledge = history.knowledge(state, id)
  round = asked_in_round(state, id, handover)
  var unasked = available.all_but(round)
  if case.named() is some(person) { unasked.retain(((engineer, _)) => engineer == person) }
  candidates = assess(state, unasked, severity, knowledge)

  prove every candidate in candidates {
    available.has(candidate.engineer)
      and not round.has(candidate.engineer)
      and candidate.load == load(state, candidate.engineer, severity)
      and candidate.catch_up
        == time_left(state, id, candidate.engineer, acknowledged(state, id, candidate.engineer))
  }

  chosen = policy.best(candidates) else panic("a case only waits if someone is left to ask")
  bookmark = history.bookmark(state, id, chosen.engineer)
  knows_case = knowledge.known.has(chosen.engineer)
  var asked = state.asked.get(id) else Asked {}
  handover.offer_to(edit asked, chosen.engineer, bookmark, knows_case, available, now)
  state.asked.put(id, asked)
  state.cases.put(id, Case { ..case, handover })
}

// Finds those who could take an open case. They borrow the bench, so they can't be returned.
fn with_candidates<T: Owned>(state: State, case: Case, now: Moment, look: fn(ComingOn) -> T) -> T {
  bench = bench_at(state, now)
  look(bench.candidates(case.owner, plan_for(state, case, now), now))
}

pub fn is_candidate(state: State, case: Case, person: Str, now: Moment) -> Bool {
  with_candidates(state, case, now, available => available.has(person))
}

// Returns those who could take an open case, in the order in which a new round would ask them.
pub fn ranked_candidates(state: State, id: Str, case: Case, now: Moment) -> List<Candidate> {
  stints = with_candidates(state, case, now, available => available.all_but(Set()))
  var candidates = assess(state, stints, case.severity, history.knowledge(state, id))
  for edit candidate in candidates {
    // A new round would first withdraw this case's offer.
    if case.receiver() == candidate.engineer { candidate.load -= 1 }
  }

  candidates.sort_by(it => it.rank())
  candidates
}

fn assess(
  state: State,
  stints: [(Text, Span)],
  severity: Severity,
  knowledge: Knowledge,
) -> List<Candidate> {
  stints.map(((engineer, stint)) => Candidate {
    engineer,
    load: load(state, engineer, severity),
    catch_up: knowledge.catch_up(engineer),
    stint,
  })
}

// Counts the cases that an engineer owns or is being offered, apart from those that they'd put
// aside for one of this severity.
fn load(state: State, engineer: Str, severity: Severity) -> Int {
  urgent = state.cases.count_by(it => it.workload, (engineer, Severity.urgent.name))
  match severity {
    :urgent => urgent
    :normal => urgent + state.cases.count_by(it => it.workload, (engineer, Severity.normal.name))
  }
}
