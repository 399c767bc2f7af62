// The search for a case's next owner. It asks one engineer at a time, in rounds.
import server/store
import ./old_data
import ./policy { ComingOn }
import ./span { Span }

const time_to_answer = 15m

pub data Handover {
  since: Moment,
  receiver: Text? = none,       // who it's offered to
  answer_by: Moment,            // With no receiver, it's the earliest time for a new round.
  turns: Size = 0,              // how many have been asked in this round
  was_requested: Bool = false,  // It has had a request, which may have ended.
  unmoved: Asked? = none,       // Only old data has this. See old_data.stet, part 1.
}

// The people whom a handover has asked. That may be everyone, and a sweep may rewrite every case,
// so this is stored apart from its case. It's only written when an offer is made.
pub data Asked {
  // This round's are the first `Handover.turns` of these, and any receiver is the last of those.
  in_turn: List<Text> = [],

  // Each receiver's bookmark when they were first asked, so that what they read before accepting
  // still counts as catching up.
  read_when_asked: Map<Text, Int> = Map(),

  // Whether they had written or acknowledged any entry by then. Old data may lack this, so read
  // it with `old_data.knew_when_asked`.
  knew_when_asked: Map<Text, Bool> = Map(),
}

pub fn Handover.new(now: Moment) -> Handover { Handover { since: now, answer_by: now } }

// The time to answer only runs in the first of these stints that's long enough for it. If it's
// already running in that stint, it isn't started again.
fn Handover.fit_deadline_to(edit self, stints: [Span], now: Moment) {
  for stint in stints {
    var deadline = stint.starts + time_to_answer
    if stint.has(now) { deadline = min(deadline, @answer_by) }
    if deadline < stint.ends {
      @answer_by = deadline
      return
    }
  }

  panic("anyone who is coming on has a stint of over half an hour")
}

// Withdraws the offer if it has lapsed, or its receiver can no longer take the case.
pub fn Handover.withdraw_stale_offer(edit self, available: ComingOn, now: Moment) {
  receiver = @receiver else return
  if available.has(receiver) {
    // Their shifts may have changed since the offer was made.
    @fit_deadline_to(available.stints_to_accept_in(receiver), now)
  } else {
    @turns -= 1  // They no longer count as asked.
    @answer_by = now
  }

  if now >= @answer_by { @receiver = none }
}

// A new round waits a while after a refusal, so that a case doesn't come straight back to someone
// who has just declined it.
pub fn Handover.may_begin_round(self, now: Moment) -> Bool { now >= @answer_by }

pub fn Handover.begin_round(edit self) { @turns = 0 }

// Withdraws any offer, and begins a new round at once.
pub fn Handover.start_over(edit self, now: Moment) {
  @receiver = none
  @answer_by = now
  @begin_round()
}

pub fn Handover.offer_to(
  edit self,
  edit asked: Asked,
  engineer: Str,
  bookmark: Int,
  knows_case: Bool,
  available: ComingOn,
  now: Moment,
) {
  @receiver = engineer
  @answer_by = now + time_to_answer
  @fit_deadline_to(available.stints_to_accept_in(engineer), now)
  asked.in_turn.truncate(@turns)
  asked.in_turn.push(engineer)
  @turns = asked.in_turn.size
  if not asked.read_when_asked.has(engineer) {
    asked.read_when_asked[engineer] = bookmark
    asked.knew_when_asked[engineer] = knows_case
  }
}

pub fn Handover.decline(edit self, now: Moment) {
  @receiver = none
  @answer_by = now + time_to_answer
}

pub Handover is store.Row {
  version = 2

  fn upgrade(take old: old_data.HandoverV1) -> Handover { old_data.upgrade_handover(old) }
}
