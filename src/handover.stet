// The search for a case's next owner. It asks one engineer at a time, in rounds.
import ./policy { ComingOn }
import ./span { Span }

const time_to_answer = 15m

pub data Handover {
  since: Moment,
  receiver: Text? = none,    // who it's offered to
  answer_by: Moment,         // With no receiver, it's the earliest time for a new round.
  asked: Set<Text> = Set(),  // in this round

  // Each receiver's bookmark when they were first asked, so that what they read before accepting
  // still counts as catching up.
  read_when_asked: Map<Text, Int> = Map(),

  // Whether they had written or acknowledged any entry by then. An earlier release didn't note it.
  knew_when_asked: Map<Text, Bool> = Map(),

  was_requested: Bool = false,  // It has had a request, which may have ended.
}

pub fn Handover.new(now: Moment) -> Handover { Handover { since: now, answer_by: now } }

// The time to answer only runs in the first of these stints that's long enough for it. If it's
// already running in that stint, it isn't started again.
fn Handover.fit_deadline_to(edit self, stints: [Span], now: Moment) {
  for stint in stints {
    var deadline = stint.starts + time_to_answer
    if stint.has(now) { deadline = min(deadline, @answer_by) }
    if deadline < stint.ends {
      @answer_by = deadline
      return
    }
  }

  panic("anyone who is coming on has a stint of over half an hour")
}

// Withdraws the offer if it has lapsed, or its receiver can no longer take the case.
pub fn Handover.withdraw_stale_offer(edit self, available: ComingOn, now: Moment) {
  receiver = @receiver else return
  if available.has(receiver) {
    // Their shifts may have changed since the offer was made.
    @fit_deadline_to(available.stints_to_accept_in(receiver), now)
  } else {
    _ = @asked.swap_remove(receiver)
    @answer_by = now
  }

  if now >= @answer_by { @receiver = none }
}

// Once everyone has been asked, they're all asked again. That waits a while after a refusal,
// so that a case doesn't come straight back to someone who has just declined it.
pub fn Handover.begin_round_if_due(edit self, available: ComingOn, now: Moment) {
  if now >= @answer_by and not available.has_anyone_but(@asked) { @asked.clear() }
}

// Withdraws any offer, and begins a new round at once.
pub fn Handover.start_over(edit self, now: Moment) {
  @receiver = none
  @answer_by = now
  @asked.clear()
}

// Whether the engineer has declined, run out of time or stopped being available.
pub fn Handover.has_given_up_on(self, engineer: Str, available: ComingOn) -> Bool {
  not available.has(engineer) or (@asked.has(engineer) and @receiver != engineer)
}

pub fn Handover.can_make_offer(self, available: ComingOn) -> Bool {
  @receiver is none and available.has_anyone_but(@asked)
}

pub fn Handover.offer_to(
  edit self,
  engineer: Str,
  bookmark: Int,
  knows_case: Bool,
  available: ComingOn,
  now: Moment,
) {
  @receiver = engineer
  @answer_by = now + time_to_answer
  @fit_deadline_to(available.stints_to_accept_in(engineer), now)
  @asked.add(engineer)
  if not @read_when_asked.has(engineer) {
    @read_when_asked[engineer] = bookmark
    @knew_when_asked[engineer] = knows_case
  }
}

pub fn Handover.decline(edit self, now: Moment) {
  @receiver = none
  @answer_by = now + time_to_answer
}
