// The search for a case's next owner. It asks one engineer at a time, in rounds.
import ./policy { ComingOn }

const time_to_answer = 15m

pub data Handover {
  since: Moment,
  receiver: Text? = none,    // who it's offered to
  answer_by: Moment,         // With no receiver, it's the earliest time for a new round.
  asked: Set<Text> = Set(),  // in this round

  // Each receiver's bookmark when they were first asked, so that what they read before accepting
  // still counts as catching up.
  read_when_asked: Map<Text, Int> = Map(),
}

pub fn Handover.new(now: Moment) -> Handover { Handover { since: now, answer_by: now } }

// Withdraws the offer if it has lapsed, or its receiver can no longer take the case.
pub fn Handover.withdraw_stale_offer(edit self, available: ComingOn, now: Moment) {
  receiver = @receiver else return
  match available.stint_of(receiver) {
    // They may have been given an earlier shift since the offer was made.
    some(stint) => @answer_by = min(@answer_by, stint.starts + time_to_answer)
    none => {
      _ = @asked.swap_remove(receiver)
      @answer_by = now
    }
  }

  if now >= @answer_by { @receiver = none }
}

// Once everyone has been asked, they're all asked again. That waits a while after a refusal,
// so that a case doesn't come straight back to someone who has just declined it.
pub fn Handover.begin_round_if_due(edit self, available: ComingOn, now: Moment) {
  if now >= @answer_by and not available.has_anyone_but(@asked) { @asked.clear() }
}

pub fn Handover.can_make_offer(self, available: ComingOn) -> Bool {
  @receiver is none and available.has_anyone_but(@asked)
}

// The receiver's time to answer doesn't start until they're on duty.
pub fn Handover.offer_to(edit self, engineer: Str, bookmark: Int, on_duty_from: Moment) {
  @receiver = engineer
  @answer_by = on_duty_from + time_to_answer
  @asked.add(engineer)
  if not @read_when_asked.has(engineer) { @read_when_asked[engineer] = bookmark }
}

pub fn Handover.decline(edit self, now: Moment) {
  @receiver = none
  @answer_by = now + time_to_answer
}
