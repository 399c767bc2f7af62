// The decisions: which cases have to move, who could take them, and who is asked first.
import ./case { Case }
import ./span { Span, are_apart, covers, gaps }

pub const lead_time = 30m  // how long before a shift ends its cases are offered
const longest_sleep = 72h  // enough for a weekend
const stagger = 15m        // Shifts that start this close together count as coming on together.

// The part of the rota that decisions look at. It has to reach past `lead_time + longest_sleep`, or
// an owner with no further shift would seem to be back when it ends.
pub fn lookahead(now: Moment) -> Span { Span { starts: now, ends: now + 96h } }

// What becomes of an open, claimed case. The span is its owner's absence.
pub type Plan = stays | sleeps(Span) | moves(Span)

pub fn plan(case: Case, owner_duty: [Span], now: Moment) -> Plan {
  require lookahead(now).length() == 96h  // It's shorter only at the very end of Moment's range.

  claim (result is :stays) == every time: Moment {
    if now <= time <= now + 30m { covers(owner_duty, time) }
  }

  // No case sleeps through a promise to its customer, or with nobody coming back to it.
  claim if result is :sleeps(absence) {
    case.severity is not :urgent
      and now <= absence.starts
      and not covers(owner_duty, absence.starts)
      and covers(owner_duty, absence.ends)
      and absence.ends - now <= 72h + 30m
      and if case.due is some(due) { absence.ends < due }
  }

  // A case moves for the whole of its owner's next absence, and only if it can't sleep through it.
  claim if result is :moves(absence) {
    now <= absence.starts <= now + 30m
      and (covers(owner_duty, absence.ends) or absence.ends == now + 96h)
      and (case.severity is :urgent
        or absence.length() > 72h
        or (case.due is some(due) and due <= absence.ends))
      and every time: Moment {
        if now <= time < absence.ends { covers(owner_duty, time) == (time < absence.starts) }
      }
  }

  absence = gaps(owner_duty, lookahead(now)).first() else return :stays
  if absence.starts > now + lead_time { return :stays }
  if can_sleep(case, absence) { :sleeps(absence) } else { :moves(absence) }
}

fn can_sleep(case: Case, absence: Span) -> Bool {
  if case.due is some(due) and due <= absence.ends { return false }
  case.severity is :normal and absence.length() <= longest_sleep
}

// Each engineer's stints, in order. A stint is unbroken duty, which may be several shifts.
pub type Bench { stints: Map<Text, List<Span>> }
  claim every _, stints in @stints { are_apart(stints) }

// Whether one of the stints is under way at this time, with more than half an hour to go.
spec fn has_time_left(stints: [Span], time: Moment) -> Bool {
  any stint in stints { stint.starts <= time and stint.ends - time > 30m }
}

pub spec fn Bench.can_start(self, engineer: Str, time: Moment) -> Bool {
  @stints.get(engineer) is some(stints) and has_time_left(stints, time)
}

pub fn Bench.new(duties: Map<Text, List<Span>>, now: Moment) -> Bench {
  claim every engineer: Text {
    every time: Moment {
      result.can_start(engineer, time)
        == (duties.get(engineer) is some(duty) and every later: Moment {
          if 0s <= later - time <= 30m { lookahead(now).has(later) and covers(duty, later) }
        })
    }
  }

  window = lookahead(now)
  var stints = Map<Text, List<Span>>()
  for engineer, duty in duties { stints[engineer] = stints_during(duty, window) }
  Bench { stints }
}

// Joins back-to-back shifts, so that a stint never ends while its engineer is still on duty.
fn stints_during(duty: [Span], window: Span) -> List<Span> {
  claim are_apart(result)
  claim every time: Moment {
    has_time_left(result, time) == every later: Moment {
      if 0s <= later - time <= 30m { window.has(later) and covers(duty, later) }
    }
  }

  time_off = gaps(duty, window)
  gaps(time_off, window)
}

// Returns the part of the first stint that could stand in for this absence. One that ends within
// the lead time can't, since the case would have to be passed straight on.
fn first_stint(stints: [Span], absence: Span) -> Span? {
  proved require are_apart(stints)
  claim if result is some(first) {
    absence.has(first.starts) and has_time_left(stints, first.starts)
  }

  claim every time: Moment {
    if absence.has(time) and has_time_left(stints, time) {
      result is some(first) and first.starts <= time
    }
  }

  for stint in stints {
    starts = max(stint.starts, absence.starts)
    if starts < absence.ends and stint.ends - starts > lead_time {
      return Span { starts, ends: stint.ends }
    }
  }

  none
}

// The engineers who could take over as an absence starts, or else soonest after that. They have to
// start before it ends, which leaves out the owner. `giver` is an owner who isn't really absent.
pub type ComingOn { bench: read Bench, absence: Span, latest_start: Moment, giver: Text? = none }

// Whether this time is in the absence, and nobody could take over more than 15 minutes sooner.
spec fn Bench.is_soon(self, absence: Span, time: Moment) -> Bool {
  absence.has(time) and every other: Text {
    every sooner: Moment {
      if absence.has(sooner) and @can_start(other, sooner) { time - sooner <= 15m }
    }
  }
}

pub fn Bench.coming_on(self, absence: Span) -> ComingOn {
  claim every engineer: Text {
    result.has(engineer)
      == any time: Moment { @can_start(engineer, time) and @is_soon(absence, time) }
  }

  var soonest = absence.ends
  for _, stints in @stints {
    invariant soonest == absence.ends
      or (absence.has(soonest) and any first: Text { @can_start(first, soonest) })
    invariant every other: Text {
      every time: Moment {
        if not _rest.has(other) and absence.has(time) and @can_start(other, time) {
          soonest <= time
        }
      }
    }

    if first_stint(stints, absence) is some(stint) { soonest = min(soonest, stint.starts) }
  }

  ComingOn { bench: self, absence, latest_start: soonest + stagger }
}

// Everyone but the owner who could take over now. It's as if the owner were away for just an
// instant.
fn Bench.at_once(self, owner: Text?, now: Moment) -> ComingOn {
  claim every engineer: Text {
    result.has(engineer) == (owner != engineer and @can_start(engineer, now))
  }

  instant = Span { starts: now, ends: now + 1us }
  ComingOn { bench: self, absence: instant, latest_start: now, giver: owner }
}

// Those who could take an open case. One that's unclaimed has no plan.
pub fn Bench.candidates(self, owner: Text?, case_plan: Plan?, now: Moment) -> ComingOn {
  claim every engineer: Text {
    result.has(engineer) == match case_plan {
      none | some(:stays) => owner != engineer and @can_start(engineer, now)
      some(:sleeps(absence)) | some(:moves(absence)) => any time: Moment {
        @can_start(engineer, time) and @is_soon(absence, time)
      }
    }
  }

  match case_plan {
    none | some(:stays) => @at_once(owner, now)
    some(:sleeps(absence)) | some(:moves(absence)) => @coming_on(absence)
  }
}

// Returns none if the engineer isn't one of them.
fn ComingOn.stint_of(self, engineer: Str) -> Span? {
  claim (result is not none)
    == (@giver != engineer and any time: Moment {
      @bench.can_start(engineer, time) and @absence.has(time) and time <= @latest_start
    })

  if @giver == engineer { return none }
  stint = try first_stint(try @bench.stints.get(engineer), @absence)
  if stint.starts <= @latest_start { stint } else { none }
}

// Returns the stints in which the engineer could accept, which are those that last until the owner
// leaves. One may begin before that.
pub fn ComingOn.stints_to_accept_in(self, engineer: Str) -> List<Span> {
  stints = @bench.stints.get(engineer) else return []
  stints.filter(stint => stint.ends >= @absence.starts)
}

pub fn ComingOn.has(self, engineer: Str) -> Bool { @stint_of(engineer) is not none }

pub fn ComingOn.has_anyone_but(self, asked: Set<Text>) -> Bool {
  @bench.stints.any((engineer, _) => not asked.has(engineer) and @has(engineer))
}

pub fn ComingOn.all_but(self, asked: Set<Text>) -> List<(Text, Span)> {
  claim every (engineer, _) in result { @has(engineer) and not asked.has(engineer) }
  claim every engineer: Text {
    if @has(engineer) and not asked.has(engineer) {
      any (listed, _) in result { listed == engineer }
    }
  }

  @bench.stints.filter_map((engineer, _) => {
    if asked.has(engineer) { none } else { (copy engineer, try @stint_of(engineer)) }
  })
}

// `load` counts the cases that would compete with this one for their time.
pub data Candidate { engineer: Text, load: Int, catch_up: Duration, stint: Span }

// The lowest is asked first. A tie goes to whoever starts first, and then to whoever stays longest.
pub fn Candidate.rank(self) -> (Int, Duration, Moment, Duration) {
  (@load, @catch_up, @stint.starts, -@stint.length())
}

pub fn best(candidates: [Candidate]) -> Candidate? {
  claim (result is none) == candidates.is_empty()
  claim if result is some(chosen) {
    candidates.has(chosen) and every other in candidates {
      chosen.load < other.load or (chosen.load == other.load and chosen.catch_up <= other.catch_up)
    }
  }

  candidates.min_by(it => it.rank())
}
