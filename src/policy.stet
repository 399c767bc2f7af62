// The decisions: which cases have to move, who could take them, and who is asked first.
import ./case { Case }
import ./span { Span, covers, gaps }

const lead_time = 30m      // how long before a shift ends its cases are offered
const longest_sleep = 72h  // enough for a weekend
const stagger = 15m        // Shifts that start this close together count as coming on together.

// The part of the rota that decisions look at. It has to reach past `lead_time + longest_sleep`, or
// an owner with no further shift would seem to be back when it ends.
pub fn lookahead(now: Moment) -> Span { Span { starts: now, ends: now + 96h } }

// What becomes of an open, claimed case. The span is its owner's absence.
pub type Plan = stays | sleeps(Span) | moves(Span)

pub fn plan(case: Case, owner_duty: [Span], now: Moment) -> Plan {
  require lookahead(now).length() == 96h  // It's shorter only at the very end of Moment's range.

  claim (result is :stays) == every time: Moment {
    if now <= time <= now + 30m { covers(owner_duty, time) }
  }

  // No case sleeps through a promise to its customer, or with nobody coming back to it.
  claim if result is :sleeps(absence) {
    case.severity is not :urgent
      and covers(owner_duty, absence.ends)
      and absence.ends - now <= 72h + 30m
      and if case.due is some(due) { absence.ends < due }
  }

  absence = gaps(owner_duty, lookahead(now)).first() else return :stays
  if absence.starts > now + lead_time { return :stays }
  if can_sleep(case, absence) { :sleeps(absence) } else { :moves(absence) }
}

fn can_sleep(case: Case, absence: Span) -> Bool {
  if case.due is some(due) and due <= absence.ends { return false }
  case.severity is :normal and absence.length() <= longest_sleep
}

// Returns an engineer's first unbroken duty from `time` on. One that ends within the lead time
// doesn't count, since they'd have to pass a case straight on.
fn first_stint(duty: [Span], time: Moment) -> Span? {
  window = lookahead(time)
  time_off = gaps(duty, window)
  gaps(time_off, window).first_where(stint => stint.length() > lead_time)
}

// Returns who could take over at `time`, or else soonest after it, with the duty that each has
// then.
pub fn coming_on(duties: Map<Text, List<Span>>, time: Moment) -> Map<Text, Span> {
  var stints = Map<Text, Span>()
  for engineer, duty in duties {
    if first_stint(duty, time) is some(stint) { stints[engineer] = stint }
  }

  if stints.map((_, stint) => stint.starts).min() is some(soonest) {
    stints.retain((_, stint) => stint.starts <= soonest + stagger)
  }

  stints
}

// `load` counts the cases that would compete with this one for their time.
pub data Candidate { engineer: Text, load: Int, catch_up: Duration, stint: Span }

// A tie goes to whoever starts first, and then to whoever stays longest.
pub fn best(candidates: [Candidate]) -> Candidate? {
  claim (result is none) == candidates.is_empty()
  claim if result is some(chosen) {
    candidates.has(chosen) and every other in candidates {
      chosen.load < other.load or (chosen.load == other.load and chosen.catch_up <= other.catch_up)
    }
  }

  candidates.min_by(it => (it.load, it.catch_up, it.stint.starts, -it.stint.length()))
}
