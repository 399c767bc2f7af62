// Runs several cases over a generated rota, and compares every offer and the time lost with a plain
// model of README.md and NOTES.md. The model counts time in ticks, and calls none of the real code.
import random { Rng }
import ./case { Case, Outcome, PassRequest, Severity }
import ./dispatch
import ./history
import ./lost_time
import ./rota { Shift }
import ./samples { new_case }
import ./schedule
import ./span { Span }
import ./state { HandoverCost, State }
import ./takeover

const tick = 5m
const quarter_hour = 15m / tick
const half_hour = 30m / tick

fn at_tick(time: Int) -> Moment { samples.at(tick * time) }

type Engineer = ann | bo | cy | di

// The ticks in which each engineer is on duty.
data Duty { ticks: Set<(Engineer, Int)> = Set(), last_end: Int = 0 }

fn Duty.has(self, engineer: Engineer, time: Int) -> Bool { @ticks.has((engineer, time)) }

fn Duty.time_left(self, engineer: Engineer, time: Int) -> Int {
  var left = 0
  while @has(engineer, time + left) { left += 1 }
  left
}

fn Duty.leaves_first(self, receiver: Engineer, owner: Engineer, time: Int) -> Bool {
  @time_left(receiver, time) < @time_left(owner, time)
}

// Returns everyone but the owner who has over half an hour left, each with when they could start.
fn Duty.staying_on(self, owner: Engineer?, time: Int) -> Map<Engineer, Int> {
  staying =
    Engineer.all.filter(engineer => owner != engineer and @time_left(engineer, time) > half_hour)
  Map.of(staying, engineer => (engineer, time))
}

fn Duty.next_on(self, engineer: Engineer, from: Int) -> Int? {
  for time in from..@last_end {
    if @has(engineer, time) { return time }
  }

  none
}

// Returns those who are coming on between these times, each with when they could start.
fn Duty.coming_on(self, from: Int, until: Int) -> Map<Engineer, Int> {
  var starts = Map<Engineer, Int>()
  for time in from..until {
    if starts.any((_, start) => time > start + quarter_hour) { break }
    for engineer in Engineer.all {
      if not starts.has(engineer) and @time_left(engineer, time) > half_hour {
        starts[engineer] = time
      }
    }
  }

  starts
}

data Offer { to: Engineer, timed_from: Int? = none }

data ModelHandover {
  cost: HandoverCost?,  // An unclaimed case has none.
  offer: Offer? = none,
  asked: Set<Engineer> = Set(),
  next_round: Int = 0,
  known_when_asked: Map<Engineer, Set<Int>> = Map(),
}

fn ModelHandover.note(edit self, change: fn(edit HandoverCost)) {
  if edit @cost is some(cost) { change(edit cost) }
}

data Finding { author: Engineer, length: Int }

data ModelRequest { to: Engineer?, outcome: Outcome? = none }

data ModelCase {
  owner: Engineer?,
  severity: Severity,
  is_open: Bool = true,
  findings: List<Finding> = [],
  read_counts: [Int; 4] = [0; 4],
  handover: ModelHandover? = none,
  request: ModelRequest? = none,
  costs: List<HandoverCost> = [],
}

fn reading_time(lengths: [Int]) -> Duration { 30s * lengths.size + 1m * lengths.sum() / 1_000 }

fn ModelCase.read_by(self, engineer: Engineer) -> Int { @read_counts[Int(engineer)] }

// Returns the positions of the findings that the engineer has written or acknowledged.
fn ModelCase.known_to(self, engineer: Engineer) -> Set<Int> {
  var known = Set<Int>()
  for i, finding in @findings {
    if finding.author == engineer or i < @read_by(engineer) { known.add(i) }
  }

  known
}

// Returns the time to read other people's findings, apart from the `known` ones.
fn ModelCase.catch_up(self, engineer: Engineer, known: Set<Int>) -> Duration {
  var lengths = List<Int>()
  for i, finding in @findings {
    if finding.author != engineer and not known.has(i) { lengths.push(finding.length) }
  }

  reading_time(lengths)
}

fn ModelCase.receiver(self) -> Engineer? { @handover?.offer?.to }

fn ModelCase.end_handover(edit self) {
  if @handover.take()?.cost is some(cost) { @costs.push(cost) }
}

fn ModelCase.handover_from(self, now: Int) -> ModelHandover {
  @handover else ModelHandover {
    cost: @owner.map(owner => HandoverCost { since: at_tick(now), from: owner.name }),
  }
}

fn ModelCase.is_requested(self) -> Bool { @request is some(request) and request.outcome is none }

fn ModelCase.named(self) -> Engineer? {
  if @is_requested() { @request?.to } else { none }
}

fn ModelCase.end_request(edit self, outcome: Outcome) {
  if @is_requested() { @request = ModelRequest { to: @request?.to, outcome } }
}

fn ModelCase.is_too_early(self, receiver: Engineer, duty: Duty, now: Int) -> Bool {
  if @is_requested() and duty.time_left(receiver, now) > half_hour { return false }
  @owner is some(owner) and duty.leaves_first(receiver, owner, now)
}

data Model { now: Int = 0, duty: Duty = Duty {}, cases: List<ModelCase> = [] }

fn Model.advance(edit self) {
  for edit case in @cases {
    if @duty.has(case.owner else continue, @now) { continue }
    if edit case.handover is some(handover) { handover.note(cost => cost.unattended += tick) }
  }

  @now += 1
}

fn Model.has_to_move(self, case: ModelCase) -> Bool {
  owner = case.owner else return false
  leaves = @now + @duty.time_left(owner, @now)
  back = @duty.next_on(owner, leaves)
  can_sleep = case.severity is :normal and back is not none  // No absence here is near 72 hours.
  case.is_open and leaves <= @now + half_hour and not can_sleep
}

fn Model.candidates(self, case: ModelCase) -> Map<Engineer, Int> {
  if case.owner is some(owner) and @duty.time_left(owner, @now) <= half_hour {
    leaves = @now + @duty.time_left(owner, @now)
    return @duty.coming_on(leaves, @duty.next_on(owner, leaves) else @duty.last_end)
  }

  @duty.staying_on(case.owner, @now)
}

// Counts the other cases that compete with this one.
fn Model.load(self, engineer: Engineer, number: Int) -> Int {
  (@cases[..number] + @cases[number + 1..]).count(
    case => case.is_open
      and (case.owner == engineer or case.receiver() == engineer)
      and (case.severity is :urgent or @cases[number].severity is :normal)
  )
}

fn Model.ranks(self, number: Int) -> Map<Engineer, (Int, Duration, Int, Int)> {
  case = @cases[number]
  Map.of_pairs(@candidates(case).map((engineer, start) => {
    catch_up = case.catch_up(engineer, case.known_to(engineer))
    (engineer, (@load(engineer, number), catch_up, start, -@duty.time_left(engineer, start)))
  }))
}

fn Offer.run_timer(edit self, case: ModelCase, duty: Duty, now: Int) {
  from = @timed_from else now
  leaves = now + duty.time_left(@to, now)
  is_running = leaves > from + quarter_hour and not case.is_too_early(@to, duty, now)
  @timed_from = if is_running { from } else { none }
}

fn ModelHandover.withdraw(
  edit self,
  case: ModelCase,
  candidates: Map<Engineer, Int>,
  duty: Duty,
  now: Int,
) {
  if edit @offer is some(offer) { offer.run_timer(case, duty, now) }
  if @offer is some(offer) {
    has_lapsed = offer.timed_from is some(from) and now >= from + quarter_hour
    if not candidates.has(offer.to) { _ = @asked.swap_remove(offer.to) }
    if has_lapsed or not candidates.has(offer.to) { (@offer, @next_round) = (none, now) }
  }

  is_round_over = @offer is none and candidates.all((engineer, _) => @asked.has(engineer))
  if is_round_over and now >= @next_round { @asked.clear() }
}

// `actual` has each case's real receiver, which settles a tie that the rules leave open.
fn Model.review(edit self, numbers: [Int], actual: [Engineer?]) {
  var moving = List<(Bool, Duration, Int)>()
  for number in numbers {
    (candidates, has_to_move) = (@candidates(@cases[number]), @has_to_move(@cases[number]))
    edit case = @cases[number]
    var handover = case.handover_from(@now)
    handover.withdraw(case, candidates, @duty, @now)
    if case.named() is not none and case.receiver() is not none and handover.offer is none {
      case.end_request(:failed)
    }

    if not has_to_move and not case.is_requested() {
      case.end_handover()
      continue
    }

    case.handover = handover
    known = candidates.map((engineer, _) => {
      reading_time(case.known_to(engineer).map(i => case.findings[i].length))
    })

    moving.push((case.severity is :normal, -(known.max() else 0s), number))
  }

  for (_, _, number) in moving.sorted() {
    if @cases[number].receiver() is none { @check_offer(number, actual[number]) }
  }
}

fn Model.check_offer(edit self, number: Int, actual: Engineer?) {
  var case = copy @cases[number]
  var handover = case.handover.take() else panic("the case is moving")
  var ranks = @ranks(number)
  ranks.retain((engineer, _) => not handover.asked.has(engineer))
  if case.named() is some(named) { ranks.retain((engineer, _) => engineer == named) }

  expect (actual is none) == ranks.is_empty()
  if actual is some(receiver) {
    expect ranks.get(receiver) == ranks.values().min()
    var offer = Offer { to: receiver }
    offer.run_timer(case, @duty, @now)
    handover.offer = offer
    handover.asked.add(receiver)
    _ = handover.known_when_asked.get_or_insert(receiver, case.known_to(receiver))
  }

  @cases[number] = ModelCase { ..case, handover }
}

type Ticks = Int where 0 <= it <= 15
type Delay = Int where -4 <= it <= 15
type Length = Int where 1 <= it <= 2_000
type CaseNumber = Int where 0 <= it <= 5  // The last two start unclaimed.

type Step =
  | waits(Ticks)
  | gets_shift(Engineer, delay: Delay, length: Ticks)
  | loses_shifts(Engineer)
  | edits_shift(u8, ShiftEdit)
  | logs(CaseNumber, Engineer, Length)
  | reads(CaseNumber, Engineer, u8)
  | edits(CaseNumber, Edit)
  | requests(CaseNumber, Engineer?)
  | cancels(CaseNumber)
  | claims(CaseNumber, Engineer)

type Edit = accept | decline | escalate | downgrade | resolve

type Region = emea | amer

// Its times are counted from now.
data ShiftEdit { engineer: Engineer?, region: Region?, starts: Delay?, ends: Delay? }

data ModelShift { engineer: Engineer, region: Region, starts: Int, ends: Int }

fn ModelShift.with_id(self, number: Int) -> Shift {
  span = Span { starts: at_tick(@starts), ends: at_tick(@ends) }
  Shift { id: "{number}", engineer: @engineer.name, region: @region.name, span }
}

// The real state beside the model. A case's id is its number, and so is a shift's.
data World { state: State = State {}, model: Model = Model {}, shifts: List<ModelShift> = [] }

fn World.add_shift(edit self, engineer: Engineer, starts: Int, ends: Int) {
  span = Span { starts: at_tick(starts), ends: at_tick(ends) }
  from = max(starts, @model.now)
  shift = Shift { id: "{@shifts.size}", engineer: engineer.name, region: "emea", span }
  edit duty = @model.duty
  if ends <= from or (duty.next_on(engineer, from) is some(time) and time < ends) {
    expect schedule.add(edit @state, shift, at_tick(@model.now)) fails
    return
  }

  expect schedule.add(edit @state, shift, at_tick(@model.now)).span.starts == at_tick(from)
  for time in from..ends { duty.ticks.add((engineer, time)) }
  duty.last_end = max(duty.last_end, ends)
  @shifts.push(ModelShift { engineer, region: :emea, starts: from, ends })
}

fn World.edit_shift(edit self, number: Int, change: ShiftEdit) {
  (now, was) = (@model.now, @shifts[number])
  var shift = ModelShift {
    engineer: change.engineer else was.engineer,
    region: change.region else was.region,
    starts: change.starts.map(it => now + it) else was.starts,
    ends: change.ends.map(it => now + it) else was.ends,
  }

  if not (0 < shift.ends - shift.starts <= 24h / tick) { return }  // The route refuses these.
  (sent, spare_id) = (shift.with_id(number), "{number} until {now}")
  var duty = copy @model.duty
  for time in max(was.starts, now)..was.ends { _ = duty.ticks.swap_remove((was.engineer, time)) }
  from = max(shift.starts, now)
  if min(was.ends, shift.ends) <= now
      or (duty.next_on(shift.engineer, from) is some(time) and time < shift.ends) {
    expect schedule.revise(edit @state, sent, spare_id, at_tick(now)) fails
    return
  }

  for time in from..shift.ends { duty.ticks.add((shift.engineer, time)) }
  duty.last_end = max(duty.last_end, shift.ends)
  keeps_start = was.starts < now
    and shift.starts < now
    and (shift.engineer, shift.region) == (was.engineer, was.region)
    and shift.ends - was.starts <= 24h / tick
  shift.starts = if keeps_start { was.starts } else { from }
  expect schedule.revise(edit @state, sent, spare_id, at_tick(now)) == shift.with_id(number)
  for engineer in Engineer.all {
    for time in -4..=duty.last_end {
      expect rota.is_on_duty(@state, engineer.name, at_tick(time)) == duty.has(engineer, time)
    }
  }

  (@model.duty, @shifts[number]) = (duty, shift)
}

fn World.log(edit self, number: Int, author: Engineer, length: Length) {
  _ = history.log(edit @state, "{number}", author.name, "x".repeat(length), at_tick(@model.now))
  edit case = @model.cases[number]
  if case.read_by(author) == case.findings.size { case.read_counts[Int(author)] += 1 }
  case.findings.push(Finding { author, length })
}

fn World.acknowledge(edit self, number: Int, reader: Engineer, choice: Int) {
  edit case = @model.cases[number]
  through = choice % (case.findings.size + 1)
  if through > 0 {
    history.acknowledge(edit @state, "{number}", reader.name, through)
  }

  case.read_counts[Int(reader)] = max(through, case.read_by(reader))
}

fn World.stored(self, number: Int) -> Case {
  @state.cases.get("{number}") else panic("every case was stored")
}

// Saves an edit and reviews that case, as a route does.
fn World.save(edit self, number: Int, take edited: Case) {
  (id, now) = ("{number}", at_tick(@model.now))
  dispatch.save(edit @state, id, edited, now)
  dispatch.review(edit @state, [id], now)
  @compare([number])
}

fn World.change(edit self, number: Int, change: Edit) {
  now = at_tick(@model.now)
  var stored = @stored(number)
  edit case = @model.cases[number]
  match change {
    :escalate => (stored.severity, case.severity) = (:urgent, :urgent)
    :downgrade => (stored.severity, case.severity) = (:normal, :normal)
    :resolve => {
      stored.resolve(now)
      case.is_open = false
      case.end_request(:canceled)
    }
    :decline => {
      stored.decline(case.receiver()?.name else return, now)
      if case.named() is not none { case.end_request(:failed) }
      edit handover = case.handover else panic("it has a receiver")
      (handover.offer, handover.next_round) = (none, @model.now + quarter_hour)
    }
    :accept => {
      receiver = case.receiver() else return
      is_too_early = case.is_too_early(receiver, @model.duty, @model.now)
      expect takeover.leaves_too_soon(@state, receiver.name, stored, now) == is_too_early
      if is_too_early { return }
      case.owner = receiver
      case.end_request(:accepted)
      stored.accept(receiver.name)
      known = case.handover?.known_when_asked.get(receiver) else panic("they were asked")
      catch_up = case.catch_up(receiver, known)
      edit handover = case.handover else panic("it has a receiver")
      handover.note(cost => {
        cost.to = receiver.name
        cost.is_return = not known.is_empty()
        cost.catch_up = catch_up
      })

      case.end_handover()
    }
  }

  @save(number, stored)
}

// Checks the case's list of candidates, and returns the first.
fn World.first_candidate(self, number: Int) -> Engineer? {
  ranks = @model.ranks(number)
  listed = dispatch.ranked_candidates(@state, "{number}", @stored(number), at_tick(@model.now))
  people = listed.map(it => Engineer.from_name(it.engineer) else panic("there are four engineers"))
  expect people.size == ranks.size and Set.of(people) == Set.of(ranks.keys())
  expect people.map(person => ranks[person]).is_sorted()
  expect listed.map(it => (it.load, it.catch_up)) == people.map(it => (ranks[it].0, ranks[it].1))
  people.first()
}

fn World.request(edit self, number: Int, to: Engineer?) {
  if not @model.cases[number].is_open { return }
  (first, now) = (@first_candidate(number), at_tick(@model.now))
  var stored = @stored(number)
  if to is some(named) {
    is_candidate = @model.candidates(@model.cases[number]).has(named)
    expect dispatch.is_candidate(@state, stored, named.name, now) == is_candidate
    if not is_candidate { return }
  }

  stored.make_request(PassRequest { by: "mo", is_by_manager: true, to: to?.name }, now)
  edit case = @model.cases[number]
  var handover = ModelHandover { ..case.handover_from(@model.now), offer: none, asked: Set() }
  handover.note(cost => cost.was_requested = true)
  (case.handover, case.request) = (handover, ModelRequest { to })
  @save(number, stored)
  expect @model.cases[number].receiver() == (to else first)
}

fn World.cancel(edit self, number: Int) {
  var stored = @stored(number)
  edit case = @model.cases[number]
  if not case.is_requested() {
    expect stored.cancel_request(at_tick(@model.now)) fails
    return
  }

  stored.cancel_request(at_tick(@model.now))
  case.end_request(:canceled)
  case.handover = ModelHandover { ..case.handover_from(@model.now), offer: none, asked: Set() }
  @save(number, stored)
}

fn World.claim_case(edit self, number: Int, engineer: Engineer) {
  var stored = @stored(number)
  edit case = @model.cases[number]
  if case.owner is not none or not case.is_open or not @model.duty.has(engineer, @model.now) {
    return
  }

  stored.claim_for(engineer.name)
  case.owner = engineer
  case.end_request(:canceled)
  case.end_handover()
  @save(number, stored)
}

fn World.sweep(edit self) {
  dispatch.sweep(edit @state, at_tick(@model.now))
  @compare([0, 1, 2, 3, 4, 5])
}

// Has the model review the cases that the real code just has.
fn World.compare(edit self, reviewed: [Int]) {
  actual = @state.cases.all().values().map(case => Engineer.from_name(try case.receiver()))
  @model.review(reviewed, actual)
  expect actual == @model.cases.map(case => case.receiver())

  so_far = Span { starts: at_tick(0), ends: at_tick(@model.now + 1) }
  var reported = List<(Text, HandoverCost)>()
  lost_time.each_during(
    @state,
    so_far,
    at_tick(@model.now),
    (id, cost) => reported.push((id, cost)),
  )
  for number, case in @model.cases {
    stored = @stored(number)
    expect stored.owner == case.owner?.name
    expect stored.request.map(it => (it.to, it.outcome))
      == case.request.map(it => (it.to.map(to => copy to.name), it.outcome))
    expect (stored.handover is none) == (case.handover is none)

    var expected = copy case.costs
    if case.handover?.cost is some(cost) { expected.push(cost) }
    expect reported.filter_map(((id, cost)) => if id == "{number}" { cost } else { none })
      == expected
  }
}

fn World.step(edit self, step: Step) {
  now = @model.now
  match step {
    :waits(ticks) => for _ in 0..=ticks / 2 {
      @model.advance()
      @sweep()
    }
    :gets_shift(engineer, delay, length) =>
      @add_shift(engineer, now + delay, now + delay + length + 1)
    :loses_shifts(engineer) => {
      schedule.cancel_all(edit @state, engineer.name, at_tick(now))
      @model.duty.ticks.retain(((other, time)) => other != engineer or time < now)
      for edit shift in @shifts {
        if shift.engineer == engineer { shift.ends = min(shift.ends, now) }
      }
    }
    :edits_shift(choice, change) => @edit_shift(choice % @shifts.size, change)
    :logs(number, author, length) => @log(number, author, length)
    :reads(number, reader, choice) => @acknowledge(number, reader, choice)
    :edits(number, change) => @change(number, change)
    :requests(number, to) => @request(number, to)
    :cancels(number) => @cancel(number)
    :claims(number, engineer) => @claim_case(number, engineer)
  }
}

// Each engineer starts near the end of a 24-hour shift, and has another after a break.
data FirstShifts { time_left: Ticks, break_length: Ticks, next_length: Ticks }
data FirstCase { owner: Engineer, severity: Severity, lengths: [Length; 2], reading: [u8; 4] }

fn run(shifts: [FirstShifts], cases: [FirstCase], steps: [Step]) {
  var world = World { model: Model { now: -24h / tick } }  // These shifts were added a day ago.
  for engineer in Engineer.all {
    first = shifts[Int(engineer)]
    (leaves, back) = (first.time_left + 1, first.time_left + 1 + first.break_length)
    world.add_shift(engineer, leaves - 24h / tick, leaves)
    if first.next_length > 0 {
      world.add_shift(engineer, back, back + 2 * first.next_length)
    }
  }

  world.model.now = 0
  for number, first in cases {
    FirstCase { owner, severity, .. } = first
    world.state.cases.put("{number}", new_case(severity, owner.name, at_tick(number - 4)))
    world.model.cases.push(ModelCase { owner, severity })
    for length in first.lengths { world.log(number, owner, length) }
    for reader in Engineer.all {
      world.acknowledge(number, reader, first.reading[Int(reader)])
    }
  }

  for severity in Severity.all {
    number = world.model.cases.size
    world.state.cases.put("{number}", new_case(severity, none, at_tick(number - 4)))
    world.model.cases.push(ModelCase { owner: none, severity })
  }

  world.sweep()
  for step in steps { world.step(step) }
  world.step(:waits(15))
}

test "offers and time lost match the model, as cases move between uneven shifts" (
  shifts: [FirstShifts; 4],
  cases: [FirstCase; 4],
  steps: List<Step>,
) {
  run(shifts, cases, steps)
}

fn draw_step(edit rng: Rng) -> Step {
  (number, engineer) = (rng.below(4), Engineer.all[rng.below(4)])
  match rng.below(10) {
    0..=2 => :waits(rng.below(4))
    3..=4 => :gets_shift(engineer, rng.below(20) - 4, rng.below(16))
    5 => :loses_shifts(engineer)
    6 => :logs(number, engineer, 1 + rng.below(2_000))
    7 => :reads(number, engineer, u8(rng.below(256)))
    else => :edits(number, Edit.all[rng.below(Edit.all.size)])
  }
}

fn draw_step_or_request(edit rng: Rng) -> Step {
  (number, engineer) = (rng.below(6), Engineer.all[rng.below(4)])
  match rng.below(20) {
    0..=1 => :requests(number, none)
    2..=5 => :requests(number, engineer)
    6..=7 => :cancels(number)
    8 => :claims(number, engineer)
    9..=10 => :edits(number, :decline)
    11 => :edits(number, Edit.all[rng.below(Edit.all.size)])
    else => draw_step(edit rng)
  }
}

fn draw_step_or_shift_edit(edit rng: Rng) -> Step {
  if rng.below(3) > 0 { return draw_step_or_request(edit rng) }
  :edits_shift(u8(rng.below(256)), ShiftEdit {
    engineer: Engineer.all.get(rng.below(8)),
    region: Region.all.get(rng.below(4)),
    starts: Delay.of(rng.below(40) - 4),
    ends: Delay.of(rng.below(40) - 4),
  })
}

// Generated inputs lean toward short runs and small numbers, in which cases seldom compete.
fn run_evenly(seed: Int, draw: fn(edit Rng) -> Step) {
  var rng = random.new(seed)
  shifts = List.filled_by(4, _ => FirstShifts {
    time_left: rng.below(16),
    break_length: rng.below(16),
    next_length: rng.below(16),
  })

  cases = List.filled_by(4, _ => FirstCase {
    owner: Engineer.all[rng.below(4)],
    severity: Severity.all[rng.below(2)],
    lengths: [1 + rng.below(2_000), 1 + rng.below(2_000)],
    reading: [u8(rng.below(3)), u8(rng.below(3)), u8(rng.below(3)), u8(rng.below(3))],
  })

  run(shifts, cases, List.filled_by(40, _ => draw(edit rng)))
}

test "they also match in long runs that are drawn evenly" {
  set_time_limit(2m)
  run_evenly(each(0..300), draw_step)
}

test "they also match when people ask for cases to be passed on" {
  set_time_limit(2m)
  run_evenly(each(0..500), draw_step_or_request)
}

test "they also match when shifts are edited" {
  set_time_limit(2m)
  run_evenly(each(0..500), draw_step_or_shift_edit)
}
