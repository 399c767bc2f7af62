// Runs several cases over a generated rota, and compares every offer and the time lost with a plain
// model of README.md and NOTES.md. The model counts time in ticks, and calls none of the real code.
import random { Rng }
import ./case { Case, Severity }
import ./dispatch
import ./history
import ./lost_time
import ./rota { Shift }
import ./span { Span }
import ./state { HandoverCost, State }

const tick = 5m
const quarter_hour = 15m / tick
const half_hour = 30m / tick

fn at(time: Int) -> Moment { Moment.epoch() + tick * time }

type Engineer = ann | bo | cy | di

// The ticks in which each engineer is on duty.
data Duty { ticks: Set<(Engineer, Int)> = Set(), last_end: Int = 0 }

fn Duty.has(self, engineer: Engineer, time: Int) -> Bool { @ticks.has((engineer, time)) }

fn Duty.time_left(self, engineer: Engineer, time: Int) -> Int {
  var left = 0
  while @has(engineer, time + left) { left += 1 }
  left
}

fn Duty.leaves_first(self, receiver: Engineer, owner: Engineer, time: Int) -> Bool {
  @time_left(receiver, time) < @time_left(owner, time)
}

fn Duty.next_on(self, engineer: Engineer, from: Int) -> Int? {
  for time in from..@last_end {
    if @has(engineer, time) { return time }
  }

  none
}

// Returns those who are coming on between these times, each with when they could start.
fn Duty.coming_on(self, from: Int, until: Int) -> Map<Engineer, Int> {
  var starts = Map<Engineer, Int>()
  for time in from..until {
    if starts.any((_, start) => time > start + quarter_hour) { break }
    for engineer in Engineer.all {
      if not starts.has(engineer) and @time_left(engineer, time) > half_hour {
        starts[engineer] = time
      }
    }
  }

  starts
}

data Offer { to: Engineer, timed_from: Int? = none }

data Search {
  cost: HandoverCost,
  offer: Offer? = none,
  asked: Set<Engineer> = Set(),
  next_round: Int = 0,
  known_when_asked: Map<Engineer, Set<Int>> = Map(),
}

data Finding { author: Engineer, length: Int }

data ModelCase {
  owner: Engineer,
  severity: Severity,
  is_open: Bool = true,
  findings: List<Finding> = [],
  read_counts: [Int; 4] = [0; 4],
  search: Search? = none,
  costs: List<HandoverCost> = [],
}

fn reading_time(lengths: [Int]) -> Duration { 30s * lengths.size + 1m * lengths.sum() / 1_000 }

fn ModelCase.read_by(self, engineer: Engineer) -> Int { @read_counts[Int(engineer)] }

// Returns the positions of the findings that the engineer has written or acknowledged.
fn ModelCase.known_to(self, engineer: Engineer) -> Set<Int> {
  var known = Set<Int>()
  for i, finding in @findings {
    if finding.author == engineer or i < @read_by(engineer) { known.add(i) }
  }

  known
}

// Returns the time to read other people's findings, apart from the `known` ones.
fn ModelCase.catch_up(self, engineer: Engineer, known: Set<Int>) -> Duration {
  var lengths = List<Int>()
  for i, finding in @findings {
    if finding.author != engineer and not known.has(i) { lengths.push(finding.length) }
  }

  reading_time(lengths)
}

fn ModelCase.receiver(self) -> Engineer? { @search?.offer?.to }

fn ModelCase.end_search(edit self) {
  if @search.take() is some(search) { @costs.push(search.cost) }
}

data Model { now: Int = 0, duty: Duty = Duty {}, cases: List<ModelCase> = [] }

fn Model.advance(edit self) {
  for edit case in @cases {
    if @duty.has(case.owner, @now) { continue }
    if edit case.search is some(search) { search.cost.unattended += tick }
  }

  @now += 1
}

// Returns none unless the case has to move.
fn Model.candidates(self, case: ModelCase) -> Map<Engineer, Int>? {
  leaves = @now + @duty.time_left(case.owner, @now)
  back = @duty.next_on(case.owner, leaves)
  can_sleep = case.severity is :normal and back is not none  // No absence here is near 72 hours.
  if not case.is_open or leaves > @now + half_hour or can_sleep { return none }
  @duty.coming_on(leaves, back else @duty.last_end)
}

fn Model.load(self, engineer: Engineer, severity: Severity) -> Int {
  @cases.count(
    case => case.is_open
      and (case.owner == engineer or case.receiver() == engineer)
      and (case.severity is :urgent or severity is :normal)
  )
}

fn Offer.run_timer(edit self, owner: Engineer, duty: Duty, now: Int) {
  from = @timed_from else now
  leaves = now + duty.time_left(@to, now)
  is_running = leaves > from + quarter_hour and not duty.leaves_first(@to, owner, now)
  @timed_from = if is_running { from } else { none }
}

fn Search.withdraw(
  edit self,
  owner: Engineer,
  candidates: Map<Engineer, Int>,
  duty: Duty,
  now: Int,
) {
  if edit @offer is some(offer) { offer.run_timer(owner, duty, now) }
  if @offer is some(offer) {
    has_lapsed = offer.timed_from is some(from) and now >= from + quarter_hour
    if not candidates.has(offer.to) { _ = @asked.swap_remove(offer.to) }
    if has_lapsed or not candidates.has(offer.to) { (@offer, @next_round) = (none, now) }
  }

  is_round_over = @offer is none and candidates.all((engineer, _) => @asked.has(engineer))
  if is_round_over and now >= @next_round { @asked.clear() }
}

// `actual` has each case's real receiver, which settles a tie that the rules leave open.
fn Model.review(edit self, numbers: [Int], actual: [Engineer?]) {
  var moving = List<(Bool, Duration, Int)>()
  for number in numbers {
    found = @candidates(@cases[number])
    edit case = @cases[number]
    candidates = found else {
      case.end_search()
      continue
    }

    var search = case.search
      else Search { cost: HandoverCost { since: at(@now), from: case.owner.name } }
    search.withdraw(case.owner, candidates, @duty, @now)
    case.search = search
    known = candidates.map((engineer, _) => {
      reading_time(case.known_to(engineer).map(i => case.findings[i].length))
    })

    moving.push((case.severity is :normal, -(known.max() else 0s), number))
  }

  for (_, _, number) in moving.sorted() {
    if @cases[number].receiver() is none { @check_offer(number, actual[number]) }
  }
}

fn Model.check_offer(edit self, number: Int, actual: Engineer?) {
  var case = copy @cases[number]
  candidates = @candidates(case) else panic("the case is moving")
  var search = case.search.take() else panic("the case is moving")
  ranks = Map.of(candidates.keys().filter(engineer => not search.asked.has(engineer)), engineer => {
    catch_up = case.catch_up(engineer, case.known_to(engineer))
    start = candidates[engineer]
    (engineer, (@load(engineer, case.severity), catch_up, start, -@duty.time_left(engineer, start)))
  })

  expect (actual is none) == ranks.is_empty()
  if actual is some(receiver) {
    expect ranks.get(receiver) == ranks.values().min()
    var offer = Offer { to: receiver }
    offer.run_timer(case.owner, @duty, @now)
    search.offer = offer
    search.asked.add(receiver)
    _ = search.known_when_asked.get_or_insert(receiver, case.known_to(receiver))
  }

  @cases[number] = ModelCase { ..case, search }
}

type Ticks = Int where 0 <= it <= 15
type Delay = Int where -4 <= it <= 15
type Length = Int where 1 <= it <= 2_000
type CaseNumber = Int where 0 <= it <= 3

type Step =
  | waits(Ticks)
  | gets_shift(Engineer, delay: Delay, length: Ticks)
  | loses_shifts(Engineer)
  | logs(CaseNumber, Engineer, Length)
  | reads(CaseNumber, Engineer, u8)
  | edits(CaseNumber, Edit)

type Edit = accept | decline | escalate | downgrade | resolve

// The real state beside the model. A case's id is its number.
data World { state: State = State {}, model: Model = Model {} }

fn World.add_shift(edit self, engineer: Engineer, starts: Int, ends: Int) {
  span = Span { starts: at(starts), ends: at(ends) }
  from = max(starts, @model.now)
  shift = Shift { id: "{engineer} {from}", engineer: engineer.name, region: "emea", span }
  edit duty = @model.duty
  if ends <= from or (duty.next_on(engineer, from) is some(time) and time < ends) {
    expect rota.add(edit @state, shift, at(@model.now)) fails
    return
  }

  expect rota.add(edit @state, shift, at(@model.now)).span.starts == at(from)
  for time in from..ends { duty.ticks.add((engineer, time)) }
  duty.last_end = max(duty.last_end, ends)
}

fn World.log(edit self, number: Int, author: Engineer, length: Length) {
  _ = history.log(edit @state, "{number}", author.name, "x".repeat(length), at(@model.now))
  edit case = @model.cases[number]
  if case.read_by(author) == case.findings.size { case.read_counts[Int(author)] += 1 }
  case.findings.push(Finding { author, length })
}

fn World.acknowledge(edit self, number: Int, reader: Engineer, choice: Int) {
  edit case = @model.cases[number]
  through = choice % (case.findings.size + 1)
  if through > 0 {
    history.acknowledge(edit @state, "{number}", reader.name, through)
  }

  case.read_counts[Int(reader)] = max(through, case.read_by(reader))
}

// Makes the edit and reviews that case, as a route does.
fn World.change(edit self, number: Int, change: Edit) {
  (id, now) = ("{number}", at(@model.now))
  var stored = @state.cases.get(id) else panic("every case was stored")
  edit case = @model.cases[number]
  match change {
    :escalate => (stored.severity, case.severity) = (:urgent, :urgent)
    :downgrade => (stored.severity, case.severity) = (:normal, :normal)
    :resolve => {
      stored.resolve(now)
      case.is_open = false
    }
    :decline => {
      stored.decline(case.receiver()?.name else return, now)
      edit search = case.search else panic("it has a receiver")
      (search.offer, search.next_round) = (none, @model.now + quarter_hour)
    }
    :accept => {
      receiver = case.receiver() else return
      leaves_first = @model.duty.leaves_first(receiver, case.owner, @model.now)
      expect rota.leaves_first(@state, receiver.name, case.owner.name, now) == leaves_first
      if leaves_first { return }
      case.owner = receiver
      stored.accept(case.owner.name)
      known = case.search?.known_when_asked.get(case.owner) else panic("they were asked")
      catch_up = case.catch_up(case.owner, known)
      edit search = case.search else panic("it has a receiver")
      search.cost.to = case.owner.name
      search.cost.is_return = not known.is_empty()
      search.cost.catch_up = catch_up
      case.end_search()
    }
  }

  dispatch.save(edit @state, id, stored, now)
  dispatch.review(edit @state, [id], now)
  @compare([number])
}

fn World.sweep(edit self) {
  dispatch.sweep(edit @state, at(@model.now))
  @compare([0, 1, 2, 3])
}

// Has the model review the cases that the real code just has.
fn World.compare(edit self, reviewed: [Int]) {
  actual = @state.cases.all().values().map(case => Engineer.from_name(try case.receiver()))
  @model.review(reviewed, actual)
  expect actual == @model.cases.map(case => case.receiver())

  so_far = Span { starts: at(0), ends: at(@model.now + 1) }
  var reported = List<(Text, HandoverCost)>()
  lost_time.each_during(@state, so_far, at(@model.now), (id, cost) => reported.push((id, cost)))
  for number, case in @model.cases {
    var expected = copy case.costs
    if case.search is some(search) { expected.push(search.cost) }
    expect reported.filter_map(((id, cost)) => if id == "{number}" { cost } else { none })
      == expected
  }
}

fn World.step(edit self, step: Step) {
  now = @model.now
  match step {
    :waits(ticks) => for _ in 0..=ticks / 2 {
      @model.advance()
      @sweep()
    }
    :gets_shift(engineer, delay, length) =>
      @add_shift(engineer, now + delay, now + delay + length + 1)
    :loses_shifts(engineer) => {
      rota.cancel_all(edit @state, engineer.name, at(now))
      @model.duty.ticks.retain(((other, time)) => other != engineer or time < now)
    }
    :logs(number, author, length) => @log(number, author, length)
    :reads(number, reader, choice) => @acknowledge(number, reader, choice)
    :edits(number, change) => @change(number, change)
  }
}

// Each engineer starts near the end of a 24-hour shift, and has another after a break.
data FirstShifts { time_left: Ticks, break_length: Ticks, next_length: Ticks }
data FirstCase { owner: Engineer, severity: Severity, lengths: [Length; 2], reading: [u8; 4] }

fn run(shifts: [FirstShifts], cases: [FirstCase], steps: [Step]) {
  var world = World { model: Model { now: -24h / tick } }  // These shifts were added a day ago.
  for engineer in Engineer.all {
    first = shifts[Int(engineer)]
    (leaves, back) = (first.time_left + 1, first.time_left + 1 + first.break_length)
    world.add_shift(engineer, leaves - 24h / tick, leaves)
    if first.next_length > 0 {
      world.add_shift(engineer, back, back + 2 * first.next_length)
    }
  }

  world.model.now = 0
  for number, first in cases {
    FirstCase { owner, severity, .. } = first
    case = Case {
      title: "Slow",
      customer: "Acme",
      severity,
      opened_at: at(number - 4),
      owner: owner.name,
    }

    world.state.cases.put("{number}", case)
    world.model.cases.push(ModelCase { owner, severity })
    for length in first.lengths { world.log(number, owner, length) }
    for reader in Engineer.all {
      world.acknowledge(number, reader, first.reading[Int(reader)])
    }
  }

  world.sweep()
  for step in steps { world.step(step) }
  world.step(:waits(15))
}

test "offers and time lost match the model, as cases move between uneven shifts" (
  shifts: [FirstShifts; 4],
  cases: [FirstCase; 4],
  steps: List<Step>,
) {
  run(shifts, cases, steps)
}

fn draw_step(edit rng: Rng) -> Step {
  (number, engineer) = (rng.below(4), Engineer.all[rng.below(4)])
  match rng.below(10) {
    0..=2 => :waits(rng.below(4))
    3..=4 => :gets_shift(engineer, rng.below(20) - 4, rng.below(16))
    5 => :loses_shifts(engineer)
    6 => :logs(number, engineer, 1 + rng.below(2_000))
    7 => :reads(number, engineer, u8(rng.below(256)))
    else => :edits(number, Edit.all[rng.below(Edit.all.size)])
  }
}

// Generated inputs lean toward short runs and small numbers, in which cases seldom compete.
test "they also match in long runs that are drawn evenly" {
  set_time_limit(2m)
  var rng = random.new(each(0..300))
  shifts = List.filled_by(4, _ => FirstShifts {
    time_left: rng.below(16),
    break_length: rng.below(16),
    next_length: rng.below(16),
  })

  cases = List.filled_by(4, _ => FirstCase {
    owner: Engineer.all[rng.below(4)],
    severity: Severity.all[rng.below(2)],
    lengths: [1 + rng.below(2_000), 1 + rng.below(2_000)],
    reading: [u8(rng.below(3)), u8(rng.below(3)), u8(rng.below(3)), u8(rng.below(3))],
  })

  run(shifts, cases, List.filled_by(40, _ => draw_step(edit rng)))
}
