// Compares the order of offers with a plain model, for generated histories and workloads.
import ./samples { at, new_case, new_shift }
import ./schedule

type Engineer = bo | cy | di
type Length = Int where 1 <= it <= 2_000

type Step =
  | logs(Engineer, Length)
  | reads(Engineer, u8)
  | owns(Engineer, Severity)
  | resolved(Engineer)

fn add_shift(edit state: State, engineer: Str, starts: Duration, ends: Duration) {
  _ = schedule.add(edit state, new_shift(engineer, starts, ends), at(0h))
}

// `unread` has the number and length of each entry that they've neither written nor acknowledged.
data Model { load: Int = 0, unread: List<(Int, Int)> = [] }

// Catching up takes 30 seconds for each entry, plus a minute for each 1,000 characters.
fn Model.rank(self) -> (Int, Duration) {
  characters = @unread.sum(((_, length)) => length)
  (@load, 30s * @unread.size + 1m * characters / 1_000)
}

test "everyone coming on is asked, the freest and then the best informed first" (
  steps: List<Step>,
  severity: Severity,
) {
  now = at(16h + 45m)
  var state = State {}, models = List.filled(3, Model {}), count = 0
  add_shift(edit state, "ann", 9h, 17h)
  for engineer in Engineer.all { add_shift(edit state, engineer.name, 16h, 25h) }
  state.cases.put("c", new_case(severity, "ann"))

  for i, step in steps {
    match step {
      :logs(author, length) => {
        count += 1
        expect history.log(edit state, "c", author.name, "x".repeat(length), now) == count
        for reader in Engineer.all {
          if reader != author { models[Int(reader)].unread.push((count, length)) }
        }
      }
      :reads(reader, choice) => if count > 0 {
        through = 1 + Int(choice) % count
        history.acknowledge(edit state, "c", reader.name, through)
        models[Int(reader)].unread.retain(((number, _)) => number > through)
      }
      :owns(owner, other) => {
        state.cases.put("{i}", new_case(other, owner.name))
        if other is :urgent or severity is :normal { models[Int(owner)].load += 1 }
      }
      :resolved(owner) =>
        state.cases.put("{i}", Case { ..new_case(:urgent, owner.name), resolved_at: now })
    }
  }

  var asked = List<Engineer>()
  sweep(edit state, now)
  while stored_case(state, "c").receiver() is some(name) {
    receiver = Engineer.from_name(name) else panic("it was offered to its owner")
    expect not asked.has(receiver)
    expect history.unread(state, "c", name).map(((key, entry)) => (key.1, Int(entry.text.size)))
      == models[Int(receiver)].unread
    expect history.knowledge(state, "c").unread_count(name) == models[Int(receiver)].unread.size
    asked.push(receiver)
    expect state.cases.update("c", case => case.decline(name, now))
    sweep(edit state, now)
  }

  expect asked.size == 3 and asked.map(engineer => models[Int(engineer)].rank()).is_sorted()
}

test "a backlog is offered over several sweeps, urgent cases first" {
  var state = State {}
  add_shift(edit state, "bo", 17h, 25h)
  for i in 0..100 { state.cases.put("urgent {i}", new_case(:urgent, "ann")) }
  state.cases.put("normal", new_case(:normal, "ann"))

  sweep(edit state, at(17h))
  expect load(state, "bo", :urgent) == 100
  expect stored_case(state, "normal").receiver() is none
  sweep(edit state, at(17h + sweep_period))
  expect stored_case(state, "normal").receiver() == "bo"
}

test "offers look 96 hours ahead" {
  (starts, is_found) = each((95h, true), (96h, false))
  var state = State {}
  add_shift(edit state, "bo", starts, starts + 8h)
  state.cases.put("c", new_case(:urgent, "ann"))
  sweep(edit state, at(0h))
  expect (stored_case(state, "c").receiver() == "bo") == is_found
}

test "a handover that begins as one period meets the next counts in the later one" {
  var state = State {}
  state.cases.put("c", new_case(:urgent, "ann"))
  add_shift(edit state, "ann", 33h, 41h)
  for now in [at(24h), at(33h)] {  // It's under way, and then called off.
    sweep(edit state, now)
    for (starts, expected) in [(at(0h), 0), (at(24h), 1)] {
      var count = 0
      lost_time.each_during(state, Span { starts, ends: starts + 24h }, now, (_, _) => count += 1)
      expect count == expected
    }
  }
}

// See old_data.stet, part 2.
test "with no note of what its receiver knew, a handover is a return if they wrote before it began" {
  (wrote_at, is_return) = each((at(16h), true), (at(16h + 45m), false))
  var state = State {}
  _ = history.log(edit state, "c", "ann", "x".repeat(500), at(10h))
  _ = history.log(edit state, "c", "bo", "x".repeat(500), wrote_at)
  handover = Handover { ..Handover(at(16h + 30m)), receiver: "bo", turns: 1 }
  state.asked.put("c", Asked { in_turn: ["bo"], read_when_asked: Map.of_pairs([("bo", 0)]) })

  var case = Case { ..new_case(:urgent, "ann"), handover }
  state.cases.put("c", case)
  add_shift(edit state, "bo", 17h, 25h)
  for now in [at(17h + 15m), at(17h + 16m)] { sweep(edit state, now) }  // They're asked again.

  case.accept("bo")
  save(edit state, "c", case, at(17h + 20m))
  cost = state.handovers.get(("c", 1)) else panic("its cost is recorded")
  expect cost.is_return == is_return and cost.catch_up == 1m
}
