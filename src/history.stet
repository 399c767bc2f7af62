// Each case's findings, and how far each person has read. A history is read in order, so someone
// knows the entries up to one number, their bookmark, and any later ones that they wrote.
import error
import ./state { Entry, EntryKey, EntryText, State }

const max_entries = 2_000  // in each case

// An estimate: half a minute to take in each entry, and 1,000 characters a minute.
pub fn reading_time(text: Str) -> Duration { 30s + 60ms * text.char_count() }

pub fn size(state: State, case_id: Str) -> Int { state.entries.count_under(case_id) }

pub spec fn acknowledged(state: State, case_id: Str, person: Str) -> Int {
  state.bookmarks.row((case_id, person)) else 0
}

// Returns the number of the entry that the person has acknowledged through, or 0.
pub fn bookmark(state: State, case_id: Str, person: Str) -> Int {
  state.bookmarks.get((case_id, person)) else 0
}

// Returns the entries that the person has neither written nor acknowledged, oldest first, with
// their keys.
pub fn unread(state: State, case_id: Str, person: Str) -> List<(EntryKey, Entry)> {
  spec last_read = acknowledged(state, case_id, person)
  claim every (key, entry) in result {
    key.0 == case_id
      and key.1 > last_read
      and state.entries.row(key) == some(entry)
      and entry.author != person
  }

  claim every number: Int {
    if number > last_read
        and state.entries.row((case_id, number)) is some(entry)
        and entry.author != person {
      any (key, _) in result { key.1 == number }
    }
  }

  claim every i in 1..result.size { result[i - 1].0.1 < result[i].0.1 }

  rows = state.entries.all().under(case_id).after((case_id, bookmark(state, case_id, person)))
  var entries = rows.to_list()
  entries.retain(((_, entry)) => entry.author != person)
  entries
}

pub fn has_written_by(state: State, case_id: Str, person: Str, time: Moment) -> Bool {
  claim result == any number: Int {
    state.entries.row((case_id, number)) is some(entry)
      and entry.author == person
      and entry.logged_at <= time
  }

  rows = state.entries.all().under(case_id)
  rows.any(row => row.value().author == person and row.value().logged_at <= time)
}

// Returns how long the case's first `count` entries take to read.
fn time_to_read(state: State, case_id: Str, count: Int) -> Duration {
  if count == 0 { return 0s }
  state.entries.read((case_id, count), entry => entry.running_time)
    else panic("a case's entries are numbered from 1, and a bookmark is at one of them")
}

// The reading time of the entries up to this one. `State.rules` keeps that total right.
spec fn time_through(state: State, case_id: Str, number: Int) -> Duration {
  if number == 0 { 0s } else { state.entries.row((case_id, number))?.running_time else 0s }
}

// The reading time of what the person wrote after entry `read_count`, up to entry `number`.
spec fn time_written(
  state: State,
  case_id: Str,
  person: Str,
  read_count: Int,
  number: Int,
) -> Duration {
  if number <= 0 { return 0s }
  earlier = time_written(state, case_id, person, read_count, number - 1)
  if number <= read_count or state.entries.row((case_id, number))?.author != person {
    return earlier
  }

  earlier + (time_through(state, case_id, number) - time_through(state, case_id, number - 1))
}

// The reading time of the whole history, less its first `read_count` entries and the person's own.
pub spec fn time_left(state: State, case_id: Str, person: Str, read_count: Int) -> Duration {
  last = state.entries.count_under(case_id)
  time_through(state, case_id, last) - (
    time_written(state, case_id, person, read_count, last)
      + time_through(state, case_id, read_count)
  )
}

// Some of a case's entries: how many they are, and how long they take to read.
pub data Portion { count: Int = 0, time: Duration = 0s }

fn Portion.add(edit self, count: Int, time: Duration) {
  @count += count
  @time += time
}

// Who knows how much of a case. `known` has everyone who has written or acknowledged an entry.
pub data Knowledge { whole: Portion, known: Map<Text, Portion> }

pub fn Knowledge.unread_count(self, person: Str) -> Int {
  @whole.count - (@known.get(person)?.count else 0)
}

pub fn Knowledge.catch_up(self, person: Str) -> Duration {
  @whole.time - (@known.get(person)?.time else 0s)
}

// A sweep may ask about 2,000 people in each of 2,000 cases, so this answers for all in one pass.
fn knowledge_with(state: State, case_id: Str, bookmarks: Map<Text, Int>) -> Knowledge {
  claim every person: Text {
    result.catch_up(person) == time_left(state, case_id, person, bookmarks.get(person) else 0)
  }

  last = size(state, case_id)
  var known = Map<Text, Portion>(), totals: List<Duration> = [0s]
  for row in state.entries.all().under(case_id) {
    invariant totals.size - 1 + _rest.rows_left().size() == last
    invariant every key: EntryKey {
      if _rest.rows_left().get(key) is some(left) {
        key.0 == case_id and state.entries.row(key) == some(left)
      }
    }

    invariant every i in 0..totals.size { totals[i] == time_through(state, case_id, i) }
    invariant every person: Text {
      (known.get(person)?.time else 0s)
        == time_written(state, case_id, person, bookmarks.get(person) else 0, totals.size - 1)
    }

    number = row.key().1
    if number != totals.size { panic("a case's entries are numbered from 1") }
    entry = row.value()
    if number > (bookmarks.get(entry.author) else 0) {
      known.get_or_insert(entry.author, Portion {}).add(1, entry.running_time - totals[number - 1])
    }

    totals.push(entry.running_time)
  }

  spec written = known
  for person, count in bookmarks {
    invariant every other: Text {
      spec own = written.get(other)?.time else 0s
      (known.get(other)?.time else 0s)
        == if bookmarks.get(other) is some(through) and not _rest.has(other) {
          own + time_through(state, case_id, through)
        } else {
          own
        }
    }

    known.get_or_insert(person, Portion {}).add(count, totals[count])
  }

  Knowledge { whole: Portion { count: last, time: totals[last] }, known }
}

pub fn knowledge(state: State, case_id: Str) -> Knowledge {
  claim every person: Text {
    result.catch_up(person)
      == time_left(state, case_id, person, acknowledged(state, case_id, person))
  }

  rows = state.bookmarks.all().under(case_id).to_list()
  bookmarks = Map.of(rows, (((_, person), count)) => (copy person, count))
  prove every person: Text {
    if bookmarks.get(person) is some(count) { state.bookmarks.row((case_id, person)) == count }
  }

  prove every person: Text {
    if state.bookmarks.row((case_id, person)) is some(count) {
      rows.has(((case_id, person), count)) and bookmarks.has(person)
    }
  }

  knowledge_with(state, case_id, bookmarks)
}

// Returns how long the person needs for other people's entries after the first `read_count`.
pub fn catch_up(state: State, case_id: Str, person: Str, read_count: Int) -> Duration {
  claim result == time_left(state, case_id, person, read_count)

  knowledge_with(state, case_id, Map.of_pairs([(person, read_count)])).catch_up(person)
}

// Returns the new entry's number.
pub fn log(edit state: State, case_id: Str, author: Str, take text: EntryText, now: Moment) -> Int {
  spec last_read = acknowledged(old state, case_id, author)
  claim succeeds == ((old state).entries.count_under(case_id) < 2_000)
  claim if succeeds {
    state.entries.row((case_id, result)) is some(entry)
      and entry.author == author
      and entry.text == old text
      and entry.logged_at == now
  }

  // Logging never acknowledges any entry but the new one.
  claim if succeeds {
    acknowledged(state, case_id, author) == if last_read == result - 1 { result } else { last_read }
  }

  count = size(state, case_id)
  if count >= max_entries {
    fail error.conflict("That case has too many entries.", code: "too_many_entries")
  }

  running_time = time_to_read(state, case_id, count) + reading_time(text)
  state.entries.insert((case_id, count + 1), Entry { author, logged_at: now, text, running_time })

  // An author who is behind stays behind, or they'd never be shown what they skipped.
  if bookmark(state, case_id, author) == count { state.bookmarks.put((case_id, author), count + 1) }
  count + 1
}

// Records that the person has read up to entry `through`. An earlier one changes nothing, so
// acknowledgments may arrive in any order.
pub fn acknowledge(edit state: State, case_id: Str, person: Str, through: Int) {
  claim succeeds == (state.entries.row((case_id, through)) is not none)
  claim if succeeds {
    acknowledged(state, case_id, person) == max(through, acknowledged(old state, case_id, person))
  }

  error.check(
    state.entries.has((case_id, through)),
    "There's no such entry.",
    code: "no_such_entry",
  )
  if through > bookmark(state, case_id, person) { state.bookmarks.put((case_id, person), through) }
}
