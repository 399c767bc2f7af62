// Each case's findings, and how far each person has read. A history is read in order, so what
// someone has acknowledged is one number, their bookmark.
import error
import ./state { Entry, EntryKey, EntryText, State }

const max_entries = 2_000  // in each case

// An estimate: half a minute to take in each entry, and 1,000 characters a minute.
pub fn reading_time(text: Str) -> Duration { 30s + 60ms * text.char_count() }

pub fn size(state: State, case_id: Str) -> Int { state.entries.count_under(case_id) }

pub spec fn acknowledged(state: State, case_id: Str, person: Str) -> Int {
  state.bookmarks.row((case_id, person)) else 0
}

// Returns the number of the last entry that the person has acknowledged, or 0.
pub fn bookmark(state: State, case_id: Str, person: Str) -> Int {
  state.bookmarks.get((case_id, person)) else 0
}

// Returns the entries that the person hasn't acknowledged, oldest first, with their keys.
pub fn unread(state: State, case_id: Str, person: Str) -> List<(EntryKey, Entry)> {
  spec last_read = acknowledged(state, case_id, person)
  claim every (key, entry) in result {
    key.0 == case_id and key.1 > last_read and state.entries.row(key) == some(entry)
  }

  claim every number: Int {
    if number > last_read and state.entries.row((case_id, number)) is not none {
      any (key, _) in result { key.1 == number }
    }
  }

  claim every i in 1..result.size { result[i - 1].0.1 < result[i].0.1 }

  state.entries.all().under(case_id).after((case_id, bookmark(state, case_id, person))).to_list()
}

// Returns how long the case's first `count` entries take to read.
pub fn time_to_read(state: State, case_id: Str, count: Int) -> Duration {
  if count == 0 { return 0s }
  state.entries.read((case_id, count), entry => entry.running_time)
    else panic("a case's entries are numbered from 1, and a bookmark is at one of them")
}

// The reading time of the entries up to this one. `State.rules` keeps that total right.
spec fn time_through(state: State, case_id: Str, number: Int) -> Duration {
  if number == 0 { 0s } else { state.entries.row((case_id, number))?.running_time else 0s }
}

pub spec fn time_after(state: State, case_id: Str, number: Int) -> Duration {
  time_through(state, case_id, state.entries.count_under(case_id))
    - time_through(state, case_id, number)
}

// Returns how long someone who has read the first `read_count` entries needs for the rest.
pub fn catch_up(state: State, case_id: Str, read_count: Int) -> Duration {
  claim result == time_after(state, case_id, read_count)

  time_to_read(state, case_id, size(state, case_id)) - time_to_read(state, case_id, read_count)
}

// Returns the new entry's number.
pub fn log(edit state: State, case_id: Str, author: Str, take text: EntryText, now: Moment) -> Int {
  spec last_read = acknowledged(old state, case_id, author)
  claim succeeds == ((old state).entries.count_under(case_id) < 2_000)
  claim if succeeds {
    state.entries.row((case_id, result)) is some(entry)
      and entry.author == author
      and entry.text == old text
      and entry.logged_at == now
  }

  // Logging never acknowledges any entry but the new one.
  claim if succeeds {
    acknowledged(state, case_id, author) == if last_read == result - 1 { result } else { last_read }
  }

  count = size(state, case_id)
  if count >= max_entries {
    fail error.conflict("That case has too many entries.", code: "too_many_entries")
  }

  running_time = time_to_read(state, case_id, count) + reading_time(text)
  state.entries.insert((case_id, count + 1), Entry { author, logged_at: now, text, running_time })

  // An author who is behind stays behind, or they'd never be shown what they skipped.
  if bookmark(state, case_id, author) == count { state.bookmarks.put((case_id, author), count + 1) }
  count + 1
}

// Records that the person has read up to entry `through`. An earlier one changes nothing, so
// acknowledgments may arrive in any order.
pub fn acknowledge(edit state: State, case_id: Str, person: Str, through: Int) {
  claim succeeds == (state.entries.row((case_id, through)) is not none)
  claim if succeeds {
    acknowledged(state, case_id, person) == max(through, acknowledged(old state, case_id, person))
  }

  error.check(
    state.entries.has((case_id, through)),
    "There's no such entry.",
    code: "no_such_entry",
  )
  if through > bookmark(state, case_id, person) { state.bookmarks.put((case_id, person), through) }
}
