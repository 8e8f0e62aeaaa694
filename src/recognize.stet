// Finds the published start that each runner keeps, by their name or their initials.
part proofs/recognize

import ./clock
import ./event { Entry, EntryId, Event, Minute, Runner }
import ./initials
import ./lookalike_order
import ./matching
import ./naming { key_of }
import ./published { Person, Published, Start }
import ./sheet

// All that a row of initials says about its runner. Runners who fit the same one are lookalikes.
data Label { person: Person?, class_key: Text }

type Rows = Map<Label, List<Start>>

// A runner who may have been published under this label.
data Candidate {
  id: EntryId,
  runner: Runner,
  label: Label,
  still_shows_initials: Bool,  // They're private now, or were entered by those initials.
}

// Returns one item for each entry, which is none for a late entry. Fails if initials leave it
// unclear whose a start is, since a guess could move someone.
pub fn kept_starts(event: Event, published: Published) -> List<Start?> {
  claim if succeeds { suit_fixed_times(event, result) }
  claim if succeeds {
    every id, entry in event.entries {
      every start in published.starts() {
        if is_named_at(event, entry, start) { result[id] == start }
      }
    }
  }

  claim if succeeds {
    every id, entry in event.entries {
      every start in published.by_initials() {
        if still_shows_initials_at(event, published, entry, start) and entry.fixed_start() is none {
          result[id] is some(row)
            and row.person == start.person
            and row.class_key == start.class_key
        }
      }
    }
  }

  claim if succeeds {
    every id, entry in event.entries {
      if result[id] is some(start) {
        (published.starts().has(start) and is_named_at(event, entry, start))
          or (published.by_initials().has(start) and may_be_at(event, entry, start))
      }
    }
  }

  by_initials = kept_by_initials(event, published)
  List.filled_by(event.entries.size, id => {
    if kept_by_name(event, published, event.entries[id]) is some(start) { return some(start) }
    by_initials.get(id).map(start => copy start)
  })
}

fn kept_by_initials(event: Event, published: Published) -> Map<EntryId, Start> {
  claim if succeeds {
    every id, entry in event.entries {
      every start in published.by_initials() {
        if still_shows_initials_at(event, published, entry, start) and entry.fixed_start() is none {
          result.get(id) is some(row) and label_on(row) == label_on(start)
        }
      }
    }
  }

  claim if succeeds {
    every id, start in result {
      id < event.entries.size
        and published.by_initials().has(start)
        and may_be_at(event, event.entries[id], start)
    }
  }

  rows = rows_by_label(published)
  candidates = all_candidates(event, published, rows)
  kept = share_out_all(candidates, rows)
  prove every id, start in kept { is_own_row(event, published, id, start) } by {
    offers_own_row(event, published, candidates, rows, id, start)
  }

  kept
}

fn rows_by_label(published: Published) -> Rows {
  claim are_rows_of(published, result)

  published.by_initials().group_by(start => label_on(start))
}

fn label_on(start: Start) -> Label { Label { person: start.person, class_key: start.class_key } }

// A runner keeps their published start, unless they now have another class or another fixed time.
fn kept_by_name(event: Event, published: Published, entry: Entry) -> Start? {
  claim every start in published.starts() {
    if is_named_at(event, entry, start) { result == start }
  }

  claim if result is some(start) {
    published.starts().has(start) and is_named_at(event, entry, start)
  }

  runner = try entry.runner
  start = try published.start_of(person(event, runner))
  if start.class_key != matching.key(event.classes[entry.class].name) { return none }
  if may_keep(runner, start) { start } else { none }
}

fn may_keep(runner: Runner, start: Start) -> Bool {
  runner.fixed_start is none or runner.fixed_start == start.minute
}

fn person(event: Event, runner: Runner) -> Person {
  Person {
    name_key: matching.key(runner.name),
    club_key: runner.club.map(club => matching.key(event.clubs[club])),
  }
}

fn all_candidates(event: Event, published: Published, rows: Rows) -> List<Candidate> {
  proved require are_rows_of(published, rows)
  claim every one in result { is_candidate(event, published, one) }
  claim every id, entry in event.entries {
    every start in published.by_initials() {
      if still_shows_initials_at(event, published, entry, start) {
        any one in result { one.id == id and one.still_shows_initials }
      }
    }
  }

  var candidates = List<Candidate>()
  for id in 0..event.entries.size {
    if candidate(event, published, rows, id) is some(one) { candidates.push(one) }
  }

  candidates
}

// Someone who isn't private now may have been when the lists were printed.
fn candidate(event: Event, published: Published, rows: Rows, id: EntryId) -> Candidate? {
  proved require are_rows_of(published, rows) and id < event.entries.size
  claim every start in published.by_initials() {
    if still_shows_initials_at(event, published, event.entries[id], start) {
      result is some(one) and one.still_shows_initials and one.label == label_on(start)
    }
  }

  claim if result is some(one) { one.id == id and is_candidate(event, published, one) }

  runner = try event.entries[id].runner
  named = person(event, runner)
  if published.start_of(named) is not none { return none }

  class_key = matching.key(event.classes[event.entries[id].class].name)
  as_shown = label_of(runner.shown_name(), named.club_key, class_key)
  still_shows_initials = rows.has(as_shown)
  label = if still_shows_initials {
    as_shown
  } else {
    label_of(initials.of(runner.name), named.club_key, class_key)
  }

  if not (try rows.get(label)).any(start => may_keep(runner, start)) { return none }
  Candidate { id, runner, label, still_shows_initials }
}

fn label_of(shown: Str, club_key: Text?, class_key: Str) -> Label {
  Label { person: Person { name_key: matching.key(shown), club_key, is_initials: true }, class_key }
}

// Such a runner may be unchanged, so they're never taken for a late entry.
fn Candidate.must_stay(self) -> Bool { @still_shows_initials and @runner.fixed_start is none }

fn share_out_all(candidates: [Candidate], rows: Rows) -> Map<EntryId, Start> {
  claim if succeeds {
    every one in candidates {
      if one.must_stay() { result.has(one.id) }
    }
  }

  claim if succeeds {
    every id, start in result { is_offered(candidates, rows, id, start) }
  }

  groups = candidates.group_by(one => one.label)
  var kept = Map<EntryId, Start>()
  for label, lookalikes in groups {
    invariant every one in candidates {
      if one.must_stay() and not _rest.has(one.label) { kept.has(one.id) }
    }

    invariant every id, start in kept { is_offered(candidates, rows, id, start) }

    starts = rows.get(label) else panic("a candidate has a row")
    for (id, start) in share_out(lookalikes, starts) { kept[id] = start }
  }

  kept
}

// Returns the lookalikes who keep one of their label's starts. The others are late entries.
fn share_out(lookalikes: [Candidate], starts: [Start]) -> List<(EntryId, Start)> {
  claim if succeeds { is_shared_out(lookalikes, starts, result) }

  if are_settled_by_fixed_times(lookalikes, starts) {
    pair_by_fixed_times(lookalikes, starts)
  } else {
    pair_in_order(claimants(lookalikes, starts), starts)
  }
}

// They all have fixed times, or fixed times claim every row and the rest are shown by name. A
// candidate's fixed time is always that of one of the rows.
fn are_settled_by_fixed_times(lookalikes: [Candidate], starts: [Start]) -> Bool {
  fixed = lookalikes.count(one => one.runner.fixed_start is not none)
  fixed == lookalikes.size or (fixed >= starts.size and not lookalikes.any(one => one.must_stay()))
}

fn pair_by_fixed_times(lookalikes: [Candidate], starts: [Start]) -> List<(EntryId, Start)> {
  lookalikes.filter_map(one => {
    start = try starts.first_where(start => one.runner.fixed_start == start.minute)
    some((one.id, start))
  })
}

// Returns those who need a row each, or else fixed times. That's all of them if there are too many
// for the rows, since any could be the late entry. Otherwise, if one has to stay, the rows are only
// for those who still show initials, since one who is shown by name may have replaced their twin.
fn claimants(lookalikes: [Candidate], starts: [Start]) -> List<Candidate> {
  if lookalikes.size <= starts.size and lookalikes.any(one => one.must_stay()) {
    lookalikes.filter(one => one.still_shows_initials)
  } else {
    lookalikes
  }
}

// The order of the list by club only says whose each row is if there's one for each runner, and no
// fixed time disagrees. This fails otherwise.
fn pair_in_order(lookalikes: [Candidate], starts: [Start]) -> List<(EntryId, Start)> {
  claim if succeeds { is_shared_out(lookalikes, starts, result) }

  if lookalikes.size != starts.size { fail unclear(lookalikes, starts) }
  in_order = lookalikes.sorted_by(one => lookalike_order.rank(one.runner.name))
  var pairs = List<(EntryId, Start)>()
  for at, one in in_order {
    if not may_keep(one.runner, starts[at]) { fail unclear(lookalikes, starts) }
    pairs.push((one.id, starts[at]))
  }

  pairs
}

fn unclear(lookalikes: [Candidate], starts: [Start]) -> sheet.Mistakes {
  names = lookalikes.filter(one => one.runner.fixed_start is none).map(one => one.runner.name)
  times = starts.map(start => start.minute).sorted().map(minute => clock.show(minute))
  sheet.only_mistake(
    none,
    "the lists show only {initials.of(names[0])} at {times.join(", ")}, "
      + "so it's unclear which start, if any, belongs to {names.join(" or ")}. "
      + "Give each a fixed time: their published start, or a free one if they're a late entry",
  )
}
