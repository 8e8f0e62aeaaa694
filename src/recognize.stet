// Finds the published start that each runner keeps, by their name or their initials.
import unicode
import ./alphabet
import ./clock
import ./event { Entry, EntryId, Event, Minute, Runner }
import ./initials
import ./published { Person, Published, Start }
import ./sheet

// All that a row of initials says about its runner. Runners who fit the same one are lookalikes.
data Label { person: Person?, class: Text }

// A runner who may have been published under this label.
data Candidate {
  id: EntryId,
  runner: Runner,
  label: Label,
  is_hidden: Bool,  // The lists would still show them that way.
}

// Returns one item for each entry, which is none for a late entry. Fails if initials leave it
// unclear whose a start is, since a guess could move someone.
pub fn kept_starts(event: Event, published: Published) -> List<Start?> {
  rows = published.by_initials.group_by(start => Label { person: start.person, class: start.class })
  candidates = event.runner_ids().filter_map(id => candidate(event, published, rows, id))
  var kept = event.entries.map(entry => kept_by_name(event, published, entry))
  for label, lookalikes in candidates.group_by(candidate => candidate.label) {
    starts = rows.get(label) else panic("a candidate has a row")
    for (id, start) in share_out(lookalikes, starts) { kept[id] = start }
  }

  kept
}

// A runner keeps their published start, unless they now have another class or another fixed time.
fn kept_by_name(event: Event, published: Published, entry: Entry) -> Start? {
  runner = try entry.runner
  start = try published.start_of(person(event, runner))
  if start.class != unicode.name_key(event.classes[entry.class].name) { return none }
  if may_keep(runner, start) { start } else { none }
}

fn may_keep(runner: Runner, start: Start) -> Bool {
  runner.fixed_start is none or runner.fixed_start == start.minute
}

fn person(event: Event, runner: Runner) -> Person {
  Person {
    name: unicode.name_key(runner.name),
    club: runner.club.map(club => unicode.name_key(event.clubs[club])),
  }
}

// Someone who isn't private now may have been when the lists were printed.
fn candidate(
  event: Event,
  published: Published,
  rows: Map<Label, List<Start>>,
  id: EntryId,
) -> Candidate? {
  runner = try event.entries[id].runner
  named = person(event, runner)
  if published.start_of(named) is not none { return none }

  class = unicode.name_key(event.classes[event.entries[id].class].name)
  as_shown = label_of(runner.shown_name(), named.club, class)
  is_hidden = rows.has(as_shown)
  label = if is_hidden { as_shown } else { label_of(initials.of(runner.name), named.club, class) }
  if not (try rows.get(label)).any(start => may_keep(runner, start)) { return none }
  Candidate { id, runner, label, is_hidden }
}

fn label_of(shown: Str, club: Text?, class: Str) -> Label {
  Label { person: Person { name: unicode.name_key(shown), club, is_initials: true }, class }
}

// Returns the lookalikes who keep one of their label's starts. The others are late entries.
fn share_out(lookalikes: [Candidate], starts: [Start]) -> List<(EntryId, Start)> {
  // Such a runner may be unchanged, so they're never taken for a late entry.
  if lookalikes.any(one => one.is_hidden and one.runner.fixed_start is none) {
    return pair_in_order(lookalikes.filter(one => one.is_hidden), starts)
  }

  fixed = lookalikes.filter_map(one => {
    start = try starts.first_where(start => one.runner.fixed_start == start.minute)
    some((one.id, start))
  })

  if fixed.size == lookalikes.size or fixed.size >= starts.size { return fixed }
  pair_in_order(lookalikes, starts)
}

// The list by club has the rows in the order of their full names, which only says whose each is if
// there's one for each runner.
fn pair_in_order(lookalikes: [Candidate], starts: [Start]) -> List<(EntryId, Start)> {
  if lookalikes.size != starts.size { fail unclear(lookalikes, starts) }
  in_order = lookalikes.sorted_by(
    one => (alphabet.sort_key(one.runner.name), unicode.name_key(one.runner.name))
  )
  var pairs = List<(EntryId, Start)>()
  for at, one in in_order {
    if not may_keep(one.runner, starts[at]) { fail unclear(lookalikes, starts) }
    pairs.push((one.id, starts[at]))
  }

  pairs
}

fn unclear(lookalikes: [Candidate], starts: [Start]) -> sheet.Mistakes {
  names = lookalikes.filter(one => one.runner.fixed_start is none).map(one => one.runner.name)
  times = starts.map(start => start.minute).sorted().map(minute => clock.show(minute))
  sheet.only_mistake(
    none,
    "the lists show only {initials.of(names[0])} at {times.join(", ")}, "
      + "so it's unclear which start, if any, belongs to {names.join(" or ")}. "
      + "Give each a fixed time: their published start, or a free one if they're a late entry",
  )
}
