// What an amendment did, for the organizer. The files can't show that they're from different races,
// or that one private runner has replaced another, so these notes are the only warning.
import printf
import ./clock
import ./event { EntryId, Event, Minute }
import ./published { Mention, Published, Start }

// Each list is in order of time.
pub data Changes {
  kept: Int,
  late_entries: List<Mention>,
  withdrawn: List<Mention>,
  by_initials: List<Mention>,  // runners without fixed times who keep a row of initials
}

// The event has only runners. `kept` has the published start that each keeps, and `starts` the one
// that they have now.
pub fn find(event: Event, published: Published, kept: [Start?], starts: [Minute]) -> Changes {
  ids = List
    .filled_by(event.entries.size, id => EntryId(id))
    .sorted_by(id => (starts[id], event.course_id(id)))
  late = ids.filter(id => kept[id] is none)
  guessed = ids.filter(
    id => kept[id] is some(start)
      and start.shows_initials()
      and event.entries[id].fixed_start() is none
  )
  Changes {
    kept: ids.size - late.size,
    late_entries: late.map(id => mention(event, id, starts[id])),
    withdrawn: withdrawn(published, kept),
    by_initials: guessed.map(id => mention(event, id, starts[id])),
  }
}

fn mention(event: Event, id: EntryId, minute: Minute) -> Mention {
  entry = event.entries[id]
  runner = entry.runner else panic("the event has only runners")
  Mention { name: runner.name, class: event.classes[entry.class].name, minute }
}

fn withdrawn(published: Published, kept: [Start?]) -> List<Mention> {
  claimed = Set.of(kept.filter_map(start => start))
  published.runners
    .filter(row => not claimed.has(row.start))
    .map(row => row.shown)
    .sorted_by(runner => runner.minute)
}

pub fn Changes.messages(self) -> List<Text> {
  counts: List<Text> = [
    "kept {@kept}, late entries {@late_entries.size}, withdrawn {@withdrawn.size}",
  ]
  counts
    + @late_entries.map(runner => message("late entry", runner, "at"))
    + @withdrawn.map(runner => message("withdrawn", runner, "from"))
    + @by_initials.map(runner => message("by initials", runner, "at"))
}

// Unlike an event file, published lists aren't refused for a control character.
fn message(kind: Str, runner: Mention, preposition: Str) -> Text {
  printf.replace_control_chars(
    "{kind}: {runner.name} ({runner.class}) {preposition} {clock.show(runner.minute)}"
  )
}
