// What an amendment did, for the organizer. The files can't show that they're from different races,
// or that one private runner has replaced another, so these notes are the only warning.
import printf
import ./clock
import ./event { EntryId, Event, Minute }
import ./published { Row, Start }

// A runner as a note names them.
pub data Mention { name: Text, class: Text, minute: Minute }

// Each list is in order of time.
pub data Changes {
  kept: Int,
  late_entries: List<Mention>,
  withdrawn: List<Mention>,
  by_initials: List<Mention>,  // runners without fixed times who keep a row of initials
}

// One of the mentions has this runner's full name, their class and this start.
pub spec fn names(mentions: [Mention], event: Event, id: Int, minute: Int) -> Bool {
  entry = event.entries.get(id) else return false
  runner = entry.runner else return false
  any one in mentions {
    one.name == runner.name
      and one.class == event.classes[entry.class].name
      and one.minute == minute
  }
}

// The event has only runners. `kept` has the published start that each keeps, and `starts` the one
// that they have now. `not_kept` has the other published rows.
pub fn find(event: Event, kept: [Start?], starts: [Minute], not_kept: [Row]) -> Changes {
  require kept.size == event.entries.size and starts.size >= kept.size
  claim every id, entry in event.entries {
    if kept[id] is some(start) {
      not start.shows_initials()
        or entry.fixed_start() is not none
        or names(result.by_initials, event, id, starts[id])
    } else {
      names(result.late_entries, event, id, starts[id])
    }
  }

  ids = List
    .filled_by(event.entries.size, id => EntryId(id))
    .sorted_by(id => (starts[id], event.course_id(id)))
  late = ids.filter(id => kept[id] is none)
  guessed = ids.filter(
    id => kept[id] is some(start)
      and start.shows_initials()
      and event.entries[id].fixed_start() is none
  )
  Changes {
    kept: ids.size - late.size,
    late_entries: late.map(id => mention(event, id, starts[id])),
    withdrawn: withdrawn(not_kept),
    by_initials: guessed.map(id => mention(event, id, starts[id])),
  }
}

fn mention(event: Event, id: EntryId, minute: Minute) -> Mention {
  entry = event.entries[id]
  runner = entry.runner else panic("the event has only runners")
  Mention { name: runner.name, class: event.classes[entry.class].name, minute }
}

fn withdrawn(not_kept: [Row]) -> List<Mention> {
  not_kept
    .filter(row => row.start.person is not none)
    .map(row => Mention { name: row.name, class: row.class, minute: row.start.minute })
    .sorted_by(runner => runner.minute)
}

pub fn Changes.messages(self) -> List<Text> {
  claim every runner in @late_entries { result.has(message("late entry", runner, "at")) }
  claim every runner in @by_initials { result.has(message("by initials", runner, "at")) }

  counts: List<Text> = [
    "kept {@kept}, late entries {@late_entries.size}, withdrawn {@withdrawn.size}",
  ]
  counts
    + @late_entries.map(runner => message("late entry", runner, "at"))
    + @withdrawn.map(runner => message("withdrawn", runner, "from"))
    + @by_initials.map(runner => message("by initials", runner, "at"))
}

// Unlike an event file, published lists aren't refused for a control character.
fn message(kind: Str, runner: Mention, preposition: Str) -> Text {
  printf.replace_control_chars(
    "{kind}: {runner.name} ({runner.class}) {preposition} {clock.show(runner.minute)}"
  )
}
