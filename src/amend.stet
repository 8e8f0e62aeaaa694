// The whole amendment, from an edited event and its published lists to a start list that has been
// checked.
import ./board { Board }
import ./changes { Changes }
import ./clock
import ./clubmates
import ./event { ClassId, Entry, EntryId, Event, Minute, Runner }
import ./event_file
import ./late_entries
import ./matching
import ./published { Published, Row, Start }
import ./recognize
import ./rules { StartList }
import ./sheet

pub data Amendment { list: StartList, changes: Changes }

data Vacancy { class: ClassId, minute: Minute }

// `after` is the same runner in the same class, with any fixed time that they had.
spec fn is_same_entry(before: Entry, after: Entry) -> Bool {
  a = before.runner else return after == before
  b = after.runner else return false
  after.class == before.class
    and b.name == a.name
    and b.club == a.club
    and b.is_private == a.is_private
    and (a.fixed_start is none or b.fixed_start == a.fixed_start)
}

// So a list that keeps the rules of `listed` keeps those of `entered`, and has exactly its runners.
spec fn has_rules_of(listed: Event, entered: Event) -> Bool {
  listed.has_setup_of(entered)
    and listed.families == entered.families
    and listed.entries.size >= entered.entries.size
    and every id, entry in listed.entries {
      if id < entered.entries.size {
        is_same_entry(entered.entries[id], entry)
      } else {
        entry.runner is none
      }
    }
}

// `event` has only runners, since the vacancies come from the published lists. The result's own
// event has those runners, whose kept starts have become fixed times, and then the vacancies that
// are left. No late entry without a fixed time starts before `earliest`.
pub fn amend(event: Event, published: Published, earliest: Minute) -> Amendment {
  proved require every entry in event.entries { entry.runner is not none }
  claim if succeeds { has_rules_of(result.list.event, event) }
  claim if succeeds {
    every class in 0..event.classes.size { clubmates.are_separated(result.list, class) }
  }

  // A runner whose own entry hasn't changed never moves.
  claim if succeeds {
    every id, entry in event.entries {
      every start in published.starts() {
        if recognize.is_named_at(event, entry, start) { result.list.starts[id] == start.minute }
      }
    }
  }

  // One who was published by initials keeps that start, or one whose row looks the same.
  claim if succeeds {
    every id, entry in event.entries {
      every start in published.by_initials() {
        if recognize.still_shows_initials_at(event, published, entry, start) {
          any row in published.by_initials() {
            row.person == start.person
              and row.class_key == start.class_key
              and result.list.starts[id] == row.minute
          }
        }
      }
    }
  }

  // Nobody gets a start that they didn't ask for and weren't published at, unless they're named.
  claim if succeeds {
    every id, entry in event.entries {
      entry.fixed_start() is not none
        or (any start in published.starts() {
          recognize.is_named_at(event, entry, start) and result.list.starts[id] == start.minute
        })
        or changes.names(result.changes.late_entries, event, id, result.list.starts[id])
        or changes.names(result.changes.by_initials, event, id, result.list.starts[id])
    }
  }

  // Only a kept start is added to the fixed times, which are what excuses consecutive clubmates.
  claim if succeeds {
    every id, entry in event.entries {
      result.list.event.entries[id] == entry
        or (any start in published.starts() { recognize.is_named_at(event, entry, start) })
        or any start in published.by_initials() { recognize.may_be_at(event, entry, start) }
    }
  }

  // No late entry is given a minute that has already passed.
  claim if succeeds {
    every id in 0..event.entries.size {
      result.list.event.entries[id].fixed_start() is not none or result.list.starts[id] >= earliest
    }
  }

  kept = recognize.kept_starts(event, published)
  runners = with_kept_starts(event, kept)
  prove every id, entry in event.entries {
    kept[id] is none
      or (any start in published.starts() { recognize.is_named_at(event, entry, start) })
      or any start in published.by_initials() { recognize.may_be_at(event, entry, start) }
  }

  if rules.find_breach(runners, runners.fixed_starts()) is some(breach) {
    fail sheet.only_mistake(
      none,
      breach.message(runners, id => describe(event.entries[id], kept[id])),
    )
  }

  not_kept = published.rows_not_kept(kept)
  (starts, vacancies) = place(runners, as_vacancies(event, not_kept), earliest)
  listed = with_vacancies(runners, vacancies)
  event_file.check_not_empty(listed)

  list = StartList.checked(listed, starts + vacancies.map(vacancy => vacancy.minute))
    else panic("an amendment keeps every rule")
  for class in 0..event.classes.size {
    if not clubmates.are_separated(list, class) { panic("an amendment separates clubmates") }
  }

  for id, entry in runners.entries {
    if entry.fixed_start() is none and list.starts[id] < earliest {
      panic("no late entry is placed too early")
    }
  }

  Amendment { list, changes: changes.find(event, kept, list.starts, not_kept) }
}

fn with_kept_starts(event: Event, kept: [Start?]) -> Event {
  proved require recognize.suit_fixed_times(event, kept)
  claim has_rules_of(result, event) and result.entries.size == event.entries.size
  claim every id, entry in event.entries {
    if kept[id] is some(start) {
      result.entries[id].fixed_start() == start.minute or entry.runner is none
    } else {
      result.entries[id] == entry
    }
  }

  entries = List.filled_by(event.entries.size, id => with_kept_start(event.entries[id], kept[id]))
  Event { ..event, entries }
}

fn with_kept_start(entry: Entry, kept: Start?) -> Entry {
  runner = entry.runner else return entry
  start = kept else return entry
  Entry { ..entry, runner: Runner { ..runner, fixed_start: start.minute } }
}

// Keeps the rows' order, and leaves out those whose classes are gone.
fn as_vacancies(event: Event, rows: [Row]) -> List<Vacancy> {
  var class_ids = Map<Text, ClassId>()
  for id, class in event.classes { class_ids[matching.key(class.name)] = id }

  rows.filter_map(row => some(Vacancy {
    class: try class_ids.get(row.start.class_key),
    minute: row.start.minute,
  }))
}

// Returns the runners' starts, and the vacancies that were neither dropped nor taken.
fn place(runners: Event, vacancies: [Vacancy], earliest: Minute) -> (List<Minute>, List<Vacancy>) {
  event = with_vacancies(runners, vacancies)
  first_vacancy = runners.entries.size
  var board = Board.new(event)
  for at, vacancy in vacancies {
    id = first_vacancy + at
    if vacancy.minute >= event.first_start and board.is_open(event.course_id(id), vacancy.minute) {
      board.place(id, vacancy.minute)
    }
  }

  late_entries.place(edit board, max(earliest, event.first_start))

  var left = List<Vacancy>()
  for at, vacancy in vacancies {
    if board.starts[first_vacancy + at] is not none { left.push(vacancy) }
  }

  (board.starts[..first_vacancy].map(start => start else panic("every runner is placed")), left)
}

fn with_vacancies(event: Event, vacancies: [Vacancy]) -> Event {
  added = vacancies.map(vacancy => Entry { class: vacancy.class, runner: none })
  Event { ..event, entries: event.entries + added }
}

// Says where a runner's time came from, so that the organizer knows what can be changed.
fn describe(entry: Entry, kept_start: Start?) -> Text {
  runner = entry.runner else panic("only runners were checked")
  time = match (runner.fixed_start, kept_start?.minute) {
    (some(fixed), some(_)) => "fixed at {clock.show(fixed)}, as published"
    (some(fixed), none) => "fixed at {clock.show(fixed)}"
    (none, some(kept)) => "published at {clock.show(kept)}"
    (none, none) => panic("only kept and fixed starts were checked")
  }

  "{runner.name} ({time})"
}
