// The whole amendment, from an edited event and its published lists to a start list that has been
// checked.
import unicode
import ./board { Board }
import ./clock
import ./clubmates
import ./event { ClassId, Entry, EntryId, Event, Minute, Runner }
import ./late_entries
import ./published { Person, Published }
import ./rules { StartList }
import ./sheet

data Vacancy { class: ClassId, minute: Minute }

// The list's own event has the runners, whose kept starts have become fixed times, and then the
// vacancies that are left. No late entry without a fixed time starts before `earliest`.
pub fn amend(event: Event, published: Published, earliest: Minute) -> StartList {
  entered = event.without_vacancies()
  runners = with_kept_starts(entered, published)
  if rules.find_breach(runners, runners.fixed_starts()) is some(breach) {
    fail sheet.only_mistake(none, breach.message(runners, id => describe(entered, published, id)))
  }

  (starts, vacancies) = place(runners, unclaimed_starts(entered, published), earliest)
  if starts.is_empty() and vacancies.is_empty() {
    fail sheet.only_mistake(none, "there are no runners or vacancies")
  }

  list = StartList.checked(
    with_vacancies(runners, vacancies),
    starts + vacancies.map(vacancy => vacancy.minute),
  ) else panic("an amendment keeps every rule")
  for class in 0..event.classes.size {
    if not clubmates.are_separated(list, class) { panic("an amendment separates clubmates") }
  }

  list
}

fn with_kept_starts(event: Event, published: Published) -> Event {
  entries = event.entries.map(entry => {
    if entry.runner is some(runner) and kept_start(event, published, entry) is some(minute) {
      Entry { ..entry, runner: Runner { ..runner, fixed_start: minute } }
    } else {
      entry
    }
  })

  Event { ..event, entries }
}

// A runner keeps their published start, unless they now have another class or another fixed time.
fn kept_start(event: Event, published: Published, entry: Entry) -> Minute? {
  runner = try entry.runner
  start = try published.start_of(person(event, runner))
  if start.class != unicode.name_key(event.classes[entry.class].name) { return none }
  if runner.fixed_start is some(fixed) and fixed != start.minute { return none }
  start.minute
}

fn person(event: Event, runner: Runner) -> Person {
  Person {
    name: unicode.name_key(runner.name),
    club: runner.club.map(club => unicode.name_key(event.clubs[club])),
  }
}

// Returns the published starts that nobody keeps and whose classes remain, in their printed order.
fn unclaimed_starts(event: Event, published: Published) -> List<Vacancy> {
  var staying = Set<Person>(), class_ids = Map<Text, ClassId>()
  for id, class in event.classes { class_ids[unicode.name_key(class.name)] = id }
  for entry in event.entries {
    if entry.runner is some(runner) and kept_start(event, published, entry) is not none {
      staying.add(person(event, runner))
    }
  }

  published.starts.filter_map(start => {
    if start.person is some(runner) and staying.has(runner) { return none }
    some(Vacancy { class: try class_ids.get(start.class), minute: start.minute })
  })
}

// Returns the runners' starts, and the vacancies that were neither dropped nor taken.
fn place(runners: Event, vacancies: [Vacancy], earliest: Minute) -> (List<Minute>, List<Vacancy>) {
  event = with_vacancies(runners, vacancies)
  first_vacancy = runners.entries.size
  var board = Board.new(event)
  for at, vacancy in vacancies {
    id = first_vacancy + at
    if vacancy.minute >= event.first_start and board.is_open(event.course_id(id), vacancy.minute) {
      board.place(id, vacancy.minute)
    }
  }

  late_entries.place(edit board, max(earliest, event.first_start))

  var left = List<Vacancy>()
  for at, vacancy in vacancies {
    if board.starts[first_vacancy + at] is not none { left.push(vacancy) }
  }

  (board.starts[..first_vacancy].map(start => start else panic("every runner is placed")), left)
}

fn with_vacancies(event: Event, vacancies: [Vacancy]) -> Event {
  added = vacancies.map(vacancy => Entry { class: vacancy.class, runner: none })
  Event { ..event, entries: event.entries + added }
}

// Says where a runner's time came from, so that the organizer knows what can be changed.
fn describe(event: Event, published: Published, id: EntryId) -> Text {
  runner = event.entries[id].runner else panic("only runners were checked")
  time = match (runner.fixed_start, kept_start(event, published, event.entries[id])) {
    (some(fixed), some(_)) => "fixed at {clock.show(fixed)}, as published"
    (some(fixed), none) => "fixed at {clock.show(fixed)}"
    (none, some(kept)) => "published at {clock.show(kept)}"
    (none, none) => panic("only kept and fixed starts were checked")
  }

  "{runner.name} ({time})"
}
