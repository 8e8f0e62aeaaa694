// Turns the rows of an event file into an Event.
part proofs/event_file

import ./clock
import ./event {
  Class, ClassId, ClubId, Course, CourseId, Entry, EntryId, Event, Family, Gap, Minute, Runner,
  minutes_per_day,
}
import ./lists
import ./matching
import ./meaning
import ./naming { key_of }
import ./rules
import ./sheet { Row, Section }

// Also refuses an event that can't be drawn, since it's empty or its fixed times clash.
pub fn parse_for_draw(file: [u8]) -> Event {
  // An event that's accepted has no fixed times that clash.
  claim if succeeds { rules.find_breach(result, result.fixed_starts()) is none }

  // No row is lost, repeated or misread.
  claim if succeeds { meaning.is_read_from(sheet.read_rows(file), result) }

  event = read_event(sheet.read_rows(file))
  check_not_empty(event)
  check_fixed_times(event)
  event
}

// Accepts an event that's empty or whose fixed times clash, since an amendment judges those
// together with the published starts.
pub fn parse_for_amendment(file: [u8]) -> Event {
  claim if succeeds { meaning.is_read_from(sheet.read_rows(file), result) }

  read_event(sheet.read_rows(file))
}

pub fn check_not_empty(event: Event) {
  if event.entries.is_empty() {
    fail sheet.only_mistake(none, "there are no runners or vacancies")
  }
}

pub fn check_fixed_times(event: Event) {
  if rules.find_breach(event, event.fixed_starts()) is some(breach) {
    fail sheet.only_mistake(none, breach.message(event, entry => fixed_runner(event, entry)))
  }
}

// Fails with every mistake in the first section that has any. Later sections refer to that one, so
// their mistakes might only be echoes.
fn read_event(rows: [Row]) -> Event {
  claim if succeeds { meaning.is_read_from(rows, result) }

  var reader = Reader {}
  for at, section in Section.all {
    invariant every other: Section {
      reader.rows_in(other) == if Int(other) < at { meaning.rows_in(rows, other) } else { [] }
    }

    reader.add_section(section, rows.filter(row => row.section == section))
  }

  reader.finish()
}

// Each runner is here twice, as "name" and as "name (club)".
type RunnerIds = Map<Text, List<EntryId>>

// The Maps are keyed by `matching.key`, so that case doesn't matter.
type Reader {
  name: Text? = none,
  first_start: Minute? = none,
  courses: List<Course> = [],
  classes: List<Class> = [],
  clubs: List<Text> = [],
  entries: List<Entry> = [],
  families: List<Family> = [],
  course_ids: Map<Text, CourseId> = Map(),
  class_ids: Map<Text, ClassId> = Map(),
  club_ids: Map<Text, ClubId> = Map(),
  entry_lines: Map<(Text, ClubId?), Int> = Map(),
  runner_ids: RunnerIds = Map(),
  // The rows that have been accepted, by section.
  setting_rows: ProofOnly<List<Row>> = proof_only([]),
  course_rows: ProofOnly<List<Row>> = proof_only([]),
  class_rows: ProofOnly<List<Row>> = proof_only([]),
  runner_rows: ProofOnly<List<Row>> = proof_only([]),
  family_rows: ProofOnly<List<Row>> = proof_only([]),
  private_rows: ProofOnly<List<Row>> = proof_only([]),
}
  claim if @first_start is some(minute) { meaning.gives_first_start(@setting_rows, minute) }
  claim meaning.gives_courses(@course_rows, @courses)
  claim meaning.gives_classes(@class_rows, @classes, @courses)
  claim meaning.gives_vacancies(@class_rows, @entries)
  claim meaning.gives_runners(@runner_rows, @entries, @classes, @clubs)
  claim meaning.gives_families(@family_rows, @families, @runner_rows, @entries)
  claim meaning.gives_privacy(@private_rows, @runner_rows, @entries)
  // The Maps agree with the lists.
  claim every entry in @entries { entry.class < @classes.size }
  claim every key, id in @course_ids { id < @courses.size and key_of(@courses[id].name) == key }
  claim every key, id in @class_ids { id < @classes.size and key_of(@classes[id].name) == key }
  claim every key, id in @club_ids { id < @clubs.size and key_of(@clubs[id]) == key }
  claim every id, name in @clubs { key_of(name) is some(key) and @club_ids.get(key) == id }
  claim @entry_lines.size == @runner_rows.size
  claim lists_runners(@runner_ids, @runner_rows, @first_runner())

fn Reader.add_section(edit self, section: Section, rows: [Row]) {
  proved require section is :private or @private_rows.size == 0
  claim if succeeds { @has_added(old self, section, rows) }

  sheet.try_each(rows, row => @add(section, row))
}

fn Reader.add(edit self, section: Section, row: Row) {
  proved require section is :private or @private_rows.size == 0
  claim if succeeds { @has_added(old self, section, [row]) }

  match section {
    :event => @add_setting(row)
    :courses => @add_course(row)
    :classes => @add_class(row)
    :runners => @add_runner(row)
    :families => @add_family(row)
    :private => @add_private(row)
  }
}

fn Reader.add_setting(edit self, row: Row) {
  setting = row.required(0).lower_ascii()
  value = row.required(1)
  match setting {
    "name" if @name is none => @name = value
    "first start" if @first_start is none => @first_start = read_time(row, value)
    "name" | "first start" => fail row.mistake("the {setting} is given twice")
    else => fail row.mistake("the settings are \"name\" and \"first start\", not \"{setting}\"")
  }

  @setting_rows = proof_only(@setting_rows + [row])
}

fn Reader.add_course(edit self, row: Row) {
  name = row.required(0)
  first_checkpoint = read_checkpoint(row, row.required(1))
  interval = read_gap(row, row.required(2))
  key = matching.key(name)
  if @course_ids.has(key) { fail row.mistake("there's already a course {name}") }
  @course_ids[key] = @courses.size
  @courses.push(Course { name, first_checkpoint, interval })
  @course_rows = proof_only(@course_rows + [row])
}

fn Reader.add_class(edit self, row: Row) {
  require @entry_lines.is_empty()  // The vacancies come before every runner.

  name = row.required(0)
  course = @course_ids.get(matching.key(row.required(1)))
    else fail row.mistake("there's no course {row.cell(1)} in [courses]")
  vacancies = if row.cell(2).is_empty() { 0 } else { read_vacancies(row, row.cell(2)) }
  key = matching.key(name)
  if @class_ids.has(key) { fail row.mistake("there's already a class {name}") }
  class = @classes.size
  @class_ids[key] = class
  @classes.push(Class { name, course })
  @entries.grow_by(vacancies, Entry { class, runner: none })
  prove every other in 0..=class {
    meaning.vacancies(@entries, other)
      == if other == class { vacancies } else { meaning.vacancies(old @entries, other) }
  } by {
    vacancies_add_up(old @entries, @entries, class, other)
  }

  @class_rows = proof_only(@class_rows + [row])
}

fn Reader.add_runner(edit self, row: Row) {
  require @families.is_empty()  // A later namesake would make a request ambiguous.
  proved require @private_rows.size == 0

  name = row.required(0)
  refuse_reserved(row, "runner", name, [lists.vacant])
  refuse_reserved(row, "club", row.cell(1), [lists.no_club_heading, lists.vacancies_heading])
  class = @class_ids.get(matching.key(row.required(2)))
    else fail row.mistake("there's no class {row.cell(2)} in [classes]")
  fixed_start: Minute? = if row.cell(3).is_empty() { none } else { read_time(row, row.cell(3)) }
  club = @club_id(row.cell(1))
  person = (matching.key(name), club)
  if @entry_lines.get(person) is some(line) {
    fail row.mistake(
      "{name} is already entered on line {line}. If these are two people, "
        + "add something to one name"
    )
  }

  @entry_lines[person] = row.line
  spec earlier_ids = @runner_ids
  list_runner(edit @runner_ids, row, @entries.size)
  proof one_more_runner(earlier_ids, @runner_ids, @runner_rows, row, @first_runner())
  @entries.push(Entry { class, runner: Runner { name, club, fixed_start } })
  @runner_rows = proof_only(@runner_rows + [row])
}

// Lists that had such a name couldn't be read back.
fn refuse_reserved(row: Row, noun: Str, name: Str, reserved: [Str]) {
  key = matching.key(name)
  if reserved.any(word => matching.key(word) == key) {
    fail row.mistake("a {noun} can't be called {name}, which has its own meaning in the lists")
  }
}

fn list_runner(edit runner_ids: RunnerIds, row: Row, runner: EntryId) {
  claim adds_runner(old runner_ids, runner_ids, row, runner)

  runner_ids.get_or_insert(matching.key(row.cell(0)), []).push(runner)
  runner_ids.get_or_insert(matching.key("{row.cell(0)} ({row.cell(1)})"), []).push(runner)
}

// Adds the club if it's new.
fn Reader.club_id(edit self, name: Str) -> ClubId? {
  if name.is_empty() { return none }
  club = @club_ids.get_or_insert(matching.key(name), @clubs.size)
  if club == @clubs.size { @clubs.push(name) }
  club
}

fn Reader.add_family(edit self, row: Row) {
  one = @find_runner(row, row.required(0))
  other = @find_runner(row, row.required(1))
  gap = read_gap(row, row.required(2))
  if one == other {
    fail row.mistake("a family's request needs two different runners")
  }

  @families.push(Family { one, other, gap })
  @family_rows = proof_only(@family_rows + [row])
}

fn Reader.add_private(edit self, row: Row) {
  id = @find_runner(row, row.required(0))
  edit runner = @entries[id].runner else panic("only runners have names")
  runner.is_private = true
  @private_rows = proof_only(@private_rows + [row])
}

fn Reader.find_runner(self, row: Row, reference: Str) -> EntryId {
  claim if succeeds {
    meaning.names_only(reference, @runner_rows, result - @first_runner())
  }

  matches = @runner_ids.get(matching.key(reference))
    else fail row.mistake("there's no {reference} in [runners]")
  [entry] = matches
    else fail row.mistake("several runners are called {reference}, so write {reference} (club)")
  entry
}

fn Reader.finish(take self) -> Event {
  first_start = @first_start
    else fail sheet.only_mistake(none, "[event] needs a row such as: first start; 11:00")

  // allow(slow-guard): The ids are checked once for each file.
  Event {
    name: @name else "Start list",
    first_start,
    courses: @courses,
    classes: @classes,
    clubs: @clubs,
    entries: @entries,
    families: @families,
  }
}

fn read_time(row: Row, text: Str) -> Minute {
  clock.parse(text) else fail row.mistake("expected a time such as 11:05, not \"{text}\"")
}

fn read_checkpoint(row: Row, text: Str) -> Int {
  if text.to_int() is some(code) and code >= 0 { return code }
  fail row.mistake("expected a checkpoint's number such as 31, not \"{text}\"")
}

fn read_gap(row: Row, text: Str) -> Gap {
  if text.to_int() is some(minutes) and Gap.of(minutes) is some(gap) { return gap }
  fail row.mistake("expected whole minutes from 1 to {minutes_per_day}, not \"{text}\"")
}

// No more than this could start in a day.
fn read_vacancies(row: Row, text: Str) -> Size {
  if text.to_int() is some(count) and 0 <= count <= minutes_per_day { return count }
  fail row.mistake("expected from 0 to {minutes_per_day} vacancies, not \"{text}\"")
}

fn fixed_runner(event: Event, entry: EntryId) -> Text {
  some(Runner { name, fixed_start: some(start), .. }) =
    event.entries[entry].runner else panic("only fixed starts were checked")
  "{name} (fixed at {clock.show(start)})"
}
