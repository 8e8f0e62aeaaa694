// Reads back the lists that the program printed earlier.
import ./clock
import ./event { Minute }
import ./initials
import ./lists
import ./matching
import ./sheet { Mistake }

// The name and club are each a `matching.key`, so that they match as in an event file.
pub data Person {
  name_key: Text,
  club_key: Text?,
  is_initials: Bool = false,  // If so, this may fit several runners.
}

// What a row means, so its rows in the two lists have equal Starts. With no person, it's a vacancy.
pub data Start { minute: Minute, class_key: Text, course_key: Text, person: Person? }

pub fn Start.shows_initials(self) -> Bool { @person is some(person) and person.is_initials }

// A start, with where and how it was printed, for messages.
pub data Row { start: Start, line: Int, name: Text, class: Text }

// The two lists, which have the same starts, each in its printed order.
pub type Published {
  pub readonly by_minute: List<Row>,
  pub readonly by_club: List<Row>,
  positions: Map<Person, Size>,  // where each full name is in `by_minute`
}
  claim are_positions_in(@by_minute, @positions)

spec fn are_positions_in(rows: [Row], positions: Map<Person, Size>) -> Bool {
  (every at, row in rows {
    if row.start.person is some(person) and not person.is_initials { positions.get(person) == at }
  }) and every person, at in positions { at < rows.size and rows[at].start.person == person }
}

pub spec fn Published.starts(self) -> List<Start> { @by_minute.map(row => row.start) }

// Returns the starts that show initials, in the order of the list by club, which tells them apart.
pub fn Published.by_initials(self) -> List<Start> {
  @by_club.filter(row => row.start.shows_initials()).map(row => row.start)
}

// Returns the vacancies and the withdrawn runners' rows, in the order of the list by minute.
pub fn Published.rows_not_kept(self, kept: [Start?]) -> List<Row> {
  claimed = Set.of(kept.filter_map(start => start))
  @by_minute.filter(row => not claimed.has(row.start))
}

pub fn Published.start_of(self, person: Person) -> read Start? {
  require not person.is_initials
  claim every start in @starts() {
    if start.person == person { result == start }
  }

  claim if result is some(start) { @starts().has(start) and start.person == person }

  @by_minute[try @positions.get(person)].start
}

data Line { number: Int, text: Str }

pub fn parse(file: [u8]) -> Published {
  text = file.utf8() else fail mistake(none, "this isn't a start list, since it isn't UTF-8")
  var lines = List<Line>()
  for index, line in text.lines() {
    lines.push(Line { number: index + 1, text: line.trim_end() })
  }

  // An event or a club may be called BY CLUB, so a line's place decides what it is.
  if lines.size < 4 or lines[3].text != "BY MINUTE" {
    fail mistake(none, "this isn't a start list")
  }

  body = lines[4..]
  middle = body.find_where(line => line.text == "BY CLUB")
    else fail mistake(none, "this is cut short, since it has no list by club")
  by_minute = read_by_minute(body[..middle])
  by_club = read_by_club(body[middle + 1..])
  refuse_repeats(by_minute)
  refuse_repeats(by_club)
  if first_unmatched(by_minute, by_club) is some(line) {
    fail mistake(line, "the list by club lacks this start, so it's cut short or the lists disagree")
  }

  if first_unmatched(by_club, by_minute) is some(line) {
    fail mistake(line, "the list by minute lacks this start, so the lists disagree")
  }

  // A runner who was lost from both lists would pass for a late entry, and be moved.
  runners = by_minute.count(row => row.start.person is not none)
  counts = lists.counts(runners, by_minute.size - runners)
  if not lines[1].text.starts_with("{counts},") {
    fail mistake(2, "the summary doesn't agree with the lists, which have {counts}")
  }

  positions = positions_by_name(by_minute)
  Published { by_minute, by_club, positions }
}

fn mistake(line: Int?, message: Str) -> Mistake { Mistake { line, message } }

fn read_by_minute(lines: [Line]) -> List<Row> {
  lines.filter(line => not line.text.is_empty()).map(line => {
    cells = line.cells()
    if cells.size == 5 { read_row(line, cells[..4], cells[4]) } else { read_row(line, cells, none) }
  })
}

// Each table is a heading and its rows, after an empty line.
fn read_by_club(lines: [Line]) -> List<Row> {
  var rows = List<Row>()
  for table in lines.split_where(line => line.text.is_empty()) {
    heading = table.first() else continue
    if table.size == 1 {
      fail mistake(heading.number, "no start follows this, so it's cut short or isn't a club")
    }

    is_vacancies = heading.text == lists.vacancies_heading
    club: Str? = if is_vacancies or heading.text == lists.no_club_heading {
      none
    } else {
      heading.text
    }

    for line in table[1..] {
      row = read_row(line, line.cells(), club)
      if is_vacancies != (row.start.person is none) {
        fail mistake(line.number, "this start is under the wrong heading")
      }

      rows.push(row)
    }
  }

  rows
}

// Columns are at least two spaces apart, and no name has two spaces in a row.
fn Line.cells(self) -> List<Str> {
  @text.split_text("  ").map(cell => cell.trim()).filter(cell => not cell.is_empty())
}

fn read_row(line: Line, cells: [Str], club: Str?) -> Row {
  if cells is [time, class, course, name]
      and clock.parse_shown(time) is some(minute)
      and course.starts_with("course ") {
    person: Person? = if name == lists.vacant and club is none {
      none
    } else {
      Person {
        name_key: cell_key(name),
        club_key: club.map(text => cell_key(text)),
        is_initials: initials.look_like(sheet.without_invisibles(name)),
      }
    }

    start = Start { minute, class_key: cell_key(class), course_key: cell_key(course), person }
    return Row { start, line: line.number, name, class }
  }

  fail mistake(line.number, "expected a start, with its time, class, course and name")
}

// An editor may have changed the lists, so this first tidies a cell as an event file's are tidied.
fn cell_key(cell: Str) -> Text {
  matching.key(sheet.single_spaced(sheet.without_invisibles(cell)))
}

// Clubmates may share their initials, but not a start.
fn refuse_repeats(rows: [Row]) {
  var named = Set<Person>(), by_initials = Set<Start>()
  for row in rows {
    person = row.start.person else continue
    is_new = if person.is_initials { by_initials.add(row.start) } else { named.add(person) }
    if not is_new {
      fail mistake(row.line, "this runner is in the same list twice")
    }
  }
}

fn positions_by_name(rows: [Row]) -> Map<Person, Size> {
  claim are_positions_in(rows, result)

  var positions = Map<Person, Size>()
  for at, row in rows {
    if row.start.person is some(person) and not person.is_initials {
      if positions.has(person) { panic("repeats have been refused") }
      positions[person] = at
    }
  }

  positions
}

// Returns the line of the first row that has no equal left among the others.
fn first_unmatched(rows: [Row], others: [Row]) -> Int? {
  var unused = Map<Start, Int>()
  for other in others { unused.increment(other.start) }
  for row in rows {
    edit count = unused.get_or_insert(row.start, 0)
    if count == 0 { return row.line }
    count -= 1
  }

  none
}
