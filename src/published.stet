// Reads back the lists that the program printed earlier.
import ./clock
import ./event { Minute }
import ./initials
import ./lists
import ./matching
import ./sheet { Mistake }

// Every name here is a `matching.key`, so that it matches as in an event file.
pub data Person {
  name: Text,
  club: Text?,
  is_initials: Bool = false,  // If so, this may fit several runners.
}

// With no person, it's a vacancy.
pub data Start { minute: Minute, class: Text, course: Text, person: Person? }

pub fn Start.shows_initials(self) -> Bool { @person is some(person) and person.is_initials }

// A runner's start in the words that a person reads, and not as keys.
pub data Mention { name: Text, class: Text, minute: Minute }

pub data Row { line: Int, start: Start, shown: Mention }

pub type Published {
  pub readonly starts: List<Start> = [],       // in the order of the list by minute
  pub readonly by_initials: List<Start> = [],  // those that show initials, as in the list by club
  pub readonly runners: List<Row> = [],        // the list by minute, without its vacancies
  positions: Map<Person, Size> = Map(),
}
  claim every at, start in @starts {
    if start.person is some(person) and not person.is_initials { @positions.get(person) == at }
  }
  claim every start in @by_initials { start.shows_initials() }
  claim every person, at in @positions { at < @starts.size and @starts[at].person == person }

pub fn Published.start_of(self, person: Person) -> read Start? {
  require not person.is_initials
  claim every start in @starts {
    if start.person == person { result == start }
  }

  claim if result is some(start) { @starts.has(start) and start.person == person }

  @starts[try @positions.get(person)]
}

data Line { number: Int, text: Str }

pub fn parse(file: [u8]) -> Published {
  text = file.utf8() else fail mistake(none, "this isn't a start list, since it isn't UTF-8")
  var lines = List<Line>()
  for index, line in text.lines() {
    lines.push(Line { number: index + 1, text: line.trim_end() })
  }

  // An event or a club may be called BY CLUB, so a line's place decides what it is.
  if lines.size < 4 or lines[3].text != "BY MINUTE" {
    fail mistake(none, "this isn't a start list")
  }

  body = lines[4..]
  middle = body.find_where(line => line.text == "BY CLUB")
    else fail mistake(none, "this is cut short, since it has no list by club")
  by_minute = read_by_minute(body[..middle])
  by_club = read_by_club(body[middle + 1..])
  published = without_repeats(by_minute)
  _ = without_repeats(by_club)
  if first_unmatched(by_minute, by_club) is some(line) {
    fail mistake(line, "the list by club lacks this start, so it's cut short or the lists disagree")
  }

  if first_unmatched(by_club, by_minute) is some(line) {
    fail mistake(line, "the list by minute lacks this start, so the lists disagree")
  }

  // A runner who was lost from both lists would pass for a late entry, and be moved.
  runners = by_minute.filter(row => row.start.person is not none)
  counts = lists.counts(runners.size, by_minute.size - runners.size)
  if not lines[1].text.starts_with("{counts},") {
    fail mistake(2, "the summary doesn't agree with the lists, which have {counts}")
  }

  by_initials = by_club.map(row => row.start).filter(start => start.shows_initials())
  Published { ..published, by_initials, runners }
}

fn mistake(line: Int?, message: Str) -> Mistake { Mistake { line, message } }

fn read_by_minute(lines: [Line]) -> List<Row> {
  lines.filter(line => not line.text.is_empty()).map(line => {
    cells = line.cells()
    if cells.size == 5 { read_row(line, cells[..4], cells[4]) } else { read_row(line, cells, none) }
  })
}

// Each table is a heading and its rows, after an empty line.
fn read_by_club(lines: [Line]) -> List<Row> {
  var rows = List<Row>()
  for table in lines.split_where(line => line.text.is_empty()) {
    heading = table.first() else continue
    if table.size == 1 {
      fail mistake(heading.number, "no start follows this, so it's cut short or isn't a club")
    }

    is_vacancies = heading.text == lists.vacancies_heading
    club: Str? = if is_vacancies or heading.text == lists.no_club_heading {
      none
    } else {
      heading.text
    }

    for line in table[1..] {
      row = read_row(line, line.cells(), club)
      if is_vacancies != (row.start.person is none) {
        fail mistake(line.number, "this start is under the wrong heading")
      }

      rows.push(row)
    }
  }

  rows
}

// Columns are at least two spaces apart, and no name has two spaces in a row.
fn Line.cells(self) -> List<Str> {
  @text.split_text("  ").map(cell => cell.trim()).filter(cell => not cell.is_empty())
}

fn read_row(line: Line, cells: [Str], club: Str?) -> Row {
  if cells is [time, class, course, name]
      and clock.parse_shown(time) is some(minute)
      and course.starts_with("course ") {
    person: Person? = if name == lists.vacant and club is none {
      none
    } else {
      Person {
        name: key(name),
        club: club.map(text => key(text)),
        is_initials: initials.look_like(sheet.without_invisibles(name)),
      }
    }

    start = Start { minute, class: key(class), course: key(course), person }
    return Row { line: line.number, start, shown: Mention { name, class, minute } }
  }

  fail mistake(line.number, "expected a start, with its time, class, course and name")
}

fn key(name: Str) -> Text {
  matching.key(sheet.single_spaced(sheet.without_invisibles(name)))
}

// Clubmates may share their initials, but not a start.
fn without_repeats(rows: [Row]) -> Published {
  var published = Published {}, seen = Set<Start>()
  for row in rows {
    if row.start.shows_initials() and not seen.add(row.start) { fail row.repeated() }
    published.add(row)
  }

  published
}

fn Published.add(edit self, row: Row) {
  if row.start.person is some(person) and not person.is_initials {
    if @positions.has(person) { fail row.repeated() }
    @positions[person] = @starts.size
  }

  @starts.push(row.start)
}

fn Row.repeated(self) -> Mistake { mistake(@line, "this runner is in the same list twice") }

// Returns the line of the first row that has no equal left among the others.
fn first_unmatched(rows: [Row], others: [Row]) -> Int? {
  var unused = Map<Start, Int>()
  for other in others { unused.increment(other.start) }
  for row in rows {
    edit count = unused.get_or_insert(row.start, 0)
    if count == 0 { return row.line }
    count -= 1
  }

  none
}
