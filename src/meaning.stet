// What the rows of an event file mean, for the claims about reading it.
import ./clock
import ./event { Class, ClubId, Course, Entry, Event, Family, Minute }
import ./matching
import ./naming { is_same_name, key_of }
import ./sheet { Row, Section }

// The event has one course, class, runner or family for each row, as the row says, and no others.
pub spec fn is_read_from(rows: [Row], event: Event) -> Bool {
  gives_first_start(rows_in(rows, :event), event.first_start)
    and gives_courses(rows_in(rows, :courses), event.courses)
    and gives_classes(rows_in(rows, :classes), event.classes, event.courses)
    and gives_vacancies(rows_in(rows, :classes), event.entries)
    and gives_runners(rows_in(rows, :runners), event.entries, event.classes, event.clubs)
    and has_each_club_once(event.clubs)
    and gives_privacy(rows_in(rows, :private), rows_in(rows, :runners), event.entries)
    and gives_families(
      rows_in(rows, :families),
      event.families,
      rows_in(rows, :runners),
      event.entries,
    )
}

pub spec fn rows_in(rows: [Row], section: Section) -> List<Row> {
  rows.filter(row => row.section == section)
}

pub spec fn gives_first_start(rows: [Row], first_start: Minute) -> Bool {
  any row in rows {
    row.cell(0).lower_ascii() == "first start" and clock.parse(row.cell(1)) == first_start
  }
}

pub spec fn gives_courses(rows: [Row], courses: [Course]) -> Bool {
  courses.size == rows.size and every id, row in rows {
    courses[id].name == row.cell(0)
      and row.cell(1).to_int() == courses[id].first_checkpoint
      and row.cell(2).to_int() == courses[id].interval
  }
}

pub spec fn gives_classes(rows: [Row], classes: [Class], courses: [Course]) -> Bool {
  classes.size == rows.size and every id, row in rows {
    classes[id].name == row.cell(0)
      and courses.get(classes[id].course) is some(course)
      and is_same_name(course.name, row.cell(1))
  }
}

pub spec fn gives_vacancies(class_rows: [Row], entries: [Entry]) -> Bool {
  every class, row in class_rows {
    if row.cell(2).is_empty() {
      vacancies(entries, class) == 0
    } else {
      row.cell(2).to_int() is some(count) and vacancies(entries, class) == count
    }
  }
}

pub spec fn vacancies(entries: [Entry], class: Int) -> Int {
  entries.count(entry => entry.class == class and entry.runner is none)
}

// The vacancies come first, and then the runners in the order of their rows.
pub spec fn gives_runners(rows: [Row], entries: [Entry], classes: [Class], clubs: [Text]) -> Bool {
  first = entries.size - rows.size
  first >= 0 and every id, entry in entries {
    if id < first {
      entry.runner is none
    } else {
      gives_runner(rows[id - first], entry, classes, clubs)
    }
  }
}

pub spec fn gives_runner(row: Row, entry: Entry, classes: [Class], clubs: [Text]) -> Bool {
  runner = entry.runner else return false
  class = classes.get(entry.class) else return false
  runner.name == row.cell(0)
    and gives_club(row.cell(1), runner.club, clubs)
    and is_same_name(class.name, row.cell(2))
    and if runner.fixed_start is some(start) {
      clock.parse(row.cell(3)) == start
    } else {
      row.cell(3).is_empty()
    }
}

pub spec fn gives_club(cell: Str, club: ClubId?, clubs: [Text]) -> Bool {
  id = club else return cell.is_empty()
  not cell.is_empty() and id < clubs.size and is_same_name(clubs[id], cell)
}

// So two rows that name the same club always give clubmates.
pub spec fn has_each_club_once(clubs: [Text]) -> Bool {
  every b in 0..clubs.size {
    every a in 0..b { not is_same_name(clubs[a], clubs[b]) }
  }
}

pub spec fn gives_families(
  rows: [Row],
  families: [Family],
  runner_rows: [Row],
  entries: [Entry],
) -> Bool {
  first = entries.size - runner_rows.size
  families.size == rows.size and every at, row in rows {
    names_only(row.cell(0), runner_rows, families[at].one - first)
      and names_only(row.cell(1), runner_rows, families[at].other - first)
      and row.cell(2).to_int() == families[at].gap
  }
}

// A runner is private exactly if one of the rows names them.
pub spec fn gives_privacy(rows: [Row], runner_rows: [Row], entries: [Entry]) -> Bool {
  first = entries.size - runner_rows.size
  every id, entry in entries {
    if entry.runner is some(runner) {
      id >= first
        and runner.is_private == any row in rows {
          key_of(row.cell(0)) is some(key) and is_called(runner_rows[id - first], key)
        }
    }
  }
}

// The reference fits this runner and nobody else, so a request can't go to a namesake.
pub spec fn names_only(reference: Str, runner_rows: [Row], runner: Int) -> Bool {
  key = key_of(reference) else return false
  0 <= runner < runner_rows.size
    and every at, row in runner_rows { is_called(row, key) == (at == runner) }
}

pub spec fn is_called(runner: Row, key: Str) -> Bool {
  key_of(runner.cell(0)) == key or key_with_club(runner) == key
}

pub fn key_with_club(runner: Row) -> Text? { matching.key("{runner.cell(0)} ({runner.cell(1)})") }
