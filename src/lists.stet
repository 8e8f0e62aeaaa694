// The printed lists. They leave out the first checkpoints, since runners will read them.
import unicode
import ./clock
import ./event { EntryId, Event }
import ./grouping { Group }
import ./naming
import ./rules { StartList }

// These stand where a runner's or a club's name would, so nobody may be called by them.
pub const vacant: Str = "(vacant)"
pub const no_club_heading: Str = "(No club)"
pub const vacancies_heading: Str = "(Vacancies for late entries)"

pub type Origin = drawn(seed: Int) | amended

pub fn render(list: StartList, origin: Origin) -> Text {
  // Both lists are there in full, and nothing else is but the headings.
  claim result
    == "{list.event.name}\n{summary(list, origin)}\n\nBY MINUTE\n\n{unicode.format_table(minute_rows(list), [])}"
      + "\nBY CLUB\n\n"
      + club_tables(list).join("\n")

  [
    "{list.event.name}\n{summary(list, origin)}\n",
    "BY MINUTE\n",
    unicode.format_table(minute_rows(list), []),
    "BY CLUB\n",
    club_tables(list).join("\n"),
  ].join("\n")
}

fn summary(list: StartList, origin: Origin) -> Text {
  runners = list.event.entries.count(entry => entry.runner is not none)
  vacancies = list.event.entries.size - runners
  (some(first), some(last)) =
    (list.starts.min(), list.starts.max()) else panic("an event has an entry")
  ending = match origin {
    :drawn(seed) => "Drawn with seed {seed}"
    :amended => "Amended"
  }

  "{counts(runners, vacancies)}, "
    + "starting from {clock.show(first)} to {clock.show(last)}. {ending}."
}

pub fn counts(runners: Int, vacancies: Int) -> Text {
  "{runners.with_noun("runner", "runners")} and {vacancies.with_noun("vacancy", "vacancies")}"
}

fn by_minute(list: StartList) -> List<EntryId> {
  claim result.size == list.starts.size and every id in 0..list.starts.size { result.has(id) }
  claim every i in 1..result.size { list.starts[result[i - 1]] <= list.starts[result[i]] }

  ids = List.filled_by(list.starts.size, id => EntryId(id))
  ids.sorted_by(id => (list.starts[id], list.event.course_id(id)))
}

// An empty row comes between two minutes.
fn minute_rows(list: StartList) -> List<List<Text>> {
  claim show_with_clubs(result.filter(row => row.size > 0), list, by_minute(list))

  order = by_minute(list)
  var rows = List<List<Text>>()
  for at, id in order {
    if at > 0 and list.starts[id] != list.starts[order[at - 1]] { rows.push([]) }
    rows.push(row_with_club(list, id))
  }

  rows
}

spec fn show_with_clubs(rows: [List<Text>], list: StartList, ids: [EntryId]) -> Bool {
  rows.size == ids.size and every at, row in rows { shows_with_club(row, list, ids[at]) }
}

spec fn shows_with_club(row: [Text], list: StartList, id: Int) -> Bool {
  opaque
  shows(row, list, id)
    and if list.event.entries[id].runner is some(runner) and runner.club is some(club) {
      row.size == 5 and list.event.clubs.get(club) == row[4]
    } else {
      row.size == 4
    }
}

fn row_with_club(list: StartList, id: EntryId) -> List<Text> {
  claim result.size > 0 and shows_with_club(result, list, id)

  var row = start_row(list, id)
  if list.event.entries[id].club() is some(club) { row.push(list.event.clubs[club]) }
  row
}

fn club_tables(list: StartList) -> List<Text> {
  claim result.size == grouping.by_club(list).size
  claim every at, listing in grouping.by_club(list) {
    result[at]
      == "{heading(list.event, listing.group)}\n{unicode.format_table(start_rows(list, listing.ids), [])}"
  }

  grouping.by_club(list).map(listing => {
    rows = start_rows(list, listing.ids)
    "{heading(list.event, listing.group)}\n{unicode.format_table(rows, [])}"
  })
}

fn heading(event: Event, group: Group) -> Str {
  claim if group is :club(club) { result == event.clubs[club] }

  match group {
    :club(club) => event.clubs[club]
    :no_club => no_club_heading
    :vacancies => vacancies_heading
  }
}

fn start_rows(list: StartList, ids: [EntryId]) -> List<List<Text>> {
  claim result.size == ids.size
    and every at, row in result { row.size == 4 and shows(row, list, ids[at]) }

  ids.map(id => start_row(list, id))
}

// The row begins with this entry's own time, class, course, and name or initials.
spec fn shows(row: [Text], list: StartList, id: Int) -> Bool {
  entry = list.event.entries.get(id) else return false
  class = list.event.classes[entry.class]
  row.size >= 4
    and clock.reads_as(row[0], list.starts[id])
    and row[1] == class.name
    and row[2] == "course {list.event.courses[class.course].name}"
    and if entry.runner is some(runner) {
      naming.public_name(runner) == row[3]
    } else {
      row[3] == "(vacant)"
    }
}

fn start_row(list: StartList, id: EntryId) -> List<Text> {
  claim result.size == 4 and shows(result, list, id)

  entry = list.event.entries[id]
  [
    clock.show(list.starts[id]),
    list.event.classes[entry.class].name,
    "course {list.event.course(id).name}",
    entry.runner?.shown_name() else vacant,
  ]
}
