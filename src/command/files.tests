// Event files and printed lists for the command's tests. This shares no code with the program.

// Each list has the rows of one section.
pub data EventFile {
  first_start: Text = "11:00",
  courses: List<Text> = ["A; 31; 2"],
  classes: List<Text> = ["H12; A; 0"],
  runners: List<Text>,
  families: List<Text> = [],
  private: List<Text> = [],
}

pub fn EventFile.text(self) -> Text {
  [
    "[event]\nname; Test\nfirst start; {@first_start}",
    section("courses", @courses),
    section("classes", @classes),
    section("runners", @runners),
    section("families", @families),
    section("private", @private),
  ].join("\n")
}

fn section(name: Str, rows: [Text]) -> Text { "[{name}]" + rows.map(row => "\n{row}").join("") }

pub fn EventFile.with_runners(self, rows: [Str]) -> EventFile {
  EventFile { ..self, runners: @runners + rows.map(row => "{row}") }
}

pub fn EventFile.without(self, name: Str) -> EventFile {
  EventFile { ..self, runners: @runners.filter(row => not row.starts_with("{name};")) }
}

pub fn EventFile.with_private(self, names: [Str]) -> EventFile {
  EventFile { ..self, private: names.map(name => "{name}") }
}

// Each row is "time; class; course; name; club", where the club may be left off, and a private
// runner's name is written "Berg Olli = B. O.". No two rows have the same time. Vacancies are
// listed by club in the order that they have here, and clubs and runners in the order of their
// bytes.
pub data Lists { rows: List<Text> }

data Row { time: Text, class: Text, course: Text, name: Text, shown_name: Text, club: Text? }

// Each of these takes the place of any row with the same time.
pub fn Lists.with_rows(take self, rows: [Str]) -> Lists {
  for row in rows {
    if @rows.find_where(other => read_row(other).time == read_row(row).time) is some(at) {
      @rows[at] = row
    } else {
      @rows.push(row)
    }
  }

  self
}

pub fn Lists.drawn(self, seed: Int) -> Text { @text("Drawn with seed {seed}") }
pub fn Lists.amended(self) -> Text { @text("Amended") }

fn Lists.text(self, ending: Str) -> Text {
  rows = @rows.map(row => read_row(row))
  by_time = rows.sorted_by(row => row.time)
  vacancies = rows.filter(row => row.name == "(vacant)")
  runners = rows
    .filter(row => row.name != "(vacant)")
    .sorted_by(row => (row.club is none, row.club else "", row.name))
  width = rows.map(row => row.shown_name.char_count()).max() else panic("there's a row")

  var blocks: List<Text> = [
    "Test\n{runners.size.with_noun("runner", "runners")} and "
      + "{vacancies.size.with_noun("vacancy", "vacancies")}, "
      + "starting from {by_time[0].time} to {by_time[rows.size - 1].time}. {ending}.\n",
    "BY MINUTE\n",
  ]
  for row in by_time { blocks.push(row.with_club(width)) }
  blocks.push("BY CLUB\n")
  for club, members in runners.group_by(row => row.club) {
    blocks.push(table_of(club else "(No club)", members))
  }

  if not vacancies.is_empty() {
    blocks.push(table_of("(Vacancies for late entries)", vacancies))
  }

  blocks.join("\n")
}

fn read_row(text: Str) -> Row {
  cells = text.split_text("; ")
  (name, initials) = cells[3].cut_text(" = ")
  Row {
    time: cells[0],
    class: cells[1],
    course: cells[2],
    name,
    shown_name: initials else name,
    club: cells.get(4).map(club => "{club}"),
  }
}

fn Row.start(self) -> Text { "{@time}  {@class}  course {@course}  " }

fn Row.with_club(self, name_width: Int) -> Text {
  club = @club else return "{@start()}{@shown_name}\n"
  "{@start()}{@shown_name.pad_end(name_width)}  {club}\n"
}

fn table_of(heading: Str, rows: [Row]) -> Text {
  "{heading}\n" + rows.map(row => "{row.start()}{row.shown_name}\n").join("")
}

// Most tests edit this race. Its draw with seed 46 is `club_race_lists`.
pub const club_race = EventFile {
  first_start: "18:00",
  courses: ["A; 31; 2", "B; 31; 2"],
  classes: ["H21; A; 1", "D21; B; 1"],
  runners: [
    "Aho Eero; Korpi; H21",
    "Berg Olli; Rasti; H21",
    "Laine Timo; Korpi; H21",
    "Aho Liisa; Korpi; D21",
    "Ek Anna; Rasti; D21",
  ],
}

pub const club_race_lists = Lists {
  rows: [
    "18:00; H21; A; Aho Eero; Korpi",
    "18:02; H21; A; (vacant)",
    "18:04; H21; A; Berg Olli; Rasti",
    "18:06; H21; A; Laine Timo; Korpi",
    "18:01; D21; B; Aho Liisa; Korpi",
    "18:03; D21; B; (vacant)",
    "18:05; D21; B; Ek Anna; Rasti",
  ],
}

// A race of one class, in which two runners have the same initials and club.
pub const twins_race = EventFile {
  runners: [
    "Berg Olli; Rasti; H12",
    "Berg Onni; Rasti; H12",
    "Aho Eero; Suunta; H12",
    "Laine Ari; Harju; H12",
  ],
}

pub const twins_race_lists = Lists {
  rows: [
    "11:00; H12; A; Berg Olli; Rasti",
    "11:02; H12; A; Laine Ari; Harju",
    "11:04; H12; A; Aho Eero; Suunta",
    "11:06; H12; A; Berg Onni; Rasti",
  ],
}
