// Event files and printed lists for the command's tests.

// Each list has the rows of one section.
pub data EventFile {
  first_start: Text = "11:00",
  courses: List<Text> = ["A; 31; 2"],
  classes: List<Text> = ["H12; A; 0"],
  runners: List<Text>,
  families: List<Text> = [],
  private: List<Text> = [],
}

pub fn EventFile.text(self) -> Text {
  [
    "[event]\nname; Test\nfirst start; {@first_start}",
    section("courses", @courses),
    section("classes", @classes),
    section("runners", @runners),
    section("families", @families),
    section("private", @private),
  ].join("\n")
}

fn section(name: Str, rows: [Text]) -> Text { "[{name}]" + rows.map(row => "\n{row}").join("") }

pub fn EventFile.with_runners(self, rows: [Str]) -> EventFile {
  EventFile { ..self, runners: @runners + rows.map(row => "{row}") }
}

pub fn EventFile.without(self, name: Str) -> EventFile {
  EventFile { ..self, runners: @runners.filter(row => not row.starts_with("{name};")) }
}

pub fn EventFile.with_private(self, names: [Str]) -> EventFile {
  EventFile { ..self, private: names.map(name => "{name}") }
}

// Most tests edit this race. Its draw with seed 46 is `club_race_lists`.
pub const club_race = EventFile {
  first_start: "18:00",
  courses: ["A; 31; 2", "B; 31; 2"],
  classes: ["H21; A; 1", "D21; B; 1"],
  runners: [
    "Aho Eero; Korpi; H21",
    "Berg Olli; Rasti; H21",
    "Laine Timo; Korpi; H21",
    "Aho Liisa; Korpi; D21",
    "Ek Anna; Rasti; D21",
  ],
}

pub const club_race_lists = """
  Test
  5 runners and 2 vacancies, starting from 18:00 to 18:06. Drawn with seed 46.

  BY MINUTE

  18:00  H21  course A  Aho Eero    Korpi

  18:01  D21  course B  Aho Liisa   Korpi

  18:02  H21  course A  (vacant)

  18:03  D21  course B  (vacant)

  18:04  H21  course A  Berg Olli   Rasti

  18:05  D21  course B  Ek Anna     Rasti

  18:06  H21  course A  Laine Timo  Korpi

  BY CLUB

  Korpi
  18:00  H21  course A  Aho Eero
  18:01  D21  course B  Aho Liisa
  18:06  H21  course A  Laine Timo

  Rasti
  18:04  H21  course A  Berg Olli
  18:05  D21  course B  Ek Anna

  (Vacancies for late entries)
  18:02  H21  course A  (vacant)
  18:03  D21  course B  (vacant)

  """

// A race of one class, in which two runners have the same initials and club.
pub const twins_race = EventFile {
  runners: [
    "Berg Olli; Rasti; H12",
    "Berg Onni; Rasti; H12",
    "Aho Eero; Suunta; H12",
    "Laine Ari; Harju; H12",
  ],
}
