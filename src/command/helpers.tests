// Runs the real main on a simulated machine, for main.tests and the tests in this folder.
import server/scenarios { CommandResult, run_command, write_file }
import ../main

pub const example: Str = embed "../../example.txt"

pub fn with_tool(scene: fn()) {
  scenarios.run(main.main, autostart: false, files: [("example.txt", example)], scene)
}

pub const tiny_event = """
  [event]
  name; Iltarastit
  first start; 18.00
  [courses]
  A; 31; 2
  [classes]
  D21; A; 1
  [runners]
  Aino Ojala; Kuusamon Kurki; D21; 18.00
  """

pub const published_lists = """
  Test
  5 runners and 2 vacancies, starting from 18:00 to 18:06. Drawn with seed 46.

  BY MINUTE

  18:00  H21  course A  Aho Eero    Korpi

  18:01  D21  course B  Aho Liisa   Korpi

  18:02  H21  course A  (vacant)

  18:03  D21  course B  (vacant)

  18:04  H21  course A  Berg Olli   Rasti

  18:05  D21  course B  Ek Anna     Rasti

  18:06  H21  course A  Laine Timo  Korpi

  BY CLUB

  Korpi
  18:00  H21  course A  Aho Eero
  18:01  D21  course B  Aho Liisa
  18:06  H21  course A  Laine Timo

  Rasti
  18:04  H21  course A  Berg Olli
  18:05  D21  course B  Ek Anna

  (Vacancies for late entries)
  18:02  H21  course A  (vacant)
  18:03  D21  course B  (vacant)

  """

pub const published_event = """
  [event]
  name; Test
  first start; 18:00
  [courses]
  A; 31; 2
  B; 31; 2
  [classes]
  H21; A; 1
  D21; B; 1
  [runners]
  Aho Eero; Korpi; H21
  Berg Olli; Rasti; H21
  Laine Timo; Korpi; H21
  Aho Liisa; Korpi; D21
  Ek Anna; Rasti; D21
  """

pub fn run_keeping(event: Str, options: Str = "", printed: Str = published_lists) -> CommandResult {
  write_file("event.txt", event)
  write_file("lists.txt", printed)
  run_command("event.txt --keep lists.txt {options}")
}

pub fn notes(lines: [Str]) -> Text { lines.map(line => "startlist: note: {line}\n").join("") }

// Returns an event whose only class is H12. The rows are separated by commas.
pub fn h12_event(runners: Str, private: Str = "", first_start: Str = "11:00") -> Text {
  rows = "[event],name; Test,first start; {first_start},[courses],A; 31; 2,[classes],H12; A; 0,"
    + "[runners],{runners.replace(",", "; H12,")}; H12,[families],[private],{private}"
  rows.replace(",", "\n")
}

// Returns the time and class of this runner's row.
pub fn start_in(printed: Str, name: Str) -> (Text, Text)? {
  words = (try printed.lines().first_where(line => line.contains(name))).words().list()
  (words[0], words[1])
}
