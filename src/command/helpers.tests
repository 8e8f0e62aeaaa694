// Runs the real main on a simulated machine, for main.tests and the tests in this folder.
import server/scenarios { CommandResult, run_command, write_file }
import ../main
import ./files { EventFile, club_race_lists }

const example: Str = embed "../../example.txt"

pub fn with_tool(scene: fn()) {
  scenarios.run(main.main, autostart: false, files: [("example.txt", example)], scene)
}

pub const tiny_event = """
  [event]
  name; Iltarastit
  first start; 18.00
  [courses]
  A; 31; 2
  [classes]
  D21; A; 1
  [runners]
  Aino Ojala; Kuusamon Kurki; D21; 18.00
  """

pub fn run_drawing(event: EventFile, seed: Int) -> CommandResult {
  run_command("- --seed {seed}", input: event.text())
}

pub fn run_keeping(
  event: EventFile,
  options: Str = "",
  printed: Str = club_race_lists.drawn(46),
) -> CommandResult {
  write_file("event.txt", event.text())
  write_file("lists.txt", printed)
  run_command("event.txt --keep lists.txt {options}")
}

pub fn notes(lines: [Str]) -> Text { lines.map(line => "startlist: note: {line}\n").join("") }

// Returns the time and class of this runner's row.
pub fn start_in(printed: Str, name: Str) -> (Text, Text)? {
  words = (try printed.lines().first_where(line => line.contains(name))).words().list()
  (words[0], words[1])
}
