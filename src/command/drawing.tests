// Drawing the lists.
import server/scenarios { CommandResult, run_command }
import ./files { EventFile, Lists }
import ./helpers { run_drawing, tiny_event, with_tool }

test "an event on standard input" with scenarios {
  with_tool(() => {
    expect run_command("- --seed 5", input: tiny_event) == CommandResult {
      stdout: """
        Iltarastit
        1 runner and 1 vacancy, starting from 18:00 to 18:02. Drawn with seed 5.

        BY MINUTE

        18:00  D21  course A  Aino Ojala  Kuusamon Kurki

        18:02  D21  course A  (vacant)

        BY CLUB

        Kuusamon Kurki
        18:00  D21  course A  Aino Ojala

        (Vacancies for late entries)
        18:02  D21  course A  (vacant)

        """,
    }
  })
}

test "the printed seed repeats the draw, and another seed changes it" with scenarios {
  with_tool(() => {
    first = run_command("example.txt")
    (_, some(rest)) = first.stdout.cut_text("seed ") else panic("the seed is printed")
    (seed, _) = rest.cut('.')
    expect first.exit_code == 0 and run_command("example.txt --seed {seed}") == first
    expect run_command("example.txt --seed 1").stdout.lines()[2..]
      != run_command("example.txt --seed 2").stdout.lines()[2..]
  })
}

test "the organizer is told about consecutive clubmates, outside the lists" with scenarios {
  with_tool(() => {
    result = run_command("-", input: "{tiny_event}\nUlla Ojala; Kuusamon Kurki; D21")
    expect result.exit_code == 0 and not result.stdout.contains("clubmate")
    expect result.stderr
      == "startlist: note: in D21, 1 runner starts straight after a clubmate. "
        + "One club has too many of its runners for any order to do better.\n"
  })
}

// Two of the host club's helpers run late, at fixed times.
fn with_helpers(runners: List<Text>) -> EventFile {
  EventFile {
    courses: ["A; 31; 2", "B; 32; 2"],
    classes: ["H12; A; 0", "D21; B; 0"],
    runners: runners + ["Niemi Juha; Rasti; H12; 14:00", "Ojala Aino; Rasti; D21; 14:05"],
  }
}

const helpers_lists = Lists {
  rows: ["14:00; H12; A; Niemi Juha; Rasti", "14:05; D21; B; Ojala Aino; Rasti"],
}

test "nobody waits until after the helpers for nothing" with scenarios {
  with_tool(() => {
    event = with_helpers([
      "Aho Eero; Suunta; H12",
      "Berg Olli; Suunta; H12; 11:04",
      "Laine Ari; Harju; H12",
    ])
    lists = helpers_lists.with_rows([
      "11:00; H12; A; Aho Eero; Suunta",
      "11:02; H12; A; Laine Ari; Harju",
      "11:04; H12; A; Berg Olli; Suunta",
    ])
    expect run_drawing(event, 3) == CommandResult { stdout: lists.drawn(3) }
  })
}

test "a runner waits until after a helper who separates them from a clubmate" with scenarios {
  with_tool(() => {
    event = with_helpers(["Aho Eero; Suunta; H12; 11:00", "Berg Olli; Suunta; H12"])
    lists = helpers_lists.with_rows([
      "11:00; H12; A; Aho Eero; Suunta",
      "14:02; H12; A; Berg Olli; Suunta",
    ])
    expect run_drawing(event, 3) == CommandResult { stdout: lists.drawn(3) }
  })
}
