// Drawing the lists.
import server/scenarios { CommandResult, run_command }
import ./files { EventFile, Lists }
import ./helpers { run_drawing, tiny_event, with_tool }

test "an event on standard input" with scenarios {
  with_tool(() => {
    expect run_command("- --seed 5", input: tiny_event) == CommandResult {
      stdout: """
        Iltarastit
        1 runner and 1 vacancy, starting from 18:00 to 18:02. Drawn with seed 5.

        BY MINUTE

        18:00  D21  course A  Aino Ojala  Kuusamon Kurki

        18:02  D21  course A  (vacant)

        BY CLUB

        Kuusamon Kurki
        18:00  D21  course A  Aino Ojala

        (Vacancies for late entries)
        18:02  D21  course A  (vacant)

        """,
    }
  })
}

test "the printed seed repeats the draw, and another seed changes it" with scenarios {
  with_tool(() => {
    first = run_command("example.txt")
    (_, some(rest)) = first.stdout.cut_text("seed ") else panic("the seed is printed")
    (seed, _) = rest.cut('.')
    expect first.exit_code == 0 and run_command("example.txt --seed {seed}") == first
    expect run_command("example.txt --seed 1").stdout.lines()[2..]
      != run_command("example.txt --seed 2").stdout.lines()[2..]
  })
}

test "the organizer is told about consecutive clubmates, outside the lists" with scenarios {
  with_tool(() => {
    result = run_command("-", input: "{tiny_event}\nUlla Ojala; Kuusamon Kurki; D21")
    expect result.exit_code == 0 and not result.stdout.contains("clubmate")
    expect result.stderr
      == "startlist: note: in D21, 1 runner starts straight after a clubmate. "
        + "One club has too many of its runners for any order to do better.\n"
  })
}

test "a night race is pasted from a spreadsheet" with scenarios {
  with_tool(() => {
    rows = [
      "[event]",
      "first start\t23.56",
      "[courses]",
      "A\t31\t2",
      "[classes]",
      "H21\ta\t",
      "[runners]",
      "Öhman Ari\tÄhtäri\tH21\t23.56",
      "Ek Olli\t\th21\t23.58",
      "Åberg  Emil\tÄHTÄRI\tH21\t24.00",
      "Aho Eero\tÅland\tH21\t24.02",
    ]
    expect run_command("- --seed 1", input: rows.join("\r\n") + "\r\n") == CommandResult {
      stdout: """
        Start list
        4 runners and 0 vacancies, starting from 23:56 to 24:02. Drawn with seed 1.

        BY MINUTE

        23:56  H21  course A  Öhman Ari   Ähtäri

        23:58  H21  course A  Ek Olli

        24:00  H21  course A  Åberg Emil  Ähtäri

        24:02  H21  course A  Aho Eero    Åland

        BY CLUB

        Åland
        24:02  H21  course A  Aho Eero

        Ähtäri
        24:00  H21  course A  Åberg Emil
        23:56  H21  course A  Öhman Ari

        (No club)
        23:58  H21  course A  Ek Olli

        """,
    }
  })
}

test "a family names a parent who has a namesake by their club" with scenarios {
  with_tool(() => {
    event = EventFile {
      courses: ["A; 31; 2", "B; 32; 2"],
      classes: ["H40; A", "D40; B"],
      runners: [
        "Aho Eero; Korpi; H40; 11:00",
        "Aho Eero; Rasti; H40; 11:10",
        "Aho Liisa; Rasti; D40",
      ],
      families: ["Aho Eero (Rasti); Aho Liisa; 45"],
    }

    lists = Lists {
      rows: [
        "11:00; H40; A; Aho Eero; Korpi",
        "11:10; H40; A; Aho Eero; Rasti",
        "11:55; D40; B; Aho Liisa; Rasti",
      ],
    }

    expect run_drawing(event, 1) == CommandResult { stdout: lists.drawn(1) }
  })
}

// Two of the host club's helpers run late, at fixed times.
fn with_helpers(runners: List<Text>) -> EventFile {
  EventFile {
    courses: ["A; 31; 2", "B; 32; 2"],
    classes: ["H12; A; 0", "D21; B; 0"],
    runners: runners + ["Niemi Juha; Rasti; H12; 14:00", "Ojala Aino; Rasti; D21; 14:05"],
  }
}

const helpers_lists = Lists {
  rows: ["14:00; H12; A; Niemi Juha; Rasti", "14:05; D21; B; Ojala Aino; Rasti"],
}

test "nobody waits until after the helpers for nothing" with scenarios {
  with_tool(() => {
    event = with_helpers([
      "Aho Eero; Suunta; H12",
      "Berg Olli; Suunta; H12; 11:04",
      "Laine Ari; Harju; H12",
    ])
    lists = helpers_lists.with_rows([
      "11:00; H12; A; Aho Eero; Suunta",
      "11:02; H12; A; Laine Ari; Harju",
      "11:04; H12; A; Berg Olli; Suunta",
    ])
    expect run_drawing(event, 3) == CommandResult { stdout: lists.drawn(3) }
  })
}

test "a runner waits until after a helper who separates them from a clubmate" with scenarios {
  with_tool(() => {
    event = with_helpers(["Aho Eero; Suunta; H12; 11:00", "Berg Olli; Suunta; H12"])
    lists = helpers_lists.with_rows([
      "11:00; H12; A; Aho Eero; Suunta",
      "14:02; H12; A; Berg Olli; Suunta",
    ])
    expect run_drawing(event, 3) == CommandResult { stdout: lists.drawn(3) }
  })
}

// Nearly any change to how the draw uses its random numbers fails this, as it would give an
// organizer other lists from the seed that they printed.
test "a seed gives the lists that it always has" with scenarios {
  with_tool(() => {
    event = EventFile {
      courses: ["A; 31; 2", "B; 31; 2"],
      classes: ["H21; A; 1", "H40; A; 0", "D40; B; 1"],
      runners: [
        "Aho Eero; Rasti; H21",
        "Berg Eero; Suunta; H40",
        "Ek Aino; Suunta; D40",
        "Halme Eero; Rasti; H21",
        "Ilves Eero; Korpi; H40",
        "Kallio Aino; Korpi; D40",
        "Laine Eero; Suunta; H21",
        "Niemi Eero; Korpi; H40",
        "Ojala Aino; Rasti; D40",
        "Puro Eero; Suunta; H21",
        "Rinne Eero; Rasti; H40",
        "Salo Aino; Suunta; D40",
        "Tervo Juha; Harju; H21; 14:00",
        "Vainio Ari; Harju; H40; 14:05",
        "Vuori Ulla; Harju; D40; 14:10",
      ],
      families: ["Berg Eero; Ek Aino; 12"],
    }

    lists = Lists {
      rows: [
        "11:00; H40; A; Berg Eero; Suunta",
        "11:01; D40; B; Ojala Aino; Rasti",
        "11:02; H21; A; Halme Eero; Rasti",
        "11:03; D40; B; Salo Aino; Suunta",
        "11:04; H21; A; (vacant)",
        "11:05; D40; B; Kallio Aino; Korpi",
        "11:06; H40; A; Niemi Eero; Korpi",
        "11:07; D40; B; (vacant)",
        "11:08; H40; A; Rinne Eero; Rasti",
        "11:10; H21; A; Laine Eero; Suunta",
        "11:12; H21; A; Aho Eero; Rasti",
        "11:13; D40; B; Ek Aino; Suunta",
        "11:14; H21; A; Puro Eero; Suunta",
        "11:16; H40; A; Ilves Eero; Korpi",
        "14:00; H21; A; Tervo Juha; Harju",
        "14:05; H40; A; Vainio Ari; Harju",
        "14:10; D40; B; Vuori Ulla; Harju",
      ],
    }

    expect run_drawing(event, 7) == CommandResult { stdout: lists.drawn(7) }
  })
}
