// Private runners, in a draw and in an amendment.
import server/scenarios { CommandResult }
import ./files { EventFile, club_race, twins_race }
import ./helpers { notes, run_drawing, run_keeping, with_tool }

fn run_private(names: [Str], event: EventFile = club_race) -> CommandResult {
  run_drawing(event.with_private(names), 46)
}

test "a private runner is shown by their initials" with scenarios {
  with_tool(() => {
    expect run_private(["Berg Olli"]) == CommandResult {
      stdout: """
        Test
        5 runners and 2 vacancies, starting from 18:00 to 18:06. Drawn with seed 46.

        BY MINUTE

        18:00  H21  course A  Aho Eero    Korpi

        18:01  D21  course B  Aho Liisa   Korpi

        18:02  H21  course A  (vacant)

        18:03  D21  course B  (vacant)

        18:04  H21  course A  B. O.       Rasti

        18:05  D21  course B  Ek Anna     Rasti

        18:06  H21  course A  Laine Timo  Korpi

        BY CLUB

        Korpi
        18:00  H21  course A  Aho Eero
        18:01  D21  course B  Aho Liisa
        18:06  H21  course A  Laine Timo

        Rasti
        18:04  H21  course A  B. O.
        18:05  D21  course B  Ek Anna

        (Vacancies for late entries)
        18:02  H21  course A  (vacant)
        18:03  D21  course B  (vacant)

        """,
    }
  })
}

test "columns are as wide as what's shown, however private runners are named" with scenarios {
  with_tool(() => {
    expect run_private(["laine  TIMO", "Berg Olli", "Aho Liisa", "Laine Timo (Korpi)"])
      == CommandResult {
        stdout: """
          Test
          5 runners and 2 vacancies, starting from 18:00 to 18:06. Drawn with seed 46.

          BY MINUTE

          18:00  H21  course A  Aho Eero  Korpi

          18:01  D21  course B  A. L.     Korpi

          18:02  H21  course A  (vacant)

          18:03  D21  course B  (vacant)

          18:04  H21  course A  B. O.     Rasti

          18:05  D21  course B  Ek Anna   Rasti

          18:06  H21  course A  L. T.     Korpi

          BY CLUB

          Korpi
          18:00  H21  course A  Aho Eero
          18:01  D21  course B  A. L.
          18:06  H21  course A  L. T.

          Rasti
          18:04  H21  course A  B. O.
          18:05  D21  course B  Ek Anna

          (Vacancies for late entries)
          18:02  H21  course A  (vacant)
          18:03  D21  course B  (vacant)

          """,
      }
  })
}

test "initials keep their case and accents, and only spaces divide words" with scenarios {
  with_tool(() => {
    event = EventFile {
      ..club_race,
      runners: [
        "Öhman Åsa; Korpi; D21",
        "von Essen Anna-Liisa; ; D21",
        "Aho Eero; Korpi; H21",
        "Kim; Rasti; H21",
      ],
    }

    expect run_private(["Öhman Åsa", "von Essen Anna-Liisa ()", "Kim"], event) == CommandResult {
      stdout: """
        Test
        4 runners and 2 vacancies, starting from 18:00 to 18:05. Drawn with seed 46.

        BY MINUTE

        18:00  H21  course A  K.        Rasti

        18:01  D21  course B  Ö. Å.     Korpi

        18:02  H21  course A  Aho Eero  Korpi

        18:03  D21  course B  (vacant)

        18:04  H21  course A  (vacant)

        18:05  D21  course B  v. E. A.

        BY CLUB

        Korpi
        18:02  H21  course A  Aho Eero
        18:01  D21  course B  Ö. Å.

        Rasti
        18:00  H21  course A  K.

        (No club)
        18:05  D21  course B  v. E. A.

        (Vacancies for late entries)
        18:04  H21  course A  (vacant)
        18:03  D21  course B  (vacant)

        """,
    }
  })
}

test "a private runner's row is sorted by their full name" with scenarios {
  with_tool(() => {
    event = EventFile {
      ..club_race,
      runners: [
        "Autio Anna; Korpi; D21",
        "Aho Ville; Korpi; H21",
        "Alanen Eero; Korpi; H21",
        "Berg Olli; Rasti; H21",
      ],
    }

    expect run_private(["Autio Anna", "Aho Ville"], event) == CommandResult {
      stdout: """
        Test
        4 runners and 2 vacancies, starting from 18:00 to 18:06. Drawn with seed 46.

        BY MINUTE

        18:00  H21  course A  Alanen Eero  Korpi

        18:01  D21  course B  (vacant)

        18:02  H21  course A  Berg Olli    Rasti

        18:03  D21  course B  A. A.        Korpi

        18:04  H21  course A  (vacant)

        18:06  H21  course A  A. V.        Korpi

        BY CLUB

        Korpi
        18:06  H21  course A  A. V.
        18:00  H21  course A  Alanen Eero
        18:03  D21  course B  A. A.

        Rasti
        18:02  H21  course A  Berg Olli

        (Vacancies for late entries)
        18:04  H21  course A  (vacant)
        18:01  D21  course B  (vacant)

        """,
    }
  })
}

test "a private runner's namesake is still shown by name" with scenarios {
  with_tool(() => {
    event = EventFile {
      ..club_race,
      runners: [
        "Aho Eero; Korpi; H21",
        "Aho Eero; Rasti; H21",
        "Laine Timo; Korpi; H21",
        "Aho Liisa; Korpi; D21",
        "Ek Anna; Rasti; D21",
      ],
    }

    expect run_private(["Aho Eero (Rasti)"], event) == CommandResult {
      stdout: """
        Test
        5 runners and 2 vacancies, starting from 18:00 to 18:06. Drawn with seed 46.

        BY MINUTE

        18:00  H21  course A  Aho Eero    Korpi

        18:01  D21  course B  Aho Liisa   Korpi

        18:02  H21  course A  (vacant)

        18:03  D21  course B  (vacant)

        18:04  H21  course A  A. E.       Rasti

        18:05  D21  course B  Ek Anna     Rasti

        18:06  H21  course A  Laine Timo  Korpi

        BY CLUB

        Korpi
        18:00  H21  course A  Aho Eero
        18:01  D21  course B  Aho Liisa
        18:06  H21  course A  Laine Timo

        Rasti
        18:04  H21  course A  A. E.
        18:05  D21  course B  Ek Anna

        (Vacancies for late entries)
        18:02  H21  course A  (vacant)
        18:03  D21  course B  (vacant)

        """,
    }
  })
}

test "a private row that isn't exactly one runner is a mistake" with scenarios {
  with_tool(() => {
    namesakes = EventFile { ..club_race, runners: ["Aho Eero; Korpi; H21", "Aho Eero; Rasti; H21"] }
    for (result, message) in [
      (
        run_private(["Aho Eero"], namesakes),
        "line 15: several runners are called Aho Eero, so write Aho Eero (club)",
      ),
      (run_private(["Berg Oli"]), "line 18: there's no Berg Oli in [runners]"),
      (run_private(["Berg Olli; Rasti"]), "line 18: a row in [private] should be: runner"),
    ] {
      expect result == CommandResult { exit_code: 1, stderr: "startlist: {message}\n" }
    }
  })
}

test "messages for the organizer have a private runner's full name" with scenarios {
  with_tool(() => {
    event = EventFile {
      ..club_race,
      runners: ["Aho Eero; Korpi; H21; 18:04", "Berg Olli; Rasti; H21; 18:05"],
    }

    expect run_private(["Berg Olli"], event) == CommandResult {
      exit_code: 1,
      stderr: "startlist: Aho Eero (fixed at 18:04) and Berg Olli (fixed at 18:05) "
        + "are within course A's interval of 2 min\n",
    }
  })
}

test "an amendment hides or shows a name, and moves nobody" with scenarios {
  with_tool(() => {
    requests: [List<Str>] = [[], ["Berg Olli"], ["Aho Eero", "Laine Timo"]]
    recognized = [
      "",
      notes(["by initials: Berg Olli (H21) at 18:04"]),
      notes(["by initials: Aho Eero (H21) at 18:00", "by initials: Laine Timo (H21) at 18:06"]),
    ]
    (was, now) = (each(0..requests.size), each(requests))
    printed = run_private(requests[was]).stdout
    expect run_keeping(club_race.with_private(now), "--from 19:00", printed) == CommandResult {
      stdout: run_private(now).stdout.replace("Drawn with seed 46", "Amended"),
      stderr: notes(["kept 5, late entries 0, withdrawn 0"]) + recognized[was],
    }
  })
}

test "a late entry has their full name, and a withdrawal what the lists showed" with scenarios {
  with_tool(() => {
    printed = run_private(["Berg Olli", "Aho Eero", "Ek Anna", "Laine Timo"]).stdout
    event = EventFile {
      first_start: "18:00",
      classes: ["h21; A"],
      runners: ["Öhman Åsa; Korpi; h21", "Aho Eero; Korpi; h21", "Laine Timo; Korpi; h21; 18:06"],
      private: ["Öhman Åsa", "Aho Eero", "Laine Timo"],
    }

    expect run_keeping(event, printed: printed).stderr == notes([
      "kept 2, late entries 1, withdrawn 3",
      "late entry: Öhman Åsa (h21) at 18:02",
      "withdrawn: Aho Liisa (D21) from 18:01",
      "withdrawn: B. O. (H21) from 18:04",
      "withdrawn: E. A. (D21) from 18:05",
      "by initials: Aho Eero (h21) at 18:00",
      "in h21, 2 runners start straight after a clubmate. One club has too many of its runners for any order to do better.",
    ])
  })
}

// Berg Olli has 11:00, and Berg Onni 11:06.
const twins_lists = """
  Test
  4 runners and 0 vacancies, starting from 11:00 to 11:06. Drawn with seed 1.

  BY MINUTE

  11:00  H12  course A  B. O.      Rasti

  11:02  H12  course A  Laine Ari  Harju

  11:04  H12  course A  Aho Eero   Suunta

  11:06  H12  course A  B. O.      Rasti

  BY CLUB

  Harju
  11:02  H12  course A  Laine Ari

  Rasti
  11:00  H12  course A  B. O.
  11:06  H12  course A  B. O.

  Suunta
  11:04  H12  course A  Aho Eero

  """

test "a twin who gives up privacy as a private lookalike enters leaves the starts unclear"
    with scenarios {
  with_tool(() => {
    event =
      twins_race.with_runners(["Berg Otto; Rasti; H12"]).with_private(["Berg Otto", "Berg Onni"])
    expect run_keeping(event, printed: twins_lists) == CommandResult {
      exit_code: 1,
      stderr: "startlist: the lists show only B. O. at 11:00, 11:06, so it's unclear which start, "
        + "if any, belongs to Berg Olli or Berg Onni or Berg Otto. Give each a fixed time: "
        + "their published start, or a free one if they're a late entry\n",
    }
  })
}

test "everyone who is recognized by initials alone gets a note" with scenarios {
  with_tool(() => {
    event = EventFile {
      runners: twins_race.runners.map(row => row.replace("Olli", "Otto")),
      private: ["Berg Otto", "Berg Onni"],
    }

    expect run_keeping(event, each("", "--from 11:30"), twins_lists) == CommandResult {
      stdout: twins_lists.replace("Drawn with seed 1", "Amended"),
      stderr: notes([
        "kept 4, late entries 0, withdrawn 0",
        "by initials: Berg Onni (H12) at 11:00",
        "by initials: Berg Otto (H12) at 11:06",
      ]),
    }
  })
}
