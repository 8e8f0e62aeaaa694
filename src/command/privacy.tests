// Private runners, in a draw and in an amendment.
import server/scenarios { CommandResult }
import ./files { EventFile, Lists, club_race, club_race_lists, twins_race, twins_race_lists }
import ./helpers { notes, run_drawing, run_keeping, with_tool }

fn run_private(names: [Str], event: EventFile = club_race) -> CommandResult {
  run_drawing(event.with_private(names), 46)
}

test "a private runner is shown by their initials" with scenarios {
  with_tool(() => {
    lists = club_race_lists.with_rows(["18:04; H21; A; Berg Olli = B. O.; Rasti"])
    expect run_private(["Berg Olli"]) == CommandResult { stdout: lists.drawn(46) }
  })
}

test "columns are as wide as what's shown, however private runners are named" with scenarios {
  with_tool(() => {
    lists = club_race_lists.with_rows([
      "18:01; D21; B; Aho Liisa = A. L.; Korpi",
      "18:04; H21; A; Berg Olli = B. O.; Rasti",
      "18:06; H21; A; Laine Timo = L. T.; Korpi",
    ])
    expect run_private(["laine  TIMO", "Berg Olli", "Aho Liisa", "Laine Timo (Korpi)"])
      == CommandResult { stdout: lists.drawn(46) }
  })
}

test "initials keep their case and accents, and only spaces divide words" with scenarios {
  with_tool(() => {
    event = EventFile {
      ..club_race,
      runners: [
        "Öhman Åsa; Korpi; D21",
        "von Essen Anna-Liisa; ; D21",
        "Aho Eero; Korpi; H21",
        "Kim; Rasti; H21",
      ],
    }

    lists = Lists {
      rows: [
        "18:00; H21; A; Kim = K.; Rasti",
        "18:02; H21; A; Aho Eero; Korpi",
        "18:04; H21; A; (vacant)",
        "18:01; D21; B; Öhman Åsa = Ö. Å.; Korpi",
        "18:03; D21; B; (vacant)",
        "18:05; D21; B; von Essen Anna-Liisa = v. E. A.",
      ],
    }

    expect run_private(["Öhman Åsa", "von Essen Anna-Liisa ()", "Kim"], event)
      == CommandResult { stdout: lists.drawn(46) }
  })
}

test "a private runner's row is sorted by their full name" with scenarios {
  with_tool(() => {
    event = EventFile {
      ..club_race,
      runners: [
        "Autio Anna; Korpi; D21",
        "Aho Ville; Korpi; H21",
        "Alanen Eero; Korpi; H21",
        "Berg Olli; Rasti; H21",
      ],
    }

    lists = Lists {
      rows: [
        "18:00; H21; A; Alanen Eero; Korpi",
        "18:02; H21; A; Berg Olli; Rasti",
        "18:04; H21; A; (vacant)",
        "18:06; H21; A; Aho Ville = A. V.; Korpi",
        "18:01; D21; B; (vacant)",
        "18:03; D21; B; Autio Anna = A. A.; Korpi",
      ],
    }

    expect run_private(["Autio Anna", "Aho Ville"], event)
      == CommandResult { stdout: lists.drawn(46) }
  })
}

test "a private runner's namesake is still shown by name" with scenarios {
  with_tool(() => {
    event = EventFile {
      ..club_race,
      runners: club_race.runners.map(row => row.replace("Berg Olli", "Aho Eero")),
    }

    lists = club_race_lists.with_rows(["18:04; H21; A; Aho Eero = A. E.; Rasti"])
    expect run_private(["Aho Eero (Rasti)"], event) == CommandResult { stdout: lists.drawn(46) }
  })
}

test "a private row that isn't exactly one runner is a mistake" with scenarios {
  with_tool(() => {
    namesakes = EventFile { ..club_race, runners: ["Aho Eero; Korpi; H21", "Aho Eero; Rasti; H21"] }
    for (result, message) in [
      (
        run_private(["Aho Eero"], namesakes),
        "line 15: several runners are called Aho Eero, so write Aho Eero (club)",
      ),
      (run_private(["Berg Oli"]), "line 18: there's no Berg Oli in [runners]"),
      (run_private(["Berg Olli; Rasti"]), "line 18: a row in [private] should be: runner"),
    ] {
      expect result == CommandResult { exit_code: 1, stderr: "startlist: {message}\n" }
    }
  })
}

test "messages for the organizer have a private runner's full name" with scenarios {
  with_tool(() => {
    event = EventFile {
      ..club_race,
      runners: ["Aho Eero; Korpi; H21; 18:04", "Berg Olli; Rasti; H21; 18:05"],
    }

    expect run_private(["Berg Olli"], event) == CommandResult {
      exit_code: 1,
      stderr: "startlist: Aho Eero (fixed at 18:04) and Berg Olli (fixed at 18:05) "
        + "are within course A's interval of 2 min\n",
    }
  })
}

test "an amendment hides or shows a name, and moves nobody" with scenarios {
  with_tool(() => {
    requests: [List<Str>] = [[], ["Berg Olli"], ["Aho Eero", "Laine Timo"]]
    recognized = [
      "",
      notes(["by initials: Berg Olli (H21) at 18:04"]),
      notes(["by initials: Aho Eero (H21) at 18:00", "by initials: Laine Timo (H21) at 18:06"]),
    ]
    (was, now) = (each(0..requests.size), each(requests))
    printed = run_private(requests[was]).stdout
    expect run_keeping(club_race.with_private(now), "--from 19:00", printed) == CommandResult {
      stdout: run_private(now).stdout.replace("Drawn with seed 46", "Amended"),
      stderr: notes(["kept 5, late entries 0, withdrawn 0"]) + recognized[was],
    }
  })
}

test "a late entry has their full name, and a withdrawal what the lists showed" with scenarios {
  with_tool(() => {
    printed = run_private(["Berg Olli", "Aho Eero", "Ek Anna", "Laine Timo"]).stdout
    event = EventFile {
      first_start: "18:00",
      classes: ["h21; A"],
      runners: ["Öhman Åsa; Korpi; h21", "Aho Eero; Korpi; h21", "Laine Timo; Korpi; h21; 18:06"],
      private: ["Öhman Åsa", "Aho Eero", "Laine Timo"],
    }

    expect run_keeping(event, printed: printed).stderr == notes([
      "kept 2, late entries 1, withdrawn 3",
      "late entry: Öhman Åsa (h21) at 18:02",
      "withdrawn: Aho Liisa (D21) from 18:01",
      "withdrawn: B. O. (H21) from 18:04",
      "withdrawn: E. A. (D21) from 18:05",
      "by initials: Aho Eero (h21) at 18:00",
      "in h21, 2 runners start straight after a clubmate. One club has too many of its runners for any order to do better.",
    ])
  })
}

const private_twins_lists = twins_race_lists.with_rows([
  "11:00; H12; A; Berg Olli = B. O.; Rasti",
  "11:06; H12; A; Berg Onni = B. O.; Rasti",
])

test "a twin who gives up privacy as a private lookalike enters leaves the starts unclear"
    with scenarios {
  with_tool(() => {
    event =
      twins_race.with_runners(["Berg Otto; Rasti; H12"]).with_private(["Berg Otto", "Berg Onni"])
    expect run_keeping(event, printed: private_twins_lists.drawn(1)) == CommandResult {
      exit_code: 1,
      stderr: "startlist: the lists show only B. O. at 11:00, 11:06, so it's unclear which start, "
        + "if any, belongs to Berg Olli or Berg Onni or Berg Otto. Give each a fixed time: "
        + "their published start, or a free one if they're a late entry\n",
    }
  })
}

test "everyone who is recognized by initials alone gets a note" with scenarios {
  with_tool(() => {
    event = EventFile {
      runners: twins_race.runners.map(row => row.replace("Olli", "Otto")),
      private: ["Berg Otto", "Berg Onni"],
    }

    expect run_keeping(event, each("", "--from 11:30"), private_twins_lists.drawn(1))
      == CommandResult {
        stdout: private_twins_lists.amended(),
        stderr: notes([
          "kept 4, late entries 0, withdrawn 0",
          "by initials: Berg Onni (H12) at 11:00",
          "by initials: Berg Otto (H12) at 11:06",
        ]),
      }
  })
}

test "a private twin whose fixed time is their published one keeps it when the other withdraws"
    with scenarios {
  with_tool(() => {
    event = twins_race
      .without("Berg Olli")
      .without("Berg Onni")
      .with_runners(["Berg Onni; Rasti; H12; 11:06"])
      .with_private(["Berg Onni"])
    expect run_keeping(event, printed: private_twins_lists.drawn(1)) == CommandResult {
      stdout: private_twins_lists.with_rows(["11:00; H12; A; (vacant)"]).amended(),
      stderr: notes(["kept 3, late entries 0, withdrawn 1", "withdrawn: B. O. (H12) from 11:00"]),
    }
  })
}

// Rows of initials have Myller first. Once they're named, the two sort alike and go by time.
test "lookalikes whose names sort alike give up privacy, and keep their own starts" with scenarios {
  with_tool(() => {
    event = EventFile {
      runners: ["Müller Otto; Rasti; H12", "Myller Otto; Rasti; H12", "Aho Eero; Suunta; H12"],
    }

    lists = Lists {
      rows: [
        "11:00; H12; A; Müller Otto = M. O.; Rasti",
        "11:02; H12; A; Aho Eero; Suunta",
        "11:04; H12; A; Myller Otto = M. O.; Rasti",
      ],
    }

    expect run_keeping(event, printed: lists.drawn(1)) == CommandResult {
      stdout: """
        Test
        3 runners and 0 vacancies, starting from 11:00 to 11:04. Amended.

        BY MINUTE

        11:00  H12  course A  Müller Otto  Rasti

        11:02  H12  course A  Aho Eero     Suunta

        11:04  H12  course A  Myller Otto  Rasti

        BY CLUB

        Rasti
        11:00  H12  course A  Müller Otto
        11:04  H12  course A  Myller Otto

        Suunta
        11:02  H12  course A  Aho Eero

        """,
      stderr: notes([
        "kept 3, late entries 0, withdrawn 0",
        "by initials: Müller Otto (H12) at 11:00",
        "by initials: Myller Otto (H12) at 11:04",
      ]),
    }
  })
}
