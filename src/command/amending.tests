// Amending published lists with --keep.
import server/scenarios { CommandResult, run_command, write_file }
import ./files { EventFile, Lists, club_race, club_race_lists }
import ./helpers { notes, run_keeping, with_tool }

test "lists that are amended with their own event only get a new summary" with scenarios {
  with_tool(() => {
    drawn = run_command("example.txt --seed 1")
    write_file("lists.txt", drawn.stdout)
    amended = run_command("example.txt --keep lists.txt")
    expect amended == CommandResult {
      stdout: drawn.stdout.replace("Drawn with seed 1", "Amended"),
      stderr: notes(["kept 27, late entries 0, withdrawn 0"]) + drawn.stderr,
    }

    write_file("lists.txt", amended.stdout)
    expect run_command("example.txt --keep lists.txt --from 11.30") == amended
  })
}

test "a late entry takes a vacancy, and a withdrawal leaves one" with scenarios {
  with_tool(() => {
    event = club_race.without("Ek Anna").with_runners(["Niemi Juha; Suunta; H21"])
    lists =
      club_race_lists.with_rows(["18:02; H21; A; Niemi Juha; Suunta", "18:05; D21; B; (vacant)"])
    expect run_keeping(event) == CommandResult {
      stdout: lists.amended(),
      stderr: notes([
        "kept 4, late entries 1, withdrawn 1",
        "late entry: Niemi Juha (H21) at 18:02",
        "withdrawn: Ek Anna (D21) from 18:05",
      ]),
    }
  })
}

test "a late entry passes over a vacancy next to a clubmate" with scenarios {
  with_tool(() => {
    lists = club_race_lists.with_rows(["18:08; H21; A; Koski Ari; Rasti"])
    expect run_keeping(club_race.with_runners(["Koski Ari; Rasti; H21"])) == CommandResult {
      stdout: lists.amended(),
      stderr: notes([
        "kept 5, late entries 1, withdrawn 0",
        "late entry: Koski Ari (H21) at 18:08",
      ]),
    }
  })
}

test "a late family starts apart, and not before --from" with scenarios {
  with_tool(() => {
    event = EventFile {
      ..club_race.with_runners(["Niemi Juha; Suunta; H21", "Niemi Sari; Suunta; D21"]),
      families: ["Niemi Juha; Niemi Sari; 30"],
    }

    lists = club_race_lists.with_rows([
      "18:08; H21; A; Niemi Juha; Suunta",
      "18:38; D21; B; Niemi Sari; Suunta",
    ])
    expect run_keeping(event, "--from 18:04") == CommandResult {
      stdout: lists.amended(),
      stderr: notes([
        "kept 5, late entries 2, withdrawn 0",
        "late entry: Niemi Juha (H21) at 18:08",
        "late entry: Niemi Sari (D21) at 18:38",
      ]),
    }
  })
}

test "a withdrawal from amended lists with CR LF leaves clubmates, and a note" with scenarios {
  with_tool(() => {
    event = club_race.without("Berg Olli")
    printed = club_race_lists.amended().replace("\n", "\r\n")
    lists = club_race_lists.with_rows(["18:04; H21; A; (vacant)"])
    expect run_keeping(event, printed: printed) == CommandResult {
      stdout: lists.amended(),
      stderr: notes([
        "kept 4, late entries 0, withdrawn 1",
        "withdrawn: Berg Olli (H21) from 18:04",
      ])
        + "startlist: note: in H21, 1 runner starts straight after a clubmate. "
        + "One club has too many of its runners for any order to do better.\n",
    }
  })
}

test "a runner moves to a new class, at a fixed time that displaces a vacancy" with scenarios {
  with_tool(() => {
    event = EventFile {
      ..club_race.without("Ek Anna").with_runners(["Ek Anna; Rasti; D35; 18:02"]),
      courses: club_race.courses + ["C; 31; 2"],
      classes: club_race.classes + ["D35; C; 3"],
    }

    lists = club_race_lists.with_rows(["18:02; D35; C; Ek Anna; Rasti", "18:05; D21; B; (vacant)"])
    expect run_keeping(event) == CommandResult {
      stdout: lists.amended(),
      stderr: notes([
        "kept 4, late entries 1, withdrawn 1",
        "late entry: Ek Anna (D35) at 18:02",
        "withdrawn: Ek Anna (D21) from 18:05",
      ]),
    }
  })
}

test "late entries leave the file's order to separate clubmates" with scenarios {
  with_tool(() => {
    event = club_race.with_runners(["Salo Pekka; Korpi; H21", "Niemi Juha; Suunta; H21"])
    lists = club_race_lists.with_rows([
      "18:08; H21; A; Niemi Juha; Suunta",
      "18:10; H21; A; Salo Pekka; Korpi",
    ])
    expect run_keeping(event, "--from 18:04") == CommandResult {
      stdout: lists.amended(),
      stderr: notes([
        "kept 5, late entries 2, withdrawn 0",
        "late entry: Niemi Juha (H21) at 18:08",
        "late entry: Salo Pekka (H21) at 18:10",
      ]),
    }
  })
}

test "a longer interval drops a vacancy, so a late entry gets a new minute" with scenarios {
  with_tool(() => {
    event = EventFile {
      courses: ["A; 31; 3"],
      runners: ["Aho Eero; Suunta; H12", "Berg Olli; Rasti; H12", "Niemi Juha; Korpi; H12"],
    }

    kept = Lists { rows: ["11:00; H12; A; Aho Eero; Suunta", "11:04; H12; A; Berg Olli; Rasti"] }
    printed = kept.with_rows(["11:02; H12; A; (vacant)"]).drawn(1)
    expect run_keeping(event, printed: printed) == CommandResult {
      stdout: kept.with_rows(["11:07; H12; A; Niemi Juha; Korpi"]).amended(),
      stderr: notes([
        "kept 2, late entries 1, withdrawn 0",
        "late entry: Niemi Juha (H12) at 11:07",
      ]),
    }
  })
}

test "every runner may withdraw, whatever the event's vacancy counts" with scenarios {
  with_tool(() => {
    event = EventFile { ..club_race, classes: ["H21; A", "D21; B"], runners: [] }
    expect run_keeping(event).stdout.contains("0 runners and 7 vacancies")
  })
}

test "a new family request that the published starts break is refused" with scenarios {
  with_tool(() => {
    event = EventFile { ..club_race, families: ["Aho Eero; Aho Liisa; 45"] }
    expect run_keeping(event) == CommandResult {
      exit_code: 1,
      stderr: "startlist: Aho Eero (published at 18:00) and Aho Liisa (published at 18:01) "
        + "asked to be 45 min apart\n",
    }
  })
}
