// These tests run the real main on a simulated machine.
import unix { FakeStderr }
import server/scenarios { CommandResult, run_command, start_command, write_file }

const example: Str = embed "../example.txt"

fn with_tool(scene: fn()) {
  scenarios.run(main, autostart: false, files: [("example.txt", example)], scene)
}

const tiny_event = """
  [event]
  name; Iltarastit
  first start; 18.00
  [courses]
  A; 31; 2
  [classes]
  D21; A; 1
  [runners]
  Aino Ojala; Kuusamon Kurki; D21; 18.00
  """

test "an event on standard input" with scenarios {
  with_tool(() => {
    expect run_command("- --seed 5", input: tiny_event) == CommandResult {
      stdout: """
        Iltarastit
        1 runner and 1 vacancy, starting from 18:00 to 18:02. Drawn with seed 5.

        BY MINUTE

        18:00  D21  course A  Aino Ojala  Kuusamon Kurki

        18:02  D21  course A  (vacant)

        BY CLUB

        Kuusamon Kurki
        18:00  D21  course A  Aino Ojala

        (Vacancies for late entries)
        18:02  D21  course A  (vacant)

        """,
    }
  })
}

test "the printed seed repeats the draw, and another seed changes it" with scenarios {
  with_tool(() => {
    first = run_command("example.txt")
    (_, some(rest)) = first.stdout.cut_text("seed ") else panic("the seed is printed")
    (seed, _) = rest.cut('.')
    expect first.exit_code == 0 and run_command("example.txt --seed {seed}") == first
    expect run_command("example.txt --seed 1").stdout.lines()[2..]
      != run_command("example.txt --seed 2").stdout.lines()[2..]
  })
}

test "the organizer is told about consecutive clubmates, outside the lists" with scenarios {
  with_tool(() => {
    result = run_command("-", input: "{tiny_event}\nUlla Ojala; Kuusamon Kurki; D21")
    expect result.exit_code == 0 and not result.stdout.contains("clubmate")
    expect result.stderr
      == "startlist: note: in D21, 1 runner starts straight after a clubmate. "
        + "One club has too many of its runners for any order to do better.\n"
  })
}

test "mistakes are reported with their lines, and no list is printed" with scenarios {
  with_tool(() => {
    expect run_command("-", input: "{tiny_event}\nEero;;H21\nUlla;;D12") == CommandResult {
      exit_code: 1,
      stderr: "startlist: line 10: there's no class H21 in [classes]\n"
        + "startlist: line 11: there's no class D12 in [classes]\n",
    }

    expect run_command("-", input: "") == CommandResult {
      exit_code: 1,
      stderr: "startlist: [event] needs a row such as: first start; 11:00\n",
    }
  })
}

test "a missing file or a wrong option" with scenarios {
  with_tool(() => {
    expect run_command("x")
      == CommandResult { exit_code: 2, stderr: "startlist: \"x\": no such file or folder\n" }
    expect run_command("").exit_code == 2
    expect run_command("example.txt --seed many").exit_code == 2
  })
}

test "lost output isn't reported as success" with scenarios {
  with_tool(() => {
    process = start_command("example.txt")
    process.close_output()
    expect process.wait_for_exit(1m) == 3
  })
}

fn main_with_broken_stderr() -> u8 {
  with Stderr = FakeStderr { fails: true } { main() }
}

test "a lost note isn't reported as success" with scenarios {
  scenarios.run(main_with_broken_stderr, autostart: false, () => {
    expect run_command("-", input: tiny_event).exit_code == 0
    expect run_command("-", input: "{tiny_event}\nUlla Ojala; Kuusamon Kurki; D21").exit_code == 3
    expect run_keeping(published_event).exit_code == 3
  })
}

const published_lists = """
  Test
  5 runners and 2 vacancies, starting from 18:00 to 18:06. Drawn with seed 46.

  BY MINUTE

  18:00  H21  course A  Aho Eero    Korpi

  18:01  D21  course B  Aho Liisa   Korpi

  18:02  H21  course A  (vacant)

  18:03  D21  course B  (vacant)

  18:04  H21  course A  Berg Olli   Rasti

  18:05  D21  course B  Ek Anna     Rasti

  18:06  H21  course A  Laine Timo  Korpi

  BY CLUB

  Korpi
  18:00  H21  course A  Aho Eero
  18:01  D21  course B  Aho Liisa
  18:06  H21  course A  Laine Timo

  Rasti
  18:04  H21  course A  Berg Olli
  18:05  D21  course B  Ek Anna

  (Vacancies for late entries)
  18:02  H21  course A  (vacant)
  18:03  D21  course B  (vacant)

  """

const published_event = """
  [event]
  name; Test
  first start; 18:00
  [courses]
  A; 31; 2
  B; 31; 2
  [classes]
  H21; A; 1
  D21; B; 1
  [runners]
  Aho Eero; Korpi; H21
  Berg Olli; Rasti; H21
  Laine Timo; Korpi; H21
  Aho Liisa; Korpi; D21
  Ek Anna; Rasti; D21
  """

fn run_keeping(event: Str, options: Str = "", printed: Str = published_lists) -> CommandResult {
  write_file("event.txt", event)
  write_file("lists.txt", printed)
  run_command("event.txt --keep lists.txt {options}")
}

fn notes(lines: [Str]) -> Text { lines.map(line => "startlist: note: {line}\n").join("") }

test "a late entry takes a vacancy, and a withdrawal leaves one" with scenarios {
  with_tool(() => {
    event = published_event.replace("Ek Anna; Rasti; D21", "Niemi Juha; Suunta; H21")
    expect run_keeping(event) == CommandResult {
      stdout: """
        Test
        5 runners and 2 vacancies, starting from 18:00 to 18:06. Amended.

        BY MINUTE

        18:00  H21  course A  Aho Eero    Korpi

        18:01  D21  course B  Aho Liisa   Korpi

        18:02  H21  course A  Niemi Juha  Suunta

        18:03  D21  course B  (vacant)

        18:04  H21  course A  Berg Olli   Rasti

        18:05  D21  course B  (vacant)

        18:06  H21  course A  Laine Timo  Korpi

        BY CLUB

        Korpi
        18:00  H21  course A  Aho Eero
        18:01  D21  course B  Aho Liisa
        18:06  H21  course A  Laine Timo

        Rasti
        18:04  H21  course A  Berg Olli

        Suunta
        18:02  H21  course A  Niemi Juha

        (Vacancies for late entries)
        18:03  D21  course B  (vacant)
        18:05  D21  course B  (vacant)

        """,
      stderr: notes([
        "kept 4, late entries 1, withdrawn 1",
        "late entry: Niemi Juha (H21) at 18:02",
        "withdrawn: Ek Anna (D21) from 18:05",
      ]),
    }
  })
}

test "lists that are amended with their own event only get a new summary" with scenarios {
  with_tool(() => {
    drawn = run_command("example.txt --seed 1")
    amended = run_keeping(example, printed: drawn.stdout)
    expect amended == CommandResult {
      stdout: drawn.stdout.replace("Drawn with seed 1", "Amended"),
      stderr: notes(["kept 27, late entries 0, withdrawn 0"]) + drawn.stderr,
    }

    expect run_keeping(example, "--from 11.30", amended.stdout) == amended
  })
}

test "every runner may withdraw, whatever the event's vacancy counts" with scenarios {
  with_tool(() => {
    (event, _) = published_event.replace("; 1\n", "\n").cut_text("[runners]")
    expect run_keeping(event).stdout.contains("0 runners and 7 vacancies")
  })
}

test "a new family request that the published starts break is refused" with scenarios {
  with_tool(() => {
    expect run_keeping("{published_event}\n[families]\nAho Eero; Aho Liisa; 45") == CommandResult {
      exit_code: 1,
      stderr: "startlist: Aho Eero (published at 18:00) and Aho Liisa (published at 18:01) "
        + "asked to be 45 min apart\n",
    }
  })
}

test "lists that are cut short are refused, by their file's name" with scenarios {
  with_tool(() => {
    expect run_keeping(published_event, printed: published_lists.cut_text("18:05").0)
      == CommandResult {
        exit_code: 1,
        stderr: "startlist: lists.txt: this is cut short, since it has no list by club\n",
      }
  })
}

test "unreadable lists, or a wrong option for an amendment" with scenarios {
  with_tool(() => {
    for (result, reason) in [
      (run_command("example.txt --keep x"), "\"x\": no such file"),
      (run_command("example.txt --from 11:00"), "--from needs --keep"),
      (run_keeping(published_event, "--seed 1"), "--seed can't be used with --keep"),
      (run_keeping(published_event, "--from 48:00"), "--from needs a time"),
    ] {
      expect result.exit_code == 2 and result.stdout == "" and result.stderr.contains(reason)
    }
  })
}

test "a late entry passes over a vacancy next to a clubmate" with scenarios {
  with_tool(() => {
    expect run_keeping("{published_event}\nKoski Ari; Rasti; H21") == CommandResult {
      stdout: """
        Test
        6 runners and 2 vacancies, starting from 18:00 to 18:08. Amended.

        BY MINUTE

        18:00  H21  course A  Aho Eero    Korpi

        18:01  D21  course B  Aho Liisa   Korpi

        18:02  H21  course A  (vacant)

        18:03  D21  course B  (vacant)

        18:04  H21  course A  Berg Olli   Rasti

        18:05  D21  course B  Ek Anna     Rasti

        18:06  H21  course A  Laine Timo  Korpi

        18:08  H21  course A  Koski Ari   Rasti

        BY CLUB

        Korpi
        18:00  H21  course A  Aho Eero
        18:01  D21  course B  Aho Liisa
        18:06  H21  course A  Laine Timo

        Rasti
        18:04  H21  course A  Berg Olli
        18:05  D21  course B  Ek Anna
        18:08  H21  course A  Koski Ari

        (Vacancies for late entries)
        18:02  H21  course A  (vacant)
        18:03  D21  course B  (vacant)

        """,
      stderr: notes([
        "kept 5, late entries 1, withdrawn 0",
        "late entry: Koski Ari (H21) at 18:08",
      ]),
    }
  })
}

test "a late family starts apart, and not before --from" with scenarios {
  with_tool(() => {
    event = "{published_event}\nNiemi Juha; Suunta; H21\nNiemi Sari; Suunta; D21\n"
      + "[families]\nNiemi Juha; Niemi Sari; 30"
    expect run_keeping(event, "--from 18:04") == CommandResult {
      stdout: """
        Test
        7 runners and 2 vacancies, starting from 18:00 to 18:38. Amended.

        BY MINUTE

        18:00  H21  course A  Aho Eero    Korpi

        18:01  D21  course B  Aho Liisa   Korpi

        18:02  H21  course A  (vacant)

        18:03  D21  course B  (vacant)

        18:04  H21  course A  Berg Olli   Rasti

        18:05  D21  course B  Ek Anna     Rasti

        18:06  H21  course A  Laine Timo  Korpi

        18:08  H21  course A  Niemi Juha  Suunta

        18:38  D21  course B  Niemi Sari  Suunta

        BY CLUB

        Korpi
        18:00  H21  course A  Aho Eero
        18:01  D21  course B  Aho Liisa
        18:06  H21  course A  Laine Timo

        Rasti
        18:04  H21  course A  Berg Olli
        18:05  D21  course B  Ek Anna

        Suunta
        18:08  H21  course A  Niemi Juha
        18:38  D21  course B  Niemi Sari

        (Vacancies for late entries)
        18:02  H21  course A  (vacant)
        18:03  D21  course B  (vacant)

        """,
      stderr: notes([
        "kept 5, late entries 2, withdrawn 0",
        "late entry: Niemi Juha (H21) at 18:08",
        "late entry: Niemi Sari (D21) at 18:38",
      ]),
    }
  })
}

test "a withdrawal from amended lists with CR LF leaves clubmates, and a note" with scenarios {
  with_tool(() => {
    event = published_event.replace("Berg Olli; Rasti; H21\n", "")
    printed = published_lists.replace("Drawn with seed 46", "Amended").replace("\n", "\r\n")
    expect run_keeping(event, printed: printed) == CommandResult {
      stdout: """
        Test
        4 runners and 3 vacancies, starting from 18:00 to 18:06. Amended.

        BY MINUTE

        18:00  H21  course A  Aho Eero    Korpi

        18:01  D21  course B  Aho Liisa   Korpi

        18:02  H21  course A  (vacant)

        18:03  D21  course B  (vacant)

        18:04  H21  course A  (vacant)

        18:05  D21  course B  Ek Anna     Rasti

        18:06  H21  course A  Laine Timo  Korpi

        BY CLUB

        Korpi
        18:00  H21  course A  Aho Eero
        18:01  D21  course B  Aho Liisa
        18:06  H21  course A  Laine Timo

        Rasti
        18:05  D21  course B  Ek Anna

        (Vacancies for late entries)
        18:02  H21  course A  (vacant)
        18:04  H21  course A  (vacant)
        18:03  D21  course B  (vacant)

        """,
      stderr: notes([
        "kept 4, late entries 0, withdrawn 1",
        "withdrawn: Berg Olli (H21) from 18:04",
      ])
        + "startlist: note: in H21, 1 runner starts straight after a clubmate. "
        + "One club has too many of its runners for any order to do better.\n",
    }
  })
}

test "a runner moves to a new class, at a fixed time that displaces a vacancy" with scenarios {
  with_tool(() => {
    event = published_event.replace("Rasti; D21", "Rasti; D35; 18:02")
      + "\n[courses]\nC; 31; 2\n[classes]\nD35; C; 3"
    expect run_keeping(event) == CommandResult {
      stdout: """
        Test
        5 runners and 2 vacancies, starting from 18:00 to 18:06. Amended.

        BY MINUTE

        18:00  H21  course A  Aho Eero    Korpi

        18:01  D21  course B  Aho Liisa   Korpi

        18:02  D35  course C  Ek Anna     Rasti

        18:03  D21  course B  (vacant)

        18:04  H21  course A  Berg Olli   Rasti

        18:05  D21  course B  (vacant)

        18:06  H21  course A  Laine Timo  Korpi

        BY CLUB

        Korpi
        18:00  H21  course A  Aho Eero
        18:01  D21  course B  Aho Liisa
        18:06  H21  course A  Laine Timo

        Rasti
        18:04  H21  course A  Berg Olli
        18:02  D35  course C  Ek Anna

        (Vacancies for late entries)
        18:03  D21  course B  (vacant)
        18:05  D21  course B  (vacant)

        """,
      stderr: notes([
        "kept 4, late entries 1, withdrawn 1",
        "late entry: Ek Anna (D35) at 18:02",
        "withdrawn: Ek Anna (D21) from 18:05",
      ]),
    }
  })
}

test "late entries leave the file's order to separate clubmates" with scenarios {
  with_tool(() => {
    event = "{published_event}\nSalo Pekka; Korpi; H21\nNiemi Juha; Suunta; H21"
    expect run_keeping(event, "--from 18:04") == CommandResult {
      stdout: """
        Test
        7 runners and 2 vacancies, starting from 18:00 to 18:10. Amended.

        BY MINUTE

        18:00  H21  course A  Aho Eero    Korpi

        18:01  D21  course B  Aho Liisa   Korpi

        18:02  H21  course A  (vacant)

        18:03  D21  course B  (vacant)

        18:04  H21  course A  Berg Olli   Rasti

        18:05  D21  course B  Ek Anna     Rasti

        18:06  H21  course A  Laine Timo  Korpi

        18:08  H21  course A  Niemi Juha  Suunta

        18:10  H21  course A  Salo Pekka  Korpi

        BY CLUB

        Korpi
        18:00  H21  course A  Aho Eero
        18:01  D21  course B  Aho Liisa
        18:06  H21  course A  Laine Timo
        18:10  H21  course A  Salo Pekka

        Rasti
        18:04  H21  course A  Berg Olli
        18:05  D21  course B  Ek Anna

        Suunta
        18:08  H21  course A  Niemi Juha

        (Vacancies for late entries)
        18:02  H21  course A  (vacant)
        18:03  D21  course B  (vacant)

        """,
      stderr: notes([
        "kept 5, late entries 2, withdrawn 0",
        "late entry: Niemi Juha (H21) at 18:08",
        "late entry: Salo Pekka (H21) at 18:10",
      ]),
    }
  })
}

// Draws the event above with these runners, or else its own.
fn run_private(private: Str, runners: [Str] = []) -> CommandResult {
  (setup, _) = published_event.cut_text("[runners]")
  event = if runners.is_empty() {
    "{published_event}"
  } else {
    "{setup}[runners]\n{runners.join("\n")}"
  }

  run_command("- --seed 46", input: "{event}\n[families]\n[private]\n{private}\n")
}

test "a private runner is shown by their initials" with scenarios {
  with_tool(() => {
    expect run_private("Berg Olli") == CommandResult {
      stdout: """
        Test
        5 runners and 2 vacancies, starting from 18:00 to 18:06. Drawn with seed 46.

        BY MINUTE

        18:00  H21  course A  Aho Eero    Korpi

        18:01  D21  course B  Aho Liisa   Korpi

        18:02  H21  course A  (vacant)

        18:03  D21  course B  (vacant)

        18:04  H21  course A  B. O.       Rasti

        18:05  D21  course B  Ek Anna     Rasti

        18:06  H21  course A  Laine Timo  Korpi

        BY CLUB

        Korpi
        18:00  H21  course A  Aho Eero
        18:01  D21  course B  Aho Liisa
        18:06  H21  course A  Laine Timo

        Rasti
        18:04  H21  course A  B. O.
        18:05  D21  course B  Ek Anna

        (Vacancies for late entries)
        18:02  H21  course A  (vacant)
        18:03  D21  course B  (vacant)

        """,
    }
  })
}

test "columns are as wide as what's shown, however private runners are named" with scenarios {
  with_tool(() => {
    expect run_private("laine  TIMO\nBerg Olli\nAho Liisa\nLaine Timo (Korpi)") == CommandResult {
      stdout: """
        Test
        5 runners and 2 vacancies, starting from 18:00 to 18:06. Drawn with seed 46.

        BY MINUTE

        18:00  H21  course A  Aho Eero  Korpi

        18:01  D21  course B  A. L.     Korpi

        18:02  H21  course A  (vacant)

        18:03  D21  course B  (vacant)

        18:04  H21  course A  B. O.     Rasti

        18:05  D21  course B  Ek Anna   Rasti

        18:06  H21  course A  L. T.     Korpi

        BY CLUB

        Korpi
        18:00  H21  course A  Aho Eero
        18:01  D21  course B  A. L.
        18:06  H21  course A  L. T.

        Rasti
        18:04  H21  course A  B. O.
        18:05  D21  course B  Ek Anna

        (Vacancies for late entries)
        18:02  H21  course A  (vacant)
        18:03  D21  course B  (vacant)

        """,
    }
  })
}

test "initials keep their case and accents, and only spaces divide words" with scenarios {
  with_tool(() => {
    runners = [
      "Öhman Åsa; Korpi; D21",
      "von Essen Anna-Liisa; ; D21",
      "Aho Eero; Korpi; H21",
      "Kim; Rasti; H21",
    ]
    expect run_private("Öhman Åsa\nvon Essen Anna-Liisa ()\nKim", runners) == CommandResult {
      stdout: """
        Test
        4 runners and 2 vacancies, starting from 18:00 to 18:05. Drawn with seed 46.

        BY MINUTE

        18:00  H21  course A  K.        Rasti

        18:01  D21  course B  Ö. Å.     Korpi

        18:02  H21  course A  Aho Eero  Korpi

        18:03  D21  course B  (vacant)

        18:04  H21  course A  (vacant)

        18:05  D21  course B  v. E. A.

        BY CLUB

        Korpi
        18:02  H21  course A  Aho Eero
        18:01  D21  course B  Ö. Å.

        Rasti
        18:00  H21  course A  K.

        (No club)
        18:05  D21  course B  v. E. A.

        (Vacancies for late entries)
        18:04  H21  course A  (vacant)
        18:03  D21  course B  (vacant)

        """,
    }
  })
}

test "a private runner's row is sorted by their full name" with scenarios {
  with_tool(() => {
    runners = [
      "Autio Anna; Korpi; D21",
      "Aho Ville; Korpi; H21",
      "Alanen Eero; Korpi; H21",
      "Berg Olli; Rasti; H21",
    ]
    expect run_private("Autio Anna\nAho Ville", runners) == CommandResult {
      stdout: """
        Test
        4 runners and 2 vacancies, starting from 18:00 to 18:06. Drawn with seed 46.

        BY MINUTE

        18:00  H21  course A  Alanen Eero  Korpi

        18:01  D21  course B  (vacant)

        18:02  H21  course A  Berg Olli    Rasti

        18:03  D21  course B  A. A.        Korpi

        18:04  H21  course A  (vacant)

        18:06  H21  course A  A. V.        Korpi

        BY CLUB

        Korpi
        18:06  H21  course A  A. V.
        18:00  H21  course A  Alanen Eero
        18:03  D21  course B  A. A.

        Rasti
        18:02  H21  course A  Berg Olli

        (Vacancies for late entries)
        18:04  H21  course A  (vacant)
        18:01  D21  course B  (vacant)

        """,
    }
  })
}

test "a private runner's namesake is still shown by name" with scenarios {
  with_tool(() => {
    runners = [
      "Aho Eero; Korpi; H21",
      "Aho Eero; Rasti; H21",
      "Laine Timo; Korpi; H21",
      "Aho Liisa; Korpi; D21",
      "Ek Anna; Rasti; D21",
    ]
    expect run_private("Aho Eero (Rasti)", runners) == CommandResult {
      stdout: """
        Test
        5 runners and 2 vacancies, starting from 18:00 to 18:06. Drawn with seed 46.

        BY MINUTE

        18:00  H21  course A  Aho Eero    Korpi

        18:01  D21  course B  Aho Liisa   Korpi

        18:02  H21  course A  (vacant)

        18:03  D21  course B  (vacant)

        18:04  H21  course A  A. E.       Rasti

        18:05  D21  course B  Ek Anna     Rasti

        18:06  H21  course A  Laine Timo  Korpi

        BY CLUB

        Korpi
        18:00  H21  course A  Aho Eero
        18:01  D21  course B  Aho Liisa
        18:06  H21  course A  Laine Timo

        Rasti
        18:04  H21  course A  A. E.
        18:05  D21  course B  Ek Anna

        (Vacancies for late entries)
        18:02  H21  course A  (vacant)
        18:03  D21  course B  (vacant)

        """,
    }
  })
}

test "a private row that isn't exactly one runner is a mistake" with scenarios {
  with_tool(() => {
    namesakes = ["Aho Eero; Korpi; H21", "Aho Eero; Rasti; H21"]
    for (result, message) in [
      (
        run_private("Aho Eero", namesakes),
        "line 15: several runners are called Aho Eero, so write Aho Eero (club)",
      ),
      (run_private("Berg Oli"), "line 18: there's no Berg Oli in [runners]"),
      (run_private("Berg Olli; Rasti"), "line 18: a row in [private] should be: runner"),
    ] {
      expect result == CommandResult { exit_code: 1, stderr: "startlist: {message}\n" }
    }
  })
}

test "messages for the organizer have a private runner's full name" with scenarios {
  with_tool(() => {
    runners = ["Aho Eero; Korpi; H21; 18:04", "Berg Olli; Rasti; H21; 18:05"]
    expect run_private("Berg Olli", runners) == CommandResult {
      exit_code: 1,
      stderr: "startlist: Aho Eero (fixed at 18:04) and Berg Olli (fixed at 18:05) "
        + "are within course A's interval of 2 min\n",
    }
  })
}

test "an amendment hides or shows a name, and moves nobody" with scenarios {
  with_tool(() => {
    requests = ["", "Berg Olli", "Aho Eero\nLaine Timo"]
    recognized = [
      "",
      notes(["by initials: Berg Olli (H21) at 18:04"]),
      notes(["by initials: Aho Eero (H21) at 18:00", "by initials: Laine Timo (H21) at 18:06"]),
    ]
    (was, now) = (each(0..requests.size), each(requests))
    printed = run_private(requests[was]).stdout
    expect run_keeping("{published_event}\n[private]\n{now}", "--from 19:00", printed)
      == CommandResult {
        stdout: run_private(now).stdout.replace("Drawn with seed 46", "Amended"),
        stderr: notes(["kept 5, late entries 0, withdrawn 0"]) + recognized[was],
      }
  })
}

// Two of the host club's helpers run late, at fixed times.
const helpers_event = """
  [event]
  name; Test
  first start; 11:00
  [courses]
  A; 31; 2
  B; 32; 2
  [classes]
  H12; A; 0
  D21; B; 0
  [runners]
  Niemi Juha; Rasti; H12; 14:00
  Ojala Aino; Rasti; D21; 14:05
  """

fn run_with_helpers(runners: Str) -> CommandResult {
  run_command("- --seed 3", input: helpers_event.replace("[runners]", "[runners]\n{runners}"))
}

test "nobody waits until after the helpers for nothing" with scenarios {
  with_tool(() => {
    runners = "Aho Eero; Suunta; H12\nBerg Olli; Suunta; H12; 11:04\nLaine Ari; Harju; H12"
    expect run_with_helpers(runners) == CommandResult {
      stdout: """
        Test
        5 runners and 0 vacancies, starting from 11:00 to 14:05. Drawn with seed 3.

        BY MINUTE

        11:00  H12  course A  Aho Eero    Suunta

        11:02  H12  course A  Laine Ari   Harju

        11:04  H12  course A  Berg Olli   Suunta

        14:00  H12  course A  Niemi Juha  Rasti

        14:05  D21  course B  Ojala Aino  Rasti

        BY CLUB

        Harju
        11:02  H12  course A  Laine Ari

        Rasti
        14:00  H12  course A  Niemi Juha
        14:05  D21  course B  Ojala Aino

        Suunta
        11:00  H12  course A  Aho Eero
        11:04  H12  course A  Berg Olli

        """,
    }
  })
}

test "a runner waits until after a helper who separates them from a clubmate" with scenarios {
  with_tool(() => {
    runners = "Aho Eero; Suunta; H12; 11:00\nBerg Olli; Suunta; H12"
    expect run_with_helpers(runners) == CommandResult {
      stdout: """
        Test
        4 runners and 0 vacancies, starting from 11:00 to 14:05. Drawn with seed 3.

        BY MINUTE

        11:00  H12  course A  Aho Eero    Suunta

        14:00  H12  course A  Niemi Juha  Rasti

        14:02  H12  course A  Berg Olli   Suunta

        14:05  D21  course B  Ojala Aino  Rasti

        BY CLUB

        Rasti
        14:00  H12  course A  Niemi Juha
        14:05  D21  course B  Ojala Aino

        Suunta
        11:00  H12  course A  Aho Eero
        14:02  H12  course A  Berg Olli

        """,
    }
  })
}

// Berg Olli has 11:00, and Berg Onni 11:06.
const twins_lists = """
  Test
  4 runners and 0 vacancies, starting from 11:00 to 11:06. Drawn with seed 1.

  BY MINUTE

  11:00  H12  course A  B. O.      Rasti

  11:02  H12  course A  Laine Ari  Harju

  11:04  H12  course A  Aho Eero   Suunta

  11:06  H12  course A  B. O.      Rasti

  BY CLUB

  Harju
  11:02  H12  course A  Laine Ari

  Rasti
  11:00  H12  course A  B. O.
  11:06  H12  course A  B. O.

  Suunta
  11:04  H12  course A  Aho Eero

  """

// Returns an event whose only class is H12. The rows are separated by commas.
fn h12_event(runners: Str, private: Str = "", first_start: Str = "11:00") -> Text {
  rows = "[event],name; Test,first start; {first_start},[courses],A; 31; 2,[classes],H12; A; 0,"
    + "[runners],{runners.replace(",", "; H12,")}; H12,[families],[private],{private}"
  rows.replace(",", "\n")
}

test "a twin who gives up privacy as a private lookalike enters leaves the starts unclear"
    with scenarios {
  with_tool(() => {
    runners = "Berg Olli; Rasti,Berg Onni; Rasti,Aho Eero; Suunta,Laine Ari; Harju,Berg Otto; Rasti"
    expect run_keeping(h12_event(runners, "Berg Otto,Berg Onni"), printed: twins_lists)
      == CommandResult {
        exit_code: 1,
        stderr: "startlist: the lists show only B. O. at 11:00, 11:06, so it's unclear which start, "
          + "if any, belongs to Berg Olli or Berg Onni or Berg Otto. Give each a fixed time: "
          + "their published start, or a free one if they're a late entry\n",
      }
  })
}

test "everyone who is recognized by initials alone gets a note" with scenarios {
  with_tool(() => {
    runners = "Berg Otto; Rasti,Berg Onni; Rasti,Aho Eero; Suunta,Laine Ari; Harju"
    event = h12_event(runners, "Berg Otto,Berg Onni")
    expect run_keeping(event, each("", "--from 11:30"), twins_lists) == CommandResult {
      stdout: twins_lists.replace("Drawn with seed 1", "Amended"),
      stderr: notes([
        "kept 4, late entries 0, withdrawn 0",
        "by initials: Berg Onni (H12) at 11:00",
        "by initials: Berg Otto (H12) at 11:06",
      ]),
    }
  })
}

const named_twins_lists = """
  Test
  4 runners and 0 vacancies, starting from 11:00 to 11:06. Drawn with seed 1.

  BY MINUTE

  11:00  H12  course A  Berg Olli  Rasti

  11:02  H12  course A  Laine Ari  Harju

  11:04  H12  course A  Aho Eero   Suunta

  11:06  H12  course A  Berg Onni  Rasti

  BY CLUB

  Harju
  11:02  H12  course A  Laine Ari

  Rasti
  11:00  H12  course A  Berg Olli
  11:06  H12  course A  Berg Onni

  Suunta
  11:04  H12  course A  Aho Eero

  """

test "another race's lists give a note for every runner of both" with scenarios {
  with_tool(() => {
    event = h12_event("Salo Joonas; Korpi,Ek Ville; Suo")
    expect run_keeping(event, printed: named_twins_lists) == CommandResult {
      stdout: """
        Test
        2 runners and 2 vacancies, starting from 11:00 to 11:06. Amended.

        BY MINUTE

        11:00  H12  course A  Salo Joonas  Korpi

        11:02  H12  course A  Ek Ville     Suo

        11:04  H12  course A  (vacant)

        11:06  H12  course A  (vacant)

        BY CLUB

        Korpi
        11:00  H12  course A  Salo Joonas

        Suo
        11:02  H12  course A  Ek Ville

        (Vacancies for late entries)
        11:04  H12  course A  (vacant)
        11:06  H12  course A  (vacant)

        """,
      stderr: notes([
        "kept 0, late entries 2, withdrawn 4",
        "late entry: Salo Joonas (H12) at 11:00",
        "late entry: Ek Ville (H12) at 11:02",
        "withdrawn: Berg Olli (H12) from 11:00",
        "withdrawn: Laine Ari (H12) from 11:02",
        "withdrawn: Aho Eero (H12) from 11:04",
        "withdrawn: Berg Onni (H12) from 11:06",
      ]),
    }
  })
}

// How one runner is entered in a version of the event. A fixed time is after all the others.
type Entered = absent | named | private | in_other_class | in_other_club | fixed

const cast: [Str] = ["Berg Olli", "Berg Onni", "Blom Oskar", "Aho Eero", "Laine Ari"]

fn event_of_cast(entered: [Entered], is_public: Bool) -> Text {
  var runners = "Ek Anna; Suo; H12\n", private = ""
  for at, how in entered {
    if how is :absent { continue }
    club = if how is :in_other_club { "Korpi" } else { "Rasti" }
    class = if how is :in_other_class { "H14" } else { "H12" }
    runners += "{cast[at]}; {club}; {class}; {if how is :fixed { "12:{at}0" } else { "" }}\n"
    if how is :private and not is_public { private += "{cast[at]}\n" }
  }

  "[event]\nfirst start; 11:00\n[courses]\nA; 31; 2\n[classes]\nH12; A; 1\nH14; A\n"
    + "[runners]\n{runners}[private]\n{private}"
}

// Returns the time and class of this runner's row.
fn start_in(printed: Str, name: Str) -> (Text, Text)? {
  words = (try printed.lines().first_where(line => line.contains(name))).words().list()
  (words[0], words[1])
}

test "whatever the edits, a note names each runner who gets a new start or loses one" (
  was: [Entered; 5],
  now: [Entered; 5],
  seed: u8,
) with scenarios {
  with_tool(() => {
    before = run_command("- --seed {seed}", input: event_of_cast(was, true)).stdout
    printed = run_command("- --seed {seed}", input: event_of_cast(was, false)).stdout
    amended = run_keeping(event_of_cast(now, false), printed: printed)
    if amended.exit_code == 1 and amended.stderr.contains("it's unclear") { return }
    after = run_keeping(event_of_cast(now, true), printed: amended.stdout).stdout

    told = amended.stderr
    (late, withdrawn) = (told.count("late entry: "), told.count("withdrawn: "))
    kept = 1 + now.count(how => how is not :absent) - late
    expect kept + withdrawn == 1 + was.count(how => how is not :absent)
    expect told.starts_with(notes(["kept {kept}, late entries {late}, withdrawn {withdrawn}"]))
    for at, name in cast {
      if start_in(before, name) == start_in(after, name) { continue }
      if start_in(after, name) is some((time, class)) {
        expect told.contains(": {name} ({class}) at {time}\n")
      }

      if start_in(before, name) is some((time, class)) and was[at] is not :private {
        expect told.contains("withdrawn: {name} ({class}) from {time}\n")
      }
    }
  })
}

test "a late entry has their full name, and a withdrawal what the lists showed" with scenarios {
  with_tool(() => {
    printed = run_private("Berg Olli\nAho Eero\nEk Anna\nLaine Timo").stdout
    runners = "Öhman Åsa; Korpi; h21\nAho Eero; Korpi; h21\nLaine Timo; Korpi; h21; 18:06"
    event = "[event]\nfirst start; 18:00\n[courses]\nA; 31; 2\n[classes]\nh21; A\n"
      + "[runners]\n{runners}\n[private]\nÖhman Åsa\nAho Eero\nLaine Timo"
    expect run_keeping(event, printed: printed).stderr == notes([
      "kept 2, late entries 1, withdrawn 3",
      "late entry: Öhman Åsa (h21) at 18:02",
      "withdrawn: Aho Liisa (D21) from 18:01",
      "withdrawn: B. O. (H21) from 18:04",
      "withdrawn: E. A. (D21) from 18:05",
      "by initials: Aho Eero (h21) at 18:00",
      "in h21, 2 runners start straight after a clubmate. One club has too many of its runners for any order to do better.",
    ])
  })
}

test "a control character in the lists doesn't reach the terminal" with scenarios {
  with_tool(() => {
    printed = published_lists.replace("Ek Anna", "Ek\u{1b}[2J")
    expect run_keeping(published_event, printed: printed).stderr
      .contains("withdrawn: Ek\u{fffd}[2J (D21)")
  })
}

const night_lists = """
  Test
  4 runners and 0 vacancies, starting from 23:50 to 23:56. Drawn with seed 1.

  BY MINUTE

  23:50  H12  course A  Berg Olli  Rasti

  23:52  H12  course A  Laine Ari  Harju

  23:54  H12  course A  Aho Eero   Suunta

  23:56  H12  course A  Berg Onni  Rasti

  BY CLUB

  Harju
  23:52  H12  course A  Laine Ari

  Rasti
  23:50  H12  course A  Berg Olli
  23:56  H12  course A  Berg Onni

  Suunta
  23:54  H12  course A  Aho Eero

  """

fn run_at_night(options: Str, more_rows: Str = "", printed: Str = night_lists) -> CommandResult {
  runners = "Berg Olli; Rasti,Berg Onni; Rasti,Laine Ari; Harju,Niemi Juha; Korpi"
  run_keeping(h12_event(runners, first_start: "23:50") + more_rows, options, printed)
}

test "a --from that's more than 12 hours before the first start is refused" with scenarios {
  with_tool(() => {
    for (time, suggestion) in [("0:10", "24:10"), ("0:00", "24:00"), ("11.49", "35:49")] {
      result = run_at_night("--from {time}")
      expect result.exit_code == 2 and result.stdout == "" and result.stderr.contains(suggestion)
    }
  })
}

test "a --from that's exactly 12 hours before the first start is accepted, as none is"
    with scenarios {
  with_tool(() => {
    expect run_at_night(each("--from 11:50", "")) == CommandResult {
      stdout: """
        Test
        4 runners and 0 vacancies, starting from 23:50 to 23:56. Amended.

        BY MINUTE

        23:50  H12  course A  Berg Olli   Rasti

        23:52  H12  course A  Laine Ari   Harju

        23:54  H12  course A  Niemi Juha  Korpi

        23:56  H12  course A  Berg Onni   Rasti

        BY CLUB

        Harju
        23:52  H12  course A  Laine Ari

        Korpi
        23:54  H12  course A  Niemi Juha

        Rasti
        23:50  H12  course A  Berg Olli
        23:56  H12  course A  Berg Onni

        """,
      stderr: notes([
        "kept 3, late entries 1, withdrawn 1",
        "late entry: Niemi Juha (H12) at 23:54",
        "withdrawn: Aho Eero (H12) from 23:54",
      ]),
    }
  })
}

test "an early --from is reported after mistakes in the event, and before those in the lists"
    with scenarios {
  with_tool(() => {
    mistake = each("Ek Ville; Suo; H99", "Ek Ville; Suo; H12; 0:20")
    expect run_at_night("--from 0:10", "[runners]\n{mistake}").exit_code == 1
    expect run_at_night("--from 0:10", printed: "").stderr.starts_with(
      "startlist: --from 00:10 is more than 12 hours before the first start, 23:50. "
        + "For a time after midnight, write 24:10"
    )
  })
}

type TimeOfDay = Int where 0 <= it < 24 * 60
type UnderHalfADay = Int where 0 <= it < 12 * 60

test "an organizer who types the time on the clock never gives out a start that has passed" (
  first_start: TimeOfDay,
  elapsed: UnderHalfADay,
) with scenarios {
  with_tool(() => {
    event = h12_event("Aho Eero; Suunta", first_start: clock.show(first_start))
    printed = run_command("-", input: event).stdout
    edited = "{event}[runners]\nNiemi Juha; Korpi; H12"
    now = first_start + elapsed
    var result = run_keeping(edited, "--from {clock.show(now % (24 * 60))}", printed)
    if now >= 24 * 60 and result.exit_code == 2 {
      expect result.stderr.contains(clock.show(now))
      result = run_keeping(edited, "--from {clock.show(now)}", printed)
    }

    expect start_in(result.stdout, "Niemi")?.0 == clock.show(max(now, first_start + 2))
  })
}

test "a Turkish name that's now written in capitals keeps its start" with scenarios {
  with_tool(() => {
    printed = """
      Test
      3 runners and 1 vacancy, starting from 11:00 to 11:06. Drawn with seed 1.

      BY MINUTE

      11:00  H12  course A  Berg Olli    Rasti

      11:02  H12  course A  (vacant)

      11:04  H12  course A  Aho Eero     Suunta

      11:06  H12  course A  Yılmaz Emre  Korpi

      BY CLUB

      Korpi
      11:06  H12  course A  Yılmaz Emre

      Rasti
      11:00  H12  course A  Berg Olli

      Suunta
      11:04  H12  course A  Aho Eero

      (Vacancies for late entries)
      11:02  H12  course A  (vacant)

      """
    event =
      h12_event("Berg Olli; Rasti,Aho Eero; Suunta,YILMAZ Emre; Korpi").replace("A; 0", "A; 1")
    expect run_keeping(event, printed: printed) == CommandResult {
      stdout: printed.replace("Drawn with seed 1", "Amended").replace("Yılmaz", "YILMAZ"),
      stderr: notes(["kept 3, late entries 0, withdrawn 0"]),
    }
  })
}

// Every kind of name has the letter, and so do a private runner's initials. `defined` is how it's
// written where a name is introduced, and `used` where it's referred to.
fn event_with_letter(defined: Str, used: Str) -> Text {
  rows = [
    "[event]\nfirst start; 11:00\n[courses]\nA{defined}; 31; 2\n[classes]\nH{defined}; A{used}; 1",
    "[runners]\nEk{defined}; Suo{defined}; H{used}\n{defined}sa Eero; Suo{used}; H{used}",
    "[families]\nEk{used} (Suo{used}); {used}sa Eero; 2\n[private]\n{used}sa Eero",
  ]
  rows.join("\n")
}

test "the forms of a letter all match each other, wherever names match" with scenarios {
  with_tool(() => {
    forms =
      each("i I ı İ I\u{307} i\u{307}", "í Í ı\u{301}", "ä Ä a\u{308}", "σ ς Σ").words().list()
    (was, now) = (each(forms), each(forms))
    drawn = run_command("- --seed 1", input: event_with_letter(was, now))
    expect drawn.exit_code == 0
      and drawn.stderr.contains("1 runner starts straight after a clubmate")

    amended = run_keeping(event_with_letter(now, was), printed: drawn.stdout)
    expect amended.stderr.starts_with(notes(["kept 2, late entries 0, withdrawn 0"]))
    expect amended.stdout.contains("2 runners and 1 vacancy")

    twice = "{event_with_letter(was, was)}\n[runners]\nEk{now}; Suo{now}; H{now}"
    expect run_command("-", input: twice).stderr.contains("is already entered")
  })
}
