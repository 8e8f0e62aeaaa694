// These tests run the real main on a simulated machine.
import unix { FakeStderr }
import server/scenarios { CommandResult, run_command, start_command }

const example: Str = embed "../example.txt"

fn with_tool(scene: fn()) {
  scenarios.run(main, autostart: false, files: [("example.txt", example)], scene)
}

const tiny_event = """
  [event]
  name; Iltarastit
  first start; 18.00
  [courses]
  A; 31; 2
  [classes]
  D21; A; 1
  [runners]
  Aino Ojala; Kuusamon Kurki; D21; 18.00
  """

test "an event on standard input" with scenarios {
  with_tool(() => {
    expect run_command("- --seed 5", input: tiny_event) == CommandResult {
      stdout: """
        Iltarastit
        1 runner and 1 vacancy, starting from 18:00 to 18:02. Drawn with seed 5.

        BY MINUTE

        18:00  D21  course A  Aino Ojala  Kuusamon Kurki

        18:02  D21  course A  (vacant)

        BY CLUB

        Kuusamon Kurki
        18:00  D21  course A  Aino Ojala

        (Vacancies for late entries)
        18:02  D21  course A  (vacant)

        """,
    }
  })
}

test "the printed seed repeats the draw, and another seed changes it" with scenarios {
  with_tool(() => {
    first = run_command("example.txt")
    (_, some(rest)) = first.stdout.cut_text("seed ") else panic("the seed is printed")
    (seed, _) = rest.cut('.')
    expect first.exit_code == 0 and run_command("example.txt --seed {seed}") == first
    expect run_command("example.txt --seed 1").stdout.lines()[2..]
      != run_command("example.txt --seed 2").stdout.lines()[2..]
  })
}

test "the organizer is told about consecutive clubmates, outside the lists" with scenarios {
  with_tool(() => {
    result = run_command("-", input: "{tiny_event}\nUlla Ojala; Kuusamon Kurki; D21")
    expect result.exit_code == 0 and not result.stdout.contains("clubmate")
    expect result.stderr
      == "startlist: note: in D21, 1 runner starts straight after a clubmate. "
        + "One club has too many of its runners for any order to do better.\n"
  })
}

test "mistakes are reported with their lines, and no list is printed" with scenarios {
  with_tool(() => {
    expect run_command("-", input: "{tiny_event}\nEero;;H21\nUlla;;D12") == CommandResult {
      exit_code: 1,
      stderr: "startlist: line 10: there's no class H21 in [classes]\n"
        + "startlist: line 11: there's no class D12 in [classes]\n",
    }

    expect run_command("-", input: "") == CommandResult {
      exit_code: 1,
      stderr: "startlist: [event] needs a row such as: first start; 11:00\n",
    }
  })
}

test "a missing file or a wrong option" with scenarios {
  with_tool(() => {
    expect run_command("x")
      == CommandResult { exit_code: 2, stderr: "startlist: \"x\": no such file or folder\n" }
    expect run_command("").exit_code == 2
    expect run_command("example.txt --seed many").exit_code == 2
  })
}

test "lost output isn't reported as success" with scenarios {
  with_tool(() => {
    process = start_command("example.txt")
    process.close_output()
    expect process.wait_for_exit(1m) == 3
  })
}

fn main_with_broken_stderr() -> u8 {
  with Stderr = FakeStderr { fails: true } { main() }
}

test "a lost note isn't reported as success" with scenarios {
  scenarios.run(main_with_broken_stderr, autostart: false, () => {
    expect run_command("-", input: tiny_event).exit_code == 0
    expect run_command("-", input: "{tiny_event}\nUlla Ojala; Kuusamon Kurki; D21").exit_code == 3
  })
}
