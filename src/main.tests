// Wrong options, mistakes and lost output, with their exit codes. The command's other tests are in
// command/, by subject.
import unix { FakeStderr }
import server/scenarios { CommandResult, run_command, start_command }
import ./command/files { club_race, club_race_lists }
import ./command/helpers { run_keeping, tiny_event, with_tool }

test "a missing file or a wrong option" with scenarios {
  with_tool(() => {
    expect run_command("x")
      == CommandResult { exit_code: 2, stderr: "startlist: \"x\": no such file or folder\n" }
    expect run_command("").exit_code == 2
    expect run_command("example.txt --seed many").exit_code == 2
  })
}

test "unreadable lists, or a wrong option for an amendment" with scenarios {
  with_tool(() => {
    for (result, reason) in [
      (run_command("example.txt --keep x"), "\"x\": no such file"),
      (run_command("example.txt --from 11:00"), "--from needs --keep"),
      (run_keeping(club_race, "--seed 1"), "--seed can't be used with --keep"),
      (run_keeping(club_race, "--from 48:00"), "--from needs a time"),
    ] {
      expect result.exit_code == 2 and result.stdout == "" and result.stderr.contains(reason)
    }
  })
}

test "mistakes are reported with their lines, and no list is printed" with scenarios {
  with_tool(() => {
    expect run_command("-", input: "{tiny_event}\nEero;;H21\nUlla;;D12") == CommandResult {
      exit_code: 1,
      stderr: "startlist: line 10: there's no class H21 in [classes]\n"
        + "startlist: line 11: there's no class D12 in [classes]\n",
    }

    expect run_command("-", input: "") == CommandResult {
      exit_code: 1,
      stderr: "startlist: [event] needs a row such as: first start; 11:00\n",
    }
  })
}

test "lists that are cut short are refused, by their file's name" with scenarios {
  with_tool(() => {
    expect run_keeping(club_race, printed: club_race_lists.drawn(46).cut_text("18:05").0)
      == CommandResult {
        exit_code: 1,
        stderr: "startlist: lists.txt: this is cut short, since it has no list by club\n",
      }
  })
}

test "lost output isn't reported as success" with scenarios {
  with_tool(() => {
    process = start_command("example.txt")
    process.close_output()
    expect process.wait_for_exit(1m) == 3
  })
}

fn main_with_broken_stderr() -> u8 {
  with Stderr = FakeStderr { fails: true } { main() }
}

test "a lost note isn't reported as success" with scenarios {
  scenarios.run(main_with_broken_stderr, autostart: false, () => {
    expect run_command("-", input: tiny_event).exit_code == 0
    expect run_command("-", input: "{tiny_event}\nUlla Ojala; Kuusamon Kurki; D21").exit_code == 3
    expect run_keeping(club_race).exit_code == 3
  })
}
