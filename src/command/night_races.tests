// A --from that was read from a clock after midnight.
import server/scenarios { CommandResult, run_command }
import ../clock
import ./files { EventFile, Lists, twins_race, twins_race_lists }
import ./helpers { notes, run_keeping, start_in, with_tool }

// These start from 23:50 to 23:56.
const night_lists = Lists { rows: twins_race_lists.rows.map(row => row.replace("11:0", "23:5")) }

// Since the lists above, Niemi has entered in place of Aho.
const night_race = EventFile {
  ..twins_race.without("Aho Eero").with_runners(["Niemi Juha; Korpi; H12"]),
  first_start: "23:50",
}

test "a --from that's more than 12 hours before the first start is refused" with scenarios {
  with_tool(() => {
    for (time, suggestion) in [("0:10", "24:10"), ("0:00", "24:00"), ("11.49", "35:49")] {
      result = run_keeping(night_race, "--from {time}", night_lists.drawn(1))
      expect result.exit_code == 2 and result.stdout == "" and result.stderr.contains(suggestion)
    }
  })
}

test "a --from that's exactly 12 hours before the first start is accepted, as none is"
    with scenarios {
  with_tool(() => {
    lists = night_lists.with_rows(["23:54; H12; A; Niemi Juha; Korpi"])
    expect run_keeping(night_race, each("--from 11:50", ""), night_lists.drawn(1))
      == CommandResult {
        stdout: lists.amended(),
        stderr: notes([
          "kept 3, late entries 1, withdrawn 1",
          "late entry: Niemi Juha (H12) at 23:54",
          "withdrawn: Aho Eero (H12) from 23:54",
        ]),
      }
  })
}

test "an early --from is reported after mistakes in the event, and before those in the lists"
    with scenarios {
  with_tool(() => {
    mistake = each("Ek Ville; Suo; H99", "Ek Ville; Suo; H12; 0:20")
    expect run_keeping(
      night_race.with_runners([mistake]),
      "--from 0:10",
      night_lists.drawn(1),
    ).exit_code == 1
    expect run_keeping(night_race, "--from 0:10", printed: "").stderr.starts_with(
      "startlist: --from 00:10 is more than 12 hours before the first start, 23:50. "
        + "For a time after midnight, write 24:10"
    )
  })
}

test "fixed times that clash are reported before an early --from" with scenarios {
  with_tool(() => {
    event = EventFile {
      first_start: "23:50",
      runners: [
        "Aho Eero; Suunta; H12",
        "Berg Olli; Rasti; H12",
        "Niemi Juha; Korpi; H12; 24:10",
        "Salo Joonas; Harju; H12; 24:11",
      ],
    }

    lists = Lists { rows: ["23:50; H12; A; Aho Eero; Suunta", "23:52; H12; A; Berg Olli; Rasti"] }
    expect run_keeping(event, "--from 0:10", lists.drawn(1)) == CommandResult {
      exit_code: 1,
      stderr: "startlist: Niemi Juha (fixed at 24:10) and Salo Joonas (fixed at 24:11) "
        + "are within course A's interval of 2 min\n",
    }
  })
}

type TimeOfDay = Int where 0 <= it < 24 * 60
type UnderHalfADay = Int where 0 <= it < 12 * 60

test "an organizer who types the time on the clock never gives out a start that has passed" (
  first_start: TimeOfDay,
  elapsed: UnderHalfADay,
) with scenarios {
  with_tool(() => {
    event = EventFile { first_start: clock.show(first_start), runners: ["Aho Eero; Suunta; H12"] }
    printed = run_command("-", input: event.text()).stdout
    edited = event.with_runners(["Niemi Juha; Korpi; H12"])
    now = first_start + elapsed
    var result = run_keeping(edited, "--from {clock.show(now % (24 * 60))}", printed)
    if now >= 24 * 60 and result.exit_code == 2 {
      expect result.stderr.contains(clock.show(now))
      result = run_keeping(edited, "--from {clock.show(now)}", printed)
    }

    expect start_in(result.stdout, "Niemi")?.0 == clock.show(max(now, first_start + 2))
  })
}
