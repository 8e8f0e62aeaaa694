// A --from that was read from a clock after midnight.
import server/scenarios { CommandResult, run_command }
import ../clock
import ./files { EventFile, twins_race }
import ./helpers { notes, run_keeping, start_in, with_tool }

const night_lists = """
  Test
  4 runners and 0 vacancies, starting from 23:50 to 23:56. Drawn with seed 1.

  BY MINUTE

  23:50  H12  course A  Berg Olli  Rasti

  23:52  H12  course A  Laine Ari  Harju

  23:54  H12  course A  Aho Eero   Suunta

  23:56  H12  course A  Berg Onni  Rasti

  BY CLUB

  Harju
  23:52  H12  course A  Laine Ari

  Rasti
  23:50  H12  course A  Berg Olli
  23:56  H12  course A  Berg Onni

  Suunta
  23:54  H12  course A  Aho Eero

  """

// Since the lists above, Niemi has entered in place of Aho.
const night_race = EventFile {
  ..twins_race.without("Aho Eero").with_runners(["Niemi Juha; Korpi; H12"]),
  first_start: "23:50",
}

test "a --from that's more than 12 hours before the first start is refused" with scenarios {
  with_tool(() => {
    for (time, suggestion) in [("0:10", "24:10"), ("0:00", "24:00"), ("11.49", "35:49")] {
      result = run_keeping(night_race, "--from {time}", night_lists)
      expect result.exit_code == 2 and result.stdout == "" and result.stderr.contains(suggestion)
    }
  })
}

test "a --from that's exactly 12 hours before the first start is accepted, as none is"
    with scenarios {
  with_tool(() => {
    expect run_keeping(night_race, each("--from 11:50", ""), night_lists) == CommandResult {
      stdout: """
        Test
        4 runners and 0 vacancies, starting from 23:50 to 23:56. Amended.

        BY MINUTE

        23:50  H12  course A  Berg Olli   Rasti

        23:52  H12  course A  Laine Ari   Harju

        23:54  H12  course A  Niemi Juha  Korpi

        23:56  H12  course A  Berg Onni   Rasti

        BY CLUB

        Harju
        23:52  H12  course A  Laine Ari

        Korpi
        23:54  H12  course A  Niemi Juha

        Rasti
        23:50  H12  course A  Berg Olli
        23:56  H12  course A  Berg Onni

        """,
      stderr: notes([
        "kept 3, late entries 1, withdrawn 1",
        "late entry: Niemi Juha (H12) at 23:54",
        "withdrawn: Aho Eero (H12) from 23:54",
      ]),
    }
  })
}

test "an early --from is reported after mistakes in the event, and before those in the lists"
    with scenarios {
  with_tool(() => {
    mistake = each("Ek Ville; Suo; H99", "Ek Ville; Suo; H12; 0:20")
    expect run_keeping(night_race.with_runners([mistake]), "--from 0:10", night_lists).exit_code
      == 1
    expect run_keeping(night_race, "--from 0:10", printed: "").stderr.starts_with(
      "startlist: --from 00:10 is more than 12 hours before the first start, 23:50. "
        + "For a time after midnight, write 24:10"
    )
  })
}

type TimeOfDay = Int where 0 <= it < 24 * 60
type UnderHalfADay = Int where 0 <= it < 12 * 60

test "an organizer who types the time on the clock never gives out a start that has passed" (
  first_start: TimeOfDay,
  elapsed: UnderHalfADay,
) with scenarios {
  with_tool(() => {
    event = EventFile { first_start: clock.show(first_start), runners: ["Aho Eero; Suunta; H12"] }
    printed = run_command("-", input: event.text()).stdout
    edited = event.with_runners(["Niemi Juha; Korpi; H12"])
    now = first_start + elapsed
    var result = run_keeping(edited, "--from {clock.show(now % (24 * 60))}", printed)
    if now >= 24 * 60 and result.exit_code == 2 {
      expect result.stderr.contains(clock.show(now))
      result = run_keeping(edited, "--from {clock.show(now)}", printed)
    }

    expect start_in(result.stdout, "Niemi")?.0 == clock.show(max(now, first_start + 2))
  })
}
