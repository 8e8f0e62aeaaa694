// The notes in which an amendment says what it did.
import server/scenarios { CommandResult }
import ./files { EventFile, Lists, club_race, club_race_lists, twins_race_lists }
import ./helpers { notes, run_drawing, run_keeping, start_in, with_tool }

test "another race's lists give a note for every runner of both" with scenarios {
  with_tool(() => {
    event = EventFile { runners: ["Salo Joonas; Korpi; H12", "Ek Ville; Suo; H12"] }
    lists = Lists {
      rows: [
        "11:00; H12; A; Salo Joonas; Korpi",
        "11:02; H12; A; Ek Ville; Suo",
        "11:04; H12; A; (vacant)",
        "11:06; H12; A; (vacant)",
      ],
    }

    expect run_keeping(event, printed: twins_race_lists.drawn(1)) == CommandResult {
      stdout: lists.amended(),
      stderr: notes([
        "kept 0, late entries 2, withdrawn 4",
        "late entry: Salo Joonas (H12) at 11:00",
        "late entry: Ek Ville (H12) at 11:02",
        "withdrawn: Berg Olli (H12) from 11:00",
        "withdrawn: Laine Ari (H12) from 11:02",
        "withdrawn: Aho Eero (H12) from 11:04",
        "withdrawn: Berg Onni (H12) from 11:06",
      ]),
    }
  })
}

test "a control character in the lists doesn't reach the terminal" with scenarios {
  with_tool(() => {
    printed = club_race_lists.drawn(46).replace("Ek Anna", "Ek\u{1b}[2J")
    expect run_keeping(club_race, printed: printed).stderr
      .contains("withdrawn: Ek\u{fffd}[2J (D21)")
  })
}

// How one runner is entered in a version of the event. A fixed time is after all the others.
type Entered = absent | named | private | in_other_class | in_other_club | fixed

const cast: [Str] = ["Berg Olli", "Berg Onni", "Blom Oskar", "Aho Eero", "Laine Ari"]

fn event_of_cast(entered: [Entered]) -> EventFile {
  var event = EventFile { classes: ["H12; A; 1", "H14; A"], runners: ["Ek Anna; Suo; H12"] }
  for at, how in entered {
    if how is :absent { continue }
    club = if how is :in_other_club { "Korpi" } else { "Rasti" }
    class = if how is :in_other_class { "H14" } else { "H12" }
    event.runners.push("{cast[at]}; {club}; {class}; {if how is :fixed { "12:{at}0" } else { "" }}")
    if how is :private { event.private.push(cast[at]) }
  }

  event
}

test "whatever the edits, a note names each runner who gets a new start or loses one" (
  was: [Entered; 5],
  now: [Entered; 5],
  seed: u8,
) with scenarios {
  with_tool(() => {
    before = run_drawing(event_of_cast(was).with_private([]), seed).stdout
    printed = run_drawing(event_of_cast(was), seed).stdout
    amended = run_keeping(event_of_cast(now), printed: printed)
    if amended.exit_code == 1 and amended.stderr.contains("it's unclear") { return }
    after = run_keeping(event_of_cast(now).with_private([]), printed: amended.stdout).stdout

    told = amended.stderr
    (late, withdrawn) = (told.count("late entry: "), told.count("withdrawn: "))
    kept = 1 + now.count(how => how is not :absent) - late
    expect kept + withdrawn == 1 + was.count(how => how is not :absent)
    expect told.starts_with(notes(["kept {kept}, late entries {late}, withdrawn {withdrawn}"]))
    for at, name in cast {
      if start_in(before, name) == start_in(after, name) { continue }
      if start_in(after, name) is some((time, class)) {
        expect told.contains(": {name} ({class}) at {time}\n")
      }

      if start_in(before, name) is some((time, class)) and was[at] is not :private {
        expect told.contains("withdrawn: {name} ({class}) from {time}\n")
      }
    }
  })
}
