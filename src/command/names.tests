// Names that match though they are written differently.
import server/scenarios { CommandResult, run_command }
import ./files { EventFile, Lists }
import ./helpers { notes, run_drawing, run_keeping, with_tool }

test "a Turkish name that's now written in capitals keeps its start" with scenarios {
  with_tool(() => {
    lists = Lists {
      rows: [
        "11:00; H12; A; Berg Olli; Rasti",
        "11:02; H12; A; (vacant)",
        "11:04; H12; A; Aho Eero; Suunta",
        "11:06; H12; A; Yılmaz Emre; Korpi",
      ],
    }

    event = EventFile {
      classes: ["H12; A; 1"],
      runners: ["Berg Olli; Rasti; H12", "Aho Eero; Suunta; H12", "YILMAZ Emre; Korpi; H12"],
    }

    expect run_keeping(event, printed: lists.drawn(1)) == CommandResult {
      stdout: lists.amended().replace("Yılmaz", "YILMAZ"),
      stderr: notes(["kept 3, late entries 0, withdrawn 0"]),
    }
  })
}

test "a Turkish name and its capitals in one club are a double entry" with scenarios {
  with_tool(() => {
    event = EventFile { runners: ["Kaya Sıla; Rasti; H12", "KAYA SILA; rasti; H12"] }
    expect run_drawing(event, 1) == CommandResult {
      exit_code: 1,
      stderr: "startlist: line 10: KAYA SILA is already entered on line 9. "
        + "If these are two people, add something to one name\n",
    }
  })
}

// Every kind of name has the letter, and so do a private runner's initials. `defined` is how it's
// written where a name is introduced, and `used` where it's referred to.
fn event_with_letter(defined: Str, used: Str) -> EventFile {
  EventFile {
    courses: ["A{defined}; 31; 2"],
    classes: ["H{defined}; A{used}; 1"],
    runners: ["Ek{defined}; Suo{defined}; H{used}", "{defined}sa Eero; Suo{used}; H{used}"],
    families: ["Ek{used} (Suo{used}); {used}sa Eero; 2"],
    private: ["{used}sa Eero"],
  }
}

test "the forms of a letter all match each other, wherever names match" with scenarios {
  with_tool(() => {
    forms =
      each("i I ı İ I\u{307} i\u{307}", "í Í ı\u{301}", "ä Ä a\u{308}", "σ ς Σ").words().list()
    (was, now) = (each(forms), each(forms))
    drawn = run_drawing(event_with_letter(was, now), 1)
    expect drawn.exit_code == 0
      and drawn.stderr.contains("1 runner starts straight after a clubmate")

    amended = run_keeping(event_with_letter(now, was), printed: drawn.stdout)
    expect amended.stderr.starts_with(notes(["kept 2, late entries 0, withdrawn 0"]))
    expect amended.stdout.contains("2 runners and 1 vacancy")

    twice = event_with_letter(was, was).with_runners(["Ek{now}; Suo{now}; H{now}"])
    expect run_command("-", input: twice.text()).stderr.contains("is already entered")
  })
}
