import ./samples { Sketch }

const preamble = """
  [event]
  first start; 10.00
  [courses]
  A; 31; 3
  B; 031; 1
  [classes]
  H21; a
  D21; B; 1
  [runners]
  """

// Returns the mistakes in the preamble followed by these rows, which begin at line 10.
fn mistakes(rows: Str) -> List<Text> { mistakes_in("{preamble}\n{rows}") }

fn mistakes_in(file: Str) -> List<Text> {
  _ = parse_for_draw(file) catch e {
    return e.all.map(m => if m.line is some(line) { "{line}: {m.message}" } else { m.message })
  }

  []
}

test "sections come in any order, and names match whatever their case" {
  file =
    "[families]\nÄSSÄ; aino; 75\n{preamble}\nÄssä; Häme; h21; 10:30\nAino; HÄME; D21\nUlla;; D21"
  expect parse_for_draw(file) == Event {
    name: "Start list",
    first_start: 600,
    courses: [
      Course { name: "A", first_checkpoint: 31, interval: 3 },
      Course { name: "B", first_checkpoint: 31, interval: 1 },
    ],
    classes: [Class { name: "H21", course: 0 }, Class { name: "D21", course: 1 }],
    clubs: ["Häme"],
    entries: [
      Entry { class: 1, runner: none },
      Entry { class: 0, runner: Runner { name: "Ässä", club: 0, fixed_start: 630 } },
      Entry { class: 1, runner: Runner { name: "Aino", club: 0 } },
      Entry { class: 1, runner: Runner { name: "Ulla" } },
    ],
    families: [Family { one: 1, other: 2, gap: 75 }],
  }
}

test "an event needs a first start, and something to draw" {
  expect mistakes_in("") == ["[event] needs a row such as: first start; 11:00"]
  expect mistakes_in("[event]\nfirst start; 9:00") == ["there are no runners or vacancies"]
  expect mistakes("[event]\nFirst start; 9:00\nlast start; 12:00\nname") == [
    "11: the first start is given twice",
    `12: the settings are "name" and "first start", not "last start"`,
    "13: a row in [event] should be: setting; value",
  ]
}

test "mistakes in courses and classes" {
  expect mistakes("[courses]\na; 40; 1\nC; x; 1\nD; 40; 0\nE; 40; 1441\nF; 40; 1440") == [
    "11: there's already a course a",
    `12: expected a checkpoint's number such as 31, not "x"`,
    `13: expected whole minutes from 1 to 1440, not "0"`,
    `14: expected whole minutes from 1 to 1440, not "1441"`,
  ]
  expect mistakes("[classes]\nh21; A\nH35; Z\nH40; A; -1") == [
    "11: there's already a class h21",
    "12: there's no course Z in [courses]",
    `13: expected from 0 to 1440 vacancies, not "-1"`,
  ]
}

test "mistakes in runners" {
  expect mistakes("Aino; KR; D21\naino; kr; H21\nEero; KR; H99\nUlla; D21\nOtto; KR; H21; noon")
    == [
      "11: aino is already entered on line 10. If these are two people, add something to one name",
      "12: there's no class H99 in [classes]",
      "13: a row in [runners] should be: name; club, if any; class; fixed start, if any",
      `14: expected a time such as 11:05, not "noon"`,
    ]
}

test "a name that has its own meaning in the lists is refused" {
  reason = "which has its own meaning in the lists"
  name = each("(vacant)", "(Vacant)")
  expect mistakes("{name}; {each("", "KR")}; D21")
    == ["10: a runner can't be called {name}, {reason}"]
  club = each("(No club)", "(no CLUB)", "(Vacancies for late entries)")
  expect mistakes("Aino; {club}; D21") == ["10: a club can't be called {club}, {reason}"]
  expect mistakes("(No club); (vacant); D21\nvacant; No club; D21") == []
}

test "a family tells namesakes apart by their clubs" {
  runners = "Matti; KR; H21\nMatti; TP; H21\nMatti;; H21\n[families]"
  expect parse_for_draw("{preamble}\n{runners}\nMatti (tp); Matti (); 60").families
    == [Family { one: 2, other: 3, gap: 60 }]
  expect mistakes("{runners}\nMatti; Matti (KR); 9\nMatti (KR); Ulla; 9\nMatti (KR); Matti (KR); 9")
    == [
      "14: several runners are called Matti, so write Matti (club)",
      "15: there's no Ulla in [runners]",
      "16: a family's request needs two different runners",
    ]
}

test "a private runner is named as in a family, and twice is the same as once" {
  runners = "Matti; KR; H21\nMatti; TP; H21\nMatti;; H21\nAino;; D21"
  event =
    parse_for_draw("[Private]\nAINO\t\t\nMatti (tp)\n{preamble}\n{runners}\n[private]\nAino ()")
  expect event.entries.filter_map(entry => entry.runner?.is_private) == [false, true, false, true]
  expect parse_for_draw("{preamble}\n{runners}\n[private]")
    == parse_for_draw("{preamble}\n{runners}")
}

test "fixed times that break a rule are refused" {
  expect mistakes("Eero;; H21; 9:59") == ["Eero (fixed at 09:59) is before the first start, 10:00"]
  expect mistakes("Eero;; H21; 10:02\nOtto;; H21; 10:00")
    == ["Eero (fixed at 10:02) and Otto (fixed at 10:00) are within course A's interval of 3 min"]
  expect mistakes("Eero;; H21; 10:00\nAino;; D21; 10:00")
    == ["Eero (fixed at 10:00) and Aino (fixed at 10:00) would head to checkpoint 31 together"]
  expect mistakes("Eero;; H21; 10:00\nAino;; D21; 10:59\n[families]\nAino; Eero; 60")
    == ["Aino (fixed at 10:59) and Eero (fixed at 10:00) asked to be 60 min apart"]
}

test "a damaged file is read or refused, without a panic" (position: u16, new_byte: u8?) {
  var file = concat([preamble, "\nÄssä; KR; H21; 10:00\nAino; KR; D21\n[families]\nAino; Ässä; 60"])
  index = Int(position) % file.size
  if new_byte is some(byte) { file[index] = byte } else { file.truncate(index) }
  _ = parse_for_draw(file) catch e {
    expect not e.all.is_empty()
    return
  }
}

// Writes the sections in the opposite order to the one that they're read in.
fn file_of(event: Event) -> Text {
  names = event.entries.map(entry => "{entry.runner?.name else ""}")
  var file = "[families]\n"
  for family in event.families {
    file.add("{names[family.one]};{names[family.other]};{family.gap}\n")
  }

  file.add("[runners]\n")
  for entry in event.entries {
    runner = entry.runner else continue
    club = if runner.club is some(id) { event.clubs[id] } else { "" }
    start = if runner.fixed_start is some(minute) { clock.show(minute) } else { "" }
    file.add("{runner.name}\t{club}\t{event.classes[entry.class].name}\t{start}\r\n")
  }

  file.add("[classes]\n")
  for id, class in event.classes {
    vacancies = event.entries.count(entry => entry == Entry { class: id, runner: none })
    file.add("{class.name}; course{class.course}; {vacancies}\n")
  }

  file.add("[courses]\n")
  for id, course in event.courses {
    file.add("Course{id};{course.first_checkpoint};{course.interval}\n")
  }

  file + "[event]\nname;{event.name}\nfirst start;{clock.show(event.first_start)}"
}

// The claims are only about files that are accepted.
test "every event that can be drawn is accepted, and reads back the same" (sketch: Sketch) {
  file = file_of(sketch.event())
  expect file_of(parse_for_draw(file)) == file
}

test "a spreadsheet's error is reported, whichever cell it's in" {
  error = each("#N/A", "#REF!", "#NAME?", "#DIV/0!", "#PUUTTUU!", "#PUUTTUU", "#TYHJÄ!", "#SAKNAS!")
  file =
    "{preamble}\nÄssä; KR; H21; 10:00\nAino; KR; D21\nUlla; KR; D21\n[families]\nAino; Ässä; 60"
  lines: List<Text> = file.lines().map(line => "{line}")
  for index, line in lines {
    for column in 0..=line.count(";") {
      var cells = line.split(';').list(), damaged = copy lines
      cells[column] = error
      damaged[index] = cells.join(";")
      found = mistakes_in(damaged.join("\n"))
      expect found.size == 1 and found[0].starts_with("{index + 1}: {error} ")
    }
  }
}

test "a club that was pasted with a soft hyphen is still the same club" {
  expect parse_for_draw("{preamble}\nAino; Kiertäjät; D21\nUlla; Kier\u{ad}täjät; D21").clubs
    == ["Kiertäjät"]
}

test "an invisible character never changes what a file means" {
  invisible = each("\u{ad}", "\u{200b}", "\u{200d}", "\u{2060}", "\u{feff}")
  rows = each(
    "Aino; K R; D21\n# Iida; KR; D21\nUlla; K R; D21\nEero;; H21\n[families]\nAino; Eero; 60",
    "Aino; KR; D21\nAino; KR; D21",
    "# Late entries\rAino; KR; D21",
    "#N/A; KR; D21",
  )
  file = "{preamble}\n{rows}"
  for at in 0..=file.size {
    pasted = "{file[..at]}{invisible}{file[at..]}"
    expect mistakes_in(pasted) == mistakes_in(file)
    if mistakes_in(file).is_empty() { expect parse_for_draw(pasted) == parse_for_draw(file) }
  }
}
