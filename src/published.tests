import ./draw
import ./event { Event }
import ./rules { StartList }
import ./samples { Sketch, event_of, with_privacy }

const sample = """
  Test
  3 runners and 1 vacancy, starting from 18:00 to 18:04. Drawn with seed 1.

  BY MINUTE

  18:00  H21  course A  Aho Eero  Korpi
  18:00  D21  course B  Ek Äijä

  18:02  H21  course A  (vacant)

  18:04  H21  course A  Aho Eero  Rasti

  BY CLUB

  Korpi
  18:00  H21  course A  Aho Eero

  Rasti
  18:04  H21  course A  Aho Eero

  (No club)
  18:00  D21  course B  Ek Äijä

  (Vacancies for late entries)
  18:02  H21  course A  (vacant)
  """

fn refusal(file: [u8]) -> Text? {
  _ = parse(file) catch e {
    return if e.line is some(line) { "{line}: {e.message}" } else { e.message }
  }

  none
}

fn starts_in(file: [u8]) -> List<Start> { parse(file).by_minute.map(row => row.start) }

fn with_line(number: Int, text: Str) -> Text {
  var lines = sample.lines()
  lines[number - 1] = text
  lines.join("\n")
}

fn reads_back(list: StartList) -> Bool {
  event = list.event
  expected = List.filled_by(list.starts.size, id => Start {
    minute: list.starts[id],
    class_key: matching.key(event.classes[event.entries[id].class].name),
    course_key: matching.key("course {event.course(id).name}"),
    person: event.entries[id].runner.map(runner => Person {
      name_key: matching.key(runner.name),
      club_key: runner.club.map(club => matching.key(event.clubs[club])),
    }),
  })

  starts = starts_in(lists.render(list, :drawn(1)))
  starts.size == expected.size and Set.of(starts) == Set.of(expected)
}

test "every drawn list reads back" (sketch: Sketch, seed: Int) {
  expect reads_back(draw.draw(sketch.event(), seed, 1))
}

test "names that look like parts of the lists read back" {
  odd = each("BY CLUB", "BY MINUTE", "18:00", "00:00 H21 course A Ek", "山田 太郎", "\u{301}a")
  event =
    event_of("{odd};31;1", "{odd};{odd};1", "{odd};{odd};{odd},{odd};;{odd},Ek;(vacant);{odd}")
  expect reads_back(draw.draw(Event { ..event, name: odd }, 1, 1))
}

test "times after 47:59 and counts over a thousand read back" {
  event = event_of("A;31;1440", "H21;A;1001")
  expect reads_back(try StartList.checked(event, List.filled_by(1001, day => Minute(day * 1440))))
}

test "what an editor may change doesn't matter" {
  edited = each(
    "{sample}\n\n",
    "\u{feff}{sample}",
    sample.replace("\n", "\r\n"),
    sample.replace("\n", "  \n"),
    sample.replace("Korpi", "Kor\u{ad}pi"),
  )
  expect starts_in(edited) == starts_in(sample)
}

test "lists that are cut short anywhere are refused" {
  for size in 0..sample.size { expect refusal(sample.bytes[..size]) is not none }
}

test "a file that isn't a start list is refused" {
  expect refusal(each("", "[event]\nname; Test\nfirst start; 18:00\n[courses]"))
    == "this isn't a start list"
  expect refusal([0xff]) == "this isn't a start list, since it isn't UTF-8"
  expect refusal("{sample}\n{sample}") is not none
  row = each(
    "Ek",
    "18:60  H21  course A  Ek",
    "18:00  H21  A  Ek",
    "18:00  H21  course A  Ek  a  b",
  )
  expect refusal(with_line(6, row)) == "6: expected a start, with its time, class, course and name"
}

test "a runner who is in one list twice is refused" {
  expect refusal(with_line(8, "18:01  D21  course B  AHO EERO  korpi"))
    == "8: this runner is in the same list twice"
  expect refusal(with_line(18, "Korpi")) == "19: this runner is in the same list twice"
}

test "clubmates may have the same initials, but not the same start" {
  printed = sample.replace("Aho Eero", "A. E.").replace("Rasti", "Korpi")
  expect parse(printed).by_initials().map(start => start.minute) == [1080, 1084]
  expect refusal(printed.replace("18:04", "18:00")) == "11: this runner is in the same list twice"
}

test "initials are read back in the order of their full names" {
  event = event_of("A;31;1", "H21;A", "Autio;a;H21,Alanen;a;H21,Aho;a;H21")
  list = try StartList.checked(with_privacy(event, runner => runner.name != "Alanen"), [0, 1, 2])
  expect parse(lists.render(list, :amended)).by_initials().map(start => start.minute) == [2, 0]
}

test "lists that disagree are refused" {
  edited = each(
    with_line(15, "Suunta"),
    with_line(16, "18:01  H21  course A  Aho Eero"),
    with_line(16, "18:00  H35  course A  Aho Eero"),
    with_line(16, "18:00  H21  course B  Aho Eero"),
    with_line(16, "18:00  H21  course A  Aho Esa"),
  )
  expect refusal(edited)
    == "6: the list by club lacks this start, so it's cut short or the lists disagree"
  expect refusal("{sample}\n18:02  H21  course A  (vacant)")
    == "26: the list by minute lacks this start, so the lists disagree"
  expect refusal(with_line(24, "(No club)")) == "25: this start is under the wrong heading"
}

test "lists that have lost a runner from both are refused" {
  expect refusal(sample.replace("3 runners", "4 runners"))
    == "2: the summary doesn't agree with the lists, which have 3 runners and 1 vacancy"
}

test "a damaged byte never changes a start" (position: u16, new_byte: u8) {
  var file = copy sample.bytes
  file[Int(position) % sample.size] = new_byte
  if refusal(file) is none { expect starts_in(file) == starts_in(sample) }
}
