import random
import ./draw
import ./samples { Sketch, event_of, with_privacy }

test "both lists, with clubs and names in Finnish order" {
  event = event_of(
    "A;31;2,B;32;1",
    "H21;A;1,D21;B",
    "Öhman;Ähtäri;H21,Åberg;Ähtäri;D21,Aho;Åland;D21,Ek;;H21",
  )
  list = try StartList.checked(event, [2, 0, 3, 0, 1445])
  expect render(list, :drawn(7)) == """
    Start list
    4 runners and 1 vacancy, starting from 00:00 to 24:05. Drawn with seed 7.

    BY MINUTE

    00:00  H21  course A  Öhman     Ähtäri
    00:00  D21  course B  Aho       Åland

    00:02  H21  course A  (vacant)

    00:03  D21  course B  Åberg     Ähtäri

    24:05  H21  course A  Ek

    BY CLUB

    Åland
    00:00  D21  course B  Aho

    Ähtäri
    00:03  D21  course B  Åberg
    00:00  H21  course A  Öhman

    (No club)
    24:05  H21  course A  Ek

    (Vacancies for late entries)
    00:02  H21  course A  (vacant)

    """
}

test "clubs have their own tables, even if they sort alike" {
  event = event_of("A;31;1", "H21;A", "Aho;Été;H21,Ek;Ete;H21,Oja;Été;H21")
  expect grouping.by_club(draw.draw(event, 1)).map(listing => listing.ids) == [[0, 2], [1]]
}

test "names that sort alike are listed by time, unless their rows look alike" {
  for (class, is_private, ids) in [
    ("H21", false, [1, 0]),
    ("H35", true, [1, 0]),
    ("H21", true, [0, 1]),
  ] {
    event = event_of("A;31;1", "H21;A,H35;A", "Myller;a;H21,Müller;a;{class}")
    list = try StartList.checked(with_privacy(event, _ => is_private), [1, 0])
    expect grouping.by_club(list)[0].ids.map(id => Int(id)) == ids
  }
}

test "vacancies are listed by class, and then by time" {
  list = try StartList.checked(event_of("A;31;1", "H21;A;2,D21;A;2"), [3, 1, 0, 2])
  expect grouping.by_club(list) == [grouping.Listing { group: :vacancies, ids: [1, 0, 2, 3] }]
}

test "each list shows every start once, with its time, class and club" (sketch: Sketch, seed: Int) {
  event = sketch.event()
  list = draw.draw(event, seed, 1)
  var expected = List<Text>()
  for id, entry in event.entries {
    start = "{clock.show(list.starts[id])} Class{entry.class} course Course{event.course_id(id)}"
    club = if entry.club() is some(number) { " Club{number}" } else { "" }
    expected.push("{start} {entry.runner?.name else "(vacant)"}{club}")
  }

  (minutes, some(clubs)) =
    render(list, :drawn(seed)).cut_text("BY CLUB") else panic("there are two lists")
  expect starts_shown(minutes).sorted() == expected.sorted()
  expect starts_shown(clubs).sorted() == expected.sorted()
}

test "privacy changes no start, and nothing in the lists but names and padding" (
  sketch: Sketch,
  seed: Int,
) {
  var rng = random.new(seed)
  event = with_privacy(sketch.event(), _ => rng.chance(0.5))
  (open, hidden) = (draw.draw(sketch.event(), seed, 3), draw.draw(event, seed, 3))
  expect hidden.starts == open.starts

  private = event.entries.filter_map(entry => entry.runner).filter(runner => runner.is_private)
  expected = render(open, :drawn(seed))
    .words()
    .map(word => if private.any(runner => runner.name == word) { "R." } else { "{word}" })
  expect render(hidden, :drawn(seed)).words().list().join(" ") == expected.join(" ")
}

// Returns the lines that begin with a time. If one is under a club's heading, that's added to it.
fn starts_shown(printed: Str) -> List<Text> {
  var starts = List<Text>(), club = ""
  for line in printed.lines() {
    words = line.words().list()
    if words.is_empty() {
      club = ""
    } else if line.starts_with("Club") {
      club = " {line}"
    } else if clock.parse(words[0]) is not none {
      starts.push(words.join(" ") + club)
    }
  }

  starts
}
