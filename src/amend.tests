import ./lists
import ./published as reader
import ./samples { event_of }

const courses = "A;31;2,B;32;2"
const classes = "H21;A;1,D21;B;1"
const entered = "Eero;a;H21,Otto;b;H21,Aino;;D21"
const as_published = "0 H21 Eero, 0 D21 Aino, 2 H21 -, 2 D21 -, 4 H21 Otto"

// Returns the starts after amending the lists above, with a dash for a vacancy, or else the
// mistake.
fn amended(event: Event, earliest: Minute = 0) -> Text {
  first = StartList.checked(event_of(courses, classes, entered), [2, 2, 0, 4, 0])
    else panic("these starts are legal")
  published = reader.parse(lists.render(first, :drawn(1))) catch e { panic("{e.message}") }
  list = amend(event, published, earliest) catch e { return e.all[0].message }
  ids = List.filled_by(list.starts.size, id => EntryId(id))
  rows = ids.sorted_by(id => (list.starts[id], list.event.course_id(id))).map(id => {
    entry = list.event.entries[id]
    "{list.starts[id]} {event.classes[entry.class].name} {entry.runner?.name else "-"}"
  })

  rows.join(", ")
}

fn with_runners(runners: Str) -> Text { amended(event_of(courses, classes, runners)) }

test "the order of the rows, vacancy counts and a fixed time that's the published one change nothing" {
  expect with_runners(each(entered, "Aino;;D21,Otto;b;H21;0:04,Eero;a;H21")) == as_published
  expect amended(event_of(courses, "H35;A;4,D21;B;9,H21;A", entered), 30) == as_published
}

test "runners and classes are recognized whatever their case" {
  expect amended(event_of(courses, "h21;A,D21;B", "EERO;A;H21,otto;B;H21,Aino;;D21"), 30)
    == "0 h21 EERO, 0 D21 Aino, 2 h21 -, 2 D21 -, 4 h21 otto"
}

test "a withdrawn runner leaves a vacancy, which a late entry may take" {
  expect with_runners("Otto;b;H21") == "0 H21 -, 0 D21 -, 2 H21 -, 2 D21 -, 4 H21 Otto"
  expect with_runners("Sami;c;H21,Otto;b;H21")
    == "0 H21 Sami, 0 D21 -, 2 H21 -, 2 D21 -, 4 H21 Otto"
}

test "another club, class or fixed time is a withdrawal and a late entry" {
  others = "Eero;a;H21,Aino;;D21"
  expect with_runners("{others},Otto;{each("c", "")};H21")
    == "0 H21 Eero, 0 D21 Aino, 2 H21 Otto, 2 D21 -, 4 H21 -"
  expect with_runners("{others},Otto;b;D21")
    == "0 H21 Eero, 0 D21 Aino, 2 H21 -, 2 D21 Otto, 4 H21 -"
  expect with_runners("{others},Otto;b;H21;0:06")
    == "0 H21 Eero, 0 D21 Aino, 2 H21 -, 2 D21 -, 4 H21 -, 6 H21 Otto"
}

test "a fixed time keeps a respelled runner's start, even before the earliest time" {
  expect amended(event_of(courses, classes, "Eero;a;H21,Oto;b;H21;0:04,Aino;;D21"), 30)
    == as_published.replace("Otto", "Oto")
}

test "a vacancy is dropped if its class is gone, or it's before the first start" {
  event = event_of(courses, "H21;A", "Otto;b;H21")
  expect amended(event) == "0 H21 -, 2 H21 -, 4 H21 Otto"
  expect amended(Event { ..event, first_start: 2 }) == "2 H21 -, 4 H21 Otto"
  expect amended(event_of(courses, "H35;A;1")) == "there are no runners or vacancies"
}

test "a vacancy is dropped if it clashes with a kept or a fixed runner" {
  expect amended(event_of("A;31;3,B;32;2", classes, entered))
    == "0 H21 Eero, 0 D21 Aino, 2 D21 -, 4 H21 Otto"
  expect with_runners("{entered},Ulla;;D21;0:03")
    == "0 H21 Eero, 0 D21 Aino, 2 H21 -, 3 D21 Ulla, 4 H21 Otto"
}

test "a vacancy is dropped for one that was printed above it, but only if that one survives" {
  expect amended(event_of("B;31;2,A;31;3", "D21;B,H21;A;1")) == "0 H21 -, 2 D21 -, 4 H21 -"
}

test "kept starts that break the edited event's rules are refused" {
  expect amended(Event { ..event_of(courses, classes, entered), first_start: 1 })
    == "Eero (published at 00:00) is before the first start, 00:01"
  expect amended(event_of("A;31;5,B;32;2", classes, "Eero;a;H21;0:00,Otto;b;H21"))
    == "Eero (fixed at 00:00, as published) and Otto (published at 00:04) are within course A's "
      + "interval of 5 min"
  expect amended(event_of("A;31;2,B;31;2", classes, "Otto;b;H21,Aino;;D21;0:04"))
    == "Otto (published at 00:04) and Aino (fixed at 00:04) would head to checkpoint 31 together"
  expect amended(event_of(courses, classes, entered, "Otto;Aino;5"))
    == "Otto (published at 00:04) and Aino (published at 00:00) asked to be 5 min apart"
}
