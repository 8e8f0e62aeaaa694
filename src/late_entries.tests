import ./event { Event }
import ./samples { event_of, runners_of }

// Returns the starts of the runners without fixed times, when the vacancies are at these minutes.
fn late_starts(event: Event, vacant: [Minute], earliest: Minute = 0) -> List<Minute?> {
  var board = Board.new(event)
  for id, minute in vacant { board.place(id, minute) }
  late = List.filled_by(event.entries.size, id => id).filter(id => board.starts[id] is none)
  place(edit board, earliest)
  late.map(id => board.starts[id])
}

test "the earliest vacancy comes first, and then the earliest new minute" {
  event = event_of("A;31;2", "H21;A;2", "Eero;a;H21;0:00,{runners_of("H21", "bcde")}")
  expect late_starts(event, [8, 5]) == [5, 8, 2, 10]
}

test "a new minute comes before a vacancy that's next to a clubmate" {
  event = event_of("A;31;2", "H21;A;1", "Eero;a;H21;0:00,Otto;b;H21;0:04,Sami;a;H21")
  expect late_starts(event, [2]) == [6]
}

test "a start that separates two clubmates comes before any other" {
  event = event_of("A;31;2", "H21;A;1", "Eero;a;H21;0:04,Otto;a;H21;0:09,Sami;;H21")
  expect late_starts(event, [0]) == [6]
}

test "another class's vacancy is neither taken nor disturbed" {
  event = event_of("A;31;2,B;31;1", "H21;A,H35;A;1,D21;B;1", "Sami;;H21")
  expect late_starts(event, [1, 3]) == [4]
}

test "nobody is placed before the earliest time" {
  event = event_of("A;31;2", "H21;A;2", runners_of("H21", "ab"))
  expect late_starts(event, [2, 6], earliest: 6) == [6, 8]
  expect late_starts(event, [2, 6], earliest: 7) == [8, 10]
}

test "a family's gap is kept from a fixed partner, and from an earlier late entry" {
  runners = "Eero;;H21;0:00,Aino;;D21,Ulla;;D21"
  event = event_of("A;31;2,B;32;2", "H21;A,D21;B;2", runners, "Eero;Aino;10,Aino;Ulla;30")
  expect late_starts(event, [9, 12]) == [12, 42]
}

test "a late entry waits for a later one who can separate them from a clubmate" {
  event = event_of("A;31;2", "H21;A", "Eero;a;H21;0:00,{runners_of("H21", "ab")}")
  expect late_starts(event, []) == [4, 2]
}

test "a late entry is saved to separate two later ones" {
  event = event_of("A;31;2", "H21;A;1", "Eero;c;H21;0:00,{runners_of("H21", "baa")}")
  expect late_starts(event, [2]) == [4, 2, 6]
}

test "the second try still uses a vacancy between two clubmates" {
  runners = "Eero;a;H21;0:00,Otto;a;H21;0:04,Sami;b;H21;0:06,{runners_of("H21", "cbd")}"
  expect late_starts(event_of("A;31;2", "H21;A;1", runners), [2]) == [2, 10, 8]
}

test "the file's order stands if another would only be as good" {
  event = event_of("A;31;2", "H21;A", "Eero;a;H21;0:00,{runners_of("H21", "aaba")}")
  expect late_starts(event, []) == [2, 4, 6, 8]
}

test "the second try moves nobody in another class" {
  runners = "Eero;a;H21;0:00,Otto;a;H21,Aino;a;D21,Sami;b;H21"
  expect late_starts(event_of("A;31;2", "H21;A,D21;A", runners), []) == [6, 4, 2]
}
