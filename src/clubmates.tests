import ./draw
import ./samples { event_of, runners_of }

expect count_pairs([]) == 0 and count_pairs([none, none]) == 0
expect count_pairs([0, 0, 0, 1, none, 1, 1]) == 3

expect is_best_possible([]) and is_best_possible([0, 1, 0]) and is_best_possible([0, 0, none, 0])
expect not is_best_possible([0, 0, 1]) and not is_best_possible([0, 0, 0, 1])
expect not is_best_possible([none, none, none, none, 0, 0])

test "clubmates who could have been separated are caught, even with a vacancy between them" {
  event = event_of("A;31;1", "H21;A;1,H35;A", "{runners_of("H21", "aab")},Eero;b;H35;0:09")
  expect are_separated(try StartList.checked(event, [1, 0, 3, 2, 9]), 0)
  expect not are_separated(try StartList.checked(event, [1, 0, 2, 3, 9]), 0)
}

test "the notes say which classes have consecutive clubmates, and why" {
  runners = "{runners_of("H21", "aaaab")},{runners_of("H35", "aab")},"
    + "Aino;a;D21;0:00,Ulla;a;D21;0:03,Iida;b;D21"
  event = event_of("A;31;2,B;32;2", "H21;A,H35;A,D21;B", runners)
  expect notes(draw.draw(event, 1)).map(note => note.message(event)) == [
    "in H21, 2 runners start straight after a clubmate. One club has too many of its runners for "
      + "any order to do better.",
    "in D21, 1 runner starts straight after a clubmate. The draw found nothing better around the "
      + "fixed times.",
  ]
}
