import ./draw
import ./samples { event_of, fewest_pairs_after, pairs_in, runners_of }

expect count_pairs([]) == 0 and count_pairs([none, none]) == 0
expect count_pairs([0, 0, 0, 1, none, 1, 1]) == 3

expect is_best_possible([]) and is_best_possible([0, 1, 0]) and is_best_possible([0, 0, none, 0])
expect not is_best_possible([0, 0, 1]) and not is_best_possible([0, 0, 0, 1])
expect not is_best_possible([none, none, none, none, 0, 0])

test "clubmates who could have been separated are caught, even with a vacancy between them" {
  event = event_of("A;31;1", "H21;A;1,H35;A", "{runners_of("H21", "aab")},Eero;b;H35;0:09")
  expect are_separated(try StartList.checked(event, [1, 0, 3, 2, 9]), 0)
  expect not are_separated(try StartList.checked(event, [1, 0, 2, 3, 9]), 0)
}

test "a fixed time doesn't excuse clubmates who could have been separated after it" {
  event = event_of("A;31;1", "H21;A", "Eero;c;H21;0:00,{runners_of("H21", "aabb")}")
  expect are_separated(try StartList.checked(event, [0, 1, 3, 2, 4]), 0)
  expect not are_separated(try StartList.checked(event, [0, 1, 4, 2, 3]), 0)
}

test "fixed times excuse the pairs that they force, and no more" {
  event = event_of("A;31;1", "H21;A", "Eero;a;H21;0:00,Otto;a;H21;0:01,{runners_of("H21", "abc")}")
  expect are_separated(try StartList.checked(event, [0, 1, 3, 2, 4]), 0)
  expect not are_separated(try StartList.checked(event, [0, 1, 2, 3, 4]), 0)
}

// It's proved that the check refuses a worse order. If it refused a good one, the draw would panic.
test "an order passes exactly if none that begins with the fixed runners is better" {
  clubs: [ClubId?] = [none, 0, 1]
  for pattern in 0..3.pow(5) {
    order = List.filled_by(5, at => clubs[pattern / 3.pow(at) % 3])
    for choice in 0..2.pow(5) {
      var fixed = List<ClubId?>(), free = List<ClubId?>()
      for at, club in order {
        if choice / 2.pow(at) % 2 == 1 { fixed.push(club) } else { free.push(club) }
      }

      expect is_best_after(fixed, order) == (pairs_in(order) <= fewest_pairs_after(fixed, free))
    }
  }
}

test "the notes say which classes have consecutive clubmates, and why" {
  runners = "{runners_of("H21", "aaaab")},{runners_of("H35", "aab")},"
    + "Aino;a;D21;0:00,Ulla;a;D21;0:03,Iida;b;D21"
  event = event_of("A;31;2,B;32;2", "H21;A,H35;A,D21;B", runners)
  expect messages(draw.draw(event, 1)) == [
    "in H21, 2 runners start straight after a clubmate. One club has too many of its runners for "
      + "any order to do better.",
    "in D21, 1 runner starts straight after a clubmate. The draw found nothing better around the "
      + "fixed times.",
  ]
}
