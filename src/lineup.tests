import ./samples { fewest_pairs_after }

type Club = ClubId where it <= 2

fn widen(club: Club?) -> ClubId? { try club }

test "the outlook is the best that any order of the waiting runners can do" (
  placed: List<(u8, Club?)>,
  waiting: List<Club?>,
) {
  var lineup = Lineup {}, by_minute = Map<Minute, ClubId?>()
  for (minute, club) in placed {
    if by_minute.has(minute) { continue }
    by_minute[minute] = widen(club)
    lineup.add_waiting(widen(club))
    lineup.place(minute, widen(club))
  }

  few_waiting = waiting.first_items(6).map(club => widen(club))
  for club in few_waiting { lineup.add_waiting(club) }
  clubs = by_minute.entry_list().sorted_by(entry => entry.key).map(entry => entry.value)
  expect lineup.outlook() == fewest_pairs_after(clubs, few_waiting)
}

test "taking a start back restores the lineup" {
  var lineup = Lineup {}
  for club in [0, 0, 0, 1] { lineup.add_waiting(club) }
  lineup.place(10, 0)
  lineup.place(20, 0)
  before = lineup
  minute = each(5, 15, 25)
  lineup.place(minute, each(0, 1))
  lineup.take_back(minute)
  expect lineup == before
}
