import ./samples { event_of, runners_of }

test "fewer pairs win, and then a shorter window" {
  event = event_of("A;31;1", "H21;A", runners_of("H21", "aab"))
  expect best_of(event, [[0, 1, 2], [0, 9, 1], [0, 5, 1], [7, 0, 1]]) == [0, 5, 1]
}
