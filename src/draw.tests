import ./samples { Sketch, event_of, in_order, last_start }

// A StartList is proved to keep the rules, so what's left to test is that the draw finds one.
test "every event gets a start list, and a seed repeats it" (sketch: Sketch, seed: Int) {
  event = sketch.event()
  expect draw(event, seed).starts == draw(event, seed).starts
}

test "courses with different first checkpoints start side by side" {
  list = draw(event_of("A;31;2,B;32;2", "H21;A;3,D21;B;3"), each(0..5))
  expect list.starts.sorted() == [0, 0, 2, 2, 4, 4]
}

test "courses that share a first checkpoint use each other's idle minutes, the longer one first" {
  list = draw(event_of("A;31;2,B;31;2", "H21;A;3,D21;B;4"), each(0..5))
  expect list.starts.sorted() == [0, 1, 2, 3, 4, 5, 6]
}

test "the classes of a course take turns" {
  list = draw(event_of("A;31;2", "H21;A;4,H35;A;2"), each(0..5))
  expect in_order(list).map(entry => entry.class) == [0, 1, 0, 0, 1, 0]
  expect last_start(list) == 10
}

test "the others start around a fixed time" {
  list = draw(event_of("A;31;2", "H21;A;3", "Eero;;H21;0:03"), each(0..5))
  expect list.starts.sorted() == [0, 3, 5, 7]
}

test "the window grows to keep parents apart" {
  list = draw(event_of("A;31;2,B;32;2", "H21;A,D21;B", "Eero;;H21,Aino;;D21", "Eero;Aino;90"), 1)
  expect list.starts.sorted() == [0, 90]
}
