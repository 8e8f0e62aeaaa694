import ./samples { event_of, runners_of }

test "fewer pairs win, and then a shorter window" {
  event = event_of("A;31;1", "H21;A", runners_of("H21", "aab"))
  expect best_of(event, [[0, 1, 2], [0, 9, 1], [0, 5, 1], [7, 0, 1]]) == [0, 5, 1]
}

// In each of these, one attempt separates the men's clubmates, and the other the women's.
fn two_classes(courses: Str, families: Str = "") -> Event {
  event_of(
    courses,
    "H21;A,D21;B",
    "{runners_of("H21", "aab")},{runners_of("D21", "aab")}",
    families,
  )
}

const half_right: List<List<Minute>> = [[0, 2, 1, 3, 4, 5], [4, 5, 6, 0, 2, 1]]

test "each first checkpoint takes the attempt that did best there" {
  expect best_of(two_classes("A;31;1,B;32;1"), half_right) == [0, 2, 1, 0, 2, 1]
  expect best_of(two_classes("A;31;1,B;32;1", "H21-0;D21-1;2"), half_right) == [0, 2, 1, 0, 2, 1]
}

test "attempts aren't mixed within a first checkpoint, or against a family's request" {
  expect best_of(two_classes("A;31;1,B;31;1"), half_right) == half_right[0]
  expect best_of(two_classes("A;31;1,B;32;1", "H21-0;D21-2;2"), half_right) == half_right[0]
}
