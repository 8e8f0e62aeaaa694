import ./samples { event_of }

// Each class has two fixed clubmates, and then a runner who could separate them.
fn class_rows(class: Str, first: Str, second: Str) -> Text {
  "{class}1;a;{class};{first},{class}2;a;{class};{second},{class}3;b;{class}"
}

fn two_classes(courses: Str, families: Str = "") -> Event {
  runners = "{class_rows("H", "0:00", "0:05")},{class_rows("D", "0:01", "0:03")}"
  event_of(courses, "H;A,D;B", runners, families)
}

fn combined(event: Event, attempts: [List<Minute>]) -> List<Minute?>? {
  (try improve(event, attempts[0], attempts)).starts
}

// One attempt separates the men's clubmates, and the other the women's, both in minute 2.
const half_right: List<List<Minute>> = [[0, 5, 2, 1, 3, 9], [0, 5, 9, 1, 3, 2]]

test "each class takes the attempt that did best for it" {
  expect combined(two_classes("A;31;1,B;32;1", each("", "H1;D3;2")), half_right)
    == [0, 5, 2, 1, 3, 2]
  expect combined(two_classes("A;31;1,B;31;1"), [[0, 5, 4, 1, 3, 9], half_right[1]])
    == [0, 5, 4, 1, 3, 2]
}

test "attempts aren't mixed against a first checkpoint or a family's request" {
  expect combined(two_classes("A;31;1,B;31;1"), half_right) is none
  expect combined(two_classes("A;31;1,B;32;1", "H3;D3;2"), half_right) is none
}

test "a class makes way for two others that each gain as much as it loses" {
  runners = "{class_rows("H", "0:00", "0:09")},{class_rows("D", "0:01", "0:03")},"
    + "{class_rows("J", "0:04", "0:06")}"
  event = event_of("A;31;1", "H;A,D;A,J;A", runners, "H3;D3;9,H3;J3;9")
  expect combined(event, [[0, 9, 2, 1, 3, 11, 4, 6, 12], [0, 9, 14, 1, 3, 2, 4, 6, 5]])
    == [0, 9, none, 1, 3, 2, 4, 6, 5]
}
