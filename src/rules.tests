import ./event { Class, Course, Entry, Runner }

// Entries 0 and 1 share a course, and entry 2 shares their first checkpoint. Entry 3 is fixed, and
// is entry 0's partner. Entry 4 is a vacancy on the first course.
fn sample() -> Event {
  Event {
    name: "",
    first_start: 600,
    courses: [
      Course { name: "A", first_checkpoint: 31, interval: 3 },
      Course { name: "B", first_checkpoint: 31, interval: 1 },
      Course { name: "C", first_checkpoint: 32, interval: 1 },
    ],
    classes: [
      Class { name: "H21", course: 0 },
      Class { name: "H35", course: 0 },
      Class { name: "D21", course: 1 },
      Class { name: "D35", course: 2 },
    ],
    clubs: [],
    entries: [
      Entry { class: 0, runner: Runner { name: "Antti" } },
      Entry { class: 1, runner: Runner { name: "Eero" } },
      Entry { class: 2, runner: Runner { name: "Aino" } },
      Entry { class: 3, runner: Runner { name: "Liisa", fixed_start: 630 } },
      Entry { class: 0, runner: none },
    ],
    families: [Family { one: 0, other: 3, gap: 30 }],
  }
}

test "starts that only just keep each rule are accepted" {
  expect find_breach(sample(), [600, 603, 601, 630, 606]) is none
  expect find_breach(sample(), [660, 630, 600, 630, 657]) is none
}

test "each rule is enforced" {
  expect find_breach(sample(), [600, 603, 599, 630, 606]) == :before_first_start(2)
  expect find_breach(sample(), [600, 603, 601, 631, 606]) == :fixed_start_moved(3)
  expect find_breach(sample(), [600, 602, 601, 630, 606]) == :within_interval(0, 1)
  expect find_breach(sample(), [600, 603, 603, 630, 606]) == :together_to_checkpoint(1, 2)
  expect find_breach(sample(), [each(601, 659), 610, 600, 630, 606]) is some(:family_too_close(_))
}

test "a vacancy keeps the rules too" {
  expect find_breach(sample(), [600, 606, 601, 630, 604]) == :within_interval(1, 4)
  expect find_breach(sample(), [600, 603, 606, 630, 606]) == :together_to_checkpoint(2, 4)
}

test "a start that hasn't been chosen breaks nothing" {
  expect find_breach(sample(), [none, none, none, 630, none]) is none
}

test "a start list needs one legal start for each entry" {
  expect StartList.checked(sample(), [600, 603, 601, 630, 606]) is not none
  expect StartList.checked(sample(), [600, 603, 601, 630]) is none
  expect StartList.checked(sample(), [600, 603, 601, 630, 606, 609]) is none
  expect StartList.checked(sample(), [600, 602, 601, 630, 606]) is none
}
