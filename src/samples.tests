// Events for tests.
import ./event { Class, Course, Entry, Event, Family, Minute, Runner }
import ./event_file
import ./rules { StartList }

// Reads an event whose first start is 0:00, so that starts are small numbers. The arguments are the
// sections' rows, separated by commas.
pub fn event_of(courses: Str, classes: Str, runners: Str = "", families: Str = "") -> Event {
  rows = "[event],first start;0:00,[courses],{courses},[classes],{classes},[runners],{runners},"
    + "[families],{families}"
  event_file.parse_for_draw(rows.replace(",", "\n")) catch e { panic("{e.all[0].message}") }
}

// Makes exactly the chosen runners private.
pub fn with_privacy(event: Event, is_chosen: fn(Runner) -> Bool) -> Event {
  var entries = event.entries
  for edit entry in entries {
    if edit entry.runner is some(runner) { runner.is_private = is_chosen(runner) }
  }

  Event { ..event, entries }
}

pub fn last_start(list: StartList) -> Minute { list.starts.max() else panic("there's an entry") }

// Returns the entries in the order that they start.
pub fn in_order(list: StartList) -> List<Entry> {
  ids = List.filled_by(list.starts.size, id => id)
  ids.sorted_by(id => list.starts[id]).map(id => list.event.entries[id])
}

// Returns the clubs of a class's runners, in the order that they start.
pub fn clubs_in_order(list: StartList, class: Int) -> List<Size?> {
  in_order(list)
    .filter(entry => entry.class == class and entry.runner is not none)
    .map(entry => entry.club())
}

pub fn pairs_in(clubs: [Size?]) -> Int {
  var pairs = 0
  for at in 1..clubs.size {
    if clubs[at] is some(club) and clubs[at - 1] == club { pairs += 1 }
  }

  pairs
}

// Tries every order of the waiting runners after the placed ones.
pub fn fewest_pairs_after(placed: [Size?], waiting: [Size?]) -> Int {
  counts = List.filled_by(
    waiting.size,
    at => fewest_pairs_after(placed + [waiting[at]], waiting[..at] + waiting[at + 1..]),
  )
  counts.min() else pairs_in(placed)
}

// Returns rows for `event_of`, with one runner for each letter of `clubs`, which names their club.
pub fn runners_of(class: Str, clubs: Str) -> Text {
  List.filled_by(clubs.size, at => "{class}-{at};{clubs[at..at + 1]};{class}").join(",")
}

// An event of many parts has the same rows for each, with the part's number in their names.
pub const part_count = 20

pub fn rows_of_parts(rows: fn(Int) -> Text) -> Text { List.filled_by(part_count, rows).join(",") }

// Generated events use few values, so that runners often share a club, a course or a checkpoint.
pub type Few = Int where 0 <= it <= 2
pub type Early = Int where 0 <= it <= 20
pub data CourseSketch { checkpoint: Bool, extra_interval: Few }
pub type EntrySketch = runner(Few, Few?) | fixed(Few, Few?, Early) | vacancy(Few)

pub data Sketch {
  courses: [CourseSketch; 3],
  class_courses: [Few; 3],
  entries: List<EntrySketch>,
  families: List<(u8, u8, Early)>,
}

// Leaves out what an event file would be refused for: a fixed start that clashes, and a family that
// isn't two runners.
pub fn Sketch.event(self) -> Event {
  var event = Event {
    name: "Generated",
    first_start: 0,
    courses: List.filled_by(3, id => Course {
      name: "Course{id}",
      first_checkpoint: Int(@courses[id].checkpoint),
      interval: 1 + @courses[id].extra_interval,
    }),
    classes: List.filled_by(3, id => Class { name: "Class{id}", course: @class_courses[id] }),
    clubs: ["Club0", "Club1", "Club2"],
    entries: [Entry { class: 0, runner: Runner { name: "Runner" } }],
    families: [],
  }

  for id, sketch in @entries {
    name = "Runner{id}"
    entry = match sketch {
      :runner(class, club) => Entry { class, runner: Runner { name, club: club_id(club) } }
      :fixed(class, club, start) => Entry {
        class,
        runner: Runner { name, club: club_id(club), fixed_start: start },
      }
      :vacancy(class) => Entry { class, runner: none }
    }

    larger = Event { ..event, entries: event.entries + [entry] }
    if can_be_drawn(larger) { event = larger }
  }

  for (a, b, extra_gap) in @families {
    one = Int(a) % event.entries.size
    other = Int(b) % event.entries.size
    if one == other or [one, other].any(id => event.entries[id].runner is none) { continue }
    larger = Event {
      ..event,
      families: event.families + [Family { one, other, gap: 1 + extra_gap }],
    }

    if can_be_drawn(larger) { event = larger }
  }

  event
}

fn club_id(club: Few?) -> Size? { try club }

fn can_be_drawn(event: Event) -> Bool {
  rules.find_breach(event, event.entries.map(entry => entry.fixed_start())) is none
}
