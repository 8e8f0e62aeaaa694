import random { Rng }
import ./draw
import ./event { Family }
import ./lists
import ./plain_amendment as plain { Slot }
import ./published as reader
import ./samples { Early, Sketch, event_of, fewest_pairs_after, pairs_in, with_privacy }

const courses = "A;31;2,B;32;2"
const classes = "H21;A;1,D21;B;1"
const entered = "Eero;a;H21,Otto;b;H21,Aino;;D21"
const as_published = "0 H21 Eero, 0 D21 Aino, 2 H21 -, 2 D21 -, 4 H21 Otto"

fn read_back(list: StartList) -> Published {
  reader.parse(lists.render(list, :amended)) catch e { panic("{e.message}") }
}

fn amend_list(event: Event, published: Published, earliest: Minute) -> StartList {
  amend(event.without_vacancies(), published, earliest).list
}

// Returns the starts after amending the lists above, with a dash for a vacancy, or else the
// mistake.
fn amended(event: Event, earliest: Minute = 0) -> Text {
  first = StartList.checked(event_of(courses, classes, entered), [2, 2, 0, 4, 0])
    else panic("these starts are legal")
  list = amend_list(event, read_back(first), earliest) catch e { return e.all[0].message }
  ids = List.filled_by(list.starts.size, id => EntryId(id))
  rows = ids.sorted_by(id => (list.starts[id], list.event.course_id(id))).map(id => {
    entry = list.event.entries[id]
    "{list.starts[id]} {event.classes[entry.class].name} {entry.runner?.name else "-"}"
  })

  rows.join(", ")
}

fn with_runners(runners: Str) -> Text { amended(event_of(courses, classes, runners)) }

test "the order of the rows, vacancy counts and a fixed time that's the published one change nothing" {
  expect with_runners(each(entered, "Aino;;D21,Otto;b;H21;0:04,Eero;a;H21")) == as_published
  expect amended(event_of(courses, "H35;A;4,D21;B;9,H21;A", entered), 30) == as_published
}

test "runners and classes are recognized whatever their case" {
  expect amended(event_of(courses, "h21;A,D21;B", "EERO;A;H21,otto;B;H21,Aino;;D21"), 30)
    == "0 h21 EERO, 0 D21 Aino, 2 h21 -, 2 D21 -, 4 h21 otto"
}

test "a withdrawn runner leaves a vacancy, which a late entry may take" {
  expect with_runners("Otto;b;H21") == "0 H21 -, 0 D21 -, 2 H21 -, 2 D21 -, 4 H21 Otto"
  expect with_runners("Sami;c;H21,Otto;b;H21")
    == "0 H21 Sami, 0 D21 -, 2 H21 -, 2 D21 -, 4 H21 Otto"
}

test "another club, class or fixed time is a withdrawal and a late entry" {
  others = "Eero;a;H21,Aino;;D21"
  expect with_runners("{others},Otto;{each("c", "")};H21")
    == "0 H21 Eero, 0 D21 Aino, 2 H21 Otto, 2 D21 -, 4 H21 -"
  expect with_runners("{others},Otto;b;D21")
    == "0 H21 Eero, 0 D21 Aino, 2 H21 -, 2 D21 Otto, 4 H21 -"
  expect with_runners("{others},Otto;b;H21;0:06")
    == "0 H21 Eero, 0 D21 Aino, 2 H21 -, 2 D21 -, 4 H21 -, 6 H21 Otto"
}

test "a fixed time keeps a respelled runner's start, even before the earliest time" {
  expect amended(event_of(courses, classes, "Eero;a;H21,Oto;b;H21;0:04,Aino;;D21"), 30)
    == as_published.replace("Otto", "Oto")
}

test "a vacancy is dropped if its class is gone, or it's before the first start" {
  event = event_of(courses, "H21;A", "Otto;b;H21")
  expect amended(event) == "0 H21 -, 2 H21 -, 4 H21 Otto"
  expect amended(Event { ..event, first_start: 2 }) == "2 H21 -, 4 H21 Otto"
  expect amended(event_of(courses, "H35;A;1")) == "there are no runners or vacancies"
}

test "a vacancy is dropped if it clashes with a kept or a fixed runner" {
  expect amended(event_of("A;31;3,B;32;2", classes, entered))
    == "0 H21 Eero, 0 D21 Aino, 2 D21 -, 4 H21 Otto"
  expect with_runners("{entered},Ulla;;D21;0:03")
    == "0 H21 Eero, 0 D21 Aino, 2 H21 -, 3 D21 Ulla, 4 H21 Otto"
}

test "a vacancy is dropped for one that was printed above it, but only if that one survives" {
  expect amended(event_of("B;31;2,A;31;3", "D21;B,H21;A;1")) == "0 H21 -, 2 D21 -, 4 H21 -"
}

test "kept starts that break the edited event's rules are refused" {
  expect amended(Event { ..event_of(courses, classes, entered), first_start: 1 })
    == "Eero (published at 00:00) is before the first start, 00:01"
  expect amended(event_of("A;31;5,B;32;2", classes, "Eero;a;H21;0:00,Otto;b;H21"))
    == "Eero (fixed at 00:00, as published) and Otto (published at 00:04) are within course A's "
      + "interval of 5 min"
  expect amended(event_of("A;31;2,B;31;2", classes, "Otto;b;H21,Aino;;D21;0:04"))
    == "Otto (published at 00:04) and Aino (fixed at 00:04) would head to checkpoint 31 together"
  expect amended(event_of(courses, classes, entered, "Otto;Aino;5"))
    == "Otto (published at 00:04) and Aino (published at 00:00) asked to be 5 min apart"
}

// Makes one change to a generated event. Most are late entries, since the others often get the
// amendment refused.
fn with_one_change(event: Event, edit rng: Rng) -> Event {
  var entries = event.entries, families = event.families, first_start = event.first_start
  var new_courses = event.courses, new_classes = event.classes
  (one, other) = (rng.below(entries.size), rng.below(entries.size))
  (few, choice) = (rng.below(3), rng.below(3))
  late = Runner { name: "Late{entries.size}", club: if rng.chance(0.1) { none } else { choice } }
  match rng.below(20) {
    0 => new_courses[few].interval = 1 + choice
    1 => new_courses[few].first_checkpoint = choice
    2 => new_classes[few].course = choice
    3 => new_classes[few].name += "B"
    4 => first_start = choice
    5 => entries[one].class = few
    6 => if edit entries[one].runner is some(runner) { runner.club = choice }
    7 => if edit entries[one].runner is some(runner) {
      runner.fixed_start = if choice == 0 { none } else { rng.below(40) }
    }
    8 | 9 => if one != other and [one, other].all(id => entries[id].runner is not none) {
      families.push(Family { one, other, gap: 1 + rng.below(12) })
    }
    10..=12 => {
      entries[one].runner = none
      families.retain(family => family.one != one and family.other != one)
    }
    else => entries.push(Entry { class: min(few, rng.below(3)), runner: late })
  }

  Event { ..event, first_start, courses: new_courses, classes: new_classes, entries, families }
}

fn slots_of(event: Event, list: StartList) -> List<Slot> {
  runners = plain.waiting(event, [])
  List.filled_by(list.starts.size, id => Slot {
    minute: list.starts[id],
    class: list.event.entries[id].class,
    runner: runners.get(id),
  })
}

fn all_pairs(event: Event, slots: [Slot]) -> Int {
  [0, 1, 2].sum(class => pairs_in(plain.clubs_in(event, slots, class)))
}

test "amendments agree with a plain model, or leave fewer consecutive clubmates" (
  sketch: Sketch,
  seed: Int,
  earliest: Early,
) {
  var event = sketch.event(), rng = random.new(seed)
  var list = draw.draw(event, seed, 1)
  for _ in 0..3 {
    for _ in 0..rng.below(12) { event = with_one_change(event, edit rng) }
    given = plain.before_late_entries(event, list)
    if given is none or (given == [] and plain.waiting(event, []).is_empty()) {
      expect amend_list(event, read_back(list), earliest) fails sheet.Mistakes { .. }
      return
    }

    settled = try given
    list = amend_list(event, read_back(list), earliest)
    slots = slots_of(event, list)
    in_file_order = plain.with_late_entries(event, settled, earliest)
    expect Set.of(slots) == Set.of(in_file_order)
      or all_pairs(event, slots) < all_pairs(event, in_file_order)

    // Even after a departure, the only changes are late entries at starts that they may have.
    late = plain.waiting(event, settled)
    var expected = settled
    for slot in slots {
      if slot.runner is some(id) and late.has(id) {
        expect slot.minute >= earliest
        expected = try plain.with_runner(event, expected, id, slot.minute)
      }
    }

    expect Set.of(slots) == Set.of(expected)
    for class in 0..3 {
      clubs =
        late.filter(id => event.entries[id].class == class).map(id => event.entries[id].club())
      pairs = pairs_in(plain.clubs_in(event, slots, class))
      if clubs.size <= 6 {  // Trying every order of more would be too slow.
        expect pairs <= fewest_pairs_after(plain.clubs_in(event, settled, class), clubs)
      }
    }

    expect lists.render(amend_list(event, read_back(list), rng.below(99)), :amended)
      == lists.render(list, :amended)
  }
}

test "amending a draw with its own event changes nothing" (
  sketch: Sketch,
  seed: Int,
  earliest: Early,
) {
  list = draw.draw(sketch.event(), seed, 1)
  expect lists.render(amend_list(list.event, read_back(list), earliest), :amended)
    == lists.render(list, :amended)
}

// Generated runners have the same initials, so these events are full of lookalikes.
test "privacy changes no amendment, though an edit may leave a start unclear" (
  sketch: Sketch,
  seed: Int,
  earliest: Early,
) {
  var rng = random.new(seed)
  var event = with_privacy(sketch.event(), _ => rng.chance(0.7))
  var list = draw.draw(event, seed, 1)
  for _ in 0..6 {
    same = amend_list(event, read_back(list), earliest)
    expect lists.render(same, :amended) == lists.render(list, :amended)
    expect runner_starts(same) == runner_starts(list)

    edited =
      with_privacy(with_one_change(event, edit rng), runner => runner.is_private or rng.chance(0.3))
    named = try StartList.checked(with_privacy(list.event, _ => false), list.starts)
    expected = amend_list(with_privacy(edited, _ => false), read_back(named), earliest) catch _ {
      expect amend_list(edited, read_back(list), earliest) fails sheet.Mistakes { .. }
      continue
    }

    list = amend_list(edited, read_back(list), earliest) catch e {
      expect e.all[0].message.starts_with("the lists show only")
      expect has_private_lookalikes(event, event) or has_private_lookalikes(edited, event)
      continue
    }

    expect slots_of(edited, list) == slots_of(edited, expected)
    event = edited
  }
}

fn runner_starts(list: StartList) -> List<Minute> {
  list.event.runner_ids().map(id => list.starts[id])
}

// Whether a private runner has a lookalike who is private too, or who is new since `earlier`.
fn has_private_lookalikes(event: Event, earlier: Event) -> Bool {
  var groups = Map<(u8, Size?, ClassId), List<Runner>>()
  for id, entry in event.entries {
    runner = entry.runner else continue
    if runner.is_private
        or not (id < earlier.entries.size and earlier.entries[id].club() == runner.club) {
      groups.get_or_insert((runner.name[0], runner.club, entry.class), []).push(runner)
    }
  }

  groups.any((_, runners) => runners.size > 1 and runners.any(runner => runner.is_private))
}
