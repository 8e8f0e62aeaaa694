import ./clock
import ./samples {
  Sketch, clubs_in_order, event_of, in_order, last_start, pairs_in, part_count, rows_of_parts,
  runners_of,
}

// A StartList is proved to keep the rules, so what's left to test is that the draw finds one.
test "every event gets a start list, and a seed repeats it" (sketch: Sketch, seed: Int) {
  event = sketch.event()
  expect draw(event, seed, 10).starts == draw(event, seed, 10).starts
}

test "courses with different first checkpoints start side by side" {
  list = draw(event_of("A;31;2,B;32;2", "H21;A;3,D21;B;3"), each(0..5))
  expect list.starts.sorted() == [0, 0, 2, 2, 4, 4]
}

test "courses that share a first checkpoint use each other's idle minutes, the longer one first" {
  list = draw(event_of("A;31;2,B;31;2", "H21;A;3,D21;B;4"), each(0..5))
  expect list.starts.sorted() == [0, 1, 2, 3, 4, 5, 6]
}

test "the classes of a course take turns" {
  list = draw(event_of("A;31;2", "H21;A;4,H35;A;2"), each(0..5))
  expect in_order(list).map(entry => entry.class) == [0, 1, 0, 0, 1, 0]
  expect last_start(list) == 10
}

test "the others start around a fixed time" {
  list = draw(event_of("A;31;2", "H21;A;3", "Eero;;H21;0:03"), each(0..5))
  expect list.starts.sorted() == [0, 3, 5, 7]
}

test "the window grows to keep parents apart" {
  list = draw(event_of("A;31;2,B;32;2", "H21;A,D21;B", "Eero;;H21,Aino;;D21", "Eero;Aino;90"), 1)
  expect list.starts.sorted() == [0, 90]
}

test "without fixed times, a class has only the pairs that its counts force" (
  sketch: Sketch,
  seed: Int,
) {
  event = sketch.event()
  list = draw(event, seed, 10)
  for class in 0..event.classes.size {
    if event.entries.any(entry => entry.class == class and entry.fixed_start() is not none) {
      continue
    }

    clubs = clubs_in_order(list, class)
    var forced = 0
    for club in 0..event.clubs.size {
      members = clubs.count(other => other == club)
      forced = max(forced, members - (clubs.size - members) - 1)
    }

    expect pairs_in(clubs) == forced
  }
}

test "a vacancy doesn't count as separating clubmates" {
  list = draw(event_of("A;31;1", "H21;A;3", runners_of("H21", "aaabb")), each(0..10))
  expect clubs_in_order(list, 0) == [0, 1, 0, 1, 0]
}

test "a parent who has to separate two clubmates still does" {
  runners = "{runners_of("H21", "aab")},Aino;;D21;0:00"
  list = draw(event_of("A;31;2,B;32;2", "H21;A,D21;B", runners, "H21-2;Aino;60"), each(0..5))
  expect clubs_in_order(list, 0) == [0, 1, 0] and last_start(list) == 62
}

test "two clubs can alternate up to a fixed start, without waiting for it" {
  runners = "{runners_of("H21", "aaaaabbbb")},Eero;b;H21;0:14"
  list = draw(event_of("A;31;2", "H21;A", runners), each(0..10))
  expect pairs_in(clubs_in_order(list, 0)) == 0 and list.starts.min() == 0
  expect last_start(list) <= 20
}

test "the only minute between two fixed clubmates goes to a runner who separates them" {
  runners = "Eero;a;H21;0:30,Otto;a;H21;0:34,{runners_of("H21", "b")}"
  list = draw(event_of("A;31;2,B;31;1", "H21;A,D21;B;50", runners), each(0..10))
  expect list.starts[52] == 32
}

test "a fixed runner is used to separate a large club's members" {
  runners = "Eero;b;H21;0:02,Otto;c;H21;0:06,{runners_of("H21", "aaa")}"
  list = draw(event_of("A;31;2,B;31;1", "H21;A,D21;B;50", runners), each(0..10))
  expect clubs_in_order(list, 0) == [2, 0, 2, 1, 2]
}

test "clubmates who are fixed with no room between them stay as they are" {
  runners = "Eero;a;H21;0:00,Otto;a;H21;0:03,{runners_of("H21", "b")}"
  expect draw(event_of("A;31;2", "H21;A", runners), 1).starts == [0, 3, 5]
}

test "one parent starts early, so that the other fits in the window" {
  runners = "{runners_of("H40", "abcdefghijk")},{runners_of("D40", "abcdefghijk")}"
  families = "H40-0;D40-0;20,H40-1;D40-1;18"
  list = draw(event_of("A;31;2,B;32;2", "H40;A,D40;B", runners, families), each(0..10))
  expect last_start(list) == 20
}

test "a parent starts before a partner whose fixed start is late" {
  runners = "Eero;;H40;0:20,{runners_of("D40", "abcdefghijk")}"
  list = draw(event_of("A;31;2,B;32;2", "H40;A,D40;B", runners, "Eero;D40-3;20"), each(0..10))
  expect last_start(list) == 20
}

test "three adults who share the care all start apart" {
  families = "H40-0;H40-1;30,H40-1;H40-2;30,H40-0;H40-2;30"
  list = draw(event_of("A;31;2", "H40;A", runners_of("H40", "abc"), families), each(0..5))
  expect list.starts.sorted() == [0, 30, 60]
}

test "two classes share the only minutes that can separate their fixed clubmates" {
  runners = "Eero;a;H21;0:00,Otto;a;H21;0:05,Sami;b;H21,Aino;a;D21;0:01,Ulla;a;D21;0:03,Iida;b;D21"
  list = draw(event_of("A;31;1,B;31;1", "H21;A,D21;B", runners), each(0..10))
  expect list.starts == [0, 5, 4, 1, 3, 2]
}

// These eight don't fit in eight minutes, since B and C would leave A two minutes in a row.
test "courses with different intervals mesh at their checkpoint" {
  list = draw(event_of("A;31;2,B;31;3,C;31;6", "H21;A;3,D21;B;3,H12;C;2"), each(0..5))
  expect last_start(list) == 8
}

test "a way to separate clubmates is never lost once it's found" (sketch: Sketch, seed: Int) {
  event = sketch.event()
  var rng = random.new(seed), board = Board.new(event)
  separators.place(edit board, 0.3, edit rng)
  found = board.lineups.map(lineup => lineup.outlook())
  starts =
    shuffle.shuffle_classes(event, timetable.fill(board, 0.3, edit rng).all_starts(), edit rng)
  list = try StartList.checked(event, starts)
  for class, pairs in found { expect pairs_in(clubs_in_order(list, class)) <= pairs }
}

// Returns the runners of classes H and D. Both can separate their clubmates, but only if H leaves
// its first free minute to D, which takes a lucky attempt.
fn rival_runners(id: Int, first: Minute) -> Text {
  times = List.filled_by(6, minute => clock.show(first + minute))
  "Eero{id};a;H{id};{times[0]},Otto{id};a;H{id};{times[5]},Sami{id};b;H{id},"
    + "Aino{id};a;D{id};{times[1]},Ulla{id};a;D{id};{times[3]},Iida{id};b;D{id}"
}

// Hardly any attempt is lucky in all of the parts.
test "what different attempts find at different first checkpoints is all used" {
  event = event_of(
    rows_of_parts(id => "A{id};{id};1,B{id};{id};1"),
    rows_of_parts(id => "H{id};A{id},D{id};B{id}"),
    rows_of_parts(id => rival_runners(id, 0)),
  )
  expect clubmates.notes(draw(event, each(0..5), 40)) == []
}

test "what different attempts find for classes that share a first checkpoint is all used" {
  event = event_of(
    "A;31;1,B;31;1",
    rows_of_parts(id => "H{id};A,D{id};B"),
    rows_of_parts(id => rival_runners(id, 6 * id)),
  )
  expect clubmates.notes(draw(event, each(0..5), 40)) == []
}

type Tie = checkpoint | families
type Taker = nobody | men | women

// Returns an event of many parts, each with two classes whose fixed clubmates start as `fixed`
// says. A part's pairs depend only on its own minutes, though the tie joins it to the other parts.
fn event_of_parts(fixed: [Taker], tie: Tie) -> Event {
  runners = rows_of_parts(id => {
    var rows: List<Text> = ["Father{id};;parents{id}", "Mother{id};;parents{id}"]
    for at, taker in fixed {
      if taker is :nobody { continue }
      minute = if tie is :checkpoint { id * fixed.size + at } else { at }
      rows.push("Fixed{id}-{at};a;{taker.name}{id};{clock.show(minute)}")
      if fixed[..at].has(taker) { rows.push("Free{id}-{at};;{taker.name}{id}") }
    }

    rows.join(",")
  })

  event_of(
    rows_of_parts(id => "A{id};{if tie is :checkpoint { 0 } else { id }};1"),
    rows_of_parts(id => "men{id};A{id},women{id};A{id},parents{id};A{id}"),
    runners,
    rows_of_parts(id => "Father{id};Mother{(id + 1) % part_count};30"),
  )
}

fn pairs_in_part(list: StartList, id: Int) -> Int {
  [3 * id, 3 * id + 1].sum(class => pairs_in(clubs_in_order(list, class)))
}

test "no part of an event keeps a pair that an attempt avoided at no cost to the rest" (
  fixed: [Taker; 16],
  tie: Tie,
  seed: Int,
) {
  set_time_limit(120s)
  event = event_of_parts(fixed, tie)
  list = draw(event, seed, 6)
  var rng = random.new(seed)
  for starts in search(Board.new(event), 6, edit rng) {
    found = try StartList.checked(event, starts)
    for id in 0..part_count { expect pairs_in_part(list, id) <= pairs_in_part(found, id) }
  }
}
