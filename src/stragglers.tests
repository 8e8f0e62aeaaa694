// Only a whole draw leaves stragglers, so these tests go through one.
import ./clock
import ./clubmates
import ./draw
import ./event { Entry, Runner }
import ./rules
import ./samples {
  Few, Sketch, clubs_in_order, event_of, pairs_in, part_count, rows_of_parts, runners_of,
}

// Tries every order of one class's waiting entries, in every way around its fixed starts. Returns
// the fewest pairs that the class can have if they all start from `low` on and before `high`.
fn fewest_pairs_between(
  event: Event,
  class: ClassId,
  starts: [Minute?],
  low: Minute,
  high: Minute,
) -> Int? {
  ids = List
    .filled_by(starts.size, id => EntryId(id))
    .filter(id => event.entries[id].class == class)
  var waiting = ids.filter(id => starts[id] is none)
  if waiting.is_empty() {
    runners = ids.filter(id => event.entries[id].runner is not none)
    return pairs_in(runners.sorted_by(id => starts[id] else 0).map(id => event.entries[id].club()))
  }

  // Clubmates can stand in for each other, unless they're parents.
  waiting.sort_by(id => event.entries[id].club() else event.clubs.size)
  waiting.dedup_by(
    id => (
      event.entries[id].runner.map(runner => runner.club),
      if event.families.any(family => family.one == id or family.other == id) { id } else { -1 },
    )
  )

  lows = [low] + ids.filter_map(id => starts[id]).filter(start => start > low)
  var counts = List<Int>(), next = copy starts
  for id in waiting {
    for first in lows {
      for minute in first..high {
        next[id] = minute
        if rules.find_breach(event, next) is not none { continue }
        if fewest_pairs_between(event, class, next, minute, high) is some(pairs) {
          counts.push(pairs)
        }

        break
      }
    }

    next[id] = none
  }

  counts.min()
}

test "a class is drawn before each late fixed time that it fits before" (
  sketch: Sketch,
  helpers: [(Few, Few); 4],
  seed: Int,
) {
  set_time_limit(120s)
  early = Sketch { ..sketch, entries: sketch.entries.first_items(9) }.event()
  times = List.filled_by(4, at => Minute(180 + 8 * at))
  late = List.filled_by(4, at => Entry {
    class: helpers[at].0,
    runner: Runner { name: "Helper{at}", club: helpers[at].1, fixed_start: times[at] },
  })

  event = Event { ..early, entries: early.entries + late }
  list = draw.draw(event, seed, 1)
  for class in 0..event.classes.size {
    var others = list.starts.map(start => some(start)), last_drawn = 0
    for id, entry in event.entries {
      if entry.class != class or entry.fixed_start() is not none { continue }
      others[id] = none
      last_drawn = max(last_drawn, list.starts[id])
    }

    time = times.last_where(time => time < last_drawn) else continue
    drawn_pairs = pairs_in(clubs_in_order(list, class))

    // Families only take choices away, and the search is far quicker without them.
    bound =
      fewest_pairs_between(Event { ..event, families: [] }, class, others, 0, time) else continue
    expect bound > drawn_pairs
      or not (fewest_pairs_between(event, class, others, 0, time) is some(pairs)
        and pairs <= drawn_pairs)
  }
}

test "a class that has to wait for its helper keeps no other class waiting" {
  host = each("b", "d")
  event = event_of(
    rows_of_parts(id => "A{id};{id};2"),
    rows_of_parts(id => "H{id};A{id};1"),
    rows_of_parts(id => {
      clubs = if id == 0 { "aa" } else { "aaaabbc" }
      "{runners_of("H{id}", clubs)},Helper{id};{host};H{id};{clock.show(180 + id)}"
    }),
  )
  list = draw.draw(event, each(0..5), 10)
  expect clubmates.notes(list) == []
  expect list.starts.count(start => start >= 16) == part_count + 1
}

// H21 only fits before its helper if it has one of the first two minutes, which isn't its turn.
test "a class takes an early minute from a larger one, so as not to wait for its helper" {
  runners = "{runners_of("H21", "aa")},Eero;b;H21;0:04,Otto;c;H21;3:00,Aino;c;D21;3:05,"
    + runners_of("H35", "abcdefghijkl")
  list = draw.draw(event_of("A;31;2,B;32;2", "H21;A,H35;A,D21;B", runners), each(0..10), 1)
  expect clubmates.notes(list) == [] and list.starts.sorted()[14] == 28
}

// If the mother has the first minute, she can't move between her classmates unless the father
// moves.
test "a parent's partner makes way, so that the parent's class needn't wait for its helper" {
  runners = "{runners_of("D40", "abb")},Aino;a;D40;3:00,Eero;;H40,Otto;;H40;3:05"
  event = event_of("A;31;2,B;32;2", "D40;A,H40;B", runners, "D40-0;Eero;90")
  expect draw.draw(event, each(0..10), 1).starts.filter(start => start >= 180) == [180, 185]
}

// Aino has to follow Iida, and can do that at once unless it's Eero who follows Otto at once.
test "a partner also makes way for a parent who can only fit before some of the helpers" {
  runners = "Sami;;H,Aino;b;D,Eero;;H,Ulla;b;D;3:00,Iida;a;D;3:08,Otto;a;H;3:16,Jari;a;H;3:24"
  event = event_of("A;31;1", "H;A,D;A", runners, "Eero;Aino;9")
  expect draw.draw(event, each(0..40), 1).starts[1] == 189
}

// Only two of the three can separate helpers, and few tries find the two who can do it first.
test "parents who have to separate helpers take the earliest places that they can" {
  runners = "Eero;;H,Otto;;H,Sami;;H,Ari;;H;0:03,Esa;;H;0:08,Ilpo;;H;0:09,"
    + "Jari;a;H;3:00,Kari;a;H;3:08,Lari;a;H;3:16,Olli;a;H;3:24"
  event = event_of("A;31;1", "H;A;4", runners, "Otto;Ari;8,Otto;Sami;15,Eero;Otto;15")
  expect draw.draw(event, each(0..600), 1).starts.count(start => start > 196) == 1
}
