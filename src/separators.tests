import ./draw
import ./samples { clubs_in_order, event_of, pairs_in, runners_of }

test "two stretches are used together, though neither helps alone" {
  runners = "Sami;b;H21;0:04,Eero;a;H21;0:06,Otto;a;H21;0:14,{runners_of("H21", "ac")}"
  list = draw.draw(event_of("A;31;1", "H21;A", runners), each(0..5), 1)
  expect pairs_in(clubs_in_order(list, 0)) == 0
}

test "whatever a class's order, its separators are enough to do as well" {
  set_time_limit(120s)
  for pattern in 0..8.pow(5) {
    // Each runner has one of three clubs or none, and is fixed or not.
    var rows = List.filled_by(5, at => {
      kind = pattern / 8.pow(at) % 8
      "R{at};{["", "a", "b", "c"][kind % 4]};H21;{if kind < 4 { "" } else { "0:0{at}" }}"
    })

    rows.push("Last;a;H21;0:05")
    event = event_of("A;31;1", "H21;A", rows.join(","))
    expect of_attempt(event, [0, 1, 2, 3, 4, 5]).lineups[0].outlook()
      <= pairs_in(event.entries.map(entry => entry.club()))
  }
}

// Tries every way to give the free runners the empty minutes, or to put them at the end.
fn fewest_pairs_around_fixed(minutes: [Size?], free: [Size], order: [Size?]) -> Int {
  if minutes.is_empty() and free.is_empty() { return pairs_in(order) }
  if minutes.first() is some(some(fixed)) {
    return fewest_pairs_around_fixed(minutes[1..], free, order + [fixed])
  }

  rest = minutes[min(1, minutes.size)..]
  var counts = List.filled_by(
    free.size,
    at => fewest_pairs_around_fixed(rest, free[..at] + free[at + 1..], order + [free[at]]),
  )
  if not minutes.is_empty() { counts.push(fewest_pairs_around_fixed(rest, free, order)) }
  counts.min() else panic("there's a minute or a runner left")
}

test "in every small class with fixed times, no order has fewer pairs" {
  set_time_limit(120s)
  choices: [Size?] = [none, 0, 1, 2]
  frees: [List<Size>] = [[0], [0, 0], [0, 1], [0, 0, 0], [0, 0, 1], [0, 1, 2], [0, 0, 1, 1]]
  for pattern in 0..4.pow(5) {
    minutes = List.filled_by(5, at => choices[pattern / 4.pow(at) % 4])
    for free in frees {
      var rows = List.filled_by(free.size, at => "Free{at};{free[at]};H21")
      for minute, fixed in minutes {
        if fixed is some(club) { rows.push("Fixed{minute};{club};H21;0:0{minute}") }
      }

      list = draw.draw(event_of("A;31;1", "H21;A", rows.join(",")), pattern, 20)
      expect pairs_in(clubs_in_order(list, 0)) == fewest_pairs_around_fixed(minutes, free, [])
    }
  }
}
