import ./draw
import ./samples { clubs_in_order, event_of, in_order, runners_of }

// Counts how often each list comes up. The seeds are fixed, so these tests can't fail by bad luck.
fn tally(event: Event, draws: Int) -> Map<List<Minute>, Int> {
  var counts = Map<List<Minute>, Int>()
  for seed in 0..draws { counts.increment(draw.draw(event, seed, 1).starts) }
  counts
}

// With 200 draws for each order, the standard deviation is about 14.
fn expect_even_draw(event: Event, orders: Int) {
  counts = tally(event, 200 * orders)
  expect counts.size == orders
  for _, count in counts { expect 150 <= count <= 250 }
}

test "every order that separates the clubmates is equally likely" {
  // Of the 120 orders of five runners, 48 have the two clubmates side by side.
  expect_even_draw(event_of("A;31;2", "H21;A", runners_of("H21", "aabcd")), 72)
}

test "parents can have any starts that are far enough apart" {
  // The parents have 6 choices among four starts, and the other two runners then have 2.
  expect_even_draw(event_of("A;31;2", "H40;A", runners_of("H40", "abcd"), "H40-0;H40-1;4"), 12)
}

// Each class has a runner for each letter of `clubs`, and its first runner is a parent.
fn family_across_classes(clubs: Str) -> Event {
  runners = "{runners_of("H40", clubs)},{runners_of("D40", clubs)}"
  event_of("A;31;2,B;32;2", "H40;A,D40;B", runners, "H40-0;D40-0;4")
}

test "in two classes that are alike, either parent is as likely to start first" {
  // One parent has the first of three starts and the other the last, which leaves 2 orders a class.
  expect_even_draw(family_across_classes("abc"), 8)
}

// The parents' own starts aren't drawn evenly here. The timetable sends one out early, and the
// shuffle only moves each while the other stays put.
test "parents in different classes leave the order of the other runners even" {
  var parents = Set<(Minute, Minute)>(), orders = Map<List<Int>, Int>()
  for starts, count in tally(family_across_classes("abcd"), 1200) {
    parents.add((starts[0], starts[4]))
    for others in [[1, 2, 3], [5, 6, 7]] {
      orders.get_or_insert(others.sorted_by(id => starts[id]), 0) += count
    }
  }

  expect parents.keys().sorted() == [(0, 4), (0, 6), (2, 6), (4, 0), (6, 0), (6, 2)]
  expect orders.size == 12
  for _, count in orders { expect 150 <= count <= 250 }
}

test "a vacancy can be anywhere but at a fixed time" {
  expect_even_draw(event_of("A;31;2", "H21;A;1", "Eero;;H21;0:02,{runners_of("H21", "ab")}"), 6)
}

test "a large club starts neither early nor late" {
  event = event_of("A;31;1", "H21;A", runners_of("H21", "aaaaaaaaaaaabbbbccccddddefghij"))
  var early = 0
  for seed in 0..500 {
    early += clubs_in_order(draw.draw(event, seed, 1), 0)[..15].count(club => club == 0)
  }

  expect 2940 <= early <= 3060  // Half of 500 times 12 is 3000.
}

test "vacancies go between the clubmates who can't be separated" {
  list = draw.draw(event_of("A;31;2", "H21;A;2", runners_of("H21", "aaa")), each(0..10))
  expect in_order(list).map(entry => entry.runner is none) == [false, true, false, true, false]
}
