// Judges how well a finished list separates clubmates. It shares no code with the draw.
part proofs/clubmates

import ./event { ClassId, ClubId, EntryId, Event, Minute }
import ./rules { StartList }

// How many runners of a class start straight after a clubmate. This says it by the times alone,
// with no sorted list that could leave someone out.
pub spec fn followers(list: StartList, class: Int) -> Int {
  range_list(0, list.starts.size).count(id => follows_a_clubmate(list, class, id))
}

pub spec fn follows_a_clubmate(list: StartList, class: Int, id: Int) -> Bool {
  any ahead in 0..list.starts.size {
    are_consecutive(list, class, ahead, id)
      and club_of(list.event, id) is not none
      and club_of(list.event, id) == club_of(list.event, ahead)
  }
}

spec fn are_consecutive(list: StartList, class: Int, ahead: Int, behind: Int) -> Bool {
  runs_in(list.event, class, ahead)
    and runs_in(list.event, class, behind)
    and list.starts[ahead] < list.starts[behind]
    and not any id in 0..list.starts.size {
      runs_in(list.event, class, id) and list.starts[ahead] < list.starts[id] < list.starts[behind]
    }
}

// A vacancy doesn't run, and so it separates nobody.
spec fn runs_in(event: Event, class: Int, id: Int) -> Bool {
  0 <= id < event.entries.size
    and event.entries[id].class == class
    and event.entries[id].runner is not none
}

spec fn runners_of_class(event: Event, class: Int) -> List<Int> {
  range_list(0, event.entries.size).filter(id => runs_in(event, class, id))
}

spec fn clubs_entered(event: Event, class: Int) -> List<ClubId?> {
  runners_of_class(event, class).map(id => club_of(event, id))
}

spec fn club_of(event: Event, id: Int) -> ClubId? { (try (try event.entries.get(id)).runner).club }

fn runners_in_order(event: Event, starts: [Minute], class: ClassId) -> List<EntryId> {
  require starts.size == event.entries.size
  claim is_permutation(result, runners_of_class(event, class))
  claim every id in result { runs_in(event, class, id) }
  claim every j in 0..result.size {
    every i in 0..j { starts[result[i]] <= starts[result[j]] }
  }

  entries = event.entries
  runners = List
    .filled_by(entries.size, id => EntryId(id))
    .filter(id => entries[id].class == class and entries[id].runner is not none)
  runners.sorted_by(id => starts[id])
}

// Returns the clubs of a class's runners, in the order that they start.
pub fn clubs_in_order(event: Event, starts: [Minute], class: ClassId) -> List<ClubId?> {
  require starts.size == event.entries.size
  claim is_permutation(result, clubs_entered(event, class))
  claim result == runners_in_order(event, starts, class).map(id => club_of(event, id))

  runners = runners_in_order(event, starts, class)
  proof permutation_map(runners, runners_of_class(event, class), id => club_of(event, id))
  runners.map(id => event.entries[id].club())
}

pub proof fn every_follower_is_counted(list: StartList, class: ClassId) {
  claim pairs(clubs_in_order(list.event, list.starts, class)) == followers(list, class)

  pairs_are_followers(list, class, runners_in_order(list.event, list.starts, class))
}

// How many runners come straight after a clubmate.
pub spec fn pairs(order: [ClubId?]) -> Int {
  claim result >= 0

  if order.size < 2 { return 0 }
  last = order[order.size - 1]
  pairs(order[..order.size - 1])
    + if last is not none and last == order[order.size - 2] { 1 } else { 0 }
}

pub fn count_pairs(order: [ClubId?]) -> Int {
  claim result == pairs(order)

  var count = 0
  for at, club in order {
    if at > 0 and club is not none and club == order[at - 1] { count += 1 }
  }

  count
}

// Whether the entry counts alone force as many pairs as this order has.
pub fn is_best_possible(order: [ClubId?]) -> Bool {
  count = count_pairs(order)
  count == 0 or order.any(club => club is not none and count == forced_pairs(order, club))
}

// A club's runners have a gap between each two of them, and each of the others can fill one.
fn forced_pairs(order: [ClubId?], club: ClubId?) -> Int {
  members = order.count(other => other == club)
  (members - 1) - (order.size - members)
}

pub proof fn no_order_beats_the_best_possible(order: [ClubId?], other: [ClubId?]) {
  require order.size <= 1 << 48, is_permutation(order, other)
  claim if is_best_possible(order) { pairs(order) <= pairs(other) }

  prove every club in order {
    if club is not none { forced_pairs(order, club) <= pairs(other) }
  } by {
    pairs_after_a_prefix([], other, club)
  }
}

// Whether the class has no more followers than its entry counts and fixed times can excuse. There's
// no limit on the last start, so its other runners can always go after the fixed ones, in any
// order.
pub fn are_separated(list: StartList, class: ClassId) -> Bool {
  // No order that begins with the fixed runners does better. If there are none, that's every order.
  claim every other: List<ClubId?> {
    if result
        and is_permutation(other, clubs_entered(list.event, class))
        and fixed_clubs(list, class).is_prefix_of(other) {
      followers(list, class) <= pairs(other)
    }
  }

  // So a note never blames fixed times in a class that has none.
  claim if fixed_clubs(list, class).is_empty() {
    result == is_best_possible(clubs_in_order(list.event, list.starts, class))
  }

  order = clubs_in_order(list.event, list.starts, class)
  fixed = fixed_clubs(list, class)
  is_excused = is_best_possible(order) or (not fixed.is_empty() and is_best_after(fixed, order))
  proof every_follower_is_counted(list, class)
  prove every other: List<ClubId?> {
    if is_excused
        and is_permutation(other, clubs_entered(list.event, class))
        and fixed.is_prefix_of(other) {
      pairs(order) <= pairs(other)
    }
  } by {
    no_order_beats_the_best_possible(order, other)
    no_order_beats_the_best_after(fixed, order, other)
  }

  is_excused
}

// Returns the clubs of a class's runners who have fixed times, in the order that they start.
fn fixed_clubs(list: StartList, class: ClassId) -> List<ClubId?> {
  claim result
    == runners_in_order(list.event, list.starts, class)
      .filter(
        id => list.event.entries[id].runner is some(runner) and runner.fixed_start is not none
      )
      .map(id => club_of(list.event, id))

  entries = list.event.entries
  runners_in_order(list.event, list.starts, class)
    .filter(id => entries[id].fixed_start() is not none)
    .map(id => entries[id].club())
}

// Whether `order` is as good as the best order of the same runners that begins with `first`.
fn is_best_after(first: [ClubId?], order: [ClubId?]) -> Bool {
  added = count_pairs(order) - count_pairs(first)
  added <= 0 or order.any(club => club is not none and added <= forced_after(first, order, club))
}

// Each of the club's runners who isn't in `first` needs someone from another club before them.
fn forced_after(first: [ClubId?], order: [ClubId?], club: ClubId?) -> Int {
  members = order.count(other => other == club) - first.count(other => other == club)
  others = order.size - first.size - members
  members - others - if first.size > 0 and first[first.size - 1] == club { 0 } else { 1 }
}

// `is_forced` means that the entry counts leave no better order, whatever the fixed times.
pub data Note { class: ClassId, followers: Int, is_forced: Bool }

pub fn notes(list: StartList) -> List<Note> {
  // A class has one note if any of its runners starts straight after a clubmate, and otherwise
  // none.
  claim every class in 0..list.event.classes.size {
    result.count(note => note.class == class) == if followers(list, class) > 0 { 1 } else { 0 }
  }

  claim every note in result {
    note.class < list.event.classes.size
      and note.followers == followers(list, note.class)
      and note.is_forced == is_best_possible(clubs_in_order(list.event, list.starts, note.class))
  }

  var found = List<Note>()
  for class in 0..list.event.classes.size {
    order = clubs_in_order(list.event, list.starts, class)
    count = count_pairs(order)
    proof every_follower_is_counted(list, class)
    if count > 0 {
      found.push(Note { class, followers: count, is_forced: is_best_possible(order) })
    }
  }

  found
}

pub fn messages(list: StartList) -> List<Text> {
  claim result.size == notes(list).size
  claim every note in notes(list) { result.has(note.message(list.event)) }

  notes(list).map(note => note.message(list.event))
}

fn Note.message(self, event: Event) -> Text {
  who = @followers.with_noun("runner starts", "runners start")
  reason = if @is_forced {
    "One club has too many of its runners for any order to do better"
  } else {
    "The draw found nothing better around the fixed times"
  }

  "in {event.classes[@class].name}, {who} straight after a clubmate. {reason}."
}
