// Judges how well a finished list separates clubmates. It shares no code with the draw.
part proofs/clubmates

import ./event { ClassId, ClubId, EntryId, Event, Minute }
import ./rules { StartList }

// How many runners of a class start straight after a clubmate. This says it by the times alone,
// with no sorted list that could leave someone out.
pub spec fn followers(list: StartList, class: Int) -> Int {
  range_list(0, list.starts.size).count(id => follows_a_clubmate(list, class, id))
}

pub spec fn follows_a_clubmate(list: StartList, class: Int, id: Int) -> Bool {
  any ahead in 0..list.starts.size {
    are_consecutive(list, class, ahead, id)
      and club_of(list.event, id) is not none
      and club_of(list.event, id) == club_of(list.event, ahead)
  }
}

spec fn are_consecutive(list: StartList, class: Int, ahead: Int, behind: Int) -> Bool {
  runs_in(list.event, class, ahead)
    and runs_in(list.event, class, behind)
    and list.starts[ahead] < list.starts[behind]
    and not any id in 0..list.starts.size {
      runs_in(list.event, class, id) and list.starts[ahead] < list.starts[id] < list.starts[behind]
    }
}

// A vacancy doesn't run, and so it separates nobody.
spec fn runs_in(event: Event, class: Int, id: Int) -> Bool {
  0 <= id < event.entries.size
    and event.entries[id].class == class
    and event.entries[id].runner is not none
}

spec fn runners_of_class(event: Event, class: Int) -> List<Int> {
  range_list(0, event.entries.size).filter(id => runs_in(event, class, id))
}

spec fn club_of(event: Event, id: Int) -> ClubId? { (try (try event.entries.get(id)).runner).club }

fn runners_in_order(event: Event, starts: [Minute], class: ClassId) -> List<EntryId> {
  require starts.size == event.entries.size
  claim is_permutation(result, runners_of_class(event, class))
  claim every id in result { runs_in(event, class, id) }
  claim every j in 0..result.size {
    every i in 0..j { starts[result[i]] <= starts[result[j]] }
  }

  entries = event.entries
  runners = List
    .filled_by(entries.size, id => EntryId(id))
    .filter(id => entries[id].class == class and entries[id].runner is not none)
  runners.sorted_by(id => starts[id])
}

// Returns the clubs of a class's runners, in the order that they start.
pub fn clubs_in_order(event: Event, starts: [Minute], class: ClassId) -> List<ClubId?> {
  require starts.size == event.entries.size
  claim is_permutation(result, runners_of_class(event, class).map(id => club_of(event, id)))
  claim result == runners_in_order(event, starts, class).map(id => club_of(event, id))

  runners = runners_in_order(event, starts, class)
  proof permutation_map(runners, runners_of_class(event, class), id => club_of(event, id))
  runners.map(id => event.entries[id].club())
}

pub proof fn every_follower_is_counted(list: StartList, class: ClassId) {
  claim pairs(clubs_in_order(list.event, list.starts, class)) == followers(list, class)

  pairs_are_followers(list, class, runners_in_order(list.event, list.starts, class))
}

// How many runners come straight after a clubmate.
pub spec fn pairs(order: [ClubId?]) -> Int {
  claim result >= 0

  if order.size < 2 { return 0 }
  last = order[order.size - 1]
  pairs(order[..order.size - 1])
    + if last is not none and last == order[order.size - 2] { 1 } else { 0 }
}

pub fn count_pairs(order: [ClubId?]) -> Int {
  claim result == pairs(order)

  var count = 0
  for at, club in order {
    if at > 0 and club is not none and club == order[at - 1] { count += 1 }
  }

  count
}

// Whether the entry counts alone force as many pairs as this order has.
pub fn is_best_possible(order: [ClubId?]) -> Bool {
  count = count_pairs(order)
  count == 0 or order.any(club => club is not none and count == forced_pairs(order, club))
}

// A club's runners have a gap between each two of them, and each of the others can fill one.
fn forced_pairs(order: [ClubId?], club: ClubId?) -> Int {
  members = order.count(other => other == club)
  (members - 1) - (order.size - members)
}

pub proof fn no_order_beats_the_best_possible(order: [ClubId?], other: [ClubId?]) {
  require order.size <= 1 << 48, is_permutation(order, other)
  claim if is_best_possible(order) { pairs(order) <= pairs(other) }

  prove every club in order {
    if club is not none { forced_pairs(order, club) <= pairs(other) }
  } by {
    others_separate_one_pair_each(other, club)
  }
}

// Only a fixed time can excuse a class for more pairs than its entry counts force.
pub fn are_separated(list: StartList, class: ClassId) -> Bool {
  is_best_possible(clubs_in_order(list.event, list.starts, class))
    or list.event.entries.any(entry => entry.class == class and entry.fixed_start() is not none)
}

// `is_forced` means that the entry counts leave no better order, whatever the fixed times.
pub data Note { class: ClassId, followers: Int, is_forced: Bool }

pub fn notes(list: StartList) -> List<Note> {
  // A class has one note if any of its runners starts straight after a clubmate, and otherwise
  // none.
  claim every class in 0..list.event.classes.size {
    result.count(note => note.class == class) == if followers(list, class) > 0 { 1 } else { 0 }
  }

  claim every note in result {
    note.class < list.event.classes.size
      and note.followers == followers(list, note.class)
      and note.is_forced == is_best_possible(clubs_in_order(list.event, list.starts, note.class))
  }

  var found = List<Note>()
  for class in 0..list.event.classes.size {
    order = clubs_in_order(list.event, list.starts, class)
    count = count_pairs(order)
    proof every_follower_is_counted(list, class)
    if count > 0 {
      found.push(Note { class, followers: count, is_forced: is_best_possible(order) })
    }
  }

  found
}

pub fn Note.message(self, event: Event) -> Text {
  who = @followers.with_noun("runner starts", "runners start")
  reason = if @is_forced {
    "One club has too many of its runners for any order to do better"
  } else {
    "The draw found nothing better around the fixed times"
  }

  "in {event.classes[@class].name}, {who} straight after a clubmate. {reason}."
}
