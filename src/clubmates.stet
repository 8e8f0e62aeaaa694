// Judges how well a finished list separates clubmates. It shares no code with the draw.
import ./event { ClassId, ClubId }
import ./rules { StartList }

// Returns the clubs of a class's runners, in the order that they start.
pub fn clubs_in_order(list: StartList, class: ClassId) -> List<ClubId?> {
  entries = list.event.entries
  runners = List
    .filled_by(entries.size, id => id)
    .filter(id => entries[id].class == class and entries[id].runner is not none)
  runners.sorted_by(id => list.starts[id]).map(id => entries[id].club())
}

// How many runners come straight after a clubmate.
pub spec fn pairs(order: [ClubId?]) -> Int {
  claim result >= 0

  if order.size < 2 { return 0 }
  last = order[order.size - 1]
  pairs(order[..order.size - 1])
    + if last is not none and last == order[order.size - 2] { 1 } else { 0 }
}

pub fn count_pairs(order: [ClubId?]) -> Int {
  claim result == pairs(order)

  var count = 0
  for at, club in order {
    if at > 0 and club is not none and club == order[at - 1] { count += 1 }
  }

  count
}

// Whether the entry counts alone force as many pairs as this order has.
pub fn is_best_possible(order: [ClubId?]) -> Bool {
  count = count_pairs(order)
  count == 0 or order.any(club => club is not none and count == forced_pairs(order, club))
}

// A club's runners have a gap between each two of them, and each of the others can fill one.
fn forced_pairs(order: [ClubId?], club: ClubId?) -> Int {
  members = order.count(other => other == club)
  (members - 1) - (order.size - members)
}

pub proof fn no_order_beats_the_best_possible(order: [ClubId?], other: [ClubId?]) {
  require order.size <= 1 << 48, is_permutation(order, other)
  claim if is_best_possible(order) { pairs(order) <= pairs(other) }

  prove every club in order {
    if club is not none { forced_pairs(order, club) <= pairs(other) }
  } by {
    others_separate_one_pair_each(other, club)
  }
}

proof fn others_separate_one_pair_each(order: [ClubId?], club: ClubId?) {
  claim if club is not none {
    pairs(order)
      >= 2 * order.count_of(club)
        - order.size
        - if order.size > 0 and order[order.size - 1] == club { 1 } else { 0 }
  }

  if order.size > 0 { others_separate_one_pair_each(order[..order.size - 1], club) }
}

// Only a fixed time can excuse a class for more pairs than its entry counts force.
pub fn are_separated(list: StartList, class: ClassId) -> Bool {
  is_best_possible(clubs_in_order(list, class))
    or list.event.entries.any(entry => entry.class == class and entry.fixed_start() is not none)
}

// Returns a line for each class in which some clubmates are consecutive.
pub fn notes(list: StartList) -> List<Text> {
  var lines = List<Text>()
  for id, class in list.event.classes {
    order = clubs_in_order(list, id)
    count = count_pairs(order)
    if count == 0 { continue }
    reason = if is_best_possible(order) {
      "One club has too many of its runners for any order to do better"
    } else {
      "The draw found nothing better around the fixed times"
    }

    lines.push(
      "in {class.name}, {count.with_noun("runner starts", "runners start")} straight after a clubmate. {reason}."
    )
  }

  lines
}
