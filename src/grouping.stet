// Who is under which heading in the list by club, and in what order.
import ./alphabet
import ./event { ClassId, ClubId, EntryId, Event }
import ./lookalike_order { Rank }
import ./matching
import ./rules { StartList }

// Each of these has its own table, so that it can be cut out and sent to the club.
pub type Group = club(ClubId) | no_club | vacancies
pub data Listing { group: Group, ids: List<EntryId> }

pub fn by_club(list: StartList) -> List<Listing> {
  // Every start is listed once, in its own group.
  claim every id in 0..list.starts.size {
    any listing in result { belongs_to(list.event, id, listing.group) }
  }

  claim every listing in result { lists_its_group(list, listing) }
  claim every j in 0..result.size {
    every i in 0..j { comes_before(list.event, result[i].group, result[j].group) }
  }

  members = members_by_group(list.event)
  names: List<Text> =
    list.event.entries.map(entry => if entry.runner is some(runner) { runner.name } else { "" })
  groups = groups_in_order(list.event)
  var listings = List<Listing>()
  for at, group in groups {
    invariant every done in 0..at {
      if members.has(groups[done]) {
        any listing in listings { listing.group == groups[done] }
      }
    }

    invariant every listing in listings {
      every later in at..groups.size { comes_before(list.event, listing.group, groups[later]) }
    }

    ids = members.get(group) else continue
    listings.push(sorted_listing(list, group, ids, names))
  }

  listings
}

spec fn lists_its_group(list: StartList, listing: Listing) -> Bool {
  opaque
  ids = listing.ids
  ids.size > 0
    and is_permutation(ids, members_of(list.event, listing.group))
    and every at in 1..ids.size { is_listed_before(list, ids[at - 1], ids[at]) }
}

spec fn members_of(event: Event, group: Group) -> List<Int> {
  members_up_to(event, group, event.entries.size)
}

spec fn members_up_to(event: Event, group: Group, end: Int) -> List<Int> {
  range_list(0, end).filter(id => belongs_to(event, id, group))
}

spec fn belongs_to(event: Event, id: Int, group: Group) -> Bool {
  entry = event.entries.get(id) else return false
  match group {
    :club(club) => entry.runner is some(runner) and runner.club == club
    :no_club => entry.runner is some(runner) and runner.club is none
    :vacancies => entry.runner is none
  }
}

// The clubs come in alphabetical order, then the runners who have none, and then the vacancies.
spec fn comes_before(event: Event, first: Group, second: Group) -> Bool {
  opaque
  match (first, second) {
    (:club(a), :club(b)) => a != b
      and a < event.clubs.size
      and b < event.clubs.size
      and alphabet.sort_key(event.clubs[a]) <= alphabet.sort_key(event.clubs[b])
    (:club(_), _) | (:no_club, :vacancies) => true
    else => false
  }
}

// Runners are in alphabetical order.
spec fn is_listed_before(list: StartList, first: Int, second: Int) -> Bool {
  entries = list.event.entries
  if not (0 <= first < entries.size and 0 <= second < entries.size) { return false }
  a = entries[first].runner else return true
  b = entries[second].runner else return true
  alphabet.sort_key(a.name) <= alphabet.sort_key(b.name)
}

fn members_by_group(event: Event) -> Map<Group, List<EntryId>> {
  claim every id in 0..event.entries.size { result.has(group_of(event, id)) }
  claim every group, _ in result {
    if group is :club(club) { club < event.clubs.size }
  }

  claim every group, ids in result { ids.size > 0 and ids == members_of(event, group) }

  var members = Map<Group, List<EntryId>>()
  for id in 0..event.entries.size {
    invariant every earlier in 0..id { members.has(group_of(event, earlier)) }
    invariant every group: Group {
      if members.get(group) is some(ids) {
        ids.size > 0 and ids == members_up_to(event, group, id)
      } else {
        members_up_to(event, group, id).size == 0
      }
    }

    members.get_or_insert(group_of(event, id), []).push(id)
  }

  members
}

fn groups_in_order(event: Event) -> List<Group> {
  claim every group: Group {
    result.has(group) or (group is :club(club) and club >= event.clubs.size)
  }

  claim every j in 0..result.size {
    every i in 0..j { comes_before(event, result[i], result[j]) }
  }

  ids = List.filled_by(event.clubs.size, club => ClubId(club))
  clubs = alphabet.sorted_ids(ids, event.clubs)
  groups = clubs.map(club => Group.club(club)) + [:no_club, :vacancies]
  prove every club in 0..event.clubs.size { groups.has(:club(club)) }
  groups
}

// Vacancies have no names, and go by class. Any other tie goes by time, except among lookalikes.
fn sorted_listing(list: StartList, group: Group, ids: [EntryId], names: [Text]) -> Listing {
  proved require ids.size > 0
    and ids == members_of(list.event, group)
    and are_runner_names(names, list.event)
  claim result.group == group and lists_its_group(list, result)

  by_time = ids.sorted_by(
    id => (if group is :vacancies { list.event.entries[id].class } else { 0 }, list.starts[id])
  )
  untied = lookalikes_by_rank(list.event, by_time)
  sorted = alphabet.sorted_ids(untied, names)
  proof permutation_transitive(untied, by_time, ids)
  proof permutation_transitive(sorted, untied, ids)
  Listing { group, ids: sorted }
}

// An amendment tells lookalikes apart by the order of their rows, so that can't depend on their
// times. Those whose names sort alike are gathered where the first of them was, in order of rank.
// Sorting by name afterward keeps that order, and puts the other lookalikes in theirs.
fn lookalikes_by_rank(event: Event, ids: [EntryId]) -> List<EntryId> {
  claim is_permutation(result, ids)

  var firsts = Map<(ClassId, Text, List<Int>), Int>(), keys = Map<EntryId, (Int, Rank)>()
  for at, id in ids {
    runner = event.entries[id].runner else return ids
    rank = lookalike_order.rank(runner.name)
    tie = (event.entries[id].class, matching.key(runner.shown_name()), rank.alphabetical)
    keys[id] = (firsts.get_or_insert(tie, at), rank)
  }

  ids.sorted_by(id => keys.get(id) else panic("every runner has a key"))
}

spec fn are_runner_names(names: [Text], event: Event) -> Bool {
  names.size == event.entries.size and every id, entry in event.entries {
    if entry.runner is some(runner) { names[id] == runner.name }
  }
}

fn group_of(event: Event, id: EntryId) -> Group {
  claim every group: Group { belongs_to(event, id, group) == (group == result) }
  claim if result is :club(club) { club < event.clubs.size }

  runner = event.entries[id].runner else return :vacancies
  :club(runner.club else return :no_club)
}
