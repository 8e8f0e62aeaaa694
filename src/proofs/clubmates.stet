part of clubmates

proof fn others_separate_one_pair_each(order: [ClubId?], club: ClubId?) {
  claim if club is not none {
    pairs(order)
      >= 2 * order.count_of(club)
        - order.size
        - if order.size > 0 and order[order.size - 1] == club { 1 } else { 0 }
  }

  if order.size > 0 { others_separate_one_pair_each(order[..order.size - 1], club) }
}

proof fn pairs_are_followers(list: StartList, class: Int, order: [Int]) {
  require is_permutation(order, runners_of_class(list.event, class))
  require every id in order { runs_in(list.event, class, id) }
  require every j in 0..order.size {
    every i in 0..j { list.starts[order[i]] <= list.starts[order[j]] }
  }

  claim pairs(order.map(id => club_of(list.event, id))) == followers(list, class)

  prove runners_of_class(list.event, class).all_distinct(id => id)

  permutation_distinct(order, runners_of_class(list.event, class), id => id)
  prove every j in 0..order.size {
    every i in 0..j { list.starts[order[i]] < list.starts[order[j]] }
  }

  prove every id in 0..list.starts.size {
    if runs_in(list.event, class, id) { order.has(id) }
  }

  pairs_so_far(list, class, order, order.size)
  prove order.count(id => follows_a_clubmate(list, class, id))
    == runners_of_class(list.event, class).count(id => follows_a_clubmate(list, class, id))
}

spec fn is_start_order(list: StartList, class: Int, order: [Int]) -> Bool {
  (every id in order { runs_in(list.event, class, id) })
    and (every id in 0..list.starts.size {
      if runs_in(list.event, class, id) { order.has(id) }
    })
    and every j in 0..order.size {
      every i in 0..j { list.starts[order[i]] < list.starts[order[j]] }
    }
}

proof fn pairs_so_far(list: StartList, class: Int, order: [Int], done: Int) {
  require is_start_order(list, class, order), 0 <= done <= order.size
  claim pairs(order[..done].map(id => club_of(list.event, id)))
    == order[..done].count(id => follows_a_clubmate(list, class, id))

  if done > 0 {
    pairs_so_far(list, class, order, done - 1)
    only_the_neighbor_is_followed(list, class, order, done - 1)
  }
}

proof fn only_the_neighbor_is_followed(list: StartList, class: Int, order: [Int], at: Int) {
  require is_start_order(list, class, order), 0 <= at < order.size

  spec club = club_of(list.event, order[at])
  claim follows_a_clubmate(list, class, order[at])
    == (at > 0 and club is not none and club == club_of(list.event, order[at - 1]))

  prove if at > 0 { are_consecutive(list, class, order[at - 1], order[at]) }
  prove every ahead in 0..list.starts.size {
    if are_consecutive(list, class, ahead, order[at]) { at > 0 and ahead == order[at - 1] }
  }
}
