part of clubmates

proof fn pairs_are_followers(list: StartList, class: Int, order: [Int]) {
  require is_permutation(order, runners_of_class(list.event, class))
  require every id in order { runs_in(list.event, class, id) }
  require every j in 0..order.size {
    every i in 0..j { list.starts[order[i]] <= list.starts[order[j]] }
  }

  claim pairs(order.map(id => club_of(list.event, id))) == followers(list, class)

  prove runners_of_class(list.event, class).all_distinct(id => id)

  permutation_distinct(order, runners_of_class(list.event, class), id => id)

  prove every id in 0..list.starts.size {
    if runs_in(list.event, class, id) { order.has(id) }
  }

  pairs_so_far(list, class, order, order.size)
  prove order.count(id => follows_a_clubmate(list, class, id))
    == runners_of_class(list.event, class).count(id => follows_a_clubmate(list, class, id))
}

spec fn is_start_order(list: StartList, class: Int, order: [Int]) -> Bool {
  (every id in order { runs_in(list.event, class, id) })
    and (every id in 0..list.starts.size {
      if runs_in(list.event, class, id) { order.has(id) }
    })
    and every j in 0..order.size {
      every i in 0..j { list.starts[order[i]] < list.starts[order[j]] }
    }
}

proof fn pairs_so_far(list: StartList, class: Int, order: [Int], done: Int) {
  require is_start_order(list, class, order), 0 <= done <= order.size
  claim pairs(order[..done].map(id => club_of(list.event, id)))
    == order[..done].count(id => follows_a_clubmate(list, class, id))

  if done > 0 {
    pairs_so_far(list, class, order, done - 1)
    only_the_neighbor_is_followed(list, class, order, done - 1)
  }
}

proof fn only_the_neighbor_is_followed(list: StartList, class: Int, order: [Int], at: Int) {
  require is_start_order(list, class, order), 0 <= at < order.size

  spec club = club_of(list.event, order[at])
  claim follows_a_clubmate(list, class, order[at])
    == (at > 0 and club is not none and club == club_of(list.event, order[at - 1]))
}

proof fn no_order_beats_the_best_after(first: [ClubId?], order: [ClubId?], other: [ClubId?]) {
  require order.size <= 1 << 48,
    first.size <= 1 << 48,
    is_permutation(order, other),
    first.is_prefix_of(other)
  claim if is_best_after(first, order) { pairs(order) <= pairs(other) }

  pairs_after_a_prefix(first, other, none)
  prove every club in order {
    if club is not none {
      pairs(first) + forced_after(first, order, club) <= pairs(other)
    }
  } by {
    pairs_after_a_prefix(first, other, club)
  }
}

proof fn pairs_after_a_prefix(first: [ClubId?], order: [ClubId?], club: ClubId?) {
  require first.is_prefix_of(order)
  claim pairs(order) >= pairs(first)
  claim if club is not none {
    pairs(order) - pairs(first) >= surplus(order, club) - surplus(first, club)
  }

  if order.size > first.size { pairs_after_a_prefix(first, order[..order.size - 1], club) }
}

// How many more of the club's runners have someone behind them than there are other runners.
spec fn surplus(order: [ClubId?], club: ClubId?) -> Int {
  2 * order.count_of(club)
    - order.size
    - if order.size > 0 and order[order.size - 1] == club { 1 } else { 0 }
}
