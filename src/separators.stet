// Fixed times cut a class into stretches, and some of those need a runner: between two fixed
// clubmates, or from a large club that can use the fixed runners to separate its members. These
// runners are placed before anyone else can take their minutes. One in each stretch is enough,
// since any more would do as well at the end of the class.
import random { Rng }
import ./board { Board }
import ./event { ClassId, EntryId, Event, Minute }

// The minutes from `low` up to `high`, among which a class has no fixed start.
data Stretch { class: ClassId, low: Minute, high: Minute, is_between_clubmates: Bool }

// The two time limits of a class that's placed again by itself. Its waiting runners and vacancies
// go before the `deadline`, so that's where its outlook counts on having room. A separator may go
// later than that, between fixed starts, but nobody is placed from the `end` on.
pub data Limits { deadline: Minute, end: Minute } where deadline <= end

pub fn place(edit board: Board, stray_chance: F64, edit rng: Rng) {
  var stretches = stretches_of_event(board)
  rng.shuffle(edit stretches)
  if not rng.chance(stray_chance) {
    stretches.sort_by(stretch => not stretch.is_between_clubmates)
  }

  for stretch in stretches {
    use_stretch(edit board, stretch, none, stray_chance, edit rng)
  }
}

// Places separators for a class that has only its fixed starts, until its outlook is `most_pairs`.
// Returns false if it couldn't. The stretches after the deadline come last.
pub fn place_in_class(
  edit board: Board,
  class: ClassId,
  most_pairs: Int,
  limits: Limits,
  stray_chance: F64,
  edit rng: Rng,
) -> Bool {
  Limits { deadline, end } = limits
  highs = board.lineups[class].minutes().filter(minute => minute < end) + [end]
  var stretches = stretches_before(board, highs.map(high => (class, high)))

  // The waiting runners will fill the stretch before the deadline, so it needs no separator.
  stretches.retain(stretch => stretch.high != deadline)
  stretches.sort_by(stretch => (stretch.low > deadline, not stretch.is_between_clubmates))
  if rng.chance(stray_chance) { rng.shuffle(edit stretches) }
  for stretch in stretches {
    if board.lineups[class].outlook(deadline) <= most_pairs { break }
    use_stretch(edit board, stretch, deadline, stray_chance, edit rng)
  }

  board.lineups[class].outlook(deadline) <= most_pairs
}

// Returns a board with the fixed starts, and just enough of an attempt's others that no class's
// outlook is worse than the pairs that it had there.
pub fn of_attempt(event: Event, starts: [Minute]) -> Board {
  from event

  var board = Board.new(event)
  stretches = stretches_of_event(board).map(stretch => {
    inside =
      board.waiting_in(stretch.class).filter(entry => stretch.low <= starts[entry] < stretch.high)
    (stretch.class, inside)
  })

  for (_, inside) in stretches {
    for entry in inside { board.place(entry, starts[entry]) }
  }

  for (class, inside) in stretches {
    outlook = board.lineups[class].outlook()
    for entry in inside { board.take_back(entry) }
    if board.lineups[class].outlook() <= outlook { continue }
    if not inside.any(entry => board.try_place(entry, starts[entry], outlook)) {
      panic("one runner in each stretch is enough")
    }
  }

  board
}

// Returns the stretch before each fixed start, in order of time. The waiting runners will go after
// a class's last one, so they need no separator there.
fn stretches_of_event(board: Board) -> List<Stretch> {
  fixed = board.event.entries.filter_map(entry => some((entry.class, try entry.fixed_start())))
  stretches_before(board, fixed.sorted_by(start => start.1))
}

// Cuts each class at its `highs`, which are in order of time, and leaves out any empty stretch.
fn stretches_before(board: Board, highs: [(ClassId, Minute)]) -> List<Stretch> {
  var stretches = List<Stretch>(), lows = Map<ClassId, Minute>()
  for (class, high) in highs {
    low = replace(edit lows.get_or_insert(class, board.event.first_start), high + 1)
    is_between_clubmates = board.lineups[class].would_add(high, none) < 0
    if low < high {
      stretches.push(Stretch { class, low, high, is_between_clubmates })
    }
  }

  stretches
}

// With a probability of `stray_chance`, the stretch is used from a random minute on, in case
// another class needs its first ones.
fn use_stretch(
  edit board: Board,
  whole: Stretch,
  deadline: Minute?,
  stray_chance: F64,
  edit rng: Rng,
) {
  low = if rng.chance(stray_chance) { rng.between(whole.low, whole.high - 1) } else { whole.low }
  stretch = Stretch { ..whole, low }
  outlook = board.lineups[stretch.class].outlook(deadline)
  if outlook == 0 { return }
  var waiting = board.waiting_in(stretch.class)
  waiting.retain(
    entry => board.event.entries[entry].runner is not none
      and not board.lineups[stretch.class].would_follow_clubmate(
        stretch.low,
        board.event.entries[entry].club(),
      )
  )
  rng.shuffle(edit waiting)
  if place_any(edit board, waiting, stretch, outlook - 1, deadline) { return }

  // Splitting this pair may only move it to the end of the class. That's still worth doing, since
  // a runner in the new pair is free to go in another stretch.
  if stretch.is_between_clubmates {
    _ = place_any(edit board, waiting, stretch, outlook, deadline)
  }
}

fn place_any(
  edit board: Board,
  entries: [EntryId],
  stretch: Stretch,
  most_pairs: Int,
  deadline: Minute?,
) -> Bool {
  for entry in entries {
    minute = board.first_fit(entry, stretch.low, stretch.high) else continue
    if board.try_place(entry, minute, most_pairs, deadline) { return true }
  }

  false
}
