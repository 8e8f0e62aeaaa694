// The whole draw, from an event to a start list that has been checked.
import random { Rng }
import ./board { Board }
import ./clubmates
import ./event { Event, Minute }
import ./rules { StartList }
import ./separators
import ./shuffle
import ./timetable

// An attempt's work is about its entries times its minutes. Counting that, and not the time that
// it takes, lets a seed give the same list on every computer.
const work_limit = 50_000_000
const most_attempts = 500

// Fewer pairs of consecutive clubmates come first, and then a shorter window.
data Score { pairs: Int, last_start: Minute }
Score is Ordered

// The same event and seed give the same list. The event's fixed starts mustn't clash.
pub fn draw(event: Event, seed: Int, attempts: Int = most_attempts) -> StartList {
  claim result.event == event
  claim every class in 0..event.classes.size { clubmates.are_separated(result, class) }

  var rng = random.new(seed)
  best = search(event, attempts, edit rng)
  starts = shuffle.shuffle_classes(best, edit rng)
  list = StartList.checked(event, starts) else panic("the draw keeps every rule")
  for class in 0..event.classes.size {
    if not clubmates.are_separated(list, class) { panic("the draw separates clubmates") }
  }

  list
}

// Returns the best of several attempts. Every second one strays from the greedy choices, which
// finds lists that they never would.
fn search(event: Event, attempts: Int, edit rng: Rng) -> Board {
  var best = attempt(event, 0.0, edit rng)
  work = event.entries.size * (score(best).last_start - event.first_start + 1)
  for number in 1..min(attempts, work_limit / work) {
    stray_chance = if number % 2 == 0 { 0.0 } else { rng.float().powi(2) / 2.0 }
    candidate = attempt(event, stray_chance, edit rng)
    if score(candidate) < score(best) { best = candidate }
  }

  best
}

fn attempt(event: Event, stray_chance: F64, edit rng: Rng) -> Board {
  var board = Board.new(event)
  separators.place(edit board, stray_chance, edit rng)
  timetable.fill(board, stray_chance, edit rng)
}

// Once nobody is waiting, a class's outlook is the pairs that it has.
fn score(board: Board) -> Score {
  Score {
    pairs: board.lineups.sum(lineup => lineup.outlook()),
    last_start: board.all_starts().max() else panic("an event has an entry"),
  }
}
