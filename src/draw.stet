// The whole draw, from an event to a start list that has been checked.
import random { Rng }
import ./board { Board }
import ./choice { score }
import ./clubmates
import ./combine
import ./event { Event, Minute }
import ./rules { StartList }
import ./separators
import ./shuffle
import ./stragglers
import ./timetable

// An attempt's work is about its entries times its minutes. Counting that, and not the time that
// it takes, lets a seed give the same list on every computer.
const work_limit = 50_000_000
const most_attempts = 500

// The same event and seed give the same list. The event's fixed starts mustn't clash.
pub fn draw(event: Event, seed: Int, attempts: Int = most_attempts) -> StartList {
  claim result.event == event
  claim every class in 0..event.classes.size { clubmates.are_separated(result, class) }

  // No attempt had fewer pairs of consecutive clubmates, or as few and a shorter window.
  claim every attempt(_, _, _) returned found { score(event, result.starts) <= score(event, found) }

  var rng = random.new(seed)
  best = find_best(event, attempts, edit rng)
  early = stragglers.bring_forward(event, best, rng)
  starts = shuffle.shuffle_classes(event, early, edit rng)
  list = StartList.checked(event, starts) else panic("the draw keeps every rule")
  if score(event, best) < score(event, starts) { panic("nothing that was found is lost") }
  for class in 0..event.classes.size {
    if not clubmates.are_separated(list, class) { panic("the draw separates clubmates") }
  }

  list
}

// Searches, and then searches again for as long as the attempts can be combined to save a pair.
fn find_best(event: Event, attempts: Int, edit rng: Rng) -> List<Minute> {
  claim every attempt(_, _, _) returned starts { score(event, result) <= score(event, starts) }

  var found = search(Board.new(event), attempts, edit rng)
  var best = choice.best_of(event, found)
  while combine.improve(event, best, found) is some(board) {
    pairs = score(event, best).pairs
    found.append(search(board, attempts, edit rng))
    best = choice.best_of(event, found)
    if score(event, best).pairs >= pairs { panic("filling a board keeps its outlook") }
  }

  best
}

// Returns the starts of several attempts to fill the board. Every second one strays from the greedy
// choices, which finds lists that they never would.
fn search(board: Board, attempts: Int, edit rng: Rng) -> List<List<Minute>> {
  claim every attempt(_, _, _) returned starts { result.has(starts) }

  event = board.event
  first = attempt(board, 0.0, edit rng)
  work = event.entries.size * (score(event, first).last_start - event.first_start + 1)
  var found: List<List<Minute>> = [first]
  for number in 1..min(attempts, work_limit / work) {
    stray_chance = if number % 2 == 0 { 0.0 } else { rng.float().powi(2) / 2.0 }
    found.push(attempt(board, stray_chance, edit rng))
  }

  found
}

fn attempt(take board: Board, stray_chance: F64, edit rng: Rng) -> List<Minute> {
  separators.place(edit board, stray_chance, edit rng)
  timetable.fill(board, stray_chance, edit rng).all_starts()
}
