// Brings forward the runners that the search left behind a late fixed time, such as a helper's.
//
// The search counts on having room at the end of every class, which may be hours away, and its
// score only sees the event's last start. So each class that's left waiting is placed again by
// itself, within the time limits that `separators.Limits` explains.
import random { Rng }
import ./board { Board }
import ./event { ClassId, EntryId, Event, Minute }
import ./separators { Limits }
import ./timetable

// A try's work is about the square of its class's size, and every class may need some.
const work_limit = 5_000_000
const most_tries = 50

// A class's starts that aren't fixed, latest first.
data Placing { pairs: Int, minutes: List<Minute>, entries: List<EntryId> }

// One class is to have at most `pairs`, and all of its drawn starts before `end`. Each try at that
// chooses its own deadline.
data Goal { class: ClassId, pairs: Int, end: Minute }

// Takes a start for each entry. No class gains a pair, and the last start gets no later. It uses
// its own copy of `given_rng`, so that a draw in which nobody moves goes on as it would have.
pub fn bring_forward(event: Event, starts: [Minute], given_rng: Rng) -> List<Minute> {
  fixed = event.fixed_starts().filter_map(start => start).sorted()
  var board = Board.new(event), bare = Board.new(event), rng = given_rng
  for entry, start in starts {
    if board.starts[entry] is none { board.place(entry, start) }
  }

  // A class that moves may leave room for one that was tried before it.
  for _ in 0..2 {
    before = board.all_starts()
    for class in 0..event.classes.size {
      use_free_minutes(edit board, class, fixed, edit rng)
      make_room(edit board, edit bare, class, fixed, edit rng)
    }

    if board.all_starts() == before { break }
  }

  board.all_starts()
}

// Moves a class earlier, and disturbs no other.
fn use_free_minutes(edit board: Board, class: ClassId, fixed: [Minute], edit rng: Rng) {
  now = Placing.of(board, class)
  last = now.minutes.first() else return
  soonest = board.soonest_finish(class)

  // A separator may also have strayed far toward a late fixed time of its own class.
  is_waiting = fixed.any(minute => soonest < minute < last)
    or (soonest < last and board.lineups[class].next_start_after(last) is not none)
  if not is_waiting { return }

  board.take_back_class(class)
  found = best_placing(edit board, Goal { class, pairs: now.pairs, end: last + 1 }, edit rng)
  best = if found is some(better) and better.rank() < now.rank() { better } else { now }
  best.put_on(edit board)
}

// A class may only fit before a late fixed time if others move. It may need their minutes for
// separators, which are found on `bare`, a board with only the fixed starts. Or a parent's partner
// may be in the way.
fn make_room(edit board: Board, edit bare: Board, class: ClassId, fixed: [Minute], edit rng: Rng) {
  now = Placing.of(board, class)
  last = now.minutes.first() else return
  soonest = board.soonest_finish(class)
  ends = fixed.filter(minute => soonest < minute < last)
  if ends.is_empty() { return }

  for number in 0..tries(board, class) {
    goal = Goal { class, pairs: now.pairs, end: pick(ends, number, edit rng) }
    is_separated = separators.place_in_class(
      edit bare,
      class,
      goal.pairs,
      Limits { deadline: goal.end, end: goal.end },
      stray_chance(number, edit rng),
      edit rng,
    )
    wanted = Placing.of(bare, class)
    bare.take_back_class(class)
    if not is_separated { continue }

    // Moving the partners may fail by itself, so every second try leaves them.
    var others = if number % 2 == 0 { drawn_partners(board, now.entries) } else { [] }
    for at, entry in wanted.entries { others.append(board.in_the_way(entry, wanted.minutes[at])) }
    others.retain(other => board.event.entries[other].class != class)
    if not others.is_empty() and displace(edit board, others, wanted, goal, fixed, edit rng) {
      return
    }
  }
}

fn drawn_partners(board: Board, entries: [EntryId]) -> List<EntryId> {
  entries
    .flat_map(entry => board.partners[entry].map(partner => partner.entry))
    .filter(partner => board.event.entries[partner].fixed_start() is none)
}

// Places a class as if the `others` weren't there, with the separators that it wants, and then
// places their classes again. Returns false and changes nothing if the goal isn't met, or if one of
// those classes would gain a pair, or pass a fixed time that's as late as the goal's end.
fn displace(
  edit board: Board,
  others: [EntryId],
  wanted: Placing,
  goal: Goal,
  fixed: [Minute],
  edit rng: Rng,
) -> Bool {
  last_start = board.all_starts().max() else panic("an event has an entry")
  own = Placing.of(board, goal.class)
  board.take_back_class(goal.class)
  var rivals = Map<ClassId, Placing>()
  for other in Set.of(others) {
    class = board.event.entries[other].class
    if not rivals.has(class) { rivals[class] = Placing.of(board, class) }
    board.take_back(other)
  }

  wanted.put_on(edit board)
  var fits = timetable.fill_class(edit board, goal.class, goal.end, 0.0, edit rng)
  for class, was in rivals {
    end = fixed.first_where(minute => minute >= goal.end and minute > was.minutes[0])
      else last_start + 1
    fits = fits and place_again(edit board, Goal { class, pairs: was.pairs, end }, edit rng)
  }

  if fits { return true }
  for class in rivals.keys() + [goal.class] { board.take_back_class(class) }
  for was in rivals.values() + [own] { was.put_on(edit board) }
  false
}

// Returns false, and leaves the class with only its fixed starts, if the goal isn't met.
fn place_again(edit board: Board, goal: Goal, edit rng: Rng) -> Bool {
  board.take_back_class(goal.class)
  found = best_placing(edit board, goal, edit rng) else return false
  found.put_on(edit board)
  true
}

// The class has only its fixed starts, and is left that way.
fn best_placing(edit board: Board, goal: Goal, edit rng: Rng) -> Placing? {
  Goal { class, pairs, end } = goal
  soonest = board.soonest_finish(class)
  deadlines = board.lineups[class].minutes().filter(minute => soonest < minute < end) + [end]
  var found = List<Placing>()
  for number in 0..tries(board, class) {
    deadline = pick(deadlines, number, edit rng)
    chance = stray_chance(number, edit rng)
    fits = separators.place_in_class(
      edit board,
      class,
      pairs,
      Limits { deadline, end },
      chance,
      edit rng,
    ) and timetable.fill_class(edit board, class, deadline, chance, edit rng)
    if fits { found.push(Placing.of(board, class)) }
    board.take_back_class(class)
    if found.last()?.minutes.first() == soonest { break }
  }

  found.min_by(placing => placing.rank())
}

fn tries(board: Board, class: ClassId) -> Int {
  min(most_tries, work_limit.ceil_div(board.entries_by_class[class].size * board.starts.size))
}

// The first try is for the earliest deadline, which is usually right. Half of the others favor one
// that ends a long wait, since it may be one among many in the middle of the race.
fn pick(deadlines: [Minute], try_number: Int, edit rng: Rng) -> Minute {
  if try_number == 0 { return deadlines[0] }
  if rng.chance(0.5) { return deadlines[rng.below(deadlines.size)] }
  minute = rng.between(deadlines[0], deadlines[deadlines.size - 1])
  deadlines[deadlines.partition_point(deadline => deadline < minute)]
}

fn stray_chance(try_number: Int, edit rng: Rng) -> F64 {
  if try_number % 2 == 0 { 0.0 } else { rng.float() }
}

fn Placing.of(board: Board, class: ClassId) -> Placing {
  drawn = board.entries_by_class[class]
    .filter(entry => board.event.entries[entry].fixed_start() is none)
    .filter_map(entry => some((try board.starts[entry], entry)))
    .sorted()
    .reversed()
  Placing {
    pairs: board.lineups[class].outlook(),
    minutes: drawn.map(start => start.0),
    entries: drawn.map(start => start.1),
  }
}

// Fewer pairs come first, and then earlier starts.
fn Placing.rank(self) -> (Int, List<Minute>) { (@pairs, @minutes) }

fn Placing.put_on(self, edit board: Board) {
  for at, entry in @entries { board.place(entry, @minutes[at]) }
}
