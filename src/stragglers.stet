// Brings forward the runners that the search left behind a late fixed time, such as a helper's.
//
// The search counts on having room at the end of every class, which may be hours away, and its
// score only sees the event's last start. So each class that's left waiting is placed again by
// itself, within the time limits that `separators.Limits` explains.
import random { Rng }
import ./board { Board }
import ./event { ClassId, EntryId, Event, Minute }
import ./separators { Limits }
import ./timetable

// A try's work is about the square of its class's size, and every class may need some.
const work_limit = 5_000_000
const most_tries = 50

data Start { minute: Minute, entry: EntryId }

// A class's starts that aren't fixed, in order of time.
data Placing { pairs: Int, starts: List<Start> }

// One class is to have at most `pairs`, and all of its drawn starts before `end`. Each try at that
// chooses its own deadline.
data Goal { class: ClassId, pairs: Int, end: Minute }

// Takes a start for each entry. No class gains a pair, and the last start gets no later. It uses
// its own copy of `given_rng`, so that a draw in which nobody moves goes on as it would have.
pub fn bring_forward(event: Event, starts: [Minute], given_rng: Rng) -> List<Minute> {
  fixed = event.fixed_starts().filter_map(start => start).sorted()
  var board = Board.new(event), bare = Board.new(event), rng = given_rng
  for entry, start in starts {
    if board.starts[entry] is none { board.place(entry, start) }
  }

  // A class that moves may leave room for one that was tried before it.
  for _ in 0..2 {
    before = board.all_starts()
    for class in 0..event.classes.size {
      bring_class_forward(edit board, edit bare, class, fixed, edit rng)
    }

    if board.all_starts() == before { break }
  }

  board.all_starts()
}

// A class first moves by itself. Others only make way if it's then still behind a late fixed time.
// `fixed` has all of the event's fixed times, in order, and `bare` is a board with only those.
fn bring_class_forward(
  edit board: Board,
  edit bare: Board,
  class: ClassId,
  fixed: [Minute],
  edit rng: Rng,
) {
  var now = Placing.of(board, class)
  if now.starts.is_empty() { return }

  // Any fixed time after this is a late one for the class.
  soonest = board.soonest_finish(class)
  late = fixed.filter(minute => minute > soonest)

  // A separator may also have strayed far toward a late fixed time of its own class.
  has_strayed = now.last_start() > soonest
    and board.lineups[class].next_start_after(now.last_start()) is not none
  if has_strayed or not now.times_missed(late).is_empty() {
    move_alone(edit board, class, now, edit rng)
    now = Placing.of(board, class)
  }

  missed = now.times_missed(late)
  if not missed.is_empty() {
    move_with_others(edit board, edit bare, class, now, missed, fixed, edit rng)
  }
}

// Moves a class earlier if it can, in the minutes that the others leave free.
fn move_alone(edit board: Board, class: ClassId, now: Placing, edit rng: Rng) {
  board.take_back_class(class)
  found =
    best_placing(edit board, Goal { class, pairs: now.pairs, end: now.last_start() + 1 }, edit rng)
  best = if found is some(better) and better.rank() < now.rank() { better } else { now }
  best.put_on(edit board)
}

// Tries to end a class before one of the `missed` times, by moving others too. It may need their
// minutes for separators, which are found on `bare`. Or a parent's partner may be in the way.
fn move_with_others(
  edit board: Board,
  edit bare: Board,
  class: ClassId,
  now: Placing,
  missed: [Minute],
  fixed: [Minute],
  edit rng: Rng,
) {
  for number in 0..tries(board, class) {
    goal = Goal { class, pairs: now.pairs, end: pick(missed, number, edit rng) }
    is_separated = separators.place_in_class(
      edit bare,
      class,
      goal.pairs,
      Limits { deadline: goal.end, end: goal.end },
      stray_chance(number, edit rng),
      edit rng,
    )
    wanted = Placing.of(bare, class)
    bare.take_back_class(class)
    if not is_separated { continue }

    // Moving the partners may fail by itself, so every second try leaves them.
    var others = if number % 2 == 0 { drawn_partners(board, now) } else { [] }
    for start in wanted.latest_first() {
      others.append(board.in_the_way(start.entry, start.minute))
    }

    others.retain(other => board.event.entries[other].class != class)
    if not others.is_empty() and displace(edit board, others, wanted, goal, fixed, edit rng) {
      return
    }
  }
}

fn drawn_partners(board: Board, placing: Placing) -> List<EntryId> {
  placing.latest_first()
    .flat_map(start => board.partners[start.entry].map(partner => partner.entry))
    .filter(partner => board.event.entries[partner].fixed_start() is none)
}

// Places a class as if the `others` weren't there, with the separators that it wants, and then
// places their classes again, in that order. Returns false and changes nothing if the goal isn't
// met, or if one of those classes would gain a pair, or pass a fixed time that's as late as the
// goal's end.
fn displace(
  edit board: Board,
  others: [EntryId],
  wanted: Placing,
  goal: Goal,
  fixed: [Minute],
  edit rng: Rng,
) -> Bool {
  last_start = board.all_starts().max() else panic("an event has an entry")
  own = Placing.of(board, goal.class)
  board.take_back_class(goal.class)
  var rivals = Map<ClassId, Placing>()
  for other in Set.of(others) {
    class = board.event.entries[other].class
    if not rivals.has(class) { rivals[class] = Placing.of(board, class) }
    board.take_back(other)
  }

  wanted.put_on(edit board)
  var fits = timetable.fill_class(edit board, goal.class, goal.end, 0.0, edit rng)
  for class, was in rivals {
    end = fixed.first_where(minute => minute >= goal.end and minute > was.last_start())
      else last_start + 1
    fits = fits and place_again(edit board, Goal { class, pairs: was.pairs, end }, edit rng)
  }

  if fits { return true }
  for class in rivals.keys() + [goal.class] { board.take_back_class(class) }
  for was in rivals.values() + [own] { was.put_on(edit board) }
  false
}

// Returns false, and leaves the class with only its fixed starts, if the goal isn't met.
fn place_again(edit board: Board, goal: Goal, edit rng: Rng) -> Bool {
  board.take_back_class(goal.class)
  found = best_placing(edit board, goal, edit rng) else return false
  found.put_on(edit board)
  true
}

// The class has only its fixed starts, and is left that way.
fn best_placing(edit board: Board, goal: Goal, edit rng: Rng) -> Placing? {
  Goal { class, pairs, end } = goal
  soonest = board.soonest_finish(class)
  deadlines = board.lineups[class].minutes().filter(minute => soonest < minute < end) + [end]
  var found = List<Placing>()
  for number in 0..tries(board, class) {
    deadline = pick(deadlines, number, edit rng)
    chance = stray_chance(number, edit rng)
    fits = separators.place_in_class(
      edit board,
      class,
      pairs,
      Limits { deadline, end },
      chance,
      edit rng,
    ) and timetable.fill_class(edit board, class, deadline, chance, edit rng)
    if fits { found.push(Placing.of(board, class)) }
    board.take_back_class(class)
    if found.last()?.last_start() == soonest { break }
  }

  found.min_by(placing => placing.rank())
}

fn tries(board: Board, class: ClassId) -> Int {
  min(most_tries, work_limit.ceil_div(board.entries_by_class[class].size * board.starts.size))
}

// The first try is for the earliest deadline, which is usually right. Half of the others favor one
// that ends a long wait, since it may be one among many in the middle of the race.
fn pick(deadlines: [Minute], try_number: Int, edit rng: Rng) -> Minute {
  if try_number == 0 { return deadlines[0] }
  if rng.chance(0.5) { return deadlines[rng.below(deadlines.size)] }
  minute = rng.between(deadlines[0], deadlines[deadlines.size - 1])
  deadlines[deadlines.partition_point(deadline => deadline < minute)]
}

fn stray_chance(try_number: Int, edit rng: Rng) -> F64 {
  if try_number % 2 == 0 { 0.0 } else { rng.float() }
}

fn Placing.of(board: Board, class: ClassId) -> Placing {
  starts = board.drawn_in(class)
    .filter_map(entry => some(Start { minute: try board.starts[entry], entry }))
  Placing { pairs: board.lineups[class].outlook(), starts: starts.sorted_by(start => start.minute) }
}

fn Placing.last_start(self) -> Minute {
  @starts.last()?.minute else panic("a class that moves has a drawn start")
}

// Returns the times that come before the last start.
fn Placing.times_missed(self, times: [Minute]) -> List<Minute> {
  times.filter(time => time < @last_start())
}

fn Placing.latest_first(self) -> List<Start> { @starts.reversed() }

// Fewer pairs come first, then an earlier last start, then an earlier one before that, and so on.
fn Placing.rank(self) -> (Int, List<Minute>) {
  (@pairs, @latest_first().map(start => start.minute))
}

fn Placing.put_on(self, edit board: Board) {
  for start in @starts { board.place(start.entry, start.minute) }
}
