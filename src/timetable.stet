// Gives every waiting entry a start, by going through the minutes in order and filling each one.
//
// No start is given if it would worsen its class's outlook for clubmates, so the class ends with no
// more pairs than the outlook promised at the beginning. After a class's last placed runner, some
// waiting runner always keeps the outlook, so the filling ends.
import random { Rng }
import ./board { Board }
import ./event { ClassId, CourseId, EntryId, Event, Minute }

// The entries of one class that have no start yet, and how many there were at first.
type Queue { waiting: List<EntryId>, initial_size: Size }

type Timetable {
  board: Board,
  queues: List<Queue>,
  classes_by_course: List<List<ClassId>>,
  stray_chance: F64,
}

// Returns the board with every entry placed. Each choice of who goes next is left to luck with a
// probability of `stray_chance`.
pub fn fill(take board: Board, stray_chance: F64, edit rng: Rng) -> Board {
  var minute = board.event.first_start, timetable = Timetable.new(board, stray_chance)
  while timetable.queues.any(queue => not queue.waiting.is_empty()) {
    timetable.fill_minute(minute, edit rng)
    minute += 1
  }

  timetable.board
}

// Places just one class's waiting entries, in the minutes that are free. Returns false if they
// didn't all fit before the deadline.
pub fn fill_class(
  edit board: Board,
  class: ClassId,
  deadline: Minute,
  stray_chance: F64,
  edit rng: Rng,
) -> Bool {
  var waiting = board.waiting_in(class)
  for minute in board.event.first_start..deadline {
    if waiting.is_empty() { break }
    if board.is_open(board.event.classes[class].course, minute) {
      _ = start_one(edit board, edit waiting, minute, deadline, stray_chance, edit rng)
    }
  }

  waiting.is_empty()
}

fn Timetable.new(take board: Board, stray_chance: F64) -> Timetable {
  event = board.event
  queues = List.filled_by(event.classes.size, class => {
    waiting = board.waiting_in(class)
    Queue { initial_size: waiting.size, waiting }
  })

  var classes_by_course = List.filled(event.courses.size, List<ClassId>())
  for id, class in event.classes { classes_by_course[class.course].push(id) }
  Timetable { board, queues, classes_by_course, stray_chance }
}

// Courses that share a first checkpoint compete for the minute. It goes to the one that has the
// most time still ahead of it, since that one decides when the window ends.
fn Timetable.fill_minute(edit self, minute: Minute, edit rng: Rng) {
  var courses = List.filled_by(@classes_by_course.size, course => course)
  courses.retain(course => @board.is_open(course, minute))
  rng.shuffle(edit courses)
  if not rng.chance(@stray_chance) {
    courses.sort_by_int(course => -@minutes_ahead(course, minute))
  }

  for course in courses {
    if @board.is_open(course, minute) { @start_on_course(course, minute, edit rng) }
  }
}

fn Timetable.minutes_ahead(self, course: CourseId, minute: Minute) -> Int {
  classes = @classes_by_course[course]
  waiting = classes.sum(class => @queues[class].waiting.size)
  var ahead = (waiting - 1) * @board.event.courses[course].interval
  for class in classes { ahead = max(ahead, @class_urgency(class, minute)) }
  ahead
}

fn Timetable.class_urgency(self, class: ClassId, minute: Minute) -> Int {
  var most = 0
  for entry in @queues[class].waiting { most = max(most, urgency(@board, entry, minute)) }
  most
}

// Returns how far past this minute a family would stretch the window if this parent were passed
// over. It's 0 for anyone who can't start now, or whose partners have all started.
fn urgency(board: Board, entry: EntryId, minute: Minute) -> Int {
  if not board.suits_family(entry, minute) { return 0 }
  var most = 0
  for partner in board.partners[entry] {
    partner_start = board.starts[partner.entry] else minute  // One who's waiting could start now.
    if partner_start >= minute { most = max(most, partner_start - minute + partner.gap) }
  }

  most
}

// The first parent of a family goes early. Otherwise the classes of a course take turns, in
// proportion to their sizes.
fn Timetable.start_on_course(edit self, course: CourseId, minute: Minute, edit rng: Rng) {
  var classes = @classes_by_course[course].filter(class => not @queues[class].waiting.is_empty())
  rng.shuffle(edit classes)
  if not rng.chance(@stray_chance) {
    classes.sort_by(class => (-@class_urgency(class, minute), -@queues[class].share_left()))
  }

  for class in classes {
    if start_one(edit @board, edit @queues[class].waiting, minute, none, @stray_chance, edit rng) {
      return
    }
  }
}

// This counts from the middle of the next turn, so a class of one starts halfway through.
fn Queue.share_left(self) -> F64 { (F64(@waiting.size) - 0.5) / F64(@initial_size) }

// Returns false if none of a class's waiting entries can start in this minute.
fn start_one(
  edit board: Board,
  edit waiting: List<EntryId>,
  minute: Minute,
  deadline: Minute?,
  stray_chance: F64,
  edit rng: Rng,
) -> Bool {
  rng.shuffle(edit waiting)
  if not rng.chance(stray_chance) { waiting.sort_by_int(entry => -urgency(board, entry, minute)) }

  for entry in waiting {
    if board.suits_family(entry, minute)
        and try_start(edit board, entry, minute, deadline, waiting) {
      waiting.retain(other => board.starts[other] is none)
      return true
    }
  }

  false
}

// Before a fixed start, a runner may make a pair that the next one then breaks up. So if the entry
// can't be placed alone, this tries it together with another from `waiting`.
fn try_start(
  edit board: Board,
  entry: EntryId,
  minute: Minute,
  deadline: Minute?,
  waiting: [EntryId],
) -> Bool {
  class = board.event.entries[entry].class
  outlook = board.lineups[class].outlook(deadline)
  if board.try_place(entry, minute, outlook, deadline) { return true }
  next_start = board.lineups[class].next_start_after(minute) else return false
  club = board.event.entries[entry].club()
  if board.lineups[class].would_follow_clubmate(minute, club) { return false }

  board.place(entry, minute)
  for follower in waiting {
    if follower == entry { continue }
    later = board.first_fit(follower, minute, next_start) else continue
    if board.try_place(follower, later, outlook, deadline) { return true }
  }

  board.take_back(entry)
  false
}
