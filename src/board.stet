// The starts that have been given out so far, indexed to say quickly where another one fits.
import ./event { ClassId, CourseId, Entry, EntryId, Event, Gap, Minute }
import ./lineup { Lineup }

pub data Partner { entry: EntryId, gap: Gap }

pub type Board {
  pub readonly event: read Event,
  pub readonly starts: List<Minute?>,
  // For each entry, the runners that its family asked to keep it apart from.
  pub readonly partners: List<List<Partner>>,
  pub readonly lineups: List<Lineup>,  // one for each class
  pub readonly entries_by_class: List<List<EntryId>>,
  sorted_by_course: List<List<Minute>>,
  busy_checkpoints: Set<(Int, Minute)> = Set(),
}

// Returns a board that has only the fixed starts.
pub fn Board.new(event: Event) -> Board {
  var partners = List.filled(event.entries.size, List<Partner>())
  for family in event.families {
    partners[family.one].push(Partner { entry: family.other, gap: family.gap })
    partners[family.other].push(Partner { entry: family.one, gap: family.gap })
  }

  var board = Board {
    event,
    starts: event.entries.map(_ => none),
    partners,
    lineups: List.filled(event.classes.size, Lineup.new()),
    entries_by_class: List.filled(event.classes.size, List<EntryId>()),
    sorted_by_course: List.filled(event.courses.size, List<Minute>()),
  }

  for id, entry in event.entries {
    board.entries_by_class[entry.class].push(id)
    runner = entry.runner else continue
    board.lineups[entry.class].add_waiting(runner.club)
    if runner.fixed_start is some(minute) { board.place(id, minute) }
  }

  board
}

// Whether the course's interval and its first checkpoint allow another start in this minute.
pub fn Board.is_open(self, course_id: CourseId, minute: Minute) -> Bool {
  course = @event.courses[course_id]
  keeps_interval(@sorted_by_course[course_id], minute, course.interval)
    and not @busy_checkpoints.has((course.first_checkpoint, minute))
}

fn keeps_interval(sorted: [Minute], minute: Minute, interval: Gap) -> Bool {
  next = sorted.partition_point(start => start <= minute - interval)
  next == sorted.size or sorted[next] >= minute + interval
}

// Returns when a class would end if its entries without fixed times had the first minutes that all
// the other starts leave free. It doesn't matter where those entries are now.
pub fn Board.soonest_finish(self, class: ClassId) -> Minute {
  course_id = @event.classes[class].course
  course = @event.courses[course_id]
  drawn = @drawn_in(class)
  own = Set.of(drawn.filter_map(entry => @starts[entry]))
  others = @sorted_by_course[course_id].filter(start => not own.has(start))
  var next = @event.first_start, last = next
  for _ in drawn {
    while not keeps_interval(others, next, course.interval)
        or (@busy_checkpoints.has((course.first_checkpoint, next)) and not own.has(next)) {
      next += 1
    }

    last = next
    next += course.interval
  }

  last
}

pub fn Board.suits_family(self, entry: EntryId, minute: Minute) -> Bool {
  @partners[entry].all(
    partner => not (@starts[partner.entry] is some(start) and (start - minute).abs() < partner.gap)
  )
}

// Returns the entries whose starts keep this one from this minute.
pub fn Board.in_the_way(self, entry: EntryId, minute: Minute) -> List<EntryId> {
  var others = List<EntryId>()
  for other, placed in @starts {
    if placed is some(start) and (start - minute).abs() < @least_gap(entry, other) {
      others.push(other)
    }
  }

  others
}

pub fn Board.classes_in_the_way(self, entry: EntryId, minute: Minute) -> Set<ClassId> {
  Set.of(@in_the_way(entry, minute).map(other => @event.entries[other].class))
}

fn Board.least_gap(self, a: EntryId, b: EntryId) -> Int {
  var gap = if @event.course_id(a) == @event.course_id(b) {
    Int(@event.course(a).interval)
  } else {
    Int(@event.course(a).first_checkpoint == @event.course(b).first_checkpoint)
  }

  for partner in @partners[a] {
    if partner.entry == b { gap = max(gap, partner.gap) }
  }

  gap
}

pub fn Board.place(edit self, entry: EntryId, minute: Minute) {
  require @starts[entry] is none

  @starts[entry] = minute
  edit taken = @sorted_by_course[@event.course_id(entry)]
  taken.insert(taken.partition_point(start => start < minute), minute)
  @busy_checkpoints.add((@event.course(entry).first_checkpoint, minute))
  Entry { class, runner } = @event.entries[entry]
  if runner is some(person) { @lineups[class].place(minute, person.club) }
}

pub fn Board.take_back(edit self, entry: EntryId) {
  minute = @starts[entry].take() else panic("only a start that was given is taken back")
  edit taken = @sorted_by_course[@event.course_id(entry)]
  _ = taken.remove(taken.partition_point(start => start < minute))
  _ = @busy_checkpoints.swap_remove((@event.course(entry).first_checkpoint, minute))
  Entry { class, runner } = @event.entries[entry]
  if runner is not none { @lineups[class].take_back(minute) }
}

// Leaves the class with only its fixed starts.
pub fn Board.take_back_class(edit self, class: ClassId) {
  for entry in @drawn_in(class) {
    if @starts[entry] is not none { @take_back(entry) }
  }
}

// Places the entry, unless its class's outlook for this deadline would then be more than
// `most_pairs`.
pub fn Board.try_place(
  edit self,
  entry: EntryId,
  minute: Minute,
  most_pairs: Int,
  deadline: Minute? = none,
) -> Bool {
  @place(entry, minute)
  if @lineups[@event.entries[entry].class].outlook(deadline) <= most_pairs { return true }
  @take_back(entry)
  false
}

// Returns the earliest minute from `low` up to but not including `high` that the entry may have.
pub fn Board.first_fit(self, entry: EntryId, low: Minute, high: Minute) -> Minute? {
  for minute in low..high {
    if @is_open(@event.course_id(entry), minute) and @suits_family(entry, minute) { return minute }
  }

  none
}

// Returns the class's entries that have no fixed time, whether or not they've been placed.
pub fn Board.drawn_in(self, class: ClassId) -> List<EntryId> {
  @entries_by_class[class].filter(entry => @event.entries[entry].fixed_start() is none)
}

pub fn Board.waiting_in(self, class: ClassId) -> List<EntryId> {
  @entries_by_class[class].filter(entry => @starts[entry] is none)
}

pub fn Board.all_starts(self) -> List<Minute> {
  @starts.map(start => start else panic("every entry has been placed"))
}
