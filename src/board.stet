// The starts that have been given out so far, indexed to say quickly where another one fits.
import ./event { CourseId, EntryId, Event, Gap, Minute }

pub data Partner { entry: EntryId, gap: Gap }

pub type Board {
  pub readonly event: read Event,
  pub readonly starts: List<Minute?>,
  // For each entry, the runners that its family asked to keep it apart from.
  pub readonly partners: List<List<Partner>>,
  sorted_by_course: List<List<Minute>>,
  busy_checkpoints: Set<(Int, Minute)> = Set(),
}

// Returns a board that has only the fixed starts.
pub fn Board.new(event: Event) -> Board {
  var partners = List.filled(event.entries.size, List<Partner>())
  for family in event.families {
    partners[family.one].push(Partner { entry: family.other, gap: family.gap })
    partners[family.other].push(Partner { entry: family.one, gap: family.gap })
  }

  var board = Board {
    event,
    starts: event.entries.map(_ => none),
    partners,
    sorted_by_course: List.filled(event.courses.size, List<Minute>()),
  }

  for id, entry in event.entries {
    if entry.fixed_start() is some(minute) { board.place(id, minute) }
  }

  board
}

// Whether the course's interval and its first checkpoint allow another start in this minute.
pub fn Board.is_open(self, course_id: CourseId, minute: Minute) -> Bool {
  course = @event.courses[course_id]
  taken = @sorted_by_course[course_id]
  next = taken.partition_point(start => start <= minute - course.interval)
  (next == taken.size or taken[next] >= minute + course.interval)
    and not @busy_checkpoints.has((course.first_checkpoint, minute))
}

pub fn Board.suits_family(self, entry: EntryId, minute: Minute) -> Bool {
  @partners[entry].all(
    partner => not (@starts[partner.entry] is some(start) and (start - minute).abs() < partner.gap)
  )
}

pub fn Board.place(edit self, entry: EntryId, minute: Minute) {
  require @starts[entry] is none

  @starts[entry] = minute
  edit taken = @sorted_by_course[@event.course_id(entry)]
  taken.insert(taken.partition_point(start => start < minute), minute)
  @busy_checkpoints.add((@event.course(entry).first_checkpoint, minute))
}

pub fn Board.all_starts(self) -> List<Minute> {
  @starts.map(start => start else panic("every entry has been placed"))
}
