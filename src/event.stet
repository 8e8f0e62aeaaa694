// An event as the organizer entered it, before anything is drawn.
import ./initials

// Minutes since the midnight that begins the day of the race.
pub type Minute = Size

pub const minutes_per_day = 24 * 60

// The least number of minutes between two starts.
pub type Gap = Int where 1 <= it <= minutes_per_day

// Each of these is a position in one of an Event's lists.
pub type CourseId = Size
pub type ClassId = Size
pub type ClubId = Size
pub type EntryId = Size

pub data Course { name: Text, first_checkpoint: Int, interval: Gap }
pub data Class { name: Text, course: CourseId }

// A runner with no club is nobody's clubmate.
pub data Runner {
  name: Text,
  club: ClubId? = none,
  fixed_start: Minute? = none,
  is_private: Bool = false,
}

// Something that needs a start. With no runner, it's a vacancy.
pub data Entry { class: ClassId, runner: Runner? }

// Two runners who trade off child care. Either may start first.
pub data Family { one: EntryId, other: EntryId, gap: Gap }

pub data Event {
  name: Text,
  first_start: Minute,
  courses: List<Course>,
  classes: List<Class>,
  clubs: List<Text>,
  entries: List<Entry>,
  families: List<Family>,
}
  where every class in classes { class.course < courses.size }
    and every entry in entries { entry.class < classes.size }
    and every entry in entries {
      if entry.club() is some(club) { club < clubs.size } else { true }
    }
    and every family in families { family.one < entries.size and family.other < entries.size }

// What the public may see. Messages for the organizer use the full name.
pub fn Runner.shown_name(self) -> Text {
  if @is_private { initials.of(@name) } else { @name }
}

pub fn Entry.club(self) -> ClubId? { (try @runner).club }
pub fn Entry.fixed_start(self) -> Minute? { (try @runner).fixed_start }

pub fn Event.course_id(self, entry: EntryId) -> CourseId { @classes[@entries[entry].class].course }
pub fn Event.course(self, entry: EntryId) -> read Course { @courses[@course_id(entry)] }
pub fn Event.fixed_starts(self) -> List<Minute?> { @entries.map(entry => entry.fixed_start()) }

pub fn Event.runner_ids(self) -> List<EntryId> {
  claim result == range_list(0, @entries.size).filter(id => @entries[id].runner is not none)

  List.filled_by(@entries.size, id => EntryId(id)).filter(id => @entries[id].runner is not none)
}

pub fn Event.without_vacancies(self) -> Event {
  claim result.has_setup_of(self)
  claim result.entries == @runner_ids().map(id => @entries[id])
  claim every entry in result.entries { entry.runner is not none }

  // Each request still binds the same two runners.
  claim result.families.size == @families.size and every at, family in result.families {
    @runner_ids().get(family.one) == @families[at].one
      and @runner_ids().get(family.other) == @families[at].other
      and family.gap == @families[at].gap
  }

  runners = @runner_ids()
  families = @families.map(family => {
    (some(one), some(other)) =
      (runners.find(family.one), runners.find(family.other)) else panic("a family is two runners")
    Family { one, other, gap: family.gap }
  })

  Event { ..self, entries: runners.map(id => @entries[id]), families }
}

pub spec fn Event.has_setup_of(self, other: Event) -> Bool {
  @name == other.name
    and @first_start == other.first_start
    and @courses == other.courses
    and @classes == other.classes
    and @clubs == other.clubs
}
