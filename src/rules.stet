// The rules that every start list keeps. The draw only proposes times, and this module decides
// whether they may be printed, so it shares no code with the draw.
import ./event { EntryId, Event, Family, Minute }

pub type Breach =
  | before_first_start(EntryId)
  | fixed_start_moved(EntryId)
  | within_interval(EntryId, EntryId)
  | together_to_checkpoint(EntryId, EntryId)
  | family_too_close(Family)

// Returns a rule that these starts break. There's one item for each entry, which is none if its
// start hasn't been chosen, so this can also try the fixed times by themselves.
pub fn find_breach(event: Event, starts: [Minute?]) -> Breach? {
  require starts.size == event.entries.size

  for entry in 0..starts.size {
    start = starts[entry] else continue
    if start < event.first_start { return :before_first_start(entry) }
    if event.entries[entry].fixed_start() is some(fixed) and start != fixed {
      return :fixed_start_moved(entry)
    }

    for earlier in 0..entry {
      if clash(event, starts, earlier, entry) is some(breach) { return breach }
    }
  }

  for family in event.families {
    one = starts[family.one] else continue
    other = starts[family.other] else continue
    if (one - other).abs() < family.gap { return :family_too_close(family) }
  }

  none
}

// Returns the rule that would let one of these two follow the other.
fn clash(event: Event, starts: [Minute?], a: EntryId, b: EntryId) -> Breach? {
  apart = (try starts[a] - try starts[b]).abs()
  if event.course_id(a) == event.course_id(b) and apart < event.course(a).interval {
    return :within_interval(a, b)
  }

  if apart == 0 and event.course(a).first_checkpoint == event.course(b).first_checkpoint {
    return :together_to_checkpoint(a, b)
  }

  none
}

// An event with one start for each entry, in the order of the entries.
pub type StartList { pub readonly event: Event, pub readonly starts: List<Minute> }

// This is the only way to make a StartList. Returns none if the starts break a rule.
pub fn StartList.checked(event: Event, starts: [Minute]) -> StartList? {
  if starts.size != event.entries.size { return none }
  if find_breach(event, starts.map(start => some(start))) is not none { return none }
  StartList { event, starts }
}
