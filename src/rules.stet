// The rules that every start list keeps. The draw only proposes times, and this module decides
// whether they may be printed, so it shares no code with the draw.
import ./clock
import ./event { EntryId, Event, Family, Minute }

pub type Breach =
  | before_first_start(EntryId)
  | fixed_start_moved(EntryId)
  | within_interval(EntryId, EntryId)
  | together_to_checkpoint(EntryId, EntryId)
  | family_too_close(Family)

// Words a breach among fixed starts. `who` names a runner, with their time.
pub fn Breach.message(self, event: Event, who: fn(EntryId) -> Text) -> Text {
  match self {
    :before_first_start(entry) =>
      "{who(entry)} is before the first start, {clock.show(event.first_start)}"
    :within_interval(a, b) => "{who(a)} and {who(b)} are within course "
      + "{event.course(a).name}'s interval of {event.course(a).interval} min"
    :together_to_checkpoint(a, b) =>
      "{who(a)} and {who(b)} would head to checkpoint {event.course(a).first_checkpoint} together"
    :family_too_close(family) =>
      "{who(family.one)} and {who(family.other)} asked to be {family.gap} min apart"
    :fixed_start_moved(_) => panic("the starts that were checked are the fixed ones")
  }
}

// The rules, for claims. A start that's none hasn't been chosen, and breaks nothing.
spec fn is_legal(event: Event, starts: [Minute?]) -> Bool {
  (every entry in 0..starts.size { is_on_time(event, starts, entry) })
    and (every b in 0..starts.size {
      every a in 0..b { cannot_follow(event, starts, a, b) }
    })
    and (every family in event.families { can_trade_off(starts, family) })
}

spec fn is_on_time(event: Event, starts: [Minute?], entry: Int) -> Bool {
  start = starts[entry] else return true
  start >= event.first_start
    and if event.entries[entry].runner is some(runner) {
      runner.fixed_start is none or runner.fixed_start == start
    } else {
      true
    }
}

spec fn cannot_follow(event: Event, starts: [Minute?], a: Int, b: Int) -> Bool {
  start_a = starts[a] else return true
  start_b = starts[b] else return true
  course_a = event.classes[event.entries[a].class].course
  course_b = event.classes[event.entries[b].class].course
  if course_a == course_b {
    return are_apart(start_a, start_b, event.courses[course_a].interval)
  }

  start_a != start_b
    or event.courses[course_a].first_checkpoint != event.courses[course_b].first_checkpoint
}

spec fn can_trade_off(starts: [Minute?], family: Family) -> Bool {
  one = starts[family.one] else return true
  other = starts[family.other] else return true
  are_apart(one, other, family.gap)
}

spec fn are_apart(a: Int, b: Int, minutes: Int) -> Bool { a + minutes <= b or b + minutes <= a }

// Returns a rule that these starts break. There's one item for each entry, which is none if its
// start hasn't been chosen, so this can also try the fixed times by themselves.
pub fn find_breach(event: Event, starts: [Minute?]) -> Breach? {
  require starts.size == event.entries.size
  claim (result is none) == is_legal(event, starts)

  for entry in 0..starts.size {
    start = starts[entry] else continue
    if start < event.first_start { return :before_first_start(entry) }
    if event.entries[entry].fixed_start() is some(fixed) and start != fixed {
      return :fixed_start_moved(entry)
    }

    for earlier in 0..entry {
      if clash(event, starts, earlier, entry) is some(breach) { return breach }
    }
  }

  for family in event.families {
    one = starts[family.one] else continue
    other = starts[family.other] else continue
    if (one - other).abs() < family.gap { return :family_too_close(family) }
  }

  none
}

// Returns the rule that would let one of these two follow the other.
fn clash(event: Event, starts: [Minute?], a: EntryId, b: EntryId) -> Breach? {
  claim (result is none) == cannot_follow(event, starts, a, b)

  apart = (try starts[a] - try starts[b]).abs()
  if event.course_id(a) == event.course_id(b) and apart < event.course(a).interval {
    return :within_interval(a, b)
  }

  if apart == 0 and event.course(a).first_checkpoint == event.course(b).first_checkpoint {
    return :together_to_checkpoint(a, b)
  }

  none
}

// An event with one start for each entry, in the order of the entries.
pub type StartList { pub readonly event: Event, pub readonly starts: List<Minute> }
  claim @starts.size == @event.entries.size
  claim is_legal(@event, @starts.map(start => some(start)))

// This is the only way to make a StartList. Returns none if the starts break a rule.
pub fn StartList.checked(event: Event, starts: [Minute]) -> StartList? {
  claim (result is not none)
    == (starts.size == event.entries.size and is_legal(event, starts.map(start => some(start))))
  claim if result is some(list) { list.event == event and list.starts == starts }

  if starts.size != event.entries.size { return none }
  if find_breach(event, starts.map(start => some(start))) is not none { return none }
  StartList { event, starts }
}

// What the rules are for, in a runner's words.
pub proof fn nobody_is_led_to_the_first_checkpoint(list: StartList, a: EntryId, b: EntryId) {
  require a < list.starts.size and b < list.starts.size and a != b
  claim if list.starts[a] == list.starts[b] {
    list.event.course(a).first_checkpoint != list.event.course(b).first_checkpoint
  }
}

pub proof fn a_parent_who_is_back_in_time_never_leaves_the_child_alone(
  list: StartList,
  family: Family,
  now: Minute,
) {
  require list.event.families.has(family)
  claim not [family.one, family.other].all(
    parent => list.starts[parent] <= now < list.starts[parent] + family.gap
  )
}
