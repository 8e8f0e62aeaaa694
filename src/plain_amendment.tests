// A slow, plain amendment, written from the rules in README.md and NOTES.md. It shares no code with
// the real one, and never departs from the file's order. Its names are matched exactly.
import ./event { Event }
import ./rules { StartList }
import ./samples { pairs_in }

// `runner` is an entry of the edited event, or none for a vacancy.
pub data Slot { minute: Int, class: Int, runner: Int? }

// Returns the kept and fixed starts and the vacancies, or none if the amendment is refused.
pub fn before_late_entries(event: Event, printed: StartList) -> List<Slot>? {
  was = printed.event
  var slots = List<Slot>(), vacancies = List<Slot>()
  ids = List.filled_by(was.entries.size, id => id)
  for id in ids.sorted_by(id => (printed.starts[id], was.course_id(id))) {
    minute = printed.starts[id]
    entry = was.entries[id]
    class = event.classes.find_where(now => now.name == was.classes[entry.class].name) else continue
    runner = event.entries.find_where(
      now => (now.runner, entry.runner) is (some(a), some(b))
        and (a.name, a.club, now.class) == (b.name, b.club, class)
        and (a.fixed_start else minute) == minute
    )
    if runner is some(kept) {
      slots.push(Slot { minute, class, runner: kept })
    } else {
      vacancies.push(Slot { minute, class, runner: none })
    }
  }

  for id in waiting(event, slots) {
    minute = event.entries[id].fixed_start() else continue
    slots.push(Slot { minute, class: event.entries[id].class, runner: id })
  }

  for at, slot in slots {
    if not fits(event, slot, slots[..at]) { return none }
  }

  for vacancy in vacancies {
    if fits(event, vacancy, slots) { slots.push(vacancy) }
  }

  slots
}

pub fn waiting(event: Event, slots: [Slot]) -> List<Int> {
  List
    .filled_by(event.entries.size, id => Int(id))
    .filter(id => event.entries[id].runner is not none and not slots.any(slot => slot.runner == id))
}

pub fn with_late_entries(event: Event, take slots: List<Slot>, earliest: Int) -> List<Slot> {
  for id in waiting(event, slots) {
    class = event.entries[id].class
    last = max(slots.map(slot => slot.minute).max() else 0, max(earliest, event.first_start))
    longest_wait = event.course(id).interval + event.families.sum(family => Int(family.gap))
    var choices = List<(Int, Bool, Int)>()
    for minute in earliest..=last + longest_wait {
      after = with_runner(event, slots, id, minute) else continue
      choices.push((pairs_in(clubs_in(event, after, class)), after.size > slots.size, minute))
    }

    (_, _, minute) = choices.min() else panic("the last minute is free")
    slots = with_runner(event, slots, id, minute) else panic("it was allowed above")
  }

  slots
}

// Returns none unless the minute is a vacancy of the runner's class or disturbs nobody.
pub fn with_runner(event: Event, slots: [Slot], id: Int, minute: Int) -> List<Slot>? {
  slot = Slot { minute, class: event.entries[id].class, runner: id }
  others = slots.filter(other => other != Slot { ..slot, runner: none })
  if fits(event, slot, others) { others + [slot] } else { none }
}

pub fn clubs_in(event: Event, slots: [Slot], class: Int) -> List<Size?> {
  in_order = slots.filter(slot => slot.class == class).sorted_by(slot => slot.minute)
  in_order.filter_map(slot => slot.runner).map(id => event.entries[id].club())
}

fn fits(event: Event, slot: Slot, others: [Slot]) -> Bool {
  slot.minute >= event.first_start and not others.any(other => clash(event, slot, other))
}

fn clash(event: Event, a: Slot, b: Slot) -> Bool {
  apart = (a.minute - b.minute).abs()
  (one, other) = (event.classes[a.class].course, event.classes[b.class].course)
  (one == other and apart < event.courses[one].interval)
    or (apart == 0 and event.courses[one].first_checkpoint == event.courses[other].first_checkpoint)
    or event.families.any(
      family => apart < family.gap
        and [family.one, family.other].all(id => a.runner == id or b.runner == id)
    )
}
