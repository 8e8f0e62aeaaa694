part of recognize

// The start has this runner's full name, club and class, and they have no other fixed time.
pub spec fn is_named_at(event: Event, entry: Entry, start: Start) -> Bool {
  runner = entry.runner else return false
  not start.shows_initials() and fits(event, entry, runner.name, start)
}

// The same for initials that the lists would still show, if they don't have the runner's full name.
pub spec fn still_shows_initials_at(
  event: Event,
  published: Published,
  entry: Entry,
  start: Start,
) -> Bool {
  runner = entry.runner else return false
  start.shows_initials()
    and fits(event, entry, naming.public_name(runner), start)
    and every other in published.starts() {
      other.shows_initials() or not shows(event, runner, runner.name, other)
    }
}

pub spec fn may_be_at(event: Event, entry: Entry, start: Start) -> Bool {
  opaque
  runner = entry.runner else return false
  fits(event, entry, runner.name, start)
    or fits(event, entry, naming.initials_of(runner.name), start)
}

spec fn fits(event: Event, entry: Entry, name: Text?, start: Start) -> Bool {
  runner = entry.runner else return false
  class = event.classes.get(entry.class) else return false
  shows(event, runner, name, start)
    and key_of(class.name) == start.class_key
    and (runner.fixed_start is none or runner.fixed_start == start.minute)
}

// The start has this name, with the runner's club.
spec fn shows(event: Event, runner: Runner, name: Text?, start: Start) -> Bool {
  text = name else return false
  shown = start.person else return false
  key_of(text) == shown.name_key
    and if runner.club is some(club) {
      club < event.clubs.size and shown.club_key is some(key) and key_of(event.clubs[club]) == key
    } else {
      shown.club_key is none
    }
}

pub spec fn suit_fixed_times(event: Event, kept: [Start?]) -> Bool {
  kept.size == event.entries.size and every id, entry in event.entries {
    if kept[id] is some(start) and entry.fixed_start() is some(fixed) { fixed == start.minute }
  }
}

spec fn is_own_row(event: Event, published: Published, id: Int, row: Start) -> Bool {
  entry = event.entries.get(id) else return false
  published.by_initials().has(row)
    and may_be_at(event, entry, row)
    and every start in published.by_initials() {
      if still_shows_initials_at(event, published, entry, start) {
        label_on(row) == label_on(start)
      }
    }
}

proof fn offers_own_row(
  event: Event,
  published: Published,
  candidates: [Candidate],
  rows: Rows,
  id: Int,
  start: Start,
) {
  require are_rows_of(published, rows), is_offered(candidates, rows, id, start)
  require every one in candidates { is_candidate(event, published, one) }
  claim is_own_row(event, published, id, start)
}

spec fn are_rows_of(published: Published, rows: Rows) -> Bool {
  (every start in published.by_initials() {
    rows.get(label_on(start)) is some(starts) and starts.has(start)
  })
    and every label, starts in rows {
      every start in starts {
        published.by_initials().has(start) and label_on(start) == label
      }
    }
}

spec fn is_candidate(event: Event, published: Published, one: Candidate) -> Bool {
  entry = event.entries.get(one.id) else return false
  entry.runner == one.runner and every start in published.by_initials() {
    if one.label == label_on(start) {
      may_be_at(event, entry, start) == may_keep(one.runner, start)
    } else {
      not still_shows_initials_at(event, published, entry, start)
    }
  }
}

spec fn is_offered(candidates: [Candidate], rows: Rows, id: Int, start: Start) -> Bool {
  any one in candidates {
    one.id == id
      and may_keep(one.runner, start)
      and rows.get(one.label) is some(starts)
      and starts.has(start)
  }
}

spec fn is_shared_out(lookalikes: [Candidate], starts: [Start], pairs: [(EntryId, Start)]) -> Bool {
  (every one in lookalikes {
    if one.must_stay() {
      any pair in pairs { pair.0 == one.id }
    }
  })
    and every pair in pairs {
      starts.has(pair.1)
        and any one in lookalikes { one.id == pair.0 and may_keep(one.runner, pair.1) }
    }
}
