// Chooses among the search's attempts. It counts their pairs from the starts, and doesn't trust the
// running counts that the search keeps.
import ./clubmates
import ./event { ClassId, Event, Minute }

// Fewer pairs of consecutive clubmates come first, and then a shorter window.
pub data Score { pairs: Int, last_start: Minute }
pub Score is Ordered

pub proof fn a_shorter_window_never_excuses_a_pair(chosen: Score, other: Score) {
  claim if chosen <= other { chosen.pairs <= other.pairs }
}

pub fn score(event: Event, starts: [Minute]) -> Score {
  claim result.pairs == pairs_by_class(event, starts).sum()
  claim starts.has(result.last_start) and every start in starts { start <= result.last_start }

  Score {
    pairs: pairs_by_class(event, starts).sum(),
    last_start: starts.max() else panic("an event has an entry"),
  }
}

fn pairs_by_class(event: Event, starts: [Minute]) -> List<Int> {
  claim result.size == event.classes.size
  claim every class, count in result {
    count == clubmates.pairs(clubmates.clubs_in_order(event, starts, class))
  }

  List.filled_by(event.classes.size, class => pairs_in_class(event, starts, class))
}

fn pairs_in_class(event: Event, starts: [Minute], class: ClassId) -> Int {
  clubmates.count_pairs(clubmates.clubs_in_order(event, starts, class))
}

// Returns the best attempt, improved at each first checkpoint where another had fewer pairs.
pub fn best_of(event: Event, attempts: [List<Minute>]) -> List<Minute> {
  claim every starts in attempts { score(event, result) <= score(event, starts) }

  var best = attempts.min_by(starts => score(event, starts)) else panic("there's an attempt")
  ids = List.filled_by(event.classes.size, class => ClassId(class))
  for _, classes in ids.group_by(
    class => event.courses[event.classes[class].course].first_checkpoint
  ) {
    improve(event, edit best, attempts, classes)
  }

  best
}

// `classes` are all those that head to one first checkpoint. Only families tie their starts to the
// other classes', so they can come from a different attempt.
fn improve(event: Event, edit best: List<Minute>, attempts: [List<Minute>], classes: [ClassId]) {
  require best.size == event.entries.size, not best.is_empty()
  claim score(event, best) <= score(event, old best)

  if classes.all(
    class => clubmates.is_best_possible(clubmates.clubs_in_order(event, best, class))
  ) {
    return
  }

  for other in attempts {
    saved =
      classes.sum(class => pairs_in_class(event, best, class) - pairs_in_class(event, other, class))
    if saved <= 0 { continue }
    mixed = List.filled_by(best.size, id => if classes.has(event.entries[id].class) {
      other[id]
    } else {
      best[id]
    })

    suits_families =
      event.families.all(family => (mixed[family.one] - mixed[family.other]).abs() >= family.gap)
    if suits_families and score(event, mixed) < score(event, best) { best = mixed }
  }
}
