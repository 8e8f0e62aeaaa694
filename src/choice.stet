// Chooses among the search's attempts. It counts their pairs from the starts, and doesn't trust the
// running counts that the search keeps.
import ./clubmates
import ./event { ClassId, Event, Minute }

// Fewer pairs of consecutive clubmates come first, and then a shorter window.
pub data Score { pairs: Int, last_start: Minute }
pub Score is Ordered

pub proof fn a_shorter_window_never_excuses_a_pair(chosen: Score, other: Score) {
  claim if chosen <= other { chosen.pairs <= other.pairs }
}

pub fn score(event: Event, starts: [Minute]) -> Score {
  claim result.pairs == pairs_by_class(event, starts).sum()
  claim starts.has(result.last_start) and every start in starts { start <= result.last_start }

  Score {
    pairs: pairs_by_class(event, starts).sum(),
    last_start: starts.max() else panic("an event has an entry"),
  }
}

fn pairs_by_class(event: Event, starts: [Minute]) -> List<Int> {
  claim result.size == event.classes.size
  claim every class, count in result {
    count == clubmates.pairs(clubmates.clubs_in_order(event, starts, class))
  }

  List.filled_by(event.classes.size, class => pairs_in_class(event, starts, class))
}

pub fn pairs_in_class(event: Event, starts: [Minute], class: ClassId) -> Int {
  clubmates.count_pairs(clubmates.clubs_in_order(event, starts, class))
}

pub fn best_of(event: Event, attempts: [List<Minute>]) -> List<Minute> {
  claim every starts in attempts { score(event, result) <= score(event, starts) }

  attempts.min_by(starts => score(event, starts)) else panic("there's an attempt")
}
