// Places late entries around the starts that are already given. Nothing here is random.
import ./board { Board }
import ./event { EntryId, Minute }

const no_limit: Minute = 1 << 56

// A start that a late entry may have. With no vacancy, it's a new minute.
data Offer { entry: EntryId, minute: Minute, vacancy: EntryId? }

// Places every waiting runner at `earliest` or later. A vacancy that's taken loses its start.
pub fn place(edit board: Board, earliest: Minute) {
  event = board.event
  for id, entry in event.entries {
    if entry.runner is none or board.starts[id] is not none { continue }
    accept(edit board, best_offer(board, id, earliest))
  }
}

// The fewest consecutive clubmates come first, then a vacancy, and then the earliest minute.
fn best_offer(board: Board, entry: EntryId, earliest: Minute) -> Offer {
  lineup = board.lineups[board.event.entries[entry].class]
  club = board.event.entries[entry].club()
  offers = vacancies(board, entry, earliest) + new_minutes(board, entry, earliest)
  offers.min_by(
    offer => (lineup.would_add(offer.minute, club), offer.vacancy is none, offer.minute)
  ) else panic("there's no limit on the last start")
}

fn vacancies(board: Board, entry: EntryId, earliest: Minute) -> List<Offer> {
  entries = board.event.entries
  var offers = List<Offer>()
  for other in board.entries_by_class[entries[entry].class] {
    if entries[other].runner is not none { continue }
    minute = board.starts[other] else continue
    if minute >= earliest and board.suits_family(entry, minute) {
      offers.push(Offer { entry, minute, vacancy: other })
    }
  }

  offers
}

// Between the same two runners of the class, only the first minute that fits can be the best.
fn new_minutes(board: Board, entry: EntryId, earliest: Minute) -> List<Offer> {
  interval = board.event.course(entry).interval
  var minutes = List<Minute>(), low = earliest
  for next in board.lineups[board.event.entries[entry].class].minutes() {
    if board.first_fit(entry, low, next) is some(minute) { minutes.push(minute) }
    low = max(low, next + interval)
  }

  if board.first_fit(entry, low, no_limit) is some(minute) { minutes.push(minute) }
  minutes.map(minute => Offer { entry, minute, vacancy: none })
}

fn accept(edit board: Board, offer: Offer) {
  if offer.vacancy is some(vacancy) { board.take_back(vacancy) }
  board.place(offer.entry, offer.minute)
}
