// Places late entries around the starts that are already given. Nothing here is random.
import ./board { Board }
import ./event { ClassId, ClubId, EntryId, Minute }

const no_limit: Minute = 1 << 56

// A start that a late entry may have. With no vacancy, it's a new minute.
data Offer { entry: EntryId, minute: Minute, vacancy: EntryId? }

// Places every waiting runner at `earliest` or later. A vacancy that's taken loses its start.
pub fn place(edit board: Board, earliest: Minute) {
  event = board.event
  var offers_by_class = List.filled(event.classes.size, List<Offer>())
  for id, entry in event.entries {
    if entry.runner is none or board.starts[id] is not none { continue }
    offer = best_offer(board, id, earliest)
    accept(edit board, offer)
    offers_by_class[entry.class].push(offer)
  }

  for class, offers in offers_by_class { try_again(edit board, class, offers, earliest) }
}

// Places one class's late entries again, if that leaves fewer pairs. Every other class stays as it
// is, so a pair that's saved here is never lost there.
fn try_again(edit board: Board, class: ClassId, first_try: [Offer], earliest: Minute) {
  pairs = board.lineups[class].outlook()
  if pairs == 0 { return }
  for offer in first_try { undo(edit board, offer) }

  var waiting = first_try.map(offer => offer.entry), second_try = List<Offer>()
  while not waiting.is_empty() {
    offer = accept_next(edit board, class, waiting, earliest)
    waiting.retain(entry => entry != offer.entry)
    second_try.push(offer)
  }

  if board.lineups[class].outlook() < pairs { return }
  for offer in second_try { undo(edit board, offer) }
  for offer in first_try { accept(edit board, offer) }
}

// Places the first of the waiting entries who doesn't worsen the class's outlook, at their best
// start or else at their best one after the class's last runner.
fn accept_next(edit board: Board, class: ClassId, waiting: [EntryId], earliest: Minute) -> Offer {
  outlook = board.lineups[class].outlook()
  end = max(earliest, board.lineups[class].minutes().last() else earliest)
  var clubs_tried = Set<ClubId?>()
  for entry in waiting {
    if not clubs_tried.add(board.event.entries[entry].club()) { continue }
    for low in [earliest, end] {
      offer = best_offer(board, entry, low)
      accept(edit board, offer)
      if board.lineups[class].outlook() <= outlook { return offer }
      undo(edit board, offer)
    }
  }

  panic("some waiting runner can go last and keep the outlook")
}

// The fewest consecutive clubmates come first, then a vacancy, and then the earliest minute.
fn best_offer(board: Board, entry: EntryId, earliest: Minute) -> Offer {
  lineup = board.lineups[board.event.entries[entry].class]
  club = board.event.entries[entry].club()
  offers = vacancies(board, entry, earliest) + new_minutes(board, entry, earliest)
  offers.min_by(
    offer => (lineup.would_add(offer.minute, club), offer.vacancy is none, offer.minute)
  ) else panic("there's no limit on the last start")
}

fn vacancies(board: Board, entry: EntryId, earliest: Minute) -> List<Offer> {
  entries = board.event.entries
  var offers = List<Offer>()
  for other in board.entries_by_class[entries[entry].class] {
    if entries[other].runner is not none { continue }
    minute = board.starts[other] else continue
    if minute >= earliest and board.suits_family(entry, minute) {
      offers.push(Offer { entry, minute, vacancy: other })
    }
  }

  offers
}

// Between the same two runners of the class, only the first minute that fits can be the best.
fn new_minutes(board: Board, entry: EntryId, earliest: Minute) -> List<Offer> {
  interval = board.event.course(entry).interval
  var minutes = List<Minute>(), low = earliest
  for next in board.lineups[board.event.entries[entry].class].minutes() {
    if board.first_fit(entry, low, next) is some(minute) { minutes.push(minute) }
    low = max(low, next + interval)
  }

  if board.first_fit(entry, low, no_limit) is some(minute) { minutes.push(minute) }
  minutes.map(minute => Offer { entry, minute, vacancy: none })
}

fn accept(edit board: Board, offer: Offer) {
  if offer.vacancy is some(vacancy) { board.take_back(vacancy) }
  board.place(offer.entry, offer.minute)
}

fn undo(edit board: Board, offer: Offer) {
  board.take_back(offer.entry)
  if offer.vacancy is some(vacancy) { board.place(vacancy, offer.minute) }
}
