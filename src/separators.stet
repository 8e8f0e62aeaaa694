// Fixed times cut a class into stretches, and some of those need a runner: between two fixed
// clubmates, or from a large club that can use the fixed runners to separate its members. These
// runners are placed before anyone else can take their minutes. One in each stretch is enough,
// since any more would do as well at the end of the class.
import random { Rng }
import ./board { Board }
import ./event { ClassId, Event, Minute }

// The minutes from `low` up to a fixed start of the class, with none of its others in between.
data Stretch { class: ClassId, low: Minute, fixed_start: Minute }

pub fn place(edit board: Board, edit rng: Rng) {
  var stretches = find_stretches(board.event)
  rng.shuffle(edit stretches)
  for stretch in stretches { place_one(edit board, stretch, edit rng) }
}

fn find_stretches(event: Event) -> List<Stretch> {
  fixed = event.entries.filter_map(entry => some((try entry.fixed_start(), entry.class)))
  var stretches = List<Stretch>(), lows = List.filled(event.classes.size, event.first_start)
  for (fixed_start, class) in fixed.sorted() {
    if lows[class] < fixed_start {
      stretches.push(Stretch { class, low: lows[class], fixed_start })
    }

    lows[class] = fixed_start + 1
  }

  stretches
}

// Places a runner in the stretch if one improves the class's outlook.
fn place_one(edit board: Board, stretch: Stretch, edit rng: Rng) {
  outlook = board.lineups[stretch.class].outlook()
  if outlook == 0 { return }
  var waiting = board.waiting_in(stretch.class)
  rng.shuffle(edit waiting)
  for entry in waiting {
    minute = board.first_fit(entry, stretch.low, stretch.fixed_start) else continue
    if board.try_place(entry, minute, outlook - 1) { return }
  }
}
