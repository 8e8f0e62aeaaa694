// Draws the order within each class, once the class has its minutes.
//
// The timetable's own order is lopsided: parents go first, and a large club piles up at the end. So
// this makes many random changes, and undoes those that would break a request or bring clubmates
// closer. Each change is as likely as its reverse, so the orders that it can reach become equally
// likely. A class keeps its minutes, so intervals and first checkpoints aren't affected.
import random { Rng }
import ./board { Board }
import ./event { ClassId, ClubId, EntryId, Event, Minute }
import ./lineup

const changes_per_entry = 60

// Where a pair can't be avoided, it's better with a vacancy inside it.
data Closeness { pairs: Int = 0, pairs_without_vacancy: Int = 0 }
Closeness is Ordered

// `order` has one class's entries by time, and `movable` the positions in it that aren't fixed.
type ClassDraw { board: read Board, order: List<EntryId>, movable: List<Size> }

// Takes a start for each entry, and returns them with each class's minutes dealt again.
pub fn shuffle_classes(event: Event, take starts: List<Minute>, edit rng: Rng) -> List<Minute> {
  board = Board.new(event)
  var classes = List.filled_by(event.classes.size, class => class)
  rng.shuffle(edit classes)
  for class in classes {
    var draw = ClassDraw.new(board, class, starts)
    draw.shuffle(edit starts, edit rng)
  }

  starts
}

fn ClassDraw.new(board: Board, class: ClassId, starts: [Minute]) -> ClassDraw {
  from board

  order = board.entries_by_class[class].sorted_by(entry => starts[entry])
  var movable = List<Size>()
  for at, entry in order {
    if board.event.entries[entry].fixed_start() is none { movable.push(at) }
  }

  ClassDraw { board, order, movable }
}

fn ClassDraw.shuffle(edit self, edit starts: List<Minute>, edit rng: Rng) {
  parents = @order.filter(entry => not @board.partners[entry].is_empty())
  var closest_allowed = @closeness()
  for _ in 0..changes_per_entry * @movable.size {
    a = rng.below(@movable.size)
    b = rng.below(@movable.size)

    // Where clubs have to alternate, few swaps are allowed, but a reversal often is.
    swaps = if rng.chance(0.5) { 1 } else { (a - b).abs() / 2 + 1 }
    @swap_ends(min(a, b), max(a, b), swaps, edit starts)
    closeness = @closeness()
    if closeness <= closest_allowed and @are_apart(parents, starts) {
      closest_allowed = closeness
    } else {
      @swap_ends(min(a, b), max(a, b), swaps, edit starts)
    }
  }
}

// Swaps the movable entries at `low` and `high`, and so on inward. Doing it again undoes it.
fn ClassDraw.swap_ends(edit self, low: Size, high: Size, swaps: Size, edit starts: List<Minute>) {
  for step in 0..swaps {
    (a, b) = (@movable[low + step], @movable[high - step])
    starts.swap(@order[a], @order[b])
    @order.swap(a, b)
  }
}

fn ClassDraw.are_apart(self, parents: [EntryId], starts: [Minute]) -> Bool {
  parents.all(
    parent => @board.partners[parent].all(
      partner => (starts[parent] - starts[partner.entry]).abs() >= partner.gap
    )
  )
}

fn ClassDraw.closeness(self) -> Closeness {
  var closeness = Closeness {}, previous: ClubId? = none, is_after_vacancy = false
  for entry in @order {
    runner = @board.event.entries[entry].runner else {
      is_after_vacancy = true
      continue
    }

    if lineup.are_clubmates(previous, runner.club) {
      closeness.pairs += 1
      if not is_after_vacancy { closeness.pairs_without_vacancy += 1 }
    }

    previous = runner.club
    is_after_vacancy = false
  }

  closeness
}
