// Puts together the ways to separate clubmates that different attempts have found. Only separators
// are combined, since two attempts' other starts would nearly always clash.
import ./board { Board }
import ./choice { pairs_in_class }
import ./clubmates
import ./event { ClassId, Event, Minute }
import ./separators

// Returns a board that will have fewer pairs than `best` once it's filled, or none if no attempt
// has anything to add.
pub fn improve(event: Event, best: [Minute], attempts: [List<Minute>]) -> Board? {
  from event

  classes = List.filled_by(event.classes.size, class => ClassId(class))
  imperfect = classes.filter(
    class => not clubmates.is_best_possible(clubmates.clubs_in_order(event, best, class))
  )
  if imperfect.is_empty() { return none }

  // The classes of one first checkpoint may gain together what none of them gains alone.
  by_checkpoint =
    classes.group_by(class => event.courses[event.classes[class].course].first_checkpoint)
  var groups: List<List<ClassId>> = imperfect.map(class => [class])
  groups.append(by_checkpoint.values())

  var board = separators.of_attempt(event, best)
  for starts in attempts {
    if imperfect.all(class => pairs_in_class(event, starts, class) >= outlook(board, [class])) {
      continue
    }

    other = separators.of_attempt(event, starts)
    for group in groups {
      if outlook(other, group) >= outlook(board, group) { continue }
      mixed = take_separators(board, other, group)
      if outlook(mixed, classes) < outlook(board, classes) { board = mixed }
    }
  }

  if outlook(board, classes) < choice.score(event, best).pairs { board } else { none }
}

fn outlook(board: Board, classes: [ClassId]) -> Int {
  classes.sum(class => board.lineups[class].outlook())
}

// Gives the classes the separators that they have on the other board. A class whose own are in the
// way takes the other board's too.
fn take_separators(take board: Board, other: Board, classes: [ClassId]) -> Board {
  from board

  for class in classes { board.take_back_class(class) }
  var moving = copy classes
  while moving.pop() is some(class) {
    for entry in board.waiting_in(class) {
      minute = other.starts[entry] else continue
      for rival in board.classes_in_the_way(entry, minute) {
        board.take_back_class(rival)
        moving.push(rival)
      }

      board.place(entry, minute)
    }
  }

  board
}
