import ./draw
import ./samples { Early, Few, Sketch }

test "an entry fits a minute exactly if no class is in its way" (sketch: Sketch, minute: Early) {
  event = sketch.event()
  starts = draw.draw(event, 1, 1).starts
  var board = Board.new(event)
  for entry, start in starts {
    if board.starts[entry] is not none { continue }
    expect board.classes_in_the_way(entry, minute).is_empty()
      == (board.first_fit(entry, minute, minute + 1) is not none)
    board.place(entry, start)
  }
}

test "a class's soonest finish is where it ends if it's placed again in the first open minutes" (
  sketch: Sketch,
  class: Few,
) {
  event = sketch.event()
  var board = Board.new(event)
  for entry, start in draw.draw(event, 1, 1).starts {
    if board.starts[entry] is none { board.place(entry, start) }
  }

  soonest = board.soonest_finish(class)
  board.take_back_class(class)
  expect board.soonest_finish(class) == soonest

  var minute = event.first_start
  for entry in board.waiting_in(class) {
    while not board.is_open(event.course_id(entry), minute) { minute += 1 }
    board.place(entry, minute)
  }

  expect minute == soonest
}
