import ./draw
import ./samples { Early, Sketch }

test "an entry fits a minute exactly if no class is in its way" (sketch: Sketch, minute: Early) {
  event = sketch.event()
  starts = draw.draw(event, 1, 1).starts
  var board = Board.new(event)
  for entry, start in starts {
    if board.starts[entry] is not none { continue }
    expect board.classes_in_the_way(entry, minute).is_empty()
      == (board.first_fit(entry, minute, minute + 1) is not none)
    board.place(entry, start)
  }
}
