// The whole draw, from an event to a start list that has been checked.
import random
import ./board { Board }
import ./event { Event }
import ./rules { StartList }
import ./separators
import ./timetable

// The same event and seed give the same list. The event's fixed starts mustn't clash.
pub fn draw(event: Event, seed: Int) -> StartList {
  claim result.event == event

  var rng = random.new(seed), board = Board.new(event)
  separators.place(edit board, edit rng)
  starts = timetable.fill(board, edit rng).all_starts()
  StartList.checked(event, starts) else panic("the draw keeps every rule")
}
