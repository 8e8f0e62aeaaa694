import cli
import io
import ./clubmates
import ./draw
import ./event_file
import ./lists
import ./sheet { Mistake }

// Draws the start times for an orienteering race, and prints them by minute and by club.
data Options {
  event: cli.FileOrDash,  // the event file, or - for standard input
  seed: Int?,             // repeat the draw that printed this seed
}

Options is cli.Cli { event as "EVENT", seed as "--seed N" }

// A new seed has at most six digits, so that it's easy to copy from a printed list.
const seed_count = 1_000_000

fn main() -> u8 {
  options = cli.read<Options>("startlist") catch e { return cli.report(e) }
  file = io.reader_or_stdin(options.event.path()).read_all() catch e {
    return io.report(2, "startlist: {e}")
  }

  event = event_file.parse(file) catch mistakes {
    for mistake in mistakes.all { report_mistake(mistake) }
    return 1
  }

  seed = options.seed else Random.below(seed_count)
  list = draw.draw(event, seed)
  io.write_stdout(lists.render(list, seed)) catch e {
    return io.report(3, "startlist: the lists are incomplete: {e}")
  }

  for note in clubmates.notes(list) { io.print_error("startlist: note: {note.message(event)}") }
  0
}

fn report_mistake(mistake: Mistake) {
  place = if mistake.line is some(line) { "line {line}: " } else { "" }
  io.print_error("startlist: {place}{mistake.message}")
}
