import cli
import io
import ./clubmates
import ./draw
import ./event_file
import ./lists
import ./rules { StartList }
import ./sheet { Mistake }

// Draws the start times for an orienteering race, and prints them by minute and by club.
data Options {
  event: cli.FileOrDash,  // the event file, or - for standard input
  seed: Int?,             // repeat the draw that printed this seed
}

Options is cli.Cli { event as "EVENT", seed as "--seed N" }

// A new seed has at most six digits, so that it's easy to copy from a printed list.
const seed_count = 1_000_000

fn main() -> u8 {
  // The event that's drawn is the one in the file, and the lists that are printed are that draw's.
  claim before event_file.parse(file) {
    any io.Reader.read_all returned bytes { bytes == file }
  }

  claim before draw.draw(event, _, _) {
    any event_file.parse(_) returned parsed { parsed == event }
  }

  claim before lists.render(list, printed_seed) {
    any draw.draw(_, drawn_seed, _) returned drawn { drawn == list and drawn_seed == printed_seed }
  }

  claim before io.write_stdout(text) {
    any lists.render(_, _) returned rendered { rendered.bytes == text }
  }

  claim draw.draw.calls.size <= 1 and io.write_stdout.calls.size <= 1
  claim never uses Stdout except [io.write_stdout, cli.read, cli.report]

  // Success means that the organizer has both the lists and their notes.
  claim if result == 0 {
    io.write_stdout returned _ and report_clubmates returned true
  }

  claim if result == 0 {
    every Stderr.write(_) returned answer { answer is :done }
  }

  claim before report_clubmates(list) {
    any draw.draw(_, _, _) returned drawn { drawn == list }
  }

  options = cli.read<Options>("startlist") catch e { return cli.report(e) }
  file = io.reader_or_stdin(options.event.path()).read_all() catch e {
    return io.report(2, "startlist: {e}")
  }

  event = event_file.parse(file) catch mistakes {
    for mistake in mistakes.all { report_mistake(mistake) }
    return 1
  }

  seed = options.seed else Random.below(seed_count)
  list = draw.draw(event, seed)
  io.write_stdout(lists.render(list, seed)) catch e {
    return io.report(3, "startlist: the lists are incomplete: {e}")
  }

  if report_clubmates(list) { 0 } else { 3 }
}

// Returns false if a note couldn't be written, which `io.print_error` would ignore.
fn report_clubmates(list: StartList) -> Bool {
  claim if result { Stderr.write.calls.size == clubmates.notes(list).size }
  claim if result {
    every note in clubmates.notes(list) { Stderr.write(note_line(list, note).bytes) called }
  }

  for note in clubmates.notes(list) {
    if Stderr.write(note_line(list, note)) is not :done { return false }
  }

  true
}

fn note_line(list: StartList, note: clubmates.Note) -> Text {
  "startlist: note: {note.message(list.event)}\n"
}

fn report_mistake(mistake: Mistake) {
  place = if mistake.line is some(line) { "line {line}: " } else { "" }
  io.print_error("startlist: {place}{mistake.message}")
}
