import cli
import io
import system
import ./amend
import ./clock
import ./clubmates
import ./draw
import ./event { Event, Minute, minutes_per_day }
import ./event_file
import ./lists
import ./published
import ./sheet { Mistake, Mistakes }

// Draws or amends the start times for an orienteering race, and prints them by minute and by club.
data Options {
  event: cli.FileOrDash,  // the event file, or - for standard input
  seed: Int?,             // repeat the draw that printed this seed
  keep: cli.File?,        // amend these published lists, without moving anyone
  earliest: Text?,        // with --keep, place no late entry before this time, unless it's fixed
}
  where keep is none or seed is none, "--seed can't be used with --keep, since nothing is drawn",
    keep is not none or earliest is none, "--from needs --keep"

Options is cli.Cli {
  event as "EVENT", seed as "--seed N", keep as "--keep LISTS", earliest as "--from TIME"
}

// A --from that's more than 12 hours before the first start. It was probably read from a clock
// after midnight.
data EarlyFrom { time: Minute, first_start: Minute }

// A new seed has at most six digits, so that it's easy to copy from a printed list.
const seed_count = 1_000_000

fn main() -> u8 {
  // The event that's drawn is the one in the file, and the lists that are printed are that draw's.
  claim before event_file.parse_for_draw(file) {
    any io.Reader.read_all returned bytes { bytes == file }
  }

  claim before draw.draw(event, _, _) {
    any event_file.parse_for_draw(_) returned parsed { parsed == event }
  }

  // The same goes for an amendment, which starts from the lists that were read.
  claim before event_file.parse_for_amendment(file) {
    any io.Reader.read_all returned bytes { bytes == file }
  }

  claim before published.parse(file) {
    any io.read(_, _) returned bytes { bytes == file }
  }

  claim before amend.amend(event, kept, _) {
    (any event_file.parse_for_amendment(_) returned parsed { parsed.without_vacancies() == event })
      and any published.parse(_) returned parsed { parsed == kept }
  }

  claim before lists.render(list, origin) {
    match origin {
      :drawn(seed) => any draw.draw(_, drawn_seed, _) returned drawn {
        drawn == list and drawn_seed == seed
      }
      :amended => any amend.amend(_, _, _) returned amended { amended.list == list }
    }
  }

  claim before io.write_stdout(text) {
    any lists.render(_, _) returned rendered { rendered.bytes == text }
  }

  claim draw.draw.calls.size <= 1
    and lists.render.calls.size <= 1
    and io.write_stdout.calls.size <= 1
  claim never uses Stdout except [io.write_stdout, cli.read, cli.report]

  // A failure prints no lists.
  claim if result is 1 | 2 { io.write_stdout never called }

  // Success means that the organizer has both the lists and their notes.
  claim if result == 0 { io.write_stdout returned _ and write_notes returned true }
  claim if result == 0 {
    every Stderr.write(_) returned answer { answer is :done }
  }

  // The notes are about the lists that were printed, and an amendment's own come first.
  claim if result == 0 { amend.amend never called or lists.render(_, :amended) called }
  claim before write_notes(notes) {
    any lists.render(list, origin) returned _ {
      match origin {
        :drawn(_) => notes == clubmates.messages(list)
        :amended => any amend.amend(_, _, _) returned amended {
          amended.list == list and notes == amended.changes.messages() + clubmates.messages(list)
        }
      }
    }
  }

  options = cli.read<Options>("startlist") catch e { return cli.report(e) }
  var earliest: Minute? = none
  if options.earliest is some(time) {
    earliest = clock.parse(time)
      else return cli.report(cli.invalid("startlist", "--from needs a time such as 11:05"))
  }

  file = io.reader_or_stdin(options.event.path()).read_all() catch e {
    return io.report(2, "startlist: {e}")
  }

  if options.keep is some(lists_file) {
    amend_lists(file, lists_file, earliest)
  } else {
    draw_lists(file, options.seed else Random.below(seed_count))
  }
}

fn draw_lists(file: [u8], seed: Int) -> u8 {
  event = event_file.parse_for_draw(file) catch mistakes {
    return report_mistakes("", mistakes.all)
  }

  list = draw.draw(event, seed)
  print_with_notes(lists.render(list, :drawn(seed)), clubmates.messages(list))
}

fn amend_lists(file: [u8], lists_file: cli.File, earliest: Minute?) -> u8 {
  claim never uses Random

  printed = io.read(lists_file.path()) catch e { return io.report(2, "startlist: {e}") }
  event = event_to_amend(file, earliest) catch refusal {
    return match refusal {
      Mistakes(mistakes) => report_mistakes("", mistakes.all)
      EarlyFrom(early) => report_early_from(early)
    }
  }

  kept = published.parse(printed) catch mistake {
    return report_mistakes("{lists_file.text()}: ", [mistake])
  }

  amended = amend.amend(event.without_vacancies(), kept, earliest else 0) catch mistakes {
    return report_mistakes("", mistakes.all)
  }

  notes = amended.changes.messages() + clubmates.messages(amended.list)
  print_with_notes(lists.render(amended.list, :amended), notes)
}

// Makes the checks that don't need the lists. Every mistake in the event outranks an early --from.
fn event_to_amend(file: [u8], earliest: Minute?) -> Event {
  event = event_file.parse_for_amendment(file)
  if earliest is some(time) and event.first_start - time > minutes_per_day / 2 {
    // There will be no amendment to find fixed times that clash.
    event_file.check_fixed_times(event)
    fail EarlyFrom { time, first_start: event.first_start }
  }

  event
}

// Returns the exit code.
fn print_with_notes(text: Str, notes: [Text]) -> u8 {
  io.write_stdout(text) catch e {
    return io.report(3, "startlist: the lists are incomplete: {e}")
  }

  if write_notes(notes) { 0 } else { 3 }
}

// Returns false if a note couldn't be written, which `io.print_error` would ignore.
fn write_notes(notes: [Text]) -> Bool {
  claim if result { Stderr.write.calls.size == notes.size }
  claim if result {
    every note in notes { Stderr.write(note_line(note).bytes) called }
  }

  claim if result {
    every Stderr.write(_) returned answer { answer is :done }
  }

  for note in notes {
    if Stderr.write(note_line(note)) is not :done { return false }
  }

  true
}

fn note_line(message: Str) -> Text { "startlist: note: {message}\n" }

// Returns the exit code. The prefix names the file, unless that's the event.
fn report_mistakes(prefix: Str, mistakes: [Mistake]) -> u8 {
  for mistake in mistakes {
    place = if mistake.line is some(line) { "line {line}: " } else { "" }
    io.print_error("startlist: {prefix}{place}{mistake.message}")
  }

  1
}

fn report_early_from(early: EarlyFrom) -> u8 {
  message = "--from {clock.show(early.time)} is more than 12 hours before the first start, "
    + "{clock.show(early.first_start)}. For a time after midnight, write "
    + clock.show(early.time + minutes_per_day)
  cli.report(cli.invalid("startlist", "{system.unquoted_line(message)}"))
}
