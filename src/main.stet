// The busboard command. Only this module reads files or the clock, and only it prints.
import cli
import io
import json
import system
import zone
import ./board
import ./display
import ./feed
import ./feed_codec
import ./gtfs
import ./replay
import ./spaces
import ./timetable { Timetable }
import ./wire

// Reads bus arrival feeds.
type Command =
  | board(BoardOptions)                            // print the departure board for one stop
  | encode(sample: cli.FileOrDash, EncodeOptions)  // turn a sample in JSON into a feed message
  | decode(feed: cli.FileOrDash)                   // print a feed message as JSON

data BoardOptions {
  timetable: cli.File,  // a folder of GTFS files
  stop: Text,  // a stop_id from stops.txt
  feeds: List<cli.FileOrDash>,  // feed messages, one to a file, in any order
  at: Text?,  // show the board at this time, such as 2027-01-08T23:55, instead of now
  window: Duration = 1h,  // how far ahead to look
  stale_after: Duration = 5m,  // how long to trust a prediction
}

data EncodeOptions {
  out: cli.File?,  // write to this file instead of standard output
}

Command is cli.Cli

BoardOptions is cli.Cli {
  timetable as "TIMETABLE"
  stop as "STOP"
  feeds as "FEED"
  at as "--at TIME"
  window as "--window DURATION"
  stale_after as "--stale-after DURATION"
}

EncodeOptions is cli.Cli { out as "-o --out FILE" }

// The ways that a run can fail, apart from a file that can't be read or written.
type Failure = bad_input(Text) | bad_usage(Text)

fn read_message(file: cli.FileOrDash) -> feed.Message {
  bytes = io.reader_or_stdin(file.path()).read_all()
  feed_codec.decode(bytes) catch wire.Malformed(e) {
    fail Failure.bad_input("{file.text()} isn't a valid feed message: {e.reason}")
  }
}

fn read_timetable(folder: cli.File) -> Timetable {
  if io.stat(folder.path())?.kind != :folder {
    fail Failure.bad_usage("{folder.text()} isn't a folder of GTFS files")
  }

  var files = gtfs.Files()
  for file in gtfs.File.all {
    name = file.file_name()
    files[name] = io.read_text("{folder.path()}/{name}") catch e {
      if e.reason is :missing { continue }
      if e.reason is :not_utf8 { fail Failure.bad_input(e.unquoted()) }
      fail e
    }
  }

  gtfs.parse(files) catch e { fail Failure.bad_input("{folder.text()}: {e.reason}") }
}

// A time with no offset is in the timetable's zone, wherever the command is run.
fn parse_moment(text: Str, local: zone.Zone) -> Moment {
  parsed = zone.parse_iso8601(text)
    else fail Failure.bad_usage("--at must be a time such as 2027-01-08T23:55")
  match parsed.moment_in(local) {
    :unique(moment) => moment
    :ambiguous(_, _) => fail Failure.bad_usage("the clocks show {text} twice, so give its offset")
    :skipped(_, _) => fail Failure.bad_usage("the clocks skip {text}")
  }
}

fn print_board(options: BoardOptions) {
  city = read_timetable(options.timetable)
  stop_id = spaces.trim(options.stop)
  if not city.trips.any((_, trip) => trip.calls_at(stop_id)) {
    fail Failure.bad_usage("no trip in the timetable calls at stop {stop_id}")
  }

  received = options.feeds.map(file => replay.Received(file.text(), read_message(file)))
  now = match options.at {
    some(text) => parse_moment(text, city.zone)
    none => replay.present(Clock.now(), received)
  }

  live = replay.combine(city, stop_id, received, now) catch e {
    ours = if city.edition is some(edition) { "is edition {edition}" } else { "names no edition" }
    fail Failure.bad_input("{e.name} is for edition {e.edition}, but the timetable {ours}")
  }

  for warning in live.warnings {
    Log.line("busboard: warning: {system.unquoted_line(warning)}")
  }

  query = board.Query { stop_id, now, window: options.window, stale_after: options.stale_after }

  io.with_stdout(add => add(display.render(city, live.reports, query, live.last_heard)))
}

// Refuses a sample that's the same file as `out`, whether it's named or on standard input.
fn read_sample(sample: cli.FileOrDash, out: Path?) -> List<u8> {
  overwrite = Failure.bad_usage("--out would overwrite the sample")
  if sample.path() is some(from) {
    if out is some(to) and io.is_same_file(from, to) { fail overwrite }
  } else if out is some(to) and io.open_stdin() is some(file) {
    if io.stat(to) is some(existing) and existing.is_same_file(file.stat()) { fail overwrite }
    return file.read_all()
  }

  io.reader_or_stdin(sample.path()).read_all()
}

fn encode_sample(sample: cli.FileOrDash, options: EncodeOptions) {
  out = options.out?.path()
  source = read_sample(sample, out)
  message = json.decode_strict<feed.Message>(source) catch e {
    fail Failure.bad_input("{sample.text()} isn't a valid sample: {e}")
  }

  io.save_or_print(out, add => add(feed_codec.encode(message)))
}

fn print_message(file: cli.FileOrDash) {
  text = json.pretty(json.encode(read_message(file)))
  io.with_stdout(add => add("{text}\n"))
}

fn run(command: Command) {
  match command {
    :board(options) => print_board(options)
    :encode(sample, options) => encode_sample(sample, options)
    :decode(file) => print_message(file)
  }
}

fn report_error(exit_code: u8, message: Str) -> u8 {
  io.report(exit_code, "busboard: {system.unquoted_line(message)}")
}

fn main() -> u8 {
  command = cli.read<Command>("busboard") catch e { return cli.report(e) }
  run(command) catch e {
    return match e {
      Failure(:bad_input(message)) => report_error(1, message)
      Failure(:bad_usage(message)) => report_error(2, message)
      io.Error(reason) => report_error(2, reason.unquoted())
    }
  }

  0
}
