// The busboard command. Only this module reads files or the clock, and only it prints.
import cli
import io
import json
import system
import ./feed
import ./feed_codec
import ./wire

// Reads bus arrival feeds.
type Command =
  | encode(sample: cli.FileOrDash, EncodeOptions)  // turn a sample in JSON into a feed message
  | decode(feed: cli.FileOrDash)                   // print a feed message as JSON

data EncodeOptions {
  out: cli.File?,  // write to this file instead of standard output
}

Command is cli.Cli
EncodeOptions is cli.Cli { out as "-o --out FILE" }

// The ways that a run can fail, apart from a file that can't be read or written.
type Failure = bad_input(Text) | bad_usage(Text)

fn read_message(file: cli.FileOrDash) -> feed.Message {
  bytes = io.reader_or_stdin(file.path()).read_all()
  feed_codec.decode(bytes) catch wire.Malformed(e) {
    fail Failure.bad_input("{file.text()} isn't a valid feed message: {e.reason}")
  }
}

fn encode_sample(sample: cli.FileOrDash, options: EncodeOptions) {
  out = options.out?.path()
  if sample.path() is some(from) and out is some(to) and io.is_same_file(from, to) {
    fail Failure.bad_usage("--out would overwrite the sample")
  }

  source = io.reader_or_stdin(sample.path()).read_all()
  message = json.decode_strict<feed.Message>(source) catch e {
    fail Failure.bad_input("{sample.text()} isn't a valid sample: {e}")
  }

  io.save_or_print(out, add => add(feed_codec.encode(message)))
}

fn run(command: Command) {
  match command {
    :encode(sample, options) => encode_sample(sample, options)
    :decode(file) => Console.print(json.pretty(json.encode(read_message(file))))
  }
}

fn report_error(exit_code: u8, message: Str) -> u8 {
  io.report(exit_code, "busboard: {system.unquoted_line(message)}")
}

fn main() -> u8 {
  command = cli.read<Command>("busboard") catch e { return cli.report(e) }
  run(command) catch e {
    return match e {
      Failure(:bad_input(message)) => report_error(1, message)
      Failure(:bad_usage(message)) => report_error(2, message)
      io.Error(reason) => report_error(2, reason.unquoted())
    }
  }

  0
}
