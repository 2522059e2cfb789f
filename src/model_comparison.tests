// Compares the program with the plain model in model.tests, on generated feeds: first its rows, and
// then what the command prints.
import server/scenarios { CommandResult, run_command, write_file }
import ./board { Query }
import ./display { label }
import ./feed
import ./feed_codec
import ./feed_time
import ./gtfs
import ./main { with_tool }
import ./model
import ./replay

fn check_against_model(world: model.World) {
  city = gtfs.parse(model.timetable_files(world.night))
  now = Moment.from_seconds(world.night.midnight)
  received = model.messages(world)
    .map(message => replay.Received("f", feed_codec.decode(feed_codec.encode(message))))

  if model.is_refused(world) {
    expect replay.combine(city, "S", received, now) fails replay.WrongEdition {
      edition: "other",
      ..,
    }

    return
  }

  live = replay.combine(city, "S", received, now)
  shown = board.departures(city, live.reports, Query {
    stop_id: "S",
    now,
    window: world.window.minutes * 1m,
    stale_after: world.stale_after * 1m,
  })

  expect live.warnings.size == model.warning_count(world)
  expect model.rows(world, world.window.minutes) == shown.map(it => model.Row {
    minute: (it.time() - now) / 1m,
    route: it.run.trip_id,
    scheduled: (it.scheduled - now) / 1m,
    label: label(it.status),
  })
}

test "from a feed's bytes to times and labels, the board agrees with the model" (
  world: model.World,
) {
  check_against_model(world)
  check_against_model(world.with_one_edition())
  check_against_model(world.with_one_edition().without_flaws())
}

// A drawn world seldom has an arrival that's the last word on a bus.
test "a lone arrival, at any stop of any bus, agrees with the model" (
  drawn: model.Update,
  arrival: model.Estimate,
) {
  for position in 0..5 {
    var update = model.Update { ..drawn, is_canceled: false, stops: [:nothing; 5], flaw: none }
    update.stops[position] = :serve(model.Times { arrival, departure: :unsaid })
    check_against_model(model.world_of([[update]]))
  }
}

// Nor does it often have several updates on one bus, within a message or within a second.
test "updates on one bus agree with the model, however they're split into messages" (
  bus: model.Bus,
  drawn: List<model.Update>,
) {
  updates = drawn.map(update => model.Update { ..update, bus })
  for per_message in [1, 2, 3, max(updates.size, 1)] {
    world = model.world_of(updates.chunks(per_message).map(chunk => copy chunk))
    check_against_model(world)
    check_against_model(world.without_flaws())
  }
}

fn model_board(
  world: model.World,
  window: Int,
  stop: Str,
  messages: [feed.Message],
) -> CommandResult {
  now = feed_time.Instant { seconds: world.night.midnight }
  var command = "board model '{stop}' --at {now} --window {window}m"
  command.add(" --stale-after {world.stale_after}m")
  for index, message in messages {
    write_file("{index}.pb", feed_codec.encode(message))
    command.add(" {index}.pb")
  }

  run_command(command)
}

fn check_printed_board(world: model.World, window: Int) {
  outcome = model_board(world, window, "S", model.messages(world))
  if model.is_refused(world) {
    expect outcome.exit_code == 1 and outcome.stdout == ""
    expect outcome.stderr.ends_with("is for edition other, but the timetable is edition ours\n")
    return
  }

  expect outcome.exit_code == 0
  expect outcome.stderr.lines().size == model.warning_count(world)

  // Four lines come before the rows. A row that's far off starts with a date, which is left out.
  rows = model.rows(world, window)
  printed = outcome.stdout.lines()[4..]
  if rows.is_empty() and model.next_bus_line(world) is some(line) {
    expect printed == [line]
    return
  }

  expect printed.size == rows.size
  for index, row in rows {
    words = printed[index].words().list()[if row.minute.abs() < 12 * 60 { 0 } else { 1 }..]
    expect words[0] == model.clock(world.night, row.minute)
    expect words[1] == row.route and words[3] == row.label
    notes = words[4..].join(" ").split_text("; ").list()
    if row.route == "repeating" {
      others = ["as of", "no update since", "service"]
      expect notes.filter(note => note != "" and not others.any(it => note.contains(it))).join("; ")
        == model.headway_notes(world, row).join("; ")
    } else if row.label == "predicted" {
      expect notes[0] == model.lateness(row)
    }
  }
}

test "the printed board agrees with the model" (drawn: model.World) with scenarios {
  with_tool(() => {
    for name, text in model.timetable_files(drawn.night) { write_file("model/{name}", text) }

    // With a window of no length, most boards are empty, and name the next bus.
    for window in [drawn.window.minutes, 0] {
      check_printed_board(drawn, window)
      check_printed_board(drawn.with_one_edition(), window)
      check_printed_board(drawn.with_one_edition().without_flaws(), window)
    }
  })
}

table Padding | before: Str | after: Str {
  trailing    | ""          | " "
  leading     | "  "        | ""
  mixed       | " \t"       | "\t "
}

// What isn't given is spelled out, as spaces alone.
fn Padding.around(self, text: Str?) -> Text { "{@before}{text else ""}{@after}" }

fn padded(take message: feed.Message, padding: Padding) -> feed.Message {
  message.edition = padding.around(message.edition)
  for edit entity in message.entities {
    edit update = entity.trip_update else continue
    update.trip_id = padding.around(update.trip_id)
    update.start_date = padding.around(update.start_date)
    update.start_time = padding.around(update.start_time)
    for edit stop in update.stops { stop.stop_id = padding.around(stop.stop_id) }
  }

  message
}

test "spaces around what a feed or the command names change nothing that's printed" (
  drawn: model.World,
  update: model.Update,
  padding: Padding,
) with scenarios {
  window = model.Window.long.minutes
  with_tool(() => {
    for world in [drawn, drawn.with_one_edition().without_flaws(), model.world_of([[update]])] {
      for name, text in model.timetable_files(world.night) { write_file("model/{name}", text) }
      messages = model.messages(world)
      plain = model_board(world, window, "S", messages)
      expect model_board(world, window, "S", messages.map(message => padded(message, padding)))
        == plain
      expect model_board(world, window, padding.around("S"), messages) == plain
    }
  })
}
