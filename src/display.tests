import ./feed_codec
import ./fixtures { sample_timetable }
import ./gtfs
import ./model
import ./replay

test "from a feed's bytes to times and labels, the board agrees with the model" (
  world: model.World,
) {
  check_against_model(world)
  check_against_model(world.with_one_edition())
}

fn check_against_model(world: model.World) {
  city = gtfs.parse(model.timetable_files(world.night))
  now = Moment.from_seconds(world.night.midnight)
  received = model.messages(world).map(message => replay.Received {
    name: "f",
    message: feed_codec.decode(feed_codec.encode(message)),
  })

  if model.is_refused(world) {
    expect replay.combine(city, "S", received, now) fails replay.WrongEdition {
      edition: "other",
      ..,
    }

    return
  }

  live = replay.combine(city, "S", received, now)
  shown = board.departures(city, live.reports, Query {
    stop_id: "S",
    now,
    window: world.window.minutes * 1m,
    stale_after: world.stale_after * 1m,
  })

  expect live.warnings.size == model.warning_count(world)
  expect model.rows(world) == shown.map(it => model.Row {
    minute: (it.time() - now) / 1m,
    route: it.run.trip_id,
    scheduled: (it.scheduled - now) / 1m,
    label: label(it.status),
  })
}

test "a name in the timetable can't send commands to the terminal" {
  var city = sample_timetable()
  city.stop_names["PRA"] = "\u{1b}[2J"
  city.trips["101-B"].route = "\u{1b}[2J"
  query = Query {
    stop_id: "PRA",
    now: Moment.from_seconds(model.Night.ordinary.midnight),
    window: 1h,
    stale_after: 5m,
  }

  expect not render(city, query, none, board.departures(city, [], query)).contains("\u{1b}")
}
