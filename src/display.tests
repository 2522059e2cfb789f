import ./feed_codec
import ./fixtures { sample_timetable }
import ./model
import ./replay

test "from a feed's bytes to times and labels, the board agrees with the model" (
  history: List<model.Sent>,
) {
  city = sample_timetable()
  now = Moment.from_seconds(model.midnight)
  received = model.messages(history).reversed().map(message => replay.Received {
    name: "f",
    message: feed_codec.decode(feed_codec.encode(message)),
  })

  live = replay.combine(city, "PRA", received, now)
  shown = board.departures(city, live.reports, Query {
    stop_id: "PRA",
    now,
    window: 25h,
    stale_after: 5m,
  })

  expect live.warnings.is_empty()
  expect shown.map(it => it.time()).is_sorted()
  for bus in model.Bus.all {
    rows: List<(Int, Text)> = shown
      .filter(it => it.run.trip_id == bus.trip_id and it.run.day.day == bus.day)
      .map(it => ((it.time() - now).seconds() / 60, "{label(it.status)}"))
    expect rows.sorted() == model.rows(history, bus)
  }
}

test "a name in the timetable can't send commands to the terminal" {
  var city = sample_timetable()
  city.stop_names["PRA"] = "\u{1b}[2J"
  city.trips["101-B"].route = "\u{1b}[2J"
  query = Query {
    stop_id: "PRA",
    now: Moment.from_seconds(model.midnight),
    window: 1h,
    stale_after: 5m,
  }

  expect not render(city, query, none, board.departures(city, [], query)).contains("\u{1b}")
}
