import ./feed_codec
import ./fixtures { friday, moment, sample_timetable, sao_paulo }
import ./gtfs
import ./model
import ./replay
import ./timetable { Run }

test "from a feed's bytes to times and labels, the board agrees with the model" (
  world: model.World,
) {
  check_against_model(world)
  check_against_model(world.with_one_edition())
  check_against_model(world.with_one_edition().without_flaws())
}

// A drawn world seldom has an arrival that's the last word on a bus.
test "a lone arrival, at any stop of any bus, agrees with the model" (
  drawn: model.Update,
  arrival: model.Estimate,
) {
  for position in 0..5 {
    var update = model.Update { ..drawn, is_canceled: false, stops: [:nothing; 5], flaw: none }
    update.stops[position] = :serve(model.Times { arrival, departure: :unsaid })
    check_against_model(model.world_of([[update]]))
  }
}

// Nor does it often have several updates on one bus, within a message or within a second.
test "updates on one bus agree with the model, however they're split into messages" (
  bus: model.Bus,
  drawn: List<model.Update>,
) {
  updates = drawn.map(update => model.Update { ..update, bus })
  for per_message in [1, 2, 3, max(updates.size, 1)] {
    world = model.world_of(updates.chunks(per_message).map(chunk => copy chunk))
    check_against_model(world)
    check_against_model(world.without_flaws())
  }
}

fn check_against_model(world: model.World) {
  city = gtfs.parse(model.timetable_files(world.night))
  now = Moment.from_seconds(world.night.midnight)
  received = model.messages(world)
    .map(message => replay.Received("f", feed_codec.decode(feed_codec.encode(message))))

  if model.is_refused(world) {
    expect replay.combine(city, "S", received, now) fails replay.WrongEdition {
      edition: "other",
      ..,
    }

    return
  }

  live = replay.combine(city, "S", received, now)
  shown = board.departures(city, live.reports, Query {
    stop_id: "S",
    now,
    window: world.window.minutes * 1m,
    stale_after: world.stale_after * 1m,
  })

  expect live.warnings.size == model.warning_count(world)
  expect model.rows(world, world.window.minutes) == shown.map(it => model.Row {
    minute: (it.time() - now) / 1m,
    route: it.run.trip_id,
    scheduled: (it.scheduled - now) / 1m,
    label: label(it.status),
  })
}

type January = Int where 1 <= it <= 9

// The timetable has no trips. Its date differs from UTC's at 23:59, and the window reaches the
// next.
test "a board only passes for a quiet one within the timetable's dates" (
  weeks: List<(January, January)>,
  exceptions: List<(January, Bool)>,
) {
  var files = fixtures.sample_files(), dates = List<Int>()
  for name in ["calendar.txt", "calendar_dates.txt", "trips.txt", "stop_times.txt"] {
    files[name] = files[name].lines()[0] + "\n"
  }

  for id, (one, other) in weeks {
    files["calendar.txt"].add(
      "{id},0,0,0,0,0,1,0,2027010{min(one, other)},2027010{max(one, other)}\n"
    )
    dates.extend([one, other])
  }

  for id, (date, is_added) in exceptions {
    files["calendar_dates.txt"].add("{id},2027010{date},{if is_added { 1 } else { 2 }}\n")
    if is_added { dates.push(date) }
  }

  city = gtfs.parse(files)
  for today in 1..=9 {
    for (time, until) in [("00:00", "01:00"), ("23:59", "00:59")] {
      now = moment("2027-01-0{today}T{time}:00-03:00")
      query = Query { stop_id: "PRA", now, window: 1h, stale_after: 5m }
      expect render(city, [], query, none).lines()[3] == match (dates.min(), dates.max()) {
        (some(first), _) if today < first => "The timetable starts on 2027-01-0{first}."
        (_, some(last)) if today > last => "The timetable ended on 2027-01-0{last}."
        else => "No departures through {until}."
      }
    }
  }
}

// Route 202 is due at the square at 23:57 on Friday.
test "a late bus's time, minutes and service day agree with a printed timetable" {
  (delay, time, note) =
    each((59s, "23:57", "on time"), (-1s, "23:56", "1 min early"), (5m, "00:02", "5 min late"))
  scheduled = moment("2027-01-08T23:57:00-03:00")
  query = Query { stop_id: "PRA", now: scheduled - 10m, window: 1h, stale_after: 5m }
  run = Run { trip_id: "202-A", day: friday }
  departure = Departure { run, position: 1, scheduled, status: :predicted(delay), is_named: true }
  expect cells(sample_timetable(), query, departure)
    == [time, "202", "Hospital São José", "predicted", note]
}

test "a time has its date from 12 hours away, in either direction" {
  noon = moment("2027-01-08T12:00:00-03:00")
  expect [-12h, -12h + 1s, 12h - 1s, 12h].map(away => clock_time(sao_paulo(), noon + away, noon))
    == ["2027-01-08 00:00", "00:00", "23:59", "2027-01-09 00:00"]
}

test "a name in the timetable can't send commands to the terminal" {
  var city = sample_timetable()
  city.stop_names["PRA"] = "\u{1b}[2J"
  city.trips["101-B"].route = "\u{1b}[2J"
  query = Query {
    stop_id: "PRA",
    now: Moment.from_seconds(model.Night.ordinary.midnight),
    window: 1h,
    stale_after: 5m,
  }

  expect not render(city, [], query, none).contains("\u{1b}")
}

test "the next bus's names are made safe to print, just as its row's are" {
  var city = sample_timetable()
  city.trips["101-A"].route = "\u{1b}[2J"
  city.trips["101-A"].headsign = "Uni\u{200e}\nSul"
  now = moment("2027-01-08T23:00:00-03:00")
  query = Query { stop_id: "PRA", now, window: 0s, stale_after: 5m }
  expect render(city, [], query, none).lines()[4..]
    == ["Next bus: Fri 2027-01-08 23:48, \u{fffd}[2J to Uni\u{fffd}Sul (scheduled)"]
  expect render(city, [], Query { ..query, window: 48m }, none).lines()[4..]
    == ["23:48  \u{fffd}[2J   Uni\u{fffd}Sul  scheduled"]
}
