import ./fixtures { friday, moment, sample_timetable }

// The square's board, with each departure as its time, its trip and its service day.
fn scheduled_at(now: Str, window: Duration) -> List<Text> {
  city = sample_timetable()
  departures(city, [], Query {
    stop_id: "PRA",
    now: moment("{now}-03:00"),
    window,
    stale_after: 5m,
  }).map(each => "{city.zone.format("%H:%M", each.scheduled)} {each.run.trip_id} {each.run.day}")
}

test "early on Saturday, Friday's weekday buses are still running" {
  expect scheduled_at("2027-01-09T00:20:00", 1h)
    == ["00:28 101-C 2027-01-08", "00:35 303-A 2027-01-09"]
}

test "early on Monday, the weekday buses aren't running yet" {
  expect scheduled_at("2027-01-11T00:00:00", 1h) == ["00:17 202-A 2027-01-10"]
}

test "a holiday takes away the buses after its own midnight, and not the night before's" {
  expect scheduled_at("2027-02-09T00:20:00", 1h)
    == ["00:28 101-C 2027-02-08", "00:35 303-A 2027-02-09"]
  expect scheduled_at("2027-02-10T00:20:00", 1h).is_empty()
}

test "the window includes both of its ends" {
  expect scheduled_at("2027-01-08T23:48:00", 9m)
    == ["23:48 101-A 2027-01-08", "23:57 202-A 2027-01-08"]
  expect scheduled_at("2027-01-08T23:48:01", 8m + 58s).is_empty()
}

test "a delay moves a bus into the window or out of it" {
  now = moment("2027-01-11T23:48:00-03:00")
  monday = friday.plus_days(3) else panic("that's a date")
  reports = [friday, monday].map(day => Report {
    entity_id: "e",
    run: Run { trip_id: "101-A", day },
    as_of: now,
    trip_delay: 72h,
    marks: [],
  })

  query = Query { stop_id: "PRA", now, window: 1m, stale_after: 5m }
  expect departures(sample_timetable(), reports, query).map(it => it.run.day) == [friday]
}
