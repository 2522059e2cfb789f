import ./fixtures { friday, moment, query_at, sample_timetable }

// The square's board, with each departure as its time, its trip and its service day.
fn scheduled_at(now: Str, window: Duration, city: Timetable = sample_timetable()) -> List<Text> {
  departures(city, [], query_at(now, window))
    .map(each => "{city.zone.format("%H:%M", each.scheduled)} {each.run.trip_id} {each.run.day}")
}

// A report on Friday's run of trip 101-A that says nothing. The time is São Paulo's.
fn quiet_report(as_of: Str) -> Report {
  run = Run { trip_id: "101-A", day: friday }
  Report { message_index: 0, entity_id: "e", run, as_of: moment("{as_of}-03:00"), marks: [] }
}

test "early on Saturday, Friday's weekday buses are still running" {
  expect scheduled_at("2027-01-09T00:20:00", 1h)
    == ["00:28 101-C 2027-01-08", "00:35 303-A 2027-01-09"]
}

test "early on Monday, the weekday buses aren't running yet" {
  expect scheduled_at("2027-01-11T00:00:00", 1h) == ["00:17 202-A 2027-01-10"]
}

test "a Saturday trip that calls at 48:35:00 is on Monday's board" {
  var city = sample_timetable()
  for edit visit in city.trips["303-A"].visits[1..] {
    visit.arrival += 48h
    visit.departure += 48h
  }

  expect scheduled_at("2027-01-11T00:20:00", 1h, city) == ["00:35 303-A 2027-01-09"]
}

test "a trip that repeats for days has each run once, even where its periods overlap" {
  var city = sample_timetable()
  city.trips["303-A"].headways = [
    timetable.Headway { start: 72h + 20m, end: 73h, interval: 20m, is_exact: true },
    timetable.Headway { start: 72h + 40m, end: 73h + 1s, interval: 20m, is_exact: true },
  ]
  expect scheduled_at("2027-01-12T00:30:00", 2h, city)
    == ["00:35 303-A 2027-01-09", "00:55 303-A 2027-01-09", "01:15 303-A 2027-01-09"]
}

test "a holiday takes away the buses after its own midnight, and not the night before's" {
  expect scheduled_at("2027-02-09T00:20:00", 1h)
    == ["00:28 101-C 2027-02-08", "00:35 303-A 2027-02-09"]
  expect scheduled_at("2027-02-10T00:20:00", 1h).is_empty()
}

test "the window includes both of its ends" {
  expect scheduled_at("2027-01-08T23:48:00", 9m)
    == ["23:48 101-A 2027-01-08", "23:57 202-A 2027-01-08"]
  expect scheduled_at("2027-01-08T23:48:01", 8m + 58s).is_empty()
}

test "buses that leave together are in the order of their trips' ids" {
  var city = sample_timetable()
  city.trips["100-Z"] = city.trips["101-A"]
  expect scheduled_at("2027-01-08T23:48:00", 0s, city)
    == ["23:48 100-Z 2027-01-08", "23:48 101-A 2027-01-08"]
}

test "a delay moves a bus into the window or out of it" {
  now = "2027-01-11T23:48:00"
  monday = friday.plus_days(3) else panic("that's a date")
  late = Report { ..quiet_report(now), trip_delay: 72h }
  reports = [late, Report { ..late, run: Run { ..late.run, day: monday } }]
  query = query_at(now, 1m)
  expect departures(sample_timetable(), reports, query).map(it => it.run.day) == [friday]
}

// Trip 101-A is due at the square at 23:48.
test "an early bus that has gone stale is only shown while its scheduled time is in the window" {
  (time, window, is_shown) = each(
    ("23:30:00", 17m, false),
    ("23:30:00", 18m, true),
    ("23:48:00", 0s, true),
    ("23:48:01", 0s, false),
  )
  report = Report { ..quiet_report("2027-01-08T23:00:00"), trip_delay: -10m }
  query = query_at("2027-01-08T{time}", window)
  expect departures(sample_timetable(), [report], query).any(it => it.run == report.run) == is_shown
}

// The next bus at a stop, as its time and its trip.
fn next_at(stop_id: Str, now: Str, reports: [Report] = []) -> Text? {
  city = sample_timetable()
  bus = try next_bus(city, reports, query_at(now, 0s, stop_id))
  "{city.zone.format("%a %H:%M", bus.time())} {bus.run.trip_id}"
}

test "the next bus isn't one that ends here, or only lets riders off" {
  expect next_at("TER", "2027-01-09T00:11:00") == "Sat 23:45 202-A"
  expect next_at("HOS", "2027-01-09T00:19:00") == "Sun 00:07 202-A"
  expect next_at("UNI", "2027-01-08T12:00:00") == "Sat 00:20 303-A"
  expect next_at("UNI", "2027-12-27T12:00:00") is none
}

// Trips 101-A and 101-B are due at the market, their second stop, at 23:38 and 23:58.
test "the next bus goes by live times, and is never one that won't stop" {
  quiet = quiet_report("2027-01-08T22:00:00")
  (report, next) = each(
    (Report { ..quiet, trip_delay: -5m }, "Fri 23:33 101-A"),
    (Report { ..quiet, trip_delay: 20m }, "Fri 23:58 101-A"),
    (Report { ..quiet, trip_delay: 20m + 1s }, "Fri 23:58 101-B"),
    (Report { ..quiet, trip_delay: 30m, as_of: quiet.as_of - 6m }, "Fri 23:38 101-A"),
    (Report { ..quiet, is_canceled: true }, "Fri 23:58 101-B"),
    (Report { ..quiet, marks: [:silent, :skipped] }, "Fri 23:58 101-B"),
    (Report { ..quiet, marks: [:skipped, :silent] }, "Fri 23:38 101-A"),
  )
  expect next_at("MER", "2027-01-08T22:00:00", [report]) == next
}
