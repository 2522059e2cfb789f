import json
import ./feed_time
import ./fixtures { friday, moment, sample_timetable, saturday }

fn report_at(city: Timetable, update: TripUpdate, sent: Moment) -> Report {
  to_report(city, Envelope { message_index: 0, sent }, "e", update)
}

fn matched(update: Str, sent: Str = "2027-01-09T00:05") -> Report {
  parsed = json.decode_strict<TripUpdate>(update) catch e { panic("{e}") }
  report_at(sample_timetable(), parsed, moment("{sent}:00-03:00"))
}

fn refusal(update: Str) -> Text {
  _ = matched(update) catch e { return e.reason }
  "accepted"
}

// The circular route calls at TER, PRA, HOS, PRA and TER, numbered 10 to 50.
fn circular(stops: Str) -> Text { `{"trip_id": "202-A", "stops": [` + stops + "]}" }

test "an update with no date means the nearest run, even after midnight" {
  daily = `{"trip_id": "202-A"}`
  expect matched(daily, each("2027-01-08T13:00", "2027-01-09T00:05", "2027-01-09T03:00")).run.day
    == friday
  expect matched(daily, "2027-01-09T13:00").run.day == saturday
  expect matched(`{"trip_id": "303-A"}`, "2027-01-08T23:55").run.day == saturday
  expect matched(`{"trip_id": "101-B"}`, "2027-01-10T00:05") fails Unmatched {
    reason: "it has no start_date, and trip 101-B isn't near its time",
  }
}

// Trip 101-B runs from 23:50 to 00:30 on weekday nights.
test "an update with no date reaches exactly 12 hours from either end of a run" {
  weekday = `{"trip_id": "101-B"}`
  expect matched(weekday, "2027-01-09T12:30").run.day == friday
  expect matched(weekday, "2027-01-11T11:50").run.day.day == 11
  expect matched(weekday, each("2027-01-09T12:31", "2027-01-11T11:49")) fails Unmatched { .. }
}

// Route 202 runs from 23:45 to 00:30, so until Friday's noon has passed, Thursday's run is nearer.
test "an update with no date isn't pinned on a run that its own clock times rule out" {
  event = "\"{each("arrival", "departure")}\": " + `{"time": "2027-01-08T23:59:00-03:00"}`
  update = circular(`{"stop_sequence": 20, ` + event + "}")
  report = matched(update, "2027-01-08T12:00")
  expect report.run.day == friday and report.marks[1] == :delayed(2m)
  expect matched(update, "2027-01-08T11:00") fails Unmatched { .. }
}

test "a clock time tells apart two runs that are both under way" {
  var city = sample_timetable()
  city.trips["202-A"].visits[4].arrival += 24h
  city.trips["202-A"].visits[4].departure += 24h
  departure = Event { time: feed_time.EventTime.read("2027-01-08T23:59:00-03:00") }
  update = TripUpdate { trip_id: "202-A", stops: [StopUpdate { stop_sequence: 20, departure }] }
  expect report_at(city, update, moment("2027-01-08T23:55:00-03:00")).run.day == friday
}

type HalfDay = Int where -720 <= it <= 720

// Route 202 is due at the square at 23:57 every night. The times are minutes from Friday's noon.
test "a clock time with no date goes to the run that's due nearest to it, or to none" (
  sent: HalfDay,
  leaves: HalfDay,
) {
  noon = moment("2027-01-08T12:00:00-03:00")
  departure = Event { time: feed_time.EventTime { seconds: noon.seconds() + leaves * 60 } }
  update = TripUpdate { trip_id: "202-A", stops: [StopUpdate { stop_sequence: 20, departure }] }
  could_be_thursday = sent <= 30 and leaves <= -3
  could_be_friday = sent >= -15 and leaves >= -3

  report = report_at(sample_timetable(), update, noon + sent * 1m) catch _ {
    expect not could_be_thursday and not could_be_friday
    return
  }

  expect (report.run.day.day == 7 and could_be_thursday)
    or (report.run.day == friday and could_be_friday)
}

test "an update with a date means that day's run" {
  expect matched(`{"trip_id": "202-A", "start_date": "20270109"}`).run.day == saturday
}

test "a sequence tells the two visits of a stop apart" {
  update = circular(`{"stop_sequence": 40, "stop_id": "PRA", "relationship": "skipped"}`)
  expect matched(update).marks == [:silent, :silent, :silent, :skipped, :silent]
  expect refusal(circular(`{"stop_id": "PRA"}`))
    == "the trip visits stop PRA more than once, so it needs a stop_sequence"
}

test "stops may come in any order" {
  update = circular(`{"stop_sequence": 50, "relationship": "no_data"}, {"stop_id": "HOS"}`)
  expect matched(update).marks == [:silent, :silent, :served, :silent, :no_data]
}

// Trip 101-B is due at the square at 00:07, and leaves at 00:08.
test "a time outranks a delay, and a departure outranks an arrival" {
  events = each(
    `"arrival": {"delay": 180}`,
    `"arrival": {"time": "2027-01-09T00:10:00-03:00"}, "departure": {}`,
    `"departure": {"time": "2027-01-09T00:11:00-03:00", "delay": 5}`,
    `"arrival": {"delay": 240}, "departure": {"delay": 180}`,
  )
  update = `{"trip_id": "101-B", "stops": [{"stop_id": "PRA", ` + events + "}]}"
  expect matched(update).marks[2] == :delayed(3m)
}

// The run that sets out at 01:00 is due at the square at 01:15, though the trip lists 00:35.
test "a clock time is measured against its own run of a trip that repeats" {
  var city = sample_timetable()
  city.trips["303-A"].headways = [
    timetable.Headway { start: 20m, end: 2h, interval: 20m, is_exact: true },
  ]
  event = Event { time: feed_time.EventTime.read("2027-01-09T01:18:00-03:00") }
  stop = each(
    StopUpdate { stop_id: "PRA", arrival: event },
    StopUpdate { stop_id: "PRA", departure: event },
  )
  update = TripUpdate { trip_id: "303-A", start_time: "01:00:00", stops: [stop] }
  report = report_at(city, update, moment("2027-01-09T01:05:00-03:00"))
  expect report.run == Run { trip_id: "303-A", day: saturday, shift: 40m }
  expect report.marks == [:silent, :delayed(3m), :silent]
}

test "a stop that's skipped or has no data stays so, whatever times come with it" {
  (relationship, mark) = each(("skipped", Mark.skipped), ("no_data", Mark.no_data))
  event = each("arrival", "departure")
  timing = each(`{"delay": 180}`, `{"time": "2027-01-09T00:11:00-03:00"}`)
  stop = `{"stop_id": "HOS", ` + "\"relationship\": \"{relationship}\", \"{event}\": {timing}}"
  expect matched(circular(stop)).marks == [:silent, :silent, mark, :silent, :silent]
}

test "of an update that doesn't fit, only the skips that fit one visit are kept" {
  stops = [
    `{"stop_sequence": 10, "departure": {"delay": 60}}`,
    `{"stop_id": "PRA", "relationship": "skipped"}`,
    `{"stop_id": "HOS", "relationship": "skipped"}`,
    `{"stop_id": "HOS"}`,
    `{"stop_sequence": 40, "stop_id": "TER", "relationship": "skipped"}`,
    `{"stop_sequence": 50, "relationship": "no_data"}`,
  ]
  report = matched(`{"trip_id": "202-A", "delay": 60, "stops": [` + stops.join(", ") + "]}")
  expect report.marks == [:silent, :silent, :skipped, :silent, :silent]
  expect report.trip_delay is none
  expect report.misfit == "the trip visits stop PRA more than once, so it needs a stop_sequence"
}

test "a skip is ignored if its run can't be found" {
  run = each(
    `"start_date": "20270109"`,
    `"relationship": "duplicated"`,
    `"relationship": "replacement"`,
    `"relationship": "unrecognized"`,
    `"relationship": "unscheduled"`,
  )
  stops = `"stops": [{"stop_id": "PRA", "relationship": "skipped"}]`
  expect matched(`{"trip_id": "101-B", ` + "{run}, {stops}}") fails Unmatched { .. }
}

// Friday's run of trip 101-B, which leaves TER at 23:50 and is at PRA from 00:07 to 00:08.
fn dated(rest: Str) -> Text {
  `{"trip_id": "101-B", "start_date": "20270108", ` + rest + "}"
}

fn at_square(rest: Str) -> Text { dated(`"stops": [{"stop_id": "PRA", ` + rest + "}]") }

test "exactly 12 hours fits, and a second more doesn't" {
  (sign, way) = each((1, "late"), (-1, "early"))
  due = moment("2027-01-09T00:08:00-03:00").seconds()
  for (seconds, is_too_far) in [(sign * 43_200, false), (sign * 43_201, true)] {
    (update, stop) = each(
      (dated("\"delay\": {seconds}"), "TER"),
      ("\{\"trip_id\": \"101-B\", \"delay\": {seconds}}", "TER"),
      (at_square("\"arrival\": \{\"delay\": {seconds}}"), "PRA"),
      (
        at_square("\"departure\": \{\"time\": \"{feed_time.Instant { seconds: due + seconds }}\"}"),
        "PRA",
      ),
    )
    reason = "it makes the bus more than 12 hours {way} at stop {stop}"
    expect refusal(update) == if is_too_far { reason } else { "accepted" }
  }
}

test "only an early arrival with no departure is held at the first stop" {
  (events, delay) = each(
    (`"arrival": {"delay": -1}`, 0s),
    (`"arrival": {"delay": -43200}, "departure": {}`, 0s),
    (`"arrival": {"delay": 1}`, 1s),
    (`"arrival": {"time": "2027-01-08T23:52:00-03:00", "delay": -60}`, 2m),
    (`"arrival": {"delay": -600}, "departure": {"delay": -60}`, -1m),
  )
  update = dated(`"delay": -300, "stops": [{"stop_id": "TER", ` + events + "}]")
  expect matched(update).marks[0] == :delayed(delay)
}

test "an early arrival isn't held on coming back to the first stop, or from over 12 hours" {
  expect matched(circular(`{"stop_sequence": 50, "arrival": {"delay": -60}}`)).marks[4]
    == :delayed(-1m)
  expect refusal(circular(`{"stop_sequence": 10, "arrival": {"delay": -43201}}`))
    == "it makes the bus more than 12 hours early at stop TER"
}

test "an absurd time that decides nothing isn't looked at" {
  update = each(
    at_square(`"arrival": {"time": "1970-01-01T00:00:00Z"}, "departure": {"delay": 60}`),
    at_square(`"departure": {"time": "2027-01-09T00:11:00-03:00", "delay": 99999}`),
    at_square(`"relationship": "skipped", "departure": {"delay": 99999}`),
    at_square(`"relationship": "no_data", "departure": {"delay": 99999}`),
    dated(`"relationship": "canceled", "delay": 99999`),
    dated(`"delay": 99999, "stops": [{"stop_id": "TER", "departure": {"delay": 60}}]`),
  )
  expect matched(update).misfit is none
}

test "a time after 9999 doesn't fit, even a run that's due just then" {
  var city = sample_timetable()
  city.services["UTIL"].exceptions[Date { year: 9999, month: 12, day: 31 }] = true
  departure = Event { time: feed_time.EventTime { seconds: 253_402_311_000 } }
  stops = [StopUpdate { stop_id: "TER", departure }]
  update = TripUpdate { trip_id: "101-B", start_date: "99991231", stops }
  expect report_at(city, update, moment("9999-12-31T23:00:00Z")) fails Unmatched {
    reason: "it makes the bus more than 12 hours late at stop TER",
  }
}

test "a skip counts beside an absurd time, unless that leaves an update with no date no run" {
  stops = `"stops": [{"stop_id": "TER", "relationship": "skipped"},`
    + `{"stop_id": "MER", "departure": {"time": "1970-01-01T00:00:00Z"}}]`
  expect matched(dated(stops)).marks == [:skipped, :silent, :silent, :silent, :silent]
  expect refusal(`{"trip_id": "101-B", ` + stops + "}")
    == "it has no start_date, and trip 101-B isn't near its time"
}

test "a cancellation counts, whatever its stops say" {
  update = `{"trip_id": "202-A", "relationship": "canceled", "stops": [{"stop_id": "PRA"}]}`
  expect matched(update).is_canceled
}

test "an update that doesn't fit the timetable says why" {
  expect refusal(`{}`) == "it has no trip_id"
  expect refusal(`{"trip_id": "999"}`) == "trip 999 isn't in the timetable"
  expect refusal(`{"trip_id": "101-B", "start_date": "Friday"}`) == "Friday isn't a date"
  expect refusal(`{"trip_id": "101-B", "start_date": "20270109"}`)
    == "trip 101-B doesn't run on 2027-01-09"
  expect refusal(`{"trip_id": "101-B", "relationship": "duplicated"}`)
    == "duplicated trips aren't supported"
  expect refusal(circular(`{"stop_id": "HOS", "relationship": "unscheduled"}`))
    == "unscheduled stops aren't supported"
  expect refusal(circular(`{}`)) == "a stop has neither stop_sequence nor stop_id"
  expect refusal(circular(`{"stop_sequence": 30, "stop_id": "PRA"}`))
    == "the trip has no stop PRA at stop_sequence 30"
  expect refusal(circular(`{"stop_sequence": 30}, {"stop_id": "HOS"}`)) == "it gives stop HOS twice"
}

// An update on trip 404-A, whose listed times begin at 06:00.
fn on_frequent_line(take update: TripUpdate, sent: Str = "2027-01-08T07:00") -> Report {
  update.trip_id = "404-A"
  report_at(sample_timetable(:frequent), update, moment("{sent}:00-03:00"))
}

test "a start time names a bus within a headway of a slot, but not among exact times" {
  for (start_time, shift) in [("06:50:00", 50m), ("7:59:59", 2h - 1s), ("24:30:00", 18h + 30m)] {
    expect on_frequent_line(TripUpdate { start_time, start_date: "20270108" }).run
      == Run { trip_id: "404-A", day: friday, shift }
  }

  for start_time in ["06:49:59", "08:00:01", "09:00:00", "24:30:01", "00:03:00"] {
    expect on_frequent_line(TripUpdate { start_time }) fails Unmatched { .. }
  }
}

test "a bus with no date gets the nearest day, and its clock times count from its own start" {
  departure = Event { time: feed_time.EventTime.read("2027-01-09T00:25:00-03:00") }
  update = TripUpdate { start_time: "24:03:00", stops: [StopUpdate { stop_id: "PRA", departure }] }
  report = on_frequent_line(update, "2027-01-09T00:10")
  expect report.run.day == friday and report.marks[2] == :delayed(2m)
}

test "unscheduled counts as scheduled on a bus of an inexact headway, and not at an exact time" {
  stop = StopUpdate { stop_id: "MER", departure: Event { delay: 60 } }
  (marked, what) = each(
    (TripUpdate { relationship: :unscheduled, stops: [stop] }, "trips"),
    (TripUpdate { stops: [StopUpdate { ..stop, relationship: :unscheduled }] }, "stops"),
  )

  for start_time in ["07:10:00", "07:13:00"] {
    expect on_frequent_line(TripUpdate { ..marked, start_time })
      == on_frequent_line(TripUpdate { start_time, stops: [stop] })
  }

  reason = on_frequent_line(TripUpdate { ..marked, start_time: "08:00:00" }).misfit catch e {
    e.reason
  }

  expect reason == "unscheduled {what} aren't supported"
}

// At 19:10 on Thursday, that morning's bus is nearer than Friday's.
test "an unscheduled stop's clock time rules out a day, as any other does" {
  departure = Event { time: feed_time.EventTime.read("2027-01-08T07:15:00-03:00") }
  stop = StopUpdate { stop_id: "MER", relationship: :unscheduled, departure }
  update = TripUpdate { start_time: "07:06:00", stops: [stop] }
  expect on_frequent_line(update, "2027-01-07T19:10").run.day == friday
}
