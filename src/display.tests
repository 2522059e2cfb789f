import ./fixtures { friday, moment, query_at, sample_timetable, sao_paulo }
import ./gtfs
import ./timetable { Run }

type January = Int where 1 <= it <= 9

// The timetable has no trips. Its date differs from UTC's at 23:59, and the window reaches the
// next.
test "a board only passes for a quiet one within the timetable's dates" (
  weeks: List<(January, January)>,
  exceptions: List<(January, Bool)>,
) {
  var files = fixtures.sample_files(), dates = List<Int>()
  for name in ["calendar.txt", "calendar_dates.txt", "trips.txt", "stop_times.txt"] {
    files[name] = files[name].lines()[0] + "\n"
  }

  for id, (one, other) in weeks {
    files["calendar.txt"].add(
      "{id},0,0,0,0,0,1,0,2027010{min(one, other)},2027010{max(one, other)}\n"
    )
    dates.extend([one, other])
  }

  for id, (date, is_added) in exceptions {
    files["calendar_dates.txt"].add("{id},2027010{date},{if is_added { 1 } else { 2 }}\n")
    if is_added { dates.push(date) }
  }

  city = gtfs.parse(files)
  for today in 1..=9 {
    for (time, until) in [("00:00", "01:00"), ("23:59", "00:59")] {
      query = query_at("2027-01-0{today}T{time}:00")
      expect render(city, [], query, none).lines()[3] == match (dates.min(), dates.max()) {
        (some(first), _) if today < first => "The timetable starts on 2027-01-0{first}."
        (_, some(last)) if today > last => "The timetable ended on 2027-01-0{last}."
        else => "No departures through {until}."
      }
    }
  }
}

// Route 202 is due at the square at 23:57 on Friday.
test "a late bus's time, minutes and service day agree with a printed timetable" {
  (delay, time, note) =
    each((59s, "23:57", "on time"), (-1s, "23:56", "1 min early"), (5m, "00:02", "5 min late"))
  scheduled = moment("2027-01-08T23:57:00-03:00")
  query = query_at("2027-01-08T23:47:00")
  run = Run { trip_id: "202-A", day: friday }
  departure = Departure { run, position: 1, scheduled, status: :predicted(delay), is_named: true }
  expect cells(sample_timetable(), query, departure)
    == [time, "202", "Hospital São José", "predicted", note]
}

test "a time has its date from 12 hours away, in either direction" {
  noon = moment("2027-01-08T12:00:00-03:00")
  expect [-12h, -12h + 1s, 12h - 1s, 12h].map(away => clock_time(sao_paulo(), noon + away, noon))
    == ["2027-01-08 00:00", "00:00", "23:59", "2027-01-09 00:00"]
}

test "a name in the timetable can't send commands to the terminal" {
  var city = sample_timetable()
  city.stop_names["PRA"] = "\u{1b}[2J"
  city.trips["101-B"].route = "\u{1b}[2J"
  query = query_at("2027-01-09T00:00:00")
  expect not render(city, [], query, none).contains("\u{1b}")
}

test "the next bus's names are made safe to print, just as its row's are" {
  var city = sample_timetable()
  city.trips["101-A"].route = "\u{1b}[2J"
  city.trips["101-A"].headsign = "Uni\u{200e}\nSul"
  query = query_at("2027-01-08T23:00:00", 0s)
  expect render(city, [], query, none).lines()[4..]
    == ["Next bus: Fri 2027-01-08 23:48, \u{fffd}[2J to Uni\u{fffd}Sul (scheduled)"]
  expect render(city, [], Query { ..query, window: 48m }, none).lines()[4..]
    == ["23:48  \u{fffd}[2J   Uni\u{fffd}Sul  scheduled"]
}
