import ./fixtures { friday, sample_files, sample_timetable, saturday }

// Why the sample timetable is refused once a piece of one file has been replaced.
fn refusal(file: File, before: Str, after: Str) -> Text {
  var files = sample_files()
  files[file.file_name()] = files[file.file_name()].replace(before, after)
  _ = parse(files) catch e { return e.reason }
  "accepted"
}

test "reads the sample timetable" {
  city = sample_timetable()
  trip = city.trips["101-B"]
  expect city.edition == "2027-01"
  expect trip.route == "101"
  expect trip.visits[2]
    == Visit { sequence: 3, stop_id: "PRA", arrival: 24h + 7m, departure: 24h + 8m }
  expect city.runs_on(trip, friday) and not city.runs_on(trip, saturday)

  carnival = Date { year: 2027, month: 2, day: 9 }
  expect not city.runs_on(trip, carnival) and city.runs_on(city.trips["303-A"], carnival)
}

test "a name that's left out falls back to the next best" {
  city = sample_timetable()
  expect city.trips["303-A"].route == "Corujão"
  expect city.destination(city.trips["202-A"], 1) == "Hospital São José"
  expect city.destination(city.trips["202-A"], 3) == "Terminal Central"
  expect city.destination(city.trips["303-A"], 0) == "Terminal Central"
}

test "stop times may come in any order, with CR LF, spaces and a byte-order mark" {
  var files = sample_files()
  text = files["stop_times.txt"].replace(",", ", ")
  lines = text.lines()
  files["stop_times.txt"] = "\u{feff}{lines[0]}\r\n" + lines[1..].reversed().join("\r\n")
  expect parse(files).trips == sample_timetable().trips
}

test "visits are in the order of their sequences, whatever numbers those are" (
  sequences: Set<u32>,
) {
  var files = sample_files(), text = "trip_id,departure_time,stop_id,stop_sequence\n"
  for sequence in sequences { text.add("101-A,08:00:00,PRA,{sequence}\n") }
  files["stop_times.txt"] = text
  expect parse(files).trips["101-A"].visits.map(visit => visit.sequence)
    == sequences.keys().sorted()
}

test "the timetable keeps its own agency's time" {
  var files = sample_files()
  files["agency.txt"] = "agency_timezone\nAmerica/Manaus\n"
  expect calendar.day_start(parse(files).zone, friday)
    == fixtures.moment("2027-01-08T00:00:00-04:00")
}

test "only the optional files may be missing" {
  var files = sample_files()
  _ = files.swap_remove("feed_info.txt")
  _ = files.swap_remove("calendar_dates.txt")
  expect parse(files).edition is none

  _ = files.swap_remove("trips.txt")
  expect parse(files) fails Invalid { reason: "trips.txt is missing" }
}

test "a mistake is reported with its place" {
  expect refusal(:agency, "Sao_Paulo", "Sampa")
    == "agency.txt has the unknown time zone America/Sampa"
  expect refusal(:stops, "MER,", "TER,") == "stops.txt: line 3: stop_id TER is repeated"
  expect refusal(:stops, "MER,", "").starts_with("stops.txt: line 3: ")
  expect refusal(:calendar, "UTIL,1", "UTIL,y") == "calendar.txt: line 2: monday y isn't 1 or 0"
  expect refusal(:calendar_dates, "0209", "0230")
    == "calendar_dates.txt: line 2: date 20270230 isn't YYYYMMDD"
  expect refusal(:trips, "SABADO", "DOMINGO") == "trips.txt: line 6: service_id DOMINGO is unknown"
  expect refusal(:trips, "route_id", "route") == "trips.txt: line 2: route_id is missing"
  expect refusal(:stop_times, "MER,2", "MER,1")
    == "stop_times.txt: trip 101-A repeats stop_sequence 1"
  expect refusal(:stop_times, "24:10", "00:10")
    == "stop_times.txt: trip 101-A goes back in time at stop_sequence 5"
}

test "a timetable that's in two minds, or names what it doesn't have, is refused" {
  expect refusal(:agency, "Sao_Paulo\n", "Sao_Paulo\nOutra,,America/Manaus\n")
    == "agency.txt has to give one time zone"
  expect refusal(:feed_info, "2027-01\n", "2027-01\n,,,2027-02\n")
    == "feed_info.txt gives more than one edition"
  expect refusal(:calendar, "DIARIO", "UTIL") == "calendar.txt: line 3: service_id UTIL is repeated"
  expect refusal(:calendar_dates, "SABADO", "UTIL")
    == "calendar_dates.txt: line 3: date 20270209 is repeated"
  expect refusal(:trips, "101-B", "101-A") == "trips.txt: line 3: trip_id 101-A is repeated"
  expect refusal(:stop_times, "MER", "XYZ") == "stop_times.txt: line 3: stop_id XYZ is unknown"
  expect refusal(:stop_times, "101-A", "999") == "stop_times.txt: line 2: trip_id 999 is unknown"
}

// Trip 101-A is at the square from 23:47 to 23:48, and then at the hospital at 23:58.
test "a trip's times may stand still, but not go back by even a second" {
  expect refusal(:stop_times, "23:47:00,23:48:00", "23:48:01,23:48:00")
    == "stop_times.txt: trip 101-A goes back in time at stop_sequence 3"
  expect refusal(:stop_times, "23:58:00,23:58:00,HOS", "23:47:59,23:58:00,HOS")
    == "stop_times.txt: trip 101-A goes back in time at stop_sequence 4"
  expect refusal(:stop_times, "23:58:00,23:58:00,HOS", "23:48:00,23:48:00,HOS") == "accepted"
}

test "each column of the calendar is its own day of the week" {
  (column, day) = each(
    ("monday", 4),
    ("tuesday", 5),
    ("wednesday", 6),
    ("thursday", 7),
    ("friday", 8),
    ("saturday", 9),
    ("sunday", 10),
  )
  others = weekday_columns.filter(it => it != column).join(",")
  var files = sample_files()
  files["calendar.txt"] = """
    service_id,start_date,end_date,{column},{others}
    DIARIO,20270104,20270110,1,0,0,0,0,0,0
    """
  service = parse(files).services["DIARIO"]
  january = Date { year: 2027, month: 1, day: 1 }.through(Date { year: 2027, month: 1, day: 31 })
  expect january.filter(it => service.runs_on(it)).map(it => Int(it.day)) == [day]
}

test "only a pickup_type of 1 turns riders away" {
  pickup = each("", "0", "1", "2", "3")
  var files = sample_files()
  files["stop_times.txt"] = files["stop_times.txt"].replace("HOS,4,,1", "HOS,4,,{pickup}")
  expect parse(files).trips["101-C"].visits[3].takes_riders == (pickup != "1")
}

test "stops with no times are spaced evenly between those that have them" {
  var files = sample_files()
  files["stop_times.txt"] = """
    trip_id,arrival_time,departure_time,stop_id,stop_sequence
    101-A,23:40:00,23:50:00,TER,1
    101-A,,,MER,2
    101-A,,,PRA,9
    101-A,24:20:00,,HOS,10
    101-A,,24:25:00,UNI,11
    """
  visits = parse(files).trips["101-A"].visits
  expect visits.map(visit => visit.departure - 24h) == [-10m, 0s, 10m, 20m, 25m]
  expect visits.map(visit => visit.arrival - 24h) == [-20m, 0s, 10m, 20m, 25m]
  expect visits.map(visit => visit.is_timed) == [true, false, false, true, true]

  expect refusal(:stop_times, each("23:30:00", "24:10:00"), "")
    == "stop_times.txt: trip 101-A needs times at its first and last stops"
}

test "a blank time is spaced by the driving, and not by a wait at the next stop" {
  var files = sample_files()
  files["stop_times.txt"] = files["stop_times.txt"].replace("23:38:00", "")
  expect parse(files).trips["101-A"].visits[1].departure == 23h + 38m + 30s
}

test "blank times between the furthest times there are can't leave the service day" {
  var files = sample_files()
  files["stop_times.txt"] = """
    trip_id,arrival_time,departure_time,stop_id,stop_sequence
    101-A,65535:59:59,,TER,1
    101-A,,,MER,2
    101-A,0:00:00,,PRA,3
    """
  expect parse(files) fails Invalid {
    reason: "stop_times.txt: trip 101-A goes back in time at stop_sequence 2",
  }
}

// Trip 101-A is made to wait five minutes at its first stop. A run starts when it leaves.
test "a run is exact only if its own period says so" {
  var files = sample_files()
  files["stop_times.txt"] =
    files["stop_times.txt"].replace("23:30:00,23:30:00", "23:25:00,23:30:00")
  files["frequencies.txt"] = """
    trip_id,start_time,end_time,headway_secs,exact_times
    101-A,23:30:00,23:50:00,600,
    101-A,23:50:00,24:00:00,600,1
    101-A,24:00:00,24:01:00,600,0
    101-A,25:00:00,25:00:00,600,1
    """
  trip = parse(files).trips["101-A"]
  expect trip.shifts().map(shift => (shift, trip.run_kind(shift) == :exact))
    == [(0s, false), (10m, false), (20m, true), (30m, false)]
}

test "a period of repeats has to move forward" {
  var files = sample_files()
  header = "trip_id,start_time,end_time,headway_secs\n"
  files["frequencies.txt"] = header + "101-A,05:00:00,06:00:00,0"
  expect parse(files) fails Invalid {
    reason: "frequencies.txt: line 2: headway_secs 0 is too short",
  }

  files["frequencies.txt"] = header + "101-A,23:00:00,01:00:00,600"
  expect parse(files) fails Invalid {
    reason: "frequencies.txt: line 2: end_time 01:00:00 is before start_time",
  }
}
