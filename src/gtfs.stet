// Reads a timetable from the CSV files of a GTFS folder.
import csv
import time { Date }
import tzdata
import zone { Zone }
import ./calendar { Service, ServiceTime, Weekly }
import ./spaces
import ./timetable { Headway, Timetable, Trip, Visit }

// The text of each of the files below that the folder has, by name.
pub type Files = Map<Text, Text>

pub table File   | is_required: Bool {
  agency         | true
  feed_info      | false
  stops          | true
  routes         | true
  calendar       | false
  calendar_dates | false
  trips          | true
  stop_times     | true
  frequencies    | false
}

pub fn File.file_name(self) -> Text { "{@name}.txt" }

pub data Invalid { reason: Text }

// A problem with one row, to which each_row adds the file and the line.
data BadRow { reason: Text }

const weekday_columns: [Str; 7] = [
  "monday", "tuesday", "wednesday", "thursday", "friday", "saturday", "sunday",
]

pub fn parse(files: Files) -> Timetable {
  local = read_zone(files)
  stop_names = read_names(files, :stops, "stop_id", ["stop_name"])
  route_names = read_names(files, :routes, "route_id", ["route_short_name", "route_long_name"])
  services = read_services(files)
  var trips = read_trips(files, route_names, services)
  read_visits(files, stop_names, edit trips)
  read_headways(files, edit trips)
  Timetable { edition: read_edition(files), zone: local, stop_names, services, trips }
}

fn read_zone(files: Files) -> Zone {
  var names = Set<Text>()
  each_row(files, :agency, row => names.add(required(row, "agency_timezone")))
  [name] = names.keys() else fail Invalid { reason: "agency.txt has to give one time zone" }
  tzdata.load(name) else fail Invalid { reason: "agency.txt has the unknown time zone {name}" }
}

fn read_edition(files: Files) -> Text? {
  var editions = List<Text>()
  each_row(files, :feed_info, row => {
    if optional(row, "feed_version") is some(edition) { editions.push_unique(edition) }
  })

  if editions.size > 1 {
    fail Invalid { reason: "feed_info.txt gives more than one edition" }
  }

  editions.pop()
}

// Maps each id to the first of its name columns that's filled in, or else to the id itself.
fn read_names(files: Files, file: File, id_column: Str, name_columns: [Str]) -> Map<Text, Text> {
  var names = Map<Text, Text>()
  each_row(files, file, row => {
    id = new_id(row, id_column, names)
    names[id] = name_columns.filter_map(column => optional(row, column)).first() else id
  })

  names
}

fn read_services(files: Files) -> Map<Text, Service> {
  var services = Map<Text, Service>()
  each_row(files, :calendar, row => {
    id = new_id(row, "service_id", services)
    var weekdays = [false; 7]
    for index, column in weekday_columns { weekdays[index] = flag(row, column, yes: "1", no: "0") }
    first = date(row, "start_date")
    last = date(row, "end_date")
    if last < first { fail bad_cell(row, "end_date", "is before start_date") }
    services[id] = Service { weekly: Weekly { weekdays, first, last } }
  })

  each_row(files, :calendar_dates, row => {
    edit service = services.get_or_insert(required(row, "service_id"), Service {})
    day = date(row, "date")
    if service.exceptions.has(day) { fail bad_cell(row, "date", "is repeated") }
    service.exceptions[day] = flag(row, "exception_type", yes: "1", no: "2")
  })

  services
}

fn read_trips(
  files: Files,
  route_names: Map<Text, Text>,
  services: Map<Text, Service>,
) -> Map<Text, Trip> {
  var trips = Map<Text, Trip>()
  each_row(files, :trips, row => {
    id = new_id(row, "trip_id", trips)
    trips[id] = Trip {
      route: route_names[known_id(row, "route_id", route_names)],
      headsign: optional(row, "trip_headsign"),
      service_id: known_id(row, "service_id", services),
    }
  })

  trips
}

fn read_visits(files: Files, stop_names: Map<Text, Text>, edit trips: Map<Text, Trip>) {
  each_row(files, :stop_times, row => {
    id = known_id(row, "trip_id", trips)
    arrival = optional_time(row, "arrival_time")
    departure = optional_time(row, "departure_time")
    either = arrival else departure

    // A visit with no time gets one from estimate_times, once its whole trip has been read.
    trips[id].visits.push(Visit {
      sequence: whole_number(row, "stop_sequence"),
      stop_id: known_id(row, "stop_id", stop_names),
      arrival: either else 0s,
      departure: departure else either else 0s,
      is_timed: either is not none,
      headsign: optional(row, "stop_headsign"),
      takes_riders: optional(row, "pickup_type") != "1",
    })
  })

  for id, edit trip in trips {
    trip.visits.sort_by_int(visit => visit.sequence)
    estimate_times(id, edit trip.visits)
    check_order(id, trip.visits)
  }
}

// Spaces the untimed visits evenly between the timed ones.
fn estimate_times(trip_id: Str, edit visits: [Visit]) {
  if visits.first()?.is_timed == false or visits.last()?.is_timed == false {
    fail bad_trip(trip_id, "needs times at its first and last stops")
  }

  var from = 0
  for to in 1..visits.size {
    if not visits[to].is_timed { continue }
    start = visits[from].departure
    travel = visits[to].arrival - start
    for between in from + 1..to {
      estimate = start + travel * (between - from) / (to - from)
      visits[between].arrival = estimate
      visits[between].departure = estimate
    }

    from = to
  }
}

fn check_order(trip_id: Str, visits: [Visit]) {
  for position, visit in visits {
    previous = visits.get(position - 1)
    if previous?.sequence == visit.sequence {
      fail bad_trip(trip_id, "repeats stop_sequence {visit.sequence}")
    }

    // This also catches a trip that goes on from 23:59 to 00:00, where it should say 24:00.
    if visit.departure < visit.arrival or (previous is some(it) and visit.arrival < it.departure) {
      fail bad_trip(trip_id, "goes back in time at stop_sequence {visit.sequence}")
    }
  }
}

fn bad_trip(trip_id: Str, problem: Str) -> Invalid {
  Invalid { reason: "stop_times.txt: trip {trip_id} {problem}" }
}

fn read_headways(files: Files, edit trips: Map<Text, Trip>) {
  each_row(files, :frequencies, row => {
    id = known_id(row, "trip_id", trips)
    start = service_time(row, "start_time")
    end = service_time(row, "end_time")
    if end < start { fail bad_cell(row, "end_time", "is before start_time") }

    interval = Duration.from_seconds(whole_number(row, "headway_secs"))
    if interval == 0s { fail bad_cell(row, "headway_secs", "is too short") }

    is_exact = optional(row, "exact_times") == "1"
    trips[id].headways.push(Headway { start, end, interval, is_exact })
  })
}

fn each_row(files: Files, file: File, handle: fn(csv.Reader) fails BadRow) {
  name = file.file_name()
  text = files.get(name) else {
    if file.is_required { fail Invalid { reason: "{name} is missing" } }
    return
  }

  {
    var rows = csv.named_reader(text, ',')
    rows.rename_columns(column => spaces.trim(column))
    while rows.next() {
      handle(rows) catch e {
        fail Invalid { reason: "{name}: line {rows.line}: {e.reason}" }
      }
    }
  } catch csv.ParseError(e) {
    fail Invalid { reason: "{name}: line {e.line}: {e.kind.message()}" }
  }
}

// Returns none for a cell that's blank, or whose column the file lacks.
fn optional(row: csv.Reader, column: Str) -> Str? { spaces.given_value(row.get(column)) }

fn required(row: csv.Reader, column: Str) -> Str {
  optional(row, column) else fail BadRow { reason: "{column} is missing" }
}

fn bad_cell(row: csv.Reader, column: Str, problem: Str) -> BadRow {
  BadRow { reason: "{column} {required(row, column)} {problem}" }
}

fn new_id<T>(row: csv.Reader, column: Str, known: Map<Text, T>) -> Text {
  id = required(row, column)
  if known.has(id) { fail bad_cell(row, column, "is repeated") }
  id
}

fn known_id<T>(row: csv.Reader, column: Str, known: Map<Text, T>) -> Text {
  id = required(row, column)
  if not known.has(id) { fail bad_cell(row, column, "is unknown") }
  id
}

fn flag(row: csv.Reader, column: Str, yes: Str, no: Str) -> Bool {
  cell = required(row, column)
  if cell != yes and cell != no { fail bad_cell(row, column, "isn't {yes} or {no}") }
  cell == yes
}

fn whole_number(row: csv.Reader, column: Str) -> u32 {
  number = required(row, column).parse_digits(10) else fail bad_cell(row, column, "isn't a number")
  u32.of(number) else fail bad_cell(row, column, "is too large")
}

fn date(row: csv.Reader, column: Str) -> Date {
  calendar.parse_date(required(row, column)) else fail bad_cell(row, column, "isn't YYYYMMDD")
}

fn service_time(row: csv.Reader, column: Str) -> ServiceTime {
  calendar.parse_time(required(row, column)) else fail bad_cell(row, column, "isn't HH:MM:SS")
}

fn optional_time(row: csv.Reader, column: Str) -> ServiceTime? {
  if optional(row, column) is none { none } else { service_time(row, column) }
}
