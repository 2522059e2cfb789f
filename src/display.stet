// Words the board for riders, in the timetable's own time zone.
import printf
import unicode
import zone { Zone }
import ./board { Departure, Query }
import ./forecast { Report, Status }
import ./timetable { Timetable, Trip }

pub fn render(city: Timetable, reports: [Report], query: Query, last_heard: Moment?) -> Text {
  require city.stop_names.has(query.stop_id)

  // Only a board with no rows names a bus, and not if it says when the timetable starts or ended.
  claim before next_bus_line(_, bus) {
    board.departures(city, reports, query).is_empty()
      and outside_dates(city, query.now) is none
      and board.next_bus(city, reports, query) == bus
  }

  date_and_time = day_and_time(city.zone, query.now)
  title = "{city.stop_names[query.stop_id]} ({query.stop_id}), {date_and_time}"
  feed_line = match last_heard {
    some(sent) => "Latest feed message: {clock_time(city.zone, sent, query.now)}"
    none => "No live data"
  }

  departures = board.departures(city, reports, query)
  body = if departures.is_empty() {
    empty_board(city, reports, query)
  } else {
    var rows: List<List<Text>> = [["Time", "Route", "To", "Status", "Notes"]]
    for departure in departures { rows.push(cells(city, query, departure)) }
    unicode.format_table(rows, [])
  }

  "{printf.replace_control_chars(title)}\n{feed_line}\n\n{body}"
}

fn empty_board(city: Timetable, reports: [Report], query: Query) -> Text {
  if outside_dates(city, query.now) is some(notice) { return "{notice}\n" }

  notice = "No departures through {clock_time(city.zone, query.until(), query.now)}.\n"
  bus = board.next_bus(city, reports, query) else return notice
  notice + next_bus_line(city, bus)
}

fn outside_dates(city: Timetable, now: Moment) -> Text? {
  today = city.zone.to_local(now).date
  match city.date_range() {
    some((first, _)) if today < first => "The timetable starts on {first}."
    some((_, last)) if today > last => "The timetable ended on {last}."
    else => none
  }
}

fn next_bus_line(city: Timetable, bus: Departure) -> Text {
  trip = city.trip(bus.run)
  leaves = day_and_time(city.zone, bus.time())
  to = city.destination(trip, bus.position)
  caveat = if is_approximate(trip, bus) { ", approximate" } else { "" }
  line = "Next bus: {leaves}, {trip.route} to {to} ({label(bus.status)}{caveat})"

  // As a table of one cell, the line has its names made safe to print just as a row's are.
  unicode.format_table([[line]], [])
}

fn cells(city: Timetable, query: Query, departure: Departure) -> List<Text> {
  claim result.size == 5
    and result[0] == clock_time(city.zone, departure.time(), query.now)
    and result[3] == label(departure.status)

  trip = city.trip(departure.run)
  var notes = timetable_notes(city, departure)
  if status_note(city.zone, trip, departure, query.now) is some(note) { notes.insert(0, note) }

  [
    clock_time(city.zone, departure.time(), query.now),
    trip.route,
    city.destination(trip, departure.position),
    label(departure.status),
    notes.join("; "),
  ]
}

pub table label(status: Status) -> Str {
  :scheduled or :stale(_) => "scheduled"
  :predicted(_)           => "predicted"
  :skipped(_)             => "SKIPPED"
  :canceled(_)            => "CANCELED"
}

// Only a live prediction is called one, and a bus that won't stop never passes as scheduled.
claim every status: Status {
  (label(status) == "predicted") == (status is :predicted(_))
    and (label(status) == "scheduled") == (status is :scheduled | :stale(_))
}

fn status_note(local: Zone, trip: Trip, departure: Departure, now: Moment) -> Text? {
  match departure.status {
    :scheduled => none
    :stale(as_of) => "no update since {clock_time(local, as_of, now)}"
    :predicted(_) if trip.picks_own_start(departure.run.shift) => none
    :predicted(_) => lateness(departure)
    :skipped(as_of) | :canceled(as_of) => "as of {clock_time(local, as_of, now)}"
  }
}

// Counts between the minutes that a clock shows, so that it adds up against a printed timetable.
fn lateness(departure: Departure) -> Text {
  minutes = (departure.time().round_down(1m) - departure.scheduled.round_down(1m)).seconds() / 60
  if minutes == 0 { return "on time" }
  if minutes > 0 { "{minutes} min late" } else { "{-minutes} min early" }
}

fn is_approximate(trip: Trip, departure: Departure) -> Bool {
  // Besides a blank time, it's only so for a slot or a bus with its own start, if unpredicted.
  claim if trip.allows_shift(departure.run.shift) {
    is_inexact = trip.allows_own_start(departure.run.shift)
      or any headway: Duration { trip.has_slot(departure.run.shift, headway) }
    result
      == (not trip.visits[departure.position].is_timed
        or (is_inexact and departure.status is not :predicted(_)))
  }

  is_firm = departure.status is :predicted(_) or trip.run_kind(departure.run.shift) == :exact
  not (trip.visits[departure.position].is_timed and is_firm)
}

fn timetable_notes(city: Timetable, departure: Departure) -> List<Text> {
  trip = city.trip(departure.run)
  visit = trip.visits[departure.position]

  var notes = List<Text>()
  if is_approximate(trip, departure) { notes.push("approximate") }
  if not departure.is_named
      and trip.run_kind(departure.run.shift) is some(:on_slot(headway) | :fixed_slot(headway)) {
    notes.push("every {headway.round_up(1m) / 1m} min")
  }

  if departure.position == trip.visits.size - 1 {
    notes.push("ends here")
  } else if not visit.takes_riders {
    notes.push("drop-off only")
  }

  day = departure.run.day
  if city.zone.to_local(departure.scheduled).date != day {
    notes.push(zone.format("%a service", day.start_of_day()))
  }

  notes
}

fn day_and_time(local: Zone, moment: Moment) -> Text { local.format("%a %F %H:%M", moment) }

// Seconds are dropped and never rounded up, so that nobody is told a time after the bus has left.
// The date is only given for a time that's so far off that it could be mistaken.
fn clock_time(local: Zone, moment: Moment, now: Moment) -> Text {
  local.format(if now - 12h < moment < now + 12h { "%H:%M" } else { "%F %H:%M" }, moment)
}
