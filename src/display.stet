// Words the board for riders, in the timetable's own time zone.
import printf
import unicode
import zone { Zone }
import ./board { Departure, Query }
import ./timetable { Timetable }

pub fn render(city: Timetable, query: Query, departures: [Departure]) -> Text {
  require city.stop_names.has(query.stop_id)

  date_and_time = city.zone.format("%a %F %H:%M", query.now)
  title = "{city.stop_names[query.stop_id]} ({query.stop_id}), {date_and_time}"
  body = if departures.is_empty() {
    "No departures through {clock_time(city.zone, query.until(), query.now)}.\n"
  } else {
    var rows: List<List<Text>> = [["Time", "Route", "To", "Status", "Notes"]]
    for departure in departures { rows.push(cells(city, query, departure)) }
    unicode.format_table(rows, [])
  }

  "{printf.replace_control_chars(title)}\n\n{body}"
}

fn cells(city: Timetable, query: Query, departure: Departure) -> List<Text> {
  trip = city.trip(departure.run)
  [
    clock_time(city.zone, departure.scheduled, query.now),
    trip.route,
    city.destination(trip, departure.position),
    "scheduled",
    timetable_notes(city, departure).join("; "),
  ]
}

fn timetable_notes(city: Timetable, departure: Departure) -> List<Text> {
  visits = city.trip(departure.run).visits
  var notes = List<Text>()
  if departure.position == visits.size - 1 {
    notes.push("ends here")
  } else if not visits[departure.position].takes_riders {
    notes.push("drop-off only")
  }

  day = departure.run.day
  if city.zone.to_local(departure.scheduled).date != day {
    notes.push(zone.format("%a service", day.start_of_day()))
  }

  notes
}

// Seconds are dropped and never rounded up, so that nobody is told a time after the bus has left.
// The date is only given for a time that's so far off that it could be mistaken.
fn clock_time(local: Zone, moment: Moment, now: Moment) -> Text {
  local.format(if now - 12h < moment < now + 12h { "%H:%M" } else { "%F %H:%M" }, moment)
}
