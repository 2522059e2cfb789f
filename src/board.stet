// Chooses the departures that a stop's board shows.
import ./calendar
import ./timetable { Run, Timetable }

pub data Query { stop_id: Text, now: Moment, window: Duration }

pub fn Query.until(self) -> Moment { @now + @window }

// One visit of one run. The position is the visit's place in its trip.
pub data Departure { run: Run, position: Size, scheduled: Moment }

// Lists the departures from now to the end of the window, both included, with the soonest first.
pub fn departures(city: Timetable, query: Query) -> List<Departure> {
  var found = List<Departure>()
  for run in scheduled_runs(city, query) {
    for position, visit in city.trip(run).visits {
      if visit.stop_id != query.stop_id { continue }
      departure = Departure { run, position, scheduled: city.origin(run) + visit.departure }
      if query.now <= departure.scheduled <= query.until() { found.push(departure) }
    }
  }

  found.sort_by(each => (each.scheduled, each.run.trip_id[..], each.position))
  found
}

// Includes every run that the timetable has at the stop during the window, however many days ago
// its service began.
fn scheduled_runs(city: Timetable, query: Query) -> Set<Run> {
  var runs = Set<Run>()
  for trip_id, trip in city.trips {
    for visit in trip.visits {
      if visit.stop_id != query.stop_id { continue }
      offset = visit.departure
      for day in calendar.days_starting_around(query.now - offset, query.until() - offset) {
        if city.runs_on(trip, day) { runs.add(Run { trip_id, day }) }
      }
    }
  }

  runs
}
