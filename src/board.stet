// Chooses the departures that a stop's board shows.
import ./calendar
import ./forecast { Report, Status }
import ./timetable { Run, Timetable }

pub data Query { stop_id: Text, now: Moment, window: Duration, stale_after: Duration }

pub fn Query.until(self) -> Moment { @now + @window }
pub fn Query.fresh_since(self) -> Moment { @now - @stale_after }

// One visit of one run. The position is the visit's place in its trip.
pub data Departure { run: Run, position: Size, scheduled: Moment, status: Status }

pub fn Departure.time(self) -> Moment {
  if @status is :predicted(delay) { @scheduled + delay } else { @scheduled }
}

// Lists the departures from now to the end of the window, both included, with the soonest first.
pub fn departures(city: Timetable, reports: [Report], query: Query) -> List<Departure> {
  claim every shown in result {
    query.now <= shown.time() <= query.now + query.window
      and shown.status == forecast.status(
        reports.filter(report => report.run == shown.run),
        shown.run,
        shown.position,
        query.now - query.stale_after,
      )
  }

  // A time that isn't the timetable's always has a fresh report on that same run behind it.
  claim every shown in result {
    shown.time() == shown.scheduled
      or (shown.status is :predicted(delay) and any report in reports {
        report.run == shown.run
          and report.as_of >= query.now - query.stale_after
          and forecast.carries(report, delay, shown.position)
          and shown.time() == shown.scheduled + delay
      })
  }

  // Searching all of the reports for every run would take quadratic time at a busy stop.
  by_run = reports.group_by(report => report.run)

  // A delay can bring in a run that the timetable has far outside the window.
  var runs = scheduled_runs(city, query)
  runs.extend(by_run.keys())

  var found = List<Departure>()
  for run in runs {
    own: [Report] = by_run.get(run) else []
    for position, visit in city.trip(run).visits {
      if visit.stop_id != query.stop_id { continue }
      departure = Departure {
        run,
        position,
        scheduled: city.origin(run) + visit.departure,
        status: forecast.status(own, run, position, query.fresh_since()),
      }

      if query.now <= departure.time() <= query.until() { found.push(departure) }
    }
  }

  found.sort_by(it => (it.time(), it.run.trip_id[..], it.scheduled, it.position))
  found
}

// Includes every run that the timetable has at the stop during the window, however many days ago
// its service began.
fn scheduled_runs(city: Timetable, query: Query) -> Set<Run> {
  var runs = Set<Run>()
  for trip_id, trip in city.trips {
    for visit in trip.visits {
      if visit.stop_id != query.stop_id { continue }
      for shift in trip.shifts() {
        offset = shift + visit.departure
        for day in calendar.days_starting_around(query.now - offset, query.until() - offset) {
          if city.runs_on(trip, day) { runs.add(Run { trip_id, day, shift }) }
        }
      }
    }
  }

  runs
}
