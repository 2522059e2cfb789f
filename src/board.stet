// Chooses the departures that a stop's board shows.
import ./calendar
import ./forecast { Report, Status }
import ./pairing
import ./timetable { Run, Timetable, Trip, Visit }

// How far ahead to look for the next bus.
const week = 168h

pub data Query { stop_id: Text, now: Moment, window: Duration, stale_after: Duration }

pub fn Query.until(self) -> Moment { @now + @window }
pub fn Query.fresh_since(self) -> Moment { @now - @stale_after }

// One visit of one run. The position is the visit's place in its trip.
pub data Departure {
  run: Run,
  position: Size,
  scheduled: Moment,
  status: Status,
  is_named: Bool,  // An update on the run stands, though it may say nothing of this visit.
}

pub fn Departure.time(self) -> Moment {
  claim result == match @status {
    :predicted(delay) => @scheduled + delay
    :scheduled | :stale(_) | :skipped(_) | :canceled(_) => @scheduled
  }

  if @status is :predicted(delay) { @scheduled + delay } else { @scheduled }
}

// Lists the departures from now to the end of the window, both included, with the soonest first. A
// late bus that's shown at its scheduled time stays through its last predicted time.
pub fn departures(city: Timetable, reports: [Report], query: Query) -> List<Departure> {
  spec hidden = pairing.taken_slots(city, reports.map(report => report.run))

  // Each row is a real visit to this stop, with the status that its own run's reports give it.
  claim every shown in result {
    is_listed(city, reports, hidden, shown.run)
      and belongs(city, reports_on(reports, shown.run), query, shown)
  }

  // No bus is left off the board, however long ago its service day began.
  claim every due: Departure {
    if calendar.is_realistic(city.zone)
        and is_listed(city, reports, hidden, due.run)
        and belongs(city, reports_on(reports, due.run), query, due) {
      result.has(due)
    }
  }

  claim has_no_repeats(result)
  claim every later in 1..result.size { result[later - 1].time() <= result[later].time() }

  // A time that isn't the timetable's always has a fresh report on that same run behind it.
  claim every shown in result {
    shown.time() == shown.scheduled
      or (shown.status is :predicted(delay) and any report in reports {
        report.run == shown.run
          and report.as_of >= query.now - query.stale_after
          and forecast.carries(report, delay, shown.position)
          and shown.time() == shown.scheduled + delay
      })
  }

  // No slot is shown while a bus within its headway has taken none.
  claim every shown in result {
    every report in reports {
      if not shown.is_named and pairing.may_take(city, report.run, shown.run) {
        any _, bus in hidden { bus == report.run }
      }
    }
  }

  // Searching all of the reports for every run would take quadratic time at a busy stop.
  by_run = reports.group_by(report => report.run)

  var runs = scheduled_runs(city, query)
  taken = pairing.taken_slots(city, reports.map(report => report.run))
  runs.retain(run => not taken.has(run))

  // A delay can bring in a run that the timetable has far outside the window, and a bus of an
  // inexact headway may not be in the timetable at all.
  runs.extend(by_run.keys())
  prove every run in runs { is_listed(city, reports, hidden, run) }
  prove every due: Departure {
    if calendar.is_realistic(city.zone)
        and is_listed(city, reports, hidden, due.run)
        and belongs(city, reports_on(reports, due.run), query, due) {
      runs.has(due.run)
    }
  } by {
    cases by_run.has(due.run)
  }

  var found = List<Departure>()
  for run in runs {
    invariant every shown in found {
      runs.has(shown.run)
        and not _rest.has(shown.run)
        and belongs(city, reports_on(reports, shown.run), query, shown)
    }

    invariant every due: Departure {
      if runs.has(due.run)
          and not _rest.has(due.run)
          and belongs(city, reports_on(reports, due.run), query, due) {
        found.has(due)
      }
    }

    invariant has_no_repeats(found)

    own: [Report] = by_run.get(run) else []
    prove identical(own, reports_on(reports, run))
    found.append(departures_of(city, run, own, query))
  }

  found.sort_by(it => (it.time(), it.run.trip_id[..], it.scheduled, it.position))
  found
}

// What the feed says of other buses never adds, changes or removes a row of one that it names.
pub proof fn named_bus_stands_alone(
  city: Timetable,
  one: [Report],
  other: [Report],
  query: Query,
  row: Departure,
) {
  require calendar.is_realistic(city.zone)
  require identical(reports_on(one, row.run), reports_on(other, row.run))
  claim if departures(city, one, query) returns rows
      and departures(city, other, query) returns other_rows
      and row.is_named {
    rows.has(row) == other_rows.has(row)
  }
}

// The first row of a week's board that a rider can get on, whatever the query's own window is.
pub fn next_bus(city: Timetable, reports: [Report], query: Query) -> Departure? {
  spec hidden = pairing.taken_slots(city, reports.map(report => report.run))
  spec week_ahead = Query { ..query, window: 168h }

  claim if result is some(bus) {
    is_listed(city, reports, hidden, bus.run)
      and belongs(city, reports_on(reports, bus.run), week_ahead, bus)
      and picks_up(city, bus)
  }

  // A rider who comes back at that time has missed no bus, and one is named if there is one.
  claim every due: Departure {
    if calendar.is_realistic(city.zone)
        and is_listed(city, reports, hidden, due.run)
        and belongs(city, reports_on(reports, due.run), week_ahead, due)
        and picks_up(city, due) {
      result is some(bus) and bus.time() <= due.time()
    }
  }

  rows = departures(city, reports, Query { ..query, window: week })
  rows.first_where(row => can_board(city, row))
}

// Any window that reaches the next bus has that very row, and so the same time and status.
pub proof fn next_bus_is_on_the_board(
  city: Timetable,
  reports: [Report],
  query: Query,
  window: Duration,
) {
  require calendar.is_realistic(city.zone)
  claim if next_bus(city, reports, query) returns some(bus)
      and departures(city, reports, Query { ..query, window }) returns rows
      and bus.time() <= query.now + window {
    rows.has(bus)
  }
}

// The bus stops, takes riders and goes on to another stop.
spec fn picks_up(city: Timetable, departure: Departure) -> Bool {
  departure.status is not :skipped(_) | :canceled(_)
    and city.trips.get(departure.run.trip_id) is some(trip)
    and trip.visits.get(departure.position) is some(visit)
    and visit.takes_riders
    and trip.visits.get(departure.position + 1) is not none
}

fn can_board(city: Timetable, departure: Departure) -> Bool {
  visits = city.trip(departure.run).visits
  departure.status is :scheduled | :stale(_) | :predicted(_)
    and departure.position < visits.size - 1
    and visits[departure.position].takes_riders
}

// The feed names the run, or the timetable has it and no bus has taken its place.
spec fn is_listed(city: Timetable, reports: [Report], taken: Map<Run, Run>, run: Run) -> Bool {
  (city.has_run(run) and not taken.has(run)) or any report in reports { report.run == run }
}

spec fn reports_on(reports: [Report], run: Run) -> [Report] {
  reports.filter(report => report.run == run)
}

// The board should have this row, given the reports on its run.
spec fn belongs(city: Timetable, own: [Report], query: Query, due: Departure) -> Bool {
  is_timetabled(city, query.stop_id, due)
    and is_awaited(own, query.now, due)
    and due.time() <= query.now + query.window
    and due.status == forecast.status(own, due.run, due.position, query.now - query.stale_after)
    and due.is_named == (own.size > 0)
}

// The time that's shown hasn't passed, or the last one that was predicted hasn't.
spec fn is_awaited(own: [Report], now: Moment, due: Departure) -> Bool {
  now <= due.time() or any delay: Duration {
    forecast.is_last_delay(delay, own, due.run, due.position) and now <= due.scheduled + delay
  }
}

// The departure is a visit to the stop, and its scheduled time counts from its own service day.
spec fn is_timetabled(city: Timetable, stop_id: Str, departure: Departure) -> Bool {
  run = departure.run
  city.trips.get(run.trip_id) is some(trip)
    and trip.visits.get(departure.position) is some(visit)
    and visit.stop_id == stop_id
    and departure.scheduled == city.origin_of(run) + visit.departure
}

spec fn has_no_repeats(rows: [Departure]) -> Bool {
  every later in 0..rows.size {
    every earlier in 0..later {
      rows[earlier].run != rows[later].run or rows[earlier].position != rows[later].position
    }
  }
}

fn departures_of(city: Timetable, run: Run, own: [Report], query: Query) -> List<Departure> {
  claim every shown in result { shown.run == run and belongs(city, own, query, shown) }
  claim every due: Departure {
    if due.run == run and belongs(city, own, query, due) { result.has(due) }
  }

  claim has_no_repeats(result)

  var found = List<Departure>()
  for position, visit in city.trip(run).visits {
    invariant every shown in found {
      shown.run == run and shown.position < position and belongs(city, own, query, shown)
    }

    invariant every due: Departure {
      if due.run == run and due.position < position and belongs(city, own, query, due) {
        found.has(due)
      }
    }

    if visit.stop_id != query.stop_id { continue }
    departure = Departure {
      run,
      position,
      scheduled: city.origin(run) + visit.departure,
      status: forecast.status(own, run, position, query.fresh_since()),
      is_named: not own.is_empty(),
    }

    if departure.time() <= query.until() and not has_passed(departure, own, query.now) {
      found.push(departure)
    }
  }

  found
}

fn has_passed(departure: Departure, own: [Report], now: Moment) -> Bool {
  claim result == not is_awaited(own, now, departure)

  if now <= departure.time() { return false }
  delay = forecast.last_delay(own, departure.run, departure.position) else return true
  departure.scheduled + delay < now
}

// Includes every run that the timetable has at the stop during the window, however many days ago
// its service began.
fn scheduled_runs(city: Timetable, query: Query) -> Set<Run> {
  claim every run in result { city.has_run(run) }
  claim every due: Departure {
    if is_scheduled(city, query, due) { result.has(due.run) }
  }

  var runs = Set<Run>()
  for trip_id, trip in city.trips {
    invariant every due: Departure {
      if is_scheduled(city, query, due) and not _rest.has(due.run.trip_id) { runs.has(due.run) }
    }

    spec before = runs
    for position, visit in trip.visits {
      invariant every run in runs { city.has_run(run) }
      invariant every run in before { runs.has(run) }
      invariant every due: Departure {
        if is_scheduled(city, query, due)
            and due.run.trip_id == trip_id
            and due.position < position {
          runs.has(due.run)
        }
      }

      if visit.stop_id != query.stop_id { continue }
      runs.extend(runs_around(city, trip_id, trip, visit, query))
    }
  }

  runs
}

spec fn is_scheduled(city: Timetable, query: Query, due: Departure) -> Bool {
  calendar.is_realistic(city.zone)
    and city.has_run(due.run)
    and is_timetabled(city, query.stop_id, due)
    and query.now <= due.scheduled <= query.now + query.window
}

// The trip's runs that make this visit during the window, and a few on either side.
fn runs_around(city: Timetable, trip_id: Str, trip: Trip, visit: Visit, query: Query) -> List<Run> {
  proved require identical(city.trips.get(trip_id), some(trip))
  claim every run in result { city.has_run(run) }
  claim every run: Run {
    if run.trip_id == trip_id and city.has_run(run) and leaves_in_window(city, run, visit, query) {
      result.has(run)
    }
  }

  var runs = List<Run>()
  shifts = trip.shifts()
  for at, shift in shifts {
    invariant every run: Run {
      if run.trip_id == trip_id
          and city.has_run(run)
          and leaves_in_window(city, run, visit, query)
          and shifts[..at].has(run.shift) {
        runs.has(run)
      }
    }

    offset = shift + visit.departure
    days = calendar.days_starting_around(query.now - offset, query.until() - offset)
    prove trip.has_shift(shift)
    prove every run: Run {
      if run.shift == shift and leaves_in_window(city, run, visit, query) { days.has(run.day) }
    }

    spec before = runs
    for done, day in days {
      invariant every run in runs { city.has_run(run) }
      invariant every run in before { runs.has(run) }
      invariant every earlier in days[..done] {
        run = Run { trip_id, day: earlier, shift }
        if city.has_run(run) { runs.has(run) }
      }

      if city.runs_on(trip, day) { runs.push(Run { trip_id, day, shift }) }
    }
  }

  runs
}

spec fn leaves_in_window(city: Timetable, run: Run, visit: Visit, query: Query) -> Bool {
  leaves = city.origin_of(run) + visit.departure
  calendar.is_realistic(city.zone) and query.now <= leaves <= query.now + query.window
}
