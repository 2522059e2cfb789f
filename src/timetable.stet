// One edition of the timetable.
part headways

import time { Date }
import zone { Zone }
import ./calendar { Service, ServiceTime }

pub data Timetable {
  edition: Text?,
  zone: Zone,
  stop_names: Map<Text, Text>,
  services: Map<Text, Service>,
  trips: Map<Text, Trip>,
}

// The visits are in the order that the bus makes them. A stop may be visited more than once, so the
// rest of the program names a visit by its position in this list.
pub data Trip {
  route: Text,
  headsign: Text?,
  service_id: Text,
  visits: List<Visit> = [],
  headways: List<Headway> = [],
}

// The times count from the start of the service day.
pub data Visit {
  sequence: u32,
  stop_id: Text,
  arrival: ServiceTime,
  departure: ServiceTime,
  is_timed: Bool = true,  // If not, the times are estimated from the visits on either side.
  headsign: Text? = none,
  takes_riders: Bool = true,
}

// A trip on one service day, which is one journey by one bus. If the trip has headways, the
// shift is how much later than its listed times this run is.
pub data Run { trip_id: Text, day: Date, shift: Duration = 0s }

pub fn Trip.calls_at(self, stop_id: Str) -> Bool { @visits.any(visit => visit.stop_id == stop_id) }

pub fn Timetable.trip(self, run: Run) -> read Trip {
  @trips.get(run.trip_id) else panic("a run is made from one of the timetable's trips")
}

// The moment from which the times of a run's visits count.
pub fn Timetable.origin(self, run: Run) -> Moment {
  claim result == @origin_of(run)

  calendar.day_start(@zone, run.day) + run.shift
}

pub fn Timetable.runs_on(self, trip: Trip, day: Date) -> Bool {
  service = @services.get(trip.service_id) else panic("a trip's service is checked as it's read")
  service.runs_on(day)
}

// The earliest and the latest of the start dates, end dates and added dates, if there are any.
pub fn Timetable.date_range(self) -> (Date, Date)? {
  // A timetable is never said to be over, or not to have begun, on a day when a service runs.
  claim every _, service in @services {
    every day: Date {
      if service.runs_on(day) { result is some((first, last)) and first <= day <= last }
    }
  }

  var dates = List<Date>()
  for _, service in @services {
    invariant every id, done in @services {
      every day: Date {
        if not _rest.has(id) and done.runs_on(day) { calendar.is_within(day, dates) }
      }
    }

    dates.append(service.named_dates())
  }

  (try dates.min(), try dates.max())
}

pub fn Timetable.stop_name(self, visit: Visit) -> Str {
  @stop_names.get(visit.stop_id) else panic("a visit's stop is checked as it's read")
}

// Where the bus says that it's going, or failing that, the name of its last stop.
pub fn Timetable.destination(self, trip: Trip, position: Size) -> Text {
  require position < trip.visits.size

  if (trip.visits[position].headsign else trip.headsign) is some(sign) { return sign }
  @stop_name(trip.visits[trip.visits.size - 1])
}

// The terms of the claims, which are kept apart from the code that they describe.

// The timetable has this run: the trip's service runs on that day, and the trip sets out then.
pub spec fn Timetable.has_run(self, run: Run) -> Bool {
  @trips.get(run.trip_id) is some(trip)
    and trip.has_shift(run.shift)
    and @services.get(trip.service_id) is some(service)
    and service.runs_on(run.day)
}

// The feed can name this run: it's one of the timetable's, or a bus of an inexact headway.
pub spec fn Timetable.allows_run(self, run: Run) -> Bool {
  @trips.get(run.trip_id) is some(trip)
    and trip.allows_shift(run.shift)
    and @services.get(trip.service_id) is some(service)
    and service.runs_on(run.day)
}

pub spec fn Timetable.origin_of(self, run: Run) -> Moment {
  calendar.day_start(@zone, run.day) + run.shift
}
