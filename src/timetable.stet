// One edition of the timetable.
import time { Date }
import zone { Zone }
import ./calendar { Service, ServiceTime }

pub data Timetable {
  edition: Text?,
  zone: Zone,
  stop_names: Map<Text, Text>,
  services: Map<Text, Service>,
  trips: Map<Text, Trip>,
}

// The visits are in the order that the bus makes them. A stop may be visited more than once, so the
// rest of the program names a visit by its position in this list.
pub data Trip {
  route: Text,
  headsign: Text?,
  service_id: Text,
  visits: List<Visit> = [],
  headways: List<Headway> = [],
}

// A period in which a trip sets out again and again, from `start` until just before `end`. The
// visits of such a trip only give the time between its stops.
pub data Headway { start: ServiceTime, end: ServiceTime, interval: Interval, is_exact: Bool }

// The limit is the most that frequencies.txt can give.
pub type Interval = Duration where 0s < it <= 4_294_967_295s

// The times count from the start of the service day.
pub data Visit {
  sequence: u32,
  stop_id: Text,
  arrival: ServiceTime,
  departure: ServiceTime,
  is_timed: Bool = true,  // If not, the times are estimated from the visits on either side.
  headsign: Text? = none,
  takes_riders: Bool = true,
}

pub fn Timetable.runs_on(self, trip: Trip, day: Date) -> Bool {
  service = @services.get(trip.service_id) else panic("a trip's service is checked as it's read")
  service.runs_on(day)
}

// The earliest and the latest of the start dates, end dates and added dates, if there are any.
pub fn Timetable.date_range(self) -> (Date, Date)? {
  // A timetable is never said to be over, or not to have begun, on a day when a service runs.
  claim every _, service in @services {
    every day: Date {
      if service.runs_on(day) { result is some((first, last)) and first <= day <= last }
    }
  }

  var dates = List<Date>()
  for _, service in @services {
    invariant every id, done in @services {
      every day: Date {
        if not _rest.has(id) and done.runs_on(day) { calendar.is_within(day, dates) }
      }
    }

    dates.append(service.named_dates())
  }

  (try dates.min(), try dates.max())
}

pub fn Timetable.stop_name(self, visit: Visit) -> Str {
  @stop_names.get(visit.stop_id) else panic("a visit's stop is checked as it's read")
}

// Where the bus says that it's going, or failing that, the name of its last stop.
pub fn Timetable.destination(self, trip: Trip, position: Size) -> Text {
  require position < trip.visits.size

  if (trip.visits[position].headsign else trip.headsign) is some(sign) { return sign }
  @stop_name(trip.visits[trip.visits.size - 1])
}

// A trip on one service day, which is one journey by one bus. If the trip has headways, the
// shift is how much later than its listed times this run is.
pub data Run { trip_id: Text, day: Date, shift: Duration = 0s }

// The timetable has this run: the trip's service runs on that day, and the trip sets out then.
pub spec fn Timetable.has_run(self, run: Run) -> Bool {
  @trips.get(run.trip_id) is some(trip)
    and trip.has_shift(run.shift)
    and @services.get(trip.service_id) is some(service)
    and service.runs_on(run.day)
}

// The feed can name this run: it's one of the timetable's, or a bus of an inexact headway.
pub spec fn Timetable.allows_run(self, run: Run) -> Bool {
  @trips.get(run.trip_id) is some(trip)
    and trip.allows_shift(run.shift)
    and @services.get(trip.service_id) is some(service)
    and service.runs_on(run.day)
}

pub spec fn Trip.allows_shift(self, shift: Duration) -> Bool {
  @has_shift(shift) or @has_loose_shift(shift)
}

pub spec fn Trip.has_shift(self, shift: Duration) -> Bool {
  if @headways.is_empty() { return shift == 0s }
  first = @visits.first() else return false
  any headway in @headways { headway.has_start(first.departure + shift) }
}

spec fn Headway.has_start(self, start: Duration) -> Bool {
  @start <= start < @end and (start.micros() - @start.micros()) % @interval.micros() == 0
}

// The shift of each run that the trip makes in a service day.
pub fn Trip.shifts(self) -> List<Duration> {
  claim every shift: Duration { result.has(shift) == @has_shift(shift) }

  if @headways.is_empty() { return [0s] }
  first = @visits.first() else return []

  var shifts = List<Duration>()
  for headway in @headways {
    spec before = shifts
    var start: Duration = headway.start
    while start < headway.end {
      invariant start >= headway.end or headway.has_start(start)
      invariant every shift: Duration {
        shifts.has(shift)
          == (before.has(shift)
            or (headway.has_start(first.departure + shift) and first.departure + shift < start))
      }

      shifts.push(start - first.departure)
      start += headway.interval
    }
  }

  shifts
}

// The timetable promises this very start: the trip doesn't repeat, or an exact headway gives it.
pub fn Trip.is_exact(self, shift: Duration) -> Bool {
  require not @visits.is_empty()

  start = @visits[0].departure + shift
  @headways.is_empty() or @headways.any(headway => headway.is_exact and headway.gives(start))
}

// A slot is a start that an inexact headway gives. It stands for a bus that sets out about then.
// Where periods overlap, a start that an exact headway gives too isn't one.
pub spec fn Trip.has_slot(self, shift: Duration, interval: Duration) -> Bool {
  first = @visits.first() else return false
  giving = @headways.filter(headway => headway.has_start(first.departure + shift))
  giving.all(headway => not headway.is_exact and headway.interval <= interval)
    and giving.any(headway => headway.interval == interval)
}

// Returns none if this isn't a slot. If several periods give it, the longest headway counts.
pub fn Trip.slot_headway(self, shift: Duration) -> Duration? {
  claim every interval: Duration { (result == interval) == @has_slot(shift, interval) }

  start = (try @visits.first()).departure + shift
  giving = @headways.filter(headway => headway.gives(start))
  if giving.any(headway => headway.is_exact) { return none }
  (try giving.max_by(headway => headway.interval)).interval
}

// The slot is at most its own headway from a run with this shift.
pub spec fn Trip.is_near_slot(self, slot: Duration, shift: Duration) -> Bool {
  any interval: Duration {
    @has_slot(slot, interval) and (slot - shift).abs() <= interval
  }
}

// The shifts of those slots. One that two periods give may be listed twice.
pub fn Trip.slots_near(self, shift: Duration) -> List<Duration> {
  claim every slot: Duration { result.has(slot) == @is_near_slot(slot, shift) }

  first = @visits.first() else return []
  var slots = List<Duration>()
  for at, headway in @headways {
    invariant every slot: Duration {
      slots.has(slot) == any done in @headways[..at] {
        not done.is_exact
          and done.has_start(first.departure + slot)
          and (slot - shift).abs() <= done.interval
      }
    }

    if headway.is_exact { continue }
    slots.append(headway.starts_near(first.departure + shift).map(start => start - first.departure))
  }

  prove every slot in slots {
    if @slot_headway(slot) is some(interval) {
      @has_slot(slot, interval) and (slot - shift).abs() <= interval
    }
  }

  slots.filter(slot => @slot_headway(slot) is not none)
}

// A run with this shift would be a bus of an inexact headway, which picks its own start time.
pub spec fn Trip.has_loose_shift(self, shift: Duration) -> Bool {
  not @is_in_exact_period(shift) and any slot: Duration { @is_near_slot(slot, shift) }
}

pub fn Trip.is_loose(self, shift: Duration) -> Bool {
  claim result == @has_loose_shift(shift)

  not @is_in_exact_period(shift) and not @slots_near(shift).is_empty()
}

pub fn Trip.is_in_exact_period(self, shift: Duration) -> Bool {
  first = @visits.first() else return false
  @headways.any(headway => headway.is_exact and headway.covers(first.departure + shift))
}

// The period's starts that are at most one headway from this time.
fn Headway.starts_near(self, time: Duration) -> List<Duration> {
  claim every start: Duration {
    result.has(start) == (@has_start(start) and (start - time).abs() <= @interval)
  }

  latest = @start + (time - @start).round_down(@interval)
  [latest - @interval, latest, latest + @interval].filter(
    start => @gives(start) and (start - time).abs() <= @interval
  )
}

fn Headway.covers(self, start: Duration) -> Bool { @start <= start < @end }

fn Headway.gives(self, start: Duration) -> Bool {
  claim result == @has_start(start)

  @covers(start) and (start - @start).micros() % @interval.micros() == 0
}

pub fn Timetable.trip(self, run: Run) -> read Trip {
  @trips.get(run.trip_id) else panic("a run is made from one of the timetable's trips")
}

// The moment from which the times of a run's visits count.
pub fn Timetable.origin(self, run: Run) -> Moment {
  claim result == @origin_of(run)

  calendar.day_start(@zone, run.day) + run.shift
}

// Claims use this in place of `origin`, so that a slip there doesn't change them too.
pub spec fn Timetable.origin_of(self, run: Run) -> Moment {
  calendar.day_start(@zone, run.day) + run.shift
}

pub fn Trip.calls_at(self, stop_id: Str) -> Bool { @visits.any(visit => visit.stop_id == stop_id) }
