// The terms in which matching's claims are stated. None of this runs, and it calls none of the code
// that it describes, apart from `reschedule`, which has its own claims. Keep it that way, or one
// slip would change both.
part of matching

// What a report says.

// The report is on a run that the update could mean, and says what the update does of each stop.
pub spec fn is_source_of(report: Report, city: Timetable, given: TripUpdate, sent: Moment) -> Bool {
  meant = as_meant(city, given)
  could_mean(city, meant, report.as_of, report.run) and is_report_of(report, city, meant, sent)
}

spec fn is_usable(city: Timetable, update: TripUpdate, sent: Moment) -> Bool {
  update.relationship is :scheduled | :canceled | :deleted and any run: Run {
    is_meant(city, update, sent, run)
      and city.trips.get(run.trip_id) is some(trip)
      and (fits_run(update, trip.visits, city.origin_of(run))
        or any visit in trip.visits { clearly_skips(stops_in_force(update), trip.visits, visit) })
  }
}

// The report says what the update does, or if that doesn't fit, only what it clearly skips. Clock
// times count against the run's own times, which for a trip that repeats are later than those
// listed.
spec fn is_report_of(report: Report, city: Timetable, update: TripUpdate, sent: Moment) -> Bool {
  trip = city.trips.get(report.run.trip_id) else return false
  origin = city.origin_of(report.run)
  stops = stops_in_force(update)
  report.as_of == measured_at(update, sent)
    and report.is_canceled == (update.relationship is :canceled | :deleted)
    and if fits_run(update, trip.visits, origin) {
      report.misfit is none
        and report.trip_delay == update.delay.map(seconds => seconds * 1s)
        and are_marks_of(report.marks, stops, trip.visits, origin)
    } else {
      report.misfit is not none
        and report.trip_delay is none
        and are_skips_of(report.marks, stops, trip.visits)
    }
}

spec fn measured_at(update: TripUpdate, sent: Moment) -> Moment {
  if update.timestamp?.instant() is some(own) and own.moment() < sent { own.moment() } else { sent }
}

spec fn stops_in_force(update: TripUpdate) -> [StopUpdate] {
  if update.relationship is :scheduled { update.stops } else { [] }
}

// Which updates count as scheduled.

spec fn as_meant(city: Timetable, given: TripUpdate) -> TripUpdate {
  reschedule(city, given) else given
}

spec fn has_own_start(city: Timetable, update: TripUpdate) -> Bool {
  update.trip_id is some(id) and city.trips.get(id) is some(trip) and any shift: Duration {
    trip.allows_own_start(shift) and sets_out_at(trip, shift, update.start_time)
  }
}

// All that was unscheduled is scheduled, and nothing else has changed.
spec fn is_rescheduled(after: TripUpdate, before: TripUpdate) -> Bool {
  after == TripUpdate { ..before, relationship: after.relationship, stops: after.stops }
    and after.relationship
      == if before.relationship is :unscheduled { :scheduled } else { before.relationship }
    and after.stops.size == before.stops.size
    and every at, stop in before.stops {
      relationship = if stop.relationship is :unscheduled { :scheduled } else { stop.relationship }
      after.stops[at] == StopUpdate { ..stop, relationship }
    }
}

// Which run an update means.

// Of the runs that the update could mean, this is the nearest.
spec fn is_meant(city: Timetable, update: TripUpdate, sent: Moment, run: Run) -> Bool {
  as_of = measured_at(update, sent)
  could_mean(city, update, as_of, run) and is_nearest(city, update, as_of, run)
}

// The timetable allows the run, and it has the update's trip, its day and, if the trip repeats, its
// start time. The service day that an update names is the one that it gets, whatever the clock
// says.
spec fn could_mean(city: Timetable, update: TripUpdate, as_of: Moment, run: Run) -> Bool {
  trip = city.trips.get(run.trip_id) else return false
  update.trip_id == run.trip_id
    and city.allows_run(run)
    and sets_out_at(trip, run.shift, update.start_time)
    and match update.start_date {
      some(text) => calendar.parse_date(text) == run.day
      none => is_in_reach(city, trip, run, as_of, stops_in_force(update))
    }
}

spec fn sets_out_at(trip: Trip, shift: Duration, start_time: Str?) -> Bool {
  trip.headways.is_empty()
    or (start_time is some(text)
      and trip.visits.first() is some(first)
      and calendar.parse_time(text) == first.departure + shift)
}

spec fn is_in_reach(
  city: Timetable,
  trip: Trip,
  run: Run,
  as_of: Moment,
  stops: [StopUpdate],
) -> Bool {
  not trip.visits.is_empty()
    and city.services.get(trip.service_id) is some(service)
    and service.runs_on(run.day)
    and time_away(city, trip, run, as_of) <= 12h
    and are_times_in_reach(stops, trip.visits, city.origin_of(run))
}

// No clock time that counts is too far off for the run.
spec fn are_times_in_reach(stops: [StopUpdate], visits: [Visit], origin: Moment) -> Bool {
  every stop in stops {
    every visit in visits {
      if names(stop, visit) and is_clock_timed(stop) { is_believable(stop, visit, origin) }
    }
  }
}

// How long it is until the run sets out, or since it ended. It's zero while the run is under way.
spec fn time_away(city: Timetable, trip: Trip, run: Run, as_of: Moment) -> Duration {
  (some(first), some(last)) = (trip.visits.first(), trip.visits.last()) else return 0s
  origin = city.origin_of(run)
  max(max(origin + first.departure - as_of, as_of - (origin + last.arrival)), 0s)
}

// No other run that the update could mean is nearer, or as near and earlier.
spec fn is_nearest(city: Timetable, update: TripUpdate, as_of: Moment, run: Run) -> Bool {
  trip = city.trips.get(run.trip_id) else return false
  every other: Run {
    if could_mean(city, update, as_of, other) {
      (time_away(city, trip, run, as_of), run.day)
        <= (time_away(city, trip, other, as_of), other.day)
    }
  }
}

// Whether an update fits its run.

// The stops are clear, and no delay that counts is over 12 hours.
spec fn fits_run(update: TripUpdate, visits: [Visit], origin: Moment) -> Bool {
  stops = stops_in_force(update)
  are_clear(stops, visits)
    and are_believable(stops, visits, origin)
    and is_trip_delay_believable(update, visits)
}

// Each stop is of a known kind and can mean only one visit, and no visit is given twice.
spec fn are_clear(stops: [StopUpdate], visits: [Visit]) -> Bool {
  every at, stop in stops {
    stop.relationship is :scheduled | :skipped | :no_data
      and visits.count(visit => names(stop, visit)) == 1
      and every earlier in 0..at {
        every visit in visits { not (names(stop, visit) and names(stops[earlier], visit)) }
      }
  }
}

spec fn are_believable(stops: [StopUpdate], visits: [Visit], origin: Moment) -> Bool {
  every stop in stops {
    every visit in visits {
      if names(stop, visit) { is_believable(stop, visit, origin) }
    }
  }
}

// It doesn't count if the trip is canceled, or its first stop overrides it.
spec fn is_trip_delay_believable(update: TripUpdate, visits: [Visit]) -> Bool {
  (some(seconds), some(first)) = (update.delay, visits.first()) else return true
  (seconds * 1s).abs() <= 12h
    or update.relationship is not :scheduled
    or any stop in update.stops { names(stop, first) and ends_delay(stop) }
}

spec fn ends_delay(stop: StopUpdate) -> Bool {
  stop.relationship is :no_data
    or (stop.relationship is :scheduled and (is_timed(stop.departure) or is_timed(stop.arrival)))
}

// Which marks an update gives.

// A visit that's named has the mark that its stop gives it, and the others are silent.
spec fn are_marks_of(marks: [Mark], stops: [StopUpdate], visits: [Visit], origin: Moment) -> Bool {
  marks.size == visits.size and every position, visit in visits {
    (marks[position] is :silent or any stop in stops { names(stop, visit) })
      and every stop in stops {
        if names(stop, visit) { is_mark_of(marks[position], position, stop, visit, origin) }
      }
  }
}

// At the first stop, an early arrival with no departure counts as on time.
spec fn is_mark_of(
  mark: Mark,
  position: Int,
  stop: StopUpdate,
  visit: Visit,
  origin: Moment,
) -> Bool {
  must_wait = position == 0 and not is_timed(stop.departure)
  match mark {
    :silent => false
    :skipped => stop.relationship is :skipped
    :no_data => stop.relationship is :no_data
    :served => stop.relationship is :scheduled and not is_timed(event_in_force(stop))
    :delayed(delay) => stop.relationship is :scheduled
      and micros_late(stop, visit, origin) is some(late)
      and delay.micros() == if must_wait { max(late, 0) } else { late }
  }
}

spec fn are_skips_of(marks: [Mark], stops: [StopUpdate], visits: [Visit]) -> Bool {
  marks.size == visits.size and every position, visit in visits {
    marks[position] == if clearly_skips(stops, visits, visit) { :skipped } else { :silent }
  }
}

// One of the stops skips this visit, and can mean no other.
spec fn clearly_skips(stops: [StopUpdate], visits: [Visit], visit: Visit) -> Bool {
  any stop in stops {
    stop.relationship is :skipped
      and names(stop, visit)
      and visits.count(other => names(stop, other)) == 1
  }
}

// What one of its stops says.

spec fn names(stop: StopUpdate, visit: Visit) -> Bool {
  match (stop.stop_sequence, stop.stop_id) {
    (some(sequence), some(id)) => sequence == visit.sequence and id == visit.stop_id
    (some(sequence), none) => sequence == visit.sequence
    (none, some(id)) => id == visit.stop_id
    (none, none) => false
  }
}

// A clock time before 1970 or after 9999 counts as over 12 hours off, whenever the visit is due.
spec fn is_believable(stop: StopUpdate, visit: Visit, origin: Moment) -> Bool {
  if stop.relationship is not :scheduled { return true }
  if event_in_force(stop)?.time is some(given) and given.instant() is none { return false }
  late = micros_late(stop, visit, origin) else return true
  late.abs() <= 12h.micros()
}

// The delay that brings the bus to the stop's clock time, or if there's none, the stop's own delay.
spec fn micros_late(stop: StopUpdate, visit: Visit, origin: Moment) -> Int? {
  scheduled = origin + if is_timed(stop.departure) { visit.departure } else { visit.arrival }
  match event_in_force(stop) {
    some(Event { time: some(given), .. }) => given.seconds * 1_000_000 - scheduled.micros()
    some(Event { delay: some(seconds), .. }) => seconds * 1_000_000
    else => none
  }
}

spec fn event_in_force(stop: StopUpdate) -> Event? {
  if is_timed(stop.departure) { stop.departure } else { stop.arrival }
}

spec fn is_clock_timed(stop: StopUpdate) -> Bool { event_in_force(stop)?.time is not none }

spec fn is_timed(event: Event?) -> Bool {
  event is some(given) and (given.time is not none or given.delay is not none)
}
