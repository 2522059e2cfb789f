// Finds the run that an update means.
part of matching

// An update with no date is only taken to mean a run that's this close to it.
const undated_reach = 12h

fn find_run(city: Timetable, update: TripUpdate, as_of: Moment) -> Run {
  claim if succeeds { could_mean(city, update, as_of, result) }
  claim if calendar.is_realistic(city.zone) {
    if succeeds {
      is_nearest(city, update, as_of, result)
    } else {
      every run: Run { not could_mean(city, update, as_of, run) }
    }
  }

  trip_id = update.trip_id else fail Unmatched { reason: "it has no trip_id" }
  trip = city.trips.get(trip_id)
    else fail Unmatched { reason: "trip {trip_id} isn't in the timetable" }
  shift = find_shift(trip_id, trip, update.start_time)
  date = update.start_date
    else return nearest_run(city, trip_id, trip, shift, as_of, stops_to_read(update))
  day = calendar.parse_date(date) else fail Unmatched { reason: "{date} isn't a date" }
  if not city.runs_on(trip, day) {
    fail Unmatched { reason: "trip {trip_id} doesn't run on {day}" }
  }

  Run { trip_id, day, shift }
}

// The runs of a trip that repeats are told apart by when they set out.
fn find_shift(trip_id: Str, trip: Trip, start_time: Str?) -> Duration {
  claim every shift: Duration {
    (trip.allows_shift(shift) and sets_out_at(trip, shift, start_time))
      == (succeeds and result == shift)
  }

  if trip.headways.is_empty() { return 0s }

  text = start_time
    else fail Unmatched { reason: "trip {trip_id} repeats, so it needs a start_time" }
  start = calendar.parse_time(text) else fail Unmatched { reason: "{text} isn't a time" }
  if trip.visits.first() is some(first) and trip.run_kind(start - first.departure) is not none {
    return start - first.departure
  }

  fail Unmatched { reason: "trip {trip_id} has no run that starts at {text}" }
}

// Of two runs that are equally near, this takes the earlier.
fn nearest_run(
  city: Timetable,
  trip_id: Str,
  trip: Trip,
  shift: Duration,
  as_of: Moment,
  stops: [StopUpdate],
) -> Run {
  proved require trip.allows_shift(shift)
  claim if succeeds {
    result.trip_id == trip_id
      and result.shift == shift
      and is_in_reach(city, trip, result, as_of, stops)
  }

  claim every day: Date {
    other = Run { trip_id, day, shift }
    if calendar.is_realistic(city.zone) and is_in_reach(city, trip, other, as_of, stops) {
      succeeds
        and (time_away(city, trip, result, as_of), result.day)
          <= (time_away(city, trip, other, as_of), day)
    }
  }

  first = trip.visits.first() else fail Unmatched { reason: "trip {trip_id} has no stops" }
  last = trip.visits[trip.visits.size - 1]
  earliest = as_of - shift - undated_reach - last.arrival
  latest = as_of - shift + undated_reach - first.departure

  days = calendar.days_starting_around(earliest, latest)
  prove every day: Date {
    run = Run { trip_id, day, shift }
    if calendar.is_realistic(city.zone) and is_in_reach(city, trip, run, as_of, stops) {
      days.has(day)
    }
  }

  var candidates = List<(Duration, Date)>()
  for at, day in days {
    invariant every found in candidates {
      run = Run { trip_id, day: found.1, shift }
      is_in_reach(city, trip, run, as_of, stops) and found.0 == time_away(city, trip, run, as_of)
    }

    invariant every done in days[..at] {
      run = Run { trip_id, day: done, shift }
      if is_in_reach(city, trip, run, as_of, stops) {
        candidates.has((time_away(city, trip, run, as_of), done))
      }
    }

    origin = city.origin(Run { trip_id, day, shift })
    if rules_out_run(stops, trip.visits, origin) { continue }

    elapsed = as_of - origin
    distance = max(max(first.departure - elapsed, elapsed - last.arrival), 0s)
    prove distance == time_away(city, trip, Run { trip_id, day, shift }, as_of)
    if city.runs_on(trip, day) and distance <= undated_reach { candidates.push((distance, day)) }
  }

  (_, day) = candidates.min()
    else fail Unmatched { reason: "it has no start_date, and trip {trip_id} isn't near its time" }
  Run { trip_id, day, shift }
}

fn rules_out_run(stops: [StopUpdate], visits: [Visit], origin: Moment) -> Bool {
  claim result == not are_times_in_reach(stops, visits, origin)

  stops.any(stop => visits.any(visit => rules_out(stop, visit, origin)))
}

// The stop has a clock time that's too far off to be for this run's visit.
fn rules_out(stop: StopUpdate, visit: Visit, origin: Moment) -> Bool {
  stop.relationship is :scheduled
    and names_visit(stop, visit)
    and gives_clock_time(stop)
    and lateness_at(stop, visit, origin) is :too_late | :too_early
}
