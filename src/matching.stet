// Works out which run and which visits a trip update means. Of an update that's in any doubt, only
// the clear skips are kept, because leaving out one of its stops could carry a delay past the stop
// that ends it.
import time { Date }
import ./calendar
import ./feed { Event, StopUpdate, TripUpdate }
import ./forecast { Mark, Report }
import ./timetable { Run, Timetable, Trip, Visit }

// An update with no date is only taken to mean a run that's this close to it.
const undated_reach = 12h

// An update that makes its run any later or earlier than this isn't believed.
const max_delay = 12h

// How late a stop's times, or a trip's own delay, make the bus.
type Lateness = untimed | believed(Duration) | too_late | too_early

pub data Unmatched { reason: Text }

// On a bus of an inexact headway, a trip or a stop that's marked unscheduled counts as scheduled.
fn normalize(city: Timetable, update: TripUpdate) -> TripUpdate {
  claim if is_on_loose_bus(city, update) {
    is_rescheduled(result, update)
  } else {
    result == update
  }

  if not names_loose_bus(city, update) { return update }
  TripUpdate {
    ..update,
    relationship: if update.relationship is :unscheduled {
      :scheduled
    } else {
      update.relationship
    },
    stops: update.stops.map(stop => {
      if stop.relationship is :unscheduled {
        StopUpdate { ..stop, relationship: :scheduled }
      } else {
        stop
      }
    }),
  }
}

spec fn is_on_loose_bus(city: Timetable, update: TripUpdate) -> Bool {
  update.trip_id is some(id) and city.trips.get(id) is some(trip) and any shift: Duration {
    trip.has_loose_shift(shift) and sets_out_at(trip, shift, update.start_time)
  }
}

// All that was unscheduled is scheduled, and nothing else has changed.
spec fn is_rescheduled(after: TripUpdate, before: TripUpdate) -> Bool {
  after == TripUpdate { ..before, relationship: after.relationship, stops: after.stops }
    and after.relationship
      == if before.relationship is :unscheduled { :scheduled } else { before.relationship }
    and after.stops.size == before.stops.size
    and every at, stop in before.stops {
      relationship = if stop.relationship is :unscheduled { :scheduled } else { stop.relationship }
      after.stops[at] == StopUpdate { ..stop, relationship }
    }
}

fn names_loose_bus(city: Timetable, update: TripUpdate) -> Bool {
  trip = city.trips.get(update.trip_id else return false) else return false
  first = trip.visits.first() else return false
  start = calendar.parse_time(update.start_time else return false) else return false
  trip.is_loose(start - first.departure)
}

// Fails if nothing of the update counts.
pub fn to_report(
  city: Timetable,
  message: Size,
  entity_id: Str,
  given: TripUpdate,
  sent: Moment,
) -> Report {
  spec meant = normalize(city, given)

  claim if succeeds { given.trip_id == result.run.trip_id }
  claim if succeeds and given.start_date is some(text) {
    calendar.parse_date(text) == result.run.day
  }

  claim if succeeds {
    result.message == message
      and result.entity_id == entity_id
      and is_report_of(result, city, meant, sent)
  }

  // Every update on a known run is taken if it fits or has a clear skip, and no other.
  claim if calendar.is_realistic(city.zone) { succeeds == is_usable(city, meant, sent) }
  claim if succeeds { could_mean(city, meant, result.as_of, result.run) }
  claim if succeeds and calendar.is_realistic(city.zone) {
    is_nearest(city, meant, result.as_of, result.run)
  }

  // No update makes its run more than 12 hours late or early at any stop.
  claim if succeeds and not result.is_canceled {
    every position in 0..result.marks.size {
      every delay: Duration {
        if forecast.carries(result, delay, position) { delay.abs() <= 12h }
      }
    }
  }

  // A bus only sets out early from its first stop if the feed says so of its departure.
  claim if succeeds and result.marks.first() is some(:delayed(delay)) and delay < 0s {
    city.trip(result.run).visits.first() is some(first)
      and any stop in meant.stops { names(stop, first) and is_timed(stop.departure) }
  }

  // Sending an old measurement again doesn't make it fresh, and nor does dating it in the future.
  claim if succeeds { result.as_of <= sent }
  claim if succeeds and given.timestamp?.instant() is some(measured) {
    result.as_of <= measured.moment()
  }

  // Nobody is told to expect a bus at a visit that the update skips, whatever times come with it.
  claim if succeeds and not result.is_canceled {
    every position, visit in city.trip(result.run).visits {
      every stop in meant.stops {
        if result.misfit is none and names(stop, visit) and stop.relationship is :skipped {
          result.marks.get(position) == :skipped
        }
      }
    }
  }

  // That's so whatever else the update gets wrong, as long as its run and that visit are clear.
  claim every run: Run {
    if calendar.is_realistic(city.zone)
        and meant.relationship is :scheduled
        and is_meant(city, meant, sent, run)
        and city.trips.get(run.trip_id) is some(trip) {
      every position, visit in trip.visits {
        if clearly_skips(meant.stops, trip.visits, visit) {
          succeeds and result.run == run and result.marks.get(position) == :skipped
        }
      }
    }
  }

  update = normalize(city, given)
  is_canceled = match update.relationship {
    :scheduled => false
    :canceled | :deleted => true
    :added | :unscheduled | :replacement | :duplicated | :new | :unrecognized => fail Unmatched {
      reason: "{update.relationship.name} trips aren't supported",
    }
  }

  // A timestamp that's no Instant is after 9999, and so later than its message's.
  as_of = min(update.timestamp?.instant()?.moment() else sent, sent)
  run = find_run(city, update, as_of)
  visits = city.trip(run).visits
  trip_delay = update.delay.map(seconds => Duration.from_seconds(seconds))
  marks = fitting_marks(visits, city.origin(run), update) catch e {
    skips = clear_skips(visits, stops_to_read(update))
    if not skips.has(:skipped) { fail e }
    return Report { message, entity_id, run, as_of, marks: skips, misfit: e.reason }
  }

  Report { message, entity_id, run, as_of, is_canceled, trip_delay, marks }
}

// A cancellation counts whatever its stops say.
fn stops_to_read(update: TripUpdate) -> [StopUpdate] {
  if update.relationship is :scheduled { update.stops[..] } else { [] }
}

// The report is on a run that the update could mean, and says what the update does of each stop.
pub spec fn is_source_of(report: Report, city: Timetable, given: TripUpdate, sent: Moment) -> Bool {
  meant = normalize(city, given)
  could_mean(city, meant, report.as_of, report.run) and is_report_of(report, city, meant, sent)
}

spec fn is_usable(city: Timetable, update: TripUpdate, sent: Moment) -> Bool {
  update.relationship is :scheduled | :canceled | :deleted and any run: Run {
    is_meant(city, update, sent, run)
      and city.trips.get(run.trip_id) is some(trip)
      and (fits_run(update, trip.visits, city.origin_of(run))
        or any visit in trip.visits { clearly_skips(stops_in_force(update), trip.visits, visit) })
  }
}

// Of the runs that the update could mean, this is the nearest.
spec fn is_meant(city: Timetable, update: TripUpdate, sent: Moment, run: Run) -> Bool {
  as_of = measured_at(update, sent)
  could_mean(city, update, as_of, run) and is_nearest(city, update, as_of, run)
}

// One of the stops skips this visit, and can mean no other.
spec fn clearly_skips(stops: [StopUpdate], visits: [Visit], visit: Visit) -> Bool {
  any stop in stops {
    stop.relationship is :skipped
      and names(stop, visit)
      and visits.count(other => names(stop, other)) == 1
  }
}

// The report says what the update does, or if that doesn't fit, only what it clearly skips. Clock
// times count against the run's own times, which for a trip that repeats are later than those
// listed.
spec fn is_report_of(report: Report, city: Timetable, update: TripUpdate, sent: Moment) -> Bool {
  trip = city.trips.get(report.run.trip_id) else return false
  origin = city.origin_of(report.run)
  stops = stops_in_force(update)
  report.as_of == measured_at(update, sent)
    and report.is_canceled == (update.relationship is :canceled | :deleted)
    and if fits_run(update, trip.visits, origin) {
      report.misfit is none
        and report.trip_delay == update.delay.map(seconds => seconds * 1s)
        and are_marks_of(report.marks, stops, trip.visits, origin)
    } else {
      report.misfit is not none
        and report.trip_delay is none
        and are_skips_of(report.marks, stops, trip.visits)
    }
}

spec fn measured_at(update: TripUpdate, sent: Moment) -> Moment {
  if update.timestamp?.instant() is some(own) and own.moment() < sent { own.moment() } else { sent }
}

spec fn stops_in_force(update: TripUpdate) -> [StopUpdate] {
  if update.relationship is :scheduled { update.stops } else { [] }
}

// The timetable allows the run, and it has the update's trip, its day and, if the trip repeats, its
// start time. The service day that an update names is the one that it gets, whatever the clock
// says.
spec fn could_mean(city: Timetable, update: TripUpdate, as_of: Moment, run: Run) -> Bool {
  trip = city.trips.get(run.trip_id) else return false
  update.trip_id == run.trip_id
    and city.allows_run(run)
    and sets_out_at(trip, run.shift, update.start_time)
    and match update.start_date {
      some(text) => calendar.parse_date(text) == run.day
      none => is_in_reach(city, trip, run, as_of, stops_in_force(update))
    }
}

spec fn sets_out_at(trip: Trip, shift: Duration, start_time: Str?) -> Bool {
  trip.headways.is_empty()
    or (start_time is some(text)
      and trip.visits.first() is some(first)
      and calendar.parse_time(text) == first.departure + shift)
}

spec fn is_in_reach(
  city: Timetable,
  trip: Trip,
  run: Run,
  as_of: Moment,
  stops: [StopUpdate],
) -> Bool {
  not trip.visits.is_empty()
    and city.services.get(trip.service_id) is some(service)
    and service.runs_on(run.day)
    and time_away(city, trip, run, as_of) <= 12h
    and are_times_in_reach(stops, trip.visits, city.origin_of(run))
}

// No clock time that counts is too far off for the run.
spec fn are_times_in_reach(stops: [StopUpdate], visits: [Visit], origin: Moment) -> Bool {
  every stop in stops {
    every visit in visits {
      if names(stop, visit) and is_clock_timed(stop) { is_believable(stop, visit, origin) }
    }
  }
}

// How long it is until the run sets out, or since it ended. It's zero while the run is under way.
spec fn time_away(city: Timetable, trip: Trip, run: Run, as_of: Moment) -> Duration {
  (some(first), some(last)) = (trip.visits.first(), trip.visits.last()) else return 0s
  origin = city.origin_of(run)
  max(max(origin + first.departure - as_of, as_of - (origin + last.arrival)), 0s)
}

// No other run that the update could mean is nearer, or as near and earlier.
spec fn is_nearest(city: Timetable, update: TripUpdate, as_of: Moment, run: Run) -> Bool {
  trip = city.trips.get(run.trip_id) else return false
  every other: Run {
    if could_mean(city, update, as_of, other) {
      (time_away(city, trip, run, as_of), run.day)
        <= (time_away(city, trip, other, as_of), other.day)
    }
  }
}

fn find_run(city: Timetable, update: TripUpdate, as_of: Moment) -> Run {
  claim if succeeds { could_mean(city, update, as_of, result) }
  claim if calendar.is_realistic(city.zone) {
    if succeeds {
      is_nearest(city, update, as_of, result)
    } else {
      every run: Run { not could_mean(city, update, as_of, run) }
    }
  }

  trip_id = update.trip_id else fail Unmatched { reason: "it has no trip_id" }
  trip = city.trips.get(trip_id)
    else fail Unmatched { reason: "trip {trip_id} isn't in the timetable" }
  shift = find_shift(trip_id, trip, update.start_time)
  date = update.start_date
    else return nearest_run(city, trip_id, trip, shift, as_of, stops_to_read(update))
  day = calendar.parse_date(date) else fail Unmatched { reason: "{date} isn't a date" }
  if not city.runs_on(trip, day) {
    fail Unmatched { reason: "trip {trip_id} doesn't run on {day}" }
  }

  Run { trip_id, day, shift }
}

// The runs of a trip that repeats are told apart by when they set out.
fn find_shift(trip_id: Str, trip: Trip, start_time: Str?) -> Duration {
  claim every shift: Duration {
    (trip.allows_shift(shift) and sets_out_at(trip, shift, start_time))
      == (succeeds and result == shift)
  }

  if trip.headways.is_empty() { return 0s }

  text = start_time
    else fail Unmatched { reason: "trip {trip_id} repeats, so it needs a start_time" }
  start = calendar.parse_time(text) else fail Unmatched { reason: "{text} isn't a time" }
  if trip.visits.first() is some(first) and trip.is_loose(start - first.departure) {
    return start - first.departure
  }

  trip.shifts().first_where(shift => trip.visits[0].departure + shift == start)
    else fail Unmatched { reason: "trip {trip_id} has no run that starts at {text}" }
}

// Of two runs that are equally near, this takes the earlier.
fn nearest_run(
  city: Timetable,
  trip_id: Str,
  trip: Trip,
  shift: Duration,
  as_of: Moment,
  stops: [StopUpdate],
) -> Run {
  proved require trip.allows_shift(shift)
  claim if succeeds {
    result.trip_id == trip_id
      and result.shift == shift
      and is_in_reach(city, trip, result, as_of, stops)
  }

  claim every day: Date {
    other = Run { trip_id, day, shift }
    if calendar.is_realistic(city.zone) and is_in_reach(city, trip, other, as_of, stops) {
      succeeds
        and (time_away(city, trip, result, as_of), result.day)
          <= (time_away(city, trip, other, as_of), day)
    }
  }

  first = trip.visits.first() else fail Unmatched { reason: "trip {trip_id} has no stops" }
  last = trip.visits[trip.visits.size - 1]
  earliest = as_of - shift - undated_reach - last.arrival
  latest = as_of - shift + undated_reach - first.departure

  days = calendar.days_starting_around(earliest, latest)
  prove every day: Date {
    run = Run { trip_id, day, shift }
    if calendar.is_realistic(city.zone) and is_in_reach(city, trip, run, as_of, stops) {
      days.has(day)
    }
  }

  var candidates = List<(Duration, Date)>()
  for at, day in days {
    invariant every found in candidates {
      run = Run { trip_id, day: found.1, shift }
      is_in_reach(city, trip, run, as_of, stops) and found.0 == time_away(city, trip, run, as_of)
    }

    invariant every done in days[..at] {
      run = Run { trip_id, day: done, shift }
      if is_in_reach(city, trip, run, as_of, stops) {
        candidates.has((time_away(city, trip, run, as_of), done))
      }
    }

    origin = city.origin(Run { trip_id, day, shift })
    if rules_out_run(stops, trip.visits, origin) { continue }

    elapsed = as_of - origin
    distance = max(max(first.departure - elapsed, elapsed - last.arrival), 0s)
    if city.runs_on(trip, day) and distance <= undated_reach { candidates.push((distance, day)) }
  }

  (_, day) = candidates.min()
    else fail Unmatched { reason: "it has no start_date, and trip {trip_id} isn't near its time" }
  Run { trip_id, day, shift }
}

fn rules_out_run(stops: [StopUpdate], visits: [Visit], origin: Moment) -> Bool {
  claim result == not are_times_in_reach(stops, visits, origin)

  stops.any(stop => visits.any(visit => rules_out(stop, visit, origin)))
}

// The stop has a clock time that's too far off to be for this run's visit.
fn rules_out(stop: StopUpdate, visit: Visit, origin: Moment) -> Bool {
  stop.relationship is :scheduled
    and names_visit(stop, visit)
    and gives_clock_time(stop)
    and lateness_at(stop, visit, origin) is :too_late | :too_early
}

// Fails if the update doesn't fit the run.
fn fitting_marks(visits: [Visit], origin: Moment, update: TripUpdate) -> List<Mark> {
  claim succeeds == fits_run(update, visits, origin)
  claim if succeeds { are_marks_of(result, stops_in_force(update), visits, origin) }

  marks = to_marks(visits, origin, stops_to_read(update))
  if update.relationship is :scheduled
      and update.delay is some(seconds)
      and marks.first() is some(:silent | :served | :skipped) {
    _ = believed_delay(judge_delay(Duration.from_seconds(seconds)), visits[0])
  }

  marks
}

// Returns none if no time is given, and fails if it's too far off.
fn believed_delay(lateness: Lateness, visit: Visit) -> Duration? {
  match lateness {
    :untimed => none
    :believed(delay) => delay
    :too_late => fail too_far_off("late", visit)
    :too_early => fail too_far_off("early", visit)
  }
}

fn too_far_off(way: Str, visit: Visit) -> Unmatched {
  Unmatched { reason: "it makes the bus more than 12 hours {way} at stop {visit.stop_id}" }
}

// The stops are clear, and no delay that counts is over 12 hours.
spec fn fits_run(update: TripUpdate, visits: [Visit], origin: Moment) -> Bool {
  stops = stops_in_force(update)
  are_clear(stops, visits)
    and are_believable(stops, visits, origin)
    and is_trip_delay_believable(update, visits)
}

// It doesn't count if the trip is canceled, or its first stop overrides it.
spec fn is_trip_delay_believable(update: TripUpdate, visits: [Visit]) -> Bool {
  (some(seconds), some(first)) = (update.delay, visits.first()) else return true
  (seconds * 1s).abs() <= 12h
    or update.relationship is not :scheduled
    or any stop in update.stops { names(stop, first) and ends_delay(stop) }
}

spec fn ends_delay(stop: StopUpdate) -> Bool {
  stop.relationship is :no_data
    or (stop.relationship is :scheduled and (is_timed(stop.departure) or is_timed(stop.arrival)))
}

spec fn are_believable(stops: [StopUpdate], visits: [Visit], origin: Moment) -> Bool {
  every stop in stops {
    every visit in visits {
      if names(stop, visit) { is_believable(stop, visit, origin) }
    }
  }
}

// A clock time before 1970 or after 9999 counts as over 12 hours off, whenever the visit is due.
spec fn is_believable(stop: StopUpdate, visit: Visit, origin: Moment) -> Bool {
  if stop.relationship is not :scheduled { return true }
  if event_in_force(stop)?.time is some(given) and given.instant() is none { return false }
  late = micros_late(stop, visit, origin) else return true
  late.abs() <= 12h.micros()
}

spec fn is_clock_timed(stop: StopUpdate) -> Bool { event_in_force(stop)?.time is not none }

spec fn event_in_force(stop: StopUpdate) -> Event? {
  if is_timed(stop.departure) { stop.departure } else { stop.arrival }
}

fn to_marks(visits: [Visit], origin: Moment, stops: [StopUpdate]) -> List<Mark> {
  claim succeeds == (are_clear(stops, visits) and are_believable(stops, visits, origin))
  claim if succeeds { are_marks_of(result, stops, visits, origin) }

  var marks = List.filled(visits.size, Mark.silent)
  for at, stop in stops {
    invariant are_marks_of(marks, stops[..at], visits, origin)

    position = find_visit(visits, stop)
    if marks[position] is not :silent {
      fail Unmatched { reason: "it gives {describe(stop)} twice" }
    }

    marks[position] = to_mark(visits[position], position, origin, stop)
  }

  marks
}

fn clear_skips(visits: [Visit], stops: [StopUpdate]) -> List<Mark> {
  claim are_skips_of(result, stops, visits)

  var marks = List.filled(visits.size, Mark.silent)
  for stop in stops {
    if stop.relationship is not :skipped { continue }
    position = find_visit(visits, stop) catch _ { continue }
    marks[position] = :skipped
  }

  marks
}

spec fn are_skips_of(marks: [Mark], stops: [StopUpdate], visits: [Visit]) -> Bool {
  marks.size == visits.size and every position, visit in visits {
    marks[position] == if clearly_skips(stops, visits, visit) { :skipped } else { :silent }
  }
}

// Each stop is of a known kind and can mean only one visit, and no visit is given twice.
spec fn are_clear(stops: [StopUpdate], visits: [Visit]) -> Bool {
  every at, stop in stops {
    stop.relationship is :scheduled | :skipped | :no_data
      and visits.count(visit => names(stop, visit)) == 1
      and every earlier in 0..at {
        every visit in visits { not (names(stop, visit) and names(stops[earlier], visit)) }
      }
  }
}

// A visit that's named has the mark that its stop gives it, and the others are silent.
spec fn are_marks_of(marks: [Mark], stops: [StopUpdate], visits: [Visit], origin: Moment) -> Bool {
  marks.size == visits.size and every position, visit in visits {
    (marks[position] is :silent or any stop in stops { names(stop, visit) })
      and every stop in stops {
        if names(stop, visit) { is_mark_of(marks[position], position, stop, visit, origin) }
      }
  }
}

// At the first stop, an early arrival with no departure counts as on time.
spec fn is_mark_of(
  mark: Mark,
  position: Int,
  stop: StopUpdate,
  visit: Visit,
  origin: Moment,
) -> Bool {
  must_wait = position == 0 and not is_timed(stop.departure)
  match mark {
    :silent => false
    :skipped => stop.relationship is :skipped
    :no_data => stop.relationship is :no_data
    :served => stop.relationship is :scheduled and not is_timed(event_in_force(stop))
    :delayed(delay) => stop.relationship is :scheduled
      and micros_late(stop, visit, origin) is some(late)
      and delay.micros() == if must_wait { max(late, 0) } else { late }
  }
}

spec fn is_timed(event: Event?) -> Bool {
  event is some(given) and (given.time is not none or given.delay is not none)
}

// The delay that brings the bus to the stop's clock time, or if there's none, the stop's own delay.
spec fn micros_late(stop: StopUpdate, visit: Visit, origin: Moment) -> Int? {
  scheduled = origin + if is_timed(stop.departure) { visit.departure } else { visit.arrival }
  match event_in_force(stop) {
    some(Event { time: some(given), .. }) => given.seconds * 1_000_000 - scheduled.micros()
    some(Event { delay: some(seconds), .. }) => seconds * 1_000_000
    else => none
  }
}

spec fn names(stop: StopUpdate, visit: Visit) -> Bool {
  match (stop.stop_sequence, stop.stop_id) {
    (some(sequence), some(id)) => sequence == visit.sequence and id == visit.stop_id
    (some(sequence), none) => sequence == visit.sequence
    (none, some(id)) => id == visit.stop_id
    (none, none) => false
  }
}

fn find_visit(visits: [Visit], stop: StopUpdate) -> Size {
  // It finds the visit if there's exactly one that the update could mean, and never guesses.
  claim succeeds == (visits.count(visit => names(stop, visit)) == 1)
  claim if succeeds { result < visits.size and names(stop, visits[result]) }

  if stop.stop_sequence is none and stop.stop_id is none {
    fail Unmatched { reason: "a stop has neither stop_sequence nor stop_id" }
  }

  if visits.count(visit => names_visit(stop, visit)) > 1 {
    fail Unmatched {
      reason: "the trip visits {describe(stop)} more than once, so it needs a stop_sequence",
    }
  }

  visits.find_where(visit => names_visit(stop, visit))
    else fail Unmatched { reason: "the trip has no {describe(stop)}" }
}

fn names_visit(stop: StopUpdate, visit: Visit) -> Bool {
  (stop.stop_sequence is not none or stop.stop_id is not none)
    and (stop.stop_sequence is none or stop.stop_sequence == visit.sequence)
    and (stop.stop_id is none or stop.stop_id == visit.stop_id)
}

fn describe(stop: StopUpdate) -> Text {
  var parts = List<Text>()
  if stop.stop_id is some(id) { parts.push("stop {id}") }
  if stop.stop_sequence is some(sequence) { parts.push("stop_sequence {sequence}") }
  parts.join(" at ")
}

fn to_mark(visit: Visit, position: Size, origin: Moment, stop: StopUpdate) -> Mark {
  claim succeeds
    == (stop.relationship is :scheduled | :skipped | :no_data
      and is_believable(stop, visit, origin))
  claim if succeeds { is_mark_of(result, position, stop, visit, origin) }

  match stop.relationship {
    :skipped => :skipped
    :no_data => :no_data
    :scheduled => {
      delay = believed_delay(lateness_at(stop, visit, origin), visit) else return :served

      // A bus that's early at its first stop waits there until it's due to set out.
      is_waiting = position == 0 and delay < 0s and not gives_departure(stop)
      :delayed(if is_waiting { 0s } else { delay })
    }
    :unscheduled | :unrecognized => fail Unmatched {
      reason: "{stop.relationship.name} stops aren't supported",
    }
  }
}

// GTFS Realtime has a clock time outrank a delay.
fn lateness_at(stop: StopUpdate, visit: Visit, origin: Moment) -> Lateness {
  event = deciding_event(stop) else return :untimed
  if event.time is some(given) {
    instant = given.instant() else return if given.seconds > 0 { :too_late } else { :too_early }
    due = if gives_departure(stop) { visit.departure } else { visit.arrival }
    return judge_delay(instant.moment() - (origin + due))
  }

  judge_delay(Duration.from_seconds(event.delay else return :untimed))
}

fn judge_delay(delay: Duration) -> Lateness {
  if delay.abs() <= max_delay { return :believed(delay) }
  if delay > 0s { :too_late } else { :too_early }
}

// The departure, or if that says nothing, the arrival.
fn deciding_event(stop: StopUpdate) -> Event? {
  if gives_departure(stop) { stop.departure } else { stop.arrival }
}

fn gives_departure(stop: StopUpdate) -> Bool {
  stop.departure?.time is not none or stop.departure?.delay is not none
}

fn gives_clock_time(stop: StopUpdate) -> Bool { deciding_event(stop)?.time is not none }
