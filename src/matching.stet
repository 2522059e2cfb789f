// Works out which run and which visits a trip update means. Of an update that's in any doubt, only
// the clear skips are kept, because leaving out one of its stops could carry a delay past the stop
// that ends it.
part matching/unscheduled, matching/runs, matching/rules

import time { Date }
import ./calendar
import ./feed { Event, StopUpdate, TripUpdate }
import ./forecast { Mark, Report }
import ./timetable { Run, Timetable, Trip, Visit }

// An update that makes its run any later or earlier than this isn't believed.
const max_delay = 12h

// How late a stop's times, or a trip's own delay, make the bus.
type Lateness = untimed | believed(Duration) | too_late | too_early

pub data Unmatched { reason: Text }

// Fails if nothing of the update counts.
pub fn to_report(
  city: Timetable,
  message: Size,
  entity_id: Str,
  given: TripUpdate,
  sent: Moment,
) -> Report {
  spec meant = normalize(city, given)

  claim if succeeds { given.trip_id == result.run.trip_id }
  claim if succeeds and given.start_date is some(text) {
    calendar.parse_date(text) == result.run.day
  }

  claim if succeeds {
    result.message == message
      and result.entity_id == entity_id
      and is_report_of(result, city, meant, sent)
  }

  // Every update on a known run is taken if it fits or has a clear skip, and no other.
  claim if calendar.is_realistic(city.zone) { succeeds == is_usable(city, meant, sent) }
  claim if succeeds { could_mean(city, meant, result.as_of, result.run) }
  claim if succeeds and calendar.is_realistic(city.zone) {
    is_nearest(city, meant, result.as_of, result.run)
  }

  // No update makes its run more than 12 hours late or early at any stop.
  claim if succeeds and not result.is_canceled {
    every position in 0..result.marks.size {
      every delay: Duration {
        if forecast.carries(result, delay, position) { delay.abs() <= 12h }
      }
    }
  }

  // A bus only sets out early from its first stop if the feed says so of its departure.
  claim if succeeds and result.marks.first() is some(:delayed(delay)) and delay < 0s {
    city.trip(result.run).visits.first() is some(first)
      and any stop in meant.stops { names(stop, first) and is_timed(stop.departure) }
  }

  // Sending an old measurement again doesn't make it fresh, and nor does dating it in the future.
  claim if succeeds { result.as_of <= sent }
  claim if succeeds and given.timestamp?.instant() is some(measured) {
    result.as_of <= measured.moment()
  }

  // Nobody is told to expect a bus at a visit that the update skips, whatever times come with it.
  claim if succeeds and not result.is_canceled {
    every position, visit in city.trip(result.run).visits {
      every stop in meant.stops {
        if result.misfit is none and names(stop, visit) and stop.relationship is :skipped {
          result.marks.get(position) == :skipped
        }
      }
    }
  }

  // That's so whatever else the update gets wrong, as long as its run and that visit are clear.
  claim every run: Run {
    if calendar.is_realistic(city.zone)
        and meant.relationship is :scheduled
        and is_meant(city, meant, sent, run)
        and city.trips.get(run.trip_id) is some(trip) {
      every position, visit in trip.visits {
        if clearly_skips(meant.stops, trip.visits, visit) {
          succeeds and result.run == run and result.marks.get(position) == :skipped
        }
      }
    }
  }

  update = normalize(city, given)
  is_canceled = match update.relationship {
    :scheduled => false
    :canceled | :deleted => true
    :added | :unscheduled | :replacement | :duplicated | :new | :unrecognized => fail Unmatched {
      reason: "{update.relationship.name} trips aren't supported",
    }
  }

  // A timestamp that's no Instant is after 9999, and so later than its message's.
  as_of = min(update.timestamp?.instant()?.moment() else sent, sent)
  run = find_run(city, update, as_of)
  visits = city.trip(run).visits
  trip_delay = update.delay.map(seconds => Duration.from_seconds(seconds))
  marks = fitting_marks(visits, city.origin(run), update) catch e {
    skips = clear_skips(visits, stops_to_read(update))
    if not skips.has(:skipped) { fail e }
    return Report { message, entity_id, run, as_of, marks: skips, misfit: e.reason }
  }

  Report { message, entity_id, run, as_of, is_canceled, trip_delay, marks }
}

// A cancellation counts whatever its stops say.
fn stops_to_read(update: TripUpdate) -> [StopUpdate] {
  if update.relationship is :scheduled { update.stops[..] } else { [] }
}

// Fails if the update doesn't fit the run.
fn fitting_marks(visits: [Visit], origin: Moment, update: TripUpdate) -> List<Mark> {
  claim succeeds == fits_run(update, visits, origin)
  claim if succeeds { are_marks_of(result, stops_in_force(update), visits, origin) }

  marks = to_marks(visits, origin, stops_to_read(update))
  if update.relationship is :scheduled
      and update.delay is some(seconds)
      and marks.first() is some(:silent | :served | :skipped) {
    _ = believed_delay(judge_delay(Duration.from_seconds(seconds)), visits[0])
  }

  marks
}

// Returns none if no time is given, and fails if it's too far off.
fn believed_delay(lateness: Lateness, visit: Visit) -> Duration? {
  match lateness {
    :untimed => none
    :believed(delay) => delay
    :too_late => fail too_far_off("late", visit)
    :too_early => fail too_far_off("early", visit)
  }
}

fn too_far_off(way: Str, visit: Visit) -> Unmatched {
  Unmatched { reason: "it makes the bus more than 12 hours {way} at stop {visit.stop_id}" }
}

fn to_marks(visits: [Visit], origin: Moment, stops: [StopUpdate]) -> List<Mark> {
  claim succeeds == (are_clear(stops, visits) and are_believable(stops, visits, origin))
  claim if succeeds { are_marks_of(result, stops, visits, origin) }

  var marks = List.filled(visits.size, Mark.silent)
  for at, stop in stops {
    invariant are_marks_of(marks, stops[..at], visits, origin)

    position = find_visit(visits, stop)
    if marks[position] is not :silent {
      fail Unmatched { reason: "it gives {describe(stop)} twice" }
    }

    marks[position] = to_mark(visits[position], position, origin, stop)
  }

  marks
}

fn clear_skips(visits: [Visit], stops: [StopUpdate]) -> List<Mark> {
  claim are_skips_of(result, stops, visits)

  var marks = List.filled(visits.size, Mark.silent)
  for stop in stops {
    if stop.relationship is not :skipped { continue }
    position = find_visit(visits, stop) catch _ { continue }
    marks[position] = :skipped
  }

  marks
}

fn find_visit(visits: [Visit], stop: StopUpdate) -> Size {
  // It finds the visit if there's exactly one that the update could mean, and never guesses.
  claim succeeds == (visits.count(visit => names(stop, visit)) == 1)
  claim if succeeds { result < visits.size and names(stop, visits[result]) }

  if stop.stop_sequence is none and stop.stop_id is none {
    fail Unmatched { reason: "a stop has neither stop_sequence nor stop_id" }
  }

  if visits.count(visit => names_visit(stop, visit)) > 1 {
    fail Unmatched {
      reason: "the trip visits {describe(stop)} more than once, so it needs a stop_sequence",
    }
  }

  visits.find_where(visit => names_visit(stop, visit))
    else fail Unmatched { reason: "the trip has no {describe(stop)}" }
}

fn names_visit(stop: StopUpdate, visit: Visit) -> Bool {
  (stop.stop_sequence is not none or stop.stop_id is not none)
    and (stop.stop_sequence is none or stop.stop_sequence == visit.sequence)
    and (stop.stop_id is none or stop.stop_id == visit.stop_id)
}

fn describe(stop: StopUpdate) -> Text {
  var parts = List<Text>()
  if stop.stop_id is some(id) { parts.push("stop {id}") }
  if stop.stop_sequence is some(sequence) { parts.push("stop_sequence {sequence}") }
  parts.join(" at ")
}

fn to_mark(visit: Visit, position: Size, origin: Moment, stop: StopUpdate) -> Mark {
  claim succeeds
    == (stop.relationship is :scheduled | :skipped | :no_data
      and is_believable(stop, visit, origin))
  claim if succeeds { is_mark_of(result, position, stop, visit, origin) }

  match stop.relationship {
    :skipped => :skipped
    :no_data => :no_data
    :scheduled => {
      delay = believed_delay(lateness_at(stop, visit, origin), visit) else return :served

      // A bus that's early at its first stop waits there until it's due to set out.
      is_waiting = position == 0 and delay < 0s and not gives_departure(stop)
      :delayed(if is_waiting { 0s } else { delay })
    }
    :unscheduled | :unrecognized => fail Unmatched {
      reason: "{stop.relationship.name} stops aren't supported",
    }
  }
}

// GTFS Realtime has a clock time outrank a delay.
fn lateness_at(stop: StopUpdate, visit: Visit, origin: Moment) -> Lateness {
  event = deciding_event(stop) else return :untimed
  if event.time is some(given) {
    instant = given.instant() else return if given.seconds > 0 { :too_late } else { :too_early }
    due = if gives_departure(stop) { visit.departure } else { visit.arrival }
    return judge_delay(instant.moment() - (origin + due))
  }

  judge_delay(Duration.from_seconds(event.delay else return :untimed))
}

fn judge_delay(delay: Duration) -> Lateness {
  if delay.abs() <= max_delay { return :believed(delay) }
  if delay > 0s { :too_late } else { :too_early }
}

// The departure, or if that says nothing, the arrival.
fn deciding_event(stop: StopUpdate) -> Event? {
  if gives_departure(stop) { stop.departure } else { stop.arrival }
}

fn gives_departure(stop: StopUpdate) -> Bool {
  stop.departure?.time is not none or stop.departure?.delay is not none
}

fn gives_clock_time(stop: StopUpdate) -> Bool { deciding_event(stop)?.time is not none }
