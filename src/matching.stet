// Works out which run and which visits a trip update means. Of an update that's in any doubt, only
// the clear skips are kept, because leaving out one of its stops could carry a delay past the stop
// that ends it.
part matching/unscheduled, matching/runs, matching/marks, matching/stops, matching/rules

import time { Date }
import ./calendar
import ./feed { Event, StopUpdate, TripUpdate }
import ./forecast { Mark, Report }
import ./timetable { Run, Timetable, Trip, Visit }

// Where an update came from: its message's place among those that count, and when that was sent.
pub data Envelope { message_index: Size, sent: Moment }

pub data Unmatched { reason: Text }

// Fails if nothing of the update counts.
pub fn to_report(city: Timetable, envelope: Envelope, entity_id: Str, given: TripUpdate) -> Report {
  spec meant = as_meant(city, given)

  claim if succeeds { given.trip_id == result.run.trip_id }
  claim if succeeds and given.start_date is some(text) {
    calendar.parse_date(text) == result.run.day
  }

  claim if succeeds {
    result.message_index == envelope.message_index
      and result.entity_id == entity_id
      and is_report_of(result, city, meant, envelope.sent)
  }

  // Every update on a known run is taken if it fits or has a clear skip, and no other.
  claim if calendar.is_realistic(city.zone) { succeeds == is_usable(city, meant, envelope.sent) }
  claim if succeeds { could_mean(city, meant, result.as_of, result.run) }
  claim if succeeds and calendar.is_realistic(city.zone) {
    is_nearest(city, meant, result.as_of, result.run)
  }

  // No update makes its run more than 12 hours late or early at any stop.
  claim if succeeds and not result.is_canceled {
    every position in 0..result.marks.size {
      every delay: Duration {
        if forecast.carries(result, delay, position) { delay.abs() <= 12h }
      }
    }
  }

  // A bus only sets out early from its first stop if the feed says so of its departure.
  claim if succeeds and result.marks.first() is some(:delayed(delay)) and delay < 0s {
    city.trip(result.run).visits.first() is some(first)
      and any stop in meant.stops { names(stop, first) and is_timed(stop.departure) }
  }

  // Sending an old measurement again doesn't make it fresh, and nor does dating it in the future.
  claim if succeeds { result.as_of <= envelope.sent }
  claim if succeeds and given.timestamp?.instant() is some(measured) {
    result.as_of <= measured.moment()
  }

  // Nobody is told to expect a bus at a visit that the update skips, whatever times come with it.
  claim if succeeds and not result.is_canceled {
    every position, visit in city.trip(result.run).visits {
      every stop in meant.stops {
        if result.misfit is none and names(stop, visit) and stop.relationship is :skipped {
          result.marks.get(position) == :skipped
        }
      }
    }
  }

  // That's so whatever else the update gets wrong, as long as its run and that visit are clear.
  claim every run: Run {
    if calendar.is_realistic(city.zone)
        and meant.relationship is :scheduled
        and is_meant(city, meant, envelope.sent, run)
        and city.trips.get(run.trip_id) is some(trip) {
      every position, visit in trip.visits {
        if clearly_skips(meant.stops, trip.visits, visit) {
          succeeds and result.run == run and result.marks.get(position) == :skipped
        }
      }
    }
  }

  Envelope { message_index, sent } = envelope
  rescheduled = reschedule(city, given)
  update = rescheduled else given
  is_canceled = match update.relationship {
    :scheduled => false
    :canceled | :deleted => true
    :added | :unscheduled | :replacement | :duplicated | :new | :unrecognized => fail Unmatched {
      reason: "{update.relationship.name} trips aren't supported",
    }
  }

  // A timestamp that's no Instant is after 9999, and so later than its message's.
  as_of = min(update.timestamp?.instant()?.moment() else sent, sent)
  run = find_run(city, update, as_of)
  visits = city.trip(run).visits
  trip_delay = update.delay.map(seconds => Duration.from_seconds(seconds))
  marks = fitting_marks(visits, city.origin(run), update) catch e {
    skips = clear_skips(visits, stops_to_read(update))
    if not skips.has(:skipped) { fail e }
    return Report { message_index, entity_id, run, as_of, marks: skips, misfit: e.reason }
  }

  Report { message_index, entity_id, run, as_of, is_canceled, trip_delay, marks }
}
