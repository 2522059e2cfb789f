// Rewrites `unscheduled` where it's supported, so that the rest of matching can refuse it.
part of matching

// On a bus that picks its own start, an unscheduled trip or stop counts as scheduled. Returns none
// for an update on any other run, which then isn't copied.
fn reschedule(city: Timetable, update: TripUpdate) -> TripUpdate? {
  claim (result is not none) == has_own_start(city, update)
  claim if result is some(rewritten) { is_rescheduled(rewritten, update) }

  if not names_own_start(city, update) { return none }
  TripUpdate {
    ..update,
    relationship: if update.relationship is :unscheduled {
      :scheduled
    } else {
      update.relationship
    },
    stops: update.stops.map(stop => {
      if stop.relationship is :unscheduled {
        StopUpdate { ..stop, relationship: :scheduled }
      } else {
        stop
      }
    }),
  }
}

fn names_own_start(city: Timetable, update: TripUpdate) -> Bool {
  trip = city.trips.get(update.trip_id else return false) else return false
  first = trip.visits.first() else return false
  start = calendar.parse_time(update.start_time else return false) else return false
  trip.picks_own_start(start - first.departure)
}
