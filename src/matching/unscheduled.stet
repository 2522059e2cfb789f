// Rewrites `unscheduled` where it's supported, so that the rest of matching can refuse it.
part of matching

// On a bus that picks its own start, an unscheduled trip or stop counts as scheduled.
fn normalize(city: Timetable, update: TripUpdate) -> TripUpdate {
  claim if has_own_start(city, update) { is_rescheduled(result, update) } else { result == update }

  if not names_own_start(city, update) { return update }
  TripUpdate {
    ..update,
    relationship: if update.relationship is :unscheduled {
      :scheduled
    } else {
      update.relationship
    },
    stops: update.stops.map(stop => {
      if stop.relationship is :unscheduled {
        StopUpdate { ..stop, relationship: :scheduled }
      } else {
        stop
      }
    }),
  }
}

fn names_own_start(city: Timetable, update: TripUpdate) -> Bool {
  trip = city.trips.get(update.trip_id else return false) else return false
  first = trip.visits.first() else return false
  start = calendar.parse_time(update.start_time else return false) else return false
  trip.picks_own_start(start - first.departure)
}
