// Rewrites `unscheduled` where it's supported, so that the rest of matching can refuse it.
part of matching

// On a bus of an inexact headway, a trip or a stop that's marked unscheduled counts as scheduled.
fn normalize(city: Timetable, update: TripUpdate) -> TripUpdate {
  claim if is_on_loose_bus(city, update) {
    is_rescheduled(result, update)
  } else {
    result == update
  }

  if not names_loose_bus(city, update) { return update }
  TripUpdate {
    ..update,
    relationship: if update.relationship is :unscheduled {
      :scheduled
    } else {
      update.relationship
    },
    stops: update.stops.map(stop => {
      if stop.relationship is :unscheduled {
        StopUpdate { ..stop, relationship: :scheduled }
      } else {
        stop
      }
    }),
  }
}

fn names_loose_bus(city: Timetable, update: TripUpdate) -> Bool {
  trip = city.trips.get(update.trip_id else return false) else return false
  first = trip.visits.first() else return false
  start = calendar.parse_time(update.start_time else return false) else return false
  trip.is_loose(start - first.departure)
}
