// Reads what one of an update's stops says. Finding the run and marking its visits both go by this.
part of matching

// An update that makes its run any later or earlier than this isn't believed.
const max_delay = 12h

// How late a stop's times, or a trip's own delay, make the bus.
type Lateness = untimed | believed(Duration) | too_late | too_early

// A cancellation counts whatever its stops say.
fn stops_to_read(update: TripUpdate) -> [StopUpdate] {
  if update.relationship is :scheduled { update.stops[..] } else { [] }
}

fn names_visit(stop: StopUpdate, visit: Visit) -> Bool {
  (stop.stop_sequence is not none or stop.stop_id is not none)
    and (stop.stop_sequence is none or stop.stop_sequence == visit.sequence)
    and (stop.stop_id is none or stop.stop_id == visit.stop_id)
}

// GTFS Realtime has a clock time outrank a delay.
fn lateness_at(stop: StopUpdate, visit: Visit, origin: Moment) -> Lateness {
  event = deciding_event(stop) else return :untimed
  if event.time is some(given) {
    instant = given.instant() else return if given.seconds > 0 { :too_late } else { :too_early }
    due = if gives_departure(stop) { visit.departure } else { visit.arrival }
    return judge_delay(instant.moment() - (origin + due))
  }

  judge_delay(Duration.from_seconds(event.delay else return :untimed))
}

fn judge_delay(delay: Duration) -> Lateness {
  if delay.abs() <= max_delay { return :believed(delay) }
  if delay > 0s { :too_late } else { :too_early }
}

// The departure, or if that says nothing, the arrival.
fn deciding_event(stop: StopUpdate) -> Event? {
  if gives_departure(stop) { stop.departure } else { stop.arrival }
}

fn gives_departure(stop: StopUpdate) -> Bool {
  stop.departure?.time is not none or stop.departure?.delay is not none
}

fn gives_clock_time(stop: StopUpdate) -> Bool { deciding_event(stop)?.time is not none }
