// Marks each visit of a run with what an update says of it.
part of matching

// Fails if the update doesn't fit the run.
fn fitting_marks(visits: [Visit], origin: Moment, update: TripUpdate) -> List<Mark> {
  claim succeeds == fits_run(update, visits, origin)
  claim if succeeds { are_marks_of(result, stops_in_force(update), visits, origin) }

  marks = to_marks(visits, origin, stops_to_read(update))
  if update.relationship is :scheduled
      and update.delay is some(seconds)
      and marks.first() is some(:silent | :served | :skipped) {
    _ = believed_delay(judge_delay(Duration.from_seconds(seconds)), visits[0])
  }

  marks
}

fn to_marks(visits: [Visit], origin: Moment, stops: [StopUpdate]) -> List<Mark> {
  claim succeeds == (are_clear(stops, visits) and are_believable(stops, visits, origin))
  claim if succeeds { are_marks_of(result, stops, visits, origin) }

  var marks = List.filled(visits.size, Mark.silent)
  for at, stop in stops {
    invariant are_marks_of(marks, stops[..at], visits, origin)

    position = find_visit(visits, stop)
    if marks[position] is not :silent {
      fail Unmatched { reason: "it gives {describe(stop)} twice" }
    }

    marks[position] = to_mark(visits[position], position, origin, stop)
  }

  marks
}

fn to_mark(visit: Visit, position: Size, origin: Moment, stop: StopUpdate) -> Mark {
  claim succeeds
    == (stop.relationship is :scheduled | :skipped | :no_data
      and is_believable(stop, visit, origin))
  claim if succeeds { is_mark_of(result, position, stop, visit, origin) }

  match stop.relationship {
    :skipped => :skipped
    :no_data => :no_data
    :scheduled => {
      delay = believed_delay(lateness_at(stop, visit, origin), visit) else return :served

      // A bus that's early at its first stop waits there until it's due to set out.
      is_waiting = position == 0 and delay < 0s and not gives_departure(stop)
      :delayed(if is_waiting { 0s } else { delay })
    }
    :unscheduled | :unrecognized => fail Unmatched {
      reason: "{stop.relationship.name} stops aren't supported",
    }
  }
}

// Returns none if no time is given, and fails if it's too far off.
fn believed_delay(lateness: Lateness, visit: Visit) -> Duration? {
  match lateness {
    :untimed => none
    :believed(delay) => delay
    :too_late => fail too_far_off("late", visit)
    :too_early => fail too_far_off("early", visit)
  }
}

fn too_far_off(way: Str, visit: Visit) -> Unmatched {
  Unmatched { reason: "it makes the bus more than 12 hours {way} at stop {visit.stop_id}" }
}

fn clear_skips(visits: [Visit], stops: [StopUpdate]) -> List<Mark> {
  claim are_skips_of(result, stops, visits)

  var marks = List.filled(visits.size, Mark.silent)
  for stop in stops {
    if stop.relationship is not :skipped { continue }
    position = find_visit(visits, stop) catch _ { continue }
    marks[position] = :skipped
  }

  marks
}

fn find_visit(visits: [Visit], stop: StopUpdate) -> Size {
  // It finds the visit if there's exactly one that the update could mean, and never guesses.
  claim succeeds == (visits.count(visit => names(stop, visit)) == 1)
  claim if succeeds { result < visits.size and names(stop, visits[result]) }

  if stop.stop_sequence is none and stop.stop_id is none {
    fail Unmatched { reason: "a stop has neither stop_sequence nor stop_id" }
  }

  if visits.count(visit => names_visit(stop, visit)) > 1 {
    fail Unmatched {
      reason: "the trip visits {describe(stop)} more than once, so it needs a stop_sequence",
    }
  }

  visits.find_where(visit => names_visit(stop, visit))
    else fail Unmatched { reason: "the trip has no {describe(stop)}" }
}

fn describe(stop: StopUpdate) -> Text {
  var parts = List<Text>()
  if stop.stop_id is some(id) { parts.push("stop {id}") }
  if stop.stop_sequence is some(sequence) { parts.push("stop_sequence {sequence}") }
  parts.join(" at ")
}
