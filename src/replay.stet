// Combines a full snapshot with the partial updates that came after it.
part replay/rules

import ./feed { Entity, Message, TripUpdate }
import ./forecast { Report }
import ./matching { Envelope }
import ./spaces
import ./timetable { Timetable }

// How far the feed's clock may be ahead of this machine's.
const clock_tolerance = 1m

// A message, and the name of the file that it came from.
pub type Received { pub readonly name: Text, pub readonly message: Message }

// Takes the spaces from around all that refers to the timetable. Entity ids are the feed's own.
pub fn Received.new(name: Str, take message: Message) -> Received {
  drop_spaces(edit message.edition)
  for edit entity in message.entities {
    edit update = entity.trip_update else continue
    drop_spaces(edit update.trip_id)
    drop_spaces(edit update.start_date)
    drop_spaces(edit update.start_time)
    for edit stop in update.stops { drop_spaces(edit stop.stop_id) }
  }

  Received { name, message }
}

// Most ids have no spaces, and aren't copied.
fn drop_spaces(edit text: Text?) {
  if spaces.given_value(text) != text { text = spaces.given_value(text) }
}

pub fn Received.sent(self) -> Moment {
  claim result.micros() == @message.timestamp.seconds * 1_000_000

  @message.timestamp.moment()
}

// What the feed has said about the trips that call at one stop.
pub type Live {
  pub readonly reports: List<Report>,
  pub readonly last_heard: Moment?,
  pub readonly warnings: List<Text>,
}

pub data WrongEdition { name: Text, edition: Text }

// The time of a board for "now". It's moved on a little where that saves a message that was just
// fetched from being ignored as one from the future.
pub fn present(clock: Moment, received: [Received]) -> Moment {
  claim clock <= result <= clock + 1m
  claim every it in received { it.sent() <= result or it.sent() > clock + 1m }
  claim result == clock or any it in received { it.sent() == result }

  received.map(it => it.sent()).filter(sent => clock < sent <= clock + clock_tolerance).max()
    else clock
}

// The messages that count at `now`, in the order they were sent: the latest snapshot and all that
// follow it. Within one second, snapshots go first, since a change does no harm if it's repeated.
fn in_effect(received: [Received], now: Moment) -> List<Received> {
  claim every kept in result { received.has(kept) and kept.sent() <= now }

  // Nothing outlives a later snapshot.
  claim every kept in result { not is_superseded(kept, received, now) }

  // A partial update is only lost to a later snapshot.
  claim every change in received {
    if change.message.kind is :partial and change.sent() <= now {
      result.has(change) or is_superseded(change, received, now)
    }
  }

  // The latest snapshot is kept, and comes first. After it come changes, with the oldest first.
  claim every at, snapshot in received {
    if is_latest_snapshot(received, at, now) { result.first() == snapshot }
  }

  claim every at in 1..result.size {
    result[at].message.kind is :partial and result[at - 1].sent() <= result[at].sent()
  }

  // Changes from the same second count in the order they were given.
  claim every later, second in result {
    every first in result[..later] {
      if first.message.kind is :partial and first.sent() == second.sent() {
        appears_before(received, first, second)
      }
    }
  }

  var past = received.filter(it => it.sent() <= now)
  past.sort_by(it => (it.sent(), it.message.kind is :partial))

  // The sort is stable. Without this step, the claim on ties needs a long search.
  prove every later in 0..past.size {
    every earlier in 0..later {
      if past[earlier].sent() == past[later].sent()
          and past[earlier].message.kind == past[later].message.kind {
        appears_before(received, past[earlier], past[later])
      }
    }
  }

  snapshot = past.find_last_where(it => it.message.kind is :full) else return past
  past.split_off(snapshot)
}

pub fn combine(city: Timetable, stop_id: Str, received: [Received], now: Moment) -> Live {
  claim fails == any source in in_effect(received, now) { is_for_another_edition(city, source) }
  claim if succeeds {
    identical(result.reports, after_messages(city, stop_id, in_effect(received, now)))
      and result.last_heard == in_effect(received, now).last()?.sent()
  }

  // Every report is from a message that has been sent, that no snapshot has cleared, and that
  // doesn't name another edition.
  claim if succeeds {
    every report in result.reports {
      any source in received {
        is_source(city, source, report)
          and source.sent() <= now
          and not is_superseded(source, received, now)
          and not is_for_another_edition(city, source)
      }
    }
  }

  // News of a bus that comes this way is never lost, unless the feed withdraws it.
  claim if succeeds {
    loses_nothing(city, stop_id, in_effect(received, now), result.reports)
  }

  sources = in_effect(received, now)

  // Another edition may use the same ids for other trips, so nothing in its message can be trusted.
  for source in sources {
    if source.message.edition is some(edition) and city.edition != edition {
      fail WrongEdition { name: source.name, edition }
    }
  }

  var warnings = List<Text>()
  reports = standing_reports(city, stop_id, sources, edit warnings)
  for source in received {
    if source.sent() > now {
      warnings.push("{source.name} is ignored, as it's from after the board's time")
    }
  }

  Live { reports, last_heard: sources.last()?.sent(), warnings }
}

// This goes from the last entity to the first, so that it meets each deletion before the reports
// that it withdraws, and never has to search for them.
fn standing_reports(
  city: Timetable,
  stop_id: Str,
  sources: [Received],
  edit warnings: List<Text>,
) -> List<Report> {
  claim identical(result, after_messages(city, stop_id, sources))
  claim every report in result {
    any source in sources { is_source(city, source, report) }
  }

  var reports = List<Report>(), problems = List<Text>(), deleted = Set<Text>()
  for message_index, source in reverse sources {
    invariant identical(
      after_messages(city, stop_id, sources),
      without(after_messages(city, stop_id, sources[..message_index]), deleted)
        + reports.reversed(),
    )

    envelope = Envelope { message_index, sent: source.sent() }
    for at, entity in reverse source.message.entities {
      invariant identical(
        after_messages(city, stop_id, sources),
        without(up_to(city, stop_id, sources, message_index, at), deleted) + reports.reversed(),
      )

      proof step_back(city, stop_id, sources, message_index, at, deleted)
      if entity.is_deleted { deleted.add(entity.id) }

      outcome = match_entity(city, stop_id, envelope, entity)
      if warning_about(source, entity, outcome) is some(problem) { problems.push(problem) }
      if take outcome is :matched(report) and not deleted.has(entity.id) { reports.push(report) }
    }
  }

  warnings.append(problems.reversed())
  reports.reverse()
  reports
}

// What comes of one entity, before any deletion.
type Outcome = passed_over | ignored(reason: Text) | matched(Report)

fn match_entity(city: Timetable, stop_id: Str, envelope: Envelope, entity: Entity) -> Outcome {
  claim match result {
    :matched(report) => identical(report_of(city, stop_id, envelope, entity), some(report))
    :passed_over | :ignored(_) => report_of(city, stop_id, envelope, entity) is none
  }

  update = entity.trip_update else return :passed_over
  if entity.is_deleted or not may_concern(city, stop_id, update) { return :passed_over }
  report = matching.to_report(city, envelope, entity.id, update) catch e {
    return :ignored(e.reason)
  }

  :matched(report)
}

fn warning_about(source: Received, entity: Entity, outcome: Outcome) -> Text? {
  problem = match outcome {
    :passed_over => return none
    :ignored(reason) => "is ignored: {reason}"
    :matched(report) => "counts only for the skips that fit: {try report.misfit}"
  }

  "{source.name}: entity {entity.id} {problem}"
}

// A trip that the timetable doesn't have might call anywhere, so it's worth a warning.
fn may_concern(city: Timetable, stop_id: Str, update: TripUpdate) -> Bool {
  trip = city.trips.get(update.trip_id else return true) else return true
  trip.calls_at(stop_id)
}
