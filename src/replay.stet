// Combines a full snapshot with the partial updates that came after it.
import ./feed { Entity, Message, TripUpdate }
import ./forecast { Report }
import ./matching { Envelope }
import ./spaces
import ./timetable { Timetable }

// How far the feed's clock may be ahead of this machine's.
const clock_tolerance = 1m

// A message, and the name of the file that it came from.
pub type Received { pub readonly name: Text, pub readonly message: Message }

// Takes the spaces from around all that refers to the timetable. Entity ids are the feed's own.
pub fn Received.new(name: Str, take message: Message) -> Received {
  drop_spaces(edit message.edition)
  for edit entity in message.entities {
    edit update = entity.trip_update else continue
    drop_spaces(edit update.trip_id)
    drop_spaces(edit update.start_date)
    drop_spaces(edit update.start_time)
    for edit stop in update.stops { drop_spaces(edit stop.stop_id) }
  }

  Received { name, message }
}

// Most ids have no spaces, and aren't copied.
fn drop_spaces(edit text: Text?) {
  if spaces.given_value(text) != text { text = spaces.given_value(text) }
}

pub fn Received.sent(self) -> Moment {
  claim result.micros() == @message.timestamp.seconds * 1_000_000

  @message.timestamp.moment()
}

// What the feed has said about the trips that call at one stop.
pub type Live {
  pub readonly reports: List<Report>,
  pub readonly last_heard: Moment?,
  pub readonly warnings: List<Text>,
}

pub data WrongEdition { name: Text, edition: Text }

// The time of a board for "now". It's moved on a little where that saves a message that was just
// fetched from being ignored as one from the future.
pub fn present(clock: Moment, received: [Received]) -> Moment {
  claim clock <= result <= clock + 1m
  claim every it in received { it.sent() <= result or it.sent() > clock + 1m }
  claim result == clock or any it in received { it.sent() == result }

  received.map(it => it.sent()).filter(sent => clock < sent <= clock + clock_tolerance).max()
    else clock
}

// The messages that count at `now`, in the order they were sent: the latest snapshot and all that
// follow it. Within one second, snapshots go first, since a change does no harm if it's repeated.
fn in_effect(received: [Received], now: Moment) -> List<Received> {
  claim every kept in result { received.has(kept) and kept.sent() <= now }

  // Nothing outlives a later snapshot.
  claim every kept in result { not is_superseded(kept, received, now) }

  // A partial update is only lost to a later snapshot.
  claim every change in received {
    if change.message.kind is :partial and change.sent() <= now {
      result.has(change) or is_superseded(change, received, now)
    }
  }

  // The latest snapshot is kept, and comes first. After it come changes, with the oldest first.
  claim every at, snapshot in received {
    if is_latest_snapshot(received, at, now) { result.first() == snapshot }
  }

  claim every at in 1..result.size {
    result[at].message.kind is :partial and result[at - 1].sent() <= result[at].sent()
  }

  // Changes from the same second count in the order they were given.
  claim every later, second in result {
    every first in result[..later] {
      if first.message.kind is :partial and first.sent() == second.sent() {
        appears_before(received, first, second)
      }
    }
  }

  var past = received.filter(it => it.sent() <= now)
  past.sort_by(it => (it.sent(), it.message.kind is :partial))

  // The sort is stable. Without this step, the claim on ties needs a long search.
  prove every later in 0..past.size {
    every earlier in 0..later {
      if past[earlier].sent() == past[later].sent()
          and past[earlier].message.kind == past[later].message.kind {
        appears_before(received, past[earlier], past[later])
      }
    }
  }

  snapshot = past.find_last_where(it => it.message.kind is :full) else return past
  past.split_off(snapshot)
}

// Of snapshots from the same second, the one that's given last is the latest.
spec fn is_latest_snapshot(received: [Received], at: Int, now: Moment) -> Bool {
  snapshot = received.get(at) else return false
  snapshot.message.kind is :full and snapshot.sent() <= now and every other_at, other in received {
    if other.message.kind is :full and other.sent() <= now {
      (other.sent(), other_at) <= (snapshot.sent(), at)
    }
  }
}

spec fn is_superseded(earlier: Received, received: [Received], now: Moment) -> Bool {
  any other in received {
    other.message.kind is :full and earlier.sent() < other.sent() <= now
  }
}

pub fn combine(city: Timetable, stop_id: Str, received: [Received], now: Moment) -> Live {
  claim fails == any source in in_effect(received, now) { is_for_another_edition(city, source) }
  claim if succeeds {
    identical(result.reports, after_messages(city, stop_id, in_effect(received, now)))
      and result.last_heard == in_effect(received, now).last()?.sent()
  }

  // Every report is from a message that has been sent, that no snapshot has cleared, and that
  // doesn't name another edition.
  claim if succeeds {
    every report in result.reports {
      any source in received {
        is_source(city, source, report)
          and source.sent() <= now
          and not is_superseded(source, received, now)
          and not is_for_another_edition(city, source)
      }
    }
  }

  // News of a bus that comes this way is never lost, unless the feed withdraws it.
  claim if succeeds {
    loses_nothing(city, stop_id, in_effect(received, now), result.reports)
  }

  sources = in_effect(received, now)

  // Another edition may use the same ids for other trips, so nothing in its message can be trusted.
  for source in sources {
    if source.message.edition is some(edition) and city.edition != edition {
      fail WrongEdition { name: source.name, edition }
    }
  }

  var warnings = List<Text>()
  reports = standing_reports(city, stop_id, sources, edit warnings)
  for source in received {
    if source.sent() > now {
      warnings.push("{source.name} is ignored, as it's from after the board's time")
    }
  }

  Live { reports, last_heard: sources.last()?.sent(), warnings }
}

spec fn is_for_another_edition(city: Timetable, source: Received) -> Bool {
  source.message.edition is not none and source.message.edition != city.edition
}

// One of the message's updates is on the report's run, and says what the report does of each stop.
spec fn is_source(city: Timetable, source: Received, report: Report) -> Bool {
  report.as_of <= source.sent() and any entity in source.message.entities {
    entity.id == report.entity_id
      and not entity.is_deleted
      and entity.trip_update is some(update)
      and matching.is_source_of(report, city, update, source.sent())
  }
}

spec fn loses_nothing(
  city: Timetable,
  stop_id: Str,
  sources: [Received],
  reports: [Report],
) -> Bool {
  every message_index, source in sources {
    every entity in source.message.entities {
      is_heard(city, stop_id, Envelope { message_index, sent: source.sent() }, entity, reports)
        or any other in sources { deletes(other.message.entities, entity.id) }
    }
  }
}

// If the entity makes a report, it's among these.
spec fn is_heard(
  city: Timetable,
  stop_id: Str,
  envelope: Envelope,
  entity: Entity,
  reports: [Report],
) -> Bool {
  report = report_of(city, stop_id, envelope, entity) else return true
  reports.has(report)
}

spec fn deletes(entities: [Entity], id: Str) -> Bool {
  any entity in entities { entity.is_deleted and entity.id == id }
}

// The reports that stand after some messages, in the order they came.
spec fn after_messages(city: Timetable, stop_id: Str, sources: [Received]) -> [Report] {
  claim loses_nothing(city, stop_id, sources, result)

  last = sources.last() else return []
  before = after_messages(city, stop_id, sources[..sources.size - 1])
  envelope = Envelope { message_index: sources.size - 1, sent: last.sent() }
  after_entities(city, stop_id, before, envelope, last.message.entities)
}

// A deletion withdraws all that its id has said.
spec fn after_entities(
  city: Timetable,
  stop_id: Str,
  reports: [Report],
  envelope: Envelope,
  entities: [Entity],
) -> [Report] {
  claim every report in reports { result.has(report) or deletes(entities, report.entity_id) }
  claim every entity in entities {
    is_heard(city, stop_id, envelope, entity, result) or deletes(entities, entity.id)
  }

  last = entities.last() else return reports
  before = after_entities(city, stop_id, reports, envelope, entities[..entities.size - 1])
  if last.is_deleted { return before.filter(report => report.entity_id != last.id) }
  if report_of(city, stop_id, envelope, last) is some(report) { before + [report] } else { before }
}

// An update makes a report if its trip calls at the stop and it can be matched. Only claims call
// this. It isn't a spec function, since a proof could then not suppose that `to_report` returns.
fn report_of(city: Timetable, stop_id: Str, envelope: Envelope, entity: Entity) -> Report? {
  if entity.is_deleted { return none }
  update = try entity.trip_update
  trip = try city.trips.get(try update.trip_id)
  if not trip.visits.any(visit => visit.stop_id == stop_id) { return none }
  matching.to_report(city, envelope, entity.id, update) catch _ { return none }
}

// This goes from the last entity to the first, so that it meets each deletion before the reports
// that it withdraws, and never has to search for them.
fn standing_reports(
  city: Timetable,
  stop_id: Str,
  sources: [Received],
  edit warnings: List<Text>,
) -> List<Report> {
  claim identical(result, after_messages(city, stop_id, sources))
  claim every report in result {
    any source in sources { is_source(city, source, report) }
  }

  spec all = after_messages(city, stop_id, sources)
  var reports = List<Report>(), problems = List<Text>(), deleted = Set<Text>()
  for message_index, source in reverse sources {
    invariant identical(
      all,
      without(after_messages(city, stop_id, sources[..message_index]), deleted)
        + reports.reversed(),
    )
    invariant every report in reports {
      any it in sources { is_source(city, it, report) }
    }

    spec earlier = after_messages(city, stop_id, sources[..message_index])
    envelope = Envelope { message_index, sent: source.sent() }
    entities = source.message.entities
    for at, entity in reverse entities {
      invariant identical(
        all,
        without(after_entities(city, stop_id, earlier, envelope, entities[..at]), deleted)
          + reports.reversed(),
      )
      invariant every report in reports {
        any it in sources { is_source(city, it, report) }
      }

      spec before = after_entities(city, stop_id, earlier, envelope, entities[..at])
      spec after = after_entities(city, stop_id, earlier, envelope, entities[..at + 1])
      if entity.is_deleted {
        spec old_deleted = deleted
        deleted.add(entity.id)
        prove identical(without(after, old_deleted), without(before, deleted)) by {
          deletions_add_up(before, entity.id, old_deleted, deleted)
        }
      } else if entity.trip_update is some(update) and may_concern(city, stop_id, update) {
        report = matching.to_report(city, envelope, entity.id, update) catch e {
          problems.push("{source.name}: entity {entity.id} is ignored: {e.reason}")
          continue
        }

        if report.misfit is some(reason) {
          problems.push(
            "{source.name}: entity {entity.id} counts only for the skips that fit: {reason}"
          )
        }

        prove identical(after, before + [report])
        prove identical(
          without(after, deleted),
          without(before, deleted) + without([report], deleted),
        )
        if not deleted.has(entity.id) { reports.push(report) }
      }
    }
  }

  warnings.append(problems.reversed())
  reports.reverse()
  reports
}

spec fn without(reports: [Report], deleted: Set<Text>) -> [Report] {
  reports.filter(report => not deleted.has(report.entity_id))
}

proof fn deletions_add_up(reports: [Report], id: Str, others: Set<Text>, both: Set<Text>) {
  require every it: Text { both.has(it) == (it == id or others.has(it)) }
  claim identical(
    without(reports.filter(report => report.entity_id != id), others),
    without(reports, both),
  )

  if reports.size > 0 {
    deletions_add_up(reports[..reports.size - 1], id, others, both)
  }
}

// A trip that the timetable doesn't have might call anywhere, so it's worth a warning.
fn may_concern(city: Timetable, stop_id: Str, update: TripUpdate) -> Bool {
  trip = city.trips.get(update.trip_id else return true) else return true
  trip.calls_at(stop_id)
}
