// The terms in which replay's claims are stated, and their lemmas. None of this runs.
part of replay

// Which messages count.

// Of snapshots from the same second, the one that's given last is the latest.
spec fn is_latest_snapshot(received: [Received], at: Int, now: Moment) -> Bool {
  snapshot = received.get(at) else return false
  snapshot.message.kind is :full and snapshot.sent() <= now and every other_at, other in received {
    if other.message.kind is :full and other.sent() <= now {
      (other.sent(), other_at) <= (snapshot.sent(), at)
    }
  }
}

spec fn is_superseded(earlier: Received, received: [Received], now: Moment) -> Bool {
  any other in received {
    other.message.kind is :full and earlier.sent() < other.sent() <= now
  }
}

spec fn is_for_another_edition(city: Timetable, source: Received) -> Bool {
  source.message.edition is not none and source.message.edition != city.edition
}

// Which reports stand.

// The reports that stand after some messages, in the order they came.
spec fn after_messages(city: Timetable, stop_id: Str, sources: [Received]) -> [Report] {
  claim loses_nothing(city, stop_id, sources, result)
  claim every report in result {
    any source in sources { is_source(city, source, report) }
  }

  last = sources.last() else return []
  before = after_messages(city, stop_id, sources[..sources.size - 1])
  envelope = Envelope { message_index: sources.size - 1, sent: last.sent() }
  after_entities(city, stop_id, before, envelope, last.message.entities)
}

// A deletion withdraws all that its id has said.
spec fn after_entities(
  city: Timetable,
  stop_id: Str,
  reports: [Report],
  envelope: Envelope,
  entities: [Entity],
) -> [Report] {
  claim every report in reports { result.has(report) or deletes(entities, report.entity_id) }
  claim every report in result {
    reports.has(report) or any entity in entities { is_from(city, entity, envelope.sent, report) }
  }

  claim every entity in entities {
    is_heard(city, stop_id, envelope, entity, result) or deletes(entities, entity.id)
  }

  last = entities.last() else return reports
  before = after_entities(city, stop_id, reports, envelope, entities[..entities.size - 1])
  if last.is_deleted { return before.filter(report => report.entity_id != last.id) }
  if report_of(city, stop_id, envelope, last) is some(report) { before + [report] } else { before }
}

// An update makes a report if its trip calls at the stop and it can be matched. Only claims call
// this. It isn't a spec function, since a proof could then not suppose that `to_report` returns.
fn report_of(city: Timetable, stop_id: Str, envelope: Envelope, entity: Entity) -> Report? {
  claim if result is some(report) { is_from(city, entity, envelope.sent, report) }

  if entity.is_deleted { return none }
  update = try entity.trip_update
  trip = try city.trips.get(try update.trip_id)
  if not trip.visits.any(visit => visit.stop_id == stop_id) { return none }
  matching.to_report(city, envelope, entity.id, update) catch _ { return none }
}

// One of the message's updates is on the report's run, and says what the report does of each stop.
spec fn is_source(city: Timetable, source: Received, report: Report) -> Bool {
  any entity in source.message.entities { is_from(city, entity, source.sent(), report) }
}

spec fn is_from(city: Timetable, entity: Entity, sent: Moment, report: Report) -> Bool {
  report.as_of <= sent
    and entity.id == report.entity_id
    and not entity.is_deleted
    and entity.trip_update is some(update)
    and matching.is_source_of(report, city, update, sent)
}

spec fn loses_nothing(
  city: Timetable,
  stop_id: Str,
  sources: [Received],
  reports: [Report],
) -> Bool {
  every message_index, source in sources {
    every entity in source.message.entities {
      is_heard(city, stop_id, Envelope { message_index, sent: source.sent() }, entity, reports)
        or any other in sources { deletes(other.message.entities, entity.id) }
    }
  }
}

// If the entity makes a report, it's among these.
spec fn is_heard(
  city: Timetable,
  stop_id: Str,
  envelope: Envelope,
  entity: Entity,
  reports: [Report],
) -> Bool {
  report = report_of(city, stop_id, envelope, entity) else return true
  reports.has(report)
}

spec fn deletes(entities: [Entity], id: Str) -> Bool {
  any entity in entities { entity.is_deleted and entity.id == id }
}

// Why they can be gathered from the last to the first.

// The reports that stand just before one of a message's entities.
spec fn up_to(
  city: Timetable,
  stop_id: Str,
  sources: [Received],
  message_index: Size,
  at: Int,
) -> [Report] {
  source = sources.get(message_index) else return []
  entities = source.message.entities
  if at < 0 or at > entities.size { return [] }
  earlier = after_messages(city, stop_id, sources[..message_index])
  envelope = Envelope { message_index, sent: source.sent() }
  after_entities(city, stop_id, earlier, envelope, entities[..at])
}

spec fn without(reports: [Report], deleted: Set<Text>) -> [Report] {
  reports.filter(report => not deleted.has(report.entity_id))
}

// What one entity does to the reports before it, given the ids that are deleted after it.
proof fn step_back(
  city: Timetable,
  stop_id: Str,
  sources: [Received],
  message_index: Size,
  at: Size,
  deleted: Set<Text>,
) {
  require message_index < sources.size and at < sources[message_index].message.entities.size

  spec entity = sources[message_index].message.entities[at]
  spec envelope = Envelope { message_index, sent: sources[message_index].sent() }
  spec before = up_to(city, stop_id, sources, message_index, at)
  spec after = without(up_to(city, stop_id, sources, message_index, at + 1), deleted)

  claim every both: Set<Text> {
    if entity.is_deleted and is_with_id(both, deleted, entity.id) {
      identical(after, without(before, both))
    }
  } by {
    deletions_add_up(before, entity.id, deleted, both)
  }

  claim if not entity.is_deleted {
    if report_of(city, stop_id, envelope, entity) is some(report) and not deleted.has(entity.id) {
      identical(after, without(before, deleted) + [report])
    } else {
      identical(after, without(before, deleted))
    }
  }
}

spec fn is_with_id(both: Set<Text>, others: Set<Text>, id: Str) -> Bool {
  every it: Text { both.has(it) == (it == id or others.has(it)) }
}

proof fn deletions_add_up(reports: [Report], id: Str, others: Set<Text>, both: Set<Text>) {
  require is_with_id(both, others, id)
  claim identical(
    without(reports.filter(report => report.entity_id != id), others),
    without(reports, both),
  )

  if reports.size > 0 {
    deletions_add_up(reports[..reports.size - 1], id, others, both)
  }
}
