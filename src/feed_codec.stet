// Decodes and encodes feed messages. The field numbers are those of gtfs-realtime.proto.
import ./feed { Entity, Event, Message, StopUpdate, TripUpdate }
import ./feed_time { EventTime, Instant, UpdateTime }
import ./wire { Fields, Malformed, Writer }

pub fn decode(bytes: [u8]) -> Message {
  fields = wire.parse(bytes)
  header = fields.message(1) else fail Malformed { reason: "it has no header" }
  version = header.text(1) else fail Malformed { reason: "its header has no format version" }
  if not (version.cut('.').0 is "1" | "2") {
    fail Malformed { reason: "format version {version} isn't supported" }
  }

  // Messages that are joined end to end would merge, and all get the last one's timestamp.
  if header.count(3) > 1 { fail Malformed { reason: "it holds more than one message" } }

  code = header.int(2) else feed.Kind.full.code
  Message {
    kind: feed.Kind.all.first_where(kind => kind.code == code)
      else fail Malformed { reason: "it's neither full nor partial" },
    timestamp: read_header_time(header),
    edition: header.text(4),
    entities: fields.repeated(2).map(part => decode_entity(wire.parse(part))),
  }
}

fn decode_entity(fields: Fields) -> Entity {
  Entity {
    id: fields.text(1) else fail Malformed { reason: "an entity has no id" },
    is_deleted: fields.int(2) is some(flag) and flag != 0,
    trip_update: fields.message(3).map(update => decode_trip_update(update)),
  }
}

fn decode_trip_update(fields: Fields) -> TripUpdate {
  trip = fields.message(1) else fail Malformed { reason: "a trip update names no trip" }
  code = trip.int(4) else feed.TripRelationship.scheduled.code
  TripUpdate {
    trip_id: trip.text(1),
    start_time: trip.text(2),
    start_date: trip.text(3),
    relationship: feed.TripRelationship.all.first_where(it => it.code == code) else :unrecognized,
    stops: fields.repeated(2).map(part => decode_stop_update(wire.parse(part))),
    timestamp: fields.unsigned(4).map(seconds => UpdateTime { seconds }),
    delay: read_delay(fields, 5),
  }
}

fn decode_stop_update(fields: Fields) -> StopUpdate {
  code = fields.int(5) else feed.StopRelationship.scheduled.code
  StopUpdate {
    stop_sequence: read_sequence(fields, 1),
    arrival: fields.message(2).map(event => decode_event(event)),
    departure: fields.message(3).map(event => decode_event(event)),
    stop_id: fields.text(4),
    relationship: feed.StopRelationship.all.first_where(it => it.code == code) else :unrecognized,
  }
}

fn decode_event(fields: Fields) -> Event {
  Event { delay: read_delay(fields, 1), time: fields.int(2).map(seconds => EventTime { seconds }) }
}

// Unlike the times in its updates, a message's own has to be in range.
fn read_header_time(header: Fields) -> Instant {
  value = header.int(3) else fail Malformed { reason: "its header has no timestamp" }
  Instant { seconds: feed_time.UnixSeconds.of(value) else fail out_of_range("time", value) }
}

fn read_delay(fields: Fields, number: wire.FieldNumber) -> i32? {
  value = try fields.int(number)
  delay = i32.of(value) else fail out_of_range("delay", value)
  delay
}

fn read_sequence(fields: Fields, number: wire.FieldNumber) -> u32? {
  value = try fields.int(number)
  sequence = u32.of(value) else fail out_of_range("stop sequence", value)
  sequence
}

fn out_of_range(what: Str, value: Int) -> Malformed {
  Malformed { reason: "the {what} {value} is out of range" }
}

pub fn encode(message: Message) -> List<u8> {
  var header = Writer(), out = Writer()
  header.text(1, "2.0")
  header.int(2, unless_default(message.kind.code))
  header.int(3, message.timestamp.seconds)
  header.text(4, message.edition)

  out.message(1, header.bytes)
  for entity in message.entities { out.message(2, encode_entity(entity)) }
  out.bytes
}

fn encode_entity(entity: Entity) -> List<u8> {
  var out = Writer()
  out.text(1, entity.id)
  if entity.is_deleted { out.int(2, 1) }
  if entity.trip_update is some(update) { out.message(3, encode_trip_update(update)) }
  out.bytes
}

fn encode_trip_update(update: TripUpdate) -> List<u8> {
  var trip = Writer(), out = Writer()
  trip.text(1, update.trip_id)
  trip.text(2, update.start_time)
  trip.text(3, update.start_date)
  trip.int(4, unless_default(update.relationship.code))

  out.message(1, trip.bytes)
  for stop in update.stops { out.message(2, encode_stop_update(stop)) }
  out.unsigned(4, update.timestamp?.seconds)
  out.int(5, update.delay)
  out.bytes
}

fn encode_stop_update(stop: StopUpdate) -> List<u8> {
  var out = Writer()
  out.int(1, stop.stop_sequence)
  if stop.arrival is some(event) { out.message(2, encode_event(event)) }
  if stop.departure is some(event) { out.message(3, encode_event(event)) }
  out.text(4, stop.stop_id)
  out.int(5, unless_default(stop.relationship.code))
  out.bytes
}

fn encode_event(event: Event) -> List<u8> {
  var out = Writer()
  out.int(1, event.delay)
  out.int(2, event.time?.seconds)
  out.bytes
}

// A code that's left out reads as 0. This isn't so of a delay, where 0 means "on time".
fn unless_default(code: Int) -> Int? {
  if code == 0 { none } else { code }
}
