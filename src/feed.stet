// What a feed message says: the parts of GTFS Realtime that a departure board needs. The JSON form
// of these types is the one in which sample feeds are written. A field with a default may be left
// out, a time is text such as "2027-01-08T23:50:00-03:00", and a delay is in seconds.
import json { Json }
import ./feed_time { EventTime, Instant, UpdateTime }

pub data Message {
  kind: Kind,
  timestamp: Instant,
  edition: Text? = none,
  entities: List<Entity> = [],
}

// An entity with no trip update is a deletion, or is about something else, such as an alert.
pub data Entity { id: Text, is_deleted: Bool = false, trip_update: TripUpdate? = none }

pub data TripUpdate {
  trip_id: Text? = none,
  start_date: Text? = none,  // The service day, such as "20270108".
  start_time: Text? = none,  // When a run of a trip that repeats sets out, such as "07:20:00".
  relationship: TripRelationship = :scheduled,
  timestamp: UpdateTime? = none,
  delay: i32? = none,
  stops: List<StopUpdate> = [],
}

pub data StopUpdate {
  stop_sequence: u32? = none,
  stop_id: Text? = none,
  relationship: StopRelationship = :scheduled,
  arrival: Event? = none,
  departure: Event? = none,
}

pub data Event { delay: i32? = none, time: EventTime? = none }

// In these three tables, the code is the value that's sent.
pub table Kind | code: Int {
  full         | 0
  partial      | 1
}

pub table TripRelationship | code: Int {
  scheduled                | 0
  added                    | 1
  unscheduled              | 2
  canceled                 | 3
  replacement              | 5
  duplicated               | 6
  deleted                  | 7
  new                      | 8
  unrecognized             | -1
}

pub table StopRelationship | code: Int {
  scheduled                | 0
  skipped                  | 1
  no_data                  | 2
  unscheduled              | 3
  unrecognized             | -1
}

pub Message is Json
pub TripUpdate is Json

test "a message reads back from its JSON" (message: Message) {
  expect json.decode_strict<Message>(json.encode(message)) == message
}
