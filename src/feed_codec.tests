import codec

fn hex(digits: Str) -> List<u8> {
  codec.from_hex(digits.replace(" ", "")) else panic("the test's bytes are hex")
}

// Version 2.0, at 100 seconds.
const plain_header = "0a07 0a03322e30 1864"

// Assembled by hand from gtfs-realtime.proto, since a round trip can't catch a wrong field number.
fn every_field() -> List<u8> {
  concat([
    hex("0a0d 0a03322e30 1001 1864 22027631"),  // version 2.0, partial, at 100, edition v1
    hex("1205 0a0178 1001"),  // entity x is deleted
    hex("1248 0a0165 1a43"),  // entity e has a trip update
    hex("0a19 0a0154 120832353a30303a3030 1a083230323730313038 2003"),  // T is canceled
    hex("1219 0802 1202105a 1a0b08c4ffffffffffffffff01 220441424344"),  // stop 2, ABCD
    hex("1207 0803 220142 2801"),  // stop 3, B, is skipped
    hex("2063 2800"),  // measured at 99, with a delay of 0
  ])
}

test "every field has the number that GTFS Realtime gives it" {
  update = TripUpdate {
    trip_id: "T",
    start_time: "25:00:00",
    start_date: "20270108",
    relationship: :canceled,
    timestamp: UpdateTime { seconds: 99 },
    delay: 0,
    stops: [
      StopUpdate {
        stop_sequence: 2,
        stop_id: "ABCD",
        arrival: Event { time: EventTime { seconds: 90 } },
        departure: Event { delay: -60 },
      },
      StopUpdate { stop_sequence: 3, stop_id: "B", relationship: :skipped },
    ],
  }

  message = Message {
    kind: :partial,
    timestamp: Instant { seconds: 100 },
    edition: "v1",
    entities: [Entity { id: "x", is_deleted: true }, Entity { id: "e", trip_update: update }],
  }

  expect decode(every_field()) == message
  expect encode(message) == every_field()
}

test "a message reads back" (message: Message) { expect decode(encode(message)) == message }

test "no two messages read as one" (first: Message, second: Message) {
  expect decode(encode(first) + encode(second)) fails Malformed {
    reason: "it holds more than one message",
  }
}

test "one message's header may come in parts" {
  expect decode(hex("0a05 0a03322e30 0a02 1864")) == decode(hex(plain_header))
}

test "vehicle positions and extensions are passed over" {
  message = decode(hex("{plain_header} 1207 0a0176 22020801 c03e01"))
  expect message.kind == :full
  expect message.entities == [Entity { id: "v" }]
}

test "a relationship from a later standard isn't taken for a scheduled trip" {
  message = decode(hex("{plain_header} 1209 0a0165 1a04 0a02 2063"))
  expect message.entities[0].trip_update?.relationship == :unrecognized
}

// A wrong code would survive a round trip, and could turn a canceled bus into a running one.
test "each relationship has the code that GTFS Realtime gives it" {
  trips = List.filled_by(10, code => {
    message = decode(hex("{plain_header} 1209 0a0165 1a04 0a02 200{code}"))
    message.entities[0].trip_update?.relationship else panic("it has an update")
  })

  expect trips == [
    :scheduled,
    :added,
    :unscheduled,
    :canceled,
    :unrecognized,
    :replacement,
    :duplicated,
    :deleted,
    :new,
    :unrecognized,
  ]

  stops = List.filled_by(5, code => {
    message = decode(hex("{plain_header} 120b 0a0165 1a06 0a00 1202 280{code}"))
    update = message.entities[0].trip_update else panic("it has an update")
    update.stops[0].relationship
  })

  expect stops == [:scheduled, :skipped, :no_data, :unscheduled, :unrecognized]
}

test "a feed may be of version 1.0, and spell out that it's full and that nothing is deleted" {
  expect decode(hex("0a09 0a03312e30 1000 1864 1205 0a0165 1000"))
    == Message { kind: :full, timestamp: Instant { seconds: 100 }, entities: [Entity { id: "e" }] }
}

test "a message that can't be trusted is refused" {
  for (digits, reason) in [
    ("", "it has no header"),
    ("0a05 0a03322e30", "its header has no timestamp"),
    ("0a07 0a03332e30 1864", "format version 3.0 isn't supported"),
    ("0a09 0a03322e30 1002 1864", "it's neither full nor partial"),
    ("0a0c 0a03322e30 18808080808040", "the time 2199023255552 is out of range"),
    ("0a07 0a03322e30 1864 1200", "an entity has no id"),
    ("0a07 0a03322e30 1864 1205 0a0165 1a00", "a trip update names no trip"),
    (
      "0a07 0a03322e30 1864 120d 0a0165 1a08 0a00 288080808008",
      "the delay 2147483648 is out of range",
    ),
  ] {
    refusal = {
      _ = decode(hex(digits))
      "accepted"
    } catch e {
      e.reason
    }

    expect refusal == reason
  }
}

test "a damaged message is refused, or else reads back" (position: u16, new_byte: u8?) {
  var bytes = every_field()
  at = Int(position) % bytes.size
  if new_byte is some(byte) { bytes[at] = byte } else { bytes.truncate(at) }
  message = decode(bytes) catch _ { return }
  expect decode(encode(message)) == message
}
