import ./feed { Entity }
import ./feed_time { Instant }
import ./fixtures { sample_timetable }

const midnight = 1_799_463_600  // At the end of Friday, in São Paulo.

fn at(second: u8) -> Moment { Moment.from_seconds(midnight + Int(second)) }

fn late(id: Str, trip_id: Str = "101-B") -> Entity {
  Entity { id, trip_update: TripUpdate { trip_id, delay: 60 } }
}

fn message(
  kind: feed.Kind,
  second: u8,
  take entities: List<Entity>,
  edition: Str? = none,
) -> Received {
  timestamp = Instant { seconds: midnight + Int(second) }
  Received("{second}.pb", Message { kind, timestamp, edition, entities })
}

// The entities that stand at the market, 100 seconds after midnight.
fn standing(received: [Received]) -> List<Text> {
  combine(sample_timetable(), "MER", received, at(100)).reports.map(report => report.entity_id)
}

test "a partial update adds to a snapshot, and a new snapshot clears both" {
  first = message(:full, 1, [late("a")])
  change = message(:partial, 2, [late("b")])
  expect standing([first, change]) == ["a", "b"]
  expect standing([change]) == ["b"]
  expect standing([first, change, message(:full, 3, [late("c")])]) == ["c"]
  expect standing([first, change, message(:full, 3, [])]).is_empty()
}

test "messages count in the order they were sent, with a snapshot first in a tie" {
  snapshot = message(:full, 2, [late("a")])
  expect standing([snapshot, message(each(feed.Kind.all), 1, [late("old")])]) == ["a"]
  expect standing([message(:partial, each(2, 3), [late("b")]), snapshot]) == ["a", "b"]
  expect standing([snapshot, message(:full, 2, [late("b")])]) == ["b"]
}

test "changes from one second count in the order they were given, however many there are" {
  ids = List.filled_by(40, index => "{index * 7 % 40}")
  changes = ids.map(id => message(:partial, 2, [late(id)]))
  expect standing(changes + [message(:partial, 1, [late("first")])]) == ["first"] + ids
}

test "a deletion withdraws all that its entity has said so far" {
  deletion = Entity { ..late("a"), is_deleted: true }
  snapshot = message(:full, 1, [late("a"), late("b")])
  expect standing([snapshot, message(:partial, 2, [late("a"), deletion])]) == ["b"]
  expect standing([snapshot, message(:partial, 2, [deletion, late("a")])]) == ["b", "a"]
}

test "an id can be deleted, used again and deleted again" {
  deletion = Entity { id: "a", is_deleted: true }
  snapshot = message(:full, 1, [late("a"), late("b"), deletion, deletion, late("a")])
  expect standing([snapshot]) == ["b", "a"]
  expect standing([snapshot, message(:partial, 2, [deletion])]) == ["b"]
}

test "an entity's id keeps its spaces, and a trip's id that's only spaces isn't given" {
  entities = [late("a"), late("a "), Entity { id: "a", is_deleted: true }, late("b", " ")]
  live = combine(sample_timetable(), "MER", [message(:full, 1, entities)], at(100))
  expect live.reports.map(report => report.entity_id) == ["a "]
  expect live.warnings == ["1.pb: entity b is ignored: it has no trip_id"]
}

test "another edition is refused, unless a snapshot has replaced its messages" {
  december = message(:full, 1, [late("a")], "2026-12")
  expect standing([december]) fails WrongEdition { name: "1.pb", edition: "2026-12" }
  expect standing([december, message(:full, 2, [late("b")], "2027-01")]) == ["b"]
}

test "what's ignored is warned of, unless its trip doesn't come this way" {
  entities = [late("a", "999"), late("b"), late("c", "202-A"), Entity { id: "alert" }]
  received = [message(:full, 100, entities), message(:full, 101, [])]
  live = combine(sample_timetable(), "MER", received, at(100))
  expect live.reports.map(report => report.entity_id) == ["b"]
  expect live.last_heard == at(100)
  expect live.warnings == [
    "100.pb: entity a is ignored: trip 999 isn't in the timetable",
    "101.pb is ignored, as it's from after the board's time",
  ]
}

test "an update that names no trip might be for this stop, so it's warned of" {
  received = [message(:full, 1, [Entity { id: "a", trip_update: TripUpdate {} }])]
  expect combine(sample_timetable(), "MER", received, at(100)).warnings
    == ["1.pb: entity a is ignored: it has no trip_id"]
}

test "warnings are in the order that their updates came" {
  received = [
    message(:partial, 2, [late("c", "9")]),
    message(:full, 1, [late("a", "9"), late("b", "9")]),
  ]
  expect combine(sample_timetable(), "MER", received, at(100)).warnings
      .map(it => it.cut_text(" is").0)
    == ["1.pb: entity a", "1.pb: entity b", "2.pb: entity c"]
}

test "the present allows for a feed whose clock is a little ahead" {
  expect present(at(10), [message(:full, 5, []), message(:full, 71, [])]) == at(10)
  expect present(at(10), [message(:full, 70, [])]) == at(70)
}
