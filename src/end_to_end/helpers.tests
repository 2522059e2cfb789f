// What the tests in this folder share. They run the real main on a simulated machine, mostly on the
// night of Friday, January 8, 2027.
import json
import zone
import server/scenarios { CommandResult, run_command, write_file }
import ../feed { Entity, Event, StopUpdate, TripUpdate }
import ../feed_time { EventTime, Instant, UpdateTime }
import ../fixtures { Sample }
import ../main { with_tool }

// The timetable is in a folder with the sample's name, and each feed is encoded as NAME.pb.
pub fn with_sample(sample: Sample, scene: fn()) {
  with_tool(() => {
    for name, text in fixtures.sample_files(sample) { write_file("{sample.name}/{name}", text) }
    for name, source in fixtures.sample_feeds(sample) {
      encode(source, name.replace(".json", ".pb"))
    }

    scene()
  })
}

pub fn encode(source: Str, name: Str) {
  expect run_command("encode - -o {name}", input: source) == CommandResult {}
}

// Encodes a message that's sent at that local time, and returns its file's name, such as 2354.pb.
pub fn send(
  kind: feed.Kind,
  time: Str,
  take entities: List<Entity>,
  edition: Str? = "2027-01",
  prefix: Str = "",
) -> Text {
  local = fixtures.sao_paulo()
  some(:unique(sent)) = zone.parse_iso8601(time)?.moment_in(local) else panic("that's a time")
  timestamp = Instant { seconds: sent.seconds() }
  name = "{prefix}{local.format("%H%M", sent)}.pb"
  encode(json.encode(feed.Message { kind, timestamp, edition, entities }), name)
  name
}

// Friday's evening, or the small hours of Saturday.
pub fn tonight(time: Str) -> Text { "2027-01-{if time < "12" { "09" } else { "08" }}T{time}" }

// An entity with an update on one of a trip's runs, which is Friday's unless `day` says otherwise.
pub fn run_update(
  id: Str,
  trip_id: Str,
  take stops: List<StopUpdate> = [],
  delay: i32? = none,
  relationship: feed.TripRelationship = :scheduled,
  day: Str? = "20270108",
  start_time: Str? = none,
  measured: Str? = none,
) -> Entity {
  timestamp = measured.map(text => UpdateTime.read(text) else panic("that's a time"))
  update = TripUpdate {
    trip_id,
    start_date: day,
    start_time,
    relationship,
    timestamp,
    delay,
    stops,
  }

  Entity { id, trip_update: update }
}

pub fn cancellation(id: Str, trip_id: Str) -> Entity {
  run_update(id, trip_id, relationship: :canceled)
}

pub fn skip(stop_id: Str) -> StopUpdate { StopUpdate { stop_id, relationship: :skipped } }

pub fn late_by(seconds: i32) -> Event { Event { delay: seconds } }

// The time is written as in a sample.
pub fn at_time(text: Str) -> Event {
  Event { time: EventTime.read(text) else panic("that's a time") }
}

// The city's board for its square, at that time tonight.
pub fn square(time: Str, feeds: [Text]) -> CommandResult {
  run_command("board city PRA {feeds.join(" ")} --at {tonight(time)}")
}

// The board's rows, each with single spaces between its cells.
pub fn rows_of(outcome: CommandResult) -> List<Text> {
  outcome.stdout.lines()[4..].map(line => line.words().list().join(" "))
}

pub fn warnings_of(outcome: CommandResult) -> List<Str> {
  expect outcome.stderr.is_empty() or outcome.stderr.ends_with("\n")
  outcome.stderr.lines()
    .map(line => line.strip_prefix("busboard: warning: ") else panic("that's no warning: {line}"))
}

pub fn refused(exit_code: u8, message: Str) -> CommandResult {
  CommandResult { exit_code, stderr: "busboard: {message}\n" }
}

// A frequencies.txt for the city, in which a period of exact times overlaps an inexact one.
pub const overlapping_periods = """
  trip_id,start_time,end_time,headway_secs,exact_times
  101-A,07:00:00,08:00:00,1200,1
  101-A,07:15:00,09:00:00,1800,0
  """
