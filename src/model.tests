// Generated feeds, and a plain model of the board that they should give. The program looks backward
// from one visit for its delay. The model instead writes each update forward into a table of
// visits, and it calls none of the program's logic. model_comparison.tests compares the two.
import ./feed { Entity, Event, Message, StopRelationship, StopUpdate, TripUpdate }
import ./feed_time { EventTime, Instant, UpdateTime }

// The board is for 24:00 on tonight's service day, and the model counts minutes from that moment.
// On two of the nights São Paulo's clocks change just then, so tomorrow's service day starts an
// hour early or late. The dates are yesterday's, tonight's and tomorrow's.
pub table Night     | midnight: Int | dates: [Str; 3]                      | tomorrow_starts: Int {
  ordinary          | 1_799_463_600 | ["20270107", "20270108", "20270109"] | 0
  clocks_go_forward | 1_541_300_400 | ["20181102", "20181103", "20181104"] | -60
  clocks_go_back    | 1_550_368_800 | ["20190215", "20190216", "20190217"] | 60
}

pub type Day = yesterday | tonight | tomorrow

// Each trip has five stops, named by a letter, and the board is for S. The times are departures, in
// minutes from the start of the service day. A bus arrives a minute before it leaves.
pub table Trip | stops: Str | times: [Int; 5] {
  line         | "ABSCD"    | [1430, 1438, 1448, 1458, 1470]
  circular     | "ASCSA"    | [1425, 1437, 1447, 1457, 1470]
  repeating    | "ABCSD"    | [360, 365, 370, 385, 390]
  shuttle      | "ABSCD"    | [360, 365, 370, 385, 390]
  overland     | "ABSCD"    | [600, 2870, 2915, 2920, 2930]
  owl          | "DSCBA"    | [50, 65, 70, 80, 90]
}

// Every run that the timetable has, and three buses between or beyond the slots of the repeating
// trip, whose headway is inexact. The shift is how much later than its trip's times it is.
pub table Bus   | trip: Trip | day: Day   | shift: Int {
  line          | :line      | :tonight   | 0
  circular      | :circular  | :tonight   | 0
  circular_next | :circular  | :tomorrow  | 0
  past_repeat   | :repeating | :tonight   | 1040
  first_repeat  | :repeating | :tonight   | 1060
  second_repeat | :repeating | :tonight   | 1080
  stray_tied    | :repeating | :tonight   | 1070
  stray_close   | :repeating | :tonight   | 1076
  stray_last    | :repeating | :tonight   | 1100
  shuttle       | :shuttle   | :tonight   | 1080
  overland      | :overland  | :yesterday | 0
  owl           | :owl       | :tomorrow  | 0
}

fn Bus.is_stray(self) -> Bool { self is :stray_tied | :stray_close | :stray_last }

fn leaves(night: Night, bus: Bus, position: Int) -> Int {
  day_starts = match bus.day {
    :yesterday => -2880
    :tonight => -1440
    :tomorrow => night.tomorrow_starts
  }

  day_starts + bus.shift + bus.trip.times[position]
}

fn gtfs_time(minutes: Int) -> Text { "{minutes / 60}:{(minutes % 60).zero_pad(2)}:00" }

// Each trip has a route and a service of the same name.
pub fn timetable_files(night: Night) -> Map<Text, Text> {
  var routes = "route_id\n", trips = "route_id,service_id,trip_id\n"
  var dates = "service_id,date,exception_type\n"
  var times = "trip_id,arrival_time,departure_time,stop_id,stop_sequence\n"
  for trip in Trip.all {
    id = trip.name
    routes.add("{id}\n")
    trips.add("{id},{id},{id}\n")
    for day in Day.all {
      if Bus.all.any(bus => bus.trip == trip and bus.day == day) {
        dates.add("{id},{night.dates[Int(day)]},1\n")
      }
    }

    for position, time in trip.times {
      stop = Char(trip.stops[position])
      times.add("{id},{gtfs_time(time - 1)},{gtfs_time(time)},{stop},{sequence(position)}\n")
    }
  }

  Map.of_pairs([
    ("agency.txt", "agency_timezone\nAmerica/Sao_Paulo\n"),
    ("feed_info.txt", "feed_version\nours\n"),
    ("stops.txt", "stop_id\nA\nB\nC\nD\nS\n"),
    ("routes.txt", routes),
    ("trips.txt", trips),
    ("calendar_dates.txt", dates),
    ("stop_times.txt", times),
    (
      "frequencies.txt",
      "trip_id,start_time,end_time,headway_secs,exact_times\n"
        + "repeating,23:20:00,24:20:00,1200,\nshuttle,24:00:00,24:20:00,1200,1",
    ),
  ])
}

fn sequence(position: Int) -> u32 { u32(position * 10 + 1) }

pub type Minutes = Int where -20 <= it <= 20
pub type Age = Int where 0 <= it <= 7

// What an update says of an arrival or a departure, in minutes late. A time is sent as a clock
// time.
pub type Estimate = unsaid | delay(Minutes) | time(Minutes) | both(time: Minutes, delay: Minutes)
pub data Times { arrival: Estimate, departure: Estimate }
pub type Said = nothing | serve(Times) | skip(Times) | no_data(Times)
pub type Naming = by_sequence | by_stop_id | by_both

// A mistake that's added to an update's stops.
pub type Position = Int where 0 <= it <= 4
pub type Flaw = unknown_stop | given_twice(Position) | unsupported(Position)

// This is added to every estimate in an update, which puts each just within 12 hours or just
// beyond.
pub table Skew | minutes: Int {
  sound        | 0
  late         | 720
  early        | -720
}

// What an update calls unscheduled, if it's on the repeating trip.
pub type Unscheduled = neither | trip | stops | both

pub data Update {
  bus: Bus,
  is_dated: Bool,
  age: Minutes?,  // How long before its message it was measured, by its own timestamp.
  is_canceled: Bool,
  delay: Minutes?,
  naming: Naming,
  stops: [Said; 5],
  flaw: Flaw?,
  skew: Skew,
  unscheduled: Unscheduled,
}

pub type Name = a | b | c
pub type Edition = unnamed | ours | other

// Messages are given in any order. Several may share a minute, and some are from the future.
pub type SentAt = Int where -7 <= it <= 1

// An entity with no update is a deletion.
pub data Sent { minute: SentAt, is_full: Bool, edition: Edition, entities: List<(Name, Update?)> }

pub table Window | minutes: Int {
  long           | 1560
  hour           | 60
  short          | 17
}

pub data World { night: Night, window: Window, stale_after: Age, history: List<Sent> }

fn instant(night: Night, minute: Int) -> Instant {
  Instant { seconds: night.midnight + minute * 60 }
}

fn event_time(night: Night, minute: Int) -> EventTime {
  EventTime { seconds: instant(night, minute).seconds }
}

// One message for another edition spoils a board, so most drawn worlds would show nothing else.
pub fn World.with_one_edition(take self) -> World {
  for edit sent in @history {
    if sent.edition is :other { sent.edition = :ours }
  }

  self
}

// Likewise, a flaw or a skew leaves little of its update.
pub fn World.without_flaws(take self) -> World {
  for edit sent in @history {
    for edit entity in sent.entities {
      if edit entity.1 is some(update) {
        update.flaw = none
        update.skew = :sound
      }
    }
  }

  self
}

// A partial message for each list of updates. They're all sent at the board's very time.
pub fn world_of(messages: [List<Update>]) -> World {
  history = messages.map(updates => Sent {
    minute: 0,
    is_full: false,
    edition: :ours,
    entities: updates.map(update => (Name.a, some(update))),
  })

  World { night: :ordinary, window: :long, stale_after: 7, history }
}

pub fn messages(world: World) -> List<Message> {
  world.history.map(sent => Message {
    kind: if sent.is_full { :full } else { :partial },
    timestamp: instant(world.night, sent.minute),
    edition: if sent.edition is :unnamed { none } else { sent.edition.name },
    entities: sent.entities.map(((name, update)) => Entity {
      id: name.name,
      is_deleted: update is none,
      trip_update: update.map(it => trip_update(world.night, it, sent.minute)),
    }),
  })
}

fn event(night: Night, estimate: Estimate, scheduled: Int, skew: Skew) -> Event? {
  match estimate {
    :unsaid => none
    :delay(late) => Event { delay: seconds(late, skew) }
    :time(late) => Event { time: event_time(night, scheduled + late + skew.minutes) }
    :both(late, other) => Event {
      time: event_time(night, scheduled + late + skew.minutes),
      delay: seconds(other, skew),
    }
  }
}

fn seconds(late: Minutes, skew: Skew) -> i32 { i32((late + skew.minutes) * 60) }

fn trip_update(night: Night, update: Update, minute: Int) -> TripUpdate {
  bus = update.bus
  is_inexact = bus.trip is :repeating
  is_marked = is_inexact and update.unscheduled is :stops | :both
  var stops = List<StopUpdate>()
  for position, said in update.stops {
    (relationship, times) = match said {
      :nothing => continue
      :serve(given) if is_marked => (StopRelationship.unscheduled, given)
      :serve(given) => (StopRelationship.scheduled, given)
      :skip(given) => (StopRelationship.skipped, given)
      :no_data(given) => (StopRelationship.no_data, given)
    }

    scheduled = leaves(night, bus, position)
    stops.push(StopUpdate {
      stop_sequence: if update.naming is :by_stop_id { none } else { sequence(position) },
      stop_id: if update.naming is :by_sequence {
        none
      } else {
        "{Char(bus.trip.stops[position])}"
      },
      relationship,
      arrival: event(night, times.arrival, scheduled - 1, update.skew),
      departure: event(night, times.departure, scheduled, update.skew),
    })
  }

  match update.flaw {
    none => {}
    some(:unknown_stop) => stops.insert(0, StopUpdate { stop_id: "X", relationship: :skipped })
    some(:given_twice(position)) => {
      stops.insert(0, StopUpdate { stop_sequence: sequence(position) })
      stops.push(StopUpdate { stop_sequence: sequence(position) })
    }
    some(:unsupported(position)) => stops.push(StopUpdate {
      stop_sequence: sequence(position),
      relationship: if is_inexact { :unrecognized } else { :unscheduled },
    })
  }

  TripUpdate {
    trip_id: bus.trip.name,
    // An update with no date means the nearest run, which the next night's circular never is. A
    // skewed clock time could make it mean another.
    start_date: if update.is_dated or bus is :circular_next or update.skew is not :sound {
      night.dates[Int(bus.day)]
    } else {
      none
    },
    start_time: gtfs_time(bus.shift + bus.trip.times[0]),
    relationship: if update.is_canceled {
      :canceled
    } else if is_inexact and update.unscheduled is :trip | :both {
      :unscheduled
    } else {
      :scheduled
    },
    timestamp: update.age.map(age => UpdateTime {
      seconds: u64(instant(night, minute - age).seconds),
    }),
    delay: update.delay.map(late => seconds(late, update.skew)),
    stops,
  }
}

// The messages that count, in the order that they do.
fn counted(history: [Sent]) -> List<Sent> {
  var kept = List<Sent>()
  for minute in -7..=0 {
    for sent in history {
      if sent.minute == minute and sent.is_full { kept = [sent] }
    }

    for sent in history {
      if sent.minute == minute and not sent.is_full { kept.push(sent) }
    }
  }

  kept
}

pub fn is_refused(world: World) -> Bool { counted(world.history).any(it => it.edition is :other) }

// The update names this stop by its id alone, and the bus comes by there twice.
fn is_ambiguous(update: Update, position: Int) -> Bool {
  stops = update.bus.trip.stops.bytes
  update.naming is :by_stop_id and stops.count(it => it == stops[position]) > 1
}

fn is_misfit(update: Update) -> Bool {
  if update.is_canceled { return false }
  for position, said in update.stops {
    if said is not :nothing and is_ambiguous(update, position) { return true }
  }

  var cells = List.filled(5, Cell {})
  write_forward(edit cells, update, Stamp {})
  update.flaw is not none or cells.any(cell => cell.late is some(late) and late.abs() > 720)
}

pub fn warning_count(world: World) -> Int {
  world.history.count(sent => sent.minute > 0) + counted(world.history)
    .sum(sent => sent.entities.count(((_, update)) => update is some(given) and is_misfit(given)))
}

// Which message some news came in, and the minute at which it was measured.
data Stamp { message: Int = 0, minute: Int = 0 }

fn Stamp.lifts(self, earlier: Stamp) -> Bool {
  @message > earlier.message and @minute >= earlier.minute
}

// The updates that haven't been cleared or deleted.
fn surviving(history: [Sent]) -> List<(Name, Update, Stamp)> {
  var kept = List<(Name, Update, Stamp)>()
  for message, sent in counted(history) {
    for (name, update) in sent.entities {
      match update {
        some(given) => kept.push(
          (name, given, Stamp { message, minute: sent.minute - max(given.age else 0, 0) })
        )
        none => kept.retain(it => it.0 != name)
      }
    }
  }

  kept
}

// A visit's delay and the minute it was measured, and the skips and cancellations that stand.
data Cell {
  late: Int? = none,
  measured: Int? = none,
  skips: List<Stamp> = [],
  cancellations: List<Stamp> = [],
}

fn is_newer(known: Int?, measured: Int) -> Bool { known is some(minute) and minute > measured }

fn write_skips(edit cells: [Cell], update: Update, stamp: Stamp) {
  for position, edit cell in cells {
    if update.stops[position] is not :skip(_) or is_ambiguous(update, position) { continue }
    cell.skips.push(stamp)
  }
}

fn write_forward(edit cells: [Cell], update: Update, stamp: Stamp) {
  skew = update.skew.minutes
  var late = update.delay.map(minutes => minutes + skew), is_carrying = update.delay is not none
  for position, edit cell in cells {
    if update.is_canceled {
      cell.cancellations.push(stamp)
    } else {
      cell.cancellations.retain(it => not stamp.lifts(it))
    }

    said = if update.is_canceled { Said.nothing } else { update.stops[position] }
    match said {
      :nothing => {}
      :skip(_) => cell.skips.push(stamp)
      :serve(_) | :no_data(_) => cell.skips.retain(it => not stamp.lifts(it))
    }

    if update.is_canceled or said is :no_data(_) {
      is_carrying = true
      late = none
    } else if said is :serve(times) {
      for (estimate, must_wait) in [(times.arrival, position == 0), (times.departure, false)] {
        if estimate is :delay(minutes) | :time(minutes) | :both(minutes, _) {
          is_carrying = true
          late = if must_wait and -720 <= minutes + skew < 0 { 0 } else { minutes + skew }
        }
      }
    }

    if update.is_canceled or (is_carrying and not is_newer(cell.measured, stamp.minute)) {
      cell.late = late
      cell.measured = stamp.minute
    }
  }
}

pub data Row { minute: Int, route: Text, scheduled: Int, label: Text }

// The updates are one bus's.
fn cells_after(updates: [(Update, Stamp)]) -> List<Cell> {
  var cells = List.filled(5, Cell {})
  for (update, stamp) in updates {
    if is_misfit(update) {
      write_skips(edit cells, update, stamp)
    } else {
      write_forward(edit cells, update, stamp)
    }
  }

  cells
}

// Leaves out each cancellation that hasn't been lifted.
fn as_if_running(updates: [(Update, Stamp)]) -> List<(Update, Stamp)> {
  var kept = List<(Update, Stamp)>()
  for at, (update, stamp) in updates {
    is_lifted = updates[at..].any(
      ((later, its)) => not later.is_canceled and not is_misfit(later) and its.lifts(stamp)
    )
    if not update.is_canceled or is_lifted { kept.push((update, stamp)) }
  }

  kept
}

// An update that doesn't fit only stands if it has a clear skip.
fn is_named(history: [Sent], bus: Bus) -> Bool {
  surviving(history).any(((_, update, _)) => {
    var cells = List.filled(5, Cell {})
    write_skips(edit cells, update, Stamp {})
    update.bus == bus and (not is_misfit(update) or cells.any(cell => not cell.skips.is_empty()))
  })
}

// The slots that no bus takes. The closest pairs go first, then the earliest buses and slots.
fn leftover_slots(history: [Sent]) -> List<Bus> {
  line = Bus.all.filter(bus => bus.trip is :repeating).sorted_by(bus => bus.shift)
  var slots = line.filter(bus => not bus.is_stray()), paired = List<Bus>()
  named = line.filter(bus => is_named(history, bus))
  for apart in 0..=20 {
    for bus in named {
      if paired.has(bus) { continue }
      slots.remove(slots.find_where(slot => (slot.shift - bus.shift).abs() == apart) else continue)
      paired.push(bus)
    }
  }

  slots
}

// The whole board, in order, for a window of that many minutes.
pub fn rows(world: World, window: Int) -> List<Row> {
  var shown = List<Row>()
  leftover = leftover_slots(world.history)
  for bus in Bus.all {
    if bus.trip is :repeating and not leftover.has(bus) and not is_named(world.history, bus) {
      continue
    }

    updates = surviving(world.history).filter(it => it.1.bus == bus).map(it => (it.1, it.2))
    running = cells_after(as_if_running(updates))
    for position, cell in cells_after(updates) {
      scheduled = leaves(world.night, bus, position)
      (minute, label) = reading(cell, scheduled, world.stale_after)
      has_passed = minute < 0 and scheduled + (running[position].late else 0) < 0
      if bus.trip.stops[position] == 'S' and not has_passed and minute <= window {
        shown.push(Row { minute, route: bus.trip.name, scheduled, label })
      }
    }
  }

  shown.sorted_by(row => (row.minute, row.route[..], row.scheduled))
}

fn reading(cell: Cell, minute: Int, stale_after: Age) -> (Int, Text) {
  if not cell.cancellations.is_empty() { return (minute, "CANCELED") }
  if not cell.skips.is_empty() { return (minute, "SKIPPED") }
  if cell.late is some(late) and cell.measured is some(measured) and measured >= -stale_after {
    return (minute + late, "predicted")
  }

  (minute, "scheduled")
}

// What São Paulo's clocks show. Any change is at midnight.
pub fn clock(night: Night, minute: Int) -> Text {
  change = if minute < 0 { 0 } else { night.tomorrow_starts }
  local = (minute - change).floor_mod(24 * 60)
  "{(local / 60).zero_pad(2)}:{(local % 60).zero_pad(2)}"
}

// Tonight's date, and the two after it.
table date_names(night: Night) -> [Str; 3] {
  :ordinary          => ["Fri 2027-01-08", "Sat 2027-01-09", "Sun 2027-01-10"]
  :clocks_go_forward => ["Sat 2018-11-03", "Sun 2018-11-04", "Mon 2018-11-05"]
  :clocks_go_back    => ["Sat 2019-02-16", "Sun 2019-02-17", "Mon 2019-02-18"]
}

// What an empty board adds. No trip ends at S, and they all take riders there.
pub fn next_bus_line(world: World) -> Text? {
  week = rows(world, 168 * 60)
  row = try week.first_where(it => it.label != "CANCELED" and it.label != "SKIPPED")
  trip = Trip.from_name(row.route) else panic("a route has its trip's name")
  day = (row.minute - world.night.tomorrow_starts).floor_div(24 * 60) + 1
  time = "{date_names(world.night)[day]} {clock(world.night, row.minute)}"
  is_approximate = trip is :repeating and headway_notes(world, row).has("approximate")
  words = if is_approximate { "{row.label}, approximate" } else { row.label }
  "Next bus: {time}, {row.route} to {Char(trip.stops[4])} ({words})"
}

// The notes that a row of the repeating trip has on its headway.
pub fn headway_notes(world: World, row: Row) -> List<Text> {
  if row.label == "predicted" { return [] }
  is_slot = leftover_slots(world.history).any(slot => leaves(world.night, slot, 3) == row.scheduled)
  if is_slot { ["approximate", "every 20 min"] } else { ["approximate"] }
}

pub fn lateness(row: Row) -> Text {
  if row.minute > row.scheduled { return "{row.minute - row.scheduled} min late" }
  if row.minute < row.scheduled { return "{row.scheduled - row.minute} min early" }
  "on time"
}
