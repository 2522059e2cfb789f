// Generated feeds, and a plain model of the board that they should give. The program looks backward
// from one visit for its delay. The model instead writes each update forward into a table of
// visits, and it calls none of the program's logic.
import ./feed { Entity, Event, Instant, Message, StopUpdate, TripUpdate }

// The board is for 24:00 on tonight's service day, and the model counts minutes from that moment.
// On two of the nights São Paulo's clocks change just then, so tomorrow's service day starts an
// hour early or late. The dates are yesterday's, tonight's and tomorrow's.
pub table Night     | midnight: Int | dates: [Str; 3]                      | tomorrow_starts: Int {
  ordinary          | 1_799_463_600 | ["20270107", "20270108", "20270109"] | 0
  clocks_go_forward | 1_541_300_400 | ["20181102", "20181103", "20181104"] | -60
  clocks_go_back    | 1_550_368_800 | ["20190215", "20190216", "20190217"] | 60
}

pub type Day = yesterday | tonight | tomorrow

// Each trip has five stops, named by a letter, and the board is for S. The times are departures, in
// minutes from the start of the service day. A bus arrives a minute before it leaves.
pub table Trip | stops: Str | times: [Int; 5] {
  line         | "ABSCD"    | [1430, 1438, 1448, 1458, 1470]
  circular     | "ASCSA"    | [1425, 1437, 1447, 1457, 1470]
  repeating    | "ABCSD"    | [360, 365, 370, 385, 390]
  overland     | "ABSCD"    | [600, 2870, 2915, 2920, 2930]
  owl          | "DSCBA"    | [50, 65, 70, 80, 90]
}

// Every run that the timetable has. The shift is how much later than its trip's times it is.
pub table Bus   | trip: Trip | day: Day   | shift: Int {
  line          | :line      | :tonight   | 0
  circular      | :circular  | :tonight   | 0
  circular_next | :circular  | :tomorrow  | 0
  first_repeat  | :repeating | :tonight   | 1060
  second_repeat | :repeating | :tonight   | 1080
  overland      | :overland  | :yesterday | 0
  owl           | :owl       | :tomorrow  | 0
}

fn leaves(night: Night, bus: Bus, position: Int) -> Int {
  day_starts = match bus.day {
    :yesterday => -2880
    :tonight => -1440
    :tomorrow => night.tomorrow_starts
  }

  day_starts + bus.shift + bus.trip.times[position]
}

fn gtfs_time(minutes: Int) -> Text { "{minutes / 60}:{(minutes % 60).zero_pad(2)}:00" }

// Each trip has a route and a service of the same name.
pub fn timetable_files(night: Night) -> Map<Text, Text> {
  var routes = "route_id\n", trips = "route_id,service_id,trip_id\n"
  var dates = "service_id,date,exception_type\n"
  var times = "trip_id,arrival_time,departure_time,stop_id,stop_sequence\n"
  for trip in Trip.all {
    id = trip.name
    routes.add("{id}\n")
    trips.add("{id},{id},{id}\n")
    for day in Day.all {
      if Bus.all.any(bus => bus.trip == trip and bus.day == day) {
        dates.add("{id},{night.dates[Int(day)]},1\n")
      }
    }

    for position, time in trip.times {
      stop = Char(trip.stops[position])
      times.add("{id},{gtfs_time(time - 1)},{gtfs_time(time)},{stop},{sequence(position)}\n")
    }
  }

  Map.of_pairs([
    ("agency.txt", "agency_timezone\nAmerica/Sao_Paulo\n"),
    ("stops.txt", "stop_id\nA\nB\nC\nD\nS\n"),
    ("routes.txt", routes),
    ("trips.txt", trips),
    ("calendar_dates.txt", dates),
    ("stop_times.txt", times),
    (
      "frequencies.txt",
      "trip_id,start_time,end_time,headway_secs\nrepeating,23:40:00,24:20:00,1200",
    ),
  ])
}

fn sequence(position: Int) -> u32 { u32(position * 10 + 1) }

pub type Minutes = Int where -20 <= it <= 20
pub type Age = Int where 0 <= it <= 7
pub type Said = nothing | delay(Minutes) | time(late: Minutes) | skip | serve | no_data
pub type Name = a | b | c

pub data Update {
  bus: Bus,
  is_dated: Bool,
  age: Age,
  is_canceled: Bool,
  delay: Minutes?,
  stops: [Said; 5],
}

// An entity with no update is a deletion.
pub data Sent { is_full: Bool, entities: List<(Name, Update?)> }

pub table Window | minutes: Int {
  long           | 1560
  hour           | 60
  short          | 17
}

pub data World { night: Night, window: Window, stale_after: Age, history: List<Sent> }

fn instant(night: Night, minute: Int) -> Instant {
  Instant { seconds: night.midnight + minute * 60 }
}

// One message is sent each minute, and the last at midnight.
fn sent_at(index: Int, history: [Sent]) -> Int { index + 1 - history.size }

pub fn messages(world: World) -> List<Message> {
  history = world.history
  List.filled_by(history.size, index => {
    minute = sent_at(index, history)
    Message {
      kind: if history[index].is_full { :full } else { :partial },
      timestamp: instant(world.night, minute),
      entities: history[index].entities.map(((name, update)) => Entity {
        id: name.name,
        is_deleted: update is none,
        trip_update: update.map(it => trip_update(world.night, it, minute)),
      }),
    }
  })
}

fn trip_update(night: Night, update: Update, minute: Int) -> TripUpdate {
  bus = update.bus
  var stops = List<StopUpdate>()
  for position, said in update.stops {
    var stop = StopUpdate { stop_sequence: sequence(position) }
    match said {
      :nothing => continue
      :delay(late) => stop.arrival = Event { delay: i32(late * 60) }
      :time(late) => stop.departure = Event {
        time: instant(night, leaves(night, bus, position) + late),
      }
      :skip => stop.relationship = :skipped
      :serve => {}
      :no_data => stop.relationship = :no_data
    }

    stops.push(stop)
  }

  TripUpdate {
    trip_id: bus.trip.name,
    // An update with no date means the nearest run, which the next night's circular never is.
    start_date: if update.is_dated or bus is :circular_next {
      night.dates[Int(bus.day)]
    } else {
      none
    },
    start_time: gtfs_time(bus.shift + bus.trip.times[0]),
    relationship: if update.is_canceled { :canceled } else { :scheduled },
    timestamp: instant(night, minute - update.age),
    delay: update.delay.map(late => i32(late * 60)),
    stops,
  }
}

// The updates that haven't been cleared or deleted, each with the minute it was measured.
fn surviving(history: [Sent]) -> List<(Name, Update, Int)> {
  var kept = List<(Name, Update, Int)>()
  for index, sent in history {
    if sent.is_full { kept.clear() }
    for (name, update) in sent.entities {
      match update {
        some(given) => kept.push((name, given, sent_at(index, history) - given.age))
        none => kept.retain(it => it.0 != name)
      }
    }
  }

  kept
}

data Cell {
  late: Int? = none,
  measured: Int = 0,
  is_skipped: Bool = false,
  is_canceled: Bool = false,
}

fn write_forward(edit cells: [Cell], update: Update, measured: Int) {
  var late: Int? = update.delay, is_carrying = update.delay is not none
  for position, edit cell in cells {
    cell.is_canceled = update.is_canceled
    if update.is_canceled {
      cell.late = none
      continue
    }

    said = update.stops[position]
    if said is not :nothing { cell.is_skipped = said is :skip }
    if said is :delay(_) | :time(_) | :no_data {
      is_carrying = true
      late = if said is :delay(minutes) | :time(minutes) { minutes } else { none }
    }

    if is_carrying {
      cell.late = late
      cell.measured = measured
    }
  }
}

pub data Row { minute: Int, route: Text, scheduled: Int, label: Text }

// The whole board, in order.
pub fn rows(world: World) -> List<Row> {
  var shown = List<Row>()
  for bus in Bus.all {
    var cells = List.filled(5, Cell {})
    for (_, update, measured) in surviving(world.history) {
      if update.bus == bus { write_forward(edit cells, update, measured) }
    }

    for position, cell in cells {
      scheduled = leaves(world.night, bus, position)
      (minute, label) = reading(cell, scheduled, world.stale_after)
      if bus.trip.stops[position] == 'S' and 0 <= minute <= world.window.minutes {
        shown.push(Row { minute, route: bus.trip.name, scheduled, label })
      }
    }
  }

  shown.sorted_by(row => (row.minute, row.route[..], row.scheduled))
}

fn reading(cell: Cell, minute: Int, stale_after: Age) -> (Int, Text) {
  if cell.is_canceled { return (minute, "CANCELED") }
  if cell.is_skipped { return (minute, "SKIPPED") }
  if cell.late is some(late) and cell.measured >= -stale_after {
    return (minute + late, "predicted")
  }

  (minute, "scheduled")
}
