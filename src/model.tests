// Generated feeds, and a plain model of the board that they should give. The program looks backward
// from one visit for its delay. The model instead writes each update forward into a table of
// visits, and it calls none of the program's logic.
import ./feed { Entity, Event, Instant, Message, StopUpdate, TripUpdate }

// The model counts minutes from this moment, the midnight at the end of Friday.
pub const midnight = 1_799_463_600

// Three runs from the sample timetable, each of which numbers its stops in even steps.
pub table Bus   | trip_id: Str | day: Int | step: Int | minutes: [Int; 5]              | at_square: [Bool; 5] {
  line          | "101-B"      | 8        | 1         | [-10, -2, 8, 18, 30]           | [false, false, true, false, false]
  circular      | "202-A"      | 8        | 10        | [-15, -3, 7, 17, 30]           | [false, true, false, true, false]
  circular_next | "202-A"      | 9        | 10        | [1425, 1437, 1447, 1457, 1470] | [false, true, false, true, false]
}

pub type Minutes = Int where -20 <= it <= 20
pub type Age = Int where 0 <= it <= 7
pub type Said = nothing | delay(Minutes) | time(late: Minutes) | skip | serve | no_data
pub type Name = a | b | c
pub data Update { bus: Bus, age: Age, is_canceled: Bool, delay: Minutes?, stops: [Said; 5] }

// An entity with no update is a deletion.
pub data Sent { is_full: Bool, entities: List<(Name, Update?)> }

fn instant(minute: Int) -> Instant { Instant { seconds: midnight + minute * 60 } }

// One message is sent each minute, and the last at midnight.
fn sent_at(index: Int, history: [Sent]) -> Int { index + 1 - history.size }

pub fn messages(history: [Sent]) -> List<Message> {
  List.filled_by(history.size, index => {
    minute = sent_at(index, history)
    Message {
      kind: if history[index].is_full { :full } else { :partial },
      timestamp: instant(minute),
      entities: history[index].entities.map(((name, update)) => Entity {
        id: name.name,
        is_deleted: update is none,
        trip_update: update.map(it => trip_update(it, minute)),
      }),
    }
  })
}

fn trip_update(update: Update, minute: Int) -> TripUpdate {
  var stops = List<StopUpdate>()
  for position, said in update.stops {
    var stop = StopUpdate { stop_sequence: u32((position + 1) * update.bus.step) }
    match said {
      :nothing => continue
      :delay(late) => stop.arrival = Event { delay: i32(late * 60) }
      :time(late) => stop.departure = Event { time: instant(update.bus.minutes[position] + late) }
      :skip => stop.relationship = :skipped
      :serve => {}
      :no_data => stop.relationship = :no_data
    }

    stops.push(stop)
  }

  TripUpdate {
    trip_id: update.bus.trip_id,
    start_date: if update.bus is :circular { none } else { "2027010{update.bus.day}" },
    relationship: if update.is_canceled { :canceled } else { :scheduled },
    timestamp: instant(minute - update.age),
    delay: update.delay.map(late => i32(late * 60)),
    stops,
  }
}

// The updates that haven't been cleared or deleted, each with the minute it was measured.
fn surviving(history: [Sent]) -> List<(Name, Update, Int)> {
  var kept = List<(Name, Update, Int)>()
  for index, sent in history {
    if sent.is_full { kept.clear() }
    for (name, update) in sent.entities {
      match update {
        some(given) => kept.push((name, given, sent_at(index, history) - given.age))
        none => kept.retain(it => it.0 != name)
      }
    }
  }

  kept
}

data Cell {
  late: Int? = none,
  measured: Int = 0,
  is_skipped: Bool = false,
  is_canceled: Bool = false,
}

fn write_forward(edit cells: [Cell], update: Update, measured: Int) {
  var late: Int? = update.delay, is_carrying = update.delay is not none
  for position, edit cell in cells {
    cell.is_canceled = update.is_canceled
    if update.is_canceled {
      cell.late = none
      continue
    }

    said = update.stops[position]
    if said is not :nothing { cell.is_skipped = said is :skip }
    if said is :delay(_) | :time(_) | :no_data {
      is_carrying = true
      late = if said is :delay(minutes) | :time(minutes) { minutes } else { none }
    }

    if is_carrying {
      cell.late = late
      cell.measured = measured
    }
  }
}

// The bus's rows on the square's board at midnight, each as a minute and a label, sorted.
pub fn rows(history: [Sent], bus: Bus) -> List<(Int, Text)> {
  var cells = List.filled(5, Cell {})
  for (_, update, measured) in surviving(history) {
    if update.bus == bus { write_forward(edit cells, update, measured) }
  }

  var shown = List<(Int, Text)>()
  for position, cell in cells {
    if bus.at_square[position] { shown.push(row(cell, bus.minutes[position])) }
  }

  shown.filter(it => it.0 >= 0).sorted()
}

fn row(cell: Cell, minute: Int) -> (Int, Text) {
  if cell.is_canceled { return (minute, "CANCELED") }
  if cell.is_skipped { return (minute, "SKIPPED") }
  if cell.late is some(late) and cell.measured >= -5 { return (minute + late, "predicted") }
  (minute, "scheduled")
}
