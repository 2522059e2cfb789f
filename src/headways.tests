// A trip whose listed times begin at 00:00, so that a run's shift is its start time.
fn repeating(take headways: List<Headway>) -> Trip {
  visit = Visit { sequence: 1, stop_id: "S", arrival: 0s, departure: 0s }
  Trip { route: "R", headsign: none, service_id: "D", visits: [visit], headways }
}

test "a run is exact, a slot or off its slot, and in a period of exact times it can't be off" {
  trip = repeating([
    Headway { start: 10m, end: 40m, interval: 10m, is_exact: false },
    Headway { start: 20m, end: 35m, interval: 20m, is_exact: true },
  ])
  expect [-1s, 0m, 10m, 20m, 25m, 30m, 35m, 40m + 1s].map(start => trip.run_kind(start))
    == [none, :off_slot, :on_slot(10m), :exact, none, :fixed_slot(10m), :off_slot, none]
  expect [0m, 1m].map(start => repeating([]).run_kind(start)) == [:exact, none]
}

test "where periods overlap, a slot has the longer headway, and an exact start is no slot" {
  trip = repeating([
    Headway { start: 10m, end: 60m, interval: 10m, is_exact: false },
    Headway { start: 20m, end: 21m, interval: 15m, is_exact: false },
    Headway { start: 40m, end: 70m, interval: 20m, is_exact: true },
  ])
  expect [0m, 10m, 15m, 20m, 30m, 40m, 50m, 60m].map(start => trip.slot_headway(start))
    == [none, 10m, none, 15m, 10m, none, 10m, none]
}

test "a slot is near by its own headway, even from before the first or after the last" {
  trip = repeating([
    Headway { start: 20m, end: 41m, interval: 10m, is_exact: false },
    Headway { start: 45m, end: 50m, interval: 2m, is_exact: false },
    Headway { start: 60m, end: 60m, interval: 30m, is_exact: false },
  ])
  expect trip.slots_near(10m - 1s).is_empty()
  expect trip.slots_near(10m) == [20m]
  expect trip.slots_near(30m) == [20m, 30m, 40m]
  expect trip.slots_near(42m) == [40m]
  expect trip.slots_near(50m) == [40m, 49m]
  expect trip.slots_near(51m) == [49m]
  expect trip.slots_near(51m + 1s).is_empty()
}
