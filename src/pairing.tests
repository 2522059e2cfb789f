import ./fixtures { friday, sample_timetable }
import ./timetable { Headway }

// Trip 404-A's listed times begin at 06:00, and these count the minutes from 07:00.
fn run_at(minute: Int) -> Run {
  Run { trip_id: "404-A", day: friday, shift: 1h + minute * 1m }
}

fn minute_of(run: Run) -> Int { (run.shift - 1h) / 1m }

// Each bus that takes a slot, with that slot.
fn paired(buses: [Int], city: Timetable = sample_timetable(:frequent)) -> List<(Int, Int)> {
  taken_slots(city, buses.map(run_at))
    .map((slot, bus) => (minute_of(bus), minute_of(slot)))
    .sorted()
}

test "the closest two are paired first, and the next bus takes what's left" {
  expect paired([26]) == [(26, 30)]
  expect paired([26, 31]) == [(26, 20), (31, 30)]
  expect paired([26, 31, 32, 33]) == [(26, 20), (31, 30), (33, 40)]
}

test "in a tie, the earlier bus goes first, and then the earlier slot" {
  expect paired([32, 28]) == [(28, 30), (32, 40)]
  expect paired([25]) == [(25, 20)]
}

test "a run with exact times takes no slot, even one that's within a headway" {
  expect paired([60]).is_empty()
  expect paired([59]) == [(59, 50)]
}

test "a bus takes no slot of another trip or day, and doesn't compete for one" {
  var city = sample_timetable(:frequent)
  city.trips["404-B"] = city.trips["404-A"]
  monday = friday.plus_days(3) else panic("that's a date")
  other = each(Run { ..run_at(31), trip_id: "404-B" }, Run { ..run_at(31), day: monday })
  expect taken_slots(city, [run_at(26), other])
    == Map.of_pairs([(run_at(30), run_at(26)), (Run { ..other, shift: 90m }, other)])
}

type Minute = Int where -10 <= it <= 40
type Span = Int where 0 <= it <= 30
type Gap = Int where 1 <= it <= 12
data Period { start: Span, length: Span, gap: Gap, is_exact: Bool }

// Pairs the closest bus and slot, as NOTES.md says, by searching all that's left for each pair.
fn plainly_paired(periods: [Period], starts: [Int]) -> List<(Int, Int)> {
  var slots = List<(Int, Int)>(), exact_starts = List<Int>(), pairs = List<(Int, Int)>()
  for period in periods {
    var minute: Int = period.start
    while minute < period.start + period.length {
      if period.is_exact { exact_starts.push(minute) } else { slots.push((minute, period.gap)) }
      minute += period.gap
    }
  }

  slots.retain(slot => not exact_starts.has(slot.0))
  var buses = copy starts
  loop {
    var choices = List<(Int, Int, Int)>()
    for bus in buses {
      is_exact = periods.any(it => it.is_exact and it.start <= bus < it.start + it.length)
      for (slot, gap) in slots {
        apart = (bus - slot).abs()
        if apart <= if is_exact { 0 } else { gap } { choices.push((apart, bus, slot)) }
      }
    }

    (_, bus, slot) = choices.min() else return pairs.sorted()
    pairs.push((bus, slot))
    buses.retain(it => it != bus)
    slots.retain(it => it.0 != slot)
  }
}

test "the pairing agrees with a plain search, on any periods" (
  periods: List<Period>,
  starts: List<Minute>,
) {
  var city = sample_timetable(:frequent)
  city.trips["404-A"].headways = periods.map(period => Headway {
    start: 7h + period.start * 1m,
    end: 7h + (period.start + period.length) * 1m,
    interval: period.gap * 1m,
    is_exact: period.is_exact,
  })

  buses = starts.map(minute => Int(minute))
  expect paired(buses, city) == plainly_paired(periods, buses)
}
