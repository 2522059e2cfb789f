// Guesses which slot of an inexact headway each bus stands for, so that no bus is counted twice. It
// goes by start times alone, so a bus keeps its slot whatever else the feed says of it.
import ./timetable { Run, Timetable }

data Pair { bus: Run, slot: Run }

// Maps each slot that's taken to its bus. The feed may name a run any number of times.
pub fn taken_slots(city: Timetable, named: [Run]) -> Map<Run, Run> {
  claim every slot, bus in result { named.has(bus) and may_take(city, bus, slot) }

  // A bus hides one slot at most.
  claim every slot, bus in result {
    every other_slot, other_bus in result {
      if bus == other_bus { slot == other_slot }
    }
  }

  // One that sets out right on a slot already stands for that one, so it hides no other.
  claim every slot, bus in result {
    if may_take(city, bus, bus) { slot == bus }
  }

  // A bus and a slot that could be paired only aren't if a pair that goes first has one of them.
  claim every bus in named {
    every slot: Run {
      if may_take(city, bus, slot) { is_settled(result, bus, slot) }
    }
  }

  var pairs = named.flat_map(run => possible_pairs(city, run))
  prove every bus in named {
    every slot: Run {
      if may_take(city, bus, slot) { pairs.has(Pair { bus, slot }) }
    }
  }

  pairs.sort_by(pair => ((pair.bus.shift - pair.slot.shift).abs(), pair.bus.shift, pair.slot.shift))

  var taken = Map<Run, Run>(), paired = Set<Run>()
  for at, pair in pairs {
    invariant every slot, bus in taken { paired.has(bus) and pairs[..at].has(Pair { bus, slot }) }
    invariant every bus in paired {
      any _, other in taken { other == bus }
    }

    invariant every slot, bus in taken {
      every other_slot, other_bus in taken {
        if bus == other_bus { slot == other_slot }
      }
    }

    invariant every done in pairs[..at] { is_settled(taken, done.bus, done.slot) }

    // Without these steps, the last invariant needs a long search.
    prove every slot, bus in taken { rank(bus, slot) <= rank(pair.bus, pair.slot) }
    prove if taken.has(pair.slot) or paired.has(pair.bus) { is_settled(taken, pair.bus, pair.slot) }
    if taken.has(pair.slot) or paired.has(pair.bus) { continue }

    spec before = taken
    taken[pair.slot] = pair.bus
    paired.add(pair.bus)
    prove every slot, bus in before { taken.get(slot) == bus }
    prove every done in pairs[..at] { is_settled(taken, done.bus, done.slot) }
    prove is_settled(taken, pair.bus, pair.slot)
  }

  prove every bus in named {
    every slot: Run {
      if may_take(city, bus, slot) {
        pairs.has(Pair { bus, slot }) and is_settled(taken, bus, slot)
      }
    }
  }

  prove every _, bus in taken {
    if may_take(city, bus, bus) { is_settled(taken, bus, bus) }
  }

  taken
}

// The slot is of the bus's trip and service day, and within its own headway of the bus. A run in a
// period of exact times takes none, though it may itself be one where periods overlap.
pub spec fn may_take(city: Timetable, bus: Run, slot: Run) -> Bool {
  trip = city.trips.get(bus.trip_id) else return false
  slot.trip_id == bus.trip_id
    and slot.day == bus.day
    and trip.is_near_slot(slot.shift, bus.shift)
    and (slot.shift == bus.shift or not trip.is_in_exact_period(bus.shift))
}

spec fn is_settled(taken: Map<Run, Run>, bus: Run, slot: Run) -> Bool {
  any other_slot, other_bus in taken {
    (other_bus == bus or other_slot == slot) and rank(other_bus, other_slot) <= rank(bus, slot)
  }
}

// The closest pair goes first. In a tie it's the earlier bus, and then the earlier slot.
spec fn rank(bus: Run, slot: Run) -> (Duration, Duration, Duration) {
  (max(bus.shift - slot.shift, slot.shift - bus.shift), bus.shift, slot.shift)
}

fn possible_pairs(city: Timetable, bus: Run) -> List<Pair> {
  claim every pair: Pair {
    result.has(pair) == (pair.bus == bus and may_take(city, bus, pair.slot))
  }

  trip = city.trip(bus)
  slots: List<Duration> = match trip.run_kind(bus.shift) {
    some(:exact) | none => []
    some(:fixed_slot(_)) => [bus.shift]
    some(:on_slot(_) | :off_slot) => trip.slots_near(bus.shift)
  }

  slots.map(shift => Pair { bus, slot: Run { ..bus, shift } })
}
