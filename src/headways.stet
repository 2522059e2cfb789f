// When a trip's runs set out, which for a trip that repeats is by its headways.
part of timetable

// A period in which a trip sets out again and again, from `start` until just before `end`. The
// visits of such a trip only give the time between its stops.
pub data Headway { start: ServiceTime, end: ServiceTime, interval: Interval, is_exact: Bool }

// The limit is the most that frequencies.txt can give.
pub type Interval = Duration where 0s < it <= 4_294_967_295s

// A slot is a start that an inexact headway gives, and no exact one does. It stands for a bus that
// sets out about then. That bus picks its own start, unless the slot is within a period of exact
// times, which takes periods that overlap.
pub type RunKind =
  | exact                 // The trip doesn't repeat, or an exact headway gives this start.
  | fixed_slot(Duration)  // A slot within a period of exact times, with its headway.
  | on_slot(Duration)     // Any other slot, with its headway.
  | off_slot              // Not in the timetable, but a bus's own start within a headway of a slot.

// Returns none if the trip can have no run with this shift.
pub fn Trip.run_kind(self, shift: Duration) -> RunKind? {
  claim (result is not none) == @allows_shift(shift)
  claim (result is some(:on_slot(_) | :off_slot)) == @allows_own_start(shift)
  claim every interval: Duration {
    @has_slot(shift, interval) == (result == :fixed_slot(interval) or result == :on_slot(interval))
  }

  claim (result is some(:exact | :fixed_slot(_) | :on_slot(_))) == @has_shift(shift)

  if @headways.is_empty() {
    return if shift == 0s { :exact } else { none }
  }

  start = (try @visits.first()).departure + shift
  if @headways.any(headway => headway.is_exact and headway.gives(start)) { return :exact }

  is_fixed = @headways.any(headway => headway.is_exact and headway.covers(start))
  match @slot_headway(shift) {
    some(headway) if is_fixed => :fixed_slot(headway)
    some(headway) => :on_slot(headway)
    none if is_fixed or @slots_near(shift).is_empty() => none
    none => :off_slot
  }
}

// Riders were promised no time for such a bus, only that one comes every so often.
pub fn Trip.picks_own_start(self, shift: Duration) -> Bool {
  claim result == @allows_own_start(shift)

  @run_kind(shift) is some(:on_slot(_) | :off_slot)
}

// The shift of each run that the trip makes in a service day.
pub fn Trip.shifts(self) -> List<Duration> {
  claim every shift: Duration { result.has(shift) == @has_shift(shift) }

  if @headways.is_empty() { return [0s] }
  first = @visits.first() else return []

  var shifts = List<Duration>()
  for headway in @headways {
    spec before = shifts
    var start: Duration = headway.start
    while start < headway.end {
      invariant start >= headway.end or headway.has_start(start)
      invariant every shift: Duration {
        shifts.has(shift)
          == (before.has(shift)
            or (headway.has_start(first.departure + shift) and first.departure + shift < start))
      }

      shifts.push(start - first.departure)
      start += headway.interval
    }
  }

  shifts
}

// Returns none if this isn't a slot. If several periods give it, the longest headway counts.
fn Trip.slot_headway(self, shift: Duration) -> Duration? {
  claim every interval: Duration { (result == interval) == @has_slot(shift, interval) }

  start = (try @visits.first()).departure + shift
  var longest: Duration? = none
  for at, headway in @headways {
    invariant every done in @headways[..at] {
      if done.has_start(start) {
        not done.is_exact and longest is some(it) and done.interval <= it
      }
    }

    invariant if longest is some(it) {
      any done in @headways[..at] { done.has_start(start) and done.interval == it }
    }

    if not headway.gives(start) { continue }
    if headway.is_exact { return none }
    longest = max(longest else headway.interval, headway.interval)
  }

  longest
}

// The shifts of the slots that are at most their own headway from a run with this shift. One that
// two periods give may be listed twice.
pub fn Trip.slots_near(self, shift: Duration) -> List<Duration> {
  claim every slot: Duration { result.has(slot) == @is_near_slot(slot, shift) }

  first = @visits.first() else return []
  var slots = List<Duration>()
  for at, headway in @headways {
    invariant every slot: Duration {
      slots.has(slot) == any done in @headways[..at] {
        not done.is_exact
          and done.has_start(first.departure + slot)
          and (slot - shift).abs() <= done.interval
      }
    }

    if headway.is_exact { continue }
    slots.append(headway.starts_near(first.departure + shift).map(start => start - first.departure))
  }

  prove every slot in slots {
    if @slot_headway(slot) is some(interval) {
      @has_slot(slot, interval) and (slot - shift).abs() <= interval
    }
  }

  slots.retain(slot => @slot_headway(slot) is not none)
  slots
}

// The period's starts that are at most one headway from this time.
fn Headway.starts_near(self, time: Duration) -> List<Duration> {
  claim every start: Duration {
    result.has(start) == (@has_start(start) and (start - time).abs() <= @interval)
  }

  latest = @start + (time - @start).round_down(@interval)
  [latest - @interval, latest, latest + @interval].filter(
    start => @gives(start) and (start - time).abs() <= @interval
  )
}

fn Headway.covers(self, start: Duration) -> Bool { @start <= start < @end }

fn Headway.gives(self, start: Duration) -> Bool {
  claim result == @has_start(start)

  @covers(start) and (start - @start).micros() % @interval.micros() == 0
}

// The terms of the claims, which are kept apart from the code that they describe.

pub spec fn Trip.allows_shift(self, shift: Duration) -> Bool {
  @has_shift(shift) or @allows_own_start(shift)
}

pub spec fn Trip.has_shift(self, shift: Duration) -> Bool {
  if @headways.is_empty() { return shift == 0s }
  first = @visits.first() else return false
  any headway in @headways { headway.has_start(first.departure + shift) }
}

// A run with this shift would be a bus that picks its own start.
pub spec fn Trip.allows_own_start(self, shift: Duration) -> Bool {
  not @is_in_exact_period(shift) and any slot: Duration { @is_near_slot(slot, shift) }
}

pub spec fn Trip.is_in_exact_period(self, shift: Duration) -> Bool {
  first = @visits.first() else return false
  any headway in @headways {
    headway.is_exact and headway.start <= first.departure + shift < headway.end
  }
}

// The slot is at most its own headway from a run with this shift.
pub spec fn Trip.is_near_slot(self, slot: Duration, shift: Duration) -> Bool {
  any interval: Duration {
    @has_slot(slot, interval) and (slot - shift).abs() <= interval
  }
}

// Only inexact headways give this start, and the interval is the longest of them.
pub spec fn Trip.has_slot(self, shift: Duration, interval: Duration) -> Bool {
  first = @visits.first() else return false
  giving = @headways.filter(headway => headway.has_start(first.departure + shift))
  giving.all(headway => not headway.is_exact and headway.interval <= interval)
    and giving.any(headway => headway.interval == interval)
}

spec fn Headway.has_start(self, start: Duration) -> Bool {
  @start <= start < @end and (start.micros() - @start.micros()) % @interval.micros() == 0
}
