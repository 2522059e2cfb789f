// The times in a feed, and how a sample writes them.
import time

// A feed counts whole seconds since 1970. The upper bound is the end of the year 9999.
pub type UnixSeconds = Int where 0 <= it <= 253_402_300_799
pub data Instant { seconds: UnixSeconds }

pub fn Instant.moment(self) -> Moment {
  claim result.micros() == @seconds * 1_000_000

  Moment.from_seconds(@seconds)
}

pub Instant is Shown {
  fn text(self) -> Text { "{time.Timestamp.of(@moment())}" }
}

const time_misfit = "must be a time in whole seconds since 1970, like 2027-01-08T23:50:00-03:00"

pub Instant is FromText {
  misfit = time_misfit

  fn read(text: Str) -> Instant? {
    moment = try time.parse(text)
    instant = Instant { seconds: try UnixSeconds.of(moment.seconds()) }
    if instant.moment() == moment { instant } else { none }
  }
}

// A time in an update holds whatever was sent, so that a bad one doesn't cost the whole message.
pub data RawTime<T> { seconds: T }

// An arrival's or a departure's time has a sign, and the update's own timestamp has none.
pub type EventTime = RawTime<Int>
pub type UpdateTime = RawTime<u64>

// The integers that a time is sent as.
pub trait Seconds: Plain {
  widen(self) -> i128 uses nothing
  narrow(seconds: i128) -> Self? uses nothing
}

Int is Seconds {
  fn widen(self) -> i128 { self }
  fn narrow(seconds: i128) -> Int? { Int.of(seconds) }
}

u64 is Seconds {
  fn widen(self) -> i128 { self }
  fn narrow(seconds: i128) -> u64? { u64.of(seconds) }
}

pub fn RawTime.instant<T: Seconds>(self) -> Instant? { instant_at(@seconds.widen()) }

// Returns none for a time before 1970 or after 9999.
fn instant_at(seconds: i128) -> Instant? {
  claim match result {
    some(instant) => instant.seconds == seconds
    none => seconds < 0 or seconds >= 253_402_300_800
  }

  Instant { seconds: try UnixSeconds.of(seconds) }
}

// Only a time that isn't an Instant is written as its seconds.
pub RawTime<T: Seconds> is Shown {
  fn text(self) -> Text {
    if @instant() is some(instant) { "{instant}" } else { "{@seconds.widen()}" }
  }
}

pub RawTime<T: Seconds> is FromText {
  misfit = time_misfit

  fn read(text: Str) -> RawTime<T>? { RawTime { seconds: try T.narrow(try read_seconds(text)) } }
}

fn read_seconds(text: Str) -> i128? {
  if Instant.read(text) is some(instant) { return instant.seconds }
  seconds = i128.parse(text) catch _ { return none }
  if instant_at(seconds) is none { seconds } else { none }
}

expect Instant.read("1969-12-31T21:01:00-03:00") == Instant { seconds: 60 }
expect Instant.read("1969-12-31T23:59:59Z") is none
expect Instant.read("2027-01-08T12:00:00.5Z") is none

expect [-1, 0, 253_402_300_799, 253_402_300_800].map(seconds => "{EventTime { seconds }}")
  == ["-1", "1970-01-01T00:00:00Z", "9999-12-31T23:59:59Z", "253402300800"]

expect EventTime.read("60") is none
expect EventTime.read("9223372036854775808") is none
expect UpdateTime.read("18446744073709551615") == UpdateTime { seconds: u64.max_value() }
expect UpdateTime.read("-1") is none
expect Instant.read("253402300800") is none
