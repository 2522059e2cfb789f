// Service days. A timetable counts its times from the start of one, so a bus at 24:30:00 on
// Friday's service leaves half an hour into Saturday, whether or not that service runs on
// Saturdays.
import time { Date }
import zone { Zone }

// The days on which a set of trips runs.
pub data Service {
  weekly: Weekly? = none,
  exceptions: Map<Date, Bool> = Map(),  // True for an extra day, and false for a day off.
}

// The weekdays begin with Monday, and both dates are included.
pub data Weekly { weekdays: [Bool; 7], first: Date, last: Date }

pub fn Service.runs_on(self, day: Date) -> Bool {
  if @exceptions.get(day) is some(is_added) { return is_added }
  weekly = @weekly else return false
  weekly.first <= day <= weekly.last and weekly.weekdays[day.weekday() - 1]
}

// The moment from which a service day's times count. GTFS defines it as 12 hours before noon, which
// isn't midnight on a day when the clocks change.
pub fn day_start(local: Zone, day: Date) -> Moment {
  noon = zone.LocalTime {
    date: day,
    time: time.TimeOfDay { hour: 12, minute: 0, second: 0, ms: 0 },
  }

  match local.to_moment(noon) {
    :unique(moment) | :ambiguous(moment, _) | :skipped(_, moment) => moment - 12h
  }
}

// Lists, in order, every service day that starts between two moments, and a few on either side. The
// margin is more than any time zone's offset.
pub fn days_starting_around(from: Moment, until: Moment) -> List<Date> {
  time.date(from - 24h).through(time.date(until + 24h))
}

// Reads YYYYMMDD.
pub fn parse_date(text: Str) -> Date? {
  if text.size != 8 { return none }
  digits = try text.parse_digits(10)
  Date.of(digits / 10_000, digits / 100 % 100, digits % 100)
}

// Reads H:MM:SS, in which the hour may be 24 or more.
pub fn parse_time(text: Str) -> Duration? {
  [hours, minutes, seconds] = text.split(':').list() else return none
  hour = try u16.of(try hours.parse_digits(10))
  minute = try parse_sixtieths(minutes)
  second = try parse_sixtieths(seconds)
  Duration.from_seconds(Int(hour) * 3600 + minute * 60 + second)
}

fn parse_sixtieths(text: Str) -> Int? {
  number = try text.parse_digits(10)
  if text.size == 2 and number < 60 { number } else { none }
}
