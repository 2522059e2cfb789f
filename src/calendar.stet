// Service days. A timetable counts its times from the start of one, so a bus at 24:30:00 on
// Friday's service leaves half an hour into Saturday, whether or not that service runs on
// Saturdays.
import time { Date }
import zone { Zone }

// A time counted from the start of a service day. The limit is the most that `parse_time` reads.
pub type ServiceTime = Duration where 0s <= it < 65_536h

// The days on which a set of trips runs.
pub data Service {
  weekly: Weekly? = none,
  exceptions: Map<Date, Bool> = Map(),  // True for an extra day, and false for a day off.
}

// The weekdays begin with Monday, and both dates are included.
pub data Weekly { weekdays: [Bool; 7], first: Date, last: Date } where first <= last

pub fn Service.runs_on(self, day: Date) -> Bool {
  claim result == match (@exceptions.get(day), @weekly) {
    (some(is_added), _) => is_added
    (none, some(week)) => week.first <= day <= week.last
      and week.weekdays[(day.day_number() + 3).floor_mod(7)]  // Day 0 was a Thursday.
    (none, none) => false
  }

  if @exceptions.get(day) is some(is_added) { return is_added }
  weekly = @weekly else return false
  weekly.first <= day <= weekly.last and weekly.weekdays[day.weekday() - 1]
}

// The service's start date, end date and added dates.
pub fn Service.named_dates(self) -> List<Date> {
  claim every day: Date {
    if @runs_on(day) { is_within(day, result) }
  }

  var dates = @exceptions.filter_map((day, is_added) => if is_added { day } else { none })
  if @weekly is some(week) { dates.extend([week.first, week.last]) }
  dates
}

pub spec fn is_within(day: Date, dates: [Date]) -> Bool {
  dates.any(it => it <= day) and dates.any(it => day <= it)
}

// The moment from which a service day's times count. GTFS defines it as 12 hours before noon, which
// isn't midnight on a day when the clocks change.
pub fn day_start(local: Zone, day: Date) -> Moment {
  // If the clocks show noon on that day at all, they first do so 12 hours after it starts.
  claim every moment: Moment {
    if 0 < day.year < 9999 and is_noon(local, day, moment) {
      is_noon(local, day, result + 12h) and result + 12h <= moment
    }
  }

  noon = zone.LocalTime {
    date: day,
    time: time.TimeOfDay { hour: 12, minute: 0, second: 0, ms: 0 },
  }

  match local.to_moment(noon) {
    :unique(moment) | :ambiguous(moment, _) | :skipped(_, moment) => moment - 12h
  }
}

spec fn is_noon(local: Zone, day: Date, moment: Moment) -> Bool {
  moment.micros() + local.offset_at(moment).seconds * 1_000_000
    == (day.start_of_day() + 12h).micros()
}

// Each service day starts within a day of midnight in UTC. A Zone can be further out than that, but
// no real one is, which calendar.tests checks.
pub spec fn is_realistic(local: Zone) -> Bool {
  every day: Date { (day_start(local, day) - day.start_of_day()).abs() <= 24h }
}

// Lists, in order, every service day that starts between two moments, and a few on either side. The
// margin is more than any time zone's offset.
pub fn days_starting_around(from: Moment, until: Moment) -> List<Date> {
  claim every day: Date {
    if from - 24h <= day.start_of_day() <= until + 24h { result.has(day) }
  }

  time.date(from - 24h).through(time.date(until + 24h))
}

// Reads YYYYMMDD.
pub fn parse_date(text: Str) -> Date? {
  if text.size != 8 { return none }
  digits = try text.parse_digits(10)
  Date.of(digits / 10_000, digits / 100 % 100, digits % 100)
}

// Reads H:MM:SS, in which the hour may be 24 or more.
pub fn parse_time(text: Str) -> ServiceTime? {
  [hours, minutes, seconds] = text.split(':').list() else return none
  hour = try u16.of(try hours.parse_digits(10))
  minute = try parse_sixtieths(minutes)
  second = try parse_sixtieths(seconds)
  Duration.from_seconds(Int(hour) * 3600 + minute * 60 + second)
}

fn parse_sixtieths(text: Str) -> Int? {
  number = try text.parse_digits(10)
  if text.size == 2 and number < 60 { number } else { none }
}
