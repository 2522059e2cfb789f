import tzdata
import ./fixtures { friday, moment, sao_paulo, saturday }

fn day(text: Str) -> Date { parse_date(text) else panic("the test's date is valid") }

expect parse_date("20270108") == friday
expect parse_date(each("20270230", "2027-01-08", "2027018", "020270108", "+2027010")) is none
expect parse_time("5:07:09") == 5h + 7m + 9s
expect parse_time("25:30:00") == 25h + 30m
expect parse_time("65535:59:59") == 65_536h - 1s
expect parse_time("65536:00:00") is none
expect parse_time(each("", "08:00", "08:60:00", "08:5:00", "-1:00:00", "8:00:00:00")) is none

test "a service runs on its weekdays, from its first date through its last" {
  weekdays = [true, true, true, true, true, false, false]
  service = Service { weekly: Weekly { weekdays, first: friday, last: day("20270112") } }
  running = day("20270101").through(day("20270131")).filter(each => service.runs_on(each))
  expect running == [friday, day("20270111"), day("20270112")]
}

test "an exception outranks the week" {
  weekdays = [true, true, true, true, true, false, false]
  service = Service {
    weekly: Weekly { weekdays, first: friday, last: saturday },
    exceptions: Map.of_pairs([(friday, false), (saturday, true)]),
  }

  expect not service.runs_on(friday)
  expect service.runs_on(saturday)
}

test "a time past 24:00 is on the next date" {
  expect day_start(sao_paulo(), friday) + 24h + 30m == moment("2027-01-09T00:30:00-03:00")
}

// Until 2019, Brazil changed its clocks at midnight.
test "the 08:00 bus leaves at 08:00 on a day when the clocks change" {
  expect day_start(sao_paulo(), day("20181104")) + 8h == moment("2018-11-04T08:00:00-02:00")
  expect day_start(sao_paulo(), day("20190217")) + 8h == moment("2019-02-17T08:00:00-03:00")
}

// This is what `is_realistic` supposes. A zone's offset only moves when its clocks change, and
// after 2050 the changes repeat from year to year.
test "in every zone, a service day starts within a day of midnight in UTC" {
  for name in tzdata.names() {
    local = tzdata.load(name) else panic("it's listed")
    var at = day("00000101").start_of_day()
    while at < day("20500101").start_of_day() {
      for date in time.date(at - 24h).through(time.date(at + 24h)) {
        expect (day_start(local, date) - date.start_of_day()).abs() <= 24h
      }

      at = local.next_change(at) else break
    }
  }
}
