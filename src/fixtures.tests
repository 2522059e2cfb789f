// What several modules' tests share. They take place on the night of Friday, January 8, 2027.
import time { Date }
import tzdata
import zone { Zone }
import ./gtfs
import ./timetable { Timetable }

pub const friday = Date { year: 2027, month: 1, day: 8 }
pub const saturday = Date { year: 2027, month: 1, day: 9 }

pub fn moment(text: Str) -> Moment { time.parse(text) else panic("the test's time is valid") }

pub fn sao_paulo() -> Zone {
  tzdata.load("America/Sao_Paulo") else panic("the zone exists")
}

const timetable_files = embed "../samples/timetable/"

pub fn sample_files() -> gtfs.Files {
  var files = gtfs.Files()
  for (name, bytes) in timetable_files { files[name] = bytes.utf8_lossy() }
  files
}

const frequent_line_files = embed "../samples/frequent/timetable/"

// On weekdays, trip 404-A sets out about every 10 minutes from 07:00 to 07:50, at exactly 08:00 and
// 08:30, and about every 7.5 minutes from 23:45 to 24:22:30. It takes 20 minutes to the square.
pub fn frequent_files() -> gtfs.Files {
  var files = gtfs.Files()
  for (name, bytes) in frequent_line_files { files[name] = bytes.utf8_lossy() }
  files
}

pub fn frequent_timetable() -> Timetable {
  gtfs.parse(frequent_files()) catch e { panic("{e.reason}") }
}

pub fn sample_timetable() -> Timetable {
  gtfs.parse(sample_files()) catch e { panic("{e.reason}") }
}
