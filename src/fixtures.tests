// What several modules' tests share. They take place on the night of Friday, January 8, 2027.
import time { Date }
import tzdata
import zone { Zone }
import ./gtfs
import ./timetable { Timetable }

pub const friday = Date { year: 2027, month: 1, day: 8 }
pub const saturday = Date { year: 2027, month: 1, day: 9 }

pub fn moment(text: Str) -> Moment { time.parse(text) else panic("the test's time is valid") }

pub fn sao_paulo() -> Zone {
  tzdata.load("America/Sao_Paulo") else panic("the zone exists")
}

const timetable_files = embed "../samples/timetable/"

pub fn sample_files() -> gtfs.Files {
  var files = gtfs.Files()
  for (name, bytes) in timetable_files { files[name] = bytes.utf8_lossy() }
  files
}

pub fn sample_timetable() -> Timetable {
  gtfs.parse(sample_files()) catch e { panic("{e.reason}") }
}
