// What several modules' tests share. They take place on the night of Friday, January 8, 2027.
import time { Date }
import tzdata
import zone { Zone }
import ./board { Query }
import ./gtfs
import ./timetable { Timetable }

pub const friday = Date { year: 2027, month: 1, day: 8 }
pub const saturday = Date { year: 2027, month: 1, day: 9 }

pub fn moment(text: Str) -> Moment { time.parse(text) else panic("the test's time is valid") }

// The time is São Paulo's, such as 2027-01-08T23:55:00.
pub fn query_at(now: Str, window: Duration = 1h, stop_id: Str = "PRA") -> Query {
  Query { stop_id, now: moment("{now}-03:00"), window, stale_after: 5m }
}

pub fn sao_paulo() -> Zone {
  tzdata.load("America/Sao_Paulo") else panic("the zone exists")
}

// In the frequent sample, on weekdays, trip 404-A sets out about every 10 minutes from 07:00 to
// 07:50, at exactly 08:00 and 08:30, and about every 7.5 minutes from 23:45 to 24:22:30. It takes
// 20 minutes to the square.
pub table Sample | folder: Str {
  city           | ""
  frequent       | "frequent/"
  quiet          | "quiet/"
  clock_change   | "clock_change/"
}

const samples: [(Str, Str)] = embed "../samples/"

// The text of each file in one of the samples' folders, by name.
fn files_in(folder: Str) -> Map<Text, Text> {
  var files = Map<Text, Text>()
  for (path, text) in samples {
    if path.strip_prefix(folder) is some(name) { files[name] = text }
  }

  files
}

pub fn sample_feeds(sample: Sample) -> Map<Text, Text> { files_in("{sample.folder}feeds/") }

pub fn sample_files(sample: Sample = :city) -> gtfs.Files { files_in("{sample.folder}timetable/") }

pub fn sample_timetable(sample: Sample = :city) -> Timetable {
  gtfs.parse(sample_files(sample)) catch e { panic("{e.reason}") }
}
