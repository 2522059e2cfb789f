// These tests run the real main on a simulated machine. Those here are about its command line and
// its files, and those in end_to_end/ are about the boards that it prints.
import server/scenarios {
  CommandResult, check_all_or_nothing, read_file, read_file_bytes, run_command, write_file,
}
import ./fixtures
import ./end_to_end/helpers { refused, with_sample }

const sample = `{"kind": "full", "timestamp": "2027-01-08T23:50:00-03:00", "edition": "v1"}`

pub fn with_tool(scene: fn()) {
  scenarios.run(main, autostart: false, files: [("sample.json", sample)], scene)
}

test "a sample is encoded, and decodes to what it said" with scenarios {
  with_tool(() => {
    expect run_command("encode - -o feed.pb", input: sample) == CommandResult {}
    expect run_command("decode feed.pb") == CommandResult {
      stdout: """
        \{
          "kind": "full",
          "timestamp": "2027-01-09T02:50:00Z",
          "edition": "v1",
          "entities": []
        }

        """,
    }
  })
}

test "a misspelled field in a sample is refused" with scenarios {
  with_tool(() => {
    expect run_command("encode -", input: sample.replace("edition", "editon")) == refused(
      1,
      "- isn't a valid sample: line 1: editon isn't allowed here. Did you mean edition?",
    )
  })
}

test "a feed that's damaged or missing is refused" with scenarios {
  with_tool(() => {
    write_file("short.pb", "\n\n2.0")
    expect run_command("decode short.pb")
      == refused(1, "short.pb isn't a valid feed message: it ends in the middle of a field")
    expect run_command("decode gone.pb") == refused(2, "gone.pb: no such file or folder")
  })
}

test "encoding doesn't overwrite its own sample" with scenarios {
  with_tool(() => {
    expect run_command("encode sample.json -o ./sample.json")
      == refused(2, "--out would overwrite the sample")
    expect read_file("sample.json") == sample
  })
}

test "whatever fails, an encoded file is whole or absent" with scenarios {
  with_tool(() => check_all_or_nothing("encode sample.json -o feed.pb", reads: ["decode feed.pb"]))
}

test "a calendar row that ends before it starts is refused" with scenarios {
  with_sample(:city, () => {
    weeks = fixtures.sample_files()["calendar.txt"]
    write_file("city/calendar.txt", weeks.replace("1,20270101,20271231", "1,20270102,20270101"))
    expect run_command("board city PRA")
      == refused(1, "city: calendar.txt: line 3: end_date 20270101 is before start_date")
  })
}

test "a wrong stop, time or timetable is refused" with scenarios {
  with_sample(:city, () => {
    expect run_command("board city XYZ") == refused(2, "no trip in the timetable calls at stop XYZ")
    expect run_command("board town PRA") == refused(2, "town isn't a folder of GTFS files")
    expect run_command("board city PRA --at soon")
      == refused(2, "--at must be a time such as 2027-01-08T23:55")
    expect run_command("board city PRA --at 2018-11-04T00:30")
      == refused(2, "the clocks skip 2018-11-04T00:30")
    expect run_command("board city PRA --at 2019-02-16T23:30")
      == refused(2, "the clocks show 2019-02-16T23:30 twice, so give its offset")

    write_file("city/routes.txt", "route_id\n")
    expect run_command("board city PRA")
      == refused(1, "city: trips.txt: line 2: route_id R101 is unknown")
  })
}

// Without its calendar_dates.txt, the board would promise buses on a holiday.
test "an optional file that can't be read isn't taken for a missing one" with scenarios {
  with_sample(:city, () => {
    write_file("city/calendar_dates.txt", concat(["service_id\n", [0xff]]))
    expect run_command("board city PRA")
      == refused(1, "city/calendar_dates.txt: it isn't UTF-8 text")

    write_file("city/calendar_dates.txt", fixtures.sample_files()["calendar_dates.txt"])
    write_file("city/frequencies.txt/inside", "")
    expect run_command("board city PRA") == refused(2, "city/frequencies.txt: it's a folder")
  })
}

test "messages that are joined together, as by cat, aren't taken for one" with scenarios {
  with_sample(:city, () => {
    var joined = List<u8>()
    for name in ["2-changes.pb", "3-snapshot.pb"] {
      joined.extend(read_file_bytes(name) else panic("it was just encoded"))
    }

    write_file("all.pb", joined)
    expect run_command("board city PRA all.pb --at 2027-01-09T00:05")
      == refused(1, "all.pb isn't a valid feed message: it holds more than one message")
  })
}
