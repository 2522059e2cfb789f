// These tests run the real main on a simulated machine. Those here are about its command line and
// its files, and those in end_to_end/ are about the boards that it prints.
import server/scenarios {
  CommandResult, check_all_or_nothing, read_file, read_file_bytes, run_command, write_file,
}
import ./feed { Entity, StopUpdate }
import ./fixtures
import ./end_to_end/helpers {
  cancellation, refused, rows_of, run_update, send, skip, square, tonight, warnings_of, with_sample,
}

const sample = `{"kind": "full", "timestamp": "2027-01-08T23:50:00-03:00", "edition": "v1"}`

pub fn with_tool(scene: fn()) {
  scenarios.run(main, autostart: false, files: [("sample.json", sample)], scene)
}

test "a sample is encoded, and decodes to what it said" with scenarios {
  with_tool(() => {
    expect run_command("encode - -o feed.pb", input: sample) == CommandResult {}
    expect run_command("decode feed.pb") == CommandResult {
      stdout: """
        \{
          "kind": "full",
          "timestamp": "2027-01-09T02:50:00Z",
          "edition": "v1",
          "entities": []
        }

        """,
    }
  })
}

test "a misspelled field in a sample is refused" with scenarios {
  with_tool(() => {
    expect run_command("encode -", input: sample.replace("edition", "editon")) == refused(
      1,
      "- isn't a valid sample: line 1: editon isn't allowed here. Did you mean edition?",
    )
  })
}

test "a feed that's damaged or missing is refused" with scenarios {
  with_tool(() => {
    write_file("short.pb", "\n\n2.0")
    expect run_command("decode short.pb")
      == refused(1, "short.pb isn't a valid feed message: it ends in the middle of a field")
    expect run_command("decode gone.pb") == refused(2, "gone.pb: no such file or folder")
  })
}

test "encoding doesn't overwrite its own sample" with scenarios {
  with_tool(() => {
    expect run_command("encode sample.json -o ./sample.json")
      == refused(2, "--out would overwrite the sample")
    expect read_file("sample.json") == sample
  })
}

test "whatever fails, an encoded file is whole or absent" with scenarios {
  with_tool(() => check_all_or_nothing("encode sample.json -o feed.pb", reads: ["decode feed.pb"]))
}

test "a calendar row that ends before it starts is refused" with scenarios {
  with_sample(:city, () => {
    weeks = fixtures.sample_files()["calendar.txt"]
    write_file("city/calendar.txt", weeks.replace("1,20270101,20271231", "1,20270102,20270101"))
    expect run_command("board city PRA")
      == refused(1, "city: calendar.txt: line 3: end_date 20270101 is before start_date")
  })
}

test "a wrong stop, time or timetable is refused" with scenarios {
  with_sample(:city, () => {
    expect run_command("board city XYZ") == refused(2, "no trip in the timetable calls at stop XYZ")
    expect run_command("board town PRA") == refused(2, "town isn't a folder of GTFS files")
    expect run_command("board city PRA --at soon")
      == refused(2, "--at must be a time such as 2027-01-08T23:55")
    expect run_command("board city PRA --at 2018-11-04T00:30")
      == refused(2, "the clocks skip 2018-11-04T00:30")
    expect run_command("board city PRA --at 2019-02-16T23:30")
      == refused(2, "the clocks show 2019-02-16T23:30 twice, so give its offset")

    write_file("city/routes.txt", "route_id\n")
    expect run_command("board city PRA")
      == refused(1, "city: trips.txt: line 2: route_id R101 is unknown")
  })
}

// Without its calendar_dates.txt, the board would promise buses on a holiday.
test "an optional file that can't be read isn't taken for a missing one" with scenarios {
  with_sample(:city, () => {
    write_file("city/calendar_dates.txt", concat(["service_id\n", [0xff]]))
    expect run_command("board city PRA")
      == refused(1, "city/calendar_dates.txt: it isn't UTF-8 text")

    write_file("city/calendar_dates.txt", fixtures.sample_files()["calendar_dates.txt"])
    write_file("city/frequencies.txt/inside", "")
    expect run_command("board city PRA") == refused(2, "city/frequencies.txt: it's a folder")
  })
}

test "messages that are joined together, as by cat, aren't taken for one" with scenarios {
  with_sample(:city, () => {
    var joined = List<u8>()
    for name in ["2-changes.pb", "3-snapshot.pb"] {
      joined.extend(read_file_bytes(name) else panic("it was just encoded"))
    }

    write_file("all.pb", joined)
    expect run_command("board city PRA all.pb --at 2027-01-09T00:05")
      == refused(1, "all.pb isn't a valid feed message: it holds more than one message")
  })
}

test "a trip that repeats has a row for each run, and a delay stays with its own" with scenarios {
  frequencies = """
    trip_id,start_time,end_time,headway_secs,exact_times
    303-A,23:30:00,24:10:00,1200,1
    303-A,24:10:00,24:20:00,600,0
    """
  entities = [("late", "23:50:00"), ("vague", none), ("odd", "23:51:00")].map(
    ((id, start_time)) => run_update(id, "303-A", delay: 120, day: none, start_time: start_time)
  )

  with_sample(:city, () => {
    write_file("city/frequencies.txt", frequencies)
    news = send(:full, "2027-01-09T23:40", entities, edition: none)
    outcome = run_command("board city PRA {news} --at 2027-01-09T23:40")
    expect outcome.stdout.lines().filter(line => line.contains("Corujão")) == [
      "23:45  Corujão  Terminal Central   scheduled",
      "00:07  Corujão  Terminal Central   predicted  2 min late; Sat service",
      "00:25  Corujão  Terminal Central   scheduled  approximate; every 10 min; Sat service",
    ]
    expect warnings_of(outcome) == [
      "2340.pb: entity vague is ignored: trip 303-A repeats, so it needs a start_time",
      "2340.pb: entity odd is ignored: trip 303-A has no run that starts at 23:51:00",
    ]
  })
}

fn write_padded_city() {
  for name, text in fixtures.sample_files() {
    spaced = text.replace("PRA", "PRA ").replace("2027-01", "2027-01 ")
    write_file("city/{name}", spaced.replace("101-B", `"101-B "`))
  }
}

test "an id that ends in a space, in the timetable and the feed, is matched" with scenarios {
  with_sample(:city, () => {
    write_padded_city()
    outcome = square("23:55", [
      send(:full, tonight("23:54"), [
        cancellation("b", "101-B "),
        run_update("c", "101-C", [skip("PRA ")]),
      ]),
    ])
    expect rows_of(outcome)[1] == "00:08 101 Universidade CANCELED as of 23:54; Fri service"
    expect rows_of(outcome)[3] == "00:28 101 Universidade SKIPPED as of 23:54; Fri service"
    expect outcome.stderr == ""
    expect run_command("decode 2354.pb").stdout.contains(`"trip_id": "101-B "`)
  })
}

const overlapping_periods = """
  trip_id,start_time,end_time,headway_secs,exact_times
  101-A,07:00:00,08:00:00,1200,1
  101-A,07:15:00,09:00:00,1800,0
  """

// Trip 101-A takes 18 minutes to the square. Its slot of 07:15 is within the period of exact times.
test "where periods overlap, neither an exact run nor a predicted one is approximate"
    with scenarios {
  late = ["07:20:00", "07:45:00"].map(
    start => run_update(start, "101-A", delay: 180, day: "20270111", start_time: start)
  )

  with_sample(:city, () => {
    write_file("city/frequencies.txt", overlapping_periods)
    news = send(:full, "2027-01-11T07:18", late, edition: none)
    expect rows_of(run_command("board city PRA {news} --at 2027-01-11T07:18")) == [
      "07:18 101 Universidade scheduled",
      "07:33 101 Universidade scheduled approximate; every 30 min",
      "07:41 101 Universidade predicted 3 min late",
      "07:58 101 Universidade scheduled",
      "08:06 101 Universidade predicted 3 min late",
    ]

    for (time, bus) in [
      ("07:34", "07:41, 101 to Universidade (predicted)"),
      ("07:42", "07:58, 101 to Universidade (scheduled)"),
    ] {
      command = "board city PRA {news} --at 2027-01-11T{time} --window 1m --stale-after 1h"
      expect run_command(command).stdout.lines()[4..] == ["Next bus: Mon 2027-01-11 {bus}"]
    }
  })
}

test "a padded timetable, feed and stop make one board, where periods overlap" with scenarios {
  with_sample(:city, () => {
    write_padded_city()
    write_file("city/frequencies.txt", overlapping_periods)
    entities: List<Entity> = [
      run_update("a", "101-A", delay: 180, start_time: "07:20:00"),
      cancellation("b", "101-B "),
      run_update("c", "101-C", [skip("PRA ")]),
      run_update("circular", "202-A", [StopUpdate { ..skip(""), stop_sequence: 40 }]),
    ]
    news = send(:full, "2027-01-08T07:18", entities, edition: "2027-01 ")
    night = run_command("board city 'PRA ' {news} --at 2027-01-08T23:55")
    expect night.stdout.starts_with("Praça da Matriz (PRA), ") and night.stderr == ""
    expect rows_of(night) == [
      "23:57 202 Hospital São José scheduled",
      "00:08 101 Universidade CANCELED as of 2027-01-08 07:18; Fri service",
      "00:17 202 Terminal Central SKIPPED as of 2027-01-08 07:18; Fri service",
      "00:28 101 Universidade SKIPPED as of 2027-01-08 07:18; Fri service",
      "00:35 Corujão Terminal Central scheduled",
    ]
    expect rows_of(run_command("board city PRA {news} --at 2027-01-08T07:18")) == [
      "07:18 101 Universidade scheduled",
      "07:33 101 Universidade scheduled approximate; every 30 min",
      "07:41 101 Universidade predicted 3 min late",
      "07:58 101 Universidade scheduled",
      "08:03 101 Universidade scheduled approximate; every 30 min",
    ]
  })
}

fn frequent_square(time: Str, feeds: [Text]) -> CommandResult {
  run_command("board frequent PRA {feeds.join(" ")} --at {time} --window 70m")
}

test "a slot says how often its buses come" with scenarios {
  with_sample(:frequent, () => {
    expect frequent_square("2027-01-08T07:18", []) == CommandResult {
      stdout: """
        Praça da Matriz (PRA), Fri 2027-01-08 07:18
        No live data

        Time   Route  To            Status     Notes
        07:20  404    Universidade  scheduled  approximate; every 10 min
        07:30  404    Universidade  scheduled  approximate; every 10 min
        07:35  101    Universidade  scheduled
        07:40  404    Universidade  scheduled  approximate; every 10 min
        07:50  404    Universidade  scheduled  approximate; every 10 min
        08:00  404    Universidade  scheduled  approximate; every 10 min
        08:10  404    Universidade  scheduled  approximate; every 10 min
        08:20  404    Universidade  scheduled

        """,
    }

    expect rows_of(run_command("board frequent UNI --at 2027-01-09T00:55"))
      == ["00:57 404 Universidade scheduled approximate; every 8 min; ends here; Fri service"]
  })
}

test "a bus off its slot gets a live time, and takes that slot's place" with scenarios {
  with_sample(:frequent, () => {
    feeds = [
      send(:full, tonight("23:58"), [run_update("a", "404-A", delay: 120, start_time: "23:54:00")]),
    ]
    expect rows_of(frequent_square(tonight("23:58"), feeds))[..3] == [
      "00:05 404 Universidade scheduled approximate; every 8 min; Fri service",
      "00:16 404 Universidade predicted Fri service",
      "00:20 404 Universidade scheduled approximate; every 8 min; Fri service",
    ]
  })
}

test "a predicted bus is only approximate where the timetable has no time" with scenarios {
  with_sample(:frequent, () => {
    times = fixtures.sample_files(:frequent)["stop_times.txt"]
    write_file("frequent/stop_times.txt", times.replace("06:20:00", ""))
    feeds = [
      send(:full, tonight("23:58"), [run_update("a", "404-A", delay: 120, start_time: "23:45:00")]),
    ]
    expect rows_of(frequent_square(tonight("23:58"), feeds))[..2] == [
      "00:08 404 Universidade predicted approximate; Fri service",
      "00:14 404 Universidade scheduled approximate; every 8 min; Fri service",
    ]
  })
}

// The bus of 06:57 has passed the square, and the one of 07:26 has no time until after it.
test "five buses take the place of five slots, and other trips are unchanged" with scenarios {
  with_sample(:frequent, () => {
    outcome = frequent_square("2027-01-08T07:18", ["1-snapshot.pb"])
    expect outcome.exit_code == 0 and outcome.stdout == """
      Praça da Matriz (PRA), Fri 2027-01-08 07:18
      Latest feed message: 07:18

      Time   Route  To            Status     Notes
      07:28  404    Universidade  predicted
      07:33  404    Universidade  predicted
      07:35  101    Universidade  scheduled
      07:46  404    Universidade  scheduled  approximate
      07:52  404    Universidade  predicted
      08:00  404    Universidade  scheduled  approximate; every 10 min
      08:10  404    Universidade  scheduled  approximate; every 10 min
      08:22  404    Universidade  predicted  2 min late

      """
    expect warnings_of(outcome)
      == ["1-snapshot.pb: entity ordinary is ignored: unscheduled trips aren't supported"]
  })
}

test "a canceled, skipping or stale bus keeps its slot, and a deleted one frees it" with scenarios {
  with_sample(:frequent, () => {
    feeds: List<Text> = ["1-snapshot.pb", "2-changes.pb"]
    outcome = frequent_square("2027-01-08T07:22", feeds)
    expect outcome.exit_code == 0
      and rows_of(outcome) == [
        "07:26 404 Universidade CANCELED as of 07:21; approximate",
        "07:32 404 Universidade SKIPPED as of 07:21; approximate",
        "07:35 101 Universidade scheduled",
        "07:40 404 Universidade scheduled approximate; every 10 min",
        "07:52 404 Universidade predicted",
        "08:06 404 Universidade predicted",
        "08:10 404 Universidade scheduled approximate; every 10 min",
        "08:22 404 Universidade predicted 2 min late",
      ]
    expect warnings_of(outcome)[1..] == [
      "2-changes.pb: entity c counts only for the skips that fit: the trip has no stop XXX",
      "2-changes.pb: entity off-exact is ignored: trip 404-A has no run that starts at 08:00:30",
    ]
    expect rows_of(frequent_square("2027-01-08T07:27", feeds)) == [
      "07:26 404 Universidade CANCELED as of 07:21; approximate",
      "07:32 404 Universidade SKIPPED as of 07:21; approximate",
      "07:35 101 Universidade scheduled",
      "07:40 404 Universidade scheduled approximate; every 10 min",
      "07:51 404 Universidade scheduled no update since 07:18; approximate",
      "08:05 404 Universidade scheduled no update since 07:21; approximate",
      "08:10 404 Universidade scheduled approximate; every 10 min",
      "08:20 404 Universidade scheduled no update since 07:18",
    ]
  })
}

test "after midnight, a bus may set out up to one headway after the last slot" with scenarios {
  with_sample(:frequent, () => {
    outcome = frequent_square("2027-01-09T00:10", ["1-snapshot.pb", "2-changes.pb", "3-night.pb"])
    expect outcome.exit_code == 0
      and rows_of(outcome) == [
        "00:12 404 Universidade scheduled approximate; every 8 min; Fri service",
        "00:25 404 Universidade predicted Fri service",
        "00:27 404 Universidade scheduled approximate; every 8 min; Fri service",
        "00:35 404 Universidade scheduled approximate; every 8 min; Fri service",
        "00:50 404 Universidade predicted Fri service",
      ]
    expect warnings_of(outcome)
      == ["3-night.pb: entity too-far is ignored: trip 404-A has no run that starts at 24:30:01"]
  })
}
