// Trips that repeat, with their slots and buses.
import server/scenarios { CommandResult, run_command, write_file }
import ../fixtures
import ./helpers {
  overlapping_periods, rows_of, run_update, send, tonight, warnings_of, with_sample,
}

fn frequent_square(time: Str, feeds: [Text]) -> CommandResult {
  run_command("board frequent PRA {feeds.join(" ")} --at {time} --window 70m")
}

test "a trip that repeats has a row for each run, and a delay stays with its own" with scenarios {
  frequencies = """
    trip_id,start_time,end_time,headway_secs,exact_times
    303-A,23:30:00,24:10:00,1200,1
    303-A,24:10:00,24:20:00,600,0
    """
  entities = [("late", "23:50:00"), ("vague", none), ("odd", "23:51:00")].map(
    ((id, start_time)) => run_update(id, "303-A", delay: 120, day: none, start_time: start_time)
  )

  with_sample(:city, () => {
    write_file("city/frequencies.txt", frequencies)
    news = send(:full, "2027-01-09T23:40", entities, edition: none)
    outcome = run_command("board city PRA {news} --at 2027-01-09T23:40")
    expect outcome.stdout.lines().filter(line => line.contains("Corujão")) == [
      "23:45  Corujão  Terminal Central   scheduled",
      "00:07  Corujão  Terminal Central   predicted  2 min late; Sat service",
      "00:25  Corujão  Terminal Central   scheduled  approximate; every 10 min; Sat service",
    ]
    expect warnings_of(outcome) == [
      "2340.pb: entity vague is ignored: trip 303-A repeats, so it needs a start_time",
      "2340.pb: entity odd is ignored: trip 303-A has no run that starts at 23:51:00",
    ]
  })
}

test "a slot says how often its buses come" with scenarios {
  with_sample(:frequent, () => {
    expect frequent_square("2027-01-08T07:18", []) == CommandResult {
      stdout: """
        Praça da Matriz (PRA), Fri 2027-01-08 07:18
        No live data

        Time   Route  To            Status     Notes
        07:20  404    Universidade  scheduled  approximate; every 10 min
        07:30  404    Universidade  scheduled  approximate; every 10 min
        07:35  101    Universidade  scheduled
        07:40  404    Universidade  scheduled  approximate; every 10 min
        07:50  404    Universidade  scheduled  approximate; every 10 min
        08:00  404    Universidade  scheduled  approximate; every 10 min
        08:10  404    Universidade  scheduled  approximate; every 10 min
        08:20  404    Universidade  scheduled

        """,
    }

    expect rows_of(run_command("board frequent UNI --at 2027-01-09T00:55"))
      == ["00:57 404 Universidade scheduled approximate; every 8 min; ends here; Fri service"]
  })
}

test "a bus off its slot gets a live time, and takes that slot's place" with scenarios {
  with_sample(:frequent, () => {
    feeds = [
      send(:full, tonight("23:58"), [run_update("a", "404-A", delay: 120, start_time: "23:54:00")]),
    ]
    expect rows_of(frequent_square(tonight("23:58"), feeds))[..3] == [
      "00:05 404 Universidade scheduled approximate; every 8 min; Fri service",
      "00:16 404 Universidade predicted Fri service",
      "00:20 404 Universidade scheduled approximate; every 8 min; Fri service",
    ]
  })
}

test "a predicted bus is only approximate where the timetable has no time" with scenarios {
  with_sample(:frequent, () => {
    times = fixtures.sample_files(:frequent)["stop_times.txt"]
    write_file("frequent/stop_times.txt", times.replace("06:20:00", ""))
    feeds = [
      send(:full, tonight("23:58"), [run_update("a", "404-A", delay: 120, start_time: "23:45:00")]),
    ]
    expect rows_of(frequent_square(tonight("23:58"), feeds))[..2] == [
      "00:08 404 Universidade predicted approximate; Fri service",
      "00:14 404 Universidade scheduled approximate; every 8 min; Fri service",
    ]
  })
}

// The bus of 06:57 has passed the square, and the one of 07:26 has no time until after it.
test "five buses take the place of five slots, and other trips are unchanged" with scenarios {
  with_sample(:frequent, () => {
    outcome = frequent_square("2027-01-08T07:18", ["1-snapshot.pb"])
    expect outcome.exit_code == 0 and outcome.stdout == """
      Praça da Matriz (PRA), Fri 2027-01-08 07:18
      Latest feed message: 07:18

      Time   Route  To            Status     Notes
      07:28  404    Universidade  predicted
      07:33  404    Universidade  predicted
      07:35  101    Universidade  scheduled
      07:46  404    Universidade  scheduled  approximate
      07:52  404    Universidade  predicted
      08:00  404    Universidade  scheduled  approximate; every 10 min
      08:10  404    Universidade  scheduled  approximate; every 10 min
      08:22  404    Universidade  predicted  2 min late

      """
    expect warnings_of(outcome)
      == ["1-snapshot.pb: entity ordinary is ignored: unscheduled trips aren't supported"]
  })
}

test "a canceled, skipping or stale bus keeps its slot, and a deleted one frees it" with scenarios {
  with_sample(:frequent, () => {
    feeds: List<Text> = ["1-snapshot.pb", "2-changes.pb"]
    outcome = frequent_square("2027-01-08T07:22", feeds)
    expect outcome.exit_code == 0
      and rows_of(outcome) == [
        "07:26 404 Universidade CANCELED as of 07:21; approximate",
        "07:32 404 Universidade SKIPPED as of 07:21; approximate",
        "07:35 101 Universidade scheduled",
        "07:40 404 Universidade scheduled approximate; every 10 min",
        "07:52 404 Universidade predicted",
        "08:06 404 Universidade predicted",
        "08:10 404 Universidade scheduled approximate; every 10 min",
        "08:22 404 Universidade predicted 2 min late",
      ]
    expect warnings_of(outcome)[1..] == [
      "2-changes.pb: entity c counts only for the skips that fit: the trip has no stop XXX",
      "2-changes.pb: entity off-exact is ignored: trip 404-A has no run that starts at 08:00:30",
    ]
    expect rows_of(frequent_square("2027-01-08T07:27", feeds)) == [
      "07:26 404 Universidade CANCELED as of 07:21; approximate",
      "07:32 404 Universidade SKIPPED as of 07:21; approximate",
      "07:35 101 Universidade scheduled",
      "07:40 404 Universidade scheduled approximate; every 10 min",
      "07:51 404 Universidade scheduled no update since 07:18; approximate",
      "08:05 404 Universidade scheduled no update since 07:21; approximate",
      "08:10 404 Universidade scheduled approximate; every 10 min",
      "08:20 404 Universidade scheduled no update since 07:18",
    ]
  })
}

test "after midnight, a bus may set out up to one headway after the last slot" with scenarios {
  with_sample(:frequent, () => {
    outcome = frequent_square("2027-01-09T00:10", ["1-snapshot.pb", "2-changes.pb", "3-night.pb"])
    expect outcome.exit_code == 0
      and rows_of(outcome) == [
        "00:12 404 Universidade scheduled approximate; every 8 min; Fri service",
        "00:25 404 Universidade predicted Fri service",
        "00:27 404 Universidade scheduled approximate; every 8 min; Fri service",
        "00:35 404 Universidade scheduled approximate; every 8 min; Fri service",
        "00:50 404 Universidade predicted Fri service",
      ]
    expect warnings_of(outcome)
      == ["3-night.pb: entity too-far is ignored: trip 404-A has no run that starts at 24:30:01"]
  })
}

// Trip 101-A takes 18 minutes to the square. Its slot of 07:15 is within the period of exact times.
test "where periods overlap, neither an exact run nor a predicted one is approximate"
    with scenarios {
  late = ["07:20:00", "07:45:00"].map(
    start => run_update(start, "101-A", delay: 180, day: "20270111", start_time: start)
  )

  with_sample(:city, () => {
    write_file("city/frequencies.txt", overlapping_periods)
    news = send(:full, "2027-01-11T07:18", late, edition: none)
    expect rows_of(run_command("board city PRA {news} --at 2027-01-11T07:18")) == [
      "07:18 101 Universidade scheduled",
      "07:33 101 Universidade scheduled approximate; every 30 min",
      "07:41 101 Universidade predicted 3 min late",
      "07:58 101 Universidade scheduled",
      "08:06 101 Universidade predicted 3 min late",
    ]

    for (time, bus) in [
      ("07:34", "07:41, 101 to Universidade (predicted)"),
      ("07:42", "07:58, 101 to Universidade (scheduled)"),
    ] {
      command = "board city PRA {news} --at 2027-01-11T{time} --window 1m --stale-after 1h"
      expect run_command(command).stdout.lines()[4..] == ["Next bus: Mon 2027-01-11 {bus}"]
    }
  })
}
