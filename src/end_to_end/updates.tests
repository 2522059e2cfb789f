// How snapshots and changes, with their delays, skips and cancellations, make one board.
import tasks
import zone
import server/scenarios { CommandResult, run_command, write_file }
import ../feed { Entity, StopUpdate }
import ../fixtures
import ./helpers {
  at_time, cancellation, late_by, refused, rows_of, run_update, send, skip, square, tonight,
  with_sample,
}

// The square's board from the city's three feeds, given out of order.
fn sample_board(options: Str) -> CommandResult {
  run_command("board city PRA 3-snapshot.pb 2-changes.pb 1-snapshot.pb {options}")
}

// Trip 101-A is due at the square at 23:48, and this has it there at 00:08.
fn late_snapshot() -> Text {
  send(:full, tonight("23:44"), [run_update("a", "101-A", delay: 1200)])
}

test "a snapshot and a later change make one board" with scenarios {
  with_sample(:city, () => {
    expect sample_board("--at 2027-01-08T23:55") == CommandResult {
      stdout: """
        Praça da Matriz (PRA), Fri 2027-01-08 23:55
        Latest feed message: 23:54

        Time   Route    To                 Status     Notes
        23:56  202      Hospital São José  predicted  1 min early
        23:58  101      Universidade       predicted  10 min late
        00:08  101      Universidade       SKIPPED    as of 23:54; Fri service
        00:21  202      Terminal Central   predicted  4 min late; Fri service
        00:28  101      Universidade       CANCELED   as of 23:54; Fri service
        00:35  Corujão  Terminal Central   scheduled

        """,
      stderr: "busboard: warning: 3-snapshot.pb is ignored, as it's from after the board's time\n",
    }
  })
}

test "a new snapshot clears the delay, the skip and the cancellation that it omits" with scenarios {
  with_sample(:city, () => {
    expect sample_board("--at 2027-01-09T00:05").stdout.lines()[4..] == [
      "00:08  101      Universidade      predicted  on time; Fri service",
      "00:17  202      Terminal Central  scheduled  Fri service",
      "00:28  101      Universidade      scheduled  Fri service",
      "00:35  Corujão  Terminal Central  scheduled",
    ]
  })
}

test "a feed for another edition gives no board" with scenarios {
  with_sample(:city, () => {
    write_file("city/feed_info.txt", "feed_version\n2026-12\n")
    expect sample_board("--at 2027-01-09T00:05")
      == refused(1, "3-snapshot.pb is for edition 2027-01, but the timetable is edition 2026-12")

    write_file("city/feed_info.txt", "feed_lang\npt\n")
    expect sample_board("--at 2027-01-09T00:05")
      == refused(1, "3-snapshot.pb is for edition 2027-01, but the timetable names no edition")
  })
}

test "when the feed goes quiet, predictions go back to scheduled times" with scenarios {
  with_sample(:city, () => {
    expect sample_board("--at 2027-01-09T00:00").stdout.lines()[4..] == [
      "00:08  101      Universidade      SKIPPED    as of 23:54; Fri service",
      "00:17  202      Terminal Central  scheduled  no update since 23:54; Fri service",
      "00:28  101      Universidade      CANCELED   as of 23:54; Fri service",
      "00:35  Corujão  Terminal Central  scheduled",
    ]
    expect sample_board("--at 2027-01-09T00:00 --stale-after 6m").stdout
      .contains("00:21  202      Terminal Central  predicted  4 min late")
  })
}

test "unless told otherwise, a prediction is trusted for exactly five minutes" with scenarios {
  with_sample(:city, () => {
    expect sample_board("--at 2027-01-08T23:59:00").stdout
      .contains("00:21  202      Terminal Central  predicted")
    expect sample_board("--at 2027-01-08T23:59:01").stdout
      .contains("00:17  202      Terminal Central  scheduled")
  })
}

test "without --at, a prediction ages by the clock" with scenarios {
  with_sample(:city, () => {
    now = Clock.now()
    day = zone.format("%Y%m%d", now + 24h)
    write_file("city/calendar_dates.txt", "service_id,date,exception_type\nUTIL,{day},1\n")

    // The feed's clock is a little ahead.
    sent = fixtures.sao_paulo().format("%FT%T", now + 30s)
    news = send(:full, sent, [run_update("e", "101-B", delay: 120, day: day)], edition: none)

    command = "board city PRA {news} --window 72h"
    expect run_command(command).stdout.contains("predicted  2 min late")
    _ = tasks.sleep(6m)
    later = run_command(command).stdout
    expect later.contains("scheduled  no update since") and not later.contains("predicted")
  })
}

test "a stale, skipped or canceled bus stays through its last predicted time" with scenarios {
  (news, status) = each(
    (run_update("b", "101-A"), "scheduled no update since 23:44"),
    (run_update("b", "101-A", [skip("PRA")]), "SKIPPED as of 23:49"),
    (cancellation("b", "101-A"), "CANCELED as of 23:49"),
  )

  with_sample(:city, () => {
    feeds = [late_snapshot(), send(:partial, tonight("23:49"), [news])]
    for time in ["23:50", "00:08:00"] {
      expect rows_of(square(time, feeds))[0] == "23:48 101 Universidade {status}"
    }

    expect not square("00:08:01", feeds).stdout.contains("23:48")
  })
}

test "a bus whose prediction is withdrawn leaves at its scheduled time" with scenarios {
  no_data = StopUpdate { stop_id: "MER", relationship: :no_data }
  (kind, withdrawal) = each<(feed.Kind, List<Entity>)>(
    (:partial, [run_update("a", "101-A", [no_data])]),
    (:partial, [Entity { id: "a", is_deleted: true }]),
    (:full, []),
  )

  with_sample(:city, () => {
    canceled = cancellation("b", "101-A")
    feeds = [late_snapshot(), send(kind, tonight("23:46"), withdrawal + [canceled])]
    expect rows_of(square("23:48:00", feeds))[0] == "23:48 101 Universidade CANCELED as of 23:46"
    expect not square("23:48:01", feeds).stdout.contains("CANCELED")
  })
}

test "only a later message lifts a cancellation or a skip, even within one second" with scenarios {
  (news, status) = each(
    (cancellation("b1", "101-B"), "CANCELED"),
    (run_update("b1", "101-B", [skip("PRA")]), "SKIPPED"),
  )
  late = run_update("b2", "101-B", [StopUpdate { stop_id: "PRA", departure: late_by(60) }])

  with_sample(:city, () => {
    snapshot = send(:full, tonight("23:54"), [news, late])
    expect rows_of(square("23:55", [snapshot]))[1]
      == "00:08 101 Universidade {status} as of 23:54; Fri service"

    change = send(:partial, tonight("23:54"), [late], prefix: "later-")
    expect rows_of(square("23:55", [change, snapshot]))[1]
      == "00:09 101 Universidade predicted 1 min late; Fri service"
  })
}

// Trip 101-B is due to set out from the terminal at 23:50.
test "a bus that's early at its first stop waits there, and leaves on time" with scenarios {
  arrival = each(at_time("2027-01-08T23:30:00-03:00"), late_by(-1200))
  waiting = StopUpdate { stop_id: "TER", arrival }

  with_sample(:city, () => {
    news = send(:full, tonight("23:40"), [run_update("b", "101-B", [waiting])])
    expect rows_of(run_command("board city TER {news} --at 2027-01-08T23:40"))
      .has("23:50 101 Universidade predicted on time")
    expect rows_of(square("23:40", [news]))
      .has("00:08 101 Universidade predicted on time; Fri service")
  })
}

test "a waiting bus, early buses and a message that contradicts itself make one board"
    with scenarios {
  waiting = StopUpdate { stop_id: "TER", arrival: at_time("2027-01-08T23:30:00-03:00") }
  with_sample(:city, () => {
    news = send(:full, tonight("23:40"), [
      run_update("a1", "101-A", [skip("PRA")]),
      run_update("a2", "101-A", [StopUpdate { stop_id: "PRA", departure: late_by(60) }]),
      run_update("b", "101-B", [waiting]),
      run_update("c1", "101-C", relationship: :canceled, measured: "2027-01-08T23:39:00-03:00"),
      run_update("c2", "101-C", delay: 60),
      run_update("circular", "202-A", [
        StopUpdate { stop_sequence: 10, arrival: late_by(-600), departure: late_by(-60) },
        StopUpdate { stop_sequence: 30, arrival: late_by(-180) },
      ]),
    ])
    expect rows_of(run_command("board city TER {news} --at 2027-01-08T23:40")) == [
      "23:44 202 Hospital São José predicted 1 min early",
      "23:50 101 Universidade predicted on time",
      "00:10 101 Universidade CANCELED as of 23:39; Fri service",
      "00:27 202 Terminal Central predicted 3 min early; ends here; Fri service",
    ]
    expect rows_of(square("23:40", [news])) == [
      "23:48 101 Universidade SKIPPED as of 23:40",
      "23:56 202 Hospital São José predicted 1 min early",
      "00:08 101 Universidade predicted on time; Fri service",
      "00:14 202 Terminal Central predicted 3 min early; Fri service",
      "00:28 101 Universidade CANCELED as of 23:39; Fri service",
      "00:35 Corujão Terminal Central scheduled",
    ]
  })
}
