// Updates that don't fit, and times that are too far off or out of range.
import codec
import server/scenarios { CommandResult, read_file_bytes, run_command, write_file }
import ../feed { StopUpdate }
import ../feed_codec
import ../feed_time
import ../main { with_tool }
import ../wire
import ./helpers {
  at_time, cancellation, encode, late_by, rows_of, run_update, send, skip, square, tonight,
  warnings_of, with_sample,
}

const end_of_9999 = 253_402_300_799

// A snapshot from 23:54, in which trip 101-B skips the square, and leaves TER at 1799463120000.
const in_milliseconds =
  "CgsKAzIuMBjIwobaBhIxCgFiGiwKEQoFMTAxLUIaCDIwMjcwMTA4Eg4aBxCA2fDCrzQiA1RFUhIHIgNQUkEoAQ=="

type TimeField = arrival | departure | timestamp

// Route 202 calls at the hospital, and not at the market.
data Mistimed { field: TimeField, is_dated: Bool, is_circular: Bool, is_skipped: Bool }

// A snapshot from 23:54, with one update whose only time is at the hospital or is its own. It's
// written field by field, so that the time can be anything that a feed could send.
fn mistimed_feed(case: Mistimed, time: Int) -> List<u8> {
  var trip = wire.Writer(), event = wire.Writer(), stop = wire.Writer(), update = wire.Writer()
  trip.text(1, if case.is_circular { "202-A" } else { "101-B" })
  if case.is_dated { trip.text(3, "20270108") }
  update.message(1, trip.bytes)
  update.int(5, 120)

  event.int(2, time)
  match case.field {
    :arrival => stop.message(2, event.bytes)
    :departure => stop.message(3, event.bytes)
    :timestamp => update.int(4, time)
  }

  stop.text(4, "HOS")
  if case.is_skipped { stop.int(5, 1) }
  update.message(2, stop.bytes)

  var entity = wire.Writer(), message = wire.Writer()
  entity.text(1, "e")
  entity.message(3, update.bytes)
  message.message(2, entity.bytes)
  timestamp = feed_time.Instant.read("2027-01-08T23:54:00-03:00") else panic("that's a time")
  feed_codec.encode(feed.Message { kind: :full, timestamp }) + message.bytes
}

fn troubled_night() -> List<Text> {
  [
    send(:full, tonight("23:44"), [
      run_update("a", "101-A", delay: 1200),
      run_update("b", "101-B", delay: 120),
    ]),
    send(:partial, tonight("23:52"), [
      cancellation("a", "101-A"),
      run_update("b", "101-B", [
        StopUpdate { stop_id: "MER", departure: late_by(600) },
        skip("PRA"),
        StopUpdate { stop_id: "XXX", departure: late_by(60) },
      ]),
      run_update("circular", "202-A", [
        StopUpdate { stop_sequence: 10, departure: at_time("1970-01-01T00:00:00Z") },
        StopUpdate { stop_sequence: 40, relationship: :skipped },
      ]),
      run_update("c", "101-C", [StopUpdate { stop_id: "TER", departure: late_by(43_201) }]),
    ]),
  ]
}

test "a skip counts, though the rest of its update doesn't fit" with scenarios {
  (misfit, reason) = each(
    (StopUpdate { stop_id: "XXX" }, "the trip has no stop XXX"),
    (StopUpdate { stop_sequence: 3, departure: late_by(60) }, "it gives stop_sequence 3 twice"),
    (
      StopUpdate { stop_id: "HOS", relationship: :unscheduled },
      "unscheduled stops aren't supported",
    ),
  )

  with_sample(:city, () => {
    outcome = square("23:53", [
      send(:full, tonight("23:50"), [run_update("b", "101-B", delay: 120)]),
      send(:partial, tonight("23:52"), [run_update("b", "101-B", [skip("PRA"), misfit])]),
    ])
    expect rows_of(outcome)[1] == "00:08 101 Universidade SKIPPED as of 23:52; Fri service"
    expect warnings_of(outcome)
      == ["2352.pb: entity b counts only for the skips that fit: {reason}"]
  })
}

test "an absurd time gets a warning, and leaves the scheduled rows" with scenarios {
  (day, stop_sequence, time, place) = each<(Str, u32, Str, Str)>(
    ("20270108", 10, "1970-01-01T00:00:00Z", "TER"),
    ("20270109", 30, "2027-01-09T00:09:00-03:00", "HOS"),
  )
  absurd =
    run_update("e", "202-A", [StopUpdate { stop_sequence, departure: at_time(time) }], day: day)

  with_sample(:city, () => {
    outcome = square("00:09", [send(:full, tonight("00:09"), [absurd])])
    expect rows_of(outcome) == rows_of(square("00:09", []))
    expect warnings_of(outcome)
      == ["0009.pb: entity e is ignored: it makes the bus more than 12 hours early at stop {place}"]
  })
}

test "on a night of stale news and bad updates, no bus or skip goes missing" with scenarios {
  with_sample(:city, () => {
    feeds = troubled_night()
    expect square("23:50", feeds[..1]) == CommandResult {
      stdout: """
        Praça da Matriz (PRA), Fri 2027-01-08 23:50
        Latest feed message: 23:44

        Time   Route    To                 Status     Notes
        23:48  101      Universidade       scheduled  no update since 23:44
        23:57  202      Hospital São José  scheduled
        00:08  101      Universidade       scheduled  no update since 23:44; Fri service
        00:17  202      Terminal Central   scheduled  Fri service
        00:28  101      Universidade       scheduled  Fri service
        00:35  Corujão  Terminal Central   scheduled

        """,
    }

    outcome = square("23:53", feeds)
    rows: List<Text> = [
      "23:48 101 Universidade CANCELED as of 23:52",
      "23:57 202 Hospital São José scheduled",
      "00:08 101 Universidade SKIPPED as of 23:52; Fri service",
      "00:17 202 Terminal Central SKIPPED as of 23:52; Fri service",
      "00:28 101 Universidade scheduled Fri service",
      "00:35 Corujão Terminal Central scheduled",
    ]
    expect outcome.exit_code == 0 and rows_of(outcome) == rows
    expect warnings_of(outcome) == [
      "2352.pb: entity b counts only for the skips that fit: the trip has no stop XXX",
      "2352.pb: entity circular counts only for the skips that fit: it makes the bus more than 12 hours early at stop TER",
      "2352.pb: entity c is ignored: it makes the bus more than 12 hours late at stop TER",
    ]

    // Trip 101-B was last 2 minutes late, as the delay that came with its skip doesn't count.
    expect rows_of(square("00:10:00", feeds)) == rows[2..]
    expect rows_of(square("00:10:01", feeds)) == rows[3..]
  })
}

test "a clock time in milliseconds gets a warning, and the skip beside it counts" with scenarios {
  with_sample(:city, () => {
    write_file("f.pb", codec.from_base64(in_milliseconds) else panic("that's base64"))
    outcome = square("23:55", ["f.pb"])
    expect warnings_of(outcome) == [
      "f.pb: entity b counts only for the skips that fit: it makes the bus more than 12 hours late at stop TER",
    ]
    expect outcome.exit_code == 0
    expect rows_of(outcome)[1] == "00:08 101 Universidade SKIPPED as of 23:54; Fri service"
  })
}

test "of times that are out of range, only those that would count get a warning" with scenarios {
  late = StopUpdate { stop_id: "MER", departure: late_by(600) }
  with_sample(:city, () => {
    outcome = square("23:55", [
      send(:full, tonight("23:54"), [
        run_update("a", "101-A", [late], measured: "1799463120000"),
        run_update("b", "101-B", [
          StopUpdate { stop_id: "TER", departure: at_time("1799463120000") },
          skip("PRA"),
        ]),
        run_update("c", "101-C", [StopUpdate { stop_id: "TER", arrival: at_time("-1") }]),
        run_update("circular", "202-A", [
          StopUpdate { stop_sequence: 20, relationship: :skipped, arrival: at_time("-1") },
          StopUpdate { stop_sequence: 30, arrival: at_time("-1"), departure: late_by(240) },
        ]),
      ]),
    ])
    expect outcome.exit_code == 0
      and rows_of(outcome) == [
        "23:57 202 Hospital São José SKIPPED as of 23:54",
        "23:58 101 Universidade predicted 10 min late",
        "00:08 101 Universidade SKIPPED as of 23:54; Fri service",
        "00:21 202 Terminal Central predicted 4 min late; Fri service",
        "00:28 101 Universidade scheduled Fri service",
        "00:35 Corujão Terminal Central scheduled",
      ]
    expect warnings_of(outcome) == [
      "2354.pb: entity b counts only for the skips that fit: it makes the bus more than 12 hours late at stop TER",
      "2354.pb: entity c is ignored: it makes the bus more than 12 hours early at stop TER",
    ]
  })
}

// An update's own timestamp has no sign, so its bits are never a time before 1970.
test "any time gives the board that the nearest from 1970 to 9999 would" (
  case: Mistimed,
  drawn: Int,
) with scenarios {
  with_sample(:city, () => {
    for time in [drawn, -1, end_of_9999 + 1, Int.min_value(), Int.max_value()] {
      is_unsigned = case.field is :timestamp
      nearest = if is_unsigned and time < 0 { end_of_9999 } else { time.clamp(0, end_of_9999) }
      for stop in ["HOS", "MER"] {
        command = "board city {stop} - --at 2027-01-08T23:55"
        outcome = run_command(command, input: mistimed_feed(case, time))
        expect outcome.exit_code == 0
        expect outcome == run_command(command, input: mistimed_feed(case, nearest))
      }
    }
  })
}

test "any time that's decoded is encoded again as it was" (case: Mistimed, time: Int)
    with scenarios {
  with_tool(() => {
    printed = run_command("decode -", input: mistimed_feed(case, time))
    expect printed.exit_code == 0
    encode(printed.stdout, "f.pb")
    expect feed_codec.decode(read_file_bytes("f.pb") else panic("it was just encoded"))
      == feed_codec.decode(mistimed_feed(case, time))
  })
}
