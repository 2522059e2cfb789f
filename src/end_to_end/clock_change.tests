// The night of Saturday, November 3, 2018, when São Paulo's clocks went from 00:00 to 01:00.
// Sunday's service day starts at 23:00, so its 00:35 bus comes before Saturday's last ones.
import server/scenarios { CommandResult, run_command, write_file }
import ../fixtures
import ./helpers { refused, warnings_of, with_sample }

fn board_at(time: Str, feeds: Str = "1-snapshot.pb") -> CommandResult {
  run_command("board clock_change PRA {feeds} --at {time}")
}

test "delays carry across the change of clocks" with scenarios {
  with_sample(:clock_change, () => {
    expect board_at("2018-11-03T23:30") == CommandResult {
      stdout: """
        Praça da Matriz (PRA), Sat 2018-11-03 23:30
        Latest feed message: 23:29

        Time   Route    To                 Status     Notes
        23:35  Corujão  Terminal Central   scheduled  Sun service
        23:50  101      Universidade       predicted  2 min late
        01:00  202      Hospital São José  predicted  3 min late; approximate
        01:08  101      Universidade       scheduled  Sat service

        """,
    }
  })
}

test "a second before the snapshot is sent, the board has no live data" with scenarios {
  with_sample(:clock_change, () => {
    outcome = board_at("2018-11-04T02:28:59Z")
    expect outcome.exit_code == 0 and outcome.stdout == """
      Praça da Matriz (PRA), Sat 2018-11-03 23:28
      No live data

      Time   Route    To                 Status     Notes
      23:35  Corujão  Terminal Central   scheduled  Sun service
      23:48  101      Universidade       scheduled
      23:57  202      Hospital São José  scheduled  approximate
      01:08  101      Universidade       scheduled  Sat service

      """
    expect warnings_of(outcome) == ["1-snapshot.pb is ignored, as it's from after the board's time"]
  })
}

test "a skipped hour, a damaged feed or another edition gives no board" with scenarios {
  with_sample(:clock_change, () => {
    expect board_at("2018-11-04T00:30", "") == refused(2, "the clocks skip 2018-11-04T00:30")

    write_file("short.pb", "\n\n2.0")
    expect board_at("2018-11-03T23:30", "1-snapshot.pb short.pb")
      == refused(1, "short.pb isn't a valid feed message: it ends in the middle of a field")

    write_file("clock_change/feed_info.txt", "feed_version\n2018-10\n")
    expect board_at("2018-11-03T23:30")
      == refused(1, "1-snapshot.pb is for edition 2018-11, but the timetable is edition 2018-10")
  })
}

test "a trip that says 00:08 where it should say 24:08 gives no board" with scenarios {
  with_sample(:clock_change, () => {
    times = fixtures.sample_files(:clock_change)["stop_times.txt"]
    write_file("clock_change/stop_times.txt", times.replace("24:08:00", "00:08:00"))
    expect board_at("2018-11-03T23:30", "")
      == refused(1, "clock_change: stop_times.txt: trip 101-B goes back in time at stop_sequence 3")
  })
}

test "decoding keeps a padded id and a bad time, and gives the other times in UTC" with scenarios {
  with_sample(:clock_change, () => {
    expect run_command("decode 1-snapshot.pb") == CommandResult {
      stdout: """
        \{
          "kind": "full",
          "timestamp": "2018-11-04T02:29:00Z",
          "edition": "2018-11",
          "entities": [
            \{
              "id": "a",
              "is_deleted": false,
              "trip_update": \{
                "trip_id": "101-A ",
                "relationship": "scheduled",
                "delay": 120,
                "stops": [
                  \{
                    "stop_id": "UNI",
                    "relationship": "scheduled",
                    "arrival": \{
                      "delay": 900
                    }
                  }
                ]
              }
            },
            \{
              "id": "b",
              "is_deleted": false,
              "trip_update": \{
                "trip_id": "101-B",
                "relationship": "scheduled",
                "delay": 300,
                "stops": [
                  \{
                    "stop_id": "MER",
                    "relationship": "no_data",
                    "arrival": \{
                      "time": "-1"
                    }
                  }
                ]
              }
            },
            \{
              "id": "c",
              "is_deleted": false,
              "trip_update": \{
                "trip_id": "202-A",
                "relationship": "scheduled",
                "stops": [
                  \{
                    "stop_sequence": 1,
                    "relationship": "scheduled",
                    "departure": \{
                      "time": "2018-11-04T02:48:00Z"
                    }
                  }
                ]
              }
            }
          ]
        }

        """,
    }
  })
}
