// The line that an empty board adds.
import server/scenarios { CommandResult, read_file, run_command, write_file }
import ./helpers { cancellation, rows_of, run_update, send, skip, tonight, with_sample }

// Route 202 ends at the square at 07:10, and only lets riders off at 07:20.
test "an empty board names the next bus that a rider can get on" with scenarios {
  with_sample(:quiet, () => {
    expect run_command("board quiet PRA --at 2027-01-08T06:00") == CommandResult {
      stdout: """
        Praça da Matriz (PRA), Fri 2027-01-08 06:00
        No live data

        No departures through 07:00.
        Next bus: Fri 2027-01-08 07:35, 101 to Universidade (scheduled)

        """,
    }
  })
}

test "the next bus may be live, stale, after midnight or approximate" with scenarios {
  (options, until, bus) = each(
    (
      "1-snapshot.pb --at 2027-01-08T07:30 --window 10m",
      "07:40",
      "Fri 2027-01-08 07:43, 101 to Universidade (predicted)",
    ),
    (
      "1-snapshot.pb --at 2027-01-08T07:30 --window 2m --stale-after 30s",
      "07:32",
      "Fri 2027-01-08 07:35, 101 to Universidade (scheduled)",
    ),
    ("--at 2027-01-08T22:00", "23:00", "Sat 2027-01-09 00:08, 101 to Universidade (scheduled)"),
    (
      "--at 2027-01-09T01:00",
      "02:00",
      "Sun 2027-01-10 08:20, 404 to Universidade (scheduled, approximate)",
    ),
  )

  with_sample(:quiet, () => {
    outcome = run_command("board quiet PRA {options}")
    expect outcome.exit_code == 0 and outcome.stderr == ""
    expect outcome.stdout.lines()[3..] == ["No departures through {until}.", "Next bus: {bus}"]
  })
}

// The fair has one bus a week, at 09:00 on Saturday, and none on January 9.
test "the next bus is named if it's 168 hours away, and no further" with scenarios {
  with_sample(:quiet, () => {
    expect run_command("board quiet FEI --at 2027-01-09T09:00").stdout.lines()[3..] == [
      "No departures through 10:00.",
      "Next bus: Sat 2027-01-16 09:00, 505 to Terminal Central (scheduled)",
    ]
    expect run_command("board quiet FEI --at 2027-01-09T08:59:59").stdout.lines()[3..]
      == ["No departures through 09:59."]
  })
}

test "a canceled or skipping bus isn't named as the next" with scenarios {
  with_sample(:city, () => {
    news = send(:full, tonight("22:00"), [
      cancellation("a", "101-A"),
      run_update("b", "101-B", [skip("MER")]),
    ])
    expect run_command("board city MER {news} --at 2027-01-08T22:00").stdout.lines()[4..]
      == ["Next bus: Sat 2027-01-09 00:18, 101 to Universidade (scheduled)"]
  })
}

test "a predicted next bus is approximate where the timetable has no time" with scenarios {
  with_sample(:quiet, () => {
    times = read_file("quiet/stop_times.txt") else panic("it was just written")
    write_file("quiet/stop_times.txt", times.replace("07:35:00", ""))
    outcome = run_command("board quiet PRA 1-snapshot.pb --at 2027-01-08T07:30 --window 1m")
    expect outcome.stdout.lines()[4..]
      == ["Next bus: Fri 2027-01-08 07:41, 101 to Universidade (predicted, approximate)"]
  })
}

test "a board with rows names no next bus, even if nobody can get on them" with scenarios {
  with_sample(:quiet, () => {
    expect rows_of(run_command("board quiet PRA --at 2027-01-08T06:30")) == [
      "07:10 202 Praça da Matriz scheduled ends here",
      "07:20 202 Terminal Central scheduled drop-off only",
    ]
  })
}
