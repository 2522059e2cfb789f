// Boards from the timetable alone.
import server/scenarios { CommandResult, run_command, write_file }
import ../fixtures
import ./helpers { rows_of, with_sample }

test "with no feed, the board has Friday's and Saturday's service, as scheduled" with scenarios {
  with_sample(:city, () => {
    expect run_command("board city PRA --at 2027-01-08T23:55") == CommandResult {
      stdout: """
        Praça da Matriz (PRA), Fri 2027-01-08 23:55
        No live data

        Time   Route    To                 Status     Notes
        23:57  202      Hospital São José  scheduled
        00:08  101      Universidade       scheduled  Fri service
        00:17  202      Terminal Central   scheduled  Fri service
        00:28  101      Universidade       scheduled  Fri service
        00:35  Corujão  Terminal Central   scheduled

        """,
    }
  })
}

test "the board says when a bus can't be boarded, is a day away, or there's none" with scenarios {
  with_sample(:city, () => {
    expect run_command("board city UNI --at 2027-01-09T00:40").stdout
      .ends_with("00:50  101    Universidade  scheduled  ends here; Fri service\n")
    expect run_command("board city HOS --at 2027-01-09T03:30Z").stdout
      .ends_with("00:38  101    Universidade  scheduled  drop-off only; Fri service\n")
    expect run_command("board city MER --at 2027-01-10T23:00 --window 25h").stdout
      .contains("\n2027-01-11 23:38  101")
    expect run_command("board city PRA --at 2027-01-08T12:00").stdout.ends_with(
      "No departures through 13:00.\n"
        + "Next bus: Fri 2027-01-08 23:48, 101 to Universidade (scheduled)\n"
    )
  })
}

test "a time that the timetable doesn't give is called approximate" with scenarios {
  with_sample(:city, () => {
    write_file(
      "city/stop_times.txt",
      fixtures.sample_files()["stop_times.txt"].replace("00:35:00", ""),
    )
    expect run_command("board city PRA --at 2027-01-09T00:30").stdout
      .ends_with("00:32  Corujão  Terminal Central  scheduled  approximate\n")
  })
}

test "an empty board says if the timetable has ended, or has yet to start" with scenarios {
  (time, day, line) = each(
    ("2028-01-03T23:30", "Mon 2028-01-03", "The timetable ended on 2027-12-31."),
    ("2026-12-28T23:30", "Mon 2026-12-28", "The timetable starts on 2027-01-01."),
  )

  with_sample(:city, () => {
    expect run_command("board city PRA --at {time}")
      == CommandResult { stdout: "Praça da Matriz (PRA), {day} 23:30\nNo live data\n\n{line}\n" }
  })
}

test "the last night's buses are shown after the timetable's last date" with scenarios {
  with_sample(:city, () => {
    expect rows_of(run_command("board city PRA --at 2028-01-01T00:20"))
      == ["00:28 101 Universidade scheduled Fri service"]
  })
}
