// Spaces around ids. model_comparison.tests tries them on generated feeds too.
import server/scenarios { run_command, write_file }
import ../feed { Entity, StopUpdate }
import ../fixtures
import ./helpers {
  cancellation, overlapping_periods, rows_of, run_update, send, skip, square, tonight, with_sample,
}

fn write_padded_city() {
  for name, text in fixtures.sample_files() {
    spaced = text.replace("PRA", "PRA ").replace("2027-01", "2027-01 ")
    write_file("city/{name}", spaced.replace("101-B", `"101-B "`))
  }
}

test "an id that ends in a space, in the timetable and the feed, is matched" with scenarios {
  with_sample(:city, () => {
    write_padded_city()
    outcome = square("23:55", [
      send(:full, tonight("23:54"), [
        cancellation("b", "101-B "),
        run_update("c", "101-C", [skip("PRA ")]),
      ]),
    ])
    expect rows_of(outcome)[1] == "00:08 101 Universidade CANCELED as of 23:54; Fri service"
    expect rows_of(outcome)[3] == "00:28 101 Universidade SKIPPED as of 23:54; Fri service"
    expect outcome.stderr == ""
    expect run_command("decode 2354.pb").stdout.contains(`"trip_id": "101-B "`)
  })
}

test "a padded timetable, feed and stop make one board, where periods overlap" with scenarios {
  with_sample(:city, () => {
    write_padded_city()
    write_file("city/frequencies.txt", overlapping_periods)
    entities: List<Entity> = [
      run_update("a", "101-A", delay: 180, start_time: "07:20:00"),
      cancellation("b", "101-B "),
      run_update("c", "101-C", [skip("PRA ")]),
      run_update("circular", "202-A", [StopUpdate { ..skip(""), stop_sequence: 40 }]),
    ]
    news = send(:full, "2027-01-08T07:18", entities, edition: "2027-01 ")
    night = run_command("board city 'PRA ' {news} --at 2027-01-08T23:55")
    expect night.stdout.starts_with("Praça da Matriz (PRA), ") and night.stderr == ""
    expect rows_of(night) == [
      "23:57 202 Hospital São José scheduled",
      "00:08 101 Universidade CANCELED as of 2027-01-08 07:18; Fri service",
      "00:17 202 Terminal Central SKIPPED as of 2027-01-08 07:18; Fri service",
      "00:28 101 Universidade SKIPPED as of 2027-01-08 07:18; Fri service",
      "00:35 Corujão Terminal Central scheduled",
    ]
    expect rows_of(run_command("board city PRA {news} --at 2027-01-08T07:18")) == [
      "07:18 101 Universidade scheduled",
      "07:33 101 Universidade scheduled approximate; every 30 min",
      "07:41 101 Universidade predicted 3 min late",
      "07:58 101 Universidade scheduled",
      "08:03 101 Universidade scheduled approximate; every 30 min",
    ]
  })
}
