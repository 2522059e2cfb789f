import ./fixtures { friday, saturday }

const now = Moment.from_seconds(1000)

fn my_run() -> Run { Run { trip_id: "mine", day: friday } }

fn report(take marks: List<Mark>, age: Duration = 0s) -> Report {
  marks.grow_to(4, :silent)
  Report { message_index: 0, entity_id: "e", run: my_run(), as_of: now - age, marks }
}

// Gives each report a message of its own.
fn in_turn(reports: [Report]) -> List<Report> {
  List.filled_by(reports.size, at => Report { ..reports[at], message_index: at })
}

// The status of each of the run's four visits.
fn along(reports: [Report]) -> List<Status> {
  List.filled_by(4, position => status(in_turn(reports), my_run(), position, now - 5m))
}

test "a delay holds from its visit until the next one overrides it" {
  expect along([report([:silent, :delayed(3m), :silent, :delayed(0s)])])
    == [:scheduled, :predicted(3m), :predicted(3m), :predicted(0s)]
}

test "a delay passes a skipped visit, and ends where there's no data" {
  expect along([report([:delayed(3m), :skipped, :silent, :no_data])])
    == [:predicted(3m), :skipped(now), :predicted(3m), :scheduled]
}

test "a trip's own delay holds until a visit has one" {
  expect along([Report { ..report([:silent, :silent, :delayed(-1m)]), trip_delay: 2m }])
    == [:predicted(2m), :predicted(2m), :predicted(-1m), :predicted(-1m)]
}

test "a report leaves other trips and other days alone" {
  other = each(Run { ..my_run(), trip_id: "yours" }, Run { ..my_run(), day: saturday })
  expect along([Report { ..report([:delayed(3m)]), run: other, is_canceled: each(true, false) }])
    .all(it => it == :scheduled)
}

test "a later delay takes over from its visit onward, but doesn't lift a skip" {
  earlier = report([:delayed(1m), :silent, :skipped, :delayed(9m)])
  expect along([earlier, report([:silent, :delayed(4m)])])
    == [:predicted(1m), :predicted(4m), :skipped(now), :predicted(4m)]
  expect along([earlier, report([:silent, :silent, :served])])
    == [:predicted(1m), :predicted(1m), :predicted(1m), :predicted(9m)]
}

test "each delay goes stale by its own age, and a skip doesn't" {
  too_old = 5m + 1s
  earlier = report([:delayed(1m), :skipped], age: too_old)
  expect along([earlier, report([:silent, :silent, :served, :delayed(4m)], age: 5m)])
    == [:stale(now - too_old), :skipped(now - too_old), :stale(now - too_old), :predicted(4m)]
}

test "a cancellation stands until the trip is reported again, without its old delays" {
  delay = report([:delayed(1m)])
  cancellation = Report { ..report([], age: 1h), is_canceled: true }
  expect along([delay, cancellation]).all(it => it == :canceled(now - 1h))
  expect along([delay, cancellation, report([:silent, :silent, :delayed(4m)])])
    == [:scheduled, :scheduled, :predicted(4m), :predicted(4m)]
}

test "a skip that's kept from a misfit lifts no cancellation, and is lifted like any other" {
  kept = Report { ..report([:skipped]), misfit: "the trip has no stop XXX" }
  cancellation = Report { ..report([]), is_canceled: true }
  expect along([cancellation, kept])[0] == :canceled(now)
  expect along([cancellation, kept, report([])])[0] == :skipped(now)
  expect along([kept, report([:served])])[0] == :scheduled
}

test "the last delay outlasts a cancellation, but not one that has been lifted" {
  late = report([:delayed(20m)], age: 10m)
  cancellation = Report { ..report([], age: 1m), is_canceled: true, trip_delay: 1m }
  older = report([:delayed(30m)], age: 2m)
  expect last_delay(in_turn([late, cancellation, cancellation]), my_run(), 1) == 20m
  expect last_delay(in_turn([late, cancellation, older]), my_run(), 1) == 30m
  expect last_delay(in_turn([late, cancellation, report([])]), my_run(), 1) is none
  expect last_delay(in_turn([late, cancellation, report([]), cancellation]), my_run(), 1) is none
}

test "an old measurement that arrives late doesn't undo newer news" {
  resent = report([:silent, :delayed(1m)], age: each(1s, 10m))
  expect along([Report { ..report([]), is_canceled: true }, resent])[1] == :canceled(now)
  expect along([report([:silent, :skipped]), resent])[1] == :skipped(now)
  expect along([report([:delayed(9m)]), resent])[1] == :predicted(9m)
  expect along([report([:no_data]), resent])[1] == :scheduled
}

test "an old measurement still counts where nothing newer is known" {
  expect along([report([:skipped, :silent, :delayed(9m)]), report([:delayed(1m)], age: 1m)])
    == [:skipped(now), :predicted(1m), :predicted(9m), :predicted(9m)]
}

// A dispatcher's decision can reach the feed after a newer position from the bus itself.
test "a cancellation or a skip that's sent last counts, however old it is" {
  running = report([:delayed(1m)])
  expect along([running, Report { ..report([], age: 1h), is_canceled: true }])[0]
    == :canceled(now - 1h)
  expect along([running, report([:skipped], age: 1h)])[0] == :skipped(now - 1h)
}

test "a later message lifts old news, though the message that gave it has newer word" {
  bad_news = each(Report { ..report([], age: 2m), is_canceled: true }, report([:skipped], age: 2m))
  own = [bad_news, report([:delayed(1m)])]
  for (age, is_lifted) in [(2m, true), (2m + 1s, false)] {
    later = Report { ..report([:served], age), message_index: 1 }
    expect (status(own + [later], my_run(), 0, now - 5m) == :predicted(1m)) == is_lifted
  }
}

test "a cancellation that its own message can't lift keeps the delay that came before it" {
  reports = [report([:delayed(20m)]), Report { ..report([]), is_canceled: true }, report([])]
  expect last_delay(reports, my_run(), 1) == 20m
}
