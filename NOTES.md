# Notes

## Open questions about the spec

- **Is a delay that's too large for its field a "bad arrival or departure time", under rule 15?**
  Here that rule is taken to mean clock times. A `delay` that doesn't fit the format's 32 bits, as
  when a negative one is sent without its sign extended, has its whole message refused as malformed.

## Rules that must always hold

1. My bus is shown with the most recently measured delay at or before my stop.
2. A delay further down the line, on another trip or on another day never changes my time.
3. What a new full snapshot leaves out is gone from the board.
4. An old prediction is never passed off as live: I see the timetable's time, labeled as scheduled.
5. I'm never told to expect a bus that is canceled or will skip my stop. That's so when the feed
   clearly names its run and skips my visit, whatever else that update gets wrong.
6. A bus that runs past midnight belongs to the day on which its service began.
7. An update is never pinned on the wrong thing: not on another edition of the timetable, and not on
   the other visit of a route that comes by twice.
8. My late bus stays on the board through its last predicted time, unless the feed withdraws that
   prediction.
9. Within one trip and service day, one bus is never counted twice, and never hides two: it hides
   one slot at most, and no slot is shown while a bus within its headway has taken none.
10. What the feed says of one bus never changes the time or status of another bus that it names.
11. The bus that "Next bus" names is on the board when I ask for a long enough window, at the very
    same time.
12. That line is only ever added to a board, and changes nothing else on it.
13. An early arrival at the first stop never makes my bus early.
14. No update has me expect a bus that its own message cancels, or has skipping my visit.
15. One bus's bad arrival or departure time never costs me the board.

## Other rules

Messages:

- A message is GTFS Realtime trip updates, and the timetable is GTFS. The edition is `feed_version`
  in both.
- Spaces around a timetable's cell don't count, and one that's then empty isn't given. A feed's
  `trip_id`, `stop_id`, `start_date`, `start_time` and edition are read in the same way, and spaces
  around the command's STOP don't count either. Tabs and line ends are spaces too, but a no-break
  space isn't. Entity ids, `encode` and `decode` keep their text as it is.
- Messages count in the order of their timestamps. Within one second, snapshots come before partial
  updates, and otherwise the command line's order decides.
- What a partial update leaves unsaid of a trip stands. With no snapshot before it, it applies to
  the bare timetable.
- A message from after the board's time is ignored, with a warning. Without `--at`, the board's time
  moves on by up to a minute to meet a feed whose clock is ahead.
- A message that names no edition is accepted. One that names an edition that the timetable doesn't
  is refused, unless a later snapshot has replaced it.
- A message that can't be decoded is always refused, and so are several that are joined in one file.
  One that's cut off between two entities looks whole, since the format has no end mark.
- A message whose own timestamp is before 1970 or after 9999 is refused.
- Deleting an entity withdraws all that was said under its id, on any trip. What that had overridden
  counts again.

Updates:

- An update is measured at its own timestamp, or at its message's if that's earlier or the only one.
  So one with no timestamp outranks a later change that's dated just before it. An update's
  timestamp may be after 9999. It's sent with no sign, so it's never before 1970, and `encode`
  refuses a negative one.
- A prediction is stale once it's more than five minutes old, or as `--stale-after` says. Sending a
  skip doesn't refresh it. Skips and cancellations never go stale.
- With no `start_date`, an update means the run that's nearest to when it was measured, even one
  that has ended, or in a tie the earlier. The run has to be within 12 hours of it, and no clock
  time may make it over 12 hours late or early.
- A `start_date` is the service day, so a feed that dates a 24:10 trip by the calendar names the
  next night's run. A `start_time` is overlooked unless the trip repeats.
- A departure outranks an arrival, and a time outranks a delay. A trip's own delay holds from its
  first stop.
- At a trip's first stop, an early arrival with no departure counts as on time, and so overrides the
  trip's own delay. The 12-hour limits and the choice of run go by the arrival as it's given.
- A delay passes over a skipped stop, and ends at a stop with `no_data`.
- The delay that was measured last counts, or in a tie the one that came last. So a newer delay at
  an earlier stop outranks an older one at a later stop, for the whole rest of the trip.
- A skip or a cancellation counts when it comes, however old it is. Only an update in a later
  message, even of the same second, that wasn't measured earlier, lifts it. For a skip, that update
  has to mention the visit. For a cancellation, any that fits the run will do, and the delays that
  came before the cancellation don't come back. One that came after it, even in its message, counts.
- A `deleted` trip shows as canceled.
- An update doesn't fit if one of its stops is unknown, is of an unsupported kind, is given twice,
  or is visited twice and has no `stop_sequence`. A cancellation's stops aren't looked at.
- Nor does it fit if it would make its run more than 12 hours late or early at any stop, by a clock
  time or a delay, the trip's own included. A time that's outranked, or comes with a skip, `no_data`
  or a cancellation, isn't looked at. Nor is a trip's own delay that its first stop overrides.
- An arrival or departure time before 1970 or after 9999 counts as over 12 hours early or late,
  whenever its run is due.
- If an update doesn't fit but its run is known, each skip in it that fits exactly one visit still
  counts, even if that visit is given twice. It gives no delay, and lifts no skip or cancellation.
  It gets one warning.
- An update whose run can't be found is ignored whole.
- An update marked `added`, `duplicated`, `new` or `replacement`, or of an unknown kind, is ignored
  whole with a warning, skips included, even with the id and date of a real run.
- A trip or stop marked `unscheduled` counts as `scheduled` on a bus of an inexact headway. Anywhere
  else, such a trip is ignored whole, and such a stop doesn't fit.
- An update on a trip in frequencies.txt needs a `start_time`. Within a period of exact times, which
  doesn't include its `end_time`, that has to fall on the headway.
- Updates on trips that don't call at the stop are passed over without a warning.

Inexact headways:

- Each start time that an inexact headway gives is a *slot*.
- A trip's periods may overlap, though GTFS forbids it. A start that an exact headway also gives is
  no slot, so no bus hides it. One that two inexact headways give is one slot, with the longer
  headway.
- An update on a slot inside a period of exact times means that very run, which no other bus then
  takes.
- Outside the periods of exact times, a `start_time` names a bus if it's at most one headway from a
  slot of its trip, by that slot's headway, even before the first slot or after the last.
- Updates with the same trip, service day and start time are about one bus. Its scheduled times are
  its own start time plus the trip's running times, and every rule on runs applies to it.
- A bus exists while any update on it stands, even one that counts only for its skips. It takes at
  most one slot of its trip and service day, which then has no rows.
- Of the buses and slots that are unpaired and at most that slot's headway apart, the closest two
  are paired, and so on. In a tie, the earlier bus goes first, and then the earlier slot.
- A bus is paired even when it's stale, canceled, skipping the stop, past it or beyond the window.
  Once no update on it stands, the pairing is as if it had never been named.
- A bus that's left over is still shown. A slot that's left over is `scheduled`, and says
  "approximate; every 10 min", with its headway rounded up to whole minutes.
- A `predicted` bus doesn't say late, early or on time, unless it's on a slot inside a period of
  exact times. Its other rows say "approximate", with no headway.

The board:

- A row is shown if its time is within the window, ends included.
- A stale, skipped or canceled row has its scheduled time, which sorts it and mustn't be beyond the
  window's end. It stays until that time and its last predicted time have both passed.
- That prediction comes from the delay that the visit would have if it weren't stale, skipped or
  canceled. There's none after `no_data`, a deletion, a snapshot that omits it or a cancellation
  that has been lifted.
- Rows with the very same time are in the order of their trips' ids.
- Seconds are dropped. A time that's 12 hours or more away also has its date.
- A trip's last stop is listed as "ends here", and a stop with no pickup as "drop-off only".
- A time is "approximate" if the timetable leaves it blank, or if it isn't predicted, and its trip
  repeats but no exact headway gives its start. That's so whatever periods overlap. Blank times are
  spaced evenly between their neighbors.
- The timetable's dates run from the earliest `start_date` or added date to the latest `end_date` or
  added date. A board with no rows, whose local date is outside these, says when the timetable ended
  or starts. The exit code is still 0.
- A timetable with a broken reference, a repeated id, times that go backward or a calendar row that
  ends before it starts is refused whole.

The next bus:

- Only "No departures through …" is followed by a "Next bus" line. A board that has rows gets none,
  even if nobody can board them, and nor does one that says when the timetable starts or ended.
- It gives the first row that the same board would have with a window of 168 hours, end included.
  Rows that say "ends here" or "drop-off only" don't count. If no row is left, there's no line.
- It passes over a bus that's canceled or skips the stop, and names the first that will stop.
- It has that row's time, route and destination. The weekday and date are always given, and are
  those of that time in the timetable's zone, whatever its service day.
- It says `predicted` for a predicted row, and otherwise `scheduled`, and then "approximate" if the
  row does. It has no other notes.
