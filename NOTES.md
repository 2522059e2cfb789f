# Notes

There are no open questions about the spec. README.md explains *run*, *visit* and *slot*.

## Rules that must always hold

1. My bus is shown with the most recently measured delay at or before my stop.
2. A delay further down the line, on another trip or on another day never changes my time, and what
   the feed says of one bus never changes the time or status of another bus that it names.
3. What a new full snapshot leaves out is gone from the board.
4. An old prediction is never passed off as live: I see the timetable's time, labeled as scheduled.
5. I'm never told to expect a bus that is canceled or will skip my stop. That's so when the feed
   clearly names its run and skips my visit, whatever else that update gets wrong. Nothing else in
   the same message can bring the bus back.
6. A bus that runs past midnight belongs to the day on which its service began.
7. An update is never pinned on the wrong thing: not on another edition of the timetable, and not on
   the other visit of a route that comes by twice.
8. My late bus stays on the board through its last predicted time, unless the feed withdraws that
   prediction.
9. Within one trip and service day, one bus is never counted twice, and never hides two: it hides
   one slot at most, and no slot is shown while a bus within its headway has taken none.
10. The bus that "Next bus" names is on the board when I ask for a long enough window, at the very
    same time.
11. An early arrival at the first stop never makes my bus early.
12. One bus's bad clock time for an arrival or a departure never costs me the board.

## Other rules

The timetable:

- A service day's times count from 12 hours before its noon, which isn't midnight when the clocks
  change. Blank times are spaced evenly between their neighbors.
- A timetable with a broken reference, a repeated id, times that go backward or a calendar row that
  ends before it starts is refused whole.
- Spaces around a timetable's cell don't count, and one that's then empty isn't given. That goes for
  a feed's `trip_id`, `stop_id`, `start_date`, `start_time` and edition too, but not for an entity's
  id. Nor do spaces around the command's STOP count. Tabs and line ends are spaces, and a no-break
  space isn't. `encode` and `decode` keep every space.

Messages:

- Messages count in the order of their timestamps. Within one second, snapshots come before partial
  updates, and otherwise the command line's order decides.
- What a partial update leaves unsaid of a trip stands. With no snapshot before it, it applies to
  the bare timetable.
- A message from after the board's time is ignored, with a warning. Without `--at`, the board's time
  moves on by up to a minute to meet a feed whose clock is ahead.
- The edition is `feed_version`, in both the timetable and the feed. A message that names none is
  accepted. One that names an edition that the timetable doesn't is refused, unless a later snapshot
  has replaced it.
- A malformed message is always refused. That includes several that are joined in one file, one
  whose own timestamp is before 1970 or after 9999, and one with a `delay` that overflows its 32
  bits. One that's cut off between two entities looks whole, since the format has no end mark.
- Deleting an entity withdraws all that was said under its id, on any trip. What that had overridden
  counts again.

Which run an update means:

- A `start_date` is the service day, so a feed that dates a 24:10 trip by the calendar names the
  next night's run.
- With no `start_date`, an update means the run that's nearest to when it was measured, or in a tie
  the earlier. The run has to be within 12 hours of it, and none of its clock times may be too far
  off for that run.
- A `start_time` is overlooked, unless the trip is in frequencies.txt, and then it's needed. Within
  a period of exact times, which doesn't include its `end_time`, it has to be an exact start or a
  slot. Elsewhere a bus picks its own start, which may be up to a slot's headway from that slot,
  even before the first or after the last.
- An update is ignored whole, skips included, if its run can't be found, or if it's marked `added`,
  `duplicated`, `new` or `replacement` or is of an unknown kind. A `deleted` trip shows as canceled.
- A trip or stop marked `unscheduled` counts as `scheduled` on a bus that picks its own start.
  Anywhere else, such a trip is ignored whole, and such a stop doesn't fit.
- An update that's ignored or doesn't fit gets one warning, unless its trip is known not to call at
  the stop.

Updates that don't fit:

- An update doesn't fit if one of its stops is unknown, is of an unsupported kind, is given twice,
  or is visited twice and has no `stop_sequence`. A cancellation's stops aren't looked at.
- Nor does it fit if a clock time or a delay, the trip's own included, is *too far off*: as it's
  given, it makes the run more than 12 hours late or early. A clock time before 1970 or after 9999
  always is. A time that's outranked, or comes with a skip, `no_data` or a cancellation, isn't
  looked at, and nor is a trip's own delay that its first stop overrides.
- Of an update that doesn't fit, each skip that names exactly one visit still counts, even if that
  visit is given twice. It gives no delay, and lifts no skip or cancellation.

Delays, skips and cancellations:

- An update is measured at its own timestamp, or at its message's if that's earlier or the only one.
  So one with no timestamp outranks a later change that's dated just before it. An update's
  timestamp is sent with no sign, so it may be after 9999, and `encode` refuses a negative one.
- A departure outranks an arrival, and within either, a clock time outranks a delay.
- A trip's own delay holds from its first stop. An early arrival there with no departure counts as
  on time, and so overrides it.
- A delay passes over a skipped stop, and ends at a stop with `no_data`. Times that come with either
  don't count.
- The delay that was measured last counts, or in a tie the one that came last. So a newer delay at
  an earlier stop outranks an older one at a later stop, for the whole rest of the trip.
- A prediction is stale once it's older than `--stale-after`, and sending a skip doesn't refresh it.
- A skip or a cancellation counts when it comes, however old it is, and never goes stale. Only an
  update in a later message, even of the same second, that wasn't measured earlier, lifts it. For a
  skip, that update has to mention the visit. For a cancellation, any that fits the run will do, and
  the delays that came before the cancellation don't come back. One that came after it, even in its
  message, counts.

Slots:

- A trip's periods may overlap, though GTFS forbids it. A start that an exact headway also gives is
  no slot, so no bus hides it. One that two inexact headways give is one slot, with the longer
  headway. An update on a slot inside a period of exact times means that very run, which no other
  bus then takes.
- Updates with the same trip, service day and start time are about one bus. Its scheduled times are
  its own start time plus the trip's running times, and every rule on runs applies to it.
- A bus exists while any update on it stands, even one that counts only for its skips. For that long
  it's paired, even when it's stale, canceled, skipping the stop, past it or beyond the window.
- Of a trip's buses and slots on one service day that are unpaired and at most that slot's headway
  apart, the closest two are paired, and so on. In a tie, the earlier bus goes first, and then the
  earlier slot. A slot that's taken has no rows, and a bus that's left over is still shown.

The board:

- A row is shown if its time is within the window, ends included. Rows with the very same time are
  in the order of their trips' ids.
- A stale, skipped or canceled row has its scheduled time, which sorts it and mustn't be beyond the
  window's end. It stays until that time and its last predicted time have both passed. That
  prediction comes from the delay that the visit would have if it weren't stale, skipped or
  canceled. There's none after `no_data`, a deletion, a snapshot that omits it or a cancellation
  that has been lifted.
- Seconds are dropped. A time that's 12 hours or more away also has its date.
- A trip's last stop is listed as "ends here", and a stop with no pickup as "drop-off only".
- A predicted row says late, early or on time, unless its bus picks its own start.
- A time is "approximate" if the timetable leaves it blank, or if it isn't predicted, and its trip
  repeats but no exact headway gives its start. Only a slot that's left over also gives its headway,
  rounded up to whole minutes, as in "approximate; every 10 min".

An empty board:

- The timetable's dates run from the earliest `start_date` or added date to the latest `end_date` or
  added date. A board with no rows, whose local date is outside these, says when the timetable ended
  or starts. That's no error.
- Only "No departures through …" is followed by a "Next bus" line. A board that has rows gets none,
  even if nobody can board them.
- That line has the time, route and destination of the first row that the same board would have with
  a window of 168 hours, among those that a rider can get on. The weekday and date are those of that
  time in the timetable's zone, whatever its service day. It says `predicted` or `scheduled`, and
  then "approximate" if the row does, and has no other notes.
