# Reviews

## 2027-01-08, at 2a800e6

Tried: odd CSV and names, files cut short, links, pipes, repeated and reordered messages, feeds from
a second encoder, extreme times and windows, and the gaps that README.md and NOTES.md name. On 3,000
random timetables and feeds, "Next bus" always agreed with the 168-hour board, and a damaged copy of
each caused no panic. 5 million stop times took 3 s, and with 360 snapshots of 600 KB, 8 s and 3 GB.
No real agency's feed was at hand.

Unless it says otherwise, each case is `board samples/timetable PRA FEED --at 2027-01-08T23:55`.

### Bugs

**1. One bus's clock time before 1970 or after 9999 takes away the whole board.**

- Input: a snapshot at 23:54 in which 101-B, dated 20270108, skips PRA, and leaves TER at
  1799463120000, which is 23:52 in milliseconds. `encode` can't write that, so here are its bytes:

      echo CgsKAzIuMBjIwobaBhIxCgFiGiwKEQoFMTAxLUIaCDIwMjcwMTA4Eg4aBxCA2fDCrzQiA1RFUhIHIgNQUkEoAQ== |
        base64 -d | tmp/main board samples/timetable PRA - --at 2027-01-08T23:55

- Right answer: the board, with 00:08 `SKIPPED`, one warning and exit code 0, as it is when that
  time is 0 or in the year 9999. The message is well formed, since the field is an int64. NOTES.md
  says that an update over 12 hours off doesn't fit, and that its skip counts "whatever else that
  update gets wrong".
- What it did: no board, exit code 1, and `- isn't a valid feed message: the time 1799463120000 is
  out of range`. The same happens for a time of -1 on the skip itself, which NOTES.md says "isn't
  looked at". It also happens at stop MER for such a time on 202-A, which doesn't call there and
  should be "passed over without a warning".

**2. An exact run is called approximate where an inexact period overlaps it, even when predicted.**
This one is minor.

- Input: add this frequencies.txt, and ask for 2027-01-08T07:18. A snapshot at 07:18 gives 101-A,
  dated 20270108 with `start_time` 07:20:00, a delay of 180.

      trip_id,start_time,end_time,headway_secs,exact_times
      101-A,07:00:00,08:00:00,1200,1
      101-A,07:15:00,09:00:00,1800,0

- Right answer: 07:41 `predicted`, `3 min late`, and 07:58 `scheduled` with no note. NOTES.md lets
  periods overlap, and calls a time approximate if it's blank, "or if its headway isn't exact and it
  isn't predicted". Only the exact headway gives these two runs.
- What it did: `3 min late; approximate` at 07:41, and `approximate` at 07:58. An empty board names
  the first as `(predicted, approximate)`.

### For the owner to decide

Each of these follows a written rule, or breaks none, but could hurt a rider. Only the first group
gets a warning.

A bus that won't stop is still promised, with a warning:

- 101-B is 2 minutes late. An update with no date then skips PRA, and has a time of 0 at TER. It's
  ignored whole, and the board says 00:10 `predicted`. With a date, the skip would count. It's also
  lost if the update is marked `replacement`.
- 202-A skips PRA twice by `stop_id`, once for each visit. Both rows say `scheduled`.
- A skip by `stop_sequence` is lost if it spells out an empty `stop_id`, and any skip is lost with
  an empty `start_date`.

A bus that won't come is shown as `scheduled`:

- Entity "1" cancels 101-B. A later message uses "1" for 101-C, and a third deletes "1". That
  withdraws the cancellation too, which matters if a feed numbers its entities afresh each time.
- 202-A is canceled at 09:00, with no date. That goes to last night's run.
- 101-C is canceled at 00:05 on the 8th, dated 20270108 by the calendar. The 00:28 that riders are
  waiting for stays `scheduled`, and the next night's says `CANCELED`.
- A snapshot that's cut off after its header, or between entities, loses the rest of its news.
- At 00:06 the feed says only that 101-B left HOS, the stop after PRA, at 00:05. PRA still shows it
  at 00:08.
- calendar_dates.txt is a link whose target is gone. It counts as absent, so the holiday of
  2027-02-09 shows three buses that don't run.

A rider may give up on a bus that's coming, or miss it:

- At 2028-01-01T00:00 with `--window 5m`, the board says only `The timetable ended on 2027-12-31.`
  Three buses of that last day are still to come, from 00:08.
- 101-B, due at 00:08, is an hour late. That's beyond the window, so nothing on the board names it.
- A bus that's due to wait from 00:00 to 00:08, and arrives at 00:04, is shown at 00:12.
- A clock time at a stop whose time is blank counts against the estimate. With MER blank, and 101-B
  there at 23:53, PRA says 00:02, `6 min early`, though the bus may be on time.
- A stop_times.txt that's cut off at the end of a line is accepted. Trips with no stops left vanish,
  and the one that was cut says `ends here`.

There's no board at all:

- The timetable's files are links to another folder. It says `access is denied`, with advice that's
  meant for a programmer. A link to the folder itself works.
- A name has a quote in an unquoted cell, or a file ends with a line that's just a space.
- A message spells out an empty `feed_version`. It's refused as being "for edition ,".

## 2027-01-08, at 7aa16f1

The code is the same as in the review above, so its two bugs stand. This one looked elsewhere.

Tried: parts of GTFS and GTFS Realtime that the program doesn't read, a line that runs all night,
what lifts a skip or a cancellation, waits at a trip's ends, forms of `--at`, the real clock, odd
samples, and `encode -o` through links and devices. Boards for all of 2018 and 2027 agreed with
Python's in 597 time zones, except for Cuba and Morocco in 2027. Their offsets differ there, and the
program has the newer zone data.

60,000 small partial files took 1 s, and a 10 MB snapshot 1 s. Two hours of partial updates, with 50
trips of 150 stops every 5 seconds (250 MB), took 20 s and 1.9 GB. No real agency's feed was at
hand.

Unless it says otherwise, each case is `board samples/timetable PRA FEED --at 2027-01-08T23:55`.

### Bugs

**1. An id that ends in a space matches nothing, though the timetable and the feed spell it alike.**
An agency that exports both from a padded column would lose its skips, cancellations and delays.

- Input: the trip is `"101-B "` in both, and the feed cancels it.

      cp -r samples/timetable tmp/padded
      sed -i 's/101-B/"101-B "/' tmp/padded/trips.txt tmp/padded/stop_times.txt
      echo '{"kind": "full", "timestamp": "2027-01-08T23:54:00-03:00", "entities": [
        {"id": "b", "trip_update":
          {"trip_id": "101-B ", "start_date": "20270108", "relationship": "canceled"}}]}' |
        tmp/main encode - | tmp/main board tmp/padded PRA - --at 2027-01-08T23:55

- Right answer: 00:08 `CANCELED`, with no warning, by rule 5 in NOTES.md. GTFS discourages such
  spaces, but the program accepts this timetable, and the feed names the run byte for byte as the
  timetable does. No written rule says that such an id doesn't count.
- What it did: 00:08 `scheduled`, and the untrue warning `trip 101-B  isn't in the timetable`. With
  a `stop_id` of `"PRA "` in both, a skip and a delay at that stop are lost too, even with the right
  `stop_sequence`. With a `feed_version` of `"2027-01 "` in both, the feed is refused as being for
  another edition, and there's no board.

### For the owner to decide

Each of these follows a written rule, or breaks none, but could hurt a rider. In the first two
groups there's no warning.

A rider may miss a bus, or give up on it:

- 101-B is due to set out from TER at 23:50. At 23:40 the feed says only that it arrived there at
  23:30. It's gone from TER's board at 23:40, while it waits at the stop, and PRA says 23:48,
  `predicted`, `20 min early`. README.md's limit on waits speaks only of a late bus.
- At 00:09, 101-B is 20 minutes late at MER, with `no_data` at PRA. It can't have reached PRA yet,
  but has no row there, since 00:08 has passed.
- 101-A's last stop has an arrival of 24:10 and a departure of 24:25. The feed says that it arrives
  at 00:12. UNI's board says 00:27, `predicted`, `ends here`.

A bus that won't come is shown as coming:

- A newer file of vehicle positions is given beside the trip updates, as `*.pb` could do. It counts
  as a snapshot with no updates, so it clears every cancellation and delay, and the board gives its
  time as the latest feed message.
- 101-A runs about every 10 minutes from 00:00:00 to 24:00:00. The feed names buses at 23:50 and
  23:59 on 20270107. At 23:59 that night, the second is shown at 00:17, and the next day's first
  slot at 00:18, so one bus looks like two. If the feed cancels the one at 24:00:00, then 00:18 is
  both `CANCELED` and `scheduled`. A bus only takes a slot of its own service day, as was asked, but
  rule 9 in NOTES.md makes no such exception.
- 101-B is canceled, and a later partial update only skips HOS, or only says `no_data` at TER.
  Either lifts the cancellation, and PRA says 00:08 `scheduled`. `no_data` at PRA lifts a skip
  there.
- One snapshot cancels 101-B, and its next entity gives that run a delay. It's `predicted`.
- The feed moves 101-B's visit to another stop, by `assigned_stop_id`. PRA still says `predicted`.
- 101-B skips every stop after PRA, so in effect it ends there. "Next bus" names it, as going to
  Universidade.
- A `pickup_type` of 2, where a rider has to phone ahead, is an ordinary row.

A cancellation is lost, with a warning:

- It names its run by route, direction, start time and date, as GTFS Realtime allows, with no
  `trip_id`.
- It has no date, and spells out a `timestamp` of 0.

There's no board at all:

- An alert's entity id is in Latin-1, or an unknown field is a protobuf group, though the board uses
  neither. Or one negative delay is sent as 32 bits, where the format has 64.
- The rows of stop_times.txt leave off their last, empty cells.
