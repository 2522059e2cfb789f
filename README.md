# busboard

busboard prints an honest departure board for one bus stop. It reads a timetable, in the GTFS format
that transit agencies publish, and any number of messages from a live feed, in GTFS Realtime. It
carries each delay forward to the stops after it, and labels a time as `predicted` only while the
news behind it is fresh. It can also encode sample feeds, so you can try it without a real one.

A *trip* is a list of stops and times in the timetable. A *run* is one bus's journey along a trip on
one day, and a *visit* is one of its calls at a stop. A feed's message is either a full *snapshot*,
which replaces all earlier news, or a partial one that adds to it.

## Print a board

Build the program, and encode a short sample feed. This one says that trip 101-B left the market
(MER) three minutes late, and that trip 101-C is canceled.

```sh
stet build -o tmp/busboard
tmp/busboard encode - -o tmp/feed.pb <<'END'
{
  "kind": "full",
  "timestamp": "2027-01-09T00:01:00-03:00",
  "entities": [
    {
      "id": "1",
      "trip_update": {
        "trip_id": "101-B",
        "stops": [{ "stop_id": "MER", "departure": { "delay": 180 } }]
      }
    },
    { "id": "2", "trip_update": { "trip_id": "101-C", "relationship": "canceled" } }
  ]
}
END
```

Then ask for the board at the next stop, the square (PRA), a minute later.

```sh
tmp/busboard board samples/timetable PRA tmp/feed.pb --at 2027-01-09T00:02
```

```
Praça da Matriz (PRA), Sat 2027-01-09 00:02
Latest feed message: 00:01

Time   Route    To                Status     Notes
00:11  101      Universidade      predicted  3 min late; Fri service
00:17  202      Terminal Central  scheduled  Fri service
00:28  101      Universidade      CANCELED   as of 00:01; Fri service
00:35  Corujão  Terminal Central  scheduled
```

"Fri service" marks a run that belongs to Friday's timetable, though it's past midnight. With
`--at 2027-01-09T00:07` the prediction is over five minutes old, so its row goes back to `00:08`,
`scheduled`. It stays on the board through 00:11.

## Lines that come every few minutes

From 07:00 to 08:00, route 404 promises only a bus every 10 minutes or so. That gap is its
*headway*, and each start time that it gives is a *slot*. The feed names each bus by when it really
sets out, and that bus takes the place of a slot that's close to it.

```sh
tmp/busboard encode samples/frequent/feeds/1-snapshot.json -o tmp/frequent.pb
tmp/busboard board samples/frequent/timetable PRA tmp/frequent.pb --at 2027-01-08T07:18
```

```
Praça da Matriz (PRA), Fri 2027-01-08 07:18
Latest feed message: 07:18

Time   Route  To            Status     Notes
07:28  404    Universidade  predicted
07:33  404    Universidade  predicted
07:35  101    Universidade  scheduled
07:46  404    Universidade  scheduled  approximate
07:52  404    Universidade  predicted
08:00  404    Universidade  scheduled  approximate; every 10 min
08:10  404    Universidade  scheduled  approximate; every 10 min
```

A predicted bus isn't called late or early, since no time was promised. The feed names the one at
07:46, but has no time for it at this stop. The last two rows are slots that no bus has taken. There
is also a warning, because the sample calls route 101 `unscheduled`, and that's an ordinary trip.

## An empty board

A board with no departures says when the next bus comes, if there's one within 168 hours.

```sh
tmp/busboard board samples/quiet/timetable PRA --at 2027-01-09T01:00
```

```
Praça da Matriz (PRA), Sat 2027-01-09 01:00
No live data

No departures through 02:00.
Next bus: Sun 2027-01-10 08:20, 404 to Universidade (scheduled, approximate)
```

It passes over a bus that ends here, only lets riders off, is canceled or skips the stop.

## Commands

- `board TIMETABLE STOP [FEED...]` prints the board. TIMETABLE is an unzipped GTFS folder, STOP is a
  `stop_id`, and each FEED is a file with one message.
  - `--at TIME` shows it for another time than now, in the timetable's zone unless it has an offset.
  - `--window 1h` is how far ahead to look.
  - `--stale-after 5m` is how long to trust a prediction.
- `encode SAMPLE [-o FILE]` turns JSON into a feed message. See [samples/feeds](samples/feeds), and
  [src/feed.stet](src/feed.stet) for every field.
- `decode FEED` prints a message as that same JSON, without the fields that the board doesn't use. A
  time in an update that's before 1970 or after 9999 is printed as its seconds, like `"-1"`.
  `encode` reads that form for those times alone.

A FEED or SAMPLE of `-` is standard input. An update that doesn't fit the timetable gets a warning
on standard error, and only its clear skips count. The exit code is 1 for invalid input or a feed
for another edition, and 2 for a wrong command line or a file that can't be read or written.
[NOTES.md](NOTES.md) has the finer rules.

## Limits

- The run for an update with no date is a guess. It's the nearest, even if it has ended. A
  cancellation at 09:00 goes to last night's 23:45 bus, and tonight's shows as scheduled, with no
  warning.
- A scheduled wait absorbs no delay. A bus that's due to wait from 00:00 to 00:08, and arrives at
  00:04, is shown at 00:12, though it could leave on time.
- Only the first stop holds back an early bus, and a wait at a later stop doesn't. A bus that's due
  to wait from 00:00 to 00:08, and arrives at 23:56, is shown at 00:04, though it may leave on time.
- A snapshot of only vehicle positions or alerts clears every update, as any snapshot clears what it
  leaves out. So don't give such a file beside the trip updates.
- Which slot a bus takes is a guess, from start times alone. So it may hide the slot of a bus that
  the feed doesn't follow, and leave its own on the board.
- A feed that changes a bus's `start_time` without withdrawing the old one shows two buses.
- All input is held in memory. A board from 5 million stop times and 100,000 trip updates takes
  about 1.5 seconds and 800 MB. One with 100,000 buses on a single line takes about 0.4 seconds and
  150 MB. Finding the next bus among 100,000 runs a day takes about 0.2 seconds and 130 MB.

The program gives no warning of these:

- Deleting an entity id that the feed has reused also withdraws what it said of another trip, even a
  cancellation.
- A bus that the feed only has beyond your stop still shows as scheduled, though it has gone by. One
  that's so late that it's beyond the window has no row.
- A dangling link for an optional file, such as calendar_dates.txt, counts as absent. A
  stop_times.txt that's cut off at the end of a line is accepted.
- A row that says `ends here` shows the departure time, and not the arrival.
- `assigned_stop_id` isn't read, so a bus that's moved to another stop still shows at yours. A
  `pickup_type` of 2, where riders have to phone ahead, makes an ordinary row.

## What's proved, and what's only tested

The proofs begin with the decoded messages and the timetable as it was read, and end with the
board's rows. They show that the program follows the rules in [NOTES.md](NOTES.md) on these points:

- The right messages count, a snapshot clears all before it, and another edition is refused.
- An update goes only to the run and the visits that it means. If it doesn't fit that run, only its
  clear skips count.
- A delay never spreads backward or to another run, and a stale one gives the scheduled time.
- A bus that's canceled or skips the stop is never labeled as predicted or scheduled.
- The board lists every visit in its window once, in order, with times that count from the run's own
  day. It leaves out only slots that a bus has taken, and a bus takes one at most.
- The next bus is the earliest that a rider can get on, and a longer window shows that same row.

Each stage is proved by itself, and some assume a time zone within a day of UTC. The proofs don't
rule out a crash, and the two guesses under Limits may not be what the feed meant.

The rest is only tested:

- Tests cover decoding and encoding, reading the timetable and its dates and times, estimating blank
  times and dropping the spaces around ids. They show that a bad clock time in an update doesn't
  cost the board, and that a timetable with a broken reference is refused.
- They cover the warnings, the notes and all other printed text, the dates on which a timetable is
  said to start and end, and the order of rows that tie.
- They check that the command passes each stage's answer to the next, by comparing its output with a
  plain model's on generated feeds, and that every known time zone is within a day of UTC.

The feed's field numbers are checked against bytes assembled by hand. No real agency's feed has been
tried. To run all of the checks, use `stet prove --thorough` and `stet test --thorough --scripts`.
