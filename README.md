# busboard

Prints an honest departure board for one bus stop. It reads a GTFS timetable and any number of GTFS
Realtime messages, full or partial, and carries each delay forward along its trip. It can also
encode sample feeds.

## Try it

    stet build -o tmp/busboard
    tmp/busboard encode samples/feeds/1-snapshot.json -o tmp/snapshot.pb
    tmp/busboard encode samples/feeds/2-changes.json -o tmp/changes.pb
    tmp/busboard board samples/timetable PRA tmp/snapshot.pb tmp/changes.pb --at 2027-01-08T23:55

```
Praça da Matriz (PRA), Fri 2027-01-08 23:55
Latest feed message: 23:54

Time   Route    To                 Status     Notes
23:56  202      Hospital São José  predicted  1 min early
23:58  101      Universidade       predicted  10 min late
00:08  101      Universidade       SKIPPED    as of 23:54; Fri service
00:21  202      Terminal Central   predicted  4 min late; Fri service
00:28  101      Universidade       CANCELED   as of 23:54; Fri service
00:35  Corujão  Terminal Central   scheduled
```

Route 202 comes by twice, and is held up in between. With `--at 2027-01-09T00:00` that prediction is
stale, and the row goes back to `00:17`, `scheduled`. It stays on the board through 00:21.

## Lines that run every few minutes

From 07:00 to 08:00, route 404 promises only a bus every 10 minutes or so. Each start time that this
gives is a *slot*, which is 20 minutes before its time at this stop. The feed names each bus by when
it really sets out, and that bus takes the place of a slot that's close to it.

    tmp/busboard encode samples/frequent/feeds/1-snapshot.json -o tmp/frequent.pb
    tmp/busboard board samples/frequent/timetable PRA tmp/frequent.pb --at 2027-01-08T07:18

```
Praça da Matriz (PRA), Fri 2027-01-08 07:18
Latest feed message: 07:18

Time   Route  To            Status     Notes
07:28  404    Universidade  predicted
07:33  404    Universidade  predicted
07:35  101    Universidade  scheduled
07:46  404    Universidade  scheduled  approximate
07:52  404    Universidade  predicted
08:00  404    Universidade  scheduled  approximate; every 10 min
08:10  404    Universidade  scheduled  approximate; every 10 min
```

A predicted bus isn't called late or early, since no time was promised. The feed names the one at
07:46, but has no time for it at this stop. The last two rows are slots that no bus has taken. There
is also a warning, because the sample calls route 101 `unscheduled`, and that's an ordinary trip.

## An empty board

A board with no departures says when the next bus comes, if there's one within 168 hours.

    tmp/busboard board samples/quiet/timetable PRA --at 2027-01-09T01:00

```
Praça da Matriz (PRA), Sat 2027-01-09 01:00
No live data

No departures through 02:00.
Next bus: Sun 2027-01-10 08:20, 404 to Universidade (scheduled, approximate)
```

It passes over a bus that ends here, only lets riders off, is canceled or skips the stop.

## Commands

- `board TIMETABLE STOP [FEED...]` prints the board. TIMETABLE is an unzipped GTFS folder, STOP is a
  `stop_id`, and each FEED is a file with one message.
  - `--at TIME` shows it for another time than now, in the timetable's zone unless it has an offset.
  - `--window 1h` is how far ahead to look.
  - `--stale-after 5m` is how long to trust a prediction.
- `encode SAMPLE [-o FILE]` turns JSON into a feed message. See [samples/feeds](samples/feeds), and
  [src/feed.stet](src/feed.stet) for every field.
- `decode FEED` prints a message as that same JSON, without the fields that the board doesn't use.

A FEED or SAMPLE of `-` is standard input. An update that doesn't fit the timetable gets a warning
on standard error, and only its clear skips count. The exit code is 1 for invalid input or a feed
for another edition, and 2 for a wrong command line or a file that can't be read or written.
[NOTES.md](NOTES.md) has the finer rules.

## Limits

- The run for an update with no date is a guess: the nearest, even if it has ended. A cancellation
  at 09:00 goes to last night's 23:45 bus, and tonight's shows as scheduled, with no warning.
- A scheduled wait absorbs no delay. A bus that's due to wait from 00:00 to 00:08, and arrives at
  00:04, is shown at 00:12, though it could leave on time.
- Which slot a bus takes is a guess, from start times alone. So it may hide the slot of a bus that
  the feed doesn't follow, and leave its own on the board.
- A feed that changes a bus's `start_time` without withdrawing the old one shows two buses.

## What's proved, and what's tested

These are proved, from the decoded messages and the timetable as it was read, to the board's rows:

- **Messages.** The latest snapshot counts, and then every change from its second onward, oldest
  first. Nothing older counts, and nothing from after the board's time. The feed is refused exactly
  when a message that counts names another edition.
- **Updates.** Every update in those messages whose trip calls at the stop stands, in the order it
  came, unless its run can't be found or its entity is deleted later. No other does. Of one that
  doesn't fit its run, each skip that can mean only one visit stands, and nothing else.
- **Runs.** An update goes to a run that the timetable has, or to a bus that's within a headway of a
  slot and in no period of exact times. That's on the service day that it names and, if the trip
  repeats, with the start time that it names. With no date, it goes to the nearest such run within
  12 hours, and never to one that its clock times would make over 12 hours late or early. A stop is
  matched only when exactly one visit fits it. On such a bus, and nowhere else, `unscheduled` counts
  as `scheduled`.
- **Stops.** A skipped stop is a skip, whatever times come with it. A clock time becomes the delay
  that brings that very run there at that time. A departure outranks an arrival, and a time a delay.
  No update makes its run more than 12 hours late or early at any stop.
- **Delays.** Of the updates on a run since any cancellation, a visit's time is decided by the most
  recently measured one that gives or ends a delay there or earlier on the trip. A later stop,
  another trip or another day never moves it. A delay that's too old gives the scheduled time,
  labeled as scheduled. Neither age, a skip nor a cancellation that stands changes the last
  predicted time.
- **Skips and cancellations.** While one stands, the visit is never labeled as predicted or
  scheduled, and an older measurement never lifts one. No other visit is skipped or canceled.
- **The board.** It has every visit to the stop whose time is in the window, and every stale,
  skipped or canceled one whose scheduled time has passed but whose last predicted time hasn't. It
  has each once, with the earliest first, and nothing else. The visits are those of the runs that
  the feed names, and of the timetable's, apart from slots that are taken. A scheduled time counts
  from 12 hours before noon on its own service day, however long ago that was and whether or not the
  clocks change.
- **Slots.** A slot is only taken by a bus that the feed names, of its own trip and service day and
  within its headway. A bus hides one slot at most, and no slot is shown while a bus within its
  headway has taken none. A bus and a slot that could be paired are, unless a closer pair has one of
  them, or one that wins the tie. The updates that stand on other buses never add, change or remove
  a row of a bus that the feed names.
- **The next bus.** It's the earliest row within 168 hours whose bus stops, takes riders and goes
  on, and one is found whenever there's such a row. Every board whose window reaches it has that
  very row, with the same time and status. A board that has rows, or says when the timetable starts
  or ended, names none. That the line is printed, how it's worded, and that the rest of the board
  reads the same with it, is only tested.
- **Dates.** No service runs on a day outside the timetable's dates. That these are its very first
  and last dates, and that an empty board outside them says so, is only tested.

Where the proofs stop:

- They cover runs of the program that finish. A timetable with a broken reference would make it
  panic, and it's only tested that the reader refuses one.
- That no departure, fitting update or clear skip is missed, that the nearest run is chosen, that
  other buses leave a bus's rows alone, and that the next bus is the earliest and is on a longer
  board, is proved for a time zone within a day of UTC. A test checks that of every zone that the
  program knows.
- For an update with no date, the run is proved to be the nearest, and not the one that's meant. The
  same goes for the slot that a bus takes: it's proved to follow the rule.
- Each stage is proved by itself. That the command passes one's answer to the next is only tested.

Also only tested: decoding and encoding, reading the timetable, reading dates and times from text,
estimating blank times, the order of rows that tie, the warnings, and the printed text, notes
included, apart from the choice of each row's time and label. That a timetable's times are in range
is checked as it's read.

The command's output is compared with a plain model, on generated feeds. They have repeating trips,
buses off their slots, `unscheduled` trips and stops, a trip of two days, both clock changes, stops
named either way, skips that carry times, updates that don't fit, delays of about 12 hours,
editions, and messages that are tied, out of order or from the future. The pairing is also compared
with a plain search for the closest pair. The field numbers are checked against bytes assembled by
hand, and no real agency's feed has been tried.

All input is held in memory. A board from 5 million stop times and 100,000 trip updates takes about
1.5 seconds and 800 MB. One with 100,000 buses on a single line takes about 0.4 seconds and 150 MB.
An empty board works out a week's rows to find the next bus. With 100,000 runs a day at the stop,
that takes about 0.2 seconds and 130 MB.
