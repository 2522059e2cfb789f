# busboard

Prints an honest departure board for one bus stop. It reads a GTFS timetable and any number of GTFS
Realtime messages, full or partial, and carries each delay forward along its trip. It can also
encode sample feeds.

## Try it

    stet build -o tmp/busboard
    tmp/busboard encode samples/feeds/1-snapshot.json -o tmp/snapshot.pb
    tmp/busboard encode samples/feeds/2-changes.json -o tmp/changes.pb
    tmp/busboard board samples/timetable PRA tmp/snapshot.pb tmp/changes.pb --at 2027-01-08T23:55

```
Praça da Matriz (PRA), Fri 2027-01-08 23:55
Latest feed message: 23:54

Time   Route    To                 Status     Notes
23:56  202      Hospital São José  predicted  1 min early
23:58  101      Universidade       predicted  10 min late
00:08  101      Universidade       SKIPPED    as of 23:54; Fri service
00:21  202      Terminal Central   predicted  4 min late; Fri service
00:28  101      Universidade       CANCELED   as of 23:54; Fri service
00:35  Corujão  Terminal Central   scheduled
```

Route 202 comes by twice, and is held up in between. With `--at 2027-01-09T00:00` that prediction is
stale, and the row goes back to `00:17`, `scheduled`. It stays on the board through 00:21.

## Lines that run every few minutes

From 07:00 to 08:00, route 404 promises only a bus every 10 minutes or so. Each start time that this
gives is a *slot*, which is 20 minutes before its time at this stop. The feed names each bus by when
it really sets out, and that bus takes the place of a slot that's close to it.

    tmp/busboard encode samples/frequent/feeds/1-snapshot.json -o tmp/frequent.pb
    tmp/busboard board samples/frequent/timetable PRA tmp/frequent.pb --at 2027-01-08T07:18

```
Praça da Matriz (PRA), Fri 2027-01-08 07:18
Latest feed message: 07:18

Time   Route  To            Status     Notes
07:28  404    Universidade  predicted
07:33  404    Universidade  predicted
07:35  101    Universidade  scheduled
07:46  404    Universidade  scheduled  approximate
07:52  404    Universidade  predicted
08:00  404    Universidade  scheduled  approximate; every 10 min
08:10  404    Universidade  scheduled  approximate; every 10 min
```

A predicted bus isn't called late or early, since no time was promised. The feed names the one at
07:46, but has no time for it at this stop. The last two rows are slots that no bus has taken. There
is also a warning, because the sample calls route 101 `unscheduled`, and that's an ordinary trip.

## An empty board

A board with no departures says when the next bus comes, if there's one within 168 hours.

    tmp/busboard board samples/quiet/timetable PRA --at 2027-01-09T01:00

```
Praça da Matriz (PRA), Sat 2027-01-09 01:00
No live data

No departures through 02:00.
Next bus: Sun 2027-01-10 08:20, 404 to Universidade (scheduled, approximate)
```

It passes over a bus that ends here, only lets riders off, is canceled or skips the stop.

## Commands

- `board TIMETABLE STOP [FEED...]` prints the board. TIMETABLE is an unzipped GTFS folder, STOP is a
  `stop_id`, and each FEED is a file with one message.
  - `--at TIME` shows it for another time than now, in the timetable's zone unless it has an offset.
  - `--window 1h` is how far ahead to look.
  - `--stale-after 5m` is how long to trust a prediction.
- `encode SAMPLE [-o FILE]` turns JSON into a feed message. See [samples/feeds](samples/feeds), and
  [src/feed.stet](src/feed.stet) for every field.
- `decode FEED` prints a message as that same JSON, without the fields that the board doesn't use. A
  time in an update that's before 1970 or after 9999 is printed as its seconds, like `"-1"`.
  `encode` reads that form for those times alone.

A FEED or SAMPLE of `-` is standard input. An update that doesn't fit the timetable gets a warning
on standard error, and only its clear skips count. The exit code is 1 for invalid input or a feed
for another edition, and 2 for a wrong command line or a file that can't be read or written.
[NOTES.md](NOTES.md) has the finer rules.

## Limits

- The run for an update with no date is a guess: the nearest, even if it has ended. A cancellation
  at 09:00 goes to last night's 23:45 bus, and tonight's shows as scheduled, with no warning.
- A scheduled wait absorbs no delay. A bus that's due to wait from 00:00 to 00:08, and arrives at
  00:04, is shown at 00:12, though it could leave on time.
- Only the first stop holds back an early bus, and a wait at a later stop doesn't. A bus that's due
  to wait from 00:00 to 00:08, and arrives at 23:56, is shown at 00:04, though it may leave on time.
- A snapshot of only vehicle positions or alerts clears every update, as any snapshot clears what it
  leaves out. So don't give such a file beside the trip updates.
- Which slot a bus takes is a guess, from start times alone. So it may hide the slot of a bus that
  the feed doesn't follow, and leave its own on the board.
- A feed that changes a bus's `start_time` without withdrawing the old one shows two buses.

## What's proved, and what's tested

A *run* is one bus's journey along a trip, and a *visit* is one of its calls at a stop. These rules
are proved, from the decoded messages and the timetable as it was read, to the board's rows:

- **Messages.** The latest snapshot counts, and then every change sent in that second or later,
  oldest first. Nothing older counts, and nothing from after the board's time. The feed is refused
  for its edition exactly when a message that counts names another one.
- **Updates.** Every update in those messages counts, in the order it came, if its trip calls at the
  stop, its run is found and its entity isn't deleted later. There are two exceptions. If it doesn't
  fit its run, all that counts is each skip that can mean only one visit. If it's of an unsupported
  kind, such as `added` or `replacement`, nothing counts, not even its skips.
- **Runs.** An update goes only to a run of its own trip, on the service day that it names and, if
  the trip repeats, with the start time that it names. That's a run in the timetable, or a bus
  within a headway of a slot. With no date, it's the nearest run within 12 hours that the update's
  clock times don't make over 12 hours late or early. `unscheduled` counts as `scheduled` on a bus
  of an inexact headway, and nowhere else.
- **Stops.** A stop is matched only when exactly one visit fits it. A skipped stop is a skip,
  whatever times come with it. A clock time becomes the delay that brings that very run there at
  that time. A departure outranks an arrival, and within either, a clock time outranks a delay. At a
  trip's first stop, an early arrival with no departure counts as on time. No update makes its run
  more than 12 hours late or early at any stop, and a clock time before 1970 or after 9999 counts as
  that far off.
- **Delays.** A visit's time comes from the most recently measured update that gives or ends a delay
  there or earlier on its run. A later stop or another run never moves it. A delay that's too old
  gives the scheduled time, labeled as scheduled. Lifting a cancellation doesn't bring back the
  delays that came before it.
- **Skips and cancellations.** A visit is skipped or canceled exactly when an update says so, and no
  later one has lifted that. It's then never labeled as predicted or scheduled. An update that's in
  the same message, or was measured earlier, can't lift it. A deletion clears it, and so does any
  new snapshot that leaves it out.
- **The board.** It has every visit to the stop whose time is in the window, by a run in the
  timetable or one that the feed names, apart from slots that are taken. A stale, skipped or
  canceled visit stays until its scheduled time and its last predicted time have both passed. Each
  is listed once, earliest first, and nothing else is. A scheduled time counts from 12 hours before
  noon on its own service day, even past midnight or when the clocks change.
- **Slots.** A slot is only taken by a bus that the feed names, of its own trip and service day and
  within its headway. The closest are paired first. A bus hides one slot at most, and no slot is
  shown while a bus within its headway has taken none. Updates on other buses never add, change or
  remove a row of a bus that the feed names. A deletion can, if the two have shared an entity id.
- **The next bus.** It's the earliest row within 168 hours whose bus stops, takes riders and goes
  on, and one is found whenever there's such a row. The same board, with a window that reaches it,
  has that row with the same time and status. A board that has rows, or says when the timetable
  starts or ended, names no next bus.
- **Dates.** No service day is outside the timetable's dates. The last day's buses may still run
  after midnight, when an empty board already says that the timetable ended.

Where the proofs stop:

- Decoding comes before all of them. A message that can't be decoded is refused, and no board is
  printed. It's only tested that no clock time in an update causes that.
- The run for an update with no date, and the slot that a bus takes, are guesses. They're proved to
  follow the rules above, and may not be what the feed meant.
- The proofs don't rule out a crash. A timetable with a broken reference would cause one, and it's
  only tested that the reader refuses such a timetable.
- Several proofs assume a time zone within a day of UTC. A test checks that of every zone that the
  program knows.
- Each stage is proved by itself. That the command passes one's answer to the next is only tested.

These are only tested, too:

- Decoding and encoding, reading the timetable, reading dates and times, and estimating blank times.
  That a timetable's times are in range is checked as it's read.
- Taking the spaces from around a feed's ids, which is done before the proofs begin.
- Telling whether a start time is in a period of exact times, where a bus can't pick its own.
- That the timetable's dates are its very first and last, and the order of rows that tie.
- The warnings and the printed text, including the notes, what an empty board says, and that the
  "Next bus" line is printed and changes nothing else. Of a row's text, all that's proved is which
  time it shows, and whether it says `predicted`, `scheduled` or neither. Which times count as
  approximate is proved, but printing that note is only tested.

The command's output is compared with a plain model, on generated feeds. They have repeating trips,
buses off their slots, `unscheduled` trips and stops, a trip of two days, both clock changes, stops
named either way, skips that carry times, updates that don't fit, delays of about 12 hours,
editions, messages that are tied, out of order or from the future, lone arrivals, and several
updates on one bus in a message. Other generated feeds have spaces around every id, or any 64 bits
for a time. The pairing is also compared with a plain search for the closest pair. The field numbers
are checked against bytes assembled by hand, and no real agency's feed has been tried.

All input is held in memory. A board from 5 million stop times and 100,000 trip updates takes about
1.5 seconds and 800 MB. One with 100,000 buses on a single line takes about 0.4 seconds and 150 MB.
An empty board works out a week's rows to find the next bus. With 100,000 runs a day at the stop,
that takes about 0.2 seconds and 130 MB.
