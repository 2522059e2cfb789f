# busboard

Prints an honest departure board for one bus stop. It reads a GTFS timetable and any number of GTFS
Realtime messages, full or partial, and carries each delay forward along its trip. It can also
encode sample feeds.

## Try it

    stet build -o tmp/busboard
    tmp/busboard encode samples/feeds/1-snapshot.json -o tmp/snapshot.pb
    tmp/busboard encode samples/feeds/2-changes.json -o tmp/changes.pb
    tmp/busboard board samples/timetable PRA tmp/snapshot.pb tmp/changes.pb --at 2027-01-08T23:55

```
Praça da Matriz (PRA), Fri 2027-01-08 23:55
Latest feed message: 23:54

Time   Route    To                 Status     Notes
23:56  202      Hospital São José  predicted  1 min early
23:58  101      Universidade       predicted  10 min late
00:08  101      Universidade       SKIPPED    as of 23:54; Fri service
00:21  202      Terminal Central   predicted  4 min late; Fri service
00:28  101      Universidade       CANCELED   as of 23:54; Fri service
00:35  Corujão  Terminal Central   scheduled
```

Route 202 comes by twice, and is held up in between. With `--at 2027-01-09T00:00` that prediction is
stale, and the row goes back to `00:17`, `scheduled`.

## Commands

- `board TIMETABLE STOP [FEED...]` prints the board. TIMETABLE is an unzipped GTFS folder, STOP is a
  `stop_id`, and each FEED is a file with one message.
  - `--at TIME` shows it for another time than now, in the timetable's zone unless it has an offset.
  - `--window 1h` is how far ahead to look.
  - `--stale-after 5m` is how long to trust a prediction.
- `encode SAMPLE [-o FILE]` turns JSON into a feed message. See [samples/feeds](samples/feeds), and
  [src/feed.stet](src/feed.stet) for every field.
- `decode FEED` prints a message as that same JSON, without the fields that the board doesn't use.

A FEED or SAMPLE of `-` is standard input. An update that doesn't fit the timetable is ignored, with
a warning on standard error. The exit code is 1 for invalid input or a feed for another edition, and
2 for a wrong command line or a file that can't be read or written. [NOTES.md](NOTES.md) has the
finer rules.

## What's proved, and what's tested

Proved, of the updates that have been matched to the timetable and still stand:

- A time on the board only differs from the scheduled one by a fresh delay, given for the same trip
  and service day, for the whole trip or at that visit or an earlier one.
- A fresh delay in a trip's latest update reaches every later visit that isn't skipped, until that
  update overrides it.
- A canceled trip or a skipped visit never gets a prediction or passes as scheduled.
- None of them comes from before the latest snapshot, from after the board's time, or from a message
  that names another edition.

It's also proved that an update gets the service day that it names, and that a stop is matched only
when exactly one visit fits it.

Only tested: decoding and encoding, reading the timetable and its dates, scheduled times around
midnight and clock changes, choosing the day of an undated update, turning an update's times into
delays, deletions, which earlier update fills in what the latest leaves unsaid, that no update or
departure is left out, and the printed text. Boards from generated feeds are compared with a plain
model. The field numbers are checked against bytes assembled by hand, and no real agency's feed has
been tried.

All input is held in memory. A board from 5 million stop times and 100,000 trip updates takes about
1.5 seconds and 800 MB.
