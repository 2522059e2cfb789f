# Notes

## Open questions about the spec

- **Which formats?** The spec names none. Its words fit GTFS for the timetable and GTFS Realtime trip
  updates for the feed, so the program reads those. The edition is `feed_version` in both.
- **Does a partial update replace all that was known of a trip?** Here it doesn't, since the feed
  "says as little as possible". What it leaves unsaid stands.
- **Which wins, a newer delay at an earlier stop or an older delay at a later one?** Here the newer
  one does, for the whole rest of the trip.
- **When is a prediction stale?** Here, when it's more than five minutes old. An option changes that.
- **Do cancellations and skipped stops go stale?** Here they don't. A terse feed says them once, and
  going back to "scheduled" would leave a rider waiting for a bus that isn't coming.

## Rules that must always hold

1. My bus is shown with the latest delay that was reported at or before my stop.
2. A delay further down the line, on another trip or on another day never changes my time.
3. What a new full snapshot leaves out is gone from the board.
4. An old prediction is never passed off as live: I see the timetable's time, labeled as scheduled.
5. I'm never told to expect a bus that is canceled or will skip my stop.
6. A bus that runs past midnight belongs to the day on which its service began.
7. An update is never pinned on the wrong thing: not on another edition of the timetable, and not on
   the other visit of a route that comes by twice.
