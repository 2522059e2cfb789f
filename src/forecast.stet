// Decides what to expect of one visit, from the reports that stand. Nothing is stored for a visit:
// its delay is looked up from the visits before it, so there's no copy to get out of date.
import ./timetable { Run }

// What a report says about one visit.
pub type Mark =
  | silent
  | served  // The bus will stop, but no time is given.
  | skipped
  | delayed(Duration)
  | no_data

// A trip update that has been matched to the timetable. It has a mark for each visit of its trip.
pub data Report {
  // The place of its message among those that count. Several may share a second.
  message_index: Size,
  entity_id: Text,
  run: Run,
  as_of: Moment,
  is_canceled: Bool = false,
  trip_delay: Duration? = none,  // Holds from the first visit until a mark overrides it.
  marks: List<Mark>,
  misfit: Text? = none,  // What didn't fit, if only the update's skips were kept.
}

pub type Status =
  | scheduled
  | stale(as_of: Moment)
  | predicted(delay: Duration)
  | skipped(as_of: Moment)
  | canceled(as_of: Moment)

// What a report says about when the bus makes a visit.
type Timing = unsaid | unknown | delayed(Duration)

fn Report.timing(self, position: Size) -> Timing {
  if @is_canceled { return :unknown }

  match @marks.first_items(position + 1).last_where(mark => mark is :delayed(_) | :no_data) {
    some(:delayed(delay)) => :delayed(delay)
    some(_) => :unknown
    none => if @trip_delay is some(delay) { :delayed(delay) } else { :unsaid }
  }
}

// Returns none if only skips were kept, since those are no word that the bus is running.
fn Report.cancels(self) -> Bool? {
  if @is_canceled or @misfit is none { @is_canceled } else { none }
}

// Returns none if the report doesn't mention the visit.
fn Report.skips(self, position: Size) -> Bool? {
  mark = try @marks.get(position)
  if mark is :silent { none } else { mark is :skipped }
}

// No mark from `first` through `last` replaces a delay.
spec fn is_undisturbed(report: Report, first: Int, last: Int) -> Bool {
  every at, mark in report.marks {
    if first <= at <= last { mark is :silent | :served | :skipped }
  }
}

// The report gives this delay at the visit or before it, and nothing overrides it on the way.
pub spec fn carries(report: Report, delay: Duration, position: Int) -> Bool {
  (report.trip_delay == delay and is_undisturbed(report, 0, position))
    or any at, mark in report.marks {
      at <= position and mark == :delayed(delay) and is_undisturbed(report, at + 1, position)
    }
}

// A cancellation gives no delay, whatever comes with it.
spec fn gives(report: Report, delay: Duration, position: Int) -> Bool {
  not report.is_canceled and carries(report, delay, position)
}

spec fn is_running(report: Report) -> Bool { not report.is_canceled and report.misfit is none }

// A report only takes back what an earlier one says if it's from another message, and wasn't
// measured before it.
spec fn can_lift(later: Report, earlier: Report) -> Bool {
  later.message_index != earlier.message_index and later.as_of >= earlier.as_of
}

// The report at `at` cancels the run, and no later word that it's running can lift that.
spec fn cancellation_stands(reports: [Report], at: Int, run: Run) -> Bool {
  report = reports.get(at) else return false
  report.run == run and report.is_canceled and every later, other in reports {
    if later > at and other.run == run and can_lift(other, report) { not is_running(other) }
  }
}

// The report at `at` skips the visit, and no later word that it's served can lift that.
spec fn skip_stands(reports: [Report], at: Int, run: Run, position: Int) -> Bool {
  report = reports.get(at) else return false
  report.run == run and report.marks.get(position) == :skipped and every later, other in reports {
    if later > at and other.run == run and can_lift(other, report) {
      other.marks.get(position) is none | some(:silent | :skipped)
    }
  }
}

// The report neither gives the visit a delay nor takes one away.
spec fn leaves_unsaid(report: Report, position: Int) -> Bool {
  not report.is_canceled and report.trip_delay is none and is_undisturbed(report, 0, position)
}

// The report at `at` speaks of the visit's time, and no cancellation has come and been lifted
// since. One that still stands is left out, as it only hides the time.
spec fn timing_stands(reports: [Report], at: Int, run: Run, position: Int) -> Bool {
  report = reports.get(at) else return false
  report.run == run
    and not leaves_unsaid(report, position)
    and not cancellation_stands(reports, at, run)
    and every later, other in reports {
      if later > at and other.run == run and other.is_canceled {
        cancellation_stands(reports, later, run)
      }
    }
}

// Of those reports, the one at `at` was measured last. In a tie, it came last.
spec fn is_newest(reports: [Report], at: Int, run: Run, position: Int) -> Bool {
  timing_stands(reports, at, run, position) and every other_at, other in reports {
    if timing_stands(reports, other_at, run, position) {
      (other.as_of, other_at) <= (reports[at].as_of, at)
    }
  }
}

// The visit would have this delay if it weren't stale, skipped or canceled.
pub spec fn is_last_delay(delay: Duration, reports: [Report], run: Run, position: Int) -> Bool {
  any at, report in reports {
    is_newest(reports, at, run, position) and gives(report, delay, position)
  }
}

// The reports are in the order they came. One from before `fresh_since` is stale.
pub fn status(reports: [Report], run: Run, position: Size, fresh_since: Moment) -> Status {
  // A prediction comes from a fresh report on this very run, and never from a later visit.
  claim if result is :predicted(delay) {
    any report in reports {
      report.run == run and report.as_of >= fresh_since and carries(report, delay, position)
    }
  }

  // Nobody is told to expect a bus that won't stop for them.
  claim every at in 0..reports.size {
    if cancellation_stands(reports, at, run) { result is :canceled(_) }
  }

  claim every at in 0..reports.size {
    if skip_stands(reports, at, run, position) { result is :skipped(_) | :canceled(_) }
  }

  // Nothing else in the message that says so can bring it back.
  claim every at, report in reports {
    if report.run == run
        and (report.is_canceled or report.marks.get(position) == :skipped)
        and reports[at..].all(
          other => other.run != run or other.message_index == report.message_index
        ) {
      result is :skipped(_) | :canceled(_)
    }
  }

  // Nobody is told to give up on one that's coming.
  claim if result is :canceled(as_of) {
    any at, report in reports {
      report.as_of == as_of and cancellation_stands(reports, at, run)
    }
  }

  claim if result is :skipped(as_of) {
    any at, report in reports {
      report.as_of == as_of and skip_stands(reports, at, run, position)
    }
  }

  // The newest word on the visit's time decides it, and its delay goes stale by its own age.
  claim every at, report in reports {
    if result is :scheduled | :stale(_) | :predicted(_) and is_newest(reports, at, run, position) {
      match result {
        :predicted(delay) => report.as_of >= fresh_since and gives(report, delay, position)
        :stale(as_of) => as_of == report.as_of
          and as_of < fresh_since
          and any delay: Duration { gives(report, delay, position) }
        else => every delay: Duration { not gives(report, delay, position) }
      }
    }
  }

  claim if reports.all(report => report.run != run or leaves_unsaid(report, position)) {
    result is :scheduled | :skipped(_)
  }

  if standing_since(reports, run, it => it.cancels()) is some(as_of) { return :canceled(as_of) }
  if standing_since(reports, run, it => it.skips(position)) is some(as_of) {
    return :skipped(as_of)
  }

  timed = reports[find_newest_timing(reports, run, position) else return :scheduled]
  :delayed(delay) = timed.timing(position) else return :scheduled
  if timed.as_of < fresh_since { :stale(timed.as_of) } else { :predicted(delay) }
}

// The delay that was last predicted for the visit, even if it's now stale, skipped or canceled.
pub fn last_delay(reports: [Report], run: Run, position: Size) -> Duration? {
  claim every delay: Duration {
    (result == delay) == is_last_delay(delay, reports, run, position)
  }

  timed = reports[try find_newest_timing(reports, run, position)]
  if timed.timing(position) is :delayed(delay) { delay } else { none }
}

// A live prediction isn't forgotten when the next news is a cancellation, or gives no time.
pub proof fn outlasts_bad_news(reports: [Report], run: Run, position: Size, fresh_since: Moment) {
  claim if reports.last() is some(news)
      and (news.is_canceled or leaves_unsaid(news, position))
      and status(reports[..reports.size - 1], run, position, fresh_since) is :predicted(delay) {
    is_last_delay(delay, reports, run, position)
  }
}

// Reports that say that the bus is running, or will stop, and so may lift earlier news. Two times
// stand for them all: the newest, and for news from that one's own message, the newest of any
// other.
type Denials { newest: Moment? = none, message_index: Size = 0, runner_up: Moment? = none }
  claim if @runner_up is some(other) { @newest is some(moment) and other <= moment }

fn Denials.add(edit self, report: Report) {
  claim every news: Report {
    @lifts(news) == ((old self).lifts(news) or can_lift(report, news))
  }

  if not is_since(@newest, report.as_of) {
    if report.message_index != @message_index { @runner_up = @newest }
    @newest = report.as_of
    @message_index = report.message_index
  } else if report.message_index != @message_index and not is_since(@runner_up, report.as_of) {
    @runner_up = report.as_of
  }
}

fn Denials.lifts(self, news: Report) -> Bool {
  is_since(if news.message_index == @message_index { @runner_up } else { @newest }, news.as_of)
}

fn is_since(measured: Moment?, since: Moment) -> Bool {
  measured is some(moment) and moment >= since
}

// The time of the last report that says that something is so, and hasn't been taken back. That
// takes a report that came in a later message, and wasn't measured earlier.
fn standing_since(reports: [Report], run: Run, says: fn(Report) -> Bool?) -> Moment? {
  claim match result {
    some(as_of) => any at, report in reports {
      report.as_of == as_of and stands(reports, at, run, says)
    }
    none => every at in 0..reports.size { not stands(reports, at, run, says) }
  }

  var denials = Denials {}
  for at, report in reverse reports {
    invariant every news in reports {
      denials.lifts(news) == any other in reports[at..] {
        other.run == run and says(other) == false and can_lift(other, news)
      }
    }

    if report.run != run { continue }
    is_so = says(report) else continue
    if not is_so { denials.add(report) } else if not denials.lifts(report) { return report.as_of }
  }

  none
}

spec fn stands(reports: [Report], at: Int, run: Run, says: fn(Report) -> Bool?) -> Bool {
  report = reports.get(at) else return false
  report.run == run and says(report) == true and every later, other in reports {
    if later > at and other.run == run and can_lift(other, report) { says(other) != false }
  }
}

fn find_newest_timing(reports: [Report], run: Run, position: Size) -> Size? {
  claim match result {
    some(at) => is_newest(reports, at, run, position)
    none => every at in 0..reports.size { not timing_stands(reports, at, run, position) }
  }

  var newest: Size? = none, denials = Denials {}
  for at, report in reverse reports {
    invariant every news in reports {
      denials.lifts(news) == any other in reports[at..] {
        other.run == run and is_running(other) and can_lift(other, news)
      }
    }

    invariant every later, other in reports {
      if later >= at and other.run == run and other.is_canceled {
        cancellation_stands(reports, later, run)
      }
    }

    invariant if newest is some(best) { best >= at and timing_stands(reports, best, run, position) }
    invariant every later, other in reports {
      if later >= at and timing_stands(reports, later, run, position) {
        newest is some(best) and (other.as_of, later) <= (reports[best].as_of, best)
      }
    }

    if report.run != run { continue }
    if report.cancels() == false { denials.add(report) }
    if report.is_canceled and not denials.lifts(report) { continue }

    is_outdated = newest is some(best) and reports[best].as_of >= report.as_of
    if not is_outdated and report.timing(position) is not :unsaid { newest = at }

    // This cancellation was lifted, and the delays that came before it don't come back.
    if report.is_canceled { break }
  }

  newest
}
