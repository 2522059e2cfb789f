// Decides what to expect of one visit, from the reports that stand. Nothing is stored for a visit:
// its delay is looked up from the visits before it, so there's no copy to get out of date.
import ./timetable { Run }

// What a report says about one visit.
pub type Mark =
  | silent
  | served  // The bus will stop, but no time is given.
  | skipped
  | delayed(Duration)
  | no_data

// A trip update that has been matched to the timetable. It has a mark for each visit of its trip.
pub data Report {
  entity_id: Text,
  run: Run,
  as_of: Moment,
  is_canceled: Bool = false,
  trip_delay: Duration? = none,  // Holds from the first visit until a mark overrides it.
  marks: List<Mark>,
}

pub type Status =
  | scheduled
  | stale(as_of: Moment)
  | predicted(delay: Duration)
  | skipped(as_of: Moment)
  | canceled(as_of: Moment)

// What a report says about when the bus makes a visit.
type Timing = unsaid | unknown | delayed(Duration)

fn Report.timing(self, position: Size) -> Timing {
  if @is_canceled { return :unknown }

  match @marks.first_items(position + 1).last_where(mark => mark is :delayed(_) | :no_data) {
    some(:delayed(delay)) => :delayed(delay)
    some(_) => :unknown
    none => if @trip_delay is some(delay) { :delayed(delay) } else { :unsaid }
  }
}

fn Report.mentions(self, position: Size) -> Bool {
  @marks.get(position) is some(mark) and mark is not :silent
}

// No mark from `first` through `last` replaces a delay.
spec fn is_undisturbed(report: Report, first: Int, last: Int) -> Bool {
  every at, mark in report.marks {
    if first <= at <= last { mark is :silent | :served | :skipped }
  }
}

// The report gives this delay at the visit or before it, and nothing overrides it on the way.
pub spec fn carries(report: Report, delay: Duration, position: Int) -> Bool {
  (report.trip_delay == delay and is_undisturbed(report, 0, position))
    or any at, mark in report.marks {
      at <= position and mark == :delayed(delay) and is_undisturbed(report, at + 1, position)
    }
}

// A cancellation gives no delay, whatever comes with it.
spec fn gives(report: Report, delay: Duration, position: Int) -> Bool {
  not report.is_canceled and carries(report, delay, position)
}

// A report skips the visit, and no later one says that it's served.
pub spec fn is_skipped(reports: [Report], run: Run, position: Int) -> Bool {
  any at, report in reports {
    report.run == run
      and report.marks.get(position) == :skipped
      and every later in at + 1..reports.size {
        reports[later].run != run
          or reports[later].marks.get(position) is none | some(:silent | :skipped)
      }
  }
}

// The report neither gives the visit a delay nor takes one away.
spec fn leaves_unsaid(report: Report, position: Int) -> Bool {
  not report.is_canceled and report.trip_delay is none and is_undisturbed(report, 0, position)
}

// No report on the run from `first` onward has anything to say about the visit's time.
spec fn is_unsaid_from(reports: [Report], first: Int, run: Run, position: Int) -> Bool {
  every at, report in reports {
    if at >= first and report.run == run { leaves_unsaid(report, position) }
  }
}

// The reports are in the order they came. One from before `fresh_since` is stale.
pub fn status(reports: [Report], run: Run, position: Size, fresh_since: Moment) -> Status {
  // A prediction comes from a fresh report on this very run, and never from a later visit.
  claim if result is :predicted(delay) {
    any report in reports {
      report.run == run and report.as_of >= fresh_since and carries(report, delay, position)
    }
  }

  // Whatever the latest report on the run says about the visit is what's shown, except that a
  // delay passes over a visit that's still skipped.
  claim match reports.last_where(report => report.run == run) {
    none => result == :scheduled
    some(last) if last.is_canceled => result == :canceled(last.as_of)
    some(last) if last.marks.get(position) == :skipped => result == :skipped(last.as_of)
    some(last) => every delay: Duration {
      if carries(last, delay, position) and not is_skipped(reports, run, position) {
        result == if last.as_of >= fresh_since { :predicted(delay) } else { :stale(last.as_of) }
      }
    }
  }

  // Where later reports say nothing of the visit's time, the last one that does still decides it,
  // and its delay goes stale by its own age.
  claim every at, report in reports {
    if result is :scheduled | :stale(_) | :predicted(_)
        and report.run == run
        and not leaves_unsaid(report, position)
        and is_unsaid_from(reports, at + 1, run, position) {
      match result {
        :predicted(delay) => report.as_of >= fresh_since and gives(report, delay, position)
        :stale(as_of) => as_of == report.as_of
          and as_of < fresh_since
          and any delay: Duration { gives(report, delay, position) }
        else => every delay: Duration { not gives(report, delay, position) }
      }
    }
  }

  claim if is_unsaid_from(reports, 0, run, position) { result is :scheduled | :skipped(_) }

  // Nobody is told to expect a bus that will skip them, or to give up on one that's coming.
  claim if is_skipped(reports, run, position) { result is :skipped(_) | :canceled(_) }
  claim if result is :skipped(_) { is_skipped(reports, run, position) }
  claim if result is :canceled(_) {
    reports.last_where(report => report.run == run)?.is_canceled == true
  }

  latest = reports.last_where(it => it.run == run) else return :scheduled
  if latest.is_canceled { return :canceled(latest.as_of) }

  if reports.last_where(it => it.run == run and it.mentions(position)) is some(mention) {
    if mention.marks[position] is :skipped { return :skipped(mention.as_of) }
  }

  timed = reports.last_where(it => it.run == run and it.timing(position) is not :unsaid)
    else return :scheduled
  :delayed(delay) = timed.timing(position) else return :scheduled
  if timed.as_of < fresh_since { :stale(timed.as_of) } else { :predicted(delay) }
}
