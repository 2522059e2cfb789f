// Decides what to expect of one visit, from the reports that stand. Nothing is stored for a visit:
// its delay is looked up from the visits before it, so there's no copy to get out of date.
import ./timetable { Run }

// What a report says about one visit.
pub type Mark =
  | silent
  | served  // The bus will stop, but no time is given.
  | skipped
  | delayed(Duration)
  | no_data

// A trip update that has been matched to the timetable. It has a mark for each visit of its trip.
pub data Report {
  entity_id: Text,
  run: Run,
  as_of: Moment,
  is_canceled: Bool = false,
  trip_delay: Duration? = none,  // Holds from the first visit until a mark overrides it.
  marks: List<Mark>,
}

pub type Status =
  | scheduled
  | stale(as_of: Moment)
  | predicted(delay: Duration)
  | skipped(as_of: Moment)
  | canceled(as_of: Moment)

// What a report says about when the bus makes a visit.
type Timing = unsaid | unknown | delayed(Duration)

fn Report.timing(self, position: Size) -> Timing {
  if @is_canceled { return :unknown }

  match @marks.first_items(position + 1).last_where(mark => mark is :delayed(_) | :no_data) {
    some(:delayed(delay)) => :delayed(delay)
    some(_) => :unknown
    none => if @trip_delay is some(delay) { :delayed(delay) } else { :unsaid }
  }
}

fn Report.mentions(self, position: Size) -> Bool {
  @marks.get(position) is some(mark) and mark is not :silent
}

// No mark from `first` through `last` replaces a delay.
spec fn is_undisturbed(report: Report, first: Int, last: Int) -> Bool {
  every at, mark in report.marks {
    if first <= at <= last { mark is :silent | :served | :skipped }
  }
}

// The report gives this delay at the visit or before it, and nothing overrides it on the way.
pub spec fn carries(report: Report, delay: Duration, position: Int) -> Bool {
  (report.trip_delay == delay and is_undisturbed(report, 0, position))
    or any at, mark in report.marks {
      at <= position and mark == :delayed(delay) and is_undisturbed(report, at + 1, position)
    }
}

// A cancellation gives no delay, whatever comes with it.
spec fn gives(report: Report, delay: Duration, position: Int) -> Bool {
  not report.is_canceled and carries(report, delay, position)
}

// The report at `at` cancels the run, and all later word that it's running was measured before it.
spec fn cancellation_stands(reports: [Report], at: Int, run: Run) -> Bool {
  report = reports.get(at) else return false
  report.run == run and report.is_canceled and every later, other in reports {
    if later > at and other.run == run and other.as_of >= report.as_of { other.is_canceled }
  }
}

// The report at `at` skips the visit, and all later word that it's served was measured before it.
spec fn skip_stands(reports: [Report], at: Int, run: Run, position: Int) -> Bool {
  report = reports.get(at) else return false
  report.run == run and report.marks.get(position) == :skipped and every later, other in reports {
    if later > at and other.run == run and other.as_of >= report.as_of {
      other.marks.get(position) is none | some(:silent | :skipped)
    }
  }
}

// The report neither gives the visit a delay nor takes one away.
spec fn leaves_unsaid(report: Report, position: Int) -> Bool {
  not report.is_canceled and report.trip_delay is none and is_undisturbed(report, 0, position)
}

// Of the reports that speak of the visit's time, the one at `at` was measured last. In a tie, it
// came last.
spec fn is_newest(reports: [Report], at: Int, run: Run, position: Int) -> Bool {
  report = reports.get(at) else return false
  report.run == run and not leaves_unsaid(report, position) and every other_at, other in reports {
    if other.run == run and not leaves_unsaid(other, position) {
      (other.as_of, other_at) <= (report.as_of, at)
    }
  }
}

// The reports are in the order they came. One from before `fresh_since` is stale.
pub fn status(reports: [Report], run: Run, position: Size, fresh_since: Moment) -> Status {
  // A prediction comes from a fresh report on this very run, and never from a later visit.
  claim if result is :predicted(delay) {
    any report in reports {
      report.run == run and report.as_of >= fresh_since and carries(report, delay, position)
    }
  }

  // Nobody is told to expect a bus that won't stop for them.
  claim every at in 0..reports.size {
    if cancellation_stands(reports, at, run) { result is :canceled(_) }
  }

  claim every at in 0..reports.size {
    if skip_stands(reports, at, run, position) { result is :skipped(_) | :canceled(_) }
  }

  // Nobody is told to give up on one that's coming.
  claim if result is :canceled(as_of) {
    any at, report in reports {
      report.as_of == as_of and cancellation_stands(reports, at, run)
    }
  }

  claim if result is :skipped(as_of) {
    any at, report in reports {
      report.as_of == as_of and skip_stands(reports, at, run, position)
    }
  }

  // The newest word on the visit's time decides it, and its delay goes stale by its own age.
  claim every at, report in reports {
    if result is :scheduled | :stale(_) | :predicted(_) and is_newest(reports, at, run, position) {
      match result {
        :predicted(delay) => report.as_of >= fresh_since and gives(report, delay, position)
        :stale(as_of) => as_of == report.as_of
          and as_of < fresh_since
          and any delay: Duration { gives(report, delay, position) }
        else => every delay: Duration { not gives(report, delay, position) }
      }
    }
  }

  claim if reports.all(report => report.run != run or leaves_unsaid(report, position)) {
    result is :scheduled | :skipped(_)
  }

  latest = reports.last_where(it => it.run == run) else return :scheduled
  if latest.is_canceled { return :canceled(latest.as_of) }

  if reports.last_where(it => it.run == run and it.mentions(position)) is some(mention) {
    if mention.marks[position] is :skipped { return :skipped(mention.as_of) }
  }

  timed = reports.last_where(it => it.run == run and it.timing(position) is not :unsaid)
    else return :scheduled
  :delayed(delay) = timed.timing(position) else return :scheduled
  if timed.as_of < fresh_since { :stale(timed.as_of) } else { :predicted(delay) }
}
