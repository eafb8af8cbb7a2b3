// Spans of time, and the minutes of one for which there's no line.
import time
import zone

// `from` is inside the window, and `to` isn't.
pub data Window { from: Moment, to: Moment }

pub fn Window.has(self, moment: Moment) -> Bool { @from <= moment < @to }

// Minutes are the clock's, counted from 1970.
pub fn minute_of(moment: Moment) -> Int { moment.micros().floor_div(60_000_000) }

fn start_of(minute: Int) -> Moment { Moment.from_seconds(minute * 60) }

// Returns the stretches of the window whose minutes aren't in `covered`. A minute that hasn't ended
// by `now` may still get its lines, so it's no gap.
pub fn Window.gaps(self, covered: Set<Int>, now: Moment) -> List<Window> {
  // A moment is in a gap exactly if it's in the window, and its minute has ended with no line.
  claim every moment: Moment {
    (any gap in result { gap.has(moment) })
      == (@has(moment)
        and not covered.has(minute_of(moment))
        and minute_of(moment) < minute_of(now))
  }

  if @from >= @to { return [] }
  end = min(minute_of(@to - 1us) + 1, minute_of(now))
  minutes = covered.keys().sorted()
  runs = missing_runs(minutes, minute_of(@from), end)
  gaps = runs.map(run => @part_in(run))
  prove every moment: Moment {
    (any gap in gaps { gap.has(moment) }) == (@has(moment) and includes(runs, minute_of(moment)))
  }

  gaps
}

fn Window.part_in(self, run: Run) -> Window {
  claim every moment: Moment {
    result.has(moment) == (@has(moment) and run.first <= minute_of(moment) < run.end)
  }

  Window { from: max(start_of(run.first), @from), to: min(start_of(run.end), @to) }
}

data Run { first: Int, end: Int }

spec fn includes(runs: [Run], minute: Int) -> Bool {
  any run in runs { run.first <= minute < run.end }
}

fn missing_runs(covered: [Int], first: Int, end: Int) -> List<Run> {
  require covered.is_sorted()

  // The runs hold every minute from `first` to `end` that has no line, and no other minute.
  claim every minute: Int {
    includes(result, minute) == (first <= minute < end and not covered.has(minute))
  }

  var runs = List<Run>(), next = first
  for done, minute in covered {
    invariant next == first or (first < next <= end and covered[..done].has(next - 1))
    invariant every seen in covered[..done] { seen < next or seen >= end }
    invariant every other: Int {
      includes(runs, other) == (first <= other < next and not covered.has(other))
    }

    if next <= minute < end {
      if next < minute { runs.push(Run { first: next, end: minute }) }
      next = minute + 1
    }
  }

  if next < end { runs.push(Run { first: next, end }) }
  runs
}

pub type Edge = start | end

// Reads an edge of the window as the user wrote it: a date and time, a time today, or how long ago.
// If the clocks showed that time twice, the window takes in both.
pub fn parse_edge(text: Str, edge: Edge, local: zone.Zone, now: Moment) -> Moment? {
  moment = try parse_moment(text, edge, local, now)
  is_printable = time.min_millis <= moment.ms() <= time.max_millis
  if is_printable { moment } else { none }
}

fn parse_moment(text: Str, edge: Edge, local: zone.Zone, now: Moment) -> Moment? {
  if time.parse_duration(text) is some(ago) {
    return if ago >= 0s { now - ago } else { none }
  }

  parsed =
    try (zone.parse_iso8601(text) else zone.parse_iso8601("{local.to_local(now).date}T{text}"))
  match parsed.moment_in(local) {
    :unique(moment) => moment
    :ambiguous(earlier, later) | :skipped(earlier, later) => {
      if edge is :start { earlier } else { later }
    }
  }
}
