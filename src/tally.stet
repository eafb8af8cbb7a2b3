// What a file's stamped lines say about the window, and which lines needn't be read to know it.
import ./stamps { Reading }
import ./window { Window, minute_of }

// How far a stamp may be behind an earlier line's while the file still counts as in order.
pub type Jitter = Duration where it >= 0s, "can't be negative"

// The earliest and the latest of some lines' times.
pub data Period { first: Moment, last: Moment }

pub fn Period.start_only(self) -> Period { Period { first: @first, last: @first } }

pub fn Period.end_only(self) -> Period { Period { first: @last, last: @last } }

fn Period.including(self, moment: Moment) -> Period {
  Period { first: min(@first, moment), last: max(@last, moment) }
}

// The bytes from the first line in the window to the end of the last one's entry. `end` is none
// until a later entry has begun.
pub data Match { start: Size, end: Size?, period: Period }

// The lines from `at` up to `end`, which the search has looked at but hasn't added yet.
pub data Sample { at: Size, end: Size, latest: Moment, is_ambiguous: Bool }

// Takes stamped lines in the order of their offsets.
pub type Tally {
  pub readonly window: Window,
  pub readonly jitter: Jitter,
  pub readonly period: Period? = none,
  pub readonly found: Match? = none,
  pub readonly minutes: Set<Int> = Set(),  // those with a line in the window
  pub readonly largest_step_back: Duration = 0s,
  is_in_repeated_hour: Bool = false,
}

pub fn Tally.new(window: Window, jitter: Jitter) -> Tally { Tally { window, jitter } }

pub fn Tally.is_out_of_order(self) -> Bool { @largest_step_back > @jitter }

// A line with two readings is matched if either is in the window, since the guess may be wrong.
pub fn Tally.add(edit self, at: Size, reading: Reading) {
  // A line in the window opens the match or extends it, and its minute is counted.
  claim if @window.has(reading.earlier) or @window.has(reading.later) {
    @found is some(found) and found.end is none and found.start == ((old @found)?.start else at)
  } else {
    @found == (old @found).map(found => Match { ..found, end: found.end else at })
  }

  // No minute is forgotten, and none is counted without a line.
  claim if not reading.is_ambiguous() {
    every minute: Int {
      @minutes.has(minute)
        == ((old @minutes).has(minute)
          or (@window.has(reading.earlier) and minute == minute_of(reading.earlier)))
    }
  }

  // Each line is judged against the latest of all those before it.
  claim if not reading.is_ambiguous() {
    @period?.last == max((old @period)?.last else reading.earlier, reading.earlier)
  }

  // Disorder is noticed, and is never forgotten.
  claim if not reading.is_ambiguous() {
    @is_out_of_order()
      == ((old self).is_out_of_order()
        or (old @period is some(period) and period.last - reading.earlier > @jitter))
  }

  moment = @likelier(reading)
  if @period is some(period) {
    @largest_step_back = max(@largest_step_back, period.last - moment)
  }

  @period = @period?.including(moment) else Period { first: moment, last: moment }
  @is_in_repeated_hour = reading.is_ambiguous()

  if @window.has(moment) {
    @minutes.add(minute_of(moment))
    @include(at, moment)
  } else if @window.has(reading.earlier) {
    @include(at, reading.earlier)
  } else if @window.has(reading.later) {
    @include(at, reading.later)
  } else if @found is some(found) and found.end is none {
    @found = Match { ..found, end: at }
  }
}

// The clocks have gone back if the earlier reading would be well behind the lines before it.
fn Tally.likelier(self, reading: Reading) -> Moment {
  period = @period else return reading.earlier
  if period.last - reading.earlier > max(@jitter, 1m) { reading.later } else { reading.earlier }
}

fn Tally.include(edit self, at: Size, moment: Moment) {
  @found = match @found {
    some(found) => Match { start: found.start, end: none, period: found.period.including(moment) }
    none => Match { start: at, end: none, period: Period { first: moment, last: moment } }
  }
}

// Returns whether the lines between the last one added and the sample can go unread. If the file is
// in order, they then hold neither an edge of the window nor a minute that would be missed.
pub fn Tally.can_skip_to(self, sample: Sample) -> Bool {
  // A skipped line that's in the window lies between two others that are, and shares its minute
  // with one that's read.
  claim if result {
    @period is some(period) and every skipped: Moment {
      if period.last - @jitter <= skipped <= sample.latest + @jitter and @window.has(skipped) {
        @found is not none
          and @window.has(sample.latest)
          and (@minutes.has(minute_of(skipped)) or minute_of(skipped) == minute_of(sample.latest))
      }
    }
  }

  period = @period else return false
  if @is_in_repeated_hour or sample.is_ambiguous { return false }
  earliest = max(period.last - @jitter, @window.from)
  latest = min(sample.latest + @jitter, @window.to - 1us)
  if earliest > latest { return true }
  if @found is none or not @window.has(sample.latest) { return false }

  for minute in minute_of(earliest)..minute_of(latest) + 1 {
    invariant every done in minute_of(earliest)..minute {
      done == minute_of(sample.latest) or @minutes.has(done)
    }

    if minute != minute_of(sample.latest) and not @minutes.has(minute) { return false }
  }

  true
}
