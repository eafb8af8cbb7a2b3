// What a file's stamped lines say about the window, and which lines needn't be read to know it.
import ./dating { Reading }
import ./repeated_hour { RepeatedHour }
import ./window { Window, minute_of }

// How far a stamp may be behind an earlier line's while the file still counts as in order.
pub type Jitter = Duration where it >= 0s, "can't be negative"

// The earliest and the latest of some lines' times.
pub data Period { first: Moment, last: Moment }

fn Period.of(moment: Moment) -> Period { Period { first: moment, last: moment } }

pub fn Period.start_only(self) -> Period { Period { first: @first, last: @first } }

pub fn Period.end_only(self) -> Period { Period { first: @last, last: @last } }

// The period begins before the window, and lasts until its end.
pub fn Period.spans(self, window: Window) -> Bool { @first < window.from and window.to <= @last }

fn Period.including(self, moment: Moment) -> Period {
  Period { first: min(@first, moment), last: max(@last, moment) }
}

// Each moment of the window that's in this period has its minute counted.
pub spec fn Period.has_no_gap(self, window: Window, minutes: Set<Int>) -> Bool {
  every moment: Moment {
    if @first <= moment <= @last and window.has(moment) { minutes.has(minute_of(moment)) }
  }
}

// The bytes from the first line in the window to the end of the last one's entry. `end` is none
// until a later entry has begun.
pub data Match { start: Size, end: Size?, period: Period }

// The lines from `at` up to `end`, which the search has looked at but hasn't added yet.
pub data Sample { at: Size, end: Size, latest: Moment, is_ambiguous: Bool }

// Takes stamped lines in the order of their offsets.
pub type Tally {
  pub readonly window: Window,
  pub readonly jitter: Jitter,
  pub readonly period: Period? = none,
  pub readonly found: Match? = none,
  // The window's minutes that have a line, by its likelier reading. No later line takes one away.
  // `covered_minutes` has the rest.
  pub readonly counted_minutes: Set<Int> = Set(),
  pub readonly largest_step_back: Duration = 0s,
  // The times of each two neighboring entries that have zeros between them, and may have a gap.
  pub readonly tears: List<Period> = [],
  pub readonly last_entry: Moment? = none,
  pub readonly has_zeros: Bool = false,  // since the last entry began
  pub readonly repeated_hour: RepeatedHour = RepeatedHour.new(),
}

pub fn Tally.new(window: Window, jitter: Jitter) -> Tally { Tally { window, jitter } }

pub fn Tally.is_out_of_order(self) -> Bool { @largest_step_back > @jitter }

// A line with two readings is matched if either is in the window, since the guess may be wrong.
pub fn Tally.add(edit self, at: Size, reading: Reading) {
  // A line in the window opens the match or extends it, and its minute is counted.
  claim if @window.has(reading.earlier) or @window.has(reading.later) {
    @found is some(found) and found.end is none and found.start == ((old @found)?.start else at)
  } else {
    @found == (old @found).map(found => Match { ..found, end: found.end else at })
  }

  // No minute is forgotten, and none is counted without a line.
  claim if not reading.is_ambiguous() {
    every minute: Int {
      @counted_minutes.has(minute)
        == ((old @counted_minutes).has(minute)
          or (@window.has(reading.earlier) and minute == minute_of(reading.earlier)))
    }
  }

  // Each line is judged against the latest of all those before it.
  claim if not reading.is_ambiguous() {
    @period?.last == max((old @period)?.last else reading.earlier, reading.earlier)
  }

  // Disorder is noticed, and is never forgotten.
  claim if not reading.is_ambiguous() {
    @is_out_of_order()
      == ((old self).is_out_of_order()
        or (old @period is some(period) and period.last - reading.earlier > @jitter))
  }

  // Zeros above this line make a tear, which is kept if it matters.
  claim every tear in old @tears { @tears.has(tear) }
  claim if not reading.is_ambiguous() {
    @last_entry == reading.earlier
      and if old @has_zeros and old @last_entry is some(above) {
        @accounts_for(Period {
          first: min(above, reading.earlier),
          last: max(above, reading.earlier),
        })
      }
  }

  moment = @repeated_hour.place(reading, @period?.last, @window, @jitter)
  if @period is some(period) {
    @largest_step_back = max(@largest_step_back, period.last - moment)
  }

  @period = @period?.including(moment) else Period.of(moment)

  if @window.has(moment) {
    @counted_minutes.add(minute_of(moment))
    @include(at, moment)
  } else if @window.has(reading.earlier) {
    @include(at, reading.earlier)
  } else if @window.has(reading.later) {
    @include(at, reading.later)
  } else if @found is some(found) and found.end is none {
    @found = Match { ..found, end: at }
  }

  if @has_zeros and @last_entry is some(above) { @add_tear(Period.of(above).including(moment)) }
  (@last_entry, @has_zeros) = (moment, false)
}

// All the minutes of the window that the file covers, if no more lines follow.
pub fn Tally.covered_minutes(self) -> Set<Int> {
  @counted_minutes.union(@repeated_hour.extra_minutes)
}

// Notes that the last line ended in zeros.
pub fn Tally.add_zeros(edit self) { @has_zeros = true }

// Some logs have a zero in every line, so a tear is only kept if it could change a gap's kind.
fn Tally.add_tear(edit self, tear: Period) {
  claim @accounts_for(tear)

  (earliest, latest) = (max(tear.first, @window.from), min(tear.last, @window.to - 1us))
  if earliest > latest or @is_out_of_order() { return }
  if any minute in minute_of(earliest)..minute_of(latest) + 1 { not @counted_minutes.has(minute) } {
    @tears.push(tear)
  }
}

pub spec fn Tally.accounts_for(self, tear: Period) -> Bool {
  @is_out_of_order() or @tears.has(tear) or tear.has_no_gap(@window, @counted_minutes)
}

fn Tally.include(edit self, at: Size, moment: Moment) {
  @found = match @found {
    some(found) => Match { start: found.start, end: none, period: found.period.including(moment) }
    none => Match { start: at, end: none, period: Period.of(moment) }
  }
}

// Returns whether the lines between the last one added and the sample can go unread. If the file is
// in order, they then hold neither an edge of the window nor a minute that would be missed.
pub fn Tally.can_skip_to(self, sample: Sample) -> Bool {
  // A skipped line that's in the window lies between two others that are, and shares its minute
  // with one that's read.
  claim if result {
    @period is some(period) and every skipped: Moment {
      if period.last - @jitter <= skipped <= sample.latest + @jitter and @window.has(skipped) {
        @found is not none
          and @window.has(sample.latest)
          and (@counted_minutes.has(minute_of(skipped))
            or minute_of(skipped) == minute_of(sample.latest))
      }
    }
  }

  period = @period else return false
  if @repeated_hour.has_last_line or sample.is_ambiguous { return false }
  earliest = max(period.last - @jitter, @window.from)
  latest = min(sample.latest + @jitter, @window.to - 1us)
  if earliest > latest { return true }
  if @found is none or not @window.has(sample.latest) { return false }

  for minute in minute_of(earliest)..minute_of(latest) + 1 {
    invariant every done in minute_of(earliest)..minute {
      done == minute_of(sample.latest) or @counted_minutes.has(done)
    }

    if minute != minute_of(sample.latest) and not @counted_minutes.has(minute) { return false }
  }

  true
}
