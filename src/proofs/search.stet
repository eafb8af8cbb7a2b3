// What stays true of a search as it moves through a log.
part of search

// The search was sound `before` this call, and each read since has agreed with the log.
spec fn is_reading(before: Search, log: LogText) -> Bool {
  is_sound(before, log) and io.holds(before.lines.name(), log.contents)
}

// All that the search has noted is true of the log, in whatever order its lines are.
spec fn is_sound(state: Search, log: LogText) -> Bool {
  is_about(state, log)
    and log.is_boundary(state.at)
    and state.at <= log.size
    and has_true_match(state.tally, log, state.at)
    and has_true_times(state.tally, log, state.at)
    and has_true_first_stamp(state, log)
}

spec fn is_about(state: Search, log: LogText) -> Bool {
  state.lines.is_of(log.contents)
    and log.start == state.start
    and log.size == state.lines.size
    and identical(log.dating, state.calendar.dating)
    and state.tally.window == state.query.window
    and state.tally.jitter == state.query.jitter
}

// The match starts at a line in the window, and ends at a later stamped line.
spec fn has_true_match(tally: Tally, log: LogText, at: Int) -> Bool {
  found = tally.found else return true
  log.is_in(tally.window, found.start)
    and found.start < at
    and (found.end is not some(end) or (found.start < end < at and log.time_at(end) is not none))
}

// Each time, minute and step back comes from the lines before `at`.
spec fn has_true_times(tally: Tally, log: LogText, at: Int) -> Bool {
  (tally.period is not some(period)
      or (log.has_time(period.first, log.start, at) and log.has_time(period.last, log.start, at)))
    and (every minute in tally.counted_minutes { log.has_minute(tally.window, minute, at) })
    and (every minute in tally.repeated_hour.extra_minutes {
      log.has_minute(tally.window, minute, at)
    })
    and not (tally.is_out_of_order() and log.is_orderly(tally.jitter))
}

spec fn has_true_first_stamp(state: Search, log: LogText) -> Bool {
  match state.first_stamp {
    some((first, moment)) => state.tally.period is not none
      and log.time_at(first)?.earlier == moment
      and log.has_no_stamp(log.start, first)
    none => state.tally.period is none and log.has_no_stamp(log.start, state.at)
  }
}

spec fn covers(tally: Tally, at: Int) -> Bool {
  tally.found is some(found) and found.start <= at and (found.end is not some(end) or at < end)
}

// The tally has all that these lines could add to it, whether they were read or skipped.
spec fn accounts_for(tally: Tally, log: LogText, from: Int, to: Int) -> Bool {
  every at in from..to {
    (log.time_at(at) is none or tally.period is not none)
      and (not log.is_in(tally.window, at) or covers(tally, at))
      and (log.minute_at(tally.window, at) is not some(minute) or tally.counted_minutes.has(minute))
  }
}

// Nothing that the tally had for the lines before `at` has been lost.
spec fn extends(tally: Tally, before: Tally, at: Int) -> Bool {
  (before.period is none or tally.period is not none)
    and (every minute in before.counted_minutes { tally.counted_minutes.has(minute) })
    and (every tear in before.tears { tally.tears.has(tear) })
    and (before.found is not some(was)
      or (tally.found is some(found)
        and found.start == was.start
        and (found.end is not some(end) or end >= (was.end else at))))
}

// The match ends with an entry in the window.
spec fn is_tight(tally: Tally, log: LogText, at: Int) -> Bool {
  tally.found is not some(found) or log.is_in_up_to(tally.window, found.end else at)
}

spec fn is_complete(state: Search, log: LogText) -> Bool {
  accounts_for(state.tally, log, log.start, state.at) and is_tight(state.tally, log, state.at)
}

// Each line before `at` has been compared with those before it.
spec fn has_judged_all(tally: Tally, log: LogText, at: Int) -> Bool {
  (tally.is_out_of_order() or log.is_in_order(tally.jitter, at)) and match tally.period {
    some(period) => log.lies_between(period.first, period.last, at)
    none => log.has_no_stamp(log.start, at)
  }
}

// What reading each line from where it was `before` does to the search.
spec fn has_read_on(state: Search, before: Search, log: LogText) -> Bool {
  before.at <= state.at
    and extends(state.tally, before.tally, before.at)
    and accounts_for(state.tally, log, before.at, state.at)
    and (if is_tight(before.tally, log, before.at)
        or any at in before.at..state.at { log.is_in(state.tally.window, at) } {
          is_tight(state.tally, log, state.at)
        })
    and if log.is_unambiguous() and has_judged_all(before.tally, log, before.at) {
      has_judged_all(state.tally, log, state.at)
    }
}

// The tally has any tear below the entry at `above`, or is waiting for the next entry.
spec fn tracks(state: Search, log: LogText, above: Int) -> Bool {
  time = log.time_at(above) else return true
  (if log.has_no_stamp(above + 1, state.at) {
    state.tally.last_entry == time.earlier
      and (state.tally.has_zeros or lines.has_no_zero(log.contents, above, state.at))
  })
    and every below in above + 1..state.at {
      if log.tear_between(above, below) is some(tear) { state.tally.accounts_for(tear) }
    }
}

spec fn tracks_all(state: Search, log: LogText) -> Bool {
  every above in log.start..state.at { tracks(state, log, above) }
}

// Reading on tracks each new entry, and loses track of none.
spec fn has_tracked(state: Search, before: Search, log: LogText) -> Bool {
  if log.is_orderly(state.query.jitter) {
    every above in log.start..state.at {
      if above >= before.at or tracks(before, log, above) { tracks(state, log, above) }
    }
  }
}

spec fn is_true_sample(sample: Sample, log: LogText) -> Bool {
  log.time_at(sample.at) is not none
    and log.is_boundary(sample.end)
    and log.has_time(sample.latest, sample.at, sample.end)
}

// The samples lie between the search and the end, with the nearest last.
spec fn are_ahead(samples: [Sample], at: Int) -> Bool {
  (every sample in samples { at <= sample.at }) and every near in 0..samples.size {
    every far in 0..near { samples[near].end <= samples[far].at }
  }
}
