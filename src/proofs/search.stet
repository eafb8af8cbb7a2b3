// What stays true of a search as it moves through a log.
part of search

// The search was sound `before` this call, and each read since has agreed with the log.
spec fn is_reading(before: Search, log: LogText) -> Bool {
  is_sound(before, log) and io.holds(before.lines.name(), log.contents)
}

// All that the search has noted is true of the log, in whatever order its lines are.
spec fn is_sound(state: Search, log: LogText) -> Bool {
  is_about(state, log)
    and log.is_boundary(state.at)
    and state.at <= log.size
    and has_true_match(state.tally, log, state.at)
    and (state.tally.period is none or state.at > log.start)
}

spec fn is_about(state: Search, log: LogText) -> Bool {
  state.lines.is_of(log.contents)
    and log.start == state.start
    and log.size == state.lines.size
    and identical(log.dating, state.calendar.dating)
    and state.tally.window == state.query.window
    and state.tally.jitter == state.query.jitter
}

// The match starts at a line in the window, and ends at a later stamped line.
spec fn has_true_match(tally: Tally, log: LogText, at: Int) -> Bool {
  found = tally.found else return true
  log.is_in(tally.window, found.start)
    and found.start < at
    and (found.end is not some(end) or (found.start < end < at and log.time_at(end) is not none))
}

spec fn is_true_sample(sample: Sample, log: LogText) -> Bool {
  log.is_boundary(sample.at) and log.is_boundary(sample.end) and sample.at < sample.end
}

// The samples lie between the search and the end, with the nearest last.
spec fn are_ahead(samples: [Sample], at: Int) -> Bool {
  (every sample in samples { at <= sample.at }) and every near in 0..samples.size {
    every far in 0..near { samples[near].end <= samples[far].at }
  }
}
