// Finds the rest of the window's last entry, if a rotation may have put it in the next file.
import ./logs { Log }
import ./window { Window }

// Lists the lines above the first stamp that follows the window. Several files may begin at that
// time, as copies do, and then each one's are listed.
pub fn list(edit logs: List<Log>, window: Window) {
  claim logs.size == (old logs).size
  claim every index, was in old logs {
    if goes_on_in(was, old logs, window) {
      gains_top(logs[index], was)
    } else {
      identical(logs[index], was)
    }
  }

  // Each range is still whole lines.
  claim every index, was in old logs {
    every contents: List<u8> {
      if was.is_aligned(contents) and was.is_top_aligned(contents) {
        logs[index].is_aligned(contents)
      }
    }
  }

  next = next_stamp(logs, window) else return
  for edit log in logs {
    if edit log.contents is :log(findings) and findings.first_stamp == next { findings.list_top() }
  }
}

// Returns none if the window has no last entry, or if one file shows where that ends.
fn next_stamp(logs: [Log], window: Window) -> Moment? {
  claim every log in logs {
    if log.contents is :log(findings) {
      (result == findings.first_stamp) == goes_on_in(log, logs, window)
    }
  }

  periods = logs.filter_map(log => log.findings()?.period)
  if periods.any(period => period.first < window.to <= period.last) { return none }
  if logs.all(log => log.findings()?.period_in_window is none) { return none }
  logs.filter_map(log => log.findings()?.first_stamp).filter(first => first >= window.to).min()
}

// The window has an entry, no file has entries on both sides of its end, and no file begins between
// that and this log's first stamp.
spec fn goes_on_in(log: Log, logs: [Log], window: Window) -> Bool {
  log.contents is :log(own)
    and own.first_stamp >= window.to
    and (any each in logs {
      each.contents is :log(other) and other.period_in_window is not none
    })
    and every each in logs {
      if each.contents is :log(other) {
        (other.period.last < window.to or other.period.first >= window.to)
          and (other.first_stamp < window.to or other.first_stamp >= own.first_stamp)
      }
    }
}

// The log is what it was, but that it also lists any lines above its first stamp.
spec fn gains_top(log: Log, was: Log) -> Bool {
  log.contents is :log(now)
    and was.contents is :log(before)
    and identical(log, Log { ..was, contents: log.contents })
    and now.differs_only_in_range(before)
    and if before.step_back is none and before.text.start < before.first_stamp_at {
      now.range?.start == before.text.start
        and now.range?.end == (before.range?.end else before.first_stamp_at)
    } else {
      now.range == before.range
    }
}
