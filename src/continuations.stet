// Finds the rest of the window's last entry, if a rotation may have put it in the next file.
import ./logs { Log }
import ./window { Window }

// Lists the lines above the first stamp that follows the window. Several files may begin at that
// time, as copies do, and then each one's are listed.
pub fn list(edit logs: List<Log>, window: Window) {
  next = next_stamp(logs, window) else return
  for edit log in logs {
    if edit log.contents is :log(findings) and findings.first_stamp == next { findings.list_top() }
  }
}

// Returns none if the window has no last entry, or if one file shows where that ends.
fn next_stamp(logs: [Log], window: Window) -> Moment? {
  var has_entry = false, next: Moment? = none
  for log in logs {
    findings = log.findings() else continue
    if findings.period.first < window.to <= findings.period.last { return none }
    if findings.period_in_window is not none { has_entry = true }
    first = findings.first_stamp
    if first >= window.to { next = min(first, next else first) }
  }

  if has_entry { next } else { none }
}
