// Follows one file through the hour that clocks repeat, in which a local time has two readings.
import ./dating { Reading }
import ./window { Window, minute_of }

// A file that runs through that hour steps back once, and that tells its two passes apart. One that
// begins in it and never steps back may be in either pass, so its lines count for both.
pub type RepeatedHour {
  pub readonly has_last_line: Bool = false,
  // While the file may be in either pass of the hour that it begins in, its latest line there.
  opening: Reading? = none,
  // The window's minutes that those lines cover by their later readings.
  pub readonly extra_minutes: Set<Int> = Set(),
}

pub fn RepeatedHour.new() -> RepeatedHour { RepeatedHour {} }

// Takes the file's next line, and returns the likelier of its readings. `latest` is the latest time
// of the lines above it.
pub fn RepeatedHour.place(
  edit self,
  line: Reading,
  latest: Moment?,
  window: Window,
  jitter: Duration,
) -> Moment {
  @has_last_line = line.is_ambiguous()
  if not line.is_ambiguous() { return line.earlier }
  @follow_opening(line, latest, window, jitter)

  // The clocks have gone back if the earlier reading would be well behind the lines above.
  has_gone_back = latest is some(above) and above - line.earlier > max(jitter, 1m)
  if has_gone_back { line.later } else { line.earlier }
}

fn RepeatedHour.follow_opening(
  edit self,
  line: Reading,
  latest: Moment?,
  window: Window,
  jitter: Duration,
) {
  is_first_line = latest is none
  if is_first_line { @opening = line }
  opening = @opening else return

  // A file may last until the clocks go back in another year, which says nothing of this one.
  is_same_hour = line.earlier < opening.later and opening.earlier < line.later
  if not is_same_hour { return }

  // If the whole file were in the second pass, no line would be behind those above it by its later
  // reading. So one that is shows that the file began in the first.
  latest_if_second_pass = max(opening.later, latest else line.later)
  if latest_if_second_pass - line.later > jitter {
    (@opening, @extra_minutes) = (none, Set())
    return
  }

  if line.later > opening.later { @opening = line }
  if window.has(line.later) { @extra_minutes.add(minute_of(line.later)) }
}
