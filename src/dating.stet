// Turns a line's stamp into the moment that it names, given its file's zone and last change.
import time
import zone
import ./formats { WallTime }
import ./stamps

// The moments that a stamp may name. They only differ in the hour that a zone's clocks repeat.
pub data Reading { earlier: Moment, later: Moment }

pub fn Reading.of(moment: Moment) -> Reading { Reading { earlier: moment, later: moment } }

pub fn Reading.is_ambiguous(self) -> Bool { @earlier != @later }

fn Reading.after(self, duration: Duration) -> Reading {
  Reading { earlier: @earlier + duration, later: @later + duration }
}

// What it takes to turn one file's stamps into moments.
pub type Dating {
  pub readonly zone: zone.Zone,
  // No line of the file is later than this. It gives the year to stamps that have none.
  horizon: time.Date,
}

// When a line was written. This is what claims mean by a line's time, so it's kept apart from
// `Calendar.read`, which it checks.
pub fn Dating.read(self, line: [u8]) -> Reading? {
  match try stamps.find(line) {
    :exact(moment) => Reading.of(moment)
    :local(wall) => (try @read_minute(minute_in(wall))).after(seconds_in(wall))
  }
}

pub type Calendar {
  pub readonly dating: Dating,
  // Neighboring lines share a minute, so the zone's rules are seldom consulted.
  latest_minute: (WallTime, Reading)? = none,
}
  claim @latest_minute is not some((wall, reading)) or @dating.read_minute(wall) == reading

// The two days allow for a writer in another zone, or with a fast clock.
pub fn Calendar.new(zone: zone.Zone, modified: Moment) -> Calendar {
  Calendar { dating: Dating { zone, horizon: time.date(modified + 48h) } }
}

pub fn Calendar.read(edit self, line: [u8]) -> Reading? {
  // A line's time doesn't depend on the lines that were read before it.
  claim result == @dating.read(line)

  match try stamps.find(line) {
    :exact(moment) => Reading.of(moment)
    :local(wall) => (try @read_minute(minute_in(wall))).after(seconds_in(wall))
  }
}

fn Calendar.read_minute(edit self, wall: WallTime) -> Reading? {
  if @latest_minute is some((known, reading)) and known == wall { return reading }
  reading = try @dating.read_minute(wall)
  @latest_minute = (wall, reading)
  reading
}

fn minute_in(wall: WallTime) -> WallTime {
  WallTime { ..wall, since_midnight: wall.since_midnight.round_down(1m) }
}

fn seconds_in(wall: WallTime) -> Duration { wall.since_midnight - minute_in(wall).since_midnight }

fn Dating.read_minute(self, wall: WallTime) -> Reading? {
  local = zone.LocalTime {
    date: try @date_of(wall),
    time: time.TimeOfDay.from_ms_since_midnight(wall.since_midnight.ms()),
  }

  match @zone.to_moment(local) {
    :unique(moment) | :skipped(_, moment) => Reading.of(moment)
    :ambiguous(earlier, later) => Reading { earlier, later }
  }
}

fn Dating.date_of(self, wall: WallTime) -> time.Date? {
  if wall.year is some(year) { return time.Date.of(year, wall.month, wall.day) }
  max_years_between_leap_days = 8
  for years_ago in 0..=max_years_between_leap_days {
    date = time.Date.of(@horizon.year - years_ago, wall.month, wall.day) else continue
    if not date.is_after(@horizon) { return date }
  }

  none
}
