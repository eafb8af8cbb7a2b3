// Decides which timestamp in a line is the line's own, and which moment it names.
import time
import zone
import ./formats { Stamp, WallTime }

// A host, a level or a thread may come before the stamp. Any later, and it's part of the message.
const max_words_before = 3

const time_fields: List<Text> = [
  "time",
  "timestamp",
  "ts",
  "t",
  "@timestamp",
  "@t",
  "$date",
  "datetime",
  "asctime",
  "time_local",
  "time_iso8601",
]

const quotes_and_spaces = ascii_set("\" ")

// Returns none for a line that continues the entry above it, as those of a stack trace do.
pub fn find(line: [u8]) -> Stamp? {
  if line.starts_with("\t") or line.starts_with("  ") { return none }
  if line.starts_with("\{") {
    return in_field(line, '"', "\":") else among_first_words(line)
  }

  among_first_words(line) else leading_epoch(line) else in_field(line, ' ', "=") else labeled(line)
}

fn among_first_words(line: [u8]) -> Stamp? {
  var words = 0, previous: u8 = ' '
  for at, byte in line {
    if byte == ' ' and previous != ' ' { words += 1 }
    if words > max_words_before { break }
    starts_token = is_alphanumeric(byte) and not is_alphanumeric(previous)
    if starts_token and formats.read_calendar(line[at..]) is some(stamp) { return stamp }
    previous = byte
  }

  none
}

fn is_alphanumeric(byte: u8) -> Bool { byte.is_letter() or byte.is_digit() }

fn leading_epoch(line: [u8]) -> Stamp? { formats.read_epoch(line.strip_prefix("[") else line) }

// Finds the first time field, as in `"ts":1799330602` or `time=2027-01-07T14:03:22Z`.
fn in_field(line: [u8], before_name: u8, after_name: [u8]) -> Stamp? {
  var at = 0
  while line[at..].find_bytes(after_name) is some(distance) {
    name_end = at + distance
    (before, after) = line[at..name_end].cut_last(before_name)
    name = after else before
    at = name_end + after_name.size
    if time_fields.any(field => field.bytes == name) {
      value = line[line.skip(at, quotes_and_spaces)..]
      if (formats.read_calendar(value) else formats.read_epoch(value)) is some(stamp) {
        return stamp
      }
    }
  }

  none
}

// A web server's stamp may follow a list of proxies, and the audit log's is in parentheses.
fn labeled(line: [u8]) -> Stamp? {
  if line.cut_bytes("audit(") is (_, some(rest)) { return formats.read_epoch(rest) }
  rest = try line.cut('[').1
  if rest.get(2) is some('/') { formats.read_calendar(rest) } else { none }
}

// The moments that a stamp may name. They only differ in the hour that a zone's clocks repeat.
pub data Reading { earlier: Moment, later: Moment }

pub fn Reading.of(moment: Moment) -> Reading { Reading { earlier: moment, later: moment } }

pub fn Reading.is_ambiguous(self) -> Bool { @earlier != @later }

fn Reading.after(self, duration: Duration) -> Reading {
  Reading { earlier: @earlier + duration, later: @later + duration }
}

// What it takes to turn one file's stamps into moments.
pub type Dating {
  pub readonly zone: zone.Zone,
  // No line of the file is later than this. It gives the year to stamps that have none.
  horizon: time.Date,
}

// When a line was written. This is what claims mean by a line's time.
pub fn Dating.read(self, line: [u8]) -> Reading? {
  match try find(line) {
    :exact(moment) => Reading.of(moment)
    :local(wall) => (try @read_minute(minute_in(wall))).after(seconds_in(wall))
  }
}

pub type Calendar {
  pub readonly dating: Dating,
  // Neighboring lines share a minute, so the zone's rules are seldom consulted.
  latest_minute: (WallTime, Reading)? = none,
}
  claim @latest_minute is not some((wall, reading)) or @dating.read_minute(wall) == reading

// The two days allow for a writer in another zone, or with a fast clock.
pub fn Calendar.new(zone: zone.Zone, modified: Moment) -> Calendar {
  Calendar { dating: Dating { zone, horizon: time.date(modified + 48h) } }
}

pub fn Calendar.read(edit self, line: [u8]) -> Reading? {
  // A line's time doesn't depend on the lines that were read before it.
  claim result == @dating.read(line)

  match try find(line) {
    :exact(moment) => Reading.of(moment)
    :local(wall) => (try @read_minute(minute_in(wall))).after(seconds_in(wall))
  }
}

fn Calendar.read_minute(edit self, wall: WallTime) -> Reading? {
  if @latest_minute is some((known, reading)) and known == wall { return reading }
  reading = try @dating.read_minute(wall)
  @latest_minute = (wall, reading)
  reading
}

fn minute_in(wall: WallTime) -> WallTime {
  WallTime { ..wall, since_midnight: wall.since_midnight.round_down(1m) }
}

fn seconds_in(wall: WallTime) -> Duration { wall.since_midnight - minute_in(wall).since_midnight }

fn Dating.read_minute(self, wall: WallTime) -> Reading? {
  local = zone.LocalTime {
    date: try @date_of(wall),
    time: time.TimeOfDay.from_ms_since_midnight(wall.since_midnight.ms()),
  }

  match @zone.to_moment(local) {
    :unique(moment) | :skipped(_, moment) => Reading.of(moment)
    :ambiguous(earlier, later) => Reading { earlier, later }
  }
}

fn Dating.date_of(self, wall: WallTime) -> time.Date? {
  if wall.year is some(year) { return time.Date.of(year, wall.month, wall.day) }
  max_years_between_leap_days = 8
  for years_ago in 0..=max_years_between_leap_days {
    date = time.Date.of(@horizon.year - years_ago, wall.month, wall.day) else continue
    if not date.is_after(@horizon) { return date }
  }

  none
}
