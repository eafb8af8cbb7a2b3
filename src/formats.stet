// The ways that logs spell a time.
import time

// A timestamp as it's written. One with no zone needs more facts before it names a moment.
pub type Stamp = exact(Moment) | local(WallTime)

// Syslog and glog leave out the year.
pub data WallTime { year: Int?, month: Int, day: Int, since_midnight: Duration }

const digits = ascii_set_where(c => c is '0'..='9')
const spaces = ascii_set(" ")
const capitals = ascii_set_where(c => c is 'A'..='Z')
const weekdays: List<Text> = ["Mon ", "Tue ", "Wed ", "Thu ", "Fri ", "Sat ", "Sun "]

// Reads a date and a time of day from the start of `text`.
pub fn read_calendar(text: [u8]) -> Stamp? {
  first = try text.first()
  if first.is_digit() { return read_year_first(text) else read_day_first(text) }
  read_month_first(text) else read_glog(text) else read_ctime(text)
}

// Reads seconds since 1970, or their thousandths, millionths or billionths. Only the years 2001 to
// 2064 are taken, so that few other numbers pass for a time.
pub fn read_epoch(text: [u8]) -> Stamp? {
  size = text.skip(0, digits)
  if size is not 10 | 13 | 16 | 19 or text[0] is not '1' | '2' { return none }
  if text.get(size) is some(next) and next.is_letter() { return none }

  var cursor = Cursor { text }
  seconds = try cursor.number(10)
  fraction = if size == 10 { cursor.optional_fraction() } else { cursor.fraction() }
  :exact((try Moment.checked_from_seconds(seconds)) + fraction)
}

// 2027-01-07T14:03:22.123Z, 2027-01-07 14:03:22,123 or 2027/01/07 14:03:22
fn read_year_first(text: [u8]) -> Stamp? {
  var cursor = Cursor { text }
  year = try cursor.number(4)
  _ = try cursor.one_of("-/")
  month = try cursor.number(2)
  _ = try cursor.one_of("-/")
  day = try cursor.number(2)
  _ = try cursor.one_of("T _")
  cursor.skip_spaces()
  since_midnight = try cursor.time_on_either_clock()
  stamp(WallTime { year, month, day, since_midnight }, cursor.offset())
}

// 07/Jan/2027:14:03:22 +0100, 07-Jan-2027 14:03:22 or 07 Jan 2027 14:03:22.123
fn read_day_first(text: [u8]) -> Stamp? {
  var cursor = Cursor { text }
  day = try cursor.number(2)
  _ = try cursor.one_of("/- ")
  month = try cursor.month()
  _ = try cursor.one_of("/- ")
  year = try cursor.number(4)
  _ = try cursor.one_of(": ")
  since_midnight = try cursor.time_on_either_clock()
  stamp(WallTime { year, month, day, since_midnight }, cursor.offset())
}

// Jan  7 14:03:22, or Jan 07 14:03:22.123456 2027]. A year only counts before a bracket or the
// line's end, since a message may begin with a number.
fn read_month_first(text: [u8]) -> Stamp? {
  var cursor = Cursor { text }
  (month, day) = try cursor.month_and_day()
  since_midnight = try cursor.time_of_day()

  cursor.skip_spaces()
  number = cursor.number(4)
  year = if cursor.peek() is none | some(']' | '\r') { number } else { none }
  stamp(WallTime { year, month, day, since_midnight }, none)
}

// Thu Jan  7 14:03:22 2027, or Thu Jan  7 02:03:22 PM UTC 2027. The weekday has to fit the year,
// since a stamp may have none, and a message may begin with a number.
fn read_ctime(text: [u8]) -> Stamp? {
  weekday = 1 + (try weekdays.find_where(name => text.starts_with(name)))
  var cursor = Cursor { text: text[4..] }
  (month, day) = try cursor.month_and_day()
  since_midnight = try cursor.time_on_either_clock()
  offset = cursor.offset()
  cursor.skip_zone_name()
  year = try cursor.number(4)
  fits = year is 1970..=2199 and time.Date.of(year, month, day)?.weekday() == weekday
  if not fits or cursor.number(1) is not none { return none }
  stamp(WallTime { year, month, day, since_midnight }, offset)
}

// I0107 14:03:22.123456, where the letter is the severity.
fn read_glog(text: [u8]) -> Stamp? {
  var cursor = Cursor { text }
  _ = try cursor.one_of("IWEF")
  month = try cursor.number(2)
  day = try cursor.number(2)
  _ = try cursor.one_of(" ")
  stamp(WallTime { year: none, month, day, since_midnight: try cursor.time_of_day() }, none)
}

// Returns none for a date that the calendar doesn't have.
fn stamp(wall: WallTime, offset: Duration?) -> Stamp? {
  a_leap_year = 2000
  date = try time.Date.of(wall.year else a_leap_year, wall.month, wall.day)
  ahead = offset else return :local(wall)
  :exact(date.start_of_day() + wall.since_midnight - ahead)
}

type Cursor { text: [u8], at: Size = 0 } where at <= text.size

fn Cursor.peek(self) -> u8? { @text.get(@at) }

fn Cursor.skip_spaces(edit self) { @at = @text.skip(@at, spaces) }

fn Cursor.one_of(edit self, choices: [u8]) -> u8? {
  byte = try @peek()
  if not choices.any(choice => choice == byte) { return none }
  @at += 1
  byte
}

// Reads exactly `count` digits, or else nothing.
fn Cursor.number(edit self, count: Size) -> Int? {
  var value = 0
  for byte in try @text.slice(@at, @at + count) {
    if not byte.is_digit() { return none }
    value = value * 10 + Int(byte - '0')
  }

  @at += count
  value
}

fn Cursor.month(edit self) -> Int? {
  name = try @text.slice(@at, @at + 3)
  index = try time.month_names.find_where(month => name.equals_no_case_ascii(month.bytes[..3]))
  @at += 3
  index + 1
}

// Reads the space after them too.
fn Cursor.month_and_day(edit self) -> (Int, Int)? {
  month = try @month()
  @skip_spaces()
  day = try (@number(2) else @number(1))
  _ = try @one_of(" ")
  (month, day)
}

// Reads a time of day, and its AM or PM if it has one.
fn Cursor.time_on_either_clock(edit self) -> Duration? {
  written = try @time_of_day()
  rest = @text[@at..]
  is_pm = rest.starts_with(" PM")
  if not is_pm and not rest.starts_with(" AM") { return written }
  starts_word =
    rest.get(3) is some(next) and (next.is_letter() or next.is_digit() or next is '-' | '_')
  if starts_word or not (1h <= written < 13h) { return written }

  @at += 3
  in_morning = if written >= 12h { written - 12h } else { written }
  if is_pm { in_morning + 12h } else { in_morning }
}

// A leap second counts as the last instant of its minute, so that it stays in order.
fn Cursor.time_of_day(edit self) -> Duration? {
  hour = try @hour()
  _ = try @one_of(":")
  minute = try @number(2)
  _ = try @one_of(":")
  second = try @number(2)
  if hour > 23 or minute > 59 or second > 60 { return none }
  1h * hour + 1m * minute + min(1s * second + @optional_fraction(), 1m - 1us)
}

// After spaces, an hour may have one digit.
fn Cursor.hour(edit self) -> Int? {
  if @number(2) is some(hour) { return hour }
  if not @text[..@at].ends_with(" ") { return none }
  @skip_spaces()
  @number(1)
}

// Digits between two commas are a column of a CSV line, and not a fraction.
fn Cursor.optional_fraction(edit self) -> Duration {
  separator = @peek() else return 0s
  if separator is not '.' | ',' { return 0s }
  end = @text.skip(@at + 1, digits)
  if separator == ',' and @text.get(end) is some(',') { return 0s }
  @at += 1
  @fraction()
}

// Reads the digits after a decimal point. Those below a microsecond are dropped.
fn Cursor.fraction(edit self) -> Duration {
  var micros = 0, place = 100_000
  while @number(1) is some(digit) {
    micros += digit * place
    place /= 10
  }

  1us * micros
}

// Returns how far the stamp's zone is ahead of UTC, if it says.
fn Cursor.offset(edit self) -> Duration? {
  if @peek() is some('Z') { return 0s }
  is_apart = @one_of(" ") is not none
  rest = @text[@at..]
  if rest.starts_with("UTC") or rest.starts_with("GMT") {
    @at += 3
    return @signed_offset(needs_minutes: false) else 0s
  }

  @signed_offset(needs_minutes: is_apart)
}

// A name such as CST stands for several zones, so the stamp is taken to be local.
fn Cursor.skip_zone_name(edit self) {
  max_letters = 4
  end = @text.skip(@at, capitals)
  if end - @at <= max_letters { @at = end }
  @skip_spaces()
}

// Only offsets that zones use are taken, since a message may begin with a negative number.
fn Cursor.signed_offset(edit self, needs_minutes: Bool) -> Duration? {
  sign = try @one_of("+-")
  hours = try @number(2)
  _ = @one_of(":")
  written_minutes = @number(2)
  if needs_minutes and written_minutes is none { return none }
  minutes = written_minutes else 0
  if hours > 14 or minutes is not 0 | 30 | 45 or @number(1) is not none { return none }
  size = 1h * hours + 1m * minutes
  if sign == '-' { -size } else { size }
}
