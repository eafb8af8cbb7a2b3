import io
import time
import zone
import ./dating { Calendar, Reading }

pub fn moment(text: Str) -> Moment { time.parse(text) else panic("not RFC 3339") }

// A time on the day of the tests' outage, such as "14:03:22".
pub fn at(time_of_day: Str) -> Moment { moment("2027-01-07T{time_of_day}Z") }

pub const berlin_rules = "CET-1CEST,M3.5.0,M10.5.0/3"

pub fn berlin() -> zone.Zone { zone.parse_posix(berlin_rules) else panic("not a zone") }

// A line of 26 bytes, written this many seconds after 14:00.
pub fn line_at(second: Int) -> Text { "{time.Timestamp.of(at("14:00:00") + 1s * second)} tick\n" }

// A line for each `step` seconds, from `first` up to `end`.
pub fn ticks(first: Int, end: Int, step: Int = 1) -> Text {
  var text = ""
  for index in 0..(end - first).ceil_div(step) { text.add(line_at(first + index * step)) }
  text
}

// Each line begins with a time on 2026-01-06, such as "14:00:00 ok\n".
pub fn dated(lines: [Str]) -> Text { lines.map(line => "2026-01-06 {line}").join("") }

// The time of a line, in a file that last changed at `modified`.
pub fn read_in_utc(line: Str, modified: Moment = at("18:00:00")) -> Reading? {
  var calendar = Calendar.new(zone.Zone.new_utc(), modified)
  calendar.read(line)
}

// Saves the file "log", and opens it.
pub fn file_of(contents: [u8]) -> io.File {
  io.save("log", contents)
  io.open("log")
}

pub fn zero_bytes(count: Size) -> List<u8> { List.filled(count, u8(0)) }
