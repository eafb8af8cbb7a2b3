import ./helpers { at, berlin, moment, read_in_utc }

test "a stamp's PM, and the year and zone of the date command, aren't dropped" {
  var calendar = Calendar.new(berlin(), moment("2029-06-01T00:00:00Z"))
  line = each(
    "2027-01-07 03:03:22 PM down",
    "Thu Jan  7 15:03:22 2027 [pid 1] down",
    "Thu Jan  7 14:03:22 UTC 2027 down",
  )

  expect calendar.read(line) == Reading.of(at("14:03:22"))
}

test "a stamp with a year names the moment that was written, whenever its file last changed" (
  written: u32,
  modified: u32,
) {
  pattern = each(
    "%F %T",
    "%F %I:%M:%S %p",
    "%F %I:%M:%S.000 %p %z",
    "%d-%b-%Y %I:%M:%S %p",
    "%a %d %b %Y %I:%M:%S %p UTC",
    "%a %b %e %T %Y",
    "%a %b %d %T.000000 %Y",
    "%a %b %e %T %Z %Y",
    "%a %b %e %T %z %Y",
    "%a %b %e %T UTC %Y",
    "%a %b %e %I:%M:%S %p UTC %Y",
  )

  kolkata = zone.parse_posix("IST-5:30") else panic("not a zone")
  writer = if pattern.contains("UTC") { zone.Zone.new_utc() } else { kolkata }
  line = writer.format(pattern, Moment.from_seconds(written)) + each("", " up", ": 2048 bytes")
  var calendar = Calendar.new(kolkata, Moment.from_seconds(modified))
  expect calendar.read(line) == Reading.of(Moment.from_seconds(written))
}

test "after any date and spaces, an hour means the same without its zero" (written: u32) {
  (date, rest) = each(
    ("%F", "%T"),
    ("%Y/%m/%d", "%T.250 -0500"),
    ("%F", "%I:%M:%S %p"),
    ("%d-%b-%Y", "%T"),
    ("%d %b %Y", "%T"),
    ("%b %e", "%T"),
    ("%a %b %e", "%T %Y"),
    ("E%m%d", "%T.000000"),
  )

  (utc, when) = (zone.Zone.new_utc(), Moment.from_seconds(written))
  (day, clock) = (utc.format(date, when), utc.format(rest, when))
  padded = read_in_utc("{day} {clock} up", when) else panic("not a stamp")
  spaces = if clock.starts_with("0") { each(" ", "  ", "   ") } else { " " }
  expect read_in_utc("{day}{spaces}{clock.trim_prefix("0")} up", when) == padded
}

test "a stamp with no year is the latest such day before the file's last change" {
  modified = moment("2027-01-02T10:00:00Z")
  expect read_in_utc("Dec 31 23:59:59 a", modified) == Reading.of(moment("2026-12-31T23:59:59Z"))
  expect read_in_utc("Jan  1 00:00:00 a", modified) == Reading.of(moment("2027-01-01T00:00:00Z"))
  expect read_in_utc("Jan  3 00:00:00 a", modified) == Reading.of(moment("2027-01-03T00:00:00Z"))
  expect read_in_utc("Feb 29 00:00:00 a", modified) == Reading.of(moment("2024-02-29T00:00:00Z"))
}

test "a stamp with no zone is local, and has two readings in the repeated hour" {
  var calendar = Calendar.new(berlin(), at("18:00:00"))
  expect calendar.read("2027-01-07 15:03:22") == Reading.of(at("14:03:22"))
  expect calendar.read("2027-01-07 15:03:23") == Reading.of(at("14:03:23"))
  expect calendar.read("2026-10-25 02:30:05")
    == Reading { earlier: moment("2026-10-25T00:30:05Z"), later: moment("2026-10-25T01:30:05Z") }
}

test "no line panics" (line: List<u8>, seconds: Int) {
  modified = Moment.checked_from_seconds(seconds) else at("18:00:00")
  var calendar = Calendar.new(zone.Zone.new_utc(), modified)
  _ = calendar.read(line)
  _ = calendar.read(concat([each("Jan  7 14:03:22", `{"`, `a="`), line]))
}
