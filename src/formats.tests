import zone

fn exact(text: Str) -> Stamp { :exact(time.parse(text) else panic("not RFC 3339")) }

fn january_7(year: Int?, fraction: Duration = 0s) -> Stamp {
  :local(WallTime { year, month: 1, day: 7, since_midnight: 14h + 3m + 22s + fraction })
}

test "a stamp with a zone is a moment" {
  text = each(
    "2027-01-07T14:03:22Z",
    "2027-01-07T15:03:22+01:00 up",
    "2027-01-07 09:03:22-05",
    "2027-01-07 19:33:22 +0530",
    "2027-01-07 14:03:22 UTC [77] LOG",
    "2027-01-07 16:03:22 GMT+0200",
    "07/Jan/2027:06:03:22 -0800]",
  )

  expect read_calendar(text) == exact("2027-01-07T14:03:22Z")
}

test "a stamp with no zone is a wall time" {
  text = each(
    "2027-01-07 14:03:22",
    "2027/01/07 14:03:22 [error]",
    "2027-01-07  14:03:22",
    "2027-01-07 14:03:22 -12 degrees",
    "2027-01-07 14:03:22 -1234 left",
    "2027-01-07 14:03:22,200,GET",
    "07-Jan-2027 14:03:22 INFO",
    "07 Jan 2027 14:03:22 * Ready",
    "Jan 07 14:03:22 2027]",
  )

  expect read_calendar(text) == january_7(2027)
}

expect read_calendar("Jan  7 14:03:22 web1 sshd") == january_7(none)
expect read_calendar("Jan 7 14:03:22 1500 rows") == january_7(none)
expect read_calendar("E0107 14:03:22.250000 1 main.go") == january_7(none, 250ms)
expect read_calendar("2027-01-07 14:03:22,5 INFO") == january_7(2027, 500ms)
expect read_calendar("2027-01-07 14:03:22.000001999") == january_7(2027, 1us)
expect read_calendar("2016-12-31T23:59:60.5Z") == exact("2016-12-31T23:59:59.999999Z")

test "a message isn't taken for a stamp's PM or year" {
  expect read_calendar(each("2027-01-07 14:03:22 AM", "2027-01-07 14:03:22 PM")) == january_7(2027)
  expect read_calendar(each("2027-01-07 02:03:22 PMU", "2027-01-07 02:03:22 PM-12"))
    == read_calendar("2027-01-07 02:03:22")
  expect read_calendar("Thu Jan  7 14:03:22 " + each("2048 bytes", "20270 rows", "ERROR 2027"))
    is none
}

test "what isn't a time is refused" {
  text = each(
    "",
    "2027-01-07",
    "2027-01-07 14:03",
    "2027-02-29 14:03:22",
    "2027-13-07 14:03:22",
    "2027-01-07 24:00:00",
    "2027-01-07T4:03:22",
    "2027-01-07_4:03:22",
    "07/Jan/2027:4:03:22",
    "2027-01-07 4:3:22",
    "Jan 32 14:03:22",
    "Janus 7 14:03:22",
  )

  expect read_calendar(text) is none
}

test "an epoch's unit comes from its length" {
  text = each("1799330602.25 GET", "1799330602250", "1799330602250000,", "1799330602250000999")
  expect read_epoch(text) == exact("2027-01-07T14:03:22.250Z")
  expect read_epoch(each("", "179933060", "17993306022", "9799330602", "1799330602abc")) is none
}

test "what the library writes reads back" (seconds: u32, is_apache: Bool) {
  moment = Moment.from_seconds(seconds)
  kolkata = zone.parse_posix("IST-5:30") else panic("not a zone")
  text = kolkata.format(if is_apache { "%d/%b/%Y:%T %z" } else { "%FT%T%:z" }, moment)
  expect read_calendar(text) == :exact(moment)
}

test "a damaged stamp doesn't panic" (position: u8, new_byte: u8?) {
  text = each(
    "2027-01-07T15:03:22.5+01:00",
    "Jan  7 14:03:22 2027]",
    "Thu Jan  7 02:03:22 PM UTC 2027",
    "1799330602.25",
  )
  var damaged = copy text.bytes
  index = Int(position) % damaged.size
  if new_byte is some(byte) { damaged[index] = byte } else { damaged.truncate(index) }
  _ = read_calendar(damaged) else read_epoch(damaged)
}
