import ./dating { Reading }
import ./helpers { at, read_in_utc }

// Each was written at 14:03:22.
const stamped_lines: List<Text> = [
  "2027-01-07 14:03:22 token expired at 2020-05-05 05:05:05",
  " INFO [main] 2027-01-07 14:03:22 started",
  "update-alternatives 2027-01-07 14:03:22: run",
  "<34>1 2027-01-07T14:03:22Z web1 su",
  "Jan  7 14:03:22 web1 kernel: audit(1500000000.000:1)",
  "[Thu Jan 07 14:03:22.000000 2027] [core:error]",
  "1234:M 07 Jan 2027 14:03:22.000 * Ready",
  `10.0.0.1 - ann [07/Jan/2027:15:03:22 +0100] "GET /?time=1500000000 HTTP/1.1" 200`,
  `10.0.0.1, 10.0.0.2, 10.0.0.3 - - [07/Jan/2027:14:03:22 +0000] "GET /"`,
  `level=info msg="cache is warm now" ts=2027-01-07T14:03:22Z`,
  `{"created":"2020-05-05T05:05:05Z", "time": "2027-01-07T14:03:22Z"}`,
  `{"log":"{\"time\":\"2020-05-05T05:05:05Z\"}\n","time":"2027-01-07T14:03:22Z"}`,
  `{"level":"info","ts":1799330602.000}`,
  `{"when":"2027-01-07T14:03:22Z"}`,
  `{"t":{"$date":"2027-01-07T14:03:22.000+00:00"},"attr":{"time":1500000000}}`,
  "host=web1 2027-01-07T14:03:22Z will run at time=2020-05-05T05:05:05Z",
  "INFO the cache is warm now ts=2027-01-07T14:03:22Z",
  "[1799330602] SERVICE ALERT",
  "type=SYSCALL msg=audit(1799330602.000:24): arch=c000003e",
]

test "a line's own stamp is found" {
  expect read_in_utc(each(stamped_lines)) == Reading.of(at("14:03:22"))
}

table Color | code: Str {
  red       | "31"
  dim       | "2"
  reset     | ""
  rgb       | "1;38;2;255;128;0"
}

test "colors don't change a line's time, wherever they are" (colors: [(u8, Color)]) {
  for plain in stamped_lines + ["\tat 2020-05-05 05:05:05"] {
    var line = copy plain
    for (position, color) in reverse colors.sorted_by(pair => min(Int(pair.0), plain.size)) {
      line.insert(min(Int(position), plain.size), "\u{1b}[{color.code}m")
    }

    expect read_in_utc(line) == read_in_utc(plain)
  }
}

test "a record's own time field outranks a time in its data" {
  line = each(
    `{"event":{"time":"2027-01-07T13:00:00Z"},"level":"error","time":"2027-01-07T14:03:22Z"}`,
    "level=warn since=2027-01-07T13:00:00Z time=2027-01-07T14:03:22Z",
  )

  expect read_in_utc(line) == Reading.of(at("14:03:22"))
}

// What a record may hold besides its time, as JSON and as logfmt. OTHER stands for some other time.
table Field  | json: Str                            | logfmt: Str {
  plain      | `"level":"warn"`                     | `level=warn`
  dated      | `"since":"OTHER"`                    | `since=OTHER`
  message    | `"msg":"to OTHER, time=OTHER"`       | `msg="to OTHER, time=OTHER"`
  escapes    | `"msg":"\"time\":\"OTHER\" \\"`      | `msg="a \" time=OTHER \\"`
  brackets   | `"msg":"}]{"`                        | `msg="}]{"`
  nested     | `"event":{"time":"OTHER"}`           | `event.time=OTHER`
  listed     | `"tries":[{"ts":1500000000},"time"]` | `tries=`
  not_a_time | `"t":12`                             | `t=12`
}

test "whatever else a record holds, and in whatever order, its time is its own field's" (
  before: [Field],
  after: [Field],
) {
  (own, other) = ("2027-01-07T14:03:22Z", "2020-05-05T05:05:05Z")
  json = before.map(field => field.json) + [`"time":"OWN"`] + after.map(field => field.json)
  logfmt = before.map(field => field.logfmt) + ["time=OWN"] + after.map(field => field.logfmt)
  line = each("\{{json.join(",")}}", "\{{json.join(", ")}}", logfmt.join(" "))
  expect read_in_utc(line.replace("OWN", own).replace("OTHER", other)) == Reading.of(at("14:03:22"))
}

// What a visitor may send, or a file may be named. Servers escape a quote.
table Forgery | text: Str {
  word        | "probe"
  space       | " "
  tab         | "\t"
  dash        | " - "
  quote       | `a=\"`
  bracket     | "["
  field       | " ts=1900000000 "
  epoch       | "1900000000"
  date        | "2020-05-05T05:05:05Z"
  syslog      | "May  5 5:05:05"
  request     | "10.0.0.9 - - [05/May/2020:05:05:05 +0000] "
  audit       | "audit(1900000000.000:1): "
}

// Each was written at 14:03:22, and TEXT is someone else's.
const lines_with_text: List<Text> = [
  `10.0.0.1 - - [07/Jan/2027:14:03:22 +0000] "GET /TEXT" 200 5 "TEXT"`,
  `shop:443 10.0.0.1 - - [07/Jan/2027:14:03:22 +0000] "GET /" 200 5 "-" "TEXT"`,
  `shop:443 10.0.0.1 - TEXT [07/Jan/2027:14:03:22 +0000] "GET /"`,
  `::1 - TEXT [07/Jan/2027:14:03:22 +0000] "GET /"`,
  `pc.example - TEXT [07/Jan/2027:14:03:22 +0000] "GET /"`,
  `[shop] 10.0.0.1 - "" [07/Jan/2027:14:03:22 +0000] "GET /" "TEXT"`,
  `10.0.0.1, 10.0.0.2 - - [07/Jan/2027:14:03:22 +0000] 200 "TEXT"`,
  `shop 443 tls 10.0.0.1 [07/Jan/2027:14:03:22 +0000] TEXT`,
  `[07/Jan/2027:14:03:22 +0000] 10.0.0.1 TEXT"GET /"`,
  `type=PATH msg=audit(1799330602.000:24): name="TEXT" inode=1`,
  `node=web1 type=USER_CMD msg=audit(1799330602.000:24): pid=1 msg='cwd=TEXT'`,
  `[ 12.345678] audit: type=1400 audit(1799330602.000:24): name="TEXT"`,
]

test "nothing that a visitor sends or a file is named changes its line's time" (pieces: [Forgery]) {
  text = pieces.map(piece => piece.text).join("")
  expect read_in_utc(each(lines_with_text).replace("TEXT", text)) == Reading.of(at("14:03:22"))
}

test "a visitor's text doesn't change the time of a line that quotes or passes on the visitor's" (
  pieces: [Forgery],
) {
  inner = each(lines_with_text).replace("TEXT", pieces.map(piece => piece.text).join(""))
  quoted = "\"{inner.replace(`\`, `\\`).replace(`"`, `\"`)}\""
  line = each(
    "Jan  7 15:00:00 web1 relay[7]: {inner}",
    "2027-01-07 15:00:00.000 - INFO - {inner}",
    "ERROR - 2027-01-07 15:00:00 --> {inner}",
    "1799334000 web1 relay said {inner}",
    "time=2027-01-07T15:00:00Z {inner}",
    "level=info msg={quoted} time=2027-01-07T15:00:00Z",
    "web-1 | level=info msg={quoted} time=2027-01-07T15:00:00Z",
    `{"msg":` + quoted + `,"time":"2027-01-07T15:00:00Z"}`,
  )

  expect read_in_utc(line) == Reading.of(at("15:00:00"))
}

test "a forged proxy, or a request that comes before its stamp, doesn't change a line's time" {
  line = each(
    `TEXT - - [07/Jan/2027:14:03:22 +0000] "GET /"`,
    `TEXT, 10.0.0.1, 10.0.0.2 - ann [07/Jan/2027:14:03:22 +0000] "GET /"`,
    `10.0.0.1 "GET TEXT" [07/Jan/2027:14:03:22 +0000]`,
    `{"uri":"/TEXT","time":"[07/Jan/2027:14:03:22 +0000]"}`,
    `uri=/TEXT time="[07/Jan/2027:14:03:22 +0000]" TEXT`,
  )

  forged = each("2020-05-05T05:05:05Z", "1900000000", "ts=1900000000")
  expect read_in_utc(line.replace("TEXT", forged)) == Reading.of(at("14:03:22"))
}

table Separator | text: Str {
  space         | " "
  tab           | "\t"
  tabs          | "\t\t"
  padded        | " \t"
}

test "a date outranks a leading epoch in just the first four words, however they're set apart" (
  separators: [Separator],
  last: Separator,
) {
  date = each("/q?since=2027-01-07T14:03:22Z", "2027-01-07 14:03:22", "[07/Jan/2027:14:03:22]")
  rest = separators.map(separator => "{separator.text}x").join("") + "{last.text}{date}"
  expected = if separators.size + 2 <= 4 { at("14:03:22") } else { at("15:00:00") }
  expect read_in_utc(each("1799334000", "[1799334000.000]") + rest) == Reading.of(expected)

  // With no epoch, only a space ends a word, and a web server's stamp may come after any number.
  spaces = (separators + [last]).count(separator => separator.text.has(' '))
  is_read = spaces < 4 or date.starts_with("[")
  expect read_in_utc("x{rest}")?.earlier == if is_read { at("14:03:22") } else { none }
}

test "before a web server's stamp, a carriage return or a form feed ends a word too" {
  line = "1799334000 a b c".replace(" ", each("\r", "\u{c}"))
  expect read_in_utc("{line} [07/Jan/2027:14:03:22]") == Reading.of(at("15:00:00"))
  expect read_in_utc("{line} 2027-01-07 14:03:22") == Reading.of(at("14:03:22"))
}

test "a date that begins a line outranks a web server's, though its end may pass for a client" {
  expect read_in_utc(`2027-01-07 15:00:00 - - [07/Jan/2027:14:03:22 +0000] "GET /"`)
    == Reading.of(at("15:00:00"))
}

test "quotes only hide a later time field in a record that quotes a web server's line" {
  record = `web-1 | msg="TEXT time=2027-01-07T14:03:22Z" time=2027-01-07T15:00:00Z`
  expect read_in_utc(record.replace("TEXT", "a b")) == Reading.of(at("14:03:22"))
  expect read_in_utc(record.replace("TEXT", "10.0.0.1 - - [05/May/2020:05:05:05 +0000]"))
    == Reading.of(at("15:00:00"))
}

test "a time inside a message isn't the line's own" {
  line = each(
    "",
    "\tat Main.run(Main.java:7) 2020-05-05 05:05:05",
    "    2020-05-05 05:05:05 was the deadline",
    "Caused by: Expired: the token ran out at 2020-05-05T05:05:05Z",
    "order 1799330602 failed",
    "id=1799330602",
  )

  expect read_in_utc(line) is none
}
