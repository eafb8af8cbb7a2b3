fn parse_among(path: Str, others: [Str]) -> Name {
  var catalog = Catalog.new()
  for each in [path] + others { catalog.add(each) }
  catalog.parse(path)
}

// Each of these live logs is found too.
fn parse(path: Str) -> Name {
  parse_among(path, ["logs/app.log", "app.log", "worker.log", "php.log", "hosts/10.log"])
}

test "rotated and copied names belong to the live log's service" {
  path = each(
    "logs/app.log",
    "logs/app.log.1",
    "logs/app.log.12.gz",
    "logs/app.3.log",
    "logs/app.log.bak",
    "logs/app.log.1.copy",
    "logs/app.log-20270107",
    "logs/app.log-1799330602.zst",
    "logs/app-2027-01-07T14-03-22.123.log",
    "logs/app_2027-01.log",
    "logs/app.2027-01-07.3.log.gz",
    "logs/old/app.log.4",
  )

  expect parse(path).service == "logs/app.log"
  expect parse(path).stem == "app.log"
}

table Mark   | text: Str {
  number     | ".1"
  day        | "-20270107"
  instant    | ".2027-01-07T14:03:22Z"
  offset     | ".2027-01-07T14:03:22+01:00"
  epoch      | "-1799330602"
  compressed | ".gz"
  saved      | ".bak"
  edited     | "~"
}

type Marks = List<Mark> where it.size <= 5

test "however often a log is rotated, compressed and copied, it keeps its service" (marks: Marks) {
  (before, after) = each(
    ("app", ".log"),
    ("worker-8080", ".log"),
    ("syslog", ""),
    ("9fa1234567890bc{"d".repeat(49)}-json", ".log"),
  )

  // A rotator replaces its number, since a second one beside it would look like an address.
  var once = copy marks
  once.dedup()
  name = before + each("", "-2027-01-06") + after + once.map(mark => mark.text).join("")
  expect parse("logs/{name}").service == "logs/{before}{after}"
}

test "a number that tells services apart is kept" {
  path = each(
    "worker-1.log",
    "worker-8080.log",
    "php8.2.log",
    "db.1.log",
    "hosts/10.0.0.1",
    "hosts/10.0.0.1.log",
    "postgresql-15-main.log",
    ".gz",
  )

  expect parse(path).service == path
  expect parse(path).generation == :unmarked
}

test "an inner number needs the very name that it would be a rotation of" {
  expect parse_among("a.1.log.gz", [each("a.log", "a.log.gz")]).service == "a.log"
  expect parse_among("a.1.log", [each("a.log.gz", "a.log.1", "a.txt", "b/a.log")]).service
    == "a.1.log"
  expect parse_among("a.2.log.1", ["a.log.1"]).service == "a.2.log"
  expect parse_among("a.2.1.log", ["a.2.log"]).service == "a.2.log"
  expect parse_among("a.2.1.log", ["a.log"]).service == "a.2.1.log"
}

expect parse("/local0.2") == Name { service: "/local0", stem: "local0", generation: :numbered(2) }
expect parse("api/2027-01-07.log").service == "api/*.log"
expect parse("app.8080.2027-01-07.log").service == "app.8080.log"
expect parse("web-1-2027-01-07.log").service == "web-1.log"

test "dates sort by their keys" {
  :dated(earlier) = parse("app.2027-01-07.9.log").generation else panic("not dated")
  :dated(later) = parse("app.2027-01-07.10.log").generation else panic("not dated")
  expect earlier < later
}

test "no name panics" (before: Text, after: Text) {
  _ = parse(before + each("", "2027-01-07", ".1") + after)
}
