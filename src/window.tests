import ./helpers { at, berlin, moment }

fn between(from: Str, to: Str) -> Window { Window { from: at(from), to: at(to) } }

fn minutes(times: [Str]) -> Set<Int> { Set.of(times.map(text => minute_of(at(text)))) }

test "gaps are the minutes with no line, cut to the window" {
  window = between("14:00:30", "14:10:30")
  evening = at("18:00:00")
  expect window.gaps(minutes([]), evening) == [window]
  expect window.gaps(minutes(["14:07:00", "14:02:59", "14:03:00", "13:00:00"]), evening) == [
    between("14:00:30", "14:02:00"),
    between("14:04:00", "14:07:00"),
    between("14:08:00", "14:10:30"),
  ]
}

test "a minute that hasn't ended is no gap" {
  window = between("14:00:00", "15:00:00")
  expect window.gaps(minutes([]), at("14:02:10")) == [between("14:00:00", "14:02:00")]
  expect window.gaps(minutes([]), at("13:00:00")) == []
  expect between("14:02:00", "14:02:10").gaps(minutes([]), at("14:02:10")) == []
}

type Small = Int where -600 <= it <= 600

test "a second is in a gap exactly if its minute has no line" (a: Small, b: Small, lines: [Small]) {
  window = Window { from: Moment.from_seconds(min(a, b)), to: Moment.from_seconds(max(a, b)) }
  covered = Set.of(lines.map(second => minute_of(Moment.from_seconds(second))))
  gaps = window.gaps(covered, at("18:00:00"))
  for second in -601..=601 {
    has_line = lines.any(line => (line + 6000) / 60 == (second + 6000) / 60)
    expected = if min(a, b) <= second < max(a, b) and not has_line { 1 } else { 0 }
    expect gaps.count(gap => gap.has(Moment.from_seconds(second))) == expected
  }
}

fn edge_in_berlin(text: Str, edge: Edge) -> Moment? {
  parse_edge(text, edge, berlin(), at("18:00:00"))
}

test "an edge is a date and time, a time today, or how long ago" {
  text = each("2027-01-07T14:03:00Z", "2027-01-07 15:03", "15:03", "14:03:00Z", "3h57m")
  expect edge_in_berlin(text, :start) == at("14:03:00")
  expect edge_in_berlin(each("", "noon", "25:00", "-5m", "9000y", "2027-02-30"), :start) is none
}

test "a window takes in both readings of a repeated time" {
  expect edge_in_berlin("2026-10-25 02:30", :start) == moment("2026-10-25T00:30:00Z")
  expect edge_in_berlin("2026-10-25 02:30", :end) == moment("2026-10-25T01:30:00Z")
}
