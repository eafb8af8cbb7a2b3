import ./helpers { at }

// The window is from 14:00 to 14:10, and each line takes 10 bytes.
fn tally_of(times: [Str], jitter: Jitter = 0s) -> Tally {
  var tally = Tally.new(Window { from: at("14:00:00"), to: at("14:10:00") }, jitter)
  for index, text in times { tally.add(10 * index, Reading.of(at(text))) }
  tally
}

fn sample(text: Str) -> Sample {
  Sample { at: 1000, end: 1010, latest: at(text), is_ambiguous: false }
}

test "the match runs from the window's first line to the entry after its last" {
  tally = tally_of(["13:59:59", "14:00:00", "14:09:59", "14:10:00", "14:11:00"])
  period = Period { first: at("14:00:00"), last: at("14:09:59") }
  expect tally.found == Match { start: 10, end: 30, period }
  expect tally.counted_minutes.keys() == [minute_of(period.first), minute_of(period.last)]
  expect not tally.is_out_of_order()
}

test "a step back is disorder unless it's within the jitter" {
  times: List<Str> = ["14:09:59", "14:10:01", "14:10:00", "14:09:59"]
  expect tally_of(times, 1s).is_out_of_order()
  expect not tally_of(times, 2s).is_out_of_order()
  expect tally_of(times, 2s).found is some(Match { start: 0, end: none, .. })
  expect not tally_of(["14:00:00", "14:00:00"]).is_out_of_order()
}

test "a stretch is skipped only if it can hold no edge and no new minute" {
  expect not tally_of([]).can_skip_to(sample("13:00:00"))
  expect tally_of(["12:00:00"]).can_skip_to(sample("13:59:59"))
  expect not tally_of(["12:00:00"], 1s).can_skip_to(sample("13:59:59"))
  expect not tally_of(["12:00:00"]).can_skip_to(sample("14:00:00"))
  expect tally_of(["14:01:00"]).can_skip_to(sample("14:02:59"))
  expect not tally_of(["14:01:59"]).can_skip_to(sample("14:03:00"))
  expect not tally_of(["14:09:59"]).can_skip_to(sample("14:10:00"))
  expect tally_of(["14:10:00"]).can_skip_to(sample("19:00:00"))
}

test "the repeated hour is in order, and is read line by line" {
  var tally = tally_of([])
  for index, text in ["13:05:00", "13:59:00", "13:05:00"] {
    tally.add(10 * index, Reading { earlier: at(text), later: at(text) + 1h })
  }

  expect not tally.is_out_of_order()
  expect tally.period == Period { first: at("13:05:00"), last: at("14:05:00") }
  expect tally.found is some(Match { start: 0, end: none, .. })
  expect not tally.can_skip_to(sample("14:05:01"))
  expect not tally_of(["12:00:00"]).can_skip_to(Sample { ..sample("13:00:00"), is_ambiguous: true })
}

test "zeros in every line leave one tear for each gap" {
  var tally = tally_of([])
  for text in ["13:00:00", "13:58:00", "14:01:00", "14:01:30", "14:02:59", "14:20:00", "15:00:00"] {
    tally.add(0, Reading.of(at(text)))
    tally.add_zeros()
  }

  expect tally.tears == [
    Period { first: at("13:58:00"), last: at("14:01:00") },
    Period { first: at("14:02:59"), last: at("14:20:00") },
  ]
}
