import file_details
import io
import system { FakeDisk }
import zone { Zone }
import ./helpers { at, ticks }
import ./search { Query, Sampling }
import ./survey_helpers {
  Barrier, LineNumber, Minute, outlines, survey_of, survey_paths, ten_minute_query,
}
import ./text as rendering

with Fs, Disk, FileInfo, FileControl = FakeDisk.new()

test "the order comes from the timestamps, whatever the names say" {
  expect outlines([
    ("app.log", ticks(-600, -60, 60)),
    ("app.log.1", ticks(-120, 120, 60)),
    ("app.log.2", ticks(300, 900, 60)),
    ("db.log", ticks(0, 120, 60) + ticks(240, 480, 60)),
  ]) == ["app.log.1 2-4, lost 2-5, app.log.2 0-5", "db.log 0-6, silence 2-4, lost 8-10"]
}

test "of two files that meet within a second, the older is first" {
  expect outlines([("app.log", ticks(0, 600, 60)), ("app.log.1", ticks(-1, 1))])
    == ["app.log.1 1-2, app.log 0-10"]
}

test "an error that's written in red is listed, and covers its minute" {
  error = "\u{1b}[31m2027-01-07T14:00:10Z\n"
  expect outlines([("app.log", ticks(-9, -8) + error + ticks(60, 600, 60))]) == ["app.log 1-11"]
}

test "a file that's out of order is listed whole, and hides no gap" {
  expect outlines([
    ("app.log", ticks(540, 900, 60) + ticks(-60, 60, 60)),
    ("app.log.1", ticks(-500, -499) + ticks(-900, -899)),
  ]) == ["app.log 0-8, lost 1-9, app.log.1 0-2"]
}

test "an emptied log is all gap" { expect outlines([("app.log", "")]) == ["lost 0-10"] }

test "a gap is a silence even if it ends at the file's last line" {
  expect outlines([("app.log", ticks(0, 1) + ticks(120, 121))])
    == ["app.log 0-2, silence 1-2, lost 3-10"]
}

// Each minute that has lines has enough for the samples to skip most of them.
test "in a sampled file, a gap is a silence exactly if no zeros lie across it" (
  drawn: [(Minute, Bool); 5],
  zeros_mid_minute: Bool,
) {
  // For each minute with lines, whether a crash came after them.
  crashes = Map.of_pairs(drawn)
  minutes = crashes.keys().sorted()
  var text = ""
  for minute in minutes {
    text.add(ticks(60 * minute, 60 * minute + 30))
    if zeros_mid_minute { text.add("\0\0") }
    text.add(ticks(60 * minute + 30, 60 * minute + 60))
    if crashes.get(minute) == true { text.add("\0".repeat(500)) }
  }

  Fs.write_file("logs/app.log", text)
  sampling = Sampling { min_samples: 2, sample_bytes: 60, read_whole_up_to: 0 }
  found = survey_paths(["logs"], Query { ..ten_minute_query(), sampling })
  for item in found.services[0].reading_list {
    :gap(gap) = item else continue
    first = (gap.window.from - at("14:00:00")) / 1m
    ended_cleanly =
      minutes.last_where(minute => minute < first) is some(last) and crashes.get(last) == false
    expect (gap.kind is :silence) == (ended_cleanly and minutes.any(minute => minute > first))
  }
}

test "a gap isn't called lost beside a file that couldn't be searched" {
  expect outlines([("app.log", ticks(300, 600, 60)), ("app.log.1.bz2", "BZh9")])
    == ["unknown 0-5, app.log 0-5"]
}

test "a gap isn't called lost beside a file or an archive that couldn't be listed" {
  Fs.write_file("logs/old/app.log.2", "")
  Fs.write_file("logs/app.log.1", "")
  Fs.denied = ["logs/app.log.1"]
  expect outlines([("app.log", ""), ("db.log", "")]) == ["unknown 0-10", "lost 0-10"]

  Fs.denied = ["logs/old"]
  expect outlines([("web/web.log", "")]) == ["unknown 0-10", "unknown 0-10", "lost 0-10"]
}

test "a gap isn't called lost beside an archive that's a link, and wasn't followed" {
  Fs.write_file("disk/app.log.1", ticks(0, 300, 60))
  io.make_folders("logs")
  file_details.make_symlink("../disk", "logs/old")
  expect outlines([("app.log", ticks(300, 600, 60))]) == ["unknown 0-5, app.log 0-5"]
}

// The two folders hold one service, since their live logs are copies.
test "wherever a service's older file is, and whatever hides it, its minutes aren't called lost" {
  folder = each("live", "saved")
  (hidden, older) = each(
    ("app.log.1", "app.log.1"),
    ("old", "old/app.log.1"),
    ("archive", "archive/app.log-20270107"),
  )

  Fs.write_file("logs/{folder}/{older}", ticks(0, 300, 60))
  path: Path = "logs/{folder}/{hidden}"
  match each(Barrier.all) {
    :denied => Fs.denied = [path.display()]
    :linked => {
      io.rename(path, "disk")
      file_details.make_symlink("../../disk", path)
    }
  }

  live = ticks(300, 600, 60)
  [app, other] = outlines([("live/app.log", live), ("saved/app.log", live), ("web/web.log", "")])
    else panic("not two services")
  expect app.starts_with("unknown 0-5") and other == "lost 0-10"
}

test "what isn't a log belongs to no service" {
  found = survey_of([("README", "hello\n")])
  expect found.services.is_empty() and not found.is_incomplete()
  expect found.skipped == [Note { file: "logs/README", remark: :not_searched(:no_timestamps) }]
}

test "in whatever order a file is, I get all its lines in the window or am told that it was sampled" (
  minutes: [Minute],
  is_sorted_first: Bool,
  late: (Minute, LineNumber),
  is_large: Bool,
) {
  var times = if is_sorted_first { minutes.sorted() } else { copy minutes }
  times.insert(min(late.1, times.size), late.0)
  text = times.map(minute => ticks(60 * minute, 60 * minute + 1)).join("")
  Fs.write_file("logs/app.log", text)
  read_whole_up_to = if is_large { text.size - 1 } else { text.size }
  sampling = Sampling { min_samples: 1, sample_bytes: 1, read_whole_up_to }
  found = survey_paths(["logs"], Query { ..ten_minute_query(), sampling })
  reads = found.services[0].reads()
  is_told = rendering.render(found, Zone.new_utc()).contains("note: logs/app.log was sampled")
  for index, minute in times {
    is_listed = reads.any(each => each.bytes.start <= 26 * index < each.bytes.end)
    if 0 <= minute < 10 { expect is_listed or is_told }
  }

  // A file that's found out of order is then read in full.
  expect is_told == (is_large and reads.all(each => each.step_back is none))
  expect not found.is_incomplete()
}
