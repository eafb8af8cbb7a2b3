// Tests of the rounds. model.tests checks a whole survey, and end_to_end/ rotates logs under one.
import io
import system { FakeDisk }
import zone { Zone }
import ./helpers { at, ticks }
import ./json_report
import ./survey_helpers {
  LineNumber, outline, request_for, survey_of, survey_paths, ten_minute_query,
}
import ./text as rendering

with Fs, Disk, FileInfo, FileControl = FakeDisk.new()

test "a read that fails while copies are compared is told of, or tried again" {
  live = ticks(300, 600, 60)
  healthy = survey_of([("app.log", live), ("app.log.1", ticks(0, 300, 60)), ("kept.txt", live)])
  call = each(0..=200)
  Fs.failing_calls = [call]
  found = survey_paths(["logs"])
  expect found == healthy or found.is_incomplete()
  if call == 200 { expect not Fs.failing_calls.is_empty() }  // So no call was left out.
}

test "whatever the files share, no failed call leaves a wrong report that passes for complete" (
  stretches: [(LineNumber, LineNumber); 3],
) {
  set_time_limit(120s)
  files: List<Str> = ["app.log", "app.log.1", "kept.txt"]
  healthy = survey_of(List.filled_by(3, n => {
    (a, b) = stretches[n]
    (files[n], ticks(30 * min(a, b), 30 * max(a, b), 30))
  }))

  var call = 0
  while Fs.failing_calls.is_empty() {
    Fs.failing_calls = [call]
    found = survey_paths(["logs"])
    expect found == healthy or found.is_incomplete()
    call += 1
  }
}

test "a log that never holds still is warned of" {
  Fs.write_file("logs/app.log", ticks(0, 600))
  for _ in 0..max_rounds { Disk.read_at_yielding.answer_next(:ok(0)) }
  found = survey_of([])
  expect found.unsettled == ["logs/app.log"] and found.is_incomplete()
  expect found.services.map(outline) == ["unknown 0-10"]
  expect Disk.read_at_yielding.calls.size == max_rounds
  expect rendering.render(found, Zone.new_utc()).ends_with("may be out of date\n  logs/app.log\n")
  expect json_report.render(found).contains(`"unsettled":["logs/app.log"]`)
}

test "a later round doesn't read a file that hasn't changed" {
  Fs.write_file("logs/big", each(ticks(0, 600), "no timestamps\n"))
  var survey = Survey { request: request_for(["logs"]) }
  _ = survey.round()
  io.rename("logs/big", "logs/big.1")
  listing = folders.list(["logs"], [])
  reads = Disk.read_at_yielding.calls.size
  for _, entry in listing.entries {
    expect survey.examine(entry, fingerprint_of(entry)).name() == "logs/big.1"
  }

  expect Disk.read_at_yielding.calls.size == reads
}

fn only_entry() -> Entry { folders.list(["logs"], []).entries.values()[0] }

// The file keeps its inode.
fn overwrite(offset: Size, text: Str) { io.open_to_write("logs/app.log").write_at(offset, text) }

test "a later round does read a file that was rewritten, though its size and ends are the same" {
  Fs.write_file("logs/app.log", ticks(0, 600))
  var survey = Survey { request: request_for(["logs"]) }
  expect survey.round().services[0].logs[0].findings()?.step_back is none

  _ = tasks.sleep(1s)
  overwrite(26 * 300, ticks(0, 1))
  expect survey.round().services[0].logs[0].findings()?.step_back == 299s
}

test "a later round tries again if a file couldn't be read, and remembers that one shrank" {
  Fs.write_file("logs/app.log", ticks(0, 9))
  var survey = Survey { request: request_for(["logs"]) }
  entry = only_entry()
  survey.examined[entry.id] = Log { entry, contents: :unsearched(:failed(:changed)) }
  expect survey.examine(entry, none).contents is :log(_)

  _ = survey.round()
  survey.shrunk.add(entry.id)
  expect survey.examine(entry, fingerprint_of(entry)).has_shrunk
}

test "a file has shrunk if it lost what it had when it was examined, however it began the round" {
  Fs.write_file("logs/app.log", "")
  entry = only_entry()
  at_start = fingerprint_of(entry)
  overwrite(0, each(ticks(0, 9), "no timestamps\n"))
  log = logs.examine(entry, Zone.new_utc(), ten_minute_query())
  expect change_to(log, entry, at_start) == :intact

  io.open_to_write("logs/app.log").resize(5)
  expect change_to(log, entry, at_start) == :shrank
}

test "a file has moved if it was gone when it was examined, or is at its last check" {
  Fs.write_file("logs/app.log", ticks(0, 9))
  entry = only_entry()
  examined = logs.examine(entry, Zone.new_utc(), ten_minute_query())
  io.rename("logs/app.log", "logs/app.log.1")
  expect change_to(examined, entry, none) == :moved

  missed = logs.examine(entry, Zone.new_utc(), ten_minute_query())
  io.rename("logs/app.log.1", "logs/app.log")
  expect change_to(missed, entry, none) == :moved
}
