// Puts what was found in each service's files into a reading list.
import ./entries { FileId }
import ./folders { Unlisted }
import ./logs { Log, Obstacle, Repeat }
import ./search { Range }
import ./services { Service }
import ./tally { Period }
import ./window { Window, minute_of }

// `skipped` has what belongs to no service, such as a binary file or a folder that can't be read.
// `unsettled` has the names in the warning: files that were still changing or failing when the
// survey gave up, named files that have left their folders, and files that changed as they were
// being saved.
// `excluded` has the names that matched a pattern, and is none if no pattern was given.
// `saved_in` is the folder that has a copy of the ranges, as the user wrote it.
pub data Report {
  window: Window,
  services: List<Coverage>,
  skipped: List<Note>,
  unsettled: List<Text> = [],
  excluded: List<Text>? = none,
  saved_in: Text? = none,
}

// `saved_as` is the file in that folder that has the service's ranges.
pub data Coverage {
  service: Text,
  reading_list: List<Item>,
  notes: List<Note>,
  saved_as: SavedFile? = none,
}

pub data SavedFile { name: Text, size: Int }

pub fn Coverage.reads(self) -> List<Read> {
  @reading_list.filter_map(item => if item is :read(each) { each } else { none })
}

pub type Item = read(Read) | gap(Gap)

// `period` is that of the range's lines in the window. A file with a `step_back` is out of order
// and is listed whole, even if it has no such line. A range that `is_continuation` has no stamp,
// and may be the rest of the window's last entry. `saved_at` is its offset in the service's saved
// file.
pub data Read {
  file: Text,
  id: FileId,
  bytes: Range,
  period: Period?,
  step_back: Duration?,
  is_continuation: Bool,
  is_next_to_go: Bool,
  saved_at: Int? = none,
}

pub data Gap { window: Window, kind: GapKind }

pub type GapKind =
  | lost     // No file of the service reaches over it.
  | unknown  // The same, but some of the service's files couldn't be searched.
  | silence  // One file has lines on both sides of it, and no zeros between them.

pub data Note { file: Text, remark: Remark }

pub type Remark =
  | also_named(Text)
  | examined_again
  | next_to_go  // for a file that isn't on the reading list
  | repeats(Repeat)
  | unfinished_line(Range)
  | not_searched(Obstacle)
  | sampled

pub fn build(services: [Service], unlisted: [Unlisted], window: Window, now: Moment) -> Report {
  claim result.window == window
  claim every service in services { result.reports_on(service, now) }
  claim every each in unlisted { each.is_excluded or result.tells_of_failure() }

  // Each service that's reported has a file that isn't excluded, and each range is such a file's.
  claim every coverage in result.services {
    any service in services { is_of_included_files(coverage, service) }
  }

  // Nothing is listed as skipped but what isn't excluded.
  claim every note in result.skipped {
    (any service in services { has_included_file(service, note.file) })
      or any each in unlisted { each.name == note.file and not each.is_excluded }
  }

  var report = Report { window, services: [], skipped: [] }
  for done, service in services {
    invariant every earlier in services[..done] { report.reports_on(earlier, now) }

    if service.logs.any(may_be_log) {
      report.services.push(coverage_of(service, window, now))
    } else {
      included = service.logs.filter(log => log.contents is not :unsearched(:excluded))
      report.skipped.append(included.flat_map(notes_on))
    }
  }

  for done, each in unlisted {
    invariant every earlier in unlisted[..done] { earlier.is_excluded or report.tells_of_failure() }

    if each.is_excluded { continue }
    report.skipped.push(Note { file: each.name, remark: :not_searched(:failed(each.reason)) })
  }

  report
}

// Returns whether a failure or a rotation may have hidden some lines.
pub fn Report.is_incomplete(self) -> Bool {
  claim result == (not @unsettled.is_empty() or @tells_of_failure())

  if not @unsettled.is_empty() { return true }
  (@skipped + @services.flat_map(coverage => copy coverage.notes)).any(
    note => note.remark is :not_searched(:failed(_))
  )
}

fn may_be_log(log: Log) -> Bool {
  log.contents is not :unsearched(:excluded | :binary | :sparse | :no_timestamps | :link | :special)
}

fn coverage_of(service: Service, window: Window, now: Moment) -> Coverage {
  claim lists_ranges(result.reading_list, service.logs)
  claim lists_gaps(result.reading_list, service, window, now)
  claim every log in service.logs { not has_failed(log) or names_failure(result.notes) }
  claim every log in service.logs { tells_of_samples(result.notes, log) }

  gaps = gaps_in(service.logs, service.may_have_more, window, now)

  reading_list = in_time_order(reads_in(service.logs, now), gaps, window)
  Coverage { service: service.name, reading_list, notes: service.logs.flat_map(notes_on) }
}

// Returns the older files' ranges first.
fn reads_in(logs: [Log], now: Moment) -> List<Read> {
  claim every log in logs {
    log.range() is none or any each in result { sends_to(each, log) }
  }

  claim every each in result {
    any log in logs { sends_to(each, log) }
  }

  oldest_first = logs.sorted_by(log => {
    log.findings().map(findings => (findings.period.first, findings.period.last)) else (now, now)
  })

  oldest_first.filter_map(read_of)
}

// The sort is stable, so of two ranges that begin at the same time, the older file's is first.
fn in_time_order(reads: [Read], gaps: [Gap], window: Window) -> List<Item> {
  claim every each in reads { result.has(:read(each)) }
  claim every gap in gaps { result.has(:gap(gap)) }
  claim every item in result {
    match item {
      :read(each) => reads.has(each)
      :gap(gap) => gaps.has(gap)
    }
  }

  var items = reads.map(each => Item.read(each)) + gaps.map(gap => Item.gap(gap))
  items.sort_by(item => match item {
    :read(each) => (each.is_continuation, each.period?.first else window.to)
    :gap(gap) => (false, gap.window.from)
  })

  items
}

fn gaps_in(logs: [Log], may_have_more: Bool, window: Window, now: Moment) -> List<Gap> {
  claim every moment: Moment {
    (any gap in result { gap.window.has(moment) }) == is_missing(moment, logs, window, now)
  }

  claim every gap in result { has_right_kind(gap, logs, may_have_more) }

  var minutes = Set<Int>()
  for done, log in logs {
    invariant every minute: Int {
      minutes.has(minute) == (any earlier in logs[..done] { has_minute(earlier, minute) })
    }

    if log.findings() is some(findings) { minutes.add_all(findings.minutes) }
  }

  has_unsearched = may_have_more or logs.any(log => log.contents is :unsearched(_))
  window.gaps(minutes, now)
    .map(gap => Gap { window: gap, kind: kind_of(gap, logs, has_unsearched) })
}

fn kind_of(gap: Window, logs: [Log], has_unsearched: Bool) -> GapKind {
  is_spanned = logs.any(log => {
    findings = log.findings() else return false
    findings.step_back is none
      and findings.period.spans(gap)
      and not findings.tears.any(tear => tear.spans(gap))
  })

  if is_spanned { return :silence }
  if has_unsearched { :unknown } else { :lost }
}

fn read_of(log: Log) -> Read? {
  claim if result is some(each) { sends_to(each, log) } else { log.range() is none }

  findings = try log.findings()
  Read {
    file: log.name(),
    id: log.entry.id,
    bytes: try findings.range,
    period: findings.period_in_window,
    step_back: findings.step_back,
    is_continuation: findings.is_continuation(),
    is_next_to_go: log.is_next_to_go,
  }
}

fn notes_on(log: Log) -> List<Note> {
  claim not has_failed(log) or names_failure(result)
  claim tells_of_samples(result, log)
  claim every note in result { log.entry.name == note.file }

  aliases = log.entry.aliases.filter(alias => not alias.is_excluded)
  var remarks = aliases.map(alias => Remark.also_named(alias.name))
  if log.has_shrunk { remarks.push(:examined_again) }
  if log.is_next_to_go and log.findings()?.range is none { remarks.push(:next_to_go) }
  for repeat in log.repeats { remarks.push(:repeats(repeat)) }
  if log.unfinished_line is some(line) { remarks.push(:unfinished_line(line)) }
  if log.contents is :unsearched(obstacle) and obstacle is not :excluded {
    remarks.push(:not_searched(obstacle))
  }

  if log.findings()?.is_sampled == true { remarks.push(:sampled) }
  remarks.map(remark => Note { file: log.name(), remark })
}

// A service with a log has a reading list that's right for it, and a failure to read has a note.
// So does a sampled file.
spec fn Report.reports_on(self, service: Service, now: Moment) -> Bool {
  every log in service.logs {
    (not has_failed(log) or @tells_of_failure())
      and (log.contents is not :log(_) or any coverage in @services {
        coverage.service == service.name
          and lists_ranges(coverage.reading_list, service.logs)
          and lists_gaps(coverage.reading_list, service, @window, now)
          and tells_of_samples(coverage.notes, log)
      })
  }
}

spec fn has_included_file(service: Service, name: Text) -> Bool {
  any log in service.logs {
    log.contents is not :unsearched(:excluded) and log.entry.name == name
  }
}

spec fn is_of_included_files(coverage: Coverage, service: Service) -> Bool {
  coverage.service == service.name
    and (any log in service.logs { log.contents is not :unsearched(:excluded) })
    and every item in coverage.reading_list {
      if item is :read(each) { has_included_file(service, each.file) }
    }
}

// Each file's range is on the list, and no other range is.
spec fn lists_ranges(items: [Item], logs: [Log]) -> Bool {
  (every log in logs {
    log.range() is none or any item in items { item is :read(each) and sends_to(each, log) }
  })
    and every item in items {
      if item is :read(each) {
        any log in logs { sends_to(each, log) }
      }
    }
}

// A moment of the window is in a gap exactly if its minute has ended, and no file has that minute.
spec fn lists_gaps(items: [Item], service: Service, window: Window, now: Moment) -> Bool {
  (every moment: Moment {
    (any item in items { item is :gap(gap) and gap.window.has(moment) })
      == is_missing(moment, service.logs, window, now)
  })
    and every item in items {
      if item is :gap(gap) { has_right_kind(gap, service.logs, service.may_have_more) }
    }
}

spec fn sends_to(each: Read, log: Log) -> Bool {
  log.entry.name == each.file and each.id == log.entry.id and log.range() == each.bytes
}

spec fn has_minute(log: Log, minute: Int) -> Bool {
  log.contents is :log(findings) and findings.minutes.has(minute)
}

spec fn is_missing(moment: Moment, logs: [Log], window: Window, now: Moment) -> Bool {
  window.has(moment)
    and minute_of(moment) < minute_of(now)
    and not any log in logs { has_minute(log, minute_of(moment)) }
}

// The log is in order, and has a line on each side of the gap, with no zeros between them.
spec fn reaches_over(log: Log, gap: Window) -> Bool {
  log.contents is :log(findings)
    and findings.step_back is none
    and findings.period.first < gap.from
    and findings.period.last >= gap.to
    and every tear in findings.tears { tear.first >= gap.from or tear.last < gap.to }
}

// Nothing is called lost that a file reaches over, or that may be in a file that wasn't searched.
spec fn has_right_kind(gap: Gap, logs: [Log], may_have_more: Bool) -> Bool {
  is_spanned = any log in logs { reaches_over(log, gap.window) }
  is_doubtful = may_have_more or any log in logs { log.contents is :unsearched(_) }
  match gap.kind {
    :silence => is_spanned
    :unknown => not is_spanned and is_doubtful
    :lost => not is_spanned and not is_doubtful
  }
}

spec fn has_failed(log: Log) -> Bool { log.contents is :unsearched(:failed(_)) }

spec fn names_failure(notes: [Note]) -> Bool {
  any note in notes { note.remark is :not_searched(:failed(_)) }
}

spec fn tells_of_samples(notes: [Note], log: Log) -> Bool {
  if log.contents is :log(findings) and findings.is_sampled {
    any note in notes { note.remark is :sampled and log.entry.name == note.file }
  }
}

pub spec fn Report.tells_of_failure(self) -> Bool {
  names_failure(@skipped) or any coverage in @services { names_failure(coverage.notes) }
}
