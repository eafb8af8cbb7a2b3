// Puts what was found in each service's files into a reading list.
import ./folders { Unlisted }
import ./logs { Log, Obstacle, Repeat }
import ./names
import ./search { Range }
import ./services { Service }
import ./tally { Period }
import ./window { Window }

// `skipped` has what belongs to no service, such as a binary file or a folder that can't be read.
// `unsettled` names the files that were still being moved or emptied when the survey gave up.
pub data Report {
  window: Window,
  services: List<Coverage>,
  skipped: List<Note>,
  unsettled: List<Text> = [],
}

pub data Coverage { service: Text, reading_list: List<Item>, notes: List<Note> }

pub type Item = read(Read) | gap(Gap)

// `period` is that of the range's lines in the window. A file with a `step_back` is out of order
// and is listed whole, even if it has no such line.
pub data Read {
  file: Text,
  inode: Int,
  bytes: Range,
  period: Period?,
  step_back: Duration?,
  is_next_to_go: Bool,
}

pub data Gap { window: Window, kind: GapKind }

pub type GapKind =
  | lost     // No file of the service reaches over it.
  | unknown  // The same, but some of the service's files couldn't be searched.
  | silence  // One file has lines on both sides of it.

pub data Note { file: Text, remark: Remark }

pub type Remark =
  | also_named(Text)
  | examined_again
  | next_to_go  // for a file that isn't on the reading list
  | repeats(Repeat)
  | unfinished_line(Range)
  | not_searched(Obstacle)

pub fn build(services: [Service], unlisted: [Unlisted], window: Window, now: Moment) -> Report {
  var report = Report { window, services: [], skipped: [] }
  for service in services {
    if service.logs.any(may_be_log) {
      report.services.push(coverage_of(service, unlisted, window, now))
    } else {
      report.skipped.append(service.logs.flat_map(notes_on))
    }
  }

  for each in unlisted {
    report.skipped.push(Note { file: each.name, remark: :not_searched(:failed(each.reason)) })
  }

  report
}

// Returns whether a failure or a rotation may have hidden some lines.
pub fn Report.is_incomplete(self) -> Bool {
  if not @unsettled.is_empty() { return true }
  (@skipped + @services.flat_map(coverage => copy coverage.notes)).any(
    note => note.remark is :not_searched(:failed(_))
  )
}

fn may_be_log(log: Log) -> Bool {
  log.contents is not :unsearched(:binary | :no_timestamps | :link | :special)
}

fn coverage_of(service: Service, unlisted: [Unlisted], window: Window, now: Moment) -> Coverage {
  var minutes = Set<Int>()
  for log in service.logs {
    if log.findings() is some(findings) { minutes.add_all(findings.minutes) }
  }

  has_unsearched = service.logs.any(log => log.contents is :unsearched(_))
    or unlisted.any(each => may_hide(each, service))
  gaps = window.gaps(minutes, now)
    .map(gap => Gap { window: gap, kind: kind_of(gap, service.logs, has_unsearched) })

  // The sorts are stable, so of two ranges that begin at the same time, the older file's is first.
  oldest_first = service.logs.sorted_by(log => {
    log.findings().map(findings => (findings.period.first, findings.period.last)) else (now, now)
  })

  var reading_list =
    oldest_first.filter_map(read_of).map(each => Item.read(each)) + gaps.map(gap => Item.gap(gap))
  reading_list.sort_by(item => match item {
    :read(each) => each.period?.first else window.to
    :gap(gap) => gap.window.from
  })

  Coverage { service: service.name, reading_list, notes: service.logs.flat_map(notes_on) }
}

// What couldn't be listed may be one of the service's files, or the folder of its old ones.
fn may_hide(unlisted: Unlisted, service: Service) -> Bool {
  inside = "{unlisted.name}/{names.parse(service.name).stem}"
  [unlisted.name, inside].any(path => names.parse(path).service == service.name)
}

fn kind_of(gap: Window, logs: [Log], has_unsearched: Bool) -> GapKind {
  is_spanned = logs.any(log => {
    findings = log.findings() else return false
    findings.step_back is none
      and findings.period.first < gap.from
      and gap.to <= findings.period.last
  })

  if is_spanned { return :silence }
  if has_unsearched { :unknown } else { :lost }
}

fn read_of(log: Log) -> Read? {
  findings = try log.findings()
  Read {
    file: log.name(),
    inode: log.entry.id.inode,
    bytes: try findings.range,
    period: findings.period_in_window,
    step_back: findings.step_back,
    is_next_to_go: log.is_next_to_go,
  }
}

fn notes_on(log: Log) -> List<Note> {
  var remarks = log.entry.names[1..].map(name => Remark.also_named(name))
  if log.has_shrunk { remarks.push(:examined_again) }
  if log.is_next_to_go and log.findings()?.range is none { remarks.push(:next_to_go) }
  for repeat in log.repeats { remarks.push(:repeats(repeat)) }
  if log.findings()?.unfinished_line is some(line) { remarks.push(:unfinished_line(line)) }
  if log.contents is :unsearched(obstacle) { remarks.push(:not_searched(obstacle)) }
  remarks.map(remark => Note { file: log.name(), remark })
}
