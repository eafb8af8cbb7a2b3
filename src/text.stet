// Writes a report for a person to read.
import printf
import shlex
import time
import unicode
import zone { Zone }
import ./logs { Obstacle }
import ./report { Gap, Item, Note, Read, Report }
import ./search { Range }
import ./window { Window }

const full_pattern = "%F %T %:z"

pub fn render(report: Report, local: Zone) -> Text {
  (from, to) = (report.window.from, report.window.to)
  var out = "From {local.format(full_pattern, from)} to {local.format(full_pattern, to)}\n"

  // The date and the zone are only repeated if they change during the window.
  is_one_day = local.format("%F %z", from) == local.format("%F %z", to)
  clock = Clockface { local, pattern: if is_one_day { "%T" } else { full_pattern } }
  for coverage in report.services {
    out.add("\n{shown(coverage.service)}\n")
    rows = coverage.reading_list.map(item => row(item, clock, report.saved_in is not none))
    for line in unicode.format_table(rows, []).lines() { out.add("  {line}\n") }
    for note in coverage.notes { out.add("  note: {sentence(note)}\n") }
    if coverage.saved_as is some(file) { out.add("  saved: {file.name}  {file.size} bytes\n") }
  }

  if report.services.is_empty() { out.add("\nNo logs were found.\n") }
  if not report.skipped.is_empty() { out.add("\nSkipped\n") }
  for note in report.skipped { out.add("  {sentence(note)}\n") }
  if not report.unsettled.is_empty() {
    out.add("\nWARNING: these files kept changing or failing, so the report may be out of date\n")
  }

  for name in report.unsettled { out.add("  {shown(name)}\n") }
  if report.excluded is some(names) {
    out.add("\nExcluded {names.size} {if names.size == 1 { "file" } else { "files" }}\n")
  }

  if report.saved_in is some(folder) {
    total = report.services.sum(coverage => coverage.saved_as?.size else 0)
    out.add("\nSaved {total} bytes in {shown(folder)}\n")
  }

  out
}

type Clockface { local: Zone, pattern: Text }

fn Clockface.span(self, from: Moment, to: Moment) -> Text {
  "{@local.format(@pattern, from)} - {@local.format(@pattern, to)}"
}

fn row(item: Item, clock: Clockface, is_saving: Bool) -> List<Text> {
  match item {
    :read(each) => {
      untimed = if each.is_continuation { "continued" } else { "not in window" }
      times = each.period.map(period => clock.span(period.first, period.last)) else untimed
      [times, "read", describe_read(each, is_saving)]
    }
    :gap(gap) => {
      label = if gap.kind is :silence { "silence" } else { "GAP" }
      [clock.span(gap.window.from, gap.window.to), label, describe_gap(gap)]
    }
  }
}

fn describe_read(each: Read, is_saving: Bool) -> Text {
  var text = "{shown(each.file)}  {bytes(each.bytes)}"
  if each.is_next_to_go { text.add("  [NEXT IN LINE FOR DELETION]") }
  if each.step_back is some(step) {
    text.add("  [whole file: out of order by {time.format_duration(step)}]")
  }

  if is_saving and each.saved_at is none { text.add("  [NOT SAVED]") }
  text
}

fn describe_gap(gap: Gap) -> Text {
  match gap.kind {
    :lost => "nothing survives for {length(gap.window)}"
    :unknown => "nothing for {length(gap.window)}, unless it's in a file that wasn't searched"
    :silence => "nothing was logged for {length(gap.window)}"
  }
}

fn length(span: Window) -> Text {
  duration = span.to - span.from
  if duration < 1m { "under a minute" } else { (duration / 1m).with_noun("minute") }
}

pub fn sentence(note: Note) -> Text {
  file = shown(note.file)
  match note.remark {
    :also_named(name) => "{file} is the same file as {shown(name)}"
    :examined_again => "{file} shrank during the search, and was examined again"
    :next_to_go => "{file} is next in line for deletion"
    :repeats(repeat) => "{file} {bytes(repeat.bytes)} are left out, as a copy of {shown(repeat.of)}"
    :unfinished_line(line) => "{file} ends with an unfinished line, at {bytes(line)}"
    :not_searched(obstacle) => "{file} wasn't searched: {explain(obstacle)}"
    :sampled => "{file} was sampled, so a stray line may be missed without --read-all"
  }
}

fn explain(obstacle: Obstacle) -> Text {
  match obstacle {
    :excluded => "it's excluded"
    :compressed => "it's compressed"
    :binary => "it isn't text"
    :sparse => "it begins with a huge hole, and doesn't end in text"
    :no_timestamps => "no whole line has a timestamp"
    :link => "it's a link, which is only followed if you name it"
    :special => "it isn't a regular file"
    :failed(reason) => "{reason}"
  }
}

fn bytes(range: Range) -> Text { "bytes {range.start}-{range.end}" }

// A name can be pasted into a shell, and can't move the terminal's cursor.
fn shown(name: Str) -> Text { shlex.quote(printf.replace_control_chars(name)) }
