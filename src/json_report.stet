// Writes a report for a program to read. Its types are the published format, and are kept apart
// from the report's own so that those can change.
import json { Json }
import time { Timestamp }
import ./report { GapKind, Item, Note, Report }
import ./text

data Document is Json {
  from: Timestamp,
  to: Timestamp,
  has_errors: Bool,
  services: List<Service>,
  skipped: List<Remark>,
  unsettled: List<Text>,
  excluded: List<Text>?,  // left out without --exclude
}

// `saved_as` and `saved_at` are null for what wasn't saved, and are left out if there was no save.
data Service { name: Text, reading_list: List<Step>, notes: List<Remark>, saved_as: Text?? }

type Step = read(Read) | gap(Gap)

Step is Json { tag = :member("type") }

// The times are null for a continuation, and are left out for a whole file that has none.
data Read {
  file: Text,
  inode: Int,
  start: Int,
  end: Int,
  first: Timestamp??,
  last: Timestamp??,
  is_out_of_order: Bool,
  is_next_for_deletion: Bool,
  saved_at: Int??,
}

data Gap { from: Timestamp, to: Timestamp, kind: GapKind }

data Remark { file: Text, kind: Text, message: Text }

pub fn render(report: Report) -> Text {
  is_saving = report.saved_in is not none
  document = Document {
    from: Timestamp.of(report.window.from),
    to: Timestamp.of(report.window.to),
    has_errors: report.is_incomplete(),
    services: report.services.map(coverage => Service {
      name: coverage.service,
      reading_list: coverage.reading_list.map(item => step_of(item, is_saving)),
      notes: coverage.notes.map(remark_of),
      saved_as: if is_saving { some(coverage.saved_as?.name) } else { none },
    }),
    skipped: report.skipped.map(remark_of),
    unsettled: report.unsettled,
    excluded: report.excluded,
  }

  json.encode(document) + "\n"
}

fn step_of(item: Item, is_saving: Bool) -> Step {
  match item {
    :read(each) => :read(Read {
      file: each.file,
      inode: each.id.inode,
      start: each.bytes.start,
      end: each.bytes.end,
      first: time_of(each, each.period?.first),
      last: time_of(each, each.period?.last),
      is_out_of_order: each.step_back is not none,
      is_next_for_deletion: each.is_next_to_go,
      saved_at: if is_saving { some(each.saved_at) } else { none },
    })
    :gap(gap) => :gap(Gap {
      from: Timestamp.of(gap.window.from),
      to: Timestamp.of(gap.window.to),
      kind: gap.kind,
    })
  }
}

fn time_of(each: report.Read, moment: Moment?) -> Timestamp?? {
  if each.is_continuation { return some(none) }
  some(some(Timestamp.of(try moment)))
}

fn remark_of(note: Note) -> Remark {
  kind = match note.remark {
    :also_named(_) => "also_named"
    :examined_again => "examined_again"
    :next_to_go => "next_for_deletion"
    :repeats(_) => "copy"
    :unfinished_line(_) => "unfinished_line"
    :not_searched(_) => "not_searched"
    :sampled => "sampled"
  }

  Remark { file: note.file, kind, message: text.sentence(note) }
}
