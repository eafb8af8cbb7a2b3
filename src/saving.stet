// Copies the ranges of a reading list into a new folder, along with the report.
import error
import system
import zone { Zone }
import ./destination { Destination }
import ./json_report
import ./layout
import ./report { Report }
import ./sources { Sources }
import ./text

// Nothing was saved, and the report says nothing of saving.
pub data Failed { report: Report, reason: Text }

// Returns the report that was saved.
pub fn save(found: Report, take from: Sources, to: Destination, local: Zone) -> Report {
  // Over the limit, nothing is written.
  claim if listed_size(found) > to.limit { fails Failed and Destination.create never called }

  total = found.services.sum(coverage => {
    coverage.reading_list.sum(item => if item is :read(each) { each.bytes.size() } else { 0 })
  })

  if total > to.limit {
    reason = "the ranges add up to {total} bytes, and --save-limit is {to.limit}"
    fail Failed { report: found, reason }
  }

  for coverage in found.services {
    for each in coverage.reads() { from.take_checksum(each) }
  }

  // Part of a range can't be taken back, so the folder is begun again without the spoiled ones.
  loop {
    return write(found, edit from, to, local) catch Spoiled(_) { continue }
  }
}

// In the last round, some ranges changed as they were copied. They no longer count as intact.
data Spoiled {}

fn write(found: Report, edit from: Sources, to: Destination, local: Zone) -> Report {
  planned = from.intact()
  var saved = layout.place(found, planned, to.name), written: Text? = none
  to.create(tree => {
    for coverage in saved.services {
      file = coverage.saved_as else continue
      tree.add_file(file.name, add => {
        for each in coverage.reads() {
          if each.saved_at is not none { from.copy_range(each, add) }
        }
      })
    }

    if from.intact() != planned { fail Spoiled {} }
    saved.unsettled = Set.of(found.unsettled).union(from.changed).keys().sorted()
    as_text = text.render(saved, local)
    tree.add_file("report.txt", add => add(as_text))
    tree.add_file("report.json", add => add(json_report.render(saved)))
    written = as_text
  }) catch error.Error(failure) {
    var reason = "{to.name}: {system.fs_error_of(failure).map(cause => "{cause}") else "{failure}"}"
    if written is some(as_text) and failure.code != "exists" {
      _ = to.clear_up(as_text) catch e { reason.add(", and it couldn't be cleared up: {e.reason}") }
    }

    fail Failed { report: found, reason }
  }

  saved
}

spec fn listed_size(found: Report) -> Int {
  found.services.sum(coverage => coverage.reading_list.sum(item => {
    if item is :read(each) { each.bytes.end - each.bytes.start } else { 0 }
  }))
}
