// Copies the ranges of a reading list into a new folder, along with the report.
import error
import zone { Zone }
import ./destination { Destination }
import ./folders { FileId }
import ./json_report
import ./layout
import ./logs { Log }
import ./report { Report }
import ./sources { Sources }
import ./text

// Nothing was saved, and the report says nothing of saving.
pub data Failed { report: Report, reason: Text }

// `logs` are those that `found` was built from. Returns the report that was saved.
pub fn save(found: Report, logs: Map<FileId, Log>, to: Destination, local: Zone) -> Report {
  total = found.services.sum(coverage => coverage.reads().sum(each => each.bytes.size()))
  if total > to.limit {
    reason = "the ranges add up to {total} bytes, and --save-limit is {to.limit}"
    fail Failed { report: found, reason }
  }

  var from = Sources.new(logs, local)
  for coverage in found.services {
    for each in coverage.reads() { from.take_checksum(each) }
  }

  saved = layout.place(found, from.intact(), to.name)
  write(saved, edit from, to, local) catch error.Error(failure) {
    fail Failed { report: found, reason: "{to.name}: {failure}" }
  }

  saved
}

fn write(saved: Report, edit from: Sources, to: Destination, local: Zone) {
  to.create(tree => {
    for coverage in saved.services {
      file = coverage.saved_as else continue
      tree.add_file(file.name, add => {
        for each in coverage.reads() { from.copy_range(each, add) }
      })
    }

    tree.add_file("report.txt", add => add(text.render(saved, local)))
    tree.add_file("report.json", add => add(json_report.render(saved)))
  })
}
